import ./filter { Recipe }
import ./layout { Layout }

fn in_gray(stroke: Stroke, scale: Scale) -> [u8; 9] {
  stroke.draw(scale).filtered(Filter.gray(scale))[0]
}

test "a stem or a bar covers the pixels that it crosses" {
  slant = each(Slant.stem, Slant.bar)
  scale = each(Scale { x: 1, y: 1 }, Scale { x: 4, y: 8 })
  expect in_gray(Stroke { slant, center: 0, width: 12 }, scale) == [0, 0, 0, 0, 255, 0, 0, 0, 0]
  expect in_gray(Stroke { slant, center: 3, width: 12 }, scale) == [0, 0, 0, 0, 191, 64, 0, 0, 0]
}

test "a diagonal cuts the corners of its neighbors" {
  stroke = Stroke { slant: each(Slant.rising, Slant.falling), center: 0, width: 12 }
  expect in_gray(stroke, Scale { x: 1, y: 1 }) == [0, 0, 0, 32, 191, 32, 0, 0, 0]
}

test "a profile holds all of a stroke's ink, however far a filter spreads it" (layout: Layout) {
  scale = Scale { x: 4, y: 4 }
  filter = Filter.new(layout, scale, Recipe { aim: 4, size: 4, blur: 4 })
  for slant in Slant.all {
    for center in [-5, 5] {
      // A stroke of one and a half pixels has 382.5 levels of ink. Up to six pixels have some, and
      // each is rounded.
      for levels in Stroke { slant, center, width: 18 }.draw(scale).filtered(filter) {
        expect 377 <= levels.sum(level => Int(level)) <= 388
      }
    }
  }
}
