import ../filtering/axis { Recipe }
import ../layout { Layout }
import ../test/fixtures/screens { SmallScale }

// The plain version draws and filters one stroke at a time, a sample at a time.

// The part of a stroke that the line of pixels through (0, 0) can read.
type Patch { slant: Slant, scale: Scale, samples: List<u8> }

// How many pixels a patch has to each side of pixel (0, 0), and above and below it.
fn Slant.extent(self) -> (Int, Int) {
  if self == :bar { (1, 3) } else { (3, 1) }
}

fn Stroke.draw(self, scale: Scale) -> Patch {
  // In these units, a stroke's edges and a sample's middle are whole numbers.
  twelfth = scale.x * scale.y
  (sample_width, sample_height) = (12 * scale.y, 12 * scale.x)
  (start, end) = ((@center - @width / 2) * twelfth, (@center + @width / 2) * twelfth)

  (pixels_x, pixels_y) = @slant.extent()
  var samples = List<u8>()
  for y in -pixels_y * scale.y..(pixels_y + 1) * scale.y {
    for x in -pixels_x * scale.x..(pixels_x + 1) * scale.x {
      middle_x = x * sample_width + sample_width / 2 - 6 * twelfth
      middle_y = y * sample_height + sample_height / 2 - 6 * twelfth
      sample = Trapezoid {
        center: middle_x * @slant.x + middle_y * @slant.y,
        width: sample_width * @slant.x.abs(),
        blur: sample_height * @slant.y.abs(),
      }

      // Counting half levels keeps the total even, so both edges are rounded alike.
      halves = sample.parts_before(end, 510) - sample.parts_before(start, 510)
      samples.push(u8(halves.ceil_div(2)))
    }
  }

  Patch { slant: @slant, scale, samples }
}

// Each color's coverage, for the pixels at distances from `-radius` to `radius`.
type Profile = [[u8; profile_size]; 3]

fn Patch.filtered(self, filter: Filter) -> Profile {
  require filter.scale() == @scale

  (pixels_x, pixels_y) = @slant.extent()
  shape = Shape.new(
    @samples,
    width: (2 * pixels_x + 1) * @scale.x,
    height: (2 * pixels_y + 1) * @scale.y,
    left: i32(-pixels_x * @scale.x),
    top: i32(-pixels_y * @scale.y),
  ) catch _ {
    panic("a patch has a sample for each position")
  }

  coverage = filter.apply(shape)
  var profile = [[u8(0); 2 * radius + 1]; 3]
  for color in Color.all {
    for distance in -radius..=radius {
      (x, y) = if @slant == :bar { (0, distance) } else { (distance, 0) }
      profile[Int(color)][distance + radius] = coverage.at(color, x, y)
    }
  }

  profile
}

fn expect_plain_profiles(filter: Filter) {
  for slant in Slant.all {
    profiles = Sheet.new(slant, filter.scale()).filtered(filter)
    for i, stroke in test_strokes(slant) {
      for color, levels in stroke.draw(filter.scale()).filtered(filter) {
        expect profiles[color].chunk(i, profile_size) == levels
      }
    }
  }
}

test "a sheet gives each stroke the profile that it has alone" (
  layout: Layout,
  recipe: Recipe,
  x: SmallScale,
  y: SmallScale,
) {
  expect_plain_profiles(Filter.new(layout, Scale { x, y }, recipe))
}

test "a sheet at a fine or lopsided scale gives each stroke the profile that it has alone" {
  scale = each(Scale { x: 12, y: 4 }, Scale { x: 64, y: 1 }, Scale { x: 2, y: 63 })
  layout = Layout.rgb_stripes().rotated(each(:upright, :clockwise))
  expect_plain_profiles(Filter.new(layout, scale, Recipe { aim: 4, size: 4, blur: 4 }))
}

fn in_gray(stroke: Stroke, scale: Scale) -> [u8; 9] {
  stroke.draw(scale).filtered(Filter.gray(scale))[0]
}

test "a stem or a bar covers the pixels that it crosses" {
  slant = each(Slant.stem, Slant.bar)
  scale = each(Scale { x: 1, y: 1 }, Scale { x: 4, y: 8 })
  expect in_gray(Stroke { slant, center: 0, width: 12 }, scale) == [0, 0, 0, 0, 255, 0, 0, 0, 0]
  expect in_gray(Stroke { slant, center: 3, width: 12 }, scale) == [0, 0, 0, 0, 191, 64, 0, 0, 0]
}

test "a diagonal cuts the corners of its neighbors" {
  stroke = Stroke { slant: each(Slant.rising, Slant.falling), center: 0, width: 12 }
  expect in_gray(stroke, Scale { x: 1, y: 1 }) == [0, 0, 0, 32, 191, 32, 0, 0, 0]
}

test "a profile holds all of a stroke's ink, however far a filter spreads it" (layout: Layout) {
  scale = Scale { x: 4, y: 4 }
  filter = Filter.new(layout, scale, Recipe { aim: 4, size: 4, blur: 4 })
  for slant in Slant.all {
    for center in [-5, 5] {
      // A stroke of one and a half pixels has 382.5 levels of ink. Up to six pixels have some, and
      // each is rounded.
      for levels in Stroke { slant, center, width: 18 }.draw(scale).filtered(filter) {
        expect 377 <= levels.sum(level => Int(level)) <= 388
      }
    }
  }
}
