// Checks the built vector code against the plain version, up to a whole 4K screen. The other tests
// run it a lane at a time.

import random
import ../bench/load/font { Letter }
import ../plain
import ../subpixel { Color, Filter, Layout, Recipe, Scale, Score, Shape }

fn noise(edit rng: random.Rng, size: Size) -> List<u8> {
  List.filled_by(size, _ => u8((rng.below(768) - 256).clamp(0, 255)))
}

fn check(filter: Filter, shape: Shape) {
  if filter.apply(shape) != plain.apply(filter, shape) { panic("wrong at {filter.scale()}") }
}

fn check_every_scale(edit rng: random.Rng, layout: Layout) {
  for n in 1..=64 {
    scale = Scale { x: n, y: 1 + rng.below(4) }
    filter = Filter.new(layout, scale, Recipe { aim: 4, size: rng.below(5), blur: rng.below(5) })
    (width, height) = (1 + rng.below(40 * n), 1 + rng.below(40))
    samples = noise(edit rng, width * height)
    shape = Shape.new(samples, width, height, i32(rng.below(99) - 50), i32(rng.below(99) - 50))
    check(filter, shape)
  }
}

// These are letters and a line of them, as in the benchmark, with every candidate filter.
fn check_text(edit rng: random.Rng, layout: Layout, scale: Scale) {
  letters = List.filled_by(200, _ => Letter.random(edit rng, scale))
  for candidate in subpixel.candidates(layout, scale) {
    for _ in 0..8 {
      check(candidate.filter, letters[rng.below(letters.size)].shape())
    }
  }

  (width, height) = (1500 * scale.x, 24 * scale.y)
  var line = List.filled(width * height, u8(0))
  font.draw_line(edit rng, letters, edit line, width)
  check(subpixel.choose(layout, scale).filter, Shape.new(line, width, height, left: 1))
}

// These are the scores in README.md, which the plain version gave.
fn check_scores() {
  for (limit, fringe, sharpness) in [(0, 0, 753), (40, 31, 767), (80, 69, 780), (150, 119, 786)] {
    score = subpixel.choose(Layout.rgb_stripes(), Scale { x: 6, y: 6 }, limit).score
    if score != (Score { fringe, sharpness }) { panic("wrong score for a limit of {limit}") }
  }
}

fn check_whole_screen(edit rng: random.Rng, layout: Layout) {
  filter = subpixel.choose(layout, Scale { x: 3, y: 3 }).filter
  (width, height) = (3 * 3840, 3 * 2160)
  samples = noise(edit rng, width * height)
  shape = Shape.new(samples, width, height)
  coverage = filter.apply(shape)

  // The plain version is slow, so it checks every 41st row, from the padding above to that below.
  for y in -1..2200 by 41 {
    for x in -2..3842 {
      for color in Color.all {
        expected = plain.coverage_at(filter, shape, color, x, min(y, 2160))
        if coverage.at(color, x, min(y, 2160)) != expected { panic("wrong at ({x}, {y})") }
      }
    }
  }
}

fn main() {
  var rng = random.new(1)
  for layout in [Layout.rgb_stripes(), Layout.rgb_stripes().rotated(:clockwise)] {
    check_every_scale(edit rng, layout)
    check_whole_screen(edit rng, layout)
    for (x, y) in [(3, 1), (1, 3), (6, 6), (4, 4), (12, 4)] {
      check_text(edit rng, layout, Scale { x, y })
    }
  }

  check_scores()
}
