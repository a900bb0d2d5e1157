// Checks the built vector code against the plain version, up to a whole 4K screen. The other tests
// run it a lane at a time.

import random
import ../subpixel { Color, Filter, Layout, Light, Recipe, Scale, Score, Shape }
import ./fixtures/font { Glyph }
import ./fixtures/noise
import ./fixtures/screens { oled_triangle }
import ./reference/plain_filter

fn check(filter: Filter, shape: Shape) {
  if filter.apply(shape) != plain_filter.apply(filter, shape) { panic("wrong at {filter.scale()}") }
}

fn check_every_scale(edit rng: random.Rng, layout: Layout) {
  for n in 1..=64 {
    scale = Scale { x: n, y: 1 + rng.below(4) }
    filter = Filter.new(layout, scale, Recipe { aim: 4, size: rng.below(5), blur: rng.below(5) })
    (width, height) = (1 + rng.below(40 * n), 1 + rng.below(40))
    samples = noise.samples(edit rng, width * height)
    shape = Shape.new(samples, width, height, i32(rng.below(99) - 50), i32(rng.below(99) - 50))
    check(filter, shape)
  }
}

// Its lights may be slivers, and may overlap.
fn any_layout(edit rng: random.Rng) -> Layout {
  Layout.new(any_light(edit rng), any_light(edit rng), any_light(edit rng))
}

fn any_light(edit rng: random.Rng) -> Light {
  (left, right) = any_edges(edit rng)
  (top, bottom) = any_edges(edit rng)
  Light { left, top, right, bottom }
}

fn any_edges(edit rng: random.Rng) -> (F64, F64) {
  size = 1 + rng.below(100)
  start = rng.below(101 - size)
  (F64(start) / 100.0, F64(start + size) / 100.0)
}

fn any_filter(edit rng: random.Rng, scale: Scale) -> Filter {
  recipe = Recipe { aim: rng.below(5), size: rng.below(5), blur: rng.below(5) }
  Filter.new(any_layout(edit rng), scale, recipe)
}

// It's near the origin, or near either end of an i32's range.
fn any_position(edit rng: random.Rng) -> i32 {
  i32([-50, -50, -(1 << 31), (1 << 31) - 99][rng.below(4)] + rng.below(99))
}

// The atlas has noise beside the shape, and may have more before and after it.
fn check_cut_out(edit rng: random.Rng, filter: Filter, width: Size, height: Size) {
  (stride, start) = (width + rng.below(70), rng.below(70))
  end = start + (height - 1) * stride + width
  atlas = noise.samples(edit rng, end + rng.below(2) * 3 * stride)
  (left, top) = (any_position(edit rng), any_position(edit rng))
  check(filter, Shape.new(atlas[start..], width, height, left, top, stride))
}

fn check_every_pair_of_scales(edit rng: random.Rng) {
  for x in 1..=64 {
    for y in 1..=64 {
      filter = any_filter(edit rng, Scale { x, y })
      (width, height) = (1 + rng.below(8 * x), 1 + rng.below(4 * y))
      check_cut_out(edit rng, filter, width, height)
    }
  }
}

// The pass down has its own code for each of several numbers of taps, and for three kinds of width.
fn check_every_pass_down(edit rng: random.Rng) {
  for y in 1..=12 {
    for width in [1, 2, 31, 32, 33, 63, 64, 65, 127, 128, 129, 700] {
      for _ in 0..30 {
        scale = Scale { x: 1 + rng.below(13), y }
        (filter, height) = (any_filter(edit rng, scale), 1 + rng.below(12 * y))
        check_cut_out(edit rng, filter, width, height)
      }
    }
  }
}

// These are letters and a line of them, as in the benchmark, with every candidate filter.
fn check_text(edit rng: random.Rng, layout: Layout, scale: Scale) {
  glyphs = List.filled_by(200, _ => Glyph.random(edit rng, scale))
  for candidate in subpixel.candidates(layout, scale) {
    for _ in 0..8 {
      check(candidate.filter, glyphs[rng.below(glyphs.size)].shape())
    }
  }

  (width, height) = (1500 * scale.x, 24 * scale.y)
  var line = List.filled(width * height, u8(0))
  font.draw_line(edit rng, glyphs, edit line, width)
  check(subpixel.choose(layout, scale).filter, Shape.new(line, width, height, left: 1))
}

// These are the scores in README.md, which the plain version gave.
fn check_scores() {
  scores = [(0, 277, 753), (40, 38, 767), (60, 55, 776), (80, 69, 780), (150, 124, 786)]
  for (limit, fringe, sharpness) in scores {
    score = subpixel.choose(Layout.rgb_stripes(), Scale { x: 6, y: 6 }, limit).score
    if score != (Score { fringe, sharpness }) { panic("wrong score for a limit of {limit}") }
  }
}

fn check_whole_screen(edit rng: random.Rng, layout: Layout) {
  filter = subpixel.choose(layout, Scale { x: 3, y: 3 }).filter
  (width, height) = (3 * 3840, 3 * 2160)
  samples = noise.samples(edit rng, width * height)
  shape = Shape.new(samples, width, height)
  coverage = filter.apply(shape)

  // The plain version is slow, so it checks every 41st row, from the padding above to that below.
  for y in -1..2200 by 41 {
    for x in -2..3842 {
      for color in Color.all {
        expected = plain_filter.filtered_pixel(filter, shape, color, x, min(y, 2160))
        if coverage.at(color, x, min(y, 2160)) != expected { panic("wrong at ({x}, {y})") }
      }
    }
  }
}

fn main() {
  var rng = random.new(1)
  for layout in [Layout.rgb_stripes(), Layout.rgb_stripes().rotated(:clockwise), oled_triangle()] {
    check_every_scale(edit rng, layout)
    check_whole_screen(edit rng, layout)
    for (x, y) in [(3, 1), (1, 3), (6, 6), (4, 4), (12, 4)] {
      check_text(edit rng, layout, Scale { x, y })
    }
  }

  check_every_pair_of_scales(edit rng)
  check_every_pass_down(edit rng)
  check_scores()
}
