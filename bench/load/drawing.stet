// Times drawing a word, a line and a whole 4K screen of text, from cached coverages.

import random
import subpixel { Bounds, Coverage, Ink, InkWeight, Layout, Letter, Scale, Surface }
import ../../test/fixtures/font

const screen = Surface { width: 3840, height: 2160, stride: 4 * 3840, order: :bgrx }
const line_height = 24

fn cached_letters(edit rng: random.Rng) -> List<Coverage> {
  scale = Scale { x: 3, y: 1 }
  filter = subpixel.choose(Layout.rgb_stripes(), scale).filter
  var cache = List<Coverage>()
  while cache.size < 200 {
    glyph = font.Glyph.random(edit rng, scale)
    if glyph.height <= line_height { cache.push(filter.apply(glyph.shape())) }
  }

  cache
}

// Each letter's padding overlaps its neighbors.
fn set_text(edit rng: random.Rng, cache: [Coverage], width: Int, lines: Int) -> List<Letter> {
  var letters = List<Letter>()
  for line in 1..=lines {
    var x = 0
    while x < width {
      coverage = cache[rng.below(cache.size)]
      letters.push(Letter { coverage, x, y: line * line_height - coverage.bounds.height })
      x += coverage.bounds.width - 1
    }
  }

  letters
}

// Each round draws a different text, so that the processor can't learn its branches.
fn time_case(
  name: Str,
  surface: Surface,
  width: Int,
  lines: Int,
  clip: [Bounds]? = none,
  weight: InkWeight = 100,
) {
  var rng = random.new(1), bytes = List.filled(surface.stride * surface.height, u8(240))
  cache = cached_letters(edit rng)
  var times = List<Duration>(), count = 0
  for _ in 0..if lines == 1 { 5000 } else { 50 } {
    letters = set_text(edit rng, cache, width, lines)
    (red, green, blue) = (u8(rng.below(256)), u8(rng.below(256)), u8(rng.below(256)))
    ink = Ink { red, green, blue, weight }
    start = Clock.monotonic()
    _ = surface.draw(edit bytes, letters, ink, clip)
    times.push(Clock.monotonic() - start)
    count = letters.size
  }

  Console.print("{name}, about {count} letters: a median of {times.sorted()[times.size / 2]}")
}

fn main() {
  lines = screen.height / line_height
  small = Surface { width: 100, height: line_height, stride: 400, order: :bgrx }
  time_case("A word on a small surface", small, 80, 1)
  time_case("A word on a 4K surface", screen, 80, 1)
  time_case("A line of 1,500 pixels", screen, 1500, 1)
  time_case("A 4K screen", screen, screen.width, lines)

  corners =
    [(0, 0), (3640, 2060)].map(((left, top)) => Bounds { left, top, width: 200, height: 100 })
  time_case("The same, clipped to two corners", screen, screen.width, lines, corners)

  cells = List.filled_by(320 * lines, i => {
    Bounds { left: i % 320 * 12, top: i / 320 * line_height, width: 11, height: line_height }
  })

  time_case("The same, clipped to {cells.size} cells", screen, screen.width, lines, cells)

  time_case("A word at a weight of 130", screen, 80, 1, weight: 130)
  time_case("A line at a weight of 130", screen, 1500, 1, weight: 130)
  time_case("A 4K screen at a weight of 130", screen, screen.width, lines, weight: 130)
}
