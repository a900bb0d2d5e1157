// Checks the built drawing code against the plain version, up to a whole 4K screen.

import random
import ../subpixel { Ink, InkWeight, Letter, Surface }
import ./fixtures/noise
import ./fixtures/scenes
import ./reference/plain_draw

const screen = Surface { width: 3840, height: 2160, stride: 4 * 3840 + 64, order: :bgrx }

fn check_scene(edit rng: random.Rng, width: Size, height: Size) {
  if not scenes.agrees_on_a_scene(edit rng, width, height) {
    panic("wrong on a surface of {width} by {height}")
  }
}

// The screen is full of small letters that overlap, and so do the rectangles of its clip.
fn check_whole_screen(edit rng: random.Rng, weight: InkWeight) {
  cache = List.filled_by(50, _ => scenes.any_coverage(edit rng, 8, 12))
  letters = List.filled_by(40_000, _ => {
    Letter {
      coverage: cache[rng.below(50)],
      x: rng.below(screen.width),
      y: rng.below(screen.height),
    }
  })

  clip = List.filled_by(40, _ => scenes.any_rectangle(edit rng, screen.width, screen.height))
  ink = Ink { red: 250, green: 128, blue: 3, opacity: 240, weight }
  var bytes = noise.levels(edit rng, screen.stride * screen.height - 64)
  var expected = copy bytes
  for rectangles in [none, some(clip[..])] {
    repaint = plain_draw.draw(screen, edit expected, letters, ink, rectangles)
    if screen.draw(edit bytes, letters, ink, rectangles) != repaint or bytes != expected {
      panic("wrong on a whole screen, at a weight of {weight}")
    }
  }
}

fn main() {
  var rng = random.new(1)
  for _ in 0..3000 { check_scene(edit rng, rng.below(200), rng.below(200)) }
  for (width, height) in [(3840, 2160), (1, 300_000), (300_000, 1)] {
    check_scene(edit rng, width, height)
  }

  check_whole_screen(edit rng, weight: 100)
  check_whole_screen(edit rng, weight: 130)
  check_whole_screen(edit rng, weight: 85)
}
