// Draws every old byte, ink byte, coverage and opacity with the built code, and checks that each
// comes out within three quarters of a level of the true answer.

import ../subpixel { Bounds, Coverage, Ink, Letter, Surface }
import ./reference/exact_blend { light_of }

const square = Surface { width: 256, height: 256, stride: 4 * 256, order: :rgbx }

// The light of each level, and of those three quarters of a level below and above it.
data Lights { at: List<F64>, below: List<F64>, above: List<F64> }

// A pixel's x is its old byte and its y is its coverage. Each call tries three bytes of ink.
fn main() {
  lights = Lights {
    at: List.filled_by(256, level => light_of(F64(level))),
    below: List.filled_by(256, level => light_of(F64(level) - 0.75)),
    above: List.filled_by(256, level => light_of(F64(level) + 0.75)),
  }

  ramp = List.filled_by(256 * 256, i => u8(i / 256))
  bounds = Bounds { left: 0, top: 0, width: 256, height: 256 }
  coverage = Coverage { bounds, red: ramp, green: ramp, blue: ramp }
  before = List.filled_by(4 * 256 * 256, i => u8(i / 4 % 256))
  var bytes = copy before
  for first in 0..=85 {
    levels = [u8(first), u8(first + 85), u8(first + 170)]
    for opacity in 0..=255 {
      bytes.copy_from(before)
      ink = Ink { red: levels[0], green: levels[1], blue: levels[2], opacity: u8(opacity) }
      _ = square.draw(edit bytes, [Letter { coverage, x: 0, y: 0 }], ink)
      for place, level in levels { check_blends(bytes[place..], level, ink.opacity, lights) }
    }
  }
}

// The curve only rises, so comparing light saves a power for each byte.
fn check_blends(bytes: [u8], ink: u8, opacity: u8, lights: Lights) {
  (at, below, above) = (lights.at[..256], lights.below[..256], lights.above[..256])
  for coverage in 0..256 {
    share = F64(coverage) / 255.0 * F64(opacity) / 255.0
    row = bytes[coverage * square.stride..][..4 * 255 + 1]
    for under in 0..256 {
      light = share * at[ink] + (1.0 - share) * at[under]
      if not (below[row[4 * under]] < light < above[row[4 * under]]) {
        panic("wrong for {ink} over {under}, at {coverage} and an opacity of {opacity}")
      }
    }
  }
}
