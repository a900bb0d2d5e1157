// Draws every coverage, weight and opacity with the built code, and checks that each comes out just
// as the plain version's weighted coverage does with no weight. every_blend.stet checks those
// blends.

import ../plain_draw { weighted }
import ../subpixel { Bounds, Coverage, Ink, Letter, Surface }

const row = Surface { width: 256, height: 1, stride: 4 * 256, order: :rgbx }

// Red and blue are drawn light on dark, and green is dark on light.
fn drawn(levels: [u8], ink: Ink) -> List<u8> {
  bounds = Bounds { left: 0, top: 0, width: 256, height: 1 }
  coverage = Coverage { bounds, red: levels, green: levels, blue: levels.reversed() }
  var bytes = List.filled_by(row.stride, i => if i % 4 == 1 { u8(255) } else { 0 })
  _ = row.draw(edit bytes, [Letter { coverage, x: 0, y: 0 }], ink)
  bytes
}

fn main() {
  ramp = List.filled_by(256, i => u8(i))
  for opacity in 0..=255 {
    normal = Ink { red: 255, green: 0, blue: 255, opacity: u8(opacity) }
    for weight in 75..=200 {
      ink = Ink { ..normal, weight }
      if drawn(ramp, ink) != drawn(ramp.map(level => weighted(level, ink)), normal) {
        panic("wrong at a weight of {weight} and an opacity of {opacity}")
      }
    }
  }
}
