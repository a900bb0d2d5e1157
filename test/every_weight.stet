// Draws every coverage, weight and opacity with the built code, and checks that each comes out just
// as the plain version's weighted coverage does with no weight. every_blend.stet checks those
// blends.

import ../subpixel { Bounds, Coverage, Ink, Letter, Surface }
import ./reference/plain_draw { with_ink_weight }

// Each color is drawn both light on dark and dark on light.
fn drawn(coverage: Coverage, ink: Ink) -> List<u8> {
  (width, height) = (coverage.bounds.width, coverage.bounds.height)
  surface = Surface { width, height, stride: 4 * width, order: :rgbx }
  [u8(0), 255].flat_map(under => {
    level = 255 - under
    var bytes = List.filled(surface.stride * height, under)
    opposite = Ink { ..ink, red: level, green: level, blue: level }
    _ = surface.draw(edit bytes, [Letter { coverage, x: 0, y: 0 }], opposite)
    bytes
  })
}

// The pixels are in rows of 256.
fn coverage_of(pixels: [List<u8>]) -> Coverage {
  Coverage {
    bounds: Bounds { left: 0, top: 0, width: 256, height: pixels.size / 256 },
    red: pixels.map(pixel => pixel[0]),
    green: pixels.map(pixel => pixel[1]),
    blue: pixels.map(pixel => pixel[2]),
  }
}

fn check_every_weight(pixels: [List<u8>], opacities: [u8]) {
  coverage = coverage_of(pixels)
  for weight in 75..=200 {
    expected =
      coverage_of(pixels.map(pixel => with_ink_weight(pixel.map(level => Int(level)), weight)))
    for opacity in opacities {
      normal = Ink { red: 0, green: 0, blue: 0, opacity }
      if drawn(coverage, Ink { ..normal, weight }) != drawn(expected, normal) {
        panic("wrong at a weight of {weight} and an opacity of {opacity}")
      }
    }
  }
}

// One color has one level, and the others have another.
fn pixel_of(odd_color: Int, level: Int, others: Int) -> List<u8> {
  List.filled_by(3, color => u8(if color == odd_color { level } else { others }))
}

fn main() {
  ramp = List.filled_by(256, i => u8(i))
  check_every_weight(ramp.map(level => pixel_of(0, level, level)), opacities: ramp)
  check_every_weight(ramp.map(level => pixel_of(2, 255 - level, level)), opacities: ramp)

  // Each color has every coverage beside every least one, and is the least itself.
  for color in 0..3 {
    pixels = List.filled_by(256 * 256, i => pixel_of(color, i / 256, i % 256))
    check_every_weight(pixels, opacities: [255])
  }
}
