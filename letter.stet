// What's drawn on a surface.

import ./draw_model { weighted }
import ./layout { Color }
import ./shape { Coverage }

// A coverage, moved right and down by whole pixels. It's borrowed, so placing it copies nothing.
pub data Letter { coverage: read Coverage, x: Int, y: Int }

// Whether each plane has just one byte for every pixel in the bounds.
internal fn Letter.is_valid(self) -> Bool {
  pixels = i128(@coverage.bounds.width) * @coverage.bounds.height
  @coverage.red.size == pixels and @coverage.green.size == pixels and @coverage.blue.size == pixels
}

// `letter` is a position in the call's list of letters.
pub data BadCoverage { letter: Size }

BadCoverage is Shown {
  fn text(self) -> Text {
    "the planes of letter {@letter} aren't the size of its bounds"
  }
}

// A percentage that each coverage is multiplied by, to make text heavier or lighter.
pub type InkWeight = Int where 75 <= it <= 200

internal const normal_weight = 100

// An sRGB color. Try a weight of about 130 for small dark text on a light ground, and 85 for light
// text on a dark one. At full opacity, a solid area is exactly the ink at every weight.
pub data Ink { red: u8, green: u8, blue: u8, opacity: u8 = 255, weight: InkWeight = normal_weight }

internal fn Ink.level(self, color: Color) -> u8 {
  match color {
    :red => @red
    :green => @green
    :blue => @blue
  }
}

// The coverage that's blended in this one's place. The product fits a u16, which suits vectors.
internal inline fn Ink.weigh(self, coverage: u8) -> u8 {
  claim result == weighted(coverage, self)

  scaled = (u16(coverage) * u16(@weight) + normal_weight / 2) / normal_weight
  is_solid = coverage == 255 and @opacity == 255
  if is_solid { 255 } else { u8(min(scaled, 255)) }
}
