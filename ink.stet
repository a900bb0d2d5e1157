// The color that letters are drawn in, and the weight that makes them heavier or lighter.

import ./layout { Color }
import ./model/pixel { with_ink_weight }

// A percentage that each coverage is multiplied by, to make text heavier or lighter.
pub type InkWeight = Int where 75 <= it <= 200

// What a percentage is out of.
const percent = 100

// This leaves every coverage as it is.
internal const normal_ink_weight = 100

// An sRGB color. Try a weight of about 130 for small dark text on a light ground, and 85 for light
// text on a dark one. A solid area is drawn the same at every weight.
pub data Ink {
  red: u8,
  green: u8,
  blue: u8,
  opacity: u8 = 255,
  weight: InkWeight = normal_ink_weight,
}

internal fn Ink.level(self, color: Color) -> u8 {
  match color {
    :red => @red
    :green => @green
    :blue => @blue
  }
}

// The coverages that are blended in place of a pixel's own. A lower weight leaves their core alone.
// That's 0 until every color is two thirds covered, and then rises to 255, so a solid area is
// spared with no step on the way.
internal inline fn Ink.apply_weight(self, red: u8, green: u8, blue: u8) -> (u8, u8, u8) {
  claim result.0 == with_ink_weight((red, green, blue), :red, @weight)
  claim result.1 == with_ink_weight((red, green, blue), :green, @weight)
  claim result.2 == with_ink_weight((red, green, blue), :blue, @weight)

  least = min(red, min(green, blue))
  core = if @weight < normal_ink_weight and least > 170 { 3 * (least - 170) } else { 0 }
  (@scale_above(core, red), @scale_above(core, green), @scale_above(core, blue))
}

// The product fits a u16, which suits vectors.
inline fn Ink.scale_above(self, core: u8, coverage: u8) -> u8 {
  require core <= coverage

  scaled = (u16(coverage - core) * u16(@weight) + percent / 2) / percent
  u8(min(core + scaled, 255))
}
