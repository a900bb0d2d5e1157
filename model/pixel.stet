// Defines what letters and an ink's weight give one pixel, on any surface. Only claims use it.

import ../byte_order { ByteOrder }
import ../layout { Color }
import ../letter { Letter }
import ./bytes { byte_at }

// The letters' coverages are added, up to 255.
pub spec fn added_coverage(letters: [Letter], color: Color, x: Int, y: Int) -> u8 {
  opaque

  u8(min(letters.sum(letter => Int(letter_level(letter, color, x, y))), 255))
}

pub spec fn added_coverages(letters: [Letter], x: Int, y: Int) -> (u8, u8, u8) {
  red = added_coverage(letters, :red, x, y)
  green = added_coverage(letters, :green, x, y)
  blue = added_coverage(letters, :blue, x, y)
  (red, green, blue)
}

pub spec fn is_in_letter(letter: Letter, x: Int, y: Int) -> Bool {
  letter.coverage.bounds.spec_has(x - letter.x, y - letter.y)
}

pub spec fn letter_level(letter: Letter, color: Color, x: Int, y: Int) -> u8 {
  opaque

  claim is_in_letter(letter, x, y) or result == 0

  if not is_in_letter(letter, x, y) { return 0 }
  bounds = letter.coverage.bounds
  byte_at(
    letter.coverage.plane(color),
    (y - letter.y - bounds.top) * bounds.width + (x - letter.x - bounds.left),
  )
}

// Each color keeps the pixel's core. What's above that is scaled by the weight, with halves going
// up, and the sum is capped.
pub spec fn with_ink_weight(pixel: (u8, u8, u8), color: Color, weight: Size) -> u8 {
  opaque

  (red, green, blue) = pixel
  core = if weight < 100 { max(3 * min(red, min(green, blue)) - 510, 0) } else { 0 }
  coverage = match color {
    :red => red
    :green => green
    :blue => blue
  }

  u8(min(core + (2 * (coverage - core) * weight + 100) / 200, 255))
}

pub proof fn ink_weights_are_in_order(
  pixel: (u8, u8, u8),
  color: Color,
  lower: Size,
  higher: Size,
) {
  require lower <= higher
  claim with_ink_weight(pixel, color, lower) <= with_ink_weight(pixel, color, higher)

  // It follows from the arithmetic, on both sides.
  unfold with_ink_weight(pixel, color, lower)
  unfold with_ink_weight(pixel, color, higher)
}

// The color at one place among a pixel's bytes. It's none for X.
pub spec fn color_at(order: ByteOrder, place: Int) -> Color? {
  if place == order.red { return :red }
  if place == order.green { return :green }
  if place == order.blue { :blue } else { none }
}
