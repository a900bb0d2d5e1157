// Defines what drawing does to a surface, in exact arithmetic. Only claims use it.
//
// This and surface.stet have to import each other. It's about a Surface, and the claims that use it
// are on Surface's methods, which only that module can declare.

part proofs/drawing

import ../drawing/blend { blend, levels_come_back }
import ../ink { Ink }
import ../layout { Color }
import ../letter { Letter }
import ../shape { Bounds }
import ../surface { Surface }
import ./pixel {
  added_coverage, added_coverages, color_at, is_in_letter, letter_level, with_ink_weight,
}

// One call's arguments, apart from the bytes.
pub spec data Drawing { surface: Surface, letters: [Letter], ink: Ink, clip: [Bounds]? }

// What the byte at `at` becomes, if it was `under`.
pub spec fn Drawing.byte(self, at: Int, under: u8) -> u8 {
  opaque

  (x, y) = (x_of(@surface, at), y_of(@surface, at))
  color = color_of(@surface, at) else return under
  if not @draws(x, y) { return under }
  blend(under, @ink.level(color), @blended_coverage(color, x, y), @ink.opacity)
}

// The coverage that one color of a pixel is blended with.
pub spec fn Drawing.blended_coverage(self, color: Color, x: Int, y: Int) -> u8 {
  with_ink_weight(added_coverages(@letters, x, y), color, @ink.weight)
}

// Whether a pixel is on the surface, in the clip and in some letter's bounds.
pub spec fn Drawing.draws(self, x: Int, y: Int) -> Bool {
  opaque

  is_on(@surface, x, y)
    and is_in_clip(@clip, x, y)
    and any letter in @letters { is_in_letter(letter, x, y) }
}

pub spec fn is_in_clip(clip: [Bounds]?, x: Int, y: Int) -> Bool {
  rectangles = clip else return true
  any rectangle in rectangles { rectangle.spec_has(x, y) }
}

// This finds each byte from its pixel, and doesn't rely on how a byte is blended.
pub spec fn Drawing.is_exact_at_both_ends(self, bytes: [u8], before: [u8]) -> Bool {
  every light: (Color, Int, Int) { @is_exact_at(bytes, before, light.0, light.1, light.2) }
}

spec fn Drawing.is_exact_at(self, bytes: [u8], before: [u8], color: Color, x: Int, y: Int) -> Bool {
  if not is_on(@surface, x, y) { return true }
  at = y * @surface.stride + 4 * x + @surface.order.place(color)
  total = total_at(@letters, color, x, y)

  // Under a weight of 100, a pixel is only solid if all three of its colors are.
  is_solid = total >= 255
    and (@ink.weight >= 100 or every other: Color { total_at(@letters, other, x, y) >= 255 })
  0 <= at < min(bytes.size, before.size)
    and (if is_solid and @ink.opacity == 255 and is_in_clip(@clip, x, y) {
      bytes[at] == @ink.level(color)
    })
    and if total == 0 { bytes[at] == before[at] }
}

spec fn total_at(letters: [Letter], color: Color, x: Int, y: Int) -> Int {
  letters.sum(letter => Int(letter_level(letter, color, x, y)))
}

// The rectangle holds every pixel that's drawn.
pub spec fn Drawing.is_within(self, bounds: Bounds) -> Bool {
  every pixel: (Int, Int) {
    if @draws(pixel.0, pixel.1) { bounds.spec_has(pixel.0, pixel.1) }
  }
}

// Each of the rectangle's four edges has a pixel that's drawn, so no smaller one holds them all.
pub spec fn Drawing.reaches_edges_of(self, bounds: Bounds) -> Bool {
  @draws_in_column(bounds.left)
    and @draws_in_column(bounds.left + bounds.width - 1)
    and @draws_in_row(bounds.top)
    and @draws_in_row(bounds.top + bounds.height - 1)
}

pub spec fn Drawing.draws_in_column(self, x: Int) -> Bool {
  any y: Int { @draws(x, y) }
}

pub spec fn Drawing.draws_in_row(self, y: Int) -> Bool {
  any x: Int { @draws(x, y) }
}

pub spec fn is_on(surface: Surface, x: Int, y: Int) -> Bool {
  0 <= x < surface.width and 0 <= y < surface.height
}

// These three say which pixel a byte is part of, and which of its colors. A row's padding is to the
// right of the surface, and any bytes after the last row are below it.
pub spec fn x_of(surface: Surface, at: Int) -> Int {
  opaque

  claim if at >= 0 { 0 <= result <= at }

  at % max(surface.stride, 1) / 4
}

pub spec fn y_of(surface: Surface, at: Int) -> Int {
  opaque

  claim if at >= 0 { 0 <= result <= at }

  at / max(surface.stride, 1)
}

pub spec fn color_of(surface: Surface, at: Int) -> Color? {
  opaque

  color_at(surface.order, at % max(surface.stride, 1) % 4)
}

// Whether so many bytes hold the surface.
pub spec fn fits(surface: Surface, size: Int) -> Bool {
  0 <= 4 * surface.width <= surface.stride
    and surface.height >= 0
    and (surface.width == 0
      or surface.height == 0
      or (surface.height - 1) * surface.stride + 4 * surface.width <= size)
}
