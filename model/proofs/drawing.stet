// What follows from the model of drawing.

part of drawing

pub proof fn no_letter_has_no_coverage(letters: [Letter], color: Color, x: Int, y: Int) {
  claim added_coverage(letters, color, x, y) == 0
    or any letter in letters { is_in_letter(letter, x, y) }
}

proof fn light_has_a_byte(surface: Surface, size: Int, color: Color, x: Int, y: Int) {
  spec at = y * surface.stride + 4 * x + surface.order.place(color)

  require fits(surface, size), is_on(surface, x, y)

  claim 0 <= at < size
  claim x_of(surface, at) == x and y_of(surface, at) == y and color_of(surface, at) == color
}

pub proof fn ends_are_exact(drawing: Drawing, bytes: [u8], before: [u8]) {
  require fits(drawing.surface, bytes.size), before.size == bytes.size
  require every at in 0..bytes.size { bytes[at] == drawing.byte(at, before[at]) }
  claim drawing.is_exact_at_both_ends(bytes, before)

  prove every light: (Color, Int, Int) {
    drawing.is_exact_at(bytes, before, light.0, light.1, light.2)
  } by {
    (color, x, y) = light
    if is_on(drawing.surface, x, y) {
      light_has_a_byte(drawing.surface, bytes.size, color, x, y)
      no_letter_has_no_coverage(drawing.letters, color, x, y)
      levels_come_back(drawing.ink.level(color))
    }
  }
}
