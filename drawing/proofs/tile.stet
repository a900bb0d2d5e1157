// What a tile holds once a letter is added, and what painting it does to each byte.

part of tile

pub spec fn is_part_of(letter: Letter, area: Area) -> Bool {
  not area.spec_is_empty()
    and is_in_letter(letter, area.left, area.top)
    and is_in_letter(letter, area.right - 1, area.bottom - 1)
}

// The letter has been added to the pixels of two areas, and to no others.
internal spec fn Tile.has_added(self, before: Tile, letter: Letter, a: Area, b: Area) -> Bool {
  every light: (Color, Int, Int) {
    (color, x, y) = light
    level = if a.has(x, y) or b.has(x, y) { letter_level(letter, color, x, y) } else { 0 }
    @sum(color, x, y) == min(before.sum(color, x, y) + level, 255)
  }
}

internal spec fn Tile.sums(self, x: Int, y: Int) -> (u8, u8, u8) {
  (@sum(:red, x, y), @sum(:green, x, y), @sum(:blue, x, y))
}

// The ink's weight has been applied to each sum, and nothing else has changed.
pub spec fn Tile.has_ink_weight(self, before: Tile, ink: Ink) -> Bool {
  @area == before.area and @allowed == before.allowed and every light: (Color, Int, Int) {
    (color, x, y) = light
    @sum(color, x, y) == with_ink_weight(before.sums(x, y), color, ink.weight)
  }
}

spec fn row_has_ink_weight(row: Row, before: Row, ink: Ink) -> Bool {
  every color: Color {
    every x in 0..tile_size {
      row[Int(color)][x]
        == with_ink_weight((before[0][x], before[1][x], before[2][x]), color, ink.weight)
    }
  }
}

proof fn run_is_in_plane(letter: Letter, x: Int, y: Int, count: Int, from: Int) {
  spec bounds = letter.coverage.bounds

  require letter.coverage.spec_is_whole(),
    count > 0,
    is_in_letter(letter, x, y),
    is_in_letter(letter, x + count - 1, y)
  require from == (y - letter.y - bounds.top) * bounds.width + (x - letter.x - bounds.left)

  claim 0 <= from and from + count <= letter.coverage.red.size
  claim every color: Color {
    every column in x..x + count {
      letter_level(letter, color, column, y)
        == byte_at(letter.coverage.plane(color), from + column - x)
    }
  }
}

// What one byte of a pixel becomes, if it was `under`. X has no color.
pub spec fn Tile.painted(self, ink: Ink, light: Color?, x: Int, y: Int, under: u8) -> u8 {
  opaque

  color = light else return under
  if @allows(x, y) {
    blend(under, ink.level(color), @sum(color, x, y), ink.opacity)
  } else {
    under
  }
}

spec fn painted_in_row(
  row: Row,
  allowed: u64,
  order: ByteOrder,
  ink: Ink,
  i: Int,
  under: u8,
) -> u8 {
  opaque

  color = color_at(order, i % 4) else return under
  if not has_bit(allowed, i / 4) { return under }
  blend(under, ink.level(color), row[Int(color)][i / 4], ink.opacity)
}

pub spec fn Tile.allows_only_its_own(self) -> Bool {
  every pixel: (Int, Int) {
    if @allows(pixel.0, pixel.1) { @area.has(pixel.0, pixel.1) }
  }
}

proof fn allowed_bits_are_in_row(tile: Tile, y: Int) {
  require tile.allows_only_its_own(), tile.area.top <= y < tile.area.bottom
  claim every x in 0..tile_size {
    if has_bit(tile.allowed[y - tile.area.top], x) { tile.area.left + x < tile.area.right }
  } by {
    prove tile.allows(tile.area.left + x, y)
  }
}
