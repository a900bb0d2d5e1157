// Draws one small square of a surface. The letters are added up first, and each pixel that they
// cover is then blended once.

import masks
import ./area { Area }
import ./blend { blend }
import ./layout { Color }
import ./letter { Ink, Letter }
import ./surface { Surface, pixel_bytes }

// A row has a bit for each pixel in a u64, and the whole tile stays in the fastest cache.
internal const tile_size = 64

// Each color's coverage so far.
type Row = [[u8; tile_size]; 3]

// `allowed` has a bit for each pixel that's in the clip, so rectangles that overlap count once.
internal type Tile { area: Area, rows: [Row; tile_size], allowed: [u64; tile_size] }

internal fn Tile.new(area: Area) -> Tile {
  Tile { area, rows: [[[0; tile_size]; 3]; tile_size], allowed: [0; tile_size] }
}

// Lets part of the tile be drawn.
internal simd fn Tile.allow(edit self, part: Area) {
  (left, right) = (u8(part.left - @area.left), u8(part.right - @area.left))
  columns = masks.bitmask_x64(x => left <= u8(x) < right)
  for y in part.top - @area.top..part.bottom - @area.top { @allowed[y] |= columns }
}

// Adds the part of a letter that's in `inked`, which is within both its bounds and the tile.
internal fn Tile.add(edit self, letter: Letter, inked: Area) {
  bounds = letter.coverage.bounds
  left = Int(i128(inked.left) - letter.x - bounds.left)
  top = Int(i128(inked.top) - letter.y - bounds.top)
  for color in Color.all {
    plane = letter.coverage.plane(color)
    for y in 0..inked.bottom - inked.top {
      edit sums = @rows[inked.top - @area.top + y][Int(color)][inked.left - @area.left..]
      for x, level in plane[(top + y) * bounds.width + left..][..inked.right - inked.left] {
        sums[x] = sums[x].saturating_add(level)
      }
    }
  }
}

// Most pixels of a page are empty, in no pattern that a branch could predict. So this finds the
// others with vectors, and visits just those.
internal simd fn Tile.paint(self, surface: Surface, edit bytes: [u8], ink: Ink) {
  for y in @area.top..@area.bottom {
    row = @rows[y - @area.top]
    start = y * surface.stride + @area.left * pixel_bytes
    covered = masks.bitmask_x64(x => (row[0][x] | row[1][x] | row[2][x]) != 0)
    var remaining = covered & @allowed[y - @area.top]
    while remaining != 0 {
      x = masks.first_set_bit(remaining)
      remaining = masks.clear_first_set_bit(remaining)
      for color in Color.all {
        at = start + x * pixel_bytes + surface.order.place(color)
        bytes[at] = blend(bytes[at], ink.level(color), row[Int(color)][x], ink.opacity)
      }
    }
  }
}
