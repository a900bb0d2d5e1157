// Draws one small square of a surface. The letters are added up first, and each pixel that they
// cover is then blended once.

import masks
import ./area { Area }
import ./blend { blend }
import ./letter { Ink, Letter }
import ./surface { ByteOrder, Surface, pixel_bytes }

// A row has a bit for each pixel in a u64, and the whole tile stays in the fastest cache.
internal const tile_size = 64

// A letter's rows are added this many bytes at a time.
const lanes = 16

// Each color's coverage so far, with room for a vector to run over the edge.
type Row = [[u8; tile_size + lanes]; 3]

// `allowed` has a bit for each pixel that's in the clip, so rectangles that overlap count once.
internal type Tile { area: Area, rows: [Row; tile_size], allowed: [u64; tile_size] }

internal fn Tile.new(area: Area) -> Tile {
  Tile { area, rows: [[[0; tile_size + lanes]; 3]; tile_size], allowed: [0; tile_size] }
}

// Lets part of the tile be drawn.
internal simd fn Tile.allow(edit self, part: Area) {
  (left, right) = (u8(part.left - @area.left), u8(part.right - @area.left))
  columns = masks.bitmask_x64(x => left <= u8(x) < right)
  for y in part.top - @area.top..part.bottom - @area.top { @allowed[y] |= columns }
}

// Adds the part of a letter that's in `inked`, which is within both its bounds and the tile.
internal simd fn Tile.add(edit self, letter: Letter, inked: Area) {
  bounds = letter.coverage.bounds
  left = Int(i128(inked.left) - letter.x - bounds.left)
  top = Int(i128(inked.top) - letter.y - bounds.top)
  for done in 0..inked.right - inked.left by lanes {
    (x, count) = (inked.left - @area.left + done, min(inked.right - inked.left - done, lanes))
    for y in 0..inked.bottom - inked.top {
      edit row = @rows[inked.top - @area.top + y]
      from = (top + y) * bounds.width + left + done
      add_run(edit row[0][x..][..lanes], letter.coverage.red[from..], count)
      add_run(edit row[1][x..][..lanes], letter.coverage.green[from..], count)
      add_run(edit row[2][x..][..lanes], letter.coverage.blue[from..], count)
    }
  }
}

// Adds the first `count` levels. It loads a whole vector, unless that would pass the plane's end.
inline fn add_run(edit sums: [u8], levels: [u8], count: Int) {
  if levels.size < lanes {
    for k in 0..count { sums[k] = sums[k].saturating_add(levels[k]) }
    return
  }

  var added = [u8(0); lanes]
  for k in 0..lanes { added[k] = levels[k] }
  for k in 0..lanes {
    added[k] = if u8(k) < u8(count) { added[k] } else { 0 }
  }

  for k in 0..lanes { sums[k] = sums[k].saturating_add(added[k]) }
}

internal simd fn Tile.paint(self, surface: Surface, edit bytes: [u8], ink: Ink) {
  size = (@area.right - @area.left) * pixel_bytes
  for y in @area.top..@area.bottom {
    start = y * surface.stride + @area.left * pixel_bytes
    (row, allowed) = (@rows[y - @area.top], @allowed[y - @area.top])

    // The processor doesn't see that the next tile will need the bytes just after these.
    for ahead in 0..tile_size * pixel_bytes by 64 { bytes.prefetch(start + size + ahead) }
    paint_row(edit bytes[start..][..size], row, allowed, surface.order, ink)
  }
}

// Most pixels of a page are empty, in no pattern that a branch could predict. So this finds the
// others with vectors, and visits just those.
inline fn paint_row(edit pixels: [u8], row: Row, allowed: u64, order: ByteOrder, ink: Ink) {
  var remaining = allowed & masks.bitmask_x64(x => (row[0][x] | row[1][x] | row[2][x]) != 0)
  while remaining != 0 {
    x = masks.first_set_bit(remaining)
    remaining = masks.clear_first_set_bit(remaining)
    edit pixel = pixels[x * pixel_bytes..][..pixel_bytes]
    red = blend(pixel[order.red], ink.red, row[0][x], ink.opacity)
    green = blend(pixel[order.green], ink.green, row[1][x], ink.opacity)
    blue = blend(pixel[order.blue], ink.blue, row[2][x], ink.opacity)
    (pixel[order.red], pixel[order.green], pixel[order.blue]) = (red, green, blue)
  }
}
