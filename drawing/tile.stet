// Draws one small square of a surface. The letters are added up first, and each pixel that they
// cover is then blended once.

part proofs/tile

import masks
import ../byte_order { ByteOrder, pixel_bytes }
import ../ink { Ink }
import ../layout { Color }
import ../letter { Letter }
import ../model/bytes { byte_at }
import ../model/pixel { color_at, is_in_letter, letter_level, with_ink_weight }
import ../shape { Coverage }
import ./area { Area, no_area, tile_size }
import ./blend { blend }

// A letter's rows are added this many bytes at a time.
const lanes = 16

// Each color's coverage so far, with room for a vector to run over the edge.
type Row = [[u8; tile_size + lanes]; 3]

// `allowed` has a bit for each pixel that's in the clip, so rectangles that overlap count once.
pub type Tile { pub readonly area: Area, rows: [Row; tile_size], allowed: [u64; tile_size] }
  claim is_tile(@area)

pub spec fn is_tile(area: Area) -> Bool {
  0 < area.right - area.left <= tile_size and 0 < area.bottom - area.top <= tile_size
}

// These two take a pixel's position on the surface.
pub spec fn Tile.sum(self, color: Color, x: Int, y: Int) -> u8 {
  opaque

  if @area.has(x, y) { @rows[y - @area.top][Int(color)][x - @area.left] } else { 0 }
}

pub spec fn Tile.allows(self, x: Int, y: Int) -> Bool {
  opaque

  0 <= y - @area.top < tile_size and has_bit(@allowed[y - @area.top], x - @area.left)
}

pub fn Tile.new(area: Area) -> Tile {
  proved require is_tile(area)
  claim result.area == area
  claim every light: (Color, Int, Int) { result.sum(light.0, light.1, light.2) == 0 }
  claim every pixel: (Int, Int) { not result.allows(pixel.0, pixel.1) }

  Tile { area, rows: [[[0; tile_size + lanes]; 3]; tile_size], allowed: [0; tile_size] }
}

// Lets part of the tile be drawn.
pub simd fn Tile.allow(edit self, part: Area) {
  proved require @area.holds(part), not part.spec_is_empty()
  claim @area == old @area and @rows == old @rows
  claim every pixel: (Int, Int) {
    (x, y) = pixel
    @allows(x, y) == ((old self).allows(x, y) or part.has(x, y))
  }

  (left, right) = (u8(part.left - @area.left), u8(part.right - @area.left))
  columns = masks.bitmask_x64(x => left <= u8(x) < right)
  for y in part.top - @area.top..part.bottom - @area.top { @allowed[y] |= columns }
}

// Adds the part of a letter that's in `inked`, which is within both its bounds and the tile.
pub simd fn Tile.add(edit self, letter: Letter, inked: Area) {
  proved require @area.holds(inked), letter.coverage.spec_is_whole(), is_part_of(letter, inked)
  claim @area == old @area and @allowed == old @allowed
  claim @has_added(old self, letter, inked, no_area)

  bounds = letter.coverage.bounds
  left = Int(i128(inked.left) - letter.x - bounds.left)
  top = Int(i128(inked.top) - letter.y - bounds.top)
  for done in 0..inked.right - inked.left by lanes {
    (x, count) = (inked.left - @area.left + done, min(inked.right - inked.left - done, lanes))
    for y in 0..inked.bottom - inked.top {
      invariant @has_added(
        old self,
        letter,
        Area { ..inked, right: inked.left + done },
        Area {
          left: inked.left + done,
          top: inked.top,
          right: inked.left + done + count,
          bottom: inked.top + y,
        },
      )

      from = (top + y) * bounds.width + left + done
      proof run_is_in_plane(letter, inked.left + done, inked.top + y, count, from)
      add_runs(edit @rows[inked.top - @area.top + y], x, letter.coverage, from, count)
    }
  }
}

inline fn add_runs(edit row: Row, x: Int, coverage: Coverage, from: Int, count: Int) {
  proved require 0 <= x < tile_size, 0 < count <= lanes, from >= 0
  proved require from + count
    <= min(coverage.red.size, min(coverage.green.size, coverage.blue.size))
  claim every color: Color {
    every k in 0..tile_size {
      level = if x <= k < x + count { byte_at(coverage.plane(color), from + k - x) } else { 0 }
      row[Int(color)][k] == min((old row)[Int(color)][k] + level, 255)
    }
  }

  add_run(edit row[0][x..][..lanes], coverage.red[from..], count)
  add_run(edit row[1][x..][..lanes], coverage.green[from..], count)
  add_run(edit row[2][x..][..lanes], coverage.blue[from..], count)
}

// Adds the first `count` levels. It loads a whole vector, unless that would pass the plane's end.
inline fn add_run(edit sums: [u8], levels: [u8], count: Int) {
  proved require sums.size == lanes, 0 < count <= min(levels.size, lanes)
  claim every k in 0..lanes {
    sums[k] == min((old sums)[k] + if k < count { levels[k] } else { 0 }, 255)
  }

  if levels.size < lanes {
    for k in 0..count { sums[k] = sums[k].saturating_add(levels[k]) }
    return
  }

  var added = [u8(0); lanes]
  for k in 0..lanes { added[k] = levels[k] }
  for k in 0..lanes {
    added[k] = if u8(k) < u8(count) { added[k] } else { 0 }
  }

  for k in 0..lanes { sums[k] = sums[k].saturating_add(added[k]) }
}

// Applies an ink's weight, once all the letters have been added.
pub simd fn Tile.apply_ink_weight(edit self, ink: Ink) {
  claim @has_ink_weight(old self, ink)

  for y in 0..@area.bottom - @area.top { apply_ink_weight_to_row(edit @rows[y], ink) }
}

inline fn apply_ink_weight_to_row(edit row: Row, ink: Ink) {
  claim row_has_ink_weight(row, old row, ink)

  for x in 0..tile_size {
    (row[0][x], row[1][x], row[2][x]) = ink.apply_weight(row[0][x], row[1][x], row[2][x])
  }
}

// Blends the ink into the bytes of the tile's pixels in row `y`.
pub inline fn Tile.paint_row(self, y: Int, edit pixels: [u8], order: ByteOrder, ink: Ink) {
  proved require @area.top <= y < @area.bottom, pixels.size == 4 * (@area.right - @area.left)
  proved require @allows_only_its_own()
  claim every i in 0..pixels.size {
    pixels[i] == @painted(ink, color_at(order, i % 4), @area.left + i / 4, y, (old pixels)[i])
  }

  proof allowed_bits_are_in_row(self, y)
  paint_pixels(edit pixels, @rows[y - @area.top], @allowed[y - @area.top], order, ink)
}

// Most pixels of a page are empty, in no pattern that a branch could predict. So this finds the
// others with vectors, and visits just those.
inline fn paint_pixels(edit pixels: [u8], row: Row, allowed: u64, order: ByteOrder, ink: Ink) {
  proved require every x in 0..tile_size {
    if has_bit(allowed, x) { 4 * x + 4 <= pixels.size }
  }

  claim every i in 0..pixels.size {
    pixels[i] == painted_in_row(row, allowed, order, ink, i, (old pixels)[i])
  }

  var remaining = allowed & masks.bitmask_x64(x => (row[0][x] | row[1][x] | row[2][x]) != 0)
  while remaining != 0 {
    invariant every x in 0..tile_size {
      if has_bit(remaining, x) { has_bit(allowed, x) }
    }

    invariant every i in 0..pixels.size {
      pixels[i]
        == if has_bit(remaining, i / 4) {
          (old pixels)[i]
        } else {
          painted_in_row(row, allowed, order, ink, i, (old pixels)[i])
        }
    }

    decreases remaining

    x = masks.first_set_bit(remaining)
    remaining = masks.clear_first_set_bit(remaining)
    edit pixel = pixels.chunk(x, pixel_bytes)
    red = blend(pixel[order.red], ink.red, row[0][x], ink.opacity)
    green = blend(pixel[order.green], ink.green, row[1][x], ink.opacity)
    blue = blend(pixel[order.blue], ink.blue, row[2][x], ink.opacity)
    (pixel[order.red], pixel[order.green], pixel[order.blue]) = (red, green, blue)
  }
}
