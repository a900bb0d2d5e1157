// Says how a caller's bytes are laid out as pixels, and draws letters on them.

part drawing/draw, drawing/proofs/draw

import ./byte_order { ByteOrder, pixel_bytes }
import ./drawing/area { Area, among, join_all, meets, no_area, sort_into_strips, tile_size }
import ./drawing/tile { Tile, is_part_of, is_tile }
import ./ink { Ink, normal_ink_weight }
import ./layout { Color }
import ./letter { BadCoverage, Letter }
import ./model/drawing {
  Drawing, color_of, ends_are_exact, fits, is_in_clip, is_on, no_letter_has_no_coverage, x_of, y_of,
}
import ./model/pixel { added_coverage, color_at, is_in_letter, letter_level }
import ./shape { Bounds }

// Opaque sRGB pixels, whose rows run from top to bottom and start `stride` bytes apart. The bytes
// stay with the caller, who lends them to each call, so one Surface can serve several buffers.
pub data Surface { width: Int, height: Int, stride: Int, order: ByteOrder }

pub type BadSurface = negative_size | rows_overlap | too_few_bytes

BadSurface is Shown {
  fn text(self) -> Text {
    match self {
      :negative_size => "the surface's width or height is negative"
      :rows_overlap => "the surface's stride is shorter than a row"
      :too_few_bytes => "the surface's bytes end before its last row does"
    }
  }
}

// Fails unless these bytes hold the surface. The last row needs no padding.
pub fn Surface.check(self, bytes: [u8]) fails BadSurface {
  claim succeeds == fits(self, bytes.size)
  claim if @width < 0 or @height < 0 {
    fails :negative_size
  } else if @stride < 4 * @width {
    fails :rows_overlap
  } else {
    succeeds or fails :too_few_bytes
  }

  if @width < 0 or @height < 0 { fail :negative_size }
  row = i128(@width) * pixel_bytes
  if @stride < row { fail :rows_overlap }
  if @width > 0 and @height > 0 and i128(@height - 1) * @stride + row > bytes.size {
    fail :too_few_bytes
  }
}

// Draws letters in place, blending in linear light. Where they overlap, their coverages are added
// and the pixel is blended once, so draw all the letters of one ink in one call.
// With a clip, only pixels in at least one of its rectangles are drawn.
// Returns the smallest rectangle that holds every pixel that's on the surface, in the clip and in
// some letter's bounds. If there's none, it's empty, at (0, 0). A call that fails draws nothing.
pub fn Surface.draw(
  self,
  edit bytes: [u8],
  letters: [Letter],
  ink: Ink,
  clip: [Bounds]? = none,
) -> Bounds fails BadSurface | BadCoverage {
  spec drawing = Drawing { surface: self, letters, ink, clip }

  claim never panics
  claim terminates
  claim succeeds
    == (fits(self, bytes.size) and every letter in letters { letter.coverage.spec_is_whole() })
  claim if fails { bytes == old bytes }

  // Every byte is just what the model gives.
  claim if succeeds {
    every at in 0..bytes.size { bytes[at] == drawing.byte(at, (old bytes)[at]) }
  }

  claim if succeeds {
    drawing.is_within(result)
      and (result == Bounds { left: 0, top: 0, width: 0, height: 0 }
        or drawing.reaches_edges_of(result))
  }

  // Nothing changes but the color bytes of pixels that are in both the clip and the result.
  claim if succeeds {
    every at in 0..bytes.size {
      (x, y) = (x_of(self, at), y_of(self, at))
      bytes[at] == (old bytes)[at]
        or (color_of(self, at) is not none and is_in_clip(clip, x, y) and result.spec_has(x, y))
    }
  }

  // At full opacity, a solid area is exactly the ink. An empty one is left exactly as it was.
  claim if succeeds { drawing.is_exact_at_both_ends(bytes, old bytes) }

  @check(bytes)
  if letters.find_where(letter => not letter.coverage.is_whole()) is some(letter) {
    fail BadCoverage { letter }
  }

  repaint = draw_letters(self, edit bytes, letters, ink, clip)
  proof ends_are_exact(drawing, bytes, old bytes)
  repaint
}
