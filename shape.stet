// A letter's shape as it comes in, and its coverage as it goes out.

import ./layout { Color }
import ./model/bytes { byte_at }

// A picture with a byte for each sample, from 0 for empty to 255 for solid. All around it is empty.
// It borrows its samples. `left` and `top` count samples from the corner of pixel (0, 0).
pub type Shape {
  internal readonly samples: [u8],
  pub readonly width: Size,
  pub readonly height: Size,
  internal readonly stride: Size,
  pub readonly left: i32,
  pub readonly top: i32,
}
  where width <= stride
    and width <= samples.size
    and (height == 0 or i128(height - 1) * stride + width <= samples.size)
  claim @stride <= @samples.size

pub type BadShape = negative_size | rows_overlap | too_few_samples

BadShape is Shown {
  fn text(self) -> Text {
    match self {
      :negative_size => "the shape's width or height is negative"
      :rows_overlap => "the shape's stride is less than its width"
      :too_few_samples => "the shape's samples end before its last row does"
    }
  }
}

// The rows run from top to bottom, and start `stride` bytes apart, which by default is the width.
pub fn Shape.new(
  samples: [u8],
  width: Int,
  height: Int,
  left: i32 = 0,
  top: i32 = 0,
  stride: Int? = none,
) -> Shape fails BadShape {
  claim succeeds
    == (0 <= width <= (stride else width)
      and height >= 0
      and (width == 0 or height == 0 or (height - 1) * (stride else width) + width <= samples.size))

  claim if succeeds {
    result.spec_is_empty() == (width == 0 or height == 0)
      and result.left == left
      and result.top == top
  }

  claim if succeeds and not result.spec_is_empty() {
    result.width == width and result.height == height
  }

  // The shape that's filtered is the one that the caller described.
  claim if succeeds {
    every y in 0..height {
      every x in 0..width {
        samples.get(y * (stride else width) + x) == result.level_at(left + x, top + y)
      }
    }
  }

  step = stride else width
  if width < 0 or height < 0 { fail :negative_size }
  if step < width { fail :rows_overlap }
  if width == 0 or height == 0 {
    return Shape { samples, width: 0, height: 0, stride: 0, left, top }
  }

  if i128(height - 1) * step + width > samples.size { fail :too_few_samples }
  Shape { samples, width, height, stride: if height == 1 { width } else { step }, left, top }
}

pub fn Shape.is_empty(self) -> Bool {
  claim result == @spec_is_empty()

  @width == 0 or @height == 0
}

// Proofs use this twin. A `proved require` that called `is_empty` would break `must not panic`.
internal spec fn Shape.spec_is_empty(self) -> Bool { @width == 0 or @height == 0 }

// What a shape means: the level of any sample in the plane.
internal spec fn Shape.level_at(self, x: Int, y: Int) -> u8 {
  (across, down) = (x - @left, y - @top)
  if across < 0 or across >= @width or down < 0 or down >= @height { return 0 }
  byte_at(@samples, down * @stride + across)
}

// The samples up to the end of the last row. A caller may have lent more than those.
internal inline fn Shape.own_samples(self) -> [u8] {
  require @height > 0

  @samples[..(@height - 1) * @stride + @width]
}

// A rectangle of pixels. The y axis points down.
pub data Bounds { left: Int, top: Int, width: Size, height: Size }

pub fn Bounds.has(self, x: Int, y: Int) -> Bool {
  claim result == @spec_has(x, y)

  @left <= x < i128(@left) + @width and @top <= y < i128(@top) + @height
}

// Proofs use this twin. A `proved require` that called `has` would break `must not panic`.
internal spec fn Bounds.spec_has(self, x: Int, y: Int) -> Bool {
  0 <= x - @left < @width and 0 <= y - @top < @height
}

// How much of each light a shape covers, from 0 to 255. Each color has a byte for every pixel in
// the bounds, row by row from the top.
pub data Coverage { bounds: Bounds, red: List<u8>, green: List<u8>, blue: List<u8> }

pub fn Coverage.plane(self, color: Color) -> edit List<u8> {
  match color {
    :red => @red
    :green => @green
    :blue => @blue
  }
}

// Returns 0 for a pixel outside the bounds.
pub fn Coverage.at(self, color: Color, x: Int, y: Int) -> u8 {
  require @plane(color).size >= @bounds.width * @bounds.height

  if not @bounds.has(x, y) { return 0 }
  @plane(color)[(y - @bounds.top) * @bounds.width + (x - @bounds.left)]
}

// Whether each plane has just one byte for every pixel in the bounds.
internal fn Coverage.is_whole(self) -> Bool {
  claim result == @spec_is_whole()

  pixels = i128(@bounds.width) * @bounds.height
  @red.size == pixels and @green.size == pixels and @blue.size == pixels
}

// Proofs use this twin. A `proved require` that called `is_whole` would break `must not panic`.
internal spec fn Coverage.spec_is_whole(self) -> Bool {
  every color: Color { @plane(color).size == @bounds.width * @bounds.height }
}
