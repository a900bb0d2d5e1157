import ../filter { Filter }
import ../layout { Color, Layout, Rotation }
import ../test/fixtures/noise { seeded_samples }
import ../test/fixtures/screens { SmallScale }
import ../test/reference/plain_filter
import ./axis { Recipe, Scale }

// The sizes of generated shapes, in samples. A width can be narrow or wide for the pass down.
type Width = Int where 0 <= it <= 100
type Height = Int where 0 <= it <= 20
type BlockSide = Int where 1 <= it <= 9

const soft = Recipe { aim: 4, size: 4, blur: 4 }

// The samples end with the last row, and what's between the rows is noise too.
test "filtering matches the plain version" (
  layout: Layout,
  recipe: Recipe,
  scale: (SmallScale, SmallScale),
  size: (Width, Height),
  corner: (i32, i32),
  gap: Height,
  band_size: u8,
  seed: u16,
) {
  filter = Filter.new(layout, Scale { x: scale.0, y: scale.1 }, recipe)
  (width, height) = size
  samples = seeded_samples(max(height * (width + gap) - gap, 0), seed)
  shape = Shape.new(samples, width, height, corner.0, corner.1, width + gap)
  expected = plain_filter.apply(filter, shape)
  expect filter.apply(shape) == expected
  expect apply_in_bands(filter.plan, shape, expected.bounds, band_size) == expected
}

test "filtering matches the plain version at every scale" {
  n = each(1..=64)
  is_turned = each(false, true)
  (rotation, scale, width, height) = if is_turned {
    (Rotation.clockwise, Scale { x: 2, y: n }, 7, 3 * n + 1)
  } else {
    (Rotation.upright, Scale { x: n, y: 2 }, 9 * n + 1, 7)
  }

  filter = Filter.new(Layout.rgb_stripes().rotated(rotation), scale, soft)
  samples = seeded_samples(width * height, n)
  shape = Shape.new(samples, width, height, -5, -3)
  expect filter.apply(shape) == plain_filter.apply(filter, shape)
}

test "filtering matches the plain version on shapes of several bands" {
  (width, height) = each((400, 100), (band_samples + 50, 4), (1, 4000))
  filter = Filter.new(Layout.rgb_stripes(), Scale { x: 3, y: 2 }, soft)
  samples = seeded_samples(width * height, 1)
  shape = Shape.new(samples, width, height, 1, 1)
  expect filter.apply(shape) == plain_filter.apply(filter, shape)
}

test "the inside of a block is full, and a hole in it is empty" (
  layout: Layout,
  scale: Scale,
  recipe: Recipe,
) {
  // The block is 7 pixels by 3, and the hole is pixels 3 to 5 of every row.
  (width, height) = (7 * scale.x, 3 * scale.y)
  samples =
    List.filled_by(width * height, i => if 3 <= i % width / scale.x <= 5 { u8(0) } else { 255 })
  coverage = Filter.new(layout, scale, recipe).apply(Shape.new(samples, width, height))
  for color in Color.all {
    expect coverage.at(color, 1, 1) == 255
    expect coverage.at(color, 4, 1) == 0
  }
}

test "a wider margin uncovers nothing outside the bounds" (
  layout: Layout,
  recipe: Recipe,
  scale: (SmallScale, SmallScale),
  size: (BlockSide, BlockSide),
  corner: (i8, i8),
) {
  filter = Filter.new(layout, Scale { x: scale.0, y: scale.1 }, recipe)
  (width, height) = size
  block = List.filled(width * height, u8(255))
  tight = filter.apply(Shape.new(block, width, height, corner.0, corner.1))

  (margin_x, margin_y) = (3 * scale.0, 3 * scale.1)
  (outer_width, outer_height) = (width + 2 * margin_x, height + 2 * margin_y)
  var framed = List.filled(outer_width * outer_height, u8(0))
  for y in margin_y..margin_y + height { framed[y * outer_width + margin_x..][..width].fill(255) }
  (left, top) = (i32(Int(corner.0) - margin_x), i32(Int(corner.1) - margin_y))
  wide = filter.apply(Shape.new(framed, outer_width, outer_height, left, top))

  for color in Color.all {
    for y in wide.bounds.top..wide.bounds.top + wide.bounds.height {
      for x in wide.bounds.left..wide.bounds.left + wide.bounds.width {
        expect wide.at(color, x, y) == tight.at(color, x, y)
      }
    }
  }
}

test "filtering matches the plain version where weights don't fit a signed byte" {
  n = each(1..=6)
  layout = Layout.rgb_stripes().rotated(each(:upright, :clockwise))
  filter = Filter.new(layout, Scale { x: n, y: n }, Recipe { aim: each(3, 4), size: 0, blur: 0 })
  samples = seeded_samples(70 * 9, n)
  shape = Shape.new(samples, 70, 9, -1, 1)
  expect filter.apply(shape) == plain_filter.apply(filter, shape)
}

// The shape is cut out of an atlas, so there's noise beside it and after it.
test "filtering matches the plain version at the widths where the code changes" {
  width = each(1, 31, 32, 33, 63, 64, 65, 128, 129)
  layout = Layout.rgb_stripes().rotated(each(:upright, :clockwise))
  scale = Scale { x: each(1, 4), y: each(1..=9) }
  filter = Filter.new(layout, scale, Recipe { ..soft, blur: 0 })
  height = each(1, 2 * scale.y + 1)
  atlas = seeded_samples((width + 3) * (height + 9), width)
  shape = Shape.new(atlas, width, height, 1, 1, stride: width + 3)
  expect filter.apply(shape) == plain_filter.apply(filter, shape)
}

// The passes round in turn, so only a quarter turn, which swaps them, can change a level.
test "a shape's coverage mirrors exactly with its screen, and turns to within a level" (
  layout: Layout,
  recipe: Recipe,
  scale: (SmallScale, SmallScale),
  size: (Height, Height),
  corner: (i8, i8),
  seed: u16,
) {
  (width, height) = size
  samples = seeded_samples(width * height, seed)
  upright = Filter.new(layout, Scale { x: scale.0, y: scale.1 }, recipe)
    .apply(Shape.new(samples, width, height, corner.0, corner.1))

  flipped = List.filled_by(samples.size, i => samples[i / width * width + width - 1 - i % width])
  mirrored = Filter.new(layout.mirrored(), Scale { x: scale.0, y: scale.1 }, recipe)
    .apply(Shape.new(flipped, width, height, i32(-width - corner.0), corner.1))

  on_side =
    List.filled_by(samples.size, i => samples[(height - 1 - i % height) * width + i / height])
  turned = Filter.new(layout.rotated(:clockwise), Scale { x: scale.1, y: scale.0 }, recipe).apply(
    Shape.new(on_side, width: height, height: width, left: i32(-height - corner.1), top: corner.0)
  )

  bounds = upright.bounds
  for color in Color.all {
    for y in bounds.top - 1..=bounds.top + bounds.height {
      for x in bounds.left - 1..=bounds.left + bounds.width {
        level = upright.at(color, x, y)
        expect mirrored.at(color, -1 - x, y) == level
        expect (Int(turned.at(color, -1 - y, x)) - level).abs() <= 1
      }
    }
  }
}
