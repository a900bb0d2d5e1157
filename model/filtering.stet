// Defines what a filter makes of a shape, in exact arithmetic. Only claims use it.

import ../filtering/axis { Axes }
import ../filtering/kernel { Kernel, KernelWeight }
import ../layout { Color }
import ../shape { Bounds, Coverage, Shape }
import ./bytes { byte_at }

// The plane has a byte for each pixel in the bounds, row by row, and each is that pixel's level.
pub spec fn is_plane(plane: [u8], axes: Axes, shape: Shape, color: Color, bounds: Bounds) -> Bool {
  opaque

  plane.size == bounds.width * bounds.height and every i, level in plane {
    (x, y) = (bounds.left + i % bounds.width, bounds.top + i / bounds.width)
    level == pixel_level(axes, shape, color, x, y)
  }
}

// The coverage of any pixel on the screen. Each column of its window is averaged, and then those
// averages are.
pub spec fn pixel_level(axes: Axes, shape: Shape, color: Color, x: Int, y: Int) -> u8 {
  opaque

  (across, down) = (axes.x.kernels[Int(color)], axes.y.kernels[Int(color)])
  (left, top) = (x * axes.x.scale + across.first, y * axes.y.scale + down.first)
  mean(across, column_levels(shape, down, left, top, across.weights.size))
}

pub spec fn column_levels(shape: Shape, down: Kernel, left: Int, top: Int, count: Int) -> [u8] {
  require count >= 0
  claim result.size == count
  claim every i in 0..count { result[i] == column_level(shape, down, left + i, top) }

  range_list(0, count).map(i => column_level(shape, down, left + i, top))
}

pub spec fn column_level(shape: Shape, down: Kernel, x: Int, top: Int) -> u8 {
  opaque

  mean(down, column(shape, x, top, down.weights.size))
}

pub spec fn column(shape: Shape, x: Int, top: Int, count: Int) -> [u8] {
  require count >= 0
  claim result.size == count
  claim every i in 0..count { result[i] == shape.level_at(x, top + i) }

  range_list(0, count).map(i => shape.level_at(x, top + i))
}

// A half is rounded up.
pub spec fn mean(kernel: Kernel, values: [u8]) -> u8 {
  opaque

  u8((kernel_sum(kernel.weights, values, kernel.weights.size) + 128) / 256)
}

// Adds up the first `count` values, each times its weight.
pub spec fn kernel_sum(weights: [KernelWeight], values: [u8], count: Int) -> Int {
  require 0 <= count <= weights.size
  claim 0 <= result <= 255 * weights[..count].sum()

  if count == 0 { return 0 }
  kernel_sum(weights, values, count - 1) + Int(weights[count - 1]) * byte_at(values, count - 1)
}

// Averaging equal values gives that value, exactly.
pub proof fn mean_of_equals(kernel: Kernel, values: [u8], level: u8) {
  require values.size == kernel.weights.size
  claim if every value in values { value == level } { mean(kernel, values) == level }

  if every value in values { value == level } {
    prove every n in 0..values.size + 1 {
      kernel_sum(kernel.weights, values, n) == level * kernel.weights[..n].sum()
    }
  }
}

internal spec fn is_all(
  level: u8,
  shape: Shape,
  left: Int,
  top: Int,
  right: Int,
  bottom: Int,
) -> Bool {
  every x in left..right {
    every y in top..bottom { shape.level_at(x, y) == level }
  }
}

// Whether every sample of a pixel and of its eight neighbors has this level.
pub spec fn is_surrounded_by(level: u8, axes: Axes, shape: Shape, x: Int, y: Int) -> Bool {
  (across, down) = (axes.x.scale, axes.y.scale)
  is_all(level, shape, (x - 1) * across, (y - 1) * down, (x + 2) * across, (y + 2) * down)
}

proof fn even_window(shape: Shape, across: Kernel, down: Kernel, left: Int, top: Int, level: u8) {
  require is_all(level, shape, left, top, left + across.weights.size, top + down.weights.size)
  claim mean(across, column_levels(shape, down, left, top, across.weights.size)) == level

  prove every i in 0..across.weights.size { column_level(shape, down, left + i, top) == level } by {
    mean_of_equals(down, column(shape, left + i, top, down.weights.size), level)
  }

  mean_of_equals(across, column_levels(shape, down, left, top, across.weights.size), level)
}

// An even area keeps its level in every color, whether it's solid, empty or in between.
internal proof fn even_stays_even(
  axes: Axes,
  shape: Shape,
  color: Color,
  x: Int,
  y: Int,
  level: u8,
) {
  require is_surrounded_by(level, axes, shape, x, y)

  about is_surrounded_by(level, axes, shape, x, y), pixel_level(axes, shape, color, x, y)
  claim pixel_level(axes, shape, color, x, y) == level

  (across, down) = (axes.x.kernels[Int(color)], axes.y.kernels[Int(color)])
  (left, top) = (x * axes.x.scale + across.first, y * axes.y.scale + down.first)
  even_window(shape, across, down, left, top, level)
}

internal proof fn outside_is_empty(axes: Axes, shape: Shape, color: Color, x: Int, y: Int) {
  require not axes.bounds(shape).spec_has(x, y)
  claim pixel_level(axes, shape, color, x, y) == 0

  // The pixel's window lies wholly to one side of the shape.
  prove shape.spec_is_empty()
    or axes.x.misses(color, x, shape.left, shape.left + shape.width)
    or axes.y.misses(color, y, shape.top, shape.top + shape.height)

  (across, down) = (axes.x.kernels[Int(color)], axes.y.kernels[Int(color)])
  (left, top) = (x * axes.x.scale + across.first, y * axes.y.scale + down.first)
  even_window(shape, across, down, left, top, 0)
}

pub proof fn planes_have_every_pixel(axes: Axes, shape: Shape, coverage: Coverage) {
  spec bounds = coverage.bounds

  require bounds == axes.bounds(shape)
  require every color: Color { is_plane(coverage.plane(color), axes, shape, color, bounds) }

  claim every light: (Color, Int, Int) {
    (color, x, y) = light
    coverage.at(color, x, y) == pixel_level(axes, shape, color, x, y)
  } by {
    (color, x, y) = light
    if not bounds.spec_has(x, y) { outside_is_empty(axes, shape, color, x, y) }
  }
}
