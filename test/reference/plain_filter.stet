// Filters a shape in the slow and obvious way. The vector code is proved to give the same bytes,
// and the tests check that it still does once it's built. Callers never run this.

import ../../filter { Filter }
import ../../filtering/kernel { Kernel, kernel_total }
import ../../layout { Color }
import ../../model/filtering {
  column_level, column_levels, is_plane, kernel_sum, mean, pixel_level,
}
import ../../shape { Coverage, Shape }

pub fn apply(filter: Filter, shape: Shape) -> Coverage {
  claim if filter.apply(shape) returns fast { result == fast }

  Coverage {
    bounds: filter.bounds(shape),
    red: plane(filter, shape, :red),
    green: plane(filter, shape, :green),
    blue: plane(filter, shape, :blue),
  }
}

fn plane(filter: Filter, shape: Shape, color: Color) -> List<u8> {
  claim is_plane(result, filter.plan.axes, shape, color, filter.bounds(shape))

  bounds = filter.bounds(shape)
  List.filled_by(bounds.width * bounds.height, i => {
    filtered_pixel(
      filter,
      shape,
      color,
      bounds.left + i % bounds.width,
      bounds.top + i / bounds.width,
    )
  })
}

// The coverage of any pixel on the screen, whether or not it's within the bounds.
pub fn filtered_pixel(filter: Filter, shape: Shape, color: Color, x: Int, y: Int) -> u8 {
  claim result == pixel_level(filter.plan.axes, shape, color, x, y)

  axes = filter.plan.axes
  across = axes.x.kernels[Int(color)]
  down = axes.y.kernels[Int(color)]
  left = x * axes.x.scale + across.first
  top = y * axes.y.scale + down.first
  window_average(shape, across, down, left, top)
}

// Averages each column of the window, and then those averages. So there are two roundings.
fn window_average(shape: Shape, across: Kernel, down: Kernel, left: Int, top: Int) -> u8 {
  claim result == mean(across, column_levels(shape, down, left, top, across.weights.size))

  columns = List.filled_by(across.weights.size, i => column_average(shape, down, left + i, top))
  average(across, columns)
}

fn column_average(shape: Shape, kernel: Kernel, x: Int, top: Int) -> u8 {
  claim result == column_level(shape, kernel, x, top)

  average(kernel, List.filled_by(kernel.weights.size, i => sample_at(shape, x, top + i)))
}

// A half is rounded up.
fn average(kernel: Kernel, values: [u8]) -> u8 {
  require values.size == kernel.weights.size
  claim result == mean(kernel, values)

  var total = 0
  for i, weight in kernel.weights {
    invariant total == kernel_sum(kernel.weights, values, i)

    total += Int(weight) * values[i]
  }

  u8((total + kernel_total / 2) / kernel_total)
}

fn sample_at(shape: Shape, x: Int, y: Int) -> u8 {
  claim result == shape.level_at(x, y)

  if shape.left <= x < shape.left + shape.width and shape.top <= y < shape.top + shape.height {
    shape.samples[(y - shape.top) * shape.stride + (x - shape.left)]
  } else {
    0
  }
}
