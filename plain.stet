// Says what a filter makes of a shape, in the slow and obvious way. The package's rules are proved
// of this version, and the tests hold the vector code to it. Callers never run it.

import ./filter { Filter }
import ./kernel { Kernel, full_weight }
import ./layout { Color }
import ./shape { Coverage, Shape }

internal fn apply(filter: Filter, shape: Shape) -> Coverage {
  Coverage {
    bounds: filter.bounds(shape),
    red: plane(filter, shape, :red),
    green: plane(filter, shape, :green),
    blue: plane(filter, shape, :blue),
  }
}

fn plane(filter: Filter, shape: Shape, color: Color) -> List<u8> {
  bounds = filter.bounds(shape)
  List.filled_by(bounds.width * bounds.height, i => {
    coverage_at(filter, shape, color, bounds.left + i % bounds.width, bounds.top + i / bounds.width)
  })
}

// The coverage of any pixel on the screen, whether or not it's within the bounds.
internal fn coverage_at(filter: Filter, shape: Shape, color: Color, x: Int, y: Int) -> u8 {
  claim if is_surrounded_by(255, filter, shape, x, y) { result == 255 }
  claim if is_surrounded_by(0, filter, shape, x, y) { result == 0 }
  claim if not filter.bounds(shape).has(x, y) { result == 0 }

  across = filter.x.kernels[Int(color)]
  down = filter.y.kernels[Int(color)]
  left = x * filter.x.scale + across.first
  top = y * filter.y.scale + down.first

  proof outside_misses_shape(filter, shape, color, x, y)
  window_average(shape, across, down, left, top)
}

// Averages each column of the window, and then those averages. So there are two roundings.
fn window_average(shape: Shape, across: Kernel, down: Kernel, left: Int, top: Int) -> u8 {
  spec right = left + across.weights.size
  spec bottom = top + down.weights.size

  claim if is_all(255, shape, left, top, right, bottom) { result == 255 }
  claim if is_all(0, shape, left, top, right, bottom) { result == 0 }

  columns = List.filled_by(across.weights.size, i => column_average(shape, down, left + i, top))
  average(across, columns)
}

fn column_average(shape: Shape, kernel: Kernel, x: Int, top: Int) -> u8 {
  spec bottom = top + kernel.weights.size

  claim if every y in top..bottom { level_at(shape, x, y) == 255 } { result == 255 }
  claim if every y in top..bottom { level_at(shape, x, y) == 0 } { result == 0 }

  average(kernel, List.filled_by(kernel.weights.size, i => sample_at(shape, x, top + i)))
}

// A half is rounded up.
fn average(kernel: Kernel, values: [u8]) -> u8 {
  require values.size == kernel.weights.size
  claim if every value in values { value == 255 } { result == 255 }
  claim if every value in values { value == 0 } { result == 0 }

  var total = 0
  for i, weight in kernel.weights {
    invariant if every value in values { value == 255 } { total == 255 * kernel.weights[..i].sum() }

    total += Int(weight) * values[i]
  }

  u8((total + full_weight / 2) / full_weight)
}

fn sample_at(shape: Shape, x: Int, y: Int) -> u8 {
  claim result == level_at(shape, x, y)

  if shape.left <= x < shape.left + shape.width and shape.top <= y < shape.top + shape.height {
    shape.samples[(y - shape.top) * shape.stride + (x - shape.left)]
  } else {
    0
  }
}

// The level of any sample in the plane, for the claims.
spec fn level_at(shape: Shape, x: Int, y: Int) -> u8 {
  (column, row) = (x - shape.left, y - shape.top)
  if column < 0 or column >= shape.width or row < 0 or row >= shape.height { return 0 }
  shape.samples.get(row * shape.stride + column) else 0
}

spec fn is_all(level: u8, shape: Shape, left: Int, top: Int, right: Int, bottom: Int) -> Bool {
  every x in left..right {
    every y in top..bottom { level_at(shape, x, y) == level }
  }
}

// Whether every sample of a pixel and of its eight neighbors has this level.
spec fn is_surrounded_by(level: u8, filter: Filter, shape: Shape, x: Int, y: Int) -> Bool {
  (across, down) = (filter.x.scale, filter.y.scale)
  is_all(level, shape, (x - 1) * across, (y - 1) * down, (x + 2) * across, (y + 2) * down)
}

// The window of a pixel outside the bounds lies wholly to one side of the shape.
proof fn outside_misses_shape(filter: Filter, shape: Shape, color: Color, x: Int, y: Int) {
  claim if not shape.is_empty() and not filter.bounds(shape).has(x, y) {
    filter.x.misses(color, x, shape.left, shape.left + shape.width)
      or filter.y.misses(color, y, shape.top, shape.top + shape.height)
  }
}
