// Why the two passes together give the model's pixels.

part of vector

// One call, which works out the pixels in these bounds.
spec data Job { plan: Plan, shape: Shape, bounds: Bounds }

spec fn Job.has_plane(self, plane: [u8], color: Color, rows: Int) -> Bool {
  opaque

  @bounds.width > 0 and plane.size == rows * @bounds.width and every i, level in plane {
    level == pixel_level(
      @plan.axes,
      @shape,
      color,
      @bounds.left + i % @bounds.width,
      @bounds.top + i / @bounds.width,
    )
  }
}

spec fn Job.has_planes(self, coverage: Coverage, rows: Int) -> Bool {
  coverage.bounds == @bounds
    and every color: Color { @has_plane(coverage.plane(color), color, rows) }
}

// How many times a color has been done, after so many passes and so many colors of the next.
spec fn times_done(all: [Pass], passes: Int, colors: Int, color: Color) -> Int {
  require 0 <= passes <= all.size,
    colors == 0 or (passes < all.size and 0 <= colors <= all[passes].colors.size)
  claim 0 <= result <= times_in(all, color)

  times_in(all[..passes], color)
    + if colors == 0 { 0 } else { all[passes].colors[..colors].count(each => each.0 == color) }
}

// The colors that have been done have the band's rows, and the others just have those above it.
spec fn Job.is_partway(self, coverage: Coverage, band: Band, passes: Int, colors: Int) -> Bool {
  all = @plan.passes
  coverage.bounds == @bounds
    and 0 <= passes <= all.size
    and (colors == 0 or (passes < all.size and 0 <= colors <= all[passes].colors.size))
    and every color: Color {
      rows = if times_done(all, passes, colors, color) == 0 { 0 } else { band.rows }
      @has_plane(coverage.plane(color), color, band.top - @bounds.top + rows)
    }
}

proof fn next_color(plan: Plan, passes: Int, colors: Int) {
  spec all = plan.passes

  require 0 <= passes < all.size, 0 <= colors < all[passes].colors.size

  claim times_done(all, passes, colors, all[passes].colors[colors].0) == 0
  claim every color: Color {
    times_done(all, passes, colors + 1, color)
      == times_done(all, passes, colors, color) + Int(color == all[passes].colors[colors].0)
  }
}

spec fn Job.inset(self) -> Int {
  @plan.axes.x.scale + @shape.left - @bounds.left * @plan.axes.x.scale
}

// The line is 0 everywhere but in the shape's columns.
spec fn Job.is_clear(self, line: [u8]) -> Bool {
  0 <= @inset() <= line.size
    and (every i in 0..@inset() { line[i] == 0 })
    and has_clear_gaps(line[@inset()..], @shape.width, @bounds.width * @plan.axes.x.scale)
}

// The pass down has put the band's rows in the line.
spec fn Job.has_line(self, line: [u8], band: Band, color: Color) -> Bool {
  is_padded(@plan, @shape, @bounds)
    and @is_clear(line)
    and band.pitch == @bounds.width * @plan.axes.x.scale
    and line.size >= @inset() + band.rows * band.pitch
    and has_rows(
      line[@inset()..],
      @plan.axes.y.kernels[Int(color)],
      @plan.axes.y.scale,
      @shape,
      band,
      band.rows,
    )
}

// A row has the model's levels from the end of the row before it to the start of the next.
proof fn around_row(job: Job, line: [u8], band: Band, color: Color, row: Int, x: Int) {
  spec (shape, down) = (job.shape, job.plan.axes.y.kernels[Int(color)])
  spec top = (band.top + row) * job.plan.axes.y.scale + down.first

  require job.has_line(line, band, color),
    0 <= row < band.rows,
    shape.width - band.pitch <= x < band.pitch

  claim byte_at(line, job.inset() + row * band.pitch + x)
    == column_level(shape, down, shape.left + x, top)

  mean_of_equals(down, column(shape, shape.left + x, top, down.weights.size), 0)
  (rows, i) = (line[job.inset()..], row * band.pitch + x)
  if x >= 0 {
    prove i / band.pitch == row and i % band.pitch == x
    prove rows[i] == column_level(shape, down, shape.left + x, top)
  } else if row > 0 {
    // To the left of a row is the gap that ends the row before.
    prove i % band.pitch == band.pitch + x and rows[i] == 0
  }
}

// The padding is so wide that no pixel's window reaches the row before its own, or the one after.
proof fn no_row_bleeds(job: Job, line: [u8], band: Band, color: Color, row: Int, x: Int) {
  spec (plan, shape, bounds) = (job.plan, job.shape, job.bounds)
  spec (across, down) = (plan.axes.x.kernels[Int(color)], plan.axes.y.kernels[Int(color)])

  require job.has_line(line, band, color), 0 <= row < band.rows, 0 <= x < bounds.width

  claim pixel_in_line(across, plan.axes.x.scale, line, row * bounds.width + x)
    == pixel_level(plan.axes, shape, color, bounds.left + x, band.top + row)

  left = (bounds.left + x) * plan.axes.x.scale + across.first
  top = (band.top + row) * plan.axes.y.scale + down.first
  (at, taps) =
    ((row * bounds.width + x + 1) * plan.axes.x.scale + across.first, across.weights.size)

  // The window starts after the last row's samples end, and ends before the next row's start.
  prove shape.width - band.pitch <= left - shape.left and left + taps - shape.left <= band.pitch
  prove every tap in 0..taps {
    byte_at(line, at + tap) == column_level(shape, down, left + tap, top)
  } by {
    around_row(job, line, band, color, row, left + tap - shape.left)
  }

  // So the pass across reads just the model's columns.
  prove bytes_at(line, at, taps) == column_levels(shape, down, left, top, taps)
}

proof fn band_is_appended(
  job: Job,
  plane: [u8],
  before: [u8],
  line: [u8],
  band: Band,
  color: Color,
) {
  spec (bounds, done) = (job.bounds, band.top - job.bounds.top)

  require job.has_line(line, band, color), job.has_plane(before, color, done)
  require has_new_pixels(
    plane,
    before,
    job.plan.axes.x.kernels[Int(color)],
    job.plan.axes.x.scale,
    line,
    band.rows * bounds.width,
  )

  claim job.has_plane(plane, color, done + band.rows)

  prove every i in before.size..plane.size {
    plane[i] == pixel_level(
      job.plan.axes,
      job.shape,
      color,
      bounds.left + i % bounds.width,
      bounds.top + i / bounds.width,
    )
  } by {
    (row, x) = (i / bounds.width - done, i % bounds.width)
    no_row_bleeds(job, line, band, color, row, x)
  }
}

// With no pass across, a pixel is its one column.
proof fn columns_are_pixels(job: Job, plane: [u8], band: Band, color: Color) {
  spec (plan, shape, bounds) = (job.plan, job.shape, job.bounds)
  spec (across, down) = (plan.axes.x.kernels[Int(color)], plan.axes.y.kernels[Int(color)])
  spec pixels = bounds.width * bounds.height

  require is_padded(plan, shape, bounds), plan.skips_across, plane.size >= pixels
  require band == Band { top: bounds.top, rows: bounds.height, pitch: bounds.width }
  require has_rows(plane, down, plan.axes.y.scale, shape, band, band.rows)

  claim job.has_plane(plane[..pixels], color, bounds.height)

  prove every i in 0..pixels {
    plane[i] == pixel_level(
      plan.axes,
      shape,
      color,
      bounds.left + i % bounds.width,
      bounds.top + i / bounds.width,
    )
  } by {
    (left, top) = (
      bounds.left + i % bounds.width,
      (bounds.top + i / bounds.width) * plan.axes.y.scale + down.first,
    )
    prove i / bounds.width < bounds.height
    mean_of_equals(across, column_levels(shape, down, left, top, 1), plane[i])
  }
}

// A shape's samples fit in memory, so no size that's worked out from its bounds overflows.
proof fn sizes_are_small(job: Job) {
  spec (shape, bounds) = (job.shape, job.bounds)

  require is_padded(job.plan, shape, bounds)

  claim bounds.width * bounds.height <= 1 << 53

  prove shape.width * shape.height <= 1 << 48
  prove bounds.height <= shape.height + 4
  prove bounds.width <= shape.width + 3
}
