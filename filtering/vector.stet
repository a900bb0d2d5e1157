// Applies a filter with vector instructions, first down and then across.
//
// A letter is often narrower than one vector, so the pass across doesn't work row by row. The pass
// down lays its rows end to end in one line, each as wide as the padded bounds, and the pass across
// runs along all of it. No row can bleed into the next, because no pixel outside a shape's bounds
// reads any of that shape.

part proofs/vector

import ../layout { Color }
import ../model/bytes { byte_at, bytes_at }
import ../model/filtering {
  column, column_level, column_levels, is_plane, mean_of_equals, pixel_level,
}
import ../shape { Bounds, Coverage, Shape }
import ./across { Across, block_pixels, has_new_pixels, is_long_enough, pixel_in_line }
import ./axis { Axes, Axis }
import ./down { Band, Down, has_clear_gaps, has_rows, overrun, prefetch_start }

// A large shape is done in bands of about this many samples, which stay in the fastest cache.
const band_samples = 3072

// A filter's axes, and their kernels in the forms that the two passes use. If each pixel just takes
// its one sample, as on turned stripes at a scale of 1, there's no pass across.
pub type Plan { pub readonly axes: Axes, passes: List<Pass>, skips_across: Bool }
  claim every pass in @passes { pass.is_for(@axes.x, @axes.y) }
  claim every color: Color { times_in(@passes, color) == 1 }
  claim if @skips_across { @axes.x.scale == 1 and @axes.x.stays_in_pixel() }

Plan is Equal

// Colors that have the same kernel down share that pass, as all three do on upright stripes.
data Pass { down: Down, colors: List<(Color, Across)> }

spec fn times_in(passes: [Pass], color: Color) -> Int {
  passes.sum(pass => pass.colors.count(each => each.0 == color))
}

// Each of the pass's colors gets its own two kernels.
spec fn Pass.is_for(self, x: Axis, y: Axis) -> Bool {
  @down.scale == y.scale and every (color, across) in @colors {
    @down.kernel == y.kernels[Int(color)] and across.is_for(x.kernels[Int(color)], x.scale)
  }
}

pub fn Plan.new(take axes: Axes) -> Plan {
  claim result.axes == axes

  (x, y) = (axes.x, axes.y)
  var passes = List<Pass>()
  for i, color in Color.all {
    invariant every other: Color { times_in(passes, other) == Int(Int(other) < i) }

    down = Down.new(y.kernels[i], y.scale)
    at = passes.find_where(pass => pass.down == down) else passes.size
    if at == passes.size { passes.push(Pass { down, colors: [] }) }
    passes[at].colors.push((color, Across.new(x.kernels[i], x.scale)))
  }

  Plan { passes, skips_across: x.reach() == (0, 1), axes }
}

pub fn apply(plan: Plan, shape: Shape) -> Coverage {
  claim result.bounds == plan.axes.bounds(shape)
  claim every color: Color {
    is_plane(result.plane(color), plan.axes, shape, color, result.bounds)
  }

  prefetch_start(shape)
  apply_in_bands(plan, shape, plan.axes.bounds(shape), band_samples)
}

// Works out just the row of pixels at `y`.
pub fn apply_to_row(plan: Plan, shape: Shape, y: Int) -> Coverage {
  require shape.top <= y * plan.axes.y.scale < shape.top + shape.height
  claim result.bounds == Bounds { ..plan.axes.bounds(shape), top: y, height: 1 }
  claim every color: Color {
    is_plane(result.plane(color), plan.axes, shape, color, result.bounds)
  }

  apply_in_bands(plan, shape, Bounds { ..plan.axes.bounds(shape), top: y, height: 1 }, band_samples)
}

spec fn is_padded(plan: Plan, shape: Shape, bounds: Bounds) -> Bool {
  not shape.spec_is_empty()
    and plan.axes.x.pads(shape.left, shape.width, bounds.left, bounds.width)
    and Band { top: bounds.top, rows: bounds.height, pitch: 0 }.is_near(shape, plan.axes.y.scale)
}

inline fn apply_in_bands(plan: Plan, shape: Shape, bounds: Bounds, band_size: u16) -> Coverage {
  proved require shape.spec_is_empty() or is_padded(plan, shape, bounds)
  claim result.bounds == bounds
  claim shape.spec_is_empty() or Job { plan, shape, bounds }.has_planes(result, bounds.height)

  var coverage = Coverage { bounds, red: [], green: [], blue: [] }
  if shape.is_empty() { return coverage }

  if plan.skips_across {
    apply_down_only(plan, shape, edit coverage)
  } else {
    apply_both(plan, shape, band_size, edit coverage)
  }

  coverage
}

inline fn apply_down_only(plan: Plan, shape: Shape, edit coverage: Coverage) {
  spec job = Job { plan, shape, bounds: (old coverage).bounds }

  proved require is_padded(plan, shape, coverage.bounds), plan.skips_across
  proved require job.has_planes(coverage, 0)
  claim job.has_planes(coverage, job.bounds.height)

  proof sizes_are_small(job)
  bounds = coverage.bounds
  pixels = bounds.width * bounds.height
  band = Band { top: bounds.top, rows: bounds.height, pitch: bounds.width }
  for p, pass in plan.passes {
    invariant job.is_partway(coverage, band, p, 0)

    for c, (color, _) in pass.colors {
      invariant job.is_partway(coverage, band, p, c)

      edit plane = coverage.plane(color)
      plane = List.filled(pixels + overrun, u8(0))
      pass.down.apply(shape, band, edit plane)
      proof columns_are_pixels(job, plane, band, color)
      plane.truncate(pixels)
    }
  }
}

inline fn apply_both(plan: Plan, shape: Shape, band_size: u16, edit coverage: Coverage) {
  spec job = Job { plan, shape, bounds: (old coverage).bounds }

  proved require is_padded(plan, shape, coverage.bounds), job.has_planes(coverage, 0)
  claim job.has_planes(coverage, job.bounds.height)

  proof sizes_are_small(job)
  (bounds, scale) = (coverage.bounds, plan.axes.x.scale)
  (pixels, pitch) = (bounds.width * bounds.height, bounds.width * scale)
  for color in Color.all {
    invariant job.has_planes(coverage, 0)

    coverage.plane(color).reserve_exact(pixels + block_pixels - 1)
  }

  band_rows = if pixels * scale <= band_size {
    bounds.height
  } else {
    max(Int(band_size) / pitch, 1)
  }

  prove band_rows * pitch <= max(Int(band_size), pitch) and pitch <= 1 << 49
  var line = List.filled(across.line_size(band_rows * bounds.width, scale), u8(0))
  for done in 0..bounds.height by band_rows {
    invariant job.is_clear(line) and job.has_planes(coverage, done)

    band = Band { top: bounds.top + done, rows: min(band_rows, bounds.height - done), pitch }
    prove band.rows * bounds.width <= band_rows * bounds.width
    apply_band(plan, shape, band, edit line, edit coverage)
  }
}

inline fn apply_band(
  plan: Plan,
  shape: Shape,
  band: Band,
  edit line: [u8],
  edit coverage: Coverage,
) {
  spec job = Job { plan, shape, bounds: (old coverage).bounds }
  spec done = band.top - job.bounds.top

  proved require is_padded(plan, shape, job.bounds),
    job.is_clear(line),
    job.has_planes(coverage, done)
  proved require 0 <= done <= job.bounds.height - band.rows,
    band.pitch == job.bounds.width * plan.axes.x.scale
  proved require is_long_enough(line, band.rows * job.bounds.width, plan.axes.x.scale)
  claim job.is_clear(line) and job.has_planes(coverage, done + band.rows)

  // The line has an empty pixel before its first row, since a kernel can reach back that far.
  (bounds, scale) = (coverage.bounds, plan.axes.x.scale)
  inset = scale + shape.left - bounds.left * scale
  for p, pass in plan.passes {
    invariant job.is_clear(line) and job.is_partway(coverage, band, p, 0)

    pass.down.apply(shape, band, edit line[inset..])
    for c, (color, across) in pass.colors {
      invariant job.is_partway(coverage, band, p, c)

      proof next_color(plan, p, c)
      spec before = coverage.plane(color)
      across.apply(line, band.rows * bounds.width, edit coverage.plane(color))
      proof band_is_appended(job, coverage.plane(color), before, line, band, color)
    }
  }
}
