// Applies a filter with vector instructions, first down and then across.
//
// A letter is often narrower than one vector, so the pass across doesn't work row by row. The pass
// down lays its rows end to end in one line, each as wide as the padded bounds, and the pass across
// runs along all of it. No row can bleed into the next, because no pixel outside a shape's bounds
// reads any of that shape.

import ./across { Across, block_pixels }
import ./down { Band, Down, has_clear_gaps, overrun, prefetch_start }
import ./filter { Axis, Filter }
import ./layout { Color }
import ./shape { Bounds, Coverage, Shape }

// A large shape is done in bands of about this many samples, which stay in the fastest cache.
const band_samples = 3072

// A filter's kernels, in the forms that the two passes use. If each pixel just takes its one
// sample, as on turned stripes at a scale of 1, there's no pass across.
internal type Plan { passes: List<Pass>, skips_across: Bool }

Plan is Equal

// Colors that have the same kernel down share that pass, as all three do on upright stripes.
data Pass { down: Down, colors: List<(Color, Across)> }

internal spec fn Plan.is_for(self, x: Axis, y: Axis) -> Bool {
  (every pass in @passes { pass.is_for(x, y) })
    and if @skips_across { x.scale == 1 and x.stays_in_pixel() }
}

// Each of the pass's colors gets its own two kernels.
spec fn Pass.is_for(self, x: Axis, y: Axis) -> Bool {
  @down.scale == y.scale and every (color, across) in @colors {
    @down.kernel == y.kernels[Int(color)] and across.is_for(x.kernels[Int(color)], x.scale)
  }
}

internal fn Plan.new(x: Axis, y: Axis) -> Plan {
  claim result.is_for(x, y)

  var passes = List<Pass>()
  for i, color in Color.all {
    invariant every pass in passes { pass.is_for(x, y) }

    down = Down.new(y.kernels[i], y.scale)
    at = passes.find_where(pass => pass.down == down) else passes.size
    if at == passes.size { passes.push(Pass { down, colors: [] }) }
    passes[at].colors.push((color, Across.new(x.kernels[i], x.scale)))
  }

  Plan { passes, skips_across: x.reach() == (0, 1) }
}

internal fn apply(filter: Filter, shape: Shape) -> Coverage {
  prefetch_start(shape)
  apply_in_bands(filter, shape, filter.bounds(shape), band_samples)
}

// Works out just the row of pixels at `y`.
internal fn apply_to_row(filter: Filter, shape: Shape, y: Int) -> Coverage {
  require shape.top <= y * filter.y.scale < shape.top + shape.height

  apply_in_bands(filter, shape, Bounds { ..filter.bounds(shape), top: y, height: 1 }, band_samples)
}

spec fn is_padded(filter: Filter, shape: Shape, bounds: Bounds) -> Bool {
  not shape.is_empty()
    and filter.x.pads(shape.left, shape.width, bounds.left, bounds.width)
    and Band { top: bounds.top, rows: bounds.height, pitch: 0 }.is_near(shape, filter.y.scale)
}

inline fn apply_in_bands(
  filter: Filter,
  shape: Shape,
  bounds: Bounds,
  band_size: Size,
) -> Coverage {
  proved require shape.is_empty() or is_padded(filter, shape, bounds)

  var coverage = Coverage { bounds, red: [], green: [], blue: [] }
  if shape.is_empty() { return coverage }

  if filter.plan.skips_across {
    apply_down_only(filter, shape, edit coverage)
  } else {
    apply_both(filter, shape, band_size, edit coverage)
  }

  coverage
}

inline fn apply_down_only(filter: Filter, shape: Shape, edit coverage: Coverage) {
  proved require is_padded(filter, shape, coverage.bounds), filter.plan.skips_across

  bounds = coverage.bounds
  pixels = bounds.width * bounds.height
  band = Band { top: bounds.top, rows: bounds.height, pitch: bounds.width }
  for pass in filter.plan.passes {
    for (color, _) in pass.colors {
      edit plane = coverage.plane(color)
      plane = List.filled(pixels + overrun, u8(0))
      pass.down.apply(shape, band, edit plane)
      plane.truncate(pixels)
    }
  }
}

inline fn apply_both(filter: Filter, shape: Shape, band_size: Size, edit coverage: Coverage) {
  proved require is_padded(filter, shape, coverage.bounds)

  (bounds, scale) = (coverage.bounds, filter.x.scale)
  (pixels, pitch) = (bounds.width * bounds.height, bounds.width * scale)
  for color in Color.all {
    coverage.plane(color).reserve_exact(pixels + block_pixels - 1)
  }

  band_rows = if pixels * scale <= band_size { bounds.height } else { max(band_size / pitch, 1) }
  var line = List.filled(across.line_size(band_rows * bounds.width, scale), u8(0))

  // The line has an empty pixel before its first row, since a kernel can reach back that far.
  inset = scale + shape.left - bounds.left * scale
  for done in 0..bounds.height by band_rows {
    invariant has_clear_gaps(line[inset..], shape.width, pitch)

    rows = min(band_rows, bounds.height - done)
    band = Band { top: bounds.top + done, rows, pitch }
    for pass in filter.plan.passes {
      invariant has_clear_gaps(line[inset..], shape.width, pitch)

      pass.down.apply(shape, band, edit line[inset..])
      for (color, across) in pass.colors {
        across.apply(line, rows * bounds.width, edit coverage.plane(color))
      }
    }
  }
}
