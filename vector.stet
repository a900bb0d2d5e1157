// Applies a filter with vector instructions, first down and then across.
//
// A letter is often narrower than one vector, so the pass across doesn't work row by row. The pass
// down lays its rows end to end in one line, each as wide as the padded bounds, and the pass across
// runs along all of it. No row can bleed into the next, because no pixel outside a shape's bounds
// reads any of that shape.

import ./filter { Filter }
import ./kernel { Kernel, SamplesPerPixel, full_weight }
import ./layout { Color }
import ./shape { Coverage, Shape }

const lanes = 32

// A large shape is done in bands of about this many samples, which stay in the fastest cache.
const band_samples = 8192

internal fn apply(filter: Filter, shape: Shape) -> Coverage {
  apply_in_bands(filter, shape, band_samples)
}

simd fn apply_in_bands(filter: Filter, shape: Shape, band_size: Size) -> Coverage {
  bounds = filter.bounds(shape)
  if shape.is_empty() { return Coverage { bounds, red: [], green: [], blue: [] } }

  scale = filter.x.scale
  pitch = bounds.width * scale
  band_rows = (band_size / pitch).clamp(1, bounds.height)

  // The line has an empty pixel before its first row, since a kernel can reach back that far. Every
  // buffer has room at its end for a whole vector to run over.
  inset = scale + shape.left - bounds.left * scale
  phase_size = (band_rows * bounds.width + 2).round_up(lanes) + lanes
  line_size = phase_size * scale
  var line = List.filled(line_size, u8(0)), phases = List.filled(line_size, u8(0))
  pixels = bounds.width * bounds.height
  var coverage = Coverage {
    bounds,
    red: List.filled(pixels + lanes, u8(0)),
    green: List.filled(pixels + lanes, u8(0)),
    blue: List.filled(pixels + lanes, u8(0)),
  }

  tail = Tail.of(shape.samples)

  for band_top in 0..bounds.height by band_rows {
    rows = min(band_rows, bounds.height - band_top)
    for i, color in Color.all {
      // Upright stripes have the same kernel down for every color, so they share that pass.
      down = filter.y.kernels[i]
      if i == 0 or down != filter.y.kernels[i - 1] {
        for row in 0..rows {
          top = (bounds.top + band_top + row) * filter.y.scale + down.first - shape.top
          filter_down(shape, tail, down, top, edit line[inset + row * pitch..])
        }

        split_phases(line, scale, edit phases)
      }

      edit plane = coverage.plane(color)
      edit out = plane[band_top * bounds.width..][..(rows * bounds.width).round_up(lanes)]
      filter_across(phases, phase_size, scale, filter.x.kernels[i], edit out)
    }
  }

  for color in Color.all { coverage.plane(color).truncate(pixels) }
  coverage
}

// A padded copy of the samples from `start` on, where loading a whole vector would run off the end.
type Tail { start: Size, bytes: [u8; 2 * lanes] }

inline fn Tail.of(samples: [u8]) -> Tail {
  var tail = Tail { start: max(samples.size - lanes, 0), bytes: [0; 2 * lanes] }
  tail.bytes[..samples.size - tail.start].copy_from(samples[tail.start..])
  tail
}

// Averages the shape's rows from `top` on into one. What it writes past the shape's width is 0.
inline fn filter_down(shape: Shape, tail: Tail, kernel: Kernel, top: Int, edit out: [u8]) {
  first_tap = max(-top, 0)
  end_tap = min(kernel.weights.size, shape.height - top)
  for x in 0..shape.width by lanes {
    var sums = [u16(full_weight / 2); lanes]
    for tap in first_tap..end_tap {
      at = (top + tap) * shape.stride + x
      source = if at < tail.start {
        shape.samples[at..][..lanes]
      } else {
        tail.bytes[at - tail.start..][..lanes]
      }

      add_weighted(edit sums, source, kernel.weights[tap])
    }

    inside = u8(min(shape.width - x, lanes))
    var levels = rounded(sums)
    for k in 0..lanes {
      levels[k] = if u8(k) < inside { levels[k] } else { 0 }
    }

    store(levels, edit out[x..][..lanes])
  }
}

// Deals a line's samples into one list for each position within a pixel. A weight then meets the
// samples of 32 neighboring pixels in a single load.
inline fn split_phases(line: [u8], scale: SamplesPerPixel, edit phases: [u8]) {
  match scale {
    1 => phases.copy_from(line)
    2 => split_by<2>(line, edit phases)
    3 => split_by<3>(line, edit phases)
    4 => split_by<4>(line, edit phases)
    5 => split_by<5>(line, edit phases)
    6 => split_by<6>(line, edit phases)
    7 => split_by<7>(line, edit phases)
    8 => split_by<8>(line, edit phases)
    16 => split_by<16>(line, edit phases)
    else => split_singly(line, scale, edit phases)
  }
}

// With a constant scale, this compiles to shuffles.
simd fn split_by<scale>(line: [u8], edit phases: [u8]) {
  phase_size = line.size / scale
  for at in 0..phase_size by lanes {
    block = line[at * scale..][..lanes * scale]
    var rows = [[u8(0); lanes]; scale]
    for phase in 0..scale {
      for k in 0..lanes { rows[phase][k] = block[k * scale + phase] }
    }

    for phase in 0..scale {
      store(rows[phase], edit phases[phase * phase_size + at..][..lanes])
    }
  }
}

fn split_singly(line: [u8], scale: SamplesPerPixel, edit phases: [u8]) {
  phase_size = line.size / scale
  for phase in 0..scale {
    for i in 0..phase_size { phases[phase * phase_size + i] = line[i * scale + phase] }
  }
}

inline fn filter_across(
  phases: [u8],
  phase_size: Size,
  scale: SamplesPerPixel,
  kernel: Kernel,
  edit out: [u8],
) {
  // The line's first pixel is the empty one.
  first = scale + kernel.first
  start = first % scale * phase_size + first / scale
  for x in 0..out.size by lanes {
    var sums = [u16(full_weight / 2); lanes], at = start + x
    for weight in kernel.weights {
      add_weighted(edit sums, phases[at..][..lanes], weight)

      // After the last phase comes the next pixel's first.
      at += phase_size
      if at >= phases.size { at -= phases.size - 1 }
    }

    store(rounded(sums), edit out[x..][..lanes])
  }
}

// Nothing wraps here. The weights add up to 256, so a sum is at most 255 * 256 + 128.
inline fn add_weighted(edit sums: [u16; lanes], samples: [u8], weight: u16) {
  require samples.size == lanes

  for k in 0..lanes { sums[k] = sums[k] +% (u16(samples[k]) *% weight) }
}

// The sums start at a half, so dropping the fraction rounds them.
inline fn rounded(sums: [u16; lanes]) -> [u8; lanes] {
  var levels = [u8(0); lanes]
  for k in 0..lanes { levels[k] = u8(sums[k] / full_weight) }
  levels
}

inline fn store(levels: [u8; lanes], edit out: [u8]) {
  require out.size == lanes

  for k in 0..lanes { out[k] = levels[k] }
}
