// Applies a filter with vector instructions, first down and then across.
//
// A letter is often narrower than one vector, so the pass across doesn't work row by row. The pass
// down lays its rows end to end in one line, each as wide as the padded bounds, and the pass across
// runs along all of it. No row can bleed into the next, because no pixel outside a shape's bounds
// reads any of that shape.

import ./across { block_pixels }
import ./filter { Filter }
import ./kernel { Kernel, full_weight }
import ./layout { Color }
import ./shape { Coverage, Shape }

const lanes = 32

// A large shape is done in bands of about this many samples, which stay in the fastest cache.
const band_samples = 8192

internal fn apply(filter: Filter, shape: Shape) -> Coverage {
  apply_in_bands(filter, shape, band_samples)
}

simd fn apply_in_bands(filter: Filter, shape: Shape, band_size: Size) -> Coverage {
  bounds = filter.bounds(shape)
  if shape.is_empty() { return Coverage { bounds, red: [], green: [], blue: [] } }

  scale = filter.x.scale
  pitch = bounds.width * scale
  band_rows = (band_size / pitch).clamp(1, bounds.height)

  // The line has an empty pixel before its first row, since a kernel can reach back that far. Every
  // buffer has room at its end for a whole vector to run over.
  inset = scale + shape.left - bounds.left * scale
  var line = List.filled(across.line_size(band_rows * bounds.width, scale), u8(0))
  pixels = bounds.width * bounds.height
  var coverage = Coverage {
    bounds,
    red: List.filled(pixels + block_pixels, u8(0)),
    green: List.filled(pixels + block_pixels, u8(0)),
    blue: List.filled(pixels + block_pixels, u8(0)),
  }

  tail = Tail.of(shape.samples)

  for band_top in 0..bounds.height by band_rows {
    rows = min(band_rows, bounds.height - band_top)
    for i, color in Color.all {
      // Upright stripes have the same kernel down for every color, so they share that pass.
      down = filter.y.kernels[i]
      if i == 0 or down != filter.y.kernels[i - 1] {
        for row in 0..rows {
          top = (bounds.top + band_top + row) * filter.y.scale + down.first - shape.top
          filter_down(shape, tail, down, top, edit line[inset + row * pitch..])
        }
      }

      edit plane = coverage.plane(color)
      edit out = plane[band_top * bounds.width..][..(rows * bounds.width).round_up(block_pixels)]
      filter.across[i].apply(line, edit out)
    }
  }

  for color in Color.all { coverage.plane(color).truncate(pixels) }
  coverage
}

// A padded copy of the samples from `start` on, where loading a whole vector would run off the end.
type Tail { start: Size, bytes: [u8; 2 * lanes] }

inline fn Tail.of(samples: [u8]) -> Tail {
  var tail = Tail { start: max(samples.size - lanes, 0), bytes: [0; 2 * lanes] }
  tail.bytes[..samples.size - tail.start].copy_from(samples[tail.start..])
  tail
}

// Averages the shape's rows from `top` on into one. What it writes past the shape's width is 0.
inline fn filter_down(shape: Shape, tail: Tail, kernel: Kernel, top: Int, edit out: [u8]) {
  first_tap = max(-top, 0)
  end_tap = min(kernel.weights.size, shape.height - top)
  for x in 0..shape.width by lanes {
    var sums = [u16(full_weight / 2); lanes]
    for tap in first_tap..end_tap {
      at = (top + tap) * shape.stride + x
      source = if at < tail.start {
        shape.samples[at..][..lanes]
      } else {
        tail.bytes[at - tail.start..][..lanes]
      }

      add_weighted(edit sums, source, kernel.weights[tap])
    }

    inside = u8(min(shape.width - x, lanes))
    var levels = rounded(sums)
    for k in 0..lanes {
      levels[k] = if u8(k) < inside { levels[k] } else { 0 }
    }

    store(levels, edit out[x..][..lanes])
  }
}

// Nothing wraps here. The weights add up to 256, so a sum is at most 255 * 256 + 128.
inline fn add_weighted(edit sums: [u16; lanes], samples: [u8], weight: u16) {
  require samples.size == lanes

  for k in 0..lanes { sums[k] = sums[k] +% (u16(samples[k]) *% weight) }
}

// The sums start at a half, so dropping the fraction rounds them.
inline fn rounded(sums: [u16; lanes]) -> [u8; lanes] {
  var levels = [u8(0); lanes]
  for k in 0..lanes { levels[k] = u8(sums[k] / full_weight) }
  levels
}

inline fn store(levels: [u8; lanes], edit out: [u8]) {
  require out.size == lanes

  for k in 0..lanes { out[k] = levels[k] }
}
