// The pass down, which averages a shape's rows of samples into one row for each row of pixels.
//
// Nothing wraps in its 16-bit lanes. The weights add up to 256, so a sum is at most 255 *
// 256 + 128.

import ./kernel { Kernel, SamplesPerPixel, full_weight }
import ./shape { Shape }

// The pass may write this many zeros after a row.
internal const overrun = 64

// Sums start at this, so that dropping the fraction rounds them.
const half = u16(full_weight / 2)

// The limits of the unrolled code. It negates its weights, since a signed byte holds -128.
const max_taps = 8
const max_weight = 128

// A letter is seldom in the nearest caches, so its samples are asked for this many bytes ahead.
const narrow_lookahead = 1024
const wide_lookahead = 2048

// In place of a number of taps, this selects a loop that can apply any kernel.
const looped = 0

// `factors` is empty unless the kernel can be unrolled. It may end with taps that weigh nothing.
internal type Down { kernel: Kernel, scale: SamplesPerPixel, factors: List<Factors> }

Down is Equal

// A lane holds the samples of two columns, which needn't be widened or shuffled if it's multiplied
// by a pair of bytes. The first half of these weighs the even columns, and the second the odd ones.
type Factors = [i8; 64]

internal fn Down.new(kernel: Kernel, scale: SamplesPerPixel) -> Down {
  weights = kernel.weights
  var factors = List<Factors>()
  if weights.size <= max_taps and weights.all(weight => weight <= max_weight) {
    factors = weights.map(weight => factors_of(i8(-Int(weight))))
    if factors.size is 2 | 5 | 7 { factors.push(factors_of(0)) }
  }

  Down { kernel, scale, factors }
}

fn factors_of(negated: i8) -> Factors {
  var factors: Factors = [0; 64]
  for k in 0..64 {
    factors[k] = if k % 2 == k / 32 { negated } else { 0 }
  }

  factors
}

// Some rows of pixels, and how far apart they're written.
internal data Band { top: Int, rows: Size, pitch: Size }

// The shape can't be empty. Between the rows, this writes zeros or nothing.
internal inline fn Down.apply(self, shape: Shape, band: Band, edit out: [u8]) {
  match @factors.size {
    3 => apply_taps<3>(self, shape, band, edit out)
    4 => apply_taps<4>(self, shape, band, edit out)
    6 => apply_taps<6>(self, shape, band, edit out)
    8 => apply_taps<8>(self, shape, band, edit out)
    _ if @kernel.weights.size == 1 => apply_taps<1>(self, shape, band, edit out)
    else => apply_taps<looped>(self, shape, band, edit out)
  }
}

simd fn apply_taps<taps>(down: Down, shape: Shape, band: Band, edit out: [u8]) {
  if shape.width <= 32 {
    apply_narrow<32, taps>(down, shape, band, edit out)
  } else if shape.width <= 64 {
    apply_narrow<64, taps>(down, shape, band, edit out)
  } else {
    apply_wide<taps>(down, shape, band, edit out)
  }
}

// Each row is one vector, whose spare lanes are cleared.
inline fn apply_narrow<lanes, taps>(down: Down, shape: Shape, band: Band, edit out: [u8]) {
  (samples, stride, pitch) = (shape.own_samples(), shape.stride, band.pitch)
  weights = down.in_registers<lanes, taps>()
  var inside = [u8(0); lanes], tail = Tail {}
  for k in 0..lanes {
    inside[k] = if u8(k) < u8(shape.width) { 255 } else { 0 }
  }

  var from = down.first_sample(shape, band), to = 0
  for _ in 0..band.rows {
    prefetch(samples, from + narrow_lookahead, taps * lanes)
    levels = average_at<lanes, taps>(down, weights, samples, from, stride, edit tail)
    edit row = out[to..][..lanes]
    for k in 0..lanes { row[k] = levels[k] & inside[k] }
    from += down.scale * stride
    to += pitch
  }
}

// A row's last vector overlaps the one before it, so that it ends where the row does.
inline fn apply_wide<taps>(down: Down, shape: Shape, band: Band, edit out: [u8]) {
  (samples, stride, width, pitch) = (shape.own_samples(), shape.stride, shape.width, band.pitch)
  weights = down.in_registers<64, taps>()
  var from = down.first_sample(shape, band), to = 0, tail = Tail {}
  for _ in 0..band.rows {
    edit row = out[to..][..width]
    for next in 0..width by 64 {
      prefetch(samples, from + next * taps + wide_lookahead, taps * 64)
      x = min(next, width - 64)
      levels = average_at<64, taps>(down, weights, samples, from + x, stride, edit tail)
      for k in 0..64 { row[x + k] = levels[k] }
    }

    from += down.scale * stride
    to += pitch
  }
}

// Starts fetching the samples that the pass reads first.
internal inline fn prefetch_start(shape: Shape) { prefetch(shape.samples, 0, narrow_lookahead) }

inline fn prefetch(samples: [u8], from: Int, size: Size) {
  for line in 0..size / 64 { samples.prefetch(from + 64 * line) }
}

// Where the band's first tap reads. That's negative if it's above the shape.
inline fn Down.first_sample(self, shape: Shape, band: Band) -> Int {
  (band.top * @scale + @kernel.first - shape.top) * shape.stride
}

// With 32 lanes, one vector serves for a tap's even and odd columns. With 64, each has its own.
data Weights<lanes, taps> { rows: [[[i8; 64]; lanes / 32]; max(taps, 1)] }

inline fn Down.in_registers<lanes, taps>(self) -> Weights<lanes, taps> {
  var rows = [[[i8(0); 64]; lanes / 32]; max(taps, 1)]
  if taps > 1 {
    factors = @factors[..taps]
    for tap in 0..taps {
      for i in 0..lanes / 32 {
        for k in 0..64 {
          rows[tap][i][k] = factors[tap][(64 * i + k) / lanes * 32 + k % 32]
        }
      }
    }
  }

  Weights<lanes, taps> { rows }
}

// Averages the columns that start at `at`. Rows before or after the samples count as empty.
inline fn average_at<lanes, taps>(
  down: Down,
  weights: Weights<lanes, taps>,
  samples: [u8],
  at: Int,
  stride: Size,
  edit tail: Tail,
) -> [u8; lanes] {
  rows = if taps == looped { down.kernel.weights.size } else { taps }
  last_whole = samples.size - (rows - 1) * stride - lanes
  if 0 <= at <= last_whole {
    return average<lanes, taps>(
      down,
      weights,
      (0, rows),
      tap => load<lanes>(samples, at + tap * stride),
    )
  }

  // Reading the end of the samples any sooner would throw off the processor's prefetching.
  if at > last_whole { tail.fill(samples) }

  // A long kernel may have few of its taps inside a short shape.
  needed = if taps == looped {
    (max((-at).ceil_div(stride), 0), min((samples.size - at).ceil_div(stride), rows))
  } else {
    (0, rows)
  }

  average<lanes, taps>(down, weights, needed, tap => tail.load<lanes>(samples, at + tap * stride))
}

// The rows of the taps outside the `needed` range are empty.
inline fn average<lanes, taps>(
  down: Down,
  weights: Weights<lanes, taps>,
  needed: (Int, Int),
  row_at: fn(Int) -> [u8; lanes],
) -> [u8; lanes] {
  if taps == looped {
    average_looped<lanes>(down.kernel, needed, row_at)
  } else if taps == 1 {
    row_at(0)
  } else {
    average_unrolled<lanes, taps>(weights, row_at)
  }
}

inline fn average_looped<lanes>(
  kernel: Kernel,
  needed: (Int, Int),
  row_at: fn(Int) -> [u8; lanes],
) -> [u8; lanes] {
  var sums = [[half; 32]; lanes / 32], levels = [u8(0); lanes]
  for tap in needed.0..needed.1 {
    weight = kernel.weights[tap]
    row = row_at(tap)
    for i in 0..lanes / 32 {
      for k in 0..32 { sums[i][k] = sums[i][k] +% (u16(row[32 * i + k]) *% weight) }
    }
  }

  for k in 0..lanes { levels[k] = u8(sums[k / 32][k % 32] >> 8) }
  levels
}

inline fn average_unrolled<lanes, taps>(
  weights: Weights<lanes, taps>,
  row_at: fn(Int) -> [u8; lanes],
) -> [u8; lanes] {
  // The even columns' sums come first, and then the odd ones'.
  var sums = [[half; 32]; lanes / 32], levels = [u8(0); lanes]
  for tap in 0..taps {
    row = row_at(tap)
    var repeated = [u8(0); 64]
    for k in 0..64 { repeated[k] = row[k % lanes] }
    for i in 0..lanes / 32 {
      subtract_products(edit sums[i], repeated, weights.rows[tap][i])
    }
  }

  if lanes == 32 {
    for k in 0..lanes { levels[k] = u8(sums[0][k % 2 * 16 + k / 2] >> 8) }
  } else {
    var merged = [u16(0); 32]
    for k in 0..32 { merged[k] = (sums[0][k] >> 8) | (sums[1][k] & 0xff00) }
    for k in 0..lanes { levels[k] = u8.wrap(merged[k / 2] >> (8 * (k % 2))) }
  }

  levels
}

// The clamp never changes a product. It's part of the instruction that this compiles to.
inline fn subtract_products(edit sums: [u16; 32], row: [u8; 64], factors: [i8; 64]) {
  for k in 0..32 {
    product = i32(row[2 * k]) * i32(factors[2 * k]) + i32(row[2 * k + 1]) * i32(factors[2 * k + 1])
    sums[k] = sums[k] -% u16.wrap(i16(product.clamp(-32_768, 32_767)))
  }
}

inline fn load<lanes>(bytes: [u8], at: Int) -> [u8; lanes] {
  require 0 <= at <= bytes.size - lanes

  var row = [u8(0); lanes]
  for k in 0..lanes { row[k] = bytes[at + k] }
  row
}

// The last 64 samples and then zeros, for where loading a whole vector would run off the end.
type Tail { bytes: [u8; 128] = [0; 128] }

inline fn Tail.fill(edit self, samples: [u8]) {
  if samples.size >= 64 {
    for k in 0..64 { @bytes[k] = samples[samples.size - 64 + k] }
  } else {
    @bytes[64 - samples.size..64].copy_from(samples)
  }
}

// Returns zeros if `at` is outside the samples.
inline fn Tail.load<lanes>(self, samples: [u8], at: Int) -> [u8; lanes] {
  remaining = if at < 0 { 0 } else { max(samples.size - at, 0) }
  source = if remaining >= lanes {
    samples[at..][..lanes]
  } else {
    @bytes[64 - remaining..][..lanes]
  }

  load<lanes>(source, 0)
}
