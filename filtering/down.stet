// The pass down, which averages a shape's rows of samples into one row for each row of pixels.

part proofs/down

import ../model/bytes { byte_at }
import ../model/filtering { column, column_level, kernel_sum }
import ../shape { Shape }
import ./kernel { Kernel, SamplesPerPixel, kernel_total }

// The pass may write this many zeros after a row.
internal const overrun = 64

// Sums start at this, so that dropping the fraction rounds them.
const half = u16(kernel_total / 2)

// The limits of the unrolled code. It negates its weights, since a signed byte holds -128.
const max_taps = 8
const max_weight = 128

// A letter is seldom in the nearest caches, so its samples are asked for this many bytes ahead.
const narrow_lookahead = 1024
const wide_lookahead = 2048

// In place of a number of taps, this selects a loop that can apply any kernel.
const looped = 0

// `factors` is empty unless the kernel can be unrolled. It may end with taps that weigh nothing.
internal type Down {
  internal readonly kernel: Kernel,
  internal readonly scale: SamplesPerPixel,
  factors: List<Factors>,
}
  claim -@scale <= @kernel.first and @kernel.end() <= 2 * @scale
  claim @factors.is_empty() or @factors.size >= @kernel.weights.size
  claim @factors.size is 0 | 3 | 4 | 6 | 8
  claim every tap, factors in @factors { are_factors(factors, weight_of(@kernel, tap)) }

Down is Equal

// A lane holds the samples of two columns, which needn't be widened or shuffled if it's multiplied
// by a pair of bytes. The first half of these weighs the even columns, and the second the odd ones.
type Factors = [i8; 64]

spec fn are_factors(factors: Factors, weight: Int) -> Bool {
  every k in 0..64 {
    factors[k] == if k % 2 == k / 32 { -weight } else { 0 }
  }
}

internal fn Down.new(kernel: Kernel, scale: SamplesPerPixel) -> Down {
  proved require -scale <= kernel.first and kernel.end() <= 2 * scale
  claim result.kernel == kernel and result.scale == scale

  weights = kernel.weights
  var factors = List<Factors>()
  if weights.size <= max_taps and weights.all(weight => weight <= max_weight) {
    factors = weights.map(weight => factors_of(i8(-Int(weight))))
    factors.grow_to(unrolled_taps(weights.size), factors_of(0))
  }

  Down { kernel, scale, factors }
}

fn factors_of(negated: i8) -> Factors {
  var factors: Factors = [0; 64]
  for k in 0..64 {
    factors[k] = if k % 2 == k / 32 { negated } else { 0 }
  }

  factors
}

// Some rows of pixels, and how far apart they're written.
internal data Band { top: Int, rows: Size, pitch: Size }

// The shape isn't empty, and the band is within two pixels of it.
internal spec fn Band.is_near(self, shape: Shape, scale: Int) -> Bool {
  not shape.spec_is_empty()
    and (@top + 2) * scale >= shape.top
    and (@top + @rows - 2) * scale <= shape.top + shape.height
}

// All that's between the end of one row and the start of the next is 0.
internal spec fn has_clear_gaps(out: [u8], width: Int, pitch: Int) -> Bool {
  opaque

  0 < width <= pitch and every i, level in out {
    if i % pitch >= width { level == 0 }
  }
}

// Each column of the band's first rows has the model's level.
internal spec fn has_rows(
  out: [u8],
  kernel: Kernel,
  scale: Int,
  shape: Shape,
  band: Band,
  rows: Int,
) -> Bool {
  opaque

  band.pitch > 0 and every i, level in out {
    (row, x) = (i / band.pitch, i % band.pitch)
    if row < rows and x < shape.width {
      level == column_level(shape, kernel, shape.left + x, (band.top + row) * scale + kernel.first)
    }
  }
}

// `Down.apply` has unrolled code for just these numbers of taps, since each is another copy of the
// pass. A kernel that's between them is padded to the next, with a tap that weighs nothing.
table unrolled_taps(weights: Size) -> Size {
  0..=3 => 3
  4     => 4
  5..=6 => 6
  else  => max_taps
}

internal inline fn Down.apply(self, shape: Shape, band: Band, edit out: [u8]) {
  proved require band.is_near(shape, @scale), has_clear_gaps(out, shape.width, band.pitch)
  proved require out.size >= band.rows * band.pitch + overrun
  claim never panics
  claim terminates
  claim has_clear_gaps(out, shape.width, band.pitch)
  claim has_rows(out, @kernel, @scale, shape, band, band.rows)

  match @factors.size {
    3 => apply_taps<3>(self, shape, band, edit out)
    4 => apply_taps<4>(self, shape, band, edit out)
    6 => apply_taps<6>(self, shape, band, edit out)
    8 => apply_taps<8>(self, shape, band, edit out)
    _ if @kernel.weights.size == 1 => apply_taps<1>(self, shape, band, edit out)
    else => {
      // This fails if `unrolled_taps` has a number with no arm above.
      prove @factors.is_empty()
      apply_taps<looped>(self, shape, band, edit out)
    }
  }
}

spec fn Down.can_use(self, taps: Int) -> Bool {
  taps == looped or if taps == 1 { @kernel.weights.size == 1 } else { @factors.size == taps }
}

simd fn apply_taps<taps>(down: Down, shape: Shape, band: Band, edit out: [u8]) {
  spec job = Job { down, shape, band }

  proved require job.has_written(out, 0), down.can_use(taps)
  claim job.has_written(out, band.rows)

  if shape.width <= 32 {
    apply_narrow<32, taps>(down, shape, band, edit out)
  } else if shape.width <= 64 {
    apply_narrow<64, taps>(down, shape, band, edit out)
  } else {
    apply_wide<taps>(down, shape, band, edit out)
  }
}

// Each row is one vector, whose spare lanes are cleared.
inline fn apply_narrow<lanes, taps>(down: Down, shape: Shape, band: Band, edit out: [u8]) {
  spec job = Job { down, shape, band }

  proved require job.has_written(out, 0), down.can_use(taps), shape.width <= lanes
  claim job.has_written(out, band.rows)

  (samples, stride, pitch) = (shape.own_samples(), shape.stride, band.pitch)
  weights = down.in_registers<lanes, taps>()
  var inside = [u8(0); lanes], tail = Tail {}
  for k in 0..lanes {
    inside[k] = if u8(k) < u8(shape.width) { 255 } else { 0 }
  }

  proof starts_nearby(job, 0)
  var from = down.first_sample(shape, band), to = 0
  for done in 0..band.rows {
    invariant job.has_written(out, done) and from == job.start_of(done) and to == done * pitch

    spec before = out
    proof lanes_are_columns(job, Columns { samples, at: from, stride }, done, 0)
    prefetch(samples, from + narrow_lookahead, taps * lanes)
    levels = average_at<lanes, taps>(down, weights, samples, from, stride, edit tail)
    store_masked<lanes>(edit out[to..][..lanes], levels, inside)

    proof row_is_written(job, out, before, done)
    from += down.scale * stride
    to += pitch
  }
}

inline fn store_masked<lanes>(edit row: [u8], levels: [u8; lanes], mask: [u8; lanes]) {
  require row.size == lanes
  claim every k in 0..lanes {
    (mask[k] != 255 or row[k] == levels[k]) and (mask[k] != 0 or row[k] == 0)
  }

  for k in 0..lanes { row[k] = levels[k] & mask[k] }
}

// A row's last vector overlaps the one before it, so that it ends where the row does.
inline fn apply_wide<taps>(down: Down, shape: Shape, band: Band, edit out: [u8]) {
  spec job = Job { down, shape, band }

  proved require job.has_written(out, 0), down.can_use(taps), shape.width >= 64
  claim job.has_written(out, band.rows)

  (samples, stride, width, pitch) = (shape.own_samples(), shape.stride, shape.width, band.pitch)
  weights = down.in_registers<64, taps>()
  proof starts_nearby(job, 0)
  var from = down.first_sample(shape, band), to = 0, tail = Tail {}
  for done in 0..band.rows {
    invariant job.has_written(out, done) and from == job.start_of(done) and to == done * pitch

    spec before = out
    proof starts_nearby(job, done)
    edit row = out[to..][..width]
    for next in 0..width by 64 {
      invariant every i in 0..min(next, width) { row[i] == job.level(done, i) }

      prefetch(samples, from + next * taps + wide_lookahead, taps * 64)
      x = min(next, width - 64)
      proof lanes_are_columns(job, Columns { samples, at: from + x, stride }, done, x)
      levels = average_at<64, taps>(down, weights, samples, from + x, stride, edit tail)
      for k in 0..64 { row[x + k] = levels[k] }
    }

    // Only this row has changed.
    prove every i in 0..out.size { to <= i < to + width or out[i] == before[i] }
    proof row_is_written(job, out, before, done)
    from += down.scale * stride
    to += pitch
  }
}

// Starts fetching the samples that the pass reads first.
internal inline fn prefetch_start(shape: Shape) { prefetch(shape.samples, 0, narrow_lookahead) }

inline fn prefetch(samples: [u8], from: Int, size: Size) {
  for line in 0..size / 64 { samples.prefetch(from + 64 * line) }
}

// Where the band's first tap reads. That's negative if it's above the shape.
inline fn Down.first_sample(self, shape: Shape, band: Band) -> Int {
  (band.top * @scale + @kernel.first - shape.top) * shape.stride
}

// With 32 lanes, one vector serves for a tap's even and odd columns. With 64, each has its own.
data Weights<lanes, taps> { rows: [[[i8; 64]; lanes / 32]; max(taps, 1)] }

spec fn are_weights<lanes, taps>(weights: Weights<lanes, taps>, kernel: Kernel) -> Bool {
  taps <= 1 or every tap in 0..taps {
    every i in 0..lanes / 32 {
      weighs_lanes(weights.rows[tap][i], lanes, i, weight_of(kernel, tap))
    }
  }
}

inline fn Down.in_registers<lanes, taps>(self) -> Weights<lanes, taps> {
  proved require @can_use(taps)
  claim are_weights<lanes, taps>(result, @kernel)

  var rows = [[[i8(0); 64]; lanes / 32]; max(taps, 1)]
  if taps > 1 {
    factors = @factors[..taps]
    for tap in 0..taps {
      for i in 0..lanes / 32 { rows[tap][i] = register_of<lanes>(factors[tap], i) }
    }
  }

  Weights<lanes, taps> { rows }
}

inline fn register_of<lanes>(factors: Factors, i: Size) -> [i8; 64] {
  require i < lanes / 32
  claim if are_factors(factors, -Int(factors[0])) {
    weighs_lanes(result, lanes, i, -Int(factors[0]))
  }

  var register = [i8(0); 64]
  for k in 0..64 { register[k] = factors[(64 * i + k) / lanes * 32 + k % 32] }
  register
}

// Averages the columns that start at `at`. Rows before or after the samples count as empty.
inline fn average_at<lanes, taps>(
  down: Down,
  weights: Weights<lanes, taps>,
  samples: [u8],
  at: Int,
  stride: Size,
  edit tail: Tail,
) -> [u8; lanes] {
  spec columns = Columns { samples, at, stride }

  proved require 0 < stride <= 1 << 48, at.abs() <= 1 << 58
  proved require down.can_use(taps), are_weights<lanes, taps>(weights, down.kernel)
  claim every lane, level in result { level == columns.mean(down.kernel, lane) }

  rows = if taps == looped { down.kernel.weights.size } else { taps }
  last_whole = samples.size - (rows - 1) * stride - lanes
  if 0 <= at <= last_whole {
    proof needed_taps(columns, down.kernel, 0, rows)
    return average<lanes, taps>(down, weights, (0, rows), Source { samples, at, stride })
  }

  // Reading the end of the samples any sooner would throw off the processor's prefetching.
  if at > last_whole { tail.fill(samples) }

  // A long kernel may have few of its taps inside a short shape.
  needed = if taps == looped {
    (max((-at).ceil_div(stride), 0), min((samples.size - at).ceil_div(stride), rows))
  } else {
    (0, rows)
  }

  prove every tap in 0..rows {
    at + tap * stride <= samples.size - lanes or tail.is_of(samples)
  }

  proof needed_taps(columns, down.kernel, needed.0, needed.1)
  average<lanes, taps>(down, weights, needed, Source { samples, at, stride, tail })
}

// Where each tap's row comes from. It has a tail unless every row is wholly within the samples.
data Source { samples: [u8], at: Int, stride: Size, tail: read Tail? = none }

inline fn Source.row<lanes>(self, tap: Int) -> [u8; lanes] {
  proved require @can_load(lanes, tap)
  claim @columns().has_row(tap, result)

  from = @at + tap * @stride
  if @tail is some(tail) { tail.load<lanes>(@samples, from) } else { load<lanes>(@samples, from) }
}

inline fn average<lanes, taps>(
  down: Down,
  weights: Weights<lanes, taps>,
  needed: (Int, Int),
  source: Source,
) -> [u8; lanes] {
  spec columns = source.columns()

  proved require down.can_use(taps), are_weights<lanes, taps>(weights, down.kernel)
  proved require needed.0 >= 0, taps == looped or needed == (0, taps)
  proved require columns.only_need(down.kernel, needed.0, needed.1)
  proved require every tap in needed.0..needed.1 { source.can_load(lanes, tap) }
  claim every lane, level in result { level == columns.mean(down.kernel, lane) }

  if taps == looped {
    average_looped<lanes>(down.kernel, needed, source)
  } else if taps == 1 {
    source.row<lanes>(0)
  } else {
    average_unrolled<lanes, taps>(weights, source, proof_only(down.kernel))
  }
}

inline fn average_looped<lanes>(kernel: Kernel, needed: (Int, Int), source: Source) -> [u8; lanes] {
  spec columns = source.columns()

  proved require needed.0 >= 0, columns.only_need(kernel, needed.0, needed.1)
  proved require every tap in needed.0..needed.1 { source.can_load(lanes, tap) }
  claim every lane, level in result { level == columns.mean(kernel, lane) }

  var sums = [[half; 32]; lanes / 32], levels = [u8(0); lanes]
  for tap in needed.0..needed.1 {
    invariant every j in 0..lanes { sums[j / 32][j % 32] == 128 + columns.sum(kernel, tap, j) }

    weight = kernel.weights[tap]
    row = source.row<lanes>(tap)
    for i in 0..lanes / 32 {
      invariant every j in 0..lanes {
        sums[j / 32][j % 32] == 128 + columns.sum(kernel, tap + Int(j < 32 * i), j)
      }

      for k in 0..32 {
        invariant every j in 0..lanes {
          sums[j / 32][j % 32] == 128 + columns.sum(kernel, tap + Int(j < 32 * i + k), j)
        }

        // The exact sum is within 16 bits, so nothing wraps.
        prove sums[i][k] == 128 + columns.sum(kernel, tap, 32 * i + k)
        prove sums[i][k] + row[32 * i + k] * weight
          == 128 + columns.sum(kernel, tap + 1, 32 * i + k)
        sums[i][k] = sums[i][k] +% (u16(row[32 * i + k]) *% weight)
      }
    }
  }

  for k in 0..lanes { levels[k] = u8(sums[k / 32][k % 32] >> 8) }
  levels
}

inline fn average_unrolled<lanes, taps>(
  weights: Weights<lanes, taps>,
  source: Source,
  kernel: ProofOnly<Kernel>,
) -> [u8; lanes] {
  spec columns = source.columns()

  proved require taps > 1,
    are_weights<lanes, taps>(weights, kernel),
    columns.only_need(kernel, 0, taps)
  proved require every tap in 0..taps { source.can_load(lanes, tap) }
  claim every lane, level in result { level == columns.mean(kernel, lane) }

  // The even columns' sums come first, and then the odd ones'.
  var sums = [[half; 32]; lanes / 32]
  for tap in 0..taps {
    invariant every j in 0..lanes / 32 { columns.has_summed(sums[j], kernel, lanes, j, tap) }

    row = repeated<lanes>(source.row<lanes>(tap))
    for i in 0..lanes / 32 {
      invariant every j in 0..lanes / 32 {
        columns.has_summed(sums[j], kernel, lanes, j, tap + Int(j < i))
      }

      proof products_are_terms(columns, kernel, row, weights.rows[tap][i], lanes, i, tap)
      subtract_products(edit sums[i], row, weights.rows[tap][i])
    }
  }

  high_bytes<lanes>(sums)
}

inline fn repeated<lanes>(row: [u8; lanes]) -> [u8; 64] {
  claim every k in 0..64 { result[k] == row[k % lanes] }

  var bytes = [u8(0); 64]
  for k in 0..64 { bytes[k] = row[k % lanes] }
  bytes
}

// Drops each sum's fraction, and puts the even and odd columns back in order.
inline fn high_bytes<lanes>(sums: [[u16; 32]; lanes / 32]) -> [u8; lanes] {
  claim every k in 0..lanes {
    result[k] == (if lanes == 32 { sums[0][k % 2 * 16 + k / 2] } else { sums[k % 2][k / 2] }) / 256
  }

  var levels = [u8(0); lanes]
  if lanes == 32 {
    for k in 0..lanes { levels[k] = u8(sums[0][k % 2 * 16 + k / 2] >> 8) }
  } else {
    var merged = [u16(0); 32]
    for k in 0..32 { merged[k] = (sums[0][k] >> 8) | (sums[1][k] & 0xff00) }
    for k in 0..lanes { levels[k] = u8.wrap(merged[k / 2] >> (8 * (k % 2))) }
  }

  levels
}

// The clamp is part of the instruction that this compiles to.
inline fn subtract_products(edit sums: [u16; 32], row: [u8; 64], factors: [i8; 64]) {
  proved require every k in 0..32 {
    -32_768 <= pair_product(row, factors, k) <= 0
      and sums[k] - pair_product(row, factors, k) < 1 << 16
  }

  // A claim's arithmetic is exact, so this says that nothing is clamped, and nothing wraps.
  claim every k in 0..32 { sums[k] == (old sums)[k] - pair_product(row, factors, k) }

  for k in 0..32 {
    product = i32(row[2 * k]) * i32(factors[2 * k]) + i32(row[2 * k + 1]) * i32(factors[2 * k + 1])
    sums[k] = sums[k] -% u16.wrap(i16(product.clamp(-32_768, 32_767)))
  }
}

inline fn load<lanes>(bytes: [u8], at: Int) -> [u8; lanes] {
  require 0 <= at <= bytes.size - lanes
  claim is_row_at(result, bytes, at)

  var row = [u8(0); lanes]
  for k in 0..lanes { row[k] = bytes[at + k] }
  row
}

// The last 64 samples and then zeros, for where loading a whole vector would run off the end.
type Tail { bytes: [u8; 128] = [0; 128] }
  claim every k in 64..128 { @bytes[k] == 0 }

spec fn Tail.is_of(self, samples: [u8]) -> Bool {
  every k in max(64 - samples.size, 0)..64 { @bytes[k] == samples[samples.size - 64 + k] }
}

inline fn Tail.fill(edit self, samples: [u8]) {
  claim @is_of(samples)

  if samples.size >= 64 {
    for k in 0..64 { @bytes[k] = samples[samples.size - 64 + k] }
  } else {
    @bytes[64 - samples.size..64].copy_from(samples)
  }
}

// Returns zeros if `at` is outside the samples.
inline fn Tail.load<lanes>(self, samples: [u8], at: Int) -> [u8; lanes] {
  claim if at <= samples.size - lanes or @is_of(samples) { is_row_at(result, samples, at) }

  remaining = if at < 0 { 0 } else { max(samples.size - at, 0) }
  source = if remaining >= lanes {
    samples[at..][..lanes]
  } else {
    @bytes[64 - remaining..][..lanes]
  }

  load<lanes>(source, 0)
}
