// Why the runs come to their kernel's weighted sum.

part of across

// The weight that a run gives its sample number `i`.
spec fn Run.weight(self, i: Int) -> Int {
  if 0 <= i < 16 { Int(@quads[i / 4][i % 4]) } else { 0 }
}

// No weight is negative, or comes after the first `size`.
spec fn Run.fits(self, size: Int) -> Bool {
  every i in 0..16 { @weight(i) >= 0 and (i < size or @weight(i) == 0) }
}

// How many of each run's weights the pass looks at.
spec fn weights_read(scale: Int) -> Int {
  if scale <= 4 { 4 } else if scale <= 8 { 8 } else if scale == 12 { 12 } else { 16 }
}

// All the weight that the runs give to one sample.
spec fn weight_at(runs: [Run], sample: Int) -> Int {
  runs.sum(run => run.weight(sample - run.first))
}

// What the run's first `quads` dot products add up to, on the bytes that start at `from`.
spec fn Run.sum(self, bytes: [u8], from: Int, quads: Int) -> Int {
  require 0 <= quads <= 4

  if quads == 0 { return 0 }
  @sum(bytes, from, quads - 1) + dot(bytes, from + 4 * (quads - 1), @quads[quads - 1])
}

spec fn dot(bytes: [u8], at: Int, weights: [i8; 4]) -> Int {
  opaque

  claim -131_072 <= result <= 131_072

  Int(byte_at(bytes, at)) * weights[0]
    + Int(byte_at(bytes, at + 1)) * weights[1]
    + Int(byte_at(bytes, at + 2)) * weights[2]
    + Int(byte_at(bytes, at + 3)) * weights[3]
}

// What the first `count` runs add up to, where the pixel before starts at `at`.
spec fn total(runs: [Run], count: Int, line: [u8], at: Int) -> Int {
  require 0 <= count <= runs.size

  if count == 0 { return 0 }
  total(runs, count - 1, line, at) + runs[count - 1].sum(line, at + runs[count - 1].first, 4)
}

spec fn bytes_of(words: [[u64; 8]]) -> [u8] {
  opaque

  claim result.size == 64 * words.size
  claim every at in 0..64 * words.size {
    result[at] == byte_of(words[at / 64][at % 64 / 8], at % 8)
  }

  range_list(0, 64 * words.size).map(at => byte_of(words[at / 64][at % 64 / 8], at % 8))
}

spec fn byte_of(word: u64, i: Int) -> u8 {
  opaque

  require 0 <= i < 8

  u8.wrap(word >> (8 * i))
}

proof fn loaded_word(bytes: [u8], at: Int) {
  require 0 <= at <= bytes.size - 8
  claim every i in 0..8 { byte_of(bytes.load_le64(at), i) == bytes[at + i] }
}

// A run only needs the bytes that it weighs.
proof fn same_bytes(run: Run, quads: Int, bytes: [u8], from: Int, line: [u8], at: Int) {
  require 1 <= quads <= 4, run.fits(4 * quads)
  require every i in 0..4 * quads { byte_at(bytes, from + i) == byte_at(line, at + i) }
  claim run.sum(bytes, from, quads) == run.sum(line, at, 4)

  prove every n in 0..quads + 1 { run.sum(bytes, from, n) == run.sum(line, at, n) }
}

// A run's sum a sample at a time, up to the sample `end`.
spec fn Run.sum_before(self, end: Int, line: [u8], at: Int) -> Int {
  if end <= @first { return 0 }
  @sum_before(end - 1, line, at) + @weight(end - 1 - @first) * byte_at(line, at + end - 1)
}

proof fn by_samples(run: Run, end: Int, line: [u8], at: Int) {
  require end >= run.first + 16, run.fits(16)
  claim run.sum_before(end, line, at) == run.sum(line, at + run.first, 4)
  claim run.sum(line, at + run.first, 4) >= 0

  prove every n in 0..5 {
    run.sum_before(run.first + 4 * n, line, at) == run.sum(line, at + run.first, n)
  } by {
    unfold run.sum_before(run.first + 4 * n, line, at) 4
  }
}

spec fn total_before(runs: [Run], end: Int, line: [u8], at: Int) -> Int {
  runs.sum(run => run.sum_before(end, line, at))
}

proof fn next_sample(runs: [Run], end: Int, line: [u8], at: Int) {
  claim total_before(runs, end + 1, line, at)
    == total_before(runs, end, line, at) + weight_at(runs, end) * byte_at(line, at + end)

  if runs.size > 0 { next_sample(runs[..runs.size - 1], end, line, at) }
}

// Adding up run by run gives the same as adding up sample by sample.
proof fn up_to_sample(
  runs: [Run],
  weights: [KernelWeight],
  first: Int,
  end: Int,
  line: [u8],
  at: Int,
) {
  require 0 <= first, 0 <= end <= last_sample, comes_to(runs, weights, first)
  decreases end
  claim total_before(runs, end, line, at) == kernel_sum(
    weights,
    bytes_at(line, at + first, weights.size),
    min(max(end - first, 0), weights.size),
  )

  if end > 0 {
    up_to_sample(runs, weights, first, end - 1, line, at)
    next_sample(runs, end - 1, line, at)
  }
}

// No run reaches this far.
const last_sample = 256 + 16

spec fn comes_to(runs: [Run], weights: [KernelWeight], first: Int) -> Bool {
  every sample in 0..last_sample {
    weight_at(runs, sample) == (weights.get(sample - first) else 0)
  }
}

// After each run, the sum is within 16 bits, even with a half added.
spec fn stays_in_range(runs: [Run], line: [u8], at: Int) -> Bool {
  opaque

  every count in 0..runs.size + 1 { 0 <= total(runs, count, line, at) <= 255 * 256 }
}

spec fn level_by_runs(runs: [Run], line: [u8], at: Int) -> Int {
  opaque

  (total(runs, runs.size, line, at) + 128) / 256
}

proof fn runs_give_mean(runs: [Run], kernel: Kernel, scale: SamplesPerPixel, line: [u8], at: Int) {
  require is_cut_from(runs, kernel, scale)
  claim stays_in_range(runs, line, at)
  claim level_by_runs(runs, line, at)
    == mean(kernel, bytes_at(line, at + scale + kernel.first, kernel.weights.size))

  up_to_sample(runs, kernel.weights, scale + kernel.first, last_sample, line, at)
  prove every run in runs {
    run.sum_before(last_sample, line, at) == run.sum(line, at + run.first, 4)
      and run.sum_before(last_sample, line, at) >= 0
  } by {
    by_samples(run, last_sample, line, at)
  }

  prove every n in 0..runs.size + 1 {
    total(runs, n, line, at) == total_before(runs[..n], last_sample, line, at)
  }
}

// The runs have all the kernel's weight that isn't `remaining`.
spec fn shares_out(runs: [Run], remaining: [KernelWeight], kernel: Kernel, scale: Int) -> Bool {
  first = scale + kernel.first
  remaining.size == kernel.weights.size
    and (every run in runs { run.first < 3 * scale and run.fits(weights_read(scale)) })
    and every sample in 0..last_sample {
      weight_at(runs, sample) + (remaining.get(sample - first) else 0)
        == (kernel.weights.get(sample - first) else 0)
    }
}

// One call of the pass, which reads this many quads of each run.
spec data Job { runs: List<Run>, line: List<u8>, scale: Int, quads: Int }

// Where the pixel before this one starts.
spec fn Job.start_of(self, pixel: Int) -> Int {
  opaque

  pixel * @scale
}

spec fn Job.is_safe_for(self, pixels: Int) -> Bool {
  (every run in @runs { run.first < 3 * @scale and run.fits(4 * @quads) })
    and every pixel in 0..pixels + block_pixels { stays_in_range(@runs, @line, @start_of(pixel)) }
}

spec fn Job.has_appended(self, out: [u8], before: [u8], blocks: Int) -> Bool {
  opaque

  blocks >= 0
    and out.size == before.size + blocks * block_pixels
    and out[..before.size] == before
    and every i in before.size..out.size {
      out[i] == level_by_runs(@runs, @line, @start_of(i - before.size))
    }
}

// The sums of the 16 pixels that start with this one have had `count` runs added.
spec fn Job.has_added(self, sums: [i32; 16], pixel: Int, count: Int) -> Bool {
  opaque

  0 <= count <= @runs.size and every k in 0..16 {
    sums[k] == 128 + total(@runs, count, @line, @start_of(pixel + k))
  }
}

// A block has had `count` runs added, and its first `groups` have had the next one too.
spec fn Job.has_summed(self, sums: Sums, block: Int, count: Int, groups: Int) -> Bool {
  every group in 0..4 {
    @has_added(sums[group], block * block_pixels + 16 * group, count + Int(group < groups))
      and are_small(sums[group])
  }
}

// Each of 16 pixels has a run's samples in the bytes, `step` after those of the pixel before.
spec fn Job.has_samples(self, bytes: [u8], step: Int, run: Run, pixel: Int) -> Bool {
  opaque

  every k in 0..16 {
    every i in 0..4 * @quads {
      byte_at(bytes, k * step + i) == byte_at(@line, @start_of(pixel + k) + run.first + i)
    }
  }
}

proof fn packed_samples(job: Job, bytes: [u8], samples: [u8], run: Run, block: Int, group: Int) {
  spec from = block * block_pixels * job.scale + run.first

  require 1 <= job.scale <= 4 * job.quads,
    0 <= group < 4,
    samples.size == 48 * job.scale + 64 * job.quads
  require 0 <= from <= job.line.size - samples.size, samples == job.line[from..][..samples.size]
  require bytes == samples[16 * group * job.scale..][..64 * job.quads]

  claim job.has_samples(bytes, job.scale, run, block * block_pixels + 16 * group)
}

proof fn spaced_samples(job: Job, bytes: [u8], samples: [u8], run: Run, pixel: Int) {
  spec from = pixel * job.scale + run.first

  require job.scale >= 1, job.quads == 4, samples.size == 15 * job.scale + 16
  require 0 <= from <= job.line.size - samples.size, samples == job.line[from..][..samples.size]
  require is_spaced_out(bytes, samples, job.scale)

  claim job.has_samples(bytes, 16, run, pixel)
}

spec fn is_spaced_out(bytes: [u8], samples: [u8], scale: Int) -> Bool {
  every at in 0..256 {
    byte_at(bytes, at) == byte_at(samples, at / 16 * scale + at % 16)
  }
}

spec fn are_small(sums: [i32; 16]) -> Bool {
  every k in 0..16 { 0 <= sums[k] < 1 << 16 }
}

proof fn run_is_added(
  job: Job,
  sums: [i32; 16],
  before: [i32; 16],
  bytes: [u8],
  step: Int,
  pixel: Int,
  count: Int,
) {
  require 0 <= count < job.runs.size, 1 <= job.quads <= 4, job.runs[count].fits(4 * job.quads)
  require every other in pixel..pixel + 16 {
    stays_in_range(job.runs, job.line, job.start_of(other))
  }

  require job.has_added(before, pixel, count), job.has_samples(bytes, step, job.runs[count], pixel)
  require every k in 0..16 {
    sums[k] == before[k] + job.runs[count].sum(bytes, k * step, job.quads)
  }

  claim job.has_added(sums, pixel, count + 1) and are_small(sums)

  run = job.runs[count]
  prove every k in 0..16 {
    sums[k] == 128 + total(job.runs, count + 1, job.line, job.start_of(pixel + k))
      and 0 <= sums[k] < 1 << 16
  } by {
    same_bytes(run, job.quads, bytes, k * step, job.line, job.start_of(pixel + k) + run.first)
  }
}

proof fn block_is_appended(
  job: Job,
  out: [u8],
  before: [u8],
  levels: [u8],
  sums: Sums,
  block: Int,
) {
  require job.has_appended(out, before, block), job.has_summed(sums, block, job.runs.size, 0)
  require levels.size == block_pixels,
    every k in 0..block_pixels { levels[k] == sums[k / 16][k % 16] / 256 }
  claim job.has_appended(out + levels, before, block + 1)
}

spec fn Across.job(self, line: [u8]) -> Job {
  Job { runs: @runs, line, scale: @scale, quads: weights_read(@scale) / 4 }
}

proof fn nothing_wraps(pass: Across, line: [u8], pixels: Int) {
  claim pass.job(line).is_safe_for(pixels)

  job = pass.job(line)
  prove every kernel: Kernel {
    if pass.is_for(kernel, pass.scale) { job.is_safe_for(pixels) }
  } by {
    prove every pixel in 0..pixels + block_pixels {
      stays_in_range(pass.runs, line, job.start_of(pixel))
    } by {
      runs_give_mean(pass.runs, kernel, pass.scale, line, job.start_of(pixel))
    }
  }
}

proof fn blocks_have_pixels(pass: Across, out: [u8], before: [u8], line: [u8], pixels: Size) {
  require pass.job(line).has_appended(out, before, pixels.ceil_div(block_pixels))
  claim before.size + pixels <= out.size
  claim every kernel: Kernel {
    if pass.is_for(kernel, pass.scale) {
      has_new_pixels(out[..before.size + pixels], before, kernel, pass.scale, line, pixels)
    }
  } by {
    job = pass.job(line)
    prove every pixel in 0..pixels {
      level_by_runs(pass.runs, line, job.start_of(pixel))
        == pixel_in_line(kernel, pass.scale, line, pixel)
    } by {
      runs_give_mean(pass.runs, kernel, pass.scale, line, job.start_of(pixel))
    }
  }
}

proof fn packed_words(words: [[u64; 8]], samples: [u8], from: Int) {
  require 0 <= from <= samples.size - 64 * words.size
  require every n in 0..8 * words.size { words[n / 8][n % 8] == samples.load_le64(from + 8 * n) }
  claim bytes_of(words) == samples[from..][..64 * words.size]
}

spec fn spaced_word(samples: [u8], scale: Int, n: Int) -> u64 {
  opaque

  at = n / 2 * scale + 8 * (n % 2)
  if 0 <= at <= samples.size - 8 { samples.load_le64(at) } else { 0 }
}

proof fn spaced_words(words: [[u64; 8]], samples: [u8], scale: SamplesPerPixel) {
  require words.size == 4, samples.size == 15 * scale + 16
  require every n in 0..32 { words[n / 8][n % 8] == spaced_word(samples, scale, n) }
  claim is_spaced_out(bytes_of(words), samples, scale)

  prove every at in 0..256 {
    bytes_of(words)[at] == byte_at(samples, at / 16 * scale + at % 16)
  } by {
    n = at / 8
    prove words[n / 8][n % 8] == spaced_word(samples, scale, n)
    loaded_word(samples, n / 2 * scale + 8 * (n % 2))
  }
}
