// The pass across, which averages a line of samples into one color's pixels.
//
// Each pixel has a 32-bit lane. Its samples are shuffled into that lane four at a time, where one
// dot product weighs them and adds them up.

part proofs/across

import ../model/bytes { byte_at, bytes_at }
import ../model/filtering { kernel_sum, mean }
import ./kernel { Kernel, KernelWeight, SamplesPerPixel, kernel_total }

// The pass writes whole blocks of this many pixels.
internal const block_pixels = 64

// A vector has this many bytes, so it holds the sums of a group of this many pixels.
const vector_bytes = 64
const group_pixels = 16

// A kernel reads from its own pixel, and from the one on each side.
const window_pixels = 3

const max_quads = 4
const max_weight = 127

// A kernel, cut into runs of weights that add up to it.
internal type Across { scale: SamplesPerPixel, runs: List<Run> }
  claim any kernel: Kernel { is_cut_from(@runs, kernel, @scale) }

Across is Equal

// `first` counts samples from the start of the pixel before.
data Run { first: u8, quads: [[i8; 4]; max_quads] }

internal spec fn Across.is_for(self, kernel: Kernel, scale: Int) -> Bool {
  @scale == scale and is_cut_from(@runs, kernel, @scale)
}

// The runs give each sample just the kernel's weight, and the pass reads all of each run.
spec fn is_cut_from(runs: [Run], kernel: Kernel, scale: Int) -> Bool {
  opaque

  -scale <= kernel.first
    and kernel.end() <= 2 * scale
    and comes_to(runs, kernel.weights, scale + kernel.first)
    and every run in runs { run.first < 3 * scale and run.fits(weights_read(scale)) }
}

// A dot product takes signed bytes, so a larger weight is shared among several runs.
internal fn Across.new(kernel: Kernel, scale: SamplesPerPixel) -> Across {
  proved require -scale <= kernel.first and kernel.end() <= 2 * scale
  claim result.is_for(kernel, scale)

  run_size = if has_own_shuffle(scale) { scale.round_up(4) } else { 4 * max_quads }
  var remaining = copy kernel.weights, runs = List<Run>()
  for start in 0..remaining.size {
    invariant shares_out(runs, remaining, kernel, scale)
    invariant every i in 0..start { remaining[i] == 0 }

    spec to_share = Int(remaining[start])
    for made in 0..Int(remaining[start]).ceil_div(max_weight) {
      // All of the kernel's weight is either in a run or still to be shared.
      invariant shares_out(runs, remaining, kernel, scale)
      invariant remaining[start] == max(to_share - made * max_weight, 0)

      spec before = remaining
      var run = Run { first: u8(scale + kernel.first + start), quads: [[0; 4]; max_quads] }
      for i in 0..min(run_size, remaining.size - start) {
        invariant run.fits(i)
        invariant every j in 0..before.size { remaining[j] + run.weight(j - start) == before[j] }

        share = min(remaining[start + i], max_weight)
        run.quads[i / 4][i % 4] = i8(share)
        remaining[start + i] -= share
      }

      runs.push(run)
    }
  }

  Across { scale, runs }
}

// The samples that the pass may read for so many pixels. They start with the pixel before the
// first. It works in whole blocks, a run can start anywhere in a pixel's window, and the last
// vector that's loaded may reach past the samples that it's for.
internal fn line_size(pixels: Size, scale: SamplesPerPixel) -> Size {
  proved require pixels * scale <= 1 << 55

  (pixels.round_up(block_pixels) + window_pixels) * scale + vector_bytes
}

internal spec fn is_long_enough(line: [u8], pixels: Int, scale: Int) -> Bool {
  line.size >= (pixels.ceil_div(block_pixels) * block_pixels + 3) * scale + 64
}

// The line's pixels have been appended, and what was there before is unchanged.
internal spec fn has_new_pixels(
  out: [u8],
  before: [u8],
  kernel: Kernel,
  scale: Int,
  line: [u8],
  pixels: Int,
) -> Bool {
  opaque

  pixels >= 0
    and out.size == before.size + pixels
    and out[..before.size] == before
    and every i in before.size..out.size {
      out[i] == pixel_in_line(kernel, scale, line, i - before.size)
    }
}

internal spec fn pixel_in_line(kernel: Kernel, scale: Int, line: [u8], pixel: Int) -> u8 {
  opaque

  mean(kernel, bytes_at(line, (pixel + 1) * scale + kernel.first, kernel.weights.size))
}

// Whether `Across.apply` has an arm for this scale. Those arms only read a pixel's worth of each
// run, rounded up to whole quads, so `Across.new` has to cut shorter runs for them. Its claim fails
// if it doesn't.
fn has_own_shuffle(scale: SamplesPerPixel) -> Bool { scale <= 8 or scale == 12 }

internal inline fn Across.apply(self, line: [u8], pixels: Size, edit out: List<u8>) {
  proved require is_long_enough(line, pixels, @scale)
  claim never panics
  claim terminates
  claim every kernel: Kernel {
    if @is_for(kernel, @scale) { has_new_pixels(out, old out, kernel, @scale, line, pixels) }
  }

  proof nothing_wraps(self, line, pixels)
  end = out.size + pixels
  match @scale {
    1 => apply_packed<1, 1>(@runs, line, pixels, edit out)
    2 => apply_packed<2, 1>(@runs, line, pixels, edit out)
    3 => apply_packed<3, 1>(@runs, line, pixels, edit out)
    4 => apply_packed<4, 1>(@runs, line, pixels, edit out)
    5 => apply_packed<5, 2>(@runs, line, pixels, edit out)
    6 => apply_packed<6, 2>(@runs, line, pixels, edit out)
    7 => apply_packed<7, 2>(@runs, line, pixels, edit out)
    8 => apply_packed<8, 2>(@runs, line, pixels, edit out)
    12 => apply_packed<12, 3>(@runs, line, pixels, edit out)
    else => {
      // This fails if `has_own_shuffle` has a scale with no arm above.
      prove not has_own_shuffle(@scale)
      apply_spaced(@runs, @scale, line, pixels, edit out)
    }
  }

  proof blocks_have_pixels(self, out, old out, line, pixels)
  out.truncate(end)
}

// A block's weighted sums, in groups. They start at a half, for rounding.
type Sums = [[i32; group_pixels]; 4]

const half = i32(kernel_total / 2)

// With a constant scale, a group's samples are loaded as whole vectors.
simd fn apply_packed<scale, quads>(runs: [Run], line: [u8], pixels: Size, edit out: List<u8>) {
  spec job = Job { runs, line, scale, quads }

  proved require job.is_safe_for(pixels), is_long_enough(line, pixels, scale)
  claim job.has_appended(out, old out, pixels.ceil_div(block_pixels))

  // A block's samples end with the vectors that are loaded for its last group.
  block_samples = (block_pixels - group_pixels) * scale + quads * vector_bytes
  for block in 0..pixels.ceil_div(block_pixels) {
    var sums: Sums = [[half; group_pixels]; 4]
    for count, run in runs {
      samples = line[block * block_pixels * scale + run.first..][..block_samples]
      for group in 0..4 {
        invariant job.has_summed(sums, block, count, group)

        spec (pixel, before) = (block * block_pixels + group_pixels * group, sums[group])
        words = load_packed<quads>(samples, group_pixels * group * scale)
        proof packed_samples(job, bytes_of(words), samples, run, block, group)
        add_run<scale, quads>(edit sums[group], words, run)
        proof run_is_added(job, sums[group], before, bytes_of(words), scale, pixel, count)
      }
    }

    levels = rounded(sums)
    proof block_is_appended(job, out, old out, levels, sums, block)
    out.extend(levels)
  }
}

inline fn load_packed<quads>(samples: [u8], from: Int) -> [[u64; 8]; quads] {
  require 0 <= from <= samples.size - 64 * quads
  claim bytes_of(result) == samples[from..][..64 * quads]

  var words = [[u64(0); 8]; quads]
  for i in 0..quads {
    for k in 0..8 {
      invariant every n in 0..8 * i + k { words[n / 8][n % 8] == samples.load_le64(from + 8 * n) }

      words[i][k] = samples.load_le64(from + 64 * i + 8 * k)
    }
  }

  proof packed_words(words, samples, from)
  words
}

// With any other scale, 16 samples are loaded for each pixel.
simd fn apply_spaced(
  runs: [Run],
  scale: SamplesPerPixel,
  line: [u8],
  pixels: Size,
  edit out: List<u8>,
) {
  spec job = Job { runs, line, scale, quads: max_quads }

  proved require job.is_safe_for(pixels), is_long_enough(line, pixels, scale)
  claim job.has_appended(out, old out, pixels.ceil_div(block_pixels))

  for block in 0..pixels.ceil_div(block_pixels) {
    var sums: Sums = [[half; group_pixels]; 4]
    for count, run in runs {
      for group in 0..4 {
        invariant job.has_summed(sums, block, count, group)

        spec (pixel, before) = (block * block_pixels + group_pixels * group, sums[group])
        samples = line[(block * block_pixels + group_pixels * group) * scale + run.first..][..15
            * scale
          + 16]
        words = load_spaced(samples, scale)
        proof spaced_samples(job, bytes_of(words), samples, run, pixel)
        add_run<16, max_quads>(edit sums[group], words, run)
        proof run_is_added(job, sums[group], before, bytes_of(words), 16, pixel, count)
      }
    }

    levels = rounded(sums)
    proof block_is_appended(job, out, old out, levels, sums, block)
    out.extend(levels)
  }
}

inline fn load_spaced(samples: [u8], scale: SamplesPerPixel) -> [[u64; 8]; max_quads] {
  require samples.size == 15 * scale + 16
  claim is_spaced_out(bytes_of(result), samples, scale)

  var words = [[u64(0); 8]; max_quads]
  for i in 0..max_quads {
    for k in 0..8 {
      invariant every n in 0..8 * i + k { words[n / 8][n % 8] == spaced_word(samples, scale, n) }

      words[i][k] = samples.load_le64((4 * i + k / 2) * scale + 8 * (k % 2))
    }
  }

  proof spaced_words(words, samples, scale)
  words
}

// The samples come as words, with pixels `step` bytes apart. Given bytes, the compiler would load
// them in smaller pieces, and take twice as many shuffles.
inline fn add_run<step, quads>(edit sums: [i32; 16], words: [[u64; 8]; quads], run: Run) {
  proved require step <= 4 * quads, every k in 0..16 { 0 <= sums[k] < 1 << 16 }

  // A claim's arithmetic is exact, so this says that nothing wraps.
  claim every k in 0..16 {
    sums[k] == (old sums)[k] + run.sum(bytes_of(words), k * step, quads)
  }

  for quad in 0..quads {
    invariant every k in 0..16 { -131_072 * quad <= sums[k] <= 131_072 * (quad + 1) }

    var samples = [u8(0); 64], weights = [i8(0); 64]
    for k in 0..64 {
      invariant every j in 0..k {
        samples[j] == bytes_of(words)[j / 4 * step + 4 * quad + j % 4]
      }

      at = k / 4 * step + 4 * quad + k % 4
      samples[k] = u8.wrap(words[at / 64][at % 64 / 8] >> (8 * (at % 8)))
    }

    for k in 0..64 { weights[k] = run.quads[quad][k % 4] }

    spec before = sums
    for k in 0..16 {
      invariant every j in 0..16 {
        sums[j]
          == before[j]
            + if j < k { dot(bytes_of(words), j * step + 4 * quad, run.quads[quad]) } else { 0 }
      }

      sums[k] = sums[k] +% (
        i32(samples[4 * k]) * i32(weights[4 * k])
          + i32(samples[4 * k + 1]) * i32(weights[4 * k + 1])
          + i32(samples[4 * k + 2]) * i32(weights[4 * k + 2])
          + i32(samples[4 * k + 3]) * i32(weights[4 * k + 3])
      )
    }
  }
}

// A pixel's level is the second byte of its sum. Each lane collects that byte from all four groups,
// and one shuffle puts them in order.
inline fn rounded(sums: Sums) -> [u8; block_pixels] {
  proved require every group in 0..4 {
    every k in 0..16 { 0 <= sums[group][k] < 1 << 16 }
  }

  claim every k in 0..block_pixels { result[k] == sums[k / 16][k % 16] / 256 }

  var merged = [u32(0); 16], levels = [u8(0); block_pixels]
  for k in 0..16 {
    even = u32.wrap(sums[0][k]) | (u32.wrap(sums[2][k]) <<% 16)
    odd = u32.wrap(sums[1][k]) | (u32.wrap(sums[3][k]) <<% 16)
    merged[k] = ((even >> 8) & 0x00ff_00ff) | (odd & 0xff00_ff00)
  }

  for k in 0..block_pixels { levels[k] = u8.wrap(merged[k % 16] >> (8 * (k / 16))) }
  levels
}
