// The pass across, which averages a line of samples into one color's pixels.
//
// Each pixel has a 32-bit lane. Its samples are shuffled into that lane four at a time, where one
// dot product weighs them and adds them up.

import ./kernel { Kernel, SamplesPerPixel, full_weight }

// The pass writes whole blocks of this many pixels.
internal const block_pixels = 64

const max_quads = 4
const max_weight = 127

// A kernel, cut into runs of weights that add up to it.
internal type Across { scale: SamplesPerPixel, runs: List<Run> }

Across is Equal

// `first` counts samples from the start of the pixel before.
data Run { first: u8, quads: [[i8; 4]; max_quads] }

// A dot product takes signed bytes, so a larger weight is shared among several runs.
internal fn Across.new(kernel: Kernel, scale: SamplesPerPixel) -> Across {
  run_size = if has_own_shuffle(scale) { scale.round_up(4) } else { 4 * max_quads }
  var remaining = copy kernel.weights, runs = List<Run>()
  for start in 0..remaining.size {
    for _ in 0..Int(remaining[start]).ceil_div(max_weight) {
      var run = Run { first: u8(scale + kernel.first + start), quads: [[0; 4]; max_quads] }
      for i in 0..min(run_size, remaining.size - start) {
        share = min(remaining[start + i], max_weight)
        run.quads[i / 4][i % 4] = i8(share)
        remaining[start + i] -= share
      }

      runs.push(run)
    }
  }

  Across { scale, runs }
}

fn has_own_shuffle(scale: SamplesPerPixel) -> Bool { scale <= 8 or scale == 12 }

// The samples that the pass may read for so many pixels. They start with the pixel before the
// first.
internal fn line_size(pixels: Size, scale: SamplesPerPixel) -> Size {
  (pixels.round_up(block_pixels) + 3) * scale + 64
}

// Appends the line's pixels to `out`.
internal inline fn Across.apply(self, line: [u8], pixels: Size, edit out: List<u8>) {
  end = out.size + pixels
  match @scale {
    1 => apply_packed<1, 1>(@runs, line, pixels, edit out)
    2 => apply_packed<2, 1>(@runs, line, pixels, edit out)
    3 => apply_packed<3, 1>(@runs, line, pixels, edit out)
    4 => apply_packed<4, 1>(@runs, line, pixels, edit out)
    5 => apply_packed<5, 2>(@runs, line, pixels, edit out)
    6 => apply_packed<6, 2>(@runs, line, pixels, edit out)
    7 => apply_packed<7, 2>(@runs, line, pixels, edit out)
    8 => apply_packed<8, 2>(@runs, line, pixels, edit out)
    12 => apply_packed<12, 3>(@runs, line, pixels, edit out)
    else => apply_spaced(@runs, @scale, line, pixels, edit out)
  }

  out.truncate(end)
}

// A block's weighted sums, in groups of 16 pixels. They start at a half, for rounding.
type Sums = [[i32; 16]; 4]

const half = i32(full_weight / 2)

// With a constant scale, a group's samples are loaded as whole vectors.
simd fn apply_packed<scale, quads>(runs: [Run], line: [u8], pixels: Size, edit out: List<u8>) {
  for block in 0..pixels.ceil_div(block_pixels) {
    var sums: Sums = [[half; 16]; 4]
    for run in runs {
      samples = line[block * block_pixels * scale + run.first..][..48 * scale + 64 * quads]
      for group in 0..4 {
        var words = [[u64(0); 8]; quads]
        for i in 0..quads {
          for k in 0..8 {
            words[i][k] = samples.load_le64(16 * group * scale + 64 * i + 8 * k)
          }
        }

        add_run<scale, quads>(edit sums[group], words, run)
      }
    }

    out.extend(rounded(sums))
  }
}

// With any other, 16 samples are loaded for each pixel.
simd fn apply_spaced(
  runs: [Run],
  scale: SamplesPerPixel,
  line: [u8],
  pixels: Size,
  edit out: List<u8>,
) {
  for block in 0..pixels.ceil_div(block_pixels) {
    var sums: Sums = [[half; 16]; 4]
    for run in runs {
      for group in 0..4 {
        samples = line[(block * block_pixels + 16 * group) * scale + run.first..][..15 * scale + 16]
        var words = [[u64(0); 8]; max_quads]
        for i in 0..max_quads {
          for k in 0..8 {
            words[i][k] = samples.load_le64((4 * i + k / 2) * scale + 8 * (k % 2))
          }
        }

        add_run<16, max_quads>(edit sums[group], words, run)
      }
    }

    out.extend(rounded(sums))
  }
}

// The samples come as words, with pixels `step` bytes apart. Given bytes, the compiler would load
// them in smaller pieces, and take twice as many shuffles.
inline fn add_run<step, quads>(edit sums: [i32; 16], words: [[u64; 8]; quads], run: Run) {
  for quad in 0..quads {
    var samples = [u8(0); 64], weights = [i8(0); 64]
    for k in 0..64 {
      at = k / 4 * step + 4 * quad + k % 4
      samples[k] = u8.wrap(words[at / 64][at % 64 / 8] >> (8 * (at % 8)))
    }

    for k in 0..64 { weights[k] = run.quads[quad][k % 4] }

    // Nothing wraps here. The weights add up to 256, so a sum is at most 255 * 256 + 128.
    for k in 0..16 {
      sums[k] = sums[k] +% (
        i32(samples[4 * k]) * i32(weights[4 * k])
          + i32(samples[4 * k + 1]) * i32(weights[4 * k + 1])
          + i32(samples[4 * k + 2]) * i32(weights[4 * k + 2])
          + i32(samples[4 * k + 3]) * i32(weights[4 * k + 3])
      )
    }
  }
}

// A pixel's level is the second byte of its sum. Each lane collects that byte from all four groups,
// and one shuffle puts them in order.
inline fn rounded(sums: Sums) -> [u8; block_pixels] {
  var merged = [u32(0); 16], levels = [u8(0); block_pixels]
  for k in 0..16 {
    even = u32.wrap(sums[0][k]) | (u32.wrap(sums[2][k]) <<% 16)
    odd = u32.wrap(sums[1][k]) | (u32.wrap(sums[3][k]) <<% 16)
    merged[k] = ((even >> 8) & 0x00ff_00ff) | (odd & 0xff00_ff00)
  }

  for k in 0..block_pixels { levels[k] = u8.wrap(merged[k % 16] >> (8 * (k / 16))) }
  levels
}
