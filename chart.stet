// Scores filters by showing test strokes on a model of the screen's lights, seen by a model eye.
//
// Each filter has a vector lane, so its sums are added in the same order as if it were alone.

import ./eye { Glow, ideal_views, point_count }
import ./filter { Filter, Scale }
import ./layout { Layout }
import ./stroke { Profiles, Sheet, Slant, profile_size, sheet_pixels, strokes_per_slant }

// Both are in thousandths.
pub data Score {
  // The strongest color at any point of any stroke, as the gap between two colors' light, where
  // 1,000 is one fully on and one off. The trace that plain gray has there isn't counted.
  fringe: Size,
  // How closely the strokes' brightness follows their true shapes, where 1,000 is exactly.
  sharpness: Int,
}

// What each color adds to the brightness of white, as in sRGB.
const luminance = [0.2126, 0.7152, 0.0722]

const lanes = 32

type Row = [F64; lanes]

// The filters have to have this scale.
internal fn scores(layout: Layout, scale: Scale, filters: [Filter]) -> List<Score> {
  totals_of(layout, scale, filters).map(totals => totals.score())
}

// A score before it's rounded.
internal data Totals { fringe: F64, squared_error: F64, squared_ideal: F64 }

// A fringe is rounded up, so that one just over a limit doesn't pass for being at it.
fn Totals.score(self) -> Score {
  Score {
    fringe: whole((1000.0 * @fringe).ceil()),
    sharpness: whole((1000.0 * (1.0 - (@squared_error / @squared_ideal).sqrt())).round()),
  }
}

fn whole(number: F64) -> Int { number.to_int() else panic("a score is finite") }

const squared_ideal = sum_of_squared_ideals()

fn sum_of_squared_ideals() -> F64 {
  var sum = 0.0
  for slant in Slant.all {
    for ideal in ideal_views(slant) {
      for light in ideal { sum += light.powi(2) }
    }
  }

  sum
}

// The running totals of filters that are measured side by side.
type Batch { fringe: Row = [0.0; lanes], squared_error: Row = [0.0; lanes] }

fn totals_of(layout: Layout, scale: Scale, filters: [Filter]) -> List<Totals> {
  gray = Filter.gray(scale)
  var batches = List.filled(filters.size.ceil_div(lanes), Batch {}), lights = Lights {}
  for slant in Slant.all {
    brightness_glow = Glow.new(layout, slant, :brightness)
    color_glow = Glow.new(layout, slant, :color)
    sheet = Sheet.new(slant, scale)
    in_gray = sheet.filtered(gray)
    profiles = filters.map(filter => sheet.filtered(filter))
    brightest = brightest_of(profiles)
    for stroke, ideal in ideal_views(slant) {
      trace = trace_of(in_gray, stroke, color_glow)
      for i, edit batch in batches {
        lights.show(profiles.chunk_up_to(i, lanes), brightest, stroke)
        batch.add_error(lights, brightness_glow, ideal)
        batch.add_fringe(lights, color_glow, trace)
      }
    }
  }

  List.filled_by(filters.size, i => {
    (batch, k) = (i / lanes, i % lanes)
    Totals {
      fringe: batches[batch].fringe[k],
      squared_error: batches[batch].squared_error[k],
      squared_ideal,
    }
  })
}

// The highest level that any filter gives each light.
fn brightest_of(filtered: [Profiles]) -> Profiles {
  var brightest: Profiles = [[0; sheet_pixels]; 3]
  for profiles in filtered {
    for color, edit levels in brightest {
      for i, edit level in levels { level = max(level, profiles[color][i]) }
    }
  }

  brightest
}

// How strongly each filter turns on each color of each pixel, for one stroke. Only the pixels from
// a color's `first` to its `end` are filled in, since no filter turns on the others.
type Lights {
  strengths: [[Row; profile_size]; 3] = [[[0.0; lanes]; profile_size]; 3],
  first: [Edge; 3] = [0; 3],
  end: [Edge; 3] = [0; 3],
}

type Edge = Int where 0 <= it <= profile_size

const strength_of_level = List.filled_by(256, level => F64(level) / 255.0)

fn Lights.show(edit self, filtered: [Profiles], brightest: Profiles, stroke: Size) {
  require filtered.size <= lanes, stroke < strokes_per_slant

  start = stroke * profile_size
  for color in 0..3 {
    ink = brightest[color][start..][..profile_size]
    @first[color] = ink.find_where(level => level > 0) else 0
    @end[color] = (ink.find_last_where(level => level > 0) else -1) + 1
    for pixel in @first[color]..@end[color] {
      for k, profiles in filtered {
        @strengths[color][pixel][k] = strength_of_level[profiles[color][start + pixel]]
      }
    }
  }
}

inline fn Lights.seen(self, glow: Glow, color: Int, point: Int) -> Row {
  var sum = [0.0; lanes]
  for pixel in @first[color]..@end[color] {
    share = glow.at(color, pixel, point)
    for k in 0..lanes { sum[k] += @strengths[color][pixel][k] * share }
  }

  sum
}

// This and `add_fringe` take slices, so that their loops over the points aren't unrolled.
simd fn Batch.add_error(edit self, lights: Lights, glow: Glow, ideal: [F64]) {
  require ideal.size <= point_count

  var sum = @squared_error
  for point, wanted in ideal {
    var brightness = [0.0; lanes]
    for color in 0..3 {
      seen = lights.seen(glow, color, point)
      for k in 0..lanes { brightness[k] += luminance[color] * seen[k] }
    }

    for k in 0..lanes {
      error = brightness[k] - wanted
      sum[k] += error * error
    }
  }

  @squared_error = sum
}

// A tint is the difference between a pair of colors, and a fringe is how far it strays from the
// trace.
simd fn Batch.add_fringe(edit self, lights: Lights, glow: Glow, trace: [Tints]) {
  require trace.size <= point_count

  var worst = @fringe
  for point, gray in trace {
    var seen = [[0.0; lanes]; 3]
    for color in 0..3 { seen[color] = lights.seen(glow, color, point) }
    for pair in 0..3 {
      (low, high) = (gray.low[pair], gray.high[pair])
      for k in 0..lanes {
        tint = seen[pair][k] - seen[(pair + 1) % 3][k]
        worst[k] = larger(larger(tint - high, low - tint), worst[k])
      }
    }
  }

  @fringe = worst
}

// Unlike `max`, this is one instruction, because it needn't handle NaN.
inline fn larger(a: F64, b: F64) -> F64 {
  if a > b { a } else { b }
}

// The range between no tint and gray's tint, for each pair of colors. A filter that cancels some of
// the screen's own trace of color isn't blamed for what's left of it.
type Tints { low: [F64; 3] = [0.0; 3], high: [F64; 3] = [0.0; 3] }

simd fn trace_of(in_gray: Profiles, stroke: Size, glow: Glow) -> [Tints; point_count] {
  var seen = [[0.0; point_count]; 3], trace = [Tints {}; point_count]
  for color in 0..3 {
    for pixel, level in in_gray[color].chunk(stroke, profile_size) {
      if level == 0 { continue }
      strength = strength_of_level[level]
      for i in 0..point_count { seen[color][i] += strength * glow.at(color, pixel, i) }
    }
  }

  for i, edit tints in trace {
    for pair in 0..3 {
      tint = seen[pair][i] - seen[(pair + 1) % 3][i]
      tints.low[pair] = -larger(-tint, 0.0)
      tints.high[pair] = larger(tint, 0.0)
    }
  }

  trace
}
