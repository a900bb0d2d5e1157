// Scores filters by showing test strokes on a model of the screen's lights, seen by a model eye.
//
// Each filter has a vector lane, so its sums are added in the same order as if it were alone.

part proofs/chart

import ../filter { Filter }
import ../filtering/axis { Scale }
import ../layout { Layout }
import ../model/bytes { byte_at }
import ./eye { Glow, Height, ideal_views, max_light, point_count }
import ./stroke { Profiles, Sheet, Slant, profile_size, sheet_pixels, strokes_per_slant }

// Both are in thousandths.
pub data Score {
  // The strongest color at any point of any stroke, as the gap between two colors' light, where
  // 1,000 is one fully on and one off. Even plain gray has some, if the lights sit apart.
  fringe: Size,
  // How closely the strokes' brightness follows their true shapes, where 1,000 is exactly.
  sharpness: Int,
}

// What each color adds to the brightness of white, as in sRGB.
const luminance = [0.2126, 0.7152, 0.0722]

const lanes = 32

type Row = [F64; lanes]

// A filter's score depends on nothing but that filter and the screen.
pub spec fn score_alone(layout: Layout, filter: Filter) -> Score {
  opaque

  totals_alone(layout, filter).score()
}

pub fn scores(layout: Layout, scale: Scale, filters: [Filter]) -> List<Score> {
  proved require every filter in filters { filter.spec_scale() == scale }
  claim result.size == filters.size
  claim every i, filter in filters { result[i] == score_alone(layout, filter) }

  totals_of(layout, scale, filters).map(totals => totals.score())
}

// A score before it's rounded.
pub data Totals { fringe: F64, squared_error: F64, squared_ideal: F64 }

spec fn Totals.are_finite(self) -> Bool {
  0.0 <= @fringe <= 1e4 and 0.0 <= @squared_error <= 1e13 and 1.0 <= @squared_ideal <= 1e13
}

// A fringe is rounded up, so that one just over a limit doesn't pass for being at it.
fn Totals.score(self) -> Score {
  proved require @are_finite()
  claim never panics
  claim if identical(@fringe, 0.0) { result.fringe == 0 }
  claim F64(result.fringe) >= 1000.0 * @fringe

  Score {
    fringe: whole((1000.0 * @fringe).ceil()),
    sharpness: whole((1000.0 * (1.0 - (@squared_error / @squared_ideal).sqrt())).round()),
  }
}

fn whole(number: F64) -> Int { number.to_int() else panic("a score is finite") }

const squared_ideal = sum_of_squared_ideals()

fn sum_of_squared_ideals() -> F64 {
  var sum = 0.0
  for slant in Slant.all {
    for ideal in ideal_views(slant) {
      for light in ideal { sum += light.powi(2) }
    }
  }

  sum
}

// The running totals of filters that are measured side by side.
type Batch { fringe: Row = [0.0; lanes], squared_error: Row = [0.0; lanes] }

fn totals_of(layout: Layout, scale: Scale, filters: [Filter]) -> List<Totals> {
  proved require every filter in filters { filter.spec_scale() == scale }
  claim result.size == filters.size
  claim every i, filter in filters { identical(result[i], totals_alone(layout, filter)) }

  var batches = List.filled(filters.size.ceil_div(lanes), Batch {})
  for done, slant in Slant.all {
    invariant every i, filter in filters {
      identical(running_of(batches, i), after_slants(layout, filter, done))
    }

    sheet = Sheet.new(slant, scale)
    viewer = SlantViewer.new(layout, slant)
    viewer.add_strokes(filters.map(filter => sheet.filtered(filter)), edit batches)
  }

  List.filled_by(filters.size, i => {
    (batch, k) = (i / lanes, i % lanes)
    Totals {
      fringe: batches[batch].fringe[k],
      squared_error: batches[batch].squared_error[k],
      squared_ideal,
    }
  })
}

// All that's needed to look at one slant's strokes, whatever the filter.
type SlantViewer { slant: Slant, brightness_glow: Glow, color_glow: Glow }

fn SlantViewer.new(layout: Layout, slant: Slant) -> SlantViewer {
  claim never panics
  claim terminates

  SlantViewer {
    slant,
    brightness_glow: Glow.new(layout, slant, :brightness),
    color_glow: Glow.new(layout, slant, :color),
  }
}

fn SlantViewer.add_strokes(self, filtered: [Profiles], edit batches: [Batch]) {
  require batches.size == filtered.size.ceil_div(lanes)
  claim every i, profiles in filtered {
    identical(
      running_of(batches, i),
      @after_strokes(running_of(old batches, i), profiles, strokes_per_slant),
    )
  }

  brightest = brightest_of(filtered)
  var lights = Lights {}
  for stroke in 0..strokes_per_slant {
    @add_stroke(stroke, filtered, brightest, edit lights, edit batches)
  }
}

// `lights` is only scratch space.
fn SlantViewer.add_stroke(
  self,
  stroke: Size,
  filtered: [Profiles],
  brightest: Profiles,
  edit lights: Lights,
  edit batches: [Batch],
) {
  require stroke < strokes_per_slant, batches.size == filtered.size.ceil_div(lanes)
  proved require every profiles in filtered { is_no_brighter(profiles, brightest) }
  claim every i, profiles in filtered {
    identical(running_of(batches, i), @after_stroke(running_of(old batches, i), profiles, stroke))
  }

  for done in 0..batches.size {
    invariant every i in 0..min(done * lanes, filtered.size) {
      identical(
        running_of(batches, i),
        @after_stroke(running_of(old batches, i), filtered[i], stroke),
      )
    }

    in_batch = filtered.chunk_up_to(done, lanes)
    spec showing = Showing { filtered: in_batch, stroke }
    lights.show(in_batch, brightest, stroke)
    batches[done].add_error(
      lights,
      @brightness_glow,
      ideal_views(@slant)[stroke],
      proof_only(showing),
    )
    batches[done].add_fringe(lights, @color_glow, point_count, proof_only(showing))
  }
}

// The highest level that any filter gives each light.
fn brightest_of(filtered: [Profiles]) -> Profiles {
  claim every profiles in filtered { is_no_brighter(profiles, result) }

  var brightest: Profiles = [[0; sheet_pixels]; 3]
  for profiles in filtered {
    for color in 0..3 { brighten(edit brightest[color], profiles[color]) }
  }

  brightest
}

inline fn brighten(edit levels: [u8; sheet_pixels], least: [u8; sheet_pixels]) {
  claim every i, level in levels { level == max((old levels)[i], least[i]) }

  for i, edit level in levels { level = max(level, least[i]) }
}

// How strongly each filter turns on each color of each pixel, for one stroke. Only the pixels from
// a color's `first` to its `end` are filled in, since no filter turns on the others.
type Lights {
  strengths: [[Row; profile_size]; 3] = [[[0.0; lanes]; profile_size]; 3],
  first: [Edge; 3] = [0; 3],
  end: [Edge; 3] = [0; 3],
}

type Edge = Int where 0 <= it <= profile_size

type Strength = F64 where 0.0 <= it <= 1.0

const strength_of_level: List<Strength> = List.filled_by(256, level => F64(level) / 255.0)

fn Lights.show(edit self, filtered: [Profiles], brightest: Profiles, stroke: Size) {
  require filtered.size <= lanes, stroke < strokes_per_slant
  proved require every profiles in filtered { is_no_brighter(profiles, brightest) }
  claim @shows(Showing { filtered, stroke })

  for color in 0..3 {
    (@first[color], @end[color]) =
      show_color(edit @strengths[color], filtered, brightest, stroke, color)
  }
}

// Returns the range of pixels that it filled in.
inline fn show_color(
  edit rows: [Row; profile_size],
  filtered: [Profiles],
  brightest: Profiles,
  stroke: Size,
  color: Size,
) -> (Edge, Edge) {
  require filtered.size <= lanes, stroke < strokes_per_slant, color < 3
  proved require every profiles in filtered { is_no_brighter(profiles, brightest) }
  claim has_strengths(rows, result.0, result.1, Showing { filtered, stroke }, color)

  start = stroke * profile_size
  ink = brightest[color][start..][..profile_size]
  first = ink.find_where(level => level > 0) else 0
  end = (ink.find_last_where(level => level > 0) else -1) + 1

  for pixel in first..end { fill_lanes(edit rows[pixel], filtered, stroke, color, pixel) }

  (first, end)
}

inline fn fill_lanes(edit row: Row, filtered: [Profiles], stroke: Size, color: Size, pixel: Size) {
  require color < 3
  claim has_lanes(row, filtered, stroke, color, pixel)

  for k, profiles in filtered {
    invariant has_lanes(row, filtered[..k], stroke, color, pixel)

    row[k] = strength_of_level[profiles[color][stroke * profile_size + pixel]]
  }
}

inline fn Lights.seen(
  self,
  glow: Glow,
  color: Int,
  point: Int,
  showing: ProofOnly<Showing>,
) -> Row {
  proved require 0 <= color < 3, 0 <= point < point_count, @shows(showing)
  claim every k in 0..showing.filtered.size {
    identical(result[k], showing.sight(k, glow).seen(color, point))
  }

  proof skipped_pixels_are_dark(self, showing, glow, color, point)
  var sum = [0.0; lanes]
  for pixel in @first[color]..@end[color] {
    invariant every k in 0..showing.filtered.size {
      identical(sum[k], showing.sight(k, glow).light(color, point, pixel))
    }

    add_scaled(edit sum, @strengths[color][pixel], glow.at(color, pixel, point))
  }

  sum
}

inline fn add_scaled(edit sum: Row, row: Row, factor: F64) {
  claim every k in 0..lanes { identical(sum[k], (old sum)[k] + row[k] * factor) }

  for k in 0..lanes { sum[k] += row[k] * factor }
}

// This takes a slice, and `add_fringe` a count, so that the loops over the points aren't unrolled.
simd fn Batch.add_error(
  edit self,
  lights: Lights,
  glow: Glow,
  ideal: [Height],
  showing: ProofOnly<Showing>,
) {
  require ideal.size <= point_count
  proved require lights.shows(showing)
  claim showing.has_errors(@squared_error, old @squared_error, glow, ideal, ideal.size)

  var sum = @squared_error
  for point, wanted in ideal {
    var brightness = [0.0; lanes]
    for color in 0..3 {
      invariant every k in 0..showing.filtered.size {
        identical(brightness[k], showing.sight(k, glow).brightness(point, color))
      }

      add_scaled(edit brightness, lights.seen(glow, color, point, showing), luminance[color])
    }

    add_squares(edit sum, brightness, wanted)
  }

  @squared_error = sum
}

inline fn add_squares(edit sum: Row, row: Row, wanted: F64) {
  claim every k in 0..lanes {
    identical(sum[k], (old sum)[k] + (row[k] - wanted) * (row[k] - wanted))
  }

  for k in 0..lanes {
    error = row[k] - wanted
    sum[k] += error * error
  }
}

// Keeps the largest gap between any two colors' light.
simd fn Batch.add_fringe(
  edit self,
  lights: Lights,
  glow: Glow,
  points: Size,
  showing: ProofOnly<Showing>,
) {
  require points <= point_count
  proved require lights.shows(showing)
  claim showing.has_fringes(@fringe, old @fringe, glow, points)

  var worst = @fringe
  for point in 0..points {
    invariant showing.has_fringes(worst, @fringe, glow, point)

    var seen = [[0.0; lanes]; 3]
    for color in 0..3 { seen[color] = lights.seen(glow, color, point, showing) }
    for pair in 0..3 { keep_worst(edit worst, seen[pair], seen[(pair + 1) % 3]) }
  }

  @fringe = worst
}

inline fn keep_worst(edit worst: Row, a: Row, b: Row) {
  claim every k in 0..lanes {
    identical(worst[k], larger((a[k] - b[k]).abs(), (old worst)[k]))
  }

  for k in 0..lanes { worst[k] = larger((a[k] - b[k]).abs(), worst[k]) }
}

// Unlike `max`, this is one instruction, because it needn't handle NaN.
inline fn larger(a: F64, b: F64) -> F64 {
  if a > b { a } else { b }
}
