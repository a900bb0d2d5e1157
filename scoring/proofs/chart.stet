// Why a filter's totals don't depend on which others are measured with it.
//
// The spec functions add up one filter's floats in the same order as the code, so the two agree to
// the last bit. They go over every pixel, where the code skips those that no filter turns on.

part of chart

spec fn strength_at(profiles: Profiles, stroke: Int, color: Int, pixel: Int) -> F64 {
  opaque

  require 0 <= color < 3
  claim 0.0 <= result <= 1.0
  claim if byte_at(profiles[color], stroke * profile_size + pixel) == 0 { result == 0.0 }

  strength_of_level[byte_at(profiles[color], stroke * profile_size + pixel)]
}

// One stroke, as one filter shows it.
spec data Sight { profiles: Profiles, stroke: Int, glow: Glow }

// What's seen of the first pixels' lights at one point.
spec fn Sight.light(self, color: Int, point: Int, pixels: Int) -> F64 {
  require 0 <= color < 3, 0 <= point < point_count, 0 <= pixels <= profile_size
  claim not identical(result, -0.0)
  claim result.abs() <= 300.0 * F64(pixels)

  if pixels == 0 { return 0.0 }
  strength = strength_at(@profiles, @stroke, color, pixels - 1)
  @light(color, point, pixels - 1) + strength * @glow.at(color, pixels - 1, point)
}

spec fn Sight.seen(self, color: Int, point: Int) -> F64 {
  opaque

  require 0 <= color < 3, 0 <= point < point_count
  claim result.abs() <= 2700.0

  @light(color, point, profile_size)
}

proof fn dark_pixels_add_nothing(sight: Sight, color: Int, point: Int, first: Int, end: Int) {
  require 0 <= color < 3, 0 <= point < point_count, 0 <= first <= end <= profile_size
  require every pixel in first..end {
    strength_at(sight.profiles, sight.stroke, color, pixel) == 0.0
  }

  decreases end
  claim identical(sight.light(color, point, end), sight.light(color, point, first))

  if first < end {
    dark_pixels_add_nothing(sight, color, point, first, end - 1)
    strength = strength_at(sight.profiles, sight.stroke, color, end - 1)
    zero_adds_nothing(
      sight.light(color, point, end - 1),
      strength,
      sight.glow.at(color, end - 1, point),
    )
  }
}

proof fn zero_adds_nothing(sum: F64, strength: F64, share: F64) {
  require not identical(sum, -0.0), strength == 0.0, share.abs() <= max_light
  claim identical(sum + strength * share, sum)
}

spec fn Sight.brightness(self, point: Int, colors: Int) -> F64 {
  require 0 <= point < point_count, 0 <= colors <= 3
  claim result.abs() <= 3000.0 * F64(colors)

  if colors == 0 { return 0.0 }
  @brightness(point, colors - 1) + luminance[colors - 1] * @seen(colors - 1, point)
}

spec fn Sight.error_after(self, start: F64, ideal: [F64], points: Int) -> F64 {
  require 0 <= points <= ideal.size, points <= point_count

  if points == 0 { return start }
  error = @brightness(points - 1, 3) - ideal[points - 1]
  @error_after(start, ideal, points - 1) + error * error
}

spec fn Sight.fringe_at(self, start: F64, point: Int, pairs: Int) -> F64 {
  require 0 <= point < point_count, 0 <= pairs <= 3

  if pairs == 0 { return start }
  gap = (@seen(pairs - 1, point) - @seen(pairs % 3, point)).abs()
  larger(gap, @fringe_at(start, point, pairs - 1))
}

spec fn Sight.fringe_after(self, start: F64, points: Int) -> F64 {
  require 0 <= points <= point_count

  if points == 0 { return start }
  @fringe_at(@fringe_after(start, points - 1), points - 1, 3)
}

// The stroke that some lights show, with a filter in each lane.
spec data Showing { filtered: List<Profiles> = [], stroke: Int = 0 }

spec fn Showing.sight(self, lane: Int, glow: Glow) -> Sight {
  require 0 <= lane < @filtered.size

  Sight { profiles: @filtered[lane], stroke: @stroke, glow }
}

spec fn Lights.shows_color(self, showing: Showing, color: Int) -> Bool {
  require 0 <= color < 3

  has_strengths(@strengths[color], @first[color], @end[color], showing, color)
}

spec fn has_strengths(
  rows: [Row; profile_size],
  first: Int,
  end: Int,
  showing: Showing,
  color: Int,
) -> Bool {
  opaque

  0 <= color < 3
    and first <= end
    and showing.filtered.size <= lanes
    and every k, profiles in showing.filtered {
      every pixel in 0..profile_size {
        strength = strength_at(profiles, showing.stroke, color, pixel)
        if first <= pixel < end { identical(rows[pixel][k], strength) } else { strength == 0.0 }
      }
    }
}

spec fn Lights.shows(self, showing: Showing) -> Bool {
  showing.filtered.size <= lanes and every color in 0..3 { @shows_color(showing, color) }
}

spec fn has_lanes(row: Row, filtered: [Profiles], stroke: Int, color: Int, pixel: Int) -> Bool {
  0 <= color < 3 and filtered.size <= lanes and every k, profiles in filtered {
    identical(row[k], strength_at(profiles, stroke, color, pixel))
  }
}

proof fn skipped_pixels_are_dark(
  lights: Lights,
  showing: Showing,
  glow: Glow,
  color: Int,
  point: Int,
) {
  require 0 <= color < 3, 0 <= point < point_count, lights.shows(showing)
  claim lights.first[color] <= lights.end[color]
  claim every k in 0..showing.filtered.size {
    sight = showing.sight(k, glow)
    identical(sight.light(color, point, lights.first[color]), 0.0)
      and identical(sight.light(color, point, lights.end[color]), sight.seen(color, point))
  } by {
    dark_pixels_add_nothing(showing.sight(k, glow), color, point, 0, lights.first[color])
    dark_pixels_add_nothing(showing.sight(k, glow), color, point, lights.end[color], profile_size)
  }
}

spec fn Showing.has_errors(
  self,
  sums: Row,
  start: Row,
  glow: Glow,
  ideal: [F64],
  points: Int,
) -> Bool {
  @filtered.size <= lanes
    and 0 <= points <= min(ideal.size, point_count)
    and every k in 0..@filtered.size {
      identical(sums[k], @sight(k, glow).error_after(start[k], ideal, points))
    }
}

spec fn Showing.has_fringes(self, worst: Row, start: Row, glow: Glow, points: Int) -> Bool {
  @filtered.size <= lanes and 0 <= points <= point_count and every k in 0..@filtered.size {
    identical(worst[k], @sight(k, glow).fringe_after(start[k], points))
  }
}

spec fn is_no_brighter(profiles: Profiles, brightest: Profiles) -> Bool {
  every color in 0..3 {
    every i in 0..sheet_pixels { profiles[color][i] <= brightest[color][i] }
  }
}

spec data Running { fringe: F64 = 0.0, squared_error: F64 = 0.0 }

spec fn Batch.lane(self, k: Int) -> Running {
  require 0 <= k < lanes

  Running { fringe: @fringe[k], squared_error: @squared_error[k] }
}

spec fn running_of(batches: [Batch], filter: Int) -> Running {
  if 0 <= filter < batches.size * lanes {
    batches[filter / lanes].lane(filter % lanes)
  } else {
    Running {}
  }
}

spec fn SlantViewer.after_stroke(self, start: Running, profiles: Profiles, stroke: Int) -> Running {
  opaque

  require 0 <= stroke < strokes_per_slant

  (in_color, in_brightness) = (
    Sight { profiles, stroke, glow: @color_glow },
    Sight { profiles, stroke, glow: @brightness_glow },
  )
  Running {
    fringe: in_color.fringe_after(start.fringe, point_count),
    squared_error: in_brightness.error_after(
      start.squared_error,
      ideal_views(@slant)[stroke],
      point_count,
    ),
  }
}

spec fn SlantViewer.after_strokes(
  self,
  start: Running,
  profiles: Profiles,
  strokes: Int,
) -> Running {
  require 0 <= strokes <= strokes_per_slant

  if strokes == 0 { return start }
  @after_stroke(@after_strokes(start, profiles, strokes - 1), profiles, strokes - 1)
}

spec fn after_slants(layout: Layout, filter: Filter, slants: Int) -> Running {
  require 0 <= slants <= Slant.all.size

  if slants == 0 { return Running {} }
  slant = Slant.all[slants - 1]
  before = after_slants(layout, filter, slants - 1)
  SlantViewer.new(layout, slant)
    .after_strokes(before, profiles_of(slant, filter), strokes_per_slant)
}

// A spec that built a Sheet itself would have to prove that there's memory for one.
fn profiles_of(slant: Slant, filter: Filter) -> Profiles {
  Sheet.new(slant, filter.scale()).filtered(filter)
}

spec fn totals_alone(layout: Layout, filter: Filter) -> Totals {
  opaque

  claim result.are_finite() by { slants_stay_finite(layout, filter, Slant.all.size) }

  running = after_slants(layout, filter, Slant.all.size)
  Totals { fringe: running.fringe, squared_error: running.squared_error, squared_ideal }
}

// Why the totals are finite. The limits are loose, since any will do.

spec fn is_sum_of_errors(sum: F64, terms: Int) -> Bool {
  opaque

  claim if result { 0.0 <= sum <= 1e13 }

  0 <= terms <= 4000 and 0.0 <= sum <= 1e9 * F64(terms)
}

spec fn Running.is_finite(self, strokes: Int) -> Bool {
  0.0 <= @fringe <= 1e4 and is_sum_of_errors(@squared_error, strokes * point_count)
}

proof fn error_stays_finite(sum: F64, terms: Int, brightness: F64, ideal: F64) {
  require is_sum_of_errors(sum, terms),
    terms < 4000,
    brightness.abs() <= 9000.0,
    ideal.abs() <= max_light
  claim is_sum_of_errors(sum + (brightness - ideal) * (brightness - ideal), terms + 1)
}

proof fn errors_stay_finite(sight: Sight, start: F64, terms: Int, ideal: [F64], points: Int) {
  require 0 <= points <= min(ideal.size, point_count),
    every light in ideal { light.abs() <= max_light }
  require is_sum_of_errors(start, terms), terms + points <= 4000
  decreases points
  claim is_sum_of_errors(sight.error_after(start, ideal, points), terms + points)

  if points > 0 {
    point = points - 1
    errors_stay_finite(sight, start, terms, ideal, point)
    error_stays_finite(
      sight.error_after(start, ideal, point),
      terms + point,
      sight.brightness(point, 3),
      ideal[point],
    )
  }
}

proof fn pairs_stay_finite(sight: Sight, start: F64, point: Int, pairs: Int) {
  require 0 <= point < point_count, 0 <= pairs <= 3, 0.0 <= start <= 1e4
  decreases pairs
  claim 0.0 <= sight.fringe_at(start, point, pairs) <= 1e4

  if pairs > 0 {
    pair = pairs - 1
    pairs_stay_finite(sight, start, point, pair)
  }
}

proof fn fringe_stays_finite(sight: Sight, start: F64, points: Int) {
  require 0 <= points <= point_count, 0.0 <= start <= 1e4
  decreases points
  claim 0.0 <= sight.fringe_after(start, points) <= 1e4

  if points > 0 {
    point = points - 1
    fringe_stays_finite(sight, start, point)
    pairs_stay_finite(sight, sight.fringe_after(start, point), point, 3)
  }
}

proof fn strokes_stay_finite(
  viewer: SlantViewer,
  start: Running,
  earlier: Int,
  profiles: Profiles,
  strokes: Int,
) {
  require 0 <= strokes <= strokes_per_slant,
    earlier <= 3 * strokes_per_slant,
    start.is_finite(earlier)
  decreases strokes
  claim viewer.after_strokes(start, profiles, strokes).is_finite(earlier + strokes)

  if strokes > 0 {
    stroke = strokes - 1
    strokes_stay_finite(viewer, start, earlier, profiles, stroke)
    before = viewer.after_strokes(start, profiles, stroke)
    fringe_stays_finite(
      Sight { profiles, stroke, glow: viewer.color_glow },
      before.fringe,
      point_count,
    )

    sight = Sight { profiles, stroke, glow: viewer.brightness_glow }
    (terms, ideal) = ((earlier + stroke) * point_count, ideal_views(viewer.slant)[stroke])
    errors_stay_finite(sight, before.squared_error, terms, ideal, point_count)
  }
}

proof fn slants_stay_finite(layout: Layout, filter: Filter, slants: Int) {
  require 0 <= slants <= Slant.all.size
  decreases slants
  claim after_slants(layout, filter, slants).is_finite(slants * strokes_per_slant)

  if slants > 0 {
    slants_stay_finite(layout, filter, slants - 1)
    slant = Slant.all[slants - 1]
    (before, earlier) = (after_slants(layout, filter, slants - 1), (slants - 1) * strokes_per_slant)
    strokes_stay_finite(
      SlantViewer.new(layout, slant),
      before,
      earlier,
      profiles_of(slant, filter),
      strokes_per_slant,
    )
  }
}
