// A model eye, which looks across a test stroke or at one of a screen's lights.

import math { tau }
import ../filtering/trapezoid { Trapezoid }
import ../layout { Layout, pixel_ticks }
import ./stroke { Slant, Stroke, radius, strokes_per_slant, test_strokes }

// The eye is a Gaussian blur of this many pixels. It sees color less finely than brightness, which
// is why subpixel filtering works at all.
internal table Sense | blur: F64 {
  brightness         | 0.35
  color              | 0.8
}

// The eye looks at evenly spaced points across a stroke, out to a pixel past its profile.
const points_per_pixel = 4
const last_point = (radius + 1) * points_per_pixel
internal const point_count = 2 * last_point + 1

// The light that's seen at each of those points, where a solid area is 1.
internal type View = [F64; point_count]

// This loose limit on any light that's seen is enough to show that a score is finite.
internal const max_light = 256.0

// A source of light lies within a pixel and a half of 0, and is cut into slices of this many ticks.
const slice = pixel_ticks / 24
const slice_count = 3 * pixel_ticks / slice

fn slice_start(number: Int) -> Int {
  require 0 <= number <= slice_count

  number * slice - 3 * pixel_ticks / 2
}

// Distances across a diagonal count for more than their length on the screen.
fn sigma_of(sense: Sense, slant: Slant) -> F64 {
  sense.blur * F64(slant.x.abs() + slant.y.abs()).sqrt()
}

// The eye treats stems and bars alike, and both diagonals, so its tables have just these slants.
const tabled_slants = [Slant.stem, Slant.rising]

fn table_index(slant: Slant) -> Int { Int(slant.x != 0 and slant.y != 0) }

const bells = Sense.all.map(sense => tabled_slants.map(slant => {
  bells_of(sigma_of(sense, slant)).map(bell => as_curve(bell) else panic("a bell peaks at 1"))
}))

const has_every_bell = bells.size == 2
  and bells.all(
    by_slant => by_slant.size == 2 and by_slant.all(by_slice => by_slice.size == slice_count)
  )

internal type Height = F64 where 0.0 <= it <= 1.0
internal type Curve = [Height; point_count]

fn as_curve(view: View) -> Curve? {
  var curve: Curve = [0.0; point_count]
  for i, light in view { curve[i] = try Height.of(light) }
  curve
}

// The bell curve around each slice.
fn bells_of(sigma: F64) -> List<View> {
  List.filled_by(slice_count, number => {
    middle = F64(slice_start(number) + slice / 2) / F64(pixel_ticks)
    var bell = [0.0; point_count]
    for i in 0..point_count {
      distance = F64(i - last_point) / F64(points_per_pixel) - middle
      bell[i] = (-0.5 * (distance / sigma).powi(2)).exp()
    }

    bell
  })
}

// A slice's light is all seen at its middle, which could move a small source by half a slice. Edges
// that fade over a whole slice prevent that. A source that's measured in whole slices doesn't move.
fn fit_for_slicing(source: Trapezoid) -> Trapezoid {
  if source.width % slice == 0 and source.blur % slice == 0 { return source }
  Trapezoid { ..source, width: max(source.width, slice), blur: max(source.blur, slice) }
}

// How the eye sees one unit of light that's spread over a trapezoid, which is measured in ticks.
simd fn view_of(outline: Trapezoid, slant: Slant, sense: Sense) -> View {
  claim every light in result { light.abs() <= max_light }

  source = fit_for_slicing(outline)
  parts = 1 << 20
  area = sigma_of(sense, slant) * tau.sqrt()
  prove has_every_bell and 0.5 <= area <= 3.0 by { cases sense, slant }
  var view = [0.0; point_count], before = source.parts_before(slice_start(0), parts)
  for number, bell in bells[Int(sense)][table_index(slant)] {
    invariant 0 <= before <= parts
    invariant every light in view { is_within(light, number) }

    share = source.parts_before(slice_start(number + 1), parts) - before
    if share == 0 { continue }
    before += share
    peak = F64(share) / F64(parts) / area
    prove -parts <= share <= parts
    prove peak.abs() <= 2.5
    for i in 0..point_count {
      invariant every j, light in view { is_within(light, number + Int(j < i)) }

      proof add_small(view[i], peak, bell[i], number)
      view[i] += peak * bell[i]
    }
  }

  view
}

spec fn is_within(light: F64, slices: Int) -> Bool {
  opaque

  claim if result { light.abs() <= max_light }

  0 <= slices <= slice_count and light.abs() <= 3.0 * F64(slices)
}

proof fn add_small(light: F64, peak: F64, height: F64, slices: Int) {
  require is_within(light, slices), slices < slice_count, peak.abs() <= 2.5, 0.0 <= height <= 1.0
  claim is_within(light + peak * height, slices + 1)
}

const ideals = tabled_slants.map(slant => test_strokes(slant).map(stroke => {
  as_curve(ideal_of(stroke)) else panic("no stroke is brighter than a solid area")
}))

// The brightness of each test stroke's true shape.
internal fn ideal_views(slant: Slant) -> [Curve] {
  claim result.size == strokes_per_slant

  ideals[table_index(slant)]
}

fn ideal_of(stroke: Stroke) -> View {
  twelfth = pixel_ticks / 12
  outline = Trapezoid { center: stroke.center * twelfth, width: stroke.width * twelfth, blur: 0 }
  var ideal = view_of(outline, stroke.slant, :brightness)
  for edit light in ideal { light *= F64(stroke.width) / 12.0 }
  ideal
}

// What's seen of each light of pixel 0, when it alone is on. Every other pixel's looks the same but
// moved, so there's a dark margin on each side.
internal type Glow { lights: [[F64; point_count + 2 * margin]; 3] }
  claim every light in @lights {
    every share in light { share.abs() <= max_light }
  }

const margin = radius * points_per_pixel

internal fn Glow.new(layout: Layout, slant: Slant, sense: Sense) -> Glow {
  claim never panics
  claim terminates

  var glow = Glow { lights: [[0.0; point_count + 2 * margin]; 3] }
  for color in 0..3 {
    (x, y) = (layout.x[color], layout.y[color])
    twice_center =
      (x.start + x.end - pixel_ticks) * slant.x + (y.start + y.end - pixel_ticks) * slant.y
    light = Trapezoid {
      center: twice_center / 2,
      width: (x.end - x.start) * slant.x.abs(),
      blur: (y.end - y.start) * slant.y.abs(),
    }

    glow.lights[color][margin..][..point_count].copy_from(view_of(light, slant, sense))
  }

  glow
}

// `pixel` counts from the start of a profile.
internal inline fn Glow.at(self, color: Int, pixel: Int, point: Int) -> F64 {
  proved require 0 <= color < 3, 0 <= pixel <= 2 * radius, 0 <= point < point_count
  claim never panics
  claim result.abs() <= max_light

  @lights[color][point + 2 * margin - pixel * points_per_pixel]
}
