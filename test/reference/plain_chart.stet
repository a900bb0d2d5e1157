// Measures one filter at a time, with no tables. chart.tests holds chart.stet to this, bit for bit.

import math { tau }
import ../../filter { Filter }
import ../../filtering/axis { Scale }
import ../../filtering/trapezoid { Trapezoid }
import ../../layout { Layout, pixel_ticks }
import ../../scoring/chart { Totals }
import ../../scoring/stroke { Profiles, Sheet, Slant, profile_size, radius, test_strokes }

pub fn plain_totals(layout: Layout, scale: Scale, filters: [Filter]) -> List<Totals> {
  strokes = Chart.new(layout, scale)
  filters.map(filter => strokes.totals(filter))
}

// The eye is a Gaussian blur of this many pixels. It sees color less finely than brightness, which
// is why subpixel filtering works at all.
const brightness_blur = 0.35
const color_blur = 0.8

// What each color adds to the brightness of white, as in sRGB.
const luminance = [0.2126, 0.7152, 0.0722]

// The eye looks at evenly spaced points across a stroke, out to a pixel past its profile.
const points_per_pixel = 4
const last_point = (radius + 1) * points_per_pixel
const point_count = 2 * last_point + 1

// The light that's seen at each of those points, where a solid area is 1.
type View = [F64; point_count]

// What's seen of each light of a profile, when it alone is on.
type Glow = [[View; 2 * radius + 1]; 3]

// The test strokes for one screen and scale, with all that doesn't depend on the filter.
type Chart { groups: List<Group> }

// The strokes of one slant.
type Group { sheet: Sheet, brightness_glow: Glow, color_glow: Glow, ideals: List<View> }

fn Chart.new(layout: Layout, scale: Scale) -> Chart {
  Chart { groups: Slant.all.map(slant => Group.new(layout, scale, slant)) }
}

fn Group.new(layout: Layout, scale: Scale, slant: Slant) -> Group {
  ideals = test_strokes(slant).map(stroke => {
    twelfth = pixel_ticks / 12
    outline = Trapezoid { center: stroke.center * twelfth, width: stroke.width * twelfth, blur: 0 }
    var ideal = view_of(outline, slant, brightness_blur)
    for edit light in ideal { light *= F64(stroke.width) / 12.0 }
    ideal
  })

  Group {
    sheet: Sheet.new(slant, scale),
    brightness_glow: glow_of(layout, slant, brightness_blur),
    color_glow: glow_of(layout, slant, color_blur),
    ideals,
  }
}

// The filter has to have the chart's scale.
fn Chart.totals(self, filter: Filter) -> Totals {
  var fringe = 0.0, squared_error = 0.0, squared_ideal = 0.0
  for group in @groups {
    profiles = group.sheet.filtered(filter)
    for number, ideal_view in group.ideals {
      fringe = max(fringe, largest_gap(seen(profiles, number, group.color_glow)))

      [red, green, blue] = seen(profiles, number, group.brightness_glow)
      for i, ideal in ideal_view {
        brightness = luminance[0] * red[i] + luminance[1] * green[i] + luminance[2] * blue[i]
        squared_error += (brightness - ideal).powi(2)
        squared_ideal += ideal.powi(2)
      }
    }
  }

  Totals { fringe, squared_error, squared_ideal }
}

// The most that any two colors differ by, at any point.
fn largest_gap(colors: [View; 3]) -> F64 {
  var largest = 0.0
  for i in 0..point_count {
    (red, green, blue) = (colors[0][i], colors[1][i], colors[2][i])
    largest = max(largest, max(red, max(green, blue)) - min(red, min(green, blue)))
  }

  largest
}

simd fn seen(profiles: Profiles, number: Size, glow: Glow) -> [View; 3] {
  var colors = [[0.0; point_count]; 3]
  for color in 0..3 {
    for pixel, level in profiles[color].chunk(number, profile_size) {
      if level == 0 { continue }
      strength = F64(level) / 255.0
      for i in 0..point_count { colors[color][i] += strength * glow[color][pixel][i] }
    }
  }

  colors
}

fn glow_of(layout: Layout, slant: Slant, blur: F64) -> Glow {
  var glow = [[[0.0; point_count]; 2 * radius + 1]; 3]
  for color in 0..3 {
    (x, y) = (layout.x[color], layout.y[color])
    twice_center =
      (x.start + x.end - pixel_ticks) * slant.x + (y.start + y.end - pixel_ticks) * slant.y
    light = Trapezoid {
      center: twice_center / 2,
      width: (x.end - x.start) * slant.x.abs(),
      blur: (y.end - y.start) * slant.y.abs(),
    }

    // Every pixel's light looks the same as that of pixel 0, but moved.
    view = view_of(light, slant, blur)
    for pixel in -radius..=radius {
      shift = pixel * points_per_pixel
      for i in max(shift, 0)..point_count + min(shift, 0) {
        glow[color][pixel + radius][i] = view[i - shift]
      }
    }
  }

  glow
}

// How the eye sees one unit of light that's spread over a trapezoid. That's measured in ticks, and
// lies within a pixel and a half of 0.
fn view_of(outline: Trapezoid, slant: Slant, blur: F64) -> View {
  slice = pixel_ticks / 24
  parts = 1 << 20

  // Slicing would move a source that has a sharp edge, unless it's a whole number of slices long.
  source = if outline.width % slice == 0 and outline.blur % slice == 0 {
    outline
  } else {
    Trapezoid { ..outline, width: max(outline.width, slice), blur: max(outline.blur, slice) }
  }

  // Distances across a diagonal count for more than their length on the screen.
  sigma = blur * F64(slant.x.abs() + slant.y.abs()).sqrt()
  var view = [0.0; point_count]
  for start in -3 * pixel_ticks / 2..3 * pixel_ticks / 2 by slice {
    share = source.parts_before(start + slice, parts) - source.parts_before(start, parts)
    if share == 0 { continue }
    peak = F64(share) / F64(parts) / (sigma * tau.sqrt())
    middle = F64(start + slice / 2) / F64(pixel_ticks)
    for i in 0..point_count {
      distance = F64(i - last_point) / F64(points_per_pixel) - middle
      view[i] += peak * (-0.5 * (distance / sigma).powi(2)).exp()
    }
  }

  view
}
