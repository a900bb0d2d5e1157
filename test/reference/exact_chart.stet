// Works out a filter's scores in real numbers, with no rounded weights or bytes. It shares no code
// with the package, and chart.tests holds the package's scores to it.
//
// Seen across a stroke, every window, light and stroke is a box that's blurred by other boxes.

import math { tau }
import ../../filtering/axis { Recipe, Scale }
import ../../layout { Light }

// Both are in thousandths.
pub data ExactScore { fringe: F64, sharpness: F64 }

const directions =
  [(1.0, 0.0), (0.0, 1.0), (1.0, 1.0), (1.0, -1.0)].map(((x, y)) => Direction { x, y })

const strokes = [0.5, 1.0, 1.5].flat_map(width => {
  List.filled_by(6, i => Boxes { center: F64(2 * i - 5) / 12.0, widths: [width] })
})

const brightness_blur = 0.35
const color_blur = 0.8

// The brightness of each stroke's true shape, at each quarter of a pixel from -5 to 5. The first
// list is for stems and bars, and the second for diagonals.
const ideals = [directions[0], directions[2]].map(direction => strokes.map(stroke => {
  sigma = brightness_blur * direction.length()
  List.filled_by(41, i => stroke.widths[0] * stroke.blurred(sigma, F64(i - 20) / 4.0))
}))

// The lights are red, green and blue. The filter is made for one screen, and shown on another.
// Without a scale, the strokes are drawn infinitely finely.
pub fn exact_score(
  recipe: Recipe,
  built_for: [Light],
  shown_on: [Light],
  scale: Scale? = none,
) -> ExactScore {
  var fringe = 0.0, squared_error = 0.0, squared_ideal = 0.0
  for d, direction in directions {
    lights = shown_on.map(light => outline(light, direction))
    bright_glows = glows(lights, brightness_blur * direction.length())
    color_glows = glows(lights, color_blur * direction.length())
    filter = windows(recipe, built_for).map(window => window.parts(direction, scale))
    for s, stroke in strokes {
      levels = filtered(stroke, filter)
      for i, ideal in ideals[d / 2][s] {
        bright = seen(levels, bright_glows, i - 20)
        brightness = 0.2126 * bright[0] + 0.7152 * bright[1] + 0.0722 * bright[2]
        squared_error += (brightness - ideal).powi(2)
        squared_ideal += ideal.powi(2)

        fringe = max(fringe, spread_of(seen(levels, color_glows, i - 20)))
      }
    }
  }

  ExactScore {
    fringe: 1000.0 * fringe,
    sharpness: 1000.0 * (1.0 - (squared_error / squared_ideal).sqrt()),
  }
}

// The fringe of upright stems that stand side by side, in thousandths. Each is given by its left
// and right edges, within three pixels of the middle of pixel 0.
pub fn exact_fringe_of_stems(
  stems: [(F64, F64)],
  recipe: Recipe,
  lights: [Light],
  scale: Scale,
) -> F64 {
  filter = windows(recipe, lights).map(window => window.parts(directions[0], scale))
  alone = stems.map(((left, right)) => {
    filtered(Boxes { center: (left + right) / 2.0, widths: [right - left] }, filter)
  })

  levels = List.filled_by(3, color => List.filled_by(9, i => alone.sum(stem => stem[color][i])))
  exact_fringe_of_columns(levels, lights)
}

// The fringe of nine columns of pixels, in thousandths. Each color's light in each is from 0 to 1.
pub fn exact_fringe_of_columns(levels: [List<F64>], lights: [Light]) -> F64 {
  glow = glows(lights.map(light => outline(light, directions[0])), color_blur)
  var fringe = 0.0
  for quarter in -20..=20 { fringe = max(fringe, spread_of(seen(levels, glow, quarter))) }
  1000.0 * fringe
}

// The way across a stroke. Distances are in pixels, from the middle of pixel 0.
type Direction { x: F64, y: F64 }

fn Direction.length(self) -> F64 { (@x * @x + @y * @y).sqrt() }

// Boxes of these widths, each blurred by the others. The area is 1.
type Boxes { center: F64, widths: List<F64> }

fn Boxes.area_between(self, from: F64, to: F64) -> F64 {
  reach = @widths.sum() / 2.0
  integral(@widths, 0, min(to - @center, reach)) - integral(@widths, 0, min(from - @center, reach))
}

// The area before a position, integrated `order` more times. Blurring by a box takes the difference
// between the next integral at its two ends.
fn integral(widths: [F64], order: Int, at: F64) -> F64 {
  decreases widths.size

  width = widths.first() else {
    var ramp = if at > 0.0 { 1.0 } else { 0.0 }
    for n in 1..=order { ramp *= at / F64(n) }
    return ramp
  }

  rest = widths[1..]

  // allow(deep-input): nothing here is made of more than four boxes.
  if width < 1e-9 { return integral(rest, order, at) }
  after = integral(rest, order + 1, at + width / 2.0)
  (after - integral(rest, order + 1, at - width / 2.0)) / width
}

// What's seen at a position through a Gaussian blur.
fn Boxes.blurred(self, sigma: F64, at: F64) -> F64 {
  steps = 60
  step = @widths.sum() / F64(steps)
  var sum = 0.0
  for i in -steps / 2..steps / 2 {
    from = @center + F64(i) * step
    bell = (-0.5 * ((from + step / 2.0 - at) / sigma).powi(2)).exp() / (sigma * tau.sqrt())
    sum += @area_between(from, from + step) * bell
  }

  sum
}

fn middle_of(light: Light) -> (F64, F64) {
  ((light.left + light.right - 1.0) / 2.0, (light.top + light.bottom - 1.0) / 2.0)
}

fn outline(light: Light, direction: Direction) -> Boxes {
  (x, y) = middle_of(light)
  (width, height) = (light.right - light.left, light.bottom - light.top)
  Boxes {
    center: x * direction.x + y * direction.y,
    widths: [width * direction.x.abs(), height * direction.y.abs()],
  }
}

// The largest gap between any two of the three colors' values.
fn spread_of(values: [F64]) -> F64 {
  [a, b, c] = values else panic("there are three colors")
  max(a, max(b, c)) - min(a, min(b, c))
}

type Window { x: Boxes, y: Boxes }

// Each color's window, as the comments on `Recipe` describe it.
fn windows(recipe: Recipe, lights: [Light]) -> List<Window> {
  (aim, size, blur) = (F64(recipe.aim) / 4.0, F64(recipe.size) / 4.0, F64(recipe.blur) / 4.0)
  spread_x = spread_of(lights.map(light => middle_of(light).0))
  spread_y = spread_of(lights.map(light => middle_of(light).1))
  lights.map(light => Window {
    x: Boxes {
      center: aim * middle_of(light).0,
      widths: [(1.0 - size) * (light.right - light.left) + size, blur * spread_x],
    },
    y: Boxes {
      center: aim * middle_of(light).1,
      widths: [(1.0 - size) * (light.bottom - light.top) + size, blur * spread_y],
    },
  })
}

fn Window.across(self, direction: Direction) -> Boxes {
  Boxes {
    center: @x.center * direction.x + @y.center * direction.y,
    widths: @x.widths.map(width => width * direction.x.abs())
      + @y.widths.map(width => width * direction.y.abs()),
  }
}

// A part of a window, seen across a stroke.
type Part { weight: F64, boxes: Boxes }

// A sample doesn't say where in it the ink is, so a window's weight is spread evenly over each one.
fn Window.parts(self, direction: Direction, scale: Scale?) -> List<Part> {
  Scale { x: across, y: down } = scale else return [Part { weight: 1.0, boxes: @across(direction) }]
  rows = @y.in_samples(down)
  @x.in_samples(across).flat_map(column => rows.map(row => Part {
    weight: column.weight * row.weight,
    boxes: Window { x: copy column.boxes, y: copy row.boxes }.across(direction),
  }))
}

fn Boxes.in_samples(self, scale: Int) -> List<Part> {
  size = 1.0 / F64(scale)
  List
    .filled_by(3 * scale, i => {
      start = F64(i) * size - 1.5
      Part {
        weight: @area_between(start, start + size),
        boxes: Boxes { center: start + size / 2.0, widths: [size] },
      }
    })
    .filter(part => part.weight > 1e-9)
}

// How much of each color's window the stroke covers, for pixels -4 to 4.
fn filtered(stroke: Boxes, filter: [List<Part>]) -> List<List<F64>> {
  filter.map(parts => List.filled_by(9, i => {
    center = stroke.center - F64(i - 4)
    (from, to) = (center - stroke.widths[0] / 2.0, center + stroke.widths[0] / 2.0)
    parts.sum(part => part.weight * part.boxes.area_between(from, to))
  }))
}

// What's seen of each light, at each quarter of a pixel from -9 to 9.
fn glows(lights: [Boxes], sigma: F64) -> List<List<F64>> {
  lights.map(light => List.filled_by(73, i => light.blurred(sigma, F64(i - 36) / 4.0)))
}

fn seen(levels: [List<F64>], glow: [List<F64>], quarter: Int) -> [F64; 3] {
  var colors = [0.0; 3]
  for color in 0..3 {
    for i, level in levels[color] {
      colors[color] += level * glow[color][36 + quarter - 4 * (i - 4)]
    }
  }

  colors
}
