// What a filter is: a kernel for each color, across and down. This builds those for a layout, and
// works out which pixels they can spread a shape into.

import ../layout { Color, Span, pixel_ticks }
import ../shape { Bounds, Shape }
import ./kernel {
  Kernel, SamplesPerPixel, Window, kernels_mirror, pixel_units, whole_pixel_is_even,
}
import ./trapezoid { Trapezoid }

// How many samples a shape has for each pixel, across and down.
pub data Scale { x: SamplesPerPixel, y: SamplesPerPixel }

pub type Quarters = Int where 0 <= it <= 4

// Each color of a pixel is the average of the samples in a window. A recipe places those windows.
pub data Recipe {
  // At 0 a window is centered on the pixel, and at 4 on its color's light.
  aim: Quarters,
  // At 0 it's the size of the light, and at 4 the size of a pixel.
  size: Quarters,
  // At 0 its edges are hard, and at 4 they fade over the distance between the outermost lights.
  blur: Quarters,
}

// Every color gets the plain average of the pixel's own samples.
pub const gray_recipe = Recipe { aim: 0, size: 4, blur: 0 }

// The half of a filter that works across, or down. It has a kernel for each color.
pub type Axis { pub readonly scale: SamplesPerPixel, pub readonly kernels: [Kernel; 3] }
  // No filter reaches past the next pixel.
  claim every kernel in @kernels { -@scale <= kernel.first and kernel.end() <= 2 * @scale }

Axis is Equal

// Both halves say all that a filter does.
pub data Axes { x: Axis, y: Axis }

// The pixels that a shape lies in, and those that these kernels can spread it into.
pub fn Axes.bounds(self, shape: Shape) -> Bounds {
  claim @pads(shape, result)

  if shape.is_empty() { return Bounds { left: 0, top: 0, width: 0, height: 0 } }
  (left, right) = @x.pixels_reaching(shape.left, shape.left + shape.width)
  (top, bottom) = @y.pixels_reaching(shape.top, shape.top + shape.height)
  Bounds { left, top, width: right - left, height: bottom - top }
}

pub spec fn Axes.pads(self, shape: Shape, bounds: Bounds) -> Bool {
  if shape.spec_is_empty() {
    return bounds == Bounds { left: 0, top: 0, width: 0, height: 0 }
  }

  @x.pads(shape.left, shape.width, bounds.left, bounds.width)
    and @y.pads(shape.top, shape.height, bounds.top, bounds.height)
}

pub fn Axis.new(lights: [Span; 3], scale: SamplesPerPixel, recipe: Recipe) -> Axis {
  claim result.scale == scale and result.is_for(lights, recipe)

  [red, green, blue] = lights
  spread = spread_of(lights)
  kernels = [
    Kernel.new(recipe.window(red, spread), scale),
    Kernel.new(recipe.window(green, spread), scale),
    Kernel.new(recipe.window(blue, spread), scale),
  ]

  Axis { scale, kernels }
}

type Spread = Int where 0 <= it <= pixel_units

// The distance between the outermost lights.
fn spread_of(lights: [Span; 3]) -> Spread {
  (a, b, c) = (center_of(lights[0]), center_of(lights[1]), center_of(lights[2]))
  max(a, max(b, c)) - min(a, min(b, c))
}

fn Recipe.window(self, light: Span, spread: Spread) -> Window {
  Trapezoid {
    center: between(pixel_units / 2, center_of(light), @aim),
    width: between(in_units(light.end - light.start), pixel_units, @size),
    blur: between(0, spread, @blur),
  }
}

fn between(from: Size, to: Size, way: Quarters) -> Int { from + (to - from) * way / 4 }

fn center_of(light: Span) -> Int { in_units(light.start + light.end) / 2 }

fn in_units(ticks: Size) -> Int { ticks * (pixel_units / pixel_ticks) }

// The samples that a pixel covers or reads in any color, counted from its own first sample.
internal fn Axis.reach(self) -> (Int, Int) {
  claim result.0 <= 0 and result.1 >= @scale
  claim every kernel in @kernels { result.0 <= kernel.first and kernel.end() <= result.1 }

  var first = 0, end: Int = @scale
  for kernel in @kernels {
    first = min(first, kernel.first)
    end = max(end, kernel.first + kernel.weights.size)
  }

  (first, end)
}

// Returns the first pixel that reaches any of the samples in `start..end`, and the one after the
// last.
internal fn Axis.pixels_reaching(self, start: Int, end: Int) -> (Int, Int) {
  require start < end
  proved require start.abs() <= 1 << 50, end.abs() <= 1 << 50
  claim @pads(start, end - start, result.0, result.1 - result.0)
  claim result.0 * @scale <= start and end <= result.1 * @scale
  claim every pixel: Int {
    every color: Color {
      if pixel < result.0 or pixel >= result.1 { @misses(color, pixel, start, end) }
    }
  }

  (reach_first, reach_end) = @reach()
  ((start - reach_end).floor_div(@scale) + 1, (end - reach_first).ceil_div(@scale))
}

// Whether one color of a pixel reads none of the samples in `start..end`.
pub spec fn Axis.misses(self, color: Color, pixel: Int, start: Int, end: Int) -> Bool {
  kernel = @kernels[Int(color)]
  first = pixel * @scale + kernel.first
  first + kernel.weights.size <= start or first >= end
}

// Whether some pixels hold some samples, with enough padding and not too much.
internal spec fn Axis.pads(self, start: Int, samples: Int, first: Int, pixels: Int) -> Bool {
  (before, after) = (start - first * @scale, (first + pixels) * @scale - (start + samples))

  // At most one whole pixel is spare on each side, and none if a pixel only reads its own samples.
  limit = if @stays_in_pixel() { @scale } else { 2 * @scale }
  0 <= before < limit
    and 0 <= after < limit
    and every kernel in @kernels { kernel.end() - @scale <= before and -kernel.first <= after }
}

internal spec fn Axis.stays_in_pixel(self) -> Bool {
  every kernel in @kernels { kernel.first >= 0 and kernel.end() <= @scale }
}

spec fn Axis.is_for(self, lights: [Span; 3], recipe: Recipe) -> Bool {
  every i in 0..3 {
    @kernels[i].is_of(recipe.window(lights[i], spread_of(lights)), @scale)
  }
}

// Each color has the same weights as in the other axis, from the other side of the pixel.
pub spec fn Axis.mirrors(self, other: Axis) -> Bool {
  @scale == other.scale and every i in 0..3 { @kernels[i].mirrors(other.kernels[i], @scale) }
}

pub proof fn axes_mirror(
  flipped: [Span; 3],
  lights: [Span; 3],
  scale: SamplesPerPixel,
  recipe: Recipe,
) {
  spec (a, b) = (Axis.new(flipped, scale, recipe), Axis.new(lights, scale, recipe))

  require every i in 0..3 {
    flipped[i].start + lights[i].end == pixel_ticks
      and flipped[i].end + lights[i].start == pixel_ticks
  }

  claim a.mirrors(b)

  spread = spread_of(lights)
  prove every i in 0..3 { a.kernels[i].mirrors(b.kernels[i], scale) } by {
    (of_a, of_b) = (recipe.window(flipped[i], spread), recipe.window(lights[i], spread))
    kernels_mirror(a.kernels[i], b.kernels[i], of_a, of_b, scale)
  }
}

pub proof fn gray_ignores_lights(a: [Span; 3], b: [Span; 3], scale: SamplesPerPixel) {
  claim Axis.new(a, scale, gray_recipe) == Axis.new(b, scale, gray_recipe)
}

// Every color has the same kernel, which is a plain average.
pub spec fn Axis.is_gray(self) -> Bool {
  every kernel in @kernels { kernel == @kernels[0] and kernel.is_even(@scale) }
}

pub proof fn gray_axis_is_plain(lights: [Span; 3], scale: SamplesPerPixel) {
  spec axis = Axis.new(lights, scale, gray_recipe)

  claim axis.is_gray()

  whole_pixel_is_even(axis.kernels[0], gray_recipe.window(lights[0], spread_of(lights)), scale)
}
