// A filter, which turns a finely drawn shape into a coverage for each color.

import ./filtering/axis {
  Axes, Axis, Recipe, Scale, gray_axis_is_plain, gray_ignores_lights, gray_recipe,
}
import ./filtering/vector { Plan }
import ./layout { Color, Layout }
import ./model/filtering { is_plane, is_surrounded_by, pixel_level, planes_have_every_pixel }
import ./shape { Bounds, Coverage, Shape }

// The plan has the filter's axes, which say what it does, and the vector code's forms of them.
pub type Filter { internal readonly plan: Plan }

Filter is Equal

pub fn Filter.new(layout: Layout, scale: Scale, recipe: Recipe) -> Filter {
  claim never panics
  claim terminates
  claim result.plan.axes.x == Axis.new(layout.x, scale.x, recipe)
    and result.plan.axes.y == Axis.new(layout.y, scale.y, recipe)
  claim result.spec_scale() == scale

  (x, y) = (Axis.new(layout.x, scale.x, recipe), Axis.new(layout.y, scale.y, recipe))
  Filter { plan: Plan.new(Axes { x, y }) }
}

// Plain gray, which is the same for every layout.
pub fn Filter.gray(scale: Scale) -> Filter { Filter.new(Layout.rgb_stripes(), scale, gray_recipe) }

pub fn Filter.scale(self) -> Scale {
  claim result == @spec_scale()

  Scale { x: @plan.axes.x.scale, y: @plan.axes.y.scale }
}

// Proofs use this twin. A `proved require` that called `scale` would break `must not panic`.
internal spec fn Filter.spec_scale(self) -> Scale {
  Scale { x: @plan.axes.x.scale, y: @plan.axes.y.scale }
}

// Filters a shape that was drawn at this filter's scale.
pub fn Filter.apply(self, shape: Shape) -> Coverage {
  spec axes = @plan.axes

  claim never panics
  claim terminates
  claim result.bounds == @bounds(shape)

  // Each plane has a byte for every pixel, which is just what the model gives.
  claim is_plane(result.red, axes, shape, :red, result.bounds)
    and is_plane(result.green, axes, shape, :green, result.bounds)
    and is_plane(result.blue, axes, shape, :blue, result.bounds)

  // A solid area is exactly full, and an empty one is exactly 0. Any level in between is kept too.
  claim every area: (u8, Color, Int, Int) {
    (level, color, x, y) = area
    if is_surrounded_by(level, axes, shape, x, y) { result.at(color, x, y) == level }
  }

  // The bounds cut off no coverage.
  claim every light: (Color, Int, Int) {
    (color, x, y) = light
    if not result.bounds.spec_has(x, y) { pixel_level(axes, shape, color, x, y) == 0 }
  }

  coverage = vector.apply(@plan, shape)
  proof planes_have_every_pixel(axes, shape, coverage)
  coverage
}

// The pixels that a shape lies in, padded by those that the filter can spread it into. They depend
// on where the shape is and on its size, and not on its samples.
pub fn Filter.bounds(self, shape: Shape) -> Bounds {
  claim @plan.axes.pads(shape, result)

  @plan.axes.bounds(shape)
}

internal proof fn gray_suits_any_screen(layout: Layout, scale: Scale) {
  claim Filter.new(layout, scale, gray_recipe) == Filter.gray(scale)

  gray_ignores_lights(layout.x, Layout.rgb_stripes().x, scale.x)
  gray_ignores_lights(layout.y, Layout.rgb_stripes().y, scale.y)
}

internal proof fn gray_is_plain(scale: Scale) {
  claim Filter.gray(scale).plan.axes.x.is_gray() and Filter.gray(scale).plan.axes.y.is_gray()

  // The same reason holds across and down.
  gray_axis_is_plain(Layout.rgb_stripes().x, scale.x)
  gray_axis_is_plain(Layout.rgb_stripes().y, scale.y)
}
