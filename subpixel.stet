// Filters finely drawn letter shapes for a screen's arrangement of red, green and blue lights.

pub module

import ./chart { Chart }
import ./filter
import ./kernel
import ./layout
import ./shape

// Describing a screen.
pub type Layout = layout.Layout
pub type Light = layout.Light
pub type Color = layout.Color
pub type Rotation = layout.Rotation
pub type BadLight = layout.BadLight

// Building a filter.
pub type Filter = filter.Filter
pub type Scale = filter.Scale
pub type SamplesPerPixel = kernel.SamplesPerPixel
pub type Recipe = filter.Recipe
pub type Quarters = filter.Quarters

// Filtering a shape.
pub type Shape = shape.Shape
pub type BadShape = shape.BadShape
pub type Coverage = shape.Coverage
pub type Bounds = shape.Bounds

// Measuring a filter.
pub type Score = chart.Score

// Scores any filter on any screen, including a screen that it wasn't built for.
pub fn measure(filter: Filter, layout: Layout) -> Score {
  Chart.new(layout, filter.scale()).score(filter)
}
