// Filters finely drawn letter shapes for a screen's arrangement of red, green and blue lights.

pub module

import ./filter
import ./layout
import ./kernel

pub type SamplesPerPixel = kernel.SamplesPerPixel

pub type Quarters = filter.Quarters

pub type BadLight = layout.BadLight
pub type Color = layout.Color
pub type Filter = filter.Filter
pub type Layout = layout.Layout
pub type Light = layout.Light
pub type Recipe = filter.Recipe
pub type Rotation = layout.Rotation
pub type Scale = filter.Scale
