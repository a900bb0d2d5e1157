// Filters finely drawn letter shapes for a screen's arrangement of red, green and blue lights.

pub module

import ./layout

pub type BadLight = layout.BadLight
pub type Color = layout.Color
pub type Layout = layout.Layout
pub type Light = layout.Light
pub type Rotation = layout.Rotation
