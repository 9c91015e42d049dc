// A fantasy console that flies over height maps.

pub module

import ./chip/color
import ./chip/landscape

pub type CellSize = landscape.CellSize

pub type Side = landscape.Side

pub type Color = color.Color
pub type Landscape = landscape.Landscape
pub type BadGrid = landscape.BadGrid
