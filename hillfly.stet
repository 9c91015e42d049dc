// A fantasy console that flies over height maps.

pub module

import ./chip/color
import ./chip/column { Column }
import ./chip/frame
import ./chip/landscape
import ./chip/march { Air, Rung, Tally, march }
import ./chip/memory { TileMemory }
import ./chip/view { View, max_depth_steps, steps_per_cell }

pub type Color = color.Color
pub type Side = landscape.Side
pub type CellSize = landscape.CellSize
pub type Landscape = landscape.Landscape
pub type BadGrid = landscape.BadGrid
pub type Camera = view.Camera
pub type BadCamera = view.BadCamera
pub type ScreenSide = view.ScreenSide
pub type Frame = frame.Frame
pub type Sacrifice = frame.Sacrifice

// A number of cells straight ahead, as far as the chip's 16-bit depths reach.
pub type Distance = Int where 1 <= it <= max_depth_steps / steps_per_cell

// The console's hardware and settings.
pub data Specs {
  width: ScreenSide = 320,
  height: ScreenSide = 200,
  view_distance: Distance = 800,
  sky: Color = 0x4f_8fdc,
  haze: Color = 0xcf_e0ee,
}

// A console with a map in it.
pub type Machine { specs: Specs, land: Landscape, memory: TileMemory, columns: List<Column> }

pub fn Machine.new(take land: Landscape, specs: Specs = Specs {}) -> Machine {
  memory = TileMemory.new(land, 0)
  Machine { specs, land, memory, columns: List.filled(specs.width, Column.new(specs.height)) }
}

// Draws the next frame.
pub fn Machine.draw(edit self, camera: Camera) -> Frame fails BadCamera {
  view = View.new(camera, @specs.width, @specs.height, @land.cell_size)
  air = Air.new(view, @specs.sky, @specs.haze, @specs.view_distance * steps_per_cell)
  rungs = List.filled_by(air.reach, i => {
    Rung { depth: i + 1, scale: view.scale_at(i + 1), haze: air.haze_at(i + 1) }
  })

  var tally = Tally {}
  for x in 0..view.width {
    stretch = view.ray(x).over_map(@memory.columns, @memory.rows, air.reach)
    (first, end) = if stretch is some(found) { (found.near - 1, found.far) } else { (0, 0) }
    tally.add(march(view, x, rungs[first..end], @memory, air, edit @columns[x]))
  }

  Frame {
    width: view.width,
    height: view.height,
    pixels: scan_out(@columns, view.height),
    terrain_pixels: tally.terrain_pixels,
    sacrifice: Sacrifice { coarse_pixels: tally.coarse_pixels },
  }
}

// Reads the columns out row by row, as a display does.
fn scan_out(columns: [Column], height: ScreenSide) -> List<Color> {
  var pixels = List<Color>()
  pixels.reserve(columns.size * height)
  for y in 0..height {
    for column in columns { pixels.push(column.colors[y]) }
  }

  pixels
}
