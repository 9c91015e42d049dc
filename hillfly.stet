// A fantasy console that flies over height maps.

pub module

import ./chip/color
import ./chip/column { Column }
import ./chip/frame
import ./chip/landscape
import ./chip/loader { Loader, cells_per_tile }
import ./chip/march { Air, Rung, Tally, march }
import ./chip/memory { TileMemory }
import ./chip/view { Depth, View, max_depth_steps, steps_per_cell }

pub type Color = color.Color
pub type Side = landscape.Side
pub type CellSize = landscape.CellSize
pub type Landscape = landscape.Landscape
pub type BadGrid = landscape.BadGrid
pub type Camera = view.Camera
pub type BadCamera = view.BadCamera
pub type ScreenSide = view.ScreenSide
pub type Frame = frame.Frame
pub type Sacrifice = frame.Sacrifice

// A number of cells straight ahead, as far as the chip's 16-bit depths reach.
pub type Distance = Int where 1 <= it <= max_depth_steps / steps_per_cell

// The console's hardware and settings.
pub data Specs {
  width: ScreenSide = 320,
  height: ScreenSide = 200,
  view_distance: Distance = 800,
  tile_slots: Size = 128,                // How many tiles of 32 by 32 cells the memory holds.
  load_rate: Size = 3 * cells_per_tile,  // How many cells the loader copies during a frame.
  sky: Color = 0x4f_8fdc,
  haze: Color = 0xcf_e0ee,
}

fn Specs.reach(self) -> Depth { @view_distance * steps_per_cell }

// A console with a map in it. It remembers which tiles are loaded from one frame to the next.
pub type Machine {
  specs: Specs,
  land: Landscape,
  memory: TileMemory,
  loader: Loader,
  columns: List<Column>,
}

pub fn Machine.new(take land: Landscape, specs: Specs = Specs {}) -> Machine {
  memory = TileMemory.new(land, specs.tile_slots)
  columns = List.filled(specs.width, Column.new(specs.height))
  Machine { specs, land, memory, loader: Loader.new(), columns }
}

// Fills the memory with the tiles that a camera needs most, as a loading screen would. Without it,
// a flight starts coarse and sharpens as the tiles arrive.
pub fn Machine.preload(edit self, camera: Camera) fails BadCamera {
  view = @view_of(camera)
  enough = (@memory.slots.size + 1) * cells_per_tile
  _ = @loader.run(edit @memory, @land, view, @specs.reach(), enough)
}

// Says whether the next frame will have this cell's tile in full.
pub fn Machine.is_loaded(self, x: Size, y: Size) -> Bool {
  x < @land.columns and y < @land.rows and @memory.is_loaded(@memory.tile_at(x, y))
}

fn Machine.view_of(self, camera: Camera) -> View {
  View.new(camera, @specs.width, @specs.height, @land.cell_size)
}

// Draws the next frame. The tiles that the loader finishes meanwhile are ready for the one after.
pub fn Machine.draw(edit self, camera: Camera) -> Frame fails BadCamera {
  view = @view_of(camera)
  air = Air.new(view, @specs.sky, @specs.haze, @specs.reach())
  rungs = List.filled_by(air.reach, i => {
    Rung { depth: i + 1, scale: view.scale_at(i + 1), haze: air.haze_at(i + 1) }
  })

  var tally = Tally {}
  for x in 0..view.width {
    stretch = view.ray(x).over_map(@memory.columns, @memory.rows, air.reach)
    (first, end) = if stretch is some(found) { (found.near - 1, found.far) } else { (0, 0) }
    tally.add(march(view, x, rungs[first..end], @memory, air, edit @columns[x]))
  }

  tiles_loaded = @loader.run(edit @memory, @land, view, air.reach, @specs.load_rate)
  Frame {
    width: view.width,
    height: view.height,
    pixels: scan_out(@columns, view.height),
    terrain_pixels: tally.terrain_pixels,
    tiles_loaded,
    sacrifice: Sacrifice { coarse_pixels: tally.coarse_pixels },
  }
}

// Reads the columns out row by row, as a display does.
fn scan_out(columns: [Column], height: ScreenSide) -> List<Color> {
  var pixels = List<Color>()
  pixels.reserve(columns.size * height)
  for y in 0..height {
    for column in columns { pixels.push(column.colors[y]) }
  }

  pixels
}
