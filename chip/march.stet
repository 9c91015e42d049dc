// The chip's inner loop, which follows one ray outward and draws one column.

import ./color { Color, Share, blend }
import ./column { Column }
import ./memory { TileMemory }
import ./view { Depth, Scale, View }

// A depth at which rays sample the ground, with what's the same there for every column.
pub data Rung { depth: Depth, scale: Scale, haze: Share }

// The air that the ground is seen through. The backdrop has a color for each row of the screen.
pub data Air { haze: Color, reach: Depth, backdrop: List<Color> }

// The sky fades into the haze toward the horizon, and below that there's only haze.
pub fn Air.new(view: View, sky: Color, haze: Color, reach: Depth) -> Air {
  backdrop = List<Color>.filled_by(view.height, row => {
    blend(haze, sky, ((Int(view.horizon) - row) * 768 / view.width).clamp(0, 256))
  })

  Air { haze, reach, backdrop }
}

// The haze is complete at the end of the view, so that hills fade in and don't pop up.
pub fn Air.haze_at(self, depth: Depth) -> Share {
  require depth <= @reach

  depth * 256 / @reach
}

// What the chip did in some columns.
pub data Tally { samples: Size = 0, terrain_pixels: Size = 0, coarse_pixels: Size = 0 }

pub fn Tally.add(edit self, other: Tally) {
  @samples += other.samples
  @terrain_pixels += other.terrain_pixels
  @coarse_pixels += other.coarse_pixels
}

// Draws every row of screen column x. The rungs must be in order, and over the map.
pub fn march(
  view: View,
  x: Size,
  rungs: [Rung],
  memory: TileMemory,
  air: Air,
  edit column: Column,
) -> Tally {
  claim column.top == 0
  claim result.samples <= rungs.size

  column.restart()

  // Seen from outside, the map is a block that stands on height 0.
  if rungs.first() is some(edge) and edge.depth > 1 {
    column.draw_backdrop(view.row_of(0, edge.scale), air.backdrop)
  }

  ray = view.ray(x)
  var tally = Tally {}
  for rung in rungs {
    if column.top == 0 { break }
    tally.samples += 1
    ground = memory.ground_at(ray.x + ray.dx * rung.depth, ray.y + ray.dy * rung.depth)
    row = view.row_of(ground.height, rung.scale)
    if row >= column.top { continue }

    pixels = column.top - max(row, 0)
    column.draw_ground(row, blend(memory.color_of(ground), air.haze, rung.haze), rung.depth)
    tally.terrain_pixels += pixels
    if ground.is_coarse { tally.coarse_pixels += pixels }
  }

  column.draw_backdrop(0, air.backdrop)
  tally
}
