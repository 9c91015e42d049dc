// Lays marks along the trails, and finds those that are in view.

import math { ExactSum }
import ./billboard { Billboard, Extent, are_all, are_nearest_first, nearest_first }
import ./color { Color }
import ./coordinate { place_on }
import ./landscape { Landscape }
import ./memory { TileMemory }
import ./trail { BadTrail, Legs, Route, Thickness, Trail, check_total_length }
import ./view { Depth, View, depth_step, scale_of }

// In cells along a trail.
const mark_spacing = 0.5

// `index` is the trail's position in the caller's list.
pub data RefusedTrail { index: Size, reason: BadTrail }

RefusedTrail is Shown {
  fn text(self) -> Text { "trail {@index} is refused: {@reason}" }
}

// Its place is on the map, in fixed point.
pub type Mark { x: u32, y: u32, pub readonly color: Color, thickness: Thickness }

// Returns the marks of each trail in turn, from its start to its end.
pub fn marks_along(trails: [Trail], land: Landscape) -> List<Mark> fails RefusedTrail {
  var marks = List<Mark>(), total_length = ExactSum.new()
  for index, trail in trails {
    route = {
      legs = Legs.of(trail, land)
      total_length.add_all(legs.lengths)
      check_total_length(total_length.value())
      Route.new(legs)
    } catch reason {
      fail RefusedTrail { index, reason }
    }

    for distance in route.stations(mark_spacing) {
      place = route.at(distance)
      (x, y) = place_on(land, place.x, place.y) else panic("a route stays on the map")
      marks.push(Mark { x: u32(x), y: u32(y), color: trail.color, thickness: route.thickness })
    }
  }

  marks
}

// Returns the marks that are in view, nearest first. Some may be behind ridges.
pub fn project_marks(
  marks: [Mark],
  view: View,
  reach: Depth,
  memory: TileMemory,
) -> List<Billboard> {
  claim are_nearest_first(result) and are_all(result, :mark)

  var billboards = List<Billboard>()
  for index, mark in marks {
    (ahead, right) = view.ahead_and_right(mark.x, mark.y)
    if not (depth_step <= ahead <= reach * depth_step) { continue }
    side = mark.thickness
    left = (view.width + (right * view.width).floor_div(ahead) - side + 1).floor_div(2)
    across = Extent.of(left, side, view.width) else continue
    foot =
      view.row_of(memory.height_at(mark.x, mark.y), scale_of(view.width, view.cell_size, ahead))
    down = Extent.of(foot - side, side, view.height) else continue
    billboards.push(Billboard { kind: :mark, index, ahead: u32(ahead), across, down })
  }

  nearest_first(billboards)
}
