// How low a camera path may go.

import ./coordinate { Coordinate, place_on }
import ./ground { ground_height }
import ./landscape { Landscape, Side }
import ./patch { spacing }
import ./trail { Point }
import ./view { Camera, cell, height_unit, to_position }

pub const max_clearance = 65_535

// Says that a camera is over the map, and clear of the ground that the chip draws right under it,
// whether or not its tile has loaded.
pub spec fn clears_ground_under(
  land: Landscape,
  x: F64,
  y: F64,
  altitude: F64,
  clearance: F64,
) -> Bool {
  place_on(land, x, y) is some((east, south)) and is_above(land, east, south, altitude, clearance)
}

// Says that a camera, which may be off the map, is clear of the map's nearest point in that way.
pub spec fn clears_nearest_ground(
  land: Landscape,
  x: F64,
  y: F64,
  altitude: F64,
  clearance: F64,
) -> Bool {
  to_position(x) is some(camera_x)
    and to_position(y) is some(camera_y)
    and every east: Int, south: Int {
      if is_nearest(east, camera_x, land.columns) and is_nearest(south, camera_y, land.rows) {
        is_above(land, east, south, altitude, clearance)
      }
    }
}

// Along one axis, says that a position is on the map, and that a step toward the camera would leave
// it unless the camera is right there.
spec fn is_nearest(position: Int, camera: Int, side: Side) -> Bool {
  0 <= position < side * cell
    and (position == camera or not (0 <= position + (camera - position).sign() < side * cell))
}

spec fn is_above(land: Landscape, east: Int, south: Int, altitude: F64, clearance: F64) -> Bool {
  every is_coarse: Bool {
    altitude >= F64(ground_height(land, east, south, is_coarse)) / 256.0 + clearance
  }
}

pub proof fn higher_is_clear(land: Landscape, at: Point, low: F64, high: F64, clearance: F64) {
  require high >= low

  claim if clears_ground_under(land, at.x, at.y, low, clearance) {
    clears_ground_under(land, at.x, at.y, high, clearance)
  }

  claim if clears_nearest_ground(land, at.x, at.y, low, clearance) {
    clears_nearest_ground(land, at.x, at.y, high, clearance)
  }
}

// Returns the lowest altitude for a camera that belongs to a place on a trail, and stands at a spot
// that may be off the map. It clears the ground at the place, and the nearest to the spot.
pub fn floor_over_place_and_spot(
  land: Landscape,
  place: Point,
  spot: Point,
  clearance: F64,
) -> F64 {
  proved require 0.0 <= clearance <= F64(max_clearance)
  claim clears_ground_under(land, place.x, place.y, result, clearance) and result.is_finite()
  claim clears_nearest_ground(land, spot.x, spot.y, result, clearance)

  (x, y) = place_on(land, place.x, place.y) else panic("a route stays on the map")
  floor = floor_over_ground(land, x, y, clearance)
  (east, south) = (nearest_on(land.columns, spot.x), nearest_on(land.rows, spot.y))
  if east == x and south == y { return floor }
  under = floor_over_ground(land, east, south, clearance)
  if under > floor { under } else { floor }
}

// Along one axis, returns the map's nearest fixed-point position to a camera.
fn nearest_on(side: Side, cells: F64) -> Coordinate {
  position = to_position(cells) else panic("a console accepts the camera")
  position.clamp(0, side * cell - 1)
}

// Returns the lowest altitude that's clear of the ground.
fn floor_over_ground(land: Landscape, x: Coordinate, y: Coordinate, clearance: F64) -> F64 {
  proved require 0.0 <= clearance <= F64(max_clearance)
  claim is_above(land, x, y, result, clearance) and result.is_finite()

  (full, coarse) = (ground_at(land, x, y, false), ground_at(land, x, y, true))
  max(F64(full) / F64(height_unit) + clearance, F64(coarse) / F64(height_unit) + clearance)
}

// Returns the height in 256ths that the chip would read, without a tile memory.
fn ground_at(land: Landscape, x: Coordinate, y: Coordinate, is_coarse: Bool) -> Int {
  claim result == ground_height(land, x, y, is_coarse)
    and 0 <= result <= Int(u16.max_value()) * height_unit

  gap = if is_coarse { spacing } else { 1 }
  (west, north) = (x / cell / gap * gap, y / cell / gap * gap)
  (across, down) = (x / gap % cell / 256, y / gap % cell / 256)
  north_edge = slope(land.height(west, north), land.height(west + gap, north), across)
  south_edge = slope(land.height(west, north + gap), land.height(west + gap, north + gap), across)
  slope(north_edge, south_edge, down) / 256
}

fn slope(from: Int, to: Int, share: Int) -> Int { from * 256 + (to - from) * share }

pub spec fn are_above(altitudes: [F64], floors: [F64]) -> Bool {
  altitudes.size == floors.size
    and every i, floor in floors { not floor.is_finite() or altitudes[i] >= floor }
}

// Returns the lowest altitudes that are at or above their floors, where each differs from the next
// by no more than its limit.
pub fn lowest_altitudes(floors: [F64], limits: [F64]) -> List<F64> {
  require limits.size == floors.size - 1
  claim are_above(result, floors)

  // A hill holds up the cameras after it, and then those before it.
  var altitudes = copy floors
  for i, limit in limits {
    if altitudes[i] - limit > altitudes[i + 1] { altitudes[i + 1] = altitudes[i] - limit }
  }

  for i, limit in reverse limits {
    if altitudes[i + 1] - limit > altitudes[i] { altitudes[i] = altitudes[i + 1] - limit }
  }

  altitudes
}
