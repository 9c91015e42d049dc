// How low a camera path may go.

import ./ground { ground_height }
import ./landscape { Landscape }
import ./memory { Coordinate }
import ./patch { spacing }
import ./signposts { place_on }
import ./trail { Point }
import ./view { Camera, cell, height_unit }

// Says that an altitude is clear of the ground that the chip draws at a place, whether or not its
// tile has loaded.
pub spec fn is_clear(land: Landscape, x: F64, y: F64, altitude: F64, clearance: F64) -> Bool {
  place_on(land, x, y) is some((east, south)) and every is_coarse: Bool {
    altitude >= F64(ground_height(land, east, south, is_coarse)) / 256.0 + clearance
  }
}

// Returns the lowest altitude that's clear of the ground.
pub fn floor_at(land: Landscape, place: Point, clearance: F64) -> F64 {
  proved require 0.0 <= clearance <= 65_535.0
  claim is_clear(land, place.x, place.y, result, clearance) and result.is_finite()

  (x, y) = place_on(land, place.x, place.y) else panic("a route stays on the map")
  (full, coarse) = (ground_at(land, x, y, false), ground_at(land, x, y, true))
  max(F64(full) / F64(height_unit) + clearance, F64(coarse) / F64(height_unit) + clearance)
}

// Returns the height in 256ths that the chip would read, without a tile memory.
fn ground_at(land: Landscape, x: Coordinate, y: Coordinate, is_coarse: Bool) -> Int {
  claim result == ground_height(land, x, y, is_coarse) and 0 <= result <= 65_535 * height_unit

  gap = if is_coarse { spacing } else { 1 }
  (west, north) = (x / cell / gap * gap, y / cell / gap * gap)
  (across, down) = (x / gap % cell / 256, y / gap % cell / 256)
  north_edge = slope(land.height(west, north), land.height(west + gap, north), across)
  south_edge = slope(land.height(west, north + gap), land.height(west + gap, north + gap), across)
  slope(north_edge, south_edge, down) / 256
}

fn slope(from: Int, to: Int, share: Int) -> Int { from * 256 + (to - from) * share }

pub spec fn are_above(altitudes: [F64], floors: [F64]) -> Bool {
  altitudes.size == floors.size
    and every i, floor in floors { not floor.is_finite() or altitudes[i] >= floor }
}

// Returns the lowest altitudes that are at or above their floors, where each differs from the next
// by no more than its limit.
pub fn lowest_altitudes(floors: [F64], limits: [F64]) -> List<F64> {
  require limits.size == floors.size - 1
  claim are_above(result, floors)

  // A hill holds up the cameras after it, and then those before it.
  var altitudes = copy floors
  for i, limit in limits {
    if altitudes[i] - limit > altitudes[i + 1] { altitudes[i + 1] = altitudes[i] - limit }
  }

  for i, limit in reverse limits {
    if altitudes[i + 1] - limit > altitudes[i] { altitudes[i] = altitudes[i + 1] - limit }
  }

  altitudes
}
