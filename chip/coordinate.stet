// Places that are on the map, in the chip's fixed point.

import ./landscape { Landscape, max_side }
import ./view { cell, to_position }

// A position on the map, in fixed point.
pub type Coordinate = Int where 0 <= it < max_side * cell

// Converts a place in cells to fixed point, or returns none if it's off the map.
pub fn place_on(land: Landscape, x: F64, y: F64) -> (Coordinate, Coordinate)? {
  if not (0.0 <= x < F64(land.columns) and 0.0 <= y < F64(land.rows)) { return none }

  // Rounding mustn't carry it over the edge.
  (min(try to_position(x), land.columns * cell - 1), min(try to_position(y), land.rows * cell - 1))
}
