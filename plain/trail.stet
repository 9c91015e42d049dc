// Walks along a trail a leg at a time.

import hillfly { Point, Trail }

pub fn gap(from: Point, to: Point) -> F64 {
  ((to.x - from.x).powi(2) + (to.y - from.y).powi(2)).sqrt()
}

pub fn length_of(trail: Trail) -> F64 {
  var length = 0.0
  for i in 1..trail.points.size { length += gap(trail.points[i - 1], trail.points[i]) }
  length
}

// Returns the distances of the start, of every `spacing` cells, and of the end if none falls there.
pub fn distances_along(trail: Trail, spacing: F64) -> List<F64> {
  length = length_of(trail)
  var distances: List<F64> = [0.0]
  while F64(distances.size) * spacing <= length { distances.push(F64(distances.size) * spacing) }
  if length - distances[distances.size - 1] > length * 1e-10 { distances.push(length) }
  distances
}

pub fn point_along(trail: Trail, distance: F64) -> Point {
  var left = max(distance, 0.0)
  for i in 1..trail.points.size {
    (from, to) = (trail.points[i - 1], trail.points[i])
    if left < gap(from, to) {
      part = left / gap(from, to)
      return Point { x: from.x + (to.x - from.x) * part, y: from.y + (to.y - from.y) * part }
    }

    left -= gap(from, to)
  }

  trail.points[trail.points.size - 1]
}
