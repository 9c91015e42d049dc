// The caller's trails: which are refused, and the places along one.

import math { ExactSum }
import ./color { Color }
import ./coordinate { place_on }
import ./landscape { Landscape }

const max_thickness = 8
const max_total_length = 1_000_000

// Lengths are sums of rounded numbers, so they're only trusted to this part of themselves.
const length_error = 1e-10

pub type Thickness = Int where 1 <= it <= max_thickness

pub data Point {
  x: F64,  // Cells east of the map's west edge.
  y: F64,  // Cells south of the map's north edge.
}

pub data Trail {
  points: List<Point>,  // They're joined by straight lines, and may repeat.
  color: Color,
  thickness: Int = 2,  // In pixels, from 1 to 8.
}

pub type BadTrail =
  | no_points
  | point_off_map(Size)  // This holds the point's position in the list.
  | bad_thickness(Int)
  | too_long  // With any trails before it, it's over 1,000,000 cells.

BadTrail is Shown {
  fn text(self) -> Text {
    match self {
      :no_points => "the trail has no points"
      :point_off_map(index) => "the trail's point {index} isn't on the map"
      :bad_thickness(pixels) =>
        "the trail is {pixels} pixels thick, and must be 1 to {max_thickness}"
      :too_long => "trails can't total over {max_total_length} cells"
    }
  }
}

// A trail that's been accepted, with the distance along it to each point.
pub type Route { points: [Point], distances: List<F64>, pub readonly thickness: Thickness }
  where points.size > 0 and distances.size == points.size

// `total` has the length of the trails before this one, and gains this one's. It's exact because
// a plain sum of millions of legs can be off by more than `length_error`.
pub fn Route.new(trail: Trail, land: Landscape, edit total: ExactSum) -> Route fails BadTrail {
  var last = trail.points.first() else fail :no_points
  thickness = Thickness.of(trail.thickness) else fail :bad_thickness(trail.thickness)
  var distances = List<F64>(), length = 0.0
  for index, point in trail.points {
    if place_on(land, point.x, point.y) is none { fail :point_off_map(index) }
    leg = last.distance_to(point)
    length += leg
    total.add(leg)
    distances.push(length)
    last = point
  }

  if total.value() >= F64(max_total_length) * (1.0 + length_error) { fail :too_long }
  Route { points: trail.points, distances, thickness }
}

internal fn Point.distance_to(self, other: Point) -> F64 { (other.x - @x).hypot(other.y - @y) }

pub fn Route.length(self) -> F64 { @distances[@distances.size - 1] }

// Returns the place that's some cells along the route. It stops at the ends.
pub fn Route.at(self, distance: F64) -> Point {
  next = @distances.partition_point(passed => passed <= distance)
  if next == 0 { return @points[0] }
  if next == @points.size { return @points[next - 1] }

  (from, to, start) = (@points[next - 1], @points[next], @distances[next - 1])
  (gone, leg) = (distance - start, @distances[next] - start)
  Point { x: part_way(from.x, to.x, gone, leg), y: part_way(from.y, to.y, gone, leg) }
}

// Rounding mustn't carry a place past a leg's end, which may be at the edge of the map.
fn part_way(from: F64, to: F64, gone: F64, leg: F64) -> F64 {
  (from + (to - from) / leg * gone).clamp(min(from, to), max(from, to))
}

// Returns the distances of the start, of a place every `spacing` cells, and of the end if none of
// those falls there.
pub fn Route.stations(self, spacing: F64) -> List<F64> {
  count = @station_count(spacing).to_int() else panic("the caller has limited the count")
  List.filled_by(count, i => if i < count - 1 { F64(i) * spacing } else { @length() })
}

// This is a float because a tiny spacing gives more than any integer holds.
pub fn Route.station_count(self, spacing: F64) -> F64 {
  require spacing > 0.0

  (@length() / spacing * (1.0 - length_error)).ceil() + 1.0
}
