// The caller's trails: which are refused, and the places along one.

import ./color { Color }
import ./coordinate { place_on }
import ./landscape { Landscape }

const max_thickness = 8
const max_total_length = 1_000_000

// Each leg's length is rounded, so trails that are meant to total just the limit can come out a
// little over. They're accepted if that's by under this part of it.
const limit_tolerance = 1e-10

// A station that misses a trail's end by under this part of its length counts as falling there, so
// that rounding doesn't put a second one beside it.
const end_tolerance = 1e-10

pub type Thickness = Int where 1 <= it <= max_thickness

pub data Point {
  x: F64,  // Cells east of the map's west edge.
  y: F64,  // Cells south of the map's north edge.
}

pub data Trail {
  points: List<Point>,  // They're joined by straight lines, and may repeat.
  color: Color,
  thickness: Int = 2,  // In pixels, from 1 to 8.
}

pub type BadTrail =
  | no_points
  | point_off_map(Size)  // This holds the point's position in the list.
  | bad_thickness(Int)
  | too_long  // With any trails before it, it's over 1,000,000 cells.

BadTrail is Shown {
  fn text(self) -> Text {
    match self {
      :no_points => "the trail has no points"
      :point_off_map(index) => "the trail's point {index} isn't on the map"
      :bad_thickness(pixels) =>
        "the trail is {pixels} pixels thick, and must be 1 to {max_thickness}"
      :too_long => "trails can't total over {max_total_length} cells"
    }
  }
}

// A trail whose points and thickness are accepted, with the length of the leg that leads to each
// point. The first is 0.
pub type Legs { points: [Point], pub readonly lengths: List<F64>, thickness: Thickness }
  where points.size > 0 and lengths.size == points.size

pub fn Legs.of(trail: Trail, land: Landscape) -> Legs fails BadTrail {
  var last = trail.points.first() else fail :no_points
  thickness = Thickness.of(trail.thickness) else fail :bad_thickness(trail.thickness)
  var lengths = List<F64>()
  lengths.reserve_exact(trail.points.size)
  for index, point in trail.points {
    if place_on(land, point.x, point.y) is none { fail :point_off_map(index) }
    lengths.push(last.distance_to(point))
    last = point
  }

  Legs { points: trail.points, lengths, thickness }
}

// Refuses legs that total too much. They have to be summed exactly, since a plain sum of millions
// can be off by more than the tolerance.
pub fn check_total_length(cells: F64) fails BadTrail {
  if cells >= F64(max_total_length) * (1.0 + limit_tolerance) { fail :too_long }
}

// A trail with the distance along it to each point.
pub type Route { points: [Point], distances: List<F64>, pub readonly thickness: Thickness }
  where points.size > 0 and distances.size == points.size

pub fn Route.new(take legs: Legs) -> Route {
  Legs { points, lengths, thickness } = take legs
  var distances = lengths
  for i in 1..distances.size { distances[i] += distances[i - 1] }
  Route { points, distances, thickness }
}

internal fn Point.distance_to(self, other: Point) -> F64 { (other.x - @x).hypot(other.y - @y) }

pub fn Route.length(self) -> F64 { @distances[@distances.size - 1] }

// Returns the place that's some cells along the route. It stops at the ends.
pub fn Route.at(self, distance: F64) -> Point {
  next = @distances.partition_point(passed => passed <= distance)
  if next == 0 { return @points[0] }
  if next == @points.size { return @points[next - 1] }

  (from, to, start) = (@points[next - 1], @points[next], @distances[next - 1])
  (gone, leg) = (distance - start, @distances[next] - start)
  Point { x: part_way(from.x, to.x, gone, leg), y: part_way(from.y, to.y, gone, leg) }
}

// Rounding mustn't carry a place past a leg's end, which may be at the edge of the map.
fn part_way(from: F64, to: F64, gone: F64, leg: F64) -> F64 {
  (from + (to - from) / leg * gone).clamp(min(from, to), max(from, to))
}

// Returns the distances of the start, of a place every `spacing` cells, and of the end if none of
// those falls there.
pub fn Route.stations(self, spacing: F64) -> List<F64> {
  count = @station_count(spacing).to_int() else panic("the caller has limited the count")
  List.filled_by(count, i => if i < count - 1 { F64(i) * spacing } else { @length() })
}

// This is a float because a tiny spacing gives more than any integer holds.
pub fn Route.station_count(self, spacing: F64) -> F64 {
  require spacing > 0.0

  (@length() / spacing * (1.0 - end_tolerance)).ceil() + 1.0
}
