// Makes a camera path that follows a trail from above.

import ./clearance { floor_at, is_clear, lowest_altitudes }
import ./landscape { Landscape }
import ./trail { BadTrail, Point, Route, Trail }
import ./view { BadCamera, Camera, is_pitch }

const max_cameras = 1_000_000
const max_clearance = 65_535

// Places that are fewer cells apart than this don't give a heading.
const least_baseline = 0.01

pub data Following {
  speed: F64 = 2.0,        // Cells along the trail from one camera to the next.
  look: F64 = 20.0,        // The heading points from this many cells back to this many on.
  clearance: F64 = 100.0,  // The least height above the ground, in the unit of the map's heights.
  climb: F64 = 5.0,        // The most that the altitude changes for each cell along the trail.
  pitch: F64 = -15.0,      // Degrees above level.
}

pub type BadFollowing = speed | look | clearance | climb | pitch | too_many_cameras

BadFollowing is Shown {
  fn text(self) -> Text {
    match self {
      :speed => "the speed must be finite and over 0"
      :look => "the look must be finite and over 0"
      :clearance => "the clearance must be from 0 to {max_clearance}"
      :climb => "the climb must be finite and at least 0"
      :pitch => "{BadCamera.pitch}"
      :too_many_cameras => "at this speed, the trail would need over {max_cameras} cameras"
    }
  }
}

fn Following.check(self) fails BadFollowing {
  if not (@speed.is_finite() and @speed > 0.0) { fail :speed }
  if not (@look.is_finite() and @look > 0.0) { fail :look }
  if not (0.0 <= @clearance <= F64(max_clearance)) { fail :clearance }
  if not (@climb.is_finite() and @climb >= 0.0) { fail :climb }
  if not is_pitch(@pitch) { fail :pitch }
}

pub fn follow(land: Landscape, trail: Trail, how: Following) -> List<Camera>
    fails BadTrail | BadFollowing {
  claim if succeeds {
    every camera in result {
      is_clear(land, camera.x, camera.y, camera.altitude, how.clearance)
    }
  }

  route = Route.new(trail, land)
  how.check()
  if route.station_count(how.speed) > F64(max_cameras) { fail BadFollowing.too_many_cameras }

  stations = route.stations(how.speed)
  places = stations.map(distance => route.at(distance))
  floors = places.map(place => floor_at(land, place, how.clearance))
  limits = List.filled_by(stations.size - 1, i => how.climb * (stations[i + 1] - stations[i]))
  altitudes = lowest_altitudes(floors, limits)

  var cameras = List<Camera>(), heading = 0.0
  for i, distance in stations {
    invariant every camera in cameras {
      is_clear(land, camera.x, camera.y, camera.altitude, how.clearance)
    }

    heading = bearing(route.at(distance - how.look), route.at(distance + how.look)) else heading
    Point { x, y } = places[i]
    cameras.push(Camera { x, y, altitude: altitudes[i], heading, pitch: how.pitch })
  }

  cameras
}

// Returns degrees clockwise from north, from 0 up to 360.
fn bearing(from: Point, to: Point) -> F64? {
  if from.distance_to(to) < least_baseline { return none }
  ((to.x - from.x).atan2(from.y - to.y).to_degrees() + 360.0) % 360.0
}
