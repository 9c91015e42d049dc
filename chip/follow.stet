// Makes a camera path that follows a trail from above.

import math { exact_sum }
import ./clearance {
  clears_ground_under, clears_nearest_ground, floor_over_place_and_spot, higher_is_clear,
  lowest_altitudes, max_clearance,
}
import ./landscape { Landscape }
import ./trail { BadTrail, Legs, Point, Route, Trail, check_total_length }
import ./view { BadCamera, Camera, is_pitch, to_position }

const max_cameras = 1_000_000
const north = 0.0

// Places that are fewer cells apart than this don't give a heading.
const least_baseline = 0.01

// Nor do places whose gap is under this part of the trail between them. A receiver's wander at a
// rest stop adds length to a trail, and gets nowhere.
const least_progress = 1.0 / 16.0

pub data Following {
  speed: F64 = 2.0,        // Cells along the trail from one camera to the next.
  look: F64 = 20.0,        // The heading points from this many cells back to this many on.
  clearance: F64 = 100.0,  // The least height above the ground, in the unit of the map's heights.
  climb: F64 = 5.0,        // The most that the altitude changes for each cell along the trail.
  pitch: F64 = -15.0,      // Degrees above level.
  back: F64 = 0.0,         // Cells that a camera stands behind its place, opposite its heading.
}

pub type BadFollowing =
  | speed
  | look
  | clearance
  | climb
  | pitch
  | too_many_cameras
  | back
  | too_far_back

BadFollowing is Shown {
  fn text(self) -> Text {
    match self {
      :speed => "the speed must be finite and over 0"
      :look => "the look must be finite and over 0"
      :clearance => "the clearance must be from 0 to {max_clearance}"
      :climb => "the climb must be finite and at least 0"
      :pitch => "{BadCamera.pitch}"
      :too_many_cameras => "at this speed, the trail would need over {max_cameras} cameras"
      :back => "the back must be finite and at least 0"
      :too_far_back => "the back is too far, since {BadCamera.position}"
    }
  }
}

fn Following.check(self) fails BadFollowing {
  if not (@speed.is_finite() and @speed > 0.0) { fail :speed }
  if not (@look.is_finite() and @look > 0.0) { fail :look }
  if not (0.0 <= @clearance <= F64(max_clearance)) { fail :clearance }
  if not (@climb.is_finite() and @climb >= 0.0) { fail :climb }
  if not is_pitch(@pitch) { fail :pitch }
  if not (@back.is_finite() and @back >= 0.0) { fail :back }
}

pub fn follow(land: Landscape, trail: Trail, how: Following) -> List<Camera>
    fails BadTrail | BadFollowing {
  claim if succeeds {
    every camera in result {
      clears_nearest_ground(land, camera.x, camera.y, camera.altitude, how.clearance)
    }
  }

  claim if succeeds and how.back == 0.0 {
    every camera in result {
      clears_ground_under(land, camera.x, camera.y, camera.altitude, how.clearance)
    }
  }

  legs = Legs.of(trail, land)
  check_total_length(exact_sum(legs.lengths))
  how.check()
  route = Route.new(legs)
  if route.station_count(how.speed) > F64(max_cameras) { fail BadFollowing.too_many_cameras }

  stations = route.stations(how.speed)
  places = stations.map(distance => route.at(distance))
  headings = headings_at(route, stations, how.look)
  spots = List.filled_by(places.size, i => {
    behind(places[i], headings[i], how.back) else fail BadFollowing.too_far_back
  })

  prove if how.back == 0.0 {
    every i, spot in spots { identical(spot, places[i]) }
  }

  floors = List.filled_by(
    places.size,
    i => floor_over_place_and_spot(land, places[i], spots[i], how.clearance),
  )
  limits = List.filled_by(stations.size - 1, i => how.climb * (stations[i + 1] - stations[i]))
  altitudes = lowest_altitudes(floors, limits)
  prove every i, spot in spots {
    clears_nearest_ground(land, spot.x, spot.y, altitudes[i], how.clearance)
      and (how.back != 0.0
        or clears_ground_under(land, spot.x, spot.y, altitudes[i], how.clearance))
  } by {
    higher_is_clear(land, places[i], floors[i], altitudes[i], how.clearance)
    higher_is_clear(land, spot, floors[i], altitudes[i], how.clearance)
  }

  List.filled_by(spots.size, i => {
    Point { x, y } = spots[i]
    Camera { x, y, altitude: altitudes[i], heading: headings[i], pitch: how.pitch }
  })
}

fn headings_at(route: Route, stations: [F64], look: F64) -> List<F64> {
  // If no station gets a heading, they all face north.
  (first, opening) =
    first_heading(route, stations, look) else return List.filled(stations.size, north)

  // Those before the first that gets one take that.
  var headings = List.filled(stations.size, opening)

  // After it, one that gets none keeps the previous one's.
  for i in first + 1..stations.size {
    headings[i] = heading_at(route, stations[i], look) else headings[i - 1]
  }

  headings
}

// Returns the position of the first station that gets a heading, and that heading.
fn first_heading(route: Route, stations: [F64], look: F64) -> (Size, F64)? {
  for i, distance in stations {
    if heading_at(route, distance, look) is some(heading) { return (i, heading) }
  }

  none
}

// Returns degrees clockwise from north, from 0 up to 360, or none if the trail around this distance
// doesn't show which way the walk goes.
fn heading_at(route: Route, distance: F64, look: F64) -> F64? {
  (start, end) = (max(distance - look, 0.0), min(distance + look, route.length()))
  (from, to) = (route.at(start), route.at(end))
  if from.distance_to(to) < max(least_baseline, least_progress * (end - start)) { return none }
  ((to.x - from.x).atan2(from.y - to.y).to_degrees() + 360.0) % 360.0
}

// Returns the spot that's `back` cells from a place on the map, opposite a heading, or none if a
// console would refuse a camera there.
fn behind(place: Point, heading: F64, back: F64) -> Point? {
  claim if back == 0.0 { identical(result, place) }

  if back == 0.0 { return place }
  angle = heading.to_radians()
  (x, y) = (place.x - back * angle.sin(), place.y + back * angle.cos())
  if to_position(x) is none or to_position(y) is none { return none }
  Point { x, y }
}
