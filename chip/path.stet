// Fills in a camera path between waypoints.

import ./view { Camera }

pub fn glide(waypoints: [Camera], frames_per_leg: Size) -> List<Camera> {
  require frames_per_leg > 0

  var path = List<Camera>()
  for i in 1..waypoints.size {
    path.push(waypoints[i - 1])
    for frame in 1..frames_per_leg {
      path.push(between(waypoints[i - 1], waypoints[i], F64(frame) / F64(frames_per_leg)))
    }
  }

  path.extend(waypoints.last_items(1))
  path
}

fn between(from: Camera, to: Camera, part: F64) -> Camera {
  // Whole turns come off first, since a large heading would swallow a small change.
  heading = from.heading % 360.0
  turn = to.heading % 360.0 - heading
  Camera {
    x: from.x + (to.x - from.x) * part,
    y: from.y + (to.y - from.y) * part,
    altitude: from.altitude + (to.altitude - from.altitude) * part,
    heading: heading + (turn - (turn / 360.0).round() * 360.0) * part,
    pitch: from.pitch + (to.pitch - from.pitch) * part,
  }
}
