// Checks the cameras for random trails against the rules, and against the plain version's ground.

import hillfly { Camera, Color, Following, Landscape, Machine, Point, Specs, Trail, follow }
import math { tau }
import random
import /plain/numbers { fixed }
import /plain/shot { Shot, World }
import /plain/trail { distances_along, gap, length_of, point_along }
import ./scenes { flat_field, small }

fn rough_world(edit rng: random.Rng) -> World {
  (columns, rows, relief) = (1 + rng.below(64), 1 + rng.below(64), [3, 500, 65_536][rng.below(3)])
  heights = List.filled_by(columns * rows, _ => u16(rng.below(relief)))
  colors = List<Color>.filled(columns * rows, 0)
  World { columns, rows, heights, colors, cell_size: 10, signs: [], specs: Specs {} }
}

fn random_trail(world: World, edit rng: random.Rng) -> Trail {
  points = List.filled_by(1 + rng.below(5), _ => Point {
    x: F64(rng.below(world.columns * 10)) / 10.0,
    y: F64(rng.below(world.rows * 10)) / 10.0,
  })

  Trail { points, color: 0 }
}

fn random_settings(edit rng: random.Rng) -> Following {
  Following {
    speed: F64(10 + rng.below(90)) / 10.0,
    look: 0.1 + rng.float() * 30.0,
    clearance: rng.float() * 200.0,
    climb: rng.float() * [0.0, 10.0, 5000.0][rng.below(3)],
  }
}

// Returns the ground at the map's nearest point to a camera, with no tile loaded or with all of
// them, whichever is higher.
fn nearest_ground(camera: Camera, world: World) -> F64 {
  coarse = Shot { world, camera, loaded: Set() }
  full = Shot { world, camera, loaded: Set.of([(0, 0), (0, 1), (1, 0), (1, 1)]) }
  (x, y) = (fixed(max(camera.x, 0.0)), fixed(max(camera.y, 0.0)))
  (east, south) = (min(x, world.columns * 65_536 - 1), min(y, world.rows * 65_536 - 1))
  F64(max(coarse.height(east, south), full.height(east, south))) / 256.0
}

test "each camera stands back from its place, faces along the trail, and is as low as it may be" (
  seed: u32,
) {
  var rng = random.new(seed)
  world = rough_world(edit rng)
  trail = random_trail(world, edit rng)
  how = Following { ..random_settings(edit rng), back: each(0.0, 30.0) * rng.float() }
  cameras = follow(Landscape.new(world.columns, world.heights, world.colors, 10), trail, how)
  distances = distances_along(trail, how.speed)
  expect cameras.size == distances.size

  // A camera clears the ground at its place, and the nearest to where it stands.
  places = distances.map(distance => point_along(trail, distance))
  floors = List.filled_by(cameras.size, i => {
    above_place = Camera { ..cameras[i], x: places[i].x, y: places[i].y }
    max(nearest_ground(above_place, world), nearest_ground(cameras[i], world)) + how.clearance
  })

  for i, camera in cameras {
    // Going forward by `back` brings it to its place.
    heading = camera.heading.to_radians()
    ahead = Point { x: camera.x + how.back * heading.sin(), y: camera.y - how.back * heading.cos() }
    expect gap(ahead, places[i]) < 1e-9

    // Every other camera's floor, less the climb from here to there, is a floor for this one.
    needs =
      List.filled_by(floors.size, j => floors[j] - how.climb * (distances[j] - distances[i]).abs())
    expect camera.altitude >= floors[i] and needs.all(need => camera.altitude > need - 1e-6)
    expect needs.any(need => camera.altitude < need + 1e-6)
  }

  expect_headings(cameras, trail, how)
}

fn expect_headings(cameras: [Camera], trail: Trail, how: Following) {
  // For each camera, how far east and south it is from the place back to the place on.
  ways = distances_along(trail, how.speed).map(distance => {
    (back, on) = (point_along(trail, distance - how.look), point_along(trail, distance + how.look))
    between = min(how.look, distance) + min(how.look, length_of(trail) - distance)
    if gap(back, on) < 0.01 or gap(back, on) < between / 16.0 { return none }
    some((on.x - back.x, on.y - back.y))
  })

  for i, camera in cameras {
    expect 0.0 <= camera.heading < 360.0
    if ways[i] is some((east, south)) {
      (heading, apart) = (camera.heading.to_radians(), east.hypot(south))
      expect (apart * heading.sin() - east).hypot(apart * heading.cos() + south) < 1e-9
    } else if ways[..i].any(way => way is not none) {
      expect camera.heading == cameras[i - 1].heading
    } else if ways.find_where(way => way is not none) is some(first) {
      expect camera.heading == cameras[first].heading
    } else {
      expect camera.heading == 0.0
    }
  }
}

fn moved(from: Point, cells: F64, angle: F64) -> Point {
  Point { x: from.x + cells * angle.sin(), y: from.y - cells * angle.cos() }
}

// Returns a walk that rests at about half of its stops, and wanders up to `radius` cells from each.
fn with_rests(stops: [Point], radius: F64, edit rng: random.Rng) -> Trail {
  var points = List<Point>()
  for stop in stops {
    for _ in 0..1 + rng.below(2) * rng.below(300) {
      points.push(moved(stop, radius * rng.float(), tau * rng.float()))
    }
  }

  Trail { points, color: 0 }
}

test "headings keep to the rule on walks that turn and rest" (seed: u32) {
  var rng = random.new(seed)
  stops = List.filled_by(1 + rng.below(4), _ => Point {
    x: 2.0 + rng.float() * 60.0,
    y: 2.0 + rng.float() * 60.0,
  })

  trail = with_rests(stops, 2.0 * rng.float(), edit rng)
  how = random_settings(edit rng)
  expect_headings(follow(flat_field(), trail, how), trail, how)
}

test "on a straight walk, every camera faces the way that it goes, wherever it rests" (seed: u32) {
  var rng = random.new(seed)
  way = tau * rng.float()
  stops = [-30.0, 60.0 * rng.float() - 30.0, 30.0].map(cells => {
    moved(Point { x: 32.0, y: 32.0 }, cells, way)
  })

  // Half a cell of wander can turn the line between places 1.25 cells apart by under 24 degrees.
  trail = with_rests(stops, 0.25, edit rng)
  for camera in follow(flat_field(), trail, Following { speed: 1.0 + 4.0 * rng.float() }) {
    expect (camera.heading.to_radians() - way).cos() > 24.0.to_radians().cos()
  }
}

test "standing back turns no camera, lowers none, and raises them only if one needs it" (
  seed: u32,
) {
  var rng = random.new(seed)
  world = rough_world(edit rng)
  land = Landscape.new(world.columns, world.heights, world.colors, 10)
  trail = random_trail(world, edit rng)
  how = random_settings(edit rng)
  above = follow(land, trail, how)
  behind = follow(land, trail, Following { ..how, back: each(3.0, 30.0, 32_700.0) * rng.float() })
  expect behind.size == above.size

  distances = distances_along(trail, how.speed)
  var is_raised = false, needs_raising = false
  for i, camera in behind {
    expect camera.heading == above[i].heading and camera.pitch == above[i].pitch
    expect camera.altitude >= above[i].altitude
    if i > 0 {
      expect (camera.altitude - behind[i - 1].altitude).abs()
        < how.climb * (distances[i] - distances[i - 1]) + 1e-6
    }

    if camera.altitude != above[i].altitude { is_raised = true }
    if above[i].altitude < nearest_ground(camera, world) + how.clearance { needs_raising = true }
  }

  expect is_raised == needs_raising

  var machine = Machine.new(land, Specs { ..small, width: 1, height: 1, view_distance: 1 })
  expect machine.fly(behind).size == behind.size
}
