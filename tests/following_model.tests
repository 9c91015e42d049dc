// Checks the cameras for random trails against the rules, and against the plain version's ground.

import hillfly { Camera, Color, Following, Landscape, Point, Specs, Trail, follow }
import random
import /plain/numbers { fixed }
import /plain/shot { Shot, World }
import /plain/trail { distances_along, gap, point_along }

fn rough_world(edit rng: random.Rng) -> World {
  (columns, rows, relief) = (1 + rng.below(64), 1 + rng.below(64), [3, 500, 65_536][rng.below(3)])
  heights = List.filled_by(columns * rows, _ => u16(rng.below(relief)))
  colors = List<Color>.filled(columns * rows, 0)
  World { columns, rows, heights, colors, cell_size: 10, signs: [], specs: Specs {} }
}

// Returns the ground under a camera, with no tile loaded or with all of them, whichever is higher.
fn ground_under(camera: Camera, world: World) -> F64 {
  coarse = Shot { world, camera, loaded: Set() }
  full = Shot { world, camera, loaded: Set.of([(0, 0), (0, 1), (1, 0), (1, 1)]) }
  (x, y) = (fixed(camera.x), fixed(camera.y))
  F64(max(coarse.height(x, y), full.height(x, y))) / 256.0
}

test "each camera is over its place, faces along the trail, and is as low as it may be" (
  seed: u32,
) {
  var rng = random.new(seed)
  world = rough_world(edit rng)
  points = List.filled_by(1 + rng.below(5), _ => Point {
    x: F64(rng.below(world.columns * 10)) / 10.0,
    y: F64(rng.below(world.rows * 10)) / 10.0,
  })

  trail = Trail { points, color: 0 }
  how = Following {
    speed: F64(10 + rng.below(90)) / 10.0,
    look: 0.1 + rng.float() * 30.0,
    clearance: rng.float() * 200.0,
    climb: rng.float() * [0.0, 10.0, 5000.0][rng.below(3)],
  }

  cameras = follow(Landscape.new(world.columns, world.heights, world.colors, 10), trail, how)
  distances = distances_along(trail, how.speed)
  expect cameras.size == distances.size

  floors = cameras.map(camera => ground_under(camera, world) + how.clearance)
  for i, camera in cameras {
    expect gap(Point { x: camera.x, y: camera.y }, point_along(trail, distances[i])) < 1e-9

    // Every other camera's floor, less the climb from here to there, is a floor for this one.
    needs =
      List.filled_by(floors.size, j => floors[j] - how.climb * (distances[j] - distances[i]).abs())
    expect camera.altitude >= floors[i] and needs.all(need => camera.altitude > need - 1e-6)
    expect needs.any(need => camera.altitude < need + 1e-6)

    back = point_along(trail, distances[i] - how.look)
    on = point_along(trail, distances[i] + how.look)
    (apart, heading) = (gap(back, on), camera.heading.to_radians())
    expect 0.0 <= camera.heading < 360.0
    if apart < 0.01 {
      expect camera.heading == if i == 0 { 0.0 } else { cameras[i - 1].heading }
    } else {
      expect gap(Point { x: back.x + apart * heading.sin(), y: back.y - apart * heading.cos() }, on)
        < 1e-9
    }
  }
}
