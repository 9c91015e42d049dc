// Compares the console with its plain version, on small flights.

import hillfly { Camera, Color, Landscape, Machine, Point, Signpost, Specs, Sprite, Trail }
import random
import /plain/machine { PlainMachine }
import /plain/shot { World }

// The ground is low and rough, with a few spikes, so that a wrongly skipped sample would show.
fn random_world(edit rng: random.Rng) -> World {
  (columns, rows) = (1 + rng.below(150), 1 + rng.below(150))
  cell_size = [1, 3, 2000][rng.below(3)]
  (roughness, rarity) = (1 + rng.below(6), [20, 400, 5000][rng.below(3)])
  heights = List.filled_by(columns * rows, _ => {
    u16(rng.below(cell_size * if rng.below(rarity) == 0 { 32 } else { roughness }))
  })

  colors = List<Color>.filled_by(columns * rows, _ => u32(rng.below(1 << 24)))
  signs = List.filled_by(rng.below(3) * 4, _ => Signpost {
    x: F64(rng.below(columns * 8)) / 8.0,
    y: F64(rng.below(rows * 8)) / 8.0,
    height: u16(rng.below(cell_size * 30)),
    sprite: Sprite.new(2, [0xff_0000, none, 0x00_ff00, 0x00_00ff, none, u32(rng.below(1 << 24))]),
  })

  (width, height) = (1 + rng.below(20), 1 + rng.below(20))
  specs = Specs {
    width,
    height,
    view_distance: 1 + rng.below(160),
    cycle_budget: width * (80 + height + rng.below([50, 500, 2000][rng.below(3)])),
    tile_slots: rng.below(20),
    load_rate: rng.below(8000),
  }

  World { columns, rows, heights, colors, cell_size, signs, specs }
}

// Smooth hills hide long stretches of ground from a wide screen, and a crowd of signposts.
fn hilly_world(edit rng: random.Rng) -> World {
  world = random_world(edit rng)
  (wavelength, relief) = (F64(2 + rng.below(20)), F64(world.cell_size * (1 + rng.below(15))))
  heights = List.filled_by(world.heights.size, i => {
    wave = (F64(i % world.columns) / wavelength).sin() * (F64(i / world.columns) / 9.0).cos()
    u16(((1.0 + wave) * relief).to_int_clamped(0, 65_535))
  })

  signs = List.filled_by(rng.below(50), i => Signpost {
    x: F64(rng.below(world.columns)),
    y: F64(rng.below(world.rows)),
    height: u16(rng.below(world.cell_size * 12)),
    sprite: Sprite.signboard("{i}"),
  })

  (width, height) = (16 + rng.below(24), 1 + rng.below(24))
  cycle_budget = width * (80 + height + rng.below(700))
  World { ..world, heights, signs, specs: Specs { ..world.specs, width, height, cycle_budget } }
}

test "a flight's frames and reports are those of the plain version" (seed: u32) {
  set_time_limit(120s)
  var rng = random.new(seed)
  world = random_world(edit rng)
  expect_plain_flight(world, edit rng, frames: 4)
}

test "a flight among hills, on a wider screen, is the plain version's" (seed: u32) {
  set_time_limit(120s)
  var rng = random.new(seed)
  world = hilly_world(edit rng)
  expect_plain_flight(world, edit rng, frames: 2)
}

// The points are on a coarse grid, so that they repeat and marks tie.
fn random_trail(world: World, edit rng: random.Rng) -> Trail {
  points = List.filled_by(1 + rng.below(4), _ => Point {
    x: F64(rng.below(6) * world.columns) / 6.0,
    y: F64(rng.below(6) * world.rows) / 6.0,
  })

  Trail { points, color: u32(rng.below(1 << 24)), thickness: 1 + rng.below(8) }
}

test "a flight with trails is the plain version's" (seed: u32, is_hilly: Bool) {
  set_time_limit(120s)
  var rng = random.new(seed)
  var world = if is_hilly { hilly_world(edit rng) } else { random_world(edit rng) }
  world.trails = List.filled_by(1 + rng.below(4), _ => random_trail(world, edit rng))
  expect_plain_flight(world, edit rng, frames: 3)
}

fn expect_plain_flight(world: World, edit rng: random.Rng, frames: Size) {
  land = Landscape.new(world.columns, world.heights, world.colors, world.cell_size)
  var machine = Machine.with_trails(land, world.trails, world.specs, world.signs)
  var plain = PlainMachine.new(world)
  for _ in 0..frames {
    camera = Camera {
      x: F64(rng.below(world.columns * 4 + 80) - 40) / 4.0,
      y: F64(rng.below(world.rows * 4 + 80) - 40) / 4.0,
      altitude: F64(world.cell_size * (rng.below(100) - 2)) / 4.0,
      heading: F64(if rng.below(4) == 0 { 45 * rng.below(8) } else { rng.below(360) }),
      pitch: F64(rng.below(60) - 40),
    }

    expect machine.draw(camera) == plain.draw(camera)
  }
}
