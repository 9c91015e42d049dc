// Flies large flights on both the console and its plain version, and stops at a frame that differs.

import hillfly { Camera, Color, Landscape, Machine, Signpost, Specs, Sprite }
import ./odd_flight { Flight, Leg }
import ./valley
import /plain/machine { PlainMachine }
import /plain/shot { World }

fn main() {
  [first, end] = Env.args().filter_map(word => word.to_int()) else panic("usage: compare FIRST END")
  for seed in first..end {
    flight = Flight.random(seed)
    compare("flight {seed}", flight.world, flight.legs)
    marked = flight.with_trails(seed)
    compare("flight {seed} with trails", marked.world, marked.legs)
  }

  var world = valley_world(4096)
  legs = List.filled_by(4, i => valley_leg(world, i))
  large = Specs {
    width: 1920,
    height: 1080,
    view_distance: 2000,
    cycle_budget: 20_000_000,
    tile_slots: 2048,
    load_rate: 32 * 1024,
  }

  for specs in [Specs {}, Specs { cycle_budget: 150_000 }, large] {
    (world.specs, world.trails) = (specs, [])
    compare("the valley in {specs.cycle_budget} cycles", world, legs)
    world.trails = [valley.trail(world.rows)]
    compare("the valley's trail in {specs.cycle_budget} cycles", world, legs)
  }
}

fn compare(name: Str, world: World, legs: [Leg]) {
  land = Landscape.new(world.columns, world.heights, world.colors, world.cell_size)
  var machine = Machine.with_trails(land, world.trails, world.specs, world.signs)
  var plain = PlainMachine.new(world)
  for i, Leg { camera, preloads } in legs {
    if preloads {
      machine.preload(camera)
      plain.preload(camera)
    }

    if machine.draw(camera) != plain.draw(camera) {
      panic("frame {i} of {name} isn't the plain version's")
    }
  }
}

// The benchmark's map and signposts.
fn valley_world(side: Size) -> World {
  land = valley.survey(side)
  World {
    columns: side,
    rows: side,
    heights: List.filled_by(side * side, i => land.height(i % side, i / side)),
    colors: List<Color>.filled_by(side * side, i => land.color(i % side, i / side)),
    cell_size: land.cell_size,
    signs: List.filled_by(2000, i => {
      y = (F64(i) + 0.5) * F64(side) / 2000.0
      x = valley.trail_x(side, y) + F64(i * 37 % 61 - 30)
      Signpost { x, y, height: u16(20 + i % 4 * 10), sprite: Sprite.signboard("Post {i}") }
    }),
    specs: Specs {},
  }
}

// The camera climbs, and jumps north far enough that only some of its tiles are loaded.
fn valley_leg(world: World, number: Size) -> Leg {
  y = world.rows - 100 - 90 * number
  x = valley.trail_x(world.rows, F64(y))
  ground = world.heights[y * world.columns + x.to_int_clamped(0, world.columns - 1)]
  altitude = F64(ground) + 40.0 + 250.0 * F64(number)
  camera = Camera { x, y: F64(y), altitude, heading: 23.0 * F64(number) - 30.0, pitch: -6.0 }
  Leg { camera, preloads: number == 0 }
}
