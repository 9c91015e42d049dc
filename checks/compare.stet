// Flies large flights on both the console and its plain version, and stops at a frame that differs.

import hillfly { Camera, Color, Landscape, Machine, Specs }
import ./odd_flight { Flight, Leg }
import /bench/workload { large_console, side, signposts }
import /demo/valley
import /plain/machine { PlainMachine }
import /plain/shot { World }

fn main() {
  [first, end] = Env.args().filter_map(word => word.to_int()) else panic("usage: compare FIRST END")
  for seed in first..end {
    flight = Flight.random(seed)
    compare("flight {seed}", flight.world, flight.legs)
    marked = flight.with_trails(seed)
    compare("flight {seed} with trails", marked.world, marked.legs)
  }

  var world = valley_world()
  legs = List.filled_by(4, i => valley_leg(world, i))

  for specs in [Specs {}, Specs { cycle_budget: 150_000 }, large_console] {
    (world.specs, world.trails) = (specs, [])
    compare("the valley in {specs.cycle_budget} cycles", world, legs)
    world.trails = [valley.trail(world.rows)]
    compare("the valley's trail in {specs.cycle_budget} cycles", world, legs)
  }
}

fn compare(name: Str, world: World, legs: [Leg]) {
  land = Landscape.new(world.columns, world.heights, world.colors, world.cell_size)
  var machine = Machine.with_trails(land, world.trails, world.specs, world.signs)
  var plain = PlainMachine.new(world)
  for i, Leg { camera, preloads } in legs {
    if preloads {
      machine.preload(camera)
      plain.preload(camera)
    }

    if machine.draw(camera) != plain.draw(camera) {
      panic("frame {i} of {name} isn't the plain version's")
    }
  }
}

// The benchmark's map and signposts.
fn valley_world() -> World {
  land = valley.survey(side)
  World {
    columns: side,
    rows: side,
    heights: List.filled_by(side * side, i => land.height(i % side, i / side)),
    colors: List<Color>.filled_by(side * side, i => land.color(i % side, i / side)),
    cell_size: land.cell_size,
    signs: signposts(),
    specs: Specs {},
  }
}

// The camera climbs, and jumps north far enough that only some of its tiles are loaded.
fn valley_leg(world: World, number: Size) -> Leg {
  y = world.rows - 100 - 90 * number
  x = valley.trail_x(world.rows, F64(y))
  ground = world.heights[y * world.columns + x.to_int_clamped(0, world.columns - 1)]
  altitude = F64(ground) + 40.0 + 250.0 * F64(number)
  camera = Camera { x, y: F64(y), altitude, heading: 23.0 * F64(number) - 30.0, pitch: -6.0 }
  Leg { camera, preloads: number == 0 }
}
