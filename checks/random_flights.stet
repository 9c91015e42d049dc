// Flies random consoles over random maps, and prints a hash of all that they return.

import hillfly { Landscape, Machine }
import ./odd_flight { Flight, Leg }

fn main() {
  [first, end] =
    Env.args().filter_map(word => word.to_int()) else panic("usage: random_flights FIRST END")
  var hash = u64(0)
  for seed in first..end { fly(seed, edit hash) }
  Console.print(hash.hex(16))
}

fn add(edit hash: u64, number: Int) { hash = (hash.rotate_left(5) ^ u64.wrap(number)) *% 1_000_003 }

fn fly(seed: Int, edit hash: u64) {
  Flight { world, legs } = Flight.random(seed)
  land = Landscape.new(world.columns, world.heights, world.colors, world.cell_size)
  var machine = Machine.new(land, world.specs, world.signs)
  for Leg { camera, preloads } in legs {
    if preloads { machine.preload(camera) }
    frame = machine.draw(camera)
    lost = frame.sacrifice
    for byte in frame.ppm() { add(edit hash, byte) }
    for number in [frame.cycles, frame.terrain_pixels, frame.tiles_loaded] {
      add(edit hash, number)
    }

    for number in [lost.full_detail_distance, lost.skipped_samples, lost.coarse_pixels] {
      add(edit hash, number)
    }

    for index in frame.shown_signposts { add(edit hash, index) }
    for index in lost.dropped_signposts { add(edit hash, -1 - index) }
  }
}
