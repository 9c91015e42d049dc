// Compares the loader with its plain version.

import hillfly { Camera, Color, Landscape, Machine, Specs }
import random
import /plain/loader { PlainLoader }

test "the same tiles come and go as in the plain version" (seed: u32) {
  set_time_limit(120s)
  var rng = random.new(seed)
  (across, down) = [(1, 1), (3, 4), (10, 9), (70, 1), (2, 40)][rng.below(5)]
  (columns, rows) = (across * 32 - 31, down * 32 - 31)
  cells = columns * rows
  specs = Specs {
    width: 1,
    height: 1,
    cycle_budget: 81,
    view_distance: 1 + rng.below([40, 200, 3000][rng.below(3)]),
    tile_slots: rng.below([5, 40, 100][rng.below(3)]),
    load_rate: rng.below([2000, 9000, 60_000][rng.below(3)]),
  }

  land = Landscape.new(columns, List.filled(cells, u16(0)), List<Color>.filled(cells, 0), 1)
  var machine = Machine.new(land, specs)
  var plain = PlainLoader.new(columns, rows, specs)
  for _ in 0..8 {
    // A camera on a tile's corner or middle that faces along the grid makes many ties.
    (step, turn) = if rng.below(2) == 0 { (16.0, 45.0) } else { (15.37, 44.1) }
    camera = Camera {
      x: F64(rng.below(across * 2 + 8) - 4) * step,
      y: F64(rng.below(down * 2 + 8) - 4) * step,
      altitude: 1.0,
      heading: F64(rng.below(8)) * turn,
    }

    if rng.below(8) == 0 {
      machine.preload(camera)
      _ = plain.run(camera, 1 << 30)
    } else {
      expect machine.draw(camera).tiles_loaded == plain.run(camera, specs.load_rate)
    }

    for i in 0..across * down {
      (row, column) = (i / across, i % across)
      expect machine.is_loaded(column * 32, row * 32) == plain.slots.has((row, column))
    }
  }
}
