// Compares the loader with a plain version, which ranks and sorts every tile in every frame.

import hillfly { Camera, Color, Landscape, Machine, Specs }
import random

// A tile's row and column.
type Tile = (Int, Int)

data Transfer { tile: Tile, slot: Size, cells_left: Int }

data PlainLoader {
  across: Int,
  down: Int,
  view_distance: Int,
  slots: List<Tile?>,
  transfer: Transfer? = none,
}

fn fixed(number: F64) -> Int {
  (number * 65_536.0).round().to_int() else panic("it's finite")
}

fn PlainLoader.remoteness(self, camera: Camera, tile: Tile) -> Int {
  heading = camera.heading.to_radians()
  (forward_x, forward_y) = (fixed(heading.sin()), fixed(-heading.cos()))
  east = (tile.1 * 32 + 16) * 65_536 - fixed(camera.x)
  south = (tile.0 * 32 + 16) * 65_536 - fixed(camera.y)
  ahead = (east * forward_x + south * forward_y).floor_div(65_536) / 65_536
  right = (south * forward_x - east * forward_y).floor_div(65_536) / 65_536
  is_in_view = right.abs() <= ahead + 34 and ahead <= @view_distance + 34
  (ahead * ahead + right * right) * if is_in_view { 1 } else { 16 }
}

fn PlainLoader.is_around(self, camera: Camera, tile: Tile) -> Bool {
  radius = @view_distance * 65_536 * 3 / 2
  [(fixed(camera.y), tile.0), (fixed(camera.x), tile.1)].all(((middle, at)) => {
    (middle - radius).floor_div(32 * 65_536) <= at <= (middle + radius).floor_div(32 * 65_536)
  })
}

// Returns how many tiles it finished.
fn PlainLoader.run(edit self, camera: Camera, cells: Int) -> Int {
  var left = cells, finished = 0
  if @transfer.take() is some(transfer) {
    if not @advance(transfer, edit left) { return 0 }
    finished += 1
  }

  missing = List
    .filled_by(@across * @down, i => (i / @across, i % @across))
    .filter(tile => @is_around(camera, tile) and not @slots.has(tile))
    .map(tile => (@remoteness(camera, tile), tile))
    .sorted()

  slots = List
    .filled_by(@slots.size, slot => {
      (-(@slots[slot].map(tile => @remoteness(camera, tile)) else Int.max_value()), slot)
    })
    .sorted()

  for i in 0..min(missing.size, slots.size) {
    if left == 0 or missing[i].0 >= -slots[i].0 { break }
    @slots[slots[i].1] = none
    transfer = Transfer { tile: missing[i].1, slot: slots[i].1, cells_left: 1024 }
    if not @advance(transfer, edit left) { break }
    finished += 1
  }

  finished
}

fn PlainLoader.advance(edit self, transfer: Transfer, edit cells: Int) -> Bool {
  if cells < transfer.cells_left {
    @transfer = Transfer { ..transfer, cells_left: transfer.cells_left - cells }
    return false
  }

  cells -= transfer.cells_left
  @slots[transfer.slot] = transfer.tile
  true
}

test "the same tiles come and go as in the plain version" (seed: u32) {
  set_time_limit(120s)
  var rng = random.new(seed)
  (across, down) = [(1, 1), (3, 4), (10, 9), (70, 1), (2, 40)][rng.below(5)]
  (columns, rows) = (across * 32 - 31, down * 32 - 31)
  cells = columns * rows
  specs = Specs {
    width: 1,
    height: 1,
    cycle_budget: 81,
    view_distance: 1 + rng.below([40, 200, 3000][rng.below(3)]),
    tile_slots: rng.below([5, 40, 100][rng.below(3)]),
    load_rate: rng.below([2000, 9000, 60_000][rng.below(3)]),
  }

  land = Landscape.new(columns, List.filled(cells, u16(0)), List<Color>.filled(cells, 0), 1)
  var machine = Machine.new(land, specs)
  slots = List<Tile?>.filled(min(specs.tile_slots, across * down), none)
  var plain = PlainLoader { across, down, view_distance: specs.view_distance, slots }
  for _ in 0..8 {
    // A camera on a tile's corner or middle that faces along the grid makes many ties.
    (step, turn) = if rng.below(2) == 0 { (16.0, 45.0) } else { (15.37, 44.1) }
    camera = Camera {
      x: F64(rng.below(across * 2 + 8) - 4) * step,
      y: F64(rng.below(down * 2 + 8) - 4) * step,
      altitude: 1.0,
      heading: F64(rng.below(8)) * turn,
    }

    if rng.below(8) == 0 {
      machine.preload(camera)
      _ = plain.run(camera, 1 << 30)
    } else {
      expect machine.draw(camera).tiles_loaded == plain.run(camera, specs.load_rate)
    }

    for i in 0..across * down {
      (row, column) = (i / across, i % across)
      expect machine.is_loaded(column * 32, row * 32) == plain.slots.has((row, column))
    }
  }
}
