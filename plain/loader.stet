// A plain version of the loader, which ranks and sorts every tile in every frame.

import hillfly { Camera, Specs }
import ./numbers { fixed, forward }

// A tile's row and column.
pub type Tile = (Int, Int)

data Transfer { tile: Tile, slot: Size, cells_left: Int }

pub type PlainLoader {
  across: Int,
  down: Int,
  view_distance: Int,
  pub readonly slots: List<Tile?>,
  transfer: Transfer? = none,
}

pub fn PlainLoader.new(columns: Int, rows: Int, specs: Specs) -> PlainLoader {
  (across, down) = (columns.ceil_div(32), rows.ceil_div(32))
  slots = List<Tile?>.filled(min(specs.tile_slots, across * down), none)
  PlainLoader { across, down, view_distance: specs.view_distance, slots }
}

fn PlainLoader.remoteness(self, camera: Camera, tile: Tile) -> Int {
  (forward_x, forward_y) = forward(camera)
  east = (tile.1 * 32 + 16) * 65_536 - fixed(camera.x)
  south = (tile.0 * 32 + 16) * 65_536 - fixed(camera.y)
  ahead = (east * forward_x + south * forward_y).floor_div(65_536) / 65_536
  right = (south * forward_x - east * forward_y).floor_div(65_536) / 65_536
  is_in_view = right.abs() <= ahead + 34 and ahead <= @view_distance + 34
  (ahead * ahead + right * right) * if is_in_view { 1 } else { 16 }
}

fn PlainLoader.is_around(self, camera: Camera, tile: Tile) -> Bool {
  radius = @view_distance * 65_536 * 3 / 2
  [(fixed(camera.y), tile.0), (fixed(camera.x), tile.1)].all(((middle, at)) => {
    (middle - radius).floor_div(32 * 65_536) <= at <= (middle + radius).floor_div(32 * 65_536)
  })
}

// Returns how many tiles it finished.
pub fn PlainLoader.run(edit self, camera: Camera, cells: Int) -> Int {
  var left = cells, finished = 0
  if @transfer.take() is some(transfer) {
    if not @advance(transfer, edit left) { return 0 }
    finished += 1
  }

  missing = List
    .filled_by(@across * @down, i => (i / @across, i % @across))
    .filter(tile => @is_around(camera, tile) and not @slots.has(tile))
    .map(tile => (@remoteness(camera, tile), tile))
    .sorted()

  slots = List
    .filled_by(@slots.size, slot => {
      (-(@slots[slot].map(tile => @remoteness(camera, tile)) else Int.max_value()), slot)
    })
    .sorted()

  for i in 0..min(missing.size, slots.size) {
    if left == 0 or missing[i].0 >= -slots[i].0 { break }
    @slots[slots[i].1] = none
    transfer = Transfer { tile: missing[i].1, slot: slots[i].1, cells_left: 1024 }
    if not @advance(transfer, edit left) { break }
    finished += 1
  }

  finished
}

fn PlainLoader.advance(edit self, transfer: Transfer, edit cells: Int) -> Bool {
  if cells < transfer.cells_left {
    @transfer = Transfer { ..transfer, cells_left: transfer.cells_left - cells }
    return false
  }

  cells -= transfer.cells_left
  @slots[transfer.slot] = transfer.tile
  true
}
