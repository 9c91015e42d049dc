// The slow loader, which copies tiles into the tile memory while the chip draws.
//
// What it wants depends only on the camera, and not on what was drawn. A still camera thus ends up
// with a still picture, however small the memory is.

import ./landscape { Landscape }
import ./memory { Tile, TileMemory }
import ./patch { tile_side }
import ./view { Depth, View, cell, steps_per_cell }

pub const cells_per_tile = tile_side * tile_side

// A tile that's out of view counts as this many times farther away. The nearest of them are still
// loaded, so that they're ready if the camera turns.
const out_of_view_factor = 4

// A tile on its way to a slot. The chip can't see it until all of it has arrived.
type Transfer { tile: Tile, slot: Size, cells_done: Size } where cells_done < cells_per_tile

pub type Loader { transfer: Transfer? = none }

pub fn Loader.new() -> Loader { Loader {} }

pub fn Loader.cells_under_way(self) -> Size { @transfer?.cells_done else 0 }

// Copies up to `cells` cells, and returns how many tiles it finished. Time that it has no use for
// isn't saved up.
pub fn Loader.run(
  edit self,
  edit memory: TileMemory,
  land: Landscape,
  view: View,
  reach: Depth,
  cells: Size,
) -> Size {
  claim result * cells_per_tile + @cells_under_way() <= (old self).cells_under_way() + cells

  var cells_left = cells, finished = 0
  if @transfer.take() is some(transfer) {
    cells_left = @advance(transfer, edit memory, land, cells_left) else return 0
    finished += 1
  }

  for transfer in next_transfers(memory, view, reach, cells_left.ceil_div(cells_per_tile)) {
    memory.evict(transfer.slot)
    cells_left = @advance(transfer, edit memory, land, cells_left) else return finished
    finished += 1
  }

  finished
}

// Spends cells on a transfer. Returns those that are left if it finished, and otherwise keeps it.
fn Loader.advance(
  edit self,
  transfer: Transfer,
  edit memory: TileMemory,
  land: Landscape,
  cells: Size,
) -> Size? {
  needed = cells_per_tile - transfer.cells_done
  if cells < needed {
    @transfer = Transfer { ..transfer, cells_done: transfer.cells_done + cells }
    return none
  }

  memory.install(land, transfer.tile, transfer.slot)
  cells - needed
}

// Pairs the nearest missing tiles with empty slots, and then with the slots of the farthest loaded
// tiles, for as long as the swap is a gain.
fn next_transfers(memory: TileMemory, view: View, reach: Depth, limit: Size) -> List<Transfer> {
  claim every transfer in result { transfer.cells_done == 0 }

  var missing = List<(Int, Tile)>()
  for tile in tiles_around(memory, view, reach) {
    if not memory.is_loaded(tile) { missing.push((remoteness(memory, view, reach, tile), tile)) }
  }

  var slots = List<(Int, Size)>()
  for slot, held in memory.slots {
    worth = if held is some(tile) { remoteness(memory, view, reach, tile) } else { Int.max_value() }
    slots.push((worth, slot))
  }

  missing.sort_by_int(((distance, _)) => distance)
  slots.sort_by_int(((distance, _)) => -distance)

  var transfers = List<Transfer>()
  for i in 0..min(limit, min(missing.size, slots.size)) {
    ((wanted_distance, tile), (held_distance, slot)) = (missing[i], slots[i])
    if wanted_distance >= held_distance { break }
    transfers.push(Transfer { tile, slot, cells_done: 0 })
  }

  transfers
}

// Returns the tiles in a square that holds the view at any heading. The view's far corners are 1.42
// times as far away as its middle.
fn tiles_around(memory: TileMemory, view: View, reach: Depth) -> List<Tile> {
  radius = reach * cell / steps_per_cell * 3 / 2
  west = max((view.x - radius).floor_div(tile_side * cell), 0)
  east = min((view.x + radius).floor_div(tile_side * cell), memory.tiles_across - 1)
  north = max((view.y - radius).floor_div(tile_side * cell), 0)
  south = min((view.y + radius).floor_div(tile_side * cell), memory.tiles_down - 1)

  var tiles = List<Tile>()
  for row in north..=south {
    for column in west..=east { tiles.push(row * memory.tiles_across + column) }
  }

  tiles
}

// Ranks a tile by the square of the distance to its middle.
fn remoteness(memory: TileMemory, view: View, reach: Depth, tile: Tile) -> Int {
  x = tile % memory.tiles_across * tile_side + tile_side / 2
  y = tile / memory.tiles_across * tile_side + tile_side / 2
  (exact_ahead, exact_right) = view.ahead_and_right(x * cell, y * cell)
  (ahead, right) = (exact_ahead / cell, exact_right / cell)

  // The margin takes in a tile of which only a corner is in view.
  margin = tile_side + 2
  is_in_view = right.abs() <= ahead + margin and ahead <= reach / steps_per_cell + margin
  factor = if is_in_view { 1 } else { out_of_view_factor }
  (ahead * ahead + right * right) * factor * factor
}
