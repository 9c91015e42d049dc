// The slow loader, which copies tiles into the tile memory while the chip draws.
//
// What it wants depends only on the camera, and not on what was drawn. A still camera thus ends up
// with a still picture, however small the memory is.

import ./landscape { Landscape, Side, max_side }
import ./memory { Tile, TileMemory }
import ./patch { tile_side }
import ./shortlist { Entry, Shortlist }
import ./view { Depth, Offset, Position, View, cell, steps_per_cell }

pub const cells_per_tile = tile_side * tile_side

// A tile that's out of view counts as this many times farther away. The nearest of them are still
// loaded, so that they're ready if the camera turns.
const out_of_view_factor = 4

// A tile's row or column.
type TileIndex = Int where 0 <= it < max_side / tile_side

// A tile on its way to a slot. The chip can't see it until all of it has arrived.
type Transfer { tile: Tile, slot: Size, cells_done: Size } where cells_done < cells_per_tile

pub type Loader { transfer: Transfer? = none }

pub fn Loader.new() -> Loader { Loader {} }

pub fn Loader.cells_under_way(self) -> Size { @transfer?.cells_done else 0 }

// Copies up to `cells` cells, and returns how many tiles it finished. Time that it has no use for
// isn't saved up.
pub fn Loader.run(
  edit self,
  edit memory: TileMemory,
  land: Landscape,
  view: View,
  reach: Depth,
  cells: Size,
) -> Size {
  claim result * cells_per_tile + @cells_under_way() <= (old self).cells_under_way() + cells

  var cells_left = cells, finished = 0
  if @transfer.take() is some(transfer) {
    cells_left = @advance(transfer, edit memory, land, cells_left) else return 0
    finished += 1
  }

  for transfer in next_transfers(memory, view, reach, cells_left.ceil_div(cells_per_tile)) {
    memory.evict(transfer.slot)
    cells_left = @advance(transfer, edit memory, land, cells_left) else return finished
    finished += 1
  }

  finished
}

// Spends cells on a transfer. Returns those that are left if it finished, and otherwise keeps it.
fn Loader.advance(
  edit self,
  transfer: Transfer,
  edit memory: TileMemory,
  land: Landscape,
  cells: Size,
) -> Size? {
  needed = cells_per_tile - transfer.cells_done
  if cells < needed {
    @transfer = Transfer { ..transfer, cells_done: transfer.cells_done + cells }
    return none
  }

  memory.install(land, transfer.tile, transfer.slot)
  cells - needed
}

// Pairs the nearest missing tiles with empty slots, and then with the slots of the farthest loaded
// tiles, for as long as the swap is a gain.
fn next_transfers(memory: TileMemory, view: View, reach: Depth, limit: Size) -> List<Transfer> {
  claim every transfer in result { transfer.cells_done == 0 }

  count = min(limit, memory.slots.size)
  if count == 0 { return [] }

  ranking = Ranking.new(view, reach)
  slots = least_useful_slots(memory, ranking, count)
  var transfers = List<Transfer>()
  for i, wanted in nearest_missing(memory, ranking, count, -slots[0].rank) {
    if wanted.rank >= -slots[i].rank { break }
    transfers.push(Transfer { tile: wanted.id, slot: slots[i].id, cells_done: 0 })
  }

  transfers
}

// Each slot's rank is the negative of its tile's remoteness.
fn least_useful_slots(memory: TileMemory, ranking: Ranking, count: Size) -> List<Entry> {
  across = u32(memory.tiles_across)
  var best = Shortlist.new(count, Int.max_value())
  for slot, held in memory.slots {
    remoteness = held.map(tile => ranking.remoteness(u32(tile) % across, u32(tile) / across))
    best.offer(-(remoteness else Int.max_value()), slot)
  }

  best.in_order()
}

// Returns up to `count` missing tiles whose remoteness is under `bar`.
fn nearest_missing(memory: TileMemory, ranking: Ranking, count: Size, bar: Int) -> List<Entry> {
  // A square of the first radius holds the view at any heading, since the view's far corners are
  // 1.42 times as far away as its middle. Beyond the second, even rounding can't bring a tile under
  // the bar.
  radius = min(ranking.view_distance * cell * 3 / 2, (bar.isqrt() + 8) * cell)
  (west, east) = tiles_around(ranking.view.x, radius, memory.tiles_across)
  (north, south) = tiles_around(ranking.view.y, radius, memory.tiles_down)

  var best = Shortlist.new(count, bar)
  for row in north..=south {
    for column in west..=east {
      tile = row * memory.tiles_across + column
      if not memory.is_loaded(tile) { best.offer(ranking.remoteness(column, row), tile) }
    }
  }

  best.in_order()
}

// Returns the first and last tiles within a radius of a position, along one axis.
fn tiles_around(middle: Position, radius: Int, tiles: Side) -> (Int, Int) {
  first = max((middle - radius).floor_div(tile_side * cell), 0)
  (first, min((middle + radius).floor_div(tile_side * cell), tiles - 1))
}

// `ahead` and `right` lead from the camera to the middle of the first tile.
type Ranking { view: View, view_distance: Int, ahead: Offset, right: Offset }

fn Ranking.new(view: View, reach: Depth) -> Ranking {
  (ahead, right) = view.ahead_and_right(tile_side / 2 * cell, tile_side / 2 * cell)
  Ranking { view, view_distance: reach / steps_per_cell, ahead, right }
}

// Ranks a tile by the square of the distance to its middle.
inline fn Ranking.remoteness(self, column: TileIndex, row: TileIndex) -> Int {
  (x, y) = (column * tile_side, row * tile_side)
  ahead = (@ahead + x * @view.forward_x + y * @view.forward_y) / cell
  right = (@right + y * @view.forward_x - x * @view.forward_y) / cell

  // The margin takes in a tile of which only a corner is in view.
  margin = tile_side + 2
  is_in_view = (right.abs() <= ahead + margin) & (ahead <= @view_distance + margin)
  factor = if is_in_view { 1 } else { out_of_view_factor }
  (ahead * ahead + right * right) * factor * factor
}
