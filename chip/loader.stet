// The slow loader, which copies tiles into the tile memory while the chip draws.
//
// What it wants depends only on the camera, and not on what was drawn. A still camera thus ends up
// with a still picture, however small the memory is.

import masks
import ./landscape { Landscape, Side, max_side }
import ./memory { Arrival, TileMemory, changes_slot, new_tiles, nothing_is_new }
import ./patch { tile_side }
import ./shortlist { Entry, Shortlist }
import ./view { Depth, Offset, Position, View, cell, steps_per_cell }

pub const cells_per_tile = tile_side * tile_side

// A tile that's out of view counts as this many times farther away. The nearest of them are still
// loaded, so that they're ready if the camera turns.
const out_of_view_factor = 4

// The view is widened by this many cells, to take in a tile of which only a corner is in it.
const margin = tile_side + 2

// The host rules out this many tiles at a time.
const block = 32

// A tile's row or column.
type TileIndex = Int where 0 <= it < max_side / tile_side

// A tile on its way to a slot. The chip can't see it until all of it has arrived.
type Transfer { arrival: Arrival, cells_done: Size } where cells_done < cells_per_tile

pub type Loader { transfer: Transfer? = none }

pub fn Loader.new() -> Loader { Loader {} }

pub fn Loader.cells_under_way(self) -> Size { @transfer?.cells_done else 0 }

// Copies up to `cells` cells, and returns how many tiles it finished. Time that it has no use for
// isn't saved up.
pub fn Loader.run(
  edit self,
  edit memory: TileMemory,
  land: Landscape,
  view: View,
  reach: Depth,
  cells: Size,
) -> Size {
  proved require identical(land, memory.land)
  claim identical(memory.land, land) and memory.slots.size == old memory.slots.size
  claim result * cells_per_tile + @cells_under_way() <= (old self).cells_under_way() + cells

  // No tile gets into the memory without being counted.
  claim new_tiles(old memory.slots, memory.slots) <= result

  spec start = memory.slots
  proof nothing_is_new(start, start.size)
  var cells_left = cells, finished = 0
  if @transfer.take() is some(transfer) {
    cells_left = @advance(transfer, cells_left) else return 0
    memory.install(land, [transfer.arrival])
    finished += 1
  }

  var arrivals = List<Arrival>()
  for arrival in next_arrivals(memory, view, reach, cells_left.ceil_div(cells_per_tile)) {
    invariant new_tiles(start, memory.slots) + arrivals.size <= finished

    spec before = memory.slots
    memory.evict(arrival.slot)
    proof changes_slot(start, before, arrival.slot, none)
    cells_left = @advance(Transfer { arrival, cells_done: 0 }, cells_left) else break
    arrivals.push(arrival)
    finished += 1
  }

  memory.install(land, arrivals)
  finished
}

// Spends cells on a transfer. Returns those that are left if it finished, and otherwise keeps it.
fn Loader.advance(edit self, transfer: Transfer, cells: Size) -> Size? {
  needed = cells_per_tile - transfer.cells_done
  if cells >= needed { return cells - needed }
  @transfer = Transfer { ..transfer, cells_done: transfer.cells_done + cells }
  none
}

// Pairs the nearest missing tiles with empty slots, and then with the slots of the farthest loaded
// tiles, for as long as the swap is a gain.
fn next_arrivals(memory: TileMemory, view: View, reach: Depth, limit: Size) -> List<Arrival> {
  count = min(limit, memory.slots.size)
  if count == 0 { return [] }

  ranking = Ranking.new(view, reach)
  slots = least_useful_slots(memory, ranking, count)
  var arrivals = List<Arrival>()
  for i, wanted in nearest_missing(memory, ranking, count, -slots[0].rank) {
    if wanted.rank >= -slots[i].rank { break }
    arrivals.push(Arrival { tile: wanted.id, slot: slots[i].id })
  }

  arrivals
}

// Each slot's rank is the negative of its tile's remoteness.
fn least_useful_slots(memory: TileMemory, ranking: Ranking, count: Size) -> List<Entry> {
  across = u32(memory.tiles_across)
  var best = Shortlist.new(count, Int.max_value())
  for slot, held in memory.slots {
    remoteness = held.map(tile => ranking.remoteness(u32(tile) % across, u32(tile) / across))
    best.offer(-(remoteness else Int.max_value()), slot)
  }

  best.in_order()
}

// Returns up to `count` missing tiles whose remoteness is under `bar`.
simd fn nearest_missing(
  memory: TileMemory,
  ranking: Ranking,
  count: Size,
  bar: Int,
) -> List<Entry> {
  // A square of the first radius holds the view at any heading, since the view's far corners are
  // 1.42 times as far away as its middle. Beyond the second, even rounding can't bring a tile under
  // the bar.
  radius = min(ranking.view_distance * cell * 3 / 2, (bar.isqrt() + 8) * cell)
  (west, east) = tiles_around(ranking.view.x, radius, memory.tiles_across)
  (north, south) = tiles_around(ranking.view.y, radius, memory.tiles_down)

  var best = Shortlist.new(count, bar)
  for row in north..=south {
    for first in west..=east by block {
      var found = ranking.may_be_under(best.bar, first, row)
      while found != 0 {
        column = first + found.trailing_zeros()
        if column > east { break }
        found &= found - 1
        tile = row * memory.tiles_across + column
        if not memory.is_loaded(tile) { best.offer(ranking.remoteness(column, row), tile) }
      }
    }
  }

  best.in_order()
}

// Returns the first and last tiles within a radius of a position, along one axis.
fn tiles_around(middle: Position, radius: Int, tiles: Side) -> (Int, Int) {
  first = max((middle - radius).floor_div(tile_side * cell), 0)
  (first, min((middle + radius).floor_div(tile_side * cell), tiles - 1))
}

// `ahead` and `right` lead from the camera to the middle of the first tile.
type Ranking { view: View, view_distance: Int, ahead: Offset, right: Offset }

fn Ranking.new(view: View, reach: Depth) -> Ranking {
  (ahead, right) = view.ahead_and_right(tile_side / 2 * cell, tile_side / 2 * cell)
  Ranking { view, view_distance: reach / steps_per_cell, ahead, right }
}

// Ranks a tile by the square of the distance to its middle.
inline fn Ranking.remoteness(self, column: TileIndex, row: TileIndex) -> Int {
  (x, y) = (column * tile_side, row * tile_side)
  ahead = (@ahead + x * @view.forward_x + y * @view.forward_y) / cell
  right = (@right + y * @view.forward_x - x * @view.forward_y) / cell
  is_in_view = (right.abs() <= ahead + margin) & (ahead <= @view_distance + margin)
  factor = if is_in_view { 1 } else { out_of_view_factor }
  (ahead * ahead + right * right) * factor * factor
}

// Returns a bit for each of a block of tiles along a row, which is 0 only if its remoteness isn't
// under the bar. The distances aren't rounded as `remoteness` rounds them, so they get some slack.
inline fn Ranking.may_be_under(self, bar: Int, first: TileIndex, row: TileIndex) -> u32 {
  (x, y) = (first * tile_side, row * tile_side)
  first_ahead = F32(@ahead + x * @view.forward_x + y * @view.forward_y) / F32(cell)
  first_right = F32(@right + y * @view.forward_x - x * @view.forward_y) / F32(cell)
  ahead_step = F32(tile_side * @view.forward_x) / F32(cell)
  right_step = F32(-tile_side * @view.forward_y) / F32(cell)

  slack: F32 = 3.0
  in_view_limit = F32(bar).sqrt() + slack
  out_of_view_limit = F32(bar).sqrt() / F32(out_of_view_factor) + slack
  (wide_margin, farthest) = (F32(margin) + slack, F32(@view_distance + margin) + slack)
  masks.bitmask_x32(k => {
    (ahead, right) = (first_ahead + F32(k) * ahead_step, first_right + F32(k) * right_step)
    may_be_in_view = (right.abs() <= ahead + wide_margin) & (ahead <= farthest)
    limit = if may_be_in_view { in_view_limit } else { out_of_view_limit }
    ahead * ahead + right * right <= limit * limit
  })
}
