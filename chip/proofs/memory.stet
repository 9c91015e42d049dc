part of memory

spec fn tiles_across_of(land: Landscape) -> Int { (land.columns + tile_side - 1) / tile_side }

spec fn tile_count_of(land: Landscape) -> Int {
  tiles_across_of(land) * ((land.rows + tile_side - 1) / tile_side)
}

spec fn tile_west(tile: Int, land: Landscape) -> Int {
  opaque
  tile % tiles_across_of(land) * tile_side
}

spec fn tile_north(tile: Int, land: Landscape) -> Int {
  opaque
  tile / tiles_across_of(land) * tile_side
}

// The points in a row of coarse patches.
spec fn row_points_of(land: Landscape) -> Int { (land.columns + 127) / 128 * patch_points }

spec fn coarse_points(land: Landscape) -> Int {
  opaque

  claim 0 < result <= 1 << 27

  (land.rows + 127) / 128 * row_points_of(land)
}

spec fn points_of(slots: [Tile?], land: Landscape) -> Int {
  coarse_points(land) + slots.size * patch_points
}

spec fn coarse_address(tile: Int, tiles_across: Side) -> Int {
  opaque
  (row, column) = (tile / tiles_across, tile % tiles_across)
  (row / spacing * ((tiles_across + 3) / spacing) + column / spacing) * patch_points
    + (row % spacing * pitch + column % spacing) * coarse_side
}

proof fn coarse_address_is_coarse(tile: Int, land: Landscape) {
  require 0 <= tile < tile_count_of(land)

  about coarse_address(tile, tiles_across_of(land)), coarse_points(land)
  claim 0 <= coarse_address(tile, tiles_across_of(land)) < coarse_points(land)

  spec row = tile / tiles_across_of(land)
  mul_monotonic(row / spacing + 1, (land.rows + 127) / 128, (land.columns + 127) / 128)
  prove (tiles_across_of(land) + 3) / spacing == (land.columns + 127) / 128
  unfold coarse_points(land)
}

spec fn are_pages_right(pages: [u32], slots: [Tile?], land: Landscape) -> Bool {
  pages.size >= tile_count_of(land)
    and (every slot, held in slots {
      if held is some(tile) {
        tile < tile_count_of(land) and pages[tile] == coarse_points(land) + slot * patch_points
      }
    })
    and every tile in 0..tile_count_of(land) {
      if pages[tile] < coarse_points(land) {
        pages[tile] == coarse_address(tile, tiles_across_of(land))
      } else {
        slots.get((pages[tile] - coarse_points(land)) / patch_points) is some(some(held))
          and held == tile
      }
    }
}

spec fn patch_row_north(point: Int, land: Landscape) -> Int { point / row_points_of(land) * 128 }

spec fn has_coarse_height(heights: [u8], land: Landscape, point: Int) -> Bool {
  height_in(heights, point)
    == coarse_height(land, patch_row_north(point, land), point % row_points_of(land))
}

spec fn has_coarse_mean(colors: [u8], land: Landscape, point: Int) -> Bool {
  (north, in_row) = (patch_row_north(point, land), point % row_points_of(land))
  if has_coarse_color(land, north, in_row) {
    color_in(colors, point) == coarse_color(land, north, in_row)
  } else {
    true
  }
}

pub proof fn row_of_points(row: Int, size: Int) {
  require 0 <= row, 0 < size
  claim every point in row * size..row * size + size {
    point / size == row and point % size == point - row * size
  }
}

// The tile whose slot has a point, if any.
spec fn tile_holding(slots: [Tile?], land: Landscape, point: Int) -> Tile? {
  slots.get((point - coarse_points(land)) / patch_points) else none
}

spec fn has_height(heights: [u8], slots: [Tile?], land: Landscape, point: Int) -> Bool {
  if point < coarse_points(land) { return has_coarse_height(heights, land, point) }
  tile = tile_holding(slots, land, point) else return true
  height_in(heights, point) == full_height(
    land,
    tile_west(tile, land),
    tile_north(tile, land),
    (point - coarse_points(land)) % patch_points,
  )
}

spec fn has_own_color(colors: [u8], slots: [Tile?], land: Landscape, point: Int) -> Bool {
  if point < coarse_points(land) { return has_coarse_mean(colors, land, point) }
  tile = tile_holding(slots, land, point) else return true
  in_patch = (point - coarse_points(land)) % patch_points
  not has_color(in_patch)
    or color_in(colors, point)
      == full_color(land, tile_west(tile, land), tile_north(tile, land), in_patch)
}

spec fn are_heights_right(heights: [u8], slots: [Tile?], land: Landscape) -> Bool {
  opaque
  every point in 0..points_of(slots, land) { has_height(heights, slots, land, point) }
}

spec fn are_colors_right(colors: [u8], slots: [Tile?], land: Landscape) -> Bool {
  opaque
  every point in 0..points_of(slots, land) { has_own_color(colors, slots, land, point) }
}

// Says that the slots differ only by these arrivals, which are in the order of their slots.
spec fn have_arrived(arrivals: [Arrival], before: [Tile?], after: [Tile?]) -> Bool {
  before.size == after.size
    and (every arrival in arrivals {
      arrival.slot < after.size and after[arrival.slot] == arrival.tile
    })
    and (every j in 0..arrivals.size {
      every i in 0..j { arrivals[i].slot < arrivals[j].slot }
    })
    and every slot in 0..after.size {
      after[slot] == before[slot] or any arrival in arrivals { arrival.slot == slot }
    }
}

// Says that a point comes before the slot of this arrival.
spec fn is_before(arrivals: [Arrival], i: Int, coarse_end: Int, point: Int) -> Bool {
  not (0 <= i < arrivals.size) or point < coarse_end + arrivals[i].slot * patch_points
}

// Along one axis, which of its tile's points is the last at or before a position.
spec fn point_in_tile(position: Int, is_coarse: Bool) -> Int {
  if is_coarse { position / (spacing * cell) % coarse_side } else { position / cell % tile_side }
}

// What `locate` finds for one lane.
pub spec fn TileMemory.is_located(
  self,
  page: u32,
  x: Int,
  y: Int,
  address: u32,
  offset: u32,
) -> Bool {
  is_coarse = page < @coarse_end
  address == (page + point_in_tile(y, is_coarse) * pitch + point_in_tile(x, is_coarse)) % (1 << 32)
    and (offset >> 3) & 0xff == share_past(x, is_coarse)
    and (offset >> 19) & 0xff == share_past(y, is_coarse)
}

proof fn point_of_offset(offset: u32) {
  claim dot((offset >> 11) & 0x1f_001f, (pitch << 16) | 1)
    == (offset >> 27) * pitch + ((offset >> 11) & 0x1f)
}

// A position that's measured from any tile's corner leads to the points around it on the map.
pub proof fn locates_spot(
  memory: TileMemory,
  page: u32,
  x: Int,
  y: Int,
  from_x: Int,
  from_y: Int,
  address: u32,
  offset: u32,
) {
  require memory.is_on_map(x, y), memory.is_page_of(page, x, y), 0 <= from_x, 0 <= from_y
  require from_x % (1 << tile_shift) == x % (1 << tile_shift),
    from_y % (1 << tile_shift) == y % (1 << tile_shift)
  require memory.is_located(page, from_x, from_y, address, offset)
  claim memory.is_spot_of(address, offset, x, y)

  spec is_coarse = page < memory.coarse_end
  tile_under(memory, page, x, y)
  if is_coarse { coarse_spot(memory, page, x, y) } else { full_spot(memory, page, x, y) }
}

spec fn TileMemory.tile_of(self, x: Int, y: Int) -> Int {
  y / (tile_side * cell) * @tiles_across + x / (tile_side * cell)
}

proof fn tile_under(memory: TileMemory, page: u32, x: Int, y: Int) {
  require memory.is_on_map(x, y), memory.is_page_of(page, x, y)

  spec tile = memory.tile_of(x, y)
  claim 0 <= tile < tile_count_of(memory.land)
  claim tile / memory.tiles_across == y / (tile_side * cell)
    and tile % memory.tiles_across == x / (tile_side * cell)
  claim memory.lacks(x, y) == (page < memory.coarse_end)
}

proof fn full_spot(memory: TileMemory, page: u32, x: Int, y: Int) {
  require memory.is_on_map(x, y), memory.is_page_of(page, x, y), page >= memory.coarse_end

  spec address = page + point_in_tile(y, false) * pitch + point_in_tile(x, false)
  claim address < 1 << 31 and memory.is_address_of(u32.wrap(address), x, y)

  spec tile = memory.tile_of(x, y)
  spec slot = (page - memory.coarse_end) / patch_points
  (column, row) = (point_in_tile(x, false), point_in_tile(y, false))
  tile_under(memory, page, x, y)
  prove memory.slots[slot] is some(held)
    and held == tile
    and page == memory.coarse_end + slot * patch_points
  prove tile_west(tile, memory.land) + column == x / cell by { unfold tile_west(tile, memory.land) }
  prove tile_north(tile, memory.land) + row == y / cell
  full_point(memory, slot, tile, column, row)
  full_point(memory, slot, tile, column + 1, row)
  full_point(memory, slot, tile, column, row + 1)
}

proof fn full_point(memory: TileMemory, slot: Int, tile: Int, column: Int, row: Int) {
  require 0 <= slot < memory.slots.size,
    memory.slots[slot] is some(held) and held == tile,
    0 <= column < pitch,
    0 <= row < pitch

  spec point = memory.coarse_end + slot * patch_points + row * pitch + column
  spec x = tile_west(tile, memory.land) + column
  spec y = tile_north(tile, memory.land) + row
  claim height_in(memory.heights, point) == Int(memory.land.cell_height(x, y))
  claim if column < tile_side and row < tile_side {
    color_in(memory.colors, point) == Int(memory.land.cell_color(x, y))
  }
}

proof fn coarse_spot(memory: TileMemory, page: u32, x: Int, y: Int) {
  require memory.is_on_map(x, y), memory.is_page_of(page, x, y), page < memory.coarse_end

  spec address = page + point_in_tile(y, true) * pitch + point_in_tile(x, true)
  claim address < 1 << 31 and memory.is_address_of(u32.wrap(address), x, y)

  (down, across) = (y / (128 * cell), x / (128 * cell))
  (column, row) = (x / (spacing * cell) % tile_side, y / (spacing * cell) % tile_side)
  tile_under(memory, page, x, y)
  prove address
      == down * row_points_of(memory.land) + across * patch_points + row * pitch + column by {
    unfold coarse_address(memory.tile_of(x, y), memory.tiles_across)
  }

  coarse_point(memory, across, down, column, row)
  coarse_point(memory, across, down, column + 1, row)
  coarse_point(memory, across, down, column, row + 1)
  coarse_point(memory, across, down, column + 1, row + 1)
}

proof fn coarse_point(memory: TileMemory, across: Int, down: Int, column: Int, row: Int) {
  require 0 <= across * 128 < memory.columns,
    0 <= down * 128 < memory.rows,
    0 <= column < pitch,
    0 <= row < pitch

  spec point = down * row_points_of(memory.land) + across * patch_points + row * pitch + column
  spec x = across * 128 + column * spacing
  spec y = down * 128 + row * spacing
  claim 0 <= point < memory.coarse_end
    and height_in(memory.heights, point) == Int(memory.land.cell_height(x, y))
  claim if column < tile_side and row < tile_side and x < memory.columns and y < memory.rows {
    color_in(memory.colors, point) == point_color(memory.land, x, y, true)
  }

  spec in_row = across * patch_points + row * pitch + column
  row_of_points(down, row_points_of(memory.land))
  mul_monotonic(down + 1, (memory.rows + 127) / 128, row_points_of(memory.land))
  prove patch_row_north(point, memory.land) == down * 128
    and point % row_points_of(memory.land) == in_row
  prove in_row / pitch == across * pitch + row
    and in_row / patch_points == across
    and in_row % pitch == column
  prove coarse_x(in_row) == x and coarse_y(in_row) == row * spacing
}

// The two heights that one load gets.
spec fn low_half(pair: u32) -> Int { (pair % 0x1_0000 + height_bias) % 0x1_0000 }

spec fn high_half(pair: u32) -> Int { (pair / 0x1_0000 + height_bias) % 0x1_0000 }

spec fn is_pair_at(heights: [u8], point: Int, pair: u32) -> Bool {
  height_in(heights, point) == low_half(pair) and height_in(heights, point + 1) == high_half(pair)
}

proof fn weighs_halves(pair: u32, across: u32) {
  require across < 256

  spec edge = dot(pair, (across <<% 16) -% across +% 256)
  claim edge + height_bias * height_unit == between(low_half(pair), high_half(pair), across)
  claim -(1 << 23) <= edge < 1 << 23

  spec weights = (across <<% 16) -% across +% 256
  prove i16.wrap(weights) == 256 - across and i16.wrap(weights >> 16) == across
}

proof fn mixes_edges(north: i32, south: i32, down: u32) {
  require -(1 << 23) <= north < 1 << 23, -(1 << 23) <= south < 1 << 23, down < 256

  spec bias = height_bias * height_unit
  claim (((north <<% 8) +% (south -% north) *% i32.wrap(down)) >> 8) + bias
    == between(north + bias, south + bias, down) / 256
}

// What `heights_at` and `colors_at` find for one lane.
pub spec fn TileMemory.is_height_of(self, address: u32, offset: u32, height: Int) -> Bool {
  (across, down) = ((offset >> 3) & 0xff, (offset >> 19) & 0xff)
  north =
    between(height_in(@heights, address) else 0, height_in(@heights, address + 1) else 0, across)
  south = between(
    height_in(@heights, address + pitch) else 0,
    height_in(@heights, address + pitch + 1) else 0,
    across,
  )
  address >= 1 << 31 or height + height_bias * height_unit == between(north, south, down) / 256
}

pub spec fn TileMemory.is_color_of(self, address: u32, color: Int) -> Bool {
  address * color_bytes >= 1 << 32 or color_in(@colors, address) == color
}

pub proof fn changes_slot(start: [Tile?], slots: [Tile?], slot: Int, held: Tile?) {
  require 0 <= slot < slots.size

  spec changed = slots.with_item_at(slot, held)

  decreases slots.size

  claim new_tiles(start, changed) <= new_tiles(start, slots) + Int(held is not none)

  spec rest = slots[..slots.size - 1]
  if slot < rest.size { changes_slot(start, rest, slot, held) }
}

pub proof fn nothing_is_new(slots: [Tile?], count: Int) {
  require 0 <= count <= slots.size
  decreases count
  claim new_tiles(slots, slots[..count]) == 0

  if count > 0 { nothing_is_new(slots, count - 1) }
}
