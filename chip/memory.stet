// The only map data that the chip can read: a coarse copy of every tile, and a few slots that hold
// tiles in full.
//
// Both kinds are stored as patches, and a page table says which patch stands for each tile. Reading
// a missing tile thus takes the same steps as reading a loaded one.

part proofs/memory

import parallel
import cpu/simd
import ./coordinate { Coordinate }
import ./fan { Lanes, lanes }
import ./ground {
  between, ground_color, ground_height, point_before, point_color, share_past, spacing_of,
}
import ./landscape { Landscape, Side, max_side }
import ./patch {
  coarse_color, coarse_height, coarse_shift, coarse_side, coarse_x, coarse_y, color_bytes, color_in,
  full_color, full_height, has_coarse_color, has_color, height_bias, height_bytes, height_in,
  patch_points, pitch, spacing, tile_bits, tile_side,
}
import ./view { cell, height_unit }

// Shifting a fixed-point position by this much gives its tile's row or column.
pub const tile_shift = 16 + tile_bits

// A square of this many tiles each way has a page for each lane of a vector.
pub const window_side = 4

// Tiles are numbered row by row.
pub type Tile = Size

// A height in 256ths.
pub type Elevation = Int where 0 <= it <= 65_535 * height_unit

// The coarse patches come first, up to `coarse_end`, and then each slot's full one. A page is the
// address of a tile's first point. There are spare pages at the end, so that any tile can start a
// window.
pub type TileMemory {
  pub readonly columns: Side,
  pub readonly rows: Side,
  pub readonly tiles_across: Side,
  pub readonly tiles_down: Side,
  pub readonly slots: List<Tile?>,
  coarse_end: u32,
  pages: List<u32>,
  heights: List<u8>,
  colors: List<u8>,
  pub readonly land: ProofOnly<Landscape>,
}
  claim @columns == @land.columns and @tiles_across == (@columns + tile_side - 1) / tile_side
  claim @rows == @land.rows and @tiles_down == (@rows + tile_side - 1) / tile_side
  claim @coarse_end == coarse_points(@land) and @coarse_end <= 1 << 27 and @slots.size <= 1 << 20
  claim @heights.size == (@coarse_end + @slots.size * patch_points) * height_bytes
  // Each page leads to its own tile's coarse copy, or to the slot that holds that tile.
  claim are_pages_right(@pages, @slots, @land)
  // Each coarse copy, and each slot that holds a tile, has all of that part of the map.
  claim are_heights_right(@heights, @slots, @land) and are_colors_right(@colors, @slots, @land)
  // The memory never grows.
  claim every pub method {
    @slots.size == old @slots.size
      and @colors.size == old @colors.size
      and identical(@land, old @land)
  }

// Makes the coarse copies, and leaves the slots empty. Slots beyond one per tile would never be
// used.
pub fn TileMemory.new(land: Landscape, slot_count: Size) -> TileMemory {
  claim result.slots.size <= slot_count and identical(result.land, land)

  tiles_across = land.columns.ceil_div(tile_side)
  tiles_down = land.rows.ceil_div(tile_side)
  tile_count = tiles_across * tiles_down
  slots = List<Tile?>.filled(min(slot_count, tile_count), none)
  row_points = tiles_across.ceil_div(spacing) * patch_points
  coarse_end = u32(tiles_down.ceil_div(spacing) * row_points)
  points = Int(coarse_end) + slots.size * patch_points

  // Colors are read four bytes at a time, so the last needs one to spare.
  var heights = List<u8>.filled(points * height_bytes, 0)
  var colors = List<u8>.filled(points * color_bytes + 1, 0)
  parallel.each_index(tiles_down.ceil_div(spacing), row => {
    invariant every point in 0..row * row_points { has_coarse_height(heights, land, point) }
    invariant every point in 0..row * row_points { has_coarse_mean(colors, land, point) }

    proof row_of_points(row, row_points)
    edit row_heights = heights.chunk(row, row_points * height_bytes)
    edit row_colors = colors.chunk(row, row_points * color_bytes)
    patch.fill_coarse_heights(land, row * tile_side * spacing, edit row_heights)
    patch.fill_coarse_colors(land, row * tile_side * spacing, edit row_colors)
  })

  pages = List.filled_by(tile_count, tile => coarse_page(tile, tiles_across))
    + List<u32>.filled(window_side * (tiles_across + 1), 0)
  prove coarse_end == coarse_points(land)
  TileMemory {
    columns: land.columns,
    rows: land.rows,
    tiles_across,
    tiles_down,
    slots,
    coarse_end,
    pages,
    heights,
    colors,
    land: proof_only(land),
  }
}

// Returns the tile that holds a cell.
pub fn TileMemory.tile_at(self, x: Size, y: Size) -> Tile {
  y / tile_side * @tiles_across + x / tile_side
}

pub fn TileMemory.is_loaded(self, tile: Tile) -> Bool {
  claim if tile < @tiles_across * @tiles_down { result == @slots.has(tile) }

  @pages[tile] >= @coarse_end
}

// Says that no slot holds the tile under a position.
pub spec fn TileMemory.lacks(self, x: Int, y: Int) -> Bool {
  opaque
  not @slots.any(
    held => held is some(tile)
      and tile == y / (tile_side * cell) * @tiles_across + x / (tile_side * cell)
  )
}

// How many slots have a tile that they didn't have before.
pub spec fn new_tiles(before: [Tile?], after: [Tile?]) -> Int {
  opaque
  if after.size == 0 { return 0 }
  last = after.size - 1
  is_new = after[last] is not none and (last >= before.size or before[last] != after[last])
  new_tiles(before, after[..last]) + Int(is_new)
}

// Empties a slot. The tile that was there goes back to its coarse copy.
pub fn TileMemory.evict(edit self, slot: Size) {
  claim @slots == (old @slots).with_item_at(slot, none)

  if @slots[slot].take() is some(tile) { @pages[tile] = coarse_page(tile, @tiles_across) }
}

pub data Arrival { tile: Tile, slot: Size }

// Copies missing tiles into empty slots.
pub fn TileMemory.install(edit self, land: Landscape, take arrivals: List<Arrival>) {
  proved require identical(land, @land)
  claim every start: List<Tile?> {
    new_tiles(start, @slots) <= new_tiles(start, old @slots) + (old arrivals).size
  }

  arrivals.sort_by(arrival => arrival.slot)
  spec before = @slots
  for Arrival { tile, slot } in arrivals {
    if tile >= @tiles_across * @tiles_down
        or @slots[slot] is not none
        or @pages[tile] >= @coarse_end {
      panic("the tile is missing, and the slot is empty")
    }

    @pages[tile] = @coarse_end + u32(slot * patch_points)
    prove every start: List<Tile?> {
      new_tiles(start, @slots.with_item_at(slot, tile)) <= new_tiles(start, @slots) + 1
    } by {
      changes_slot(start, @slots, slot, tile)
    }

    @slots[slot] = tile
  }

  copy_heights(land, arrivals, @coarse_end, edit @heights, proof_only(before), proof_only(@slots))
  copy_colors(land, arrivals, @coarse_end, edit @colors, proof_only(before), proof_only(@slots))
}

type Slots = ProofOnly<List<Tile?>>

fn copy_heights(
  land: Landscape,
  arrivals: [Arrival],
  coarse_end: u32,
  edit heights: [u8],
  before: Slots,
  after: Slots,
) {
  proved require coarse_end == coarse_points(land) and have_arrived(arrivals, before, after)
  proved require are_heights_right(heights, before, land)
  claim are_heights_right(heights, after, land)

  parallel.parts(edit heights, parts_of(arrivals, coarse_end, height_bytes), (i, edit part) => {
    invariant every point in 0..points_of(after, land) {
      has_height(
        heights,
        if is_before(arrivals, i, coarse_end, point) { after } else { before },
        land,
        point,
      )
    }

    (west, north) = corner_of(arrivals[i].tile, land)
    patch.fill_heights(land, west, north, edit part[..patch_points * height_bytes])
  })
}

fn copy_colors(
  land: Landscape,
  arrivals: [Arrival],
  coarse_end: u32,
  edit colors: [u8],
  before: Slots,
  after: Slots,
) {
  proved require coarse_end == coarse_points(land) and have_arrived(arrivals, before, after)
  proved require are_colors_right(colors, before, land)
  claim are_colors_right(colors, after, land)

  parallel.parts(edit colors, parts_of(arrivals, coarse_end, color_bytes), (i, edit part) => {
    invariant every point in 0..points_of(after, land) {
      has_own_color(
        colors,
        if is_before(arrivals, i, coarse_end, point) { after } else { before },
        land,
        point,
      )
    }

    (west, north) = corner_of(arrivals[i].tile, land)
    patch.fill_colors(land, west, north, edit part[..patch_points * color_bytes])
  })
}

// Each core gets the memory from one arrival's slot up to the next one's.
inline fn parts_of(arrivals: [Arrival], coarse_end: u32, point_bytes: Size) -> List<Int> {
  var bounds =
    arrivals.map(arrival => (Int(coarse_end) + arrival.slot * patch_points) * point_bytes)
  if bounds.last() is some(last) { bounds.push(last + patch_points * point_bytes) }
  bounds
}

fn corner_of(tile: Tile, land: Landscape) -> (Size, Size) {
  claim result.0 == tile_west(tile, land) and result.1 == tile_north(tile, land)

  tiles_across = land.columns.ceil_div(tile_side)
  (tile % tiles_across * tile_side, tile / tiles_across * tile_side)
}

fn coarse_page(tile: Tile, tiles_across: Side) -> u32 {
  claim result == coarse_address(tile, tiles_across)

  (row, column) = (tile / tiles_across, tile % tiles_across)
  patch = row / spacing * tiles_across.ceil_div(spacing) + column / spacing
  u32(patch * patch_points + (row % spacing * pitch + column % spacing) * coarse_side)
}

// Returns the height of the ground at a position. `heights_at` does the same for many at once.
pub fn TileMemory.height_at(self, x: Coordinate, y: Coordinate) -> Elevation {
  page = @pages[@tile_at(x / cell, y / cell)]
  shift = if @is_coarse(page) { 8 + coarse_shift } else { 8 }
  (across, down) = ((x % (tile_side * cell)) >> shift, (y % (tile_side * cell)) >> shift)
  address = Int(page) + (down >> 8) * pitch + (across >> 8)
  north = @heights.load_le32(address * height_bytes)
  south = @heights.load_le32((address + pitch) * height_bytes)
  Int(slope(north, south, u32(across & 0xff), u32(down & 0xff))) + height_bias * height_unit
}

pub spec fn TileMemory.is_on_map(self, x: Int, y: Int) -> Bool {
  0 <= x < @columns * cell and 0 <= y < @rows * cell
}

// Says that this is the page of the tile under a position.
pub spec fn TileMemory.is_page_of(self, page: u32, x: Int, y: Int) -> Bool {
  @pages.get(y / (tile_side * cell) * @tiles_across + x / (tile_side * cell)) == page
}

// Says that this is the address of the point to the northwest of a position on the map.
pub spec fn TileMemory.is_address_of(self, address: u32, x: Int, y: Int) -> Bool {
  opaque
  is_coarse = @lacks(x, y)
  (west, north, gap) =
    (point_before(x, is_coarse), point_before(y, is_coarse), spacing_of(is_coarse))
  address < 1 << 31
    and address * color_bytes < 1 << 32
    and (address < @coarse_end) == is_coarse
    and color_in(@colors, address) == point_color(@land, west, north, is_coarse)
    and height_in(@heights, address) == Int(@land.cell_height(west, north))
    and height_in(@heights, address + 1) == Int(@land.cell_height(west + gap, north))
    and height_in(@heights, address + pitch) == Int(@land.cell_height(west, north + gap))
    and height_in(@heights, address + pitch + 1) == Int(@land.cell_height(west + gap, north + gap))
}

pub spec fn TileMemory.is_spot_of(self, address: u32, offset: u32, x: Int, y: Int) -> Bool {
  @is_address_of(address, x, y)
    and (offset >> 3) & 0xff == share_past(x, @lacks(x, y))
    and (offset >> 19) & 0xff == share_past(y, @lacks(x, y))
}

// What's read at a position comes from its own tile, or from that tile's own coarse copy if no slot
// holds it.
pub proof fn reads_own_height(
  memory: TileMemory,
  address: u32,
  offset: u32,
  x: Int,
  y: Int,
  height: Int,
) {
  require memory.is_spot_of(address, offset, x, y), memory.is_height_of(address, offset, height)
  claim height + height_bias * height_unit == ground_height(memory.land, x, y, memory.lacks(x, y))
}

pub proof fn reads_own_color(memory: TileMemory, address: u32, x: Int, y: Int, color: Int) {
  require memory.is_address_of(address, x, y), memory.is_color_of(address, color)
  claim color == ground_color(memory.land, x, y, memory.lacks(x, y))
  claim memory.is_coarse(address) == memory.lacks(x, y)
}

// The rest of this module reads a position in each lane of a vector. Each result fits in 32 bits,
// so the wrapping operators find it exactly, and keep overflow guards out of the vector code.

// Returns the page for each position. A lane's mask is all ones if it's on the map, and otherwise
// 0, and then what it reads means nothing.
pub inline fn TileMemory.pages_at(self, xs: Lanes, ys: Lanes, masks: Lanes) -> Lanes {
  claim every k in 0..lanes {
    if masks[k] == u32.max_value() and @is_on_map(xs[k], ys[k]) {
      @is_page_of(result[k], xs[k], ys[k])
    }
  }

  simd.enable_gathers()
  tiles_across = u32(@tiles_across)
  var tiles = xs, pages = xs
  for k in 0..lanes {
    tiles[k] = ((ys[k] >> tile_shift) *% tiles_across +% (xs[k] >> tile_shift)) & masks[k]
  }

  for k in 0..lanes { pages[k] = @pages[tiles[k]] }
  pages
}

// Returns the pages of a square of tiles, row by row, given its northwest tile.
pub inline fn TileMemory.window(self, column: Size, row: Size) -> Lanes {
  claim if column < 1024 and row < 1024 {
    every k in 0..lanes {
      @is_page_of(
        result[k],
        (column + k % window_side) << tile_shift,
        (row + k / window_side) << tile_shift,
      )
    }
  }

  simd.enable_gathers()
  (tiles_across, first) = (u32(@tiles_across), u32(row * @tiles_across + column))
  var tiles = [first; lanes], pages = [first; lanes]
  for k in 0..lanes {
    tiles[k] +%= u32(k / window_side) *% tiles_across +% u32(k % window_side)
  }

  for k in 0..lanes { pages[k] = @pages[tiles[k]] }
  pages
}

// Returns the page for each position, which is measured from a window's corner and is inside it.
pub inline fn pages_in(window: Lanes, xs: Lanes, ys: Lanes) -> Lanes {
  claim every k in 0..lanes {
    (column, row) = (xs[k] >> tile_shift, ys[k] >> tile_shift)
    if column < window_side and row < window_side {
      result[k] == window[row * window_side + column]
    }
  }

  // This is `row * 4 + column`. Shifting y by 2 less leaves its row in the bits of 0xc, and the
  // column comes from the others. Masks that are opposites make that a single instruction with
  // AVX-512. The last mask shows that the index is inside the window, so it needs no guard.
  var pages = xs
  for k in 0..lanes {
    pages[k] =
      window[(((ys[k] >> (tile_shift - 2)) & 0xc) | ((xs[k] >> tile_shift) & ~u32(0xc))) & 0xf]
  }

  pages
}

// Where positions are in their patches. An address is that of the point to the northwest. Each
// half of an offset has 5 bits for that point, then 8 for the way to the next, and 3 to spare.
pub data Spots { addresses: Lanes = [0; lanes], offsets: Lanes = [0; lanes] }

// The positions may be measured from any tile's corner.
pub inline fn TileMemory.locate(self, pages: Lanes, xs: Lanes, ys: Lanes) -> Spots {
  claim every k in 0..lanes {
    @is_located(pages[k], xs[k], ys[k], result.addresses[k], result.offsets[k])
  }

  coarse_end = @coarse_end
  var addresses = pages, offsets = pages, points = pages
  for k in 0..lanes { offsets[k] = offset_of(xs[k], ys[k], pages[k] < coarse_end) }
  for k in 0..lanes { points[k] = (offsets[k] >> 11) & 0x1f_001f }
  for k in 0..lanes {
    addresses[k] = pages[k] +% u32.wrap(dot(points[k], (pitch << 16) | 1))
  }

  prove every k in 0..lanes {
    @is_located(pages[k], xs[k], ys[k], addresses[k], offsets[k])
  } by {
    point_of_offset(offsets[k])
  }

  Spots { addresses, offsets }
}

inline fn offset_of(x: u32, y: u32, is_coarse: Bool) -> u32 {
  claim (result >> 3) & 0xff == share_past(x, is_coarse)
    and (result >> 19) & 0xff == share_past(y, is_coarse)
  claim (result >> 11) & 0x1f == point_in_tile(x, is_coarse)
    and result >> 27 == point_in_tile(y, is_coarse)

  both = ((y <<% (32 - tile_shift)) & 0xfff8_0000) | ((x >> (tile_shift - 16)) & 0xffff)
  if is_coarse { both >> coarse_shift } else { both }
}

// Returns the height of the ground in 256ths, less the bias.
pub inline fn TileMemory.heights_at(self, spots: Spots) -> [i32; lanes] {
  claim every k in 0..lanes {
    @is_height_of(spots.addresses[k], spots.offsets[k], result[k])
  }

  simd.enable_gathers()
  var places = copy spots.addresses, norths = [u32(0); lanes], souths = [u32(0); lanes]
  below = @heights[pitch * height_bytes..]
  for k in 0..lanes { places[k] *%= height_bytes }

  for k in 0..lanes {
    invariant every j in 0..k {
      if spots.addresses[j] < 1 << 31 {
        is_pair_at(@heights, spots.addresses[j] + pitch, souths[j])
      }
    }

    souths[k] = below.load_le32(Int(places[k]))
  }

  for k in 0..lanes { norths[k] = @heights.load_le32(Int(places[k])) }

  var heights = [i32(0); lanes]
  for k in 0..lanes {
    (across, down) = ((spots.offsets[k] >> 3) & 0xff, (spots.offsets[k] >> 19) & 0xff)
    heights[k] = slope(norths[k], souths[k], across, down)
  }

  heights
}

// Returns the colors at some addresses, with junk above their 24 bits.
pub inline fn TileMemory.colors_at(self, addresses: Lanes) -> Lanes {
  claim every k in 0..lanes { @is_color_of(addresses[k], result[k] % 0x100_0000) }

  simd.enable_gathers()
  var colors = addresses
  for k in 0..lanes {
    colors[k] = @colors.load_le32(Int(addresses[k] *% color_bytes))
  }

  colors
}

pub inline fn TileMemory.is_coarse(self, address: u32) -> Bool { address < @coarse_end }

// Returns 256 times the height that's some 256ths across and down a square.
inline fn slope(north: u32, south: u32, across: u32, down: u32) -> i32 {
  proved require across < 256 and down < 256
  claim result + height_bias * height_unit
    == between(
      between(low_half(north), high_half(north), across),
      between(low_half(south), high_half(south), across),
      down,
    ) / 256

  weights = (across <<% 16) -% across +% 256
  (north_edge, south_edge) = (dot(north, weights), dot(south, weights))
  proof {
    weighs_halves(north, across)
    weighs_halves(south, across)
    mixes_edges(north_edge, south_edge, down)
  }

  ((north_edge <<% 8) +% (south_edge -% north_edge) *% i32.wrap(down)) >> 8
}

// Multiplies two pairs of signed 16-bit numbers, and adds the products. It's one instruction.
inline fn dot(a: u32, b: u32) -> i32 {
  i32(i16.wrap(a)) * i32(i16.wrap(b)) +% i32(i16.wrap(a >> 16)) * i32(i16.wrap(b >> 16))
}
