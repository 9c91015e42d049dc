// The only map data that the chip can read: a coarse copy of every tile, and a few slots that hold
// tiles in full.
//
// Both kinds are stored as patches, and a page table says which patch stands for each tile. Reading
// a missing tile thus takes the same steps as reading a loaded one.

import parallel
import cpu/simd
import ./fan { lanes }
import ./landscape { Landscape, Side, max_side }
import ./patch {
  coarse_points, coarse_shift, coarse_side, color_bytes, full_points, full_side, height_bytes,
  tile_bits, tile_side,
}
import ./view { cell, height_unit }

// Shifting a fixed-point position by this much gives its tile's row or column.
const tile_shift = 16 + tile_bits

// Tiles are numbered row by row.
pub type Tile = Size

// A position on the map, in fixed point.
pub type Coordinate = Int where 0 <= it < max_side * cell

// A height in 256ths.
pub type Elevation = Int where 0 <= it <= 65_535 * height_unit

// The coarse patches come first, up to `coarse_end`, and then each slot's full one. A page is the
// address of a patch, counted in points.
pub type TileMemory {
  pub readonly columns: Side,
  pub readonly rows: Side,
  pub readonly tiles_across: Side,
  pub readonly tiles_down: Side,
  pub readonly slots: List<Tile?>,
  coarse_end: u32,
  pages: List<u32>,
  heights: List<u8>,
  colors: List<u8>,
}
  // The memory never grows.
  claim every pub method {
    @slots.size == old @slots.size and @colors.size == old @colors.size
  }

// Makes the coarse copies, and leaves the slots empty. Slots beyond one per tile would never be
// used.
pub fn TileMemory.new(land: Landscape, slot_count: Size) -> TileMemory {
  claim result.slots.size <= slot_count

  tiles_across = land.columns.ceil_div(tile_side)
  tiles_down = land.rows.ceil_div(tile_side)
  tile_count = tiles_across * tiles_down
  slots = List<Tile?>.filled(min(slot_count, tile_count), none)
  coarse_end = coarse_page(tile_count)
  points = Int(coarse_end) + slots.size * full_points

  // Colors are read four bytes at a time, so the last needs one to spare.
  var heights = List<u8>.filled(points * height_bytes, 0)
  var colors = List<u8>.filled(points * color_bytes + 1, 0)
  row_points = tiles_across * coarse_points
  parallel.each_index(tiles_down, row => {
    edit row_heights = heights.chunk(row, row_points * height_bytes)
    edit row_colors = colors.chunk(row, row_points * color_bytes)
    patch.fill_coarse_row(land, row * tile_side, edit row_heights, edit row_colors)
  })

  TileMemory {
    columns: land.columns,
    rows: land.rows,
    tiles_across,
    tiles_down,
    slots,
    coarse_end,
    pages: List.filled_by(tile_count, tile => coarse_page(tile)),
    heights,
    colors,
  }
}

pub fn TileMemory.tile_count(self) -> Size { @pages.size }

// Returns the tile that holds a cell.
pub fn TileMemory.tile_at(self, x: Size, y: Size) -> Tile {
  y / tile_side * @tiles_across + x / tile_side
}

pub fn TileMemory.is_loaded(self, tile: Tile) -> Bool { @pages[tile] >= @coarse_end }

// Empties a slot. The tile that was there goes back to its coarse copy.
pub fn TileMemory.evict(edit self, slot: Size) {
  if @slots[slot].take() is some(tile) { @pages[tile] = coarse_page(tile) }
}

// Copies a tile into an empty slot.
pub fn TileMemory.install(edit self, land: Landscape, tile: Tile, slot: Size) {
  require @slots[slot] is none, not @is_loaded(tile)

  page = Int(@coarse_end) + slot * full_points
  patch.fill_full(
    land,
    tile % @tiles_across * tile_side,
    tile / @tiles_across * tile_side,
    edit @heights[page * height_bytes..(page + full_points) * height_bytes],
    edit @colors[page * color_bytes..(page + full_points) * color_bytes],
  )

  @pages[tile] = u32(page)
  @slots[slot] = tile
}

fn coarse_page(tile: Tile) -> u32 { u32(tile * coarse_points) }

// Returns the height of the ground at a position.
pub fn TileMemory.height_at(self, x: Coordinate, y: Coordinate) -> Elevation {
  page = @pages[@tile_at(x / cell, y / cell)]
  (shift, side) = if page < @coarse_end { (coarse_shift, coarse_side) } else { (0, full_side) }
  (across, down) =
    ((u32(x >> 8) % (tile_side * 256)) >> shift, (u32(y >> 8) % (tile_side * 256)) >> shift)
  address = Int(page) + Int(down >> 8) * side + Int(across >> 8)
  north = @heights.load_le32(address * height_bytes)
  south = @heights.load_le32((address + side) * height_bytes)
  slope(north, south, across & 0xff, down & 0xff)
}

// The ground at several positions. Most ground is hidden, so its color is only fetched on demand.
pub data Survey { heights: [u32; lanes], addresses: [u32; lanes] }

// Reads the ground at positions, each in one lane of a vector. A lane's mask is all ones if it's
// over the map, and otherwise 0, and then what it reads means nothing. Each result fits in 32 bits,
// so the wrapping operators find it exactly, and keep overflow guards out of the vector code.
pub inline fn TileMemory.survey(
  self,
  xs: [u32; lanes],
  ys: [u32; lanes],
  masks: [u32; lanes],
) -> Survey {
  simd.enable_gathers()
  tiles_across = u32(@tiles_across)
  coarse_end = @coarse_end
  var addresses = [u32(0); lanes], below = [u32(0); lanes], starts = [u32(0); lanes]
  var across = [u32(0); lanes], down = [u32(0); lanes], tiles = [u32(0); lanes]
  for k in 0..lanes {
    tiles[k] = ((ys[k] >> tile_shift) *% tiles_across +% (xs[k] >> tile_shift)) & masks[k]
  }

  for k in 0..lanes { starts[k] = @pages[tiles[k]] }
  for k in 0..lanes {
    // These are in 256ths of the distance between the patch's points.
    (x, y) = ((xs[k] >> 8) % (tile_side * 256), (ys[k] >> 8) % (tile_side * 256))
    is_coarse = starts[k] < coarse_end
    across[k] = if is_coarse { x >> coarse_shift } else { x }
    down[k] = if is_coarse { y >> coarse_shift } else { y }
    side: u32 = if is_coarse { coarse_side } else { full_side }
    addresses[k] = starts[k] +% (down[k] >> 8) *% side +% (across[k] >> 8)
    below[k] = addresses[k] +% side
  }

  var north = [u32(0); lanes], south = [u32(0); lanes], heights = [u32(0); lanes]
  for k in 0..lanes {
    north[k] = @heights.load_le32(Int(addresses[k] *% height_bytes))
  }

  for k in 0..lanes { south[k] = @heights.load_le32(Int(below[k] *% height_bytes)) }
  for k in 0..lanes {
    heights[k] = slope(north[k], south[k], across[k] & 0xff, down[k] & 0xff)
  }

  Survey { heights, addresses }
}

// Returns the colors at a survey's addresses, with junk above their 24 bits.
pub inline fn TileMemory.colors_at(self, addresses: [u32; lanes]) -> [u32; lanes] {
  simd.enable_gathers()
  var colors = addresses
  for k in 0..lanes {
    colors[k] = @colors.load_le32(Int(addresses[k] *% color_bytes))
  }

  colors
}

pub inline fn TileMemory.is_coarse(self, address: u32) -> Bool { address < @coarse_end }

// Returns a height within a square, given the pairs of heights on its north and south edges.
inline fn slope(north: u32, south: u32, across: u32, down: u32) -> u32 {
  north_edge = between(north & 0xffff, north >> 16, across)
  south_edge = between(south & 0xffff, south >> 16, across)
  between(north_edge, south_edge, down) >> 8
}

// Returns the number that's `part` 256ths of the way from a to b, times 256.
inline fn between(a: u32, b: u32, part: u32) -> u32 { (a <<% 8) +% (b -% a) *% part }
