// The only map data that the chip can read: a coarse copy of every tile, and a few slots that hold
// tiles in full.
//
// Both kinds are stored as patches: square grids with one extra row and column from the neighboring
// tiles, so that a slope can be read without leaving the patch. A page table says which patch
// stands for each tile. Reading a missing tile thus takes the same steps as reading a loaded one.

import cpu/simd
import ./color { Color }
import ./landscape { Landscape, Side, max_side }
import ./view { cell, height_unit }

const tile_bits = 5
pub const tile_side = 1 << tile_bits

// Shifting a fixed-point position by this much gives its tile's row or column.
const tile_shift = 16 + tile_bits

// A coarse copy has one point for every 4 by 4 cells.
const coarse_shift = 2

const full_side = tile_side + 1
const coarse_side = (tile_side >> coarse_shift) + 1

// The host reads this many samples at a time.
pub const lanes = 16

// Tiles are numbered row by row.
pub type Tile = Size

// A position on the map, in fixed point.
pub type Coordinate = Int where 0 <= it < max_side * cell

// A height in 256ths.
pub type Elevation = Int where 0 <= it <= 65_535 * height_unit

// The coarse patches come first, up to `coarse_end`, and then each slot's full one. A page is the
// address of a patch. Each point holds its own height, and in the upper half its east neighbor's.
pub type TileMemory {
  pub readonly columns: Side,
  pub readonly rows: Side,
  pub readonly tiles_across: Side,
  pub readonly tiles_down: Side,
  pub readonly slots: List<Tile?>,
  coarse_end: u32,
  pages: List<u32>,
  height_pairs: List<u32>,
  colors: List<Color>,
}
  // The memory never grows.
  claim every pub method {
    @slots.size == old @slots.size and @colors.size == old @colors.size
  }

// Makes the coarse copies, and leaves the slots empty. Slots beyond one per tile would never be
// used.
pub fn TileMemory.new(land: Landscape, slot_count: Size) -> TileMemory {
  claim result.slots.size <= slot_count

  tiles_across = land.columns.ceil_div(tile_side)
  tiles_down = land.rows.ceil_div(tile_side)
  tile_count = tiles_across * tiles_down
  slots = List<Tile?>.filled(min(slot_count, tile_count), none)
  coarse_end = coarse_page(tile_count)
  size = Int(coarse_end) + slots.size * full_side * full_side
  var memory = TileMemory {
    columns: land.columns,
    rows: land.rows,
    tiles_across,
    tiles_down,
    slots,
    coarse_end,
    pages: List.filled_by(tile_count, tile => coarse_page(tile)),
    height_pairs: List.filled(size, 0),
    colors: List.filled(size, 0),
  }

  for tile in 0..tile_count {
    memory.fill_patch(land, tile, coarse_page(tile), 1 << coarse_shift)
  }

  memory
}

pub fn TileMemory.tile_count(self) -> Size { @pages.size }

// Returns the tile that holds a cell.
pub fn TileMemory.tile_at(self, x: Size, y: Size) -> Tile {
  y / tile_side * @tiles_across + x / tile_side
}

pub fn TileMemory.is_loaded(self, tile: Tile) -> Bool { @pages[tile] >= @coarse_end }

// Empties a slot. The tile that was there goes back to its coarse copy.
pub fn TileMemory.evict(edit self, slot: Size) {
  if @slots[slot].take() is some(tile) { @pages[tile] = coarse_page(tile) }
}

// Copies a tile into an empty slot.
pub fn TileMemory.install(edit self, land: Landscape, tile: Tile, slot: Size) {
  require @slots[slot] is none, not @is_loaded(tile)

  page = @coarse_end + u32(slot * full_side * full_side)
  @fill_patch(land, tile, page, 1)
  @pages[tile] = page
  @slots[slot] = tile
}

// The patch gets a point for every `spacing` cells each way.
fn TileMemory.fill_patch(edit self, land: Landscape, tile: Tile, page: u32, spacing: Side) {
  side = tile_side / spacing + 1
  west = tile % @tiles_across * tile_side
  north = tile / @tiles_across * tile_side
  for row in 0..side {
    for column in 0..side {
      (x, y) = (west + column * spacing, north + row * spacing)
      at = Int(page) + row * side + column
      @height_pairs[at] = u32(land.height(x, y)) | (u32(land.height(x + spacing, y)) << 16)
      @colors[at] = if spacing == 1 { land.color(x, y) } else { land.mean_color(x, y, spacing) }
    }
  }
}

fn coarse_page(tile: Tile) -> u32 { u32(tile * coarse_side * coarse_side) }

// Returns the height of the ground at a position.
pub fn TileMemory.height_at(self, x: Coordinate, y: Coordinate) -> Elevation {
  @survey([u32(x); lanes], [u32(y); lanes]).heights[0]
}

// The ground at several positions. Most ground is hidden, so its color is only fetched on demand.
pub type Survey { pub readonly heights: [u32; lanes], addresses: [u32; lanes] }

// Reads the ground at positions on the map, each in one lane of a vector. Each result fits in 32
// bits, so the wrapping operators find it exactly, and keep overflow guards out of the vector code.
pub inline fn TileMemory.survey(self, xs: [u32; lanes], ys: [u32; lanes]) -> Survey {
  simd.enable_gathers()
  tiles_across = u32(@tiles_across)
  coarse_end = @coarse_end
  var addresses = [u32(0); lanes], below = [u32(0); lanes], starts = [u32(0); lanes]
  var across = [u32(0); lanes], down = [u32(0); lanes], tiles = [u32(0); lanes]
  for k in 0..lanes {
    tiles[k] = (ys[k] >> tile_shift) *% tiles_across +% (xs[k] >> tile_shift)
  }

  for k in 0..lanes { starts[k] = @pages[tiles[k]] }
  for k in 0..lanes {
    // These are in 256ths of the distance between the patch's points.
    (x, y) = ((xs[k] >> 8) % (tile_side * 256), (ys[k] >> 8) % (tile_side * 256))
    is_coarse = starts[k] < coarse_end
    across[k] = if is_coarse { x >> coarse_shift } else { x }
    down[k] = if is_coarse { y >> coarse_shift } else { y }
    side: u32 = if is_coarse { coarse_side } else { full_side }
    addresses[k] = starts[k] +% (down[k] >> 8) *% side +% (across[k] >> 8)
    below[k] = addresses[k] +% side
  }

  var north = [u32(0); lanes], south = [u32(0); lanes], heights = [u32(0); lanes]
  for k in 0..lanes { north[k] = @height_pairs[addresses[k]] }
  for k in 0..lanes { south[k] = @height_pairs[below[k]] }
  for k in 0..lanes {
    north_edge = between(north[k] & 0xffff, north[k] >> 16, across[k] & 0xff)
    south_edge = between(south[k] & 0xffff, south[k] >> 16, across[k] & 0xff)
    heights[k] = between(north_edge, south_edge, down[k] & 0xff) >> 8
  }

  Survey { heights, addresses }
}

pub inline fn TileMemory.color_of(self, survey: Survey, lane: Size) -> Color {
  @colors[survey.addresses[lane]]
}

pub inline fn TileMemory.is_coarse(self, survey: Survey, lane: Size) -> Bool {
  survey.addresses[lane] < @coarse_end
}

// Returns the number that's `part` 256ths of the way from a to b, times 256.
inline fn between(a: u32, b: u32, part: u32) -> u32 { (a <<% 8) +% (b -% a) *% part }
