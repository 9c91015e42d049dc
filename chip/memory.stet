// The only map data that the chip can read: a coarse copy of every tile, and a few slots that hold
// tiles in full.
//
// Both kinds are stored as patches: square grids with one extra row and column from the neighboring
// tiles, so that a slope can be read without leaving the patch. A page table says which patch
// stands for each tile. Reading a missing tile thus takes the same steps as reading a loaded one.

import ./color { Color }
import ./landscape { Landscape, Side, max_side }
import ./view { cell, height_unit }

const tile_bits = 5
pub const tile_side = 1 << tile_bits

// A coarse copy has one point for every 4 by 4 cells.
const coarse_shift = 2

const full_patch_size = patch_side(0) * patch_side(0)
const coarse_patch_size = patch_side(coarse_shift) * patch_side(coarse_shift)

// Tiles are numbered row by row.
pub type Tile = Size

// A position on the map, in fixed point.
pub type Coordinate = Int where 0 <= it < max_side * cell

// A height in 256ths.
pub type Elevation = Int where 0 <= it <= 65_535 * height_unit

// A patch has a point for every `1 << shift` cells each way.
type Shift = u8 where it <= coarse_shift
type Page { start: u32, shift: Shift }

// `heights` and `colors` hold each tile's coarse patch, and then each slot's full one.
pub type TileMemory {
  pub readonly columns: Side,
  pub readonly rows: Side,
  pub readonly tiles_across: Side,
  pub readonly tiles_down: Side,
  pub readonly slots: List<Tile?>,
  pages: List<Page>,
  heights: List<u16>,
  colors: List<Color>,
}
  // The memory never grows.
  claim every pub method {
    @slots.size == old @slots.size and @heights.size == old @heights.size
  }

// Makes the coarse copies, and leaves the slots empty. Slots beyond one per tile would never be
// used.
pub fn TileMemory.new(land: Landscape, slot_count: Size) -> TileMemory {
  claim result.slots.size <= slot_count

  tiles_across = land.columns.ceil_div(tile_side)
  tiles_down = land.rows.ceil_div(tile_side)
  tile_count = tiles_across * tiles_down
  slots = List<Tile?>.filled(min(slot_count, tile_count), none)
  size = tile_count * coarse_patch_size + slots.size * full_patch_size
  var memory = TileMemory {
    columns: land.columns,
    rows: land.rows,
    tiles_across,
    tiles_down,
    slots,
    pages: List.filled_by(tile_count, tile => coarse_page(tile)),
    heights: List.filled(size, 0),
    colors: List.filled(size, 0),
  }

  for tile in 0..tile_count { memory.fill_patch(land, tile, coarse_page(tile)) }
  memory
}

pub fn TileMemory.tile_count(self) -> Size { @pages.size }

// Returns the tile that holds a cell.
pub fn TileMemory.tile_at(self, x: Size, y: Size) -> Tile {
  y / tile_side * @tiles_across + x / tile_side
}

pub fn TileMemory.is_loaded(self, tile: Tile) -> Bool { @pages[tile].shift == 0 }

// Empties a slot. The tile that was there goes back to its coarse copy.
pub fn TileMemory.evict(edit self, slot: Size) {
  if @slots[slot].take() is some(tile) { @pages[tile] = coarse_page(tile) }
}

// Copies a tile into an empty slot.
pub fn TileMemory.install(edit self, land: Landscape, tile: Tile, slot: Size) {
  require @slots[slot] is none, not @is_loaded(tile)

  page = Page { start: u32(@tile_count() * coarse_patch_size + slot * full_patch_size), shift: 0 }
  @fill_patch(land, tile, page)
  @pages[tile] = page
  @slots[slot] = tile
}

fn TileMemory.fill_patch(edit self, land: Landscape, tile: Tile, page: Page) {
  side = patch_side(page.shift)
  spacing = 1 << page.shift
  west = tile % @tiles_across * tile_side
  north = tile / @tiles_across * tile_side
  for row in 0..side {
    for column in 0..side {
      (x, y) = (west + column * spacing, north + row * spacing)
      at = Int(page.start) + row * side + column
      @heights[at] = land.height(x, y)
      @colors[at] = if spacing == 1 { land.color(x, y) } else { land.mean_color(x, y, spacing) }
    }
  }
}

fn coarse_page(tile: Tile) -> Page {
  Page { start: u32(tile * coarse_patch_size), shift: coarse_shift }
}

inline fn patch_side(shift: Shift) -> Int { (tile_side >> shift) + 1 }

// What the chip finds at a position. Most ground is hidden, so its color is only fetched on demand.
pub type Ground { pub readonly height: Elevation, pub readonly is_coarse: Bool, address: Size }

pub inline fn TileMemory.ground_at(self, x: Coordinate, y: Coordinate) -> Ground {
  page = @pages[@tile_at(x / cell, y / cell)]
  side = patch_side(page.shift)

  // These are in 256ths of the distance between the patch's points.
  across = (x % (tile_side * cell) / 256) >> page.shift
  down = (y % (tile_side * cell) / 256) >> page.shift

  address = Int(page.start) + down / 256 * side + across / 256
  north = between(@heights[address], @heights[address + 1], across % 256)
  south = between(@heights[address + side], @heights[address + side + 1], across % 256)
  Ground { height: between(north, south, down % 256) >> 8, is_coarse: page.shift != 0, address }
}

pub inline fn TileMemory.color_of(self, ground: Ground) -> Color { @colors[ground.address] }

// Returns the number that's `part` 256ths of the way from a to b, times 256.
inline fn between(a: Int, b: Int, part: Int) -> Int { a * 256 + (b - a) * part }
