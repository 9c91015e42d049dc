// Upper bounds on the ground's height, which let the host pass over samples that are surely hidden.
// They aren't part of the console: the chip is charged for those samples all the same.
//
// Each grid divides the map into blocks, twice as wide as the grid before. A block's peak is the
// greatest height in the square of 2 by 2 blocks that starts there. A block's corners are points of
// the coarse copies, so its peak bounds those too.

part proofs/peaks

import parallel
import cpu/simd
import ./fan { lanes }
import ./ground { ground_height, ground_within, point_before, spacing_of }
import ./landscape { Landscape }
import ./view { cell, height_unit }

// The first grid's blocks are 8 cells wide.
const block_bits = 3
const block_side = 1 << block_bits

// The last grid's blocks are as wide as the largest map.
const grid_count = 16 - block_bits

// Where a grid is among the peaks, and how far a position is shifted to find its block.
pub type Grid { start: u32, across: u32, shift: Int where 16 <= it < 32 }

// The peaks are kept as bytes, since a vector can't load 16-bit numbers from scattered places.
pub type Peaks { grids: List<Grid>, bytes: List<u8>, pub readonly land: ProofOnly<Landscape> }
  claim @grids.size == grid_count
  claim every i, grid in @grids {
    grid.shift == 16 + block_bits + i and is_grid_of(grid, @bytes, @land)
  }

pub fn Peaks.new(land: Landscape) -> Peaks {
  claim identical(result.land, land)

  var across = land.columns.ceil_div(block_side), down = land.rows.ceil_div(block_side)
  var blocks = highest_in_blocks(land, across, down)
  var grids = List<Grid>(), bytes = List<u8>()
  bytes.reserve_exact(2 * (blocks.size * 4 / 3 + 2 * (across + down) + grid_count))
  for bits in block_bits..block_bits + grid_count {
    invariant grids.size == bits - block_bits
      and bytes.size % 2 == 0
      and bytes.size <= grids.size << 25
    invariant every i, grid in grids {
      grid.shift == 16 + block_bits + i and is_grid_of(grid, bytes, land)
    }

    spec (narrow, earlier) = (blocks, bytes)
    widen(edit blocks, across)
    proof wider_tops(narrow, blocks, land, 1 << bits, across, down)
    grid = Grid { start: u32(bytes.size / 2), across: u32(across), shift: 16 + bits }
    bytes.put_le16s(blocks, peak => peak)
    prove every kept in grids { is_grid_of(kept, bytes, land) } by {
      grid_stays(kept, earlier, bytes, land)
    }

    proof grid_is_stored(grid, blocks, bytes, land, down)
    grids.push(grid)

    spec wide = blocks
    halve(edit blocks, across, down)
    proof halved_tops(wide, blocks, land, 1 << bits, across, down)
    (across, down) = (across.ceil_div(2), down.ceil_div(2))
  }

  // Peaks are read four bytes at a time.
  bytes.put_le16(0)
  Peaks { grids, bytes, land: proof_only(land) }
}

fn highest_in_blocks(land: Landscape, across: Size, down: Size) -> List<u16> {
  proved require are_blocks(land, block_side, across, down)
  claim result.size == across * down and are_tops(result, land, block_side, across, 1)

  var blocks = List.filled(across * down, u16(0))
  parallel.each_index(down, row => highest_in_row(land, row, edit blocks.chunk(row, across)))
  blocks
}

// Keeps every second peak each way, which is that of a block of the next grid.
fn halve(edit blocks: List<u16>, across: Size, down: Size) {
  proved require across > 0 and down > 0 and blocks.size == across * down
  spec half = (across + 1) / 2
  claim blocks.size == half * ((down + 1) / 2)
  claim every i in 0..blocks.size {
    (old blocks).get(2 * (i / half) * across + 2 * (i % half)) == blocks[i]
  }

  spec start = blocks
  kept = across.ceil_div(2)
  for row in 0..down.ceil_div(2) {
    invariant blocks.size == start.size and is_halved_up_to(start, blocks, across, row * kept)

    for column in 0..kept {
      blocks[row * kept + column] = blocks[2 * row * across + 2 * column]
    }
  }

  blocks.truncate(kept * down.ceil_div(2))
}

// Finds the greatest height in each of a row of blocks, including its south and east edges.
simd fn highest_in_row(land: Landscape, number: Size, edit row: [u16]) {
  proved require land.columns <= row.size * block_side
  claim every i in 0..row.size { is_top(row[i], land, block_side, i, number, 1) }

  north = number * block_side
  var highest = copy land.height_row(north)
  for y in north + 1..north + block_side + 1 {
    invariant highest.size == land.columns
      and every x in 0..land.columns { is_over_column(highest[x], land, x, north, y) }

    for x, height in land.height_row(y) { highest[x] = max(highest[x], height) }
  }

  highest.grow_to((row.size + 1) * block_side, 0)
  for i in 0..row.size {
    invariant every j in 0..i { is_top(row[j], land, block_side, j, number, 1) }

    var peak = u16(0)
    for k in 0..block_side + 1 {
      invariant every x in i * block_side..i * block_side + k { highest[x] <= peak }

      peak = max(peak, highest[i * block_side + k])
    }

    row[i] = peak
  }
}

// Makes each block as high as its neighbors to the east, south and southeast.
simd fn widen(edit blocks: [u16], across: Size) {
  proved require across > 0 and blocks.size % across == 0
  claim every i in 0..blocks.size { is_widened(old blocks, across, i, blocks[i]) }

  for i in 0..blocks.size - across { blocks[i] = max(blocks[i], blocks[i + across]) }

  spec tall = blocks
  for y in 0..blocks.size / across {
    invariant every j in 0..blocks.size {
      blocks[j]
        == if j < y * across and j % across + 1 < across {
          max(tall[j], tall.get(j + 1) else 0)
        } else {
          tall[j]
        }
    }

    widen_row(edit blocks.chunk(y, across))
  }
}

inline fn widen_row(edit row: [u16]) {
  claim every j in 0..row.size {
    row[j] == if j + 1 < row.size { max((old row)[j], (old row)[j + 1]) } else { (old row)[j] }
  }

  for i in 0..row.size - 1 { row[i] = max(row[i], row[i + 1]) }
}

// Returns the finest grid for lines that go no farther than this along either axis, in fixed point.
pub inline fn Peaks.grid_for(self, extent: Size) -> Grid {
  claim @suits(result, extent)

  @grids[min((max(extent - 1, 0) >> (16 + block_bits)).bit_width(), grid_count - 1)]
}

// Returns a height that each line is nowhere above, given the northwest corner of its box. A lane's
// mask is all ones if that's on the map, and otherwise 0, and then its height means nothing.
pub inline fn Peaks.from(
  self,
  grid: Grid,
  wests: [u32; lanes],
  norths: [u32; lanes],
  masks: [u32; lanes],
) -> [u32; lanes] {
  claim every k in 0..lanes {
    result[k] <= 65_535
      and if masks[k] == u32.max_value() {
        @is_peak(grid, wests[k], norths[k], result[k])
      } else {
        true
      }
  }

  simd.enable_gathers()
  var places = wests, peaks = wests
  for k in 0..lanes {
    block = (norths[k] >> grid.shift) *% grid.across +% (wests[k] >> grid.shift)
    places[k] = ((grid.start +% block) & masks[k]) *% 2
  }

  for k in 0..lanes { peaks[k] = @bytes.load_le32(Int(places[k])) }
  for k in 0..lanes { peaks[k] &= 0xffff }
  peaks
}

// No ground in a box is above its peak, whether its tile is loaded or not.
pub proof fn is_under_peak(
  peaks: Peaks,
  grid: Grid,
  extent: Int,
  west: Int,
  north: Int,
  peak: Int,
  x: Int,
  y: Int,
  is_coarse: Bool,
) {
  require peaks.suits(grid, extent), peaks.is_peak(grid, west, north, peak), 0 <= peak <= 65_535
  require 0 <= west <= x <= west + extent, x < peaks.land.columns * cell
  require 0 <= north <= y <= north + extent, y < peaks.land.rows * cell
  claim ground_height(peaks.land, x, y, is_coarse) <= peak * height_unit

  spec side = 1 << (grid.shift - 16)
  (column, row) = (west >> grid.shift, north >> grid.shift)
  in_square(grid, west, x, peaks.land.columns, is_coarse)
  in_square(grid, north, y, peaks.land.rows, is_coarse)
  ground_under_top(peak, peaks.land, side, column, row, x, y, is_coarse)
}
