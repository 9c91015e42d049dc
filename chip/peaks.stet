// Upper bounds on the ground's height, which let the host pass over samples that are surely hidden.
// They aren't part of the console: the chip is charged for those samples all the same.
//
// Each grid divides the map into blocks, twice as wide as the grid before. A block's peak is the
// greatest height in the square of 2 by 2 blocks that starts there. A block's corners are points of
// the coarse copies, so its peak bounds those too.

import cpu/simd
import ./fan { lanes }
import ./landscape { Landscape }

// The first grid's blocks are 8 cells wide.
const block_bits = 3
const block_side = 1 << block_bits

// The last grid's blocks are as wide as the largest map.
const grid_count = 16 - block_bits

// Where a grid is among the peaks, and how far a position is shifted to find its block.
pub type Grid { start: u32, across: u32, shift: Int where 16 <= it < 32 }

// The peaks are kept as bytes, since a vector can't load 16-bit numbers from scattered places.
pub type Peaks { grids: List<Grid>, bytes: List<u8> }

pub fn Peaks.new(land: Landscape) -> Peaks {
  var across = land.columns.ceil_div(block_side), down = land.rows.ceil_div(block_side)
  var blocks = List.filled(across * down, u16(0))
  row_size = across
  blocks.parallel_chunks(
    row_size,
    (start, edit row) => highest_in_blocks(land, start / row_size * block_side, edit row),
  )

  var grids = List<Grid>(), bytes = List<u8>()
  bytes.reserve_exact(2 * (blocks.size * 4 / 3 + 2 * (across + down) + grid_count))
  for bits in block_bits..block_bits + grid_count {
    grids.push(Grid { start: u32(bytes.size / 2), across: u32(across), shift: 16 + bits })
    widen(edit blocks, across)
    bytes.put_le16s(blocks, peak => peak)

    // Every second peak is that of a block of the next grid.
    for row in 0..down.ceil_div(2) {
      for column in 0..across.ceil_div(2) {
        blocks[row * across.ceil_div(2) + column] = blocks[2 * row * across + 2 * column]
      }
    }

    (across, down) = (across.ceil_div(2), down.ceil_div(2))
    blocks.truncate(across * down)
  }

  // Peaks are read four bytes at a time.
  bytes.put_le16(0)
  Peaks { grids, bytes }
}

// Finds the greatest height in each of a row of blocks, including its south and east edges.
simd fn highest_in_blocks(land: Landscape, north: Size, edit row: [u16]) {
  var highest = copy land.height_row(north)
  for y in north + 1..=north + block_side {
    for x, height in land.height_row(y) { highest[x] = max(highest[x], height) }
  }

  highest.grow_to((row.size + 1) * block_side, 0)
  for i, edit peak in row {
    for k in 0..=block_side { peak = max(peak, highest[i * block_side + k]) }
  }
}

// Makes each block as high as its neighbors to the east, south and southeast.
simd fn widen(edit blocks: [u16], across: Size) {
  for i in 0..blocks.size - across { blocks[i] = max(blocks[i], blocks[i + across]) }
  for y in 0..blocks.size / across {
    edit row = blocks.chunk(y, across)
    for i in 0..row.size - 1 { row[i] = max(row[i], row[i + 1]) }
  }
}

// Returns the finest grid for lines that go no farther than this along either axis, in fixed point.
pub inline fn Peaks.grid_for(self, extent: Size) -> Grid {
  @grids[min((max(extent - 1, 0) >> (16 + block_bits)).bit_width(), grid_count - 1)]
}

// Returns a height that each line is nowhere above, given the northwest corner of its box. A lane's
// mask is all ones if that's on the map, and otherwise 0, and then its height means nothing.
pub inline fn Peaks.from(
  self,
  grid: Grid,
  wests: [u32; lanes],
  norths: [u32; lanes],
  masks: [u32; lanes],
) -> [u32; lanes] {
  simd.enable_gathers()
  var places = wests, peaks = wests
  for k in 0..lanes {
    block = (norths[k] >> grid.shift) *% grid.across +% (wests[k] >> grid.shift)
    places[k] = ((grid.start +% block) & masks[k]) *% 2
  }

  for k in 0..lanes { peaks[k] = @bytes.load_le32(Int(places[k])) }
  for k in 0..lanes { peaks[k] &= 0xffff }
  peaks
}
