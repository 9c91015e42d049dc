part of peaks

// Says that no cell is higher in the square of blocks that starts at this one, edges included.
spec fn is_top(peak: Int, land: Landscape, side: Int, column: Int, row: Int, blocks: Int) -> Bool {
  opaque
  every x in column * side..min((column + blocks) * side + 1, land.columns) {
    every y in row * side..min((row + blocks) * side + 1, land.rows) {
      land.cell_height(x, y) <= peak
    }
  }
}

spec fn is_over_column(peak: Int, land: Landscape, x: Int, north: Int, end: Int) -> Bool {
  every y in north..end { land.cell_height(x, y) <= peak }
}

spec fn are_tops(peaks: [u16], land: Landscape, side: Int, across: Int, blocks: Int) -> Bool {
  across > 0
    and every i in 0..peaks.size { is_top(peaks[i], land, side, i % across, i / across, blocks) }
}

// Says that this many blocks cover the map.
spec fn are_blocks(land: Landscape, side: Int, across: Int, down: Int) -> Bool {
  side > 0
    and 0 < across <= 4096
    and 0 < down <= 4096
    and land.columns <= across * side
    and land.rows <= down * side
}

spec fn is_widened(blocks: [u16], across: Int, i: Int, peak: Int) -> Bool {
  across > 0
    and peak >= max(blocks.get(i) else 0, blocks.get(i + across) else 0)
    and (i % across + 1 == across
      or peak >= max(blocks.get(i + 1) else 0, blocks.get(i + 1 + across) else 0))
}

proof fn wider_tops(
  narrow: [u16],
  wide: [u16],
  land: Landscape,
  side: Int,
  across: Int,
  down: Int,
) {
  require are_blocks(land, side, across, down),
    narrow.size == across * down,
    wide.size == narrow.size
  require are_tops(narrow, land, side, across, 1)
  require every i in 0..wide.size { is_widened(narrow, across, i, wide[i]) }
  claim are_tops(wide, land, side, across, 2)

  prove every i in 0..wide.size { is_top(wide[i], land, side, i % across, i / across, 2) } by {
    wider_top(narrow, land, side, across, down, i % across, i / across, wide[i])
  }
}

proof fn wider_top(
  narrow: [u16],
  land: Landscape,
  side: Int,
  across: Int,
  down: Int,
  column: Int,
  row: Int,
  peak: Int,
) {
  require are_blocks(land, side, across, down),
    narrow.size == across * down,
    are_tops(narrow, land, side, across, 1)
  require 0 <= column < across,
    0 <= row < down,
    is_widened(narrow, across, row * across + column, peak)
  claim is_top(peak, land, side, column, row, 2)
}

spec fn is_halved_up_to(start: [u16], blocks: [u16], across: Int, done: Int) -> Bool {
  half = (across + 1) / 2
  half > 0 and every i in 0..blocks.size {
    start.get(if i < done { 2 * (i / half) * across + 2 * (i % half) } else { i }) == blocks[i]
  }
}

proof fn halved_tops(
  wide: [u16],
  halved: [u16],
  land: Landscape,
  side: Int,
  across: Int,
  down: Int,
) {
  spec half = (across + 1) / 2

  require are_blocks(land, side, across, down), are_tops(wide, land, side, across, 2)
  require every i in 0..halved.size {
    wide.get(2 * (i / half) * across + 2 * (i % half)) == halved[i]
  }

  claim are_blocks(land, 2 * side, half, (down + 1) / 2)
    and are_tops(halved, land, 2 * side, half, 1)

  prove every i in 0..halved.size { is_top(halved[i], land, 2 * side, i % half, i / half, 1) } by {
    prove is_top(halved[i], land, side, 2 * (i % half), 2 * (i / half), 2)
  }
}

spec fn peak_in(bytes: [u8], place: Int) -> Int? {
  if 0 <= 2 * place <= bytes.size - 2 {
    Int(bytes[2 * place]) + 0x100 * Int(bytes[2 * place + 1])
  } else {
    none
  }
}

spec fn is_block_of(grid: Grid, bytes: [u8], land: Landscape, column: Int, row: Int) -> Bool {
  place = grid.start + row * grid.across + column
  place < 1 << 30
    and peak_in(bytes, place) is some(peak)
    and is_top(peak, land, 1 << (grid.shift - 16), column, row, 2)
}

spec fn is_grid_of(grid: Grid, bytes: [u8], land: Landscape) -> Bool {
  opaque
  every column in 0..((land.columns - 1) >> (grid.shift - 16)) + 1 {
    every row in 0..((land.rows - 1) >> (grid.shift - 16)) + 1 {
      is_block_of(grid, bytes, land, column, row)
    }
  }
}

proof fn grid_stays(grid: Grid, bytes: [u8], longer: [u8], land: Landscape) {
  require is_grid_of(grid, bytes, land), bytes.is_prefix_of(longer)
  claim is_grid_of(grid, longer, land)
}

proof fn grid_is_stored(grid: Grid, blocks: [u16], bytes: [u8], land: Landscape, down: Int) {
  spec side = 1 << (grid.shift - 16)

  require are_blocks(land, side, grid.across, down),
    blocks.size == grid.across * down,
    are_tops(blocks, land, side, grid.across, 2)
  require grid.start < 1 << 29, 2 * grid.start <= bytes.size
  require every i in 0..blocks.size { has_le16(bytes[2 * grid.start..], 2 * i, blocks[i]) }

  claim blocks.size <= 1 << 24 and is_grid_of(grid, bytes, land)

  prove every column in 0..grid.across {
    every row in 0..down { is_block_of(grid, bytes, land, column, row) }
  }
}

// Says that this is one of the grids, and that a box this wide fits in a square of its blocks.
pub spec fn Peaks.suits(self, grid: Grid, extent: Int) -> Bool {
  is_grid_of(grid, @bytes, @land)
    and grid.shift >= 16 + block_bits
    and (extent <= 1 << grid.shift or grid.shift == 31)
}

// What `from` finds for one lane.
pub spec fn Peaks.is_peak(self, grid: Grid, west: Int, north: Int, peak: Int) -> Bool {
  place = grid.start + (north >> grid.shift) * grid.across + (west >> grid.shift)
  place >= 1 << 30 or peak_in(@bytes, place) == peak
}

// Along one axis, the points around a position are in the square that starts at its box's block.
proof fn in_square(grid: Grid, start: Int, position: Int, cells: Int, is_coarse: Bool) {
  require grid.shift >= 16 + block_bits, 0 <= start <= position < cells * cell, cells <= 32_768
  require position - start <= 1 << grid.shift or grid.shift == 31

  spec side = 1 << (grid.shift - 16)
  spec block = start >> grid.shift
  spec point = point_before(position, is_coarse)
  claim 0 <= block <= (cells - 1) >> (grid.shift - 16)
  claim 0 <= block * side <= point < cells and point + spacing_of(is_coarse) <= (block + 2) * side
}

proof fn ground_under_top(
  peak: Int,
  land: Landscape,
  side: Int,
  column: Int,
  row: Int,
  x: Int,
  y: Int,
  is_coarse: Bool,
) {
  spec west = point_before(x, is_coarse)
  spec north = point_before(y, is_coarse)
  spec gap = spacing_of(is_coarse)

  require is_top(peak, land, side, column, row, 2), 0 <= x, 0 <= y
  require 0 <= column * side <= west < land.columns, west + gap <= (column + 2) * side
  require 0 <= row * side <= north < land.rows, north + gap <= (row + 2) * side

  claim ground_height(land, x, y, is_coarse) <= peak * height_unit

  ground_within(land, x, y, is_coarse, peak)
}
