// Copies the map into patches, which are how the tile memory holds a tile or its coarse copy.
//
// A patch is a square grid of points. Its heights have one extra row and column from the
// neighboring tiles, so that a slope can be read without leaving the patch. Its colors are laid out
// the same way, but the extra ones are never read. Both are kept as bytes, so that one load gets a
// height with its east neighbor's, and a color takes only the three bytes that it needs.

import ./color { Color, green, mean_of_16, red_blue }
import ./landscape { Landscape }

pub const tile_bits = 5
pub const tile_side = 1 << tile_bits

// A coarse copy has one point for every 4 by 4 cells.
pub const coarse_shift = 2
const spacing = 1 << coarse_shift
const squares = tile_side / spacing

pub const full_side = tile_side + 1
pub const coarse_side = squares + 1
pub const full_points = full_side * full_side
pub const coarse_points = coarse_side * coarse_side

pub const height_bytes = 2
pub const color_bytes = 3

// Copies a tile, given its northwest cell.
pub simd fn fill_full(
  land: Landscape,
  west: Size,
  north: Size,
  edit heights: [u8],
  edit colors: [u8],
) {
  require heights.size == full_points * height_bytes, colors.size == full_points * color_bytes

  for row in 0..full_side {
    cells = cells_from<u16, full_side>(land.height_row(north + row), west)
    put_heights(cells, edit heights.chunk(row, full_side * height_bytes))
  }

  for row in 0..tile_side {
    cells = cells_from<Color, tile_side>(land.color_row(north + row), west)
    put_colors(cells, edit colors.chunk(row, full_side * color_bytes))
  }
}

// Makes the coarse copies of a row of tiles, given its first row of cells.
pub simd fn fill_coarse_row(land: Landscape, north: Size, edit heights: [u8], edit colors: [u8]) {
  tiles = land.columns.ceil_div(tile_side)
  for row in 0..coarse_side {
    line = land.height_row(north + row * spacing)
    for tile in 0..tiles {
      cells = cells_from<u16, full_side>(line, tile * tile_side)
      var points = [u16(0); coarse_side]
      for k in 0..coarse_side { points[k] = cells[k * spacing] }
      put_heights(points, edit heights.chunk(tile * coarse_side + row, coarse_side * height_bytes))
    }
  }

  for row in 0..squares {
    for tile in 0..tiles {
      means = mean_colors(land, tile * tile_side, north + row * spacing)
      put_colors(means, edit colors.chunk(tile * coarse_side + row, coarse_side * color_bytes))
    }
  }
}

// Returns the mean color of each square in one row of a tile's squares.
inline fn mean_colors(land: Landscape, west: Size, north: Size) -> [Color; squares] {
  var outer = [u32(0); tile_side], middle = [u32(0); tile_side]
  for y in 0..spacing {
    cells = cells_from<Color, tile_side>(land.color_row(north + y), west)
    for k in 0..tile_side {
      outer[k] += cells[k] & red_blue
      middle[k] += cells[k] & green
    }
  }

  var means: [Color; squares] = [0; squares]
  for k in 0..squares {
    at = k * spacing
    means[k] = mean_of_16(
      outer[at] + outer[at + 1] + outer[at + 2] + outer[at + 3],
      middle[at] + middle[at + 1] + middle[at + 2] + middle[at + 3],
    )
  }

  means
}

// Returns n cells of a row of the map. Its last cell continues past the edge.
inline fn cells_from<T: Plain, n>(line: [T], west: Size) -> [T; n] {
  var cells = [line[west]; n]
  if west + n <= line.size {
    for k in 0..n { cells[k] = line[west + k] }
  } else {
    for k in 0..n { cells[k] = line[min(west + k, line.size - 1)] }
  }

  cells
}

inline fn put_heights<n>(heights: [u16; n], edit bytes: [u8]) {
  require bytes.size >= n * height_bytes

  for k in 0..n { bytes.store_le16(k * height_bytes, heights[k]) }
}

inline fn put_colors<n>(colors: [Color; n], edit bytes: [u8]) {
  require bytes.size >= n * color_bytes

  for k in 0..n {
    bytes[k * color_bytes] = u8.wrap(colors[k])
    bytes[k * color_bytes + 1] = u8.wrap(colors[k] >> 8)
    bytes[k * color_bytes + 2] = u8.wrap(colors[k] >> 16)
  }
}
