// Copies the map into patches, which are how the tile memory holds tiles and coarse copies.
//
// A patch is a grid of 32 by 32 points, which is one tile in full or the coarse copies of 4 by 4
// tiles. Its heights have one extra row and column from its neighbors, so that a slope can be read
// without leaving the patch. Its colors are laid out the same way, but the extra ones are never
// read. Both are kept as bytes, so that one load gets a height with its east neighbor's, and a
// color takes only the three bytes that it needs.

import ./color { Color, green, mean_of_16, red_blue }
import ./landscape { Landscape }

pub const tile_bits = 5
pub const tile_side = 1 << tile_bits

// A coarse copy has one point for every 4 by 4 cells.
pub const coarse_shift = 2
pub const spacing = 1 << coarse_shift
pub const coarse_side = tile_side / spacing

pub const pitch = tile_side + 1
pub const patch_points = pitch * pitch

pub const height_bytes = 2
pub const color_bytes = 3

// Heights are stored less this, since processors multiply pairs of signed numbers fastest.
pub const height_bias = 0x8000

// Copies a tile's heights, given its northwest cell.
pub simd fn fill_heights(land: Landscape, west: Size, north: Size, edit heights: [u8]) {
  require heights.size == patch_points * height_bytes

  // Each row is far from the last, where the processor wouldn't look ahead by itself.
  for row in 0..pitch {
    for x in [0, tile_side] { land.height_row(north + row).prefetch(west + x) }
  }

  for row in 0..pitch {
    cells = cells_from<u16, pitch>(land.height_row(north + row), west)
    put_heights(cells, edit heights.chunk(row, pitch * height_bytes))
  }
}

pub simd fn fill_colors(land: Landscape, west: Size, north: Size, edit colors: [u8]) {
  require colors.size == patch_points * color_bytes

  for row in 0..tile_side {
    for x in [0, tile_side / 2, tile_side - 1] { land.color_row(north + row).prefetch(west + x) }
  }

  for row in 0..tile_side {
    cells = cells_from<Color, tile_side>(land.color_row(north + row), west)
    put_colors(cells, edit colors.chunk(row, pitch * color_bytes))
  }
}

// Fills a row of patches with coarse copies, given their first row of cells.
pub simd fn fill_coarse_row(land: Landscape, north: Size, edit heights: [u8], edit colors: [u8]) {
  patches = land.columns.ceil_div(tile_side * spacing)
  for row in 0..pitch {
    line = land.height_row(north + row * spacing)
    for patch in 0..patches {
      var points = [u16(0); pitch]
      for k in 0..pitch {
        points[k] = line[min((patch * tile_side + k) * spacing, line.size - 1)]
      }

      put_heights(points, edit heights.chunk(patch * pitch + row, pitch * height_bytes))
    }
  }

  for row in 0..min(tile_side, (land.rows - north).ceil_div(spacing)) {
    for tile in 0..land.columns.ceil_div(tile_side) {
      at = (tile / spacing * pitch + row) * pitch + tile % spacing * coarse_side
      put_colors(
        mean_colors(land, tile * tile_side, north + row * spacing),
        edit colors[at * color_bytes..],
      )
    }
  }
}

// Returns the mean color of each square in one row of a tile's squares.
inline fn mean_colors(land: Landscape, west: Size, north: Size) -> [Color; coarse_side] {
  var outer = [u32(0); tile_side], middle = [u32(0); tile_side]
  for y in 0..spacing {
    cells = cells_from<Color, tile_side>(land.color_row(north + y), west)
    for k in 0..tile_side {
      outer[k] += cells[k] & red_blue
      middle[k] += cells[k] & green
    }
  }

  var means: [Color; coarse_side] = [0; coarse_side]
  for k in 0..coarse_side {
    at = k * spacing
    means[k] = mean_of_16(
      outer[at] + outer[at + 1] + outer[at + 2] + outer[at + 3],
      middle[at] + middle[at + 1] + middle[at + 2] + middle[at + 3],
    )
  }

  means
}

// Returns n cells of a row of the map. Its last cell continues past the edge.
inline fn cells_from<T: Plain, n>(line: [T], west: Size) -> [T; n] {
  var cells = [line[west]; n]
  if west + n <= line.size {
    for k in 0..n { cells[k] = line[west + k] }
  } else {
    for k in 0..n { cells[k] = line[min(west + k, line.size - 1)] }
  }

  cells
}

inline fn put_heights<n>(heights: [u16; n], edit bytes: [u8]) {
  require bytes.size >= n * height_bytes

  for k in 0..n { bytes.store_le16(k * height_bytes, heights[k] ^ height_bias) }
}

inline fn put_colors<n>(colors: [Color; n], edit bytes: [u8]) {
  require bytes.size >= n * color_bytes

  for k in 0..n {
    bytes[k * color_bytes] = u8.wrap(colors[k])
    bytes[k * color_bytes + 1] = u8.wrap(colors[k] >> 8)
    bytes[k * color_bytes + 2] = u8.wrap(colors[k] >> 16)
  }
}
