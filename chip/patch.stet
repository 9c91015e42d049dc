// Copies the map into patches, which are how the tile memory holds tiles and coarse copies.
//
// A patch is a grid of 32 by 32 points, which is one tile in full or the coarse copies of 4 by 4
// tiles. Its heights have one extra row and column from its neighbors, so that a slope can be read
// without leaving the patch. Its colors are laid out the same way, but the extra ones are never
// read. Both are kept as bytes, so that one load gets a height with its east neighbor's, and a
// color takes only the three bytes that it needs.

import ./color { Color, channels_of, green, mean_of_16, red_blue }
import ./ground { column_total, point_color, square_total }
import ./landscape { Landscape }

pub const tile_bits = 5
pub const tile_side = 1 << tile_bits

// A coarse copy has one point for every 4 by 4 cells.
pub const coarse_shift = 2
pub const spacing = 1 << coarse_shift
pub const coarse_side = tile_side / spacing

pub const pitch = tile_side + 1
pub const patch_points = pitch * pitch

pub const height_bytes = 2
pub const color_bytes = 3

// Heights are stored less this, since processors multiply pairs of signed numbers fastest.
pub const height_bias = 0x8000

// The height and the color that some bytes hold for a point.
pub spec fn height_in(bytes: [u8], point: Int) -> Int? {
  at = point * height_bytes
  if 0 <= at <= bytes.size - height_bytes {
    (Int(bytes[at]) + 0x100 * Int(bytes[at + 1]) + height_bias) % 0x1_0000
  } else {
    none
  }
}

pub spec fn color_in(bytes: [u8], point: Int) -> Int? {
  at = point * color_bytes
  if 0 <= at <= bytes.size - color_bytes {
    Int(bytes[at]) + 0x100 * Int(bytes[at + 1]) + 0x1_0000 * Int(bytes[at + 2])
  } else {
    none
  }
}

// The height and the color that belong at a point of a tile's patch, given its northwest cell.
pub spec fn full_height(land: Landscape, west: Int, north: Int, point: Int) -> Int {
  opaque
  land.cell_height(west + point % pitch, north + point / pitch)
}

pub spec fn full_color(land: Landscape, west: Int, north: Int, point: Int) -> Int {
  opaque
  land.cell_color(west + point % pitch, north + point / pitch)
}

// The same for a row of coarse patches, given its first row of cells.
pub spec fn coarse_height(land: Landscape, north: Int, point: Int) -> Int {
  opaque
  land.cell_height(coarse_x(point), north + coarse_y(point))
}

pub spec fn coarse_color(land: Landscape, north: Int, point: Int) -> Int {
  opaque
  point_color(land, coarse_x(point), north + coarse_y(point), true)
}

pub spec fn coarse_x(point: Int) -> Int {
  (point / patch_points * tile_side + point % pitch) * spacing
}

pub spec fn coarse_y(point: Int) -> Int { point / pitch % pitch * spacing }

// The extra row and column have no colors, and nor do the coarse points that are off the map.
pub spec fn has_color(point: Int) -> Bool {
  point % pitch < tile_side and point / pitch % pitch < tile_side
}

pub spec fn has_coarse_color(land: Landscape, north: Int, point: Int) -> Bool {
  has_color(point) and coarse_x(point) < land.columns and north + coarse_y(point) < land.rows
}

// Copies a tile's heights, given its northwest cell.
pub simd fn fill_heights(land: Landscape, west: Size, north: Size, edit heights: [u8]) {
  require heights.size == patch_points * height_bytes
  claim every point in 0..patch_points {
    height_in(heights, point) == full_height(land, west, north, point)
  }

  // Each row is far from the last, where the processor wouldn't look ahead by itself.
  for row in 0..pitch {
    for x in [0, tile_side] { land.height_row(north + row).prefetch(west + x) }
  }

  for row in 0..pitch {
    invariant every point in 0..row * pitch {
      height_in(heights, point) == full_height(land, west, north, point)
    }

    cells = cells_from<u16, pitch>(land.height_row(north + row), west)

    put_heights(cells, row * pitch, edit heights)
  }
}

pub simd fn fill_colors(land: Landscape, west: Size, north: Size, edit colors: [u8]) {
  require colors.size == patch_points * color_bytes
  claim every point in 0..patch_points {
    if has_color(point) {
      color_in(colors, point) == full_color(land, west, north, point)
    }
  }

  for row in 0..tile_side {
    for x in [0, tile_side / 2, tile_side - 1] { land.color_row(north + row).prefetch(west + x) }
  }

  for row in 0..tile_side {
    invariant every point in 0..row * pitch {
      if has_color(point) {
        color_in(colors, point) == full_color(land, west, north, point)
      }
    }

    cells = cells_from<Color, tile_side>(land.color_row(north + row), west)

    put_colors(cells, row * pitch, edit colors)
  }
}

// Fills a row of patches with coarse copies, given their first row of cells.
pub simd fn fill_coarse_heights(land: Landscape, north: Size, edit heights: [u8]) {
  spec points = land.columns.ceil_div(tile_side * spacing) * patch_points
  claim every point in 0..points {
    height_in(heights, point) == coarse_height(land, north, point)
  }

  patches = land.columns.ceil_div(tile_side * spacing)
  for row in 0..pitch {
    line = land.height_row(north + row * spacing)
    for patch in 0..patches {
      invariant every point in 0..points {
        if point / pitch % pitch < row
            or (point / pitch % pitch == row and point < patch * patch_points) {
          height_in(heights, point) == coarse_height(land, north, point)
        }
      }

      var cells = [u16(0); pitch]
      for k in 0..pitch {
        cells[k] = line[min((patch * tile_side + k) * spacing, line.size - 1)]
      }

      first = patch * patch_points + row * pitch

      put_heights(cells, first, edit heights)
    }
  }
}

pub simd fn fill_coarse_colors(land: Landscape, north: Size, edit colors: [u8]) {
  proved require north < land.rows
  spec points = land.columns.ceil_div(tile_side * spacing) * patch_points
  claim every point in 0..points {
    if has_coarse_color(land, north, point) {
      color_in(colors, point) == coarse_color(land, north, point)
    }
  }

  for row in 0..min(tile_side, (land.rows - north).ceil_div(spacing)) {
    for tile in 0..land.columns.ceil_div(tile_side) {
      invariant every point in 0..points {
        if has_coarse_color(land, north, point)
            and (coarse_y(point) < row * spacing
              or (coarse_y(point) == row * spacing and coarse_x(point) < tile * tile_side)) {
          color_in(colors, point) == coarse_color(land, north, point)
        }
      }

      first = (tile / spacing * pitch + row) * pitch + tile % spacing * coarse_side
      means = mean_colors(land, tile * tile_side, north + row * spacing)
      prove every point in first..first + coarse_side {
        means[point - first] == coarse_color(land, north, point)
      } by {
        prove coarse_x(point) == tile * tile_side + (point - first) * spacing
          and coarse_y(point) == row * spacing
      }

      put_colors(means, first, edit colors)
    }
  }
}

// Returns the mean color of each square in one row of a tile's squares.
inline fn mean_colors(land: Landscape, west: Size, north: Size) -> [Color; coarse_side] {
  claim every k in 0..coarse_side {
    result[k] == point_color(land, west + k * spacing, north, true)
  }

  var outer = [u32(0); tile_side], middle = [u32(0); tile_side]
  for y in 0..spacing {
    cells = cells_from<Color, tile_side>(land.color_row(north + y), west)
    for k in 0..tile_side {
      invariant every j in k..tile_side {
        are_totals(land, west + j, north, y, outer[j], middle[j])
      }

      prove cells[k] == land.cell_color(west + k, north + y)
      proof channels_of(cells[k])
      outer[k] += cells[k] & red_blue
      middle[k] += cells[k] & green
    }
  }

  var means: [Color; coarse_side] = [0; coarse_side]
  for k in 0..coarse_side {
    invariant every j in 0..k {
      means[j] == point_color(land, west + j * spacing, north, true)
    }

    at = k * spacing
    red_blue_sum = outer[at] + outer[at + 1] + outer[at + 2] + outer[at + 3]
    green_sum = middle[at] + middle[at + 1] + middle[at + 2] + middle[at + 3]
    prove red_blue_sum
      == square_total(land, west + at, north, 16) * 0x1_0000
        + square_total(land, west + at, north, 0)
    prove green_sum == square_total(land, west + at, north, 8) * 0x100
    means[k] = mean_of_16(red_blue_sum, green_sum)
    proof unfold point_color(land, west + at, north, true)
  }

  means
}

spec fn are_totals(land: Landscape, x: Int, y: Int, count: Int, outer: Int, middle: Int) -> Bool {
  outer == column_total(land, x, y, 16, count) * 0x1_0000 + column_total(land, x, y, 0, count)
    and middle == column_total(land, x, y, 8, count) * 0x100
}

// Returns n cells of a row of the map. Its last cell continues past the edge.
inline fn cells_from<T: Plain, n>(line: [T], west: Size) -> [T; n] {
  claim every k in 0..n { identical(result[k], line[min(west + k, line.size - 1)]) }

  var cells = [line[west]; n]
  if west + n <= line.size {
    for k in 0..n { cells[k] = line[west + k] }
  } else {
    for k in 0..n { cells[k] = line[min(west + k, line.size - 1)] }
  }

  cells
}

inline fn put_heights<n>(heights: [u16; n], first: Size, edit bytes: [u8]) {
  claim every point in first..first + n { height_in(bytes, point) == Int(heights[point - first]) }
  claim every point: Size {
    first <= point < first + n or height_in(bytes, point) == height_in(old bytes, point)
  }

  edit part = bytes[first * height_bytes..(first + n) * height_bytes]
  for k in 0..n {
    invariant every j in 0..k { height_in(part, j) == Int(heights[j]) }

    part.store_le16(k * height_bytes, heights[k] ^ height_bias)
  }
}

inline fn put_colors<n>(colors: [Color; n], first: Size, edit bytes: [u8]) {
  claim every point in first..first + n { color_in(bytes, point) == Int(colors[point - first]) }
  claim every point: Size {
    first <= point < first + n or color_in(bytes, point) == color_in(old bytes, point)
  }

  edit part = bytes[first * color_bytes..(first + n) * color_bytes]
  for k in 0..n {
    part[k * color_bytes] = u8.wrap(colors[k])
    part[k * color_bytes + 1] = u8.wrap(colors[k] >> 8)
    part[k * color_bytes + 2] = u8.wrap(colors[k] >> 16)
  }
}
