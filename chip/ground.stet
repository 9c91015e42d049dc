// What the ground is at each position, in terms of the caller's grids. This is only for claims.
//
// A tile has a point every `spacing` cells, which is 1 if it's loaded and 4 for its coarse copy.

import ./landscape { Landscape }
import ./view { cell }

// The height in 256ths at a fixed-point position, which slopes evenly between the points around it.
pub spec fn ground_height(land: Landscape, x: Int, y: Int, is_coarse: Bool) -> Int {
  opaque
  (west, north, spacing) =
    (point_before(x, is_coarse), point_before(y, is_coarse), spacing_of(is_coarse))
  (across, down) = (share_past(x, is_coarse), share_past(y, is_coarse))
  north_edge =
    between(land.cell_height(west, north), land.cell_height(west + spacing, north), across)
  south_edge = between(
    land.cell_height(west, north + spacing),
    land.cell_height(west + spacing, north + spacing),
    across,
  )
  between(north_edge, south_edge, down) / 256
}

pub spec fn ground_color(land: Landscape, x: Int, y: Int, is_coarse: Bool) -> Int {
  point_color(land, point_before(x, is_coarse), point_before(y, is_coarse), is_coarse)
}

// A point of a coarse copy has the mean color of the 4 by 4 cells that start there.
pub spec fn point_color(land: Landscape, x: Int, y: Int, is_coarse: Bool) -> Int {
  opaque

  claim 0 <= result <= 0xff_ffff

  if not is_coarse { return land.cell_color(x, y) }
  square_total(land, x, y, 16) / 16 * 0x1_0000
    + square_total(land, x, y, 8) / 16 * 0x100
    + square_total(land, x, y, 0) / 16
}

// The total of one channel over those cells, given its shift.
pub spec fn square_total(land: Landscape, x: Int, y: Int, shift: u8) -> Int {
  column_total(land, x, y, shift, 4)
    + column_total(land, x + 1, y, shift, 4)
    + column_total(land, x + 2, y, shift, 4)
    + column_total(land, x + 3, y, shift, 4)
}

pub spec fn column_total(land: Landscape, x: Int, y: Int, shift: u8, count: Int) -> Int {
  claim 0 <= result <= 255 * max(count, 0)

  if count <= 0 { return 0 }
  column_total(land, x, y, shift, count - 1)
    + (Int(land.cell_color(x, y + count - 1)) >> shift) % 256
}

pub spec fn spacing_of(is_coarse: Bool) -> Int {
  if is_coarse { 4 } else { 1 }
}

// Along one axis, the cell of the last point at or before a position.
pub spec fn point_before(position: Int, is_coarse: Bool) -> Int {
  if is_coarse { position / (4 * cell) * 4 } else { position / cell }
}

// The 256ths of the way from that point to the next.
pub spec fn share_past(position: Int, is_coarse: Bool) -> Int {
  if is_coarse { position / (4 * 256) % 256 } else { position / 256 % 256 }
}

// 256 times the number that's some 256ths of the way from one to another.
pub spec fn between(from: Int, to: Int, share: Int) -> Int { from * (256 - share) + to * share }

pub proof fn stays_between(from: Int, to: Int, share: Int, low: Int, high: Int) {
  require low <= from <= high, low <= to <= high, 0 <= share <= 256
  claim 256 * low <= between(from, to, share) <= 256 * high
}

// The ground is no higher than the points around it.
pub proof fn ground_within(land: Landscape, x: Int, y: Int, is_coarse: Bool, peak: Int) {
  spec west = point_before(x, is_coarse)
  spec north = point_before(y, is_coarse)
  spec gap = spacing_of(is_coarse)

  require 0 <= x,
    0 <= y,
    land.cell_height(west, north) <= peak,
    land.cell_height(west + gap, north) <= peak
  require land.cell_height(west, north + gap) <= peak,
    land.cell_height(west + gap, north + gap) <= peak

  claim 0 <= ground_height(land, x, y, is_coarse) <= peak * 256

  (across, down) = (share_past(x, is_coarse), share_past(y, is_coarse))

  // The ground is between the north and south edges, and each of those is between its two points.
  stays_between(land.cell_height(west, north), land.cell_height(west + gap, north), across, 0, peak)
  stays_between(
    land.cell_height(west, north + gap),
    land.cell_height(west + gap, north + gap),
    across,
    0,
    peak,
  )
}
