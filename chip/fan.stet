// A frame's rays, one for each column of the screen, and where each is over the map.

import ./landscape { Side }
import ./view { Depth, View, cell, steps_per_cell }

// The host works on this many neighboring columns at a time, one in each lane of a vector.
pub const lanes = 16

// A number for each of those columns.
pub type Lanes = [u32; lanes]

// A ray moves by (dx, dy) with each step. It's over the map at the depths after `entry` up to
// `exit`, which are both 0 if it misses. The lists are padded to whole vectors with rays that miss.
pub type Fan {
  pub readonly width: Size,
  pub readonly dxs: List<i32>,
  pub readonly dys: List<i32>,
  pub readonly entries: List<u16>,
  pub readonly exits: List<u16>,
} where dys.size == dxs.size and entries.size == dxs.size and exits.size == dxs.size

// Floats divide in vectors, where integers don't. Every number here is far too small for rounding
// to carry a quotient past a whole number.
pub simd fn Fan.new(view: View, columns: Side, rows: Side, reach: Depth) -> Fan {
  tested claim every x in 0..view.width {
    ray = view.ray(x)
    found = ray.over_map(columns, rows, reach)
    result.dxs[x] == ray.dx
      and result.dys[x] == ray.dy
      and result.entries[x] == (found?.near else 1) - 1
      and result.exits[x] == (found?.far else 0)
  }

  size = view.width.round_up(lanes)
  var dxs = List<i32>.filled(size, 0), dys = List<i32>.filled(size, 0)
  var entries = List<u16>.filled(size, 0), exits = List<u16>.filled(size, 0)
  (width, forward_x, forward_y) = (F64(view.width), F64(view.forward_x), F64(view.forward_y))
  divisor = F64(steps_per_cell * view.width)

  // The edges are put between two positions, so that no step lands on one.
  (west, north) = (-0.5 - F64(view.x), -0.5 - F64(view.y))
  (east, south) = (west + F64(columns * cell), north + F64(rows * cell))
  for x in 0..view.width {
    rightward = F64(i32(2 * x + 1)) - width
    dx = ((forward_x * width - forward_y * rightward) / divisor).trunc()
    dy = ((forward_y * width + forward_x * rightward) / divisor).trunc()

    // A ray that doesn't move along an axis meets those edges at an infinite depth.
    (per_x, per_y) = (1.0 / dx, 1.0 / dy)
    entry = greater(lesser(west * per_x, east * per_x), lesser(north * per_y, south * per_y))
    exit = lesser(greater(west * per_x, east * per_x), greater(north * per_y, south * per_y))
    (first, last) = (greater(entry, 0.0).floor(), lesser(exit, F64(reach)).floor())
    dxs[x] = i32(dx.to_int_clamped(-cell, cell))
    dys[x] = i32(dy.to_int_clamped(-cell, cell))
    entries[x] = u16((if first < last { first } else { 0.0 }).to_int_clamped(0, 65_535))
    exits[x] = u16((if first < last { last } else { 0.0 }).to_int_clamped(0, 65_535))
  }

  Fan { width: view.width, dxs, dys, entries, exits }
}

inline fn lesser(a: F64, b: F64) -> F64 {
  if a < b { a } else { b }
}

inline fn greater(a: F64, b: F64) -> F64 {
  if a > b { a } else { b }
}
