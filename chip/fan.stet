// A frame's rays, one for each column of the screen, and where each is over the map.

part proofs/fan

import ./landscape { Side }
import ./view { Depth, Offset, Position, Ray, Stretch, View, cell, max_depth_steps, steps_per_cell }

// The host works on this many neighboring columns at a time, one in each lane of a vector.
pub const lanes = 16

// A number for each of those columns.
pub type Lanes = [u32; lanes]

// A ray moves by (dx, dy) with each step. It's over the map at the depths after `entry` up to
// `exit`, which are both 0 if it misses. The lists are padded to whole vectors with rays that miss.
pub type Fan {
  pub readonly width: Size,
  pub readonly dxs: List<i32>,
  pub readonly dys: List<i32>,
  pub readonly entries: List<u16>,
  pub readonly exits: List<u16>,
} where dys.size == dxs.size and entries.size == dxs.size and exits.size == dxs.size
  claim every x in 0..@dxs.size {
    @entries[x] <= @exits[x] and (@entries[x] < @exits[x] or @exits[x] == 0)
  }

// Says that a fan's rays are over the map just where their entries and exits say.
pub spec fn Fan.fits(self, view: View, columns: Side, rows: Side, reach: Depth) -> Bool {
  @width == view.width
    and @dxs.size == view.width.round_up(lanes)
    and (every x in @width..@dxs.size { @exits[x] == 0 })
    and (every x in 0..@dxs.size {
      @exits[x] <= reach and -cell <= @dxs[x] <= cell and -cell <= @dys[x] <= cell
    })
    and every x in 0..@width {
      every depth in 1..=reach {
        (@entries[x] < depth <= @exits[x])
          == (is_inside(view.x, @dxs[x], columns, depth)
            and is_inside(view.y, @dys[x], rows, depth))
      }
    }
}

pub spec fn is_inside(start: Int, step: Int, side: Int, depth: Int) -> Bool {
  0 <= along(start, step, depth) < side * cell
}

// Where a ray is along one axis.
pub spec fn along(start: Int, step: Int, depth: Int) -> Int {
  opaque
  start + step * depth
}

pub simd fn Fan.new(view: View, columns: Side, rows: Side, reach: Depth) -> Fan {
  claim result.fits(view, columns, rows, reach)
  claim every x in 0..view.width {
    ray = view.ray(x)
    found = ray.over_map(columns, rows, reach)
    result.dxs[x] == ray.dx
      and result.dys[x] == ray.dy
      and result.entries[x] == (found?.near else 1) - 1
      and result.exits[x] == (found?.far else 0)
  }

  size = view.width.round_up(lanes)
  var dxs = List<i32>.filled(size, 0), dys = List<i32>.filled(size, 0)
  var entries = List<u16>.filled(size, 0), exits = List<u16>.filled(size, 0)
  for x in 0..view.width {
    ray = Way.of(view, x, columns, rows, reach)
    (dxs[x], dys[x], entries[x], exits[x]) = (ray.dx, ray.dy, ray.entry, ray.exit)
  }

  Fan { width: view.width, dxs, dys, entries, exits }
}

// One ray of a fan.
data Way { dx: i32, dy: i32, entry: u16, exit: u16 }

inline fn Way.of(view: View, column: Size, columns: Side, rows: Side, reach: Depth) -> Way {
  require column < view.width
  claim result.dx == view.ray(column).dx and result.dy == view.ray(column).dy
  claim -cell <= result.dx <= cell and -cell <= result.dy <= cell
  claim result.exit <= reach
    and (result.entry < result.exit or (result.entry == 0 and result.exit == 0))
  claim every depth in 1..=reach {
    (result.entry < depth <= result.exit)
      == (is_inside(view.x, result.dx, columns, depth)
        and is_inside(view.y, result.dy, rows, depth))
  }

  claim is_stretch(view.ray(column).over_map(columns, rows, reach), result.entry, result.exit) by {
    same_stretch(
      view.ray(column),
      view.ray(column).over_map(columns, rows, reach),
      columns,
      rows,
      reach,
      result.entry,
      result.exit,
    )
  }

  (width, forward_x, forward_y) = (i32(view.width), i32(view.forward_x), i32(view.forward_y))
  rightward = i32(2 * column + 1) - width
  dx = step_of(forward_x * width - forward_y * rightward, steps_per_cell * width)
  dy = step_of(forward_y * width + forward_x * rightward, steps_per_cell * width)
  (entry_x, exit_x) = crossing(view.x, dx, columns)
  (entry_y, exit_y) = crossing(view.y, dy, rows)
  (entry, exit) = (max(entry_x, entry_y), min(min(exit_x, exit_y), i32(reach)))
  meets_map = entry < exit
  Way {
    dx,
    dy,
    entry: u16(if meets_map { entry } else { 0 }),
    exit: u16(if meets_map { exit } else { 0 }),
  }
}

inline fn step_of(dividend: i32, divisor: i32) -> i32 {
  proved require 1 <= divisor <= cell and dividend.abs() <= cell * divisor
  claim result == dividend / divisor and -cell <= result <= cell

  size = quotient(dividend.abs(), divisor)
  if dividend < 0 { -size } else { size }
}

// Returns a ray's entry and exit along one axis.
inline fn crossing(start: Position, step: i32, side: Side) -> (i32, i32) {
  proved require -cell <= step <= cell
  claim 0 <= result.0 and 0 <= result.1
  claim every depth in 1..=max_depth_steps {
    (result.0 < depth <= result.1) == is_inside(start, step, side, depth)
  }

  (first, last) = (0, side * cell - 1)
  (to_enter, to_leave) = if step < 0 {
    (start - last, start - first)
  } else {
    (first - start, last - start)
  }

  size = i32(step.abs())
  (steps_within(to_enter - 1, size), steps_within(to_leave, size))
}

// Returns how many steps of some size go no farther than a distance.
inline fn steps_within(distance: Offset, size: i32) -> i32 {
  proved require 0 <= size <= cell
  claim 0 <= result <= cell
  claim every depth in 1..=max_depth_steps { (depth <= result) == (size * depth <= distance) }

  steps = quotient(max(distance, 0), max(size, 1))
  if distance < 0 { 0 } else if size == 0 { cell } else { steps }
}

// Floats divide in vectors, where integers don't. The half keeps each quotient away from a whole
// number, so that rounding can't carry it past one.
inline fn quotient(dividend: Offset, divisor: i32) -> i32 {
  proved require 0 <= dividend and 1 <= divisor <= cell
  claim result == min(dividend / divisor, cell)

  exact = (F64(dividend) + 0.5) / F64(divisor)
  spec whole = exact.floor().to_int_clamped(0, 1 << 40)
  prove whole * divisor <= dividend < (whole + 1) * divisor
  i32(exact.floor().to_int_clamped(0, cell))
}
