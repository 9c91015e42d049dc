// The rays of one strip, with one in each lane of a vector. A position on the map fits in 32 bits,
// so arithmetic that wraps finds it exactly.

part proofs/rays

import ./fan { Fan, Lanes, along, lanes }
import ./view { Position, View, cell, max_depth_steps }

pub type Rays {
  pub readonly left: Size,  // The screen column of the first.
  x: Position,
  y: Position,
  dxs: Lanes,
  dys: Lanes,
  pub readonly entries: Lanes,
  pub readonly exits: Lanes,
  pub readonly pace: u32,         // The most that any ray moves along either axis in a step.
  pub readonly first_entry: u32,  // Of the rays that meet the map.
  pub readonly last_entry: u32,
  pub readonly first_exit: u32,
  pub readonly last_exit: u32,
  ends: [(i32, i32); 2],  // The least and greatest of the dxs, and of the dys.
}
  claim are_extremes(@ends[0], @dxs) and are_extremes(@ends[1], @dys) and @pace <= cell
  claim every k in 0..lanes {
    i32.wrap(@dxs[k]).abs() <= @pace and i32.wrap(@dys[k]).abs() <= @pace
  }
  claim @first_entry <= max_depth_steps and @last_exit <= max_depth_steps
  claim every k in 0..lanes {
    @entries[k] <= @last_entry and @first_exit <= @exits[k] <= @last_exit
  }
  claim every k in 0..lanes {
    @entries[k] <= @exits[k] and (@exits[k] == 0 or @first_entry <= @entries[k])
  }
  claim every k in 0..lanes {
    stays_in_range(@x, @dxs[k], @entries[k], @exits[k])
      and stays_in_range(@y, @dys[k], @entries[k], @exits[k])
  }

// Where a ray is at a depth, exactly.
pub spec fn Rays.x_at(self, k: Int, depth: Int) -> Int {
  require 0 <= k < lanes

  along(@x, i32.wrap(@dxs[k]), depth)
}

pub spec fn Rays.y_at(self, k: Int, depth: Int) -> Int {
  require 0 <= k < lanes

  along(@y, i32.wrap(@dys[k]), depth)
}

pub spec fn Rays.are_from(self, view: View, fan: Fan) -> Bool {
  @x == view.x
    and @y == view.y
    and @left + lanes <= fan.dxs.size
    and (any k in 0..lanes { @exits[k] == @last_exit })
    and every k in 0..lanes {
      column = @left + k
      i32.wrap(@dxs[k]) == fan.dxs[column]
        and i32.wrap(@dys[k]) == fan.dys[column]
        and @entries[k] == fan.entries[column]
        and @exits[k] == fan.exits[column]
    }
}

pub inline fn Rays.new(view: View, fan: Fan, strip_number: Size) -> Rays {
  proved require fan.is_in_range(view)
  claim result.are_from(view, fan) and result.left == strip_number * lanes

  (fan_dxs, fan_dys) = (fan.dxs.chunk(strip_number, lanes), fan.dys.chunk(strip_number, lanes))
  fan_entries = fan.entries.chunk(strip_number, lanes)
  fan_exits = fan.exits.chunk(strip_number, lanes)
  var dxs = [u32(0); lanes], dys = dxs, entries = dxs, exits = dxs
  for k in 0..lanes {
    (dxs[k], dys[k]) = (u32.wrap(fan_dxs[k]), u32.wrap(fan_dys[k]))
  }

  for k in 0..lanes { (entries[k], exits[k]) = (fan_entries[k], fan_exits[k]) }

  var first_entry = u32(max_depth_steps)
  for k in 0..lanes {
    first_entry = min(first_entry, if exits[k] > 0 { entries[k] } else { max_depth_steps })
  }

  ends = [extremes(dxs), extremes(dys)]
  Rays {
    left: strip_number * lanes,
    x: view.x,
    y: view.y,
    dxs,
    dys,
    entries,
    exits,
    pace: u32(max(max(-ends[0].0, ends[0].1), max(-ends[1].0, ends[1].1))),
    first_entry,
    last_entry: u32(extremes(entries).1),
    first_exit: u32(extremes(exits).0),
    last_exit: u32(extremes(exits).1),
    ends,
  }
}

inline fn extremes(numbers: Lanes) -> (i32, i32) {
  claim are_extremes(result, numbers)

  var least = i32.max_value(), greatest = i32.min_value()
  for k in 0..lanes { least = min(least, i32.wrap(numbers[k])) }
  for k in 0..lanes { greatest = max(greatest, i32.wrap(numbers[k])) }
  (least, greatest)
}

pub data Positions { xs: Lanes, ys: Lanes }

// Returns where the rays are at a depth, measured from a corner.
pub inline fn Rays.at(self, depth: Int, west: u32 = 0, north: u32 = 0) -> Positions {
  claim @are_at(result, depth, west, north)

  var here = @stride(depth)
  for k in 0..lanes { here.xs[k] +%= u32.wrap(@x) -% west }
  for k in 0..lanes { here.ys[k] +%= u32.wrap(@y) -% north }
  prove every k in 0..lanes { here.xs[k] == wrapped(@x_at(k, depth) - west) } by {
    moves_from_start(@x, i32.wrap(@dxs[k]), depth)
  }

  here
}

// Returns how far the rays move in some steps.
pub inline fn Rays.stride(self, steps: Int) -> Positions {
  claim @is_stride(result, steps)

  var xs = copy @dxs, ys = copy @dys
  for k in 0..lanes { (xs[k], ys[k]) = (times(xs[k], steps), times(ys[k], steps)) }
  Positions { xs, ys }
}

inline fn times(step: u32, count: Int) -> u32 {
  claim result == wrapped(along(0, i32.wrap(step), count))

  step *% u32.wrap(count)
}

pub inline fn Positions.advance(edit self, stride: Positions) {
  claim every k in 0..lanes {
    @xs[k] == (old @xs)[k] +% stride.xs[k] and @ys[k] == (old @ys)[k] +% stride.ys[k]
  }

  for k in 0..lanes { @xs[k] +%= stride.xs[k] }
  for k in 0..lanes { @ys[k] +%= stride.ys[k] }
}

// Returns all ones for each ray that's over the map at some depth from first to last, and 0 for the
// others.
pub inline fn Rays.masks(self, first: Int, last: Int) -> Lanes {
  claim if 0 <= first < 1 << 32 and 0 <= last < 1 << 32 {
    every k in 0..lanes {
      result[k] == if @entries[k] < last and first <= @exits[k] { u32.max_value() } else { 0 }
    }
  }

  var masks = [u32(0); lanes]
  for k in 0..lanes {
    is_over = (@entries[k] < u32.wrap(last)) & (u32.wrap(first) <= @exits[k])
    masks[k] = if is_over { u32.max_value() } else { 0 }
  }

  masks
}

// Returns whether any column is under the top of the screen, with its ray not yet past the map.
pub inline fn Rays.any_open(self, depth: Int, skyline: Lanes, height: Size) -> Bool {
  proved require 0 <= depth < 1 << 32 and height < 1 << 32
  claim result or every k in 0..lanes { skyline[k] >= height or @exits[k] < depth }

  var open = u32(0)
  for k in 0..lanes {
    is_open = (skyline[k] < u32.wrap(height)) & (@exits[k] >= u32.wrap(depth))
    open |= if is_open { u32(1) << k } else { 0 }
  }

  open != 0
}

// Returns the northwest corner of a box around each ray's way over the map from first to last.
pub inline fn Rays.corners(self, first: Int, last: Int) -> Positions {
  proved require 0 <= first <= last <= max_depth_steps
  claim every k in 0..lanes { @is_corner(k, first, last, result.xs[k], result.ys[k]) }

  var xs = copy @dxs, ys = copy @dys
  for k in 0..lanes {
    (from, to) = (max(u32.wrap(first), @entries[k] +% 1), min(u32.wrap(last), @exits[k]))
    xs[k] = position(@x, xs[k], if i32.wrap(xs[k]) < 0 { to } else { from })
    ys[k] = position(@y, ys[k], if i32.wrap(ys[k]) < 0 { to } else { from })
    proof corner_of_box(self, k, first, last, xs[k], ys[k])
  }

  Positions { xs, ys }
}

inline fn position(start: Position, step: u32, depth: Int) -> u32 {
  claim result == wrapped(along(start, i32.wrap(step), depth))

  u32.wrap(start) +% times(step, depth)
}

pub data Bounds { west: u32, north: u32, east: u32, south: u32 }

// Returns a box around all of the rays from first to last, where they must all be over the map.
pub inline fn Rays.bounds(self, first: Int, last: Int) -> Bounds {
  claim if @last_entry < first and last <= @first_exit {
    every k in 0..lanes {
      every depth in first..=last {
        result.west <= @x_at(k, depth) <= result.east
          and result.north <= @y_at(k, depth) <= result.south
      }
    }
  }

  (west, east) = reached(@x, @ends[0], first, last)
  (north, south) = reached(@y, @ends[1], first, last)
  proof if @last_entry < first <= last <= @first_exit {
    within_reach(@x, @dxs, @entries, @exits, @ends[0], first, last, west, east)
    within_reach(@y, @dys, @entries, @exits, @ends[1], first, last, north, south)
  }

  Bounds { west, north, east, south }
}

inline fn reached(start: Position, steps: (i32, i32), first: Int, last: Int) -> (u32, u32) {
  claim are_reached(start, steps, first, last, result.0, result.1)

  (least, greatest) = (u32.wrap(steps.0), u32.wrap(steps.1))
  (
    min(position(start, least, first), position(start, least, last)),
    max(position(start, greatest, first), position(start, greatest, last)),
  )
}
