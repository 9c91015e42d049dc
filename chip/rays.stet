// The rays of one strip, with one in each lane of a vector. A position on the map fits in 32 bits,
// so arithmetic that wraps finds it exactly.

import ./fan { Fan, Lanes, lanes }
import ./view { View, max_depth_steps }

pub type Rays {
  x: u32,
  y: u32,
  dxs: Lanes,
  dys: Lanes,
  pub readonly entries: Lanes,
  pub readonly exits: Lanes,
  pub readonly pace: u32,         // The most that any ray moves along either axis in a step.
  pub readonly first_entry: u32,  // Of the rays that meet the map.
  pub readonly last_entry: u32,
  pub readonly first_exit: u32,
  pub readonly last_exit: u32,
  ends: [(i32, i32); 2],  // The least and greatest of the dxs, and of the dys.
}

pub inline fn Rays.new(view: View, fan: Fan, strip_number: Size) -> Rays {
  (fan_dxs, fan_dys) = (fan.dxs.chunk(strip_number, lanes), fan.dys.chunk(strip_number, lanes))
  fan_entries = fan.entries.chunk(strip_number, lanes)
  fan_exits = fan.exits.chunk(strip_number, lanes)
  var dxs = [u32(0); lanes], dys = dxs, entries = dxs, exits = dxs
  for k in 0..lanes {
    (dxs[k], dys[k]) = (u32.wrap(fan_dxs[k]), u32.wrap(fan_dys[k]))
  }

  for k in 0..lanes { (entries[k], exits[k]) = (fan_entries[k], fan_exits[k]) }

  var first_entry = u32(max_depth_steps)
  for k in 0..lanes {
    first_entry = min(first_entry, if exits[k] > 0 { entries[k] } else { max_depth_steps })
  }

  ends = [extremes(dxs), extremes(dys)]
  Rays {
    x: u32.wrap(view.x),
    y: u32.wrap(view.y),
    dxs,
    dys,
    entries,
    exits,
    pace: u32(max(max(-ends[0].0, ends[0].1), max(-ends[1].0, ends[1].1))),
    first_entry,
    last_entry: u32(extremes(entries).1),
    first_exit: u32(extremes(exits).0),
    last_exit: u32(extremes(exits).1),
    ends,
  }
}

inline fn extremes(numbers: Lanes) -> (i32, i32) {
  var least = i32.max_value(), greatest = i32.min_value()
  for k in 0..lanes { least = min(least, i32.wrap(numbers[k])) }
  for k in 0..lanes { greatest = max(greatest, i32.wrap(numbers[k])) }
  (least, greatest)
}

pub data Positions { xs: Lanes, ys: Lanes }

// Returns where the rays are at a depth, measured from a corner.
pub inline fn Rays.at(self, depth: Int, west: u32 = 0, north: u32 = 0) -> Positions {
  var here = @stride(depth)
  for k in 0..lanes { here.xs[k] +%= @x -% west }
  for k in 0..lanes { here.ys[k] +%= @y -% north }
  here
}

// Returns how far the rays move in some steps.
pub inline fn Rays.stride(self, steps: Int) -> Positions {
  var xs = copy @dxs, ys = copy @dys
  for k in 0..lanes {
    (xs[k], ys[k]) = (xs[k] *% u32.wrap(steps), ys[k] *% u32.wrap(steps))
  }

  Positions { xs, ys }
}

pub inline fn Positions.advance(edit self, stride: Positions) {
  for k in 0..lanes { @xs[k] +%= stride.xs[k] }
  for k in 0..lanes { @ys[k] +%= stride.ys[k] }
}

// Returns all ones for each ray that's over the map at some depth from first to last, and 0 for the
// others.
pub inline fn Rays.masks(self, first: Int, last: Int) -> Lanes {
  var masks = [u32(0); lanes]
  for k in 0..lanes {
    is_over = (@entries[k] < u32.wrap(last)) & (u32.wrap(first) <= @exits[k])
    masks[k] = if is_over { u32.max_value() } else { 0 }
  }

  masks
}

// Returns whether any column is under the top of the screen, with its ray not yet past the map.
pub inline fn Rays.any_open(self, depth: Int, skyline: Lanes, height: Size) -> Bool {
  var open = u32(0)
  for k in 0..lanes {
    is_open = (skyline[k] < u32.wrap(height)) & (@exits[k] >= u32.wrap(depth))
    open |= if is_open { u32(1) << k } else { 0 }
  }

  open != 0
}

// Returns the northwest corner of a box around each ray's way over the map from first to last.
pub inline fn Rays.corners(self, first: Int, last: Int) -> Positions {
  var xs = copy @dxs, ys = copy @dys
  for k in 0..lanes {
    (from, to) = (max(u32.wrap(first), @entries[k] +% 1), min(u32.wrap(last), @exits[k]))
    xs[k] = @x +% xs[k] *% if i32.wrap(xs[k]) < 0 { to } else { from }
    ys[k] = @y +% ys[k] *% if i32.wrap(ys[k]) < 0 { to } else { from }
  }

  Positions { xs, ys }
}

pub data Bounds { west: u32, north: u32, east: u32, south: u32 }

// Returns a box around all of the rays from first to last, where they must all be over the map.
pub inline fn Rays.bounds(self, first: Int, last: Int) -> Bounds {
  (west, east) = reached(@x, @ends[0], u32.wrap(first), u32.wrap(last))
  (north, south) = reached(@y, @ends[1], u32.wrap(first), u32.wrap(last))
  Bounds { west, north, east, south }
}

inline fn reached(start: u32, steps: (i32, i32), first: u32, last: u32) -> (u32, u32) {
  (least, greatest) = (u32.wrap(steps.0), u32.wrap(steps.1))
  (
    min(start +% least *% first, start +% least *% last),
    max(start +% greatest *% first, start +% greatest *% last),
  )
}
