part of rays

spec fn wrapped(number: Int) -> Int { number.floor_mod(1 << 32) }

spec fn are_extremes(ends: (i32, i32), numbers: Lanes) -> Bool {
  (every k in 0..lanes { ends.0 <= i32.wrap(numbers[k]) <= ends.1 })
    and (any k in 0..lanes { i32.wrap(numbers[k]) == ends.0 })
    and any k in 0..lanes { i32.wrap(numbers[k]) == ends.1 }
}

spec fn stays_in_range(start: Int, step: u32, entry: Int, exit: Int) -> Bool {
  every depth in entry + 1..exit + 1 { 0 <= along(start, i32.wrap(step), depth) < 1 << 31 }
}

// Says that these are the rays' positions at a depth, measured from a corner.
pub spec fn Rays.are_at(self, here: Positions, depth: Int, west: Int, north: Int) -> Bool {
  every k in 0..lanes {
    here.xs[k] == wrapped(@x_at(k, depth) - west) and here.ys[k] == wrapped(@y_at(k, depth) - north)
  }
}

pub spec fn Rays.is_stride(self, stride: Positions, steps: Int) -> Bool {
  every k in 0..lanes {
    stride.xs[k] == wrapped(along(0, i32.wrap(@dxs[k]), steps))
      and stride.ys[k] == wrapped(along(0, i32.wrap(@dys[k]), steps))
  }
}

pub proof fn advances(
  rays: Rays,
  before: Positions,
  after: Positions,
  stride: Positions,
  depth: Int,
  steps: Int,
  west: Int,
  north: Int,
) {
  require rays.are_at(before, depth, west, north), rays.is_stride(stride, steps)
  require every k in 0..lanes {
    after.xs[k] == before.xs[k] +% stride.xs[k] and after.ys[k] == before.ys[k] +% stride.ys[k]
  }

  claim rays.are_at(after, depth + steps, west, north)

  prove every k in 0..lanes { after.xs[k] == wrapped(rays.x_at(k, depth + steps) - west) } by {
    moves_on(rays.x, i32.wrap(rays.dxs[k]), depth, steps)
  }

  prove every k in 0..lanes { after.ys[k] == wrapped(rays.y_at(k, depth + steps) - north) } by {
    moves_on(rays.y, i32.wrap(rays.dys[k]), depth, steps)
  }
}

proof fn moves_on(start: Int, step: Int, depth: Int, steps: Int) {
  claim along(start, step, depth + steps) == along(start, step, depth) + along(0, step, steps)
}

proof fn moves_from_start(start: Int, step: Int, depth: Int) {
  claim along(start, step, depth) == start + along(0, step, depth)
}

// Says that a ray's way over the map from first to last is in a box that starts at this corner.
pub spec fn Rays.is_corner(self, k: Int, first: Int, last: Int, west: Int, north: Int) -> Bool {
  require 0 <= k < lanes

  every depth in max(first, @entries[k] + 1)..min(last, @exits[k]) + 1 {
    west <= @x_at(k, depth) <= west + (last - first) * @pace
      and north <= @y_at(k, depth) <= north + (last - first) * @pace
  }
}

proof fn corner_of_box(rays: Rays, k: Int, first: Int, last: Int, west: Int, north: Int) {
  require 0 <= k < lanes

  spec from = max(first, rays.entries[k] + 1)
  spec to = min(last, rays.exits[k])

  require west == wrapped(rays.x_at(k, if i32.wrap(rays.dxs[k]) < 0 { to } else { from }))
  require north == wrapped(rays.y_at(k, if i32.wrap(rays.dys[k]) < 0 { to } else { from }))

  claim rays.is_corner(k, first, last, west, north)

  if from <= to {
    stays_near(rays.x, i32.wrap(rays.dxs[k]), from, to, rays.pace, last - first)
    stays_near(rays.y, i32.wrap(rays.dys[k]), from, to, rays.pace, last - first)
  }
}

proof fn stays_near(start: Int, step: Int, from: Int, to: Int, pace: Int, length: Int) {
  require -pace <= step <= pace, to - from <= length

  spec least = along(start, step, if step < 0 { to } else { from })
  claim every depth in from..to + 1 { least <= along(start, step, depth) <= least + length * pace }
}

spec fn are_reached(
  start: Int,
  ends: (i32, i32),
  first: Int,
  last: Int,
  low: Int,
  high: Int,
) -> Bool {
  low == min(wrapped(along(start, ends.0, first)), wrapped(along(start, ends.0, last)))
    and high == max(wrapped(along(start, ends.1, first)), wrapped(along(start, ends.1, last)))
}

proof fn within_reach(
  start: Int,
  steps: Lanes,
  entries: Lanes,
  exits: Lanes,
  ends: (i32, i32),
  first: Int,
  last: Int,
  low: Int,
  high: Int,
) {
  require are_extremes(ends, steps), are_reached(start, ends, first, last, low, high), first <= last
  require every k in 0..lanes {
    entries[k] < first
      and last <= exits[k]
      and stays_in_range(start, steps[k], entries[k], exits[k])
  }

  claim every k in 0..lanes {
    every depth in first..=last { low <= along(start, i32.wrap(steps[k]), depth) <= high }
  } by {
    between_rays(start, ends.0, i32.wrap(steps[k]), ends.1, first, depth, last)
  }
}

proof fn between_rays(
  start: Int,
  least: Int,
  step: Int,
  greatest: Int,
  first: Int,
  depth: Int,
  last: Int,
) {
  require least <= step <= greatest, 0 <= first <= depth <= last
  claim min(along(start, least, first), along(start, least, last)) <= along(start, step, depth)
  claim along(start, step, depth)
    <= max(along(start, greatest, first), along(start, greatest, last))
}
