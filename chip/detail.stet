// Decides how finely rays sample the ground, given how many samples a frame can afford.
//
// One number decides it: the distance out to which detail is full. Out to twice that distance, rays
// take every second step, out to four times, every fourth, and so on. Lowering the number only
// removes samples, and those that stay don't move, so the picture doesn't swim as it changes.

part proofs/detail

import ./view { Depth, max_depth_steps, steps_per_cell }

// A number of cells straight ahead, as far as the chip's 16-bit depths reach.
pub type Distance = Int where 1 <= it <= max_depth_steps / steps_per_cell

// At the lowest detail, a ray samples the depths 1, 2, 4 and so on up to 32,768.
pub const fewest_samples = 16

// The rule that the march and the plan are both proved to follow.
pub spec fn is_sampled(depth: Int, sharp: Distance) -> Bool {
  depth <= sharp * steps_per_cell or (depth % 2 == 0 and is_sampled(depth / 2, sharp))
}

// The first sampled depth that's past this one.
pub spec fn sample_after(depth: Int, sharp: Distance) -> Int {
  opaque

  decreases max((1 << 17) - depth, 0)

  if depth >= 1 << 17 or is_sampled(depth + 1, sharp) {
    depth + 1
  } else {
    sample_after(depth + 1, sharp)
  }
}

// How many depths are sampled after one, up to another.
pub spec fn samples_between(after: Int, last: Int, sharp: Distance) -> Int {
  range_list(after + 1, last + 1).count(depth => is_sampled(depth, sharp))
}

// Less detail only removes samples.
pub proof fn less_detail_adds_nothing(depth: Int, sharp: Distance, sharper: Distance) {
  require sharp <= sharper
  claim if is_sampled(depth, sharp) { is_sampled(depth, sharper) }
}

// Lists the sampled depths up to `reach`. The march steps by the bands, and is proved to take
// these.
pub fn sampled_depths(sharp: Distance, reach: Depth) -> List<Depth> {
  claim every depth in 1..=reach { result.has(depth) == is_sampled(depth, sharp) }
  claim every depth in result { depth <= reach }

  // The foreground has every step.
  claim result.size >= min(sharp * steps_per_cell, reach)
  claim every i in 0..min(sharp * steps_per_cell, reach) { result[i] == i + 1 }

  // No gap between samples is wider than one that's farther away.
  claim every i in 2..result.size {
    0 < result[i - 1] - result[i - 2] <= result[i] - result[i - 1]
  }

  var depths = List<Depth>(), depth = 1, stride = 1, band_end = sharp * steps_per_cell
  spec var band = 0
  while depth <= reach {
    invariant 0 <= band <= 16 and stride == 1 << band and band_end == band_last(band, sharp)

    proof step_in_band(depth, band, sharp)
    depths.push(depth)
    if depth >= band_end {
      stride *= 2
      band_end *= 2
      spec band += 1
    }

    depth += stride
  }

  depths
}

// This is the plain version of `total_up_to`, for one depth.
// Each band after the first is twice as long as the last with twice the stride, so all of them have
// the same number of samples.
pub fn samples_up_to(depth: Size, sharp: Distance) -> Size {
  claim if sharp == 1 and depth <= max_depth_steps { result <= fewest_samples }
  claim if depth <= 65_535 { result == samples_between(0, depth, sharp) } by {
    if depth <= 65_535 { formula_counts(depth, sharp) }
  }

  bands = band_of(depth, sharp)
  bands * sharp + (depth >> bands)
}

// Returns the first sampled depth that's past this one.
pub fn next_sampled(depth: Size, sharp: Distance) -> Size {
  proved require depth <= 65_535
  claim depth < result <= 1 << 17 and is_sampled(result, sharp)
  claim every between in depth + 1..result { not is_sampled(between, sharp) }
  claim result == sample_after(depth, sharp) by { is_sample_after(depth, result, sharp) }

  proof rounds_to_sample(depth + 1, true_band(depth + 1, sharp), sharp)
  (depth + 1).round_up(stride_at(depth + 1, sharp))
}

// Returns the gap between the samples in a depth's band.
fn stride_at(depth: Size, sharp: Distance) -> Size {
  proved require 1 <= depth <= 65_536
  claim result == 1 << true_band(depth, sharp)

  1 << u64((depth - 1) / (sharp * steps_per_cell)).bit_width()
}

// Returns how often a depth must be halved to bring it into the first band.
pub inline fn band_of(depth: Size, sharp: Distance) -> Size {
  claim if depth <= 1 << 17 {
    result <= 16 and is_halved_by(depth, result, sharp * steps_per_cell + 1)
  }

  u64(depth / (sharp * steps_per_cell + 1)).bit_width()
}

// The samples that a frame may take.
pub type Plan { pub readonly sharp: Distance, pub readonly samples: Size }

pub spec fn total_samples(depths: [u16], sharp: Distance) -> Int {
  depths.sum(depth => samples_between(0, depth, sharp))
}

// The samples that some rays have, if no column fills up.
pub spec fn planned_samples(entries: [u16], exits: [u16], sharp: Distance) -> Int {
  total_samples(exits, sharp) - total_samples(entries, sharp)
}

// Each ray is over the map at the depths after its entry, up to its exit.
pub fn Plan.new(entries: [u16], exits: [u16], sharp: Distance) -> Plan {
  require entries.size == exits.size
  claim result.sharp == sharp
  claim result.samples == planned_samples(entries, exits, sharp)
  claim if sharp == 1 { result.samples <= fewest_samples * exits.size }

  samples = total_up_to(exits, sharp) - total_up_to(entries, sharp)
  Plan { sharp, samples: Size.of(samples) else panic("no ray leaves the map before it enters") }
}

// Adds up `samples_up_to` for many depths. Its formula gives the least count for the band that a
// depth is really in, so this tries each band and doesn't divide.
simd fn total_up_to(depths: [u16], sharp: Distance) -> Size {
  claim result == depths.sum(depth => samples_up_to(depth, sharp))
  claim result == total_samples(depths, sharp)

  var deepest = u16(0)
  for depth in depths { deepest = max(deepest, depth) }
  if deepest == 0 { return 0 }

  var counts = copy depths
  for band in 1..band_of(deepest, sharp) + 1 {
    invariant every j in 0..counts.size { counts[j] == count_by(depths[j], sharp, band - 1) }

    // These are fewer than the deepest ray's samples, so the sum below fits.
    (before, shift) = (u16(band * sharp), band & 15)
    for i in 0..counts.size {
      proof next_band_counts(depths[i], deepest, sharp, band)
      counts[i] = min(counts[i], before +% (depths[i] >> shift))
    }
  }

  counts.sum(count => Int(count))
}

// Returns the most detailed plan that takes no more than `allowance` samples.
pub fn affordable_plan(entries: [u16], exits: [u16], limit: Distance, allowance: Int) -> Plan {
  proved require allowance >= fewest_samples * exits.size
  claim result.samples == planned_samples(entries, exits, result.sharp)
  claim result.sharp <= limit and result.samples <= allowance

  // Nothing is given up that would have fit.
  claim if planned_samples(entries, exits, limit) <= allowance { result.sharp == limit }
  claim if result.sharp < limit {
    planned_samples(entries, exits, result.sharp + 1) > allowance
  }

  full = Plan.new(entries, exits, limit)
  if full.samples <= allowance { return full }
  var best = Plan.new(entries, exits, 1), too_far = limit
  while too_far - best.sharp > 1 {
    plan = Plan.new(entries, exits, (best.sharp + too_far) / 2)
    if plan.samples <= allowance { best = plan } else { too_far = plan.sharp }
  }

  best
}
