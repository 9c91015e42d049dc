// Decides how finely rays sample the ground, given how many samples a frame can afford.
//
// One number decides it: the distance out to which detail is full. Out to twice that distance, rays
// take every second step, out to four times, every fourth, and so on. Lowering the number only
// removes samples, and those that stay don't move, so the picture doesn't swim as it changes.

import ./view { Depth, Stretch, max_depth_steps, steps_per_cell }

// A number of cells straight ahead, as far as the chip's 16-bit depths reach.
pub type Distance = Int where 1 <= it <= max_depth_steps / steps_per_cell

// At the lowest detail, a ray samples the depths 1, 2, 4 and so on up to 32,768.
pub const fewest_samples = 16

// Returns the depths up to `reach` that are sampled when detail is full out to `sharp`.
pub fn sampled_depths(sharp: Distance, reach: Depth) -> List<Depth> {
  // The foreground has every step.
  claim result.size >= min(sharp * steps_per_cell, reach)
  claim every i in 0..min(sharp * steps_per_cell, reach) { result[i] == i + 1 }

  // No gap between samples is wider than one that's farther away.
  claim every i in 2..result.size {
    0 < result[i - 1] - result[i - 2] <= result[i] - result[i - 1]
  }

  var depths = List<Depth>(), depth = 1, stride = 1, band_end = sharp * steps_per_cell
  while depth <= reach {
    depths.push(depth)
    if depth >= band_end {
      stride *= 2
      band_end *= 2
    }

    depth += stride
  }

  depths
}

// The part of `sampled_depths` that one ray takes.
pub data Run { start: Size, count: Size }

fn samples_in(stretch: Stretch?, sharp: Distance) -> Run {
  claim if sharp == 1 { result.count <= fewest_samples }

  found = stretch else return Run { start: 0, count: 0 }
  start = samples_up_to(found.near - 1, sharp)
  Run { start, count: samples_up_to(found.far, sharp) - start }
}

// Each band after the first is twice as long as the last with twice the stride, so all of them have
// the same number of samples.
fn samples_up_to(depth: Size, sharp: Distance) -> Size {
  claim if sharp == 1 and depth <= max_depth_steps { result <= fewest_samples }

  // This is how often the depth must be halved to bring it into the first band.
  bands = u64(depth / (sharp * steps_per_cell + 1)).bit_width()
  bands * sharp + (depth >> bands)
}

// The samples that a frame may take: a run for each column of the screen.
pub type Plan {
  pub readonly sharp: Distance,
  pub readonly runs: List<Run>,
  pub readonly samples: Size,
}
  claim @samples == @runs.sum(run => run.count)

// Each stretch is where a column's ray is over the map.
pub fn Plan.new(stretches: [Stretch?], sharp: Distance) -> Plan {
  claim result.sharp == sharp
  claim if sharp == 1 { result.samples <= fewest_samples * stretches.size }

  runs = stretches.map(stretch => samples_in(stretch, sharp))
  Plan { sharp, samples: runs.sum(run => run.count), runs }
}

// Returns the most detailed plan that takes no more than `allowance` samples.
pub fn affordable_plan(stretches: [Stretch?], limit: Distance, allowance: Int) -> Plan {
  require allowance >= fewest_samples * stretches.size
  claim result.sharp <= limit and result.samples <= allowance

  // Nothing is given up that would have fit.
  claim if Plan.new(stretches, limit).samples <= allowance { result.sharp == limit }
  claim if result.sharp < limit { Plan.new(stretches, result.sharp + 1).samples > allowance }

  full = Plan.new(stretches, limit)
  if full.samples <= allowance { return full }
  var best = Plan.new(stretches, 1), too_far = limit
  while too_far - best.sharp > 1 {
    plan = Plan.new(stretches, (best.sharp + too_far) / 2)
    if plan.samples <= allowance { best = plan } else { too_far = plan.sharp }
  }

  best
}
