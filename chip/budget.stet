// Shares a frame's cycles between the terrain, the signposts and the marks, before anything is
// drawn.

import ./billboard { Billboard, affordable_billboards, are_nearest_first, cycles_for }
import ./cycles
import ./detail { Distance, Plan, affordable_plan, fewest_samples, planned_samples }
import ./view { cell }

// What a frame could spend cycles on: each column's way over the map, and the billboards in view.
// Those are all signposts or all marks, and marks go by the rules that are given here for
// signposts.
pub data Demands { entries: [u16], exits: [u16], billboards: [Billboard] }

// The cycles for some detail and the first few signposts, if no column fills up.
pub spec fn Demands.cycles(self, sharp: Distance, count: Int) -> Int {
  require 0 <= count <= @billboards.size

  4 * planned_samples(@entries, @exits, sharp) + cycles_for(@billboards[..count])
}

// The cycles that the lowest detail can't need.
pub spec fn Demands.spare(self, available: Int) -> Int { available - 64 * @exits.size }

// The first few signposts may take cycles from the terrain if they need no more than half of the
// spare ones, or if the terrain could otherwise have full detail as far out as the last of them.
pub spec fn Demands.may_reserve(self, count: Int, available: Int) -> Bool {
  require 0 <= count <= @billboards.size

  count == 0 or cycles_for(@billboards[..count]) <= @spare(available) / 2 or any sharp: Distance {
    @billboards[count - 1].ahead <= sharp * cell and @cycles(sharp, count - 1) <= available
  }
}

// The next signpost would need more than all of the spare cycles, or more than half of them while
// it's beyond the full detail.
pub spec fn Demands.reserves_enough(self, count: Int, sharp: Distance, available: Int) -> Bool {
  require 0 <= count <= @billboards.size

  count == @billboards.size
    or cycles_for(@billboards[..count + 1]) > @spare(available)
    or (@billboards[count].ahead > sharp * cell
      and cycles_for(@billboards[..count + 1]) > @spare(available) / 2)
}

// Those after the next one are farther away, and need more cycles still.
pub proof fn none_later_may_reserve(demands: Demands, count: Int, sharp: Distance, available: Int) {
  spec billboards = demands.billboards

  require 0 <= count <= billboards.size, are_nearest_first(billboards)
  require demands.reserves_enough(count, sharp, available)

  claim every at in count..billboards.size { demands.reserves_enough(at, sharp, available) }
}

// Returns the terrain's plan, and how many of the signposts have cycles reserved for them.
pub fn Demands.share(self, available: Size, limit: Distance) -> (Plan, Size) {
  proved require @spare(available) >= 0

  spec sharp = result.0.sharp
  spec kept = result.1
  claim result.0.samples == planned_samples(@entries, @exits, sharp) and sharp <= limit
  claim kept <= @billboards.size and @cycles(sharp, kept) <= available
  claim sharp == limit or @cycles(sharp + 1, kept) > available
  claim @may_reserve(kept, available) and cycles_for(@billboards[..kept]) <= @spare(available)
  claim @reserves_enough(kept, sharp, available)

  // Distant signposts get half of the spare cycles, so that a crowd of them can't blur the terrain.
  spare = available - @exits.size * fewest_samples * cycles.per_sample
  var (count, reserved) = affordable_billboards(@billboards, spare / 2)
  var plan = affordable_plan(@entries, @exits, limit, (available - reserved) / cycles.per_sample)

  // One that's in the foreground comes before the detail behind it, and may have them all.
  while count < @billboards.size {
    billboard = @billboards[count]
    if billboard.ahead > plan.sharp * cell or billboard.cost() > spare - reserved { break }
    reserved += billboard.cost()
    count += 1
    allowance = (available - reserved) / cycles.per_sample
    if plan.samples > allowance { plan = affordable_plan(@entries, @exits, limit, allowance) }
  }

  (plan, count)
}

// `signposts` and `marks` are how many of each have cycles reserved, and `mark_cycles` is what
// those marks take.
pub data Shares { plan: Plan, signposts: Size, marks: Size = 0, mark_cycles: Size = 0 }

// The signposts reserve as if there were no marks, and the marks from what that leaves.
pub fn Demands.share_with(self, marks: [Billboard], available: Size, limit: Distance) -> Shares {
  proved require @spare(available) >= 0

  spec sharp = result.plan.sharp
  claim result.plan.samples == planned_samples(@entries, @exits, sharp) and sharp <= limit
  claim result.signposts == @share(available, limit).1
  claim result.signposts <= @billboards.size and result.marks <= marks.size
  claim result.mark_cycles == cycles_for(marks[..result.marks])
  claim @may_reserve(result.signposts, available)
    and @reserves_enough(result.signposts, sharp, available)

  spec remaining = available - cycles_for(@billboards[..result.signposts])
  spec trails = Demands { entries: @entries, exits: @exits, billboards: marks }
  claim trails.cycles(sharp, result.marks) <= remaining
  claim sharp == limit or trails.cycles(sharp + 1, result.marks) > remaining
  claim trails.may_reserve(result.marks, remaining)
    and trails.reserves_enough(result.marks, sharp, remaining)

  (plan, signposts) = @share(available, limit)
  if marks.is_empty() { return Shares { plan, signposts } }

  rest = available - cost_of(@billboards[..signposts])
  (lower, count) = Demands { ..self, billboards: marks }.share(rest, plan.sharp)
  Shares { plan: lower, signposts, marks: count, mark_cycles: cost_of(marks[..count]) }
}

fn cost_of(billboards: [Billboard]) -> Size {
  claim result == cycles_for(billboards)

  billboards.sum(billboard => billboard.cost())
}
