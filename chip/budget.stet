// Shares a frame's cycles between the terrain, the signposts and the marks. Each reserves some
// before anything is drawn, and those that the terrain then doesn't need are handed out afterward.

import ./billboard { Billboard, affordable_billboards, are_nearest_first, cycles_for }
import ./cycles
import ./detail { Distance, Plan, affordable_plan, fewest_samples, planned_samples }
import ./fan { Fan }
import ./view { View, cell }

// What a frame could spend cycles on: each column's way over the map, and the billboards in view.
// Those are all signposts or all marks, and marks go by the rules that are given here for
// signposts.
pub data Demands { entries: [u16], exits: [u16], billboards: [Billboard] }

// The cycles for some detail and the first few signposts, if no column fills up.
pub spec fn Demands.cycles(self, sharp: Distance, count: Int) -> Int {
  require 0 <= count <= @billboards.size

  4 * planned_samples(@entries, @exits, sharp) + cycles_for(@billboards[..count])
}

// The cycles that the lowest detail can't need.
pub spec fn Demands.spare(self, available: Int) -> Int { available - 64 * @exits.size }

// The first few signposts may take cycles from the terrain if they need no more than half of the
// spare ones, or if the terrain could otherwise have full detail as far out as the last of them.
pub spec fn Demands.may_reserve(self, count: Int, available: Int) -> Bool {
  require 0 <= count <= @billboards.size

  count == 0 or cycles_for(@billboards[..count]) <= @spare(available) / 2 or any sharp: Distance {
    @billboards[count - 1].ahead <= sharp * cell and @cycles(sharp, count - 1) <= available
  }
}

// The next signpost would need more than all of the spare cycles, or more than half of them while
// it's beyond the full detail.
pub spec fn Demands.reserves_enough(self, count: Int, sharp: Distance, available: Int) -> Bool {
  require 0 <= count <= @billboards.size

  count == @billboards.size
    or cycles_for(@billboards[..count + 1]) > @spare(available)
    or (@billboards[count].ahead > sharp * cell
      and cycles_for(@billboards[..count + 1]) > @spare(available) / 2)
}

// Those after the next one are farther away, and need more cycles still.
pub proof fn none_later_may_reserve(demands: Demands, count: Int, sharp: Distance, available: Int) {
  spec billboards = demands.billboards

  require 0 <= count <= billboards.size, are_nearest_first(billboards)
  require demands.reserves_enough(count, sharp, available)

  claim every at in count..billboards.size { demands.reserves_enough(at, sharp, available) }
}

// Returns the terrain's plan, and how many of the signposts have cycles reserved for them.
fn Demands.share(self, available: Size, limit: Distance) -> (Plan, Size) {
  proved require @spare(available) >= 0

  spec sharp = result.0.sharp
  spec kept = result.1
  claim result.0.samples == planned_samples(@entries, @exits, sharp) and sharp <= limit
  claim kept <= @billboards.size and @cycles(sharp, kept) <= available
  claim sharp == limit or @cycles(sharp + 1, kept) > available
  claim @may_reserve(kept, available) and cycles_for(@billboards[..kept]) <= @spare(available)
  claim @reserves_enough(kept, sharp, available)

  // Distant signposts get half of the spare cycles, so that a crowd of them can't blur the terrain.
  spare = available - @exits.size * fewest_samples * cycles.per_sample
  var (count, reserved) = affordable_billboards(@billboards, spare / 2)
  var plan = affordable_plan(@entries, @exits, limit, (available - reserved) / cycles.per_sample)

  // One that's in the foreground comes before the detail behind it, and may have them all.
  while count < @billboards.size {
    billboard = @billboards[count]
    if billboard.ahead > plan.sharp * cell or billboard.cost() > spare - reserved { break }
    reserved += billboard.cost()
    count += 1
    allowance = (available - reserved) / cycles.per_sample
    if plan.samples > allowance { plan = affordable_plan(@entries, @exits, limit, allowance) }
  }

  (plan, count)
}

// A frame's cycles, and all that it could spend them on. `for_screen` is the part that every frame
// takes.
pub data Budget {
  total: Size,
  for_screen: Size,
  view_distance: Distance,
  entries: [u16],
  exits: [u16],
  signposts: [Billboard],
  marks: [Billboard],
}

pub fn Budget.new(
  total: Size,
  view_distance: Distance,
  view: View,
  fan: Fan,
  signposts: [Billboard],
  marks: [Billboard],
) -> Budget {
  (entries, exits) = (fan.entries[..view.width], fan.exits[..view.width])
  for_screen = cycles.for_screen(view.width, view.height)
  Budget { total, for_screen, view_distance, entries, exits, signposts, marks }
}

fn Budget.demands(self, billboards: [Billboard]) -> Demands {
  Demands { entries: @entries, exits: @exits, billboards }
}

// `signposts` and `marks` are how many of each have cycles reserved, and `mark_cycles` is what
// those marks take.
pub data Shares { plan: Plan, signposts: Size, marks: Size = 0, mark_cycles: Size = 0 }

// Says that the shares fit, that the signposts and marks reserve what they may, and that the
// terrain has all the detail that fits beside them.
pub spec fn Budget.is_reserved_as(self, shares: Shares) -> Bool {
  if shares.signposts > @signposts.size or shares.marks > @marks.size { return false }

  (sharp, available) = (shares.plan.sharp, @total - @for_screen)
  remaining = available - cycles_for(@signposts[..shares.signposts])
  signs = Demands { entries: @entries, exits: @exits, billboards: @signposts }
  trails = Demands { entries: @entries, exits: @exits, billboards: @marks }
  shares.plan.samples == planned_samples(@entries, @exits, sharp)
    and sharp <= @view_distance
    and shares.mark_cycles == cycles_for(@marks[..shares.marks])
    and signs.may_reserve(shares.signposts, available)
    and signs.reserves_enough(shares.signposts, sharp, available)
    and trails.cycles(sharp, shares.marks) <= remaining
    and (sharp == @view_distance or trails.cycles(sharp + 1, shares.marks) > remaining)
    and trails.may_reserve(shares.marks, remaining)
    and trails.reserves_enough(shares.marks, sharp, remaining)
}

// The signposts reserve as if there were no marks, and the marks from what that leaves. The detail
// is chosen for the worst case, so it's even across the screen.
pub fn Budget.reserve(self) -> Shares {
  proved require @demands(@signposts).spare(@total - @for_screen) >= 0
  claim @is_reserved_as(result)
  claim result.signposts == @demands(@signposts).share(@total - @for_screen, @view_distance).1

  available = @total - @for_screen
  (plan, signposts) = @demands(@signposts).share(available, @view_distance)
  if @marks.is_empty() { return Shares { plan, signposts } }

  rest = available - cost_of(@signposts[..signposts])
  (lower, marks) = @demands(@marks).share(rest, plan.sharp)
  Shares { plan: lower, signposts, marks, mark_cycles: cost_of(@marks[..marks]) }
}

// How many signposts and marks are drawn, and the cycles that the whole frame takes.
pub data Spending { signposts: Size, marks: Size, cycles: Size }

// Says that all that reserved their cycles are drawn, that the frame keeps to its budget, and that
// the next signpost and the next mark wouldn't.
pub spec fn Budget.is_spent_as(self, shares: Shares, samples: Int, spent: Spending) -> Bool {
  terrain = @for_screen + 4 * samples
  shares.signposts <= spent.signposts <= @signposts.size
    and shares.marks <= spent.marks <= @marks.size
    and spent.cycles
      == terrain + cycles_for(@signposts[..spent.signposts]) + cycles_for(@marks[..spent.marks])
    and spent.cycles <= @total
    and (spent.signposts == @signposts.size
      or terrain + cycles_for(@signposts[..spent.signposts + 1]) + shares.mark_cycles > @total)
    and (spent.marks == @marks.size or spent.cycles + @marks[spent.marks].cycles() > @total)
}

// Once the terrain has taken its samples, what nothing reserved goes to the other signposts, and
// then to the other marks.
pub fn Budget.spend(self, shares: Shares, samples: Size) -> Spending {
  proved require @is_reserved_as(shares) and samples <= shares.plan.samples
  claim @is_spent_as(shares, samples, result)

  terrain_cycles = @for_screen + samples * cycles.per_sample
  left = @total - terrain_cycles
  (signposts, signpost_cycles) = affordable_billboards(@signposts, left - shares.mark_cycles)
  (marks, mark_cycles) = affordable_billboards(@marks, left - signpost_cycles)
  Spending { signposts, marks, cycles: terrain_cycles + signpost_cycles + mark_cycles }
}

fn cost_of(billboards: [Billboard]) -> Size {
  claim result == cycles_for(billboards)

  billboards.sum(billboard => billboard.cost())
}
