part of render

// A frame that reserves and spends as its budget says gives up no more than it has to.
proof fn spends_well(
  frame: Frame,
  picture: Picture,
  budget: Budget,
  shares: Shares,
  spent: Spending,
  samples: Int,
) {
  require are_nearest_first(picture.signposts), are_nearest_first(picture.marks)
  require is_budget_for(budget, picture),
    budget.is_reserved_as(shares),
    budget.is_spent_as(shares, samples, spent)
  require frame.width == picture.scene.view.width,
    frame.height == picture.scene.view.height,
    frame.cycles == spent.cycles
  require frame.sacrifice.full_detail_distance == picture.scene.sharp == shares.plan.sharp
  require frame.sacrifice.dropped_signposts.size == picture.signposts.size - spent.signposts,
    frame.sacrifice.dropped_marks == picture.marks.size - spent.marks
  claim gives_up_no_more(frame, picture, budget.total, budget.view_distance)
  claim keeps_the_foreground(frame, picture, budget.total)
  claim keeps_the_near_trail(frame, picture, budget.total)

  available = budget.total - budget.for_screen
  remaining = available - cycles_for(picture.signposts[..shares.signposts])
  signs = Demands { entries: budget.entries, exits: budget.exits, billboards: picture.signposts }
  trails = Demands { ..signs, billboards: picture.marks }
  none_later_may_reserve(signs, shares.signposts, shares.plan.sharp, available)
  none_later_may_reserve(trails, shares.marks, shares.plan.sharp, remaining)
  more_cost_more(picture.signposts, shares.signposts, spent.signposts)
  prove is_shared(
    frame, picture, budget.total, budget.view_distance, shares.signposts, shares.marks,
  )
}
