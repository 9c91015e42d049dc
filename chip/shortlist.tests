type Few = Int where 1 <= it <= 5

test "the winners are those that a stable sort puts first" (ranks: List<i8>, count: Few, bar: i8) {
  entries = List.filled_by(ranks.size, id => Entry { rank: Int(ranks[id]) / 16, id })
  var best = Shortlist.new(count, bar)
  for entry in entries { best.offer(entry.rank, entry.id) }
  sorted = entries.filter(entry => entry.rank < bar).sorted_by(entry => entry.rank)
  expect best.in_order() == sorted.first_items(count)
}
