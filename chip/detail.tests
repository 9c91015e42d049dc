import ./view { Stretch }

test "the stride doubles each time that the distance does" {
  expect sampled_depths(3, 50) == [1, 2, 3, 4, 5, 6, 8, 10, 12, 16, 20, 24, 32, 40, 48]
  expect sampled_depths(3, 4) == [1, 2, 3, 4]
  expect sampled_depths(1, max_depth_steps).size == fewest_samples
}

type Near = Int where 1 <= it <= 200

test "less detail only removes samples, and none in the foreground" (sharp: Near, reach: Depth) {
  more = Set.of(sampled_depths(sharp + 1, reach))
  less = Set.of(sampled_depths(sharp, reach))
  expect more.has_all(less)
  expect more.difference(less).all(depth => depth > 2 * sharp)
}

test "counting a stretch's samples agrees with listing them" (sharp: Near, stretch: Stretch) {
  depths = sampled_depths(sharp, max_depth_steps)
  start = samples_up_to(stretch.near - 1, sharp)
  count = Plan.new([u16(stretch.near - 1)], [u16(stretch.far)], sharp).samples
  expect depths[start..start + count]
    == depths.filter(depth => stretch.near <= depth <= stretch.far)
}

test "a ray that misses the map leaves its samples to the others" {
  expect affordable_plan([0, 0], [64, 64], 32, 64).sharp == 8
  expect affordable_plan([0, 0], [64, 0], 32, 64).sharp == 32
}

test "stepping from sample to sample agrees with listing them" (sharp: Near, reach: Depth) {
  var before = 0
  for depth in sampled_depths(sharp, reach) {
    expect next_sampled(before, sharp) == depth and next_sampled(depth - 1, sharp) == depth
    expect stride_at(depth, sharp) == depth - before
    before = depth
  }
}
