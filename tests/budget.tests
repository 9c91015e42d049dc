import hillfly { Camera, Frame, Machine, Specs }
import ./scenes { letters, northward, plain, small }

// Each of 32 columns costs 16 cycles to start, and 1 for each of its 24 pixels.
const screen = 32 * (16 + 24)
const least = screen + 32 * 16 * 4

fn frame_with(cycle_budget: Size, camera: Camera = northward) -> Frame {
  var machine = Machine.new(plain(20), Specs { ..small, cycle_budget })
  machine.preload(camera)
  machine.draw(camera)
}

test "a budget that can't fill the screen is refused, and told what would" {
  expect frame_with(least - 1) fails :budget_too_small(3328)
  expect frame_with(least).terrain_pixels > 0
}

test "with just enough cycles nothing is given up, and with one fewer something is" {
  ample = frame_with(1_000_000)
  expect ample.sacrifice.full_detail_distance == 200 and ample.sacrifice.skipped_samples == 0
  expect frame_with(ample.cycles) == ample

  short = frame_with(ample.cycles - 1)
  expect short.sacrifice.skipped_samples > 0
  expect short.cycles + 4 * short.sacrifice.skipped_samples == ample.cycles
}

test "as cycles run short, the ridge goes before the ground in front of it" {
  ample = frame_with(1_000_000)
  var last_distance = 0
  for budget in least..ample.cycles by 2000 {
    frame = frame_with(budget)
    expect frame.cycles <= budget and frame.sacrifice.full_detail_distance > last_distance
    last_distance = frame.sacrifice.full_detail_distance

    // The bottom four rows show ground that's within 22 cells.
    if last_distance >= 22 { expect frame.pixels[20 * 32..] == ample.pixels[20 * 32..] }
  }

  expect last_distance >= 22
  expect letters(frame_with(least), 16) != letters(ample, 16)
}

test "a column that's full takes no more samples" {
  expect frame_with(1_000_000, Camera { ..northward, altitude: -5.0 }).cycles == screen + 32 * 4
}

test "missing tiles cost no cycles" {
  var cold = Machine.new(plain(20), Specs { ..small, cycle_budget: 9000 })
  expect cold.draw(northward).cycles == frame_with(9000).cycles
}
