import hillfly { Camera, Machine, Specs }
import ./scenes { letters, meadow, northward, preloaded_frame, small }

// Each of 32 columns costs 16 cycles to start, and 1 for each of its 24 pixels.
const screen = 32 * (16 + 24)
const least = screen + 32 * 16 * 4

fn budget_of(cycle_budget: Size) -> Specs { Specs { ..small, cycle_budget } }

test "a budget that can't fill the screen is refused, and told what would" {
  expect Machine.new(meadow(20), budget_of(least - 1)) fails :budget_too_small(3328)
  expect preloaded_frame(meadow(20), northward, budget_of(least)).terrain_pixels > 0
}

test "with just enough cycles nothing is given up, and with one fewer something is" {
  ample = preloaded_frame(meadow(20), northward, budget_of(1_000_000))
  expect ample.sacrifice.full_detail_distance == 200 and ample.sacrifice.skipped_samples == 0
  expect preloaded_frame(meadow(20), northward, budget_of(ample.cycles)) == ample

  short = preloaded_frame(meadow(20), northward, budget_of(ample.cycles - 1))
  expect short.sacrifice.skipped_samples > 0
  expect short.cycles + 4 * short.sacrifice.skipped_samples == ample.cycles
}

test "as cycles run short, the ridge goes before the ground in front of it" {
  ample = preloaded_frame(meadow(20), northward, budget_of(1_000_000))
  var last_distance = 0
  for budget in least..ample.cycles by 2000 {
    frame = preloaded_frame(meadow(20), northward, budget_of(budget))
    expect frame.cycles <= budget and frame.sacrifice.full_detail_distance > last_distance
    last_distance = frame.sacrifice.full_detail_distance

    // The bottom four rows show ground that's within 22 cells.
    if last_distance >= 22 { expect frame.pixels[20 * 32..] == ample.pixels[20 * 32..] }
  }

  expect last_distance >= 22
  expect letters(preloaded_frame(meadow(20), northward, budget_of(least)), 16) != letters(ample, 16)
}

test "a column that's full takes no more samples" {
  buried = Camera { ..northward, altitude: -5.0 }
  expect preloaded_frame(meadow(20), buried, budget_of(1_000_000)).cycles == screen + 32 * 4
}

test "missing tiles cost no cycles" {
  var cold = Machine.new(meadow(20), budget_of(9000))
  expect cold.draw(northward).cycles
    == preloaded_frame(meadow(20), northward, budget_of(9000)).cycles
}
