// Trails may total 1,000,000 cells, and under a ten-billionth more to allow for rounding.

import hillfly { BadTrail, Following, Machine, RefusedTrail, Trail, follow }
import random
import ./scenes { flat_field, red_trail, small }

fn to_and_fro(west: F64, east: F64, legs: Size) -> List<(F64, F64)> {
  List.filled_by(legs + 1, i => (if i % 2 == 0 { west } else { east }, 5.0))
}

test "a trail of exactly the allowed length is accepted" {
  trail = red_trail(to_and_fro(10.3, 16.7, 156_250))
  expect Machine.with_trails(flat_field(), [trail], small).specs == small
  expect follow(flat_field(), trail).size == 500_001
}

test "a trail that's a thousandth of a cell longer is refused" {
  trail = red_trail(to_and_fro(10.3, 16.7, 156_250) + [(10.3, 5.001)])
  expect Machine.with_trails(flat_field(), [trail]) fails RefusedTrail {
    index: 0,
    reason: :too_long,
  }

  expect follow(flat_field(), trail) fails BadTrail.too_long
}

test "a trail that's a whole leg over the limit isn't followed" {
  expect follow(flat_field(), red_trail(to_and_fro(0.0, 50.0, 20_001))) fails BadTrail.too_long
}

test "a last trail may bring the total to 1,000,000 cells, but not to a thousandth more" {
  // With one more leg of 47 cells, these make 999,997.
  laps = to_and_fro(0.0, 50.0, 19_999)
  last = red_trail([(0.0, 0.0), (3.0, 0.0)])
  (within, over) = (red_trail(laps + [(3.0, 5.0)]), red_trail(laps + [(2.999, 5.0)]))
  expect Machine.with_trails(flat_field(), [within, last], small).specs == small
  expect Machine.with_trails(flat_field(), [over, last]) fails RefusedTrail {
    index: 1,
    reason: :too_long,
  }
}

test "the trail that takes the total over 1,000,000 cells is refused" {
  trails = [red_trail(to_and_fro(0.0, 0.1, 1)), red_trail(to_and_fro(0.0, 50.0, 20_000))]
  expect Machine.with_trails(flat_field(), trails) fails RefusedTrail {
    index: 1,
    reason: :too_long,
  }
}

// Returns a trail of equal legs that's over the limit by some ten-billionths of it.
fn over_by(excess: F64, west: F64, legs: Size) -> Trail {
  red_trail(to_and_fro(west, west + 1e6 * (1.0 + excess * 1e-10) / F64(legs), legs))
}

fn is_followed(trail: Trail) -> Bool {
  _ = follow(flat_field(), trail, Following { speed: 1e7 }) catch BadTrail.too_long { return false }
  true
}

test "any trail is accepted just if it's over by less than a ten-billionth" (seed: u32) {
  var rng = random.new(seed)
  (west, legs) = (rng.float() * 10.0, 20_000 + rng.below(10_000))
  excess = each(0.0, 0.999, 1.001)
  expect is_followed(over_by(excess, west, legs)) == (excess < 1.0)
}

// Added up one at a time, the first lot of legs come out 1.5 ten-billionths long, and the second
// 0.5 short.
test "rounding doesn't build up over millions of legs" {
  expect is_followed(over_by(0.0, 10.3, 5_800_000))
  expect not is_followed(over_by(1.1, 10.3, 2_000_000))
}

test "a console's trails share one allowance, whichever way they're split" {
  (legs, excess) = (each(1, 250, 156_250), each(0.0, 0.999, 1.001))
  points = over_by(excess, 10.3, 156_250).points[..=legs]
  trails = List.filled_by(156_250 / legs, _ => Trail { points, color: 0 })
  if excess < 1.0 {
    expect Machine.with_trails(flat_field(), trails, small).specs == small
  } else {
    expect Machine.with_trails(flat_field(), trails, small) fails RefusedTrail {
      index: trails.size - 1,
      reason: :too_long,
    }
  }
}
