// Trails may total 1,000,000 cells, however their lengths round.

import hillfly { BadTrail, Following, Machine, RefusedTrail, follow }
import ./scenes { flat_field, red_trail, small }

fn to_and_fro(west: F64, east: F64, legs: Size) -> List<(F64, F64)> {
  List.filled_by(legs + 1, i => (if i % 2 == 0 { west } else { east }, 5.0))
}

test "a trail of exactly the allowed length is accepted" {
  trail = red_trail(to_and_fro(10.3, 16.7, 156_250))
  expect Machine.with_trails(flat_field(), [trail], small).specs == small
  expect follow(flat_field(), trail).size == 500_001
}

test "a trail that's a thousandth of a cell longer is refused" {
  trail = red_trail(to_and_fro(10.3, 16.7, 156_250) + [(10.3, 5.001)])
  expect Machine.with_trails(flat_field(), [trail]) fails RefusedTrail {
    index: 0,
    reason: :too_long,
  }

  expect follow(flat_field(), trail) fails BadTrail.too_long
}
