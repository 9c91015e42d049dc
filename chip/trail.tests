import /test/scenes { flat_field, red_trail }

fn stations_of(points: [(F64, F64)], spacing: F64) -> List<F64> {
  trail = red_trail(points)
  Route.new(Legs.of(trail, flat_field())).stations(spacing)
}

test "a place is measured along the legs, past repeated points, and stops at the ends" {
  trail = red_trail([(1.0, 1.0), (1.0, 1.0), (4.0, 5.0), (4.0, 5.0), (4.0, 1.0)])
  land = flat_field()
  route = Route.new(Legs.of(trail, land))
  expect route.length() == 9.0
  expect [-1.0, 0.0, 2.5, 5.0, 6.0, 9.0, 1e308].map(distance => route.at(distance))
    == red_trail([
      (1.0, 1.0),
      (1.0, 1.0),
      (2.5, 3.0),
      (4.0, 5.0),
      (4.0, 4.0),
      (4.0, 1.0),
      (4.0, 1.0),
    ]).points
}

test "the end gets a station only if none falls there" {
  line = [(0.0, 0.0), (3.0, 0.0)]
  expect stations_of(line, 1.5) == [0.0, 1.5, 3.0]
  expect stations_of(line, 2.0) == [0.0, 2.0, 3.0]
  expect stations_of(line, 1e308) == [0.0, 3.0]
  expect stations_of([(5.0, 5.0), (5.0, 5.0)], each(1e-320, 1.0)) == [0.0]
  expect stations_of([(0.0, 0.0), (3.000_001, 0.0)], 1.5).size == 4
}

test "rounding doesn't put a second station at the end" {
  tenths = each(0..200)
  line = [(F64(tenths) / 10.0, 0.0), (F64(tenths + 30) / 10.0, 0.0)]
  expect stations_of(line, 0.5).size == 7 and stations_of(line, 0.1).size == 31
}

test "stations are counted without being made" {
  trail = red_trail([(0.0, 0.0), (3.0, 0.0)])
  land = flat_field()
  route = Route.new(Legs.of(trail, land))
  expect [1.0, 0.99, 1e-320].map(spacing => route.station_count(spacing))
    == [4.0, 5.0, F64.infinity()]
}

test "a bad trail is refused with the reason" {
  expect stations_of([], 1.0) fails :no_points

  off = each(-0.1, 64.0, 0.0 / 0.0, 1.0 / 0.0)
  expect stations_of([(1.0, 1.0), each((off, 1.0), (1.0, off))], 1.0) fails :point_off_map(1)

  thickness = each(-1, 0, 9)
  trail = Trail { ..red_trail([(1.0, 1.0)]), thickness }
  expect Legs.of(trail, flat_field()) fails BadTrail.bad_thickness(thickness)
}
