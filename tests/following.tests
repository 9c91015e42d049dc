import hillfly { BadFollowing, BadTrail, Camera, Following, Machine, Trail, follow }
import /plain/trail { distances_along, point_along }
import ./scenes { corner, field, flat_field, red_trail, small, spike_at, wide_field }

fn places(cameras: [Camera]) -> List<(F64, F64)> { cameras.map(camera => (camera.x, camera.y)) }

fn headings(points: [(F64, F64)], how: Following) -> List<F64> {
  follow(flat_field(), red_trail(points), how).map(camera => camera.heading)
}

test "cameras follow a trail around a corner" {
  cameras = follow(flat_field(), corner(), Following { speed: 5.0, look: 5.0 })
  expect places(cameras) == [(10.0, 50.0), (10.0, 45.0), (10.0, 40.0), (15.0, 40.0), (20.0, 40.0)]
  expect cameras.map(camera => camera.heading) == [0.0, 0.0, 45.0, 90.0, 90.0]
  expect cameras.all(camera => camera.altitude == 100.0 and camera.pitch == -15.0)
}

test "the end of a trail gets a camera, though none falls there" {
  cameras = follow(flat_field(), corner(), Following { speed: 6.0, look: 5.0 })
  expect places(cameras) == [(10.0, 50.0), (10.0, 44.0), (12.0, 40.0), (18.0, 40.0), (20.0, 40.0)]
}

fn over_spike(how: Following) -> List<F64> {
  land = spike_at(32, 32)
  follow(land, red_trail([(32.0, 40.0), (32.0, 24.0)]), how).map(camera => camera.altitude)
}

test "cameras clear a spike and its wider coarse copy, as low as the climb allows" {
  expect over_spike(Following { clearance: 50.0, climb: each(1000.0, 1e308) })
    == [50.0, 50.0, 50.0, 250.0, 450.0, 250.0, 50.0, 50.0, 50.0]
  expect over_spike(Following { clearance: 50.0, climb: 40.0 })
    == [130.0, 210.0, 290.0, 370.0, 450.0, 370.0, 290.0, 210.0, 130.0]
  expect over_spike(Following { clearance: 50.0, climb: 0.0 }) == List.filled(9, 450.0)
}

test "a shorter last step allows less of a descent" {
  // The cameras are 0, 7, 14 and 16 cells along, and the second is over the coarse copy's slope.
  expect over_spike(Following { speed: 7.0, clearance: 0.0, climb: 10.0 })
    == [230.0, 300.0, 230.0, 210.0]
}

test "where a trail doubles back, the camera keeps its heading" {
  points = [(10.0, 10.0), (20.0, 10.0), (20.0, 10.0), (10.0, 10.0)]
  expect headings(points, Following { speed: 5.0, look: 2.0 }) == [90.0, 90.0, 90.0, 270.0, 270.0]
}

test "places under 0.01 cells apart give no heading" {
  eastward = [(10.0, 10.0), (14.0, 10.0)]
  expect headings(eastward, Following { look: 0.004 }) == [0.0, 0.0, 0.0]
  expect headings(eastward, Following { look: 0.006 }) == [90.0, 90.0, 90.0]
}

test "places under a sixteenth of the trail between them give no heading" {
  how = Following { speed: 100.0 }
  expect headings([(10.0, 10.0), (18.5, 10.0), (11.0, 10.0)], how) == [90.0, 90.0]
  expect headings([(10.0, 10.0), (18.5, 10.0), (10.75, 10.0)], how) == [0.0, 0.0]
  expect headings([(10.0, 10.0), (11.0, 10.0)], how) == [90.0, 90.0]
}

test "a rest stop doesn't spin the camera, or make it jump" {
  rest = List.filled(40, [(100.0, 250.0), (101.0, 250.0), (100.0, 251.0)]).flat_map(lap => lap)
  walk = red_trail([(100.0, 300.0)] + rest + [(100.0, 200.0)])
  cameras = follow(wide_field(), walk, Following { back: each(0.0, 20.0) })
  expect cameras.size == 120
  expect cameras.all(camera => camera.heading <= 17.0 or camera.heading >= 343.0)
  for i in 1..cameras.size {
    expect (cameras[i].x - cameras[i - 1].x).hypot(cameras[i].y - cameras[i - 1].y) <= 9.0
  }
}

test "a walk that starts with a rest faces the way that it sets off" {
  rest = List.filled(15, [(31.0, 10.0), (30.0, 10.0)]).flat_map(lap => lap)
  expect headings(rest + [(31.0, 10.0), (31.0, 50.0)], Following { speed: 10.0 })
    == List.filled(8, 180.0)
}

test "switchbacks aren't taken for a rest stop" {
  zigzag = red_trail(List.filled_by(21, i => (F64(100 + i % 2 * 20), F64(300 - 2 * i))))
  cameras = follow(wide_field(), zigzag)
  expect cameras.size == 202
  for i, distance in distances_along(zigzag, 2.0) {
    (back, on) = (point_along(zigzag, distance - 20.0), point_along(zigzag, distance + 20.0))
    turn = cameras[i].heading - (on.x - back.x).atan2(back.y - on.y).to_degrees()
    expect turn.abs() < 1e-9 or (turn - 360.0).abs() < 1e-9
  }
}

test "a heading is never 360" {
  expect headings([(1e-20, 10.0), (0.0, 8.0)], Following {}) == [0.0, 0.0]
  expect headings([(10.0, 8.0), (10.0, 10.0)], Following {}) == [180.0, 180.0]
}

test "a trail of one point gives one camera, which faces north" {
  expect follow(flat_field(), red_trail([(10.0, 10.0)]))
    == [Camera { x: 10.0, y: 10.0, altitude: 100.0, heading: 0.0, pitch: -15.0 }]
}

test "the defaults" {
  expect Following {}
    == Following { speed: 2.0, look: 20.0, clearance: 100.0, climb: 5.0, pitch: -15.0, back: 0.0 }
}

test "a trail that a console would refuse isn't followed" {
  land = flat_field()
  expect follow(land, red_trail([])) fails BadTrail.no_points
  expect follow(land, red_trail([(1.0, 1.0), (64.0, 10.0)])) fails BadTrail.point_off_map(1)
  expect follow(land, Trail { ..corner(), thickness: 9 }) fails BadTrail.bad_thickness(9)
}

fn follow_corner(how: Following) -> List<Camera> { follow(flat_field(), corner(), how) }

test "a setting that isn't finite is refused" {
  bad = each(0.0 / 0.0, 1.0 / 0.0, -1.0 / 0.0)
  expect follow_corner(Following { speed: bad }) fails BadFollowing.speed
  expect follow_corner(Following { look: bad }) fails BadFollowing.look
  expect follow_corner(Following { clearance: bad }) fails BadFollowing.clearance
  expect follow_corner(Following { climb: bad }) fails BadFollowing.climb
  expect follow_corner(Following { pitch: bad }) fails BadFollowing.pitch
}

test "a setting that's out of range is refused" {
  for bad in [0.0, -1.0] {
    expect follow_corner(Following { speed: bad }) fails BadFollowing.speed
    expect follow_corner(Following { look: bad }) fails BadFollowing.look
  }

  for (clearance, pitch) in [(-0.01, -89.01), (65_535.01, 89.01)] {
    expect follow_corner(Following { clearance }) fails BadFollowing.clearance
    expect follow_corner(Following { pitch }) fails BadFollowing.pitch
  }

  expect follow_corner(Following { climb: -0.01 }) fails BadFollowing.climb
  for speed in [0.000_01, 0.000_02, 5e-324] {
    expect follow_corner(Following { speed }) fails BadFollowing.too_many_cameras
  }
}

fn refusal(points: [(F64, F64)], how: Following) -> Text {
  _ = follow(flat_field(), red_trail(points), how) catch problem { return "{problem}" }
  panic("it's refused")
}

test "a path is refused for its trail first, then its settings, and then its number of cameras" {
  (line, stopped) = ([(1.0, 5.0), (2.0, 5.0)], Following { speed: 0.0, look: 0.0 })
  expect refusal([], stopped) == "the trail has no points"
  expect refusal(line, stopped) == "the speed must be finite and over 0"
  expect refusal(line, Following { speed: 1e-9, back: 1e9 })
    == "at this speed, the trail would need over 1000000 cameras"
}

test "the most extreme settings give cameras that can be flown, even at the map's edge" {
  land = field((_, _) => 65_535)
  edge = 64.0 - 64.0 * F64.epsilon() / 2.0
  trail = red_trail([(0.0, 0.1), (edge, edge), (0.0, edge)])
  how = each(
    Following { speed: 1e308, look: 1e308, clearance: 65_535.0, climb: 1e308, pitch: 89.0 },
    Following { speed: 90.4, look: 5e-324, clearance: 0.0, climb: 0.0, pitch: -89.0 },
  )
  cameras = follow(land, trail, how)
  expect places(cameras).last() == (0.0, edge)
  expect cameras.all(camera => camera.altitude == 65_535.0 + how.clearance)

  var machine = Machine.new(land, small)
  expect machine.fly(cameras).size == cameras.size
}
