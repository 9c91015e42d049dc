// Where along a trail its cameras are, and which trails and settings `follow` refuses.

import hillfly { BadFollowing, BadTrail, Camera, Following, Machine, Trail, follow }
import ./scenes { corner, field, flat_field, red_trail, small }

fn places(cameras: [Camera]) -> List<(F64, F64)> { cameras.map(camera => (camera.x, camera.y)) }

test "cameras follow a trail around a corner" {
  cameras = follow(flat_field(), corner(), Following { speed: 5.0, look: 5.0 })
  expect places(cameras) == [(10.0, 50.0), (10.0, 45.0), (10.0, 40.0), (15.0, 40.0), (20.0, 40.0)]
  expect cameras.map(camera => camera.heading) == [0.0, 0.0, 45.0, 90.0, 90.0]
  expect cameras.all(camera => camera.altitude == 100.0 and camera.pitch == -15.0)
}

test "the end of a trail gets a camera, though none falls there" {
  cameras = follow(flat_field(), corner(), Following { speed: 6.0, look: 5.0 })
  expect places(cameras) == [(10.0, 50.0), (10.0, 44.0), (12.0, 40.0), (18.0, 40.0), (20.0, 40.0)]
}

test "a trail of one point gives one camera, which faces north" {
  expect follow(flat_field(), red_trail([(10.0, 10.0)]))
    == [Camera { x: 10.0, y: 10.0, altitude: 100.0, heading: 0.0, pitch: -15.0 }]
}

test "`Following` has the defaults that README.md gives" {
  expect Following {}
    == Following { speed: 2.0, look: 20.0, clearance: 100.0, climb: 5.0, pitch: -15.0, back: 0.0 }
}

test "a trail that a console would refuse isn't followed" {
  land = flat_field()
  expect follow(land, red_trail([])) fails BadTrail.no_points
  expect follow(land, red_trail([(1.0, 1.0), (64.0, 10.0)])) fails BadTrail.point_off_map(1)
  expect follow(land, Trail { ..corner(), thickness: 9 }) fails BadTrail.bad_thickness(9)
}

fn follow_corner(how: Following) -> List<Camera> { follow(flat_field(), corner(), how) }

test "a setting that isn't finite is refused" {
  bad = each(0.0 / 0.0, 1.0 / 0.0, -1.0 / 0.0)
  expect follow_corner(Following { speed: bad }) fails BadFollowing.speed
  expect follow_corner(Following { look: bad }) fails BadFollowing.look
  expect follow_corner(Following { clearance: bad }) fails BadFollowing.clearance
  expect follow_corner(Following { climb: bad }) fails BadFollowing.climb
  expect follow_corner(Following { pitch: bad }) fails BadFollowing.pitch
}

test "a setting that's out of range is refused" {
  for bad in [0.0, -1.0] {
    expect follow_corner(Following { speed: bad }) fails BadFollowing.speed
    expect follow_corner(Following { look: bad }) fails BadFollowing.look
  }

  for (clearance, pitch) in [(-0.01, -89.01), (65_535.01, 89.01)] {
    expect follow_corner(Following { clearance }) fails BadFollowing.clearance
    expect follow_corner(Following { pitch }) fails BadFollowing.pitch
  }

  expect follow_corner(Following { climb: -0.01 }) fails BadFollowing.climb
  for speed in [0.000_01, 0.000_02, 5e-324] {
    expect follow_corner(Following { speed }) fails BadFollowing.too_many_cameras
  }
}

fn refusal(points: [(F64, F64)], how: Following) -> Text {
  _ = follow(flat_field(), red_trail(points), how) catch problem { return "{problem}" }
  panic("it's refused")
}

test "a path is refused for its trail first, then its settings, and then its number of cameras" {
  (line, stopped) = ([(1.0, 5.0), (2.0, 5.0)], Following { speed: 0.0, look: 0.0 })
  expect refusal([], stopped) == "the trail has no points"
  expect refusal(line, stopped) == "the speed must be finite and over 0"
  expect refusal(line, Following { speed: 1e-9, back: 1e9 })
    == "at this speed, the trail would need over 1000000 cameras"
}

test "the most extreme settings give cameras that can be flown, even at the map's edge" {
  land = field((_, _) => 65_535)
  edge = 64.0 - 64.0 * F64.epsilon() / 2.0
  trail = red_trail([(0.0, 0.1), (edge, edge), (0.0, edge)])
  how = each(
    Following { speed: 1e308, look: 1e308, clearance: 65_535.0, climb: 1e308, pitch: 89.0 },
    Following { speed: 90.4, look: 5e-324, clearance: 0.0, climb: 0.0, pitch: -89.0 },
  )
  cameras = follow(land, trail, how)
  expect places(cameras).last() == (0.0, edge)
  expect cameras.all(camera => camera.altitude == 65_535.0 + how.clearance)

  var machine = Machine.new(land, small)
  expect machine.fly(cameras).size == cameras.size
}
