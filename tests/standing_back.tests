import hillfly {
  BadFollowing, Camera, Following, Landscape, Machine, Signpost, Specs, Sprite, Trail, follow,
}
import ./scenes { corner, field, flat_field, red, red_trail, small, spike_at }

fn due_north() -> Trail { red_trail([(32.0, 40.0), (32.0, 20.0)]) }

fn go_north(land: Landscape, back: F64) -> List<Camera> {
  follow(land, due_north(), Following { speed: 10.0, back })
}

fn to_three_decimals(number: F64) -> F64 { (number * 1000.0).round() / 1000.0 }

fn spots(cameras: [Camera]) -> List<(F64, F64)> {
  cameras.map(camera => (to_three_decimals(camera.x), to_three_decimals(camera.y)))
}

fn altitudes(cameras: [Camera]) -> List<F64> { cameras.map(camera => camera.altitude) }

test "a camera that faces north stands south of its place" {
  expect go_north(flat_field(), 20.0) == [60.0, 50.0, 40.0].map(y => Camera {
    x: 32.0,
    y,
    altitude: 100.0,
    heading: 0.0,
    pitch: -15.0,
  })

  expect spots(follow(flat_field(), due_north(), Following { speed: 10.0 }))
    == [(32.0, 40.0), (32.0, 30.0), (32.0, 20.0)]
}

fn signposts_shown(back: F64) -> List<List<Size>> {
  signs = [40.0, 20.0].map(y => Signpost { x: 32.0, y, height: 10, sprite: Sprite.new(1, [red]) })
  cameras = go_north(flat_field(), back)
  var machine = Machine.new(flat_field(), Specs {}, signs)
  machine.preload(cameras[0])
  machine.fly(cameras).map(frame => frame.shown_signposts.sorted())
}

test "standing back shows the signposts at a trail's ends" {
  expect signposts_shown(20.0) == [[0, 1], [1], [1]]
  expect signposts_shown(0.0) == [[1], [], []]
}

test "at a corner, a camera stands opposite its heading, and not back along the trail" {
  cameras = follow(flat_field(), corner(), Following { speed: 5.0, look: 5.0, back: 4.0 })
  expect spots(cameras) == [(10.0, 54.0), (10.0, 49.0), (7.172, 42.828), (11.0, 40.0), (16.0, 40.0)]
  expect cameras.map(camera => camera.heading) == [0.0, 0.0, 45.0, 90.0, 90.0]
  expect altitudes(cameras) == List.filled(5, 100.0)
}

test "ground that falls away behind a camera doesn't bring it lower" {
  land = field((_, y) => u16(2 * (63 - y)))
  expect spots(go_north(land, 20.0)) == [(32.0, 60.0), (32.0, 50.0), (32.0, 40.0)]
  expect altitudes(go_north(land, each(0.0, 20.0))) == [146.0, 166.0, 186.0]
}

test "cameras climb for a spike on the trail, though they stop short of it" {
  land = spike_at(32, 32)
  trail = red_trail([(32.0, 40.0), (32.0, 32.0)])
  cameras = follow(land, trail, Following { clearance: 50.0, climb: 40.0, back: 10.0 })
  expect spots(cameras) == [50.0, 48.0, 46.0, 44.0, 42.0].map(y => (32.0, y))
  expect altitudes(cameras) == [130.0, 210.0, 290.0, 370.0, 450.0]
}

test "a camera may stand off the map" {
  trail = red_trail([(5.0, 10.0), (15.0, 10.0)])
  cameras = follow(flat_field(), trail, Following { speed: 5.0, back: 12.0 })
  expect spots(cameras) == [(-7.0, 10.0), (-2.0, 10.0), (3.0, 10.0)]
  expect cameras.all(camera => camera.heading == 90.0 and camera.altitude == 100.0)

  var machine = Machine.new(flat_field())
  expect machine.fly(cameras).size == 3
}

test "the camera for a trail of one point stands south of it" {
  expect follow(flat_field(), red_trail([(10.0, 10.0)]), Following { back: 2.5 })
    == [Camera { x: 10.0, y: 12.5, altitude: 100.0, heading: 0.0, pitch: -15.0 }]
}

test "a back that's negative or isn't finite is refused" {
  back = each(-1.0, -5e-324, 1.0 / 0.0, -1.0 / 0.0, 0.0 / 0.0)
  expect go_north(flat_field(), back) fails BadFollowing.back
  expect "{BadFollowing.back}" == "the back must be finite and at least 0"
}

test "a back that would put a camera where a console refuses it is refused" {
  expect go_north(flat_field(), each(32_729.0, 1e308)) fails BadFollowing.too_far_back
  expect spots(go_north(flat_field(), 32_728.0))[0] == (32.0, 32_768.0)
  expect "{BadFollowing.too_far_back}"
    == "the back is too far, since a camera's x and y must be from -32768 to 32768"
}

test "the farthest back that's accepted can be flown, whichever way the trail goes" {
  (x, y, most) = each(
    (32.0, 30.0, 32_728.0),
    (42.0, 40.0, 32_800.0),
    (32.0, 50.0, 32_808.0),
    (22.0, 40.0, 32_736.0),
  )
  trail = red_trail([(32.0, 40.0), (x, y)])
  expect follow(flat_field(), trail, Following {
    back: most + 0.001,
  }) fails BadFollowing.too_far_back

  var machine = Machine.new(flat_field(), small)
  expect machine.fly(follow(flat_field(), trail, Following { back: most })).size == 6
}

test "a path is refused if only its last camera is too far back" {
  there_and_back = red_trail([(32.0, 30.0), (32.0, 40.0), (32.0, 30.0)])
  how = Following { speed: 10.0, look: 1.0, back: 32_750.0 }
  expect follow(flat_field(), red_trail([(32.0, 30.0), (32.0, 40.0)]), how).size == 2
  expect follow(flat_field(), there_and_back, how) fails BadFollowing.too_far_back
}

test "a camera keeps its clearance over ground that rises behind it" {
  land = field((_, y) => u16(20 * y))
  how = Following { speed: 10.0, climb: 20.0 }
  expect altitudes(follow(land, due_north(), how)) == [900.0, 700.0, 500.0]
  expect altitudes(follow(land, due_north(), Following { ..how, back: 20.0 }))
    == [1300.0, 1100.0, 900.0]
}

test "cameras clear a spike behind the trail and its coarse copy, and keep to the climb" {
  land = spike_at(32, 48)
  trail = red_trail([(32.0, 40.0), (32.0, 32.0)])
  how = Following { clearance: 50.0, back: 12.0 }
  expect altitudes(follow(land, trail, Following { ..how, climb: 1000.0 }))
    == [50.0, 250.0, 450.0, 250.0, 50.0]
  expect altitudes(follow(land, trail, Following { ..how, climb: 40.0 }))
    == [290.0, 370.0, 450.0, 370.0, 290.0]
}

test "the climb is for each cell along the trail, though a camera swings farther at a corner" {
  land = spike_at(24, 40)
  turn = red_trail([(20.0, 44.0), (20.0, 40.0), (24.0, 40.0)])
  cameras = follow(land, turn, Following { speed: 4.0, look: 1.0, climb: 10.0, back: 15.0 })
  expect altitudes(cameras) == [420.0, 460.0, 500.0]
}

fn high_south_edge() -> Landscape {
  field((_, y) => if y >= 60 { 400 } else { 0 })
}

test "a camera that's off the map clears the ground at its edge, however far off it is" {
  land = high_south_edge()
  expect spots(go_north(land, 24.0)) == [(32.0, 64.0), (32.0, 54.0), (32.0, 44.0)]
  expect altitudes(go_north(land, each(23.5, 24.0))) == [500.0, 450.0, 400.0]
  expect spots(go_north(land, 100.0)) == [(32.0, 140.0), (32.0, 130.0), (32.0, 120.0)]
  expect altitudes(go_north(land, each(100.0, 32_728.0))) == [500.0, 500.0, 500.0]
}

test "a flight that starts off the map doesn't open on a blank wall" {
  var machine = Machine.new(high_south_edge())
  frame = machine.draw(go_north(high_south_edge(), 24.0)[0])
  expect frame.pixels.any(pixel => pixel != frame.pixels[0])
}

test "a low edge doesn't bring a camera that's off the map lower" {
  land = field((_, y) => if y >= 60 { 0 } else { 200 })
  expect altitudes(go_north(land, 100.0)) == [300.0, 300.0, 300.0]
}

test "a camera that's off a corner of the map clears that corner" {
  land = spike_at(0, 0)
  trail = red_trail([(10.0, 10.0), (20.0, 20.0)])
  cameras = follow(land, trail, Following { speed: 100.0, back: 20.0 })
  expect spots(cameras) == [(-4.142, -4.142), (5.858, 5.858)]
  expect cameras.all(camera => camera.heading == 135.0)
  expect altitudes(cameras).map(to_three_decimals) == [500.0, 429.289]
}

test "a camera that's off the southeast corner clears the last cell" {
  land = spike_at(63, 63)
  trail = red_trail([(53.0, 53.0), (43.0, 43.0)])
  cameras = follow(land, trail, Following { speed: 100.0, back: 20.0 })
  expect spots(cameras) == [(67.142, 67.142), (57.142, 57.142)]
  expect cameras.all(camera => camera.heading == 315.0)
  expect altitudes(cameras).map(to_three_decimals) == [500.0, 429.289]
}

test "behind a trail along the map's edge, rounding doesn't lose the ground" {
  land = field((x, y) => if 8 <= x + y <= 12 or 48 <= x <= 52 { 400 } else { 0 })
  trail = red_trail(each([(0.0, 30.0), (0.0, 32.0)], [(32.0, 0.0), (30.0, 0.0)]))
  expect altitudes(follow(land, trail, Following { back: 20.0 })) == [500.0, 500.0]
}
