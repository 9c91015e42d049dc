// Where a camera stands when it's told to stand back, and how far back it may.

import hillfly { BadFollowing, Camera, Following, Machine, Signpost, Specs, Sprite, follow }
import ./cameras { altitudes, due_north, go_north, spots }
import ./scenes { corner, flat_field, red, red_trail, small }

test "a camera that faces north stands south of its place" {
  expect go_north(flat_field(), 20.0) == [60.0, 50.0, 40.0].map(y => Camera {
    x: 32.0,
    y,
    altitude: 100.0,
    heading: 0.0,
    pitch: -15.0,
  })

  expect spots(follow(flat_field(), due_north(), Following { speed: 10.0 }))
    == [(32.0, 40.0), (32.0, 30.0), (32.0, 20.0)]
}

fn signposts_shown(back: F64) -> List<List<Size>> {
  signs = [40.0, 20.0].map(y => Signpost { x: 32.0, y, height: 10, sprite: Sprite.new(1, [red]) })
  cameras = go_north(flat_field(), back)
  var machine = Machine.new(flat_field(), Specs {}, signs)
  machine.preload(cameras[0])
  machine.fly(cameras).map(frame => frame.shown_signposts.sorted())
}

test "standing back shows the signposts at a trail's ends" {
  expect signposts_shown(20.0) == [[0, 1], [1], [1]]
  expect signposts_shown(0.0) == [[1], [], []]
}

test "at a corner, a camera stands opposite its heading, and not back along the trail" {
  cameras = follow(flat_field(), corner(), Following { speed: 5.0, look: 5.0, back: 4.0 })
  expect spots(cameras) == [(10.0, 54.0), (10.0, 49.0), (7.172, 42.828), (11.0, 40.0), (16.0, 40.0)]
  expect cameras.map(camera => camera.heading) == [0.0, 0.0, 45.0, 90.0, 90.0]
  expect altitudes(cameras) == List.filled(5, 100.0)
}

test "a camera may stand off the map" {
  trail = red_trail([(5.0, 10.0), (15.0, 10.0)])
  cameras = follow(flat_field(), trail, Following { speed: 5.0, back: 12.0 })
  expect spots(cameras) == [(-7.0, 10.0), (-2.0, 10.0), (3.0, 10.0)]
  expect cameras.all(camera => camera.heading == 90.0 and camera.altitude == 100.0)

  var machine = Machine.new(flat_field())
  expect machine.fly(cameras).size == 3
}

test "the camera for a trail of one point stands south of it" {
  expect follow(flat_field(), red_trail([(10.0, 10.0)]), Following { back: 2.5 })
    == [Camera { x: 10.0, y: 12.5, altitude: 100.0, heading: 0.0, pitch: -15.0 }]
}

test "a back that's negative or isn't finite is refused" {
  back = each(-1.0, -5e-324, 1.0 / 0.0, -1.0 / 0.0, 0.0 / 0.0)
  expect go_north(flat_field(), back) fails BadFollowing.back
  expect "{BadFollowing.back}" == "the back must be finite and at least 0"
}

test "a back that would put a camera where a console refuses it is refused" {
  expect go_north(flat_field(), each(32_729.0, 1e308)) fails BadFollowing.too_far_back
  expect spots(go_north(flat_field(), 32_728.0))[0] == (32.0, 32_768.0)
  expect "{BadFollowing.too_far_back}"
    == "the back is too far, since a camera's x and y must be from -32768 to 32768"
}

test "the farthest back that's accepted can be flown, whichever way the trail goes" {
  (x, y, most) = each(
    (32.0, 30.0, 32_728.0),
    (42.0, 40.0, 32_800.0),
    (32.0, 50.0, 32_808.0),
    (22.0, 40.0, 32_736.0),
  )
  trail = red_trail([(32.0, 40.0), (x, y)])
  expect follow(flat_field(), trail, Following {
    back: most + 0.001,
  }) fails BadFollowing.too_far_back

  var machine = Machine.new(flat_field(), small)
  expect machine.fly(follow(flat_field(), trail, Following { back: most })).size == 6
}

test "a path is refused if only its last camera is too far back" {
  there_and_back = red_trail([(32.0, 30.0), (32.0, 40.0), (32.0, 30.0)])
  how = Following { speed: 10.0, look: 1.0, back: 32_750.0 }
  expect follow(flat_field(), red_trail([(32.0, 30.0), (32.0, 40.0)]), how).size == 2
  expect follow(flat_field(), there_and_back, how) fails BadFollowing.too_far_back
}
