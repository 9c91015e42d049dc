// Which way the cameras that follow a trail face.

import hillfly { Following, follow }
import /plain/trail { distances_along, point_along }
import ./scenes { flat_field, red_trail, wide_field }

fn headings(points: [(F64, F64)], how: Following) -> List<F64> {
  follow(flat_field(), red_trail(points), how).map(camera => camera.heading)
}

test "where a trail doubles back, the camera keeps its heading" {
  points = [(10.0, 10.0), (20.0, 10.0), (20.0, 10.0), (10.0, 10.0)]
  expect headings(points, Following { speed: 5.0, look: 2.0 }) == [90.0, 90.0, 90.0, 270.0, 270.0]
}

test "places under 0.01 cells apart give no heading" {
  eastward = [(10.0, 10.0), (14.0, 10.0)]
  expect headings(eastward, Following { look: 0.004 }) == [0.0, 0.0, 0.0]
  expect headings(eastward, Following { look: 0.006 }) == [90.0, 90.0, 90.0]
}

test "places under a sixteenth of the trail between them give no heading" {
  how = Following { speed: 100.0 }
  expect headings([(10.0, 10.0), (18.5, 10.0), (11.0, 10.0)], how) == [90.0, 90.0]
  expect headings([(10.0, 10.0), (18.5, 10.0), (10.75, 10.0)], how) == [0.0, 0.0]
  expect headings([(10.0, 10.0), (11.0, 10.0)], how) == [90.0, 90.0]
}

test "a rest stop doesn't spin the camera, or make it jump" {
  rest = List.filled(40, [(100.0, 250.0), (101.0, 250.0), (100.0, 251.0)]).flat_map(lap => lap)
  walk = red_trail([(100.0, 300.0)] + rest + [(100.0, 200.0)])
  cameras = follow(wide_field(), walk, Following { back: each(0.0, 20.0) })
  expect cameras.size == 120
  expect cameras.all(camera => camera.heading <= 17.0 or camera.heading >= 343.0)
  for i in 1..cameras.size {
    expect (cameras[i].x - cameras[i - 1].x).hypot(cameras[i].y - cameras[i - 1].y) <= 9.0
  }
}

test "a walk that starts with a rest faces the way that it sets off" {
  rest = List.filled(15, [(31.0, 10.0), (30.0, 10.0)]).flat_map(lap => lap)
  expect headings(rest + [(31.0, 10.0), (31.0, 50.0)], Following { speed: 10.0 })
    == List.filled(8, 180.0)
}

test "switchbacks aren't taken for a rest stop" {
  zigzag = red_trail(List.filled_by(21, i => (F64(100 + i % 2 * 20), F64(300 - 2 * i))))
  cameras = follow(wide_field(), zigzag)
  expect cameras.size == 202
  for i, distance in distances_along(zigzag, 2.0) {
    (back, on) = (point_along(zigzag, distance - 20.0), point_along(zigzag, distance + 20.0))
    turn = cameras[i].heading - (on.x - back.x).atan2(back.y - on.y).to_degrees()
    expect turn.abs() < 1e-9 or (turn - 360.0).abs() < 1e-9
  }
}

test "a heading is never 360" {
  expect headings([(1e-20, 10.0), (0.0, 8.0)], Following {}) == [0.0, 0.0]
  expect headings([(10.0, 8.0), (10.0, 10.0)], Following {}) == [180.0, 180.0]
}
