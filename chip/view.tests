const level = Camera { x: 10.0, y: 20.0, altitude: 100.0 }

fn view_of(camera: Camera) -> View { View.new(camera, 320, 200, 10) }

fn View.scale_at(self, depth: Depth) -> Scale { scale_of(@width, @cell_size, depth * depth_step) }

test "headings go clockwise from north, and north is up the grid" {
  (heading, dx, dy) = each((0.0, 0, -1), (90.0, 1, 0), (180.0, 0, 1), (-90.0, -1, 0), (450.0, 1, 0))
  ray = View.new(Camera { ..level, heading }, 1, 1, 1).ray(0)
  expect ray == Ray { x: 10 * cell, y: 20 * cell, dx: dx * cell / 2, dy: dy * cell / 2 }
}

test "facing north, the left of the screen is west" {
  view = View.new(level, 2, 1, 1)
  expect view.ray(0).dx == -cell / 4 and view.ray(1).dx == cell / 4
}

test "ground as far below as it's ahead is half a screen's width under the horizon" {
  view = view_of(level)
  expect view.row_of(0, view.scale_at(20)) == 100 + 160
  expect view.row_of(0, view.scale_at(40)) == 100 + 80
  expect view.row_of(100 * height_unit, view.scale_at(7)) == 100
  expect view.row_of(150 * height_unit, view.scale_at(40)) == 100 - 40
}

test "looking up slides the horizon down" {
  expect view_of(Camera { ..level, pitch: 45.0 }).horizon == 100 + 160
  expect view_of(Camera { ..level, pitch: -45.0 }).horizon == 100 - 160
}

test "a camera that the chip can't hold is refused" {
  bad = each(0.0 / 0.0, F64.infinity(), -F64.infinity())
  expect view_of(Camera { ..level, x: bad }) fails :position
  expect view_of(Camera { ..level, y: 32_769.0 }) fails :position
  expect view_of(Camera { ..level, x: 32_768.000_000_000_01 }) fails :position
  expect view_of(Camera { ..level, altitude: bad }) fails :altitude
  expect view_of(Camera { ..level, altitude: -1_000_001.0 }) fails :altitude
  expect view_of(Camera { ..level, heading: bad }) fails :heading
  expect view_of(Camera { ..level, pitch: bad }) fails :pitch
  expect view_of(Camera { ..level, pitch: 90.0 }) fails :pitch
}

test "the most extreme projection doesn't overflow" {
  camera = Camera { x: -32_768.0, y: 32_768.0, altitude: -1e6, heading: 1e300, pitch: 89.0 }
  view = View.new(camera, 4096, 4096, 1)
  expect view.row_of(65_535 * height_unit, view.scale_at(1)) < -4_000_000_000
}

test "a ray is over the map from where it enters to where it leaves" {
  eastward = Ray { x: -2 * cell, y: cell, dx: cell / 2, dy: 0 }
  expect eastward.over_map(3, 3, 100) == Stretch { near: 4, far: 9 }
  expect eastward.over_map(3, 3, 5) == Stretch { near: 4, far: 5 }
  expect eastward.over_map(3, 1, 100) is none
  expect Ray { ..eastward, dx: -cell / 2 }.over_map(3, 3, 100) is none
  expect Ray { x: cell, y: cell, dx: 0, dy: -cell / 2 }.over_map(3, 3, 9)
    == Stretch { near: 1, far: 2 }
}
