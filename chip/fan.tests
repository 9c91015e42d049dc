import ./view { Camera }

test "a fan has each column's own ray, even along an edge of the map" {
  (x, y) = (each(-7.3, 0.0, 2.5, 4.999_99, 5.0), each(-32_768.0, 0.0, 1.0, 3.0))
  camera = Camera { x, y, altitude: 0.0, heading: each(0.0, 45.0, 90.0, 180.0, 270.0, 123.4) }
  view = View.new(camera, 17, 1, 1)
  fan = Fan.new(view, 5, 3, 65_534)
  expect fan.exits[17..].all(exit => exit == 0)
  for column in 0..17 {
    ray = view.ray(column)
    found = ray.over_map(5, 3, 65_534)
    expect fan.dxs[column] == ray.dx and fan.dys[column] == ray.dy
    expect fan.entries[column] == (found?.near else 1) - 1
    expect fan.exits[column] == (found?.far else 0)
  }
}
