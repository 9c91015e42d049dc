// How high the cameras that follow a trail go, to keep their clearance and their climb.

import hillfly { Following, Landscape, Machine, follow }
import ./cameras { altitudes, due_north, go_north, spots, to_three_decimals }
import ./scenes { field, red_trail, spike_at }

fn over_spike(how: Following) -> List<F64> {
  altitudes(follow(spike_at(32, 32), red_trail([(32.0, 40.0), (32.0, 24.0)]), how))
}

test "cameras clear a spike and its wider coarse copy, as low as the climb allows" {
  expect over_spike(Following { clearance: 50.0, climb: each(1000.0, 1e308) })
    == [50.0, 50.0, 50.0, 250.0, 450.0, 250.0, 50.0, 50.0, 50.0]
  expect over_spike(Following { clearance: 50.0, climb: 40.0 })
    == [130.0, 210.0, 290.0, 370.0, 450.0, 370.0, 290.0, 210.0, 130.0]
  expect over_spike(Following { clearance: 50.0, climb: 0.0 }) == List.filled(9, 450.0)
}

test "a shorter last step allows less of a descent" {
  // The cameras are 0, 7, 14 and 16 cells along, and the second is over the coarse copy's slope.
  expect over_spike(Following { speed: 7.0, clearance: 0.0, climb: 10.0 })
    == [230.0, 300.0, 230.0, 210.0]
}

test "ground that falls away behind a camera doesn't bring it lower" {
  land = field((_, y) => u16(2 * (63 - y)))
  expect spots(go_north(land, 20.0)) == [(32.0, 60.0), (32.0, 50.0), (32.0, 40.0)]
  expect altitudes(go_north(land, each(0.0, 20.0))) == [146.0, 166.0, 186.0]
}

test "cameras climb for a spike on the trail, though they stop short of it" {
  land = spike_at(32, 32)
  trail = red_trail([(32.0, 40.0), (32.0, 32.0)])
  cameras = follow(land, trail, Following { clearance: 50.0, climb: 40.0, back: 10.0 })
  expect spots(cameras) == [50.0, 48.0, 46.0, 44.0, 42.0].map(y => (32.0, y))
  expect altitudes(cameras) == [130.0, 210.0, 290.0, 370.0, 450.0]
}

test "a camera keeps its clearance over ground that rises behind it" {
  land = field((_, y) => u16(20 * y))
  how = Following { speed: 10.0, climb: 20.0 }
  expect altitudes(follow(land, due_north(), how)) == [900.0, 700.0, 500.0]
  expect altitudes(follow(land, due_north(), Following { ..how, back: 20.0 }))
    == [1300.0, 1100.0, 900.0]
}

test "cameras clear a spike behind the trail and its coarse copy, and keep to the climb" {
  land = spike_at(32, 48)
  trail = red_trail([(32.0, 40.0), (32.0, 32.0)])
  how = Following { clearance: 50.0, back: 12.0 }
  expect altitudes(follow(land, trail, Following { ..how, climb: 1000.0 }))
    == [50.0, 250.0, 450.0, 250.0, 50.0]
  expect altitudes(follow(land, trail, Following { ..how, climb: 40.0 }))
    == [290.0, 370.0, 450.0, 370.0, 290.0]
}

test "the climb is for each cell along the trail, though a camera swings farther at a corner" {
  land = spike_at(24, 40)
  turn = red_trail([(20.0, 44.0), (20.0, 40.0), (24.0, 40.0)])
  cameras = follow(land, turn, Following { speed: 4.0, look: 1.0, climb: 10.0, back: 15.0 })
  expect altitudes(cameras) == [420.0, 460.0, 500.0]
}

fn high_south_edge() -> Landscape {
  field((_, y) => if y >= 60 { 400 } else { 0 })
}

test "a camera that's off the map clears the ground at its edge, however far off it is" {
  land = high_south_edge()
  expect spots(go_north(land, 24.0)) == [(32.0, 64.0), (32.0, 54.0), (32.0, 44.0)]
  expect altitudes(go_north(land, each(23.5, 24.0))) == [500.0, 450.0, 400.0]
  expect spots(go_north(land, 100.0)) == [(32.0, 140.0), (32.0, 130.0), (32.0, 120.0)]
  expect altitudes(go_north(land, each(100.0, 32_728.0))) == [500.0, 500.0, 500.0]
}

test "a flight that starts off the map doesn't open on a blank wall" {
  var machine = Machine.new(high_south_edge())
  frame = machine.draw(go_north(high_south_edge(), 24.0)[0])
  expect frame.pixels.any(pixel => pixel != frame.pixels[0])
}

test "a low edge doesn't bring a camera that's off the map lower" {
  land = field((_, y) => if y >= 60 { 0 } else { 200 })
  expect altitudes(go_north(land, 100.0)) == [300.0, 300.0, 300.0]
}

test "a camera that's off a corner of the map clears that corner" {
  land = spike_at(0, 0)
  trail = red_trail([(10.0, 10.0), (20.0, 20.0)])
  cameras = follow(land, trail, Following { speed: 100.0, back: 20.0 })
  expect spots(cameras) == [(-4.142, -4.142), (5.858, 5.858)]
  expect cameras.all(camera => camera.heading == 135.0)
  expect altitudes(cameras).map(to_three_decimals) == [500.0, 429.289]
}

test "a camera that's off the southeast corner clears the last cell" {
  land = spike_at(63, 63)
  trail = red_trail([(53.0, 53.0), (43.0, 43.0)])
  cameras = follow(land, trail, Following { speed: 100.0, back: 20.0 })
  expect spots(cameras) == [(67.142, 67.142), (57.142, 57.142)]
  expect cameras.all(camera => camera.heading == 315.0)
  expect altitudes(cameras).map(to_three_decimals) == [500.0, 429.289]
}

test "behind a trail along the map's edge, rounding doesn't lose the ground" {
  land = field((x, y) => if 8 <= x + y <= 12 or 48 <= x <= 52 { 400 } else { 0 })
  trail = red_trail(each([(0.0, 30.0), (0.0, 32.0)], [(32.0, 0.0), (30.0, 0.0)]))
  expect altitudes(follow(land, trail, Following { back: 20.0 })) == [500.0, 500.0]
}
