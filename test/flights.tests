import hillfly { Camera, Landscape, Machine, Specs, glide }
import ./scenes { northward, meadow, small }

test "a glide passes through each waypoint, and turns the shorter way" {
  start = Camera { x: 0.0, y: 8.0, altitude: 10.0, heading: 350.0 }
  end = Camera { x: 4.0, y: 0.0, altitude: 20.0, heading: 30.0, pitch: -10.0 }
  path = glide([start, end, start], 2)
  expect path.size == 5 and path[0] == start and path[2] == end and path[4] == start
  expect path[1] == Camera { x: 2.0, y: 4.0, altitude: 15.0, heading: 370.0, pitch: -5.0 }
  expect path[3].heading == 10.0
}

test "a glide with no legs has just its waypoints" {
  expect glide([], 5) == [] and glide([northward], 5) == [northward]
}

test "a glide turns evenly between headings of any size" {
  // These are 296 and 64 degrees.
  var machine = Machine.new(meadow(), small)
  path = glide([Camera { ..northward, heading: 1e308 }, Camera { ..northward, heading: -1e308 }], 2)
  expect machine.fly(path).size == 3 and path[1].heading == 360.0
}

// Returns the angle between two cameras' headings, from 0 to 180 degrees.
fn angle(from: Camera, to: Camera) -> F64 {
  apart = (to.heading % 360.0 - from.heading % 360.0).abs() % 360.0
  min(apart, 360.0 - apart)
}

type FramesPerLeg = Int where 1 <= it <= 9

test "a glide turns by equal parts of the shorter way" (from: F64, to: F64, frames: FramesPerLeg) {
  if not (from.is_finite() and to.is_finite()) { return }
  (start, end) = (Camera { ..northward, heading: from }, Camera { ..northward, heading: to })
  path = glide([start, end], frames)
  expect path.size == frames + 1 and path[0] == start and path[frames] == end
  for i in 0..frames {
    expect (angle(path[i], path[i + 1]) - angle(start, end) / F64(frames)).abs() < 1e-9
  }
}

test "a flight is its cameras drawn in turn" {
  path = glide([northward, Camera { ..northward, y: 20.0, altitude: 30.0 }], 4)
  var flown = Machine.new(meadow(20), small), drawn = Machine.new(meadow(20), small)
  expect flown.fly(path) == path.map(camera => drawn.draw(camera))
  expect flown.fly([]) == []
}

test "a flight with a bad camera doesn't start" {
  var machine = Machine.new(meadow(), small)
  expect machine.fly([northward, Camera { ..northward, pitch: 90.0 }]) fails :pitch
  expect not machine.is_loaded(64, 127)
}

test "a frame's PPM file has a header, and then three bytes for each pixel" {
  specs = Specs { width: 2, height: 1, sky: 0x41_4243, haze: 0x41_4243 }
  var machine = Machine.new(Landscape.new(1, [0], [0], 1), specs)
  expect machine.draw(northward).ppm() == "P6\n2 1\n255\nABCABC".bytes
}

test "a large frame, which is read out in bands, has every pixel in its PPM file" {
  set_time_limit(120s)
  specs = Specs { ..small, width: 50, height: 4001, cycle_budget: 1 << 30, sky: 0x01_0203 }
  var large = Machine.new(meadow(20), specs)
  var short = Machine.new(meadow(20), Specs { ..specs, height: 41 })
  frame = large.draw(northward)
  expect frame.pixels[1980 * 50..2021 * 50] == short.draw(northward).pixels

  var expected = copy "P6\n50 4001\n255\n".bytes
  for pixel in frame.pixels { expected.extend(pixel.be_bytes()[1..]) }
  expect frame.ppm() == expected
}
