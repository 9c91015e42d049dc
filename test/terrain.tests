import hillfly { Camera, Machine, Specs }
import ./scenes { letters, northward, meadow, small }

fn middle_column(ridge_height: u16, camera: Camera, specs: Specs = small) -> Text {
  var machine = Machine.new(meadow(ridge_height), specs)
  letters(machine.draw(camera), 16)
}

test "flat ground runs up to the map's far edge, with haze and then sky above it" {
  // The edge is 127 cells away and 10 below, which is 1.3 rows under the horizon.
  expect middle_column(0, northward) == "bbbbbbbbbbbb.ggggggggggg"
}

test "a ridge hides the ground behind it" {
  // The crest is 27 cells away and 10 above, which is 5.9 rows over the horizon.
  expect middle_column(20, northward) == "bbbbbbrrrrrrrrrrrrrggggg"
}

test "nothing is drawn beyond the view distance" {
  // The last ground is 20 cells away and 10 below, which is 8 rows under the horizon.
  specs = Specs { ..small, view_distance: 20 }
  expect middle_column(20, northward, specs) == "bbbbbbbbbbbb........gggg"
}

test "from outside, there's haze under the map's near edge" {
  // The edge is 32 cells away and 10 below, which is 5 rows under the horizon.
  expect middle_column(0, Camera { ..northward, y: 160.0 }) == "bbbbbbbbbbbb.gggg......."
}

test "a camera that faces away from the map sees no terrain" {
  var machine = Machine.new(meadow(), small)
  expect machine.draw(Camera { ..northward, y: 160.0, heading: 180.0 }).terrain_pixels == 0
}

test "a camera under the ground sees only ground, with each pixel written once" {
  var machine = Machine.new(meadow(), small)
  expect machine.draw(Camera { ..northward, altitude: -5.0 }).terrain_pixels == 32 * 24
}

test "a frame keeps nothing of the one before" {
  specs = Specs { ..small, load_rate: 0 }
  var used = Machine.new(meadow(20), specs), fresh = Machine.new(meadow(20), specs)
  _ = used.draw(Camera { ..northward, altitude: -5.0 })
  expect used.draw(northward).pixels == fresh.draw(northward).pixels
}
