import hillfly { BadCamera, Camera, Machine, Specs }
import ./scenes { flat_field, northward, meadow, small }

const tile = 1024

fn machine_with(tile_slots: Size, load_rate: Size) -> Machine {
  Machine.new(meadow(20), Specs { ..small, tile_slots, load_rate })
}

// Draws the meadow's 4 by 4 tiles, from north to south, with # for those that are loaded.
fn loaded(machine: Machine) -> Text {
  rows = [0, 32, 64, 96].map(y => {
    [0, 32, 64, 96].map(x => if machine.is_loaded(x, y) { "#" } else { "." }).join("")
  })

  rows.join(" ")
}

test "the first frame doesn't wait for any tile" {
  var machine = machine_with(16, 16 * tile)
  first = machine.draw(northward)
  expect first.terrain_pixels > 0 and first.sacrifice.coarse_pixels == first.terrain_pixels
  expect first.tiles_loaded == 16
  expect machine.draw(northward).sacrifice.coarse_pixels == 0
}

test "the nearest tiles in view are loaded first" {
  var machine = machine_with(16, 2 * tile)
  _ = machine.draw(northward)
  expect loaded(machine) == ".... .... .... .##."
  _ = machine.draw(northward)
  expect loaded(machine) == ".... .... .##. .##."
}

test "a slow loader takes several frames for a tile, which stays coarse until then" {
  var machine = machine_with(16, 400)
  frames = List.filled_by(8, _ => machine.draw(northward))
  expect frames.map(frame => frame.tiles_loaded) == [0, 0, 1, 0, 0, 1, 0, 1]
  expect frames[2].pixels == frames[0].pixels and frames[3].pixels != frames[0].pixels
}

test "tiles that are left behind make room for those ahead" {
  var machine = machine_with(4, 4 * tile)
  machine.preload(northward)
  expect loaded(machine) == ".... .... .##. .##."
  _ = machine.draw(Camera { x: 0.0, y: 32.0, altitude: 10.0, heading: 90.0 })
  expect loaded(machine) == "##.. ##.. .... ...."
}

test "an idle loader doesn't save up its time" {
  var machine = machine_with(4, tile)
  for _ in 0..20 { _ = machine.draw(northward) }
  expect machine.draw(Camera { ..northward, y: 0.0, heading: 180.0 }).tiles_loaded == 1
}

test "with no slots, or a loader that has stopped, frames still come" {
  (slots, rate) = each((0, tile), (16, 0))
  var machine = machine_with(slots, rate)
  first = machine.draw(northward)
  expect first.terrain_pixels > 0 and machine.draw(northward).pixels == first.pixels
}

test "preloading takes no notice of the load rate, and loads nothing for a bad camera" {
  camera = Camera { x: 32.0, y: 40.0, altitude: 50.0 }
  var machine = Machine.new(flat_field(), Specs { load_rate: 0 })
  expect machine.preload(Camera { ..camera, pitch: 90.0 }) fails BadCamera.pitch
  expect "{BadCamera.pitch}" == "a camera's pitch must be from -89 to 89 degrees"
  expect loaded(machine) == ".... .... .... ...."

  machine.preload(camera)
  expect loaded(machine) == "##.. ##.. .... ...."

  frame = machine.draw(camera)
  expect frame.sacrifice.coarse_pixels == 0 and frame.tiles_loaded == 0
  expect machine.is_loaded(63, 63) and not machine.is_loaded(64, 0)
}

type Slots = Int where 0 <= it <= 17
type Rate = Int where 0 <= it <= 5 * tile
type Hops = List<(u8, u8, u8)> where it.size <= 8

test "the loader keeps to its limits, and settles when the camera does" (
  slots: Slots,
  rate: Rate,
  hops: Hops,
) {
  var machine =
    Machine.new(meadow(), Specs { ..small, width: 2, tile_slots: slots, load_rate: rate })
  var camera = northward, total = 0
  for i, hop in hops {
    camera = Camera { x: F64(hop.0), y: F64(hop.1), altitude: 10.0, heading: F64(hop.2) * 1.5 }
    total += machine.draw(camera).tiles_loaded
    expect total * tile <= (i + 1) * rate
    expect loaded(machine).count("#") <= min(slots, total)
  }

  machine.preload(camera)
  settled = loaded(machine)
  expect settled.count("#") == min(slots, 16)
  expect machine.draw(camera).tiles_loaded == 0 and loaded(machine) == settled
}
