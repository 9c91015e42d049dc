// Times the package on this computer, over the demo's valley. The checksums show whether a change
// to the code has changed any picture.

import hillfly { Camera, Machine, Signpost, Specs, Sprite, glide }
import ./valley

fn main() {
  land = valley.survey(2048)
  signs = List.filled_by(100, i => {
    y = F64(i) * 20.0
    Signpost {
      x: valley.trail_x(2048, y) + 5.0,
      y,
      height: 30,
      sprite: Sprite.signboard("Post {i}"),
    }
  })

  waypoints = List.filled_by(11, i => {
    y = 2000.0 - F64(i) * 120.0
    Camera { x: valley.trail_x(2048, y), y, altitude: 400.0, heading: F64(i * i) * 4.0 }
  })

  unlimited = Specs { cycle_budget: 1 << 40 }
  large = Specs { ..unlimited, width: 1920, height: 1080, view_distance: 2000, tile_slots: 4096 }
  for (name, specs, frames_per_leg) in [
    ("the default console", Specs {}, 100),
    ("with no cycle limit", unlimited, 100),
    ("1920 by 1080", Specs { ..large, load_rate: 1 << 16 }, 10),
  ] {
    var machine = Machine.new(land, specs, signs)
    path = glide(waypoints, frames_per_leg)
    var spent = 0s, checksum = u32(0)
    for camera in path {
      start = Clock.monotonic()
      frame = machine.draw(camera)
      spent += Clock.monotonic() - start
      for pixel in frame.pixels { checksum = checksum *% 31 +% pixel }
      checksum +%= u32.wrap(frame.cycles)
    }

    Console.print("{name}: {spent.micros() / path.size} us a frame, checksum {checksum.hex(8)}")
  }
}
