// Times the package on this computer, over the demo's valley. With the argument `check`, it also
// hashes every picture, to show whether a change to the code has changed any. That slows it down.

import hillfly { Camera, Frame, Landscape, Machine, Specs, glide }
import ./workload { large_console, side, signposts }
import /demo/valley

const legs = 60

fn main() {
  hashes_pictures = Env.args().any(word => word == "check")
  land = valley.survey(side)
  signs = signposts()
  trails = [valley.trail(side)]
  waypoints = List.filled_by(legs + 1, i => waypoint(land, F64(i)))

  for (name, specs, frames, trail_count) in [
    ("the default console", Specs {}, 6000, 0),
    ("150,000 cycles", Specs { cycle_budget: 150_000 }, 3000, 0),
    ("1920 by 1080", large_console, 300, 0),
    ("8 by 8", Specs { width: 8, height: 8, view_distance: 20, tile_slots: 4 }, 6000, 0),
    ("3 by 4096", Specs { width: 3, height: 4096, view_distance: 32_767 }, 300, 0),
    ("the default console with a trail", Specs {}, 6000, 1),
  ] {
    start = Clock.monotonic()
    var machine = Machine.with_trails(land, trails[..trail_count], specs, signs)
    setup = Clock.monotonic() - start
    var drawing = 0s, encoding = 0s, checksum = u32(0)
    for camera in glide(waypoints, frames / legs)[..frames] {
      before = Clock.monotonic()
      frame = machine.draw(camera)
      drawn = Clock.monotonic()
      file = frame.ppm()
      drawing += drawn - before
      encoding += Clock.monotonic() - drawn

      for number in report(frame) { checksum = checksum *% 31 +% u32.wrap(number) }
      for byte in if hashes_pictures { file[..] } else { file.last_items(3) } {
        checksum = checksum *% 31 +% u32(byte)
      }
    }

    Console.print(
      "{name}: {(Clock.monotonic() - start).ms()} ms in all, {setup.micros()} us to set up, "
        + "{drawing.micros() / frames} + {encoding.micros() / frames} us for a frame and its PPM, "
        + "checksum {checksum.hex(8)}"
    )
  }
}

// The path follows the trail north. It climbs, dips and looks from side to side.
fn waypoint(land: Landscape, leg: F64) -> Camera {
  y = F64(side) * (0.97 - 0.9 * leg / F64(legs))
  x = valley.trail_x(side, y)
  ground = land.height(x.to_int_clamped(0, side - 1), y.to_int_clamped(0, side - 1))
  along_trail = (valley.trail_x(side, y - 60.0) - x).atan2(60.0).to_degrees()
  Camera {
    x,
    y,
    altitude: F64(ground) + 460.0 - 400.0 * (leg / 3.0).cos(),
    heading: along_trail + 40.0 * (leg / 2.0).sin(),
    pitch: -6.0 + 7.0 * (leg / 3.0 + 0.5).cos(),
  }
}

fn report(frame: Frame) -> List<Int> {
  lost = frame.sacrifice
  var numbers: List<Int> = [frame.cycles, frame.terrain_pixels, frame.tiles_loaded]
  numbers.extend([lost.full_detail_distance, lost.skipped_samples, lost.coarse_pixels])
  for index in frame.shown_signposts { numbers.push(index) }
  for index in lost.dropped_signposts { numbers.push(-index) }
  numbers
}
