// Flies up a valley's trail. It saves each frame as a PPM picture, and prints what each gave up.

import hillfly { Camera, Landscape, Machine, Signpost, Specs, Sprite, glide }
import io
import ./valley

const usage = "usage: demo FOLDER [CYCLE_BUDGET]"
const places = ["Trailhead", "Mill 2km", "Tarn >", "< High Pass", "Hut", "Spring", "Trail's end"]

fn main() -> u8 {
  args = Env.args()
  budget = if args.get(1) is some(word) { word.to_int() } else { Specs {}.cycle_budget }
  if 1 <= args.size <= 2 and budget is some(number) and Size.of(number) is some(cycles) {
    fly_valley("{args[0]}", Specs { cycle_budget: cycles }, side: 1024, frames_per_leg: 10)
    return 0
  }

  Log.line(usage)
  2
}

fn fly_valley(folder: Path, specs: Specs, side: Size, frames_per_leg: Size) {
  land = valley.survey(side)
  signs = List.filled_by(places.size, i => {
    y = F64(side) * (0.9 - 0.11 * F64(i))
    Signpost {
      x: valley.trail_x(side, y) + 5.0,
      y,
      height: 90,
      sprite: Sprite.signboard(places[i]),
    }
  })

  waypoints = List.filled_by(25, i => over_trail(land, F64(side) * (0.96 - 0.03 * F64(i))))
  var machine = Machine.new(land, specs, signs)
  io.make_folders(folder)
  for number, camera in glide(waypoints, frames_per_leg) {
    frame = machine.draw(camera)
    io.save("{folder}/{number.zero_pad(3)}.ppm", frame.ppm(), durable: false)

    lost = frame.sacrifice
    Console.print(
      "frame {number}: {frame.cycles} cycles, full detail to {lost.full_detail_distance} cells, "
        + "{lost.coarse_pixels} coarse pixels, {lost.dropped_signposts.size} signposts dropped, "
        + "showing {frame.shown_signposts.map(index => places[index])}"
    )
  }
}

// Returns a camera above the trail, which looks along it.
fn over_trail(land: Landscape, y: F64) -> Camera {
  x = valley.trail_x(land.columns, y)
  heading = (valley.trail_x(land.columns, y - 60.0) - x).atan2(60.0).to_degrees()
  ground = land.height(x.to_int_clamped(0, land.columns - 1), y.to_int_clamped(0, land.rows - 1))
  Camera { x, y, altitude: F64(ground) + 170.0, heading, pitch: -3.0 }
}
