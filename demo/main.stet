// Flies up a valley's trail. It saves each frame as a PPM picture, and prints what each gave up.

import hillfly { Following, Machine, Signpost, Specs, Sprite, follow }
import io
import ./valley

const usage = "usage: demo FOLDER [CYCLE_BUDGET]"
const places = ["Trailhead", "Mill 2km", "Tarn >", "< High Pass", "Hut", "Spring", "Trail's end"]

fn main() -> u8 {
  args = Env.args()
  budget = if args.get(1) is some(word) { word.to_int() } else { Specs {}.cycle_budget }
  if 1 <= args.size <= 2 and budget is some(number) and Size.of(number) is some(cycles) {
    fly_valley("{args[0]}", Specs { cycle_budget: cycles }, side: 1024, speed: 3.5)
    return 0
  }

  Log.line(usage)
  2
}

fn fly_valley(folder: Path, specs: Specs, side: Size, speed: F64) {
  land = valley.survey(side)
  signs = List.filled_by(places.size, i => {
    y = F64(side) * (0.9 - 0.11 * F64(i))
    Signpost {
      x: valley.trail_x(side, y) + 5.0,
      y,
      height: 90,
      sprite: Sprite.signboard(places[i]),
    }
  })

  trail = valley.trail(side)
  cameras = follow(land, trail, Following { speed, look: 40.0, clearance: 170.0, pitch: -8.0 })
  var machine = Machine.with_trails(land, [trail], specs, signs)
  io.make_folders(folder)
  for number, camera in cameras {
    frame = machine.draw(camera)
    io.save("{folder}/{number.zero_pad(3)}.ppm", frame.ppm(), durable: false)

    lost = frame.sacrifice
    Console.print(
      "frame {number}: {frame.cycles} cycles, full detail to {lost.full_detail_distance} cells, "
        + "{lost.coarse_pixels} coarse pixels, {lost.dropped_signposts.size} signposts dropped, "
        + "{lost.dropped_marks} marks dropped, {frame.trail_pixels} trail pixels, "
        + "showing {frame.shown_signposts.map(index => places[index])}"
    )
  }
}
