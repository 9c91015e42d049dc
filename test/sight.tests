// Checks signposts and marks against what a line of sight would meet, and not against how the chip
// draws.

import hillfly { Camera, Color, Landscape, Machine, Signpost, Specs, Sprite }
import random
import ./scenes { green, red, red_trail, small }

// A wall that's 40 high runs around the middle of the map, from 20 to 32 cells away.
fn walled_yard() -> Landscape {
  heights = List.filled_by(80 * 80, i => {
    if 20 <= max((i % 80 - 40).abs(), (i / 80 - 40).abs()) <= 32 { u16(40) } else { 0 }
  })

  Landscape.new(80, heights, List<Color>.filled(80 * 80, green), 1)
}

// Returns a camera outside the wall, on or off the map, that has a place's foot on the screen.
fn looking_at(x: F64, y: F64, altitude: F64, edit rng: random.Rng) -> Camera {
  (bearing, distance) = (rng.float() * 360.0, 52.0 + rng.float() * 70.0)
  turn = (rng.float() - 0.5) * 60.0
  Camera {
    x: x - distance * bearing.to_radians().sin(),
    y: y + distance * bearing.to_radians().cos(),
    altitude,
    heading: bearing + turn,
    pitch: (-altitude).atan2(distance * turn.to_radians().cos()).to_degrees(),
  }
}

test "a signpost in a walled yard is seen from above the wall, and never from lower" (seed: u32) {
  var rng = random.new(seed)
  sign = Signpost {
    x: 36.0 + rng.float() * 8.0,
    y: 36.0 + rng.float() * 8.0,
    height: u16(rng.below(10)),
    sprite: Sprite.new(1, [red]),
  }

  var machine = Machine.new(walled_yard(), Specs { ..small, tile_slots: rng.below(10) }, [sign])
  for depth in [20.0, 50.0, 500.0] {
    altitude = 20.0 - rng.float() * depth
    expect machine.draw(looking_at(sign.x, sign.y, altitude, edit rng)).shown_signposts == []
  }

  expect machine.draw(looking_at(sign.x, sign.y, 1000.0, edit rng)).shown_signposts == [0]
}

test "a trail in a walled yard is seen from above the wall, and never from lower" (seed: u32) {
  var rng = random.new(seed)
  trail = red_trail(List.filled_by(3, _ => (36.0 + rng.float() * 8.0, 36.0 + rng.float() * 8.0)))
  var machine =
    Machine.with_trails(walled_yard(), [trail], Specs { ..small, tile_slots: rng.below(10) })
  start = trail.points[0]
  for depth in [20.0, 50.0, 500.0] {
    altitude = 20.0 - rng.float() * depth
    frame = machine.draw(looking_at(start.x, start.y, altitude, edit rng))
    expect frame.trail_pixels == 0 and frame.pixels.all(pixel => pixel <= 0xffff)
  }

  frame = machine.draw(looking_at(start.x, start.y, 1000.0, edit rng))
  expect frame.trail_pixels > 0
    and frame.trail_pixels == frame.pixels.count(pixel => pixel > 0xffff)
}
