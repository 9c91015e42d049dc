// Checks signposts against what a line of sight would meet, and not against how the chip draws.

import hillfly { Camera, Color, Landscape, Machine, Signpost, Specs, Sprite }
import random
import ./scenes { green, red, small }

// A wall that's 40 high runs around the middle of the map, from 20 to 32 cells away.
fn walled_yard() -> Landscape {
  heights = List.filled_by(80 * 80, i => {
    if 20 <= max((i % 80 - 40).abs(), (i / 80 - 40).abs()) <= 32 { u16(40) } else { 0 }
  })

  Landscape.new(80, heights, List<Color>.filled(80 * 80, green), 1)
}

// Returns a camera outside the wall, on or off the map, that has a signpost's foot on the screen.
fn looking_at(sign: Signpost, altitude: F64, edit rng: random.Rng) -> Camera {
  (bearing, distance) = (rng.float() * 360.0, 52.0 + rng.float() * 70.0)
  turn = (rng.float() - 0.5) * 60.0
  Camera {
    x: sign.x - distance * bearing.to_radians().sin(),
    y: sign.y + distance * bearing.to_radians().cos(),
    altitude,
    heading: bearing + turn,
    pitch: (-altitude).atan2(distance * turn.to_radians().cos()).to_degrees(),
  }
}

test "a signpost in a walled yard is seen from above the wall, and never from lower" (seed: u32) {
  var rng = random.new(seed)
  sign = Signpost {
    x: 36.0 + rng.float() * 8.0,
    y: 36.0 + rng.float() * 8.0,
    height: u16(rng.below(10)),
    sprite: Sprite.new(1, [red]),
  }

  var machine = Machine.new(walled_yard(), Specs { ..small, tile_slots: rng.below(10) }, [sign])
  for depth in [20.0, 50.0, 500.0] {
    altitude = 20.0 - rng.float() * depth
    expect machine.draw(looking_at(sign, altitude, edit rng)).shown_signposts == []
  }

  expect machine.draw(looking_at(sign, 1000.0, edit rng)).shown_signposts == [0]
}
