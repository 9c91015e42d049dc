// Makes up flights whose maps and screens are larger and odder than test/model.tests has time for.

import hillfly { Camera, Color, Point, Signpost, Specs, Sprite, Trail }
import random
import /plain/shot { World }

pub data Leg { camera: Camera, preloads: Bool }
pub data Flight { world: World, legs: List<Leg> }

pub fn Flight.random(seed: Int) -> Flight {
  var rng = random.new(seed)
  land = random_grids(edit rng)
  signs = List.filled_by(up_to(edit rng, [2, 40, 900]) - 1, _ => random_sign(edit rng, land))
  width = if rng.below(20) == 0 { 4096 } else { up_to(edit rng, [40, 400, 2500]) }
  height = up_to(edit rng, [40, 300, min(4096, 2_000_000 / width)])
  specs = Specs {
    width,
    height,
    view_distance: up_to(edit rng, [30, 600, 600, 32_767]),
    cycle_budget: width * (79 + height + up_to(edit rng, [100, 3000, 20_000])),
    tile_slots: up_to(edit rng, [10, 200, 1000]) - 1,
    load_rate: up_to(edit rng, [3000, 100_000]) - 1,
    sky: u32(rng.below(1 << 24)),
    haze: u32(rng.below(1 << 24)),
  }

  legs = List.filled_by(6, _ => Leg {
    camera: random_camera(edit rng, land),
    preloads: rng.below(6) == 0,
  })

  Flight { world: World { ..land, signs, specs }, legs }
}

// Returns the same flight with some trails. Half of them pass a camera, so that they fill its
// foreground.
pub fn Flight.with_trails(take self, seed: Int) -> Flight {
  var rng = random.new(seed)
  for _ in 0..up_to(edit rng, [2, 12]) {
    camera = @legs[rng.below(@legs.size)].camera
    (x, y) = if rng.below(2) == 0 {
      (camera.x, camera.y)
    } else {
      (rng.float() * F64(@world.columns), rng.float() * F64(@world.rows))
    }

    spread = F64(up_to(edit rng, [5, 100, 2000]))
    points = List.filled_by(up_to(edit rng, [2, 12]), _ => Point {
      x: (x + (rng.float() - 0.5) * spread).clamp(0.0, F64(@world.columns) - 1e-9),
      y: (y + (rng.float() - 0.5) * spread).clamp(0.0, F64(@world.rows) - 1e-9),
    })

    @world.trails.push(Trail {
      points,
      color: u32(rng.below(1 << 24)),
      thickness: 1 + rng.below(8),
    })
  }

  self
}

// Returns a number from 1 up to one of the limits.
fn up_to(edit rng: random.Rng, limits: [Int]) -> Int {
  1 + rng.below(limits[rng.below(limits.size)])
}

fn random_grids(edit rng: random.Rng) -> World {
  long = up_to(edit rng, [40, 300, 900, 900, 32_768])
  short = up_to(edit rng, [min(900, 400_000 / long)])
  (columns, rows) = if rng.below(2) == 0 { (long, short) } else { (short, long) }
  cell_size = up_to(edit rng, [1, 20, 20, 65_535])
  relief = min(cell_size * up_to(edit rng, [3, 100, 30_000]), 30_000)
  (wavelength, rarity) = (up_to(edit rng, [20, 200]), up_to(edit rng, [100, 100_000]))
  heights = List.filled_by(columns * rows, i => {
    (x, y) = (i % columns, i / columns)
    hill = wave(x + y / 3, wavelength) * wave(y - x / 5, wavelength + 7) * relief / 65_536
    u16(if rng.below(rarity) == 0 { rng.below(2 * relief + 5536) } else { hill + rng.below(2) })
  })

  colors = List<Color>.filled_by(columns * rows, _ => u32(rng.below(1 << 24)))
  World { columns, rows, heights, colors, cell_size, signs: [], specs: Specs {} }
}

// Zigzags between 0 and 256.
fn wave(at: Int, wavelength: Int) -> Int {
  (at.floor_mod(2 * wavelength) - wavelength).abs() * 256 / wavelength
}

fn random_sign(edit rng: random.Rng, land: World) -> Signpost {
  (width, height) = (up_to(edit rng, [3, 30]), up_to(edit rng, [3, 30]))
  pixels = List<Color?>.filled_by(width * height, _ => {
    if rng.below(3) == 0 { none } else { u32(rng.below(1 << 24)) }
  })

  Signpost {
    x: F64(rng.below(land.columns * 2)) / 2.0,
    y: F64(rng.below(land.rows * 2)) / 2.0,
    height: u16(min(up_to(edit rng, [5, 50, 900]) * land.cell_size - 1, 65_535)),
    sprite: if rng.below(2) == 0 {
      Sprite.new(width, pixels)
    } else {
      Sprite.signboard("A{width}")
    },
  }
}

fn random_camera(edit rng: random.Rng, land: World) -> Camera {
  (x, y) = (rng.below(land.columns), rng.below(land.rows))
  astray = if rng.below(4) == 0 { up_to(edit rng, [50, 500, 60_000]) } else { 1 }
  above = (up_to(edit rng, [10, 100, 100, 5000]) - 2) * land.cell_size
  Camera {
    x: (F64(x) + (rng.float() - 0.5) * F64(astray)).clamp(-32_768.0, 32_768.0),
    y: (F64(y) + (rng.float() - 0.5) * F64(astray)).clamp(-32_768.0, 32_768.0),
    altitude: (F64(Int(land.heights[y * land.columns + x]) + above) + rng.float()).clamp(-1e6, 1e6),
    heading: if rng.below(4) == 0 { F64(45 * rng.below(8)) } else { rng.float() * 360.0 },
    pitch: (rng.float() - 0.6) * [20.0, 60.0, 148.0][rng.below(3)],
  }
}
