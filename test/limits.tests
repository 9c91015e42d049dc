import hillfly { Camera, Color, Landscape, Machine, Signpost, Specs, Sprite }
import /plain/machine { PlainMachine }
import /plain/shot { World }

const white: Color = 0xff_ffff

test "a peak at the far end of the longest map is seen, with its signpost" {
  is_eastward = each(true, false)
  heights = List.filled_by(32_768, i => if i >= 32_760 { u16(16_000) } else { 0 })
  colors = List<Color>.filled(32_768, white)
  land = Landscape.new(if is_eastward { 32_768 } else { 1 }, heights, colors, 1)
  (x, y, heading) = if is_eastward { (32_766.0, 0.5, 90.0) } else { (0.5, 32_766.0, 180.0) }
  sign = Signpost { x, y, height: 65_535, sprite: Sprite.new(1, [white]) }
  var machine = Machine.new(land, Specs { width: 9, height: 16, view_distance: 32_767 }, [sign])
  frame = machine.draw(Camera { x: 0.5, y: 0.5, altitude: 1.0, heading })

  // Only the middle column is over the map for long. The peak rises 2.2 rows above the horizon.
  expect frame.shown_signposts == [0] and frame.sacrifice.skipped_samples == 0
  expect frame.cycles > 4 * 65_534 and frame.terrain_pixels >= 10
}

test "the most extreme cameras, screens and signposts make a frame" {
  (width, height) = each((4096, 1), (1, 4096))
  land = Landscape.new(2, [0, 65_535, 65_535, 0], List<Color>.filled(4, white), each(1, 65_535))
  signs = [1, 4096].map(across => Signpost {
    x: 1.0,
    y: 1.0,
    height: 65_535,
    sprite: Sprite.new(across, List<Color?>.filled(4096, white)),
  })

  most = 1 << 56
  specs = Specs { width, height, cycle_budget: most, tile_slots: most, load_rate: most }
  var machine = Machine.new(land, specs, signs)
  for (x, y) in [(1.0, 1.5), (-32_768.0, 32_768.0), (32_768.0, -32_768.0)] {
    for (altitude, pitch) in [(-1e6, -89.0), (1e6, 89.0), (40_000.0, 0.0)] {
      expect machine.draw(Camera { x, y, altitude, pitch }).pixels.size == 4096
    }
  }
}

test "the widest and tallest signposts, right in front, are the plain version's" {
  set_time_limit(120s)
  (width, height) = each((4096, 1), (33, 40))
  across = each(1, 4095, 4096)
  pixels = List<Color?>.filled_by(if across == 1 { 4096 } else { across }, i => u32(i * 4001))
  sign = Signpost { x: 1.0, y: 1.0, height: 65_535, sprite: Sprite.new(across, pixels) }
  specs = Specs { width, height, view_distance: 2, cycle_budget: 1 << 30 }
  heights: List<u16> = [0, 0, 0, 0]
  colors = List<Color>.filled(4, white)
  var machine = Machine.new(Landscape.new(2, heights, colors, 1), specs, [sign])
  var plain = PlainMachine.new(World {
    columns: 2,
    rows: 2,
    heights,
    colors,
    cell_size: 1,
    signs: [sign],
    specs,
  })

  // From far to one side, only a wide sprite reaches the screen.
  for x in [1.0, 0.75, -32_768.0, 32_768.0] {
    camera = Camera { x, y: 1.5, altitude: 40_000.0 }
    frame = machine.draw(camera)
    expect frame == plain.draw(camera)
    expect frame.shown_signposts == [0] or (across == 1 and x.abs() > 1.0)
  }
}

test "any camera is either drawn within the budget or refused" (camera: Camera) {
  land = Landscape.new(2, [0, 9, 9, 0], List<Color>.filled(4, white), 1)
  sign = Signpost { x: 1.0, y: 1.0, height: 3, sprite: Sprite.signboard("A") }
  var machine = Machine.new(land, Specs { width: 4, height: 4, cycle_budget: 400 }, [sign])
  if camera.x.abs() <= 32_768.0
      and camera.y.abs() <= 32_768.0
      and camera.altitude.abs() <= 1e6
      and camera.heading.is_finite()
      and camera.pitch.abs() <= 89.0 {
    expect machine.draw(camera).cycles <= 400
  } else {
    expect machine.draw(camera) fails _
  }
}
