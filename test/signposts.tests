import hillfly { BadSetup, Camera, Color, Frame, Landscape, Machine, Signpost, Specs, Sprite }
import ./scenes { blue, green, letters, meadow, northward, preloaded_frame, red, small }

// The sky is black here, so that only signposts are blue.
const dark = Specs { ..small, sky: 0 }

fn square(y: F64, height: u16, color: Color = blue) -> Signpost {
  Signpost { x: 64.0, y, height, sprite: Sprite.new(1, [color]) }
}

test "a signpost stands on the ground, in front of a farther ridge" {
  // It's 20 cells away, so its foot is 8 rows under the horizon, and it's 4 rows tall.
  frame = preloaded_frame(meadow(20), northward, dark, [square(107.0, 5)])
  expect letters(frame, 16) == ".....rrrrrrrrrrrbbbbgggg" and frame.shown_signposts == [0]
  expect List.filled_by(32, x => x).filter(x => letters(frame, x).contains("b")) == [14, 15, 16, 17]
}

test "a ridge hides a signpost that would show without it" {
  // Its foot is 2.5 rows under the horizon, so the ground just covers the middle of row 14.
  signs = [square(63.0, 20)]
  expect letters(preloaded_frame(meadow(), northward, dark, signs), 16)
    == ".........bbbbbgggggggggg"

  hidden = preloaded_frame(meadow(20), northward, dark, signs)
  expect hidden.pixels == preloaded_frame(meadow(20), northward, dark).pixels
  expect hidden.shown_signposts == [] and hidden.sacrifice.dropped_signposts == []
}

test "a tall signpost shows only above the ridge" {
  expect letters(preloaded_frame(meadow(20), northward, dark, [square(63.0, 52)]), 16)
    == ".bbbbrrrrrrrrrrrrrrggggg"
}

test "a ridge hides a signpost even when it's drawn from a coarse copy" {
  var machine = Machine.new(meadow(20), dark, [square(63.0, 20)])
  expect machine.draw(northward).shown_signposts == []
}

fn rows_with_red(frame: Frame) -> List<Int> {
  List.filled_by(frame.height, y => y).filter(y => {
    frame.pixels.chunk(y, frame.width).any(pixel => pixel >> 16 >= 0xf0)
  })
}

test "when its tile arrives, a signpost moves as far as the ground does" {
  // The coarse copy has no point in this gully.
  heights = List.filled_by(192 * 192, i => if 101 <= i % 192 <= 103 { u16(0) } else { 200 })
  land = Landscape.new(192, heights, List<Color>.filled(192 * 192, green), 10)
  sign = Signpost { x: 102.0, y: 102.0, height: 30, sprite: Sprite.new(1, [red]) }
  camera = Camera { x: 102.0, y: 150.0, altitude: 300.0, pitch: -15.0 }
  var machine = Machine.new(land, Specs {}, [sign])
  expect rows_with_red(machine.draw(camera)) == List.filled_by(10, i => 80 + i)

  machine.preload(camera)
  expect rows_with_red(machine.draw(camera)) == List.filled_by(10, i => 147 + i)
}

test "the nearer signpost is in front, and the first listed wins a tie" {
  (near, far) = (square(107.0, 5), square(106.9, 5, 0xff_0000))
  expect preloaded_frame(meadow(), northward, dark, [far, near]).shown_signposts == [1]
  expect preloaded_frame(meadow(), northward, dark, [near, far]).shown_signposts == [0]
  expect preloaded_frame(meadow(), northward, dark, [near, near]).shown_signposts == [0]
}

test "a sprite is upright and not mirrored, and what's behind shows through its holes" {
  sign = Signpost { ..square(107.0, 5), sprite: Sprite.new(2, [blue, none, 0xff_0000, blue]) }
  frame = preloaded_frame(meadow(), northward, dark, [sign])
  expect letters(frame, 15)[15..21] == "gbbrrg" and letters(frame, 16)[15..21] == "gggbbg"
}

test "a signpost that's behind the camera or past the view distance isn't in view" {
  specs = Specs { ..dark, view_distance: 20 }
  frame = preloaded_frame(meadow(), northward, specs, [
    square(127.5, 50),
    square(127.0, 50),
    square(106.0, 50),
  ])
  expect frame == preloaded_frame(meadow(), northward, specs)
}

test "a huge signpost right in front costs only the pixels that are on the screen" {
  frame = preloaded_frame(meadow(), northward, dark, [square(126.5, 65_535)])
  expect frame.pixels.all(pixel => pixel == blue)
  expect frame.cycles == preloaded_frame(meadow(), northward, dark).cycles + 32 + 32 * 24 * 2
}

test "the farthest signposts are dropped first, and the frame names them" {
  // The spare cycles are just enough for the two nearest, which have 4 by 4 and 2 by 2 pixels.
  specs = Specs { ..dark, cycle_budget: 3328 + 2 * (64 + 40) }
  signs = List.filled(40, square(27.0, 5)) + [square(87.0, 5), square(107.0, 5)]
  frame = preloaded_frame(meadow(), northward, specs, signs)
  expect frame.shown_signposts[..2] == [41, 40] and frame.cycles <= specs.cycle_budget

  dropped = frame.sacrifice.dropped_signposts
  expect dropped.size > 0 and dropped == List.filled_by(40, i => i).last_items(dropped.size)
}

test "a crowd of signposts leaves the terrain half of the spare cycles" {
  crowded = preloaded_frame(
    meadow(),
    northward,
    Specs { ..dark, cycle_budget: 3328 + 6400 },
    List.filled(500, square(107.0, 5)),
  )
  empty = preloaded_frame(meadow(), northward, Specs { ..dark, cycle_budget: 3328 + 3200 })
  expect crowded.sacrifice.full_detail_distance == empty.sacrifice.full_detail_distance
}

test "a signpost in the foreground outlasts the detail of the terrain behind it" {
  // Alone, the terrain has full detail for 4 cells. The signpost is 3 cells away and has 21 by 21
  // pixels, so it takes 914 of the 1600 spare cycles.
  (specs, camera) =
    (Specs { ..dark, cycle_budget: 3328 + 1600 }, Camera { ..northward, altitude: 2.0 })
  var empty = Machine.new(meadow(), specs)
  var machine = Machine.new(meadow(), specs, [square(124.0, 4)])
  expect empty.draw(camera).sacrifice.full_detail_distance == 4

  frame = machine.draw(camera)
  expect frame.shown_signposts == [0] and frame.sacrifice.dropped_signposts == []
}

test "a signpost must be on the map" {
  bad = square(each(-0.1, 128.0, 0.0 / 0.0), 5)
  expect preloaded_frame(meadow(), northward, dark, [
    square(0.0, 5),
    bad,
  ]) fails BadSetup.signpost_off_map(1)

  var machine = Machine.new(meadow(), dark, [square(127.999_999_9, 5)])
  expect machine.draw(Camera { ..northward, y: 100.0, heading: 180.0 }).shown_signposts == [0]
}

test "a signpost doesn't show through the map from under its foot" {
  var machine = Machine.new(meadow(20), dark, [square(63.0, 5)])
  expect machine.draw(Camera { x: 64.0, y: 140.0, altitude: -10.0 }).shown_signposts == []
}
