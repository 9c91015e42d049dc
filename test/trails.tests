import hillfly {
  BadSetup, BadTrail, Camera, Frame, Machine, RefusedTrail, Signpost, Specs, Sprite, Trail,
}
import ./scenes { blue, field, flat_field, preloaded_frame, red, red_trail, small }

const camera = Camera { x: 32.0, y: 40.0, altitude: 50.0 }

// This has 21 marks, from 10 to 20 cells ahead of the camera.
fn ahead() -> Trail { red_trail([(32.0, 30.0), (32.0, 20.0)]) }

// Returns the column and row of each pixel where two frames differ, row by row.
fn changes(before: Frame, after: Frame) -> List<(Int, Int)> {
  var found = List<(Int, Int)>()
  for i, pixel in after.pixels {
    if pixel != before.pixels[i] { found.push((i % after.width, i / after.width)) }
  }

  found
}

test "a trail shows as marks on the ground" {
  (bare, frame) = (
    preloaded_frame(flat_field(), camera),
    preloaded_frame(flat_field(), camera, trails: [ahead()]),
  )
  expect frame.cycles == 169_444 and bare.cycles == 169_192
  expect frame.trail_pixels == 70 and bare.trail_pixels == 0 and frame.sacrifice.dropped_marks == 0
  expect frame.terrain_pixels == 25_424 and bare.terrain_pixels == 25_424

  shown = changes(bare, frame)
  expect shown.size == 70 and shown.all(((x, _)) => x == 159 or x == 160)
  expect shown[..4] == [(159, 138), (160, 138), (159, 139), (160, 139)]
  expect shown[66..] == [(159, 178), (160, 178), (159, 179), (160, 179)]

  // These are 3 and 6 256ths of the way from red to the haze.
  expect frame.pixel(159, 179) == 0xfe_0202 and frame.pixel(159, 138) == 0xfd_0505
}

test "a ridge hides a trail, whose marks still cost their cycles" {
  land = field((_, y) => if 34 <= y <= 36 { 300 } else { 0 })
  (bare, frame) = (preloaded_frame(land, camera), preloaded_frame(land, camera, trails: [ahead()]))
  expect frame.trail_pixels == 0 and frame.sacrifice.dropped_marks == 0
  expect frame.cycles == 78_332 and bare.cycles == 78_080 and frame.pixels == bare.pixels
}

test "a signpost is in front of nearer marks" {
  signs = [Signpost { x: 32.0, y: 20.0, height: 10, sprite: Sprite.new(1, [blue]) }]
  (bare, signed) =
    (preloaded_frame(flat_field(), camera), preloaded_frame(flat_field(), camera, signs: signs))
  frame = preloaded_frame(flat_field(), camera, signs: signs, trails: [ahead()])
  expect frame.trail_pixels == 66 and frame.cycles == 169_604 and frame.shown_signposts == [0]

  post = changes(bare, signed)
  expect post.size == 64 and post.all(((x, y)) => frame.pixel(x, y) == signed.pixel(x, y))
}

test "on a tight budget the farthest marks are dropped" {
  frame = preloaded_frame(flat_field(), camera, Specs { cycle_budget: 91_600 }, trails: [
    Trail { ..ahead(), thickness: 8 },
  ])
  expect frame.sacrifice.dropped_marks == 14 and frame.sacrifice.full_detail_distance == 3
  expect frame.trail_pixels == 208 and frame.cycles == 91_548

  // The nearest 7 are from 10 to 13 cells away.
  expect (frame.pixel(156, 179), frame.pixel(163, 154)) == (0xfe_0202, 0xfe_0303)
}

// With this black haze, the marks' colors are only dimmed.
fn is_blue(frame: Frame, x: Size, y: Size) -> Bool { 0 < frame.pixel(x, y) <= 0xff }

test "the nearer mark is in front, and the earlier trail wins a tie" {
  near = Trail { ..red_trail([(32.0, 30.0)]), color: blue }
  (tied, far) = (red_trail([(32.0, 30.0)]), red_trail([(32.0, 29.99)]))
  expect is_blue(preloaded_frame(flat_field(), camera, small, trails: [far, near]), 16, 19)
  expect is_blue(preloaded_frame(flat_field(), camera, small, trails: [near, far]), 16, 19)
  expect is_blue(preloaded_frame(flat_field(), camera, small, trails: [near, tied]), 16, 19)
  expect preloaded_frame(flat_field(), camera, small, trails: [tied, near]).pixel(16, 19) > 0xffff
}

// Neither the field, the sky nor the haze has this much red in it.
fn red_pixels(frame: Frame) -> Size { frame.pixels.count(pixel => pixel >> 16 >= 0xf0) }

test "where trails share a path, the earlier hides the later, unless that's thicker" {
  later = Trail { ..ahead(), color: blue }
  same = preloaded_frame(flat_field(), camera, trails: [ahead(), later])
  expect same.trail_pixels == 70 and red_pixels(same) == 70 and same.cycles == 169_696

  thicker =
    preloaded_frame(flat_field(), camera, trails: [ahead(), Trail { ..later, thickness: 4 }])
  expect thicker.trail_pixels == 176 and red_pixels(thicker) == 18 and thicker.cycles == 170_200
}

test "a trail of one point has one mark, which costs only its pixels that are on the screen" {
  bare = preloaded_frame(flat_field(), camera, small)
  whole = preloaded_frame(flat_field(), camera, small, trails: [red_trail([(32.0, 30.0)])])
  expect whole.trail_pixels == 4 and whole.cycles == bare.cycles + 4 + 2 * 4

  cut = preloaded_frame(flat_field(), camera, small, trails: [
    Trail { ..red_trail([(42.0, 30.0)]), thickness: 8 },
  ])
  expect cut.trail_pixels == 32 and cut.cycles == bare.cycles + 4 + 2 * 32
}

// The camera is under the ground, which fills each column at its first sample. So the terrain
// leaves nearly all of the cycles that are planned for it.
fn buried(marks: Size, signposts: Size, spare: Size) -> Frame {
  // Each of these is 15 cells ahead, and has one pixel. A mark costs 6, and a signpost 34.
  dot = Trail { ..red_trail([(32.0, 25.0)]), thickness: 1 }
  sign = Signpost { x: 32.0, y: 25.0, height: 0, sprite: Sprite.new(1, [blue]) }
  specs = Specs { ..small, cycle_budget: 3328 + spare }
  land = field((_, y) => if y > 35 { 1000 } else { 0 })
  preloaded_frame(
    land,
    camera,
    specs,
    List.filled(signposts, sign),
    trails: List.filled(marks, dot),
  )
}

test "marks reserve half of what signposts don't, and signposts get the leftovers first" {
  // Of 680 spare cycles, 10 signposts reserve 340, and 28 marks 168. The terrain takes 128 of the
  // other 2220, which leaves enough for 61 more signposts, and then for 3 more marks.
  frame = buried(marks: 100, signposts: 100, spare: 680)
  expect frame.sacrifice.dropped_signposts.size == 100 - 71
    and frame.sacrifice.dropped_marks == 100 - 31
  expect frame.cycles == 3328 + 680 and frame.trail_pixels == 0
}

test "a mark in the foreground outlasts the detail of the terrain behind it" {
  // The marks are 2 cells ahead, and take 1320 of the 1600 spare cycles.
  dots = List.filled(10, Trail { ..red_trail([(32.0, 38.0)]), thickness: 8 })
  (land, specs) = (field((_, _) => 49), Specs { ..small, cycle_budget: 3328 + 1600 })
  frame = preloaded_frame(land, camera, specs, trails: dots)
  expect frame.sacrifice.dropped_marks == 0 and frame.trail_pixels == 64
  expect frame.sacrifice.full_detail_distance
    < preloaded_frame(land, camera, specs).sacrifice.full_detail_distance
}

test "a ridge that isn't drawn hides nothing" {
  // The coarse copy has no point on this ridge.
  land = field((_, y) => if y == 34 { 300 } else { 0 })
  var cold = Machine.with_trails(land, [ahead()])
  expect cold.draw(camera).trail_pixels == 70
    and preloaded_frame(land, camera, trails: [ahead()]).trail_pixels == 0
}

test "a console that refuses a trail says which one and why" {
  (bad, reason) = each(
    (red_trail([(1.0, 1.0), (64.0, 10.0)]), BadTrail.point_off_map(1)),
    (red_trail([]), BadTrail.no_points),
    (Trail { ..ahead(), thickness: 9 }, BadTrail.bad_thickness(9)),
  )
  expect Machine.with_trails(flat_field(), [ahead(), bad]) fails RefusedTrail { index: 1, reason }
  expect "{RefusedTrail { index: 1, reason: :no_points }}"
    == "trail 1 is refused: the trail has no points"
}

test "`Machine.new` fails only for its budget or a signpost, and never for a trail" {
  land = flat_field()
  _ = Machine.new(land, Specs { cycle_budget: 0 }) catch problem {
    match problem {
      :budget_too_small(needed) => expect needed == 89_600
      :signpost_off_map(_) => panic("there are no signposts")
    }

    return
  }

  panic("the budget is too small")
}

fn refusal(trail: Trail, specs: Specs) -> Text {
  signs = [Signpost { x: 64.0, y: 10.0, height: 1, sprite: Sprite.new(1, [red]) }]
  _ = Machine.with_trails(flat_field(), [trail], specs, signs) catch problem { return "{problem}" }
  panic("the signpost is off the map")
}

test "a console is refused for its trails first, then its budget, and then its signposts" {
  (no_cycles, dot) = (Specs { cycle_budget: 0 }, red_trail([(1.0, 1.0)]))
  expect refusal(red_trail([]), no_cycles) == "trail 0 is refused: the trail has no points"
  expect refusal(dot, no_cycles) == "this screen needs a cycle_budget of at least 89600"
  expect refusal(dot, Specs {}) == "signpost 0 isn't on the map"
}
