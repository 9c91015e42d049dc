// Shows and follows the longest trail that's allowed, and stops at an answer that's wrong.

import hillfly { Camera, Color, Following, Landscape, Machine, Point, Specs, Trail, follow }

const side = 512
const marks = 2_000_001
const mark_cycles = 4 + 2 * 8 * 8

fn main() {
  heights = List.filled(side * side, u16(0))
  land = Landscape.new(side, heights, List<Color>.filled(side * side, 0), 10)

  // It goes back and forth across the map, in 2,000 legs of 500 cells.
  points = List.filled_by(2001, i => Point { x: F64(i % 2 * 500), y: 10.0 })
  trail = Trail { points, color: 0xff_0000, thickness: 8 }
  if follow(land, trail, Following { speed: 1e6 / 999_999.0 }).size != 1_000_000 {
    panic("the most cameras weren't made")
  }

  // Standing back takes some of the cameras off each side of the map.
  behind = follow(land, trail, Following { speed: 1e6 / 999_999.0, back: 40.0 })
  if behind.size != 1_000_000
      or behind[0].x != -40.0
      or not behind.any(camera => camera.x > 512.0) {
    panic("the most cameras didn't stand back")
  }

  ample = Specs { width: 4096, height: 4096, cycle_budget: 1 << 40 }
  if dropped_marks(land, trail, ample) != 0 { panic("marks were dropped with cycles to spare") }

  tight = Specs { cycle_budget: 10_000_000 }
  if dropped_marks(land, trail, tight) == 0 { panic("no mark was dropped") }
}

// Draws a frame that has every mark in view, and checks its report.
fn dropped_marks(land: Landscape, trail: Trail, specs: Specs) -> Size {
  camera = Camera { x: 250.0, y: 500.0, altitude: 100.0 }
  var bare = Machine.new(land, specs), machine = Machine.with_trails(land, [trail], specs)
  frame = machine.draw(camera)
  drawn = marks - frame.sacrifice.dropped_marks

  // No column fills up, so each sample that's skipped saves its cycles.
  if frame.cycles
        != bare.draw(camera).cycles - 4 * frame.sacrifice.skipped_samples + drawn * mark_cycles
      or frame.cycles > specs.cycle_budget
      or (drawn < marks and frame.cycles + mark_cycles <= specs.cycle_budget)
      or frame.trail_pixels != frame.pixels.count(pixel => pixel >> 16 > 0xe0) {
    panic("the report isn't true at {specs.width} by {specs.height}")
  }

  frame.sacrifice.dropped_marks
}
