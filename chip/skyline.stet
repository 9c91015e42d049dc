// Tracks the highest row drawn so far in each of a strip's columns, and draws what rises above it.
//
// Steps are only noted as they're taken, and those at which some column rose are colored later, in
// a batch. That keeps a branch which can't be predicted out of the march.

import ./fan { Lanes, lanes }
import ./ladder { Projection, Rung }
import ./memory { Spots, TileMemory }
import ./rays { Rays }
import ./scene { Scene }
import ./steps { Steps, any_above, hop, locate_hop, step_at }
import ./strip { Levels, Strip }
import ./view { Depth, ScreenSide }

const batch_size = 64

// The first of `history` is the skyline before the noted steps, and each of the others is the one
// after a step. `rises` has a bit for each step that changed it. For a column that's full,
// `last_open` is the depth of the last sample that the chip took.
pub type Skyline {
  pub readonly floor: Levels,
  pub readonly levels: Levels,
  pub readonly last_open: Lanes,
  pub readonly coarse_pixels: Lanes = [0; lanes],
  height: u32,
  steps: Size = 0,
  rises: u64 = 0,
  history: [Levels; batch_size + 1] = [[0; lanes]; batch_size + 1],
  addresses: [Lanes; batch_size] = [[0; lanes]; batch_size],
  depths: [u32; batch_size] = [0; batch_size],
}

// Each column starts at its floor, and its first step is after its entry.
pub inline fn Skyline.new(floor: Levels, entries: Lanes, height: ScreenSide) -> Skyline {
  var skyline = Skyline { floor, levels: floor, last_open: entries, height: u32(height) }
  skyline.history[0] = floor
  skyline
}

pub inline fn Skyline.has_room_for(self, steps: Size) -> Bool { @steps + steps <= batch_size }

// Samples the ground at each step, and notes what it finds.
pub inline fn Skyline.take_hop(
  edit self,
  scene: Scene,
  rays: Rays,
  projection: Projection,
  steps: Steps,
  edit spots: [Spots; hop],
) {
  proved require scene.has(rays) and projection.view == scene.view and steps.is_hop(scene.sharp)

  // The drawn part of a column only grows.
  claim every k in 0..lanes { i32.wrap(@levels[k]) >= i32.wrap((old @levels)[k]) }

  count = steps.count()
  locate_hop(scene, rays, steps, edit spots)

  // Local copies stay in registers.
  var levels = @levels, rises = @rises
  first = @steps
  for i in 0..count {
    (step, at) = (step_at(scene, rays, projection, steps, i, spots[i]), first + i)
    has_risen = any_above(step.levels, levels)
    for k in 0..lanes {
      levels[k] = u32.wrap(max(i32.wrap(levels[k]), step.levels[k]))
    }

    @history[at + 1] = levels
    @addresses[at] = step.addresses
    @depths[at] = step.depth
    rises |= u64(Int(has_risen)) << at
  }

  (@levels, @rises, @steps) = (levels, rises, first + count)
}

// For each of `stops` that's nearer than `next_depth` and has no cover yet, this adds the skyline
// at its depth. Call it before `draw` forgets the noted steps.
pub inline fn Skyline.cover(self, stops: [Depth], next_depth: Int, edit covers: List<Levels>) {
  var passed = 0
  while covers.size < stops.size and stops[covers.size] < next_depth {
    while passed < @steps and @depths[passed] <= stops[covers.size] { passed += 1 }
    covers.push(@history[passed])
  }
}

// Starts a span in the strip for each of the noted steps.
pub inline fn Skyline.draw(edit self, memory: TileMemory, ladder: [Rung], edit strip: Strip) {
  var coarse_pixels = @coarse_pixels, last_open = @last_open
  var left = @rises
  while left != 0 {
    i = left.trailing_zeros()
    left &= left - 1
    (before, after, addresses) = (@history[i], @history[i + 1], @addresses[i])
    for k in 0..lanes {
      coarse_pixels[k] +%= if memory.is_coarse(addresses[k]) { after[k] -% before[k] } else { 0 }
    }

    for k in 0..lanes {
      last_open[k] = if before[k] < @height { @depths[i] } else { last_open[k] }
    }

    strip.start_spans(before, ladder[@depths[i]].haze.over(memory.colors_at(addresses)))
  }

  (@coarse_pixels, @last_open) = (coarse_pixels, last_open)
  @history[0] = @levels
  (@steps, @rises) = (0, 0)
}
