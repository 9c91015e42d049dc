// Tracks the highest row drawn so far in each of a strip's columns, and draws what rises above it.
//
// Steps are only noted as they're taken, and those at which some column rose are colored later, in
// a batch. That keeps a branch which can't be predicted out of the march.

part proofs/skyline

import ./air { haze_blends }
import ./fan { Lanes, lanes }
import ./ladder { Projection }
import ./memory { Spots, reads_own_color }
import ./rays { Rays }
import ./scene { Scene, coarse_rows_added, passes_over, shows_riser, skyline_ends, skyline_rises }
import ./steps { Step, Steps, any_above, hop, locate_hop, step_at, step_in_run }
import ./strip { Levels, Strip }
import ./view { Depth }

pub const batch_size = 64

// The first of `history` is the skyline before the noted steps, and each of the others is the one
// after a step. `rises` has a bit for each step that changed it. For a column that's full,
// `last_open` is the depth of the last sample that the chip took.
pub type Skyline {
  pub readonly floor: Levels,
  pub readonly levels: Levels,
  pub readonly last_open: Lanes,
  pub readonly coarse_pixels: Lanes = [0; lanes],
  height: u32,
  pub readonly steps: Size = 0,
  rises: u64 = 0,
  history: [Levels; batch_size + 1] = [[0; lanes]; batch_size + 1],
  addresses: [Lanes; batch_size] = [[0; lanes]; batch_size],
  depths: [u32; batch_size] = [0; batch_size],
}

// Each column starts at its floor, and its first step is after its entry.
pub inline fn Skyline.new(scene: Scene, rays: Rays, floor: Levels) -> Skyline {
  proved require scene.has(rays) and every k in 0..lanes { floor[k] == scene.floor(rays.left + k) }
  claim result.follows(scene, rays.left)
    and result.levels == floor
    and result.drawn() == floor
    and result.has_room_for(batch_size)

  var skyline = Skyline {
    floor,
    levels: floor,
    last_open: rays.entries,
    height: u32(scene.view.height),
  }

  skyline.history[0] = floor
  skyline
}

pub inline fn Skyline.has_room_for(self, steps: Size) -> Bool { @steps + steps <= batch_size }

// The skyline up to which the spans have been started.
pub spec fn Skyline.drawn(self) -> Levels { @history[0] }

// Samples the ground at each step, and notes what it finds.
pub inline fn Skyline.take_hop(
  edit self,
  scene: Scene,
  rays: Rays,
  projection: Projection,
  steps: Steps,
  edit spots: [Spots; hop],
) {
  proved require scene.has(rays) and projection.view == scene.view and steps.is_hop(scene.sharp)
  proved require @follows(scene, rays.left)
    and scene.is_skyline(@levels, rays.left, steps.first - 1)
    and @has_room_for(hop)
  claim @follows(scene, rays.left) and scene.is_skyline(@levels, rays.left, steps.last)
  claim @drawn() == (old self).drawn() and @steps <= old @steps + hop

  // The drawn part of a column only grows.
  claim every k in 0..lanes { @levels[k] >= (old @levels)[k] }

  count = steps.count()
  locate_hop(scene, rays, steps, edit spots)

  // Local copies stay in registers.
  spec drawn = @history[0]
  var levels = @levels, rises = @rises
  first = @steps
  for i in 0..count {
    invariant scene.is_skyline(levels, rays.left, min(steps.depth(i) - 1, steps.last))
    invariant @history[0] == drawn and @history[first + i] == levels

    proof step_in_run(steps, scene.sharp, i)
    (step, at) = (step_at(scene, rays, projection, steps, i, spots[i]), first + i)
    has_risen = any_above(step.levels, levels)
    spec (before, earlier_rises, earlier) = (levels, rises, @history)
    levels = raised(levels, step.levels)
    proof notes_step(scene, rays.left, before, levels, step)
    proof passes_over(scene, levels, rays.left, step.depth, min(steps.depth(i + 1) - 1, steps.last))

    @history[at + 1] = levels
    @addresses[at] = step.addresses
    @depths[at] = step.depth
    rises |= u64(Int(has_risen)) << at
    proof adds_rise(earlier_rises, rises, at, has_risen, earlier, @history)
  }

  (@levels, @rises, @steps) = (levels, rises, first + count)
}

inline fn raised(skyline: Levels, levels: [i32; lanes]) -> Levels {
  proved require every k in 0..lanes { skyline[k] < 1 << 31 }
  claim every k in 0..lanes { result[k] == max(Int(skyline[k]), Int(levels[k])) }

  var higher = skyline
  for k in 0..lanes { higher[k] = u32.wrap(max(i32.wrap(skyline[k]), levels[k])) }
  higher
}

// For each of `stops` up to the depth that the march has reached that has no cover yet, this adds
// the skyline at its depth. Call it before `draw` forgets the noted steps.
pub inline fn Skyline.cover(
  self,
  _scene: Scene,
  _left: Size,
  stops: [Depth],
  reached: Size,
  edit covers: List<Levels>,
) {
  proved require @follows(_scene, _left) and _scene.is_skyline(@levels, _left, reached)
  proved require are_rising(stops) and can_cover(_scene, _left, stops, covers, @drawn())
  claim can_cover(_scene, _left, stops, covers, @levels)
    and (covers.size == stops.size or stops[covers.size] > reached)

  var passed = 0
  while covers.size < stops.size and stops[covers.size] <= reached {
    invariant 0 <= passed <= @steps and can_cover(_scene, _left, stops, covers, @history[passed])

    while passed < @steps and @depths[passed] <= stops[covers.size] {
      invariant 0 <= passed <= @steps and can_cover(_scene, _left, stops, covers, @history[passed])

      proof {
        unfold is_noted(
          _scene,
          _left,
          @history[passed],
          @history[passed + 1],
          @addresses[passed],
          @depths[passed],
        )
        covers_from(_scene, _left, stops, covers, @history[passed + 1], @depths[passed])
      }

      passed += 1
    }

    proof if passed < @steps {
      unfold is_noted(
        _scene,
        _left,
        @history[passed],
        @history[passed + 1],
        @addresses[passed],
        @depths[passed],
      )
    }

    proof adds_cover(
      _scene,
      _left,
      stops,
      covers,
      @history[passed],
      if passed < @steps { @depths[passed] - 1 } else { reached },
    )
    covers.push(@history[passed])
  }

  proof covers_from(_scene, _left, stops, covers, @levels, reached)
}

// Starts a span in the strip for each of the noted steps.
pub inline fn Skyline.draw(edit self, scene: Scene, _left: Size, edit strip: Strip) {
  proved require scene.is_consistent()
    and @follows(scene, _left)
    and has_spans(strip, scene, _left, @drawn())
  claim has_spans(strip, scene, _left, @levels)
  claim @follows(scene, _left)
    and @levels == old @levels
    and @drawn() == @levels
    and @has_room_for(batch_size)

  var coarse_pixels = @coarse_pixels, last_open = @last_open
  var rises = @rises
  spec var next = 0
  while rises != 0 {
    invariant are_counted(scene, _left, @history[next], coarse_pixels, last_open)
    invariant has_spans(strip, scene, _left, @history[next])

    i = rises.trailing_zeros()
    proof {
      takes_lowest(rises, @rises, next, @steps, @history)
      skips_flat(@rises, @steps, @history, next, i)
    }

    rises &= rises - 1
    spec next = i + 1
    (before, after, addresses, depth) = (@history[i], @history[i + 1], @addresses[i], @depths[i])
    spec (was_coarse, was_open) = (coarse_pixels, last_open)
    for k in 0..lanes {
      coarse_pixels[k] +%= if scene.memory.is_coarse(addresses[k]) {
        after[k] -% before[k]
      } else {
        0
      }
    }

    for k in 0..lanes {
      last_open[k] = if before[k] < @height { depth } else { last_open[k] }
    }

    prove every k in 0..lanes {
      is_counted(scene, _left + k, after[k], coarse_pixels[k], last_open[k])
    } by {
      counts_step(scene, _left, k, before, after, addresses, depth, was_coarse[k], was_open[k])
    }

    colors = scene.memory.colors_at(addresses)
    hazy = scene.ladder[depth].haze.over(colors)
    prove every k in 0..lanes {
      before[k] <= after[k] <= @height
        and (before[k] == after[k] or hazy[k] == scene.color(_left + k, depth))
    } by {
      colors_step(scene, _left, k, before, after, addresses, depth, colors[k])
    }

    spec unstarted = strip
    strip.start_spans(before, hazy)
    proof adds_spans(scene, _left, unstarted, strip, before, after, addresses, depth, hazy)
  }

  proof skips_flat(@rises, @steps, @history, next, @steps)
  (@coarse_pixels, @last_open) = (coarse_pixels, last_open)
  @history[0] = @levels
  (@steps, @rises) = (0, 0)
}
