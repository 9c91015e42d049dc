// The chip's inner loop, which follows each column's ray outward and tracks its skyline: the
// highest row drawn so far. The host marches a strip of neighboring columns together.

import hint
import cpu/simd
import ./air { Air }
import ./color { Share, blend_lanes }
import ./detail { Distance, next_sampled, samples_up_to, stride_at }
import ./fan { Fan, lanes }
import ./landscape { CellSize }
import ./memory { TileMemory }
import ./peaks { Peaks }
import ./strip { Cover, Lanes, Levels, Strip }
import ./view { Depth, Scale, ScreenSide, View, depth_step, scale_of, steps_per_cell }

// What's the same for every sample at some depth, in every frame.
pub data Rung { scale: Scale, haze: Share }

// Returns a rung for each depth. The first is only padding.
pub fn ladder(width: ScreenSide, cell_size: CellSize, air: Air) -> List<Rung> {
  List.filled_by(air.reach + 1, i => {
    depth = max(i, 1)
    Rung { scale: scale_of(width, cell_size, depth * depth_step), haze: air.haze_at(depth) }
  })
}

// All that a frame's terrain is drawn from.
pub data Scene {
  view: View,
  fan: read Fan,
  sharp: Distance,
  memory: read TileMemory,
  peaks: read Peaks,
  ladder: [Rung],
  air: read Air,
  backdrop: [u32],
}

// What the chip did in some columns.
pub data Tally { samples: Size = 0, terrain_pixels: Size = 0, coarse_pixels: Size = 0 }

// A strip's rays. A position on the map fits in 32 bits, so arithmetic that wraps finds it exactly.
// `pace` is the most that any of them moves along either axis in a step.
data Rays { dxs: Lanes, dys: Lanes, entries: Lanes, exits: Lanes, pace: u32 }

// The host asks whether a whole leg of samples is hidden, and if it isn't, asks of each hop in it.
const hop = 8
const hops_per_leg = 4
const leg = hop * hops_per_leg

// The steps at which some column rose, and which have yet to be colored. The first of `skylines` is
// the one before them, and each of the others is the one after a step.
const max_rises = 2 * leg

data Rises {
  skylines: [Levels; max_rises + 1] = [[0; lanes]; max_rises + 1],
  addresses: [Lanes; max_rises] = [[0; lanes]; max_rises],
  depths: [u32; max_rises] = [0; max_rises],
}

// Draws the terrain of one strip. For each of `stops`, which are depths in rising order, it adds
// the ground that's no farther than that to `covers`.
pub simd fn march(
  scene: Scene,
  number: Size,
  stops: [Depth],
  edit covers: List<Cover>,
  edit strip: Strip,
) -> Tally {
  simd.enable_gathers()
  rays = Rays.of(scene.fan, number)
  floor = floor_of(scene, rays)
  height = u32(scene.view.height)

  // The chip stops at the sample that fills a column, though the host reads past it.
  var ends = copy rays.exits, near = u32.max_value(), far = u32(0)
  for k in 0..lanes {
    ends[k] = if floor[k] == height { rays.entries[k] } else { ends[k] }
  }

  for k in 0..lanes {
    near = min(near, if ends[k] > rays.entries[k] { rays.entries[k] } else { 65_535 })
  }

  for k in 0..lanes { far = max(far, ends[k]) }

  var skyline = floor, coarse = [u32(0); lanes], rises = Rises {}, count = 0
  rises.skylines[0] = floor
  var depth = next_sampled(near, scene.sharp), stride = stride_at(depth, scene.sharp)
  loop {
    band_end = stride * scene.sharp * steps_per_cell
    last = min(min(depth + (leg - 1) * stride, band_end), Int(far))
    if depth <= last and rises_above(ceiling(scene, rays, depth, last), skyline) {
      for first in depth..=last by hop * stride {
        hop_last = min(first + (hop - 1) * stride, last)
        if not rises_above(ceiling(scene, rays, first, hop_last), skyline) { continue }
        for at in first..=hop_last by stride {
          over = rays.are_over_map(at)
          survey = scene.memory.survey(rays.xs(scene.view, at), rays.ys(scene.view, at), over)
          levels = levels_of(scene.view, survey.heights, scene.ladder[at].scale)
          var risen = u32(0), next = skyline
          for k in 0..lanes { next[k] = max(skyline[k], levels[k] & over[k]) }
          for k in 0..lanes {
            risen |= if next[k] != skyline[k] { u32(1) << k } else { 0 }
          }

          skyline = next
          rises.skylines[count + 1] = skyline
          rises.addresses[count] = survey.addresses
          rises.depths[count] = u32.wrap(at)
          count += Int(risen != 0)
        }
      }
    }

    depth += leg * stride
    if depth > band_end {
      stride *= 2
      depth = band_end + stride
    }

    var open = u32(0)
    for k in 0..lanes {
      open |= if (skyline[k] < height) & (rays.exits[k] >= u32.wrap(depth)) {
        u32(1) << k
      } else {
        0
      }
    }

    is_done = open == 0
    if count > max_rises - leg or is_done {
      for i in 0..count {
        (before, after, addresses) = (rises.skylines[i], rises.skylines[i + 1], rises.addresses[i])
        at = rises.depths[i]
        strip.start_spans(
          before,
          blend_lanes(scene.memory.colors_at(addresses), scene.air.haze, scene.ladder[at].haze),
        )
        for k in 0..lanes {
          coarse[k] +%= if scene.memory.is_coarse(addresses[k]) { after[k] -% before[k] } else { 0 }
        }

        for k in 0..lanes {
          ends[k] = if before[k] < height { at } else { ends[k] }
        }
      }

      var passed = 0
      while covers.size < stops.size and (is_done or stops[covers.size] < depth) {
        while passed < count and rises.depths[passed] <= stops[covers.size] { passed += 1 }
        covers.push(Cover { floor, skyline: rises.skylines[passed] })
      }

      rises.skylines[0] = skyline
      count = 0
    }

    if is_done { break }
  }

  strip.sweep(floor, skyline, scene.backdrop)
  var tally = Tally {}
  for k in 0..lanes {
    end = if skyline[k] == height { ends[k] } else { rays.exits[k] }
    tally.samples += samples_up_to(end, scene.sharp) - samples_up_to(rays.entries[k], scene.sharp)
    tally.terrain_pixels += skyline[k] - floor[k]
    tally.coarse_pixels += coarse[k]
  }

  tally
}

// Returns a level that each ray's ground doesn't pass at any depth from first to last.
inline fn ceiling(scene: Scene, rays: Rays, first: Int, last: Int) -> Levels {
  (near_scale, far_scale) = (scene.ladder[first].scale, scene.ladder[last].scale)
  if near_scale >= 1 << 30 { return [u32.max_value(); lanes] }

  var wests = copy rays.dxs, norths = copy rays.dys, masks = copy rays.exits
  for k in 0..lanes {
    (from, to) = (max(u32.wrap(first), rays.entries[k] +% 1), min(u32.wrap(last), rays.exits[k]))
    masks[k] = if from <= to { u32.max_value() } else { 0 }
    wests[k] = u32.wrap(scene.view.x)
      +% rays.dxs[k] *% if i32.wrap(rays.dxs[k]) < 0 { to } else { from }
    norths[k] = u32.wrap(scene.view.y)
      +% rays.dys[k] *% if i32.wrap(rays.dys[k]) < 0 { to } else { from }
  }

  peaks = scene.peaks.from(scene.peaks.grid_for((last - first) * rays.pace), wests, norths, masks)
  altitude = i32(scene.view.altitude)
  offset = (1 << 27) + ((scene.view.height - Int(scene.view.horizon)) << 28)
  var levels = peaks
  for k in 0..lanes {
    rise = i32.wrap(peaks[k] <<% 8) -% altitude
    factor = if rise > 0 { i32.wrap(near_scale) } else { i32.wrap(far_scale) }
    level = i32.wrap((Int(rise) * Int(factor) +% offset) >> 28)
    levels[k] = u32.wrap(min(max(level, 0), i32(scene.view.height))) & masks[k]
  }

  levels
}

inline fn rises_above(levels: Levels, skyline: Levels) -> Bool {
  var rising = u32(0)
  for k in 0..lanes {
    rising |= if levels[k] > skyline[k] { u32(1) << k } else { 0 }
  }

  rising != 0
}

inline fn Rays.of(fan: Fan, number: Size) -> Rays {
  var rays = Rays {
    dxs: [0; lanes],
    dys: [0; lanes],
    entries: [0; lanes],
    exits: [0; lanes],
    pace: 0,
  }

  (dxs, dys) = (fan.dxs.chunk(number, lanes), fan.dys.chunk(number, lanes))
  (entries, exits) = (fan.entries.chunk(number, lanes), fan.exits.chunk(number, lanes))
  for k in 0..lanes {
    (rays.dxs[k], rays.dys[k]) = (u32.wrap(dxs[k]), u32.wrap(dys[k]))
    (rays.entries[k], rays.exits[k]) = (entries[k], exits[k])
  }

  for k in 0..lanes {
    rays.pace = max(rays.pace, u32(max(dxs[k].abs(), dys[k].abs())))
  }

  rays
}

inline fn Rays.xs(self, view: View, depth: Int) -> Lanes {
  var xs = @dxs
  for k in 0..lanes { xs[k] = u32.wrap(view.x) +% xs[k] *% u32.wrap(depth) }
  xs
}

inline fn Rays.ys(self, view: View, depth: Int) -> Lanes {
  var ys = @dys
  for k in 0..lanes { ys[k] = u32.wrap(view.y) +% ys[k] *% u32.wrap(depth) }
  ys
}

// Returns all ones for each ray that's over the map, and 0 for the others.
inline fn Rays.are_over_map(self, depth: Int) -> Lanes {
  var over = [u32(0); lanes]
  at = u32.wrap(depth)
  for k in 0..lanes {
    over[k] = if (@entries[k] < at) & (at <= @exits[k]) { u32.max_value() } else { 0 }
  }

  over
}

// Seen from outside, the map is a block that stands on height 0. Returns the level of its foot.
inline fn floor_of(scene: Scene, rays: Rays) -> Levels {
  var floor = [u32(0); lanes], outside = u32(0)
  for k in 0..lanes { outside |= rays.entries[k] }
  if outside == 0 { return floor }

  for k in 0..lanes {
    first = next_sampled(rays.entries[k], scene.sharp)
    if 1 < first <= rays.exits[k] { floor[k] = scene.view.level_of(0, scene.ladder[first].scale) }
  }

  floor
}

// Returns `view.level_of` for each height.
inline fn levels_of(view: View, heights: Lanes, scale: Scale) -> Levels {
  var levels = heights
  if scale >= 1 << 30 {
    hint.cold_path()
    for k in 0..lanes { levels[k] = view.level_of(heights[k], scale) }
    return levels
  }

  // Under that scale, a row's number fits in 32 bits.
  (altitude, factor) = (i32(view.altitude), i32(scale))
  offset = (1 << 27) + ((view.height - Int(view.horizon)) << 28)
  for k in 0..lanes {
    level = i32.wrap((Int(i32.wrap(heights[k]) -% altitude) * Int(factor) +% offset) >> 28)
    levels[k] = u32.wrap(min(max(level, 0), i32(view.height)))
  }

  levels
}
