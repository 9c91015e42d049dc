// The chip's inner loop, which follows each column's ray outward and tracks its skyline: the
// highest row drawn so far. The host marches a strip of neighboring columns together.

part proofs/march

import cpu/simd
import ./detail { Plan, band_of, next_sampled }
import ./fan { Lanes, lanes }
import ./ground { ground_height }
import ./ladder { Projection, looks_no_higher, narrow_scales, scale_shrinks }
import ./memory { Spots, pages_in, tile_shift, window_side }
import ./patch { height_bias }
import ./peaks { Grid, is_under_peak }
import ./rays { Rays }
import ./scene { Scene, ray_of_column }
import ./skyline { Skyline, Step }
import ./strip { Levels, Strip }
import ./view { Depth, Scale, View, height_unit, steps_per_cell }

// What the chip did in some columns.
pub data Tally { samples: Size = 0, terrain_pixels: Size = 0, coarse_pixels: Size = 0 }

// The host asks whether a whole leg of samples is hidden, and if it isn't, asks of each hop in it.
const hop = 8
const leg = 4 * hop

// The sampled depths from `first` up to `last`, which are `stride` apart.
data Steps { first: Size, last: Size, stride: Size }

inline fn Steps.part(self, first: Size, count: Size) -> Steps {
  Steps { first, last: min(first + (count - 1) * @stride, @last), stride: @stride }
}

// Draws the terrain of one strip. For each of `stops`, which are depths in rising order, it adds
// the skyline at that depth to `covers`.
pub simd fn march(
  scene: Scene,
  number: Size,
  stops: [Depth],
  edit covers: List<Levels>,
  edit strip: Strip,
) -> Tally {
  proved require scene.is_consistent()

  simd.enable_gathers()
  rays = Rays.new(scene.view, scene.fan, number)
  projection = Projection.new(scene.view)
  var skyline = Skyline.new(floor_of(scene, rays), rays.entries, scene.view.height)
  var spots = [Spots {}; hop]
  start = next_sampled(rays.first_entry, scene.sharp)
  var is_open = true
  for band in band_of(start, scene.sharp)..=band_of(rays.last_exit, scene.sharp) {
    stride = 1 << band
    band_end = stride * scene.sharp * steps_per_cell
    first = if band == 0 { start } else { max(start, band_end / 2 + stride) }
    all = Steps { first, last: min(band_end, Int(rays.last_exit)), stride }
    for leg_start in all.first..=all.last by leg * stride {
      if not is_open { break }
      whole = all.part(leg_start, leg)
      if not may_rise(scene, rays, projection, whole, skyline) { continue }
      for hop_start in whole.first..=whole.last by hop * stride {
        steps = whole.part(hop_start, hop)
        if may_rise(scene, rays, projection, steps, skyline) {
          take_hop(scene, rays, projection, steps, edit spots, edit skyline)
        }
      }

      is_open = rays.any_open(whole.last + 1, skyline.levels, scene.view.height)
      if not skyline.has_room_for(leg) {
        skyline.cover(stops, whole.last + 1, edit covers)
        skyline.draw(scene.memory, scene.ladder, edit strip)
      }
    }
  }

  skyline.cover(stops, Int.max_value(), edit covers)
  skyline.draw(scene.memory, scene.ladder, edit strip)
  strip.sweep(skyline.floor, skyline.levels, scene.backdrop)
  tally_of(scene, rays, skyline)
}

// Returns false only if no ray's ground is above its skyline at any of the steps.
inline fn may_rise(
  scene: Scene,
  rays: Rays,
  projection: Projection,
  steps: Steps,
  skyline: Skyline,
) -> Bool {
  proved require scene.has(rays)
    and projection.view == scene.view
    and 1 <= steps.first <= steps.last

  // Ground that's passed over is really hidden.
  claim result or every k in 0..lanes {
    every depth in steps.first..steps.last + 1 {
      scene.level(rays.left + k, depth) <= skyline.levels[k]
    }
  }

  (near, far) = (scene.ladder[steps.first].scale, scene.ladder[steps.last].scale)
  if near >= narrow_scales { return true }

  masks = rays.masks(steps.first, steps.last)
  corners = rays.corners(steps.first, steps.last)
  grid = scene.peaks.grid_for((steps.last - steps.first) * rays.pace)
  peaks = scene.peaks.from(grid, corners.xs, corners.ys, masks)

  // Ground above the camera looks highest when it's near, and ground below it when it's far.
  var heights = [i32(0); lanes], scales = [i32(0); lanes]
  for k in 0..lanes { heights[k] = i32.wrap((peaks[k] -% height_bias) <<% 8) }
  for k in 0..lanes {
    scales[k] = if heights[k] > projection.altitude { i32.wrap(near) } else { i32.wrap(far) }
  }

  levels = masked(projection.levels(heights, scales), masks)
  prove every k in 0..lanes { heights[k] == (Int(peaks[k]) - height_bias) * height_unit }
  prove every k in 0..lanes {
    if masks[k] != 0 {
      max(levels[k], 0) == scene.view.level(
        peaks[k] * height_unit,
        if peaks[k] * height_unit > scene.view.altitude { near } else { far },
      )
    }
  } by {
    scale_shrinks(scene.view.width, scene.view.cell_size, steps.first, steps.last)
  }

  prove every k in 0..lanes {
    every depth in steps.first..steps.last + 1 {
      scene.level(rays.left + k, depth) <= max(levels[k], 0)
    }
  } by {
    ray_of_column(scene, rays, k, depth)
    if masks[k] != 0 {
      sample_under_peak(scene, rays, steps, grid, k, corners.xs[k], corners.ys[k], peaks[k], depth)
    }
  }

  skyline.is_under(levels)
}

// Samples the ground at each step. It finds all of their addresses first, so that the processor can
// work on several steps while it waits for memory.
inline fn take_hop(
  scene: Scene,
  rays: Rays,
  projection: Projection,
  steps: Steps,
  edit spots: [Spots; hop],
  edit skyline: Skyline,
) {
  count = min(((steps.last - steps.first) >> steps.stride.trailing_zeros()) + 1, hop)
  stride = rays.stride(steps.stride)
  all_over_map = rays.last_entry < steps.first and steps.last <= rays.first_exit
  bounds = rays.bounds(steps.first, steps.last)
  (column, row) = (bounds.west >> tile_shift, bounds.north >> tile_shift)
  tiles_crossed = max((bounds.east >> tile_shift) -% column, (bounds.south >> tile_shift) -% row)
  if all_over_map and tiles_crossed < window_side {
    window = scene.memory.window(column, row)
    var here = rays.at(steps.first, column << tile_shift, row << tile_shift)
    for i in 0..count {
      spots[i] = scene.memory.locate(pages_in(window, here.xs, here.ys), here.xs, here.ys)
      here.advance(stride)
    }
  } else {
    var here = rays.at(steps.first)
    for i in 0..count {
      depth = steps.first +% i *% steps.stride
      pages = scene.memory.pages_at(here.xs, here.ys, rays.masks(depth, depth))
      spots[i] = scene.memory.locate(pages, here.xs, here.ys)
      here.advance(stride)
    }
  }

  skyline.take_steps(count, i => {
    depth = steps.first +% i *% steps.stride
    heights = scene.memory.heights_at(spots[i])
    var levels = levels_of(scene.view, projection, heights, scene.ladder[depth].scale)
    if not all_over_map { levels = masked(levels, rays.masks(depth, depth)) }
    Step { depth: u32.wrap(depth), levels, addresses: spots[i].addresses }
  })
}

inline fn levels_of(
  view: View,
  projection: Projection,
  heights: [i32; lanes],
  scale: Scale,
) -> [i32; lanes] {
  if scale < narrow_scales { return projection.levels(heights, [i32.wrap(scale); lanes]) }

  var levels = heights
  for k in 0..lanes {
    levels[k] = i32.wrap(view.level_of(Int(heights[k]) + height_bias * height_unit, scale))
  }

  levels
}

inline fn masked(levels: [i32; lanes], masks: Lanes) -> [i32; lanes] {
  claim every k in 0..lanes {
    (masks[k] != 0 or result[k] == 0) and (masks[k] != u32.max_value() or result[k] == levels[k])
  }

  var kept = levels
  for k in 0..lanes { kept[k] &= i32.wrap(masks[k]) }
  kept
}

// The chip takes every sample up to the one that fills a column, whichever of them the host read.
inline fn tally_of(scene: Scene, rays: Rays, skyline: Skyline) -> Tally {
  var starts = [u16(0); lanes], ends = [u16(0); lanes], terrain = u32(0), coarse = u32(0)
  height = u32(scene.view.height)
  for k in 0..lanes {
    starts[k] = u16.wrap(rays.entries[k])
    ends[k] =
      u16.wrap(if skyline.levels[k] == height { skyline.last_open[k] } else { rays.exits[k] })
  }

  for k in 0..lanes { terrain +%= skyline.levels[k] -% skyline.floor[k] }
  for k in 0..lanes { coarse +%= skyline.coarse_pixels[k] }
  Tally {
    samples: Plan.new(starts, ends, scene.sharp).samples,
    terrain_pixels: terrain,
    coarse_pixels: coarse,
  }
}

// Seen from outside, the map is a block that stands on height 0. Returns the level of its foot.
inline fn floor_of(scene: Scene, rays: Rays) -> Levels {
  var floor = [u32(0); lanes]
  if rays.last_entry == 0 { return floor }

  for k in 0..lanes {
    first = next_sampled(rays.entries[k], scene.sharp)
    if 1 < first <= rays.exits[k] { floor[k] = scene.view.level_of(0, scene.ladder[first].scale) }
  }

  floor
}
