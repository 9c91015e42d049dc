// Samples the ground for a strip's rays, a few steps at a time, or shows that there's no need to.

part proofs/steps

import ./detail { Distance, band_last, band_of, is_in_band, is_sampled, sampled_in_band }
import ./fan { Lanes, lanes }
import ./ground { ground_height, ground_within }
import ./ladder { Projection, looks_no_higher, narrow_scales, scale_shrinks }
import ./memory { Spots, locates_spot, pages_in, reads_own_height, tile_shift, window_side }
import ./patch { height_bias }
import ./peaks { Grid, is_under_peak }
import ./rays { Positions, Rays, advances }
import ./scene { Scene, ray_of_column }
import ./strip { Levels }
import ./view { Scale, View, height_unit, max_depth_steps }

// The most steps that are sampled together.
pub const hop = 8

pub type Band = Int where 0 <= it <= 16

// The sampled depths from `first` up to `last`, which are all in one band.
pub data Steps { first: Size, last: Size, band: Band }

pub inline fn Steps.stride(self) -> Size { 1 << @band }

pub inline fn Steps.count(self) -> Size { min(((@last - @first) >> @band) + 1, hop) }

pub inline fn Steps.first_steps(self, count: Size) -> Steps {
  Steps { ..self, last: min(@first + (count - 1) * @stride(), @last) }
}

pub inline fn Steps.after(self, count: Size) -> Steps {
  Steps { ..self, first: @first + count * @stride() }
}

// Says that these steps are just the sampled depths from the first to the last.
pub spec fn Steps.is_run(self, sharp: Distance) -> Bool {
  opaque

  claim not result or 1 <= @first <= @last <= max_depth_steps

  @first <= @last <= max_depth_steps
    and is_in_band(@first, @band, sharp)
    and @last <= band_last(@band, sharp)
    and @first % (1 << @band) == 0
}

pub spec fn Steps.is_hop(self, sharp: Distance) -> Bool {
  @is_run(sharp) and @last < @first + (hop << @band)
}

pub spec fn Steps.depth(self, i: Int) -> Int {
  opaque
  @first + (i << @band)
}

// Returns false only if no ray's ground is above its skyline at any of the steps.
pub inline fn may_rise(
  scene: Scene,
  rays: Rays,
  projection: Projection,
  steps: Steps,
  skyline: Levels,
) -> Bool {
  proved require scene.has(rays)
    and projection.view == scene.view
    and 1 <= steps.first <= steps.last

  // Ground that's passed over is really hidden.
  claim result or every k in 0..lanes {
    every depth in steps.first..steps.last + 1 { scene.level(rays.left + k, depth) <= skyline[k] }
  }

  (near, far) = (scene.ladder[steps.first].scale, scene.ladder[steps.last].scale)
  if near >= narrow_scales { return true }

  masks = rays.masks(steps.first, steps.last)
  corners = rays.corners(steps.first, steps.last)
  grid = scene.peaks.grid_for((steps.last - steps.first) * rays.pace)
  peaks = scene.peaks.from(grid, corners.xs, corners.ys, masks)

  // Ground above the camera looks highest when it's near, and ground below it when it's far.
  var heights = [i32(0); lanes], scales = [i32(0); lanes]
  for k in 0..lanes { heights[k] = i32.wrap((peaks[k] -% height_bias) <<% 8) }
  for k in 0..lanes {
    scales[k] = if heights[k] > projection.altitude { i32.wrap(near) } else { i32.wrap(far) }
  }

  levels = masked(projection.levels(heights, scales), masks)
  prove every k in 0..lanes { heights[k] == (Int(peaks[k]) - height_bias) * height_unit }
  prove every k in 0..lanes {
    if masks[k] != 0 {
      max(levels[k], 0) == scene.view.level(
        peaks[k] * height_unit,
        if peaks[k] * height_unit > scene.view.altitude { near } else { far },
      )
    }
  } by {
    scale_shrinks(scene.view.width, scene.view.cell_size, steps.first, steps.last)
  }

  prove every k in 0..lanes {
    every depth in steps.first..steps.last + 1 {
      scene.level(rays.left + k, depth) <= max(levels[k], 0)
    }
  } by {
    if masks[k] != 0 {
      sample_under_peak(scene, rays, steps, grid, k, corners.xs[k], corners.ys[k], peaks[k], depth)
    }
  }

  any_above(levels, skyline)
}

pub inline fn any_above(levels: [i32; lanes], skyline: Levels) -> Bool {
  claim result or every k in 0..lanes { levels[k] <= i32.wrap(skyline[k]) }

  var rising = u32(0)
  for k in 0..lanes {
    rising |= if levels[k] > i32.wrap(skyline[k]) { u32(1) << k } else { 0 }
  }

  rising != 0
}

// Finds the addresses of all of a hop's samples first, so that the processor can work on several
// steps while it waits for memory.
pub inline fn locate_hop(scene: Scene, rays: Rays, steps: Steps, edit spots: [Spots; hop]) {
  proved require scene.has(rays) and steps.is_hop(scene.sharp)
  claim every i in 0..steps.count() { are_spots(scene, rays, steps.depth(i), spots[i]) }

  count = steps.count()
  stride = rays.stride(steps.stride())
  bounds = rays.bounds(steps.first, steps.last)
  (column, row) = (bounds.west >> tile_shift, bounds.north >> tile_shift)
  tiles_crossed = max((bounds.east >> tile_shift) -% column, (bounds.south >> tile_shift) -% row)
  if are_over_map(rays, steps) and tiles_crossed < window_side {
    window = scene.memory.window(column, row)
    var here = rays.at(steps.first, column << tile_shift, row << tile_shift)
    for i in 0..count {
      pages = pages_in(window, here.xs, here.ys)
      found = scene.memory.locate(pages, here.xs, here.ys)
      proof step_in_run(steps, scene.sharp, i)
      prove every k in 0..lanes { is_spot(scene, rays, k, steps.depth(i), found) } by {
        spot_in_window(scene, rays, k, steps.depth(i), column, row, window, here, pages[k], found)
      }

      spec before = here
      spots[i] = found
      here.advance(stride)
      proof advances(
        rays,
        before,
        here,
        stride,
        steps.depth(i),
        steps.stride(),
        column << tile_shift,
        row << tile_shift,
      )
    }
  } else {
    var here = rays.at(steps.first)
    for i in 0..count {
      invariant rays.are_at(here, steps.depth(i), 0, 0)

      depth = depth_of(steps, i)
      pages = scene.memory.pages_at(here.xs, here.ys, rays.masks(depth, depth))
      found = scene.memory.locate(pages, here.xs, here.ys)
      prove every k in 0..lanes { is_spot(scene, rays, k, depth, found) } by {
        ray_of_column(scene, rays, k, depth)
        if rays.entries[k] < depth <= rays.exits[k] {
          (x, y) = (rays.x_at(k, depth), rays.y_at(k, depth))
          locates_spot(
            scene.memory,
            pages[k],
            x,
            y,
            here.xs[k],
            here.ys[k],
            found.addresses[k],
            found.offsets[k],
          )
        }
      }

      spec before = here
      spots[i] = found
      here.advance(stride)
      proof advances(rays, before, here, stride, depth, steps.stride(), 0, 0)
    }
  }
}

inline fn are_over_map(rays: Rays, steps: Steps) -> Bool {
  rays.last_entry < steps.first and steps.last <= rays.first_exit
}

inline fn depth_of(steps: Steps, i: Size) -> Int {
  proved require i < hop
  claim result == steps.depth(i)

  steps.first +% i *% steps.stride()
}

// The level that each column's ground reaches at a depth, and where its color is.
pub data Step { depth: u32, levels: [i32; lanes], addresses: Lanes }

// Reads one of a hop's steps.
pub inline fn step_at(
  scene: Scene,
  rays: Rays,
  projection: Projection,
  steps: Steps,
  i: Size,
  spots: Spots,
) -> Step {
  proved require scene.has(rays) and projection.view == scene.view and steps.is_hop(scene.sharp)
  proved require i < steps.count() and are_spots(scene, rays, steps.depth(i), spots)
  claim result.depth == steps.depth(i)
  claim every k in 0..lanes {
    max(result.levels[k], 0) == scene.level(rays.left + k, result.depth)
      and scene.is_address(result.addresses[k], rays.left + k, result.depth)
  }

  proof step_in_run(steps, scene.sharp, i)
  depth = depth_of(steps, i)
  heights = scene.memory.heights_at(spots)
  scale = scene.ladder[depth].scale
  unmasked = levels_of(scene.view, projection, heights, scale)
  levels = if are_over_map(rays, steps) {
    unmasked
  } else {
    masked(unmasked, rays.masks(depth, depth))
  }

  prove every k in 0..lanes {
    max(levels[k], 0) == scene.level(rays.left + k, depth)
      and scene.is_address(spots.addresses[k], rays.left + k, depth)
  } by {
    if scene.has_sample(rays.left + k, depth) {
      level_of_spot(scene, rays, k, depth, spots, heights[k])
    }
  }

  Step { depth: u32.wrap(depth), levels, addresses: spots.addresses }
}

inline fn levels_of(
  view: View,
  projection: Projection,
  heights: [i32; lanes],
  scale: Scale,
) -> [i32; lanes] {
  proved require projection.view == view
  claim every k in 0..lanes {
    height = heights[k] + height_bias * height_unit
    if 0 <= height < 1 << 24 { max(result[k], 0) == view.level(height, scale) }
  }

  if scale < narrow_scales { return projection.levels(heights, [i32.wrap(scale); lanes]) }

  var levels = heights
  for k in 0..lanes {
    levels[k] = i32.wrap(view.level_of(Int(heights[k]) + height_bias * height_unit, scale))
  }

  levels
}

inline fn masked(levels: [i32; lanes], masks: Lanes) -> [i32; lanes] {
  claim every k in 0..lanes {
    (masks[k] != 0 or result[k] == 0) and (masks[k] != u32.max_value() or result[k] == levels[k])
  }

  var kept = levels
  for k in 0..lanes { kept[k] &= i32.wrap(masks[k]) }
  kept
}
