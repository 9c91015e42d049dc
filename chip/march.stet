// The chip's inner loop, which follows each column's ray outward and tracks its skyline: the
// highest row drawn so far. The host marches a strip of neighboring columns together.

import cpu/simd
import ./detail { Distance, Plan, band_last, band_of, is_sampled, next_sampled }
import ./fan { lanes }
import ./ladder { Projection }
import ./memory { Spots }
import ./rays { Rays }
import ./scene { Scene }
import ./skyline { Skyline }
import ./steps { Band, Steps, band_start, hop, may_rise, run_in_band, splits_run }
import ./strip { Levels, Strip }
import ./view { Depth, max_depth_steps, steps_per_cell }

// What the chip did in some columns.
pub data Tally { samples: Size = 0, terrain_pixels: Size = 0, coarse_pixels: Size = 0 }

// The host asks whether a whole leg of samples is hidden, and if it isn't, asks of each hop in it.
const leg = 4 * hop

// Draws the terrain of one strip. For each of `stops`, which are depths in rising order, it adds
// the skyline at that depth to `covers`.
pub simd fn march(
  scene: Scene,
  number: Size,
  stops: [Depth],
  edit covers: List<Levels>,
  edit strip: Strip,
) -> Tally {
  proved require scene.is_consistent()

  simd.enable_gathers()
  rays = Rays.new(scene.view, scene.fan, number)
  projection = Projection.new(scene.view)
  var skyline = Skyline.new(floor_of(scene, rays), rays.entries, scene.view.height)
  var spots = [Spots {}; hop]
  start = next_sampled(rays.first_entry, scene.sharp)
  for band in band_of(start, scene.sharp)..band_of(rays.last_exit, scene.sharp) + 1 {
    all = steps_in_band(band, scene.sharp, start, rays.last_exit)
    if not take_band(
      scene,
      rays,
      projection,
      all,
      stops,
      edit spots,
      edit skyline,
      edit covers,
      edit strip,
    ) {
      break
    }
  }

  skyline.cover(stops, Int.max_value(), edit covers)
  skyline.draw(scene.memory, scene.ladder, edit strip)
  strip.sweep(skyline.floor, skyline.levels, scene.backdrop)
  tally_of(scene, rays, skyline)
}

// Returns a band's steps from a sampled depth up to another depth. There may be none.
inline fn steps_in_band(band: Band, sharp: Distance, start: Size, end: Size) -> Steps {
  proved require start <= 1 << 17
    and end <= max_depth_steps
    and is_sampled(start, sharp)
    and 1 <= start
    and band_of(start, sharp) <= band
  claim result.first == band_start(band, sharp, start)
    and result.last == min(band_last(band, sharp), end)
  claim result.first > result.last or result.is_run(sharp) by { run_in_band(result, sharp, start) }

  stride = 1 << band
  band_end = stride * sharp * steps_per_cell
  first = if band == 0 { start } else { max(start, band_end / 2 + stride) }
  prove first == band_start(band, sharp, start) and band_end == band_last(band, sharp) by {
    cases band
  }

  Steps { first, last: min(band_end, end), band }
}

// Returns false if no column needs any more steps.
inline fn take_band(
  scene: Scene,
  rays: Rays,
  projection: Projection,
  all: Steps,
  stops: [Depth],
  edit spots: [Spots; hop],
  edit skyline: Skyline,
  edit covers: List<Levels>,
  edit strip: Strip,
) -> Bool {
  proved require scene.has(rays)
    and projection.view == scene.view
    and (all.first > all.last or all.is_run(scene.sharp))

  var rest = all
  while rest.first <= rest.last {
    invariant rest.last == all.last and (rest.first > rest.last or rest.is_run(scene.sharp))

    proof splits_run(rest, scene.sharp, leg)
    steps = rest.first_steps(leg)
    rest = rest.after(leg)
    if not may_rise(scene, rays, projection, steps, skyline.levels) { continue }
    take_leg(scene, rays, projection, steps, edit spots, edit skyline)
    if not skyline.has_room_for(leg) {
      skyline.cover(stops, steps.last + 1, edit covers)
      skyline.draw(scene.memory, scene.ladder, edit strip)
    }

    if not rays.any_open(steps.last + 1, skyline.levels, scene.view.height) { return false }
  }

  true
}

inline fn take_leg(
  scene: Scene,
  rays: Rays,
  projection: Projection,
  all: Steps,
  edit spots: [Spots; hop],
  edit skyline: Skyline,
) {
  proved require scene.has(rays) and projection.view == scene.view and all.is_run(scene.sharp)

  var rest = all
  while rest.first <= rest.last {
    invariant rest.last == all.last and (rest.first > rest.last or rest.is_run(scene.sharp))

    proof splits_run(rest, scene.sharp, hop)
    steps = rest.first_steps(hop)
    rest = rest.after(hop)
    if may_rise(scene, rays, projection, steps, skyline.levels) {
      skyline.take_hop(scene, rays, projection, steps, edit spots)
    }
  }
}

// The chip takes every sample up to the one that fills a column, whichever of them the host read.
inline fn tally_of(scene: Scene, rays: Rays, skyline: Skyline) -> Tally {
  var starts = [u16(0); lanes], ends = [u16(0); lanes], terrain = u32(0), coarse = u32(0)
  height = u32(scene.view.height)
  for k in 0..lanes {
    starts[k] = u16.wrap(rays.entries[k])
    ends[k] =
      u16.wrap(if skyline.levels[k] == height { skyline.last_open[k] } else { rays.exits[k] })
  }

  for k in 0..lanes { terrain +%= skyline.levels[k] -% skyline.floor[k] }
  for k in 0..lanes { coarse +%= skyline.coarse_pixels[k] }
  Tally {
    samples: Plan.new(starts, ends, scene.sharp).samples,
    terrain_pixels: terrain,
    coarse_pixels: coarse,
  }
}

// Seen from outside, the map is a block that stands on height 0. Returns the level of its foot.
inline fn floor_of(scene: Scene, rays: Rays) -> Levels {
  var floor = [u32(0); lanes]
  if rays.last_entry == 0 { return floor }

  for k in 0..lanes {
    first = next_sampled(rays.entries[k], scene.sharp)
    if 1 < first <= rays.exits[k] { floor[k] = scene.view.level_of(0, scene.ladder[first].scale) }
  }

  floor
}
