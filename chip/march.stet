// The chip's inner loop, which follows each column's ray outward and tracks its skyline: the
// highest row drawn so far. The host marches a strip of neighboring columns together.

part proofs/march

import cpu/simd
import ./detail {
  Distance, Plan, band_last, band_of, gap_after_band, is_halved_by, is_sampled, next_sampled,
}
import ./fan { lanes }
import ./ladder { Projection }
import ./memory { Spots }
import ./rays { Rays }
import ./scene { Scene, passes_over, reaches_top, skyline_ends }
import ./skyline { Skyline, are_rising, can_cover, has_spans }
import ./steps { Band, Steps, band_start, hop, may_rise, run_in_band, splits_run }
import ./strip { Levels, Strip }
import ./view { Depth, max_depth_steps, steps_per_cell }

// What the chip did in some columns.
pub data Tally { samples: Size = 0, terrain_pixels: Size = 0, coarse_pixels: Size = 0 }

// Says that this is the tally of the columns from `left` up to `end`.
pub spec fn Tally.is_of(self, scene: Scene, left: Int, end: Int) -> Bool {
  @samples == scene.samples_taken(left, end)
    and @terrain_pixels == scene.terrain_pixels(left, end)
    and @coarse_pixels == scene.coarse_pixels(left, end)
}

// The host asks whether a whole leg of samples is hidden, and if it isn't, asks of each hop in it.
const leg = 4 * hop

// Draws the terrain of one strip. For each of `stops`, which are depths in rising order, it adds
// the skyline at that depth to `covers`.
pub simd fn march(
  scene: Scene,
  number: Size,
  stops: [Depth],
  edit covers: List<Levels>,
  edit strip: Strip,
) -> Tally {
  proved require scene.is_consistent() and are_rising(stops) and covers.size == 0
  proved require strip.height() == scene.view.height and strip.has_no_span_starts()
  claim strip.height() == scene.view.height and strip.has_no_span_starts()
  claim every k in 0..lanes { strip.floor[k] == scene.floor(number * lanes + k) }

  // Each column ends up full, and each row has the color of the nearest sample that covers it.
  claim every k in 0..lanes {
    every row in 0..scene.view.height {
      strip.pixel(row, k, scene.backdrop) == scene.pixel(number * lanes + k, row)
    }
  }

  claim result.is_of(scene, number * lanes, (number + 1) * lanes)

  // One sweep writes the pixels.
  claim Strip.sweep.calls.size <= 1
  claim never uses Strip.put_row except [Strip.sweep]

  // Each cover is the ground that's no farther away than its stop.
  claim covers.size == stops.size and scene.are_covers(covers, number * lanes, stops)

  simd.enable_gathers()
  rays = Rays.new(scene.view, scene.fan, number)
  projection = Projection.new(scene.view)
  var skyline = Skyline.new(scene, rays, floor_of(scene, rays))
  var spots = [Spots {}; hop]
  start = next_sampled(rays.first_entry, scene.sharp)
  (first_band, last_band) = (band_of(start, scene.sharp), band_of(rays.last_exit, scene.sharp))
  proof starts_at_floor(scene, rays, skyline.levels, start)
  for band in first_band..last_band + 1 {
    invariant is_under_way(scene, rays, skyline, stops, covers, strip) and skyline.has_room_for(leg)
    invariant scene.is_skyline(skyline.levels, rays.left, band_start(band, scene.sharp, start) - 1)

    all = steps_in_band(band, scene.sharp, start, rays.last_exit)
    if not take_band(
      scene,
      rays,
      projection,
      all,
      stops,
      edit spots,
      edit skyline,
      edit covers,
      edit strip,
    ) {
      break
    }

    proof ends_band(scene, rays, skyline.levels, all, start)
  }

  prove scene.is_top(skyline.levels, rays.left) by {
    spec next = band_start(max(first_band, last_band + 1), scene.sharp, start)
    past_last_band(scene.sharp, start, rays.last_exit)
    if scene.is_skyline(skyline.levels, rays.left, next - 1) {
      ends_at_gap(scene, rays, skyline.levels, next)
    }
  }

  prove every k in 0..lanes {
    skyline.levels[k] == scene.skyline(rays.left + k, max_depth_steps)
  } by {
    skyline_ends(scene, rays.left + k, max_depth_steps)
  }

  skyline.cover(scene, rays.left, stops, max_depth_steps, edit covers)
  skyline.draw(scene, rays.left, edit strip)
  strip.sweep(skyline.floor, skyline.levels, scene.backdrop)
  tally_of(scene, rays, skyline)
}

// Returns a band's steps from a sampled depth up to another depth. There may be none.
inline fn steps_in_band(band: Band, sharp: Distance, start: Size, end: Size) -> Steps {
  proved require start <= 1 << 17
    and end <= max_depth_steps
    and is_sampled(start, sharp)
    and 1 <= start
    and band_of(start, sharp) <= band
  claim result.first == band_start(band, sharp, start)
    and result.last == min(band_last(band, sharp), end)
  claim result.first > result.last or result.is_run(sharp) by { run_in_band(result, sharp, start) }

  stride = 1 << band
  band_end = stride * sharp * steps_per_cell
  first = if band == 0 { start } else { max(start, band_end / 2 + stride) }
  prove first == band_start(band, sharp, start) and band_end == band_last(band, sharp) by {
    cases band
  }

  Steps { first, last: min(band_end, end), band }
}

// Returns false if no column needs any more steps.
inline fn take_band(
  scene: Scene,
  rays: Rays,
  projection: Projection,
  all: Steps,
  stops: [Depth],
  edit spots: [Spots; hop],
  edit skyline: Skyline,
  edit covers: List<Levels>,
  edit strip: Strip,
) -> Bool {
  proved require scene.has(rays)
    and projection.view == scene.view
    and (all.first > all.last or all.is_run(scene.sharp))
  proved require is_under_way(scene, rays, skyline, stops, covers, strip)
    and skyline.has_room_for(leg)
    and are_rising(stops)
  proved require scene.is_skyline(skyline.levels, rays.left, all.first - 1)
  claim is_under_way(scene, rays, skyline, stops, covers, strip) and skyline.has_room_for(leg)
  claim if result {
    scene.is_skyline(skyline.levels, rays.left, max(all.first - 1, all.last))
  } else {
    scene.is_top(skyline.levels, rays.left)
  }

  var rest = all
  while rest.first <= rest.last {
    invariant rest.last == all.last
      and (rest.first > rest.last or rest.is_run(scene.sharp))
      and all.first <= rest.first
    invariant is_under_way(scene, rays, skyline, stops, covers, strip) and skyline.has_room_for(leg)
    invariant scene.is_skyline(
      skyline.levels,
      rays.left,
      max(all.first - 1, min(rest.first - 1, all.last)),
    )

    proof splits_run(rest, scene.sharp, leg)
    steps = rest.first_steps(leg)
    rest = rest.after(leg)
    if may_rise(scene, rays, projection, steps, skyline.levels) {
      take_leg(scene, rays, projection, steps, edit spots, edit skyline)
      if not skyline.has_room_for(leg) {
        skyline.cover(scene, rays.left, stops, steps.last, edit covers)
        skyline.draw(scene, rays.left, edit strip)
      }

      if not rays.any_open(steps.last + 1, skyline.levels, scene.view.height) {
        proof reaches_top(scene, skyline.levels, rays.left, steps.last)
        return false
      }
    } else {
      // The whole leg is hidden, so the skyline is the same at its end.
      proof passes_over(scene, skyline.levels, rays.left, steps.first - 1, steps.last)
    }

    proof passes_over(scene, skyline.levels, rays.left, steps.last, min(rest.first - 1, all.last))
  }

  true
}

inline fn take_leg(
  scene: Scene,
  rays: Rays,
  projection: Projection,
  all: Steps,
  edit spots: [Spots; hop],
  edit skyline: Skyline,
) {
  proved require scene.has(rays)
    and projection.view == scene.view
    and all.is_run(scene.sharp)
    and all.last < all.first + (leg << all.band)
  proved require skyline.follows(scene, rays.left)
    and skyline.has_room_for(leg)
    and scene.is_skyline(skyline.levels, rays.left, all.first - 1)
  claim skyline.follows(scene, rays.left) and scene.is_skyline(skyline.levels, rays.left, all.last)
  claim skyline.drawn() == (old skyline).drawn()

  spec (drawn, noted) = (skyline.drawn(), skyline.steps)
  spec var hops = 0
  var rest = all
  while rest.first <= rest.last {
    invariant rest.band == all.band
      and 0 <= hops
      and rest.first == all.first + ((hops * hop) << all.band)
      and skyline.steps <= noted + hops * hop
    invariant scene.is_skyline(skyline.levels, rays.left, min(rest.first - 1, all.last))

    proof splits_run(rest, scene.sharp, hop)
    prove hops < leg / hop
    spec hops += 1
    steps = rest.first_steps(hop)
    rest = rest.after(hop)
    if may_rise(scene, rays, projection, steps, skyline.levels) {
      skyline.take_hop(scene, rays, projection, steps, edit spots)
    }

    proof passes_over(scene, skyline.levels, rays.left, steps.last, min(rest.first - 1, all.last))
  }
}

// The chip takes every sample up to the one that fills a column, whichever of them the host read.
inline fn tally_of(scene: Scene, rays: Rays, skyline: Skyline) -> Tally {
  proved require scene.has(rays) and skyline.follows(scene, rays.left)
  proved require scene.is_top(skyline.levels, rays.left) and skyline.drawn() == skyline.levels
  claim result.is_of(scene, rays.left, rays.left + lanes)

  var starts = [u16(0); lanes], ends = [u16(0); lanes], terrain = u32(0), coarse = u32(0)
  height = u32(scene.view.height)
  for k in 0..lanes {
    invariant every j in 0..k {
      starts[j] == scene.entry(rays.left + j) and ends[j] == scene.last_taken(rays.left + j)
    }

    starts[k] = u16.wrap(rays.entries[k])
    ends[k] =
      u16.wrap(if skyline.levels[k] == height { skyline.last_open[k] } else { rays.exits[k] })
  }

  for k in 0..lanes {
    invariant terrain == scene.terrain_pixels(rays.left, rays.left + k) and terrain <= k * 4096

    terrain +%= skyline.levels[k] -% skyline.floor[k]
  }

  for k in 0..lanes {
    invariant coarse == scene.coarse_pixels(rays.left, rays.left + k) and coarse <= k * 4096

    coarse +%= skyline.coarse_pixels[k]
  }

  Tally {
    samples: Plan.new(starts, ends, scene.sharp).samples,
    terrain_pixels: terrain,
    coarse_pixels: coarse,
  }
}

inline fn floor_of(scene: Scene, rays: Rays) -> Levels {
  proved require scene.has(rays)
  claim every k in 0..lanes { result[k] == scene.floor(rays.left + k) } by {
    unfold scene.floor(rays.left + k)
  }

  var floor = [u32(0); lanes]
  if rays.last_entry == 0 { return floor }

  for k in 0..lanes {
    first = next_sampled(rays.entries[k], scene.sharp)
    if 1 < first <= rays.exits[k] {
      floor[k] = scene.view.level_of(scene.view.foot(), scene.ladder[first].scale)
    }
  }

  floor
}
