part of steps

proof fn sample_under_peak(
  scene: Scene,
  rays: Rays,
  steps: Steps,
  grid: Grid,
  k: Int,
  west: Int,
  north: Int,
  peak: Int,
  depth: Int,
) {
  require scene.has(rays),
    0 <= k < lanes,
    1 <= steps.first <= depth <= steps.last < scene.ladder.size
  require rays.is_corner(k, steps.first, steps.last, west, north), 0 <= west, 0 <= north
  require scene.peaks.suits(grid, (steps.last - steps.first) * rays.pace),
    scene.peaks.is_peak(grid, west, north, peak),
    0 <= peak <= 65_535

  spec near = scene.ladder[steps.first].scale
  spec far = scene.ladder[steps.last].scale
  claim scene.level(rays.left + k, depth) <= scene.view.level(
    peak * height_unit,
    if peak * height_unit > scene.view.altitude { near } else { far },
  )

  ray_of_column(scene, rays, k, depth)
  if scene.has_sample(rays.left + k, depth) {
    (x, y, is_coarse) =
      (rays.x_at(k, depth), rays.y_at(k, depth), scene.is_coarse(rays.left + k, depth))
    is_under_peak(
      scene.peaks,
      grid,
      (steps.last - steps.first) * rays.pace,
      west,
      north,
      peak,
      x,
      y,
      is_coarse,
    )
    scale_shrinks(scene.view.width, scene.view.cell_size, steps.first, depth)
    scale_shrinks(scene.view.width, scene.view.cell_size, depth, steps.last)
    looks_no_higher(
      scene.view,
      ground_height(scene.memory.land, x, y, is_coarse),
      peak * height_unit,
      scene.ladder[depth].scale,
      near,
      far,
    )
  }
}

// Each of a hop's steps is sampled, and nothing is between it and the next.
pub proof fn step_in_run(steps: Steps, sharp: Distance, i: Int) {
  require steps.is_hop(sharp), 0 <= i < steps.count()

  spec depth = steps.depth(i)
  claim steps.depth(0) == steps.first and steps.depth(i + 1) == depth + steps.stride()
  claim steps.first <= depth <= steps.last
    and (i + 1 == steps.count()) == (steps.depth(i + 1) > steps.last)
  claim is_sampled(depth, sharp)
  claim every between in depth + 1..min(depth + steps.stride(), steps.last + 1) {
    not is_sampled(between, sharp)
  }

  sampled_in_band(depth, steps.band, sharp)
  gap_in_run(steps, sharp, depth)
}

proof fn gap_in_run(steps: Steps, sharp: Distance, depth: Int) {
  require steps.is_run(sharp), steps.first <= depth, depth % (1 << steps.band) == 0
  claim every between in depth + 1..min(depth + steps.stride(), steps.last + 1) {
    not is_sampled(between, sharp)
  } by {
    sampled_in_band(between, steps.band, sharp)
  }
}

// The first part of a run is a run, and so is the rest, if there's any. Nothing is between them.
pub proof fn splits_run(steps: Steps, sharp: Distance, count: Size) {
  require steps.is_run(sharp), count == hop or count == 4 * hop

  spec part = steps.first_steps(count)
  spec next = steps.first + count * steps.stride()
  claim part.is_run(sharp) and part.last < steps.first + (count << steps.band) and part.last < next
  claim if next <= steps.last { steps.after(count).is_run(sharp) }
  claim every between in part.last + 1..min(next, steps.last + 1) { not is_sampled(between, sharp) }

  gap_in_run(steps, sharp, next - steps.stride())
}

spec fn is_spot(scene: Scene, rays: Rays, k: Int, depth: Int, spots: Spots) -> Bool {
  require 0 <= k < lanes

  not (rays.entries[k] < depth <= rays.exits[k])
    or scene.memory.is_spot_of(
      spots.addresses[k],
      spots.offsets[k],
      rays.x_at(k, depth),
      rays.y_at(k, depth),
    )
}

pub spec fn are_spots(scene: Scene, rays: Rays, depth: Int, spots: Spots) -> Bool {
  opaque
  every k in 0..lanes { is_spot(scene, rays, k, depth, spots) }
}

proof fn spot_in_window(
  scene: Scene,
  rays: Rays,
  k: Int,
  depth: Int,
  column: u32,
  row: u32,
  window: Lanes,
  here: Positions,
  page: u32,
  spots: Spots,
) {
  require scene.has(rays), 0 <= k < lanes, rays.entries[k] < depth <= rays.exits[k]

  spec x = rays.x_at(k, depth)
  spec y = rays.y_at(k, depth)

  require column << tile_shift <= x < (column + window_side) << tile_shift,
    row << tile_shift <= y < (row + window_side) << tile_shift
  require rays.are_at(here, depth, column << tile_shift, row << tile_shift)
  require if column < 1024 and row < 1024 {
    every j in 0..lanes {
      scene.memory.is_page_of(
        window[j],
        (column + j % window_side) << tile_shift,
        (row + j / window_side) << tile_shift,
      )
    }
  }

  require if here.xs[k] >> tile_shift < window_side and here.ys[k] >> tile_shift < window_side {
    page == window[(here.ys[k] >> tile_shift) * window_side + (here.xs[k] >> tile_shift)]
  }

  require scene.memory.is_located(
    page,
    here.xs[k],
    here.ys[k],
    spots.addresses[k],
    spots.offsets[k],
  )

  claim is_spot(scene, rays, k, depth, spots)

  ray_of_column(scene, rays, k, depth)
  prove here.xs[k] == x - (column << tile_shift) and here.ys[k] == y - (row << tile_shift)
  locates_spot(
    scene.memory,
    page,
    x,
    y,
    here.xs[k],
    here.ys[k],
    spots.addresses[k],
    spots.offsets[k],
  )
}

proof fn level_of_spot(scene: Scene, rays: Rays, k: Int, depth: Int, spots: Spots, biased: Int) {
  require scene.has(rays),
    0 <= k < lanes,
    scene.has_sample(rays.left + k, depth),
    are_spots(scene, rays, depth, spots)
  require scene.memory.is_height_of(spots.addresses[k], spots.offsets[k], biased)

  spec height = biased + height_bias * height_unit
  claim 0 <= height < 1 << 24 and 0 <= depth < scene.ladder.size
  claim scene.level(rays.left + k, depth) == scene.view.level(height, scene.ladder[depth].scale)
  claim scene.is_address(spots.addresses[k], rays.left + k, depth)

  (x, y) = (rays.x_at(k, depth), rays.y_at(k, depth))
  ray_of_column(scene, rays, k, depth)
  reads_own_height(scene.memory, spots.addresses[k], spots.offsets[k], x, y, biased)
  ground_within(scene.memory.land, x, y, scene.memory.lacks(x, y), 65_535)
}

// A band's first step, for a march that starts at this depth.
pub spec fn band_start(band: Int, sharp: Distance, start: Int) -> Int {
  if band <= 0 { start } else { max(start, (sharp + 1) << band) }
}

pub proof fn run_in_band(steps: Steps, sharp: Distance, start: Size) {
  require 1 <= start <= 1 << 17, is_sampled(start, sharp), band_of(start, sharp) <= steps.band
  require steps.first == band_start(steps.band, sharp, start),
    steps.last <= min(band_last(steps.band, sharp), max_depth_steps)
  claim steps.first > steps.last or steps.is_run(sharp)

  if steps.first <= steps.last { sampled_in_band(steps.first, steps.band, sharp) }
}
