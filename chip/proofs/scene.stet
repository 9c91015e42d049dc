part of scene

// Says that these are one strip's rays.
pub spec fn Scene.has(self, rays: Rays) -> Bool { @is_consistent() and rays.are_from(@view, @fan) }

pub proof fn ray_of_column(scene: Scene, rays: Rays, k: Int, depth: Int) {
  require scene.has(rays), 0 <= k < lanes

  spec column = rays.left + k
  claim scene.entry(column) == rays.entries[k] and scene.exit(column) == rays.exits[k]
  claim scene.x_at(column, depth) == rays.x_at(k, depth)
    and scene.y_at(column, depth) == rays.y_at(k, depth)
  claim if rays.entries[k] < depth <= rays.exits[k] {
    scene.memory.is_on_map(rays.x_at(k, depth), rays.y_at(k, depth))
      and 1 <= depth < scene.ladder.size
  }
}

// Says that a column's sample, if it has one at this depth, has its color at this address.
pub spec fn Scene.is_address(self, address: u32, column: Int, depth: Int) -> Bool {
  not @has_sample(column, depth)
    or @memory.is_address_of(address, @x_at(column, depth), @y_at(column, depth))
}

pub proof fn skyline_rises(scene: Scene, column: Int, near: Int, far: Int) {
  require near <= far
  decreases far - near
  claim scene.skyline(column, near) <= scene.skyline(column, far)

  if near < far { skyline_rises(scene, column, near, far - 1) }
}

pub proof fn skyline_stays(scene: Scene, column: Int, near: Int, far: Int) {
  require 0 <= near <= far,
    every depth in near + 1..far + 1 { scene.level(column, depth) <= scene.skyline(column, near) }
  decreases far - near
  claim scene.skyline(column, near) == scene.skyline(column, far)

  if near < far { skyline_stays(scene, column, near, far - 1) }
}

// A column is finished once it's full, or its ray has left the map.
pub proof fn skyline_ends(scene: Scene, column: Int, depth: Int) {
  require 0 <= depth
  claim scene.skyline(column, depth) <= scene.top(column)
  claim if depth >= scene.exit(column) or scene.skyline(column, depth) == scene.view.height {
    scene.skyline(column, depth) == scene.top(column)
  }

  // Past its exit, a column has no samples to raise it.
  if depth >= scene.exit(column) { skyline_stays(scene, column, scene.exit(column), depth) }
}

// The rows that a sample adds to a column show that sample.
pub proof fn shows_riser(scene: Scene, column: Int, row: Int, depth: Int, near: Int) {
  require 1 <= near <= depth, scene.skyline(column, depth - 1) <= row < scene.skyline(column, depth)
  decreases depth - near
  claim scene.first_over(column, row, near) == depth and scene.has_sample(column, depth)

  if near < depth {
    skyline_rises(scene, column, near, depth - 1)
    shows_riser(scene, column, row, depth, near + 1)
  }
}

// A row is under the skyline at some depth just if the ground that it shows is no farther away.
pub proof fn shown_by(scene: Scene, column: Int, row: Int, depth: Int) {
  require scene.floor(column) <= row < scene.skyline(column, depth)
  decreases max(depth, 0)

  spec shown = scene.depth_shown(column, row)
  claim shown <= depth and scene.has_sample(column, shown) and row < scene.skyline(column, shown)

  if row < scene.skyline(column, depth - 1) and depth > 0 {
    shown_by(scene, column, row, depth - 1)
  } else {
    shows_riser(scene, column, row, depth, 1)
  }
}

proof fn shown_is_sample(scene: Scene, column: Int, row: Int) {
  claim if scene.floor(column) <= row < scene.top(column) {
    scene.has_sample(column, scene.depth_shown(column, row))
  }

  if scene.floor(column) <= row < scene.top(column) {
    shown_by(scene, column, row, scene.exit(column))
  }
}

pub proof fn coarse_rows_added(scene: Scene, column: Int, depth: Int, end: Int) {
  spec start = scene.skyline(column, depth - 1)

  require 1 <= depth, start <= end <= scene.skyline(column, depth)
  decreases end - start

  claim scene.coarse_rows(column, end)
    == scene.coarse_rows(column, start)
      + if scene.is_coarse(column, depth) { end - start } else { 0 }

  if start < end {
    shows_riser(scene, column, end - 1, depth, 1)
    coarse_rows_added(scene, column, depth, end - 1)
  }
}

// Says that these are a strip's skylines at a depth, given its first column.
pub spec fn Scene.is_skyline(self, levels: Levels, left: Int, depth: Int) -> Bool {
  every k in 0..lanes { levels[k] == @skyline(left + k, depth) }
}

pub spec fn Scene.is_top(self, levels: Levels, left: Int) -> Bool {
  every k in 0..lanes { levels[k] == @top(left + k) }
}

pub proof fn passes_over(scene: Scene, levels: Levels, left: Int, near: Int, far: Int) {
  require 0 <= near <= far, scene.is_skyline(levels, left, near)
  require every k in 0..lanes {
    every depth in near + 1..far + 1 { scene.level(left + k, depth) <= levels[k] }
  }

  claim scene.is_skyline(levels, left, far)
}

pub proof fn reaches_top(scene: Scene, levels: Levels, left: Int, depth: Int) {
  require 0 <= depth, scene.is_skyline(levels, left, depth)
  require every k in 0..lanes {
    levels[k] >= scene.view.height or scene.exit(left + k) <= depth
  }

  claim scene.is_top(levels, left)

  prove every k in 0..lanes { levels[k] == scene.top(left + k) } by {
    skyline_ends(scene, left + k, depth)
  }
}

// Says that each cover is the skyline at its stop.
pub spec fn Scene.are_covers(self, covers: [Levels], left: Int, stops: [Depth]) -> Bool {
  covers.size <= stops.size and every i in 0..covers.size { @is_skyline(covers[i], left, stops[i]) }
}

pub proof fn takes_no_more(scene: Scene, end: Int) {
  require 0 <= end <= scene.fan.exits.size
  decreases end
  claim scene.samples_taken(0, end)
    <= total_samples(scene.fan.exits[..end], scene.sharp)
      - total_samples(scene.fan.entries[..end], scene.sharp)

  if end > 0 {
    takes_no_more(scene, end - 1)
    prove samples_between(0, scene.last_taken(end - 1), scene.sharp)
      <= samples_between(0, scene.exit(end - 1), scene.sharp)
  }
}

// The columns that pad the last strip count for nothing.
pub proof fn padding_is_empty(scene: Scene, end: Int) {
  spec width = scene.view.width

  require scene.is_consistent(), width <= end <= scene.fan.exits.size
  decreases end

  claim scene.samples_taken(0, end) == scene.samples_taken(0, width)
  claim scene.terrain_pixels(0, end) == scene.terrain_pixels(0, width)
  claim scene.coarse_pixels(0, end) == scene.coarse_pixels(0, width)
  claim planned_samples(scene.fan.entries[..end], scene.fan.exits[..end], scene.sharp)
    == planned_samples(scene.fan.entries[..width], scene.fan.exits[..width], scene.sharp)

  if width < end {
    padding_is_empty(scene, end - 1)
    prove scene.exit(end - 1) == 0 and scene.entry(end - 1) == 0
  }
}

pub proof fn skips_the_difference(scene: Scene, full: Distance, end: Int) {
  require scene.is_consistent(), scene.air.reach == 2 * full, 0 <= end <= scene.fan.exits.size

  spec entries = scene.fan.entries[..end]
  spec exits = scene.fan.exits[..end]

  decreases end

  claim scene.samples_skipped(0, end)
    == planned_samples(entries, exits, full) - planned_samples(entries, exits, scene.sharp)

  if end > 0 {
    skips_the_difference(scene, full, end - 1)
    skips_in_stretch(scene.entry(end - 1), scene.exit(end - 1), scene.sharp, full)
  }
}

proof fn skips_in_stretch(entry: Int, exit: Int, sharp: Distance, full: Distance) {
  require 0 <= entry <= exit <= 2 * full
  decreases exit
  claim range_list(entry + 1, exit + 1).count(depth => not is_sampled(depth, sharp))
    == samples_between(0, exit, full)
      - samples_between(0, entry, full)
      - samples_between(0, exit, sharp)
      + samples_between(0, entry, sharp)

  if entry < exit { skips_in_stretch(entry, exit - 1, sharp, full) }
}
