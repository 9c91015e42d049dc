// All that a frame's terrain is drawn from, and what the march is proved to draw from it. The spec
// functions follow one screen column, and know nothing of vectors, batches or peaks.

part proofs/scene

import ./air { Air }
import ./detail {
  Distance, is_sampled, misses_no_sample, planned_samples, sample_after, samples_between,
  total_samples,
}
import ./fan { Fan, along, lanes }
import ./ground { ground_color, ground_height }
import ./ladder { Rung, is_ladder, scale_at, scale_shrinks }
import ./memory { TileMemory }
import ./peaks { Peaks }
import ./rays { Rays }
import ./strip { Levels, is_backdrop }
import ./view { Depth, View }

pub data Scene {
  view: View,
  fan: read Fan,
  sharp: Distance,
  memory: read TileMemory,
  peaks: read Peaks,
  ladder: [Rung],
  air: read Air,
  backdrop: [u32],
}

// Says that the parts were all made for the same map and screen.
pub spec fn Scene.is_consistent(self) -> Bool {
  @fan.fits(@view, @memory.columns, @memory.rows, @air.reach)
    and identical(@peaks.land, @memory.land)
    and is_ladder(@ladder, @view.width, @view.cell_size, @air)
    and is_backdrop(@backdrop, @view.height)
}

pub spec fn Scene.entry(self, column: Int) -> Int { @fan.entries.get(column) else 0 }

pub spec fn Scene.exit(self, column: Int) -> Int { @fan.exits.get(column) else 0 }

// Where a column's ray is at a depth.
pub spec fn Scene.x_at(self, column: Int, depth: Int) -> Int {
  along(@view.x, @fan.dxs.get(column) else 0, depth)
}

pub spec fn Scene.y_at(self, column: Int, depth: Int) -> Int {
  along(@view.y, @fan.dys.get(column) else 0, depth)
}

// A column has a sample at each sampled depth where its ray is over the map.
pub spec fn Scene.has_sample(self, column: Int, depth: Int) -> Bool {
  @entry(column) < depth <= @exit(column) and is_sampled(depth, @sharp)
}

pub spec fn Scene.is_coarse(self, column: Int, depth: Int) -> Bool {
  @memory.lacks(@x_at(column, depth), @y_at(column, depth))
}

// How many rows, from the bottom of the screen, the sample at a depth would cover.
pub spec fn Scene.level(self, column: Int, depth: Int) -> Int {
  opaque

  claim 0 <= result <= @view.height
  claim result == 0 or @has_sample(column, depth)

  if not @has_sample(column, depth) { return 0 }
  height = ground_height(
    @memory.land,
    @x_at(column, depth),
    @y_at(column, depth),
    @is_coarse(column, depth),
  )
  @view.level(height, scale_at(@view.width, @view.cell_size, depth))
}

// Seen from outside, the map is a block. This is the level of its foot.
pub spec fn Scene.floor(self, column: Int) -> Int {
  opaque

  claim 0 <= result <= @view.height

  first = sample_after(@entry(column), @sharp)
  if 1 < first <= @exit(column) {
    @view.level(@view.foot(), scale_at(@view.width, @view.cell_size, first))
  } else {
    0
  }
}

// Nothing on the map that's behind a sample looks lower than the floor. So the rows under the
// floor, which no ground covers, aren't a way to see past it.
pub proof fn nothing_is_under_floor(
  scene: Scene,
  column: Int,
  depth: Int,
  height: Int,
  scale: Int,
) {
  require scene.has_sample(column, depth), 0 <= height
  require 0 <= scale <= scale_at(scene.view.width, scene.view.cell_size, depth)
  claim scene.floor(column) <= scene.view.level(height, scale)

  spec first = sample_after(scene.entry(column), scene.sharp)
  misses_no_sample(scene.entry(column), depth, scene.sharp)
  scale_shrinks(scene.view.width, scene.view.cell_size, first, depth)
}

// The highest level that the samples up to a depth reach.
pub spec fn Scene.skyline(self, column: Int, depth: Int) -> Int {
  opaque

  claim @floor(column) <= result <= @view.height

  if depth <= 0 { @floor(column) } else { max(@skyline(column, depth - 1), @level(column, depth)) }
}

pub spec fn Scene.top(self, column: Int) -> Int { @skyline(column, @exit(column)) }

// A row shows the nearest sample that covers it.
pub spec fn Scene.depth_shown(self, column: Int, row: Int) -> Int { @first_over(column, row, 1) }

spec fn Scene.first_over(self, column: Int, row: Int, near: Int) -> Int {
  opaque

  decreases max(@exit(column) - near, 0)
  claim near <= result <= max(near, @exit(column))

  if near >= @exit(column) or @level(column, near) > row {
    near
  } else {
    @first_over(column, row, near + 1)
  }
}

pub spec fn Scene.color(self, column: Int, depth: Int) -> Int {
  opaque
  ground = ground_color(
    @memory.land,
    @x_at(column, depth),
    @y_at(column, depth),
    @is_coarse(column, depth),
  )
  @air.hazy(ground, depth)
}

pub spec fn Scene.is_ground(self, column: Int, row: Int) -> Bool {
  @floor(column) <= row < @top(column)
}

// A pixel's color before any signpost is drawn. Rows count from the bottom.
pub spec fn Scene.pixel(self, column: Int, row: Int) -> Int {
  if @is_ground(column, row) {
    @color(column, @depth_shown(column, row))
  } else {
    @backdrop.get(row) else 0
  }
}

// How many of the rows from the floor up to this one show a coarse copy.
pub spec fn Scene.coarse_rows(self, column: Int, end: Int) -> Int {
  opaque

  claim 0 <= result <= max(end - @floor(column), 0)

  if end <= @floor(column) { return 0 }
  @coarse_rows(column, end - 1) + Int(@is_coarse(column, @depth_shown(column, end - 1)))
}

// The chip takes every sample up to the one that fills a column.
pub spec fn Scene.last_taken(self, column: Int) -> Int {
  opaque

  claim @entry(column) <= result <= @exit(column) by {
    shown_is_sample(self, column, @view.height - 1)
  }

  if @floor(column) == @view.height { return @entry(column) }
  if @top(column) == @view.height { @depth_shown(column, @view.height - 1) } else { @exit(column) }
}

// These are totals for the columns from `left` up to `end`.
pub spec fn Scene.samples_taken(self, left: Int, end: Int) -> Int {
  range_list(left, end).sum(
    column => samples_between(0, @last_taken(column), @sharp)
      - samples_between(0, @entry(column), @sharp)
  )
}

pub spec fn Scene.terrain_pixels(self, left: Int, end: Int) -> Int {
  range_list(left, end).sum(column => @top(column) - @floor(column))
}

pub spec fn Scene.coarse_pixels(self, left: Int, end: Int) -> Int {
  range_list(left, end).sum(column => @coarse_rows(column, @top(column)))
}

// The steps over the map that full detail would have sampled, and this detail doesn't.
pub spec fn Scene.samples_skipped(self, left: Int, end: Int) -> Int {
  range_list(left, end).sum(column => @skipped_in(column))
}

spec fn Scene.skipped_in(self, column: Int) -> Int {
  range_list(@entry(column) + 1, @exit(column) + 1).count(depth => not is_sampled(depth, @sharp))
}
