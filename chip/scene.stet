// All that a frame's terrain is drawn from, and what the march is proved to draw from it. The spec
// functions follow one screen column, and know nothing of vectors, batches or peaks.

part proofs/scene

import ./air { Air }
import ./detail { Distance, is_sampled }
import ./fan { Fan, along, lanes }
import ./ground { ground_height }
import ./ladder { Rung, is_ladder, scale_at }
import ./memory { TileMemory }
import ./peaks { Peaks }
import ./rays { Rays }
import ./view { View }

pub data Scene {
  view: View,
  fan: read Fan,
  sharp: Distance,
  memory: read TileMemory,
  peaks: read Peaks,
  ladder: [Rung],
  air: read Air,
  backdrop: [u32],
}

// Says that the parts were all made for the same map and screen.
pub spec fn Scene.is_consistent(self) -> Bool {
  @fan.fits(@view, @memory.columns, @memory.rows, @air.reach)
    and identical(@peaks.land, @memory.land)
    and is_ladder(@ladder, @view.width, @view.cell_size, @air)
    and @backdrop.size == @view.height
    and every color in @backdrop { color <= 0xff_ffff }
}

pub spec fn Scene.entry(self, column: Int) -> Int { @fan.entries.get(column) else 0 }

pub spec fn Scene.exit(self, column: Int) -> Int { @fan.exits.get(column) else 0 }

// Where a column's ray is at a depth.
pub spec fn Scene.x_at(self, column: Int, depth: Int) -> Int {
  along(@view.x, @fan.dxs.get(column) else 0, depth)
}

pub spec fn Scene.y_at(self, column: Int, depth: Int) -> Int {
  along(@view.y, @fan.dys.get(column) else 0, depth)
}

// A column has a sample at each sampled depth where its ray is over the map.
pub spec fn Scene.has_sample(self, column: Int, depth: Int) -> Bool {
  @entry(column) < depth <= @exit(column) and is_sampled(depth, @sharp)
}

pub spec fn Scene.is_coarse(self, column: Int, depth: Int) -> Bool {
  @memory.lacks(@x_at(column, depth), @y_at(column, depth))
}

// How many rows, from the bottom of the screen, the sample at a depth would cover.
pub spec fn Scene.level(self, column: Int, depth: Int) -> Int {
  opaque

  claim 0 <= result <= @view.height
  claim result == 0 or @has_sample(column, depth)

  if not @has_sample(column, depth) { return 0 }
  height = ground_height(
    @memory.land,
    @x_at(column, depth),
    @y_at(column, depth),
    @is_coarse(column, depth),
  )
  @view.level(height, scale_at(@view.width, @view.cell_size, depth))
}
