// All that a frame's terrain is drawn from.

import ./air { Air }
import ./detail { Distance }
import ./fan { Fan }
import ./ladder { Rung, is_ladder }
import ./memory { TileMemory }
import ./peaks { Peaks }
import ./view { View }

pub data Scene {
  view: View,
  fan: read Fan,
  sharp: Distance,
  memory: read TileMemory,
  peaks: read Peaks,
  ladder: [Rung],
  air: read Air,
  backdrop: [u32],
}

// Says that the parts were all made for the same map and screen.
pub spec fn Scene.is_consistent(self) -> Bool {
  @fan.fits(@view, @memory.columns, @memory.rows, @air.reach)
    and identical(@peaks.land, @memory.land)
    and is_ladder(@ladder, @view.width, @view.cell_size, @air)
    and @backdrop.size == @view.height
    and every color in @backdrop { color <= 0xff_ffff }
}
