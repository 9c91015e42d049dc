// What's the same for every sample at some depth, in every frame, and the projection that uses it.

import ./air { Air }
import ./color { Tint }
import ./fan { lanes }
import ./landscape { CellSize }
import ./patch { height_bias }
import ./view { Scale, ScreenSide, View, depth_step, height_unit, scale_of }

pub data Rung { scale: Scale, haze: Tint }

// Returns a rung for each depth. The first is only padding.
pub fn ladder(width: ScreenSide, cell_size: CellSize, air: Air) -> List<Rung> {
  List.filled_by(air.reach + 1, i => {
    depth = max(i, 1)
    Rung { scale: scale_of(width, cell_size, depth * depth_step), haze: air.haze_at(depth) }
  })
}

// Under this scale, a projection fits a vector's multiplication of 32-bit numbers.
pub const narrow_scales = 1 << 27

// A view's projection, for heights in 256ths less the bias.
pub type Projection { pub readonly altitude: i32, offset: Int, height: i32 }

pub inline fn Projection.new(view: View) -> Projection {
  Projection {
    altitude: i32(view.altitude - height_bias * height_unit),
    offset: (1 << 31) + ((view.height - Int(view.horizon)) << 32),
    height: i32(view.height),
  }
}

// Returns the level that each height reaches, up to the top of the screen. It may be negative.
pub inline fn Projection.levels(
  self,
  heights: [i32; lanes],
  scale_in: fn(Size) -> i32,
) -> [i32; lanes] {
  var levels = heights
  for k in 0..lanes {
    rise = heights[k] -% @altitude
    levels[k] = min(i32.wrap((Int(rise) * Int(scale_in(k) <<% 4) +% @offset) >> 32), @height)
  }

  levels
}
