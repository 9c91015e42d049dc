// What's the same for every sample at some depth, in every frame, and the projection that uses it.

import ./air { Air }
import ./color { Tint }
import ./fan { lanes }
import ./landscape { CellSize }
import ./patch { height_bias }
import ./view { Scale, ScreenSide, View, depth_step, height_unit, scale_bits, scale_of }

pub data Rung { scale: Scale, haze: Tint }

// The rows that a height of 1/256 covers at a depth.
pub spec fn scale_at(width: ScreenSide, cell_size: CellSize, depth: Int) -> Int {
  opaque

  claim 0 <= result <= 1 << 32

  (width << (scale_bits - 8)) * depth_step / (max(depth, 1) * depth_step * cell_size)
}

pub spec fn is_ladder(rungs: [Rung], width: ScreenSide, cell_size: CellSize, air: Air) -> Bool {
  rungs.size == air.reach + 1 and every depth in 1..rungs.size {
    rungs[depth].scale == scale_at(width, cell_size, depth)
      and air.is_haze_at(rungs[depth].haze, depth)
  }
}

// Returns a rung for each depth. The first is only padding.
pub fn ladder(width: ScreenSide, cell_size: CellSize, air: Air) -> List<Rung> {
  claim is_ladder(result, width, cell_size, air)

  List.filled_by(air.reach + 1, i => {
    depth = max(i, 1)
    Rung { scale: scale_of(width, cell_size, depth * depth_step), haze: air.haze_at(depth) }
  })
}

pub proof fn scale_shrinks(width: ScreenSide, cell_size: CellSize, near: Int, far: Int) {
  require 1 <= near <= far
  claim scale_at(width, cell_size, far) <= scale_at(width, cell_size, near)

  mul_monotonic(near * depth_step, far * depth_step, cell_size)
}

// Ground above the camera looks highest when it's near, and ground below it when it's far.
pub proof fn looks_no_higher(view: View, height: Int, peak: Int, scale: Int, near: Int, far: Int) {
  require height <= peak, 0 <= far <= scale <= near

  spec best = if peak > view.altitude { near } else { far }
  claim view.level(height, scale) <= view.level(peak, best)
}

// Under this scale, a projection fits a vector's multiplication of 32-bit numbers.
pub const narrow_scales = 1 << 27

// A view's projection, for heights in 256ths less the bias. `offset` is in rows, with 32 bits of
// fraction. It's the horizon's level, plus half a row so that `level` rounds to the nearest.
pub type Projection {
  pub readonly altitude: i32,
  offset: Int,
  height: i32,
  pub readonly view: ProofOnly<View>,
}
  claim @altitude == @view.altitude - height_bias * height_unit and @height == @view.height
  claim @offset == (1 << 31) + ((@view.height - @view.horizon) << 32)

pub inline fn Projection.new(view: View) -> Projection {
  claim result.view == view

  Projection {
    altitude: i32(view.altitude - height_bias * height_unit),
    offset: (1 << 31) + ((view.height - view.horizon) << 32),
    height: i32(view.height),
    view: proof_only(view),
  }
}

// Returns the level that a height reaches, up to the top of the screen. It may be negative.
pub inline fn Projection.level(self, height: i32, scale: i32) -> i32 {
  spec unbiased = height + height_bias * height_unit
  claim result <= @view.height
  claim if 0 <= unbiased < 1 << 24 and 0 <= scale < narrow_scales {
    max(result, 0) == @view.level(unbiased, scale)
  }

  // A scale has 28 bits of fraction, and 4 more make 32. The whole rows are then the high half of
  // a product of two 32-bit numbers, which a vector can pick out. `narrow_scales` leaves room for
  // those 4 bits.
  rise = height -% @altitude
  min(i32.wrap((Int(rise) * Int(scale <<% 4) +% @offset) >> 32), @height)
}

pub inline fn Projection.levels(self, heights: [i32; lanes], scales: [i32; lanes]) -> [i32; lanes] {
  claim every k in 0..lanes { result[k] == @level(heights[k], scales[k]) }

  var levels = heights
  for k in 0..lanes { levels[k] = @level(heights[k], scales[k]) }
  levels
}
