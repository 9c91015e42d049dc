// The air that the ground is seen through.

import ./color { Color, Tint, blend, blended, tint_blends }
import ./view { Depth, ScreenSide, View }

// `sky` has a color for each row above the horizon, up to where it stops changing.
pub type Air { pub readonly haze: Color, pub readonly reach: Depth, sky: List<Color> }

// The sky is clear of haze from a third of the screen's width above the horizon, or about 34
// degrees. It goes by the width because that spans the same angle on every screen.
const fades_per_width = 3

// The sky fades into the haze toward the horizon, and below that there's only haze.
pub fn Air.new(width: ScreenSide, sky: Color, haze: Color, reach: Depth) -> Air {
  // The rows count from 0, and one more makes up for rounding down, so the last is all sky.
  colors = List<Color>.filled_by(width / fades_per_width + 2, rows => {
    share_in_256ths = rows * fades_per_width * 256 / width
    blend(haze, sky, min(share_in_256ths, 256))
  })

  Air { haze, reach, sky: colors }
}

// Returns a color for each row of the screen, from the bottom up.
pub fn Air.backdrop(self, view: View) -> List<u32> {
  claim result.size == view.height and every color in result { color <= 0xff_ffff }

  bottom = view.horizon - (view.height - 1)
  List<u32>.filled_by(view.height, level => @sky[(bottom + level).clamp(0, @sky.size - 1)])
}

// The haze is complete at the end of the view, so that hills fade in and don't pop up.
pub fn Air.haze_at(self, depth: Depth) -> Tint {
  require depth <= @reach
  claim @is_haze_at(result, depth)

  Tint.new(@haze, depth * 256 / @reach)
}

pub spec fn Air.is_haze_at(self, tint: Tint, depth: Int) -> Bool {
  opaque
  tint.is_of(@haze, depth * 256 / @reach)
}

// What claims call a color that's seen through the haze.
pub spec fn Air.hazy(self, color: Int, depth: Int) -> Int {
  claim if 0 <= color <= 0xff_ffff { 0 <= result <= 0xff_ffff }

  blended(color, @haze, (depth * 256 / @reach).clamp(0, 256))
}

pub proof fn haze_blends(air: Air, tint: Tint, depth: Int, color: u32) {
  require air.is_haze_at(tint, depth)
  claim tint.mix(color) == air.hazy(color % 0x100_0000, depth) and tint.mix(color) <= 0xff_ffff

  tint_blends(tint, color, air.haze, depth * 256 / air.reach)
}
