// What the chip's work costs.

import ./detail { fewest_samples }
import ./view { ScreenSide }

const per_column = 16
const per_pixel = 1
const per_sprite = 32
const per_sprite_pixel = 2
const per_mark = 4
const per_mark_pixel = 2

// A sample costs the same whether its tile is loaded or not.
pub const per_sample = 4

// Each pixel is written once, as either terrain or backdrop, so this cost is known in advance.
pub fn for_screen(width: ScreenSide, height: ScreenSide) -> Size {
  width * (per_column + height * per_pixel)
}

// Returns the cycles that are enough for any frame at the lowest detail.
pub fn minimum(width: ScreenSide, height: ScreenSide) -> Size {
  for_screen(width, height) + width * fewest_samples * per_sample
}

// The chip tests each pixel of a sprite that's on the screen, even a transparent or hidden one.
pub fn for_sprite(width: Size, height: Size) -> Size {
  per_sprite + width * height * per_sprite_pixel
}

pub fn for_mark(width: Size, height: Size) -> Size { per_mark + width * height * per_mark_pixel }
