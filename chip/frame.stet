// What the console returns for each camera.

import ./color { Color }
import ./view { ScreenSide }

// The detail that a frame gave up.
pub data Sacrifice {
  // The terrain pixels that were drawn from coarse copies, because their tiles weren't loaded.
  coarse_pixels: Size,
}

pub data Frame {
  width: ScreenSide,
  height: ScreenSide,
  pixels: List<Color>,   // Row by row, from the top left.
  terrain_pixels: Size,  // How many times the chip wrote a pixel of terrain.
  tiles_loaded: Size,    // How many tiles the loader finished during the frame.
  sacrifice: Sacrifice,
} where pixels.size == width * height

pub fn Frame.pixel(self, x: Size, y: Size) -> Color {
  require x < @width, y < @height

  @pixels[y * @width + x]
}
