// What the console returns for each camera.

import ./color { Color }
import ./detail { Distance }
import ./view { ScreenSide }

// The detail that a frame gave up.
pub data Sacrifice {
  // The terrain has all of its detail out to this many cells, half of it out to twice as many, a
  // quarter out to four times, and so on. It's the view distance if the cycles were enough.
  full_detail_distance: Distance,

  // The samples of the map, hidden or not, that full detail has and this frame's detail doesn't.
  skipped_samples: Size,

  // The terrain pixels that were drawn from coarse copies, because their tiles weren't loaded.
  coarse_pixels: Size,

  // The positions in the caller's list of the signposts that were in view, hidden or not, and that
  // there were no cycles left for. They're nearest first, and no nearer than any that was drawn.
  dropped_signposts: List<Size>,
}

pub data Frame {
  width: ScreenSide,
  height: ScreenSide,
  pixels: List<Color>,          // Row by row, from the top left.
  cycles: Size,                 // How many cycles the chip took.
  terrain_pixels: Size,         // How many times the chip wrote a pixel of terrain.
  tiles_loaded: Size,           // How many tiles the loader finished during the frame.
  shown_signposts: List<Size>,  // Those that have a pixel in the picture, nearest first.
  sacrifice: Sacrifice,
} where pixels.size == width * height

pub fn Frame.pixel(self, x: Size, y: Size) -> Color {
  require x < @width, y < @height

  @pixels[y * @width + x]
}

// Returns the picture as a binary PPM file, which most image and video tools read.
pub fn Frame.ppm(self) -> List<u8> {
  var file = copy "P6\n{@width} {@height}\n255\n".bytes
  for pixel in @pixels { file.extend(pixel.be_bytes()[1..]) }
  file
}
