// What the console returns for each camera.

import ./color { Color }
import ./detail { Distance }
import ./view { ScreenSide }

// A picture with fewer pixels fits in one core's cache, and sharing it out costs more than it
// saves.
pub const many_pixels = 200_000

// The detail that a frame gave up.
pub data Sacrifice {
  // The terrain has all of its detail out to this many cells, half of it out to twice as many, a
  // quarter out to four times, and so on. It's the view distance if the cycles were enough.
  full_detail_distance: Distance,

  // The samples of the map, hidden or not, that full detail has and this frame's detail doesn't.
  skipped_samples: Size,

  // The terrain pixels that were drawn from coarse copies, because their tiles weren't loaded.
  coarse_pixels: Size,

  // The positions in the caller's list of the signposts that were in view, hidden or not, and that
  // there were no cycles left for. They're nearest first, and no nearer than any that was drawn.
  dropped_signposts: List<Size>,

  // How many of the trails' marks were in view, hidden or not, with no cycles left for them.
  // They're no nearer than any that was drawn.
  dropped_marks: Size = 0,
}

pub data Frame {
  width: ScreenSide,
  height: ScreenSide,
  pixels: List<Color>,          // Row by row, from the top left.
  cycles: Size,                 // How many cycles the chip took.
  terrain_pixels: Size,         // How many times the chip wrote a pixel of terrain.
  trail_pixels: Size = 0,       // How many of the picture's pixels show a trail.
  tiles_loaded: Size,           // How many tiles the loader finished during the frame.
  shown_signposts: List<Size>,  // Those that have a pixel in the picture, nearest first.
  sacrifice: Sacrifice,
} where pixels.size == width * height

pub fn Frame.pixel(self, x: Size, y: Size) -> Color {
  require x < @width, y < @height

  @pixels[y * @width + x]
}

// Returns the picture as a binary PPM file, which most image and video tools read.
pub fn Frame.ppm(self) -> List<u8> {
  var file = copy "P6\n{@width} {@height}\n255\n".bytes
  header = file.size
  file.reserve_exact(3 * @pixels.size)
  if @pixels.size < many_pixels {
    add_rgb(@pixels, edit file)
  } else {
    file.grow_by(3 * @pixels.size, 0)
    file[header..].parallel_chunks(3 * @width, (start, edit row) => {
      put_rgb(@pixels[start / 3..start / 3 + @width], edit row)
    })
  }

  file
}

// Appending saves clearing the bytes first, but only one core can do it.
simd fn add_rgb(pixels: [Color], edit bytes: List<u8>) {
  for pixel in pixels {
    bytes.push(u8.wrap(pixel >> 16))
    bytes.push(u8.wrap(pixel >> 8))
    bytes.push(u8.wrap(pixel))
  }
}

simd fn put_rgb(pixels: [Color], edit bytes: [u8]) {
  require bytes.size == 3 * pixels.size

  for i, pixel in pixels {
    bytes[3 * i] = u8.wrap(pixel >> 16)
    bytes[3 * i + 1] = u8.wrap(pixel >> 8)
    bytes[3 * i + 2] = u8.wrap(pixel)
  }
}
