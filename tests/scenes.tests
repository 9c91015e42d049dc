// Small maps and consoles that the tests share.

import hillfly { Camera, Color, Frame, Landscape, Point, Specs, Trail }

// The haze is black, and the sky is blue. A pixel's channels thus show what was drawn there.
pub const small = Specs { width: 32, height: 24, view_distance: 200, sky: 0x00_00ff, haze: 0 }
pub const green: Color = 0x00_ff00
pub const red: Color = 0xff_0000

// This looks up the middle of a `plain`, from its south edge.
pub const northward = Camera { x: 64.0, y: 127.0, altitude: 10.0 }

// A green plain of 128 by 128 cells. A red ridge crosses it, from 24 to 32 cells before
// `northward`.
pub fn plain(ridge_height: u16 = 0) -> Landscape {
  heights = List.filled_by(128 * 128, i => if 96 <= i / 128 < 104 { ridge_height } else { 0 })
  Landscape.new(128, heights, heights.map(height => if height > 0 { red } else { green }), 1)
}

// A green field of 64 by 64 cells that are 10 wide, given the height at each x and y.
pub fn field(height_at: fn(Int, Int) -> u16) -> Landscape {
  heights = List.filled_by(64 * 64, i => height_at(i % 64, i / 64))
  Landscape.new(64, heights, List<Color>.filled(64 * 64, green), 10)
}

pub fn flat_field() -> Landscape { field((_, _) => 0) }

// The same, with 320 by 320 cells.
pub fn wide_field() -> Landscape {
  Landscape.new(320, List.filled(320 * 320, u16(0)), List<Color>.filled(320 * 320, green), 10)
}

pub fn red_trail(points: [(F64, F64)]) -> Trail {
  Trail { points: points.map(((x, y)) => Point { x, y }), color: red }
}

// Describes a column from the top down, with the first letter of each pixel's strongest channel.
pub fn letters(frame: Frame, x: Size) -> Text {
  var text = ""
  for y in 0..frame.height {
    pixel = frame.pixel(x, y)
    text.add(
      if pixel > 0xffff { "r" } else if pixel > 0xff { "g" } else if pixel > 0 { "b" } else { "." }
    )
  }

  text
}
