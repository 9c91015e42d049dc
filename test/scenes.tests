// Small maps and consoles that the tests share.

import hillfly { Camera, Color, Frame, Landscape, Machine, Point, Signpost, Specs, Trail }

// The haze is black, and the sky is blue. A pixel's channels thus show what was drawn there.
pub const small = Specs { width: 32, height: 24, view_distance: 200, sky: 0x00_00ff, haze: 0 }
pub const green: Color = 0x00_ff00
pub const red: Color = 0xff_0000
pub const blue: Color = 0x00_00ff

// This looks up the middle of a `meadow`, from its south edge.
pub const northward = Camera { x: 64.0, y: 127.0, altitude: 10.0 }

// A green meadow of 128 by 128 cells. A red ridge crosses it, from 24 to 32 cells before
// `northward`.
pub fn meadow(ridge_height: u16 = 0) -> Landscape {
  heights = List.filled_by(128 * 128, i => if 96 <= i / 128 < 104 { ridge_height } else { 0 })
  Landscape.new(128, heights, heights.map(height => if height > 0 { red } else { green }), 1)
}

// A green field of 64 by 64 cells that are 10 wide, given the height at each x and y.
pub fn field(height_at: fn(Int, Int) -> u16) -> Landscape {
  heights = List.filled_by(64 * 64, i => height_at(i % 64, i / 64))
  Landscape.new(64, heights, List<Color>.filled(64 * 64, green), 10)
}

pub fn flat_field() -> Landscape { field((_, _) => 0) }

// A field that's flat but for one cell, which is 400 high.
pub fn spike_at(column: Int, row: Int) -> Landscape {
  field((x, y) => if x == column and y == row { 400 } else { 0 })
}

// A flat field of 320 by 320 cells.
pub fn wide_field() -> Landscape {
  Landscape.new(320, List.filled(320 * 320, u16(0)), List<Color>.filled(320 * 320, green), 10)
}

pub fn red_trail(points: [(F64, F64)]) -> Trail {
  Trail { points: points.map(((x, y)) => Point { x, y }), color: red }
}

// This goes 10 cells north, and then 10 east.
pub fn corner() -> Trail { red_trail([(10.0, 50.0), (10.0, 40.0), (20.0, 40.0)]) }

// Returns the frame that a new console draws once it has preloaded the camera's tiles.
pub fn preloaded_frame(
  land: Landscape,
  camera: Camera,
  specs: Specs = Specs {},
  signs: [Signpost] = [],
  trails: [Trail] = [],
) -> Frame {
  var machine = Machine.with_trails(land, trails, specs, signs)
  machine.preload(camera)
  machine.draw(camera)
}

// Describes a column from the top down, with the first letter of each pixel's strongest channel.
pub fn letters(frame: Frame, x: Size) -> Text {
  var text = ""
  for y in 0..frame.height {
    pixel = frame.pixel(x, y)
    text.add(
      if pixel > 0xffff { "r" } else if pixel > 0xff { "g" } else if pixel > 0 { "b" } else { "." }
    )
  }

  text
}
