// Turns a camera into the chip's fixed-point registers: a ray for each screen column, and a
// projection from heights to screen rows. Everything after this module uses only integers.

import ./landscape { CellSize, Side, max_side }

// Positions and directions have 16 bits of fraction, and heights have 8.
pub const cell = 1 << 16
pub const height_unit = 1 << 8

// Depth is measured straight ahead, in steps of half a cell. Even at the screen's edge, a step is
// then too short to cross a whole cell.
pub const steps_per_cell = 2
pub const depth_step = cell / steps_per_cell
pub const max_depth_steps = 65_534

// These two limits keep a projection within 64 bits.
pub const max_screen_side = 4096
const max_altitude = 1_000_000

const max_pitch = 89
pub const scale_bits = 28

pub type ScreenSide = Int where 1 <= it <= max_screen_side
pub type Depth = Int where 1 <= it <= max_depth_steps
pub type Position = Int where -max_side * cell <= it <= max_side * cell
pub type Offset = Int where -4 * max_side * cell <= it <= 4 * max_side * cell
pub type Direction = Int where -cell <= it <= cell
pub type Altitude = Int where -max_altitude * height_unit <= it <= max_altitude * height_unit

// The steepest pitch slides the widest screen's horizon by 117,330 rows.
pub type Horizon = Int where -(1 << 17) <= it <= 1 << 17

// The screen rows that a height of 1/256 covers at some depth, with 28 bits of fraction.
pub type Scale = Int where 0 <= it <= 1 << 32

pub data Camera {
  x: F64,              // Cells east of the map's west edge. The camera may be off the map.
  y: F64,              // Cells south of the map's north edge.
  altitude: F64,       // In the unit of the map's heights.
  heading: F64 = 0.0,  // Degrees clockwise from north.
  pitch: F64 = 0.0,    // Degrees above level. It slides the horizon, so uprights stay upright.
}

pub type BadCamera = position | altitude | heading | pitch

BadCamera is Shown {
  fn text(self) -> Text {
    match self {
      :position => "a camera's x and y must be from -{max_side} to {max_side}"
      :altitude => "a camera's altitude must be from -{max_altitude} to {max_altitude}"
      :heading => "a camera's heading must be finite"
      :pitch => "a camera's pitch must be from -{max_pitch} to {max_pitch} degrees"
    }
  }
}

// What a camera sees. The screen spans 90 degrees from side to side, and its pixels are square.
pub data View {
  width: ScreenSide,
  height: ScreenSide,
  cell_size: CellSize,
  x: Position,
  y: Position,
  altitude: Altitude,
  forward_x: Direction,
  forward_y: Direction,
  horizon: Horizon,  // The first row that looks below level. It may be off the screen.
}

pub fn View.new(camera: Camera, width: ScreenSide, height: ScreenSide, cell_size: CellSize) -> View
    fails BadCamera {
  x = to_position(camera.x) else fail :position
  y = to_position(camera.y) else fail :position
  altitude = to_fixed_point(camera.altitude, height_unit, max_altitude) else fail :altitude
  if not camera.heading.is_finite() { fail :heading }
  if not is_pitch(camera.pitch) { fail :pitch }

  heading = (camera.heading % 360.0).to_radians()
  forward_x = to_fixed_point(heading.sin(), cell, 1) else panic("a sine is at most 1")
  forward_y = to_fixed_point(-heading.cos(), cell, 1) else panic("a cosine is at most 1")
  slide = (camera.pitch.to_radians().tan() * F64(width) / 2.0).round().to_int()
    else panic("the pitch is less than a right angle")

  horizon = height / 2 + slide
  View { width, height, cell_size, x, y, altitude, forward_x, forward_y, horizon }
}

pub fn is_pitch(degrees: F64) -> Bool { degrees.abs() <= F64(max_pitch) }

// Converts a number of cells, or returns none if the chip can't hold it.
pub fn to_position(cells: F64) -> Position? {
  Position.of(try to_fixed_point(cells, cell, max_side))
}

fn to_fixed_point(number: F64, one: Int, limit: Int) -> Int? {
  if number.abs() <= F64(limit) { (number * F64(one)).round().to_int() } else { none }
}

// Returns the scale at a fixed-point distance, which may be between two depths.
pub fn scale_of(width: ScreenSide, cell_size: CellSize, ahead: Int) -> Scale {
  require ahead >= depth_step

  (width << (scale_bits - 8)) * depth_step / (ahead * cell_size)
}

// Returns how many screen rows a difference in height covers, to the nearest row.
pub inline fn rows_for(rise: Int, scale: Scale) -> Int {
  (rise * scale + (1 << (scale_bits - 1))) >> scale_bits
}

// Returns the highest screen row whose middle is covered by ground of this height. It may be off
// the screen.
pub inline fn View.row_of(self, height: Altitude, scale: Scale) -> Int {
  @horizon - rows_for(height - @altitude, scale)
}

// Returns how many of the screen's rows such ground covers, from the bottom up.
pub inline fn View.level_of(self, height: Altitude, scale: Scale) -> u32 {
  claim result == @level(height, scale)

  u32((@height - @row_of(height, scale)).clamp(0, @height))
}

// What claims call that.
pub spec fn View.level(self, height: Int, scale: Int) -> Int {
  opaque

  claim 0 <= result <= @height

  (
    @height - @horizon + (((height - @altitude) * scale + (1 << (scale_bits - 1))) >> scale_bits)
  ).clamp(0, @height)
}

// Returns the height that the map's sides go down to. A camera is never under that, where it would
// see through the ground.
pub inline fn View.foot(self) -> Altitude { min(@altitude, 0) }

// A line over the map. It starts at (x, y), and moves by (dx, dy) with each step of depth.
pub data Ray { x: Position, y: Position, dx: Direction, dy: Direction }

// Returns the ray through the middle of a screen column. With `over_map`, this is the plain version
// of a Fan.
pub fn View.ray(self, column: Size) -> Ray {
  require column < @width

  rightward = 2 * column + 1 - @width
  dx = (@forward_x * @width - @forward_y * rightward) / (steps_per_cell * @width)
  dy = (@forward_y * @width + @forward_x * rightward) / (steps_per_cell * @width)
  Ray { x: @x, y: @y, dx, dy }
}

// The depths from near to far, both included.
pub data Stretch { near: Depth, far: Depth } where near <= far

// Returns the depths up to `reach` at which the ray is over the map. Working them out once spares
// the chip a test at each step.
pub fn Ray.over_map(self, columns: Side, rows: Side, reach: Depth) -> Stretch? {
  claim every depth: Depth {
    is_over = 0 <= @x + @dx * depth < columns * cell and 0 <= @y + @dy * depth < rows * cell
    (result is some(found) and found.near <= depth <= found.far) == (is_over and depth <= reach)
  }

  (first_x, last_x) = depths_inside(@x, @dx, columns)
  (first_y, last_y) = depths_inside(@y, @dy, rows)
  near = max(1, max(first_x, first_y))
  far = min(reach, min(last_x, last_y))
  if near <= far { Stretch { near, far } } else { none }
}

// Returns the first and last depths at which a ray is within the map along one axis.
fn depths_inside(start: Position, step: Direction, side: Side) -> (Int, Int) {
  claim every depth: Depth {
    (result.0 <= depth <= result.1) == (0 <= start + step * depth < side * cell)
  }

  last_inside = side * cell - 1
  if step > 0 {
    return (-start.floor_div(step), (last_inside - start).floor_div(step))
  }

  if step < 0 {
    return (-(last_inside - start).floor_div(-step), start.floor_div(-step))
  }

  if 0 <= start <= last_inside { (1, max_depth_steps) } else { (1, 0) }
}

// Returns how far ahead of the camera a position is, and how far to its right, in fixed point.
pub fn View.ahead_and_right(self, x: Position, y: Position) -> (Offset, Offset) {
  (east, south) = (x - @x, y - @y)
  ahead = (east * @forward_x + south * @forward_y) >> 16
  right = (south * @forward_x - east * @forward_y) >> 16
  (ahead, right)
}
