// One column of the screen, which is drawn from the bottom up. Only this module can write its
// pixels, so the rules about overwriting them are all here.

import ./color { Color }
import ./view { Depth, ScreenSide, max_depth_steps }

// The depth of the sky, and of the haze around the map.
pub const backdrop_depth = max_depth_steps + 1

// `top` is the highest row drawn so far. The rows above it hold leftovers from the last frame.
pub type Column {
  pub readonly colors: List<Color>,
  pub readonly depths: List<u16>,
  pub readonly top: Size,
} where depths.size == colors.size and top <= colors.size
  // No row is drawn twice: the drawn part only grows, and only a sprite can change what's in it.
  claim every pub method except [restart, draw_sprite] {
    @top <= old @top
      and @colors[old @top..] == (old @colors)[old @top..]
      and @depths[old @top..] == (old @depths)[old @top..]
  }

pub fn Column.new(height: ScreenSide) -> Column {
  Column { colors: List.filled(height, 0), depths: List.filled(height, 0), top: height }
}

// Begins a frame. It clears nothing, since every row is about to be drawn.
pub fn Column.restart(edit self) { @top = @colors.size }

// Draws ground that reaches up to a row, wherever nothing has been drawn yet.
pub inline fn Column.draw_ground(edit self, row: Int, color: Color, depth: Depth) {
  claim @top == min(old @top, max(row, 0))
  claim every y in @top..old @top { @colors[y] == color and @depths[y] == depth }

  new_top = min(@top, max(row, 0))
  for y in new_top..@top {
    @colors[y] = color
    @depths[y] = u16(depth)
  }

  @top = new_top
}

// Draws the backdrop up to a row, wherever nothing has been drawn yet. It has a color for each row.
pub fn Column.draw_backdrop(edit self, row: Int, backdrop: [Color]) {
  require backdrop.size == @colors.size
  claim @top == min(old @top, max(row, 0))
  claim every y in @top..old @top { @colors[y] == backdrop[y] and @depths[y] == backdrop_depth }

  new_top = min(@top, max(row, 0))
  @colors[new_top..@top].copy_from(backdrop[new_top..@top])
  @depths[new_top..@top].fill(backdrop_depth)
  @top = new_top
}

// Draws a pixel of a sprite if what's there is farther away, and returns whether it was.
pub inline fn Column.draw_sprite(edit self, y: Size, color: Color, depth: Depth) -> Bool {
  claim result == ((old @depths)[y] > depth)
  claim if result { @colors[y] == color and @depths[y] == depth }
  claim @keeps_nearer(old self, depth)

  if @depths[y] <= depth { return false }
  @colors[y] = color
  @depths[y] = u16(depth)
  true
}

// Whether each pixel that was at this depth or nearer is still as it was.
pub spec fn Column.keeps_nearer(self, before: Column, depth: Depth) -> Bool {
  @colors.size == before.colors.size and every y in 0..@colors.size {
    if before.depths[y] <= depth {
      @colors[y] == before.colors[y] and @depths[y] == before.depths[y]
    }
  }
}
