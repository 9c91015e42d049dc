// Sixteen neighboring columns of the screen, which are drawn from the bottom up. Only this module
// can write their pixels, so the rules about overwriting them are all here.
//
// The march doesn't write pixels. It marks the row where each span of ground starts, and one sweep
// then writes every pixel once, in the color of the last mark under it.

import cpu/simd
import ./fan { Lanes, lanes }
import ./view { ScreenSide, max_screen_side }

// For each column, a number of rows from the bottom of the screen.
pub type Levels = [u32; lanes]

// These flags go above a color's 24 bits.
const starts_span: u32 = 1 << 31
pub const is_sprite: u32 = 1 << 30

// The rows under `swept` hold pixels. Those above it are all backdrop, and hold leftovers from
// earlier frames. One spare row takes the marks of columns that are full.
pub type Strip { cells: List<u32>, floor: Levels = [0; lanes], swept: Size }

pub fn Strip.new(height: ScreenSide) -> Strip {
  Strip { cells: List.filled((height + 1) * lanes, 0), swept: 0 }
}

// Starts a span at the top of each column. A column that doesn't rise gets the mark again later.
pub inline fn Strip.start_spans(edit self, skyline: Levels, colors: Lanes) {
  // Nothing under a column's skyline is drawn again.
  claim @cells.size == old @cells.size
  claim every i in 0..@cells.size {
    if i / lanes < skyline[i % lanes] <= max_screen_side { @cells[i] == (old @cells)[i] }
  }

  simd.enable_gathers()
  var marks = colors, places = skyline
  for k in 0..lanes { marks[k] |= starts_span }
  for k in 0..lanes { places[k] = skyline[k] *% lanes +% u32(k) }
  for k in 0..lanes { @cells[places[k]] = marks[k] }
}

// Writes each column's ground, from its floor up to its skyline, with backdrop under and over that.
// The backdrop has a color for each level.
pub inline fn Strip.sweep(edit self, floor: Levels, skyline: Levels, backdrop: [u32]) {
  // A column's last mark may be on its skyline, and mustn't be left for the next frame.
  var end = u32(0)
  for k in 0..lanes { end = max(end, skyline[k]) }
  @swept = min(Int(end) + 1, backdrop.size)
  @floor = floor

  var ground = [u32(0); lanes]
  for level, behind in backdrop[..@swept] {
    var row = @row(level)
    for k in 0..lanes {
      ground[k] = if row[k] >= starts_span { row[k] ^ starts_span } else { ground[k] }
    }

    for k in 0..lanes {
      row[k] = if (floor[k] <= u32.wrap(level)) & (u32.wrap(level) < skyline[k]) {
        ground[k]
      } else {
        behind
      }
    }

    @put_row(level, row)
  }
}

// Writes out the backdrop up to a level, so that sprites can be drawn on it.
pub inline fn Strip.extend(edit self, end: Size, backdrop: [u32]) {
  for level in @swept..end { @put_row(level, [backdrop[level]; lanes]) }
  @swept = max(@swept, end)
}

// Returns whether the ground under a cover fills the rows from bottom to top, in each column whose
// mask is all ones.
pub inline fn Strip.hides(self, masks: Lanes, bottom: Size, top: Size, cover: Levels) -> Bool {
  var gaps = u32(0)
  for k in 0..lanes {
    has_gap = (u32.wrap(bottom) < @floor[k]) | (u32.wrap(top) > cover[k])
    gaps |= if has_gap & (masks[k] != 0) { u32(1) << k } else { 0 }
  }

  gaps == 0
}

// Draws those colors that have the `is_sprite` flag, except over an earlier sprite or the ground
// that's under the cover. Returns whether it drew any.
pub inline fn Strip.draw_sprite_row(edit self, level: Size, colors: Lanes, cover: Levels) -> Bool {
  // A sprite's pixel is drawn just where nothing nearer is, and every other pixel stays as it was.
  claim @cells.size == old @cells.size
  claim every i in 0..@cells.size {
    (before, k) = ((old @cells)[i], i % lanes)
    is_hidden = @floor[k] <= level < cover[k] or before >= is_sprite
    is_drawn = i / lanes == level and colors[k] >= is_sprite and not is_hidden
    @cells[i] == if is_drawn { colors[k] } else { before }
  }

  var row = @row(level), drawn = u32(0)
  at = u32(level)
  for k in 0..lanes {
    is_clear = (at < @floor[k]) | (at >= cover[k])
    shows = is_clear & (colors[k] >= is_sprite) & (row[k] < is_sprite)
    row[k] = if shows { colors[k] } else { row[k] }
    drawn |= if shows { u32(1) << k } else { 0 }
  }

  @put_row(level, row)
  drawn != 0
}

// Returns a row's pixels, given the backdrop at that level.
pub inline fn Strip.pixels(self, level: Size, backdrop: u32) -> Lanes {
  var row = [backdrop; lanes]
  if level < @swept { row = @row(level) }
  row
}

pub inline fn Strip.prefetch(self, level: Int) { @cells.prefetch(min(level, @swept) * lanes) }

inline fn Strip.row(self, level: Size) -> Lanes {
  var row = [u32(0); lanes]
  cells = @cells.chunk(level, lanes)
  for k in 0..lanes { row[k] = cells[k] }
  row
}

inline fn Strip.put_row(edit self, level: Size, row: Lanes) {
  edit cells = @cells.chunk(level, lanes)
  for k in 0..lanes { cells[k] = row[k] }
}
