// Sixteen neighboring columns of the screen, which are drawn from the bottom up. Only this module
// can write their pixels, so the rules about overwriting them are all here.
//
// The march doesn't write pixels. It puts a color in the row where each span of ground starts, and
// one sweep then writes every pixel once, in the color of the last span start under it.

part proofs/strip

import cpu/simd
import ./fan { Lanes, lanes }
import ./view { ScreenSide, max_screen_side }

// For each column, a number of rows from the bottom of the screen.
pub type Levels = [u32; lanes]

// These flags go above a color's 24 bits.
pub const starts_span: u32 = 1 << 31
pub const is_sprite: u32 = 1 << 30  // The pixel is a signpost's or a mark's.
pub const is_trail: u32 = 1 << 29   // A mark's has this too.

// The rows under `swept` hold pixels. Those above it are all backdrop, and hold leftovers from
// earlier frames. One spare row takes the span starts of columns that are full.
pub type Strip {
  cells: List<u32>,
  pub readonly floor: Levels = [0; lanes],
  pub readonly swept: Size,
}
  claim @cells.size % lanes == 0 and lanes < @cells.size <= (max_screen_side + 1) * lanes

pub spec fn Strip.height(self) -> Int { @cells.size / lanes - 1 }

spec fn Strip.cell(self, level: Int, k: Int) -> u32 { @cells.get(level * lanes + k) else 0 }

// What the screen shows at a place, given the backdrop.
pub spec fn Strip.pixel(self, level: Int, k: Int, backdrop: [u32]) -> u32 {
  if level < @swept { @cell(level, k) } else { backdrop.get(level) else 0 }
}

// The color of the span that a place is in.
pub spec fn Strip.span_color(self, level: Int, k: Int) -> Int {
  opaque
  if level < 0 { return 0 }
  if @cell(level, k) >= starts_span {
    @cell(level, k) - starts_span
  } else {
    @span_color(level - 1, k)
  }
}

pub spec fn Strip.has_no_span_starts(self) -> Bool {
  every i in 0..@cells.size - lanes { @cells[i] < starts_span }
}

pub spec fn Strip.has_no_span_starts_over(self, skyline: Levels) -> Bool {
  every i in 0..@cells.size - lanes { i / lanes <= skyline[i % lanes] or @cells[i] < starts_span }
}

pub fn Strip.new(height: ScreenSide) -> Strip {
  claim result.height() == height and result.has_no_span_starts()

  Strip { cells: List.filled((height + 1) * lanes, 0), swept: 0 }
}

// Starts a span at the top of each column. A column that doesn't rise gets its start again later.
pub inline fn Strip.start_spans(edit self, skyline: Levels, colors: Lanes) {
  proved require @has_no_span_starts_over(skyline)
  proved require every k in 0..lanes { skyline[k] <= @height() and colors[k] <= 0xff_ffff }

  // Nothing under a column's skyline is drawn again.
  claim @cells.size == old @cells.size
  claim every i in 0..@cells.size {
    if i / lanes < skyline[i % lanes] <= max_screen_side { @cells[i] == (old @cells)[i] }
  }

  // The spans under it keep their colors, and the new one runs up from there.
  claim @has_no_span_starts_over(skyline)
  claim every k in 0..lanes {
    every level in 0..@height() {
      @span_color(level, k)
        == if level < skyline[k] { (old self).span_color(level, k) } else { Int(colors[k]) }
    }
  } by {
    spans_after_start(old self, self, k, skyline[k], colors[k], level)
  }

  simd.enable_gathers()
  spec before = @cells
  var starts = colors, places = skyline
  for k in 0..lanes { starts[k] |= starts_span }
  for k in 0..lanes { places[k] = skyline[k] *% lanes +% u32(k) }

  for k in 0..lanes {
    invariant every i in 0..@cells.size {
      @cells[i]
        == if i % lanes < k and i / lanes == skyline[i % lanes] {
          starts[i % lanes]
        } else {
          before[i]
        }
    }

    @cells[places[k]] = starts[k]
  }
}

// Writes each column's ground, from its floor up to its skyline, with backdrop under and over that.
// The backdrop has a color for each level.
pub inline fn Strip.sweep(edit self, floor: Levels, skyline: Levels, backdrop: [u32]) {
  proved require @has_no_span_starts_over(skyline) and is_backdrop(backdrop, @height())

  // Each pixel is the color of its span or else backdrop, and nothing is left of an earlier frame.
  claim @height() == old @height() and @floor == floor and @has_no_span_starts()
  claim every k in 0..lanes {
    every level in 0..@height() {
      @pixel(level, k, backdrop) == (old self).swept_color(level, k, floor, skyline, backdrop)
    }
  }

  // No row is written twice.
  claim before Strip.put_row(_, row_level, _) { not Strip.put_row(level: row_level) called }

  spec unswept = self

  // A column's last span may start on its skyline, and that mustn't be left for the next frame.
  var end = u32(0)
  for k in 0..lanes { end = max(end, skyline[k]) }
  @swept = min(Int(end) + 1, backdrop.size)
  @floor = floor

  var ground = [u32(0); lanes]
  for level, behind in backdrop[..@swept] {
    // Each column carries the color of its last span start up to the next.
    invariant every k in 0..lanes {
      ground[k] == unswept.span_color(level - 1, k) and ground[k] < starts_span
    }

    invariant every i in level * lanes..@cells.size { @cells[i] == unswept.cells[i] }
    invariant every i in 0..level * lanes {
      @cells[i] < starts_span
        and @cells[i] == unswept.swept_color(i / lanes, i % lanes, floor, skyline, backdrop)
    }

    var row = @row(level)
    for k in 0..lanes {
      ground[k] = if row[k] >= starts_span { row[k] ^ starts_span } else { ground[k] }
    }

    // A new span may start in this row.
    prove every k in 0..lanes {
      ground[k] == unswept.span_color(level, k) and ground[k] < starts_span
    }

    for k in 0..lanes {
      row[k] = if (floor[k] <= u32.wrap(level)) & (u32.wrap(level) < skyline[k]) {
        ground[k]
      } else {
        behind
      }
    }

    @put_row(level, row)
  }
}

pub spec fn Strip.swept_color(
  self,
  level: Int,
  k: Int,
  floor: Levels,
  skyline: Levels,
  backdrop: [u32],
) -> Int {
  require 0 <= k < lanes

  if floor[k] <= level < skyline[k] { @span_color(level, k) } else { backdrop.get(level) else 0 }
}

pub spec fn is_backdrop(colors: [u32], height: Int) -> Bool {
  colors.size == height and every color in colors { color <= 0xff_ffff }
}

// Writes out the backdrop up to a level, so that sprites can be drawn on it.
pub inline fn Strip.extend(edit self, end: Size, backdrop: [u32]) {
  proved require @has_no_span_starts() and is_backdrop(backdrop, @height())
  claim @height() == old @height()
    and @floor == old @floor
    and @has_no_span_starts()
    and @swept >= end
  claim every k in 0..lanes {
    every level in 0..@height() {
      @pixel(level, k, backdrop) == (old self).pixel(level, k, backdrop)
    }
  }

  for level in @swept..end { @put_row(level, [backdrop[level]; lanes]) }

  @swept = max(@swept, end)
}

// Returns whether the ground under a cover fills the rows from bottom to top, in each column whose
// mask is all ones.
pub inline fn Strip.hides(self, masks: Lanes, bottom: Size, top: Size, cover: Levels) -> Bool {
  proved require bottom <= max_screen_side and top <= max_screen_side
  claim if result {
    every k in 0..lanes { masks[k] == 0 or (@floor[k] <= bottom and top <= cover[k]) }
  }

  var gaps = u32(0)
  for k in 0..lanes {
    has_gap = (u32.wrap(bottom) < @floor[k]) | (u32.wrap(top) > cover[k])
    gaps |= if has_gap & (masks[k] != 0) { u32(1) << k } else { 0 }
  }

  gaps == 0
}

// Draws those colors that have the `is_sprite` flag, except over an earlier sprite or the ground
// that's under the cover. Returns whether it drew any.
pub inline fn Strip.draw_sprite_row(edit self, level: Size, colors: Lanes, cover: Levels) -> Bool {
  proved require every k in 0..lanes { colors[k] < starts_span }
  claim @floor == old @floor
    and @swept == old @swept
    and (@has_no_span_starts() or not (old self).has_no_span_starts())

  // A sprite's pixel is drawn just where nothing nearer is, and every other pixel stays as it was.
  claim @cells.size == old @cells.size
  claim every i in 0..@cells.size {
    (before, k) = ((old @cells)[i], i % lanes)
    is_hidden = @floor[k] <= level < cover[k] or before >= is_sprite
    is_drawn = i / lanes == level and colors[k] >= is_sprite and not is_hidden
    @cells[i] == if is_drawn { colors[k] } else { before }
  }

  claim result == any k in 0..lanes { (old self).takes_sprite(level, k, colors[k], cover[k]) }

  var row = @row(level), drawn = u32(0)
  at = u32(level)
  for k in 0..lanes {
    invariant (drawn != 0) == any j in 0..k { @takes_sprite(level, j, colors[j], cover[j]) }

    is_clear = (at < @floor[k]) | (at >= cover[k])
    shows = is_clear & (colors[k] >= is_sprite) & (row[k] < is_sprite)
    row[k] = if shows { colors[k] } else { row[k] }
    drawn |= if shows { u32(1) << k } else { 0 }
  }

  @put_row(level, row)
  drawn != 0
}

// How many of a column's rows, up to this one, have the `is_trail` flag.
pub spec fn Strip.trail_rows(self, k: Int, end: Int, backdrop: [u32]) -> Int {
  opaque

  claim 0 <= result <= max(end, 0)

  if end <= 0 { return 0 }
  @trail_rows(k, end - 1, backdrop) + Int(@pixel(end - 1, k, backdrop) >= is_sprite + is_trail)
}

// Counts them in each column.
pub inline fn Strip.count_trail_rows(self, backdrop: [u32]) -> Lanes {
  proved require backdrop.size <= max_screen_side
  claim every k in 0..lanes { result[k] == @trail_rows(k, backdrop.size, backdrop) }

  var counts = [u32(0); lanes]
  for level, behind in backdrop {
    row = @pixels(level, behind)
    for k in 0..lanes {
      counts[k] +%= if row[k] >= is_sprite + is_trail { 1 } else { 0 }
    }
  }

  counts
}

// Returns a row's pixels, given the backdrop at that level.
pub inline fn Strip.pixels(self, level: Size, backdrop: u32) -> Lanes {
  claim every k in 0..lanes {
    result[k] == if level < @swept { @cell(level, k) } else { backdrop }
  }

  var row = [backdrop; lanes]
  if level < @swept { row = @row(level) }
  row
}

pub inline fn Strip.prefetch(self, level: Int) { @cells.prefetch(min(level, @swept) * lanes) }

inline fn Strip.row(self, level: Size) -> Lanes {
  claim every k in 0..lanes { result[k] == @cell(level, k) }

  var row = [u32(0); lanes]
  cells = @cells.chunk(level, lanes)
  for k in 0..lanes { row[k] = cells[k] }
  row
}

inline fn Strip.put_row(edit self, level: Size, row: Lanes) {
  claim @cells.size == old @cells.size and @floor == old @floor and @swept == old @swept
  claim every i in 0..@cells.size {
    @cells[i] == if i / lanes == level { row[i % lanes] } else { (old @cells)[i] }
  }

  edit cells = @cells.chunk(level, lanes)
  for k in 0..lanes { cells[k] = row[k] }
}
