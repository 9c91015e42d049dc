// A signpost as it lies on the screen: what it costs, and how the parts of it that show are drawn.

import ./air { Air }
import ./cycles
import ./fan { Lanes, lanes }
import ./sprite { Sprite }
import ./strip { Levels, Strip, is_backdrop, is_sprite, starts_span }
import ./view { Depth, ScreenSide, depth_step, max_screen_side }

// Where a sprite lies along one axis of the screen, and the part of that which is on the screen.
pub type Extent { start: Int, size: Int, first: u16, end: u16 }
  where size > 0 and start <= first and first < end and end <= start + size

pub inline fn Extent.of(start: Int, size: Int, screen_size: Size) -> Extent? {
  (first, end) = (max(start, 0), min(start + size, screen_size))
  if first < end { Extent { start, size, first: u16(first), end: u16(end) } } else { none }
}

// Returns which of a sprite's rows or columns is at the middle of a screen row or column.
fn Extent.source(self, at: Size, sprite_size: Size) -> Size {
  (2 * (at - @start) + 1) * sprite_size / (2 * @size)
}

// Does the same for a strip's columns, given the first. A column that's off the sprite gets 0.
// Floats divide in vectors, and the numbers are too small for rounding to reach a whole quotient.
inline fn Extent.sources(self, left: Size, covered: Lanes, sprite_size: ScreenSide) -> Lanes {
  (first, step) = (F64((2 * (left - @start) + 1) * sprite_size), F64(2 * sprite_size))
  divisor = F64(2 * @size)
  var sources = covered
  for k in 0..lanes {
    sources[k] &= u32(((first + step * F64(k)) / divisor).to_int_clamped(0, max_screen_side))
  }

  sources
}

// `index` is the signpost's position in the caller's list, and `ahead` is its exact depth.
pub data Billboard { index: Size, ahead: u32, across: Extent, down: Extent }

pub inline fn Billboard.depth(self) -> Depth { @ahead / depth_step }

pub spec fn are_nearest_first(billboards: [Billboard]) -> Bool {
  every j in 0..billboards.size {
    every i in 0..j { billboards[i].ahead <= billboards[j].ahead }
  }
}

fn Billboard.cost(self) -> Size {
  cycles.for_sprite(@across.end - @across.first, @down.end - @down.first)
}

// Returns how many of the first billboards fit in a number of cycles, and the cycles that they
// take.
pub fn affordable_billboards(billboards: [Billboard], allowance: Size) -> (Size, Size) {
  claim result.0 <= billboards.size and result.1 <= allowance

  var spent = 0
  for count, billboard in billboards {
    if billboard.cost() > allowance - spent { return (count, spent) }
    spent += billboard.cost()
  }

  (billboards.size, spent)
}

// Returns the first and last strips that a billboard crosses.
pub inline fn Billboard.strips(self) -> (u8, u8) {
  (u8(@across.first / lanes), u8((@across.end - 1) / lanes))
}

// Draws a signpost in one strip, wherever nothing nearer has been drawn, and returns whether any of
// it shows there. The cover is the strip's skyline at the signpost's depth.
pub inline fn Billboard.draw(
  self,
  sprite: Sprite,
  air: Air,
  backdrop: [u32],
  cover: Levels,
  strip_number: Size,
  edit strip: Strip,
) -> Bool {
  proved require strip.has_no_marks() and is_backdrop(backdrop, strip.height())
  claim strip.has_no_marks() and strip.height() == old strip.height()

  left = strip_number * lanes
  (first, end) = (u32(@across.first), u32(@across.end))
  var covered = [u32(left); lanes]
  for k in 0..lanes {
    x = covered[k] +% u32(k)
    covered[k] = if (first <= x) & (x < end) { u32.max_value() } else { 0 }
  }

  (bottom, top) = (backdrop.size - @down.end, backdrop.size - @down.first)
  if strip.hides(covered, bottom, top, cover) { return false }

  strip.extend(top, backdrop)
  haze = air.haze_at(@depth())
  sprite_columns = @across.sources(left, covered, sprite.width)
  var colors = [u32(0); lanes], shows = false, last_row = -1
  for level in bottom..top {
    invariant strip.has_no_marks()
      and strip.height() == backdrop.size
      and every k in 0..lanes { colors[k] < starts_span }

    sprite_row = @down.source(backdrop.size - 1 - level, sprite.height)
    if sprite_row != last_row {
      texels = sprite.texels(sprite_columns, sprite_row)
      colors = haze.over(texels)
      for k in 0..lanes { colors[k] |= texels[k] & covered[k] & is_sprite }
      last_row = sprite_row
    }

    shows |= strip.draw_sprite_row(level, colors, cover)
  }

  shows
}
