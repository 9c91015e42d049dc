// A signpost or a trail's mark as it lies on the screen: what it costs, and how the parts of it
// that show are drawn.

part proofs/billboard

import sorted/numbers
import ./air { Air, haze_blends }
import ./color { Color, Tint }
import ./cycles
import ./fan { Lanes, lanes }
import ./sprite { Sprite }
import ./strip { Levels, Strip, is_backdrop, is_sprite, is_trail, starts_span }
import ./view { Depth, ScreenSide, depth_step }

// Where a sprite lies along one axis of the screen, and the part of that which is on the screen.
pub type Extent { start: Int, size: Int, pub readonly first: u16, pub readonly end: u16 }
  where 0 < size <= max_extent and start <= first and first < end and end <= start + size

// The widest sprite covers 2^40 columns when it's at its tallest and nearest.
const max_extent = 1 << 41

pub inline fn Extent.of(start: Int, size: Int, screen_size: Size) -> Extent? {
  claim if result is some(extent) { extent.end <= screen_size }

  (first, end) = (max(start, 0), min(start + size, screen_size))
  if first < end { Extent { start, size, first: u16(first), end: u16(end) } } else { none }
}

// Which of a sprite's rows or columns is at the middle of a screen row or column.
spec fn Extent.middle(self, at: Int, sprite_size: ScreenSide) -> Int {
  opaque

  claim if @first <= at < @end { 0 <= result < sprite_size }

  ((2 * (at - @start) + 1) * sprite_size).floor_div(2 * @size)
}

fn Extent.source(self, at: Size, sprite_size: ScreenSide) -> Size {
  claim if @first <= at { result == @middle(at, sprite_size) }

  (2 * (at - @start) + 1) * sprite_size / (2 * @size)
}

// Does the same for a strip's columns, given the first. A column that's off the sprite gets 0.
// Only the first is divided in integers, which leaves numbers that are small enough for floats.
inline fn Extent.sources(self, left: Size, covered: Lanes, sprite_size: ScreenSide) -> Lanes {
  claim every k in 0..lanes {
    if covered[k] == u32.max_value() and @first <= left + k < @end {
      result[k] == @middle(left + k, sprite_size)
    }
  }

  (dividend, divisor) = ((2 * (left - @start) + 1) * sprite_size, 2 * @size)
  first = dividend.floor_div(divisor)
  remainder = dividend - first * divisor
  var sources = covered
  for k in 0..lanes {
    invariant every j in 0..k {
      if covered[j] == u32.max_value() and @first <= left + j < @end {
        sources[j] == @middle(left + j, sprite_size)
      }
    }

    invariant every j in k..lanes { sources[j] == covered[j] }

    further = quotient(remainder, i32(2 * sprite_size * k), divisor)
    proof adds_quotients(self, left, k, sprite_size, first, remainder, further)
    sources[k] &= u32.wrap(first) +% u32(further)
  }

  sources
}

// Divides a sum. The half keeps it away from a whole quotient, so rounding can't carry it past one.
inline fn quotient(remainder: Int, more: i32, divisor: Int) -> i32 {
  proved require 0 <= remainder < divisor <= 2 * max_extent and 0 <= more < 1 << 17
  claim result == (remainder + more) / divisor and 0 <= result <= 1 << 17

  exact = (F64(remainder) + 0.5 + F64(more)) / F64(divisor)
  prove (exact * F64(divisor) - F64(remainder + more) - 0.5).abs() <= 0.1
  spec whole = exact.floor().to_int_clamped(0, 1 << 50)
  prove F64(whole) <= exact < F64(whole) + 1.0
  prove whole * divisor <= remainder + more < (whole + 1) * divisor
  prove whole == (remainder + more) / divisor and whole <= 1 << 17
  prove exact.floor().to_int_clamped(0, 1 << 17) == whole
  i32(exact.floor().to_int_clamped(0, 1 << 17))
}

pub type Kind = signpost | mark

// `index` is its position among all of the signposts or marks, and `ahead` is its exact depth.
pub data Billboard { kind: Kind, index: Size, ahead: u32, across: Extent, down: Extent }

pub inline fn Billboard.depth(self) -> Depth { @ahead / depth_step }

// What fills a billboard's rectangle. A signpost has a sprite, and a mark is solid.
pub type Face = sprite(read Sprite) | solid(Color)

pub spec fn are_nearest_first(billboards: [Billboard]) -> Bool {
  every j in 0..billboards.size {
    every i in 0..j { billboards[i].ahead <= billboards[j].ahead }
  }
}

pub spec fn are_all(billboards: [Billboard], kind: Kind) -> Bool {
  every billboard in billboards { billboard.kind == kind }
}

pub spec fn are_on_screen(billboards: [Billboard], width: Int) -> Bool {
  every billboard in billboards { billboard.across.end <= width }
}

const position_bits = 33

// Plain numbers sort fastest, so each key has a distance above a position in the list.
pub fn nearest_first(billboards: [Billboard]) -> List<Billboard> {
  require billboards.size <= 1 << position_bits
  claim are_nearest_first(result) and result.size == billboards.size
  claim every billboard in result {
    any i in 0..billboards.size { identical(billboard, billboards[i]) }
  }

  var keys =
    List.filled_by(billboards.size, i => (u64(billboards[i].ahead) << position_bits) | u64(i))
  numbers.sort_u64s(edit keys)

  // Each key still leads to its billboard.
  prove every key in keys { is_key_in(billboards, key) }

  // The keys' order is that of the distances.
  prove every j in 0..keys.size {
    every i in 0..j { keys[i] <= keys[j] }
  }

  keys.map(key => billboards[Int(key % (1 << position_bits))])
}

// What claims call the cycles that some billboards take.
pub spec fn cycles_for(billboards: [Billboard]) -> Int {
  billboards.sum(billboard => billboard.cycles())
}

pub spec fn Billboard.cycles(self) -> Int {
  opaque

  claim result > 0

  (if @kind is :mark { 4 } else { 32 })
    + 2 * (Int(@across.end) - @across.first) * (Int(@down.end) - @down.first)
}

pub fn Billboard.cost(self) -> Size {
  claim result == @cycles()

  (width, height) = (@across.end - @across.first, @down.end - @down.first)
  match @kind {
    :signpost => cycles.for_sprite(width, height)
    :mark => cycles.for_mark(width, height)
  }
}

// Returns how many of the first billboards fit in a number of cycles, and the cycles that they
// take.
pub fn affordable_billboards(billboards: [Billboard], allowance: Int) -> (Size, Size) {
  proved require allowance >= 0
  claim result.0 <= billboards.size and result.1 <= allowance
  claim result.1 == cycles_for(billboards[..result.0])
  claim result.0 == billboards.size or cycles_for(billboards[..result.0 + 1]) > allowance

  var spent = 0
  for count, billboard in billboards {
    if billboard.cost() > allowance - spent { return (count, spent) }
    spent += billboard.cost()
  }

  (billboards.size, spent)
}

// Returns the first and last strips that a billboard crosses.
pub inline fn Billboard.strips(self) -> (u8, u8) {
  (u8(@across.first / lanes), u8((@across.end - 1) / lanes))
}

// Says that a pixel is in a billboard's rectangle. Rows count from the bottom.
pub spec fn Billboard.covers(self, height: Int, column: Int, row: Int) -> Bool {
  @across.first <= column < @across.end and @down.first <= height - 1 - row < @down.end
}

// A sprite's color at a pixel of the screen, with the `is_sprite` flag, or 0 if it has none
// there. Rows count from the bottom.
pub spec fn Billboard.color(
  self,
  sprite: Sprite,
  air: Air,
  height: Int,
  column: Int,
  row: Int,
) -> Int {
  opaque

  claim result == 0
    or (@across.first <= column < @across.end and @down.first <= height - 1 - row < @down.end)
  claim result <= is_sprite + 0xff_ffff

  y = height - 1 - row
  if not (@across.first <= column < @across.end and @down.first <= y < @down.end) { return 0 }
  texel = sprite.texel(@across.middle(column, sprite.width), @down.middle(y, sprite.height))
  if texel == 0 { 0 } else { air.hazy(texel - is_sprite, @ahead / depth_step) + is_sprite }
}

// The same for either kind of face. A solid one also has the `is_trail` flag.
pub spec fn Billboard.face_color(
  self,
  face: Face,
  air: Air,
  height: Int,
  column: Int,
  row: Int,
) -> Int {
  match face {
    :sprite(sprite) => @color(sprite, air, height, column, row)
    :solid(color) => if @covers(height, column, row) {
      air.hazy(color, @ahead / depth_step) + is_sprite + is_trail
    } else {
      0
    }
  }
}

// Says that a sprite's color goes in a strip at this place, where there's neither an earlier sprite
// nor ground that's under the cover.
pub spec fn goes_in(
  strip: Strip,
  backdrop: [u32],
  cover: Levels,
  row: Int,
  k: Int,
  color: Int,
) -> Bool {
  require 0 <= k < lanes

  color != 0
    and strip.pixel(row, k, backdrop) < is_sprite
    and not (strip.floor[k] <= row < cover[k])
}

// Draws a billboard in one strip, wherever nothing nearer has been drawn, and returns whether any
// of it shows there. The cover is the strip's skyline at the billboard's depth.
pub inline fn Billboard.draw(
  self,
  face: Face,
  air: Air,
  backdrop: [u32],
  cover: Levels,
  strip_number: Size,
  edit strip: Strip,
) -> Bool {
  proved require strip.has_no_span_starts() and is_backdrop(backdrop, strip.height())
  claim strip.has_no_span_starts()
    and strip.height() == old strip.height()
    and strip.floor == old strip.floor
  claim every k in 0..lanes {
    every row in 0..backdrop.size {
      color = @face_color(face, air, backdrop.size, strip_number * lanes + k, row)
      strip.pixel(row, k, backdrop)
        == if goes_in(old strip, backdrop, cover, row, k, color) {
          color
        } else {
          Int((old strip).pixel(row, k, backdrop))
        }
    }
  }

  claim result == any row in 0..backdrop.size {
    @shows_in_row(face, air, backdrop, cover, strip_number * lanes, old strip, row)
  }

  left = strip_number * lanes
  covered = @across.masks(left)
  (bottom, top) = (backdrop.size - @down.end, backdrop.size - @down.first)
  if strip.hides(covered, bottom, top, cover) { return false }

  spec before = strip
  strip.extend(top, backdrop)
  haze = air.haze_at(@depth())

  // A solid face has the same colors in every row. A sprite's are read again when its row changes.
  var colors = [u32(0); lanes], sprite_columns = covered, shows = false, last_row = -1
  match face {
    :sprite(sprite) => sprite_columns = @across.sources(left, covered, sprite.width)
    :solid(color) => {
      proof haze_blends(air, haze, @ahead / depth_step, color)
      colors = masked(haze.mix(color) + is_sprite + is_trail, covered)
    }
  }

  spec first_colors = colors
  for level in bottom..top {
    invariant match face {
      :sprite(sprite) => last_row == -1 or @are_colors(sprite, air, left, last_row, colors)
      :solid(_) => colors == first_colors
    }

    invariant every k in 0..lanes {
      every row in 0..backdrop.size {
        color = @face_color(face, air, backdrop.size, left + k, row)
        strip.pixel(row, k, backdrop)
          == if row < level and goes_in(before, backdrop, cover, row, k, color) {
            color
          } else {
            Int(before.pixel(row, k, backdrop))
          }
      }
    }

    invariant shows
      == any row in 0..level { @shows_in_row(face, air, backdrop, cover, left, before, row) }

    if face is :sprite(sprite) {
      sprite_row = @down.source(backdrop.size - 1 - level, sprite.height)
      if sprite_row != last_row {
        colors = @colors(sprite, air, haze, left, covered, sprite_columns, sprite_row)
        last_row = sprite_row
      }
    }

    prove every k in 0..lanes {
      color = @face_color(face, air, backdrop.size, left + k, level)
      colors[k] < starts_span
        and if colors[k] >= is_sprite { color == colors[k] } else { color == 0 }
    }

    has_drawn = strip.draw_sprite_row(level, colors, cover)
    shows |= has_drawn
  }

  shows
}

pub spec fn Billboard.shows_in_row(
  self,
  face: Face,
  air: Air,
  backdrop: [u32],
  cover: Levels,
  left: Int,
  strip: Strip,
  row: Int,
) -> Bool {
  any k in 0..lanes {
    goes_in(strip, backdrop, cover, row, k, @face_color(face, air, backdrop.size, left + k, row))
  }
}

// Returns all ones for each of a strip's columns that's in the extent, and 0 for the others.
inline fn Extent.masks(self, left: Size) -> Lanes {
  claim every k in 0..lanes {
    result[k] == if @first <= left + k < @end { u32.max_value() } else { 0 }
  }

  (first, end) = (u32(@first), u32(@end))
  var covered = [u32(u16(left)); lanes]
  for k in 0..lanes {
    x = covered[k] +% u32(k)
    covered[k] = if (first <= x) & (x < end) { u32.max_value() } else { 0 }
  }

  covered
}

// Returns a color in each lane whose mask is all ones, and 0 in each whose mask is 0.
inline fn masked(color: u32, masks: Lanes) -> Lanes {
  claim every k in 0..lanes {
    (masks[k] != u32.max_value() or result[k] == color) and (masks[k] != 0 or result[k] == 0)
  }

  var colors = [color; lanes]
  for k in 0..lanes { colors[k] &= masks[k] }
  colors
}

// Returns one of the sprite's rows as a strip shows it. Only the opaque pixels have the flag.
inline fn Billboard.colors(
  self,
  sprite: Sprite,
  _air: Air,
  haze: Tint,
  _left: Size,
  covered: Lanes,
  columns: Lanes,
  row: Size,
) -> Lanes {
  proved require _air.is_haze_at(haze, @ahead / depth_step) and row < sprite.height
  proved require every k in 0..lanes {
    if @across.first <= _left + k < @across.end {
      covered[k] == u32.max_value() and columns[k] == @across.middle(_left + k, sprite.width)
    } else {
      covered[k] == 0
    }
  }

  claim @are_colors(sprite, _air, _left, row, result)

  texels = sprite.texels(columns, row)
  hazy = haze.over(texels)
  var colors = hazy
  for k in 0..lanes { colors[k] |= texels[k] & covered[k] & is_sprite }
  prove every k in 0..lanes { @is_color(sprite, _air, _left + k, row, colors[k]) } by {
    haze_blends(_air, haze, @ahead / depth_step, texels[k])
    flags_color(hazy[k], texels[k], covered[k])
  }

  colors
}
