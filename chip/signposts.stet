// Stands signposts on the terrain, and draws the parts of them that it doesn't hide.

import masks
import ./air { Air }
import ./cycles
import ./fan { Lanes, lanes }
import ./landscape { CellSize, Landscape }
import ./memory { Coordinate, TileMemory }
import ./sprite { Sprite }
import ./strip { Levels, Strip, is_sprite }
import ./view {
  Depth, ScreenSide, View, cell, depth_step, height_unit, max_screen_side, rows_for, scale_of,
  steps_per_cell, to_position,
}

pub data Signpost {
  x: F64,       // Cells east of the map's west edge.
  y: F64,       // Cells south of the map's north edge.
  height: u16,  // How tall the sprite stands, in the unit of the map's heights.
  sprite: Sprite,
}

// A signpost that's known to be on the map.
pub type Post { x: Coordinate, y: Coordinate, height: u16, sprite: Sprite }

// Returns none if the signpost is off the map, where it would have no ground to stand on.
pub fn Post.of(signpost: Signpost, land: Landscape) -> Post? {
  if not (0.0 <= signpost.x < F64(land.columns) and 0.0 <= signpost.y < F64(land.rows)) {
    return none
  }

  // Rounding mustn't carry a signpost over the edge.
  x = min(try to_position(signpost.x), land.columns * cell - 1)
  y = min(try to_position(signpost.y), land.rows * cell - 1)
  Post { x, y, height: signpost.height, sprite: signpost.sprite }
}

// A console's signposts. The lists of floats are for finding those that may be in view, and are
// padded to whole blocks. They have each one's place in cells, and how many cells it can be from
// the side of the view and still show.
pub type Posts { all: List<Post>, xs: List<F32>, ys: List<F32>, margins: List<F32> }

const block = 32

// This many cells are far more than a float's rounding can move a signpost.
const slack: F32 = 1.0

pub fn Posts.new(
  take all: List<Post>,
  width: ScreenSide,
  cell_size: CellSize,
  reach: Depth,
) -> Posts {
  padding = List.filled(all.size.round_up(block) - all.size, F32.nan())
  margins = all.map(post => {
    // Rounding can add a pixel to its height, and another to its width.
    aspect = F32(post.sprite.width) / F32(post.sprite.height)
    rounding = (aspect + 1.0) * F32(reach / steps_per_cell) / F32(width)
    1.01 * (aspect * F32(post.height) / F32(2 * cell_size) + rounding) + slack
  })

  Posts {
    xs: all.map(post => F32(post.x) / F32(cell)) + padding,
    ys: all.map(post => F32(post.y) / F32(cell)) + padding,
    margins: margins + padding,
    all,
  }
}

// Returns the indexes of some signposts, which include all that are in view.
simd fn Posts.near_view(self, view: View, reach: Depth) -> List<Size> {
  (x, y) = (F32(view.x) / F32(cell), F32(view.y) / F32(cell))
  (forward_x, forward_y) = (F32(view.forward_x) / F32(cell), F32(view.forward_y) / F32(cell))
  farthest = F32(reach / steps_per_cell) + slack
  var indexes = List<Size>()
  for i in 0..@xs.size / block {
    (xs, ys, margins) = (@xs.chunk(i, block), @ys.chunk(i, block), @margins.chunk(i, block))
    var found = masks.bitmask_x32(k => {
      (east, south) = (xs[k] - x, ys[k] - y)
      (ahead, right) = (east * forward_x + south * forward_y, south * forward_x - east * forward_y)
      (ahead >= -slack) & (ahead <= farthest) & (right.abs() <= ahead + margins[k])
    })

    while found != 0 {
      indexes.push(i * block + found.trailing_zeros())
      found &= found - 1
    }
  }

  indexes
}

// Where a sprite lies along one axis of the screen, and the part of that which is on the screen.
type Extent { start: Int, size: Int, first: u16, end: u16 }
  where size > 0 and start <= first and first < end and end <= start + size

fn Extent.of(start: Int, size: Int, screen_size: Size) -> Extent? {
  (first, end) = (max(start, 0), min(start + size, screen_size))
  if first < end { Extent { start, size, first: u16(first), end: u16(end) } } else { none }
}

// Returns which of a sprite's rows or columns is at the middle of a screen row or column.
fn Extent.source(self, at: Size, sprite_size: Size) -> Size {
  (2 * (at - @start) + 1) * sprite_size / (2 * @size)
}

// Does the same for a strip's columns, given the first. A column that's off the sprite gets 0.
// Floats divide in vectors, and the numbers are too small for rounding to reach a whole quotient.
inline fn Extent.sources(self, left: Size, covered: Lanes, sprite_size: ScreenSide) -> Lanes {
  (first, step) = (F64((2 * (left - @start) + 1) * sprite_size), F64(2 * sprite_size))
  divisor = F64(2 * @size)
  var sources = covered
  for k in 0..lanes {
    sources[k] &= u32(((first + step * F64(k)) / divisor).to_int_clamped(0, max_screen_side))
  }

  sources
}

// A signpost as it lies on the screen in one frame. `ahead` is its exact depth.
pub type Billboard { pub readonly index: Size, ahead: u32, across: Extent, down: Extent }

// Returns the signposts that are in view, nearest first. Some may be behind ridges.
pub fn Posts.project(self, view: View, reach: Depth, memory: TileMemory) -> List<Billboard> {
  indexes = @near_view(view, reach)
  var billboards = List<Billboard>()
  billboards.reserve(indexes.size)
  for index in indexes {
    post = @all[index]
    (ahead, right) = view.ahead_and_right(post.x, post.y)
    if not (depth_step <= ahead <= reach * depth_step) { continue }

    // However far away it is, a signpost gets a pixel.
    scale = scale_of(view.width, view.cell_size, ahead)
    height = max(rows_for(Int(post.height) * height_unit, scale), 1)
    width = max((height * post.sprite.width + post.sprite.height / 2) / post.sprite.height, 1)
    middle_twice = view.width + (right * view.width).floor_div(ahead)
    across = Extent.of((middle_twice - width + 1) >> 1, width, view.width) else continue

    // It stands on the ground as that's drawn, so a coarse tile neither buries nor strands it.
    foot = view.row_of(memory.height_at(post.x, post.y), scale)
    down = Extent.of(foot - height, height, view.height) else continue
    billboards.push(Billboard { index, ahead: u32(ahead), across, down })
  }

  billboards.sort_by_int(billboard => billboard.ahead)
  billboards
}

pub inline fn Billboard.depth(self) -> Depth { @ahead / depth_step }

fn Billboard.cost(self) -> Size {
  cycles.for_sprite(@across.end - @across.first, @down.end - @down.first)
}

// Returns how many of the first billboards fit in a number of cycles, and the cycles that they
// take.
pub fn affordable_billboards(billboards: [Billboard], allowance: Size) -> (Size, Size) {
  claim result.0 <= billboards.size and result.1 <= allowance

  var spent = 0
  for count, billboard in billboards {
    if billboard.cost() > allowance - spent { return (count, spent) }
    spent += billboard.cost()
  }

  (billboards.size, spent)
}

// Returns the first and last strips that a billboard crosses.
pub inline fn Billboard.strips(self) -> (u8, u8) {
  (u8(@across.first / lanes), u8((@across.end - 1) / lanes))
}

// Draws a signpost in one strip, wherever nothing nearer has been drawn, and returns whether any of
// it shows there. The cover is the strip's skyline at the signpost's depth.
pub inline fn Billboard.draw(
  self,
  posts: Posts,
  air: Air,
  backdrop: [u32],
  cover: Levels,
  strip_number: Size,
  edit strip: Strip,
) -> Bool {
  left = strip_number * lanes
  (first, end) = (u32(@across.first), u32(@across.end))
  var covered = [u32(left); lanes]
  for k in 0..lanes {
    x = covered[k] +% u32(k)
    covered[k] = if (first <= x) & (x < end) { u32.max_value() } else { 0 }
  }

  (bottom, top) = (backdrop.size - @down.end, backdrop.size - @down.first)
  if strip.hides(covered, bottom, top, cover) { return false }

  strip.extend(top, backdrop)
  sprite = posts.all[@index].sprite
  haze = air.haze_at(@depth())
  sprite_columns = @across.sources(left, covered, sprite.width)
  var colors = [u32(0); lanes], shows = false, last_row = -1
  for level in bottom..top {
    sprite_row = @down.source(backdrop.size - 1 - level, sprite.height)
    if sprite_row != last_row {
      texels = sprite.texels(sprite_columns, sprite_row)
      colors = haze.over(texels)
      for k in 0..lanes { colors[k] |= texels[k] & covered[k] & is_sprite }
      last_row = sprite_row
    }

    shows |= strip.draw_sprite_row(level, colors, cover)
  }

  shows
}
