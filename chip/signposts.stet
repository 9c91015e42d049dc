// Stands signposts on the terrain, and draws the parts of them that it doesn't hide.

import ./air { Air }
import ./cycles
import ./fan { lanes }
import ./landscape { Landscape }
import ./memory { Coordinate, TileMemory }
import ./sprite { Sprite }
import ./strip { Cover, Strip, is_sprite }
import ./view { Depth, View, cell, depth_step, height_unit, rows_for, scale_of, to_position }

pub data Signpost {
  x: F64,       // Cells east of the map's west edge.
  y: F64,       // Cells south of the map's north edge.
  height: u16,  // How tall the sprite stands, in the unit of the map's heights.
  sprite: Sprite,
}

// A signpost that's known to be on the map.
pub type Post { x: Coordinate, y: Coordinate, height: u16, sprite: Sprite }

// Returns none if the signpost is off the map, where it would have no ground to stand on.
pub fn Post.of(signpost: Signpost, land: Landscape) -> Post? {
  if not (0.0 <= signpost.x < F64(land.columns) and 0.0 <= signpost.y < F64(land.rows)) {
    return none
  }

  // Rounding mustn't carry a signpost over the edge.
  x = min(try to_position(signpost.x), land.columns * cell - 1)
  y = min(try to_position(signpost.y), land.rows * cell - 1)
  Post { x, y, height: signpost.height, sprite: signpost.sprite }
}

// Where a sprite lies along one axis of the screen, and the part of that which is on the screen.
type Extent { start: Int, size: Int, first: Size, end: Size }
  where size > 0 and start <= first and first < end and end <= start + size

fn Extent.of(start: Int, size: Int, screen_size: Size) -> Extent? {
  (first, end) = (max(start, 0), min(start + size, screen_size))
  if first < end { Extent { start, size, first, end } } else { none }
}

// Returns which of a sprite's rows or columns is at the middle of a screen row or column.
fn Extent.source(self, at: Size, sprite_size: Size) -> Size {
  (2 * (at - @start) + 1) * sprite_size / (2 * @size)
}

// A signpost as it lies on the screen in one frame. `ahead` is its exact depth.
pub type Billboard {
  pub readonly index: Size,
  pub readonly depth: Depth,
  ahead: Int,
  across: Extent,
  down: Extent,
}

// Returns the signposts that are in view, nearest first. Some may be behind ridges.
pub fn project(posts: [Post], view: View, reach: Depth, memory: TileMemory) -> List<Billboard> {
  var billboards = List<Billboard>()
  for index, post in posts {
    (ahead, right) = view.ahead_and_right(post.x, post.y)
    if not (depth_step <= ahead <= reach * depth_step) { continue }

    // However far away it is, a signpost gets a pixel.
    scale = scale_of(view.width, view.cell_size, ahead)
    height = max(rows_for(Int(post.height) * height_unit, scale), 1)
    width = max((height * post.sprite.width + post.sprite.height / 2) / post.sprite.height, 1)
    middle_twice = view.width + (right * view.width).floor_div(ahead)
    across = Extent.of((middle_twice - width + 1) >> 1, width, view.width) else continue

    // It stands on the ground as that's drawn, so a coarse tile neither buries nor strands it.
    foot = view.row_of(memory.height_at(post.x, post.y), scale)
    down = Extent.of(foot - height, height, view.height) else continue
    billboards.push(Billboard { index, depth: ahead / depth_step, ahead, across, down })
  }

  billboards.sort_by_int(billboard => billboard.ahead)
  billboards
}

fn Billboard.cost(self) -> Size {
  cycles.for_sprite(@across.end - @across.first, @down.end - @down.first)
}

// Returns how many of the first billboards fit in a number of cycles, and the cycles that they
// take.
pub fn affordable_billboards(billboards: [Billboard], allowance: Size) -> (Size, Size) {
  claim result.0 <= billboards.size and result.1 <= allowance

  var spent = 0
  for count, billboard in billboards {
    if billboard.cost() > allowance - spent { return (count, spent) }
    spent += billboard.cost()
  }

  (billboards.size, spent)
}

pub inline fn Billboard.crosses(self, strip_number: Size) -> Bool {
  (@across.first < (strip_number + 1) * lanes) & (strip_number * lanes < @across.end)
}

// Draws a signpost in one strip, wherever nothing nearer has been drawn, and returns whether any of
// it shows there.
pub inline fn Billboard.draw(
  self,
  post: Post,
  air: Air,
  backdrop: [u32],
  cover: Cover,
  strip_number: Size,
  edit strip: Strip,
) -> Bool {
  left = strip_number * lanes
  (first, end) = (max(@across.first - left, 0), min(@across.end - left, lanes))
  (bottom, top) = (backdrop.size - @down.end, backdrop.size - @down.first)

  var lowest = u32.max_value()
  for k in 0..lanes {
    clear_from = if cover.floor[k] > u32(bottom) { 0 } else { cover.skyline[k] }
    lowest = min(
      lowest,
      if (u32(first) <= u32(k)) & (u32(k) < u32(end)) { clear_from } else { u32.max_value() },
    )
  }

  if Int(lowest) >= top { return false }
  strip.extend(top, backdrop)
  haze = air.haze_at(@depth)
  var sprite_columns = [0; lanes], texels = [u32(0); lanes], colors = [u32(0); lanes]
  for k in first..end {
    sprite_columns[k] = @across.source(left + k, post.sprite.width)
  }

  var shows = false, last_row = -1
  for level in max(bottom, Int(lowest))..top {
    sprite_row = @down.source(backdrop.size - 1 - level, post.sprite.height)
    if sprite_row != last_row {
      for k in first..end {
        texels[k] =
          post.sprite.pixel(sprite_columns[k], sprite_row).map(color => color | is_sprite) else 0
      }

      colors = haze.over(texels)
      for k in 0..lanes { colors[k] |= texels[k] & is_sprite }
      last_row = sprite_row
    }

    shows |= strip.draw_sprite_row(level, colors, cover)
  }

  shows
}
