// Finds the signposts that are in view, and stands them on the terrain.

import masks
import cpu/simd512
import ./billboard { Billboard, Extent, are_all, are_nearest_first, are_on_screen, nearest_first }
import ./coordinate { Coordinate, place_on }
import ./fan { lanes }
import ./landscape { CellSize, Landscape }
import ./memory { TileMemory }
import ./patch { height_bias }
import ./sprite { Sprite }
import ./view { Depth, ScreenSide, View, cell, depth_step, height_unit, scale_bits, steps_per_cell }

pub data Signpost {
  x: F64,       // Cells east of the map's west edge.
  y: F64,       // Cells south of the map's north edge.
  height: u16,  // How tall the sprite stands, in the unit of the map's heights.
  sprite: Sprite,
}

// A signpost that's known to be on the map.
pub type Post { x: Coordinate, y: Coordinate, height: u16, sprite: Sprite }

// Returns none if the signpost is off the map, where it would have no ground to stand on.
pub fn Post.of(signpost: Signpost, land: Landscape) -> Post? {
  (x, y) = try place_on(land, signpost.x, signpost.y)
  Post { x, y, height: signpost.height, sprite: signpost.sprite }
}

// A console's signposts. The lists of floats are for finding those that may be in view, and are
// padded to whole blocks. They have each one's place in cells, and how many cells it can be from
// the side of the view and still show.
pub type Posts { all: List<Post>, xs: List<F32>, ys: List<F32>, margins: List<F32> }

const block = 32

// This many cells are far more than a float's rounding can move a signpost.
const slack: F32 = 1.0

pub fn Posts.new(
  take all: List<Post>,
  width: ScreenSide,
  cell_size: CellSize,
  reach: Depth,
) -> Posts {
  claim identical(result.all, old all)

  padding = List.filled(all.size.round_up(block) - all.size, F32.nan())
  margins = all.map(post => {
    // Rounding can add a pixel to its height, and another to its width.
    aspect = F32(post.sprite.width) / F32(post.sprite.height)
    rounding = (aspect + 1.0) * F32(reach / steps_per_cell) / F32(width)
    1.01 * (aspect * F32(post.height) / F32(2 * cell_size) + rounding) + slack
  })

  Posts {
    xs: all.map(post => F32(post.x) / F32(cell)) + padding,
    ys: all.map(post => F32(post.y) / F32(cell)) + padding,
    margins: margins + padding,
    all,
  }
}

pub fn Posts.sprite(self, index: Size) -> read Sprite { @all[index].sprite }

pub spec fn Posts.sprite_at(self, index: Int) -> Sprite? {
  if 0 <= index < @all.size { @all[index].sprite } else { none }
}

// Says that these have the caller's sprites, in the caller's order.
pub spec fn Posts.are_of(self, signs: [Signpost]) -> Bool {
  @all.size == signs.size and every i, sign in signs { identical(@all[i].sprite, sign.sprite) }
}

// Returns the indexes of some signposts, which include all that are in view.
simd fn Posts.near_view(self, view: View, reach: Depth) -> List<Size> {
  (x, y) = (F32(view.x) / F32(cell), F32(view.y) / F32(cell))
  (forward_x, forward_y) = (F32(view.forward_x) / F32(cell), F32(view.forward_y) / F32(cell))
  farthest = F32(reach / steps_per_cell) + slack
  var indexes = List<Size>()
  for i in 0..@xs.size / block {
    (xs, ys, margins) = (@xs.chunk(i, block), @ys.chunk(i, block), @margins.chunk(i, block))
    var found = masks.bitmask_x32(k => {
      (east, south) = (xs[k] - x, ys[k] - y)
      (ahead, right) = (east * forward_x + south * forward_y, south * forward_x - east * forward_y)
      (ahead >= -slack) & (ahead <= farthest) & (right.abs() <= ahead + margins[k])
    })

    while found != 0 {
      indexes.push(i * block + found.trailing_zeros())
      found &= found - 1
    }
  }

  indexes
}

// Returns the signposts that are in view, nearest first. Some may be behind ridges.
pub simd fn Posts.project(self, view: View, reach: Depth, memory: TileMemory) -> List<Billboard> {
  claim are_nearest_first(result)
    and are_on_screen(result, view.width)
    and are_all(result, :signpost)

  simd512.enable()
  indexes = @near_view(view, reach)
  var billboards = List<Billboard>()
  billboards.reserve(indexes.size)
  for batch in indexes.chunks(lanes) {
    invariant are_on_screen(billboards, view.width) and are_all(billboards, :signpost)

    shapes = @shapes(batch, view, memory)
    for k, index in batch {
      ahead = whole(shapes.aheads[k])
      if not (depth_step <= ahead <= reach * depth_step) { continue }
      across = Extent.of(whole(shapes.lefts[k]), whole(shapes.widths[k]), view.width) else continue

      // It stands on the ground as that's drawn, so a coarse tile neither buries nor strands it.
      ground = Int(shapes.grounds[k]) + height_bias * height_unit
      (foot, height) = (view.row_of(ground, whole(shapes.scales[k])), whole(shapes.heights[k]))
      down = Extent.of(foot - height, height, view.height) else continue
      billboards.push(Billboard { kind: :signpost, index, ahead: u32(ahead), across, down })
    }
  }

  nearest_first(billboards)
}

type Floats = [F64; lanes]

// The fixed-point distances of a batch of signposts, their rectangles, and the ground under them.
data Shapes {
  aheads: Floats,
  scales: Floats,
  lefts: Floats,
  widths: Floats,
  heights: Floats,
  grounds: [i32; lanes],
}

inline fn whole(number: F64) -> Int {
  number.to_int() else panic("it's finite for a signpost that's ahead")
}

// Floats divide in vectors, where integers don't. They give the same answers here, since nothing
// has over 50 bits, and rounding thus can't carry a quotient past a whole number.
inline fn Posts.shapes(self, batch: [Size], view: View, memory: TileMemory) -> Shapes {
  var xs = [u32(0); lanes]
  var ys = [u32(0); lanes]
  var tall = [i32(0); lanes]
  var columns = [i32(1); lanes]
  var rows = [i32(1); lanes]
  for k, index in batch {
    post = @all[index]
    (xs[k], ys[k], tall[k]) = (u32(post.x), u32(post.y), post.height)
    (columns[k], rows[k]) = (i32(post.sprite.width), i32(post.sprite.height))
  }

  spots = memory.locate(memory.pages_at(xs, ys, [u32.max_value(); lanes]), xs, ys)
  var aheads = [0.0; lanes]
  var scales = [0.0; lanes]
  var lefts = [0.0; lanes]
  var widths = [0.0; lanes]
  var heights = [0.0; lanes]
  (forward_x, forward_y, screen) =
    (F64(view.forward_x) / F64(cell), F64(view.forward_y) / F64(cell), F64(view.width))
  for k in 0..lanes {
    (east, south) = (F64(i32.wrap(xs[k])) - F64(view.x), F64(i32.wrap(ys[k])) - F64(view.y))
    aheads[k] = (east * forward_x + south * forward_y).floor()
    right = (south * forward_x - east * forward_y).floor()
    scales[k] =
      (screen * F64(depth_step << (scale_bits - 8)) / (aheads[k] * F64(view.cell_size))).floor()

    // However far away it is, a signpost gets a pixel.
    height = (F64(tall[k]) * scales[k] / F64(1 << (scale_bits - 8)) + 0.5).floor()
    heights[k] = if height > 1.0 { height } else { 1.0 }
    width = ((heights[k] * F64(columns[k]) + F64(rows[k] >> 1)) / F64(rows[k])).floor()
    widths[k] = if width > 1.0 { width } else { 1.0 }
    lefts[k] = ((screen + (right * screen / aheads[k]).floor() - widths[k] + 1.0) * 0.5).floor()
  }

  Shapes { aheads, scales, lefts, widths, heights, grounds: memory.heights_at(spots) }
}
