// What a frame shows, with its signposts and trails. This is only for claims.

part proofs/picture

import ./billboard { Billboard }
import ./color { Color }
import ./fan { lanes }
import ./marks { Mark }
import ./scene { Scene, shown_by, skyline_ends, skyline_rises }
import ./signposts { Posts }
import ./strip { is_sprite, is_trail }
import ./view { depth_step }

// `billboards` has the signposts that are in view, nearest first, and `marks` has the same for the
// marks that are laid along the trails.
pub data Picture {
  scene: Scene,
  posts: read Posts,
  billboards: [Billboard],
  laid: [Mark],
  marks: [Billboard],
}

// Says that a pixel's ground is no farther away than a fixed-point distance.
pub spec fn is_ground_within(scene: Scene, column: Int, row: Int, ahead: Int) -> Bool {
  scene.is_ground(column, row) and scene.depth_shown(column, row) * depth_step <= ahead
}

// A billboard's color at a pixel, with the `is_sprite` flag, or 0 if it has none there.
pub spec fn Picture.sprite_color(self, at: Int, column: Int, row: Int) -> Int {
  billboard = @billboards.get(at) else return 0
  sprite = @posts.sprite_at(billboard.index) else return 0
  billboard.color(sprite, @scene.air, @scene.view.height, column, row)
}

// Nearer ground hides a signpost, and no other ground does.
pub spec fn Picture.is_unhidden(self, at: Int, column: Int, row: Int) -> Bool {
  @billboards.get(at) is some(billboard)
    and @sprite_color(at, column, row) != 0
    and not is_ground_within(@scene, column, row, billboard.ahead)
}

// The first billboard that's unhidden at a pixel, of those that are drawn.
pub spec fn Picture.front(self, drawn: Int, column: Int, row: Int) -> Int? {
  opaque

  claim if result is some(at) { 0 <= at < drawn and @is_unhidden(at, column, row) }

  if drawn <= 0 { return none }
  @front(drawn - 1, column, row)
    else (if @is_unhidden(drawn - 1, column, row) { drawn - 1 } else { none })
}

// A pixel, once this many billboards are drawn. A signpost's has the `is_sprite` flag.
pub spec fn Picture.pixel(self, drawn: Int, column: Int, row: Int) -> Int {
  opaque
  if @front(drawn, column, row) is some(at) {
    @sprite_color(at, column, row)
  } else {
    @scene.pixel(column, row)
  }
}

// Says that a billboard, if it's drawn, is in front at some pixel of these columns.
pub spec fn Picture.shows(self, at: Int, left: Int, end: Int) -> Bool {
  opaque
  any column in left..end {
    any row in 0..@scene.view.height { @is_in_front(at, column, row) }
  }
}

pub spec fn Picture.is_in_front(self, at: Int, column: Int, row: Int) -> Bool {
  @is_unhidden(at, column, row) and @front(at, column, row) is none
}

// The caller's indexes of those that show, nearest first.
pub spec fn Picture.shown(self, drawn: Int) -> [Size] {
  if not (0 < drawn <= @billboards.size) { return [] }
  nearer = @shown(drawn - 1)
  if @shows(drawn - 1, 0, @scene.view.width) {
    nearer + [@billboards[drawn - 1].index]
  } else {
    nearer
  }
}

// A mark is solid. Nearer ground hides it, and no other ground does.
pub spec fn Picture.is_mark_unhidden(self, at: Int, column: Int, row: Int) -> Bool {
  @marks.get(at) is some(mark)
    and mark.covers(@scene.view.height, column, row)
    and not is_ground_within(@scene, column, row, mark.ahead)
}

// The first mark that's unhidden at a pixel, of those that are drawn.
pub spec fn Picture.front_mark(self, marked: Int, column: Int, row: Int) -> Int? {
  opaque

  claim if result is some(at) { 0 <= at < marked and @is_mark_unhidden(at, column, row) }

  if marked <= 0 { return none }
  @front_mark(marked - 1, column, row)
    else (if @is_mark_unhidden(marked - 1, column, row) { marked - 1 } else { none })
}

// A mark's color in the haze, with both flags.
pub spec fn Picture.mark_color(self, at: Int) -> Int {
  mark = @marks.get(at) else return is_sprite + is_trail
  color = @laid.get(mark.index)?.color else 0
  @scene.air.hazy(color, mark.ahead / depth_step) + is_sprite + is_trail
}

// A pixel, once this many signposts and marks are drawn. Any signpost is in front of any mark.
pub spec fn Picture.marked_pixel(self, drawn: Int, marked: Int, column: Int, row: Int) -> Int {
  opaque
  if @front(drawn, column, row) is none and @front_mark(marked, column, row) is some(at) {
    @mark_color(at)
  } else {
    @pixel(drawn, column, row)
  }
}

pub spec fn Picture.shows_trail(self, drawn: Int, marked: Int, column: Int, row: Int) -> Bool {
  @front(drawn, column, row) is none and @front_mark(marked, column, row) is not none
}

// How many of a column's rows, up to this one, show a trail.
pub spec fn Picture.trail_rows(self, drawn: Int, marked: Int, column: Int, end: Int) -> Int {
  opaque
  if end <= 0 { return 0 }
  @trail_rows(drawn, marked, column, end - 1) + Int(@shows_trail(drawn, marked, column, end - 1))
}

// The total for the columns from `left` up to `end`.
pub spec fn Picture.trail_pixels(self, drawn: Int, marked: Int, left: Int, end: Int) -> Int {
  range_list(left, end).sum(column => @trail_rows(drawn, marked, column, @scene.view.height))
}

// Says that these are the picture's pixels, row by row from the top left.
pub spec fn Picture.is_in(self, pixels: [Color], drawn: Int, marked: Int) -> Bool {
  (width, height) = (@scene.view.width, @scene.view.height)
  every x in 0..width {
    every y in 0..height {
      pixels.get(y * width + x) is some(color)
        and color == @marked_pixel(drawn, marked, x, height - 1 - y) % 0x100_0000
    }
  }
}
