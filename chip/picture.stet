// What a frame shows, with its signposts and trails. This is only for claims.

part proofs/picture

import ./billboard { Billboard }
import ./color { Color }
import ./fan { lanes }
import ./marks { Mark }
import ./scene { Scene, shown_by, skyline_ends, skyline_rises }
import ./signposts { Posts }
import ./strip { is_sprite, is_trail }
import ./view { depth_step }

// `signposts` has the signposts that are in view, nearest first, and `marks` has the same for the
// marks that are laid along the trails.
pub data Picture {
  scene: Scene,
  posts: read Posts,
  signposts: [Billboard],
  laid: [Mark],
  marks: [Billboard],
}

// Says that a pixel's ground is no farther away than a fixed-point distance.
pub spec fn is_ground_within(scene: Scene, column: Int, row: Int, ahead: Int) -> Bool {
  scene.is_ground(column, row) and scene.depth_shown(column, row) * depth_step <= ahead
}

// A signpost's color at a pixel, with the `is_sprite` flag, or 0 if it has none there.
pub spec fn Picture.signpost_color(self, at: Int, column: Int, row: Int) -> Int {
  signpost = @signposts.get(at) else return 0
  sprite = @posts.sprite_at(signpost.index) else return 0
  signpost.color(sprite, @scene.air, @scene.view.height, column, row)
}

// Nearer ground hides a signpost, and no other ground does.
pub spec fn Picture.is_signpost_unhidden(self, at: Int, column: Int, row: Int) -> Bool {
  @signposts.get(at) is some(signpost)
    and @signpost_color(at, column, row) != 0
    and not is_ground_within(@scene, column, row, signpost.ahead)
}

// The first signpost that's unhidden at a pixel, of those that are drawn.
pub spec fn Picture.front_signpost(self, drawn_signposts: Int, column: Int, row: Int) -> Int? {
  opaque

  claim if result is some(at) {
    0 <= at < drawn_signposts and @is_signpost_unhidden(at, column, row)
  }

  if drawn_signposts <= 0 { return none }
  @front_signpost(drawn_signposts - 1, column, row)
    else (if @is_signpost_unhidden(drawn_signposts - 1, column, row) {
      drawn_signposts - 1
    } else {
      none
    })
}

// A pixel, once this many signposts are drawn. A signpost's has the `is_sprite` flag.
pub spec fn Picture.pixel_with_signposts(self, drawn_signposts: Int, column: Int, row: Int) -> Int {
  opaque
  if @front_signpost(drawn_signposts, column, row) is some(at) {
    @signpost_color(at, column, row)
  } else {
    @scene.pixel(column, row)
  }
}

// Says that a signpost, if it's drawn, is in front at some pixel of these columns.
pub spec fn Picture.shows(self, at: Int, left: Int, end: Int) -> Bool {
  opaque
  any column in left..end {
    any row in 0..@scene.view.height { @is_in_front(at, column, row) }
  }
}

pub spec fn Picture.is_in_front(self, at: Int, column: Int, row: Int) -> Bool {
  @is_signpost_unhidden(at, column, row) and @front_signpost(at, column, row) is none
}

// The caller's indexes of those that show, nearest first.
pub spec fn Picture.shown(self, drawn_signposts: Int) -> [Size] {
  if not (0 < drawn_signposts <= @signposts.size) { return [] }
  nearer = @shown(drawn_signposts - 1)
  if @shows(drawn_signposts - 1, 0, @scene.view.width) {
    nearer + [@signposts[drawn_signposts - 1].index]
  } else {
    nearer
  }
}

// A mark is solid. Nearer ground hides it, and no other ground does.
pub spec fn Picture.is_mark_unhidden(self, at: Int, column: Int, row: Int) -> Bool {
  @marks.get(at) is some(mark)
    and mark.covers(@scene.view.height, column, row)
    and not is_ground_within(@scene, column, row, mark.ahead)
}

// The first mark that's unhidden at a pixel, of those that are drawn.
pub spec fn Picture.front_mark(self, drawn_marks: Int, column: Int, row: Int) -> Int? {
  opaque

  claim if result is some(at) { 0 <= at < drawn_marks and @is_mark_unhidden(at, column, row) }

  if drawn_marks <= 0 { return none }
  @front_mark(drawn_marks - 1, column, row)
    else (if @is_mark_unhidden(drawn_marks - 1, column, row) { drawn_marks - 1 } else { none })
}

// A mark's color in the haze, with both flags.
pub spec fn Picture.mark_color(self, at: Int) -> Int {
  mark = @marks.get(at) else return is_sprite + is_trail
  color = @laid.get(mark.index)?.color else 0
  @scene.air.hazy(color, mark.ahead / depth_step) + is_sprite + is_trail
}

// A pixel, once this many signposts and marks are drawn. Any signpost is in front of any mark.
pub spec fn Picture.pixel_with_marks(
  self,
  drawn_signposts: Int,
  drawn_marks: Int,
  column: Int,
  row: Int,
) -> Int {
  opaque
  if @front_signpost(drawn_signposts, column, row) is none
      and @front_mark(drawn_marks, column, row) is some(at) {
    @mark_color(at)
  } else {
    @pixel_with_signposts(drawn_signposts, column, row)
  }
}

pub spec fn Picture.shows_trail(
  self,
  drawn_signposts: Int,
  drawn_marks: Int,
  column: Int,
  row: Int,
) -> Bool {
  @front_signpost(drawn_signposts, column, row) is none
    and @front_mark(drawn_marks, column, row) is not none
}

// How many of a column's rows, up to this one, show a trail.
pub spec fn Picture.trail_rows(
  self,
  drawn_signposts: Int,
  drawn_marks: Int,
  column: Int,
  end: Int,
) -> Int {
  opaque
  if end <= 0 { return 0 }
  @trail_rows(drawn_signposts, drawn_marks, column, end - 1)
    + Int(@shows_trail(drawn_signposts, drawn_marks, column, end - 1))
}

// The total for the columns from `left` up to `end`.
pub spec fn Picture.trail_pixels(
  self,
  drawn_signposts: Int,
  drawn_marks: Int,
  left: Int,
  end: Int,
) -> Int {
  range_list(left, end)
    .sum(column => @trail_rows(drawn_signposts, drawn_marks, column, @scene.view.height))
}

// Says that these are the picture's pixels, row by row from the top left.
pub spec fn Picture.is_in(self, pixels: [Color], drawn_signposts: Int, drawn_marks: Int) -> Bool {
  (width, height) = (@scene.view.width, @scene.view.height)
  every x in 0..width {
    every y in 0..height {
      pixels.get(y * width + x) is some(color)
        and color == @pixel_with_marks(drawn_signposts, drawn_marks, x, height - 1 - y) % 0x100_0000
    }
  }
}
