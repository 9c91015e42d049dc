// What a frame shows, with its signposts. This is only for claims.

part proofs/picture

import ./billboard { Billboard }
import ./color { Color }
import ./fan { lanes }
import ./scene { Scene, shown_by, skyline_ends, skyline_rises }
import ./signposts { Posts }
import ./strip { is_sprite }
import ./view { depth_step }

// The billboards are the signposts that are in view, nearest first.
pub data Picture { scene: Scene, posts: read Posts, billboards: [Billboard] }

// Says that a pixel's ground is no farther away than a fixed-point distance.
pub spec fn is_ground_within(scene: Scene, column: Int, row: Int, ahead: Int) -> Bool {
  scene.is_ground(column, row) and scene.depth_shown(column, row) * depth_step <= ahead
}

// A billboard's color at a pixel, with the `is_sprite` flag, or 0 if it has none there.
pub spec fn Picture.sprite_color(self, at: Int, column: Int, row: Int) -> Int {
  billboard = @billboards.get(at) else return 0
  sprite = @posts.sprite_at(billboard.index) else return 0
  billboard.color(sprite, @scene.air, @scene.view.height, column, row)
}

// Nearer ground hides a signpost, and no other ground does.
pub spec fn Picture.is_unhidden(self, at: Int, column: Int, row: Int) -> Bool {
  @billboards.get(at) is some(billboard)
    and @sprite_color(at, column, row) != 0
    and not is_ground_within(@scene, column, row, billboard.ahead)
}

// The first billboard that's unhidden at a pixel, of those that are drawn.
pub spec fn Picture.front(self, drawn: Int, column: Int, row: Int) -> Int? {
  opaque

  claim if result is some(at) { 0 <= at < drawn and @is_unhidden(at, column, row) }

  if drawn <= 0 { return none }
  @front(drawn - 1, column, row)
    else (if @is_unhidden(drawn - 1, column, row) { drawn - 1 } else { none })
}

// A pixel, once this many billboards are drawn. A signpost's has the `is_sprite` flag.
pub spec fn Picture.pixel(self, drawn: Int, column: Int, row: Int) -> Int {
  opaque
  if @front(drawn, column, row) is some(at) {
    @sprite_color(at, column, row)
  } else {
    @scene.pixel(column, row)
  }
}

// Says that a billboard, if it's drawn, is in front at some pixel of these columns.
pub spec fn Picture.shows(self, at: Int, left: Int, end: Int) -> Bool {
  opaque
  any column in left..end {
    any row in 0..@scene.view.height { @is_in_front(at, column, row) }
  }
}

pub spec fn Picture.is_in_front(self, at: Int, column: Int, row: Int) -> Bool {
  @is_unhidden(at, column, row) and @front(at, column, row) is none
}

// The caller's indexes of those that show, nearest first.
pub spec fn Picture.shown(self, drawn: Int) -> [Size] {
  if not (0 < drawn <= @billboards.size) { return [] }
  nearer = @shown(drawn - 1)
  if @shows(drawn - 1, 0, @scene.view.width) {
    nearer + [@billboards[drawn - 1].index]
  } else {
    nearer
  }
}

// Says that these are the picture's pixels, row by row from the top left.
pub spec fn Picture.is_in(self, pixels: [Color], drawn: Int) -> Bool {
  (width, height) = (@scene.view.width, @scene.view.height)
  every x in 0..width {
    every y in 0..height {
      pixels.get(y * width + x) is some(color)
        and color == @pixel(drawn, x, height - 1 - y) % 0x100_0000
    }
  }
}
