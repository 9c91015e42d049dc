part of picture

// The rows under a signpost's cover are just those whose ground is no farther away than it is.
pub proof fn cover_is_nearer_ground(scene: Scene, column: Int, row: Int, ahead: Int) {
  require 0 <= ahead

  spec depth = ahead / depth_step
  claim is_ground_within(scene, column, row, ahead)
    == (scene.floor(column) <= row < scene.skyline(column, depth))

  skyline_ends(scene, column, depth)
  if scene.floor(column) <= row < scene.skyline(column, depth) {
    shown_by(scene, column, row, depth)
  }

  if is_ground_within(scene, column, row, ahead) {
    shown_by(scene, column, row, scene.exit(column))
    skyline_rises(scene, column, scene.depth_shown(column, row), depth)
  }
}

pub proof fn has_no_sprites(picture: Picture, column: Int, row: Int) {
  claim picture.pixel(0, column, row) == picture.scene.pixel(column, row)

  unfold picture.pixel(0, column, row)
}

pub proof fn adds_billboard(picture: Picture, at: Int, column: Int, row: Int) {
  require 0 <= at
  claim picture.pixel(at + 1, column, row)
    == if picture.is_in_front(at, column, row) {
      picture.sprite_color(at, column, row)
    } else {
      picture.pixel(at, column, row)
    }

  unfold picture.front(at + 1, column, row)
  unfold picture.pixel(at + 1, column, row)
  unfold picture.pixel(at, column, row)
}

pub proof fn flag_marks_sprite(picture: Picture, drawn: Int, column: Int, row: Int) {
  require picture.scene.is_consistent()
  claim (picture.pixel(drawn, column, row) < is_sprite)
    == (picture.front(drawn, column, row) is none)

  unfold picture.pixel(drawn, column, row)
  if picture.scene.is_ground(column, row) {
    shown_by(picture.scene, column, row, picture.scene.exit(column))
    color_is_plain(picture.scene, column, picture.scene.depth_shown(column, row))
  }
}

pub spec fn Picture.crosses(self, at: Int, strip_number: Int) -> Bool {
  @billboards.get(at) is some(billboard)
    and billboard.across.first / lanes <= strip_number <= (billboard.across.end - 1) / lanes
}

// Billboards that don't cross a strip change nothing in it.
pub proof fn skips_billboards(
  picture: Picture,
  from: Int,
  to: Int,
  strip_number: Int,
  k: Int,
  row: Int,
) {
  require 0 <= from <= to,
    0 <= k < lanes,
    0 <= strip_number,
    every at in from..to { not picture.crosses(at, strip_number) }
  decreases to - from
  claim picture.pixel(to, strip_number * lanes + k, row)
    == picture.pixel(from, strip_number * lanes + k, row)

  if from < to {
    skips_billboards(picture, from, to - 1, strip_number, k, row)
    adds_billboard(picture, to - 1, strip_number * lanes + k, row)
  }
}

pub proof fn shows_only_where_it_crosses(picture: Picture, at: Int, strip_number: Int) {
  require 0 <= strip_number, not picture.crosses(at, strip_number)
  claim not picture.shows(at, strip_number * lanes, (strip_number + 1) * lanes)

  unfold picture.shows(at, strip_number * lanes, (strip_number + 1) * lanes)
}

pub proof fn shows_in_either(picture: Picture, at: Int, middle: Int, end: Int) {
  require 0 <= middle <= end
  claim picture.shows(at, 0, end)
    == (picture.shows(at, 0, middle) or picture.shows(at, middle, end))

  unfold picture.shows(at, 0, end)
  unfold picture.shows(at, 0, middle)
  unfold picture.shows(at, middle, end)
}

// No billboard reaches the columns that pad the last strip.
pub proof fn shows_on_screen(picture: Picture, at: Int, end: Int) {
  require are_on_screen(picture.billboards, picture.scene.view.width),
    picture.scene.view.width <= end
  claim picture.shows(at, 0, end) == picture.shows(at, 0, picture.scene.view.width)

  unfold picture.shows(at, 0, end)
  unfold picture.shows(at, 0, picture.scene.view.width)
}
