part of picture

// The rows under a signpost's cover are just those whose ground is no farther away than it is.
pub proof fn cover_is_nearer_ground(scene: Scene, column: Int, row: Int, ahead: Int) {
  require 0 <= ahead

  spec depth = ahead / depth_step
  claim is_ground_within(scene, column, row, ahead)
    == (scene.floor(column) <= row < scene.skyline(column, depth))

  skyline_ends(scene, column, depth)

  if is_ground_within(scene, column, row, ahead) {
    shown_by(scene, column, row, scene.exit(column))
    skyline_rises(scene, column, scene.depth_shown(column, row), depth)
  }
}

pub proof fn flag_tells_signpost(picture: Picture, drawn_signposts: Int, column: Int, row: Int) {
  require picture.scene.is_consistent()
  claim (picture.pixel_with_signposts(drawn_signposts, column, row) < is_sprite)
    == (picture.front_signpost(drawn_signposts, column, row) is none)
}

pub spec fn crosses(billboards: [Billboard], at: Int, strip_number: Int) -> Bool {
  billboards.get(at) is some(billboard)
    and billboard.across.first / lanes <= strip_number <= (billboard.across.end - 1) / lanes
}

// Signposts that don't cross a strip change nothing in it.
pub proof fn skips_signposts(
  picture: Picture,
  from: Int,
  to: Int,
  strip_number: Int,
  k: Int,
  row: Int,
) {
  require 0 <= from <= to,
    0 <= k < lanes,
    0 <= strip_number,
    every at in from..to { not crosses(picture.signposts, at, strip_number) }
  decreases to - from
  claim picture.pixel_with_signposts(to, strip_number * lanes + k, row)
    == picture.pixel_with_signposts(from, strip_number * lanes + k, row)

  if from < to { skips_signposts(picture, from, to - 1, strip_number, k, row) }
}

pub proof fn shows_in_either(picture: Picture, at: Int, middle: Int, end: Int) {
  require 0 <= middle <= end
  claim picture.shows(at, 0, end)
    == (picture.shows(at, 0, middle) or picture.shows(at, middle, end))
}

// The flags say whether a pixel shows a mark, a signpost or neither.
pub proof fn flags_tell_layer(
  picture: Picture,
  drawn_signposts: Int,
  drawn_marks: Int,
  column: Int,
  row: Int,
) {
  require picture.scene.is_consistent()

  spec pixel = picture.pixel_with_marks(drawn_signposts, drawn_marks, column, row)
  claim (pixel >= is_sprite + is_trail)
    == picture.shows_trail(drawn_signposts, drawn_marks, column, row)
  claim (pixel < is_sprite)
    == (picture.front_signpost(drawn_signposts, column, row) is none
      and picture.front_mark(drawn_marks, column, row) is none)
}

// Marks that don't cross a strip change nothing in it.
pub proof fn skips_marks(
  picture: Picture,
  from: Int,
  to: Int,
  strip_number: Int,
  k: Int,
  row: Int,
) {
  require 0 <= from <= to, 0 <= k < lanes, 0 <= strip_number
  require every at in from..to { not crosses(picture.marks, at, strip_number) }
  decreases to - from
  claim picture.front_mark(to, strip_number * lanes + k, row)
    == picture.front_mark(from, strip_number * lanes + k, row)

  if from < to { skips_marks(picture, from, to - 1, strip_number, k, row) }
}
