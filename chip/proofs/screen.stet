part of screen

spec fn StripRanges.are_of(self, billboards: [Billboard]) -> Bool {
  @firsts.size == @lasts.size
    and @firsts.size % block == 0
    and billboards.size <= @firsts.size
    and every at in 0..@firsts.size {
      if at < billboards.size {
        @firsts[at] == billboards[at].across.first / lanes
          and @lasts[at] == (billboards[at].across.end - 1) / lanes
      } else {
        @firsts[at] > @lasts[at]
      }
    }
}

// Says that these are the billboards before `end` that cross a strip, in order.
spec fn are_crossing(crossing: [Size], billboards: [Billboard], number: Int, end: Int) -> Bool {
  (every j in 0..crossing.size {
    crossing[j] < end and crosses(billboards, crossing[j], number)
  })
    and (every j in 0..crossing.size {
      every i in 0..j { crossing[i] < crossing[j] }
    })
    and every at in 0..end {
      not crosses(billboards, at, number) or any j in 0..crossing.size { crossing[j] == at }
    }
}

// Says that a strip has a picture's terrain, and this many of its signposts and marks.
spec fn has_pixels(
  strip: Strip,
  picture: Picture,
  number: Int,
  drawn_signposts: Int,
  drawn_marks: Int,
) -> Bool {
  opaque
  every k in 0..lanes {
    every row in 0..picture.scene.view.height {
      strip.pixel(row, k, picture.scene.backdrop)
        == picture.pixel_with_marks(drawn_signposts, drawn_marks, number * lanes + k, row)
    }
  }
}

spec fn are_shown(shown: [Size], picture: Picture, number: Int, drawn_signposts: Int) -> Bool {
  every at: Size {
    shown.has(at)
      == (at < drawn_signposts and picture.shows(at, number * lanes, (number + 1) * lanes))
  }
}

spec fn Panel.holds_picture(
  self,
  picture: Picture,
  number: Int,
  drawn_signposts: Int,
  drawn_marks: Int,
) -> Bool {
  opaque
  are_crossing(@crossing_signposts, picture.signposts, number, picture.signposts.size)
    and are_crossing(@crossing_marks, picture.marks, number, picture.marks.size)
    and @covers.size == @depths.size
    and picture.scene.are_covers(@covers, number * lanes, @depths)
    and (every k in 0..lanes { @strip.floor[k] == picture.scene.floor(number * lanes + k) })
    and has_pixels(@strip, picture, number, drawn_signposts, drawn_marks)
    and are_shown(@shown, picture, number, drawn_signposts)
}

proof fn has_terrain(strip: Strip, picture: Picture, number: Int) {
  require every k in 0..lanes {
    every row in 0..picture.scene.view.height {
      strip.pixel(row, k, picture.scene.backdrop) == picture.scene.pixel(number * lanes + k, row)
    }
  }

  claim has_pixels(strip, picture, number, 0, 0)
}

// How many signposts and marks are drawn, once some of one kind are. Signposts go first.
spec fn counts_with(kind: Kind, count: Int, drawn_signposts: Int) -> (Int, Int) {
  if kind is :signpost { (count, 0) } else { (drawn_signposts, count) }
}

spec fn has_layer(
  strip: Strip,
  shown: [Size],
  picture: Picture,
  number: Int,
  kind: Kind,
  count: Int,
  drawn_signposts: Int,
) -> Bool {
  (signposts, marks) = counts_with(kind, count, drawn_signposts)
  has_pixels(strip, picture, number, signposts, marks)
    and are_shown(shown, picture, number, signposts)
}

proof fn skips_others(
  strip: Strip,
  shown: [Size],
  picture: Picture,
  number: Int,
  kind: Kind,
  from: Int,
  to: Int,
  drawn_signposts: Int,
) {
  spec billboards = if kind is :signpost { picture.signposts } else { picture.marks }

  require 0 <= from <= to, 0 <= number, every at in from..to { not crosses(billboards, at, number) }
  require has_layer(strip, shown, picture, number, kind, from, drawn_signposts)

  claim has_layer(strip, shown, picture, number, kind, to, drawn_signposts)

  (signposts, marks) = counts_with(kind, to, drawn_signposts)
  prove every k in 0..lanes {
    every row in 0..picture.scene.view.height {
      strip.pixel(row, k, picture.scene.backdrop)
        == picture.pixel_with_marks(signposts, marks, number * lanes + k, row)
    }
  } by {
    if kind is :signpost {
      skips_signposts(picture, from, to, number, k, row)
    } else {
      skips_marks(picture, from, to, number, k, row)
    }
  }
}

proof fn draws_signpost(
  before: Strip,
  after: Strip,
  picture: Picture,
  number: Int,
  at: Int,
  face: Face,
  cover: Levels,
  shows: Bool,
) {
  require picture.scene.is_consistent(),
    0 <= at < picture.signposts.size,
    has_pixels(before, picture, number, at, 0)

  spec scene = picture.scene
  spec billboard = picture.signposts[at]
  spec left = number * lanes

  require picture.posts.sprite_at(billboard.index) is some(own)
    and face is :sprite(sprite)
    and identical(own, sprite)
  require scene.is_skyline(cover, left, billboard.ahead / depth_step),
    every k in 0..lanes { before.floor[k] == scene.floor(left + k) }
  require every k in 0..lanes {
    every row in 0..scene.view.height {
      color = billboard.face_color(face, scene.air, scene.view.height, left + k, row)
      after.pixel(row, k, scene.backdrop)
        == if goes_in(before, scene.backdrop, cover, row, k, color) {
          color
        } else {
          Int(before.pixel(row, k, scene.backdrop))
        }
    }
  }

  require shows == any row in 0..scene.view.height {
    billboard.shows_in_row(face, scene.air, scene.backdrop, cover, left, before, row)
  }

  claim has_pixels(after, picture, number, at + 1, 0)
    and shows == picture.shows(at, left, (number + 1) * lanes)

  unfold has_pixels(before, picture, number, at, 0)
  prove every k in 0..lanes {
    every row in 0..scene.view.height {
      goes_in(
        before,
        scene.backdrop,
        cover,
        row,
        k,
        billboard.face_color(face, scene.air, scene.view.height, left + k, row),
      ) == picture.is_in_front(at, left + k, row)
    }
  } by {
    cover_is_nearer_ground(scene, left + k, row, billboard.ahead)
    flag_tells_signpost(picture, at, left + k, row)
  }

  unfold has_pixels(after, picture, number, at + 1, 0)
  prove every k in 0..lanes {
    every row in 0..scene.view.height {
      after.pixel(row, k, scene.backdrop) == picture.pixel_with_marks(at + 1, 0, left + k, row)
    }
  }
}

spec fn Panel.has_counted_trail(
  self,
  picture: Picture,
  number: Int,
  drawn_signposts: Int,
  drawn_marks: Int,
) -> Bool {
  every k in 0..lanes {
    @trail_rows[k] == picture.trail_rows(
      drawn_signposts,
      drawn_marks,
      number * lanes + k,
      picture.scene.view.height,
    )
  }
}

proof fn draws_mark(
  before: Strip,
  after: Strip,
  picture: Picture,
  number: Int,
  drawn_signposts: Int,
  at: Int,
  face: Face,
  cover: Levels,
) {
  require picture.scene.is_consistent(),
    0 <= at < picture.marks.size,
    has_pixels(before, picture, number, drawn_signposts, at)

  spec scene = picture.scene
  spec mark = picture.marks[at]
  spec left = number * lanes

  require picture.laid.get(mark.index) is some(own) and face is :solid(solid) and solid == own.color
  require scene.is_skyline(cover, left, mark.ahead / depth_step),
    every k in 0..lanes { before.floor[k] == scene.floor(left + k) }
  require every k in 0..lanes {
    every row in 0..scene.view.height {
      color = mark.face_color(face, scene.air, scene.view.height, left + k, row)
      after.pixel(row, k, scene.backdrop)
        == if goes_in(before, scene.backdrop, cover, row, k, color) {
          color
        } else {
          Int(before.pixel(row, k, scene.backdrop))
        }
    }
  }

  claim has_pixels(after, picture, number, drawn_signposts, at + 1)

  prove every k in 0..lanes {
    every row in 0..scene.view.height {
      after.pixel(row, k, scene.backdrop)
        == picture.pixel_with_marks(drawn_signposts, at + 1, left + k, row)
    }
  } by {
    cover_is_nearer_ground(scene, left + k, row, mark.ahead)
    flags_tell_layer(picture, drawn_signposts, at, left + k, row)
  }
}

proof fn counts_trail(
  strip: Strip,
  picture: Picture,
  number: Int,
  drawn_signposts: Int,
  drawn_marks: Int,
  k: Int,
  end: Int,
) {
  require picture.scene.is_consistent(),
    has_pixels(strip, picture, number, drawn_signposts, drawn_marks)
  require 0 <= k < lanes, 0 <= end <= picture.scene.view.height
  decreases end
  claim strip.trail_rows(k, end, picture.scene.backdrop)
    == picture.trail_rows(drawn_signposts, drawn_marks, number * lanes + k, end)

  if end > 0 {
    counts_trail(strip, picture, number, drawn_signposts, drawn_marks, k, end - 1)
    flags_tell_layer(picture, drawn_signposts, drawn_marks, number * lanes + k, end - 1)
  }
}

// The color of a pixel, counting row by row from the top left.
spec fn Screen.color_at(self, i: Int, backdrop: [u32]) -> Int {
  opaque
  (x, row) = (i % @width, @height - 1 - i / @width)
  if 0 <= x / lanes < @panels.size {
    @panels[x / lanes].strip.pixel(row, x % lanes, backdrop) % 0x100_0000
  } else {
    0
  }
}

pub spec fn Screen.is_read_out(self, pixels: [Color], backdrop: [u32]) -> Bool {
  pixels.size == @width * @height
    and every i in 0..pixels.size { pixels[i] == @color_at(i, backdrop) }
}

proof fn reads_strip(screen: Screen, y: Int, number: Int, backdrop: [u32], colors: [Color; lanes]) {
  require 0 <= y, 0 <= number < screen.panels.size
  require every k in 0..lanes {
    colors[k] == screen.panels[number].strip.pixel(screen.height - 1 - y, k, backdrop) % 0x100_0000
  }

  spec first = y * screen.width + number * lanes
  claim every i in first..min(first + lanes, (y + 1) * screen.width) {
    colors[i - first] == screen.color_at(i, backdrop)
  }
}

proof fn whole_rows(start: Int, size: Int, width: Int, height: Int) {
  require 0 < width,
    0 <= start < width * height,
    start % (8 * width) == 0,
    size == min(8 * width, width * height - start)
  claim start / width * width == start and size % width == 0

  // Each band starts on a multiple of 8 rows.
  row_of_points(8, width)
}

pub proof fn reads_picture(
  screen: Screen,
  picture: Picture,
  drawn_signposts: Int,
  drawn_marks: Int,
  pixels: [Color],
) {
  require screen.holds_picture(picture, drawn_signposts, drawn_marks),
    screen.is_read_out(pixels, picture.scene.backdrop)
  claim picture.is_in(pixels, drawn_signposts, drawn_marks)

  // Each pixel was read from its own row of the strip that has its column.
  prove every x in 0..screen.width {
    every y in 0..screen.height {
      pixels.get(y * screen.width + x) is some(color)
        and color
          == picture.pixel_with_marks(drawn_signposts, drawn_marks, x, screen.height - 1 - y)
            % 0x100_0000
    }
  } by {
    unfold screen.color_at(y * screen.width + x, picture.scene.backdrop)
  }
}
