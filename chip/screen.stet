// The screen, as strips that are drawn on all cores and then read out row by row.

part proofs/screen

import masks
import cpu/simd
import ./billboard { Billboard, Face, Kind, are_nearest_first, are_on_screen, goes_in }
import ./color { Color }
import ./detail { planned_samples }
import ./fan { Lanes, lanes }
import ./frame { many_pixels }
import ./march { Tally, march }
import ./memory { row_of_points }
import ./picture {
  Picture, cover_is_nearer_ground, crosses, flag_tells_signpost, flags_tell_layer, skips_marks,
  shows_in_either, skips_signposts,
}
import ./scene { takes_no_more }
import ./skyline { has_bit, lowest_bit }
import ./strip { Levels, Strip, is_sprite, is_trail }
import ./view { Depth, ScreenSide, View, depth_step }

// A strip, and the signposts and marks that cross it, as positions among those in view. `depths`
// has all of their depths in rising order, and each of those has a cover.
type Panel {
  strip: Strip,
  tally: Tally = Tally {},
  crossing_signposts: List<Size> = [],
  crossing_marks: List<Size> = [],
  depths: List<Depth> = [],
  covers: List<Levels> = [],
  shown: List<Size> = [],
  trail_rows: Lanes = [0; lanes],
}

pub type Screen {
  pub readonly width: ScreenSide,
  pub readonly height: ScreenSide,
  panels: List<Panel>,
}
  claim @panels.size == (@width + lanes - 1) / lanes
  claim every panel in @panels {
    panel.strip.height() == @height and panel.strip.has_no_span_starts()
  }
  claim every pub method { @width == old @width and @height == old @height }

pub spec fn Screen.is_for(self, view: View) -> Bool {
  @width == view.width and @height == view.height
}

pub fn Screen.new(width: ScreenSide, height: ScreenSide) -> Screen {
  Screen {
    width,
    height,
    panels: List.filled(width.ceil_div(lanes), Panel { strip: Strip.new(height) }),
  }
}

// Says that the screen has a picture's terrain, and this many of its signposts and marks.
pub spec fn Screen.holds_picture(
  self,
  picture: Picture,
  drawn_signposts: Int,
  drawn_marks: Int,
) -> Bool {
  @is_for(picture.scene.view) and every number, panel in @panels {
    panel.holds_picture(picture, number, drawn_signposts, drawn_marks)
  }
}

// Draws the terrain, and the signposts that have cycles reserved. The others can be added
// afterward.
pub fn Screen.draw(edit self, picture: Picture, reserved_signposts: Size) -> Tally {
  spec fan = picture.scene.fan
  spec sharp = picture.scene.sharp
  proved require picture.scene.is_consistent() and @is_for(picture.scene.view)
  proved require are_nearest_first(picture.signposts)
    and reserved_signposts <= picture.signposts.size
  claim @holds_picture(picture, reserved_signposts, 0)
    and result.is_of(picture.scene, 0, fan.exits.size)

  // The march takes no more samples than its plan.
  claim result.samples <= planned_samples(fan.entries, fan.exits, sharp) by {
    takes_no_more(picture.scene, fan.exits.size)
  }

  (signpost_ranges, mark_ranges) =
    (StripRanges.of(picture.signposts), StripRanges.of(picture.marks))
  @panels.parallel_each((number, edit panel) => {
    invariant @panels.size == (@width + lanes - 1) / lanes
    invariant every each in @panels {
      each.strip.height() == @height and each.strip.has_no_span_starts()
    }

    invariant every i in 0..number {
      @panels[i].holds_picture(picture, i, reserved_signposts, 0)
        and @panels[i].tally.is_of(picture.scene, i * lanes, (i + 1) * lanes)
    }

    panel.draw_terrain(picture, number, signpost_ranges, mark_ranges)
    panel.draw_signposts(picture, number, 0, reserved_signposts)
  })

  var total = Tally {}
  for number, panel in @panels {
    invariant total.is_of(picture.scene, 0, number * lanes)

    total.samples += panel.tally.samples
    total.terrain_pixels += panel.tally.terrain_pixels
    total.coarse_pixels += panel.tally.coarse_pixels
  }

  total
}

// Draws the signposts from `first` up to `end`.
pub fn Screen.add_signposts(edit self, picture: Picture, first: Size, end: Size) {
  proved require picture.scene.is_consistent()
    and @holds_picture(picture, first, 0)
    and first <= end <= picture.signposts.size
  claim @holds_picture(picture, end, 0)

  if first == end { return }
  @panels.parallel_each((number, edit panel) => {
    invariant every i, each in @panels {
      each.holds_picture(picture, i, if i < number { end } else { first }, 0)
    }

    panel.draw_signposts(picture, number, first, end)
  })
}

// Draws the first marks, and returns how many pixels show them. The signposts are all drawn by now,
// which keeps them in front.
pub fn Screen.add_marks(
  edit self,
  picture: Picture,
  drawn_signposts: Size,
  drawn_marks: Size,
) -> Size {
  proved require picture.scene.is_consistent() and @holds_picture(picture, drawn_signposts, 0)
  claim @holds_picture(picture, drawn_signposts, drawn_marks)
  claim result == picture.trail_pixels(drawn_signposts, drawn_marks, 0, @width)

  if drawn_marks == 0 {
    prove every column in 0..@width { picture.trail_rows(drawn_signposts, 0, column, @height) == 0 }

    return 0
  }

  @panels.parallel_each((number, edit panel) => {
    invariant every i in 0..number {
      @panels[i].holds_picture(picture, i, drawn_signposts, drawn_marks)
        and @panels[i].has_counted_trail(picture, i, drawn_signposts, drawn_marks)
    }

    panel.draw_marks(picture, number, drawn_signposts, drawn_marks)
  })

  var total = 0
  for column in 0..@width {
    invariant total == picture.trail_pixels(drawn_signposts, drawn_marks, 0, column)

    total += @panels[column / lanes].trail_rows[column % lanes]
  }

  total
}

// The first and last strips that each billboard crosses, padded to whole blocks with empty ones.
data StripRanges { firsts: List<u8>, lasts: List<u8> }

const block = 64

fn StripRanges.of(billboards: [Billboard]) -> StripRanges {
  claim result.are_of(billboards)

  size = billboards.size.round_up(block)
  var ranges = StripRanges { firsts: List.filled(size, 1), lasts: List.filled(size, 0) }
  for i, billboard in billboards { (ranges.firsts[i], ranges.lasts[i]) = billboard.strips() }

  ranges
}

fn Panel.draw_terrain(
  edit self,
  picture: Picture,
  number: Size,
  signpost_ranges: StripRanges,
  mark_ranges: StripRanges,
) {
  proved require picture.scene.is_consistent()
    and are_nearest_first(picture.signposts)
    and signpost_ranges.are_of(picture.signposts)
    and mark_ranges.are_of(picture.marks)
  proved require @strip.height() == picture.scene.view.height and @strip.has_no_span_starts()
  claim @strip.height() == picture.scene.view.height and @strip.has_no_span_starts()
  claim @holds_picture(picture, number, 0, 0)
    and @tally.is_of(picture.scene, number * lanes, (number + 1) * lanes)

  find_crossing(picture.signposts, u8(number), signpost_ranges, edit @crossing_signposts)
  find_crossing(picture.marks, u8(number), mark_ranges, edit @crossing_marks)
  @depths.clear()
  @covers.clear()
  @shown.clear()
  for i, at in @crossing_signposts {
    invariant @depths.size == i and every j in 0..i {
      @depths[j] == picture.signposts[@crossing_signposts[j]].ahead / depth_step
    }

    @depths.push(picture.signposts[at].depth())
  }

  // Many marks may share a depth, and they need only one cover.
  for at in @crossing_marks {
    depth = picture.marks[at].depth()
    if @depths.last() != depth { @depths.push(depth) }
  }

  if not @crossing_marks.is_empty() { @depths.sort() }
  @tally = march(picture.scene, number, @depths, edit @covers, edit @strip)
  prove has_pixels(@strip, picture, number, 0, 0) by { has_terrain(@strip, picture, number) }
}

// Returns where a depth is in a list, looking on from an earlier position.
inline fn find_depth(depths: [Depth], depth: Depth, from: Size) -> Size {
  claim result < depths.size and depths[result] == depth

  var at = from
  while depths[at] != depth { at += 1 }
  at
}

// Lists the billboards that cross a strip.
simd fn find_crossing(
  _billboards: [Billboard],
  number: u8,
  ranges: StripRanges,
  edit crossing: List<Size>,
) {
  proved require ranges.are_of(_billboards)
  claim are_crossing(crossing, _billboards, number, _billboards.size)

  crossing.clear()
  for i in 0..ranges.firsts.size / block {
    (firsts, lasts) = (ranges.firsts.chunk(i, block), ranges.lasts.chunk(i, block))
    var found = masks.bitmask_x64(k => (firsts[k] <= number) & (number <= lasts[k]))

    spec var next = 0
    while found != 0 {
      invariant 0 <= next <= block and are_crossing(crossing, _billboards, number, i * block + next)
      invariant every k in 0..block {
        has_bit(found, k) == (k >= next and crosses(_billboards, i * block + k, number))
      }

      proof { lowest_bit(found) }

      spec next = found.trailing_zeros() + 1
      crossing.push(i * block + found.trailing_zeros())
      found &= found - 1
    }
  }
}

// Draws those of the signposts or marks from `first` up to `end` that cross this panel. Marks go
// behind the signposts that are drawn. It's inline so that each kind gets a loop of its own.
inline fn Panel.draw_billboards(
  edit self,
  picture: Picture,
  number: Size,
  kind: Kind,
  first: Size,
  end: Size,
  _drawn_signposts: Size,
) {
  spec from = counts_with(kind, first, _drawn_signposts)
  spec to = counts_with(kind, end, _drawn_signposts)
  proved require picture.scene.is_consistent() and first <= end
  proved require @holds_picture(picture, number, from.0, from.1)
  proved require @strip.height() == picture.scene.view.height and @strip.has_no_span_starts()
  claim @strip.height() == picture.scene.view.height
    and @strip.has_no_span_starts()
    and @tally == old @tally
  claim @holds_picture(picture, number, to.0, to.1)

  (billboards, crossing) = match kind {
    :signpost => (picture.signposts, @crossing_signposts[..])
    :mark => (picture.marks, @crossing_marks[..])
  }

  spec var done = first
  var stop = 0
  for i, at in crossing {
    // The strip has every billboard before `done`.
    invariant first <= done <= end
      and has_layer(@strip, @shown, picture, number, kind, done, _drawn_signposts)

    // Those are the ones that the loop has passed.
    invariant every j in 0..crossing.size {
      if first <= crossing[j] { (crossing[j] < done) == (j < i) }
    }

    if at >= end { break }
    if at < first { continue }
    proof skips_others(@strip, @shown, picture, number, kind, done, at, _drawn_signposts)
    spec before = @strip
    (billboard, scene) = (billboards[at], picture.scene)
    face = match kind {
      :signpost => Face.sprite(picture.posts.sprite(billboard.index))
      :mark => Face.solid(picture.laid[billboard.index].color)
    }

    stop = find_depth(@depths, billboard.depth(), stop)
    shows = billboard.draw(face, scene.air, scene.backdrop, @covers[stop], number, edit @strip)
    proof if kind is :signpost {
      draws_signpost(before, @strip, picture, number, at, face, @covers[stop], shows)
    } else {
      draws_mark(before, @strip, picture, number, _drawn_signposts, at, face, @covers[stop])
    }

    if kind is :signpost and shows { @shown.push(at) }
    spec done = at + 1
  }

  proof skips_others(@strip, @shown, picture, number, kind, done, end, _drawn_signposts)
}

simd fn Panel.draw_signposts(edit self, picture: Picture, number: Size, first: Size, end: Size) {
  proved require picture.scene.is_consistent() and first <= end
  proved require @holds_picture(picture, number, first, 0)
  proved require @strip.height() == picture.scene.view.height and @strip.has_no_span_starts()
  claim @strip.height() == picture.scene.view.height
    and @strip.has_no_span_starts()
    and @tally == old @tally
  claim @holds_picture(picture, number, end, 0)

  simd.enable_gathers()
  @draw_billboards(picture, number, :signpost, first, end, 0)
}

// Draws the first marks, and counts the pixels that show them in each column.
simd fn Panel.draw_marks(
  edit self,
  picture: Picture,
  number: Size,
  drawn_signposts: Size,
  drawn_marks: Size,
) {
  proved require picture.scene.is_consistent()
    and @holds_picture(picture, number, drawn_signposts, 0)
  proved require @strip.height() == picture.scene.view.height and @strip.has_no_span_starts()
  claim @strip.height() == picture.scene.view.height and @strip.has_no_span_starts()
  claim @holds_picture(picture, number, drawn_signposts, drawn_marks)
  claim @has_counted_trail(picture, number, drawn_signposts, drawn_marks)

  @draw_billboards(picture, number, :mark, 0, drawn_marks, drawn_signposts)
  @trail_rows = @strip.count_trail_rows(picture.scene.backdrop)
  prove every k in 0..lanes {
    @trail_rows[k] == picture.trail_rows(
      drawn_signposts,
      drawn_marks,
      number * lanes + k,
      picture.scene.view.height,
    )
  } by {
    counts_trail(
      @strip, picture, number, drawn_signposts, drawn_marks, k, picture.scene.view.height,
    )
  }
}

// Returns the caller's index of each signpost that has a pixel in the picture.
pub fn Screen.shown(self, picture: Picture, drawn_signposts: Size) -> List<Size> {
  proved require @holds_picture(picture, drawn_signposts, 0)
    and drawn_signposts <= picture.signposts.size
    and are_on_screen(picture.signposts, @width)
  claim result == picture.shown(drawn_signposts)

  var shows = List.filled(drawn_signposts, false), indexes = List<Size>()
  for number, panel in @panels {
    for i, found in panel.shown {
      invariant every at in 0..drawn_signposts {
        shows[at] == (picture.shows(at, 0, number * lanes) or panel.shown[..i].has(at))
      }

      shows[found] = true
    }

    // A signpost shows so far if it shows in the earlier strips or in this one.
    prove every at in 0..drawn_signposts {
      shows[at] == picture.shows(at, 0, (number + 1) * lanes)
    } by {
      shows_in_either(picture, at, number * lanes, (number + 1) * lanes)
    }
  }

  for at in 0..drawn_signposts {
    invariant indexes == picture.shown(at)

    if shows[at] { indexes.push(picture.signposts[at].index) }
  }

  indexes
}

pub fn Screen.is_large(self) -> Bool { @width * @height >= many_pixels }

// Reads the strips out row by row, as a display does.
pub fn Screen.scan_out(self, backdrop: [u32]) -> List<Color> {
  claim @is_read_out(result, backdrop)

  if not @is_large() { return @scan_alone(backdrop) }

  var pixels = List<Color>.filled(@width * @height, 0)
  pixels.parallel_chunks(8 * @width, (start, edit band) => {
    invariant pixels.size == @width * @height
      and every i in 0..min(start, pixels.size) { pixels[i] == @color_at(i, backdrop) }

    proof whole_rows(start, band.size, @width, @height)
    @scan_rows(start / @width, backdrop, edit band)
  })

  pixels
}

// Appending saves clearing the pixels first, but only one core can do it.
simd fn Screen.scan_alone(self, backdrop: [u32]) -> List<Color> {
  claim @is_read_out(result, backdrop)

  var pixels = List<Color>()
  pixels.reserve_exact(@width * @height + lanes)
  for y in 0..@height {
    invariant pixels.size == y * @width
      and every i in 0..pixels.size { pixels[i] == @color_at(i, backdrop) }

    level = @height - 1 - y
    behind = backdrop[level]
    for panel in @panels {
      invariant every i in 0..min(pixels.size, (y + 1) * @width) {
        pixels[i] == @color_at(i, backdrop)
      }

      panel.strip.prefetch(level - 8)
      colors = without_flags(panel.strip.pixels(level, behind))
      pixels.extend(colors)
    }

    pixels.truncate((y + 1) * @width)
  }

  pixels
}

// Fills a band of rows, given the first of them.
simd fn Screen.scan_rows(self, top: Size, backdrop: [u32], edit band: [Color]) {
  proved require band.size % @width == 0
  claim every i in 0..band.size { band[i] == @color_at(top * @width + i, backdrop) }

  for y in 0..band.size / @width { @scan_row(top + y, backdrop, edit band.chunk(y, @width)) }
}

inline fn Screen.scan_row(self, y: Size, backdrop: [u32], edit row: [Color]) {
  proved require row.size == @width
  claim every x in 0..@width { row[x] == @color_at(y * @width + x, backdrop) }

  (whole, level) = (@width / lanes, @height - 1 - y)
  behind = backdrop[level]
  for number, panel in @panels[..whole] {
    invariant every x in 0..number * lanes { row[x] == @color_at(y * @width + x, backdrop) }

    panel.strip.prefetch(level - 2)
    colors = without_flags(panel.strip.pixels(level, behind))
    proof reads_strip(self, y, number, backdrop, colors)
    edit out = row.chunk(number, lanes)
    for k in 0..lanes { out[k] = colors[k] }
  }

  if whole < @panels.size {
    colors = without_flags(@panels[whole].strip.pixels(level, behind))
    for k in 0..@width % lanes { row[whole * lanes + k] = colors[k] }
  }
}

inline fn without_flags(cells: Lanes) -> [Color; lanes] {
  claim every k in 0..lanes { result[k] == cells[k] % 0x100_0000 }

  var colors: [Color; lanes] = [0; lanes]
  for k in 0..lanes { colors[k] = cells[k] & 0xff_ffff }
  colors
}
