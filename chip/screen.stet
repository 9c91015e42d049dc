// The screen, as strips that are drawn on all cores and then read out row by row.

part proofs/screen

import masks
import cpu/simd
import ./air { haze_blends }
import ./billboard { Billboard, are_nearest_first, are_on_screen, goes_in }
import ./color { Color }
import ./detail { planned_samples }
import ./fan { Lanes, lanes }
import ./frame { many_pixels }
import ./march { Tally, march }
import ./memory { row_of_points }
import ./picture {
  Picture, cover_is_nearer_ground, crosses, flag_tells_signpost, flags_tell_layer, skips_marks,
  shows_in_either, skips_billboards,
}
import ./scene { takes_no_more }
import ./skyline { has_bit, lowest_bit }
import ./sprite { Sprite }
import ./strip { Levels, Strip, is_sprite, is_trail }
import ./view { Depth, ScreenSide, View, depth_step }

// A strip, and the signposts and marks that cross it, as positions among those in view. `depths`
// has all of their depths in rising order, and each of those has a cover.
type Panel {
  strip: Strip,
  tally: Tally = Tally {},
  crossing: List<Size> = [],
  crossing_marks: List<Size> = [],
  depths: List<Depth> = [],
  covers: List<Levels> = [],
  shown: List<Size> = [],
  trail_rows: Lanes = [0; lanes],
}

pub type Screen {
  pub readonly width: ScreenSide,
  pub readonly height: ScreenSide,
  panels: List<Panel>,
}
  claim @panels.size == (@width + lanes - 1) / lanes
  claim every panel in @panels {
    panel.strip.height() == @height and panel.strip.has_no_span_starts()
  }
  claim every pub method { @width == old @width and @height == old @height }

pub spec fn Screen.is_for(self, view: View) -> Bool {
  @width == view.width and @height == view.height
}

pub fn Screen.new(width: ScreenSide, height: ScreenSide) -> Screen {
  Screen {
    width,
    height,
    panels: List.filled(width.ceil_div(lanes), Panel { strip: Strip.new(height) }),
  }
}

// Says that the screen has a picture, with this many of its billboards.
pub spec fn Screen.has(self, picture: Picture, drawn: Int) -> Bool {
  @is_for(picture.scene.view)
    and every number, panel in @panels { panel.has(picture, number, drawn) }
}

// Says the same once this many of its marks are drawn too.
pub spec fn Screen.has_all(self, picture: Picture, drawn: Int, marked: Int) -> Bool {
  @is_for(picture.scene.view)
    and every number, panel in @panels { has_marks(panel.strip, picture, number, drawn, marked) }
}

// Draws the terrain, and the first `certain` billboards. The others can be added afterward.
pub fn Screen.draw(edit self, picture: Picture, certain: Size) -> Tally {
  spec fan = picture.scene.fan
  spec sharp = picture.scene.sharp
  proved require picture.scene.is_consistent() and @is_for(picture.scene.view)
  proved require are_nearest_first(picture.billboards) and certain <= picture.billboards.size
  claim @has(picture, certain) and result.is_of(picture.scene, 0, fan.exits.size)

  // The march takes no more samples than its plan.
  claim result.samples <= planned_samples(fan.entries, fan.exits, sharp) by {
    takes_no_more(picture.scene, fan.exits.size)
  }

  (ranges, mark_ranges) = (StripRanges.of(picture.billboards), StripRanges.of(picture.marks))
  @panels.parallel_each((number, edit panel) => {
    invariant @panels.size == (@width + lanes - 1) / lanes
    invariant every each in @panels {
      each.strip.height() == @height and each.strip.has_no_span_starts()
    }

    invariant every i in 0..number {
      @panels[i].has(picture, i, certain)
        and @panels[i].tally.is_of(picture.scene, i * lanes, (i + 1) * lanes)
    }

    panel.draw_terrain(picture, number, ranges, mark_ranges)
    panel.draw_billboards(picture, number, 0, certain)
  })

  var total = Tally {}
  for number, panel in @panels {
    invariant total.is_of(picture.scene, 0, number * lanes)

    total.samples += panel.tally.samples
    total.terrain_pixels += panel.tally.terrain_pixels
    total.coarse_pixels += panel.tally.coarse_pixels
  }

  total
}

// Draws the billboards from `first` up to `end`.
pub fn Screen.add_billboards(edit self, picture: Picture, first: Size, end: Size) {
  proved require picture.scene.is_consistent()
    and @has(picture, first)
    and first <= end <= picture.billboards.size
  claim @has(picture, end)

  if first == end { return }
  @panels.parallel_each((number, edit panel) => {
    invariant every i, each in @panels {
      each.has(picture, i, if i < number { end } else { first })
    }

    panel.draw_billboards(picture, number, first, end)
  })
}

// Draws the first marks, and returns how many pixels show them. The signposts are all drawn by now,
// which keeps them in front.
pub fn Screen.add_marks(edit self, picture: Picture, drawn: Size, marked: Size) -> Size {
  proved require picture.scene.is_consistent() and @has(picture, drawn)
  claim @has_all(picture, drawn, marked)
  claim result == picture.trail_pixels(drawn, marked, 0, @width)

  if marked == 0 {
    prove every number, panel in @panels { has_marks(panel.strip, picture, number, drawn, 0) } by {
      starts_unmarked(panel, picture, number, drawn)
    }

    prove every column in 0..@width { picture.trail_rows(drawn, 0, column, @height) == 0 }

    return 0
  }

  @panels.parallel_each((number, edit panel) => {
    invariant every i in 0..number { @panels[i].has_trails(picture, i, drawn, marked) }

    panel.draw_marks(picture, number, drawn, marked)
  })

  var total = 0
  for column in 0..@width {
    invariant total == picture.trail_pixels(drawn, marked, 0, column)

    total += @panels[column / lanes].trail_rows[column % lanes]
  }

  total
}

// The first and last strips that each billboard crosses, padded to whole blocks with empty ones.
data StripRanges { firsts: List<u8>, lasts: List<u8> }

const block = 64

fn StripRanges.of(billboards: [Billboard]) -> StripRanges {
  claim result.are_of(billboards)

  size = billboards.size.round_up(block)
  var ranges = StripRanges { firsts: List.filled(size, 1), lasts: List.filled(size, 0) }
  for i, billboard in billboards { (ranges.firsts[i], ranges.lasts[i]) = billboard.strips() }

  ranges
}

fn Panel.draw_terrain(
  edit self,
  picture: Picture,
  number: Size,
  ranges: StripRanges,
  mark_ranges: StripRanges,
) {
  proved require picture.scene.is_consistent()
    and are_nearest_first(picture.billboards)
    and ranges.are_of(picture.billboards)
    and mark_ranges.are_of(picture.marks)
  proved require @strip.height() == picture.scene.view.height and @strip.has_no_span_starts()
  claim @strip.height() == picture.scene.view.height and @strip.has_no_span_starts()
  claim @has(picture, number, 0)
    and @tally.is_of(picture.scene, number * lanes, (number + 1) * lanes)

  find_crossing(picture.billboards, u8(number), ranges, edit @crossing)
  find_crossing(picture.marks, u8(number), mark_ranges, edit @crossing_marks)
  @depths.clear()
  @covers.clear()
  @shown.clear()
  for i, at in @crossing {
    invariant @depths.size == i and every j in 0..i {
      @depths[j] == picture.billboards[@crossing[j]].ahead / depth_step
    }

    @depths.push(picture.billboards[at].depth())
  }

  // Many marks may share a depth, and they need only one cover.
  for at in @crossing_marks {
    depth = picture.marks[at].depth()
    if @depths.last() != depth { @depths.push(depth) }
  }

  if not @crossing_marks.is_empty() { @depths.sort() }
  @tally = march(picture.scene, number, @depths, edit @covers, edit @strip)
  prove has_pixels(@strip, picture, number, 0) by { has_terrain(@strip, picture, number) }
}

// Returns where a depth is in a list, looking on from an earlier position.
inline fn find_depth(depths: [Depth], depth: Depth, from: Size) -> Size {
  claim result < depths.size and depths[result] == depth

  var at = from
  while depths[at] != depth { at += 1 }
  at
}

// Lists the billboards that cross a strip.
simd fn find_crossing(
  _billboards: [Billboard],
  number: u8,
  ranges: StripRanges,
  edit crossing: List<Size>,
) {
  proved require ranges.are_of(_billboards)
  claim are_crossing(crossing, _billboards, number, _billboards.size)

  crossing.clear()
  for i in 0..ranges.firsts.size / block {
    (firsts, lasts) = (ranges.firsts.chunk(i, block), ranges.lasts.chunk(i, block))
    var found = masks.bitmask_x64(k => (firsts[k] <= number) & (number <= lasts[k]))

    spec var next = 0
    while found != 0 {
      invariant 0 <= next <= block and are_crossing(crossing, _billboards, number, i * block + next)
      invariant every k in 0..block {
        has_bit(found, k) == (k >= next and crosses(_billboards, i * block + k, number))
      }

      proof { lowest_bit(found) }

      spec next = found.trailing_zeros() + 1
      crossing.push(i * block + found.trailing_zeros())
      found &= found - 1
    }
  }
}

// Draws those of the billboards from `first` up to `end` that cross this panel.
simd fn Panel.draw_billboards(edit self, picture: Picture, number: Size, first: Size, end: Size) {
  proved require picture.scene.is_consistent()
    and @has(picture, number, first)
    and first <= end <= picture.billboards.size
  proved require @strip.height() == picture.scene.view.height and @strip.has_no_span_starts()
  claim @strip.height() == picture.scene.view.height
    and @strip.has_no_span_starts()
    and @tally == old @tally
  claim @has(picture, number, end)

  simd.enable_gathers()
  spec var drawn = first
  var stop = 0
  for i, at in @crossing {
    invariant first <= drawn <= end
      and has_pixels(@strip, picture, number, drawn)
      and are_shown(@shown, picture, number, drawn)
    invariant every j in 0..@crossing.size {
      if first <= @crossing[j] < end { (@crossing[j] < drawn) == (j < i) }
    }

    if not (first <= at < end) { continue }
    proof skips_others(@strip, @shown, picture, number, drawn, at)
    spec (before, shown_before) = (@strip, @shown)
    (billboard, scene) = (picture.billboards[at], picture.scene)
    sprite = picture.posts.sprite(billboard.index)
    stop = find_depth(@depths, billboard.depth(), stop)
    shows = billboard.draw(sprite, scene.air, scene.backdrop, @covers[stop], number, edit @strip)
    proof draws_billboard(before, @strip, picture, number, at, sprite, @covers[stop], shows)
    if shows { @shown.push(at) }
    spec drawn = at + 1
  }

  proof skips_others(@strip, @shown, picture, number, drawn, end)
}

// Draws those of the first marks that cross this panel.
simd fn Panel.draw_marks(edit self, picture: Picture, number: Size, _drawn: Size, marked: Size) {
  proved require picture.scene.is_consistent() and @has(picture, number, _drawn)
  proved require @strip.height() == picture.scene.view.height and @strip.has_no_span_starts()
  claim @strip.height() == picture.scene.view.height and @strip.has_no_span_starts()
  claim @has_trails(picture, number, _drawn, marked)

  // Before any mark is drawn, the strip has just the terrain and the signposts.
  proof starts_unmarked(self, picture, number, _drawn)
  spec var done = 0
  var stop = 0
  for i, at in @crossing_marks {
    // The strip has every mark before `done`.
    invariant 0 <= done <= marked and has_marks(@strip, picture, number, _drawn, done)

    // Those are the ones that the loop has passed.
    invariant every j in 0..@crossing_marks.size { (@crossing_marks[j] < done) == (j < i) }

    if at >= marked { break }
    proof skips_other_marks(@strip, picture, number, _drawn, done, at)
    spec before = @strip
    (mark, scene) = (picture.marks[at], picture.scene)
    (haze, color) = (scene.air.haze_at(mark.depth()), picture.laid[mark.index].color)
    proof haze_blends(scene.air, haze, mark.ahead / depth_step, color)
    stop = find_depth(@depths, mark.depth(), stop)
    flagged = haze.mix(color) + is_sprite + is_trail
    mark.fill(flagged, scene.backdrop, @covers[stop], number, edit @strip)
    proof draws_mark(before, @strip, picture, number, _drawn, at, @covers[stop])
    spec done = at + 1
  }

  proof skips_other_marks(@strip, picture, number, _drawn, done, marked)
  @trail_rows = @strip.count_trail_rows(picture.scene.backdrop)
  prove every k in 0..lanes {
    @trail_rows[k]
      == picture.trail_rows(_drawn, marked, number * lanes + k, picture.scene.view.height)
  } by {
    counts_trail(@strip, picture, number, _drawn, marked, k, picture.scene.view.height)
  }
}

// Returns the caller's index of each billboard that has a pixel in the picture.
pub fn Screen.shown(self, picture: Picture, drawn: Size) -> List<Size> {
  proved require @has(picture, drawn)
    and drawn <= picture.billboards.size
    and are_on_screen(picture.billboards, @width)
  claim result == picture.shown(drawn)

  var shows = List.filled(drawn, false), indexes = List<Size>()
  for number, panel in @panels {
    for i, found in panel.shown {
      invariant every at in 0..drawn {
        shows[at] == (picture.shows(at, 0, number * lanes) or panel.shown[..i].has(at))
      }

      shows[found] = true
    }

    // A billboard shows so far if it shows in the earlier strips or in this one.
    prove every at in 0..drawn { shows[at] == picture.shows(at, 0, (number + 1) * lanes) } by {
      shows_in_either(picture, at, number * lanes, (number + 1) * lanes)
    }
  }

  for at in 0..drawn {
    invariant indexes == picture.shown(at)

    if shows[at] { indexes.push(picture.billboards[at].index) }
  }

  indexes
}

pub fn Screen.is_large(self) -> Bool { @width * @height >= many_pixels }

// Reads the strips out row by row, as a display does.
pub fn Screen.scan_out(self, backdrop: [u32]) -> List<Color> {
  claim @is_read_out(result, backdrop)

  if not @is_large() { return @scan_alone(backdrop) }

  var pixels = List<Color>.filled(@width * @height, 0)
  pixels.parallel_chunks(8 * @width, (start, edit band) => {
    invariant pixels.size == @width * @height
      and every i in 0..min(start, pixels.size) { pixels[i] == @color_at(i, backdrop) }

    proof whole_rows(start, band.size, @width, @height)
    @scan_rows(start / @width, backdrop, edit band)
  })

  pixels
}

// Appending saves clearing the pixels first, but only one core can do it.
simd fn Screen.scan_alone(self, backdrop: [u32]) -> List<Color> {
  claim @is_read_out(result, backdrop)

  var pixels = List<Color>()
  pixels.reserve_exact(@width * @height + lanes)
  for y in 0..@height {
    invariant pixels.size == y * @width
      and every i in 0..pixels.size { pixels[i] == @color_at(i, backdrop) }

    level = @height - 1 - y
    behind = backdrop[level]
    for panel in @panels {
      invariant every i in 0..min(pixels.size, (y + 1) * @width) {
        pixels[i] == @color_at(i, backdrop)
      }

      panel.strip.prefetch(level - 8)
      colors = without_flags(panel.strip.pixels(level, behind))
      pixels.extend(colors)
    }

    pixels.truncate((y + 1) * @width)
  }

  pixels
}

// Fills a band of rows, given the first of them.
simd fn Screen.scan_rows(self, top: Size, backdrop: [u32], edit band: [Color]) {
  proved require band.size % @width == 0
  claim every i in 0..band.size { band[i] == @color_at(top * @width + i, backdrop) }

  for y in 0..band.size / @width { @scan_row(top + y, backdrop, edit band.chunk(y, @width)) }
}

inline fn Screen.scan_row(self, y: Size, backdrop: [u32], edit row: [Color]) {
  proved require row.size == @width
  claim every x in 0..@width { row[x] == @color_at(y * @width + x, backdrop) }

  (whole, level) = (@width / lanes, @height - 1 - y)
  behind = backdrop[level]
  for number, panel in @panels[..whole] {
    invariant every x in 0..number * lanes { row[x] == @color_at(y * @width + x, backdrop) }

    panel.strip.prefetch(level - 2)
    colors = without_flags(panel.strip.pixels(level, behind))
    proof reads_strip(self, y, number, backdrop, colors)
    edit out = row.chunk(number, lanes)
    for k in 0..lanes { out[k] = colors[k] }
  }

  if whole < @panels.size {
    colors = without_flags(@panels[whole].strip.pixels(level, behind))
    for k in 0..@width % lanes { row[whole * lanes + k] = colors[k] }
  }
}

inline fn without_flags(cells: Lanes) -> [Color; lanes] {
  claim every k in 0..lanes { result[k] == cells[k] % 0x100_0000 }

  var colors: [Color; lanes] = [0; lanes]
  for k in 0..lanes { colors[k] = cells[k] & 0xff_ffff }
  colors
}
