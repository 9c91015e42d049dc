// The screen, as strips that are drawn on all cores and then read out row by row.

import masks
import cpu/simd
import ./billboard { Billboard, are_nearest_first }
import ./color { Color }
import ./detail { total_samples }
import ./fan { lanes }
import ./frame { many_pixels }
import ./march { Tally, march }
import ./scene { Scene, takes_no_more }
import ./signposts { Posts }
import ./skyline { are_rising }
import ./strip { Levels, Strip }
import ./view { Depth, ScreenSide, View, depth_step }

// A strip, and the signposts that cross it. Each of those is a position in the frame's billboards,
// and has a cover.
type Panel {
  strip: Strip,
  tally: Tally = Tally {},
  crossing: List<Size> = [],
  depths: List<Depth> = [],
  covers: List<Levels> = [],
  shown: List<Size> = [],
}

pub type Screen {
  pub readonly width: ScreenSide,
  pub readonly height: ScreenSide,
  panels: List<Panel>,
}
  claim @panels.size == (@width + lanes - 1) / lanes
  claim every panel in @panels {
    panel.strip.height() == @height and panel.strip.has_no_marks()
  }
  claim every pub method { @width == old @width and @height == old @height }

pub spec fn Screen.is_for(self, view: View) -> Bool {
  @width == view.width and @height == view.height
}

pub fn Screen.new(width: ScreenSide, height: ScreenSide) -> Screen {
  Screen {
    width,
    height,
    panels: List.filled(width.ceil_div(lanes), Panel { strip: Strip.new(height) }),
  }
}

// Draws the terrain, and the first `certain` billboards. The others can be added afterward.
pub fn Screen.draw(
  edit self,
  scene: Scene,
  posts: Posts,
  billboards: [Billboard],
  certain: Size,
) -> Tally {
  proved require scene.is_consistent() and @is_for(scene.view) and are_nearest_first(billboards)
  claim result.is_of(scene, 0, scene.fan.exits.size)

  // The march takes no more samples than its plan.
  claim result.samples
      <= total_samples(scene.fan.exits, scene.sharp)
        - total_samples(scene.fan.entries, scene.sharp) by {
    takes_no_more(scene, scene.fan.exits.size)
  }

  spans = Spans.of(billboards)
  @panels.parallel_each((number, edit panel) => {
    invariant @panels.size == (scene.view.width + lanes - 1) / lanes
    invariant every each in @panels { each.strip.height() == @height and each.strip.has_no_marks() }
    invariant every i in 0..number { @panels[i].tally.is_of(scene, i * lanes, (i + 1) * lanes) }

    panel.begin(u8(number), spans, billboards)
    panel.tally = march(scene, number, panel.depths, edit panel.covers, edit panel.strip)
    panel.draw_billboards(number, scene, posts, billboards[..certain], 0)
  })

  var total = Tally {}
  for number, panel in @panels {
    invariant total.is_of(scene, 0, number * lanes)

    total.samples += panel.tally.samples
    total.terrain_pixels += panel.tally.terrain_pixels
    total.coarse_pixels += panel.tally.coarse_pixels
  }

  total
}

// Draws the billboards from `first` on.
pub fn Screen.add_billboards(
  edit self,
  scene: Scene,
  posts: Posts,
  billboards: [Billboard],
  first: Size,
) {
  proved require scene.is_consistent() and @is_for(scene.view)

  if first >= billboards.size { return }
  @panels.parallel_each((number, edit panel) => {
    invariant @panels.size == (scene.view.width + lanes - 1) / lanes
    invariant every each in @panels { each.strip.height() == @height and each.strip.has_no_marks() }

    panel.draw_billboards(number, scene, posts, billboards, first)
  })
}

// The first and last strips that each billboard crosses, padded to whole blocks with empty spans.
data Spans { firsts: List<u8>, lasts: List<u8> }

const block = 64

fn Spans.of(billboards: [Billboard]) -> Spans {
  size = billboards.size.round_up(block)
  var spans = Spans { firsts: List.filled(size, 1), lasts: List.filled(size, 0) }
  for i, billboard in billboards { (spans.firsts[i], spans.lasts[i]) = billboard.strips() }
  spans
}

// Finds the billboards that cross this panel.
simd fn Panel.begin(edit self, number: u8, spans: Spans, billboards: [Billboard]) {
  proved require are_nearest_first(billboards)
  claim are_rising(@depths) and @covers.size == 0

  @crossing.clear()
  @depths.clear()
  @covers.clear()
  @shown.clear()
  for i in 0..spans.firsts.size / block {
    invariant are_ascending(@crossing, i * block)

    (firsts, lasts) = (spans.firsts.chunk(i, block), spans.lasts.chunk(i, block))
    var found = masks.bitmask_x64(k => (firsts[k] <= number) & (number <= lasts[k]))
    while found != 0 {
      invariant are_ascending(@crossing, i * block + found.trailing_zeros())

      @crossing.push(i * block + found.trailing_zeros())
      found &= found - 1
    }
  }

  for i, at in @crossing {
    invariant @depths.size == i and every j in 0..i {
      @crossing[j] < billboards.size and @depths[j] == billboards[@crossing[j]].ahead / depth_step
    }

    @depths.push(billboards[at].depth())
  }
}

spec fn are_ascending(positions: [Size], end: Int) -> Bool {
  every j in 0..positions.size {
    positions[j] < end and every i in 0..j { positions[i] < positions[j] }
  }
}

simd fn Panel.draw_billboards(
  edit self,
  number: Size,
  scene: Scene,
  posts: Posts,
  billboards: [Billboard],
  first: Size,
) {
  proved require scene.is_consistent()
    and @strip.height() == scene.view.height
    and @strip.has_no_marks()
  claim @strip.height() == scene.view.height and @strip.has_no_marks() and @tally == old @tally

  simd.enable_gathers()
  for i, at in @crossing {
    if not (first <= at < billboards.size) { continue }
    billboard = billboards[at]
    if billboard.draw(
      posts.sprite(billboard.index),
      scene.air,
      scene.backdrop,
      @covers[i],
      number,
      edit @strip,
    ) {
      @shown.push(at)
    }
  }
}

// Returns the caller's index of each billboard that has a pixel in the picture.
pub fn Screen.shown(self, billboards: [Billboard]) -> List<Size> {
  var shows = List.filled(billboards.size, false), indexes = List<Size>()
  for panel in @panels {
    for at in panel.shown { shows[at] = true }
  }

  for at, billboard in billboards {
    if shows[at] { indexes.push(billboard.index) }
  }

  indexes
}

pub fn Screen.is_large(self) -> Bool { @width * @height >= many_pixels }

// Reads the strips out row by row, as a display does.
pub fn Screen.scan_out(self, backdrop: [u32]) -> List<Color> {
  if not @is_large() { return @scan_alone(backdrop) }

  var pixels = List<Color>.filled(@width * @height, 0)
  pixels.parallel_chunks(
    8 * @width,
    (start, edit band) => @scan_rows(start / @width, backdrop, edit band),
  )
  pixels
}

// Appending saves clearing the pixels first, but only one core can do it.
simd fn Screen.scan_alone(self, backdrop: [u32]) -> List<Color> {
  var pixels = List<Color>()
  pixels.reserve_exact(@width * @height + lanes)
  for y in 0..@height {
    level = @height - 1 - y
    behind = backdrop[level]
    for panel in @panels {
      panel.strip.prefetch(level - 8)
      cells = panel.strip.pixels(level, behind)
      var colors: [Color; lanes] = [0; lanes]
      for k in 0..lanes { colors[k] = cells[k] & 0xff_ffff }
      pixels.extend(colors)
    }

    pixels.truncate((y + 1) * @width)
  }

  pixels
}

// Fills a band of rows, given the first of them.
simd fn Screen.scan_rows(self, top: Size, backdrop: [u32], edit band: [Color]) {
  whole = @width / lanes
  for y in 0..band.size / @width {
    level = @height - 1 - top - y
    behind = backdrop[level]
    edit row = band.chunk(y, @width)
    for number, panel in @panels[..whole] {
      panel.strip.prefetch(level - 2)
      pixels = panel.strip.pixels(level, behind)
      edit out = row.chunk(number, lanes)
      for k in 0..lanes { out[k] = pixels[k] & 0xff_ffff }
    }

    if whole < @panels.size {
      pixels = @panels[whole].strip.pixels(level, behind)
      for k in 0..@width % lanes { row[whole * lanes + k] = pixels[k] & 0xff_ffff }
    }
  }
}
