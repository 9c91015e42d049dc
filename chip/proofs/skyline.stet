part of skyline

type History = [Levels; batch_size + 1]

// Says that all that a skyline has noted and counted is true of a strip of the scene.
pub spec fn Skyline.follows(self, scene: Scene, left: Int) -> Bool {
  @height == scene.view.height
    and (every k in 0..lanes { @floor[k] == scene.floor(left + k) })
    and are_noted(scene, left, @steps, @history, @addresses, @depths)
    and are_rises(@rises, @steps, @history)
    and @history[@steps] == @levels
    and are_counted(scene, left, @history[0], @coarse_pixels, @last_open)
}

spec fn is_noted(
  scene: Scene,
  left: Int,
  before: Levels,
  after: Levels,
  addresses: Lanes,
  depth: Int,
) -> Bool {
  opaque
  1 <= depth
    and scene.is_skyline(before, left, depth - 1)
    and scene.is_skyline(after, left, depth)
    and every k in 0..lanes { scene.is_address(addresses[k], left + k, depth) }
}

spec fn are_noted(
  scene: Scene,
  left: Int,
  count: Int,
  history: History,
  addresses: [Lanes; batch_size],
  depths: [u32; batch_size],
) -> Bool {
  0 <= count <= batch_size and every i in 0..count {
    is_noted(scene, left, history[i], history[i + 1], addresses[i], depths[i])
  }
}

proof fn notes_step(scene: Scene, left: Int, before: Levels, after: Levels, step: Step) {
  require 1 <= step.depth, scene.is_skyline(before, left, step.depth - 1)
  require every k in 0..lanes {
    max(step.levels[k], 0) == scene.level(left + k, step.depth)
      and scene.is_address(step.addresses[k], left + k, step.depth)
      and after[k] == max(Int(before[k]), Int(step.levels[k]))
  }

  claim scene.is_skyline(after, left, step.depth)
    and is_noted(scene, left, before, after, step.addresses, step.depth)
}

pub spec fn has_bit(bits: u64, i: Int) -> Bool {
  opaque
  0 <= i < 64 and (bits >> i) & 1 == 1
}

spec fn are_rises(rises: u64, count: Int, history: History) -> Bool {
  0 <= count <= batch_size
    and (every i in count..batch_size { not has_bit(rises, i) })
    and every i in 0..count { has_bit(rises, i) or history[i] == history[i + 1] }
}

proof fn adds_rise(
  before: u64,
  after: u64,
  at: Int,
  has_risen: Bool,
  earlier: History,
  history: History,
) {
  require 0 <= at < batch_size,
    are_rises(before, at, earlier),
    after == before | (u64(Int(has_risen)) << at)
  require (every i in 0..at + 1 { history[i] == earlier[i] }),
    has_risen or history[at] == history[at + 1]
  claim are_rises(after, at + 1, history)
}

// Says that these are the bits from `next` on.
spec fn are_left(bits: u64, all: u64, next: Int) -> Bool {
  every i in 0..batch_size { has_bit(bits, i) == (i >= next and has_bit(all, i)) }
}

proof fn takes_lowest(bits: u64, all: u64, next: Int, count: Int, history: History) {
  require bits != 0, are_left(bits, all, next), are_rises(all, count, history), 0 <= next

  spec lowest = bits.trailing_zeros()
  claim next <= lowest < count and are_left(bits & (bits - 1), all, lowest + 1)
  claim every i in next..lowest { not has_bit(all, i) }

  lowest_bit(bits)
}

pub proof fn lowest_bit(bits: u64) {
  require bits != 0

  spec lowest = bits.trailing_zeros()
  claim 0 <= lowest < 64 and has_bit(bits, lowest)
  claim every i in 0..lowest { not has_bit(bits, i) }
  claim every i in 0..64 {
    has_bit(bits & (bits - 1), i) == (i != lowest and has_bit(bits, i))
  }
}

proof fn skips_flat(rises: u64, count: Int, history: History, from: Int, to: Int) {
  require are_rises(rises, count, history),
    0 <= from <= to <= count,
    every i in from..to { not has_bit(rises, i) }
  decreases to - from
  claim history[from] == history[to]

  if from < to { skips_flat(rises, count, history, from + 1, to) }
}

// Says that a column's counts are right for the rows up to a level.
pub spec fn is_counted(
  scene: Scene,
  column: Int,
  level: Int,
  coarse_pixels: Int,
  last_open: Int,
) -> Bool {
  coarse_pixels == scene.coarse_rows(column, level)
    and (level != scene.view.height or last_open == scene.last_taken(column))
}

spec fn are_counted(
  scene: Scene,
  left: Int,
  levels: Levels,
  coarse_pixels: Lanes,
  last_open: Lanes,
) -> Bool {
  every k in 0..lanes {
    is_counted(scene, left + k, levels[k], coarse_pixels[k], last_open[k])
  }
}

proof fn counts_step(
  scene: Scene,
  left: Int,
  k: Int,
  before: Levels,
  after: Levels,
  addresses: Lanes,
  depth: u32,
  coarse_pixels: u32,
  last_open: u32,
) {
  require 0 <= k < lanes,
    is_noted(scene, left, before, after, addresses, depth),
    is_counted(scene, left + k, before[k], coarse_pixels, last_open)

  spec added = if scene.memory.is_coarse(addresses[k]) { after[k] -% before[k] } else { 0 }
  claim is_counted(
    scene,
    left + k,
    after[k],
    coarse_pixels +% added,
    if before[k] < scene.view.height { depth } else { last_open },
  )

  spec column = left + k
  coarse_rows_added(scene, column, depth, after[k])
  if before[k] < after[k] {
    shows_riser(scene, column, after[k] - 1, depth, 1)
    skyline_ends(scene, column, depth)
  }
}

pub spec fn are_rising(stops: [Depth]) -> Bool {
  every j in 0..stops.size {
    every i in 0..j { stops[i] <= stops[j] }
  }
}

// Says that the covers so far are right, and that none of the others is under these levels.
pub spec fn can_cover(
  scene: Scene,
  left: Int,
  stops: [Depth],
  covers: [Levels],
  levels: Levels,
) -> Bool {
  scene.are_covers(covers, left, stops) and every i in covers.size..stops.size {
    every k in 0..lanes { levels[k] <= scene.skyline(left + k, stops[i]) }
  }
}

proof fn covers_from(
  scene: Scene,
  left: Int,
  stops: [Depth],
  covers: [Levels],
  levels: Levels,
  depth: Int,
) {
  require scene.are_covers(covers, left, stops),
    are_rising(stops),
    scene.is_skyline(levels, left, depth)
  require covers.size == stops.size or depth <= stops[covers.size]
  claim can_cover(scene, left, stops, covers, levels)

  prove every i in covers.size..stops.size {
    every k in 0..lanes { levels[k] <= scene.skyline(left + k, stops[i]) }
  } by {
    skyline_rises(scene, left + k, depth, stops[i])
  }
}

proof fn adds_cover(
  scene: Scene,
  left: Int,
  stops: [Depth],
  covers: [Levels],
  levels: Levels,
  depth: Int,
) {
  require can_cover(scene, left, stops, covers, levels), scene.is_skyline(levels, left, depth)
  require covers.size < stops.size, stops[covers.size] <= depth
  claim can_cover(scene, left, stops, covers + [levels], levels)

  prove every k in 0..lanes { levels[k] == scene.skyline(left + k, stops[covers.size]) } by {
    skyline_rises(scene, left + k, stops[covers.size], depth)
  }
}

// Says that each row of a strip under these levels is in a span of its own sample's color.
pub spec fn has_spans(strip: Strip, scene: Scene, left: Int, levels: Levels) -> Bool {
  strip.height() == scene.view.height
    and strip.has_no_span_starts_over(levels)
    and every k in 0..lanes {
      every row in scene.floor(left + k)..Int(levels[k]) {
        strip.span_color(row, k) == scene.color(left + k, scene.depth_shown(left + k, row))
      }
    }
}

proof fn colors_step(
  scene: Scene,
  left: Int,
  k: Int,
  before: Levels,
  after: Levels,
  addresses: Lanes,
  depth: u32,
  color: u32,
) {
  require scene.is_consistent(),
    0 <= k < lanes,
    is_noted(scene, left, before, after, addresses, depth),
    depth < scene.ladder.size
  require scene.memory.is_color_of(addresses[k], color % 0x100_0000)
  claim before[k] <= after[k] <= scene.view.height
  claim before[k] == after[k] or scene.ladder[depth].haze.mix(color) == scene.color(left + k, depth)

  spec column = left + k
  if before[k] < after[k] {
    reads_own_color(
      scene.memory,
      addresses[k],
      scene.x_at(column, depth),
      scene.y_at(column, depth),
      color % 0x100_0000,
    )
    haze_blends(scene.air, scene.ladder[depth].haze, depth, color)
  }
}

proof fn adds_spans(
  scene: Scene,
  left: Int,
  unstarted: Strip,
  started: Strip,
  before: Levels,
  after: Levels,
  addresses: Lanes,
  depth: u32,
  colors: Lanes,
) {
  require is_noted(scene, left, before, after, addresses, depth),
    has_spans(unstarted, scene, left, before)
  require started.height() == unstarted.height(), started.has_no_span_starts_over(before)
  require every k in 0..lanes {
    before[k] <= after[k] <= scene.view.height
      and (before[k] == after[k] or colors[k] == scene.color(left + k, depth))
  }

  require every k in 0..lanes {
    every row in 0..started.height() {
      started.span_color(row, k)
        == if row < before[k] { unstarted.span_color(row, k) } else { Int(colors[k]) }
    }
  }

  claim has_spans(started, scene, left, after)

  prove every k in 0..lanes {
    every row in Int(before[k])..Int(after[k]) { scene.depth_shown(left + k, row) == depth }
  } by {
    shows_riser(scene, left + k, row, depth, 1)
  }
}
