// The chip's inner loop, which follows one ray outward and draws one column.

import parallel
import ./color { Color, Share, blend }
import ./column { Column }
import ./detail { Plan, sampled_depths, samples_up_to }
import ./fan { Fan, lanes }
import ./memory { Survey, TileMemory }
import ./view { Depth, Ray, Scale, View }

// The air that the ground is seen through. The backdrop has a color for each row of the screen.
pub data Air { haze: Color, reach: Depth, backdrop: List<Color> }

// The sky fades into the haze toward the horizon, and below that there's only haze.
pub fn Air.new(view: View, sky: Color, haze: Color, reach: Depth) -> Air {
  backdrop = List<Color>.filled_by(view.height, row => {
    blend(haze, sky, ((Int(view.horizon) - row) * 768 / view.width).clamp(0, 256))
  })

  Air { haze, reach, backdrop }
}

// The haze is complete at the end of the view, so that hills fade in and don't pop up.
pub fn Air.haze_at(self, depth: Depth) -> Share {
  require depth <= @reach

  depth * 256 / @reach
}

// What the chip did in some columns.
pub data Tally { samples: Size = 0, terrain_pixels: Size = 0, coarse_pixels: Size = 0 }

// The depths at which rays sample the ground, with what's the same there for every column. `depths`
// and `scales` are padded, so that a whole vector can be read from any sample on.
type Ladder { depths: List<u32>, scales: List<Scale>, hazes: List<Share> }

fn Ladder.new(depths: [Depth], view: View, air: Air) -> Ladder {
  Ladder {
    depths: depths.map(depth => u32(depth)) + List.filled(lanes, u32.max_value()),
    scales: depths.map(depth => view.scale_at(depth)) + List<Scale>.filled(lanes, 0),
    hazes: depths.map(depth => air.haze_at(depth)),
  }
}

// Draws every row of every column, as either terrain or backdrop.
pub fn draw_terrain(
  view: View,
  fan: Fan,
  plan: Plan,
  memory: TileMemory,
  air: Air,
  edit columns: [Column],
) -> Tally {
  tested claim result.samples <= plan.samples

  ladder = Ladder.new(sampled_depths(plan.sharp, air.reach), view, air)
  var tallies = List.filled(fan.width, Tally {})
  parallel.each_index(tallies.size, x => {
    start = samples_up_to(fan.entries[x], plan.sharp)
    run = Run { start, count: samples_up_to(fan.exits[x], plan.sharp) - start }
    tallies[x] = march(view, x, ladder, run, memory, air, edit columns[x])
  })

  Tally {
    samples: tallies.sum(tally => tally.samples),
    terrain_pixels: tallies.sum(tally => tally.terrain_pixels),
    coarse_pixels: tallies.sum(tally => tally.coarse_pixels),
  }
}

// The part of `sampled_depths` that one ray takes.
data Run { start: Size, count: Size }

// Draws screen column x. The run's samples must all be over the map.
simd fn march(
  view: View,
  x: Size,
  ladder: Ladder,
  run: Run,
  memory: TileMemory,
  air: Air,
  edit column: Column,
) -> Tally {
  claim column.top == 0
  claim result.samples <= run.count

  column.restart()

  // Seen from outside, the map is a block that stands on height 0.
  if run.count > 0 and ladder.depths[run.start] > 1 {
    column.draw_backdrop(view.row_of(0, ladder.scales[run.start]), air.backdrop)
  }

  ray = view.ray(x)
  var samples = 0, terrain_pixels = 0, coarse_pixels = 0
  while samples < run.count and column.top > 0 {
    at = run.start + samples
    count = min(lanes, run.count - samples)

    depths = ladder.depths[at..at + lanes]
    survey = survey_ray(memory, ray, depths, depths[count - 1])

    // Most samples are hidden, so only those that rise above the column are looked at singly.
    scales = ladder.scales[at..at + lanes]
    var rows = [0; lanes], rising = u32(0)
    for k in 0..lanes { rows[k] = view.row_of(survey.heights[k], scales[k]) }
    for k in 0..lanes {
      rising |= if rows[k] < column.top { u32(1) << k } else { 0 }
    }

    var taken = count
    while rising != 0 {
      k = rising.trailing_zeros()
      if k >= count { break }
      rising &= rising - 1
      row = rows[k]
      if row >= column.top { continue }

      pixels = column.top - max(row, 0)
      color = blend(memory.color_of(survey, k), air.haze, ladder.hazes[at + k])
      column.draw_ground(row, color, depths[k])
      terrain_pixels += pixels
      if memory.is_coarse(survey, k) { coarse_pixels += pixels }

      // The chip stops at the sample that fills the column, though the host has read past it.
      if row <= 0 {
        taken = k + 1
        break
      }
    }

    samples += taken
  }

  column.draw_backdrop(0, air.backdrop)
  Tally { samples, terrain_pixels, coarse_pixels }
}

// Reads the ground at a vector of depths. Those past `last` repeat it, to stay over the map.
inline fn survey_ray(memory: TileMemory, ray: Ray, depths: [u32], last: u32) -> Survey {
  require depths.size == lanes

  // A position on the map fits in 32 bits, so arithmetic that wraps finds it exactly.
  var xs = [u32(0); lanes], ys = [u32(0); lanes]
  for k in 0..lanes {
    xs[k] = u32.wrap(ray.x) +% u32.wrap(ray.dx) *% min(depths[k], last)
    ys[k] = u32.wrap(ray.y) +% u32.wrap(ray.dy) *% min(depths[k], last)
  }

  memory.survey(xs, ys)
}
