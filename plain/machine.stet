// A plain version of the console, for tests to compare it with. It has no patches, peaks, skyline
// or vectors, and shares no code with the chip except for reading a sprite's pixel.

import hillfly { Camera, Color, Frame, Sacrifice, Specs }
import parallel
import ./loader { PlainLoader }
import ./numbers { nearest }
import ./shot { Place, Shot, World }

pub type PlainMachine { world: World, loader: PlainLoader }

pub fn PlainMachine.new(take world: World) -> PlainMachine {
  PlainMachine { loader: PlainLoader.new(world.columns, world.rows, world.specs), world }
}

pub fn PlainMachine.preload(edit self, camera: Camera) { _ = @loader.run(camera, 1 << 56) }

pub fn PlainMachine.draw(edit self, camera: Camera) -> Frame {
  shot = Shot { world: @world, camera, loaded: Set.of(@loader.slots.filter_map(tile => tile)) }
  (width, height, budget) = (@world.specs.width, @world.specs.height, @world.specs.cycle_budget)
  (in_view, marks) = (shot.places(), shot.marks())
  rays = rays_at_each_depth(shot)
  for_signs = reserved_for(in_view, @world.specs, rays, 0)
  for_marks = reserved_for(marks, @world.specs, rays, for_signs)
  sharp = List
    .filled_by(@world.specs.view_distance, i => i + 1)
    .partition_point(distance => fits(@world.specs, rays, distance, for_signs + for_marks))

  var columns = parallel.filled_by(width, x => terrain(shot, sharp, x))
  terrain_cycles = width * (16 + height) + 4 * columns.sum(column => column.samples)
  drawn = first_within(in_view, budget - terrain_cycles - for_marks)
  marked = first_within(marks, budget - terrain_cycles - cycles_of(drawn))
  var shown = List<Size>()
  for place in drawn {
    if draw_signpost(shot, place, edit columns) { shown.push(place.index) }
  }

  for mark in marked { draw_mark(shot, mark, edit columns) }

  Frame {
    width,
    height,
    pixels: List.filled_by(width * height, i => columns[i % width].pixels[i / width].color),
    cycles: terrain_cycles + cycles_of(drawn) + cycles_of(marked),
    terrain_pixels: columns.sum(column => column.terrain_pixels),
    trail_pixels: columns.sum(column => column.pixels.count(pixel => pixel.layer is :trail)),
    tiles_loaded: @loader.run(camera, @world.specs.load_rate),
    shown_signposts: shown,
    sacrifice: Sacrifice {
      full_detail_distance: sharp,
      skipped_samples: rays.sum() - sample_count(rays, sharp),
      coarse_pixels: columns.sum(column => column.coarse_pixels),
      dropped_signposts: in_view[drawn.size..].map(place => place.index),
      dropped_marks: marks.size - marked.size,
    },
  }
}

// Each place in turn reserves its cycles, out of all the spare ones if the full detail would
// otherwise reach it, and out of half of them if it wouldn't. `taken` were reserved before these.
fn reserved_for(places: [Place], specs: Specs, rays: [Int], taken: Int) -> Int {
  spare = specs.cycle_budget - specs.width * (80 + specs.height) - taken
  var reserved = 0
  for place in places {
    is_foreground = fits(specs, rays, place.ahead.ceil_div(65_536), taken + reserved)
    if reserved + place.cycles > (if is_foreground { spare } else { spare / 2 }) { break }
    reserved += place.cycles
  }

  reserved
}

// Says whether the terrain can have full detail out to a distance, beside some reserved cycles.
fn fits(specs: Specs, rays: [Int], distance: Int, reserved: Int) -> Bool {
  specs.width * (16 + specs.height) + 4 * sample_count(rays, distance) + reserved
    <= specs.cycle_budget
}

fn cycles_of(places: [Place]) -> Int { places.sum(place => place.cycles) }

// Returns the first places, for as long as they fit.
fn first_within(places: [Place], allowance: Int) -> [Place] {
  var count = places.size, cycles = cycles_of(places)
  while cycles > allowance {
    count -= 1
    cycles -= places[count].cycles
  }

  places[..count]
}

// Returns how many rays are over the map at each depth.
fn rays_at_each_depth(shot: Shot) -> List<Int> {
  var rays = List.filled(2 * shot.world.specs.view_distance + 1, 0)
  for x in 0..shot.world.specs.width {
    for step in shot.steps(x) { rays[step.depth] += 1 }
  }

  rays
}

fn is_sampled(depth: Int, sharp: Int) -> Bool {
  var stride = 1
  while depth > 2 * sharp * stride { stride *= 2 }
  depth % stride == 0
}

fn sample_count(rays: [Int], sharp: Int) -> Int {
  var total = 0
  for depth, count in rays {
    if is_sampled(depth, sharp) { total += count }
  }

  total
}

type Layer = scenery | trail | signpost

// `ahead` is the fixed-point distance of what the pixel shows.
data Pixel { color: Color, ahead: Int, layer: Layer = :scenery }

data Column {
  pixels: List<Pixel>,
  samples: Int = 0,
  terrain_pixels: Int = 0,
  coarse_pixels: Int = 0,
}

fn terrain(shot: Shot, sharp: Int, x: Int) -> Column {
  height = shot.world.specs.height
  var column = Column {
    pixels: List.filled_by(height, y => Pixel { color: shot.sky(y), ahead: Int.max_value() }),
  }

  samples = shot.steps(x).filter(step => is_sampled(step.depth, sharp))
  tops = samples.map(step => shot.row(shot.height(step.x, step.y), step.depth * 32_768))

  // From outside the map, the rows under its near edge are empty.
  var bottom = height
  if samples.first() is some(edge) and edge.depth > 1 {
    foot = min(nearest(shot.camera.altitude * 256.0), 0)
    bottom = shot.row(foot, edge.depth * 32_768).clamp(0, height)
  }

  if bottom > 0 {
    column.samples = (tops.find_where(top => top <= 0) else (tops.size - 1)) + 1
  }

  // A pixel shows the first sample that reaches it, which is no nearer than the one under it shows.
  var first = 0
  for y in reverse 0..bottom {
    first += tops[first..].find_where(top => top <= y) else break
    step = samples[first]
    column.pixels[y] = Pixel {
      color: shot.hazy(shot.color(step.x, step.y), step.depth),
      ahead: step.depth * 32_768,
    }

    column.terrain_pixels += 1
    column.coarse_pixels += Int(shot.spacing(step.x, step.y) > 1)
  }

  column
}

// Draws a signpost over whatever is farther away, and returns whether it drew any pixel.
fn draw_signpost(shot: Shot, place: Place, edit columns: [Column]) -> Bool {
  var shows = false
  for x in max(place.left, 0)..min(place.left + place.width, columns.size) {
    for y in max(place.top, 0)..min(place.top + place.height, shot.world.specs.height) {
      if columns[x].pixels[y].ahead <= place.ahead { continue }
      color = place.color_at(shot.world.signs[place.index].sprite, x, y) else continue
      columns[x].pixels[y] = Pixel {
        color: shot.hazy(color, place.ahead / 32_768),
        ahead: place.ahead,
        layer: :signpost,
      }

      shows = true
    }
  }

  shows
}

// Draws a mark over whatever is farther away, unless that's a signpost.
fn draw_mark(shot: Shot, mark: Place, edit columns: [Column]) {
  color = shot.hazy(shot.world.trails[mark.index].color, mark.ahead / 32_768)
  for x in max(mark.left, 0)..min(mark.left + mark.width, columns.size) {
    for y in max(mark.top, 0)..min(mark.top + mark.height, shot.world.specs.height) {
      edit pixel = columns[x].pixels[y]
      if pixel.layer is not :signpost and pixel.ahead > mark.ahead {
        pixel = Pixel { color, ahead: mark.ahead, layer: :trail }
      }
    }
  }
}
