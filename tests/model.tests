// Compares the console with a plain version, which works out each pixel by itself from the caller's
// grids. It has no patches, skyline or depth buffer, and shares no code with the chip.

import hillfly { Camera, Color, Frame, Landscape, Machine, Signpost, Specs, Sprite }
import random

data World {
  columns: Int,
  rows: Int,
  heights: List<u16>,
  colors: List<Color>,
  cell_size: Int,
  signs: List<Signpost>,
  specs: Specs,
}

// What a frame is drawn from. `loaded` has the corner cell of each tile that's in memory.
data Shot { world: read World, camera: Camera, loaded: Set<(Int, Int)>, sharp: Int }

data Sample { depth: Int, row: Int, color: Color, is_coarse: Bool }

fn fixed(number: F64) -> Int {
  (number * 65_536.0).round().to_int() else panic("it's finite")
}

fn mix(a: Color, b: Color, share: Int) -> Color {
  u32([1, 256, 65_536].sum(place => {
    (Int(a) / place % 256 * (256 - share) + Int(b) / place % 256 * share) / 256 * place
  }))
}

fn World.index(self, x: Int, y: Int) -> Int { min(y, @rows - 1) * @columns + min(x, @columns - 1) }

fn Shot.forward(self) -> (Int, Int) {
  (fixed(@camera.heading.to_radians().sin()), fixed(-@camera.heading.to_radians().cos()))
}

fn Shot.horizon(self) -> Int {
  slide = @camera.pitch.to_radians().tan() * F64(@world.specs.width) / 2.0
  @world.specs.height / 2 + fixed(slide.round()) / 65_536
}

// Returns the rows that a rise of 256ths covers, at a fixed-point distance.
fn Shot.rows(self, rise: Int, ahead: Int) -> Int {
  scale = (@world.specs.width << 35) / (ahead * @world.cell_size)
  (rise * scale + (1 << 27)).floor_div(1 << 28)
}

fn Shot.row(self, height: Int, ahead: Int) -> Int {
  @horizon() - @rows(height - fixed(@camera.altitude) / 256, ahead)
}

fn Shot.hazy(self, color: Color, depth: Int) -> Color {
  mix(color, @world.specs.haze, depth * 128 / @world.specs.view_distance)
}

// Returns the height in 256ths, the color, and whether they're from a coarse copy.
fn Shot.ground(self, x: Int, y: Int) -> (Int, Color, Bool) {
  spacing = if @loaded.has((x / 65_536 / 32 * 32, y / 65_536 / 32 * 32)) { 1 } else { 4 }
  (west, north) = (x / 65_536 / spacing * spacing, y / 65_536 / spacing * spacing)
  (u, v) = (x / 256 / spacing % 256, y / 256 / spacing % 256)
  corners = [
    (0, 0, (256 - u) * (256 - v)),
    (1, 0, u * (256 - v)),
    (0, 1, (256 - u) * v),
    (1, 1, u * v),
  ]
  height = corners.sum(((i, j, weight)) => {
    Int(@world.heights[@world.index(west + i * spacing, north + j * spacing)]) * weight
  })

  cells = List.filled_by(spacing * spacing, i => {
    Int(@world.colors[@world.index(west + i % spacing, north + i / spacing)])
  })

  color = [1, 256, 65_536].sum(place => cells.sum(each => each / place % 256) / cells.size * place)
  (height / 256, u32(color), spacing > 1)
}

// Returns the depth and position of each step of a column's ray that's over the map.
fn Shot.steps(self, column: Int) -> List<(Int, Int, Int)> {
  (width, (east, south)) = (@world.specs.width, @forward())
  dx = (east * width - south * (2 * column + 1 - width)) / (2 * width)
  dy = (south * width + east * (2 * column + 1 - width)) / (2 * width)
  List
    .filled_by(2 * @world.specs.view_distance, i => {
      (i + 1, fixed(@camera.x) + dx * (i + 1), fixed(@camera.y) + dy * (i + 1))
    })
    .filter(((_, x, y)) => 0 <= x < @world.columns * 65_536 and 0 <= y < @world.rows * 65_536)
}

fn Shot.is_sampled(self, depth: Int) -> Bool {
  var stride = 1
  while depth > 2 * @sharp * stride { stride *= 2 }
  depth % stride == 0
}

fn Shot.samples(self, column: Int) -> List<Sample> {
  @steps(column).filter(step => @is_sampled(step.0)).map(((depth, x, y)) => {
    (height, color, is_coarse) = @ground(x, y)
    Sample { depth, row: @row(height, depth * 32_768), color, is_coarse }
  })
}

// A signpost's fixed-point distance, and its rectangle, which may be off the screen.
data Place { ahead: Int, left: Int, top: Int, width: Int, height: Int }

fn Shot.place_of(self, sign: Signpost) -> Place? {
  (east, south) = (fixed(sign.x) - fixed(@camera.x), fixed(sign.y) - fixed(@camera.y))
  ahead = (east * @forward().0 + south * @forward().1).floor_div(65_536)
  right = (south * @forward().0 - east * @forward().1).floor_div(65_536)
  if ahead < 32_768 or ahead > @world.specs.view_distance * 65_536 { return none }

  height = max(@rows(Int(sign.height) * 256, ahead), 1)
  width = max((2 * height * sign.sprite.width + sign.sprite.height) / (2 * sign.sprite.height), 1)
  screen = @world.specs.width
  left = (screen + (right * screen).floor_div(ahead) - width + 1).floor_div(2)
  top = @row(@ground(fixed(sign.x), fixed(sign.y)).0, ahead) - height
  Place { ahead, left, top, width, height }
}

// Returns a signpost's color at a pixel, if it has one there.
fn Place.color_at(self, sign: Signpost, x: Int, y: Int) -> Color? {
  (u, v, width, height) = (x - @left, y - @top, @width, @height)
  if not (0 <= u < width and 0 <= v < height) { return none }
  sign.sprite.pixel(
    (2 * u + 1) * sign.sprite.width / (2 * width),
    (2 * v + 1) * sign.sprite.height / (2 * height),
  )
}

// Returns the index and cycles of each signpost that has a pixel on the screen, nearest first.
fn Shot.signs_in_view(self) -> List<(Size, Int)> {
  var found = List<(Int, Size, Int)>()
  for index, sign in @world.signs {
    place = @place_of(sign) else continue
    across = min(place.left + place.width, @world.specs.width) - max(place.left, 0)
    down = min(place.top + place.height, @world.specs.height) - max(place.top, 0)
    if across > 0 and down > 0 { found.push((place.ahead, index, 32 + 2 * across * down)) }
  }

  found.sorted().map(((_, index, cycles)) => (index, cycles))
}

// Returns the cycles of each of the first signposts, for as long as they fit.
fn costs_within(signs: [(Size, Int)], allowance: Int) -> List<Int> {
  var costs = signs.map(sign => sign.1)
  while costs.sum() > allowance { costs.pop() }
  costs
}

// Checks that the frame has the most detail that fits beside the cycles that signposts reserve.
fn expect_most_detail(shot: Shot) {
  specs = shot.world.specs
  spare = specs.cycle_budget - specs.width * (80 + specs.height)
  reserved = costs_within(shot.signs_in_view(), spare / 2).sum()
  allowance = (specs.cycle_budget - specs.width * (16 + specs.height) - reserved) / 4
  steps = List.filled_by(specs.width, x => shot.steps(x)).flatten()
  sharper = Shot { ..shot, sharp: shot.sharp + 1 }
  expect steps.count(step => shot.is_sampled(step.0)) <= allowance
  expect shot.sharp == specs.view_distance
    or steps.count(step => sharper.is_sampled(step.0)) > allowance
}

fn expect_plain_version(shot: Shot, frame: Frame) {
  specs = shot.world.specs
  places = shot.world.signs.map(sign => shot.place_of(sign))
  var terrain_pixels = 0, coarse_pixels = 0, skipped = 0, taken = 0, shown = Set<Size>()
  for x in 0..specs.width {
    samples = shot.samples(x)
    skipped += shot.steps(x).size - samples.size

    // From outside the map, the rows under its near edge are empty.
    var bottom = specs.height
    if samples.first() is some(edge) and edge.depth > 1 {
      bottom = shot.row(0, edge.depth * 32_768)
    }

    if bottom > 0 {
      taken += (samples.find_where(each => each.row <= 0) else (samples.size - 1)) + 1
    }

    for y in 0..specs.height {
      sky = ((shot.horizon() - y) * 768 / specs.width).clamp(0, 256)
      var color = mix(specs.haze, specs.sky, sky), nearest = Int.max_value(), winner: Size? = none
      if samples.first_where(each => each.row <= y < bottom) is some(sample) {
        (color, nearest) = (shot.hazy(sample.color, sample.depth), sample.depth * 32_768)
        terrain_pixels += 1
        coarse_pixels += Int(sample.is_coarse)
      }

      for index, sign in shot.world.signs {
        if frame.sacrifice.dropped_signposts.has(index) { continue }
        place = places[index] else continue
        (ahead, sign_color) = (place.ahead, place.color_at(sign, x, y) else continue)
        if ahead < nearest {
          (color, nearest, winner) = (shot.hazy(sign_color, ahead / 32_768), ahead, index)
        }
      }

      if winner is some(index) { shown.add(index) }
      expect frame.pixel(x, y) == color
    }
  }

  expect frame.terrain_pixels == terrain_pixels and frame.sacrifice.coarse_pixels == coarse_pixels
  expect frame.sacrifice.skipped_samples == skipped and Set.of(frame.shown_signposts) == shown

  terrain_cycles = specs.width * (16 + specs.height) + 4 * taken
  expect terrain_cycles <= frame.cycles <= specs.cycle_budget

  in_view = shot.signs_in_view()
  costs = costs_within(in_view, specs.cycle_budget - terrain_cycles)
  expect frame.cycles == terrain_cycles + costs.sum()
  expect frame.sacrifice.dropped_signposts == in_view[costs.size..].map(sign => sign.0)
  expect frame.shown_signposts == in_view.map(sign => sign.0).filter(index => shown.has(index))
  expect_most_detail(shot)
}

// The ground is low and rough, with a few spikes, so that a wrongly skipped sample would show.
fn random_world(edit rng: random.Rng) -> World {
  (columns, rows) = (1 + rng.below(150), 1 + rng.below(150))
  cell_size = [1, 3, 2000][rng.below(3)]
  (roughness, rarity) = (1 + rng.below(6), [20, 400, 5000][rng.below(3)])
  heights = List.filled_by(columns * rows, _ => {
    u16(rng.below(cell_size * if rng.below(rarity) == 0 { 32 } else { roughness }))
  })

  colors = List<Color>.filled_by(columns * rows, _ => u32(rng.below(1 << 24)))
  signs = List.filled_by(rng.below(3) * 4, _ => Signpost {
    x: F64(rng.below(columns * 8)) / 8.0,
    y: F64(rng.below(rows * 8)) / 8.0,
    height: u16(rng.below(cell_size * 30)),
    sprite: Sprite.new(2, [0xff_0000, none, 0x00_ff00, 0x00_00ff, none, u32(rng.below(1 << 24))]),
  })

  (width, height) = (1 + rng.below(20), 1 + rng.below(20))
  specs = Specs {
    width,
    height,
    view_distance: 1 + rng.below(160),
    cycle_budget: width * (80 + height + rng.below([50, 500, 2000][rng.below(3)])),
    tile_slots: rng.below(20),
    load_rate: rng.below(8000),
  }

  World { columns, rows, heights, colors, cell_size, signs, specs }
}

// Smooth hills hide long stretches of ground from a wide screen, and a crowd of signposts.
fn hilly_world(edit rng: random.Rng) -> World {
  world = random_world(edit rng)
  (wavelength, relief) = (F64(2 + rng.below(20)), F64(world.cell_size * (1 + rng.below(15))))
  heights = List.filled_by(world.heights.size, i => {
    wave = (F64(i % world.columns) / wavelength).sin() * (F64(i / world.columns) / 9.0).cos()
    u16(((1.0 + wave) * relief).to_int_clamped(0, 65_535))
  })

  signs = List.filled_by(rng.below(50), i => Signpost {
    x: F64(rng.below(world.columns)),
    y: F64(rng.below(world.rows)),
    height: u16(rng.below(world.cell_size * 12)),
    sprite: Sprite.signboard("{i}"),
  })

  (width, height) = (16 + rng.below(24), 1 + rng.below(24))
  cycle_budget = width * (80 + height + rng.below(700))
  World { ..world, heights, signs, specs: Specs { ..world.specs, width, height, cycle_budget } }
}

test "a flight's frames and reports are those of the plain version" (seed: u32) {
  set_time_limit(120s)
  var rng = random.new(seed)
  world = random_world(edit rng)
  expect_plain_flight(world, edit rng, frames: 4)
}

test "so are those of a wider screen among hills" (seed: u32) {
  set_time_limit(120s)
  var rng = random.new(seed)
  world = hilly_world(edit rng)
  expect_plain_flight(world, edit rng, frames: 2)
}

fn expect_plain_flight(world: World, edit rng: random.Rng, frames: Size) {
  land = Landscape.new(world.columns, world.heights, world.colors, world.cell_size)
  var machine = Machine.new(land, world.specs, world.signs)
  for _ in 0..frames {
    camera = Camera {
      x: F64(rng.below(world.columns * 4 + 80) - 40) / 4.0,
      y: F64(rng.below(world.rows * 4 + 80) - 40) / 4.0,
      altitude: F64(world.cell_size * (rng.below(100) - 2)) / 4.0,
      heading: F64(if rng.below(4) == 0 { 45 * rng.below(8) } else { rng.below(360) }),
      pitch: F64(rng.below(60) - 40),
    }

    var loaded = Set<(Int, Int)>()
    for y in 0..world.rows by 32 {
      for x in 0..world.columns by 32 {
        if machine.is_loaded(x, y) { loaded.add((x, y)) }
      }
    }

    frame = machine.draw(camera)
    expect_plain_version(
      Shot { world, camera, loaded, sharp: frame.sacrifice.full_detail_distance },
      frame,
    )
  }
}
