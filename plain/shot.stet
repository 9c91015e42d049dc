// What a camera sees, worked out from the caller's grids.

import hillfly { Camera, Color, Point, Signpost, Specs, Sprite, Trail }
import ./numbers { fixed, forward, mix, nearest }
import ./trail { distances_along, point_along }

pub data World {
  columns: Int,
  rows: Int,
  heights: List<u16>,
  colors: List<Color>,
  cell_size: Int,
  signs: List<Signpost>,
  specs: Specs,
  trails: List<Trail> = [],
}

// What a frame is drawn from. `loaded` has the row and column of each tile that's in memory.
pub data Shot { world: read World, camera: Camera, loaded: Set<(Int, Int)> }

fn World.index(self, x: Int, y: Int) -> Int { min(y, @rows - 1) * @columns + min(x, @columns - 1) }

fn Shot.horizon(self) -> Int {
  slide = @camera.pitch.to_radians().tan() * F64(@world.specs.width) / 2.0
  @world.specs.height / 2 + nearest(slide)
}

// Returns the rows that a rise of 256ths covers, at a fixed-point distance.
fn Shot.rows(self, rise: Int, ahead: Int) -> Int {
  scale = (@world.specs.width << 35) / (ahead * @world.cell_size)
  (rise * scale + (1 << 27)).floor_div(1 << 28)
}

pub fn Shot.row(self, height: Int, ahead: Int) -> Int {
  @horizon() - @rows(height - nearest(@camera.altitude * 256.0), ahead)
}

pub fn Shot.hazy(self, color: Color, depth: Int) -> Color {
  mix(color, @world.specs.haze, depth * 128 / @world.specs.view_distance)
}

pub fn Shot.sky(self, y: Int) -> Color {
  specs = @world.specs
  mix(specs.haze, specs.sky, ((@horizon() - y) * 768 / specs.width).clamp(0, 256))
}

// Returns how many cells apart the points are, in the tile under a position.
pub fn Shot.spacing(self, x: Int, y: Int) -> Int {
  if @loaded.has((y / 65_536 / 32, x / 65_536 / 32)) { 1 } else { 4 }
}

// Returns the ground's height in 256ths.
pub fn Shot.height(self, x: Int, y: Int) -> Int {
  spacing = @spacing(x, y)
  (west, north) = (x / 65_536 / spacing * spacing, y / 65_536 / spacing * spacing)
  (u, v) = (x / 256 / spacing % 256, y / 256 / spacing % 256)
  corners = [
    (0, 0, (256 - u) * (256 - v)),
    (1, 0, u * (256 - v)),
    (0, 1, (256 - u) * v),
    (1, 1, u * v),
  ]
  total = corners.sum(((i, j, weight)) => {
    Int(@world.heights[@world.index(west + i * spacing, north + j * spacing)]) * weight
  })

  total / 256
}

pub fn Shot.color(self, x: Int, y: Int) -> Color {
  spacing = @spacing(x, y)
  (west, north) = (x / 65_536 / spacing * spacing, y / 65_536 / spacing * spacing)
  cells = List.filled_by(spacing * spacing, i => {
    Int(@world.colors[@world.index(west + i % spacing, north + i / spacing)])
  })

  u32([1, 256, 65_536].sum(place => cells.sum(each => each / place % 256) / cells.size * place))
}

pub data Step { depth: Int, x: Int, y: Int }

// Returns each step of a column's ray that's over the map.
pub fn Shot.steps(self, column: Int) -> List<Step> {
  (width, (east, south)) = (@world.specs.width, forward(@camera))
  dx = (east * width - south * (2 * column + 1 - width)) / (2 * width)
  dy = (south * width + east * (2 * column + 1 - width)) / (2 * width)
  var steps = List<Step>(), x = fixed(@camera.x), y = fixed(@camera.y)
  for depth in 1..=2 * @world.specs.view_distance {
    (x, y) = (x + dx, y + dy)
    if 0 <= x < @world.columns * 65_536 and 0 <= y < @world.rows * 65_536 {
      steps.push(Step { depth, x, y })
    }
  }

  steps
}

// The position in the caller's list of a signpost or of a mark's trail, its fixed-point distance,
// and its rectangle, which may be partly off the screen.
pub data Place {
  index: Size,
  ahead: Int,
  left: Int,
  top: Int,
  width: Int,
  height: Int,
  cycles: Int,
}

// Stands a rectangle on the ground, given its width and height at a distance. Returns none unless
// it has a pixel on the screen.
fn Shot.stand(
  self,
  index: Size,
  at: Point,
  base_cycles: Int,
  size_at: fn(Int) -> (Int, Int),
) -> Place? {
  (specs, (forward_x, forward_y)) = (@world.specs, forward(@camera))
  (x, y) =
    (min(fixed(at.x), @world.columns * 65_536 - 1), min(fixed(at.y), @world.rows * 65_536 - 1))
  (east, south) = (x - fixed(@camera.x), y - fixed(@camera.y))
  ahead = (east * forward_x + south * forward_y).floor_div(65_536)
  right = (south * forward_x - east * forward_y).floor_div(65_536)
  if ahead < 32_768 or ahead > specs.view_distance * 65_536 { return none }

  (width, height) = size_at(ahead)
  left = (specs.width + (right * specs.width).floor_div(ahead) - width + 1).floor_div(2)
  top = @row(@height(x, y), ahead) - height
  across = min(left + width, specs.width) - max(left, 0)
  down = min(top + height, specs.height) - max(top, 0)
  if across <= 0 or down <= 0 { return none }
  Place { index, ahead, left, top, width, height, cycles: base_cycles + 2 * across * down }
}

fn Shot.place_of(self, index: Size) -> Place? {
  sign = @world.signs[index]
  @stand(index, Point { x: sign.x, y: sign.y }, 32, ahead => {
    height = max(@rows(Int(sign.height) * 256, ahead), 1)
    (
      max((2 * height * sign.sprite.width + sign.sprite.height) / (2 * sign.sprite.height), 1),
      height,
    )
  })
}

// Returns the marks that are in view, nearest first. The sort keeps ties in the order they're laid.
pub fn Shot.marks(self) -> List<Place> {
  var marks = List<Place>()
  for index, trail in @world.trails {
    for distance in distances_along(trail, 0.5) {
      square = (trail.thickness, trail.thickness)
      marks.push(@stand(index, point_along(trail, distance), 4, _ => square) else continue)
    }
  }

  marks.sorted_by(mark => mark.ahead)
}

// Returns the signposts that are in view, nearest first.
pub fn Shot.places(self) -> List<Place> {
  List
    .filled_by(@world.signs.size, index => index)
    .filter_map(index => @place_of(index))
    .sorted_by(place => (place.ahead, place.index))
}

// Returns a signpost's color at a pixel, if it has one there.
pub fn Place.color_at(self, sprite: Sprite, x: Int, y: Int) -> Color? {
  (u, v, width, height) = (x - @left, y - @top, @width, @height)
  if not (0 <= u < width and 0 <= v < height) { return none }
  sprite.pixel((2 * u + 1) * sprite.width / (2 * width), (2 * v + 1) * sprite.height / (2 * height))
}
