import ./color { Color }

data Ground { height: Int, color: Color, is_coarse: Bool }

fn TileMemory.ground_at(self, x: Coordinate, y: Coordinate) -> Ground {
  (xs, ys) = ([u32(x); lanes], [u32(y); lanes])
  pages = @pages_at(xs, ys, [u32.max_value(); lanes])
  expect pages_in(@window(0, 0), xs, ys) == pages

  spots = @locate(pages, xs, ys)
  height = Int(@heights_at(spots)[3]) + height_bias * height_unit
  expect height == @height_at(x, y)
  Ground {
    height,
    color: @colors_at(spots.addresses)[3] & 0xff_ffff,
    is_coarse: @is_coarse(spots.addresses[3]),
  }
}

// Three tiles by two, with the last of each cut short. A cell's color is its number.
fn bumpy() -> Landscape {
  heights = List.filled_by(70 * 40, i => u16(i * i % 1000))
  Landscape.new(70, heights, List<Color>.filled_by(70 * 40, i => u32(i)), 1)
}

test "a loaded tile gives each cell's own height and color" {
  land = bumpy()
  var memory = TileMemory.new(land, 99)
  expect memory.slots.size == 6
  memory.install(land, List.filled_by(6, tile => Arrival { tile, slot: 5 - tile }))
  for y in 0..40 {
    for x in 0..70 {
      ground = memory.ground_at(x * cell, y * cell)
      expect ground.height == Int(land.height(x, y)) * 256 and not ground.is_coarse
      expect ground.color == y * 70 + x
    }
  }
}

test "ground slopes evenly, even toward a tile that isn't loaded" {
  land = bumpy()
  var memory = TileMemory.new(land, 1)
  memory.install(land, [Arrival { tile: 0, slot: 0 }])
  corners = land.height(31, 31) + land.height(32, 31) + land.height(31, 32) + land.height(32, 32)
  expect memory.ground_at(63 * cell / 2, 63 * cell / 2).height == Int(corners) * 64
}

test "a missing tile gives every fourth height, and mean colors" {
  land = bumpy()
  memory = TileMemory.new(land, 0)
  expect memory.ground_at(36 * cell, 8 * cell).height == Int(land.height(36, 8)) * 256

  ground = memory.ground_at(38 * cell, 8 * cell)
  expect ground.is_coarse
  expect ground.height == Int(land.height(36, 8) + land.height(40, 8)) * 128
  expect ground.color == mean_color(land, 36, 8)

  // The last square has only two columns on the map, and the second stands for three.
  expect memory.ground_at(69 * cell, 39 * cell).color == mean_color(land, 68, 36)
}

fn mean_color(land: Landscape, x: Size, y: Size) -> Int {
  colors = List.filled_by(16, i => Int(land.color(x + i % 4, y + i / 4)))
  [1, 0x100, 0x1_0000].sum(place => colors.sum(color => color / place % 256) / 16 * place)
}

test "an evicted tile goes back to its coarse copy, and not to its slot's new tile" {
  land = bumpy()
  var memory = TileMemory.new(land, 1)
  before = memory.ground_at(5 * cell, 6 * cell)
  memory.install(land, [Arrival { tile: 0, slot: 0 }])
  expect memory.ground_at(5 * cell, 6 * cell) != before

  memory.evict(0)
  memory.install(land, [Arrival { tile: 4, slot: 0 }])
  expect memory.ground_at(5 * cell, 6 * cell) == before
  expect memory.is_loaded(4) and not memory.is_loaded(0)
}

test "the steepest slopes don't overflow a lane" {
  land = Landscape.new(2, [65_535, 0, 65_535, 65_535], [0, 0, 0, 0], 1)
  var memory = TileMemory.new(land, 1)
  memory.install(land, [Arrival { tile: 0, slot: 0 }])
  expect memory.height_at(cell / 2, 0) == 65_535 * 128
  expect memory.height_at(cell / 2, cell / 2) == 65_535 * 192
  expect memory.height_at(2 * cell - 1, 2 * cell - 1) == 65_535 * 256
}
