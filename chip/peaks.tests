import random
import ./color { Color }
import ./memory { Arrival, TileMemory }
import ./view { cell }

test "no ground in a box is above its peak, whether its tile is loaded or not" (seed: u32) {
  var rng = random.new(seed)
  (columns, rows) = (1 + rng.below(70), 1 + rng.below(70))
  heights =
    List.filled_by(columns * rows, _ => u16(rng.below(if rng.below(50) == 0 { 65_536 } else { 9 })))
  land = Landscape.new(columns, heights, List<Color>.filled(columns * rows, 0), 1)
  peaks = Peaks.new(land)
  var memory = TileMemory.new(land, 1)
  memory.install(land, [Arrival { tile: 0, slot: 0 }])
  for _ in 0..200 {
    (west, north) = (rng.below(columns * cell), rng.below(rows * cell))
    extent = (cell << rng.below(7)) + rng.below(3) - 1
    peak = peaks.from(
      peaks.grid_for(extent),
      [u32(west); lanes],
      [u32(north); lanes],
      [u32.max_value(); lanes],
    )
    x = min(west + [0, extent, rng.below(extent)][rng.below(3)], columns * cell - 1)
    y = min(north + [0, extent, rng.below(extent)][rng.below(3)], rows * cell - 1)
    expect memory.height_at(x, y) <= Int(peak[0]) * 256
  }
}
