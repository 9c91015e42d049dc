// The size of the benchmark's valley, its signposts and its largest console. The comparison with
// plain/ uses them too.

import hillfly { Signpost, Specs, Sprite }
import /demo/valley

// The map has this many cells each way.
pub const side = 4096

pub const large_console = Specs {
  width: 1920,
  height: 1080,
  view_distance: 2000,
  cycle_budget: 20_000_000,
  tile_slots: 2048,
  load_rate: 32 * 1024,
}

// Returns 2,000 signposts, which stand on both sides of the trail.
pub fn signposts() -> List<Signpost> {
  List.filled_by(2000, i => {
    y = (F64(i) + 0.5) * F64(side) / 2000.0
    x = valley.trail_x(side, y) + F64(i * 37 % 61 - 30)
    Signpost { x, y, height: u16(20 + i % 4 * 10), sprite: Sprite.signboard("Post {i}") }
  })
}
