import random
import ./signposts { Post, Posts, Signpost }
import ./sprite { Sprite }
import ./trail { Point }
import ./view { Camera, cell }
import /test/scenes { flat_field, red_trail }

fn along_north_edge(xs: [F64]) -> Trail { red_trail(xs.map(x => (x, 0.0))) }

test "a trail has a mark at its start, every half cell, and at its end" {
  trails = [[1.0, 1.75, 1.25], [10.0], [3.0, 3.0, 2.0]].map(xs => along_north_edge(xs))
  expect marks_along(trails, flat_field()).map(mark => F64(mark.x) / F64(cell))
    == [1.0, 1.5, 1.5, 1.25, 10.0, 3.0, 2.5, 2.0]
}

test "a mark lies on the screen just where a signpost of its size would" (seed: u32) {
  var rng = random.new(seed)
  heights = List.filled_by(16 * 16, _ => u16(rng.below(200)))
  land = Landscape.new(16, heights, List<Color>.filled(16 * 16, 0), 100)
  camera = Camera {
    x: rng.float() * 20.0 - 2.0,
    y: rng.float() * 20.0 - 2.0,
    altitude: rng.float() * 400.0,
    heading: rng.float() * 360.0,
  }

  (view, memory) = (View.new(camera, 1 + rng.below(40), 30, 100), TileMemory.new(land, 0))
  for _ in 0..20 {
    (x, y, thickness) = (rng.float() * 16.0, rng.float() * 16.0, 1 + rng.below(8))
    marks = marks_along([Trail { points: [Point { x, y }], color: 0, thickness }], land)

    // A height of 200 covers the screen's width in rows, from one cell away.
    (ahead, _) = view.ahead_and_right(marks[0].x, marks[0].y)
    height = u16(max(thickness * 200 * ahead / (view.width * cell) + 1, 0))
    sign = Signpost { x, y, height, sprite: Sprite.new(1, [0]) }
    posts = Posts.new([Post.of(sign, land) else panic("it's on the map")], view.width, 100, 24)
    expect project_marks(marks, view, 24, memory)
      == posts.project(view, 24, memory).map(billboard => Billboard { ..billboard, kind: :mark })
  }
}
