# hillfly
A fantasy console for flying over maps, as a Stet package. Give it a grid of heights, a grid of colors, some signposts and a camera path. It returns the frames, and what each one gave up to meet the console's cycle budget and small tile memory.

Add it with `stet add DIR trails/hillfly`, where DIR is this folder. The package touches no files. This example does, so it needs `may edit frame*.ppm` among the limits in your package.stet.

```stet
import io
import trails/hillfly { Camera, Color, Landscape, Machine, Signpost, Specs, Sprite, glide }

fn main() {
  // A ridge runs across a map of 256 by 256 cells. Heights are in meters, and cells are 10 m wide.
  heights = List.filled_by(256 * 256, i => u16(max(0, 200 - 8 * (i / 256 - 128).abs())))
  colors = heights.map<Color>(height => if height > 120 { 0x8a_8072 } else { 0x5c_9a40 })
  land = Landscape.new(256, heights, colors, cell_size: 10)
  hut = Signpost { x: 128.0, y: 60.0, height: 150, sprite: Sprite.signboard("Hut") }
  var machine = Machine.new(land, Specs { cycle_budget: 400_000 }, [hut])

  // The camera faces north, and climbs until the signpost comes out from behind the ridge.
  start = Camera { x: 128.0, y: 240.0, altitude: 60.0 }
  path = glide([start, Camera { ..start, y: 160.0, altitude: 400.0 }], frames_per_leg: 4)
  for i, frame in machine.fly(path) {
    io.save("frame{i}.ppm", frame.ppm())
    lost = frame.sacrifice
    Console.print("sharp to {lost.full_detail_distance} cells, signposts {frame.shown_signposts}")
  }
}
```

`machine.draw(camera)` makes one frame at a time. The tile memory starts empty, so call `machine.preload(camera)` first if the opening frames should be sharp. `Sprite.new` takes a picture of your own.

The demo flies up a mountain valley, and saves 241 frames. Try it with a budget of 150000 too.

    stet build demo/main.stet -o tmp/demo
    tmp/demo tmp/frames 1000000

## The console
| `Specs` | Default | |
|-|-|-|
| `width`, `height` | 320, 200 | Up to 4096 each. The view is 90 degrees wide. |
| `view_distance` | 800 | In cells, up to 32,767. The ground fades into `haze`, under the `sky`. |
| `cycle_budget` | 1,000,000 | For each frame. It must be at least `width * (height + 80)`. |
| `tile_slots` | 128 | The memory's room for tiles of 32 by 32 cells. |
| `load_rate` | 3072 | The cells that the loader copies during a frame. |

**The chip** follows a ray for each screen column, in 16.16 fixed point and steps of half a cell. It draws only the ground that rises above what it has drawn so far. A column costs 16 cycles, a pixel 1, and a sample of the ground 4. A signpost costs 32, and 2 for each pixel of its rectangle that's on the screen.

**When cycles run short,** the chip keeps every step out to some distance, every second step out to twice that, and so on. Signposts are dropped from the farthest in. One that's in the foreground outlasts the detail of the ground behind it.

**The loader** brings in the nearest tiles, favoring those in view. A tile that isn't there yet is drawn from a coarse copy with one point for every 4 by 4 cells, at the same cost.

A frame's `sacrifice` has its `full_detail_distance`, `skipped_samples`, `coarse_pixels` and `dropped_signposts`.

A map can have up to 32,768 cells on a side.

## Speed
demo/bench.stet flies over a map of 4,096 by 4,096 cells with 2,000 signposts. On four quiet cores of a Xeon with AVX-512, a frame and its PPM file take about 0.09 ms on the default console, 0.05 ms with 150,000 cycles, and 1.3 ms at 1920 by 1080 with 20,000,000. With only AVX2 they take about a third longer.

The host marches 16 columns at a time, and doesn't read ground that's surely hidden. The chip is charged for it all the same, so no frame or report depends on that.

A `Machine` owns its map, at 6 bytes a cell. If you use the `Landscape` again after `Machine.new`, it's copied, which for that map takes 20 ms and 100 MB.

## What's proved
These hold for every call that returns. The main claims are on `Machine.draw`. They compare a frame with a plain description, which follows one column at a time over the caller's own grids (chip/ground.stet, scene.stet, picture.stet and report.stet). The numbers are those of the rules in NOTES.md.

1. **Terrain.** Each pixel has the color of the nearest sample that covers it, or else the backdrop, unless a signpost is in front. A row that's drawn never changes as the march goes on, and nothing is left of an earlier frame. The march of a strip of columns writes its pixels in one sweep, which writes no row twice. The ground that the host passes over is really hidden.
2. **Signposts.** A signpost that's drawn shows at just those opaque pixels of its own sprite that have neither ground as near as it is, nor a signpost before it. They go nearest first. That's for the distance and rectangle that each was given, and working those out is only tested. Seen from off the map, no farther place on it lies in the empty rows under its near edge.
3. **Cycles.** The march takes no more samples than its plan, and a frame takes no more cycles than its budget. Neither rests on a check at run time.
4. **Detail.** The rays are those of plain integer arithmetic, and each has a sample at just the sampled depths where it's over the map. No step is skipped within the full-detail distance, no gap is wider than one that's farther away, and less detail only removes samples. That distance is the whole view, unless one more cell might not fit beside the signposts that are drawn. They take more than half of the spare cycles from it only for one that would otherwise be within it. No signpost within it is dropped, unless it and those before it need more than all of the spare cycles.
5. **Tiles.** A sample's height and color come from its own tile if that was loaded when the frame began, and otherwise from that tile's own coarse copy. A loaded tile is all there. A missing tile never makes `draw` fail, and a sample costs the same either way.
6. **The loader.** The memory has no more slots than `tile_slots`, and never grows. In a frame, the loader moves no more than `load_rate` cells, and no more tiles arrive than `tiles_loaded` says.
7. **The report.** `cycles`, `terrain_pixels`, `shown_signposts` and each part of `sacrifice` are exactly those of the picture, given which signposts are in view. The nearest signpost that's dropped wouldn't have fit.

It isn't proved that a call never panics. Indexes and sums that aren't proved safe are checked at run time. So is the loader's choice, that each tile it installs is missing and its slot is empty.

## What's only tested
- Turning a camera into fixed point, and which cameras, maps and signposts are refused.
- Which signposts are in view, and each one's distance and rectangle. These use floats. tests/sight.tests checks signposts against lines of sight.
- Which tiles the loader chooses, that it keeps busy, and that `tiles_loaded` isn't too high.
- The sky's colors, making sprites, `glide`, PPM files, and that `fly` is `draw` for each camera.

plain/ has a slow, plain version of the whole console, which chooses its own detail and loads its own tiles. Tests compare whole frames with it, pixels and reports alike.

| Where | Flights |
|-|-|
| tests/model.tests, loader_model.tests and limits.tests | Small random ones, and the largest signposts |
| test/large_flights.sh | 50 random ones, with screens of up to 4096 pixels and maps of up to 26,811 cells on a side, and the benchmark's valley at up to 1920 by 1080. They run through the built code on all cores, with and without AVX-512. |
| slow/large_flights.sh | 1,950 more, which the gate doesn't run |

test/random_flights.sh also pins a hash of 400 flights. A change that's meant to alter the pictures needs a new hash, and the same change in plain/ and in the description that the claims use.
