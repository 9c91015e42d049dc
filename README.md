# hillfly
A fantasy console for flying over maps, as a Stet package. Give it a grid of heights, a grid of colors, some signposts and a camera path. It returns the frames, and what each one gave up to meet the console's cycle budget and small tile memory.

Add it with `stet add DIR trails/hillfly`, where DIR is this folder. The package touches no files. This example does, so it needs `may edit frame*.ppm` among the limits in your package.stet.

```stet
import io
import trails/hillfly { Camera, Color, Landscape, Machine, Signpost, Specs, Sprite, glide }

fn main() {
  // A ridge runs across a map of 256 by 256 cells. Heights are in meters, and cells are 10 m wide.
  heights = List.filled_by(256 * 256, i => u16(max(0, 200 - 8 * (i / 256 - 128).abs())))
  colors = heights.map<Color>(height => if height > 120 { 0x8a_8072 } else { 0x5c_9a40 })
  land = Landscape.new(256, heights, colors, cell_size: 10)
  hut = Signpost { x: 128.0, y: 60.0, height: 150, sprite: Sprite.signboard("Hut") }
  var machine = Machine.new(land, Specs { cycle_budget: 400_000 }, [hut])

  // The camera faces north, and climbs until the signpost comes out from behind the ridge.
  start = Camera { x: 128.0, y: 240.0, altitude: 60.0 }
  path = glide([start, Camera { ..start, y: 160.0, altitude: 400.0 }], frames_per_leg: 4)
  for i, frame in machine.fly(path) {
    io.save("frame{i}.ppm", frame.ppm())
    lost = frame.sacrifice
    Console.print("sharp to {lost.full_detail_distance} cells, signposts {frame.shown_signposts}")
  }
}
```

`machine.draw(camera)` makes one frame at a time. The tile memory starts empty, so call `machine.preload(camera)` first if the opening frames should be sharp. `Sprite.new` takes a picture of your own.

The demo flies up a mountain valley, and saves 241 frames. Try it with a budget of 150000 too.

    stet build demo/main.stet -o tmp/demo
    tmp/demo tmp/frames 1000000

## The console
| `Specs` | Default | |
|-|-|-|
| `width`, `height` | 320, 200 | Up to 4096 each. The view is 90 degrees wide. |
| `view_distance` | 800 | In cells, up to 32,767. The ground fades into `haze`, under the `sky`. |
| `cycle_budget` | 1,000,000 | For each frame. It must be at least `width * (height + 80)`. |
| `tile_slots` | 128 | The memory's room for tiles of 32 by 32 cells. |
| `load_rate` | 3072 | The cells that the loader copies during a frame. |

**The chip** follows a ray for each screen column, in 16.16 fixed point and steps of half a cell. It draws only the ground that rises above what it has drawn so far. A column costs 16 cycles, a pixel 1, and a sample of the ground 4. A signpost costs 32, and 2 for each pixel of its rectangle that's on the screen.

**When cycles run short,** the chip keeps every step out to some distance, every second step out to twice that, and so on. Signposts are dropped from the farthest in.

**The loader** brings in the nearest tiles, favoring those in view. A tile that isn't there yet is drawn from a coarse copy with one point for every 4 by 4 cells, at the same cost.

A frame's `sacrifice` has its `full_detail_distance`, `skipped_samples`, `coarse_pixels` and `dropped_signposts`.

A map can have up to 32,768 cells on a side.

## Speed
demo/bench.stet flies over a map of 4,096 by 4,096 cells with 2,000 signposts. On four quiet cores of a Xeon with AVX-512, a frame and its PPM file take about 0.09 ms on the default console, 0.05 ms with 150,000 cycles, and 1.3 ms at 1920 by 1080 with 20,000,000. With only AVX2 they take about a third longer.

The host marches 16 columns at a time, and doesn't read ground that's surely hidden. The chip is charged for it all the same, so no frame or report depends on that.

A `Machine` owns its map, at 6 bytes a cell. If you use the `Landscape` again after `Machine.new`, it's copied, which for that map takes 20 ms and 100 MB.

## What's proved
These hold for every call that returns.
- A step of the march never lowers a column's skyline, and starting a span changes nothing under the skyline that it's given. That the spans then become the right pixels, each written once, is only tested.
- A signpost's pixel is drawn just where there's no earlier signpost and none of the ground that it's told is nearer, and drawing it changes no other pixel. Finding that ground, and working out the signpost's place, order and pixels, are only tested.
- The samples that a frame plans fit in the terrain's share of the cycles. The full-detail distance is the whole view if that share covers it, and otherwise one more cell wouldn't fit.
- In the plain list of sampled depths, no gap is wider than one that's farther away, and no step is skipped within the full-detail distance. That the plan counts those depths, and that each ray takes the right part of them, is only tested.
- The loader never finishes more tiles than the cells that it was given pay for, and the tile memory never grows.

A frame's cycle count is never over the budget, but that rests on a check in every call, that the terrain's cycles fit. That the march keeps to its plan, and that the count matches the work, are only tested.

## What's only tested
Random flights are compared, pixel for pixel and with their reports, against a plain version that works from the caller's grids (tests/model.tests). That covers the vector code, the ground that's passed over, coarse copies, and signposts behind ridges. The loader has a plain version too (tests/loader_model.tests), and the extremes of each limit have tests of their own. test/random_flights.sh runs 400 larger flights through the built code, on all cores, with and without AVX-512. Indexes and sums that aren't proved safe are checked at run time, apart from the wrapping arithmetic and the floats in the vector code.
