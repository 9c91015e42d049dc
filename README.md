# hillfly
A fantasy console for flying over maps, as a Stet package. Give it a grid of heights, a grid of colors, some signposts and trails, and a camera path. It returns the frames, and what each one gave up to meet the console's cycle budget and small tile memory.

Add it with `stet add DIR trails/hillfly`, where DIR is this folder. The package touches no files. This example does, so it needs `may edit frame*.ppm` among the limits in your package.stet.

```stet
import io
import trails/hillfly { Camera, Color, Landscape, Machine, Signpost, Specs, Sprite, glide }

fn main() {
  // A ridge runs across a map of 256 by 256 cells. Heights are in meters, and cells are 10 m wide.
  heights = List.filled_by(256 * 256, i => u16(max(0, 200 - 8 * (i / 256 - 128).abs())))
  colors = heights.map<Color>(height => if height > 120 { 0x8a_8072 } else { 0x5c_9a40 })
  land = Landscape.new(256, heights, colors, cell_size: 10)
  hut = Signpost { x: 128.0, y: 60.0, height: 150, sprite: Sprite.signboard("Hut") }
  var machine = Machine.new(land, Specs { cycle_budget: 400_000 }, [hut])

  // The camera faces north, and climbs until the signpost comes out from behind the ridge.
  start = Camera { x: 128.0, y: 240.0, altitude: 60.0 }
  path = glide([start, Camera { ..start, y: 160.0, altitude: 400.0 }], frames_per_leg: 4)
  for i, frame in machine.fly(path) {
    io.save("frame{i}.ppm", frame.ppm())
    lost = frame.sacrifice
    Console.print("sharp to {lost.full_detail_distance} cells, signposts {frame.shown_signposts}")
  }
}
```

`machine.draw(camera)` makes one frame at a time. The tile memory starts empty, so call `machine.preload(camera)` first if the opening frames should be sharp. `Sprite.new` takes a picture of your own.

The demo shows a trail up a mountain valley, follows it, and saves 252 frames. Try it with a budget of 150000 too.

    stet build demo/main.stet -o tmp/demo
    tmp/demo tmp/frames 1000000

## Labels
`Sprite.signboard` letters a label in capitals. It accepts these characters, and refuses any other with an `unknown_character` that names it.

| Character | Drawn as |
|-|-|
| A to Z of either case, 0 to 9, the space, and `-` `.` `,` `'` `/` `(` `)` `<` `>` | Itself |
| A letter from U+00C0 to U+017F that Unicode decomposes into one of A to Z and an accent, such as ü, Ê or ź | The plain letter |
| An accent that comes as a separate character, U+0300 to U+036F | Nothing, and it takes no room |
| æ, œ, þ, ø and ł, small or capital | AE, OE, TH, O and L |
| đ and ð, small or capital | D |
| The small ß, the dotless ı, and the curly apostrophe ’ (U+2019) | SS, I and `'` |

## Trails
A console can show any number of surveyed trails, and `follow` makes a camera path along one.

```stet
import io
import trails/hillfly { Color, Following, Landscape, Machine, Point, Trail, follow }

fn main() {
  heights = List.filled_by(256 * 256, i => u16(max(0, 200 - 8 * (i / 256 - 128).abs())))
  land = Landscape.new(256, heights, List<Color>.filled(256 * 256, 0x5c_9a40), cell_size: 10)
  trail = Trail {
    points: [
      Point { x: 128.0, y: 200.0 },
      Point { x: 100.0, y: 128.0 },
      Point { x: 140.0, y: 60.0 },
    ],
    color: 0xe8_3a24,
  }

  // The cameras stand back so that both ends of the trail show, and rise in time to clear the
  // ridge. Making them first saves a copy of the map.
  path = follow(land, trail, Following { speed: 10.0, clearance: 80.0, back: 20.0 })
  var machine = Machine.with_trails(land, [trail])
  for i, frame in machine.fly(path) {
    io.save("frame{i}.ppm", frame.ppm())
    Console.print(
      "{frame.trail_pixels} trail pixels, {frame.sacrifice.dropped_marks} marks dropped"
    )
  }
}
```

`Machine.with_trails` takes specs and signposts after the trails, as `Machine.new` does. A trail needs at least one point, all on the map, and a `thickness` of 1 to 8 pixels, which is normally 2. Trails may total 1,000,000 cells. To allow for rounding, a total that's over by less than a ten-billionth of that is accepted too. A `RefusedTrail` says which trail broke a rule, and why.

A trail is drawn as **marks**: one at its start, one every half cell, and one at its end. Each is a solid square of the trail's thickness at any distance, and stands on the ground as a signpost does. Signposts are always in front of marks.

`follow` makes a camera for the trail's start, for a place every `speed` cells along it, and for its end, up to 1,000,000 cameras. Each is directly above its place, unless you set `back`. It uses the lowest altitudes that keep both the clearance and the climb. Distances along a trail ignore height.

| `Following` | Default | |
|-|-|-|
| `speed` | 2 | Cells from one camera to the next. It must be over 0. |
| `look` | 20 | The heading points from the place this many cells back to the one this many on. It must be over 0. |
| `clearance` | 100 | Each camera's least height over the ground at its place, and over the map's nearest point to where it stands, on both the full tile and its coarse copy. From 0 to 65,535. |
| `climb` | 5 | The most that the altitude changes for each cell along the trail. It can't be negative. |
| `pitch` | -15 | From -89 to 89 degrees. |
| `back` | 0 | Cells that each camera stands from its place, in a straight line opposite its heading. It must be finite, can't be negative, and can't take a camera's x or y outside -32,768 to 32,768. |

**The camera keeps its heading at a rest stop.** The two places give no heading if they're under 0.01 cells apart, or under a sixteenth of the length of trail between them, which stops at the trail's ends. A camera that gets none keeps the previous camera's. Those before the first that gets one take that one's, and if none gets one, all face north.

The flight still lingers at a rest stop, since a GPS receiver's wander counts as distance along the trail. Wider wander needs a larger `look`. It can turn the camera any way once it's an eighth of `look` across, or a sixteenth at the trail's ends.

**Set `back` to see the signposts at a trail's ends,** since the place right under a camera is below the picture. With the default screen and pitch, and cells that are 10 wide, a place shows from about 12 cells back for each 100 that the camera is above it.

Standing back changes neither the number of cameras nor any heading or pitch, and a camera may end up off the map. Its altitude still comes from the places on the trail, so it's never lower. It's only higher where a camera would otherwise lose its clearance over the ground that it stands above, and then the others rise as the climb requires. A camera that's off the map keeps its clearance over the map's nearest point, as if it stood there, however far off it is. `climb` is still for each cell along the trail, however far a camera itself moves.

## The console
| `Specs` | Default | |
|-|-|-|
| `width`, `height` | 320, 200 | Up to 4096 each. The view is 90 degrees wide. |
| `view_distance` | 800 | In cells, up to 32,767. The ground fades into `haze`, under the `sky`. |
| `cycle_budget` | 1,000,000 | For each frame. It must be at least `width * (height + 80)`. |
| `tile_slots` | 128 | The memory's room for tiles of 32 by 32 cells. |
| `load_rate` | 3072 | The cells that the loader copies during a frame. |

**The chip** follows a ray for each screen column, in 16.16 fixed point and steps of half a cell. It draws only the ground that rises above what it has drawn so far. A column costs 16 cycles, a pixel 1, and a sample of the ground 4. A signpost costs 32, and 2 for each pixel of its rectangle that's on the screen. A mark costs 4, and 2 for each of those. Both are charged even when they're hidden.

**When cycles run short,** the chip keeps every step out to some distance, every second step out to twice that, and so on. Signposts are dropped from the farthest in. One that's in the foreground outlasts the detail of the ground behind it, and distant ones may keep half of the spare cycles. Marks go by the same rule, with the spare cycles that the signposts don't reserve.

**Only ground that's drawn hides a signpost or a mark.** A tight budget can step over a thin ridge, and a missing tile can flatten one. What's behind that ridge then shows, and may flicker as the camera moves. More cycles and `preload` help.

**The loader** brings in the nearest tiles, favoring those in view. A tile that isn't there yet is drawn from a coarse copy with one point for every 4 by 4 cells, at the same cost.

A frame's `sacrifice` has its `full_detail_distance`, `skipped_samples`, `coarse_pixels`, `dropped_signposts` and `dropped_marks`. The frame's `trail_pixels` says how many pixels show a trail.

A map can have up to 32,768 cells on a side.

## Speed
bench/main.stet flies over a map of 4,096 by 4,096 cells with 2,000 signposts. On four quiet cores of a Xeon with AVX-512, a frame and its PPM file take about 0.09 ms on the default console, 0.05 ms with 150,000 cycles, and 1.3 ms at 1920 by 1080 with 20,000,000. With only AVX2 they take about a third longer.

The valley's trail, which is 3,500 cells long, adds about 0.1 ms on the default console. Each frame looks at every mark, so 1,000,000 cells of trail take 48 MB and about 10 ms a frame, or 300 MB more and 0.3 s with all of it in view.

The host marches 16 columns at a time, and doesn't read ground that's surely hidden. The chip is charged for it all the same, so no frame or report depends on that.

A `Machine` owns its map, at 6 bytes a cell. If you use the `Landscape` again after `Machine.new`, it's copied, which for that map takes 20 ms and 100 MB.

## What's proved
Each frame that `Machine.draw` returns is proved to match a plain description of the picture, made from your own grids (chip/ground.stet, scene.stet, picture.stet and report.stet). The numbers below are those of the rules in NOTES.md.

The proofs start once the camera is in fixed point, and the signposts and marks in view have their distances and rectangles. Those earlier steps are only tested.

1. **Terrain.** Each pixel shows the nearest sample of ground that covers it, or else the sky or haze, unless a signpost or a mark is in front. Nothing is left of an earlier frame. As a column is marched, a pixel that's drawn never changes, and no row is written out twice. No claim counts the writes over a whole frame.
2. **Signposts and marks.** One that's drawn shows wherever it's opaque and nothing is in front of it, and nowhere else. Drawn ground is in front if it's as near or nearer. A nearer signpost is in front of a farther one, a nearer mark is in front of a farther one, and any signpost is in front of any mark. Each signpost has its own sprite. From off the map, you can't see under its edge to anything on it.
3. **Cycles.** No frame takes more cycles than its budget.
4. **Detail.**
   - No step is skipped within the full-detail distance, and the gaps beyond it never narrow with distance. Less detail only removes samples.
   - That distance is the whole view, unless one more cell might not fit beside the signposts and marks that are drawn.
   - Signposts take over half of the spare cycles from the terrain only for one that would otherwise be within that distance. Marks do the same with the spare cycles that remain.
   - Signposts and marks are each dropped from the farthest in, and only once the next doesn't fit. Within the full-detail distance, that means it wouldn't fit even beside the lowest detail.
5. **Tiles.** The ground comes from its own tile, whole, if that was loaded when the frame began, and otherwise from that tile's own coarse copy. It costs the same either way, and a missing tile never makes `draw` fail.
6. **The loader.** The memory never holds more than `tile_slots` tiles. During a frame, the loader copies no more than `load_rate` cells, and no more tiles arrive than `tiles_loaded` says.
7. **The report.** `cycles`, `terrain_pixels`, `trail_pixels`, `shown_signposts` and each part of `sacrifice` are exact. `terrain_pixels` includes the ground that a signpost or a mark then covers.
8. **Following.** Each camera from `follow` is at least its clearance above the ground right under it, or above the map's nearest point if it's off the map, whichever tiles have loaded. With `back` at 0, every camera is over the map. **The way between cameras isn't kept clear,** so a flight can pass through a ridge that lies between two of them.

It isn't proved that a call never panics. Some indexes and sums are checked at run time, and so are two rules: that the loader only puts a missing tile in an empty slot, and that the march noted the ground in front of each signpost and mark.

## What's only tested
- Turning cameras and places on the map into fixed point, and which cameras, maps, signposts, trails and settings for `follow` are refused.
- Which signposts and marks are in view, each one's distance and rectangle, and the order of ties. test/sight.tests checks them against lines of sight.
- Where marks are laid, and that each has its own trail's color and thickness.
- That signposts reserve the same cycles in a frame with trails as without. It's proved of the function that shares out the cycles, but not of how `draw` uses its answer.
- The number of cameras that `follow` gives, their positions, headings and pitch, and that a console accepts them all.
- That `follow` keeps to the climb, and uses the lowest altitudes. Also that a camera that stands back is never lower, and still clears its place on the trail. test/following_model.tests checks these on random trails.
- Which tiles the loader chooses, that it keeps busy, and that `tiles_loaded` isn't too high.
- The sky's colors, making sprites, `glide`, PPM files, and that `fly` is `draw` for each camera.

plain/ has a slow, plain version of the whole console, which chooses its own detail and loads its own tiles. Tests compare whole frames with it, pixels and reports alike.

| Where | Flights |
|-|-|
| test/model.tests, loader_model.tests and limits.tests | Small random ones with and without trails, and the largest signposts |
| test/large_flights.sh | 50 random ones, with screens of up to 4096 pixels and maps of up to 26,811 cells on a side, and the benchmark's valley at up to 1920 by 1080, each with and without trails. They run through the built code on all cores, with and without AVX-512. |
| slow/large_flights.sh | 1,950 more, which the gate doesn't run |

test/longest_trail.sh runs 2,000,001 marks and 1,000,000 cameras through the built code, with and without `back`.

test/random_flights.sh also pins a hash of 400 flights without trails. A change that's meant to alter the pictures needs a new hash, and the same change in plain/ and in the description that the claims use.
