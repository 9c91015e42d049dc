# hillfly
hillfly is a Stet package that lets walkers fly over a map before they set out. You give it the map's heights and colors, your trails and signposts, and a path for the camera. It returns a picture for each position of the camera.

The pictures come from a fantasy console, which is a small, invented computer that the package simulates. The console has little time and memory, so it gives up distant detail when it has to, and each picture says what was given up.

## Fly along a trail with signposts
You need `stet` on your PATH. Run these commands in the folder that contains this one, which they assume is called hillfly.

```sh
stet new flyover tool empty
cd flyover
stet add ../hillfly trails/hillfly
```

The package touches no files, but this example saves its pictures. To allow that, open package.stet and add a line under `limits src/main.stet`, so that it reads like this.

```text
limits src/main.stet
  may edit frame*.ppm
  may run nothing
```

Replace src/main.stet with this program.

```stet
import io
import trails/hillfly {
  Color, Following, Landscape, Machine, Point, Signpost, Specs, Sprite, Trail, follow,
}

fn main() {
  // The map is a grid of 256 by 256 square cells, each 10 m wide, with a ridge across its middle.
  // Its heights are in meters, and go row by row from the northwest corner.
  heights = List.filled_by(256 * 256, i => u16(max(0, 200 - 8 * (i / 256 - 128).abs())))
  colors = heights.map<Color>(height => if height > 120 { 0x8a_8072 } else { 0x5c_9a40 })
  land = Landscape.new(256, heights, colors, cell_size: 10)

  // The trail goes north over the ridge. Positions are in cells east and south of that corner.
  trail = Trail {
    points: [
      Point { x: 128.0, y: 200.0 },
      Point { x: 100.0, y: 128.0 },
      Point { x: 140.0, y: 60.0 },
    ],
    color: 0xe8_3a24,
  }

  signs = [
    Signpost { x: 128.0, y: 200.0, height: 40, sprite: Sprite.signboard("Trailhead") },
    Signpost { x: 140.0, y: 60.0, height: 80, sprite: Sprite.signboard("Hut") },
  ]

  // There's a camera for every 10 cells of trail. Each is at least 80 m above the ground, and
  // stands 20 cells back so that the signposts at the trail's ends show.
  cameras = follow(land, trail, Following { speed: 10.0, clearance: 80.0, back: 20.0 })

  // The Machine is the console. Preloading makes the first picture sharp.
  var machine = Machine.with_trails(land, [trail], Specs {}, signs)
  machine.preload(cameras[0])
  for number, camera in cameras {
    frame = machine.draw(camera)
    io.save("frame{number.zero_pad(2)}.ppm", frame.ppm())
    Console.print("frame {number} shows signposts {frame.shown_signposts}")
  }
}
```

Now run `stet run`. It saves 17 pictures, from frame00.ppm to frame16.ppm, which most image viewers and video tools can open. It also prints which signposts each one shows. The trailhead is signpost 0, and the hut is signpost 1, which comes out from behind the ridge.

For a longer flight, run the demo from this folder. It follows a trail up a mountain valley and saves 252 pictures. Its last argument is the time that the console has for each one, so try 150000 too.

```sh
stet build demo/main.stet -o tmp/demo
tmp/demo tmp/frames 1000000
```

## The words that this page uses
- A **cell** is one square of the map, with a height and a color. Positions and distances are in cells, and altitudes are in the unit of the heights.
- A **frame** is one picture, with a report on how it was drawn.
- The **chip** is the part of the console that draws. Its time is counted in **cycles**, and it has a **budget** of them for each frame.
- A **tile** is a square of 32 by 32 cells. The console's memory holds only some of the tiles, and a slow **loader** brings in others as the camera moves.
- A tile's **coarse copy** has one point for every 4 by 4 cells. It's always in memory, and is drawn whenever the tile isn't.
- A **signpost** stands on the ground and faces the camera. Its **sprite** is the small picture that it shows.
- A **mark** is one of the small squares that a trail is drawn with.

## Drawing
`Machine.with_trails` makes a console with any number of trails and signposts, and `Machine.new` makes one without trails. `machine.draw(camera)` returns the next frame, and `machine.fly(cameras)` returns a frame for each camera in a list. The memory starts with no tiles, so call `machine.preload(camera)` first if the opening frames should be sharp.

You can also place a `Camera` yourself, with an `x`, a `y`, an `altitude`, a `heading` in degrees clockwise from north, and a `pitch` in degrees above level. `glide(waypoints, frames_per_leg)` fills in a path between such cameras.

A trail has a mark at its start, one every half cell, and one at its end. Each is a solid square at any distance, whose side is the trail's `thickness`, which is normally 2 pixels. A mark stands on the ground as a signpost does, and signposts are always in front of marks.

A frame's `shown_signposts` lists the signposts that can be seen, and its `trail_pixels` says how many pixels show a trail. Its `sacrifice` says what it gave up, in `full_detail_distance`, `skipped_samples`, `coarse_pixels`, `dropped_signposts` and `dropped_marks`.

## Following a trail
`follow` makes a camera for the trail's start, for a place every `speed` cells along it, and for its end. Each is directly above its place, unless you set `back`. It uses the lowest altitudes that keep both the clearance and the climb. Distances along a trail ignore height.

| `Following` | Default | Meaning |
|-|-|-|
| `speed` | 2 | This is the number of cells from one camera to the next. |
| `look` | 20 | The heading points from the place this many cells back to the one this many on. |
| `clearance` | 100 | Each camera is at least this far above the ground at its place, and above the map's nearest point to where it stands. That goes for both the full tile and its coarse copy. |
| `climb` | 5 | The altitude changes by no more than this for each cell along the trail, however far a camera itself moves. |
| `pitch` | -15 | Every camera has this pitch. |
| `back` | 0 | Each camera stands this many cells from its place, in a straight line opposite its heading. |

**Set `back` to see the signposts at a trail's ends,** since the place right under a camera is below the picture. With the default screen and pitch, and cells that are 10 wide, a place shows from about 12 cells back for each 100 that the camera is above it.

Standing back changes neither the number of cameras nor any heading or pitch, and it never brings a camera lower. It only raises one that would otherwise lose its clearance over the ground that it stands above, and then the others rise as the climb requires. A camera may end up off the map. It then keeps its clearance over the map's nearest point, however far off it is.

**The camera keeps its heading at a rest stop.** The two places that `look` picks give no heading if they're under 0.01 cells apart, or under a sixteenth of the length of trail between them, which stops at the trail's ends. A camera that gets none keeps the previous camera's. Those before the first that gets one take that one's, and if none gets one, all face north.

## Signposts and labels
`Sprite.new` makes a sprite from a picture of your own. `Sprite.signboard` letters a label in capitals. It accepts these characters, and refuses any other with an `unknown_character` that names it.

| Character | Drawn as |
|-|-|
| A to Z of either case, 0 to 9, the space, and `-` `.` `,` `'` `/` `(` `)` `<` `>` | Itself |
| A letter from U+00C0 to U+017F that Unicode decomposes into one of A to Z and an accent, such as ü, Ê or ź | The plain letter |
| An accent that comes as a separate character, U+0300 to U+036F | Nothing, and it takes no room |
| æ, œ, þ, ø and ł, small or capital | AE, OE, TH, O and L |
| đ and ð, small or capital | D |
| The small ß, the dotless ı, and the curly apostrophe ’ (U+2019) | SS, I and `'` |

## The console
| `Specs` | Default | Meaning |
|-|-|-|
| `width`, `height` | 320, 200 | The screen has this many pixels. The view is 90 degrees wide. |
| `view_distance` | 800 | Over this many cells, the ground fades into the color `haze`, under the color `sky`. |
| `cycle_budget` | 1,000,000 | Each frame may take this many cycles. |
| `tile_slots` | 128 | The memory has room for this many tiles. |
| `load_rate` | 3072 | The loader copies this many cells during a frame. |

**The chip** follows a line outward for each column of the screen, and samples the ground at steps of half a cell. It works in 16.16 fixed point, which is whole numbers that count 65,536ths of a cell. It draws only the ground that rises above what it has drawn so far. A column costs 16 cycles, a pixel 1, and a sample 4. A signpost costs 32, and 2 for each pixel of its rectangle that's on the screen. A mark costs 4, and 2 for each of those. Both are charged even when they're hidden.

**When cycles run short,** the chip keeps every step out to some distance, which is the full-detail distance. It keeps every second step out to twice that, and so on. Signposts are dropped from the farthest in. One that's in the foreground outlasts the detail of the ground behind it, and distant ones may keep half of the spare cycles, which are those above the least budget that the screen allows. Marks go by the same rule, with the spare cycles that the signposts don't reserve.

**The loader** brings in the nearest tiles, favoring those in view. A coarse copy takes the same cycles to draw as its tile.

## Limits
Anything outside these ranges is refused. A `RefusedTrail` says which trail broke a rule, and why.

| Input | What's allowed |
|-|-|
| A map | Each side has 1 to 32,768 cells. Heights are from 0 to 65,535, and `cell_size` is from 1 to 65,535. |
| A signpost | It's on the map, and each side of its sprite has 1 to 4096 pixels. That leaves room for a label of 1,023 letters. |
| A trail | It has at least one point, all on the map, and a `thickness` of 1 to 8. |
| The trails' length | They total up to 1,000,000 cells. To allow for rounding, a total that's over by less than a ten-billionth of that is accepted too. |
| A camera | Its x and y are from -32,768 to 32,768, its altitude from -1,000,000 to 1,000,000, and its pitch from -89 to 89. Its heading is finite. |
| `Following` | Every setting is finite. `speed` and `look` are over 0, `climb` and `back` aren't negative, `clearance` is from 0 to 65,535, and `pitch` is from -89 to 89. |
| A path from `follow` | It has up to 1,000,000 cameras. If `back` takes any of them outside a camera's range, the whole path is refused. |
| `Specs` | `width` and `height` are from 1 to 4096, and `view_distance` is from 1 to 32,767. `cycle_budget` is at least `width * (height + 80)`. |

These aren't refused, but they may surprise you.
- **`fly` keeps every frame,** which is about 8 MB each at 1920 by 1080. For a long flight, call `draw` for each camera.
- **A `Machine` owns its map,** at 6 bytes a cell. If you use the `Landscape` again after making the console, it's copied, so call `follow` first. For 4,096 by 4,096 cells, the copy takes 20 ms and 100 MB.
- **Pitch slides the horizon,** so a steep one isn't a view from above.
- **Where trails share a path, the earlier hides the later,** unless that's thicker.
- **Only ground that's drawn hides a signpost or a mark.** A tight budget can step over a thin ridge, and a missing tile can flatten one. What's behind that ridge then shows, and may flicker as the camera moves. More cycles and `preload` help.
- **The loader's "in view" ignores altitude and pitch,** so a high camera can stay coarse even after `preload`.
- **The way between cameras isn't kept clear,** so a flight can pass through a ridge that lies between two of them.
- **A flight lingers at a rest stop,** since a GPS receiver's wander counts as distance along the trail. Wider wander needs a larger `look`. It can turn the camera any way once it's an eighth of `look` across, or a sixteenth at the trail's ends.
- **With millions of legs, rounding can add one camera or mark at a trail's end.** A leg is the line from one of a trail's points to the next.

## What's proved
Stet's compiler proves these for every input. Each frame that `Machine.draw` returns is proved to match a plain description of the picture, made from your own grids. The proofs start once the camera is in fixed point, and the signposts and marks in view have their distances and rectangles. Those earlier steps are only tested.

1. **Terrain.** Each pixel shows the nearest sample of ground that covers it, or else the sky or haze, unless a signpost or a mark is in front. Nothing is left of an earlier frame. As a column is drawn, a pixel that has its color never changes, and no row is written out twice. No claim counts the writes over a whole frame.
2. **Signposts and marks.** One that's drawn shows wherever it's opaque and nothing is in front of it, and nowhere else. Drawn ground is in front if it's as near or nearer. A nearer signpost is in front of a farther one, a nearer mark is in front of a farther one, and any signpost is in front of any mark. Each signpost has its own sprite. From off the map, you can't see under its edge to anything on it.
3. **Cycles.** No frame takes more cycles than its budget.
4. **Detail.**
   - No step is skipped within the full-detail distance, and the gaps beyond it never narrow with distance. Less detail only removes samples.
   - That distance is the whole view, unless one more cell might not fit beside the signposts and marks that are drawn.
   - Signposts take over half of the spare cycles from the terrain only for one that would otherwise be within that distance. Marks do the same with the spare cycles that remain.
   - Signposts and marks are each dropped from the farthest in, and only once the next doesn't fit. Within the full-detail distance, that means it wouldn't fit even beside the lowest detail.
5. **Tiles.** The ground comes from its own tile, whole, if that was loaded when the frame began, and otherwise from that tile's own coarse copy. It costs the same either way, and a missing tile never makes `draw` fail.
6. **The loader.** The memory never holds more than `tile_slots` tiles. During a frame, the loader copies no more than `load_rate` cells, and no more tiles arrive than `tiles_loaded` says.
7. **The report.** `cycles`, `terrain_pixels`, `trail_pixels`, `shown_signposts` and each part of `sacrifice` are exact. `terrain_pixels` includes the ground that a signpost or a mark then covers.
8. **Following.** Each camera from `follow` is at least its clearance above the ground right under it, or above the map's nearest point if it's off the map, whichever tiles have loaded. With `back` at 0, every camera is over the map. Nothing is proved of the way between cameras.

It isn't proved that a call never panics. Some indexes and sums are checked at run time, and so are two rules: that the loader only puts a missing tile in an empty slot, and that the chip noted the ground in front of each signpost and mark.

## What's only tested
Tests compare whole frames, pixels and reports alike, with a slow and plain version of the console. These things are checked by that and by other tests, and aren't proved.
- Cameras and places on the map are turned into fixed point correctly. The right cameras, maps, signposts, trails and settings for `follow` are refused.
- The right signposts and marks are in view, each has the right distance and rectangle, and ties go in the right order.
- Marks are laid in the right places, and each has its own trail's color and thickness.
- Signposts reserve the same cycles in a frame with trails as without. That's proved of the function that shares out the cycles, but not of how `draw` uses its answer.
- `follow` gives the right number of cameras, with the right positions, headings and pitch, and a console accepts them all.
- `follow` keeps to the climb, and uses the lowest altitudes. A camera that stands back is never lower, and still clears its place on the trail.
- The loader chooses the right tiles and keeps busy, and `tiles_loaded` isn't too high.
- The sky's colors, new sprites, `glide` and PPM files are right, and `fly` is `draw` for each camera.

## Speed
The benchmark flies over a map of 4,096 by 4,096 cells with 2,000 signposts. On four quiet cores of a Xeon with AVX-512, a frame and its PPM file take about 0.09 ms on the default console, 0.05 ms with 150,000 cycles, and 1.3 ms at 1920 by 1080 with 20,000,000. With only AVX2 they take about a third longer.

The valley's trail, which is 3,500 cells long, adds about 0.1 ms on the default console. Each frame looks at every mark, so 1,000,000 cells of trail take 48 MB and about 10 ms a frame, or 300 MB more and 0.3 s with all of it in view.

## For maintainers
NOTES.md has the rules that must always hold, and its first eight are numbered as they are under "What's proved". Before a change lands, run `stet prove --thorough` and then `stet test --thorough --scripts`.

| Where | What's there |
|-|-|
| hillfly.stet | This is all that callers import. `Machine.draw` shows the steps of a frame. |
| chip/ | This is the console, and the code that follows a trail. A module's own tests are beside it, and its lemmas are in chip/proofs/. The description that frames are proved to match is in ground.stet, scene.stet, picture.stet and report.stet. |
| plain/ | This is the slow, plain version of the console, which chooses its own detail and loads its own tiles. Keep it apart from the code that it checks. |
| test/ | The .tests files test the public calls, by subject, with helpers from scenes.tests and cameras.tests. The scripts build and run the programs in checks/. |
| checks/ | These programs try the built code on inputs that are too large for a test. |
| slow/ | Its script takes about ten minutes, so the commands above don't run it. |
| demo/ | This is the demo and its valley. |
| bench/ | This is the benchmark. Build it with `stet build bench/main.stet -o tmp/bench`. |
| proofs/ | Stet saves the proofs that took a long search here. |

These compare flights with plain/.

| Where | Flights |
|-|-|
| test/model.tests, loader_model.tests and limits.tests | They fly small random ones with and without trails, and the largest signposts. |
| test/large_flights.sh | It flies 50 random ones, with screens of up to 4096 pixels and maps of up to 26,811 cells on a side, and the benchmark's valley at up to 1920 by 1080, each with and without trails. They run through the built code on all cores, with and without AVX-512. |
| slow/large_flights.sh | It flies 1,950 more. |

test/sight.tests checks signposts and marks against lines of sight, and test/following_model.tests checks `follow` on random trails. test/longest_trail.sh runs 2,000,001 marks and 1,000,000 cameras through the built code, with and without `back`.

test/random_flights.sh pins a hash of 400 flights without trails. A change that's meant to alter the pictures needs a new hash, and the same change in plain/ and in the description that the claims use.

To be fast, the code draws 16 columns at a time, and doesn't read ground that's surely hidden. The chip is charged for it all the same, so no frame or report depends on that.
