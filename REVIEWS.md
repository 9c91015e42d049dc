# Reviews

## 2027-01-09, at 2563b63
**No bug found.**

### What I tried
All of it ran as built code, from callers that aren't committed.
- Both of README.md's examples from a project of their own, the demo at three budgets, and every letter of the font. I looked at the pictures.
- 10,000 flights that mix the extremes of each limit: sides of 1 and 32,768, screens of 1 and 4096, heights of 0 and 65,535, the least and a huge budget, no slots or no loading, points on the map's edges, and tiny or huge settings for `follow`. None panicked.
- About 1,500 such flights against plain/. Four differed, each with a trail that's about 1e-300 cells long. The console rightly marks both ends, and plain/ rounds the length to 0. plain/ also panics on a heading of 1e300, which the console draws.
- A map of 32,768 by 32,768 with a slot for every tile. Its far corner has the same pixels as a small map's, both coarse and loaded.
- Ties and crowds: 1,000,000 trails at one point, 300,000 signposts at one point or spread out, and 2,000,000 marks, on screens of up to 4096 by 4096 and at four budgets. No frame took over 1.3 s.
- 300 flights that jump about and then hold still. Each stopped loading, and ended on the picture that `preload` gives.
- Following uphill, downhill, out and back, and off the map, and the valley's trail with `back` from 0 to 60. From 12 up, the valley's first and last frames show signposts at its ends.

### For the owner to decide
These follow the rules as they're written, but could hurt a user. Cells are 10 wide, and the settings are the defaults unless they're given.

1. **A flight can pass through a hill between two cameras,** with no warning. On a flat map whose row 31 is 400 high, following (32, 40), (32, 24) stays at altitude 100, and goes through the wall between y 32 and y 30. A wide ridge does the same at a high speed: over the README's ridge, which is 200 high, following (128, 188), (128, 68) with speed 40 and clearance 80 crosses it at 120. Should the clearance hold along the whole trail?
2. **On a steep trail, `back` at 20 doesn't show the ends.** Both cases have signposts 10 tall at the ends, and a trail 300 cells long.
   - Down a slope of 5 a cell, the cameras rise to clear the ground behind them, which is NOTES.md's open question. No frame shows the trailhead, and the last doesn't show the destination. `back` at 30 shows both.
   - Up a slope of 6 a cell, the climb of 5 starts the flight 400 above the trailhead, and the first frame doesn't show it.
3. **A camera that stands back off the map can see only the map's side.** On a flat map of 64 by 64 whose rows 60 to 63 are 400 high, following (32, 40), (32, 20) with speed 10 and `back` at 24 starts at (32, 64) and altitude 100. That whole frame is wall, and the trailhead's signpost is hidden.
4. **One large signpost can remove them all.** With 150,000 cycles on a flat map, put a "Trailhead" signboard 120 tall at (128, 150), and posts 30 tall at (100, 100) and (150, 60). Following (128, 170), (128, 146) shows no signpost in its first 10 frames, since the board doesn't fit and so the cheap posts are dropped too. The frames do report it.
5. **A trail that's wholly hidden still blurs the ground.** With 150,000 cycles, about 8,200 cells of trail behind a ridge cut the full detail from 9 cells to 5, and showed no pixel.
6. **A high camera fills the memory with tiles that are below the picture.** On a flat map of 2,048 by 2,048, a level camera at (1024, 1800) and altitude 3,000 draws all of its 12,800 terrain pixels from coarse copies, even after `preload`. At altitude 2,000 it's 96%. README.md says that the loader favors the tiles in view, but that ignores altitude and pitch.

You've already accepted that an undrawn ridge hides nothing. For scale, a post behind a wall that's one cell thick and about 130 cells away showed in 86 of 100 frames with 150,000 cycles, in all of them with no tile loaded, and in none with the default budget and the tiles loaded.

## 2027-01-09, at 82f4d1f
**No bug found** that a real user would meet. I looked where the review above didn't.

### What I tried
All of it ran from callers that aren't committed, and none of it relied on plain/.
- README.md's trail example in a project of its own, by `stet run`, as a release and on one core. The frames were the same.
- Flights at five screen sizes, through Python, JavaScript and WebAssembly builds, and eight consoles at once in tasks and in a parallel loop. All gave the same pictures as a single native console. I couldn't build for ARM here.
- A copy of a console that's part way through a tile, a refused `fly` or `preload` followed by a good flight, and PPM files on both sides of 200,000 pixels. `with_trails` made no copy of a map of 8,192 by 8,192.
- 3,000 paths from `follow`, against the tickets' rules with distances worked to 50 digits. They had jitter, pauses, loops and returns. Also 2,000 from `glide`.
- 2,400 signposts and marks on flat ground against a pinhole camera, with cells from 1 to 1,000 wide. Each edge was within 2 pixels. On 2,400 slopes, wide signposts came out smaller, as they would with one end in the hill.
- 3,000 preloads with a slot for every tile, at view distances from 1 up, which left no coarse pixel. `tiles_loaded` against `is_loaded` over 12,000 frames. It was one higher at times, and only with a `load_rate` that isn't whole tiles, where a tile can arrive and be replaced in one frame.
- Three views at 276 budgets each, and the demo with bad arguments.

One rounding is too small to count. A trail that goes between (10.3, 5) and (16.7, 5) for 156,250 legs is exactly 1,000,000 cells long, which README.md allows, and it's refused as over that.

### For the owner to decide
As above, these follow the rules but could hurt a user. The map is flat, cells are 10 wide and the settings are the defaults, unless they're given.

1. **A rest stop in a recorded walk spins the camera.** Follow (100, 300), then (100, 250), (101, 250), (100, 251) forty times over, then (100, 200). Of the 120 cameras, 50 turn by over 45 degrees from the one before, and some by 180. With `back` at 20 they also jump by up to 40 cells. The heading only holds within 0.01 cells, which is far less than a GPS receiver wanders.
2. **`fly` keeps every frame in memory.** README.md's examples use it, with no warning. Following 2,000 cells of trail at 1920 by 1080 took 8.5 GB. Calling `draw` for each camera avoids that.
3. **Following can show little or none of the trail.** These follow (100, 300), (100, 200), which is 51 frames.
   - With cells that are 1 wide and `back` at 20, only 4 frames show any of it. With cells 5 wide, signposts 10 tall at its ends still miss the first and last frames.
   - With a pitch of -80 or -89, no frame shows any. Pitch slides the horizon, so a steep one gives a smear of the nearest cells, and not a view from above.
4. **Where two trails share a path, the later one is invisible.** A red and a blue trail on the same points give no blue pixel, unless the blue is thicker. Likewise, a signpost at a loop's finish never shows if one of its size and shape is listed before it at the start.
5. **A signpost can jump when its tile arrives,** where NOTES.md says "a little". On a map that's 200 high with columns 101 to 103 at 0, put one that's 30 tall at (102, 102). From (102, 150), at altitude 300 and pitch -15, it drops 67 of the screen's 200 rows.
6. **Common place names are refused.** The font has no accents or commas, so `Sprite.signboard("Hütte")` fails. The message names the character, but README.md doesn't say which there are.
