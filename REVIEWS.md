# Reviews

## 2027-01-09, at 2563b63
**No bug found.**

### What I tried
All of it ran as built code, from callers that aren't committed.
- Both of README.md's examples from a project of their own, the demo at three budgets, and every letter of the font. I looked at the pictures.
- 10,000 flights that mix the extremes of each limit: sides of 1 and 32,768, screens of 1 and 4096, heights of 0 and 65,535, the least and a huge budget, no slots or no loading, points on the map's edges, and tiny or huge settings for `follow`. None panicked.
- About 1,500 such flights against plain/. Four differed, each with a trail that's about 1e-300 cells long. The console rightly marks both ends, and plain/ rounds the length to 0. plain/ also panics on a heading of 1e300, which the console draws.
- A map of 32,768 by 32,768 with a slot for every tile. Its far corner has the same pixels as a small map's, both coarse and loaded.
- Ties and crowds: 1,000,000 trails at one point, 300,000 signposts at one point or spread out, and 2,000,000 marks, on screens of up to 4096 by 4096 and at four budgets. No frame took over 1.3 s.
- 300 flights that jump about and then hold still. Each stopped loading, and ended on the picture that `preload` gives.
- Following uphill, downhill, out and back, and off the map, and the valley's trail with `back` from 0 to 60. From 12 up, the valley's first and last frames show signposts at its ends.

### For the owner to decide
These follow the rules as they're written, but could hurt a user. Cells are 10 wide, and the settings are the defaults unless they're given.

1. **A flight can pass through a hill between two cameras,** with no warning. On a flat map whose row 31 is 400 high, following (32, 40), (32, 24) stays at altitude 100, and goes through the wall between y 32 and y 30. A wide ridge does the same at a high speed: over the README's ridge, which is 200 high, following (128, 188), (128, 68) with speed 40 and clearance 80 crosses it at 120. Should the clearance hold along the whole trail?
2. **On a steep trail, `back` at 20 doesn't show the ends.** Both cases have signposts 10 tall at the ends, and a trail 300 cells long.
   - Down a slope of 5 a cell, the cameras rise to clear the ground behind them, which is NOTES.md's open question. No frame shows the trailhead, and the last doesn't show the destination. `back` at 30 shows both.
   - Up a slope of 6 a cell, the climb of 5 starts the flight 400 above the trailhead, and the first frame doesn't show it.
3. **A camera that stands back off the map can see only the map's side.** On a flat map of 64 by 64 whose rows 60 to 63 are 400 high, following (32, 40), (32, 20) with speed 10 and `back` at 24 starts at (32, 64) and altitude 100. That whole frame is wall, and the trailhead's signpost is hidden.
4. **One large signpost can remove them all.** With 150,000 cycles on a flat map, put a "Trailhead" signboard 120 tall at (128, 150), and posts 30 tall at (100, 100) and (150, 60). Following (128, 170), (128, 146) shows no signpost in its first 10 frames, since the board doesn't fit and so the cheap posts are dropped too. The frames do report it.
5. **A trail that's wholly hidden still blurs the ground.** With 150,000 cycles, about 8,200 cells of trail behind a ridge cut the full detail from 9 cells to 5, and showed no pixel.
6. **A high camera fills the memory with tiles that are below the picture.** On a flat map of 2,048 by 2,048, a level camera at (1024, 1800) and altitude 3,000 draws all of its 12,800 terrain pixels from coarse copies, even after `preload`. At altitude 2,000 it's 96%. README.md says that the loader favors the tiles in view, but that ignores altitude and pitch.

You've already accepted that an undrawn ridge hides nothing. For scale, a post behind a wall that's one cell thick and about 130 cells away showed in 86 of 100 frames with 150,000 cycles, in all of them with no tile loaded, and in none with the default budget and the tiles loaded.
