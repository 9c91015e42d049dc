# Notes

## Open questions
- **Should a ridge that wasn't drawn hide a signpost?** A thin ridge can be stepped over when detail is reduced, or be flattened in a coarse copy. For now only the terrain that's drawn hides a signpost, so that a picture never has a signpost cut off by nothing. The cost is flicker: with 150,000 cycles, a signpost behind a ridge that's 8 cells thick and about 110 cells away showed in 11 of 40 frames of an approach. With the default budget and the tiles loaded, even a ridge of 1 cell hid it in all 40. The alternative is to march a full-detail ray to each signpost, which costs cycles, and can't see a ridge whose tile is missing.
- **Is a distant signpost "distant detail"?** For now signposts beyond the full-detail distance may reserve up to half of the spare cycles, since they're what a walker looks for. So with 150,000 cycles, a crowd of them 700 cells away cuts the terrain's full detail from 7 cells to 4. The alternative is to drop them first, which on that budget would leave few signposts beyond 7 cells.

## Rules that must always hold
1. No terrain pixel is written twice in a frame.
2. A signpost never shows through a nearer ridge, and a farther ridge never hides it.
3. No frame takes more cycles than its budget.
4. When cycles run short, the distance loses detail before the foreground does.
5. A frame never waits for a tile. A missing tile is drawn from its own coarse copy, and never from another tile or half of one.
6. The loader never holds more tiles, or moves them faster, than the console allows.
7. Each frame says truthfully what it gave up.

## Other rules
- Detail is chosen before a frame is drawn, as if no column would fill up early. A frame can thus give up detail and still finish under its budget. Signposts get the cycles that are left over.
- The spare cycles are those above the least budget that the screen allows. A signpost that would be within the full-detail distance may reserve all of them, so the terrain can get blurry as a large one is passed. One that needs more than that may still be dropped.
- Once a signpost doesn't fit in the cycles, every farther one is dropped too, even a cheaper one.
- Choosing the detail, placing the signposts and running the loader cost the chip no cycles.
- A signpost stands on the ground as it's drawn, so it may shift a little when its tile arrives.
- A signpost that's in view gets a rectangle of at least one pixel, even if its height is 0. That pixel is the middle of its sprite, which may be transparent. One that's less than half a cell ahead isn't in view.
- Of two signposts at the same distance, the one that's listed first is in front.
- A signpost that's off the map is refused, and so is a label with a character that the font lacks.
- A camera may be off the map, which then looks like a block in the haze. Its sides go down to height 0, or to the camera if that's lower.
- A camera may be under the ground. It sees nothing that's behind the ground half a cell ahead, so one that's only just under still sees the sky.
- A tile is usable from the frame after its last cell arrives. The tile that it replaces is gone from when the copying starts.
- `preload` stands for a loading screen between frames, so `load_rate` doesn't limit it.
