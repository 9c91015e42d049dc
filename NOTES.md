# Notes

## Rules that must always hold
1. No terrain pixel is written twice in a frame.
2. A signpost or a trail's mark never shows through nearer ground that's drawn, and no other ground hides it.
3. No frame takes more cycles than its budget.
4. When cycles run short, the distance loses detail before the foreground does. Distant signposts may still keep half of the spare cycles, and distant marks half of those that the signposts leave.
5. A frame never waits for a tile. A missing tile is drawn from its own coarse copy, and never from another tile or half of one.
6. The loader never holds more tiles, or moves them faster, than the console allows.
7. Each frame says truthfully what it gave up.
8. A camera that follows a trail keeps its clearance over the map's nearest point, whichever tiles have loaded and however far off the map it stands.
9. A console accepts every camera that following returns.
10. Following keeps to the climb for each cell along the trail. Standing back may raise a camera, but never lowers or turns one, or changes how many there are.

## Other rules
- Signposts reserve spare cycles first, as if there were no trails, and marks then reserve from what remains. One that would be within the full-detail distance may reserve all that's there, so the terrain can get blurry as a large one is passed. Once one doesn't fit, every farther one of its kind is dropped too, even a cheaper one.
- Detail is chosen before a frame is drawn, as if no column would fill up early, so a frame can give up detail and still finish under its budget. The leftover cycles that nothing reserved go to the other signposts, and then to the other marks. So a trail can cost a signpost its leftover cycles, and a mark may be drawn beyond a signpost that's dropped.
- Choosing the detail, placing the signposts and marks, and running the loader cost the chip no cycles.
- A signpost stands on the ground as it's drawn, so when its tile arrives, it moves as far as the ground does. One that's less than half a cell ahead isn't in view. A mark stands, comes into view, and is hazed and hidden as a signpost with its rectangle would be.
- A signpost that's in view gets a rectangle of at least one pixel, even if its height is 0. That pixel is the middle of its sprite, which may be transparent.
- Of two signposts or two marks at the same distance, the earlier is in front. Signposts and trails go in the order that they're listed, and a trail's marks from its start.
- A mark or a camera counts as falling at a trail's end if it misses by under a ten-billionth of the trail's length, so that rounding doesn't add a second one there.
- When trails total too much, the refusal names the one that takes them over.
- Clearance is measured from the ground as the chip reads it, in 256ths of a height and of the way between points. To the east and south, the map's nearest point is the last position that the chip can read, a 65,536th of a cell inside the edge.
- Drawing rounds any camera's altitude to a 256th.
- Only Unicode's canonical decompositions make a label's letter plain, so Ĳ, Ŀ, ŉ and ſ are refused.
- A camera may be off the map, which then looks like a block in the haze. Its sides go down to height 0, or to the camera if that's lower.
- A camera may be under the ground. It sees nothing that's behind the ground half a cell ahead, so one that's only just under still sees the sky.
- A tile is usable from the frame after its last cell arrives. The tile that it replaces is gone from when the copying starts.
- `preload` stands for a loading screen between frames, so `load_rate` doesn't limit it.
