# Notes

## Open questions
- **Should a ridge that wasn't drawn hide a signpost?** A thin ridge can be stepped over when detail is reduced, or be flattened in a coarse copy. For now only the terrain that's drawn hides a signpost, so that a picture never has a signpost cut off by nothing.
- **Which goes first, terrain or signposts?** SPEC.md only says that distant detail does. For now signposts may reserve up to half of the spare cycles, and each kind gives up its most distant detail first.

## Rules that must always hold
1. No terrain pixel is written twice in a frame.
2. A signpost never shows through a nearer ridge, and a farther ridge never hides it.
3. No frame takes more cycles than its budget.
4. When cycles run short, the distance loses detail before the foreground does.
5. A frame never waits for a tile. A missing tile is drawn from its own coarse copy, and never from another tile or half of one.
6. The loader never holds more tiles, or moves them faster, than the console allows.
7. Each frame says truthfully what it gave up.
