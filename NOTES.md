# Notes

## Open questions
- The spec doesn't say how tiles are defined. They're in a text file of the user's own, apart from
  the map, so that several maps can share one set.
- The spec doesn't say what happens when the set loses a tile that's locked on a map. The lock wins:
  the spot keeps its number, and is marked as missing until the tile is back or it's unlocked.

## Rules that must always hold
1. Tiles that touch agree at the corners they share, or the spot is marked with the tile that's
   missing.
2. A spot is never marked as missing when my set has a tile that the editor could put there.
3. A tile that I locked is never replaced.
4. Painting never changes a tile whose corners stayed the same.
5. Where my set can only join two terrains through others, I get a strip of those between them.
6. Painting never moves my houses and trees, and stamping never changes the ground.
7. What I saved is what I get back, and my work is never lost without my say.
