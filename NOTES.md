# Notes

## Open questions
None.

## Rules that must always hold
1. Tiles that touch agree at the corners they share, or the spot is marked with the tile that's
   missing.
2. A spot that I haven't locked is never marked when my set has a tile that the editor may put
   there.
3. A tile that I locked is never replaced, by paint, a fill, a cut, a paste or a mirror. Drawing a
   tile, or being refused one, never changes a lock.
4. Paint, a fill, a cut or a mirror never changes a tile whose corners stayed the same, and nor does
   a paste outside its piece. That goes for a whole key, even if one step of a leap changes the
   corners and another puts them back.
5. Where my set can only join two terrains through others, I get a strip of those between them.
   There are two limits, and at both the spots are marked: where every shortest chain leaves a
   clash, and between a locked tile and what I place, paste or mirror too near it for a strip.
   Chains are judged for one terrain at a time, over the whole dab, piece or box.
6. Paint and fills never move or remove my houses and trees, and stamping never changes the ground.
   A cut removes only the objects that it copied, a paste removes none, and a mirror neither adds
   nor removes any.
7. What I saved is what I get back, and my work is never lost without my say. No key throws away a
   changed drawing, except Esc alone or my answering `y`.
8. Paint, a paste or a mirror never leaves more clashes than it would have by going with the terrain
   that's declared first. A clash is a spot where two terrains have no direct join, and my set has
   no tile to pick.
9. The editor never changes or removes a rescued file, and whatever such a file holds, it still
   starts. One that I name on the command line is my map or my set, like any other file.
10. A map that once opened still opens, and paints as it did, even if it's over `--size`'s limits.
11. A paste or a mirror is done whole, or changes nothing. A paste lands exactly as copied, allowing
    for changes to the set.
12. Where my set has exactly one chain between any two terrains, and no lock is in the way, pasting
    a piece without clashes onto a map without clashes leaves none, and nor does mirroring a box on
    such a map. The limit is a tile of three or four terrains that the editor finds no way round.
13. A mirror or a paste that changes none of its own corners changes no corner at all. It lays no
    strips by any chain, so a clash that's beside it stays, and rules 5 and 8 ask nothing of it.

## Other rules
### Painting and locks
- One tile makes a direct join, if it has just those two terrains and a weight above 0. So a first
  grass and water tile ends the sand strips in new paint, and the rest of that shore is marked.
- Strips go outside the paint. Near a locked tile the paint gives way, and the strips go inside it.
- A strip is ordinary terrain, so it stays when the water beside it is painted over.
- Terrain that no chain of joins reaches is painted anyway, and its edge is marked. So is a spot
  where three terrains meet, if the set has no tile for them.
- A variant is picked by its position, so the same strokes always give the same map. `v` changes a
  variant without locking it.
- A tile that's placed by hand gets strips around it, whose chains are decided one terrain at a
  time. It's refused on a locked tile, or against one that disagrees.
- A marked spot can't be locked.
- Objects can stand on any terrain, but can't be put over each other or off the map. One whose stamp
  has left the set is kept, and shown as `!`.
- Where the cursor's frame or an outline would hide a mark's letter, the letter takes its colors,
  and the frame's corner goes beside it.
- No key takes much over twice as long on a wide map as on a tall one with as many tiles, unless it
  edits a thin column. That takes about three times as long, as README.md's limit says.

### A set that has changed
- Tiles that still fit stay, and other unlocked ones are picked again. A set that lacks a terrain
  which the map has is refused. A new order of its lines counts as a change.
- If the set loses a tile that's locked on a map, or gives it other corners, the lock wins. The spot
  keeps its number under `locked`, and is marked as missing, with 0 in `tiles`, until the tile is
  back or it's unlocked.
- While the set lacks one of the copy's terrains, the copy waits as it was, and doesn't stop the set
  being read.
- A copied object whose stamp has grown may stick out of the piece, but not off the map.

### Drawing a tile
- A new tile gets the number after the highest that's in the set or locked on this map. One that's
  drawn on a locked mark gets the lost tile's number, if that's free.
- On a locked mark whose tile is in the set's file with other corners, `e` opens no drawing, but `n`
  draws a new tile, and the mark stays.
- Ctrl-C closes a drawing that's as it began, even if it was changed and changed back. At `Throw
  away this drawing?`, `n`, Esc or Ctrl-C goes back to it, and other keys but `y` do nothing.
- Each time Tab or Shift-Tab comes to a drawing's weight, a first digit replaces it, and later ones
  go after that. Backspace removes the last digit, and typing goes on from what's left. Going to a
  question and back doesn't start the weight afresh.

### Undo
- A stroke of the pen is one step to undo. Undo covers locks and objects, but not the tile set,
  whose file is written as soon as Enter is pressed on a drawing.
- Where an undone step's tile no longer suits the set, the spot keeps the tile that it has now, if
  that's unlocked and has the same corners.

### Boxes, pastes and mirrors
- In a box or a preview, the keys that move are the arrows, PgUp, PgDn, Home and End. `m` does
  nothing there, and nor do `b` and `p`. Undo, redo, saving and the help leave it open.
- A preview shows the terrains' palette, so the keys that choose pick a terrain. Esc goes back to
  the tool that I had.
- A preview shows the copy without the strips that it will get. The map scrolls to show as much of
  it as fits.
- After a paste, any key brings the crosses back, even one that does nothing else, such as one with
  Alt.
- A refused paste or mirror names a locked tile that's in the way before an object, and a mirror
  names an object by where it stands now.
- A locked tile isn't in a paste's way if the piece has the same number and corners for it, or in a
  mirror's way if its corners stay the same. It stays where it is, and stays locked. One that's
  beside the piece or the box counts too, since they share corners.

### Files
- A `--size` that's malformed or over the limits is refused before any file is read, with exit
  status 2 and one line that gives both limits.
- Quitting with unsaved changes asks first, and so does saving over a map's file or a tile that
  something else has changed.
- At a hangup or a signal, the map is rescued if saving it fails, or if something else has changed
  its file. It goes to tilemap-rescued.json, or if that's taken, to tilemap-rescued-2.json and so on
  without limit, or else to standard output. A map with no edits is left alone, even if its tiles
  were picked again for a changed set.
- A tile that's being drawn goes to tilemap-rescued.tiles in the same way, as lines to paste into
  the set. The set's own file isn't touched.
- The notice at the start names the highest-numbered rescued map, or with no map, the
  highest-numbered tile, and counts the rest. It's below any other notice, and goes as they do. Only
  the names that the editor writes count. A folder doesn't, and nor does a name that can't be looked
  up.
