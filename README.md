# tilemap

A full-screen map editor. You paint terrain, and it picks the edge and corner tiles from your own
tile set. Where the set has no direct join, as between grass and water, it lays a strip of whatever
does join them. Houses and trees are stamps on a layer of their own. The result is a JSON file with
a grid of tile numbers and an object list.

    stet build
    tmp/main examples/coast.tiles examples/island.json
    tmp/main examples/coast.tiles my-map.json --size 100x60

Move with the arrows, press `2` for water and Space to paint. `d` puts the pen down, `f` fills, Tab
goes on to stamps and to tiles by hand, `l` locks a tile, `u` undoes, `s` saves and `q` quits. `?`
lists every key.

A spot that has no tile is pink, with the letters of the terrains that it needs in its corners. `m`
goes to the next one, and `e` lets you draw that tile, which is added to your set's file. If a tile
that you locked is marked because you've given it other corners, unlock it with `l` instead. Esc
throws a drawing away, and Ctrl-C asks first if you've changed it. Alt with a key does nothing.

If the terminal closes, your unsaved edits are saved to the map. What can't go there, and a tile
that you were drawing, go to files in the working folder whose names begin with `tilemap-rescued`.
Each start in that folder says so on the bottom line, until you move or remove them.

## Copy, cut and paste
`b` starts a box at the cursor, and moving stretches it. Then `c` copies its terrain, tiles and
locks, and the objects that are wholly inside. `f` fills it with the chosen terrain. `x` cuts: it
copies, removes the copied objects and fills, and locked tiles stay behind. Esc just ends the box.

`p` previews the copy at the cursor, and Space or Enter pastes it as often as you like, until Esc.
Strips go outside the piece, and the map's own objects and locks stay. A paste is refused whole if
it would hang off the map, change a locked tile, or put an object over another. The preview is
outlined in red crosses there, except just after a paste, when the bottom line says what landed. The
copy lasts until you copy again or quit, and follows changes to the set as the map does.

## Mirror
In a box, `h` mirrors the map from left to right, where it stands, and ends the box. The terrain is
reversed, and strips go outside it. No picture is flipped: a spot whose corners change gets a tile
that's picked for them, or a mark. Objects that are wholly inside cross to the other side, and the
rest stay. It's refused whole if it would change a locked tile's corners, or put an object over
another, and the bottom line names what's in the way.

A mirror or a paste that changes none of its own corners lays no strips, even beside a clash. Its
tiles, locks and objects land or move as usual.

## Strips
A strip follows the shortest chain of joins. If several are equally short, as when grass reaches
water by sand or by cliff, it takes the one that leaves the fewest clashes. A clash is a spot where
two terrains have no direct join and the set has no tile to pick. So a beach goes on as a beach, and
a sea cliff as a sea cliff. In a tie, the terrain that's declared first wins. A dab takes one
chain for each terrain that it meets, and decides them one at a time.

There are two limits:
- If every shortest chain leaves a clash, as where a beach has to meet a sea cliff, the paint still
  lands and those spots are marked.
- If you place a tile, paste or mirror too near a locked tile for a strip, the spots between them
  are marked.

## The tile set
A tile set is a text file. Start from a copy of examples/coast.tiles, or from this, and press `r` in
the editor after you've changed it.

    # The size of every tile, in characters, comes first.
    size 4x2

    # A letter, a name and colors. A new map is covered in the first terrain.
    terrain g grass lime on darkgreen
    terrain w water white on #2c68ad
    color r red

    # A number, and the terrain at the top two corners and the bottom two.
    tile 1 gg/gg weight 5
      |    |
      | "  |
    tile 2 gg/gg
      |  * | ..r.
      |    |
    tile 3 gg/ww
      |____|
      |~ ~ |

    stamp hut
      | /\ | .rr.
      | [] |

- A character takes the colors of the terrain at its nearest corner. To change that, follow its row
  with a `color`'s letter or a dot for each character. Declare terrains and colors above their use.
- Colors are CSS names or `#rrggbb`, written as `INK`, `on PAPER` or `INK on PAPER`.
- Tiles that have the same corners are variants. They're picked in proportion to their `weight`,
  which is 1 if it's left out. A tile of weight 0 is only ever placed by hand.
- A stamp can be any size, and its uncolored spaces show the ground.

## The saved map

    {
      "width": 3,
      "height": 1,
      "tiles": [
        [2,0,0]
      ],
      "objects": [
        {"stamp":"hut","x":0,"y":0}
      ],
      "missing": [
        {"x":1,"y":0,"corners":"gw/gw"},
        {"x":2,"y":0,"corners":"ww/ww"}
      ],
      "locked": [
        {"x":0,"y":0,"tile":2}
      ],
      "corners": [
        "ggww",
        "ggww"
      ]
    }

A game needs only `tiles`, which is rows from the top with 0 for a missing tile, and `objects`, each
at its top left tile. x and y count from 0. `corners` is the terrain, which the editor paints on.

## Limits
- A new map can have up to 10,000 tiles on a side, and 4,000,000 in all. A larger one that's already
  saved opens without `--size`.
- A dab takes one chain for each terrain, and decides them one at a time. That can leave marks where
  a dab meets two kinds of shore, or two terrains behind one beach. The ways round are a dab for
  each bank, and painting the beach first. A paste or a mirror can get such marks too.
- Tiles of three or four terrains let two touch that have no direct join. Where a paste cuts through
  one, and your set has one chain between any two terrains, it looks for a few more corners to
  change outside the piece. There may be no way, or it may not find one, and then the paste lands
  and the spots are marked. So does a mirror. A dab can leave a clash beside such a tile too.
- A tie between chains goes to the terrain that's declared first, even if its shore is unfinished
  and leaves marks. Declaring the finished one first avoids that.
- Pastes and mirrors are slow with dozens of terrains.
- An object whose stamp has left the set counts as one tile. If it's mirrored or pasted meanwhile,
  it may stick out of the map, or over another, once the stamp is back.
- A copy whose own objects overlap, because a stamp has grown, can't be pasted. Nor can a box with
  such objects be mirrored.
- A new drawing can take a lost tile's number that another map has locked. That map's spot then
  shows the new tile, if its corners fit. Undo can also bring back a lock on a lost number that a
  new drawing has taken.
- Text that's pasted into a drawing ignores line breaks, and goes round from the last character to
  the first.
- Undo has no limit, so memory grows until you quit. 8,000 dabs on a map of 1000x1000 take about
  730 MB. Stamping or removing an object takes about as much as a dab, however many you have.
- At a hangup with nowhere to write, neither the map's file nor the working folder, unsaved work is
  lost.
- An Esc that arrives together with another key counts as Alt, so neither does anything. That's a
  key within 50 ms of it, or one that you type after it while the editor is busy.
- The start only looks for rescued files that are numbered up to 99.

## How sure it is
These are proved for any tile set and map.

Tiles:
- Tiles that touch agree at the corners they share. A spot that has no tile is marked with the
  corners that it needs.
- A spot is marked only if the set has no tile for it with a weight above 0, or if it's locked.

Every key but undo and redo, with any tool or dialog, and however far it moves the pen:
- Only `l` changes a locked tile's number, its lock or the terrain at its corners. `l` changes just
  the spot at the cursor, and a tile that shows there stays.
- A tile whose four corners are the same after the key is the same tile. The exceptions are `l` and
  `v` at the cursor, the spots that the tile tool fills and locks on the cursor's way, those under a
  pasted piece, and unlocked spots that no longer suit the set when it's read again.
- Only a mirror moves an object. Only the stamp tool or a paste adds any. Only `x` or Delete removes
  any: one at the cursor, or in a box, just those that it copies.
- Stamping, and removing an object other than by a cut, never change the ground.
- An edit counts as unsaved until a save of that map has succeeded. With unsaved changes, the editor
  only decides to quit if it has asked whether to save, and you answer `n`.

Boxes, pastes and mirrors:
- `c` or a cut leaves a copy with exactly the box's corners, tiles and locks, and the objects that
  are wholly inside. No other key changes the copy, unless it reads the set again.
- A paste either changes nothing, or lands every corner, tile number, lock and object of the copy,
  with its top left at the cursor. The map's own objects stay, and no others are added.
- A mirror ends the box. It either changes nothing, or reverses every row of the box's corners and
  leaves each object that's wholly inside as far from the right as it was from the left. Other
  objects stay, the list keeps its order, and no lock is added.
- A paste or a mirror that changes none of its own corners changes no corner at all.
- A mirror never puts an object off the map, or over a different one. That goes by the stamps' sizes
  at the time, and an object whose stamp has left the set counts as one tile.
- With no dialog open, `b` and `p` never change the map, and nor does `h` outside a box. Only `f`, a
  cut, a mirror, undo and redo change it from a box, and only a paste, undo and redo from a preview.

Drawing a tile:
- `e`, `n` and the keys in a drawing never lock or unlock a spot, or change a lock's number or
  corners.
- A drawing that `e` opens starts with the corners of the cursor's spot, and with the number of the
  tile that the spot shows or has locked, if there is one.
- A key only closes a changed drawing once a save of a tile has succeeded, unless it's Esc alone in
  the drawing, or `y` at `Throw away this drawing?`
- A key with Alt changes nothing, there or anywhere else, except to bring back a preview's crosses.
  Telling Alt from Esc in what the terminal sends is only tested.

At the start:
- The code that begins a map is never asked for a size that's over the limits.
- The search for rescued files neither reads their contents nor writes anything.

At a hangup or a signal:
- Once the editor has finished the key that it's on, it tries to save the map if there are unsaved
  edits, and only then. That it gets this far is only tested. If the key takes five more minutes,
  the edits are lost.
- The function that writes a rescued file only ever creates a new one.

Undo and redo:
- An edit records the map from before it, unless it carries on a stroke of the pen.
- `u` and `U` either change nothing, or bring back a recorded map: its terrain, objects and locked
  tiles, and its other tiles that still suit the set. So `u` can take back a locked tile.
- For `u` just after an edit, that's the map which the edit recorded. That further presses go back
  in order, and that `U` brings back what `u` took, is only tested.

Strips:
- A strip's chain is a shortest one from the paint, and the set has a tile that joins each of its
  terrains to the next.
- A dab of paint lands on each of its corners, unless a locked tile holds that corner or is too near
  it for the strips. A tile that's placed by hand lands and is locked, and is only ever refused on
  or beside a locked tile.
- Where two corners that touch had the same terrain, a dab or a fill leaves them the same as each
  other, or with terrains that join directly. That leaves out terrain that no chain joins to the
  paint, and corners that a locked tile holds or keeps the paint off.
- A dab, a fill, a placed tile, a paste or a mirror leaves the same terrain as if the editor always
  took the first chain that it finds, or else fewer clashes than that over the whole map. Each step
  of the pen is a dab. A paste or a mirror that changes no corner takes no chain.

The proofs are about the map in memory, and most say what a key can't do. These are only tested:
- That a key gets from the terminal to the editor and does its job, as that Space paints under the
  cursor, a fill finds its whole patch, `u` goes back at all, and Ctrl-C asks before quitting.
- Where a stroke of the pen ends, which spots an object covers, and that the screen shows the map.
- That the first chain found is the one through the terrains that are declared first, and that the
  chain that's taken has the fewest clashes of all, if just one terrain has a choice. Both are
  against a slow model that tries every chain.
- That terrain outside a dab, a placed tile, a paste or a mirrored box only changes for strips, and
  that those are no wider than they need be. With tiles of three or four terrains, more can change.
- That strips join up where a dab crosses a shore that's already there, around a placed tile, and
  inside the paint near a locked one.
- That with one chain between any two terrains and no lock in the way, a paste leaves no clash if
  the piece and the map had none, and nor does a mirror. For tiles of three or four terrains, see
  the limit above.
- That a paste is only refused for its three reasons and a mirror for its two, and that each names
  the first thing in its way, or says what it has done.
- Which spots a box covers, that a cut paints them, and that the copy follows a change to the set.
- Reading and writing tile sets, and that a map reads back as it was saved.
- That undo, redo and reading the set again leave the right answer to whether there's anything to
  save, and that a map that can't be saved at a signal, or a tile that's being drawn, is rescued.
- That a drawing asks before it replaces a tile that has changed in the set's file, and doesn't take
  the number of a locked tile. The proofs about locks are about a tile's number, not its picture.
- That Ctrl-C asks about a changed drawing, and what typing does to its picture and its weight.
- That `e` opens a drawing wherever one can help, and otherwise says why not.
- That the start names and counts the rescued files, that a size within the limits is taken, and
  that a larger one is refused with both limits.
- That an edit of one object takes about as much memory as a dab, and that no key takes much over
  twice as long on a wide map as on a tall one.
- That a crash or a failing disk leaves the old file or the new one.

Indexes and arithmetic are checked at run time, and the proofs are about keys that pass those
checks. If one fails, the key is undone and the editor carries on.

On a map of 1000x1000, a brush stroke takes a few milliseconds, and filling all of it about a
quarter of a second and 100 MB. Filling 4,000,000 tiles takes about a second, whether the map is
square, wide or tall. A cut, a box fill or a paste of that size takes about as long, and a mirror
less. An edit copies each row that it changes, so filling one column takes 30 ms at 10000x400,
against 10 ms for as many tiles at 400x10000.

Pasting 200x200 onto 1000x1000 takes a few hundredths of a second. It's slower where there are many
equal chains to judge: with twelve terrains joined in a grid, and all of them on the piece's edge,
it can take a second.
