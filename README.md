# tilemap

tilemap is a full-screen terminal editor for the maps of tile-based games. You paint terrain, such
as grass, water and cliffs, and it picks the matching edge and corner tiles from your own tile set.
Where the set has no direct join, as between grass and water, it lays a strip of whatever does join
them, such as sand. Houses and trees are stamps on a layer of their own. The result is a JSON file
with a grid of tile numbers and an object list, for your game to read.

## Your first map
In this folder, build the editor, take a copy of the example tile set, and start a new map:

    stet build
    cp examples/coast.tiles my.tiles
    tmp/main my.tiles pond.json --size 6x3

The map starts as grass, with the cursor at its top left. Press these keys:
1. Press Right and Down to move the cursor, `2` to choose water, and Space to paint. The editor puts
   a beach around your pond.
2. Press Right three times, Tab to go on to the stamps, and Space to plant a tree.
3. Press `s` to save and `q` to quit.

The file pond.json now holds this:

    {
      "width": 6,
      "height": 3,
      "tiles": [
        [41,43,42,30,1,1],
        [45,7,50,30,2,2],
        [44,52,48,30,1,3]
      ],
      "objects": [
        {"stamp":"tree","x":4,"y":1}
      ],
      "missing": [],
      "locked": [],
      "corners": [
        "ssssggg",
        "swwsggg",
        "swwsggg",
        "ssssggg"
      ]
    }

A game needs only `tiles`, which is rows of tile numbers from the top, and `objects`, each at its
top left tile. x and y count from 0. `corners` is the terrain at the tiles' corners, which is what
you paint. A spot that has no tile is 0 in `tiles`, and is listed under `missing` with the corners
that it needs, as in `{"x":1,"y":0,"corners":"gw/gw"}`. A locked tile is listed under `locked`, as
in `{"x":0,"y":0,"tile":2}`.

Run `tmp/main my.tiles pond.json` to carry on with that map. Without `--size`, a new map is 64x48.
To look at a finished one, copy examples/island.json and open the copy.

## Editing
`?` lists every key. `d` puts the pen down, so that moving paints, `f` fills a patch, and `u`
undoes. Tab goes from terrain to stamps, and then to tiles that you place by hand. `l` locks a tile
so that painting leaves it alone, and one that you place by hand is locked at once.

A spot that has no tile is marked in pink, with the letters of the terrains that it needs in its
corners. `m` goes to the next mark, and `e` lets you draw that tile, which is added to your set's
file. If a tile that you locked is marked because you've given it other corners, unlock it with `l`
instead. Esc throws a drawing away, and Ctrl-C asks first if you've changed it. Alt with a key does
nothing.

If the terminal closes, your unsaved edits are saved to the map. What can't go there, and a tile
that you were drawing, go to files in the working folder whose names begin with `tilemap-rescued`.
Each start in that folder says so on the bottom line, until you move or remove them.

## Copy, cut and paste
`b` starts a box at the cursor, and moving stretches it. Then `c` copies its terrain, tiles and
locks, and the objects that are wholly inside. `f` fills it with the chosen terrain. `x` cuts: it
copies, removes the copied objects and fills, and locked tiles stay behind. Esc just ends the box.

`p` previews the copy at the cursor, and Space or Enter pastes it as often as you like, until Esc.
Strips go outside the piece, and the map's own objects and locks stay. A paste is refused whole if
it would hang off the map, change a locked tile, or put an object over another. The preview is
outlined in red crosses there, except just after a paste, when the bottom line says what landed. The
copy lasts until you copy again or quit, and follows changes to the set as the map does.

## Mirror
In a box, `h` mirrors the map from left to right, where it stands, and ends the box. The terrain is
reversed, and strips go outside it. No picture is flipped: a spot whose corners change gets a tile
that's picked for them, or a mark. Objects that are wholly inside cross to the other side, and the
rest stay. It's refused whole if it would change a locked tile's corners, or put an object over
another, and the bottom line names what's in the way.

A mirror or a paste that changes none of its own corners lays no strips, even beside a clash. Its
tiles, locks and objects land or move as usual.

## A symmetric map for two players
Start a map whose width is even, and paint its left half. Then do this:
1. Put a box around that half with `b`, and press `h` to mirror it.
2. Put a box around it again, and press `c` to copy it.
3. Press `u`, which takes back the mirror and keeps the copy. Leave this out if the half was the
   same both ways round, since that mirror left nothing to undo.
4. Press `p`, move to the top left tile of the right half, and press Space to paste. Esc ends the
   preview.

Keep to that order. If you paste first and then mirror the right half, the paste's strips stay on
the left half, and the two sides differ. Unlock any tile that the mirror says is in its way.

## Strips
A strip follows the shortest chain of joins. If several are equally short, as when grass reaches
water by sand or by cliff, it takes the one that leaves the fewest clashes. A clash is a spot where
two terrains have no direct join and the set has no tile to pick. So a beach goes on as a beach, and
a sea cliff as a sea cliff. In a tie, the terrain that's declared first wins. A dab takes one
chain for each terrain that it meets, and decides them one at a time. A dab is one press of Space,
or one step of the pen.

There are two limits:
- If every shortest chain leaves a clash, as where a beach has to meet a sea cliff, the paint still
  lands and those spots are marked.
- If you place a tile, paste or mirror too near a locked tile for a strip, the spots between them
  are marked.

## The tile set
A tile set is a text file, which several maps can share. You can draw tiles in the editor, but
terrains, colors and stamps are only written here. Start from a copy of examples/coast.tiles, or
from this, and press `r` in the editor after you've changed it.

    # The size of every tile, in characters, comes first.
    size 4x2

    # A letter, a name and colors. A new map is covered in the first terrain.
    terrain g grass lime on darkgreen
    terrain w water white on #2c68ad
    color r red

    # A number, and the terrain at the top two corners and the bottom two.
    tile 1 gg/gg weight 5
      |    |
      | "  |
    tile 2 gg/gg
      |  * | ..r.
      |    |
    tile 3 gg/ww
      |____|
      |~ ~ |

    stamp hut
      | /\ | .rr.
      | [] |

- A character takes the colors of the terrain at its nearest corner. To change that, follow its row
  with a `color`'s letter or a dot for each character. Declare terrains and colors above their use.
- Colors are CSS names or `#rrggbb`, written as `INK`, `on PAPER` or `INK on PAPER`.
- Tiles that have the same corners are variants. They're picked in proportion to their `weight`,
  which is 1 if it's left out. A tile of weight 0 is only ever placed by hand.
- A stamp can be any size, and its uncolored spaces show the ground.

## Limits
- A new map can have up to 10,000 tiles on a side, and 4,000,000 in all. A larger one that's already
  saved opens without `--size`. A map's size never changes.
- A dab takes one chain for each terrain, and decides them one at a time. That can leave marks where
  a dab meets two kinds of shore, or two terrains behind one beach. The ways round are a dab for
  each bank, and painting the beach first. A paste or a mirror can get such marks too.
- Tiles of three or four terrains let two touch that have no direct join. Where a paste cuts through
  one, and your set has one chain between any two terrains, it looks for a few more corners to
  change outside the piece. There may be no way, or it may not find one, and then the paste lands
  and the spots are marked. So does a mirror. A dab can leave a clash beside such a tile too.
- A tie between chains goes to the terrain that's declared first, even if its shore is unfinished
  and leaves marks. Declaring the finished one first avoids that.
- An object whose stamp has left the set counts as one tile. If it's mirrored or pasted meanwhile,
  it may stick out of the map, or over another, once the stamp is back.
- A copy whose own objects overlap, because a stamp has grown, can't be pasted. Nor can a box with
  such objects be mirrored.
- A new drawing can take a lost tile's number that another map has locked. That map's spot then
  shows the new tile, if its corners fit. Undo can also bring back a lock on a lost number that a
  new drawing has taken.
- Text that's pasted into a drawing ignores line breaks, and goes round from the last character to
  the first.
- At a hangup with nowhere to write, neither the map's file nor the working folder, unsaved work is
  lost. So it is if the key that the editor is on, and the save, take five more minutes.
- An Esc that arrives together with another key counts as Alt, so neither does anything. That's a
  key within 50 ms of it, or one that you type after it while the editor is busy.
- The start only looks for rescued files that are numbered up to 99.

## Speed and memory
- On a map of 1000x1000, a brush stroke takes a few milliseconds. Filling all of it takes about a
  quarter of a second and 100 MB, and pasting 200x200 onto it takes a few hundredths of a second.
- Filling 4,000,000 tiles takes about a second, whether the map is square, wide or tall. A cut, a
  box fill or a paste of that size takes about as long, and a mirror less.
- No key takes much over twice as long on a wide map as on a tall one. The limit is a thin column,
  since an edit copies each row that it changes. Filling one takes 30 ms at 10000x400, against 10 ms
  for as many tiles at 400x10000.
- Pastes and mirrors are slower where there are many equal chains to judge. With twelve terrains
  joined in a grid, and all of them on the piece's edge, pasting 200x200 can take a second. With
  dozens of terrains, it's slower still.
- Undo has no limit, so memory grows until you quit. 8,000 dabs on a map of 1000x1000 take about
  730 MB. Stamping or removing an object takes about as much as a dab, however many you have.

## How sure it is
Stet's prover checks some promises for every tile set, map and key. These are proved:
- **Tiles join.** Tiles that touch agree at the corners they share. A spot is only marked if it's
  locked, or if your set has no tile for it with a weight above 0.
- **Locked tiles stay.** Only `l`, undo and redo change a locked tile's number, lock or corners.
- **Painting never reshuffles.** Paint, a fill, a cut or a mirror keeps every tile whose four
  corners stay the same, and so does a paste outside its piece.
- **Objects stay put.** Apart from undo and redo, only a mirror moves one, only the stamp tool or a
  paste adds any, and only `x` or Delete removes any. Stamping never changes the ground.
- **A paste or a mirror is done whole,** or it changes nothing.

These promises are only tested, on examples and on generated maps and keys:
- **Strips join up** wherever your set allows, and are no wider than they need be, within the limits
  above. The simplest case is proved, as the next list says.
- **What you save is what you get back,** and a crash or a failing disk leaves the old file or the
  new one.
- **Your work is kept** if the terminal closes, including a tile that you were drawing.

### What else is proved
- A strip takes a shortest chain of joins. An edit that lays strips never leaves more clashes than
  it would have by the first chain that the editor finds.
- Where two corners that touch had the same terrain, a dab or a fill leaves them the same or
  directly joined, unless a locked tile is too near or no chain joins that terrain to the paint.
- A dab lands on each of its corners, unless a locked tile is too near. A tile that's placed by hand
  lands and is locked, and is only refused on or beside a locked tile.
- A copy has exactly the box's corners, tiles and locks, and the objects that are wholly inside. A
  cut removes no other objects.
- A paste or a mirror that changes none of its own corners changes no corner at all. A mirror never
  puts an object off the map or over a different one, by the stamps' sizes at the time.
- `u` and `U` either change nothing, or bring back a recorded map, allowing for changes to the set.
- Apart from undo and redo, only a save that has succeeded makes an edit count as saved. With
  unsaved changes, the editor only decides to quit if you answer `n` to its question.
- A key only closes a changed drawing once a tile has been saved, unless it's Esc alone, or `y` at
  `Throw away this drawing?` Drawing never locks or unlocks a spot.
- A key with Alt changes nothing, except to bring back a preview's crosses.
- The function that writes a rescued file only ever creates a new one, and the search for those
  files neither reads their contents nor writes anything.

### What else is only tested
The proofs are about the map in memory, and most say what a key can't do. So these are only tested:
- A key gets from the terminal to the editor and does its job, as when Space paints under the cursor
  or Ctrl-C asks before quitting. Alt is told from Esc, and the screen shows the map.
- A fill, a box and an object each cover the right spots. Undo goes back in order, a stroke of the
  pen at a time, and leaves the right answer to whether there's anything to save.
- If just one terrain has a choice of chains, the one that's taken has the fewest clashes of all,
  and a tie goes to the terrain that's declared first.
- A paste or a mirror is only refused for the reasons above, and names the first thing in its way.
  The copy follows a change to the set.
- Tile sets are read and written correctly. A drawing asks before it replaces a tile that has
  changed in the file, and doesn't take the number of a locked tile. The proofs about locks are
  about a tile's number, and not its picture.
- The start names the rescued files, and keeps to the limits on size.
- An edit of one object takes about as much memory as a dab, and a wide map is about as quick as a
  tall one. The other figures for speed and memory were measured by hand.

Indexes and arithmetic are checked at run time, and the proofs are about keys that pass those
checks. If one fails, the key is undone and the editor carries on.

The full statements are the claims in src/, starting with src/key_effects.stet. `stet prove` proves
them, and `stet test --scripts` runs the tests.
