# Reviews

## 2027-01-07, at 3ca1552

### What I tried
All of it was in the built program, on a terminal.
- About 1,900 random sessions of 60 edits each, with random sets of three to seven terrains: dabs,
  fills, boxes, cuts, pastes, mirrors, stamps, locks, placed tiles, undo and redo. I checked the
  saved map after each edit for rules 1 to 4 and 13, and each mirror against a model of my own.
  Nothing failed.
- Files that were cut short, empty, linked, replaced or removed while open, or given as both
  arguments. A folder that didn't exist yet, two editors on one map, and odd names and line endings.
- A terminal that's closed while the editor is idle, busy or suspended. Screens from 1x1 to 300x90.
- The largest maps, wide and tall, and the limits that README.md and NOTES.md name.

### Bugs
Both need a very wide map. I found none on a map of ordinary size.

1. **Closing the terminal during a fill of a very wide map loses the unsaved edits.**
   - Input: the example set, and a saved map of grass that's 40000x200. That's over `--size`'s
     limits, but rule 10 says that it still works. Press Tab and Space to stamp a tree, then Tab,
     Tab, `2` and `f`. Close the terminal two seconds later.
   - Right: the tree is in the map's file or in a rescued one, by rule 7.
   - Seen: the editor ran for five more minutes and ended. The map had no tree, and there was no
     rescued file. NOTES.md gives the five minutes, but a fill of as many tiles can take seconds.

2. **On the widest map that `--size` allows, one key freezes the editor for over a minute.**
   - Input: the example set and `--size 10000x400`. Copy the whole map, press `2` and `f`, and paste
     the copy at 0,0. Then press Esc, renumber tile 1 as 99 in the set's file, and press `r`.
   - Right: a few seconds each, as with `--size 400x10000`, which has as many tiles.
   - Seen: the times below, with no sign of progress. README.md gives the first two, but not `r`.
     After that `r`, undoing back to the grass took 16 s.

     | Key   | 10000x400 | 400x10000 |
     |-------|-----------|-----------|
     | fill  | 63 s      | 3.4 s     |
     | paste | 80 s      | 3.4 s     |
     | `r`   | 31 s      | 1.6 s     |

### For the owner to decide
I saw each of these. The rules allow them, but they could hurt.

1. **With tiles of three terrains, a mirror that flips nothing can still change the map outside its
   box.** `u` takes it back. Should a mirror or a paste that changes no corner lay any strips?
   - Add tiles `sg/sw` and `gs/ws` to the example set, and open the corners
     `sssssss sssgsss ssswsss sssssss`. Mirror from 2,0 to 3,0, which is the same both ways round.
     The pond below it turns to sand. So it does if that box is copied and pasted where it stands.
   - Add `cc/ww`, `ss/gw` and `gw/cc` instead, and open `sss ggw ccc`, which has no marks. Press `b`
     and `h` at 0,0. The corners become `sss ggc ccc`, with a mark at 1,0.
2. **An object whose stamp has left the set is mirrored as if it were one tile.** On a 6x2 map with
   a house at 0,0, rename the stamp in the set, mirror the whole map, and rename it back. The house
   is saved at 5,0, half off the map, and nothing says so.
3. **A new drawing can take a lost tile's number that's locked elsewhere.** README.md gives this for
   another map, and it goes for undo too. Unlock the island's steps, take tile 80 out of a set whose
   next highest is 79, and draw a new tile there with `n`. `u` brings the lock back on the new tile.
4. **Ctrl-C in a drawing throws it away without asking,** though a hangup would have rescued it. On
   the map, Ctrl-C asks first.
5. **The island's hill can't be mirrored until 8,8 is unlocked.** That's NOTES.md's open question.

These limits are settled already, and behave as README.md says: a dab between a beach and a sea
cliff leaves marks, a copy whose objects overlap is refused, a hangup with nowhere to write loses
the edits, rescued file 100 isn't mentioned, and 8,000 dabs at 1000x1000 took 520 MB.

## 2027-01-07, at 180aec2

The code is the same as in the review above, so its bugs and cases still stand.

### What I tried
I looked where that review didn't. All of it was in the built program, on a terminal.
- About 480 random sessions of 70 steps, in half of which the set kept changing: tiles lost, put
  back, given other corners or weights, and stamps resized. After each step I checked undo and redo
  against a history of my own, the unsaved star, and the screen against the saved map. I reopened
  the map at the end. I found no fault.
- About 2,500 dabs, fills, placed tiles, pastes and mirrors near locks, with one chain between any
  two terrains. None left a clash where there was room for a strip.
- Drawing: pasted text, Alt and function keys, the weight, tiles from 1x1 to 40x20, and sets with a
  byte-order mark, odd line endings or comments that look like tiles.
- Two signals close together, a terminal closed under a shell, a save that runs out of room, odd
  arguments, unknown fields in a map, escape codes in a stamp's name, and tile numbers up to 2^63-1.
- Large contents: 4,000,000 marks, 500,000 objects, 110,000 locks, and sets of up to 36 terrains.

### Bugs
1. **In a drawing, Alt with a key throws the drawing away without asking, and the key then acts on
   the map.**
   - Input: on the island, press `n`, type `abcdefg`, and press Alt-f. The terminal sends that as
     the bytes Esc and `f` together, as tmux does for `send-keys M-f`. In a shell it's the usual key
     for moving on a word, and Alt-Backspace for deleting one.
   - Right: the drawing stays open and the map is untouched, as with Alt-Right or F1. I never
     pressed Esc, and by rule 7 my work is never lost without my say.
   - Seen: the drawing is gone, with no notice, and the whole sea is filled with grass. `u` brings
     back the sea, but nothing brings back the drawing. If the terminal is closed before that `u`,
     the filled map is saved over the island. Alt-Backspace, Alt-b and Alt-x lose the drawing too.

### For the owner to decide
I saw each of these. The rules allow them, but they could hurt.

1. **On a map with many objects, each stamp costs megabytes until I quit.** With 100,000 trees on
   1000x1000, 800 more stamps took the editor from 63 MB to 4.5 GB. With 500,000, just 100 took it
   to 2.9 GB. README.md says that undo has no limit, but its only figure is 730 MB for 8,000 dabs.
2. **The first tile of a second shore spoils new lakes, though the first shore is complete.** Add
   just a `cc/ww` tile to the example set, and dab water at 4,3 on a new map. It gets a ring of
   cliff with 7 marks, where sand would leave none. Those marks aren't clashes, so it's a tie, and
   cliff is declared first. Should a tie go to the chain with fewer marks?
3. **Typing 0 for a drawing's weight gives 10.** On the island, press `n`, Tab five times, `0` and
   Enter. The dialog says "Type its share of the picks, or 0 for none", but digits go after the 1
   that's there. It does show `weight 10`. A tile that was meant never to be picked becomes the
   likeliest water tile.
4. **A dab can leave a clash beside a tile of three terrains.** README.md gives that limit only for
   pastes and mirrors. Add `ww/sg` to the example set, open the corners `www ssg`, which have no
   marks, and dab sand at 0,0. Grass still touches water at 1,0, which is marked as `sw/sg`.
5. **Text that's pasted into a drawing loses its line breaks.** In a 4x2 tile, the lines `ab` and
   `cd` land as `abcd` on the top row. Text that's too long goes round and overwrites the start.
6. **Pastes slow down steeply with more terrains than README.md's twelve.** With terrains joined in
   a grid and scattered in patches over 300x300, pasting 200x200 took 11 s with 25 of them, and 35 s
   with 36. A mirror took nearly as long.
