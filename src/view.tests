import io
import system { FakeDisk }
import ./level { Level, Object }
import ./map_file
import ./samples {
  at, diagonal, example_text, example_without, ground_rows, joining_text, sea_cliffs_text,
}
import ./set_file
import ./storage
import ./tile_set { Tile }
import ./users { User, on_island }
import /test/key_codes {
  backspace, ctrl_c, down, end, enter, escape, home, left, page_down, paste_of, right, shift_right,
  shift_tab, tab, up,
}

with Fs, Disk = FakeDisk.new()

test "Space paints the chosen terrain under the cursor" {
  var user = User.new(4, 1)
  user.press("{right}2 ")
  expect ground_rows(user.board()) == ["swwsg", "swwsg"]
  expect user.shows("1,0  tile ") and user.shows(": water")
}

test "the pen paints every cell of a leap, until it's lifted" {
  var user = User.new(12, 1)
  user.press("]]d{shift_right}d{right}{right}")
  expect ground_rows(user.board())[0] == "ccccccccccggg"
}

test "the pen carries a beach along, though the set has sea cliffs too" {
  var user = User.new(8, 3, sea_cliffs_text())
  user.press("{down}4++ --2d{right.repeat(4)}")
  expect ground_rows(user.board()) == ["sssssssgg", "wwwwwwsgg", "wwwwwwsgg", "sssssssgg"]
}

test "the brush grows around the cursor, and shrinks to one corner" {
  var user = User.new(6, 3)
  user.press("4{right}{right}{down}++ ")
  expect ground_rows(user.board()) == ["gssssgg", "gssssgg", "gssssgg", "gssssgg"]
  user.press("-----2 ")
  expect ground_rows(user.board())[1] == "gswssgg" and user.shows("Brush corner")
}

test "a missing tile is drawn with its corners, and named under the cursor" {
  var user = User.new()
  user.paint_diagonal()
  expect user.lines[2].contains("c??g") and user.lines[3].contains("g??c")
  user.press("{up}{left}")
  expect user.shows("MISSING cg/gc: cliff grass / grass cliff")
}

test "a mark's letters and the cursor both show, whatever the brush or tool" {
  var user = User.new()
  user.paint_diagonal()
  (keys, top, bottom) = each(
    ("+", "c┌┐g", "g└┘c"),
    ("", "c┼?g", "g??c"),
    ("++", "c┌?g", "g?+c"),
    ("+++", "c??g", "g?+c"),
    ("{tab}2", "c┌┐g", "g?+c"),
    ("{tab}{tab}", "c┌┐g", "g└┘c"),
  )

  user.press("{keys}m")
  expect user.lines[2].contains(top) and user.lines[3].contains(bottom)
}

test "the cursor goes outside a mark that's all letters" {
  var user = User.new(3, 1, "size 2x2\nterrain g grass\ntile 1 gg/gg weight 0\n|..|\n|..|")
  user.press("v{right}{right}vm")
  expect user.lines[0].starts_with(".┌gg┐.") and user.lines[1].starts_with(".└gg┘.")
}

test "a locked mark keeps its dot under the cursor" {
  var user = user_with_changed_lock()
  user.press("r")
  expect user.lines[2].contains("g●┐g") and user.lines[3].contains("g└┘g")
}

test "the map scrolls to follow the cursor, and stops at its edges" {
  var user = User.new()
  user.press(right.repeat(11))
  expect user.app().window.left == 0
  user.press(right)
  expect user.app().window.left == 1
  user.press("{end}{page_down}".repeat(4))
  expect user.app().cursor == at(39, 29)
  expect (user.app().window.right, user.app().window.bottom) == (40, 30)
  expect user.lines[20].contains("┌") and user.lines[21].contains("┘")
}

test "a screen of any size can be drawn" {
  var user = User.new()
  user.session.resize((each(0, 1, 24, 30, 300), each(0, 1, 3, 100)))
  user.press("{right}{down}2 ")
  expect user.board().ground.at(at(1, 1)) == 'w'
}

test "a locked tile shows a dot, and refuses paint, variants and other tiles" {
  var user = User.new()
  user.press("l")
  before = copy user.board()
  expect user.shows(", locked: grass") and user.lines[0].contains("●")
  user.press(each("2 ", "v", "{tab}{tab}2 "))
  expect user.board() == before and user.app().notice.contains("locked")
  user.press("l")
  expect not user.shows("locked")
}

test "v goes round the variants, and paint beside one leaves it" {
  var user = User.new(), seen = Set<Text>()
  for _ in 0..5 {
    user.press("v")
    seen.add(user.lines[22])
  }

  expect seen.size == 5
  user.press("v")
  chosen = user.board().spot(at(0, 0))
  user.press("1 {right}{right}4 ")
  expect user.board().spot(at(0, 0)) == chosen
}

test "a leap of the pen leaves a variant whose corners one step changes and the next puts back" {
  var user = User.new(6, 4, sea_cliffs_text() + "tile 99 gc/cc weight 0\n|mine|\n|mine|\n")
  (there, back) = ("{right}{down}".repeat(2), "{left}{up}".repeat(2))
  user.press("{there}3 {back}{tab}{tab}{"]".repeat(29)} {there}v{back}d")
  expect user.board().spot(at(2, 2)) == :tile(99)
  user.press(shift_right)
  expect ground_rows(user.board()) == ["ssssssg", "wswswsg", "gcgcggg", "ggccggg", "ggggggg"]
  expect user.board().spot(at(2, 2)) == :tile(99)
}

test "the tile tool places any tile of the set, and locks it" {
  var user = User.new(3, 1)
  user.press("{tab}{tab}[{right} ")
  expect user.shows("80 cc/gg") and user.shows("tile 80, locked") and user.shows("≡")
  expect ground_rows(user.board()) == ["gccg", "gggg"]
}

test "a set with no tiles is all marks, which can't be locked" {
  var user = User.new(tiles: "size 1x1\nterrain g grass")
  user.press("l")
  expect user.shows("????") and user.shows("no tile here to lock")
  user.press(each("{tab}] ", "{tab}{tab}] "))
  expect user.shows("has none of these")
}

test "a stamp stays through painting, and x takes it off the ground that's there" {
  var user = User.new()
  user.press("{tab}3 {right}{down}")
  expect user.shows("+ house") and user.lines[1].starts_with("▟//////▙")
  user.press(" ")
  expect user.shows("Another object is in the way")

  user.press("{tab}{tab}2 ")
  expect user.app().level.objects.list() == [Object { stamp: "house", at: at(0, 0) }]
  lake = copy user.board()
  user.press("x")
  expect user.app().level == Level { board: lake } and not user.shows("//")
}

test "the pen plants a row of objects, and goes on past one that doesn't fit" {
  var user = User.new()
  user.press("{tab}3d{shift_right}")
  expect user.app().level.objects.list().map(object => object.at.x) == [0, 2, 4, 6, 8]
}

test "an object that's partly scrolled away is still drawn" {
  var user = User.new()
  user.press("{tab}3 {right.repeat(12)}")
  expect user.app().window.left == 1 and user.lines[1].starts_with("///▙")
}

test "a stroke of the pen is one step to undo, and a dab that changed nothing is none" {
  var user = User.new()
  blank = user.app().level
  user.press("2d{right}{right}{down}d  ")
  river = user.app().level
  user.press("u")
  expect user.app().level == blank
  user.press("u")
  expect user.shows("nothing to undo")
  user.press("U")
  expect user.app().level == river
}

test "a new change ends what could be redone" {
  var user = User.new()
  user.press("2 u3 U")
  expect user.shows("nothing to redo") and user.shows(": cliff")
}

// Keys that edit the map, or move about it.
const editing_keys = [
  up,
  down,
  left,
  right,
  " ",
  " ",
  "d",
  "]",
  "[",
  "+",
  "-",
  tab,
  "l",
  "v",
  "x",
  "f",
  "m",
]

fn key_for(choice: u8) -> Str { editing_keys[Int(choice) % editing_keys.size] }

test "any edits can be undone to the start, and redone" (choices: List<u8>) {
  set_time_limit(120s)
  var user = User.new(6, 5)
  blank = user.app().level
  user.press(choices.map(key_for).join(""))
  finished = user.app().level
  user.press("u".repeat(choices.size))
  expect user.app().level == blank
  user.press("U".repeat(choices.size))
  expect user.app().level == finished
}

test "whatever keys are pressed, the rules hold" (choices: List<u8>) {
  set_time_limit(120s)
  var user = User.new(6, 5)
  for choice in choices {
    (before, key, is_stamping) = (user.app().level, key_for(choice), user.app().tool == :stamp)
    user.press(key)
    after = user.app().level
    for cell in after.board.cells.area().points() {
      is_by_hand =
        cell == user.app().cursor and (key == "l" or key == "v" or user.app().tool == :tile)
      is_same = after.board.cells.at(cell) == before.board.cells.at(cell)
      if after.board.corners(cell) == before.board.corners(cell) { expect is_same or is_by_hand }
      if before.board.is_locked(cell) { expect is_same or (key == "l" and is_by_hand) }
    }

    expect is_stamping or key == "x" or after.objects == before.objects
    expect not is_stamping or key == "l" or key == "v" or after.board == before.board
  }
}

test "a star shows that there are changes to save, and a save counts the marks" {
  var user = User.new()
  user.paint_diagonal()
  expect user.shows("*map.json")
  user.press("s")
  expect user.shows(" map.json") and user.shows("Saved. A tile is missing at 1 spot.")
}

test "whatever is undone, saved or changed in the set, a map with no star is in its file" (
  choices: List<u8>,
) {
  set_time_limit(120s)
  tiles = joining_text("gs", ["gs"])
  sets = [tiles, tiles.replace("\ntile 1", "\ntile 91"), joining_text("sg", [])]
  keys = ["1 ", "2 ", "d", "-", right, left, "l", "v", "u", "u", "U", "s", "s"]
  var user = User.new(3, 1, tiles)
  user.press("s")
  for choice in choices {
    if choice % 4 == 0 {
      io.save("my.tiles", sets[Int(choice / 4) % sets.size])
      user.press("r")
    } else {
      user.press(keys[Int(choice / 4) % keys.size])
    }

    expect user.shows("*map.json") or map_file.holds(io.read("map.json"), user.app().level)
  }
}

test "f fills with terrain, and with nothing else" {
  var user = User.new(2, 1)
  user.press("2f")
  expect ground_rows(user.board()) == ["www", "www"]
  user.press("{tab}f")
  expect user.shows("Only terrain can fill")
}

test "m goes round the missing tiles" {
  var user = User.new()
  user.press("m")
  expect user.shows("No tiles are missing")
  user.paint_diagonal()
  user.press("{right}{down} m")
  expect user.app().cursor == at(1, 1) and user.shows("Mark 1 of 2. cg/gc is needed at 2 spots.")
  user.press("m")
  expect user.app().cursor == at(2, 2)
}

test "r fills a mark with a tile that's been added, even in the steps that undo brings back" {
  var user = User.new()
  user.paint_diagonal()
  user.press("{right.repeat(5)} s")
  io.save("my.tiles", example_text() + diagonal)
  user.press("r")
  expect user.shows("diag") and user.shows("No tiles are missing") and user.shows("*map.json")
  user.press("u")
  expect user.shows("diag")
}

test "undo doesn't pick again for a mark that's been filled, though it has a new variant since" {
  var user = User.new()
  user.paint_diagonal()
  user.press("{right.repeat(5)} ")
  io.save("my.tiles", example_text() + diagonal)
  user.press("r")
  io.save(
    "my.tiles",
    example_text() + diagonal + diagonal.replace("90 cg/gc", "91 cg/gc weight 999"),
  )
  user.press("ru")
  expect user.board().spot(at(1, 1)) == :tile(90)
}

test "r takes up a new order of terrains, though nothing else in the set has changed" {
  var user = User.new(3, 1, sea_cliffs_text())
  user.press("l")
  io.save("my.tiles", sea_cliffs_text(is_sand_first: true))
  user.press(each("rl2- ", "ru2- "))
  expect ground_rows(user.board()) == ["wsgg", "ssgg"]
}

test "a map that's opened with a newer set has changes to save" {
  var user = User.new()
  user.paint_diagonal()
  user.press("s")
  expect not User.new().shows("*map.json")
  expect User.new(tiles: example_text() + diagonal).shows("*map.json")
}

test "a set with a mistake, or without a terrain that's in use, changes nothing" {
  var user = User.new()
  user.press("2 ")
  before = user.app().level
  (text, message) =
    each(("size 4x2\nbogus", "my.tiles:2:"), ("size 1x1\nterrain g grass", "terrain w"))
  io.save("my.tiles", text)
  user.press("r")
  expect user.app().level == before and user.shows("Not reloaded") and user.shows(message)
}

test "a smaller set resets the palette, and stops redo at a terrain that it has lost" {
  var user = User.new()
  user.press("{tab}4 {tab}{tab}4 u")
  io.save("my.tiles", "size 1x1\nterrain g grass\ntile 1 gg/gg\n|.|")
  user.press("rU")
  expect user.app().selected() == 0 and user.shows("no longer in the tile set")
  expect user.shows("+ rock (not in the tile set)")
}

test "a locked tile that the set loses is marked, and comes back with it" {
  var user = User.new(tiles: example_text() + diagonal)
  user.paint_diagonal()
  user.press("{up}{left}l")
  io.save("my.tiles", example_text() + diagonal.replace("90", "91"))
  user.press("r")
  expect user.shows("MISSING cg/gc: locked tile 90 is gone")
  io.save("my.tiles", example_text() + diagonal)
  user.press("r")
  expect user.shows("tile 90, locked")
}

test "e draws the missing tile, which goes into the set's file and onto the map" {
  var user = User.new()
  user.paint_diagonal()
  user.press("medix{backspace}ag{paste_of("on\n木al")}")
  expect user.shows("New tile") and user.shows("cliff    grass")
  user.press(enter)
  expect user.lines[2].contains("ia") and user.shows("tile 81: cliff grass / grass cliff")
  expect io.read_text("my.tiles") == example_text() + "\ntile 81 cg/gc\n  |diag|\n  |onal|\n"
}

test "e redraws a tile in place, and Esc throws a sketch away" {
  var user = User.new()
  user.press("{tab}{tab}1 e{down}{right}q{escape}")
  expect io.read_text("my.tiles") == example_text() and not user.editor.has_quit
  user.press("e{down}{right}q{enter}")
  expect user.app().set().tiles[1].picture[1][1].char == 'q' and user.shows("tile 1, locked")
}

test "n adds a variant, which doesn't disturb the map" {
  var user = User.new()
  before = user.board().cells
  user.press("nnew!{shift_tab}{backspace}500{enter}")
  expect user.app().set().tiles[81].weight == 500 and user.board().cells == before
}

test "the first digit that's typed for a weight replaces it" {
  var user = on_island()
  (typed, weight) = each(("0", 0), ("25", 25), ("25{tab}{shift_tab}3", 3))
  user.press("n{tab.repeat(5)}{typed}{enter}")
  expect io.read_text("my.tiles").contains("tile 81 ww/ww weight {weight}\n")
}

test "after Backspace, digits go on from what's left of the weight" {
  var user = User.new()
  user.press("e{tab.repeat(5)}")
  expect user.shows("Tile 1") and user.shows("weight 10")
  user.press("{backspace}5{enter}")
  expect io.read_text("my.tiles").contains("tile 1 gg/gg weight 15\n")
}

type Digit = Int where 0 <= it <= 9

type WeightKey =
  | digit(Digit)
  | pasted(Digit)
  | backspace
  | ignored
  | ask_and_go_back
  | leave_forward
  | leave_back

test "whatever is typed, the weight reads as a text that's selected when the user comes to it" (
  typed: List<WeightKey>,
) {
  set_time_limit(120s)
  var user = User.new(1, 1), kept = "10", selected = true
  user.press("e#{shift_tab}")

  // Seven more digits are within a weight's range.
  for key in typed.first_items(7) {
    user.press(match key {
      :digit(digit) => "{digit}"
      :pasted(digit) => paste_of("{digit}")
      :backspace => backspace
      :ignored => "x{left}"
      :ask_and_go_back => "{ctrl_c}n"
      :leave_forward => "{tab}{shift_tab}"
      :leave_back => "{shift_tab}{tab}"
    })

    match key {
      :digit(digit) | :pasted(digit) =>
        (kept, selected) = ("{if selected { "" } else { kept }}{digit}", false)
      :backspace => (kept, selected) = (kept.first_bytes(max(kept.size - 1, 0)), false)
      :leave_forward | :leave_back => selected = true
      :ignored | :ask_and_go_back => {}
    }

    expect user.shows("weight {"0{kept}".to_int() else panic("it's all digits")} ")
  }

  user.press(enter)
  expect Int(user.app().set().tiles[1].weight) == "0{kept}".to_int()
}

test "a tile with new corners makes a direct join" {
  var user = User.new(2, 1)
  user.press("n{tab}zw{enter}2- ")
  expect ground_rows(user.board()) == ["wgg", "ggg"] and user.shows("tile 81: water grass")
}

test "a sketch keeps what's written to the set meanwhile, and stays open if it no longer suits" {
  var user = User.new()
  user.press("nmine")
  smaller = "size 1x1\nterrain g grass"
  io.save("my.tiles", smaller)
  user.press(enter)
  expect user.shows("NOT SAVED") and user.shows("New tile") and io.read_text("my.tiles") == smaller
  io.save("my.tiles", example_text() + diagonal)
  user.press(enter)
  expect io.read_text("my.tiles").contains("{diagonal}\ntile 91 gg/gg\n  |mine|")
}

test "a sketch stays open if the set's file is gone or isn't text, and can be saved once it's back" {
  var user = User.new()
  user.press("nmine")
  if each(true, false) { io.remove("my.tiles") } else { io.save("my.tiles", [0xff]) }
  user.press(enter)
  expect user.shows("NOT SAVED") and user.shows("New tile")
  io.save("my.tiles", example_text())
  user.press(enter)
  expect io.read_text("my.tiles").contains("tile 81 gg/gg\n  |mine|")
}

test "a sketch asks before it replaces a tile that's been rewritten in the file meanwhile" {
  var user = User.new(tiles: example_text() + diagonal)
  user.paint_diagonal()
  user.press("{up}{left}emine")
  theirs = example_text() + diagonal.replace("onal", "oops")
  io.save("my.tiles", theirs)
  user.press(enter)
  expect io.read_text("my.tiles") == theirs and user.shows("Something else has changed tile 90")

  // Going back keeps the drawing, and Enter asks again.
  user.press(each(escape, "n"))
  user.press("{enter}{enter}")
  expect io.read_text("my.tiles") == theirs
  user.press("y")
  expect io.read_text("my.tiles") == example_text() + "tile 90 cg/gc\n  |mine|\n  |onal|\n"
  expect user.editor.dialog is none and user.lines[2].contains("in")
}

test "of two editors that draw at once, neither replaces a tile that its user hasn't seen" {
  // The first cell is a locked mark, whose tile 2 the set has lost, and the second has tile 1.
  tiles = "size 1x1\nterrain g grass\ntile 1 gg/gg\n|.|\n"
  User.new(2, 1, tiles + "tile 2 gg/gg weight 0\n|o|\n").press("{tab}{tab}2 s")
  var first = User.new(2, 1, tiles), second = User.new(2, 1, tiles)
  first.press("{each("", right)}{each("e", "n")}A")
  second.press("{each("", right)}{each("e", "n")}B")
  first.press(enter)
  second.press(enter)

  drawn = set_file.parse(io.read_text("my.tiles")).tiles.map((_, tile) => tile.picture[0][0].char)
  expect drawn.has('A') and drawn.has('B') == (second.editor.dialog is none)
}

test "no sketch starts while the set's file has a mistake" {
  var user = User.new()
  io.save("my.tiles", "size 4x2\nbogus")
  user.press(each("e", "n"))
  expect user.editor.dialog is none and user.shows("Not reloaded")
}

test "each of a sketch's corners goes to its own place in the set's file" {
  var user = User.new()
  user.press("n{tab}w{tab}s{tab}c{tab}g{enter}")
  expect io.read_text("my.tiles").contains("tile 81 ws/cg\n")
  user.press("n{tab}g{tab}c{tab}s{tab}w{enter}")
  expect io.read_text("my.tiles").contains("tile 82 gc/sw\n")
}

test "a tile that's drawn for a locked mark takes the lost tile's number" {
  var user = User.new()
  user.press("{tab}{tab}[ ")
  io.save("my.tiles", example_text().replace("tile 80", "tile 200"))
  user.press("e{enter}")
  expect user.shows("tile 80, locked")
}

// Locks the grass tile 2 at 1,1, and then gives it corners of sand in the set's file.
fn user_with_changed_lock() -> User {
  var user = User.new(5, 3)
  user.press("{right}{down}l")
  expect user.shows("1,1  tile 2, locked")
  io.save("my.tiles", example_text().replace("tile 2 gg/gg", "tile 2 ss/ss"))
  user
}

test "e opens no drawing on a locked tile that has other corners now, and l mends the mark" {
  var user = user_with_changed_lock()
  tiles = io.read_text("my.tiles")
  user.press(each("e", "re"))
  expect user.editor.dialog is none
  expect user.bottom_line() == "Locked tile 2 has other corners now. Press l to unlock it."
  expect io.read_text("my.tiles") == tiles
  expect user.board().cells.at(at(1, 1)) == :locked(2) and user.shows("MISSING gg/gg")

  user.press("l")
  expect user.board().cells.at(at(1, 1)) is :chosen(_) and user.shows(": grass")
  expect user.board().marks().is_empty()
}

test "e redraws a locked tile whose corners are back in the set's file" {
  var user = user_with_changed_lock()
  user.press("r")
  io.save("my.tiles", example_text())
  user.press("e")
  expect user.shows("Tile 2") and user.board().marks().is_empty()
}

test "e draws a locked tile again once it has left the set's file" {
  var user = user_with_changed_lock()
  user.press(each("", "r"))
  without = example_without([2])
  io.save("my.tiles", without)
  user.press("eAB{enter}")
  expect io.read_text("my.tiles") == without + "\ntile 2 gg/gg\n  |AB  |\n  |    |\n"
  expect user.shows("tile 2, locked") and user.board().marks().is_empty()
}

test "n adds a variant on a locked tile that has other corners now, and leaves the lock" {
  var user = user_with_changed_lock()
  user.press("nAB{enter}")
  expect io.read_text("my.tiles").contains("tile 81 gg/gg\n  |AB  |")
  expect user.shows("MISSING gg/gg: locked tile 2")
}

test "a new tile doesn't take the number of a locked tile that the set has lost" {
  var user = User.new(tiles: example_text() + "tile 81 gg/gg weight 0\n|well|\n|well|\n")
  user.press("{tab}{tab}[ ")
  io.save("my.tiles", example_text())
  user.press("{right}{right}nweed{enter}")
  expect user.board().spot(at(0, 0)) is :missing(_)
  expect io.read_text("my.tiles").contains("tile 82 gg/gg\n  |weed|")
}

type Column = Int where 0 <= it < 3
type SetStep = place_newest(Column) | lose_newest | draw_new(Column) | redraw(Column)

// The tile that a cell shows, or none at a mark.
fn User.tile_at(self, column: Column) -> Tile? {
  :tile(number) = @board().spot(at(column, 0)) else return none
  @app().set().tiles[number]
}

test "a drawing only changes a locked spot if it was begun on that spot's tile" (
  steps: List<SetStep>,
) {
  set_time_limit(120s)
  var user = User.new(3, 1, "size 1x1\nterrain g grass\ntile 1 gg/gg\n|.|\n\ntile 2 gg/gg\n|o|\n")
  for index, step in steps.first_items(26) {
    match step {
      :place_newest(column) => user.press("{home}{right.repeat(column)}{tab}{tab}1[ {tab}")
      :lose_newest => {
        text = io.read_text("my.tiles")
        parts = text.split_text("\ntile ").list()
        io.save("my.tiles", parts[..max(parts.size - 1, 2)].join("\ntile "))
        user.press("r")
      }
      :draw_new(column) | :redraw(column) => {
        (cells, shown) = (user.board().cells, [0, 1, 2].map(x => user.tile_at(x)))
        key = if step is :redraw(_) { "e" } else { "n" }
        user.press("{home}{right.repeat(column)}{key}{Char(u8(65 + index))}{enter}")
        for x in 0..3 {
          :locked(number) = cells.at(at(x, 0)) else continue
          is_begun_on_it = cells.at(at(column, 0)) is :locked(own) | :chosen(own) and own == number
          expect user.tile_at(x) == shown[x] or is_begun_on_it
        }
      }
    }
  }
}

test "whatever became of a spot's tile, what e draws shows there, or else e says what will help" {
  plain = "size 1x1\nterrain g grass\nterrain s sand\n"
  var user = User.new(1, 1, plain + "tile 7 gg/gg\n|.|\n")
  is_locked = each(true, false)
  if is_locked { user.press("l") }

  // The editor reads the first of these changes at r, and finds the second at e.
  for key in ["r", "e"] {
    fate = each("7 gg/gg", "7 gg/gg weight 0", "7 gg/gs", "8 gg/gg", "8 ss/ss")
    io.save("my.tiles", plain + "tile {fate}\n|.|\n")
    user.press(key)
  }

  if user.editor.dialog is none {
    expect is_locked and io.read_text("my.tiles") == plain + "tile 7 gg/gs\n|.|\n"
    expect user.shows("Locked tile 7 has other corners now.")
  } else {
    user.press("A{enter}")
    expect user.tile_at(0) is some(tile) and tile.picture[0][0].char == 'A'
  }

  expect (user.board().cells.at(at(0, 0)) == :locked(7)) == is_locked
}

test "no keys make the editor panic, or leave a file that it can't open" (choices: List<u8>) {
  set_time_limit(120s)
  others = [
    "e",
    "n",
    enter,
    backspace,
    ctrl_c,
    "w",
    "0",
    "u",
    "U",
    "r",
    "s",
    "?",
    "b",
    "c",
    "h",
    "p",
    escape,
  ]
  var user = User.new(6, 5)
  for choice in choices {
    user.press(
      if choice % 2 == 0 { key_for(choice / 2) } else { others[Int(choice / 2) % others.size] }
    )
  }

  _ = storage.open("my.tiles", "map.json", none)
}

test "the help fits on the screen, and the key that closes it does nothing else" {
  var user = User.new()
  user.press("2?")
  expect keys.help.lines().all(line => user.shows(line))
  user.press(" ")
  expect not user.shows("Arrows") and not user.app().has_unsaved_changes()
}
