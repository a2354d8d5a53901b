// Drawing a tile, as the user types and sees it.
import io
import system { FakeDisk }
import ./samples { at, diagonal, example_text, example_without, ground_rows }
import ./set_file
import ./tile_set { Tile }
import ./users { User, on_island, with_changed_lock }
import /test/key_codes {
  backspace, ctrl_c, down, enter, escape, home, left, paste_of, right, shift_tab, tab, up,
}

with Fs, Disk = FakeDisk.new()

test "e draws the missing tile, which goes into the set's file and onto the map" {
  var user = User.new()
  user.paint_diagonal()
  user.press("medix{backspace}ag{paste_of("on\n木al")}")
  expect user.shows("New tile") and user.shows("cliff    grass")
  user.press(enter)
  expect user.lines[2].contains("ia") and user.shows("tile 81: cliff grass / grass cliff")
  expect io.read_text("my.tiles") == example_text() + "\ntile 81 cg/gc\n  |diag|\n  |onal|\n"
}

test "e redraws a tile in place, and Esc throws a sketch away" {
  var user = User.new()
  user.press("{tab}{tab}1 e{down}{right}q{escape}")
  expect io.read_text("my.tiles") == example_text() and not user.editor.has_quit
  user.press("e{down}{right}q{enter}")
  expect user.app().set().tiles[1].picture[1][1].char == 'q' and user.shows("tile 1, locked")
}

test "a character that's typed over another keeps its color, unless Backspace came first" {
  var user = User.new(7, 4)
  user.go_to(2, 1)
  expect user.board().spot(at(2, 1)) == :tile(4)
  user.press("e{right}{right}o{enter}")
  expect io.read_text("my.tiles").contains("tile 4 gg/gg\n  |  o | ..f.\n")
  user.press("e{right.repeat(3)}{backspace}o{enter}")
  expect io.read_text("my.tiles").contains("tile 4 gg/gg\n  |  o |\n")
}

test "Ctrl-C closes a drawing that was changed and changed back, without asking" {
  var user = on_island()
  user.press("n{tab}g")
  expect user.editor.sketch()?.has_changes() == true
  user.press("w{ctrl_c}")
  expect user.editor.dialog is none and io.read_text("my.tiles") == example_text()
}

test "n adds a variant, which doesn't disturb the map" {
  var user = User.new()
  before = user.board().cells
  user.press("nnew!{shift_tab}{backspace}500{enter}")
  expect user.app().set().tiles[81].weight == 500 and user.board().cells == before
}

test "the first digit that's typed for a weight replaces it" {
  var user = on_island()
  (typed, weight) = each(("0", 0), ("25", 25), ("25{tab}{shift_tab}3", 3))
  user.press("n{tab.repeat(5)}{typed}{enter}")
  expect io.read_text("my.tiles").contains("tile 81 ww/ww weight {weight}\n")
}

test "after Backspace, digits go on from what's left of the weight" {
  var user = User.new()
  user.press("e{tab.repeat(5)}")
  expect user.shows("Tile 1") and user.shows("weight 10")
  user.press("{backspace}5{enter}")
  expect io.read_text("my.tiles").contains("tile 1 gg/gg weight 15\n")
}

test "a digit that would make the weight too large is ignored" {
  var user = on_island()
  user.press("n{tab.repeat(5)}{"9".repeat(11)}{enter}")
  expect io.read_text("my.tiles").contains("tile 81 ww/ww weight 999999999\n")
}

type Digit = Int where 0 <= it <= 9

type WeightKey =
  | digit(Digit)
  | pasted(Digit)
  | backspace
  | ignored
  | ask_and_go_back
  | leave_forward
  | leave_back

test "whatever is typed, the weight reads as a text that's selected when the user comes to it" (
  typed: List<WeightKey>,
) {
  set_time_limit(120s)
  var user = User.new(1, 1), kept = "10", selected = true
  user.press("e#{shift_tab}")

  // Seven more digits are within a weight's range.
  for key in typed.first_items(7) {
    user.press(match key {
      :digit(digit) => "{digit}"
      :pasted(digit) => paste_of("{digit}")
      :backspace => backspace
      :ignored => "x{left}"
      :ask_and_go_back => "{ctrl_c}n"
      :leave_forward => "{tab}{shift_tab}"
      :leave_back => "{shift_tab}{tab}"
    })

    match key {
      :digit(digit) | :pasted(digit) =>
        (kept, selected) = ("{if selected { "" } else { kept }}{digit}", false)
      :backspace => (kept, selected) = (kept.first_bytes(max(kept.size - 1, 0)), false)
      :leave_forward | :leave_back => selected = true
      :ignored | :ask_and_go_back => {}
    }

    expect user.shows("weight {"0{kept}".to_int() else panic("it's all digits")} ")
  }

  user.press(enter)
  expect Int(user.app().set().tiles[1].weight) == "0{kept}".to_int()
}

test "a tile with new corners makes a direct join" {
  var user = User.new(2, 1)
  user.press("n{tab}zw{enter}2- ")
  expect ground_rows(user.board()) == ["wgg", "ggg"] and user.shows("tile 81: water grass")
}

test "a sketch keeps what's written to the set meanwhile, and stays open if it no longer suits" {
  var user = User.new()
  user.press("nmine")
  smaller = "size 1x1\nterrain g grass"
  io.save("my.tiles", smaller)
  user.press(enter)
  expect user.shows("NOT SAVED") and user.shows("New tile") and io.read_text("my.tiles") == smaller
  io.save("my.tiles", example_text() + diagonal)
  user.press(enter)
  expect io.read_text("my.tiles").contains("{diagonal}\ntile 91 gg/gg\n  |mine|")
}

test "a sketch stays open if the set's file is gone or isn't text, and can be saved once it's back" {
  var user = User.new()
  user.press("nmine")
  if each(true, false) { io.remove("my.tiles") } else { io.save("my.tiles", [0xff]) }
  user.press(enter)
  expect user.shows("NOT SAVED") and user.shows("New tile")
  io.save("my.tiles", example_text())
  user.press(enter)
  expect io.read_text("my.tiles").contains("tile 81 gg/gg\n  |mine|")
}

test "a sketch asks before it replaces a tile that's been rewritten in the file meanwhile" {
  var user = User.new(tiles: example_text() + diagonal)
  user.paint_diagonal()
  user.press("{up}{left}emine")
  theirs = example_text() + diagonal.replace("onal", "oops")
  io.save("my.tiles", theirs)
  user.press(enter)
  expect io.read_text("my.tiles") == theirs and user.shows("Something else has changed tile 90")

  // Going back keeps the drawing, and Enter asks again.
  user.press(each(escape, "n"))
  user.press("{enter}{enter}")
  expect io.read_text("my.tiles") == theirs
  user.press("y")
  expect io.read_text("my.tiles") == example_text() + "tile 90 cg/gc\n  |mine|\n  |onal|\n"
  expect user.editor.dialog is none and user.lines[2].contains("in")
}

test "of two editors that draw at once, neither replaces a tile that its user hasn't seen" {
  // The first cell is a locked mark, whose tile 2 the set has lost, and the second has tile 1.
  tiles = "size 1x1\nterrain g grass\ntile 1 gg/gg\n|.|\n"
  User.new(2, 1, tiles + "tile 2 gg/gg weight 0\n|o|\n").press("{tab}{tab}2 s")
  var first = User.new(2, 1, tiles), second = User.new(2, 1, tiles)
  first.press("{each("", right)}{each("e", "n")}A")
  second.press("{each("", right)}{each("e", "n")}B")
  first.press(enter)
  second.press(enter)

  drawn = set_file.parse(io.read_text("my.tiles")).tiles.map((_, tile) => tile.picture[0][0].char)
  expect drawn.has('A') and drawn.has('B') == (second.editor.dialog is none)
}

test "no sketch starts while the set's file has a mistake" {
  var user = User.new()
  io.save("my.tiles", "size 4x2\nbogus")
  user.press(each("e", "n"))
  expect user.editor.dialog is none and user.shows("Not reloaded")
}

test "each of a sketch's corners goes to its own place in the set's file" {
  var user = User.new()
  user.press("n{tab}w{tab}s{tab}c{tab}g{enter}")
  expect io.read_text("my.tiles").contains("tile 81 ws/cg\n")
  user.press("n{tab}g{tab}c{tab}s{tab}w{enter}")
  expect io.read_text("my.tiles").contains("tile 82 gc/sw\n")
}

test "a tile that's drawn for a locked mark takes the lost tile's number" {
  var user = User.new()
  user.press("{tab}{tab}[ ")
  io.save("my.tiles", example_text().replace("tile 80", "tile 200"))
  user.press("e{enter}")
  expect user.shows("tile 80, locked")
}

test "e opens no drawing on a locked tile that has other corners now, and l mends the mark" {
  var user = with_changed_lock()
  tiles = io.read_text("my.tiles")
  user.press(each("e", "re"))
  expect user.editor.dialog is none
  expect user.bottom_line() == "Locked tile 2 has other corners now. Press l to unlock it."
  expect io.read_text("my.tiles") == tiles
  expect user.board().cells.at(at(1, 1)) == :locked(2) and user.shows("MISSING gg/gg")

  user.press("l")
  expect user.board().cells.at(at(1, 1)) is :chosen(_) and user.shows(": grass")
  expect user.board().marks().is_empty()
}

test "e redraws a locked tile whose corners are back in the set's file" {
  var user = with_changed_lock()
  user.press("r")
  io.save("my.tiles", example_text())
  user.press("e")
  expect user.shows("Tile 2") and user.board().marks().is_empty()
}

test "e draws a locked tile again once it has left the set's file" {
  var user = with_changed_lock()
  user.press(each("", "r"))
  without = example_without([2])
  io.save("my.tiles", without)
  user.press("eAB{enter}")
  expect io.read_text("my.tiles") == without + "\ntile 2 gg/gg\n  |AB  |\n  |    |\n"
  expect user.shows("tile 2, locked") and user.board().marks().is_empty()
}

test "n adds a variant on a locked tile that has other corners now, and leaves the lock" {
  var user = with_changed_lock()
  user.press("nAB{enter}")
  expect io.read_text("my.tiles").contains("tile 81 gg/gg\n  |AB  |")
  expect user.shows("MISSING gg/gg: locked tile 2")
}

test "a new tile doesn't take the number of a locked tile that the set has lost" {
  var user = User.new(tiles: example_text() + "tile 81 gg/gg weight 0\n|well|\n|well|\n")
  user.press("{tab}{tab}[ ")
  io.save("my.tiles", example_text())
  user.press("{right}{right}nweed{enter}")
  expect user.board().spot(at(0, 0)) is :missing(_)
  expect io.read_text("my.tiles").contains("tile 82 gg/gg\n  |weed|")
}

type Column = Int where 0 <= it < 3
type SetStep = place_newest(Column) | lose_newest | draw_new(Column) | redraw(Column)

// The tile that a cell shows, or none at a mark.
fn User.tile_at(self, column: Column) -> Tile? {
  :tile(number) = @board().spot(at(column, 0)) else return none
  @app().set().tiles[number]
}

test "a drawing only changes a locked spot if it was begun on that spot's tile" (
  steps: List<SetStep>,
) {
  set_time_limit(120s)
  var user = User.new(3, 1, "size 1x1\nterrain g grass\ntile 1 gg/gg\n|.|\n\ntile 2 gg/gg\n|o|\n")
  for index, step in steps.first_items(26) {
    match step {
      :place_newest(column) => user.press("{home}{right.repeat(column)}{tab}{tab}1[ {tab}")
      :lose_newest => {
        text = io.read_text("my.tiles")
        parts = text.split_text("\ntile ").list()
        io.save("my.tiles", parts[..max(parts.size - 1, 2)].join("\ntile "))
        user.press("r")
      }
      :draw_new(column) | :redraw(column) => {
        (cells, shown) = (user.board().cells, [0, 1, 2].map(x => user.tile_at(x)))
        key = if step is :redraw(_) { "e" } else { "n" }
        user.press("{home}{right.repeat(column)}{key}{Char(u8(65 + index))}{enter}")
        for x in 0..3 {
          :locked(number) = cells.at(at(x, 0)) else continue
          is_begun_on_it = cells.at(at(column, 0)) is :locked(own) | :chosen(own) and own == number
          expect user.tile_at(x) == shown[x] or is_begun_on_it
        }
      }
    }
  }
}

test "whatever became of a spot's tile, what e draws shows there, or else e says what will help" {
  plain = "size 1x1\nterrain g grass\nterrain s sand\n"
  var user = User.new(1, 1, plain + "tile 7 gg/gg\n|.|\n")
  is_locked = each(true, false)
  if is_locked { user.press("l") }

  // The editor reads the first of these changes at r, and finds the second at e.
  for key in ["r", "e"] {
    fate = each("7 gg/gg", "7 gg/gg weight 0", "7 gg/gs", "8 gg/gg", "8 ss/ss")
    io.save("my.tiles", plain + "tile {fate}\n|.|\n")
    user.press(key)
  }

  if user.editor.dialog is none {
    expect is_locked and io.read_text("my.tiles") == plain + "tile 7 gg/gs\n|.|\n"
    expect user.shows("Locked tile 7 has other corners now.")
  } else {
    user.press("A{enter}")
    expect user.tile_at(0) is some(tile) and tile.picture[0][0].char == 'A'
  }

  expect (user.board().cells.at(at(0, 0)) == :locked(7)) == is_locked
}
