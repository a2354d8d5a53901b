// A Session runs the view with no terminal.
import ./board { Board }
import ./level { Level, Object }
import ./samples { at, example_text, ground_rows, set_from }

const up = "\x1b[A"
const down = "\x1b[B"
const right = "\x1b[C"
const left = "\x1b[D"

type Editor { app: App, session: ui.Session, lines: List<Text> = [] }

// Opens a map of grass on a screen of 80 by 24.
fn Editor.new(width: Int = 40, height: Int = 30, tiles: Str = example_text()) -> Editor {
  var editor = Editor {
    app: App.new(Level { board: Board.new(set_from(tiles), width, height, 'g') }),
    session: ui.Session.new((80, 24)),
  }

  editor.press("")
  editor
}

fn Editor.press(edit self, typed: Str) {
  @session.send_keys(typed, uses_alt: false)
  frame = @session.render((edit provider) => with ui.View = edit provider { show(edit @app) })
  @lines = frame.text().lines().map(line => "{line}")
}

fn Editor.shows(self, text: Str) -> Bool { @lines.any(line => line.contains(text)) }

test "Space paints the chosen terrain under the cursor" {
  var editor = Editor.new(4, 1)
  editor.press("{right}2 ")
  expect ground_rows(editor.app.level.board) == ["swwsg", "swwsg"]
  expect editor.shows("1,0  tile ") and editor.shows(": water")
}

test "the pen paints every cell of a leap, until it's lifted" {
  var editor = Editor.new(12, 1)
  editor.press("]]d\x1b[1;2Cd{right}{right}")
  expect ground_rows(editor.app.level.board)[0] == "ccccccccccggg"
}

test "the brush grows around the cursor, and shrinks to one corner" {
  var editor = Editor.new(6, 3)
  editor.press("4{right}{right}{down}++ ")
  expect ground_rows(editor.app.level.board) == ["gssssgg", "gssssgg", "gssssgg", "gssssgg"]
  editor.press("-----2 ")
  expect ground_rows(editor.app.level.board)[1] == "gswssgg" and editor.shows("Brush corner")
}

test "a missing tile is drawn with its corners, and named under the cursor" {
  var editor = Editor.new()
  editor.press("3-{right}{down} {right}{down} ")
  expect editor.lines[2].contains("c??g") and editor.lines[3].contains("g??c")
  editor.press("{up}{left}")
  expect editor.shows("MISSING cg/gc: cliff grass / grass cliff")
}

test "the map scrolls to follow the cursor, and stops at its edges" {
  var editor = Editor.new()
  editor.press(right.repeat(11))
  expect editor.app.window.left == 0
  editor.press(right)
  expect editor.app.window.left == 1
  editor.press("\x1b[F\x1b[6~".repeat(4))
  expect editor.app.cursor == at(39, 29)
  expect (editor.app.window.right, editor.app.window.bottom) == (40, 30)
  expect editor.lines[20].contains("┌") and editor.lines[21].contains("┘")
}

test "a screen of any size can be drawn" {
  var editor = Editor.new()
  editor.session.resize((each(0, 1, 24, 30, 300), each(0, 1, 3, 100)))
  editor.press("{right}{down}2 ")
  expect editor.app.level.board.ground.at(at(1, 1)) == 'w'
}

test "a locked tile shows a dot, and refuses paint, variants and other tiles" {
  var editor = Editor.new()
  editor.press("l")
  before = editor.app.level.board
  expect editor.shows(", locked: grass") and editor.lines[0].contains("●")
  editor.press(each("2 ", "v", "\t\t2 "))
  expect editor.app.level.board == before and editor.app.notice.contains("locked")
  editor.press("l")
  expect not editor.shows("locked")
}

test "v goes round the variants, and paint beside one leaves it" {
  var editor = Editor.new(), seen = Set<Text>()
  for _ in 0..5 {
    editor.press("v")
    seen.add(editor.lines[22])
  }

  expect seen.size == 5
  editor.press("v")
  chosen = editor.app.level.board.spot(at(0, 0))
  editor.press("1 {right}{right}4 ")
  expect editor.app.level.board.spot(at(0, 0)) == chosen
}

test "the tile tool places any tile of the set, and locks it" {
  var editor = Editor.new(3, 1)
  editor.press("\t\t[{right} ")
  expect editor.shows("80 cc/gg") and editor.shows("tile 80, locked") and editor.shows("≡")
  expect ground_rows(editor.app.level.board) == ["gccg", "gggg"]
}

test "a set with no tiles is all marks, which can't be locked" {
  var editor = Editor.new(tiles: "size 1x1\nterrain g grass")
  editor.press("l")
  expect editor.shows("????") and editor.shows("no tile here to lock")
  editor.press(each("\t] ", "\t\t] "))
  expect editor.shows("has none of these")
}

test "a stamp stays through painting, and x takes it off the ground that's there" {
  var editor = Editor.new()
  editor.press("\t3 {right}{down}")
  expect editor.shows("+ house") and editor.lines[1].starts_with("▟//////▙")
  editor.press(" ")
  expect editor.shows("Another object is in the way")

  editor.press("\t\t2 ")
  expect editor.app.level.objects.value == [Object { stamp: "house", at: at(0, 0) }]
  lake = editor.app.level.board
  editor.press("x")
  expect editor.app.level == Level { board: lake } and not editor.shows("//")
}

test "the pen plants a row of objects, and goes on past one that doesn't fit" {
  var editor = Editor.new()
  editor.press("\t3d\x1b[1;2C")
  expect editor.app.level.objects.value.map(object => object.at.x) == [0, 2, 4, 6, 8]
}

test "an object that's partly scrolled away is still drawn" {
  var editor = Editor.new()
  editor.press("\t3 {right.repeat(12)}")
  expect editor.app.window.left == 1 and editor.lines[1].starts_with("///▙")
}

test "a stroke of the pen is one step to undo, and a dab that changed nothing is none" {
  var editor = Editor.new()
  blank = editor.app.level
  editor.press("2d{right}{right}{down}d  ")
  river = editor.app.level
  editor.press("u")
  expect editor.app.level == blank
  editor.press("u")
  expect editor.shows("nothing to undo")
  editor.press("U")
  expect editor.app.level == river
}

test "a new change ends what could be redone" {
  var editor = Editor.new()
  editor.press("2 u3 U")
  expect editor.shows("nothing to redo") and editor.shows(": cliff")
}

// Keys that edit the map, or move about it.
const editing_keys = [up, down, left, right, " ", " ", "d", "]", "[", "+", "-", "\t", "l", "v", "x"]

fn key_for(choice: u8) -> Str { editing_keys[Int(choice) % editing_keys.size] }

test "any edits can be undone to the start, and redone" (choices: List<u8>) {
  var editor = Editor.new(6, 5)
  blank = editor.app.level
  editor.press(choices.map(key_for).join(""))
  finished = editor.app.level
  editor.press("u".repeat(choices.size))
  expect editor.app.level == blank
  editor.press("U".repeat(choices.size))
  expect editor.app.level == finished
}

test "whatever keys are pressed, the rules hold" (choices: List<u8>) {
  var editor = Editor.new(6, 5)
  for choice in choices {
    (before, key, is_stamping) = (editor.app.level, key_for(choice), editor.app.tool == :stamp)
    editor.press(key)
    after = editor.app.level
    for cell in after.board.cells.area().points() {
      is_by_hand =
        cell == editor.app.cursor and (key == "l" or key == "v" or editor.app.tool == :tile)
      is_same = after.board.cells.at(cell) == before.board.cells.at(cell)
      if after.board.corners(cell) == before.board.corners(cell) { expect is_same or is_by_hand }
      if before.board.is_locked(cell) { expect is_same or (key == "l" and is_by_hand) }
    }

    expect is_stamping or key == "x" or after.objects == before.objects
    expect not is_stamping or key == "l" or key == "v" or after.board == before.board
  }
}
