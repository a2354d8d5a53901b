// A user who types into the editor. A Session runs the view with no terminal.
import io
import extra/term_ui as ui
import ./app { App }
import ./board { Board }
import ./editor { Editor }
import ./grid { Point }
import ./samples { at, example_text, ground_rows, save_island }
import ./storage
import ./tile_set { Extent }
import ./view
import /test/key_codes { down, left, right, tab, up }
import /test/maps { map_of }

pub data User { editor: Editor, session: ui.Session, lines: List<Text> = [] }

// Opens a map of grass on a screen of 80 by 24.
pub fn User.new(width: Extent = 40, height: Extent = 30, tiles: Str = example_text()) -> User {
  io.save("my.tiles", tiles)
  (files, level) = storage.open("my.tiles", "map.json", (width, height))
  var user = User { editor: Editor.new(App.new(level), files), session: ui.Session.new((80, 24)) }
  user.press("")
  user
}

pub fn on_island() -> User {
  save_island()
  User.new(28, 18)
}

// Opens a map that has these rows of corners.
pub fn on_ground(corners: Str, tiles: Str = example_text()) -> User {
  rows = corners.words().map(row => "{row}")
  io.save("map.json", map_of(rows))
  User.new(rows[0].size - 1, rows.size - 1, tiles)
}

pub fn on_headland() -> User {
  on_ground("ccgswwwwwwww ccgswwwwwwww gggswwwwwwww sssswwwwwwww wwwwwwwwwwww wwwwwwwwwwww")
}

// Locks the grass tile 2 at 1,1, and then gives it corners of sand in the set's file.
pub fn with_changed_lock() -> User {
  var user = User.new(5, 3)
  user.press("{right}{down}l")
  expect user.shows("1,1  tile 2, locked")
  io.save("my.tiles", example_text().replace("tile 2 gg/gg", "tile 2 ss/ss"))
  user
}

pub fn User.press(edit self, typed: Str) {
  @session.send_keys(typed)
  frame =
    @session.render((edit provider) => with ui.View = edit provider { view.show(edit @editor) })
  @lines = frame.text().lines().map(line => "{line}")
}

// Moves the cursor with the arrows.
pub fn User.go_to(edit self, x: Int, y: Int) {
  (across, along) = (x - @app().cursor.x, y - @app().cursor.y)
  @press(if across < 0 { left.repeat(-across) } else { right.repeat(across) })
  @press(if along < 0 { up.repeat(-along) } else { down.repeat(along) })
}

// Paints two cliff corners that touch diagonally, in the cell at 1,1.
pub fn User.paint_diagonal(edit self) { @press("3-{right}{down} {right}{down} ") }

// Starts a box at one cell, and stretches it to another.
pub fn User.select(edit self, from: Point, to: Point) {
  @go_to(from.x, from.y)
  @press("b")
  @go_to(to.x, to.y)
}

pub fn User.copy_box(edit self, from: Point, to: Point) {
  @select(from, to)
  @press("c")
}

// The hill is on the island.
pub fn User.copy_hill(edit self) { @copy_box(at(13, 8), at(6, 3)) }

// Leaves the preview open.
pub fn User.paste_at(edit self, x: Int, y: Int) {
  @press("p")
  @go_to(x, y)
  @press(" ")
}

pub fn User.mirror(edit self, from: Point, to: Point) {
  @select(from, to)
  @press("h")
}

pub fn User.reload(edit self, tiles: Str) {
  io.save("my.tiles", tiles)
  @press("r")
  expect @shows("Read the tile set.")
}

pub fn User.app(self) -> read App { @editor.app }

pub fn User.board(self) -> read Board { @editor.app.level.board }

pub fn User.corners(self) -> Text { ground_rows(@board()).join(" ") }

pub fn User.shows(self, text: Str) -> Bool { @lines.any(line => line.contains(text)) }

pub fn User.bottom_line(self) -> Text { @lines[23].trim() }

// Keys that edit the map, or move about it.
const editing_keys = [
  up,
  down,
  left,
  right,
  " ",
  " ",
  "d",
  "]",
  "[",
  "+",
  "-",
  tab,
  "l",
  "v",
  "x",
  "f",
  "m",
]

pub fn key_for(choice: u8) -> Str { editing_keys[Int(choice) % editing_keys.size] }
