// A user who types into the editor. A Session runs the view with no terminal.
import io
import extra/term_ui as ui
import ./app { App }
import ./editor { Editor }
import ./samples { example_text }
import ./storage
import ./tile_set { Extent }
import ./view
import /test/key_codes { down, left, right, up }

pub data User { editor: Editor, session: ui.Session, lines: List<Text> = [] }

// Opens a map of grass on a screen of 80 by 24.
pub fn User.new(width: Extent = 40, height: Extent = 30, tiles: Str = example_text()) -> User {
  io.save("my.tiles", tiles)
  (files, level) = storage.open("my.tiles", "map.json", (width, height))
  var user = User { editor: Editor.new(App.new(level), files), session: ui.Session.new((80, 24)) }
  user.press("")
  user
}

pub fn User.press(edit self, typed: Str) {
  @session.send_keys(typed)
  frame =
    @session.render((edit provider) => with ui.View = edit provider { view.show(edit @editor) })
  @lines = frame.text().lines().map(line => "{line}")
}

// Moves the cursor with the arrows.
pub fn User.go_to(edit self, x: Int, y: Int) {
  (across, along) = (x - @app().cursor.x, y - @app().cursor.y)
  @press(if across < 0 { left.repeat(-across) } else { right.repeat(across) })
  @press(if along < 0 { up.repeat(-along) } else { down.repeat(along) })
}

pub fn User.app(self) -> read App { @editor.app }

pub fn User.shows(self, text: Str) -> Bool { @lines.any(line => line.contains(text)) }
