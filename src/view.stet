// The screen's layout, and where its keys go.
import extra/term_ui as ui
import extra/tui { Style }
import ./app { App, Tool }
import ./commands { Mode }
import ./dialog { Dialog }
import ./editor { Editor }
import ./keys
import ./map_view
import ./palette
import ./sketch_view
import ./tile_set { Corners, TileSet }

const sidebar_columns = 23

// This runs several times for each key, so the map changes only inside a handler.
pub fn show(edit editor: Editor) {
  workspace(edit editor)
  if editor.dialog is some(dialog) { show_dialog(dialog, editor.app.set()) }
  ui.intercept_keys(event => {
    if event is :paste(text) { editor.paste(text) }
    event is :key(key, mods) and editor.press(key, mods)
  })

  if editor.has_quit { ui.quit() }
}

fn workspace(edit editor: Editor) {
  ui.row(height: :fill, gap: 1, () => {
    ui.with_size((columns, rows) => {
      set = editor.app.set()
      (width, height) = (max(columns / set.columns, 1), max(rows / set.rows, 1))
      editor.fit_window(width, height)
      ui.canvas((edit frame) => map_view.draw_map(edit frame, editor.app))
    })

    sidebar(editor.app)
  })

  app = editor.app
  status_line(app, editor.storage.map_path.display())
  if app.notice.is_empty() {
    ui.label(hints(app.mode), style: Style { dim: true })
  } else {
    for line in app.notice.lines() { ui.text(" {line}", style: Style { bold: true }) }
  }
}

fn sidebar(app: App) {
  ui.column(width: :fixed(sidebar_columns), () => {
    tool_titles(app)
    ui.label(describe_brush(app), style: Style { bold: app.is_pen_down })
    ui.separator()
    ui.canvas((edit frame) => palette.draw_palette(edit frame, app))
  })
}

fn show_dialog(dialog: Dialog, set: TileSet) {
  match dialog {
    :sketch(sketch) => sketch_view.show(sketch, set)
    :help => ui.dialog("help", "Keys", width: :fixed(74), () => ui.text(keys.help))
    :quit_unsaved => ui.dialog("quit", "Save the map before quitting?", () => {
      ui.text("y save and quit   n don't save   Esc go back")
    })
    :overwrite(_) => ui.dialog("overwrite", "Something else has changed the map's file", () => {
      ui.text("y replace it with this map   Esc go back")
    })
    :overwrite_tile(sketch, _) => {
      ui.dialog(
        "overwrite_tile",
        "Something else has changed {sketch.title().lower_ascii()}",
        () => { ui.text("y replace it with this drawing   Esc go back") },
      )
    }
    :discard_sketch(_) => ui.dialog("discard_sketch", "Throw away this drawing?", () => {
      ui.text("y throw it away   n or Esc go back")
    })
  }
}

fn status_line(app: App, file_name: Str) {
  ui.row(style: Style { reverse: true }, () => {
    place = "{app.cursor.x},{app.cursor.y}"
    ui.label(" {place}  {describe_spot(app)}{describe_object(app)}", width: :fill)
    ui.label(
      " {if app.has_unsaved_changes() { "*" } else { "" }}{file_name} ",
      width: :at_most(sidebar_columns),
    )
  })
}

table hints(mode: Mode) -> Str {
  :editing => " Space put  d pen  1-9 choose  Tab tool  l lock  u undo  s save  q quit  ? help"
  :box(_)  => " Arrows stretch  c copy  x cut  f fill  h mirror  1-9 terrain  Esc end  ? help"
  :preview => " Arrows move  Space/Enter paste  u undo  U redo  Esc end  ? help"
}

fn tool_titles(app: App) {
  ui.row(
    gap: 1,
    () => for tool in Tool.all {
      ui.label(tool.title, style: Style {
        reverse: tool == app.palette(),
        dim: tool != app.palette(),
      })
    },
  )
}

fn describe_brush(app: App) -> Text {
  size = "{app.target().width()}x{app.target().height()}"
  brush = match app.tool {
    _ if app.mode is :box(_) => "Box {size}"
    _ if app.mode is :preview => "Paste {size}"
    :terrain if app.brush_size == 0 => "Brush corner"
    :terrain => "Brush {app.brush_size}x{app.brush_size}"
    :stamp => "x removes"
    :tile => "Place and lock"
  }

  if app.is_pen_down { "{brush}, pen on" } else { brush }
}

fn describe_spot(app: App) -> Text {
  corners = app.level.board.corners(app.cursor)
  terrains = describe_corners(app.set(), corners)
  match app.level.board.spot(app.cursor) {
    :tile(number) if app.level.board.is_locked(app.cursor) => "tile {number}, locked: {terrains}"
    :tile(number) => "tile {number}: {terrains}"
    :missing(_) if app.level.board.cells.at(app.cursor) is :locked(number) => {
      "MISSING {corners.code()}: locked tile {number} is gone, or has other corners"
    }
    :missing(_) => "MISSING {corners.code()}: {terrains}"
  }
}

fn describe_object(app: App) -> Text {
  stamp = (app.level.find_object(app.cursor) else return "").stamp
  if app.set().stamps.has(stamp) { "  + {stamp}" } else { "  + {stamp} (not in the tile set)" }
}

fn describe_corners(set: TileSet, corners: Corners) -> Text {
  names = corners.list().map(terrain => set.terrains[terrain].name)
  if corners == Corners.all(corners.north_west) { return names[0] }
  "{names[0]} {names[1]} / {names[2]} {names[3]}"
}
