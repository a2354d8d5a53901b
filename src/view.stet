// The screen's layout, and where its keys go.
import extra/term_ui as ui
import extra/tui { Style }
import ./app { App }
import ./drawing
import ./keys
import ./palette
import ./tile_set { Corners, TileSet }

const sidebar_columns = 23

// This runs several times for each key, so the map changes only inside a handler.
pub fn show(edit app: App) {
  ui.row(height: :fill, gap: 1, () => {
    ui.with_size((columns, rows) => {
      app.fit_window(max(columns / app.set().columns, 1), max(rows / app.set().rows, 1))
      ui.canvas((edit frame) => drawing.draw_map(edit frame, app))
    })

    ui.column(width: :fixed(sidebar_columns), () => {
      ui.label(describe_brush(app), style: Style { bold: app.is_pen_down })
      ui.separator()
      ui.canvas((edit frame) => palette.draw_palette(edit frame, app))
    })
  })

  ui.label(" {app.cursor.x},{app.cursor.y}  {describe_spot(app)}", style: Style { reverse: true })
  ui.label(hints, style: Style { dim: true })

  if ui.is_pressed(:char('q')) { ui.quit() }
  ui.on_event(event => {
    :key(key, mods) = event else return false
    app.perform(keys.action_for(key, mods) else return false)
    true
  })
}

const hints = " Space paint  d pen  1-9 choose  +/- size  q quit"

fn describe_brush(app: App) -> Text {
  size = if app.brush_size == 0 { "corner" } else { "{app.brush_size}x{app.brush_size}" }
  "Brush {size}{if app.is_pen_down { ", pen down" } else { "" }}"
}

fn describe_spot(app: App) -> Text {
  match app.board.spot(app.cursor) {
    :tile(number) => "tile {number}: {describe_corners(app.set(), app.board.corners(app.cursor))}"
    :missing(corners) => "MISSING {corners.code()}: {describe_corners(app.set(), corners)}"
  }
}

fn describe_corners(set: TileSet, corners: Corners) -> Text {
  names = corners.list().map(terrain => set.terrains[terrain].name)
  if corners == Corners.all(corners.north_west) { return names[0] }
  "{names[0]} {names[1]} / {names[2]} {names[3]}"
}
