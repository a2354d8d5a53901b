// The dialog in which a tile is drawn.
import extra/term_ui as ui
import extra/tui { Frame, Style }
import ./grid { Point }
import ./picture_view { draw_picture }
import ./sketch { Field, Sketch }
import ./tile_set { Terrain, TileSet }

pub fn show(sketch: Sketch, set: TileSet) {
  corners = sketch.tile.corners
  ui.dialog("sketch", sketch.title(), width: :fixed(set.columns + 46), gap: 1, () => {
    ui.column(() => {
      corner_row(sketch, set, (:north_west, corners.north_west), (:north_east, corners.north_east))
      ui.canvas(height: :fixed(set.rows), (edit frame) => draw_centered(edit frame, sketch, set))
      corner_row(sketch, set, (:south_west, corners.south_west), (:south_east, corners.south_east))
    })

    ui.row(() => ui.label("weight {sketch.tile.weight}", style: style_for(sketch, :weight)))
    ui.text("{advice(sketch.field, set)}\nTab next field   Enter save   Esc cancel", style: Style {
      dim: true,
    })
  })
}

fn corner_row(sketch: Sketch, set: TileSet, west: (Field, Terrain), east: (Field, Terrain)) {
  ui.row(() => {
    ui.row(width: :fill, () => {
      ui.spacer()
      ui.label(set.terrains[west.1].name, style: style_for(sketch, west.0))
    })

    ui.label("", width: :fixed(set.columns))
    ui.row(
      width: :fill,
      () => ui.label(set.terrains[east.1].name, style: style_for(sketch, east.0)),
    )
  })
}

fn draw_centered(edit frame: Frame, sketch: Sketch, set: TileSet) {
  origin = Point { x: (frame.columns - set.columns) / 2, y: 0 }
  draw_picture(edit frame, origin, set, sketch.tile.corners, sketch.tile.picture)
  if sketch.field == :picture { frame.cursor = (origin.x + sketch.caret.x, sketch.caret.y) }
}

fn style_for(sketch: Sketch, field: Field) -> Style { Style { reverse: sketch.field == field } }

fn advice(field: Field, set: TileSet) -> Text {
  match field {
    :picture => "Type or paste the tile's characters."
    :weight => "Type its share of the picks, or 0 for none."
    :north_west | :north_east | :south_west | :south_east => {
      "Type a terrain: {set.terrains.map((letter, look) => "{letter}={look.name}").join(", ")}"
    }
  }
}
