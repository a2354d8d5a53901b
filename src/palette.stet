// The list beside the map, of what the user can put on it.
import extra/tui { Frame, Style }
import ./app { App }
import ./drawing
import ./grid { Point }
import ./tile_set { Corners, Glyph, Picture, TileSet }

// `corners` gives the picture the colors of its ground.
data Item { title: Text, corners: Corners, picture: Picture }

pub fn draw_palette(edit frame: Frame, app: App) {
  height = app.set().rows + 1
  per_page = max((frame.rows + 1) / height, 1)
  first = app.selected() - app.selected() % per_page
  for position in first..min(first + per_page, app.palette_size()) {
    item = item_at(app, position)
    top = (position - first) * height
    if position == app.selected() { frame.put(0, top, "▶", Style { bold: true }) }
    if position < 9 { frame.put(1, top, "{position + 1}", Style { dim: true }) }
    drawing.draw_tile(edit frame, Point { x: 3, y: top }, app.set(), item.corners, item.picture)
    frame.put(item.picture[0].size + 4, top, item.title, Style {
      reverse: position == app.selected(),
    })
  }
}

fn item_at(app: App, position: Size) -> Item {
  set = app.set()
  match app.tool {
    :terrain => {
      terrain = set.terrains.keys()[position]
      corners = Corners.all(terrain)
      Item { title: set.terrains[terrain].name, corners, picture: swatch(set, corners) }
    }
    :tile => {
      number = set.tiles.keys()[position]
      tile = set.tiles[number]
      Item { title: "{number} {tile.corners.code()}", corners: tile.corners, picture: tile.picture }
    }
  }
}

// A tile that has these corners, or else a patch of the terrain's letter.
fn swatch(set: TileSet, corners: Corners) -> Picture {
  if set.pick(corners, 0) is some(number) { return set.tiles[number].picture }
  List.filled(set.rows, List.filled(set.columns, Glyph { char: corners.north_west }))
}
