// The list beside the map, of what the user can put on it.
import extra/tui { Frame, Style }
import ./app { App }
import ./grid { Point }
import ./picture_view { draw_picture }
import ./tile_set { Corners, Glyph, Picture, TileSet }

data Item { title: Text, corners: Corners, picture: Picture }

pub fn draw_palette(edit frame: Frame, app: App) {
  height = 1 + tallest_item(app)
  per_page = max((frame.rows + 1) / height, 1)
  selected = app.selected()
  first = selected - selected % per_page
  for position in first..min(first + per_page, app.palette_size()) {
    item = item_at(app, position)
    top = (position - first) * height
    if position == selected { frame.put(0, top, "▶", Style { bold: true }) }
    if position < 9 { frame.put(1, top, "{position + 1}", Style { dim: true }) }
    draw_picture(edit frame, Point { x: 3, y: top }, app.set(), item.corners, item.picture)

    // The title goes over the edge of a picture that's too wide to leave it room.
    left = min(item.picture[0].size + 4, frame.columns - item.title.char_count())
    frame.put(max(left, 3), top, item.title, Style { reverse: position == selected })
  }
}

fn tallest_item(app: App) -> Int {
  match app.palette() {
    :terrain | :tile => app.set().rows
    :stamp => app.set().stamps.map((_, picture) => picture.size).max() else 0
  }
}

fn item_at(app: App, position: Size) -> Item {
  set = app.set()
  match app.palette() {
    :terrain => {
      terrain = set.terrains.keys()[position]
      corners = Corners.all(terrain)
      Item { title: set.terrains[terrain].name, corners, picture: swatch(set, corners) }
    }
    :stamp => {
      name = set.stamps.keys()[position]
      Item { title: name, corners: Corners.all(set.terrains.keys()[0]), picture: set.stamps[name] }
    }
    :tile => {
      number = set.tiles.keys()[position]
      tile = set.tiles[number]
      Item { title: "{number} {tile.corners.code()}", corners: tile.corners, picture: tile.picture }
    }
  }
}

// A tile that has these corners, or else a patch of the terrain's letter.
fn swatch(set: TileSet, corners: Corners) -> Picture {
  if set.pick(corners, 0) is some(number) { return set.tiles[number].picture }
  List.filled(set.rows, List.filled(set.columns, Glyph { char: corners.north_west }))
}
