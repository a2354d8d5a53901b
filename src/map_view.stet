// Puts the map on a frame, with its objects, marks and locks, and the cursor over them.
import extra/tui { Color, Frame, Style }
import ./app { App }
import ./board { Spot }
import ./grid { Area, Point }
import ./level { Object, footprint }
import ./pasting
import ./picture_view { draw_picture, glyph_style }
import ./tile_set { Corners, Glyph, Terrain, TileSet }

const mark_style = Style { color: :rgb(255, 255, 255), background: :rgb(200, 20, 130), bold: true }

const lock_style = Style { color: :rgb(255, 215, 0), background: :rgb(60, 50, 20) }

const refused_style = Style {
  color: :rgb(255, 255, 255),
  background: :rgb(190, 20, 20),
  bold: true,
}

// Where the screen has the letters of marks and the dots of locks, so that the cursor can spare
// them.
data Signs { letters: Map<Point, Terrain> = Map(), dots: Set<Point> = Set() }

pub fn draw_map(edit frame: Frame, app: App) {
  board = app.level.board

  // The cells at the right and the bottom may only partly fit.
  window = Area { ..app.window, right: app.window.right + 1, bottom: app.window.bottom + 1 }
  visible = window.within(board.cells.area())
  for cell in visible.points() {
    origin = on_screen(app, cell)
    if shown_spot(app, cell) is :tile(number) {
      tile = app.set().tiles[number]
      draw_picture(edit frame, origin, app.set(), tile.corners, tile.picture)
    }
  }

  draw_objects(edit frame, app, visible)

  // These come after the objects, so that nothing can hide them.
  var signs = Signs {}
  for cell in visible.points() {
    origin = on_screen(app, cell)
    if shown_spot(app, cell) is :missing(corners) {
      signs.draw_mark(edit frame, origin, app.set(), corners)
    }

    if shows_lock(app, cell) { signs.draw_lock(edit frame, origin, app.set()) }
  }

  draw_cursor(edit frame, app, signs)
}

// A preview covers the map's ground, but not its locks or its objects, since those would stay.
fn shown_spot(app: App, cell: Point) -> Spot {
  own = cell.relative_to(app.cursor)
  if app.held_copy() is some(copied) and copied.board.cells.has(own) {
    return copied.board.spot(own)
  }

  app.level.board.spot(cell)
}

fn shown_corners(app: App, cell: Point) -> Corners {
  match shown_spot(app, cell) {
    :tile(number) => app.set().tiles[number].corners
    :missing(corners) => corners
  }
}

fn shows_lock(app: App, cell: Point) -> Bool {
  app.level.board.is_locked(cell)
    or (app.held_copy() is some(copied) and copied.board.is_locked(cell.relative_to(app.cursor)))
}

// Where a cell's top left character goes.
fn on_screen(app: App, cell: Point) -> Point {
  Point {
    x: (cell.x - app.window.left) * app.set().columns,
    y: (cell.y - app.window.top) * app.set().rows,
  }
}

// A preview's objects go over the map's own.
fn draw_objects(edit frame: Frame, app: App, visible: Area) {
  board = app.level.board
  for object in app.level.objects.filter(each => footprint(board, each).overlaps(visible)) {
    draw_object(edit frame, app, object)
  }

  copied = app.held_copy() else return
  for object in pasting.objects_at(copied, app.cursor) {
    if footprint(board, object).overlaps(visible) { draw_object(edit frame, app, object) }
  }
}

fn draw_object(edit frame: Frame, app: App, object: Object) {
  set = app.set()
  origin = on_screen(app, object.at)
  picture = set.stamps.get(object.stamp) else return frame.put(origin.x, origin.y, "!", mark_style)
  for row, glyphs in picture {
    for column, glyph in glyphs {
      cell = object.at.moved(column / set.columns, row / set.rows)
      if glyph == (Glyph { char: ' ' }) or not app.level.board.cells.has(cell) { continue }
      corners = shown_corners(app, cell)
      style = glyph_style(set, glyph, corners, column % set.columns, row % set.rows)
      frame.put(origin.x + column, origin.y + row, "{glyph.char}", style)
    }
  }
}

// A missing tile is drawn as question marks, with its terrains' letters in its corners.
fn Signs.draw_mark(edit self, edit frame: Frame, origin: Point, set: TileSet, corners: Corners) {
  for row in 0..set.rows {
    frame.put(origin.x, origin.y + row, "?".repeat(set.columns), mark_style)
  }

  if set.columns < 2 or set.rows < 2 { return }
  for index, terrain in corners.list() {
    place = origin.moved(index % 2 * (set.columns - 1), index / 2 * (set.rows - 1))
    frame.put(place.x, place.y, "{terrain}", mark_style)
    @letters[place] = terrain
  }
}

fn Signs.draw_lock(edit self, edit frame: Frame, origin: Point, set: TileSet) {
  place = origin.moved((set.columns - 1) / 2, 0)
  frame.put(place.x, place.y, "●", lock_style)
  @dots.add(place)
}

// Draws one character of the cursor. A mark's letter stays, in the cursor's colors, and the
// character goes `aside` columns from it if there's room.
fn Signs.draw_around(self, edit frame: Frame, place: Point, char: Char, style: Style, aside: Int) {
  letter = @letters.get(place) else return frame.put(place.x, place.y, "{char}", style)
  frame.put(place.x, place.y, "{letter}", style)
  beside = place.moved(aside, 0)
  if not @letters.has(beside) and not @dots.has(beside) {
    frame.put(beside.x, beside.y, "{char}", style)
  }
}

// Draws a rectangle, which may reach far off the screen. `lines` has the characters for going
// across and for going down.
fn Signs.draw_outline(
  self,
  edit frame: Frame,
  first: Point,
  last: Point,
  lines: (Char, Char),
  style: Style,
) {
  area = Area.at(first, 1, 1).including(last)
  screen = Area { left: 0, top: 0, right: frame.columns, bottom: frame.rows }
  for place in area.within(screen).points_outside(area.grown(-1)) {
    line = if place.y == first.y or place.y == last.y { lines.0 } else { lines.1 }
    @draw_around(edit frame, place, if @dots.has(place) { '●' } else { line }, style, aside: 0)
  }
}

fn draw_cursor(edit frame: Frame, app: App, signs: Signs) {
  target = app.target()
  if target.width() == 0 {
    return draw_corner_brush(edit frame, app, signs, target.origin())
  }

  (first, last) = corners_on_screen(app, target)
  if app.mode is :box(_) {
    signs.draw_outline(edit frame, first, last, ('─', '│'), cursor_style(app))
  }

  if is_preview_refused(app) {
    signs.draw_outline(edit frame, first, last, ('╳', '╳'), refused_style)
  } else {
    draw_cursor_frame(edit frame, app, signs, target)
  }
}

// Just after a paste, the objects that it put down are in the way, but that's no news.
fn is_preview_refused(app: App) -> Bool {
  app.held_copy() is some(copied)
    and not app.has_just_pasted
    and pasting.find_refusal(app.level, copied, app.cursor) is not none
}

fn draw_corner_brush(edit frame: Frame, app: App, signs: Signs, corner: Point) {
  signs.draw_around(edit frame, on_screen(app, corner), '┼', cursor_style(app), inward_step(app))
}

fn draw_cursor_frame(edit frame: Frame, app: App, signs: Signs, target: Area) {
  (first, last) = corners_on_screen(app, target)
  (style, inward) = (cursor_style(app), inward_step(app))

  // Locks and variants act on the cursor's own cell, so that's shown inside a wide target.
  if target.width() > 1 or target.height() > 1 {
    middle = on_screen(app, app.cursor).moved(app.set().columns / 2, app.set().rows / 2)
    signs.draw_around(edit frame, middle, '+', style, -inward)
  }

  signs.draw_around(edit frame, last, '┘', style, -inward)
  signs.draw_around(edit frame, Point { x: first.x, y: last.y }, '└', style, inward)
  signs.draw_around(edit frame, Point { x: last.x, y: first.y }, '┐', style, -inward)
  signs.draw_around(edit frame, first, '┌', style, inward)
}

// Where the top left and bottom right characters of these cells go.
fn corners_on_screen(app: App, cells: Area) -> (Point, Point) {
  past = on_screen(app, Point { x: cells.right, y: cells.bottom })
  (on_screen(app, cells.origin()), past.moved(-1, -1))
}

fn cursor_style(app: App) -> Style {
  ink: Color = if app.is_pen_down { :rgb(255, 90, 60) } else { :rgb(255, 255, 255) }
  Style { color: ink, background: :rgb(20, 20, 20), bold: true }
}

// A narrow mark has no room between its letters, so the frame goes outside them.
fn inward_step(app: App) -> Int {
  if app.set().columns > 2 { 1 } else { -1 }
}
