// The editor's state, and what each action does to it. This module knows nothing about the screen.
import ./board { Board }
import ./brush
import ./grid { Area, Point }
import ./tile_set { Terrain, TileSet }

pub type Action =
  | move(right: Int, down: Int)
  | turn_page(right: Int, down: Int)
  | select(Size)
  | select_next(Int)
  | apply
  | toggle_pen
  | widen_brush(Int)

pub type App {
  pub readonly board: Board,
  pub readonly cursor: Point = Point { x: 0, y: 0 },
  // The cells that are wholly on the screen. It may reach past the map.
  pub readonly window: Area = Area { left: 0, top: 0, right: 1, bottom: 1 },
  // The position in the palette.
  pub readonly selected: Size = 0,
  // The brush is a square of this many tiles. At 0 it's just the cursor's top left corner.
  pub readonly brush_size: Size = 1,
  // While the pen is down, every move paints.
  pub readonly is_pen_down: Bool = false,
}

pub fn App.new(take board: Board) -> App { App { board } }

pub fn App.set(self) -> read TileSet { @board.set.value }

pub fn App.perform(edit self, action: Action) {
  match action {
    :move(right, down) => @move(right, down)
    :turn_page(right, down) => @move(right * @window.width(), down * @window.height())
    :select(position) => if position < @palette_size() { @selected = position }
    :select_next(step) => @selected = (@selected + step).floor_mod(@palette_size())
    :apply => @apply()
    :toggle_pen => {
      @is_pen_down = not @is_pen_down
      if @is_pen_down { @apply() }
    }
    :widen_brush(step) => @brush_size = max(@brush_size + step, 0)
  }
}

// Moves a cell at a time, so that the pen leaves no gaps, and stops at the map's edge.
fn App.move(edit self, right: Int, down: Int) {
  for _ in 0..max(right.abs(), down.abs()) {
    next = @cursor.moved(right.sign(), down.sign())
    if not @board.cells.has(next) { return }
    @cursor = next
    if @is_pen_down { @apply() }
  }
}

pub fn App.palette_size(self) -> Size { @set().terrains.size }

pub fn App.terrain(self) -> Terrain { @set().terrains.keys()[@selected] }

// The cells that the brush covers. Its corners reach one further to the right and down.
pub fn App.brush_area(self) -> Area {
  back = max(@brush_size - 1, 0) / 2
  Area.at(@cursor.moved(-back, -back), @brush_size, @brush_size).within(@board.cells.area())
}

fn App.apply(edit self) {
  cells = @brush_area()
  corners = Area { ..cells, right: cells.right + 1, bottom: cells.bottom + 1 }
  brush.paint(edit @board, corners.points(), @terrain())
}

// Scrolls as little as will keep the cursor in a window of this many cells.
pub fn App.fit_window(edit self, width: Int, height: Int) {
  require width >= 1, height >= 1, @board.cells.has(@cursor)
  claim @window.has(@cursor)

  left = scrolled(@window.left, width, @cursor.x, @board.cells.width)
  top = scrolled(@window.top, height, @cursor.y, @board.cells.height)
  @window = Area.at(Point { x: left, y: top }, width, height)
}

// Scrolling starts this many cells before the cursor reaches the window's edge.
const scroll_margin = 2

fn scrolled(start: Int, span: Int, cursor: Int, limit: Int) -> Int {
  margin = min(scroll_margin, (span - 1) / 2)
  start.clamp(cursor + margin + 1 - span, cursor - margin).clamp(0, max(limit - span, 0))
}
