// The editor's state, and what each action does to it. This module knows nothing about the screen.
import ./board { adds_no_locks, keeps_locks, keeps_what_fits }
import ./brush
import ./commands { Action, Mode }
import ./effects {
  has_copy, is_allowed, is_between, is_clipboard_right, keeps_set_and_objects, only_cuts,
  only_goes_to, only_mirrors, only_pastes, only_puts, only_toggles, only_varies,
}
import ./grid { Area, Point }
import ./history { History }
import ./level { Level, LostTerrain, Object, footprint }
import ./mirroring
import ./pasting
import ./refusal { Refusal }
import ./tile_set { Terrain, TileSet }

pub table Tool | title: Str {
  terrain      | "Terrain"
  stamp        | "Stamps"
  tile         | "Tiles"
}

fn Tool.palette_size(self, set: TileSet) -> Size {
  match self {
    :terrain => set.terrains.size
    :stamp => set.stamps.size
    :tile => set.tiles.size
  }
}

pub type App {
  pub readonly level: Level,
  pub readonly cursor: Point = Point { x: 0, y: 0 },
  // The cells that are wholly on the screen. It may reach past the map.
  pub readonly window: Area = Area { left: 0, top: 0, right: 1, bottom: 1 },
  pub readonly mode: Mode = :editing,
  pub readonly tool: Tool = :terrain,
  // The position in each tool's palette.
  selections: [Size; Tool.all.size] = [0; Tool.all.size],
  // The brush is a square of this many tiles. At 0 it's just the cursor's top left corner.
  pub readonly brush_size: Size = 1,
  // While the pen is down, every move paints.
  pub readonly is_pen_down: Bool = false,
  // Whether the pen has changed anything since it went down. A stroke is one step to undo.
  is_in_stroke: Bool = false,
  // What was last copied, as a small map. Undo leaves it alone.
  pub readonly clipboard: Level? = none,
  // Whether the last key was a paste that landed, whose objects are now in the preview's way.
  pub readonly has_just_pasted: Bool = false,
  pub readonly history: History = History.new(),
  saved_revision: Int = 0,
  // Whether a change to the tile set has made the map differ from its file.
  is_file_behind: Bool = false,
  // Shown until the next action.
  pub notice: Text = "",
}
  claim @saved_revision <= @history.last_revision
  claim @mode is :editing or not @is_pen_down
  claim if @mode is :box(_) { @tool == :terrain }
  claim every pub method except [perform, use_set] { identical(@level, old @level) }

pub fn App.new(take level: Level) -> App { App { level } }

pub fn App.set(self) -> read TileSet { @level.board.set.value }

// Edits are the user's own work. Changes also include the tiles that were picked for a new set.
pub fn App.has_unsaved_edits(self) -> Bool { @history.revision != @saved_revision }
pub fn App.has_unsaved_changes(self) -> Bool { @has_unsaved_edits() or @is_file_behind }

pub fn App.mark_saved(edit self) {
  @saved_revision = @history.revision
  @is_file_behind = false
}

pub fn App.mark_file_behind(edit self) { @is_file_behind = true }

pub fn App.start_key(edit self) { @has_just_pasted = false }

pub spec fn only_starts_key(was: App, now: App) -> Bool {
  identical(now, App { ..was, has_just_pasted: false })
}

pub fn App.use_set(edit self, take set: Frozen<TileSet>) {
  claim keeps_what_fits(old @level.board, @level.board)
  claim adds_no_locks(old @level.board, @level.board)
  claim identical(@level.objects, old @level.objects)

  @level.use_set(set)

  // A copy that has a lost terrain waits with the old set, and can't be previewed meanwhile.
  if edit @clipboard is some(copied) {
    copied.use_set(@level.board.set) catch LostTerrain(_) {}
  }

  for tool in Tool.all {
    if @selections[Int(tool)] >= tool.palette_size(@set()) { @selections[Int(tool)] = 0 }
  }
}

pub fn App.perform(edit self, action: Action) {
  claim is_allowed(old self, action, self)
  claim is_clipboard_right(old self, action, self)

  // An edit has to be saved, and only undo or redo can make that unnecessary.
  claim if action is not (:undo | :redo)
      and (@level != old @level or (old self).has_unsaved_edits()) {
    @has_unsaved_edits()
  }

  claim @is_file_behind == old @is_file_behind

  // Undo brings back the map from just before a change, or from before the stroke that it's part
  // of.
  claim if action is not (:undo | :redo) {
    if @level == old @level or (old @is_in_stroke and action is (:move(_, _) | :turn_page(_, _))) {
      identical(@history.step_back(), (old @history).step_back())
    } else {
      @history.step_back() is some(step) and identical(step, old @level)
    }
  }

  if not @mode.allows(:act(action)) { return }
  @notice = ""
  if action is not (:move(_, _) | :turn_page(_, _)) { @is_in_stroke = false }
  before = @level
  @attempt(action) catch refusal { @notice = refusal.message() }
  if action is :undo | :redo or @level == before { return }

  if @is_in_stroke { @history.extend_step() } else { @history.add_step(before) }
  @is_in_stroke = @is_pen_down and action is (:move(_, _) | :turn_page(_, _) | :toggle_pen)
}

fn App.attempt(edit self, action: Action) {
  proved require @mode.allows(:act(action))
  claim is_allowed(old self, action, self)
  claim is_clipboard_right(old self, action, self)
  claim action is :undo | :redo or identical(@history, old @history)

  match action {
    :move(right, down) => @move(right, down)
    :turn_page(right, down) => @move(right * @window.width(), down * @window.height())
    :select(position) => @select(position)
    :select_next(step) => if @palette_size() > 0 {
      @select((@selected() + step).floor_mod(@palette_size()))
    }
    :put => @put()
    :fill if @tool == :terrain => brush.fill(edit @level.board, @cursor, @terrain())
    :fill => fail Refusal.not_terrain
    :toggle_pen => {
      @is_pen_down = not @is_pen_down
      if @is_pen_down { @put() }
    }
    :widen_brush(step) => @brush_size = max(@brush_size + step, 0)
    :next_tool => {
      @tool = Tool.all[(Int(@tool) + 1) % Tool.all.size]
      @is_pen_down = false
    }
    :toggle_lock => @toggle_lock()
    :next_mark => @go_to_next_mark()
    :undo => @travel(is_undo: true)
    :redo => @travel(is_undo: false)
    :next_variant => @next_variant()
    :remove_object => if not @level.remove_object(@cursor) { fail Refusal.no_object }
    :start_box => {
      @is_pen_down = false
      @tool = :terrain
      @mode = :box(@cursor)
    }
    :fill_box => @dab(@end_box())
    :copy_box => @take_copy(@end_box(), "Copied", "Locked")
    :cut_box => @cut(@end_box())
    :mirror_box => @mirror(@end_box())
    :start_preview => @start_preview()
    :paste => @paste()
    :leave => @mode = :editing
  }
}

// Returns the cells that were in the box.
fn App.end_box(edit self) -> Area {
  cells = @target()
  @mode = :editing
  cells
}

// `done` and `locks` are the notice's words for what's become of the cells, and of their locks.
fn App.take_copy(edit self, cells: Area, done: Str, locks: Str) {
  copied = @level.cropped(cells)
  @notice = "{summary(done, cells, copied.objects.count())} {locks}: {copied.board.count_locks()}."
  @clipboard = copied
}

fn summary(done: Str, cells: Area, objects: Int) -> Text {
  "{done} {cells.width()}x{cells.height()}. Objects: {objects}."
}

fn App.cut(edit self, cells: Area) {
  claim only_cuts(old @level, @level, cells) and has_copy(old @level, self, cells)

  @take_copy(cells, "Cut", "Locked and left")
  @level.remove_objects_inside(cells)
  brush.paint(edit @level.board, cells.corners().points(), @terrain())
}

fn App.mirror(edit self, cells: Area) {
  claim only_mirrors(old @level, @level, cells)

  mirroring.mirror(edit @level, cells)
  @notice = summary("Mirrored", cells, @level.objects_inside(cells).size)
}

fn App.start_preview(edit self) {
  @is_pen_down = false
  copied = @clipboard else fail Refusal.nothing_copied
  if copied.board.set != @level.board.set { fail Refusal.stale_copy }
  @mode = :preview
}

// The copy that Space would paste.
pub fn App.held_copy(self) -> read Level? {
  if @mode is :preview and @clipboard is some(copied) { copied } else { none }
}

fn App.paste(edit self) {
  claim only_pastes(old self, self)

  copied = @clipboard else panic("a preview only starts with a copy")
  pasting.paste(edit @level, copied, @cursor)
  @notice = summary("Pasted", copied.board.cells.area(), copied.objects.count())
  @has_just_pasted = true
}

// The tile set isn't part of what's undone, so a step from before it changed is brought up to date.
fn App.travel(edit self, is_undo: Bool) {
  claim only_goes_to(
    if is_undo { (old @history).step_back() } else { (old @history).step_on() },
    old @level,
    @level,
  )

  @is_pen_down = false
  var steps = @history, reached = @level
  if is_undo and not steps.undo(edit reached) { fail Refusal.nothing_to_undo }
  if not is_undo and not steps.redo(edit reached) { fail Refusal.nothing_to_redo }
  reached.catch_up(@level.board) catch _ { fail Refusal.lost_terrain }
  (@history, @level) = (steps, reached)
}

// Moves a cell at a time, so that the pen leaves no gaps, and stops at the map's edge. The pen goes
// on past a cell that refuses it, and then the move fails with the last refusal.
fn App.move(edit self, right: Int, down: Int) {
  claim if old @is_pen_down { only_puts(old self, self) } else { identical(@level, old @level) }

  before = @level.board
  var refused: Refusal? = none
  for _ in 0..max(right.abs(), down.abs()) {
    invariant is_heading(old @cursor, @cursor, right, down)
    invariant if @tool == :stamp {
      only_puts(old self, self)
    } else {
      keeps_locks(before, @level.board) and keeps_set_and_objects(old @level, @level)
    }

    invariant every cell: Point {
      if @level.board.is_locked(cell) and not before.is_locked(cell) {
        @tool == :tile and is_between(old @cursor, @cursor, cell)
      }
    }

    next = @cursor.moved(right.sign(), down.sign())
    if not @level.board.cells.has(next) { break }
    @cursor = next
    if @is_pen_down {
      @put() catch refusal { refused = refusal }
    }
  }

  // One step may have put back the corners that another changed, and picked a new tile for them.
  if @is_pen_down and @tool != :stamp { @level.board.copy_variants(before, _ => true) }
  if refused is some(refusal) { fail refusal }
}

spec fn is_heading(from: Point, to: Point, right: Int, down: Int) -> Bool {
  (if right < 0 { to.x <= from.x } else { to.x >= from.x })
    and (if down < 0 { to.y <= from.y } else { to.y >= from.y })
}

// The tool whose palette is on show. In a preview, the keys choose a terrain whatever the tool is.
pub fn App.palette(self) -> Tool {
  if @mode is :preview { :terrain } else { @tool }
}

pub fn App.palette_size(self) -> Size { @palette().palette_size(@set()) }

pub fn App.selected(self) -> Size { @selections[Int(@palette())] }

fn App.select(edit self, position: Size) {
  if position < @palette_size() { @selections[Int(@palette())] = position }
}

fn App.terrain(self) -> Terrain { @set().terrains.keys()[@selected()] }

// The object that Space would put down.
pub fn App.held_object(self) -> Object? {
  if @tool != :stamp { return none }
  Object { stamp: try @set().stamps.keys().get(@selected()), at: @cursor }
}

// The cells in the box, or else those that Space would cover.
pub fn App.target(self) -> Area {
  if @mode is :box(anchor) { return Area.at(anchor, 1, 1).including(@cursor) }
  if @held_copy() is some(copied) { return copied.board.area_at(@cursor) }
  back = max(@brush_size - 1, 0) / 2
  area = match @tool {
    :terrain => Area.at(@cursor.moved(-back, -back), @brush_size, @brush_size)
    :stamp if @held_object() is some(object) => footprint(@level.board, object)
    :stamp | :tile => Area.at(@cursor, 1, 1)
  }

  area.within(@level.board.cells.area())
}

// Paints, stamps or places at the cursor, whichever the tool does.
fn App.put(edit self) {
  claim only_puts(old self, self)
  claim every cell: Point {
    if @level.board.is_locked(cell) and not (old @level).board.is_locked(cell) {
      @tool == :tile and cell == @cursor
    }
  }

  if @palette_size() == 0 { fail Refusal.empty_palette }
  match @tool {
    :terrain => @dab(@target())
    :stamp => if @held_object() is some(object) { @level.stamp(object) }
    :tile => brush.place(edit @level.board, @cursor, @set().tiles.keys()[@selected()])
  }
}

fn App.dab(edit self, cells: Area) {
  corners = cells.corners().points()
  if corners.all(corner => @level.board.is_pinned(corner)) { fail Refusal.blocked_by_lock }
  brush.paint(edit @level.board, corners, @terrain())
}

fn App.toggle_lock(edit self) {
  claim only_toggles(old @level, @level, @cursor)

  match @level.board.cells.at(@cursor) {
    :missing => fail Refusal.nothing_to_lock
    :chosen(_) => @level.board.lock(@cursor)
    :locked(_) => @level.board.unlock(@cursor)
  }
}

fn App.next_variant(edit self) {
  claim only_varies(old @level, @level, @cursor)

  variants = @set().variants(@level.board.corners(@cursor))
  position = match @level.board.cells.at(@cursor) {
    :locked(_) => fail Refusal.locked
    :missing if variants.size > 0 => 0
    :chosen(number) if variants.size > 1 and variants.find(number) is some(at) => at + 1
    :missing | :chosen(_) => fail Refusal.no_variant
  }

  @level.board.choose(@cursor, variants[position % variants.size])
}

// Goes on in reading order, and round from the last mark to the first.
fn App.go_to_next_mark(edit self) {
  marks = @level.board.marks()
  if marks.is_empty() { fail Refusal.no_marks }
  index = marks.find_where(mark => (mark.y, mark.x) > (@cursor.y, @cursor.x)) else 0
  @cursor = marks[index]
  @is_pen_down = false

  needed = @level.board.corners(@cursor)
  count = marks.count(mark => @level.board.corners(mark) == needed)
  @notice =
    "Mark {index + 1} of {marks.size}. {needed.code()} is needed at {count.with_noun("spot")}."
}

// Scrolls as little as will keep the cursor, or a preview, in a window of this many cells.
pub fn App.fit_window(edit self, width: Int, height: Int) {
  require width >= 1, height >= 1, @level.board.cells.has(@cursor)
  claim @window.has(@cursor)

  wanted = if @mode is :preview { @target() } else { Area.at(@cursor, 1, 1) }
  left = scrolled(@window.left, width, @cursor.x, wanted.width(), @level.board.cells.width)
  top = scrolled(@window.top, height, @cursor.y, wanted.height(), @level.board.cells.height)
  @window = Area.at(Point { x: left, y: top }, width, height)
}

// Scrolling starts this many cells before the cursor reaches the window's edge.
const scroll_margin = 2

// Shows `wanted` cells from the cursor on. If they can't all fit, it keeps the margin before them,
// so that the user can line them up.
fn scrolled(start: Int, span: Int, cursor: Int, wanted: Int, limit: Int) -> Int {
  shown = max(if wanted <= span { wanted } else { span - 2 * scroll_margin }, 1)
  margin = min(scroll_margin, (span - shown) / 2)
  start.clamp(cursor + margin + shown - span, cursor - margin).clamp(0, max(limit - span, 0))
}
