// The running editor: what each key does, given the dialog that's open, and when files are written.
import extra/tui { Key, Mods }
import ./app { App, only_starts_key }
import ./board { Board, adds_no_locks, keeps_locks, keeps_variant, keeps_what_fits }
import ./dialog { Dialog, Reply }
import ./effects {
  has_copy, is_allowed, is_placed, only_cuts, only_mirrors, only_pastes, only_removes, only_toggles,
}
import ./grid { Point }
import ./keys
import ./level { Level, LostTerrain }
import ./sketch { Sketch }
import ./storage { Storage }

pub type Editor {
  pub readonly app: App,
  pub readonly storage: Storage,
  pub readonly dialog: Dialog? = none,
  pub readonly has_quit: Bool = false,
}
  // Only a key changes the map, and drawing the screen can't.
  claim every pub method except [press] { identical(@app.level, old @app.level) }

pub fn Editor.new(take app: App, take files: Storage) -> Editor {
  claim identical(result.app.level, (old app).level)

  var editor = Editor { app, storage: files }
  if editor.storage.is_behind(editor.app.level) {
    editor.app.mark_file_behind()
    editor.app.notice = "The map's tiles have been brought up to date with the tile set."
  }

  editor
}

// This goes on a line of its own, below any notice that's already there.
pub fn Editor.add_notice(edit self, notice: Str) {
  if not @app.notice.is_empty() { @app.notice.add("\n") }
  @app.notice.add(notice)
}

pub fn Editor.fit_window(edit self, width: Int, height: Int) { @app.fit_window(width, height) }

pub fn Editor.sketch(self) -> read Sketch? { (try @dialog).open_sketch() }

// Returns false for a key that's left to term_ui, which acts on a few, such as Ctrl-Z.
pub fn Editor.press(edit self, key: Key, mods: Mods) -> Bool {
  // These name the keys themselves, so that they'd catch a wrong binding too.
  claim is_undo_or_redo(key) or spares_locks(old @app, key, @app)
  claim is_undo_or_redo(key) or pastes(old self, key) or spares_variants(old self, key, self)
  claim is_undo_or_redo(key)
    or pastes(old self, key)
    or cuts(old self, key, mods)
    or mirrors(old self, key, mods)
    or spares_objects(old @app, key, @app)
  claim is_undo_or_redo(key) or pastes(old self, key) or stamps_spare_ground(old self, key, self)
  claim if key == :char('u') { is_allowed(old @app, :undo, @app) }
  claim if key == :char('U') { is_allowed(old @app, :redo, @app) }

  // Rules 3, 4, 6, 11 and 13, which say what the keys that were just let off may do.
  claim if pastes(old self, key) { only_pastes(old @app, @app) }
  claim if cuts(old self, key, mods) { only_cuts(old @app.level, @app.level, (old @app).target()) }
  claim if mirrors(old self, key, mods) {
    only_mirrors(old @app.level, @app.level, (old @app).target()) and @app.mode is :editing
  }

  // The copy is what was in the box, and lasts until the next one, whatever is undone.
  claim if cuts(old self, key, mods) or (is_for_box(old self, mods) and key == :char('c')) {
    has_copy(old @app.level, @app, (old @app).target())
  } else {
    reads_set(old self, key) or identical(@app.clipboard, old @app.clipboard)
  }

  // No other key changes the map from a box or a preview, and starting one doesn't. Nor does h
  // outside a box.
  claim if old @app.mode is not :editing or key is :char('b' | 'p' | 'h') {
    identical(@app.level, old @app.level)
      or is_undo_or_redo(key)
      or pastes(old self, key)
      or cuts(old self, key, mods)
      or mirrors(old self, key, mods)
      or (is_for_box(old self, mods) and key == :char('f'))
      or old @dialog is some(:sketch(_) | :overwrite_tile(_, _))
  }

  // Nothing to do with drawing locks or unlocks a tile, not even an l or a u in the picture.
  claim if key is :char('e' | 'n') or old @dialog is not none {
    keeps_locks(old @app.level.board, @app.level.board)
      and adds_no_locks(old @app.level.board, @app.level.board)
  }

  // e only opens a drawing that could show under the cursor.
  claim if key == :char('e') and old @dialog is none and @dialog is some(:sketch(sketch)) {
    is_for_spot(sketch, @app.level.board, @app.cursor)
  }

  // Rule 7: an edit counts as unsaved until a save has worked, and only n quits without one.
  claim if (old @app).has_unsaved_edits()
      or (@app.level != old @app.level and not reads_set(old self, key)) {
    is_undo_or_redo(key) or @app.has_unsaved_edits() or has_saved(@app.level)
  }

  claim if (old @app).has_unsaved_changes() {
    is_undo_or_redo(key) or @app.has_unsaved_changes() or has_saved(@app.level)
  }

  claim if @has_quit and not old @has_quit and @app.has_unsaved_changes() {
    old @dialog is some(:quit_unsaved) and key == :char('n')
  }

  // Rule 7: a changed drawing stays open until it's saved, or the user says to throw it away.
  claim if has_changed_drawing(old self) {
    keeps_drawing(old self, self)
      or Storage.save_tile returned _
      or throws_away(old self, key, mods)
  }

  claim if mods.has_alt { does_nothing(old self, self) }

  @app.start_key()
  if mods.has_alt { return true }
  if @dialog is some(dialog) {
    @answer(dialog, keys.reply_for(key, mods, dialog) else return false, key, mods)
    return true
  }

  command = keys.command_for(key, mods, @app.mode) else return false
  if not @app.mode.allows(command) { return true }
  match command {
    :act(action) => @app.perform(action)
    :save => @save(then_quit: false)
    :quit | :interrupt if @app.has_unsaved_changes() => @dialog = :quit_unsaved
    :quit => @has_quit = true
    :interrupt => return false  // term_ui then ends the program.
    :show_help => @dialog = :help
    :read_set => if @reload_set() { @app.notice = "Read the tile set. {describe_marks(@app)}" }
    :sketch_this_tile => @start_sketch(as_new_variant: false)
    :sketch_new_tile => @start_sketch(as_new_variant: true)
  }

  true
}

spec fn has_saved(level: Level) -> Bool {
  any Storage.save(_, saved, _) returned _ { identical(saved, level) }
}

spec fn has_changed_drawing(editor: Editor) -> Bool {
  editor.sketch() is some(sketch) and sketch.has_changes()
}

// The user may have typed in it, but going to a question and back leaves its tile as it was.
spec fn keeps_drawing(was: Editor, now: Editor) -> Bool {
  now.has_quit == was.has_quit
    and ((was.dialog is some(:sketch(_)) and now.dialog is some(:sketch(_)))
      or (was.sketch() is some(before)
        and now.sketch() is some(after)
        and after.tile == before.tile))
}

spec fn throws_away(editor: Editor, key: Key, mods: Mods) -> Bool {
  mods == :plain
    and (editor.dialog, key) is (some(:sketch(_)), :escape) | (some(:discard_sketch(_)), :char('y'))
}

spec fn does_nothing(was: Editor, now: Editor) -> Bool {
  only_starts_key(was.app, now.app) and identical(now, Editor { ..was, app: now.app })
}

spec fn is_undo_or_redo(key: Key) -> Bool { key is :char('u' | 'U') }

spec fn pastes(editor: Editor, key: Key) -> Bool {
  editor.dialog is none and editor.app.mode is :preview and key is :char(' ') | :enter
}

spec fn cuts(editor: Editor, key: Key, mods: Mods) -> Bool {
  is_for_box(editor, mods) and key is :char('x') | :delete
}

spec fn mirrors(editor: Editor, key: Key, mods: Mods) -> Bool {
  is_for_box(editor, mods) and key == :char('h')
}

spec fn is_for_box(editor: Editor, mods: Mods) -> Bool {
  editor.dialog is none and editor.app.mode is :box(_) and mods == :plain
}

spec fn reads_set(editor: Editor, key: Key) -> Bool {
  key is :char('r' | 'e' | 'n')
    or (key == :enter and editor.dialog is some(:sketch(_)))
    or (key == :char('y') and editor.dialog is some(:overwrite_tile(_, _)))
}

// Only l changes a locked cell. It unlocks the one at the cursor, which keeps its tile.
spec fn spares_locks(was: App, key: Key, now: App) -> Bool {
  if key == :char('l') {
    only_toggles(was.level, now.level, was.cursor)
  } else {
    keeps_locks(was.level.board, now.level.board)
  }
}

// A cell whose corners are the same has the same tile, unless the user picked another for it by
// hand, or a key that reads the set again finds that it no longer suits.
spec fn spares_variants(was: Editor, key: Key, now: Editor) -> Bool {
  (before, after) = (was.app.level.board, now.app.level.board)
  if reads_set(was, key) {
    keeps_what_fits(before, after)
  } else {
    every cell: Point {
      keeps_variant(before, after, cell)
        or (key is :char('l' | 'v') and cell == was.app.cursor)
        or (was.app.tool == :tile and is_placed(was.app, now.app, cell))
    }
  }
}

// Only x and Delete remove an object, only the stamp tool adds any, and nothing moves one.
spec fn spares_objects(was: App, key: Key, now: App) -> Bool {
  if key is :char('x') | :delete {
    only_removes(was.level, now.level, was.cursor)
  } else if was.tool == :stamp {
    was.level.objects.items().is_prefix_of(now.level.objects.items())
  } else {
    now.level.objects.items() == was.level.objects.items()
  }
}

spec fn stamps_spare_ground(was: Editor, key: Key, now: Editor) -> Bool {
  if was.app.tool == :stamp and key is not :char('l' | 'v') and not reads_set(was, key) {
    identical(now.app.level.board, was.app.level.board)
  }
}

// All that reading the set again may do to the map.
spec fn only_follows_set(was: Level, now: Level) -> Bool {
  keeps_what_fits(was.board, now.board)
    and adds_no_locks(was.board, now.board)
    and identical(now.objects, was.objects)
}

spec fn is_for_spot(sketch: Sketch, board: Board, cell: Point) -> Bool {
  board.cells.has(cell)
    and sketch.tile.corners == board.corners(cell)
    and if board.cells.at(cell) is :locked(number) | :chosen(number) { sketch.number == number }
}

// Pasting is the usual way to enter characters that have no key. Elsewhere, it does nothing.
pub fn Editor.paste(edit self, text: Str) {
  for char in text.chars { @type_in_sketch(:char(char), :plain) }
}

fn Editor.answer(edit self, dialog: Dialog, reply: Reply, key: Key, mods: Mods) {
  match reply {
    :accept => @accept(dialog)
    :quit_without_saving => @has_quit = true
    :interrupt if dialog is :sketch(sketch) and sketch.has_changes() =>
      @dialog = :discard_sketch(sketch)
    :interrupt | :go_back => @go_back(dialog)
    :typed => @type_in_sketch(key, mods)
  }
}

fn Editor.accept(edit self, dialog: Dialog) {
  match dialog {
    :help | :discard_sketch(_) => @dialog = none
    :quit_unsaved => @save(then_quit: true)
    :overwrite(then_quit) => @save(then_quit, overwrites: true)
    :sketch(sketch) => @save_sketch(sketch)
    :overwrite_tile(sketch, theirs) => @save_sketch(sketch.replacing(theirs))
  }
}

fn Editor.type_in_sketch(edit self, key: Key, mods: Mods) {
  if edit @dialog is some(:sketch(sketch)) { sketch.press(@app.level.board.set.value, key, mods) }
}

fn Editor.go_back(edit self, from: Dialog) {
  @dialog = if from is :overwrite_tile(sketch, _) | :discard_sketch(sketch) {
    :sketch(sketch)
  } else {
    none
  }
}

fn Editor.save(edit self, then_quit: Bool, overwrites: Bool = false) {
  @dialog = none
  @storage.save(@app.level, overwrites) catch e {
    if e.reason is :changed {
      @dialog = :overwrite(then_quit)
    } else {
      @app.notice = "NOT SAVED: {e.unquoted()}"
    }

    return
  }

  @app.mark_saved()
  @has_quit = then_quit
  @app.notice = "Saved. {describe_marks(@app)}"
}

// Returns whether it worked. If not, the notice says why.
fn Editor.reload_set(edit self) -> Bool {
  claim only_follows_set(old @app.level, @app.level)

  before = @app.level.board.set
  @app.use_set(storage.read_set(@storage.tiles_path)) catch e {
    @app.notice = match e {
      storage.Problem(problem) => "Not reloaded: {problem.message}"
      LostTerrain(lost) => "Not reloaded: the map has terrain {lost.terrain}, and the set doesn't"
    }

    return false
  }

  if @app.level.board.set != before and @storage.is_behind(@app.level) { @app.mark_file_behind() }
  true
}

// The set is read first, or the sketch could overwrite a newer drawing that's only in the file.
fn Editor.start_sketch(edit self, as_new_variant: Bool) {
  claim only_follows_set(old @app.level, @app.level)
  claim if not as_new_variant and old @dialog is none and @dialog is some(:sketch(sketch)) {
    is_for_spot(sketch, @app.level.board, @app.cursor)
  }

  if not @reload_set() { return }
  if not as_new_variant and @app.level.board.misfit_lock(@app.cursor) is some(number) {
    @app.notice = "Locked tile {number} has other corners now. Press l to unlock it."
    return
  }

  @app.notice = ""
  @dialog = :sketch(Sketch.of_cell(@app.level.board, @app.cursor, as_new_variant))
}

fn Editor.save_sketch(edit self, sketch: Sketch) {
  @storage.save_tile(sketch, @app.level.board.highest_locked()) catch e {
    match e {
      storage.TileChanged(conflict) => @dialog = :overwrite_tile(sketch, conflict.theirs)
      storage.Problem(problem) => {
        @dialog = :sketch(sketch)
        @app.notice = "NOT SAVED: {problem.message}"
      }
    }

    return
  }

  @dialog = none
  if @reload_set() { @app.notice = "Saved the tile. {describe_marks(@app)}" }
}

fn describe_marks(app: App) -> Text {
  marks = app.level.board.marks().size
  if marks == 0 {
    "No tiles are missing."
  } else {
    "A tile is missing at {marks.with_noun("spot")}."
  }
}
