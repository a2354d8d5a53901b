// The running editor: what each key does, given the dialog that's open, and when files are written.
import extra/tui { Key, Mods }
import ./app { App }
import ./keys
import ./level { LostTerrain }
import ./sketch { Sketch }
import ./storage { Storage }

pub type Dialog = help | quit_unsaved | overwrite(then_quit: Bool) | sketch(Sketch)

pub type Editor {
  pub app: App,
  pub readonly storage: Storage,
  pub readonly dialog: Dialog? = none,
  pub readonly has_quit: Bool = false,
}

pub fn Editor.new(take app: App, take files: Storage) -> Editor {
  var editor = Editor { app, storage: files }
  if editor.storage.is_behind(editor.app.level) {
    editor.app.mark_unsaved()
    editor.app.notice = "The map's tiles have been brought up to date with the tile set."
  }

  editor
}

// Returns whether the key meant anything.
pub fn Editor.press(edit self, key: Key, mods: Mods) -> Bool {
  is_interrupt = key == :char('c') and mods == :ctrl
  if @dialog is some(dialog) {
    if key == :escape or is_interrupt {
      @dialog = none
    } else if mods == :plain or key == :tab {
      @answer(dialog, key, mods)
    } else {
      return false
    }

    return true
  }

  match (key, mods) {
    (:char('s'), :plain | :ctrl) => @save(then_quit: false)
    (:char('q'), :plain) | (:char('c'), :ctrl) if @app.has_unsaved_changes() =>
      @dialog = :quit_unsaved
    (:char('q'), :plain) => @has_quit = true
    (:char('r'), :plain) => if @reload_set() {
      @app.notice = "Read the tile set. {describe_marks(@app)}"
    }
    (:char('?'), :plain) => @dialog = :help
    (:char('e'), :plain) => @start_sketch(as_new_variant: false)
    (:char('n'), :plain) => @start_sketch(as_new_variant: true)
    else => @app.perform(keys.action_for(key, mods) else return false)
  }

  true
}

// Pasting is the usual way to enter characters that have no key. Elsewhere, it does nothing.
pub fn Editor.paste(edit self, text: Str) {
  if edit @dialog is some(:sketch(sketch)) {
    for char in text.chars {
      sketch.press(@app.level.board.set.value, :char(char), :plain)
    }
  }
}

fn Editor.answer(edit self, dialog: Dialog, key: Key, mods: Mods) {
  match (dialog, key) {
    (:sketch(sketch), :enter) => @save_sketch(sketch)
    (:sketch(_), _) => if edit @dialog is some(:sketch(sketch)) {
      sketch.press(@app.level.board.set.value, key, mods)
    }
    (:help, _) => @dialog = none
    (:quit_unsaved, :char('y')) => @save(then_quit: true)
    (:quit_unsaved, :char('n')) => @has_quit = true
    (:overwrite(then_quit), :char('y')) => @save(then_quit, overwrites: true)
    (:overwrite(_), :char('n')) => @dialog = none
    else => {}
  }
}

fn Editor.save(edit self, then_quit: Bool, overwrites: Bool = false) {
  @dialog = none
  @storage.save(@app.level, overwrites) catch e {
    if e.reason is :changed {
      @dialog = :overwrite(then_quit)
    } else {
      @app.notice = "NOT SAVED: {e.unquoted()}"
    }

    return
  }

  @app.mark_saved()
  @has_quit = then_quit
  @app.notice = "Saved. {describe_marks(@app)}"
}

// Returns whether it worked. If not, the notice says why.
fn Editor.reload_set(edit self) -> Bool {
  before = @app.level.board.set
  @app.use_set(storage.read_set(@storage.tiles_path)) catch e {
    @app.notice = match e {
      storage.Problem(problem) => "Not reloaded: {problem.message}"
      LostTerrain(lost) => "Not reloaded: the map has terrain {lost.terrain}, and the set doesn't"
    }

    return false
  }

  if @app.level.board.set != before and @storage.is_behind(@app.level) { @app.mark_unsaved() }
  true
}

// The set is read first, or the sketch could overwrite a newer drawing that's only in the file.
fn Editor.start_sketch(edit self, as_new_variant: Bool) {
  if not @reload_set() { return }
  @app.notice = ""
  @dialog = :sketch(Sketch.of_cell(@app.level.board, @app.cursor, as_new_variant))
}

fn Editor.save_sketch(edit self, sketch: Sketch) {
  @storage.save_tile(sketch.number, sketch.tile) catch e {
    @app.notice = "NOT SAVED: {e.message}"
    return
  }

  @dialog = none
  if @reload_set() { @app.notice = "Saved the tile. {describe_marks(@app)}" }
}

fn describe_marks(app: App) -> Text {
  marks = app.level.board.marks().size
  if marks == 0 {
    "No tiles are missing."
  } else {
    "A tile is missing at {marks.with_noun("spot")}."
  }
}
