// The running editor: it carries out each key's command or reply, and reads and writes the files.
import extra/tui { Key, Mods }
import ./app { App, only_starts_key }
import ./dialog { Dialog, Reply }
import ./effects { only_follows_set }
import ./key_effects
import ./keys
import ./level { LostTerrain }
import ./sketch { Sketch, is_for_spot }
import ./storage { Storage }

pub type Editor {
  pub readonly app: App,
  pub readonly storage: Storage,
  pub readonly dialog: Dialog? = none,
  pub readonly has_quit: Bool = false,
}
  // Only a key changes the map, and showing the screen can't.
  claim every pub method except [press] { identical(@app.level, old @app.level) }

pub fn Editor.new(take app: App, take files: Storage) -> Editor {
  claim identical(result.app.level, (old app).level)

  var editor = Editor { app, storage: files }
  if editor.storage.is_behind(editor.app.level) {
    editor.app.mark_file_behind()
    editor.app.notice = "The map's tiles have been brought up to date with the tile set."
  }

  editor
}

// This goes on a line of its own, below any notice that's already there.
pub fn Editor.add_notice(edit self, notice: Str) {
  if not @app.notice.is_empty() { @app.notice.add("\n") }
  @app.notice.add(notice)
}

pub fn Editor.fit_window(edit self, width: Int, height: Int) { @app.fit_window(width, height) }

pub fn Editor.sketch(self) -> read Sketch? { (try @dialog).open_sketch() }

// Returns false for a key that's left to term_ui, which acts on a few, such as Ctrl-Z.
pub fn Editor.press(edit self, key: Key, mods: Mods) -> Bool {
  claim key_effects.spares_locks(old self, key, self)
  claim key_effects.spares_variants(old self, key, self)
  claim key_effects.spares_objects(old self, key, mods, self)
  claim key_effects.stamps_spare_ground(old self, key, self)
  claim key_effects.undo_goes_to_a_step(old self, key, self)
  claim key_effects.paste_is_whole(old self, key, self)
  claim key_effects.cut_spares_the_rest(old self, key, mods, self)
  claim key_effects.mirror_is_whole(old self, key, mods, self)
  claim key_effects.copy_is_right(old self, key, mods, self)
  claim key_effects.boxes_and_previews_spare_map(old self, key, mods, self)
  claim key_effects.sketches_spare_locks(old self, key, self)
  claim key_effects.sketch_suits_cursor(old self, key, self)
  claim key_effects.edits_await_save(old self, key, self)
  claim key_effects.changes_await_save(old self, key, self)
  claim key_effects.only_n_quits_unsaved(old self, key, self)
  claim key_effects.changed_sketch_lasts(old self, key, mods, self)
  claim if mods.has_alt {
    only_starts_key(old @app, @app) and identical(self, Editor { ..old self, app: @app })
  }

  @app.start_key()
  if mods.has_alt { return true }
  if @dialog is some(dialog) {
    @answer(dialog, keys.reply_for(key, mods, dialog) else return false, key, mods)
    return true
  }

  command = keys.command_for(key, mods, @app.mode) else return false
  if not @app.mode.allows(command) { return true }
  match command {
    :act(action) => @app.perform(action)
    :save => @save(then_quit: false)
    :quit | :interrupt if @app.has_unsaved_changes() => @dialog = :quit_unsaved
    :quit => @has_quit = true
    :interrupt => return false  // term_ui then ends the program.
    :show_help => @dialog = :help
    :read_set => if @reload_set() { @app.notice = "Read the tile set. {describe_marks(@app)}" }
    :sketch_this_tile => @start_sketch(as_new_variant: false)
    :sketch_new_tile => @start_sketch(as_new_variant: true)
  }

  true
}

// Pasting is the usual way to enter characters that have no key. Elsewhere, it does nothing.
pub fn Editor.paste(edit self, text: Str) {
  for char in text.chars { @type_in_sketch(:char(char), :plain) }
}

fn Editor.answer(edit self, dialog: Dialog, reply: Reply, key: Key, mods: Mods) {
  match reply {
    :accept => @accept(dialog)
    :quit_without_saving => @has_quit = true
    :interrupt if dialog is :sketch(sketch) and sketch.has_changes() =>
      @dialog = :discard_sketch(sketch)
    :interrupt | :go_back => @go_back(dialog)
    :typed => @type_in_sketch(key, mods)
  }
}

fn Editor.accept(edit self, dialog: Dialog) {
  match dialog {
    :help | :discard_sketch(_) => @dialog = none
    :quit_unsaved => @save(then_quit: true)
    :overwrite(then_quit) => @save(then_quit, overwrites: true)
    :sketch(sketch) => @save_sketch(sketch)
    :overwrite_tile(sketch, theirs) => @save_sketch(sketch.replacing(theirs))
  }
}

fn Editor.type_in_sketch(edit self, key: Key, mods: Mods) {
  if edit @dialog is some(:sketch(sketch)) { sketch.press(@app.level.board.set.value, key, mods) }
}

fn Editor.go_back(edit self, from: Dialog) {
  @dialog = if from is :overwrite_tile(sketch, _) | :discard_sketch(sketch) {
    :sketch(sketch)
  } else {
    none
  }
}

fn Editor.save(edit self, then_quit: Bool, overwrites: Bool = false) {
  @dialog = none
  @storage.save(@app.level, overwrites) catch e {
    if e.reason is :changed {
      @dialog = :overwrite(then_quit)
    } else {
      @app.notice = "NOT SAVED: {e.unquoted()}"
    }

    return
  }

  @app.mark_saved()
  @has_quit = then_quit
  @app.notice = "Saved. {describe_marks(@app)}"
}

// Returns whether it worked. If not, the notice says why.
fn Editor.reload_set(edit self) -> Bool {
  claim only_follows_set(old @app.level, @app.level)

  before = @app.level.board.set
  @app.use_set(storage.read_set(@storage.tiles_path)) catch e {
    @app.notice = match e {
      storage.Problem(problem) => "Not reloaded: {problem.message}"
      LostTerrain(lost) => "Not reloaded: the map has terrain {lost.terrain}, and the set doesn't"
    }

    return false
  }

  if @app.level.board.set != before and @storage.is_behind(@app.level) { @app.mark_file_behind() }
  true
}

// The set is read first, or the sketch could overwrite a newer tile that's only in the file.
fn Editor.start_sketch(edit self, as_new_variant: Bool) {
  claim only_follows_set(old @app.level, @app.level)
  claim if not as_new_variant and old @dialog is none and @dialog is some(:sketch(sketch)) {
    is_for_spot(sketch, @app.level.board, @app.cursor)
  }

  if not @reload_set() { return }
  if not as_new_variant and @app.level.board.misfit_lock(@app.cursor) is some(number) {
    @app.notice = "Locked tile {number} has other corners now. Press l to unlock it."
    return
  }

  @app.notice = ""
  @dialog = :sketch(Sketch.of_cell(@app.level.board, @app.cursor, as_new_variant))
}

fn Editor.save_sketch(edit self, sketch: Sketch) {
  @storage.save_tile(sketch, @app.level.board.highest_locked()) catch e {
    match e {
      storage.TileChanged(conflict) => @dialog = :overwrite_tile(sketch, conflict.theirs)
      storage.Problem(problem) => {
        @dialog = :sketch(sketch)
        @app.notice = "NOT SAVED: {problem.message}"
      }
    }

    return
  }

  @dialog = none
  if @reload_set() { @app.notice = "Saved the tile. {describe_marks(@app)}" }
}

fn describe_marks(app: App) -> Text {
  marks = app.level.board.marks().size
  if marks == 0 {
    "No tiles are missing."
  } else {
    "A tile is missing at {marks.with_noun("spot")}."
  }
}
