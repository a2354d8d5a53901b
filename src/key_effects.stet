// All that each key may do, for the claims on `Editor.press`, as effects.stet has for each action.
//
// These name the keys themselves, and never ask keys.stet, so that they'd catch a wrong binding.
import extra/tui { Key, Mods }
import ./board { adds_no_locks, keeps_locks, keeps_variant, keeps_what_fits }
import ./editor { Editor }
import ./effects {
  has_copy, is_allowed, is_placed, only_cuts, only_mirrors, only_pastes, only_removes, only_toggles,
}
import ./grid { Point }
import ./level { Level }
import ./sketch { is_for_spot }
import ./storage { Storage }

// Rule 3: only l changes a locked cell. It unlocks the one at the cursor, which keeps its tile.
pub spec fn spares_locks(was: Editor, key: Key, now: Editor) -> Bool {
  is_undo_or_redo(key)
    or if key == :char('l') {
      only_toggles(was.app.level, now.app.level, was.app.cursor)
    } else {
      keeps_locks(was.app.level.board, now.app.level.board)
    }
}

// Rule 4: a cell whose corners are the same has the same tile, unless the user picked another for
// it by hand, or a key that reads the set again finds that it no longer suits.
pub spec fn spares_variants(was: Editor, key: Key, now: Editor) -> Bool {
  (before, after) = (was.app.level.board, now.app.level.board)
  is_undo_or_redo(key)
    or pastes(was, key)
    or if reads_set(was, key) {
      keeps_what_fits(before, after)
    } else {
      every cell: Point {
        keeps_variant(before, after, cell)
          or (key is :char('l' | 'v') and cell == was.app.cursor)
          or (was.app.tool == :tile and is_placed(was.app, now.app, cell))
      }
    }
}

// Rule 6: only x and Delete remove an object, only the stamp tool adds any, and nothing moves one.
pub spec fn spares_objects(was: Editor, key: Key, mods: Mods, now: Editor) -> Bool {
  (before, after) = (was.app.level.objects.items(), now.app.level.objects.items())
  if is_undo_or_redo(key) or pastes(was, key) or cuts(was, key, mods) or mirrors(was, key, mods) {
    true
  } else if key is :char('x') | :delete {
    only_removes(was.app.level, now.app.level, was.app.cursor)
  } else if was.app.tool == :stamp {
    before.is_prefix_of(after)
  } else {
    after == before
  }
}

pub spec fn stamps_spare_ground(was: Editor, key: Key, now: Editor) -> Bool {
  if was.app.tool == :stamp and key is not :char('l' | 'v') and not reads_set(was, key) {
    is_undo_or_redo(key) or pastes(was, key) or identical(now.app.level.board, was.app.level.board)
  }
}

// The next four say what the keys that were just let off may do, by rules 3, 4, 6, 11 and 13.
pub spec fn undo_goes_to_a_step(was: Editor, key: Key, now: Editor) -> Bool {
  (if key == :char('u') { is_allowed(was.app, :undo, now.app) })
    and if key == :char('U') { is_allowed(was.app, :redo, now.app) }
}

pub spec fn paste_is_whole(was: Editor, key: Key, now: Editor) -> Bool {
  if pastes(was, key) { only_pastes(was.app, now.app) }
}

pub spec fn cut_spares_the_rest(was: Editor, key: Key, mods: Mods, now: Editor) -> Bool {
  if cuts(was, key, mods) { only_cuts(was.app.level, now.app.level, was.app.target()) }
}

pub spec fn mirror_is_whole(was: Editor, key: Key, mods: Mods, now: Editor) -> Bool {
  if mirrors(was, key, mods) {
    only_mirrors(was.app.level, now.app.level, was.app.target()) and now.app.mode is :editing
  }
}

// The copy is what was in the box, and lasts until the next one, whatever is undone.
pub spec fn copy_is_right(was: Editor, key: Key, mods: Mods, now: Editor) -> Bool {
  if cuts(was, key, mods) or (is_for_box(was, mods) and key == :char('c')) {
    has_copy(was.app.level, now.app, was.app.target())
  } else {
    reads_set(was, key) or identical(now.app.clipboard, was.app.clipboard)
  }
}

// No other key changes the map from a box or a preview, and starting one doesn't. Nor does h
// outside a box.
pub spec fn boxes_and_previews_spare_map(was: Editor, key: Key, mods: Mods, now: Editor) -> Bool {
  if was.app.mode is not :editing or key is :char('b' | 'p' | 'h') {
    identical(now.app.level, was.app.level)
      or is_undo_or_redo(key)
      or pastes(was, key)
      or cuts(was, key, mods)
      or mirrors(was, key, mods)
      or (is_for_box(was, mods) and key == :char('f'))
      or was.dialog is some(:sketch(_) | :overwrite_tile(_, _))
  }
}

// Rule 3: nothing to do with a sketch locks or unlocks a tile, not even an l or a u in the picture.
pub spec fn sketches_spare_locks(was: Editor, key: Key, now: Editor) -> Bool {
  if key is :char('e' | 'n') or was.dialog is not none {
    keeps_locks(was.app.level.board, now.app.level.board)
      and adds_no_locks(was.app.level.board, now.app.level.board)
  }
}

// e only opens a sketch that could show under the cursor.
pub spec fn sketch_suits_cursor(was: Editor, key: Key, now: Editor) -> Bool {
  if key == :char('e') and was.dialog is none and now.dialog is some(:sketch(sketch)) {
    is_for_spot(sketch, now.app.level.board, now.app.cursor)
  }
}

// Rule 7: an edit counts as unsaved until a save has worked, and only n quits without one.
pub spec fn edits_await_save(was: Editor, key: Key, now: Editor) -> Bool {
  if was.app.has_unsaved_edits() or (now.app.level != was.app.level and not reads_set(was, key)) {
    is_undo_or_redo(key) or now.app.has_unsaved_edits() or has_saved(now.app.level)
  }
}

pub spec fn changes_await_save(was: Editor, key: Key, now: Editor) -> Bool {
  if was.app.has_unsaved_changes() {
    is_undo_or_redo(key) or now.app.has_unsaved_changes() or has_saved(now.app.level)
  }
}

pub spec fn only_n_quits_unsaved(was: Editor, key: Key, now: Editor) -> Bool {
  if now.has_quit and not was.has_quit and now.app.has_unsaved_changes() {
    was.dialog is some(:quit_unsaved) and key == :char('n')
  }
}

spec fn has_saved(level: Level) -> Bool {
  any Storage.save(_, saved, _) returned _ { identical(saved, level) }
}

// Rule 7: a changed sketch stays open until it's saved, or the user says to throw it away.
pub spec fn changed_sketch_lasts(was: Editor, key: Key, mods: Mods, now: Editor) -> Bool {
  if was.sketch() is some(sketch) and sketch.has_changes() {
    keeps_sketch(was, now) or Storage.save_tile returned _ or throws_away(was, key, mods)
  }
}

// The user may have typed in it, but going to a question and back leaves its tile as it was.
spec fn keeps_sketch(was: Editor, now: Editor) -> Bool {
  now.has_quit == was.has_quit
    and ((was.dialog is some(:sketch(_)) and now.dialog is some(:sketch(_)))
      or (was.sketch() is some(before)
        and now.sketch() is some(after)
        and after.tile == before.tile))
}

spec fn throws_away(editor: Editor, key: Key, mods: Mods) -> Bool {
  mods == :plain
    and (editor.dialog, key) is (some(:sketch(_)), :escape) | (some(:discard_sketch(_)), :char('y'))
}

spec fn is_undo_or_redo(key: Key) -> Bool { key is :char('u' | 'U') }

spec fn pastes(editor: Editor, key: Key) -> Bool {
  editor.dialog is none and editor.app.mode is :preview and key is :char(' ') | :enter
}

spec fn cuts(editor: Editor, key: Key, mods: Mods) -> Bool {
  is_for_box(editor, mods) and key is :char('x') | :delete
}

spec fn mirrors(editor: Editor, key: Key, mods: Mods) -> Bool {
  is_for_box(editor, mods) and key == :char('h')
}

spec fn is_for_box(editor: Editor, mods: Mods) -> Bool {
  editor.dialog is none and editor.app.mode is :box(_) and mods == :plain
}

spec fn reads_set(editor: Editor, key: Key) -> Bool {
  key is :char('r' | 'e' | 'n')
    or (key == :enter and editor.dialog is some(:sketch(_)))
    or (key == :char('y') and editor.dialog is some(:overwrite_tile(_, _)))
}
