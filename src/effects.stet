// All that each action may do to the map. These are only used in claims.
import ./app { App }
import ./board {
  adds_no_locks, changes_only, keeps_locks, keeps_variant, keeps_variants, keeps_what_fits,
}
import ./commands { Action }
import ./grid { Area, Point }
import ./level { Level, footprint, has_objects_outside, is_caught_up, is_copy }
import ./mirroring { is_mirrored }
import ./pasting { is_pasted }

pub spec fn is_allowed(was: App, action: Action, now: App) -> Bool {
  match action {
    _ if not was.mode.allows(:act(action)) => identical(now.level, was.level)
    :paste => only_pastes(was, now)
    :cut_box => only_cuts(was.level, now.level, was.target())
    :mirror_box => only_mirrors(was.level, now.level, was.target())
    :put | :toggle_pen | :fill | :fill_box => only_puts(was, now)
    :move(_, _) | :turn_page(_, _) if was.is_pen_down => only_puts(was, now)
    :toggle_lock => only_toggles(was.level, now.level, was.cursor)
    :next_variant => only_varies(was.level, now.level, was.cursor)
    :remove_object => only_removes(was.level, now.level, was.cursor)
    :undo => only_goes_to(was.history.step_back(), was.level, now.level)
    :redo => only_goes_to(was.history.step_on(), was.level, now.level)
    else => identical(now.level, was.level)
  }
}

// Paint keeps every lock, variant and object. So does a tile by hand, apart from the cells that get
// it, which end up locked. A stamp leaves the ground alone, and the objects that were there.
pub spec fn only_puts(was: App, now: App) -> Bool {
  (before, after) = (was.level.board, now.level.board)
  match was.tool {
    :terrain => keeps_locks(before, after)
      and keeps_variants(before, after)
      and keeps_set_and_objects(was.level, now.level)
    :tile => keeps_locks(before, after)
      and keeps_set_and_objects(was.level, now.level)
      and every cell: Point {
        keeps_variant(before, after, cell) or is_placed(was, now, cell)
      }
    :stamp =>
      identical(after, before) and was.level.objects.items().is_prefix_of(now.level.objects.items())
  }
}

// Whether the cursor has been on this cell, and it's now locked.
pub spec fn is_placed(was: App, now: App, cell: Point) -> Bool {
  is_between(was.cursor, now.cursor, cell) and now.level.board.is_locked(cell)
}

pub spec fn is_between(a: Point, b: Point, cell: Point) -> Bool {
  min(a.x, b.x) <= cell.x <= max(a.x, b.x) and min(a.y, b.y) <= cell.y <= max(a.y, b.y)
}

pub spec fn keeps_set_and_objects(was: Level, now: Level) -> Bool {
  identical(now.board.set, was.board.set) and identical(now.objects, was.objects)
}

// A tile that's locked or unlocked is still the same tile.
pub spec fn only_toggles(was: Level, now: Level, cursor: Point) -> Bool {
  changes_only(was.board, now.board, cursor)
    and keeps_set_and_objects(was, now)
    and if was.board.cells.has(cursor) and was.board.spot(cursor) is :tile(number) {
      now.board.spot(cursor) == :tile(number)
    }
}

pub spec fn only_varies(was: Level, now: Level, cursor: Point) -> Bool {
  changes_only(was.board, now.board, cursor)
    and keeps_locks(was.board, now.board)
    and keeps_set_and_objects(was, now)
}

// At most one object goes, and that one covers the cursor.
pub spec fn only_removes(was: Level, now: Level, cursor: Point) -> Bool {
  (before, after) = (was.objects.items(), now.objects.items())
  identical(now.board, was.board)
    and (after == before or any index, object in before {
      footprint(was.board, object).has(cursor) and after == before.without(index)
    })
}

// The copy lands whole at the cursor, or nothing changes.
pub spec fn only_pastes(was: App, now: App) -> Bool {
  identical(now.level, was.level)
    or (was.clipboard is some(copied) and is_pasted(was.level, copied, was.cursor, now.level))
}

pub spec fn only_cuts(was: Level, now: Level, box: Area) -> Bool {
  keeps_locks(was.board, now.board)
    and keeps_variants(was.board, now.board)
    and has_objects_outside(was, now, box)
}

// All of the box is mirrored, or nothing changes.
pub spec fn only_mirrors(was: Level, now: Level, box: Area) -> Bool {
  identical(now, was) or is_mirrored(was, box, now)
}

// The clipboard has what was in the box.
pub spec fn has_copy(was: Level, now: App, box: Area) -> Bool {
  now.clipboard is some(copied) and is_copy(copied, was, box)
}

// Only a copy or a cut changes the clipboard.
pub spec fn is_clipboard_right(was: App, action: Action, now: App) -> Bool {
  if was.mode is :box(_) and action is :copy_box | :cut_box {
    has_copy(was.level, now, was.target())
  } else {
    identical(now.clipboard, was.clipboard)
  }
}

// All that reading the set again may do to the map.
pub spec fn only_follows_set(was: Level, now: Level) -> Bool {
  keeps_what_fits(was.board, now.board)
    and adds_no_locks(was.board, now.board)
    and identical(now.objects, was.objects)
}

// The map is as it was at that step, or it's unchanged.
pub spec fn only_goes_to(step: Level?, was: Level, now: Level) -> Bool {
  identical(now, was) or (step is some(level) and is_caught_up(level, was.board, now))
}
