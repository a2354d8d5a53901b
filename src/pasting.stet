// Pasting a copy, which is a small map, onto another. Both have the same tile set.
import ./board {
  covers, has_landed, has_no_idle_strips, keeps_locks, keeps_variant, respects_locks,
}
import ./brush
import ./grid { Point }
import ./level { Level, Object, are_over, covered_objects, footprint }
import ./refusal { Refusal }

// Puts the copy's top left at `origin`, or fails with a Refusal.
pub fn paste(edit level: Level, copied: Level, origin: Point) {
  claim if succeeds {
    is_pasted(old level, copied, origin, level)
  } else {
    identical(level, old level)
  }

  if find_refusal(level, copied, origin) is some(refusal) { fail refusal }

  brush.paste(edit level.board, copied.board, origin)
  level.objects.extend(objects_at(copied, origin))
}

// Rules 3, 4, 6 and 11: all of the copy has landed, and the map has kept its own locks and
// objects, and each tile outside the piece whose corners are the same.
pub spec fn is_pasted(was: Level, copied: Level, origin: Point, now: Level) -> Bool {
  (before, after) = (was.objects.items(), now.objects.items())
  has_landed(was.board, copied.board, origin, now.board)
    and has_no_idle_strips(was.board, now.board, copied.board.area_at(origin).corners())
    and keeps_locks(was.board, now.board)
    and before.is_prefix_of(after)
    and are_over(copied.objects.items(), origin, after[before.size..])
    and every cell: Point {
      covers(copied.board, origin, cell) or keeps_variant(was.board, now.board, cell)
    }
}

pub fn find_refusal(level: Level, copied: Level, origin: Point) -> Refusal? {
  claim if result is none { respects_locks(level.board, copied.board, origin) }

  (board, objects) = (level.board, objects_at(copied, origin))
  map = board.cells.area()
  if not map.contains(copied.board.area_at(origin)) { return :off_the_map }

  // An object sticks out of the piece if its stamp has grown since it was copied.
  if not objects.all(object => map.contains(footprint(board, object))) { return :off_the_map }
  if board.lock_changed_by_piece(copied.board, origin) is some(cell) { return :lock_in_way(cell) }
  :object_in_way(try covered_objects(level, objects).min_by(object => (object.at.y, object.at.x)))
}

pub fn objects_at(copied: Level, origin: Point) -> List<Object> {
  claim are_over(copied.objects.items(), origin, result)

  copied.objects.map(object => object.moved(origin.x, origin.y))
}
