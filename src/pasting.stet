// Pasting a piece, which is a small map, onto another. Both have the same tile set.
import ./board {
  covers, has_landed, has_no_idle_strips, keeps_locks, keeps_variant, respects_locks,
}
import ./brush
import ./grid { Point }
import ./level { Level, Object, are_over, covered_objects, footprint }
import ./refusal { Refusal }

// Puts the piece's top left at `origin`, or fails with a Refusal.
pub fn paste(edit level: Level, piece: Level, origin: Point) {
  claim if succeeds {
    is_pasted(old level, piece, origin, level)
  } else {
    identical(level, old level)
  }

  if find_refusal(level, piece, origin) is some(refusal) { fail refusal }

  brush.paste(edit level.board, piece.board, origin)
  level.objects.extend(objects_at(piece, origin))
}

// Rules 3, 4, 6 and 11: all of the piece has landed, and the map has kept its own locks and
// objects, and each tile outside the piece whose corners are the same.
pub spec fn is_pasted(was: Level, piece: Level, origin: Point, now: Level) -> Bool {
  (before, after) = (was.objects.items(), now.objects.items())
  has_landed(was.board, piece.board, origin, now.board)
    and has_no_idle_strips(was.board, now.board, piece.board.area_at(origin).corners())
    and keeps_locks(was.board, now.board)
    and before.is_prefix_of(after)
    and are_over(piece.objects.items(), origin, after[before.size..])
    and every cell: Point {
      covers(piece.board, origin, cell) or keeps_variant(was.board, now.board, cell)
    }
}

pub fn find_refusal(level: Level, piece: Level, origin: Point) -> Refusal? {
  claim if result is none { respects_locks(level.board, piece.board, origin) }

  (board, objects) = (level.board, objects_at(piece, origin))
  map = board.cells.area()
  if not map.contains(piece.board.area_at(origin)) { return :off_the_map }

  // An object sticks out of the piece if its stamp has grown since it was copied.
  if not objects.all(object => map.contains(footprint(board, object))) { return :off_the_map }
  if board.lock_in_way(piece.board, origin) is some(cell) { return :lock_in_way(cell) }
  :object_in_way(try covered_objects(level, objects).min_by(object => (object.at.y, object.at.x)))
}

pub fn objects_at(piece: Level, origin: Point) -> List<Object> {
  claim are_over(piece.objects.items(), origin, result)

  piece.objects.map(object => object.moved(origin.x, origin.y))
}
