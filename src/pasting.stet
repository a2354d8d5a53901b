// Pasting a piece, which is a small map, onto another. Both have the same tile set.
import ./board {
  Board, covers, has_landed, has_no_idle_strips, keeps_locks, keeps_variant, respects_locks,
}
import ./brush
import ./grid { Point }
import ./level { Level, Object, are_apart, are_over, footprint }

// What a paste or a mirror is refused for.
pub type Obstacle = edge | lock(Point) | object(Object)

pub fn Obstacle.message(self) -> Text {
  match self {
    :edge => "That would hang off the map."
    :lock(cell) => "The locked tile at {cell.x},{cell.y} is in the way."
    :object(object) => "The {object.stamp} at {object.at.x},{object.at.y} is in the way."
  }
}

// Puts the piece's top left at `origin`, or fails with an Obstacle.
pub fn paste(edit level: Level, piece: Level, origin: Point) {
  claim if succeeds {
    is_pasted(old level, piece, origin, level)
  } else {
    identical(level, old level)
  }

  if find_obstacle(level, piece, origin) is some(obstacle) { fail obstacle }

  brush.paste(edit level.board, piece.board, origin)
  level.objects.extend(objects_at(piece, origin))
}

// Rules 3, 4, 6 and 11: all of the piece has landed, and the map has kept its own locks and
// objects, and each tile outside the piece whose corners are the same.
pub spec fn is_pasted(was: Level, piece: Level, origin: Point, now: Level) -> Bool {
  (before, after) = (was.objects.items(), now.objects.items())
  has_landed(was.board, piece.board, origin, now.board)
    and has_no_idle_strips(was.board, now.board, piece.board.area_at(origin).corners())
    and keeps_locks(was.board, now.board)
    and before.is_prefix_of(after)
    and are_over(piece.objects.items(), origin, after[before.size..])
    and every cell: Point {
      covers(piece.board, origin, cell) or keeps_variant(was.board, now.board, cell)
    }
}

pub fn find_obstacle(level: Level, piece: Level, origin: Point) -> Obstacle? {
  claim if result is none { respects_locks(level.board, piece.board, origin) }

  (board, objects) = (level.board, objects_at(piece, origin))
  map = board.cells.area()
  if not map.contains(piece.board.area_at(origin)) { return :edge }

  // An object sticks out of the piece if its stamp has grown since it was copied.
  if not objects.all(object => map.contains(footprint(board, object))) { return :edge }
  if board.lock_in_way(piece.board, origin) is some(cell) { return :lock(cell) }
  :object(try covered_objects(level, objects).min_by(object => (object.at.y, object.at.x)))
}

pub fn objects_at(piece: Level, origin: Point) -> List<Object> {
  claim are_over(piece.objects.items(), origin, result)

  piece.objects.map(object => object.moved(origin.x, origin.y))
}

// The objects that `added` would be put over. If a stamp has grown, that can include some of them.
pub fn covered_objects(level: Level, added: [Object]) -> List<Object> {
  claim if result.is_empty() {
    every a in added {
      (every b in level.objects.items() { are_apart(level.board, a, b) })
        and every b in added { a == b or are_apart(level.board, a, b) }
    }
  }

  var cells = Set<Point>(), own = List<Object>()
  for done, object in reverse added {
    invariant every a in added[done..] {
      every cell: Point {
        if footprint(level.board, a).has(cell) { cells.has(cell) }
      }
    }

    invariant if own.is_empty() {
      every a in added[done..] {
        every b in added[done..] { a == b or are_apart(level.board, a, b) }
      }
    }

    if stands_on(level.board, object, cells) { own.push(object) }
    cells.extend(footprint(level.board, object).points())
  }

  level.objects.filter(object => stands_on(level.board, object, cells)) + own
}

fn stands_on(board: Board, object: Object, cells: Set<Point>) -> Bool {
  claim if not result {
    every cell: Point { not (footprint(board, object).has(cell) and cells.has(cell)) }
  }

  footprint(board, object).points().any(cell => cells.has(cell))
}
