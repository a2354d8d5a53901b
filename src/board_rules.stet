// What the claims here and in other modules say about boards. None of this runs.
part of board

pub spec fn keeps_locks(was: Board, now: Board) -> Bool {
  every point: Point { keeps_lock(was, now, point) }
}

// If this cell was locked, it's still locked, with the same tile and the same corners.
pub spec fn keeps_lock(was: Board, now: Board, point: Point) -> Bool {
  if was.cells.has(point) and was.cells.at(point) is :locked(_) {
    now.cells.has(point)
      and now.cells.at(point) == was.cells.at(point)
      and corners_of(now.ground, point) == corners_of(was.ground, point)
  }
}

pub spec fn adds_no_locks(was: Board, now: Board) -> Bool {
  every point: Point {
    if now.is_locked(point) { was.is_locked(point) }
  }
}

pub spec fn keeps_variants(was: Board, now: Board) -> Bool {
  now.cells.area() == was.cells.area() and every point: Point { keeps_variant(was, now, point) }
}

// If this cell's corners are the same, it has the same tile.
pub spec fn keeps_variant(was: Board, now: Board, point: Point) -> Bool {
  if was.cells.has(point) {
    now.cells.has(point)
      and if corners_of(now.ground, point) == corners_of(was.ground, point) {
        now.cells.at(point) == was.cells.at(point)
      }
  }
}

// The ground is the same, and so is every cell but this one.
pub spec fn changes_only(was: Board, now: Board, point: Point) -> Bool {
  identical(now.ground, was.ground) and every other: Point {
    if was.cells.has(other) and other != point { now.cells.at(other) == was.cells.at(other) }
  }
}

// The ground is the same, and so is every tile that's locked or that suits the new set.
pub spec fn keeps_what_fits(was: Board, now: Board) -> Bool {
  identical(now.ground, was.ground) and every point: Point {
    if was.cells.has(point) and is_settled(now.set.value, was.cells.at(point), was.corners(point)) {
      now.cells.at(point) == was.cells.at(point)
    }
  }
}

pub spec fn is_corner_of(cell: Point, corner: Point) -> Bool {
  0 <= corner.x - cell.x <= 1 and 0 <= corner.y - cell.y <= 1
}

pub proof fn only_locks_pin(board: Board, corner: Point) {
  require board.ground.has(corner)
  claim board.is_pinned(corner)
    == any cell: Point { board.is_locked(cell) and is_corner_of(cell, corner) }

  prove is_corner_of(corner.moved(-1, 0), corner) and is_corner_of(corner.moved(0, -1), corner)
  prove is_corner_of(corner, corner) and is_corner_of(corner.moved(-1, -1), corner)
}

// Any two tiles that are side by side, one above the other or diagonal agree where they touch.
pub proof fn neighbors_agree(board: Board, a: Point, b: Point) {
  require board.cells.has(a), board.cells.has(b)
  claim if board.spot(a) is :tile(first) and board.spot(b) is :tile(second) {
    board.set.tiles.get(first) is some(one)
      and board.set.tiles.get(second) is some(other)
      and agree(one.corners, other.corners, b.x - a.x, b.y - a.y)
  }
}

spec fn agree(a: Corners, b: Corners, right: Int, down: Int) -> Bool {
  match (right, down) {
    (1, 0) => a.north_east == b.north_west and a.south_east == b.south_west
    (0, 1) => a.south_west == b.north_west and a.south_east == b.north_east
    (1, 1) => a.south_east == b.north_west
    (-1, 1) => a.south_west == b.north_east
    else => true
  }
}
