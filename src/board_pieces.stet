// What a copy, a paste or a mirror needs of a board. A piece is a small board that's cut from one.
part of board

// A board of just these cells.
pub fn Board.cropped(self, area: Area) -> Board {
  claim is_part(result, self, area)

  (ground, cells) = (@ground.cropped(area.corners()), @cells.cropped(area))
  prove every own: Point {
    if cells.has(own) {
      is_settled(@set.value, cells.at(own), corners_of(ground, own))
    }
  } by {
    cell = Point { x: area.left + own.x, y: area.top + own.y }
    same_corners(ground, @ground, own, area.origin(), cell)
  }

  Board { set: @set, ground, cells }
}

// `piece` has all of the board's corners, tiles and locks in `area`, and no more.
pub spec fn is_part(piece: Board, board: Board, area: Area) -> Bool {
  piece.cells.width == area.right - area.left
    and piece.cells.height == area.bottom - area.top
    and piece.ground.lies_in(board.ground, area.origin())
    and piece.cells.lies_in(board.cells, area.origin())
}

// A piece's cell has the same corners as the one that it's over.
proof fn same_corners(
  inner: Grid<Terrain>,
  whole: Grid<Terrain>,
  own: Point,
  origin: Point,
  cell: Point,
) {
  require inner.lies_in(whole, origin), is_over(own, origin, cell)
  require 0 <= own.x < inner.width - 1, 0 <= own.y < inner.height - 1
  claim corners_of(inner, own) == corners_of(whole, cell)

  prove is_over(own.moved(1, 0), origin, cell.moved(1, 0))
  prove is_over(own.moved(0, 1), origin, cell.moved(0, 1))
  prove is_over(own.moved(1, 1), origin, cell.moved(1, 1))
}

// The cells that this board would cover as a piece, with its top left at `origin`.
pub fn Board.area_at(self, origin: Point) -> Area { Area.at(origin, @cells.width, @cells.height) }

pub spec fn covers(piece: Board, origin: Point, cell: Point) -> Bool {
  0 <= cell.x - origin.x < piece.cells.width and 0 <= cell.y - origin.y < piece.cells.height
}

// The first locked cell, in reading order, whose number or corners a piece would change.
pub fn Board.lock_changed_by_piece(self, piece: Board, origin: Point) -> Point? {
  claim if result is none { respects_locks(self, piece, origin) }

  near = piece.area_at(origin).grown(1)
  for y in near.top..near.bottom {
    for x in near.left..near.right {
      invariant every done: Point {
        if is_behind(near, x, y, done) and @is_locked(done) {
          respects_lock(self, piece, origin, done)
        }
      }

      cell = Point { x, y }
      if @is_locked(cell) and not @agrees_with(piece, origin, cell) { return cell }
    }
  }

  none
}

fn Board.agrees_with(self, piece: Board, origin: Point, cell: Point) -> Bool {
  claim if result { respects_lock(self, piece, origin, cell) }

  own = cell.relative_to(origin)
  (not piece.cells.has(own) or piece.cells.at(own).number() == @cells.at(cell).number())
    and @keeps_corner(piece, origin, cell)
    and @keeps_corner(piece, origin, cell.moved(1, 0))
    and @keeps_corner(piece, origin, cell.moved(0, 1))
    and @keeps_corner(piece, origin, cell.moved(1, 1))
}

// Whether a piece has the same terrain at this corner, or doesn't cover it.
fn Board.keeps_corner(self, piece: Board, origin: Point, corner: Point) -> Bool {
  own = corner.relative_to(origin)
  not piece.ground.has(own) or piece.ground.at(own) == @ground.at(corner)
}

pub spec fn respects_locks(board: Board, piece: Board, origin: Point) -> Bool {
  every cell: Point {
    if board.is_locked(cell) { respects_lock(board, piece, origin, cell) }
  }
}

// As far as the piece covers this cell, it has the same number and the same corners.
spec fn respects_lock(board: Board, piece: Board, origin: Point, cell: Point) -> Bool {
  every own: Point {
    (if piece.cells.has(own) and is_over(own, origin, cell) {
      piece.cells.at(own).number() == board.cells.at(cell).number()
    })
      and every corner: Point {
        if piece.ground.has(own) and is_over(own, origin, corner) and is_corner_of(cell, corner) {
          piece.ground.at(own) == board.ground.at(corner)
        }
      }
  }
}

// The first locked cell, in reading order, whose corners `proposed` would change in `area`. That
// has no tiles, so unlike a piece, it can't disagree about a number.
pub fn Board.lock_changed_by_ground(self, area: Area, proposed: Grid<Terrain>) -> Point? {
  require proposed.area() == @ground.area()
  claim if result is none { keeps_pins(self, area, proposed) }
  claim if result is some(cell) {
    @is_locked(cell) and corners_of(proposed, cell) != @corners(cell)
  }

  near = area.grown(1).points()
  found =
    near.first_where(cell => @is_locked(cell) and corners_of(proposed, cell) != @corners(cell))
  prove every corner: Point {
    if found is none and @ground.has(corner) and area.has(corner) and @is_pinned(corner) {
      proposed.at(corner) == @ground.at(corner)
    }
  } by {
    prove near.has(corner) and near.has(corner.moved(-1, -1))
    prove near.has(corner.moved(-1, 0)) and near.has(corner.moved(0, -1))
  }

  found
}

// `proposed` has the board's terrain at each corner in `area` that a locked tile touches.
pub spec fn keeps_pins(board: Board, area: Area, proposed: Grid<Terrain>) -> Bool {
  every corner: Point {
    if board.ground.has(corner) and area.has(corner) and board.is_pinned(corner) {
      proposed.has(corner) and proposed.at(corner) == board.ground.at(corner)
    }
  }
}

// Takes a piece's tiles and locks, once its corners have been painted. A locked cell stays as it
// is.
pub fn Board.take_tiles(edit self, piece: Board, origin: Point) {
  require piece.set == @set
  proved require piece.ground.lies_in(@ground, origin), respects_locks(self, piece, origin)
  claim identical(@ground, old @ground) and has_landed(old self, piece, origin, self)
  claim every cell: Point {
    if @cells.has(cell) and not covers(piece, origin, cell) {
      @cells.at(cell) == (old @cells).at(cell)
    }
  }

  area = piece.area_at(origin)
  var cells = @cells
  cells.update(area, (cell, was) => {
    if was is :locked(_) { was } else { piece.cells.at(cell.relative_to(origin)) }
  })

  prove every cell: Point {
    if cells.has(cell) and area.has(cell) {
      is_settled(@set.value, cells.at(cell), corners_of(@ground, cell))
    }
  } by {
    own = cell.relative_to(origin)
    same_corners(piece.ground, @ground, own, origin, cell)
    prove is_settled(piece.set.value, piece.cells.at(own), corners_of(piece.ground, own))
  }

  @cells = cells
}

// Each of the piece's corners, tile numbers and locks is on the board, and so are the locks that
// were.
pub spec fn has_landed(was: Board, piece: Board, origin: Point, now: Board) -> Bool {
  piece.ground.lies_in(now.ground, origin) and every own: Point {
    every cell: Point {
      if piece.cells.has(own) and is_over(own, origin, cell) {
        now.cells.has(cell)
          and now.cells.at(cell).number() == piece.cells.at(own).number()
          and now.is_locked(cell) == (piece.is_locked(own) or was.is_locked(cell))
      }
    }
  }
}

// Rule 13: if none of these corners has changed, nor has any other.
pub spec fn has_no_idle_strips(was: Board, now: Board, corners: Area) -> Bool {
  if now.ground.agrees_in(was.ground, corners) {
    now.ground.agrees_in(was.ground, was.ground.area())
  }
}
