// Painting terrain, with strips of other terrain where the set has no direct join.
//
// The idea is that corners which touch may differ by one join at most. So a corner that's n corners
// from the paint is brought to within n joins of it, and paint that's near a locked tile gives way.
// Where the set has several equally short chains of joins, the strips take the one that leaves the
// fewest clashes.
//
// This module only proposes corners. The board picks the tiles, and keeps its own rules.
part draft, placing, mending, proofs/draft

import ./board {
  Board, adds_no_locks, covers, has_landed, has_no_idle_strips, is_corner_of, keeps_locks,
  keeps_pins, keeps_variant, keeps_variants, only_locks_pin, respects_locks,
}
import ./clashes { is_cell, is_no_worse, surround }
import ./grid { Area, Grid, Point, is_behind, is_over }
import ./refusal { Refusal }
import ./routes { Routes, are_alternatives }
import ./tile_set { Corners, Terrain, TileNumber, TileSet, has_join }

// Paints these corners. Any that are off the map or pinned by a lock are left out.
pub fn paint(edit board: Board, corners: [Point], terrain: Terrain) {
  claim keeps_locks(old board, board) and keeps_variants(old board, board)
  claim adds_no_locks(old board, board) and identical(board.set, old board.set)
  claim is_no_worse(
    board.set.value,
    board.ground,
    painted_by_first_chains(old board, corners, terrain),
  )
  claim lands(old board, board.ground, corners, Routes.to((old board).set.value, terrain))
  claim has_joined_strips(
    old board,
    board.ground,
    corners,
    Routes.to((old board).set.value, terrain),
  )

  routes = Routes.to(board.set.value, terrain)
  draft = Draft.of_paint(board, corners, terrain, routes)
  ground = draft.with_fewest_clashes(board, routes)
  proof strips_join(board, corners, routes, draft, ground)
  board.repaint(draft.touched, ground)
  proof clashes.same_corners_tie(board.set.value, board.ground, ground, [])
}

// Each of these corners that's free has the paint, unless it's too near a locked tile.
spec fn lands(board: Board, ground: Grid<Terrain>, corners: [Point], routes: Routes) -> Bool {
  every corner in corners {
    if is_plain(board, corners, routes, corner) {
      ground.has(corner) and ground.at(corner) == routes.goal
    }
  }
}

// Rule 5: two corners that touch and had one terrain, which a chain joins to the paint, still have
// one terrain, or two that join directly.
spec fn has_joined_strips(
  board: Board,
  ground: Grid<Terrain>,
  corners: [Point],
  routes: Routes,
) -> Bool {
  ground.area() == board.ground.area() and every a: Point {
    every b: Point {
      if is_plain(board, corners, routes, a)
          and is_plain(board, corners, routes, b)
          and touch(a, b)
          and board.ground.at(a) == board.ground.at(b)
          and routes.depth(board.ground.at(a)) >= 0 {
        ground.at(a) == ground.at(b) or has_join(board.set.value, ground.at(a), ground.at(b))
      }
    }
  }
}

// This corner is on the map, and no lock holds it or keeps the paint off it.
spec fn is_plain(board: Board, corners: [Point], routes: Routes, corner: Point) -> Bool {
  board.ground.has(corner)
    and not board.is_pinned(corner)
    and not (corners.has(corner) and gives_way(board, routes, corner))
}

// A locked tile is too near this corner for the strips that would join it to the paint.
spec fn gives_way(board: Board, routes: Routes, corner: Point) -> Bool {
  opaque
  any pin: Point {
    board.ground.has(pin)
      and board.is_pinned(pin)
      and gap(pin, corner) < routes.depth(board.ground.at(pin))
  }
}

spec fn gap(a: Point, b: Point) -> Int { max(max(a.x - b.x, b.x - a.x), max(a.y - b.y, b.y - a.y)) }

spec fn touch(a: Point, b: Point) -> Bool { -1 <= a.x - b.x <= 1 and -1 <= a.y - b.y <= 1 }

// The ground that `paint` would leave if strips always went by the terrains that are declared
// first.
fn painted_by_first_chains(board: Board, corners: [Point], terrain: Terrain) -> Grid<Terrain> {
  Draft.of_paint(board, corners, terrain, Routes.to(board.set.value, terrain)).ground
}

// Paints the whole patch of one terrain that this corner is in.
pub fn fill(edit board: Board, start: Point, terrain: Terrain) {
  claim keeps_locks(old board, board) and keeps_variants(old board, board)
  claim adds_no_locks(old board, board) and identical(board.set, old board.set)
  claim any patch: List<Point> {
    patch.has(start)
      and is_covered_in((old board).ground, patch, (old board).ground.at(start))
      and is_no_worse(
        board.set.value,
        board.ground,
        painted_by_first_chains(old board, patch, terrain),
      )
      and lands(old board, board.ground, patch, Routes.to((old board).set.value, terrain))
      and has_joined_strips(
        old board,
        board.ground,
        patch,
        Routes.to((old board).set.value, terrain),
      )
  }

  original = board.ground.at(start)
  var patch: List<Point> = [start]
  var is_found = Grid.filled(board.ground.width, board.ground.height, false)
  is_found.put(start, true)
  var next = 0
  while next < patch.size {
    invariant patch.has(start) and is_covered_in(board.ground, patch, original)

    for (right, down) in beside {
      corner = patch[next].moved(right, down)
      if board.ground.has(corner)
          and board.ground.at(corner) == original
          and not is_found.at(corner) {
        is_found.put(corner, true)
        patch.push(corner)
      }
    }

    next += 1
  }

  paint(edit board, patch, terrain)
}

spec fn is_covered_in(ground: Grid<Terrain>, corners: [Point], terrain: Terrain) -> Bool {
  every corner in corners { ground.has(corner) and ground.at(corner) == terrain }
}

// A fill doesn't leak through a diagonal line.
const beside = [(0, -1), (-1, 0), (1, 0), (0, 1)]

// Puts down one particular tile and locks it, with whatever strips its corners need. It's refused
// if the cell is locked, or shares a corner with a locked tile that has another terrain there.
pub fn place(edit board: Board, point: Point, number: TileNumber) {
  claim keeps_locks(old board, board) and identical(board.set, old board.set)
  claim every other: Point {
    if other != point and board.is_locked(other) { (old board).is_locked(other) }
  }

  claim every other: Point { other == point or keeps_variant(old board, board, other) }
  claim if succeeds {
    board.cells.at(point) == :locked(number) and board.spot(point) == :tile(number)
  } else {
    identical(board, old board) and touches_lock(board, point)
  }

  claim if succeeds {
    plain = Draft.of_tile(old board, point, number)
      .ground_by_first_chains(old board, Area.at(point, 2, 2))
    is_no_worse(board.set.value, board.ground, plain)
  }

  draft = Draft.of_tile(board, point, number).with_best_strips(board, Area.at(point, 2, 2))
  board.repaint(draft.touched, draft.ground)
  proof clashes.same_corners_tie(board.set.value, board.ground, draft.ground, [])
  board.choose(point, number)
  board.lock(point)
}

spec fn touches_lock(board: Board, cell: Point) -> Bool {
  any corner: Point { is_corner_of(cell, corner) and board.is_pinned(corner) }
}

// Puts down a piece of a map with its top left at `origin`, and whatever strips its edge needs.
pub fn paste(edit board: Board, piece: Board, origin: Point) {
  proved require respects_locks(board, piece, origin)
  claim has_landed(old board, piece, origin, board)
  claim has_no_idle_strips(old board, board, piece.area_at(origin).corners())
  claim keeps_locks(old board, board) and identical(board.set, old board.set)
  claim every cell: Point {
    covers(piece, origin, cell) or keeps_variant(old board, board, cell)
  }

  claim {
    (bare, area) = (Draft.of_piece(old board, piece, origin), piece.area_at(origin).corners())
    bare.ground.agrees_in((old board).ground, area)
      or is_no_worse(board.set.value, board.ground, bare.ground_by_first_chains(old board, area))
  }

  draft = Draft.of_piece(board, piece, origin).joined_to_map(board, piece.area_at(origin).corners())
  board.repaint(draft.touched, draft.ground)
  proof clashes.same_corners_tie(board.set.value, board.ground, draft.ground, [])
  board.take_tiles(piece, origin)
}

// Takes the corners in `area` from `proposed`, and lays strips around them as around a piece.
pub fn reshape(edit board: Board, area: Area, proposed: Grid<Terrain>) {
  proved require proposed.differs_only_in(board.ground, area), keeps_pins(board, area, proposed)
  claim board.ground.area() == proposed.area() and every corner: Point {
    if proposed.has(corner) and area.has(corner) { board.ground.at(corner) == proposed.at(corner) }
  }

  claim has_no_idle_strips(old board, board, area)
  claim keeps_locks(old board, board) and keeps_variants(old board, board)
  claim adds_no_locks(old board, board) and identical(board.set, old board.set)
  claim proposed.agrees_in((old board).ground, area) or {
    plain = Draft { ground: proposed, touched: area }.ground_by_first_chains(old board, area)
    is_no_worse(board.set.value, board.ground, plain)
  }

  draft = Draft { ground: proposed, touched: area }.joined_to_map(board, area)
  board.repaint(draft.touched, draft.ground)
  proof clashes.same_corners_tie(board.set.value, board.ground, draft.ground, [])
}
