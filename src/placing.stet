// The strips around a piece, which may have several terrains. That's a tile that's placed by hand,
// a copy that's pasted, or a box that's mirrored.
part of brush

fn Draft.of_tile(board: Board, point: Point, number: TileNumber) -> Draft {
  claim if succeeds { result.suits(board) } else { touches_lock(board, point) }

  if board.is_locked(point) { fail Refusal.blocked_by_lock }
  terrains = board.set.tiles[number].corners.list()
  area = Area.at(point, 2, 2)
  var draft = Draft { ground: board.ground, touched: area }
  for index, corner in area.points() {
    if board.is_pinned(corner) and board.ground.at(corner) != terrains[index] {
      fail Refusal.blocked_by_lock
    }

    draft.put(corner, terrains[index])
  }

  draft
}

fn Draft.of_piece(board: Board, piece: Board, origin: Point) -> Draft {
  proved require respects_locks(board, piece, origin)
  claim result.suits(board) and piece.ground.lies_in(result.ground, origin)
  claim result.ground.differs_only_in(board.ground, piece.area_at(origin).corners())

  area = piece.area_at(origin).corners()
  var ground = board.ground
  for y in area.top..area.bottom {
    for x in area.left..area.right {
      invariant ground.area() == board.ground.area() and every other: Point {
        if is_behind(area, x, y, other) {
          ground.has(other) and ground.at(other) == piece.ground.at(other.relative_to(origin))
        } else {
          not ground.has(other) or ground.at(other) == board.ground.at(other)
        }
      }

      corner = Point { x, y }
      ground.put(corner, piece.ground.at(corner.relative_to(origin)))
    }
  }

  prove every corner: Point {
    if ground.has(corner) and area.has(corner) and board.is_pinned(corner) {
      ground.at(corner) == board.ground.at(corner)
    }
  } by {
    only_locks_pin(board, corner)
    prove is_over(corner.relative_to(origin), origin, corner)
  }

  Draft { ground, touched: area }
}

// The corners that strips start from, in reading order.
fn edge_of(piece: Area) -> List<Point> { piece.points_outside(piece.grown(-1)) }

// The board's cells in `area`, apart from those of the piece whose corners are `piece`.
fn cells_around(board: Board, piece: Area, area: Area) -> List<Point> {
  own = Area { ..piece, right: piece.right - 1, bottom: piece.bottom - 1 }
  area.within(board.cells.area()).points_outside(own)
}

// The routes to each terrain on a piece's edge.
type Plan = List<Routes>

fn Draft.first_plan(self, board: Board, piece: Area) -> Plan {
  claim every routes in result { identical(routes.set, board.set.value) }

  goals = Set.of(edge_of(piece).map(corner => @ground.at(corner))).keys()
  goals.map(goal => Routes.to(board.set.value, goal))
}

// The ground that a piece would leave if strips always went by the terrains that are declared
// first.
fn Draft.surrounded_plainly(self, board: Board, piece: Area) -> Grid<Terrain> {
  @surrounded(board, piece, @first_plan(board, piece)).ground
}

// This draft with strips around the piece whose corners are `piece`, by the routes that leave the
// fewest clashes. One corner's strips can cover another's, so each trial lays them all again.
fn Draft.surrounded_best(self, board: Board, piece: Area) -> Draft {
  proved require @suits(board)
  claim result.extends(self, board, piece)
  claim @surrounded_plainly(board, piece) returns _
  claim is_no_worse(board.set.value, result.ground, @surrounded_plainly(board, piece))

  set = board.set.value
  var plan = @first_plan(board, piece), best = @surrounded(board, piece, plan)
  spec plain = best.ground

  // These cells have every corner that a strip can cover, whichever routes it takes.
  reach = longest_in(plan)
  cells = cells_around(board, piece, piece.grown(reach))

  for at in 0..plan.size {
    invariant every routes in plan { identical(routes.set, set) }
    invariant is_within(plan, reach) and best.suits(board) and is_no_worse(set, best.ground, plain)
    invariant @surrounded(board, piece, plan) returns _
      and identical(best, @surrounded(board, piece, plan))

    routes = plan[at].avoiding_clashes(set, best.strip_ends, trial => {
      clashes.count(set, @surrounded(board, piece, with_routes(plan, at, trial)).ground, cells)
    })

    // Either the plan is kept, or the new one has fewer clashes in `cells`.
    prove identical(with_routes(plan, at, plan[at]), plan)
    spec was = best.ground
    spec is_kept = identical(routes, plan[at])
    prove every cell in cells { is_cell(@ground, cell) }
    prove differs_within(@ground, was, piece, reach)
    prove clashes.count(set, was, cells) returns _ or is_kept
    prove is_kept
      or clashes.count(set, @surrounded(board, piece, with_routes(plan, at, routes)).ground, cells)
        < clashes.count(set, was, cells)

    plan = with_routes(plan, at, routes)
    prove is_within(plan, reach)
    best = @surrounded(board, piece, plan)

    // The two grounds agree at every other cell, so the same goes for the whole map.
    prove differs_within(@ground, was, piece, reach)
      and differs_within(@ground, best.ground, piece, reach)
    prove clashes.differ_only_at(best.ground, was, cells)
    proof clashes.other_cells_cancel(set, best.ground, was, cells)
    prove if is_kept { identical(best.ground, was) }
    prove is_kept or clashes.count(set, best.ground, cells) returns _
    prove is_kept or clashes.among(set, best.ground, cells) < clashes.among(set, was, cells)
    prove is_no_worse(set, best.ground, was)
    proof clashes.stays_no_worse(set, best.ground, was, plain)
  }

  best
}

fn with_routes(plan: Plan, at: Int, routes: Routes) -> Plan {
  var changed = copy plan
  changed[at] = routes
  changed
}

fn longest_in(plan: Plan) -> Int {
  claim is_within(plan, result)

  var longest = 0
  for routes in plan { longest = max(longest, routes.longest()) }
  longest
}

// This draft with strips around the piece whose corners are `piece`.
fn Draft.surrounded(self, board: Board, piece: Area, plan: Plan) -> Draft {
  claim if @suits(board) { result.extends(self, board, piece) }
  claim every reach: Int {
    if is_within(plan, reach) { differs_within(@ground, result.ground, piece, reach) }
  }

  var draft = self
  for corner in edge_of(piece) {
    routes =
      plan.first_where(each => each.goal == @ground.at(corner)) else panic("it's in the plan")
    draft.add_strips(board, [corner], routes, spared: piece)
  }

  draft
}
