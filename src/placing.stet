// The strips around a piece, which may have several terrains. That's a tile that's placed by hand,
// a copy that's pasted, or a box that's mirrored. `placed` is the area of its corners, which strips
// never change.
part of brush

fn Draft.of_tile(board: Board, point: Point, number: TileNumber) -> Draft {
  claim if succeeds { result.suits(board) } else { touches_lock(board, point) }

  if board.is_locked(point) { fail Refusal.blocked_by_lock }
  terrains = board.set.tiles[number].corners.list()
  area = Area.at(point, 2, 2)
  var draft = Draft { ground: board.ground, touched: area }
  for index, corner in area.points() {
    if board.is_pinned(corner) and board.ground.at(corner) != terrains[index] {
      fail Refusal.blocked_by_lock
    }

    draft.put(corner, terrains[index])
  }

  draft
}

fn Draft.of_piece(board: Board, piece: Board, origin: Point) -> Draft {
  proved require respects_locks(board, piece, origin)
  claim result.suits(board) and piece.ground.lies_in(result.ground, origin)
  claim result.ground.differs_only_in(board.ground, piece.area_at(origin).corners())

  area = piece.area_at(origin).corners()
  var ground = board.ground
  for y in area.top..area.bottom {
    for x in area.left..area.right {
      invariant ground.area() == board.ground.area() and every other: Point {
        if is_behind(area, x, y, other) {
          ground.has(other) and ground.at(other) == piece.ground.at(other.relative_to(origin))
        } else {
          not ground.has(other) or ground.at(other) == board.ground.at(other)
        }
      }

      corner = Point { x, y }
      ground.put(corner, piece.ground.at(corner.relative_to(origin)))
    }
  }

  prove every corner: Point {
    if ground.has(corner) and area.has(corner) and board.is_pinned(corner) {
      ground.at(corner) == board.ground.at(corner)
    }
  } by {
    only_locks_pin(board, corner)
    prove is_over(corner.relative_to(origin), origin, corner)
  }

  Draft { ground, touched: area }
}

// This draft as a paste or a mirror leaves it: with the best strips, mended if rule 12 needs it. A
// piece that changes nothing gets none, by rule 13.
fn Draft.joined_to_map(self, board: Board, placed: Area) -> Draft {
  proved require @suits(board)
  claim result.extends(self, board, placed)
  claim if @ground.agrees_in(board.ground, placed) {
    identical(result, self)
  } else {
    @ground_by_first_chains(board, placed) returns _
      and is_no_worse(board.set.value, result.ground, @ground_by_first_chains(board, placed))
  }

  if not @changes_any(board, placed) { return self }

  best = @with_best_strips(board, placed)
  mended = best.mended_if_needed(self, board, placed) else return best
  spec plain = @ground_by_first_chains(board, placed)
  proof clashes.stays_no_worse(board.set.value, mended.ground, best.ground, plain)
  mended
}

fn Draft.changes_any(self, board: Board, area: Area) -> Bool {
  claim result == not @ground.agrees_in(board.ground, area)

  for y in area.top..area.bottom {
    for x in area.left..area.right {
      corner = Point { x, y }
      if @ground.at(corner) != board.ground.at(corner) { return true }
    }
  }

  false
}

// The corners that strips start from, in reading order.
fn edge_of(placed: Area) -> List<Point> { placed.points_outside(placed.grown(-1)) }

// The board's cells in `area`, apart from the piece's own.
fn cells_around(board: Board, placed: Area, area: Area) -> List<Point> {
  own = Area { ..placed, right: placed.right - 1, bottom: placed.bottom - 1 }
  area.within(board.cells.area()).points_outside(own)
}

// The routes to each terrain on a piece's edge.
type Plan = List<Routes>

fn Draft.first_plan(self, board: Board, placed: Area) -> Plan {
  claim every routes in result { identical(routes.set, board.set.value) }

  goals = Set.of(edge_of(placed).map(corner => @ground.at(corner))).keys()
  goals.map(goal => Routes.to(board.set.value, goal))
}

// The ground that a piece would leave if strips always went by the terrains that are declared
// first.
fn Draft.ground_by_first_chains(self, board: Board, placed: Area) -> Grid<Terrain> {
  @with_planned_strips(board, placed, @first_plan(board, placed)).ground
}

// This draft with strips around the piece, by the routes that leave the fewest clashes. One
// corner's strips can cover another's, so each trial lays them all again.
fn Draft.with_best_strips(self, board: Board, placed: Area) -> Draft {
  proved require @suits(board)
  claim result.extends(self, board, placed)
  claim @ground_by_first_chains(board, placed) returns _
  claim is_no_worse(board.set.value, result.ground, @ground_by_first_chains(board, placed))

  set = board.set.value
  var plan = @first_plan(board, placed), best = @with_planned_strips(board, placed, plan)
  spec plain = best.ground

  // These cells have every corner that a strip can cover, whichever routes it takes.
  reach = longest_in(plan)
  cells = cells_around(board, placed, placed.grown(reach))

  for at in 0..plan.size {
    invariant every routes in plan { identical(routes.set, set) }
    invariant is_within(plan, reach) and best.suits(board) and is_no_worse(set, best.ground, plain)
    invariant @with_planned_strips(board, placed, plan) returns _
      and identical(best, @with_planned_strips(board, placed, plan))

    routes = plan[at].avoiding_clashes(set, best.strip_ends, trial => {
      clashes.count(
        set,
        @with_planned_strips(board, placed, with_routes(plan, at, trial)).ground,
        cells,
      )
    })

    // Either the plan is kept, or the new one has fewer clashes in `cells`.
    prove identical(with_routes(plan, at, plan[at]), plan)
    spec was = best.ground
    spec is_kept = identical(routes, plan[at])
    prove every cell in cells { is_cell(@ground, cell) }
    prove differs_within(@ground, was, placed, reach)
    prove clashes.count(set, was, cells) returns _ or is_kept
    prove is_kept
      or clashes.count(
        set,
        @with_planned_strips(board, placed, with_routes(plan, at, routes)).ground,
        cells,
      ) < clashes.count(set, was, cells)

    plan = with_routes(plan, at, routes)
    prove is_within(plan, reach)
    best = @with_planned_strips(board, placed, plan)

    // The two grounds agree at every other cell, so the same goes for the whole map.
    prove differs_within(@ground, was, placed, reach)
      and differs_within(@ground, best.ground, placed, reach)
    prove clashes.differ_only_at(best.ground, was, cells)
    proof clashes.other_cells_cancel(set, best.ground, was, cells)
    prove if is_kept { identical(best.ground, was) }
    prove is_kept or clashes.count(set, best.ground, cells) returns _
    prove is_kept or clashes.among(set, best.ground, cells) < clashes.among(set, was, cells)
    prove is_no_worse(set, best.ground, was)
    proof clashes.stays_no_worse(set, best.ground, was, plain)
  }

  best
}

fn with_routes(plan: Plan, at: Int, routes: Routes) -> Plan {
  var changed = copy plan
  changed[at] = routes
  changed
}

fn longest_in(plan: Plan) -> Int {
  claim is_within(plan, result)

  var longest = 0
  for routes in plan { longest = max(longest, routes.longest()) }
  longest
}

// This draft with strips around the piece, by the plan's routes.
fn Draft.with_planned_strips(self, board: Board, placed: Area, plan: Plan) -> Draft {
  claim if @suits(board) { result.extends(self, board, placed) }
  claim every reach: Int {
    if is_within(plan, reach) { differs_within(@ground, result.ground, placed, reach) }
  }

  var draft = self
  for corner in edge_of(placed) {
    routes =
      plan.first_where(each => each.goal == @ground.at(corner)) else panic("it's in the plan")
    draft.add_strips(board, [corner], routes, spared: placed)
  }

  draft
}
