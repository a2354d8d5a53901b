// What the proofs of draft.stet, placing.stet and mending.stet say about a draft.
part of brush

// The board would take all of this draft, since it only changes corners that are free to change.
spec fn Draft.suits(self, board: Board) -> Bool {
  @ground.area() == board.ground.area() and every corner: Point {
    if @strips.has(corner)
        or (@ground.has(corner) and @ground.at(corner) != board.ground.at(corner)) {
      @ground.has(corner) and @touched.has(corner) and not board.is_pinned(corner)
    }
  }
}

spec fn Draft.follows(self, routes: Routes) -> Bool {
  every corner, strip in @strips {
    @ground.has(corner) and routes.step(strip.from, strip.distance) == @ground.at(corner)
  }
}

// Only this corner has changed.
spec fn is_put(was: Draft, now: Draft, corner: Point) -> Bool {
  now.ground.area() == was.ground.area()
    and now.ground.has(corner)
    and now.touched.has(corner)
    and every other: Point { other == corner or is_untouched(was, now, other) }
}

spec fn is_untouched(was: Draft, now: Draft, corner: Point) -> Bool {
  (not was.ground.has(corner)
      or (now.ground.has(corner) and now.ground.at(corner) == was.ground.at(corner)))
    and now.strips.get(corner) == was.strips.get(corner)
    and (now.touched.has(corner) or not was.touched.has(corner))
}

spec fn Draft.has_laid(self, corner: Point, strip: Strip, routes: Routes) -> Bool {
  @ground.has(corner)
    and routes.step(strip.from, strip.distance) == @ground.at(corner)
    and routes.depth(@ground.at(corner)) == strip.distance
    and if routes.has_choice(strip.from) {
      @strips.get(corner) == strip
    } else {
      not @strips.has(corner)
    }
}

spec fn Draft.is_rerouted(self, ground: Grid<Terrain>, routes: Routes) -> Bool {
  ground.area() == @ground.area() and every corner: Point {
    if @ground.has(corner) {
      if @strips.get(corner) is some(strip) {
        routes.step(strip.from, strip.distance) == ground.at(corner)
      } else {
        ground.at(corner) == @ground.at(corner)
      }
    }
  }
}

// Each corner is as it was, or it was free to change, and has moved along its route to the paint.
spec fn has_only_strips(
  was: Draft,
  now: Draft,
  board: Board,
  routes: Routes,
  spared: Area?,
) -> Bool {
  now.ground.area() == was.ground.area() and every corner: Point {
    is_untouched(was, now, corner)
      or (was.ground.has(corner)
        and now.touched.has(corner)
        and is_free(board, spared, corner)
        and routes.depth(now.ground.at(corner)) < routes.depth(was.ground.at(corner))
        and now.has_laid(
          corner,
          Strip { from: was.ground.at(corner), distance: routes.depth(now.ground.at(corner)) },
          routes,
        ))
  }
}

// `replaced` has the old terrain of every corner that has changed.
spec fn has_replaced(was: Draft, now: Draft, replaced: Map<Point, Terrain>) -> Bool {
  every corner: Point {
    if replaced.get(corner) is some(terrain) {
      was.ground.has(corner) and was.ground.at(corner) == terrain
    } else {
      is_untouched(was, now, corner)
    }
  }
}

spec fn is_free(board: Board, spared: Area?, corner: Point) -> Bool {
  not board.is_pinned(corner) and not (spared is some(area) and area.has(corner))
}

// Each free corner that touches this one is at most one join further from the paint.
spec fn is_in_step_all_round(
  ground: Grid<Terrain>,
  board: Board,
  routes: Routes,
  spared: Area?,
  corner: Point,
) -> Bool {
  every other: Point {
    if touch(corner, other) { is_in_step(ground, board, routes, spared, corner, other) }
  }
}

spec fn is_in_step(
  ground: Grid<Terrain>,
  board: Board,
  routes: Routes,
  spared: Area?,
  corner: Point,
  other: Point,
) -> Bool {
  if ground.has(corner)
      and ground.has(other)
      and is_free(board, spared, other)
      and routes.depth(ground.at(corner)) >= 0 {
    routes.depth(ground.at(other)) <= routes.depth(ground.at(corner)) + 1
  }
}

// Where `around` has the step to a corner that touches this one, or -1 for itself.
spec fn place_around(corner: Point, other: Point) -> Int {
  at = 3 * (other.y - corner.y + 1) + other.x - corner.x + 1
  if at < 4 { at } else if at == 4 { -1 } else { at - 1 }
}

// The corner has the paint, or what it had, or a strip that leads from that to the paint.
spec fn Draft.has_drafted(
  self,
  board: Board,
  corners: [Point],
  routes: Routes,
  corner: Point,
) -> Bool {
  @ground.has(corner) and board.ground.has(corner) and {
    (was, now) = (board.ground.at(corner), @ground.at(corner))
    if corners.has(corner) {
      now == routes.goal
        and not @strips.has(corner)
        and is_in_step_all_round(@ground, board, routes, none, corner)
    } else if now == was and not @strips.has(corner) {
      true
    } else {
      @has_laid(corner, Strip { from: was, distance: routes.depth(now) }, routes)
        and is_in_step_all_round(@ground, board, routes, none, corner)
    }
  }
}

proof fn strips_join(
  board: Board,
  corners: [Point],
  routes: Routes,
  draft: Draft,
  ground: Grid<Terrain>,
) {
  require identical(routes.set, board.set.value), draft.ground.area() == board.ground.area()
  require every corner: Point {
    if is_plain(board, corners, routes, corner) {
      draft.has_drafted(board, corners, routes, corner)
    }
  }

  require any taken: Routes {
    are_alternatives(routes, taken) and draft.is_rerouted(ground, taken)
  }

  claim lands(board, ground, corners, routes) and has_joined_strips(board, ground, corners, routes)

  prove every taken: Routes {
    if are_alternatives(routes, taken) and draft.is_rerouted(ground, taken) {
      has_joined_strips(board, ground, corners, routes)
    }
  } by {
    prove every a: Point {
      every b: Point {
        if is_plain(board, corners, routes, a)
            and is_plain(board, corners, routes, b)
            and touch(a, b)
            and board.ground.at(a) == board.ground.at(b)
            and routes.depth(board.ground.at(a)) >= 0 {
          ground.at(a) == ground.at(b) or has_join(board.set.value, ground.at(a), ground.at(b))
        }
      }
    } by {
      // Both corners are on the route that was taken from their terrain, at most a step apart.
      from = board.ground.at(a)
      (near, far) = (routes.depth(draft.ground.at(a)), routes.depth(draft.ground.at(b)))
      prove taken.step(from, near) == ground.at(a)
      prove taken.step(from, far) == ground.at(b)
      prove -1 <= near - far <= 1
      taken.steps_join(from, near, far)
    }
  }
}

// Around a piece, a strip that's n joins from the paint is at most n corners from the piece.
spec fn hugs(was: Draft, now: Draft, sources: [Point], routes: Routes, spared: Area?) -> Bool {
  if spared is some(placed) and every source in sources { placed.has(source) } {
    every corner: Point {
      if now.ground.has(corner) and not is_untouched(was, now, corner) {
        is_near(placed, corner, routes.depth(now.ground.at(corner)))
      }
    }
  }
}

spec fn is_within(plan: Plan, reach: Int) -> Bool {
  every routes in plan {
    every from: Terrain { routes.depth(from) <= reach }
  }
}

// The grounds only differ at corners that are outside the piece, and less than `reach` from it.
spec fn differs_within(was: Grid<Terrain>, now: Grid<Terrain>, placed: Area, reach: Int) -> Bool {
  now.area() == was.area() and every corner: Point {
    if was.has(corner) and now.at(corner) != was.at(corner) {
      is_near(placed, corner, reach - 1) and not placed.has(corner)
    }
  }
}

spec fn is_near(area: Area, corner: Point, margin: Int) -> Bool {
  area.left - margin <= corner.x < area.right + margin
    and area.top - margin <= corner.y < area.bottom + margin
}

// The piece's corners are as they were.
spec fn spares(was: Draft, now: Draft, placed: Area) -> Bool {
  now.ground.area() == was.ground.area() and every corner: Point {
    if was.ground.has(corner) and placed.has(corner) {
      now.ground.at(corner) == was.ground.at(corner)
    }
  }
}

// This draft goes on from `was`, and only changes corners that are free.
spec fn Draft.extends(self, was: Draft, board: Board, placed: Area) -> Bool {
  @suits(board) and spares(was, self, placed) and every corner: Point {
    if was.touched.has(corner) { @touched.has(corner) }
  }
}

spec fn are_free(board: Board, placed: Area, changes: Changes) -> Bool {
  every corner, _ in changes { is_free(board, placed, corner) }
}
