// The corners that a stroke proposes, and how its strips are laid.
part of brush

// One corner of a strip, which is `distance` joins from the paint on the route from `from`.
data Strip { from: Terrain, distance: Int }

type Draft {
  ground: Grid<Terrain>,
  touched: Area,
  // The corners that another route could change.
  strips: Map<Point, Strip> = Map(),
  // The terrains that those strips join to the paint, in the order that they were met.
  strip_ends: Set<Terrain> = Set(),
}

fn Draft.of_paint(board: Board, corners: [Point], terrain: Terrain, routes: Routes) -> Draft {
  proved require terrain == routes.goal
  claim result.suits(board) and result.follows(routes)
  claim every corner: Point {
    if is_plain(board, corners, routes, corner) {
      result.has_drafted(board, corners, routes, corner)
    }
  }

  targets = corners.filter(corner => board.ground.has(corner) and not board.is_pinned(corner))
  first = targets.first() else return Draft {
    ground: board.ground,
    touched: Area { left: 0, top: 0, right: 0, bottom: 0 },
  }

  var bounds = Area.at(first, 1, 1)
  for corner in targets { bounds = bounds.including(corner) }

  limits = limits_near_locks(board, bounds, routes)
  var draft = Draft { ground: board.ground, touched: bounds }
  for done, corner in targets {
    invariant draft.suits(board) and draft.follows(routes)
    invariant every other: Point {
      if is_plain(board, corners, routes, other) {
        not draft.strips.has(other)
          and draft.ground.at(other)
            == if targets[..done].has(other) { terrain } else { board.ground.at(other) }
      }
    }

    if limits.get(corner) is some(strip) {
      draft.lay(corner, strip, routes)
    } else {
      draft.put(corner, terrain)
    }
  }

  draft.add_strips(board, targets, routes)
  draft
}

fn Draft.put(edit self, corner: Point, terrain: Terrain) {
  claim is_put(old self, self, corner) and @ground.at(corner) == terrain and not @strips.has(corner)

  @ground.put(corner, terrain)
  @touched = @touched.including(corner)
  _ = @strips.swap_remove(corner)
}

fn Draft.lay(edit self, corner: Point, strip: Strip, routes: Routes) {
  claim is_put(old self, self, corner) and @has_laid(corner, strip, routes)

  @put(corner, routes.on_the_way(strip.from, strip.distance))
  if routes.has_choice(strip.from) {
    @strips[corner] = strip
    @strip_ends.add(strip.from)
  }
}

// This draft's ground, with its strips on the routes that leave the fewest clashes.
fn Draft.with_fewest_clashes(self, board: Board, routes: Routes) -> Grid<Terrain> {
  proved require @follows(routes), identical(routes.set, board.set.value)
  claim result.area() == @ground.area() and every corner: Point {
    if @ground.has(corner) and not @strips.has(corner) { result.at(corner) == @ground.at(corner) }
  }

  claim is_no_worse(board.set.value, result, @ground)
  claim any taken: Routes {
    are_alternatives(routes, taken) and @is_rerouted(result, taken)
  }

  // The strips cover the same corners by any shortest route, so only those need another look.
  cells = @cells_with_strips()
  best = routes.avoiding_clashes(board.set.value, @strip_ends, trial => {
    clashes.count(board.set.value, @rerouted(trial), cells)
  })

  ground = @rerouted(best)
  proof clashes.other_cells_cancel(board.set.value, ground, @ground, cells)
  prove if @rerouted(routes) returns _ {
    clashes.among(board.set.value, @rerouted(routes), cells)
      == clashes.among(board.set.value, @ground, cells)
  } by {
    clashes.same_corners_tie(board.set.value, @rerouted(routes), @ground, cells)
  }

  ground
}

// The ground as it would be if the strips had been laid by these routes.
fn Draft.rerouted(self, routes: Routes) -> Grid<Terrain> {
  claim @is_rerouted(result, routes)

  var ground = @ground
  for corner, strip in @strips {
    invariant ground.area() == @ground.area() and every other: Point {
      if @ground.has(other) {
        if @strips.get(other) is some(laid) and not _rest.has(other) {
          routes.step(laid.from, laid.distance) == ground.at(other)
        } else {
          ground.at(other) == @ground.at(other)
        }
      }
    }

    ground.put(corner, routes.on_the_way(strip.from, strip.distance))
  }

  ground
}

fn Draft.cells_with_strips(self) -> List<Point> {
  claim result.all_distinct(cell => cell)
  claim every cell in result { is_cell(@ground, cell) }
  claim every corner, _ in @strips { surround(@ground, result, corner) }

  on_map = Area { left: 0, top: 0, right: @ground.width - 1, bottom: @ground.height - 1 }
  var cells = Set<Point>()
  for corner, _ in @strips {
    invariant every cell in cells { is_cell(@ground, cell) }
    invariant every done, _ in @strips {
      _rest.has(done) or every cell: Point {
        if is_cell(@ground, cell) and is_corner_of(cell, done) { cells.has(cell) }
      }
    }

    cells.extend(Area.at(corner.moved(-1, -1), 2, 2).within(on_map).points())
  }

  cells.keys()
}

// Works outward from `sources`, and brings each corner to within one join of those it touches.
fn Draft.add_strips(
  edit self,
  board: Board,
  sources: [Point],
  routes: Routes,
  spared: Area? = none,
) {
  claim has_only_strips(old self, self, board, routes, spared)
  claim hugs(old self, self, sources, routes, spared)
  claim every corner: Point {
    if sources.has(corner) or not is_untouched(old self, self, corner) {
      is_in_step_all_round(@ground, board, routes, spared, corner)
    }
  }

  // What each strip has replaced. A piece calls this for every corner of its edge, so a copy of the
  // ground would cost far more than the strips do.
  var replaced = Map<Point, Terrain>()
  var waiting = Deque<Point>()
  for done, source in sources {
    invariant waiting.items() == sources[..done]

    waiting.push_back(source)
  }

  while waiting.pop_front() is some(corner) {
    invariant has_only_strips(old self, self, board, routes, spared)
    invariant every other in waiting.items() {
      sources.has(other) or not is_untouched(old self, self, other)
    }

    invariant hugs(old self, self, sources, routes, spared)
    invariant has_replaced(old self, self, replaced)
    invariant every other: Point {
      if sources.has(other) or not is_untouched(old self, self, other) {
        waiting.items().has(other) or is_in_step_all_round(@ground, board, routes, spared, other)
      }
    }

    allowed = 1 + (routes.distance(@ground.at(corner)) else continue)
    for done, (right, down) in around {
      invariant has_only_strips(old self, self, board, routes, spared)
      invariant every other in waiting.items() {
        sources.has(other) or not is_untouched(old self, self, other)
      }

      invariant sources.has(corner) or not is_untouched(old self, self, corner)
      invariant hugs(old self, self, sources, routes, spared)
      invariant has_replaced(old self, self, replaced)
      invariant @ground.has(corner) and routes.depth(@ground.at(corner)) == allowed - 1
      invariant every other: Point {
        if other != corner and (sources.has(other) or not is_untouched(old self, self, other)) {
          waiting.items().has(other) or is_in_step_all_round(@ground, board, routes, spared, other)
        }
      }

      invariant every other: Point {
        if touch(corner, other) and place_around(corner, other) < done {
          is_in_step(@ground, board, routes, spared, corner, other)
        }
      }

      neighbor = corner.moved(right, down)
      if not @ground.has(neighbor) { continue }
      if routes.distance(@ground.at(neighbor)) is some(far) and far > allowed {
        if board.is_pinned(neighbor) or (spared is some(area) and area.has(neighbor)) { continue }
        from = replaced.get_or_insert(neighbor, @ground.at(neighbor))
        @lay(neighbor, Strip { from, distance: allowed }, routes)
        waiting.push_back(neighbor)
      }
    }
  }
}

// Corners that are diagonal share a tile too.
const around = [(-1, -1), (0, -1), (1, -1), (-1, 0), (1, 0), (-1, 1), (0, 1), (1, 1)]

// For each corner in `area` that's too near a locked tile to take the paint, returns the strip
// nearest to the paint that leaves room for the others between them.
fn limits_near_locks(board: Board, area: Area, routes: Routes) -> Map<Point, Strip> {
  claim every corner, _ in result { gives_way(board, routes, corner) }

  var limits = Map<Point, Strip>()
  for pin in area.grown(routes.longest()).within(board.ground.area()).points() {
    if not board.is_pinned(pin) { continue }
    terrain = board.ground.at(pin)
    far = routes.distance(terrain) else continue
    for corner in Area.at(pin, 1, 1).grown(far - 1).within(area).points() {
      needed = far - max((corner.x - pin.x).abs(), (corner.y - pin.y).abs())
      if limits.get(corner) is some(limit) and limit.distance >= needed { continue }
      limits[corner] = Strip { from: terrain, distance: needed }
    }
  }

  limits
}
