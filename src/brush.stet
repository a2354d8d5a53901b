// Painting terrain, with strips of other terrain where the set has no direct join.
//
// The idea is that corners which touch may differ by one join at most. So a corner that's n corners
// from the paint is brought to within n joins of it, and paint that's near a locked tile gives way.
// Where the set has several equally short chains of joins, the strips take the one that leaves the
// fewest clashes.
//
// This module only proposes corners. The board picks the tiles, and keeps its own rules.
import ./board { Board, adds_no_locks, is_corner_of, keeps_locks, keeps_variant, keeps_variants }
import ./clashes { is_cell, is_no_worse, surround }
import ./grid { Area, Grid, Point }
import ./routes { Routes, are_alternatives }
import ./tile_set { Terrain, TileNumber, has_join }

// Paints these corners. Any that are off the map or pinned by a lock are left out.
pub fn paint(edit board: Board, corners: [Point], terrain: Terrain) {
  claim keeps_locks(old board, board) and keeps_variants(old board, board)
  claim adds_no_locks(old board, board) and identical(board.set, old board.set)
  claim is_no_worse(board.set.value, board.ground, painted_plainly(old board, corners, terrain))
  claim lands(old board, board.ground, corners, Routes.to((old board).set.value, terrain))
  claim has_joined_strips(
    old board,
    board.ground,
    corners,
    Routes.to((old board).set.value, terrain),
  )

  routes = Routes.to(board.set.value, terrain)
  draft = Draft.of_paint(board, corners, terrain, routes)
  ground = draft.with_fewest_clashes(board, routes)
  proof strips_join(board, corners, routes, draft, ground)
  board.repaint(draft.touched, ground)
  proof clashes.same_corners_tie(board.set.value, board.ground, ground, [])
}

// Each of these corners that's free has the paint, unless it's too near a locked tile.
spec fn lands(board: Board, ground: Grid<Terrain>, corners: [Point], routes: Routes) -> Bool {
  every corner in corners {
    if is_plain(board, corners, routes, corner) {
      ground.has(corner) and ground.at(corner) == routes.goal
    }
  }
}

// Rule 5: two corners that touch and had one terrain, which a chain joins to the paint, still have
// one terrain, or two that join directly.
spec fn has_joined_strips(
  board: Board,
  ground: Grid<Terrain>,
  corners: [Point],
  routes: Routes,
) -> Bool {
  ground.area() == board.ground.area() and every a: Point {
    every b: Point {
      if is_plain(board, corners, routes, a)
          and is_plain(board, corners, routes, b)
          and touch(a, b)
          and board.ground.at(a) == board.ground.at(b)
          and routes.depth(board.ground.at(a)) >= 0 {
        ground.at(a) == ground.at(b) or has_join(board.set.value, ground.at(a), ground.at(b))
      }
    }
  }
}

// This corner is on the map, and no lock holds it or keeps the paint off it.
spec fn is_plain(board: Board, corners: [Point], routes: Routes, corner: Point) -> Bool {
  board.ground.has(corner)
    and not board.is_pinned(corner)
    and not (corners.has(corner) and gives_way(board, routes, corner))
}

// A locked tile is too near this corner for the strips that would join it to the paint.
spec fn gives_way(board: Board, routes: Routes, corner: Point) -> Bool {
  opaque
  any pin: Point {
    board.ground.has(pin)
      and board.is_pinned(pin)
      and gap(pin, corner) < routes.depth(board.ground.at(pin))
  }
}

spec fn gap(a: Point, b: Point) -> Int { max(max(a.x - b.x, b.x - a.x), max(a.y - b.y, b.y - a.y)) }

spec fn touch(a: Point, b: Point) -> Bool { -1 <= a.x - b.x <= 1 and -1 <= a.y - b.y <= 1 }

// The ground that `paint` would leave if strips always went by the terrains that are declared
// first.
fn painted_plainly(board: Board, corners: [Point], terrain: Terrain) -> Grid<Terrain> {
  Draft.of_paint(board, corners, terrain, Routes.to(board.set.value, terrain)).ground
}

// Paints the whole patch of one terrain that this corner is in.
pub fn fill(edit board: Board, start: Point, terrain: Terrain) {
  claim keeps_locks(old board, board) and keeps_variants(old board, board)
  claim adds_no_locks(old board, board) and identical(board.set, old board.set)
  claim any patch: List<Point> {
    patch.has(start)
      and is_covered_in((old board).ground, patch, (old board).ground.at(start))
      and is_no_worse(board.set.value, board.ground, painted_plainly(old board, patch, terrain))
      and lands(old board, board.ground, patch, Routes.to((old board).set.value, terrain))
      and has_joined_strips(
        old board,
        board.ground,
        patch,
        Routes.to((old board).set.value, terrain),
      )
  }

  original = board.ground.at(start)
  var patch: List<Point> = [start]
  var is_found = Grid.filled(board.ground.width, board.ground.height, false)
  is_found.put(start, true)
  var next = 0
  while next < patch.size {
    invariant patch.has(start) and is_covered_in(board.ground, patch, original)

    for (right, down) in beside {
      corner = patch[next].moved(right, down)
      if board.ground.has(corner)
          and board.ground.at(corner) == original
          and not is_found.at(corner) {
        is_found.put(corner, true)
        patch.push(corner)
      }
    }

    next += 1
  }

  paint(edit board, patch, terrain)
}

spec fn is_covered_in(ground: Grid<Terrain>, corners: [Point], terrain: Terrain) -> Bool {
  every corner in corners { ground.has(corner) and ground.at(corner) == terrain }
}

// A fill doesn't leak through a diagonal line.
const beside = [(0, -1), (-1, 0), (1, 0), (0, 1)]

// The cell is locked, or shares a corner with a locked tile that has another terrain there.
pub data BlockedByLock {}

// Puts down one particular tile and locks it, with whatever strips its corners need.
pub fn place(edit board: Board, point: Point, number: TileNumber) {
  claim keeps_locks(old board, board) and identical(board.set, old board.set)
  claim every other: Point {
    if other != point and board.is_locked(other) { (old board).is_locked(other) }
  }

  claim every other: Point { other == point or keeps_variant(old board, board, other) }
  claim if succeeds {
    board.cells.at(point) == :locked(number) and board.spot(point) == :tile(number)
  } else {
    identical(board, old board) and touches_lock(board, point)
  }

  claim if succeeds {
    plain =
      Draft.of_tile(old board, point, number).surrounded_plainly(old board, Area.at(point, 2, 2))
    is_no_worse(board.set.value, board.ground, plain)
  }

  draft = Draft.of_tile(board, point, number).surrounded_best(board, Area.at(point, 2, 2))
  board.repaint(draft.touched, draft.ground)
  proof clashes.same_corners_tie(board.set.value, board.ground, draft.ground, [])
  board.choose(point, number)
  board.lock(point)
}

spec fn touches_lock(board: Board, cell: Point) -> Bool {
  any corner: Point { is_corner_of(cell, corner) and board.is_pinned(corner) }
}

fn Draft.of_tile(board: Board, point: Point, number: TileNumber) -> Draft {
  claim if succeeds { result.suits(board) } else { touches_lock(board, point) }

  if board.is_locked(point) { fail BlockedByLock {} }
  terrains = board.set.tiles[number].corners.list()
  area = Area.at(point, 2, 2)
  var draft = Draft { ground: board.ground, touched: area }
  for index, corner in area.points() {
    if board.is_pinned(corner) and board.ground.at(corner) != terrains[index] {
      fail BlockedByLock {}
    }

    draft.put(corner, terrains[index])
  }

  draft
}

// The routes to each terrain of a tile.
type Plan = List<Routes>

fn Draft.first_plan(self, board: Board, tile: Area) -> Plan {
  claim every routes in result { identical(routes.set, board.set.value) }

  goals = Set.of(tile.points().map(corner => @ground.at(corner))).keys()
  goals.map(goal => Routes.to(board.set.value, goal))
}

// The ground that `place` would leave if strips always went by the terrains that are declared
// first.
fn Draft.surrounded_plainly(self, board: Board, tile: Area) -> Grid<Terrain> {
  @surrounded(board, tile, @first_plan(board, tile)).ground
}

fn with_routes(plan: Plan, at: Int, routes: Routes) -> Plan {
  var changed = copy plan
  changed[at] = routes
  changed
}

// This draft with strips around the tile whose corners are `tile`, by the routes that leave the
// fewest clashes. One corner's strips can cover another's, so each trial lays them all again.
fn Draft.surrounded_best(self, board: Board, tile: Area) -> Draft {
  proved require @suits(board)
  claim result.suits(board)
  claim @surrounded_plainly(board, tile) returns _
  claim is_no_worse(board.set.value, result.ground, @surrounded_plainly(board, tile))

  set = board.set.value
  var plan = @first_plan(board, tile), best = @surrounded(board, tile, plan)
  spec plain = best.ground

  // These cells have every corner that a strip can cover, whichever routes it takes.
  reach = longest_in(plan)
  cells = tile.grown(reach).within(board.cells.area()).points()

  for at in 0..plan.size {
    invariant every routes in plan { identical(routes.set, set) }
    invariant is_within(plan, reach) and best.suits(board) and is_no_worse(set, best.ground, plain)
    invariant @surrounded(board, tile, plan) returns _
      and identical(best, @surrounded(board, tile, plan))

    routes = plan[at].avoiding_clashes(set, best.strip_ends, trial => {
      clashes.count(set, @surrounded(board, tile, with_routes(plan, at, trial)).ground, cells)
    })

    prove identical(with_routes(plan, at, plan[at]), plan)
    spec was = best.ground
    spec is_kept = identical(routes, plan[at])
    prove every cell in cells { is_cell(@ground, cell) }
    prove differs_within(@ground, was, tile, reach)
    prove clashes.count(set, was, cells) returns _ or is_kept
    prove is_kept
      or clashes.count(set, @surrounded(board, tile, with_routes(plan, at, routes)).ground, cells)
        < clashes.count(set, was, cells)
    plan = with_routes(plan, at, routes)
    prove is_within(plan, reach)
    best = @surrounded(board, tile, plan)
    prove differs_within(@ground, was, tile, reach)
      and differs_within(@ground, best.ground, tile, reach)
    prove clashes.differ_only_at(best.ground, was, cells)
    proof clashes.other_cells_cancel(set, best.ground, was, cells)
    prove if is_kept { identical(best.ground, was) }
    prove is_kept or clashes.count(set, best.ground, cells) returns _
    prove is_kept or clashes.among(set, best.ground, cells) < clashes.among(set, was, cells)
    prove is_no_worse(set, best.ground, was)
    proof clashes.stays_no_worse(set, best.ground, was, plain)
  }

  best
}

fn longest_in(plan: Plan) -> Int {
  claim is_within(plan, result)

  var longest = 0
  for routes in plan { longest = max(longest, routes.longest()) }
  longest
}

spec fn is_within(plan: Plan, reach: Int) -> Bool {
  every routes in plan {
    every from: Terrain { routes.depth(from) <= reach }
  }
}

// The grounds only differ at corners that are less than `reach` from the tile's.
spec fn differs_within(was: Grid<Terrain>, now: Grid<Terrain>, tile: Area, reach: Int) -> Bool {
  now.area() == was.area() and every corner: Point {
    if was.has(corner) and now.at(corner) != was.at(corner) { is_near(tile, corner, reach - 1) }
  }
}

spec fn is_near(area: Area, corner: Point, margin: Int) -> Bool {
  area.left - margin <= corner.x < area.right + margin
    and area.top - margin <= corner.y < area.bottom + margin
}

// One corner of a strip, which is `distance` joins from the paint on the route from `from`.
data Strip { from: Terrain, distance: Int }

type Draft {
  ground: Grid<Terrain>,
  touched: Area,
  // The corners that another route could change.
  strips: Map<Point, Strip> = Map(),
  // The terrains that those strips join to the paint, in the order that they were met.
  strip_ends: Set<Terrain> = Set(),
}

// The board would take all of this draft, since it only changes corners that are free to change.
spec fn Draft.suits(self, board: Board) -> Bool {
  @ground.area() == board.ground.area() and every corner: Point {
    if @strips.has(corner)
        or (@ground.has(corner) and @ground.at(corner) != board.ground.at(corner)) {
      @ground.has(corner) and @touched.has(corner) and not board.is_pinned(corner)
    }
  }
}

spec fn Draft.follows(self, routes: Routes) -> Bool {
  every corner, strip in @strips {
    @ground.has(corner) and routes.step(strip.from, strip.distance) == @ground.at(corner)
  }
}

// The corner has the paint, or what it had, or a strip that leads from that to the paint.
spec fn Draft.has_drafted(
  self,
  board: Board,
  corners: [Point],
  routes: Routes,
  corner: Point,
) -> Bool {
  @ground.has(corner) and board.ground.has(corner) and {
    (was, now) = (board.ground.at(corner), @ground.at(corner))
    if corners.has(corner) {
      now == routes.goal
        and not @strips.has(corner)
        and is_edged(@ground, board, routes, none, corner)
    } else if now == was and not @strips.has(corner) {
      true
    } else {
      @has_laid(corner, Strip { from: was, distance: routes.depth(now) }, routes)
        and is_edged(@ground, board, routes, none, corner)
    }
  }
}

// Each free corner that touches this one is at most one join further from the paint.
spec fn is_edged(
  ground: Grid<Terrain>,
  board: Board,
  routes: Routes,
  spared: Area?,
  corner: Point,
) -> Bool {
  every other: Point {
    if touch(corner, other) { is_in_step(ground, board, routes, spared, corner, other) }
  }
}

spec fn is_in_step(
  ground: Grid<Terrain>,
  board: Board,
  routes: Routes,
  spared: Area?,
  corner: Point,
  other: Point,
) -> Bool {
  if ground.has(corner)
      and ground.has(other)
      and is_free(board, spared, other)
      and routes.depth(ground.at(corner)) >= 0 {
    routes.depth(ground.at(other)) <= routes.depth(ground.at(corner)) + 1
  }
}

proof fn strips_join(
  board: Board,
  corners: [Point],
  routes: Routes,
  draft: Draft,
  ground: Grid<Terrain>,
) {
  require identical(routes.set, board.set.value), draft.ground.area() == board.ground.area()
  require every corner: Point {
    if is_plain(board, corners, routes, corner) {
      draft.has_drafted(board, corners, routes, corner)
    }
  }

  require any taken: Routes {
    are_alternatives(routes, taken) and draft.is_rerouted(ground, taken)
  }

  claim lands(board, ground, corners, routes) and has_joined_strips(board, ground, corners, routes)

  prove every taken: Routes {
    if are_alternatives(routes, taken) and draft.is_rerouted(ground, taken) {
      has_joined_strips(board, ground, corners, routes)
    }
  } by {
    prove every a: Point {
      every b: Point {
        if is_plain(board, corners, routes, a)
            and is_plain(board, corners, routes, b)
            and touch(a, b)
            and board.ground.at(a) == board.ground.at(b)
            and routes.depth(board.ground.at(a)) >= 0 {
          ground.at(a) == ground.at(b) or has_join(board.set.value, ground.at(a), ground.at(b))
        }
      }
    } by {
      // Both corners are on the route that was taken from their terrain, at most a step apart.
      from = board.ground.at(a)
      (near, far) = (routes.depth(draft.ground.at(a)), routes.depth(draft.ground.at(b)))
      prove taken.step(from, near) == ground.at(a)
      prove taken.step(from, far) == ground.at(b)
      prove -1 <= near - far <= 1
      taken.steps_join(from, near, far)
    }
  }
}

fn Draft.of_paint(board: Board, corners: [Point], terrain: Terrain, routes: Routes) -> Draft {
  proved require terrain == routes.goal
  claim result.suits(board) and result.follows(routes)
  claim every corner: Point {
    if is_plain(board, corners, routes, corner) {
      result.has_drafted(board, corners, routes, corner)
    }
  }

  targets = corners.filter(corner => board.ground.has(corner) and not board.is_pinned(corner))
  first = targets.first() else return Draft {
    ground: board.ground,
    touched: Area { left: 0, top: 0, right: 0, bottom: 0 },
  }

  var bounds = Area.at(first, 1, 1)
  for corner in targets { bounds = bounds.including(corner) }

  limits = limits_near_locks(board, bounds, routes)
  var draft = Draft { ground: board.ground, touched: bounds }
  for done, corner in targets {
    invariant draft.suits(board) and draft.follows(routes)
    invariant every other: Point {
      if is_plain(board, corners, routes, other) {
        not draft.strips.has(other)
          and draft.ground.at(other)
            == if targets[..done].has(other) { terrain } else { board.ground.at(other) }
      }
    }

    if limits.get(corner) is some(strip) {
      draft.lay(corner, strip, routes)
    } else {
      draft.put(corner, terrain)
    }
  }

  draft.add_strips(board, targets, routes)
  draft
}

fn Draft.put(edit self, corner: Point, terrain: Terrain) {
  claim is_put(old self, self, corner) and @ground.at(corner) == terrain and not @strips.has(corner)

  @ground.put(corner, terrain)
  @touched = @touched.including(corner)
  _ = @strips.swap_remove(corner)
}

fn Draft.lay(edit self, corner: Point, strip: Strip, routes: Routes) {
  claim is_put(old self, self, corner) and @has_laid(corner, strip, routes)

  @put(corner, routes.on_the_way(strip.from, strip.distance))
  if routes.has_choice(strip.from) {
    @strips[corner] = strip
    @strip_ends.add(strip.from)
  }
}

// Only this corner has changed.
spec fn is_put(was: Draft, now: Draft, corner: Point) -> Bool {
  now.ground.area() == was.ground.area()
    and now.ground.has(corner)
    and now.touched.has(corner)
    and every other: Point { other == corner or is_untouched(was, now, other) }
}

spec fn is_untouched(was: Draft, now: Draft, corner: Point) -> Bool {
  (not was.ground.has(corner)
      or (now.ground.has(corner) and now.ground.at(corner) == was.ground.at(corner)))
    and now.strips.get(corner) == was.strips.get(corner)
    and (now.touched.has(corner) or not was.touched.has(corner))
}

spec fn Draft.has_laid(self, corner: Point, strip: Strip, routes: Routes) -> Bool {
  @ground.has(corner)
    and routes.step(strip.from, strip.distance) == @ground.at(corner)
    and routes.depth(@ground.at(corner)) == strip.distance
    and if routes.has_choice(strip.from) {
      @strips.get(corner) == strip
    } else {
      not @strips.has(corner)
    }
}

// This draft's ground, with its strips on the routes that leave the fewest clashes.
fn Draft.with_fewest_clashes(self, board: Board, routes: Routes) -> Grid<Terrain> {
  proved require @follows(routes), identical(routes.set, board.set.value)
  claim result.area() == @ground.area() and every corner: Point {
    if @ground.has(corner) and not @strips.has(corner) { result.at(corner) == @ground.at(corner) }
  }

  claim is_no_worse(board.set.value, result, @ground)
  claim any taken: Routes {
    are_alternatives(routes, taken) and @is_rerouted(result, taken)
  }

  // The strips cover the same corners by any shortest route, so only those need another look.
  cells = @cells_with_strips()
  best = routes.avoiding_clashes(board.set.value, @strip_ends, trial => {
    clashes.count(board.set.value, @rerouted(trial), cells)
  })

  ground = @rerouted(best)
  proof clashes.other_cells_cancel(board.set.value, ground, @ground, cells)
  prove if @rerouted(routes) returns _ {
    clashes.among(board.set.value, @rerouted(routes), cells)
      == clashes.among(board.set.value, @ground, cells)
  } by {
    clashes.same_corners_tie(board.set.value, @rerouted(routes), @ground, cells)
  }

  ground
}

// The ground as it would be if the strips had been laid by these routes.
fn Draft.rerouted(self, routes: Routes) -> Grid<Terrain> {
  claim @is_rerouted(result, routes)

  var ground = @ground
  for corner, strip in @strips {
    invariant ground.area() == @ground.area() and every other: Point {
      if @ground.has(other) {
        if @strips.get(other) is some(laid) and not _rest.has(other) {
          routes.step(laid.from, laid.distance) == ground.at(other)
        } else {
          ground.at(other) == @ground.at(other)
        }
      }
    }

    ground.put(corner, routes.on_the_way(strip.from, strip.distance))
  }

  ground
}

spec fn Draft.is_rerouted(self, ground: Grid<Terrain>, routes: Routes) -> Bool {
  ground.area() == @ground.area() and every corner: Point {
    if @ground.has(corner) {
      if @strips.get(corner) is some(strip) {
        routes.step(strip.from, strip.distance) == ground.at(corner)
      } else {
        ground.at(corner) == @ground.at(corner)
      }
    }
  }
}

fn Draft.cells_with_strips(self) -> List<Point> {
  claim result.all_distinct(cell => cell)
  claim every cell in result { is_cell(@ground, cell) }
  claim every corner, _ in @strips { surround(@ground, result, corner) }

  on_map = Area { left: 0, top: 0, right: @ground.width - 1, bottom: @ground.height - 1 }
  var cells = Set<Point>()
  for corner, _ in @strips {
    invariant every cell in cells { is_cell(@ground, cell) }
    invariant every done, _ in @strips {
      _rest.has(done) or every cell: Point {
        if is_cell(@ground, cell) and is_corner_of(cell, done) { cells.has(cell) }
      }
    }

    cells.extend(Area.at(corner.moved(-1, -1), 2, 2).within(on_map).points())
  }

  cells.keys()
}

// This draft with strips around the tile whose corners are `tile`.
fn Draft.surrounded(self, board: Board, tile: Area, plan: Plan) -> Draft {
  claim if @suits(board) { result.suits(board) }
  claim every reach: Int {
    if is_within(plan, reach) { differs_within(@ground, result.ground, tile, reach) }
  }

  var draft = self
  for corner in tile.points() {
    invariant every reach: Int {
      if is_within(plan, reach) { differs_within(@ground, draft.ground, tile, reach) }
    }

    routes =
      plan.first_where(each => each.goal == @ground.at(corner)) else panic("it's in the plan")
    draft.add_strips(board, [corner], routes, spared: tile)
  }

  draft
}

// Works outward from `sources`, and brings each corner to within one join of those it touches.
fn Draft.add_strips(
  edit self,
  board: Board,
  sources: [Point],
  routes: Routes,
  spared: Area? = none,
) {
  claim has_only_strips(old self, self, board, routes, spared)
  claim hugs(old self, self, sources, routes, spared)
  claim every corner: Point {
    if sources.has(corner) or not is_untouched(old self, self, corner) {
      is_edged(@ground, board, routes, spared, corner)
    }
  }

  before = @ground
  var waiting = Deque<Point>()
  for done, source in sources {
    invariant waiting.items() == sources[..done]

    waiting.push_back(source)
  }

  while waiting.pop_front() is some(corner) {
    invariant has_only_strips(old self, self, board, routes, spared)
    invariant every other in waiting.items() {
      sources.has(other) or not is_untouched(old self, self, other)
    }

    invariant hugs(old self, self, sources, routes, spared)
    invariant every other: Point {
      if sources.has(other) or not is_untouched(old self, self, other) {
        waiting.items().has(other) or is_edged(@ground, board, routes, spared, other)
      }
    }

    allowed = 1 + (routes.distance(@ground.at(corner)) else continue)
    for done, (right, down) in around {
      invariant has_only_strips(old self, self, board, routes, spared)
      invariant every other in waiting.items() {
        sources.has(other) or not is_untouched(old self, self, other)
      }

      invariant sources.has(corner) or not is_untouched(old self, self, corner)
      invariant hugs(old self, self, sources, routes, spared)
      invariant @ground.has(corner) and routes.depth(@ground.at(corner)) == allowed - 1
      invariant every other: Point {
        if other != corner and (sources.has(other) or not is_untouched(old self, self, other)) {
          waiting.items().has(other) or is_edged(@ground, board, routes, spared, other)
        }
      }

      invariant every other: Point {
        if touch(corner, other) and place_around(corner, other) < done {
          is_in_step(@ground, board, routes, spared, corner, other)
        }
      }

      neighbor = corner.moved(right, down)
      if not @ground.has(neighbor) { continue }
      if routes.distance(@ground.at(neighbor)) is some(far) and far > allowed {
        if board.is_pinned(neighbor) or (spared is some(area) and area.has(neighbor)) { continue }
        @lay(neighbor, Strip { from: before.at(neighbor), distance: allowed }, routes)
        waiting.push_back(neighbor)
      }
    }
  }
}

// Each corner is as it was, or it was free to change, and has moved along its route to the paint.
spec fn has_only_strips(
  was: Draft,
  now: Draft,
  board: Board,
  routes: Routes,
  spared: Area?,
) -> Bool {
  now.ground.area() == was.ground.area() and every corner: Point {
    is_untouched(was, now, corner)
      or (was.ground.has(corner)
        and now.touched.has(corner)
        and is_free(board, spared, corner)
        and routes.depth(now.ground.at(corner)) < routes.depth(was.ground.at(corner))
        and now.has_laid(
          corner,
          Strip { from: was.ground.at(corner), distance: routes.depth(now.ground.at(corner)) },
          routes,
        ))
  }
}

// Around a tile, a strip that's n joins from the paint is at most n corners from the tile.
spec fn hugs(was: Draft, now: Draft, sources: [Point], routes: Routes, spared: Area?) -> Bool {
  if spared is some(tile) and every source in sources { tile.has(source) } {
    every corner: Point {
      if now.ground.has(corner) and not is_untouched(was, now, corner) {
        is_near(tile, corner, routes.depth(now.ground.at(corner)))
      }
    }
  }
}

spec fn is_free(board: Board, spared: Area?, corner: Point) -> Bool {
  not board.is_pinned(corner) and not (spared is some(area) and area.has(corner))
}

// Corners that are diagonal share a tile too.
const around = [(-1, -1), (0, -1), (1, -1), (-1, 0), (1, 0), (-1, 1), (0, 1), (1, 1)]

// Where `around` has the step to a corner that touches this one, or -1 for itself.
spec fn place_around(corner: Point, other: Point) -> Int {
  at = 3 * (other.y - corner.y + 1) + other.x - corner.x + 1
  if at < 4 { at } else if at == 4 { -1 } else { at - 1 }
}

// For each corner in `area` that's too near a locked tile to take the paint, returns the strip
// nearest to the paint that leaves room for the others between them.
fn limits_near_locks(board: Board, area: Area, routes: Routes) -> Map<Point, Strip> {
  claim every corner, _ in result { gives_way(board, routes, corner) }

  var limits = Map<Point, Strip>()
  for pin in area.grown(routes.longest()).within(board.ground.area()).points() {
    if not board.is_pinned(pin) { continue }
    terrain = board.ground.at(pin)
    far = routes.distance(terrain) else continue
    for corner in Area.at(pin, 1, 1).grown(far - 1).within(area).points() {
      needed = far - max((corner.x - pin.x).abs(), (corner.y - pin.y).abs())
      if limits.get(corner) is some(limit) and limit.distance >= needed { continue }
      limits[corner] = Strip { from: terrain, distance: needed }
    }
  }

  limits
}
