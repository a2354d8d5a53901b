// Painting terrain, with strips of other terrain where the set has no direct join.
//
// The idea is that corners which touch may differ by one join at most. So a corner that's n corners
// from the paint is brought to within n joins of it, and paint that's near a locked tile gives way.
// Where the set has several equally short chains of joins, the strips take the one that leaves the
// fewest clashes.
//
// This module only proposes corners. The board picks the tiles, and keeps its own rules.
import ./board { Board, adds_no_locks, keeps_locks, keeps_variant, keeps_variants }
import ./clashes
import ./grid { Area, Grid, Point }
import ./routes { Routes }
import ./tile_set { Terrain, TileNumber }

// Paints these corners. Any that are off the map or pinned by a lock are left out.
pub fn paint(edit board: Board, corners: [Point], terrain: Terrain) {
  claim keeps_locks(old board, board) and keeps_variants(old board, board)
  claim adds_no_locks(old board, board) and identical(board.set, old board.set)

  targets = corners.filter(corner => board.ground.has(corner) and not board.is_pinned(corner))
  first = targets.first() else return
  var bounds = Area.at(first, 1, 1)
  for corner in targets { bounds = bounds.including(corner) }

  routes = Routes.to(board.set.value, terrain)
  limits = limits_near_locks(board, bounds, routes)
  var draft = Draft { ground: board.ground, touched: bounds }
  for corner in targets {
    if limits.get(corner) is some(strip) {
      draft.lay(strip, routes)
    } else {
      draft.put(corner, terrain)
    }
  }

  draft.add_strips(board, targets, routes)

  // The strips cover the same corners by any shortest route, so only those need another look.
  cells = draft.cells_with_strips(board)
  best = routes.avoiding_clashes(board.set.value, draft.strip_ends(), trial => {
    clashes.count(board.set.value, draft.rerouted(trial), cells)
  })

  board.repaint(draft.touched, draft.rerouted(best))
}

// Paints the whole patch of one terrain that this corner is in.
pub fn fill(edit board: Board, start: Point, terrain: Terrain) {
  claim keeps_locks(old board, board) and keeps_variants(old board, board)
  claim adds_no_locks(old board, board) and identical(board.set, old board.set)

  original = board.ground.at(start)
  var patch: List<Point> = [start]
  var is_found = Grid.filled(board.ground.width, board.ground.height, false)
  is_found.put(start, true)
  var next = 0
  while next < patch.size {
    for (right, down) in beside {
      corner = patch[next].moved(right, down)
      if board.ground.has(corner)
          and board.ground.at(corner) == original
          and not is_found.at(corner) {
        is_found.put(corner, true)
        patch.push(corner)
      }
    }

    next += 1
  }

  paint(edit board, patch, terrain)
}

// A fill doesn't leak through a diagonal line.
const beside = [(0, -1), (-1, 0), (1, 0), (0, 1)]

// The cell is locked, or shares a corner with a locked tile that has another terrain there.
pub data BlockedByLock {}

// Puts down one particular tile and locks it, with whatever strips its corners need.
pub fn place(edit board: Board, point: Point, number: TileNumber) {
  claim keeps_locks(old board, board) and identical(board.set, old board.set)
  claim every other: Point {
    if other != point and board.is_locked(other) { (old board).is_locked(other) }
  }

  claim every other: Point { other == point or keeps_variant(old board, board, other) }
  claim if succeeds {
    board.cells.at(point) == :locked(number) and board.spot(point) == :tile(number)
  } else {
    identical(board, old board)
  }

  if board.is_locked(point) { fail BlockedByLock {} }
  terrains = board.set.tiles[number].corners.list()
  area = Area.at(point, 2, 2)
  var draft = Draft { ground: board.ground, touched: area }
  for index, corner in area.points() {
    if board.is_pinned(corner) and board.ground.at(corner) != terrains[index] {
      fail BlockedByLock {}
    }

    draft.put(corner, terrains[index])
  }

  finished = draft.surrounded(board, area, plan_routes(board, draft, area))
  board.repaint(finished.touched, finished.ground)
  board.choose(point, number)
  board.lock(point)
}

// The routes to each terrain of the tile whose corners are `tile`. One corner's strips can cover
// another's, so each trial lays them all again.
fn plan_routes(board: Board, draft: Draft, tile: Area) -> Map<Terrain, Routes> {
  goals = Set.of(tile.points().map(corner => draft.ground.at(corner))).keys()
  var plan = Map.of(goals, goal => (goal, Routes.to(board.set.value, goal)))

  // These cells have every corner that a strip can cover, whichever routes it takes.
  var reach = 0
  for _, routes in plan { reach = max(reach, routes.longest()) }
  cells = tile.grown(reach).within(board.cells.area()).points()

  for goal in goals {
    ends = draft.surrounded(board, tile, plan).strip_ends()
    plan[goal] = plan[goal].avoiding_clashes(board.set.value, ends, trial => {
      var tried = copy plan
      tried[goal] = trial
      clashes.count(board.set.value, draft.surrounded(board, tile, tried).ground, cells)
    })
  }

  plan
}

// One corner of a strip, which is `distance` joins from the paint on the route from `from`.
data Strip { corner: Point, from: Terrain, distance: Int }

type Draft {
  ground: Grid<Terrain>,
  touched: Area,
  // The strips that another route could change, in the order that they were laid.
  strips: List<Strip> = [],
}

fn Draft.put(edit self, corner: Point, terrain: Terrain) {
  @ground.put(corner, terrain)
  @touched = @touched.including(corner)
}

fn Draft.lay(edit self, strip: Strip, routes: Routes) {
  @put(strip.corner, routes.on_the_way(strip.from, strip.distance))
  if routes.has_choice(strip.from) { @strips.push(strip) }
}

// The terrains that the strips join to the paint.
fn Draft.strip_ends(self) -> Set<Terrain> { Set.of(@strips.map(strip => strip.from)) }

// The ground as it would be if the strips had been laid by these routes.
fn Draft.rerouted(self, routes: Routes) -> Grid<Terrain> {
  var ground = @ground
  for strip in @strips {
    ground.put(strip.corner, routes.on_the_way(strip.from, strip.distance))
  }

  ground
}

fn Draft.cells_with_strips(self, board: Board) -> List<Point> {
  var cells = Set<Point>()
  for strip in @strips {
    cells.extend(Area.at(strip.corner.moved(-1, -1), 2, 2).within(board.cells.area()).points())
  }

  cells.keys()
}

// This draft with strips around the tile whose corners are `tile`.
fn Draft.surrounded(self, board: Board, tile: Area, plan: Map<Terrain, Routes>) -> Draft {
  var draft = self
  for corner in tile.points() {
    draft.add_strips(board, [corner], plan[@ground.at(corner)], spared: tile)
  }

  draft
}

// Works outward from `sources`, and brings each corner to within one join of those it touches.
fn Draft.add_strips(
  edit self,
  board: Board,
  sources: [Point],
  routes: Routes,
  spared: Area? = none,
) {
  before = @ground
  var waiting = Deque<Point>()
  for source in sources { waiting.push_back(source) }
  while waiting.pop_front() is some(corner) {
    allowed = 1 + (routes.distance(@ground.at(corner)) else continue)
    for (right, down) in around {
      neighbor = corner.moved(right, down)
      if not @ground.has(neighbor) { continue }
      if routes.distance(@ground.at(neighbor)) is some(far) and far > allowed {
        if board.is_pinned(neighbor) or (spared is some(area) and area.has(neighbor)) { continue }
        @lay(Strip { corner: neighbor, from: before.at(neighbor), distance: allowed }, routes)
        waiting.push_back(neighbor)
      }
    }
  }
}

// Corners that are diagonal share a tile too.
const around = [(-1, -1), (0, -1), (1, -1), (-1, 0), (1, 0), (-1, 1), (0, 1), (1, 1)]

// For each corner in `area` that's too near a locked tile to take the paint, returns the strip
// nearest to the paint that leaves room for the others between them.
fn limits_near_locks(board: Board, area: Area, routes: Routes) -> Map<Point, Strip> {
  var limits = Map<Point, Strip>()
  for pin in area.grown(routes.longest()).within(board.ground.area()).points() {
    if not board.is_pinned(pin) { continue }
    terrain = board.ground.at(pin)
    far = routes.distance(terrain) else continue
    for corner in Area.at(pin, 1, 1).grown(far - 1).within(area).points() {
      needed = far - max((corner.x - pin.x).abs(), (corner.y - pin.y).abs())
      if limits.get(corner) is some(limit) and limit.distance >= needed { continue }
      limits[corner] = Strip { corner, from: terrain, distance: needed }
    }
  }

  limits
}
