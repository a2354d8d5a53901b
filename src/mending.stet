// Rule 12, for sets with tiles of three or four terrains.
//
// Such a tile lets two terrains touch that have no direct join. If a piece's edge or a strip cuts
// through one, strips alone can leave a clash, so this looks for a few more corners to change.
part of brush

// There may be no way to mend a clash, so the search gives up after this many attempts.
const most_tries = 1000

type Changes = Map<Point, Terrain>

// Some changes, and the cells that they leave to be mended.
data Attempt { changes: Changes, clashing: List<Point> }

fn is_more_promising(a: Attempt, b: Attempt) -> Bool {
  a.changes.size + a.clashing.size < b.changes.size + b.clashing.size
}

// This draft with strips around the piece whose corners are `piece`, mended if rule 12 needs it.
// A piece that changes nothing gets none, by rule 13.
fn Draft.edged(self, board: Board, piece: Area) -> Draft {
  proved require @suits(board)
  claim result.extends(self, board, piece)
  claim if @ground.agrees_in(board.ground, piece) {
    identical(result, self)
  } else {
    @surrounded_plainly(board, piece) returns _
      and is_no_worse(board.set.value, result.ground, @surrounded_plainly(board, piece))
  }

  if not @changes_any(board, piece) { return self }

  set = board.set.value
  best = @surrounded_best(board, piece)
  cells = cells_around(board, piece, best.touched.grown(1))
  if clashes.count(set, best.ground, cells) == 0 { return best }
  if not has_single_chains(set) or clashes.count(set, board.ground, cells) > 0 { return best }

  // The piece may fit with no strips at all, as it does where it came from.
  mended = if clashes.count(set, @ground, cells) == 0 {
    Draft { ..self, touched: best.touched }
  } else {
    best.mended(board, piece, cells) else return best
  }

  better = best.or_better(mended, board, piece)
  proof clashes.stays_no_worse(set, better.ground, best.ground, @surrounded_plainly(board, piece))
  better
}

fn Draft.changes_any(self, board: Board, area: Area) -> Bool {
  claim result == not @ground.agrees_in(board.ground, area)

  for y in area.top..area.bottom {
    for x in area.left..area.right {
      corner = Point { x, y }
      if @ground.at(corner) != board.ground.at(corner) { return true }
    }
  }

  false
}

// It isn't proved that mending helps, so this checks that it has.
fn Draft.or_better(self, mended: Draft, board: Board, piece: Area) -> Draft {
  proved require @suits(board), mended.extends(self, board, piece)
  claim identical(result, self) or identical(result, mended)
  claim is_no_worse(board.set.value, result.ground, @ground)

  set = board.set.value
  cells = cells_around(board, piece, mended.touched.grown(1))
  proof clashes.other_cells_cancel(set, mended.ground, @ground, cells)
  if clashes.count(set, mended.ground, cells) < clashes.count(set, @ground, cells) {
    mended
  } else {
    self
  }
}

// Whether there's exactly one chain of joins between any two terrains.
fn has_single_chains(set: TileSet) -> Bool {
  terrains = set.terrains.keys()
  joins = terrains.sum(a => terrains.count(b => a < b and set.joins(a, b)))
  joins == terrains.size - 1 and Routes.to(set, terrains[0]).routes.size == terrains.size
}

// This draft with no clash in `cells` and no new one elsewhere, if a way can be found.
fn Draft.mended(self, board: Board, piece: Area, cells: [Point]) -> Draft? {
  proved require @suits(board)
  claim if result is some(draft) { draft.extends(self, board, piece) }

  var draft = self
  for cell in cells {
    changes = try draft.find_changes(board, piece, cell)
    for corner, terrain in changes { draft.put(corner, terrain) }
  }

  draft
}

// Finds changes that leave no clash at this cell, or beside any corner that they change. It fits
// each tile that it can at a clash, and goes on from the most promising attempt so far.
fn Draft.find_changes(self, board: Board, piece: Area, cell: Point) -> Changes? {
  claim if result is some(changes) { are_free(board, piece, changes) }

  var waiting = Heap<Attempt>()
  waiting.push(@attempt(board, cell, Map()), is_more_promising)
  for _ in 0..most_tries {
    invariant every each in waiting.unordered() { are_free(board, piece, each.changes) }

    attempt = try waiting.pop(is_more_promising)
    clash = attempt.clashing.first() else return attempt.changes
    for _, tile in board.set.tiles {
      invariant every each in waiting.unordered() { are_free(board, piece, each.changes) }

      if tile.weight == 0 { continue }
      changes = @fitting(board, piece, attempt.changes, clash, tile.corners) else continue
      waiting.push(@attempt(board, cell, changes), is_more_promising)
    }
  }

  none
}

// `made`, and the further changes that give this cell these corners, if it's free to have them.
fn Draft.fitting(
  self,
  board: Board,
  piece: Area,
  made: Changes,
  cell: Point,
  corners: Corners,
) -> Changes? {
  claim if are_free(board, piece, made) and result is some(changes) {
    are_free(board, piece, changes)
  }

  var changes = made
  for index, terrain in corners.list() {
    corner = cell.moved(index % 2, index / 2)
    if @terrain_after(made, corner) == terrain { continue }
    if piece.has(corner) or board.is_pinned(corner) or made.has(corner) { return none }
    changes[corner] = terrain
  }

  changes
}

fn Draft.attempt(self, board: Board, cell: Point, take changes: Changes) -> Attempt {
  var near = Set.of([cell])
  for corner, _ in changes {
    near.extend(Area.at(corner.moved(-1, -1), 2, 2).within(board.cells.area()).points())
  }

  Attempt { clashing: near.keys().filter(each => @would_clash(board, each, changes)), changes }
}

fn Draft.would_clash(self, board: Board, cell: Point, changes: Changes) -> Bool {
  board.set.value.is_clash(Corners {
    north_west: @terrain_after(changes, cell),
    north_east: @terrain_after(changes, cell.moved(1, 0)),
    south_west: @terrain_after(changes, cell.moved(0, 1)),
    south_east: @terrain_after(changes, cell.moved(1, 1)),
  })
}

fn Draft.terrain_after(self, changes: Changes, corner: Point) -> Terrain {
  changes.get(corner) else @ground.at(corner)
}
