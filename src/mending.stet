// Rule 12, for sets with tiles of three or four terrains.
//
// Such a tile lets two terrains touch that have no direct join. If a piece's edge or a strip cuts
// through one, strips alone can leave a clash, so this looks for a few more corners to change.
part of brush

// There may be no way to mend a clash, so the search gives up after this many attempts.
const most_tries = 1000

type Changes = Map<Point, Terrain>

// Some changes, and the cells that they leave to be mended.
data Attempt { changes: Changes, clashing: List<Point> }

fn is_more_promising(a: Attempt, b: Attempt) -> Bool {
  a.changes.size + a.clashing.size < b.changes.size + b.clashing.size
}

// What to take in place of this draft, which is `bare` with its strips, or none if rule 12 asks for
// nothing or no way is found.
fn Draft.mended_if_needed(self, bare: Draft, board: Board, placed: Area) -> Draft? {
  proved require bare.suits(board), @extends(bare, board, placed)
  claim if result is some(draft) {
    draft.extends(bare, board, placed) and is_no_worse(board.set.value, draft.ground, @ground)
  }

  set = board.set.value
  cells = cells_around(board, placed, @touched.grown(1))
  if clashes.count(set, @ground, cells) == 0 { return none }
  if not has_single_chains(set) or clashes.count(set, board.ground, cells) > 0 { return none }

  // The piece may fit with no strips at all, as it does where it came from.
  mended = if clashes.count(set, bare.ground, cells) == 0 {
    Draft { ..bare, touched: @touched }
  } else {
    try @mended(board, placed, cells)
  }

  @or_better(mended, board, placed)
}

// It isn't proved that mending helps, so this checks that it has.
fn Draft.or_better(self, mended: Draft, board: Board, placed: Area) -> Draft {
  proved require @suits(board), mended.extends(self, board, placed)
  claim identical(result, self) or identical(result, mended)
  claim is_no_worse(board.set.value, result.ground, @ground)

  set = board.set.value
  cells = cells_around(board, placed, mended.touched.grown(1))
  proof clashes.other_cells_cancel(set, mended.ground, @ground, cells)
  if clashes.count(set, mended.ground, cells) < clashes.count(set, @ground, cells) {
    mended
  } else {
    self
  }
}

// Whether there's exactly one chain of joins between any two terrains.
fn has_single_chains(set: TileSet) -> Bool {
  terrains = set.terrains.keys()
  joins = terrains.sum(a => terrains.count(b => a < b and set.joins(a, b)))
  joins == terrains.size - 1 and Routes.to(set, terrains[0]).routes.size == terrains.size
}

// This draft with no clash in `cells` and no new one elsewhere, if a way can be found.
fn Draft.mended(self, board: Board, placed: Area, cells: [Point]) -> Draft? {
  proved require @suits(board)
  claim if result is some(draft) { draft.extends(self, board, placed) }

  var draft = self
  for cell in cells {
    changes = try draft.find_changes(board, placed, cell)
    for corner, terrain in changes { draft.put(corner, terrain) }
  }

  draft
}

// Finds changes that leave no clash at this cell, or beside any corner that they change. It fits
// each tile that it can at a clash, and goes on from the most promising attempt so far.
fn Draft.find_changes(self, board: Board, placed: Area, cell: Point) -> Changes? {
  claim if result is some(changes) { are_free(board, placed, changes) }

  var waiting = Heap<Attempt>()
  waiting.push(@attempt(board, cell, Map()), is_more_promising)
  for _ in 0..most_tries {
    invariant every each in waiting.unordered() { are_free(board, placed, each.changes) }

    attempt = try waiting.pop(is_more_promising)
    clash = attempt.clashing.first() else return attempt.changes
    for _, tile in board.set.tiles {
      invariant every each in waiting.unordered() { are_free(board, placed, each.changes) }

      if tile.weight == 0 { continue }
      changes = @fitting(board, placed, attempt.changes, clash, tile.corners) else continue
      waiting.push(@attempt(board, cell, changes), is_more_promising)
    }
  }

  none
}

// `made`, and the further changes that give this cell these corners, if it's free to have them.
fn Draft.fitting(
  self,
  board: Board,
  placed: Area,
  made: Changes,
  cell: Point,
  corners: Corners,
) -> Changes? {
  claim if are_free(board, placed, made) and result is some(changes) {
    are_free(board, placed, changes)
  }

  var changes = made
  for index, terrain in corners.list() {
    corner = cell.moved(index % 2, index / 2)
    if @terrain_after(made, corner) == terrain { continue }
    if placed.has(corner) or board.is_pinned(corner) or made.has(corner) { return none }
    changes[corner] = terrain
  }

  changes
}

fn Draft.attempt(self, board: Board, cell: Point, take changes: Changes) -> Attempt {
  var near = Set.of([cell])
  for corner, _ in changes {
    near.extend(Area.at(corner.moved(-1, -1), 2, 2).within(board.cells.area()).points())
  }

  Attempt { clashing: near.keys().filter(each => @would_clash(board, each, changes)), changes }
}

fn Draft.would_clash(self, board: Board, cell: Point, changes: Changes) -> Bool {
  board.set.value.is_clash(Corners {
    north_west: @terrain_after(changes, cell),
    north_east: @terrain_after(changes, cell.moved(1, 0)),
    south_west: @terrain_after(changes, cell.moved(0, 1)),
    south_east: @terrain_after(changes, cell.moved(1, 1)),
  })
}

fn Draft.terrain_after(self, changes: Changes, corner: Point) -> Terrain {
  changes.get(corner) else @ground.at(corner)
}
