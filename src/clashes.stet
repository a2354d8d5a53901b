// How many clashes a map has, and why it's enough to count them where two maps differ.
import ./board { corners_of, is_corner_of }
import ./grid { Grid, Point }
import ./tile_set { Terrain, TileSet, clashes_at }

// The number of clashes on the whole map.
pub spec fn total(set: TileSet, ground: Grid<Terrain>) -> Int { count_outside(set, ground, []) }

// Rule 8: this is the plain ground, or else it has fewer clashes.
pub spec fn is_no_worse(set: TileSet, ground: Grid<Terrain>, plain: Grid<Terrain>) -> Bool {
  are_same(ground, plain) or total(set, ground) < total(set, plain)
}

pub spec fn are_same(a: Grid<Terrain>, b: Grid<Terrain>) -> Bool {
  a.area() == b.area() and every corner: Point {
    if a.has(corner) { a.at(corner) == b.at(corner) }
  }
}

spec fn count_outside(set: TileSet, ground: Grid<Terrain>, skipped: [Point]) -> Int {
  opaque
  range_list(0, ground.height).sum(y => count_in_row(set, ground, skipped, y))
}

spec fn count_in_row(set: TileSet, ground: Grid<Terrain>, skipped: [Point], y: Int) -> Int {
  opaque
  range_list(0, ground.width).count(x => is_counted(set, ground, skipped, x, y))
}

spec fn is_counted(set: TileSet, ground: Grid<Terrain>, skipped: [Point], x: Int, y: Int) -> Bool {
  0 <= x < ground.width
    and 0 <= y < ground.height
    and is_clash(set, ground, Point { x, y })
    and not skipped.has(Point { x, y })
}

spec fn is_clash(set: TileSet, ground: Grid<Terrain>, cell: Point) -> Bool {
  is_cell(ground, cell) and clashes_at(set, corners_of(ground, cell))
}

pub spec fn is_cell(ground: Grid<Terrain>, point: Point) -> Bool {
  0 <= point.x < ground.width - 1 and 0 <= point.y < ground.height - 1
}

pub spec fn among(set: TileSet, ground: Grid<Terrain>, cells: [Point]) -> Int {
  cells.count(cell => is_clash(set, ground, cell))
}

pub fn count(set: TileSet, ground: Grid<Terrain>, cells: [Point]) -> Int {
  claim if every cell in cells { is_cell(ground, cell) } { result == among(set, ground, cells) }

  cells.count(cell => set.is_clash(corners_of(ground, cell)))
}

// The grounds are the same size, and these cells include all that touch a corner where they differ.
pub spec fn differ_only_at(a: Grid<Terrain>, b: Grid<Terrain>, cells: [Point]) -> Bool {
  a.area() == b.area() and every corner: Point {
    if a.has(corner) and a.at(corner) != b.at(corner) { surround(a, cells, corner) }
  }
}

pub spec fn surround(ground: Grid<Terrain>, cells: [Point], corner: Point) -> Bool {
  every cell: Point {
    if is_cell(ground, cell) and is_corner_of(cell, corner) { cells.has(cell) }
  }
}

proof fn other_cell_agrees(
  set: TileSet,
  a: Grid<Terrain>,
  b: Grid<Terrain>,
  cells: [Point],
  cell: Point,
) {
  require differ_only_at(a, b, cells), not cells.has(cell)
  claim is_clash(set, a, cell) == is_clash(set, b, cell)

  if is_cell(a, cell) {
    east = Point { x: cell.x + 1, y: cell.y }
    south = Point { x: cell.x, y: cell.y + 1 }
    across = Point { x: cell.x + 1, y: cell.y + 1 }
    prove a.has(east) and a.at(east) == b.at(east)
    prove a.has(south) and a.at(south) == b.at(south)
    prove a.has(across) and a.at(across) == b.at(across)
  }
}

pub proof fn other_cells_cancel(set: TileSet, a: Grid<Terrain>, b: Grid<Terrain>, cells: [Point]) {
  require differ_only_at(a, b, cells), cells.all_distinct(cell => cell)
  claim total(set, a) - total(set, b) == among(set, a, cells) - among(set, b, cells)

  total_splits(set, a, cells)
  total_splits(set, b, cells)
  prove every cell: Point {
    if not cells.has(cell) { is_clash(set, a, cell) == is_clash(set, b, cell) }
  } by {
    other_cell_agrees(set, a, b, cells, cell)
  }

  prove every y in 0..a.height {
    count_in_row(set, a, cells, y) == count_in_row(set, b, cells, y)
  } by {
    count_same(
      range_list(0, a.width),
      x => is_counted(set, a, cells, x, y),
      x => is_counted(set, b, cells, x, y),
    )
  }
}

pub proof fn same_corners_tie(set: TileSet, a: Grid<Terrain>, b: Grid<Terrain>, cells: [Point]) {
  require are_same(a, b)
  claim total(set, a) == total(set, b) and among(set, a, cells) == among(set, b, cells)

  other_cells_cancel(set, a, b, [])
  prove every cell in cells { is_clash(set, a, cell) == is_clash(set, b, cell) } by {
    other_cell_agrees(set, a, b, [], cell)
  }

  count_same(cells, cell => is_clash(set, a, cell), cell => is_clash(set, b, cell))
}

pub proof fn stays_no_worse(set: TileSet, a: Grid<Terrain>, b: Grid<Terrain>, c: Grid<Terrain>) {
  require is_no_worse(set, a, b), is_no_worse(set, b, c)
  claim is_no_worse(set, a, c)

  if are_same(a, b) { same_corners_tie(set, a, b, []) }
  if are_same(b, c) { same_corners_tie(set, b, c, []) }
}

proof fn total_splits(set: TileSet, ground: Grid<Terrain>, cells: [Point]) {
  require cells.all_distinct(cell => cell)
  claim total(set, ground) == count_outside(set, ground, cells) + among(set, ground, cells)

  if cells.last() is some(cell) {
    others = cells[..cells.size - 1]
    total_splits(set, ground, others)
    skip_one_more(set, ground, others, cell)
  }
}

proof fn skip_one_more(set: TileSet, ground: Grid<Terrain>, skipped: [Point], cell: Point) {
  require not skipped.has(cell)
  claim count_outside(set, ground, skipped)
    == count_outside(set, ground, skipped + [cell]) + Int(is_clash(set, ground, cell))

  more = skipped + [cell]
  prove every y in 0..ground.height {
    count_in_row(set, ground, skipped, y)
      == count_in_row(set, ground, more, y) + Int(y == cell.y and is_clash(set, ground, cell))
  } by {
    if y == cell.y and is_cell(ground, cell) {
      count_differs_at(
        range_list(0, ground.width),
        cell.x,
        x => is_counted(set, ground, skipped, x, y),
        x => is_counted(set, ground, more, x, y),
      )
    }
  }

  if is_cell(ground, cell) {
    sum_differs_at(
      range_list(0, ground.height),
      cell.y,
      y => count_in_row(set, ground, skipped, y),
      y => count_in_row(set, ground, more, y),
    )
  }
}
