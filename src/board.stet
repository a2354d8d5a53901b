// The ground layer of a map: a terrain at every corner, and a tile between each four of them.
//
// The corner at a point is the top left one of the cell at that point. Cells that touch read the
// same corners, so tiles that each fit their own corners also agree with each other.
part board_pieces, board_rules

import ./grid { Area, Grid, Point, is_behind, is_over }
import ./tile_set { Corners, Extent, Terrain, TileNumber, TileSet, lacks }

pub type Cell = missing | chosen(TileNumber) | locked(TileNumber)

fn Cell.number(self) -> TileNumber? {
  claim if result is some(tile) {
    self == :chosen(tile) or self == :locked(tile)
  } else {
    self == :missing
  }

  if self is :chosen(number) | :locked(number) { number } else { none }
}

// What the user sees at a cell: a tile, or a mark with the corners of the tile that's needed.
pub type Spot = tile(TileNumber) | missing(Corners)

pub type Board {
  pub readonly set: Frozen<TileSet>,
  pub readonly ground: Grid<Terrain>,
  pub readonly cells: Grid<Cell>,
}
  claim surrounds(@ground, @cells)
  // So a copy for undo shares every row.
  claim @ground.is_sealed() and @cells.is_sealed()
  claim every point: Point {
    if @cells.has(point) {
      is_settled(@set.value, @cells.at(point), corners_of(@ground, point))
    }
  }
  claim every method {
    identical(@set, old @set) and @cells.area() == (old @cells).area()
  }
  claim every method except [unlock] { keeps_locks(old self, self) }

spec fn surrounds(ground: Grid<Terrain>, cells: Grid<Cell>) -> Bool {
  ground.width == cells.width + 1 and ground.height == cells.height + 1
}

// A locked tile may not fit, if the set has changed since it was locked. `spot` then marks it.
spec fn is_settled(set: TileSet, cell: Cell, corners: Corners) -> Bool {
  match cell {
    :missing => lacks(set, corners)
    :chosen(number) => set.fits(number, corners)
    :locked(_) => true
  }
}

pub fn corners_of(ground: Grid<Terrain>, point: Point) -> Corners {
  Corners {
    north_west: ground.at(point),
    north_east: ground.at(point.moved(1, 0)),
    south_west: ground.at(point.moved(0, 1)),
    south_east: ground.at(point.moved(1, 1)),
  }
}

pub fn Board.new(take set: Frozen<TileSet>, width: Extent, height: Extent, base: Terrain) -> Board {
  ground = Grid.filled(width + 1, height + 1, base)
  Board.restore(set, ground, Grid.filled(width, height, Cell.missing))
}

// Makes a board from parts that may have been made with another set. It keeps every tile that's
// locked or still fits, and picks the others again. That seals `cells`, but `ground` is kept as it
// is, so it has to be sealed already.
pub fn Board.restore(
  take set: Frozen<TileSet>,
  take ground: Grid<Terrain>,
  take cells: Grid<Cell>,
) -> Board {
  require ground.width == cells.width + 1, ground.height == cells.height + 1, ground.is_sealed()
  claim identical(result.ground, old ground)
  claim every point: Point {
    if (old cells).has(point)
        and is_settled((old set).value, (old cells).at(point), corners_of(old ground, point)) {
      result.cells.at(point) == (old cells).at(point)
    }
  }

  claim every point: Point {
    if result.is_locked(point) { is_locked(old cells, point) }
  }

  settle(edit cells, cells.area(), set.value, ground)
  Board { set, ground, cells }
}

pub fn Board.corners(self, point: Point) -> Corners { corners_of(@ground, point) }

pub inline fn Board.spot(self, point: Point) -> Spot {
  require @cells.has(point)
  claim if result is :missing(needed) {
    needed == @corners(point) and (lacks(@set.value, needed) or @cells.at(point) is :locked(_))
  }

  match @cells.at(point) {
    :chosen(number) => :tile(number)
    :locked(number) if @set.value.fits(number, @corners(point)) => :tile(number)
    :locked(_) | :missing => :missing(@corners(point))
  }
}

// The cells that are marked as missing, in reading order.
pub fn Board.marks(self) -> List<Point> {
  var marks = List<Point>()
  for y in 0..@cells.height {
    for x in 0..@cells.width {
      if @spot(Point { x, y }) is :missing(_) { marks.push(Point { x, y }) }
    }
  }

  marks
}

pub fn Board.count_locks(self) -> Int { @cells.area().points().count(cell => @is_locked(cell)) }

// The tile that's locked at this cell, if the set now has it with other corners.
pub fn Board.misfit_lock(self, point: Point) -> TileNumber? {
  :locked(number) = @cells.at(point) else return none
  tile = try @set.tiles.get(number)
  if tile.corners == @corners(point) { none } else { number }
}

// The highest number that a lock holds, even if the set has lost that tile, or 0 with no locks.
pub fn Board.highest_locked(self) -> Int {
  claim every point: Point {
    if @cells.has(point) and @cells.at(point) is :locked(number) { number <= result }
  }

  var highest = 0
  for y in 0..@cells.height {
    for x in 0..@cells.width {
      if @cells.at(Point { x, y }) is :locked(number) { highest = max(highest, number) }
    }
  }

  highest
}

pub fn Board.is_locked(self, point: Point) -> Bool { is_locked(@cells, point) }

fn is_locked(cells: Grid<Cell>, point: Point) -> Bool {
  cells.has(point) and cells.at(point) is :locked(_)
}

// Whether a locked tile touches this corner.
pub fn Board.is_pinned(self, corner: Point) -> Bool { is_pinned(@cells, corner) }

fn is_pinned(cells: Grid<Cell>, corner: Point) -> Bool {
  is_locked(cells, corner)
    or is_locked(cells, corner.moved(-1, 0))
    or is_locked(cells, corner.moved(0, -1))
    or is_locked(cells, corner.moved(-1, -1))
}

// Takes the corners in `area` from `proposed`, apart from pinned ones, and picks tiles to match.
pub fn Board.repaint(edit self, area: Area, proposed: Grid<Terrain>) {
  claim every corner: Point {
    if @ground.has(corner) {
      @ground.at(corner)
        == if area.has(corner) and not (old self).is_pinned(corner) {
          proposed.at(corner)
        } else {
          (old @ground).at(corner)
        }
    }
  }

  claim keeps_variants(old self, self) and adds_no_locks(old self, self)

  inside = area.within(@ground.area())
  @ground.update(inside, (corner, was) => {
    if was == proposed.at(corner) or is_pinned(@cells, corner) { was } else { proposed.at(corner) }
  })

  touched = Area { ..area, left: area.left - 1, top: area.top - 1 }

  // So only unlocked cells in `touched` can need another tile.
  prove every point: Point {
    if @cells.has(point) and (is_locked(@cells, point) or not touched.has(point)) {
      corners_of(@ground, point) == corners_of(old @ground, point)
    }
  } by {
    keeps_corners(old @ground, @ground, point)
  }

  settle(edit @cells, touched.within(@cells.area()), @set.value, @ground)
}

proof fn keeps_corners(was: Grid<Terrain>, now: Grid<Terrain>, cell: Point) {
  require now.area() == was.area(), 0 <= cell.x < was.width - 1, 0 <= cell.y < was.height - 1
  require every corner: Point {
    if is_corner_of(cell, corner) { now.at(corner) == was.at(corner) }
  }

  claim corners_of(now, cell) == corners_of(was, cell)

  prove is_corner_of(cell, cell) and is_corner_of(cell, cell.moved(1, 1))
  prove is_corner_of(cell, cell.moved(1, 0)) and is_corner_of(cell, cell.moved(0, 1))
}

// Gives each wanted cell the tile that `other` has there, if neither is locked and their corners
// are the same. `other` has the same set and size.
pub fn Board.copy_variants(edit self, other: Board, is_wanted: fn(Point) -> Bool) {
  require other.cells.area() == @cells.area()
  proved require other.set == @set
  claim identical(@ground, old @ground)
  claim has_copied(@cells, old self, other, is_wanted, @cells.height)

  var cells = @cells
  for y in 0..cells.height {
    invariant cells.is_sealed() and has_copied(cells, self, other, is_wanted, y)

    differing = @cells.differing_part(other.cells, y)
    if differing.width() == 0 { continue }
    cells.update(differing, (point, own) => {
      theirs = other.cells.at(point)
      if own != theirs and is_wanted(point) and @can_copy(other, point) { theirs } else { own }
    })
  }

  @cells = cells
}

fn Board.can_copy(self, other: Board, point: Point) -> Bool {
  not @is_locked(point) and not other.is_locked(point) and @corners(point) == other.corners(point)
}

// The rows above `y` have been copied, and the rest are as they were.
spec fn has_copied(
  now: Grid<Cell>,
  was: Board,
  other: Board,
  is_wanted: fn(Point) -> Bool,
  y: Int,
) -> Bool {
  now.area() == was.cells.area() and every point: Point {
    if was.cells.has(point) {
      now.at(point)
        == if point.y < y and was.can_copy(other, point) and is_wanted(point) {
          other.cells.at(point)
        } else {
          was.cells.at(point)
        }
    }
  }
}

// Puts the tile that the user chose in place of the one that the editor picked.
pub fn Board.choose(edit self, point: Point, number: TileNumber) {
  require not @is_locked(point), @set.value.fits(number, @corners(point))
  claim changes_only(old self, self, point) and @cells.at(point) == :chosen(number)

  replace_cell(edit @cells, point, :chosen(number))
}

// A spot that's marked has no tile to lock, and stays as it is.
pub fn Board.lock(edit self, point: Point) {
  claim changes_only(old self, self, point)
  claim if (old @cells).at(point) is :chosen(number) { @cells.at(point) == :locked(number) }

  if @cells.at(point) is :chosen(number) { replace_cell(edit @cells, point, :locked(number)) }
}

pub fn Board.unlock(edit self, point: Point) {
  claim changes_only(old self, self, point)
  claim if @cells.has(point) and (old self).spot(point) is :tile(number) {
    @cells.at(point) == :chosen(number)
  }

  if @cells.at(point) is :locked(number) {
    replace_cell(edit @cells, point, settled(@set.value, :chosen(number), @corners(point), point))
  }
}

fn replace_cell(edit cells: Grid<Cell>, point: Point, cell: Cell) {
  cells.update(Area.at(point, 1, 1), (_, _) => cell)
}

// Picks a tile for each cell in `area` that doesn't match its corners, and leaves the rest alone.
fn settle(edit cells: Grid<Cell>, area: Area, set: TileSet, ground: Grid<Terrain>) {
  proved require surrounds(ground, cells)
  claim cells.area() == (old cells).area() and cells.is_sealed()
  claim every point: Point {
    if cells.has(point) {
      if area.has(point) and not is_settled(set, (old cells).at(point), corners_of(ground, point)) {
        is_settled(set, cells.at(point), corners_of(ground, point))
          and cells.at(point) is not :locked(_)
      } else {
        cells.at(point) == (old cells).at(point)
      }
    }
  }

  cells.update(area, (point, cell) => settled(set, cell, corners_of(ground, point), point))
}

fn settled(set: TileSet, cell: Cell, corners: Corners, point: Point) -> Cell {
  claim is_settled(set, result, corners)
  claim if is_settled(set, cell, corners) { result == cell } else { result is not :locked(_) }

  match cell {
    :locked(_) => cell
    :chosen(number) if set.fits(number, corners) => cell
    else => if set.pick(corners, roll_at(point)) is some(number) {
      :chosen(number)
    } else {
      :missing
    }
  }
}

// A hash of the position, so that variants look scattered, but a stroke always gives the same ones.
fn roll_at(point: Point) -> u32 {
  var mixed = (u64.wrap(point.x) *% 0x9e3779b97f4a7c15) ^ (u64.wrap(point.y) *% 0xc2b2ae3d27d4eb4f)
  mixed = (mixed ^ (mixed >> 29)) *% 0xbf58476d1ce4e5b9
  u32(mixed >> 32)
}
