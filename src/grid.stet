// Points, rectangles, and grids whose copies share their rows.

// x counts from the left and y from the top, both from 0.
pub data Point { x: Int, y: Int }

pub fn Point.moved(self, right: Int, down: Int) -> Point { Point { x: @x + right, y: @y + down } }

// Where this point is, counting from `origin`.
pub fn Point.relative_to(self, origin: Point) -> Point {
  Point { x: @x - origin.x, y: @y - origin.y }
}

// Whether a piece's point `own` is over `point`, when its top left is at `origin`.
pub spec fn is_over(own: Point, origin: Point, point: Point) -> Bool {
  point.x == origin.x + own.x and point.y == origin.y + own.y
}

// `right` and `bottom` are just outside it.
pub data Area { left: Int, top: Int, right: Int, bottom: Int }

pub fn Area.at(origin: Point, width: Int, height: Int) -> Area {
  Area { left: origin.x, top: origin.y, right: origin.x + width, bottom: origin.y + height }
}

pub fn Area.origin(self) -> Point { Point { x: @left, y: @top } }
pub fn Area.width(self) -> Int { @right - @left }
pub fn Area.height(self) -> Int { @bottom - @top }

pub fn Area.has(self, point: Point) -> Bool {
  @left <= point.x < @right and @top <= point.y < @bottom
}

pub fn Area.contains(self, other: Area) -> Bool {
  claim result
    == (@left <= other.left
      and other.right <= @right
      and @top <= other.top
      and other.bottom <= @bottom)

  other.within(self) == other
}

pub fn Area.within(self, other: Area) -> Area {
  Area {
    left: max(@left, other.left),
    top: max(@top, other.top),
    right: min(@right, other.right),
    bottom: min(@bottom, other.bottom),
  }
}

// The corners of these cells, which reach one further to the right and down.
pub fn Area.corners(self) -> Area { Area { ..self, right: @right + 1, bottom: @bottom + 1 } }

pub fn Area.overlaps(self, other: Area) -> Bool {
  common = @within(other)
  common.width() > 0 and common.height() > 0
}

pub fn Area.grown(self, margin: Int) -> Area {
  Area {
    left: @left - margin,
    top: @top - margin,
    right: @right + margin,
    bottom: @bottom + margin,
  }
}

// The smallest area that has this one and the point.
pub fn Area.including(self, point: Point) -> Area {
  Area {
    left: min(@left, point.x),
    top: min(@top, point.y),
    right: max(@right, point.x + 1),
    bottom: max(@bottom, point.y + 1),
  }
}

// In reading order.
pub fn Area.points(self) -> List<Point> {
  claim every point: Point { result.has(point) == @has(point) }
  claim result.all_distinct(point => point)

  var points = List<Point>()
  for y in @top..@bottom {
    for x in @left..@right {
      invariant every point: Point { points.has(point) == is_behind(self, x, y, point) }

      points.push(Point { x, y })
    }
  }

  points
}

pub fn Area.points_outside(self, hole: Area) -> List<Point> {
  claim every point: Point { result.has(point) == (@has(point) and not hole.has(point)) }
  claim result.all_distinct(point => point)

  @points().filter(point => not hole.has(point))
}

// Whether a loop over the rows of `area` has passed `point` when it comes to (x, y).
pub spec fn is_behind(area: Area, x: Int, y: Int, point: Point) -> Bool {
  area.has(point) and (point.y < y or (point.y == y and point.x < x))
}

// A copy costs a pointer for each row, and a change copies only the row that it's in. That's what
// makes drafts and undo cheap.
//
// term_ui handles each key in an isolated task, where every change to a Frozen copies all of it. So
// a row that's changed is kept in `edited`, where it can change again for free, until `seal` makes
// it shareable. Only compare sealed grids with `==`.
pub type Grid<T: Plain> {
  pub readonly width: Size,
  pub readonly height: Size,
  rows: List<Frozen<List<T>>>,
  // These take the place of the rows from `first_edited` on.
  edited: List<List<T>?> = [],
  first_edited: Size = 0,
}
  claim @rows.size == @height and every row in @rows { row.value.size == @width }
  claim @first_edited + @edited.size <= @height and every entry in @edited {
    if entry is some(row) { row.size == @width }
  }

pub fn Grid.filled<T: Plain>(width: Size, height: Size, value: T) -> Grid<T> {
  Grid { width, height, rows: List.filled(height, Frozen.of(List.filled(width, value))) }
}

pub fn Grid.area(self) -> Area { Area { left: 0, top: 0, right: @width, bottom: @height } }

pub fn Grid.has(self, point: Point) -> Bool { @area().has(point) }

pub inline fn Grid.row<T: Plain>(self, y: Int) -> [T] {
  if not @is_sealed() and @edited.get(y - @first_edited) is some(some(row)) { return row }
  @rows[y].value
}

pub inline fn Grid.at<T: Plain>(self, point: Point) -> T { @row(point.y)[point.x] }

pub fn Grid.is_sealed(self) -> Bool { @edited.is_empty() }

// Just this part of the grid, with its top left at 0,0.
pub fn Grid.cropped<T: Plain + Equal>(self, area: Area) -> Grid<T> {
  require @is_sealed()
  claim result.width == area.width() and result.height == area.height() and result.is_sealed()
  claim result.lies_in(self, area.origin())

  rows = @rows[area.top..area.bottom].map(row => Frozen.of(copy row.value[area.left..area.right]))
  Grid { width: area.width(), height: area.height(), rows }
}

// This grid with each row of `area` reversed.
pub fn Grid.mirrored<T: Plain + Equal>(self, area: Area) -> Grid<T> {
  require @is_sealed(), @area().contains(area)
  claim result.reflects(self, area) and result.differs_only_in(self, area)

  var rows = @rows
  for y in area.top..area.bottom {
    invariant every point: Point {
      if @has(point) {
        rows[point.y].value[point.x]
          == if area.has(point) and point.y < y {
            @rows[point.y].value[area.left + area.right - 1 - point.x]
          } else {
            @at(point)
          }
      }
    }

    rows[y].edit_value(row => row[area.left..area.right].reverse())
  }

  Grid { ..self, rows }
}

// Whether each point of `area` has what `was` has as far from the area's other side.
pub spec fn Grid.reflects<T: Plain + Equal>(self, was: Grid<T>, area: Area) -> Bool {
  every point: Point {
    every other: Point {
      if area.has(point) and are_opposite(area, point, other) {
        @has(point) and was.has(other) and @at(point) == was.at(other)
      }
    }
  }
}

spec fn are_opposite(area: Area, a: Point, b: Point) -> Bool {
  a.y == b.y and a.x - area.left == area.right - 1 - b.x
}

pub spec fn Grid.differs_only_in<T: Plain + Equal>(self, was: Grid<T>, area: Area) -> Bool {
  @area() == was.area() and every point: Point {
    if was.has(point) and not area.has(point) { @at(point) == was.at(point) }
  }
}

pub spec fn Grid.agrees_in<T: Plain + Equal>(self, other: Grid<T>, area: Area) -> Bool {
  every point: Point {
    if @has(point) and other.has(point) and area.has(point) { @at(point) == other.at(point) }
  }
}

// Whether `whole` has the same as this grid from `origin` on.
pub spec fn Grid.lies_in<T: Plain + Equal>(self, whole: Grid<T>, origin: Point) -> Bool {
  every own: Point {
    every point: Point {
      if @has(own) and is_over(own, origin, point) {
        whole.has(point) and whole.at(point) == @at(own)
      }
    }
  }
}

// The part of a row from the first point where the grids differ to the last, which may be empty.
// This is quick for a row that they still share.
pub fn Grid.differing_part<T: Plain + Equal>(self, other: Grid<T>, y: Int) -> Area {
  require @is_sealed(), other.is_sealed()
  claim result.top == y and result.bottom == y + 1
  claim every point: Point {
    if @has(point) and point.y == y and not result.has(point) { @at(point) == other.at(point) }
  }

  // Comparing slices notices a shared row. `@rows[y] == other.rows[y]` would read all of it.
  if @rows[y..=y] == other.rows[y..=y] { return Area.at(Point { x: 0, y }, 0, 1) }

  (own, theirs) = (@row(y), other.row(y))
  var left = 0, right: Int = @width
  while left < right and own[left] == theirs[left] { left += 1 }
  while left < right and own[right - 1] == theirs[right - 1] { right -= 1 }
  Area { left, top: y, right, bottom: y + 1 }
}

// Puts what `f` returns at each point of `area`, and seals the grid. A row that doesn't change is
// still shared.
pub fn Grid.update<T: Plain + Equal>(edit self, area: Area, f: fn(Point, T) -> T) {
  claim @is_sealed() and is_updated(self, old self, area, f, area.left, area.bottom)

  for y in area.top..area.bottom {
    for x in area.left..area.right {
      invariant is_updated(self, old self, area, f, x, y)

      point = Point { x, y }
      was = @at(point)
      now = call(f, point, was)
      if now != was { @put(point, now) }
    }
  }

  @seal()
}

// A claim can say that this has returned, and can't say so of `f` itself.
fn call<T: Plain>(f: fn(Point, T) -> T, point: Point, was: T) -> T { f(point, was) }

// The points that the loop has passed have what `f` returns, and the rest are as they were.
spec fn is_updated<T: Plain + Equal>(
  now: Grid<T>,
  was: Grid<T>,
  area: Area,
  f: fn(Point, T) -> T,
  x: Int,
  y: Int,
) -> Bool {
  now.area() == was.area() and every point: Point {
    if is_behind(area, x, y, point) {
      was.has(point)
        and call(f, point, was.at(point)) returns _
        and now.at(point) == call(f, point, was.at(point))
    } else {
      not was.has(point) or now.at(point) == was.at(point)
    }
  }
}

// This leaves the grid unsealed, for a caller that has more to put.
pub fn Grid.put<T: Plain>(edit self, point: Point, value: T) {
  claim @width == old @width and @height == old @height
  claim @at(point) == value
  claim every other: Point {
    if @has(other) and other != point { @at(other) == (old self).at(other) }
  }

  @make_room(point.y)
  edit entry = @edited[point.y - @first_edited]
  if entry is none { entry = copy @rows[point.y].value }
  if edit entry is some(row) { row[point.x] = value }
}

// Gives `edited` a place for this row. It doubles as it grows upward, so that rows seldom move.
fn Grid.make_room<T: Plain>(edit self, y: Int) {
  require 0 <= y < @height
  claim 0 <= y - @first_edited < @edited.size and reads_as(self, old self)

  if @is_sealed() { @first_edited = y }
  if y < @first_edited {
    first = max(y - @edited.size, 0)
    below = replace(edit @edited, List.filled(@first_edited - first, none))
    @edited.append(below)
    @first_edited = first
  }

  @edited.grow_to(y - @first_edited + 1, none)
}

pub fn Grid.seal<T: Plain>(edit self) {
  claim @is_sealed() and reads_as(self, old self)

  for at, entry in take replace(edit @edited, []) {
    if take entry is some(row) { @rows[@first_edited + at] = Frozen.of(row) }
  }

  @first_edited = 0
}

spec fn reads_as<T: Plain>(now: Grid<T>, was: Grid<T>) -> Bool {
  now.width == was.width and now.height == was.height and every point: Point {
    if was.has(point) { identical(now.at(point), was.at(point)) }
  }
}

test "a change to a copy leaves the original, and the other rows, as they were" {
  original = Grid.filled(2, 2, 0)
  var draft = copy original
  draft.put(Point { x: 1, y: 0 }, 7)
  if each(true, false) { draft.seal() }
  expect draft.at(Point { x: 1, y: 0 }) == 7 and draft.at(Point { x: 1, y: 1 }) == 0
  expect original.at(Point { x: 1, y: 0 }) == 0
}

test "an update changes just its area, and leaves the grid sealed" {
  var grid = Grid.filled(3, 2, 1)
  grid.update(Area.at(Point { x: 1, y: 1 }, 2, 1), (point, was) => was + point.x)
  expect grid.is_sealed() and grid.row(0) == [1, 1, 1] and grid.row(1) == [1, 2, 3]
}

test "the differing part of a row reaches from its first difference to its last" {
  original = Grid.filled(5, 2, 0)
  var changed = copy original
  changed.update(changed.area(), (point, _) => Int(point.y == 1 and point.x % 2 == 1))
  expect changed.differing_part(original, 0).width() == 0
  expect changed.differing_part(original, 1) == Area.at(Point { x: 1, y: 1 }, 3, 1)
}

type Place = Int where 0 <= it < 9

test "a grid has what was last put at each point, in any order of rows" (
  steps: List<(Place, Place, Bool)>,
) {
  var grid = Grid.filled(9, 9, 0), model = Map<Point, Int>()
  for at, (x, y, seals) in steps {
    grid.put(Point { x, y }, at + 1)
    model[Point { x, y }] = at + 1
    if seals { grid.seal() }
    expect grid.area().points().all(point => grid.at(point) == (model.get(point) else 0))
  }
}
