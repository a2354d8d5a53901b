// A whole map: the ground, and the layer of objects that stand on it.
import ./board { Board, adds_no_locks, is_part, keeps_locks, keeps_variant, keeps_what_fits }
import ./grid { Area, Point, is_over }
import ./object_list { ObjectList }
import ./refusal { Refusal }
import ./tile_set { Terrain, TileSet }

// `at` is the object's top left cell.
pub data Object { stamp: Text, at: Point }

pub fn Object.moved(self, right: Int, down: Int) -> Object {
  Object { ..self, at: @at.moved(right, down) }
}

pub data Level { board: Board, objects: ObjectList = ObjectList.of([]) }

// The cells that an object covers. One whose stamp has left the set stays, and covers one cell.
pub fn footprint(board: Board, object: Object) -> Area {
  picture = board.set.stamps.get(object.stamp) else return Area.at(object.at, 1, 1)
  width = picture[0].size.ceil_div(board.set.columns)
  Area.at(object.at, width, picture.size.ceil_div(board.set.rows))
}

pub spec fn are_apart(board: Board, a: Object, b: Object) -> Bool {
  every cell: Point {
    not (footprint(board, a).has(cell) and footprint(board, b).has(cell))
  }
}

pub fn Level.stamp(edit self, object: Object) {
  claim identical(@board, old @board)
  claim @objects.items()
    == if succeeds { (old @objects).items() + [object] } else { (old @objects).items() }

  area = footprint(@board, object)
  if not @board.cells.area().contains(area) { fail Refusal.off_the_map }
  if not @objects.filter(other => footprint(@board, other).overlaps(area)).is_empty() {
    fail Refusal.crowded
  }

  @objects.extend([object])
}

// Objects can only overlap if a stamp has grown since. Then this finds the one that's drawn on top.
pub fn Level.find_object(self, point: Point) -> Object? {
  @objects.filter(object => footprint(@board, object).has(point)).last()
}

// Removes the object that `find_object` finds, and returns whether there was one.
pub fn Level.remove_object(edit self, point: Point) -> Bool {
  claim identical(@board, old @board)

  @objects.remove_last_where(object => footprint(@board, object).has(point))
}

// The objects that `added` would be put over. If a stamp has grown, that can include some of them.
pub fn covered_objects(level: Level, added: [Object]) -> List<Object> {
  claim if result.is_empty() {
    every a in added {
      (every b in level.objects.items() { are_apart(level.board, a, b) })
        and every b in added { a == b or are_apart(level.board, a, b) }
    }
  }

  var cells = Set<Point>(), own = List<Object>()
  for done, object in reverse added {
    invariant every a in added[done..] {
      every cell: Point {
        if footprint(level.board, a).has(cell) { cells.has(cell) }
      }
    }

    invariant if own.is_empty() {
      every a in added[done..] {
        every b in added[done..] { a == b or are_apart(level.board, a, b) }
      }
    }

    if stands_on(level.board, object, cells) { own.push(object) }
    cells.extend(footprint(level.board, object).points())
  }

  level.objects.filter(object => stands_on(level.board, object, cells)) + own
}

fn stands_on(board: Board, object: Object, cells: Set<Point>) -> Bool {
  claim if not result {
    every cell: Point { not (footprint(board, object).has(cell) and cells.has(cell)) }
  }

  footprint(board, object).points().any(cell => cells.has(cell))
}

pub fn Level.objects_inside(self, area: Area) -> List<Object> {
  @objects.filter(object => area.contains(footprint(@board, object)))
}

// A map of just these cells, and the objects that are wholly inside them.
pub fn Level.cropped(self, area: Area) -> Level {
  claim is_copy(result, self, area)

  objects = @objects_inside(area).map(object => object.moved(-area.left, -area.top))
  Level { board: @board.cropped(area), objects: ObjectList.of(objects) }
}

pub fn Level.remove_objects_inside(edit self, area: Area) {
  claim identical(@board, old @board) and has_objects_outside(old self, self, area)

  @objects.retain(object => not area.contains(footprint(@board, object)))
}

pub spec fn is_copy(copied: Level, level: Level, area: Area) -> Bool {
  inside = level.objects.items().filter(object => area.contains(footprint(level.board, object)))
  is_part(copied.board, level.board, area)
    and are_over(copied.objects.items(), area.origin(), inside)
}

// `now` has just the objects that a copy of this area leaves out.
pub spec fn has_objects_outside(was: Level, now: Level, area: Area) -> Bool {
  now.objects.items()
    == was.objects.items().filter(object => not area.contains(footprint(was.board, object)))
}

// Whether a copy's objects are the same as these, when its top left is at `origin`.
pub spec fn are_over(own: [Object], origin: Point, objects: [Object]) -> Bool {
  own.size == objects.size and every index, object in objects {
    own[index].stamp == object.stamp and is_over(own[index].at, origin, object.at)
  }
}

pub data LostTerrain { terrain: Terrain }

// Moves the map to another version of its tile set, which has to have each terrain that's in use.
pub fn Level.use_set(edit self, take set: Frozen<TileSet>) {
  claim keeps_locks(old @board, @board) and identical(@objects, old @objects)
  claim keeps_what_fits(old @board, @board) and adds_no_locks(old @board, @board)
  claim if succeeds {
    @board.set == old set and @board.set.terrains.keys() == (old set).terrains.keys()
  } else {
    identical(self, old self)
  }

  if set.value.is_same_as(@board.set.value) { return }
  for y in 0..@board.ground.height {
    for terrain in @board.ground.row(y) {
      if not set.terrains.has(terrain) { fail LostTerrain { terrain } }
    }
  }

  @board = Board.restore(set, @board.ground, @board.cells)
}

// Moves an earlier version of the map to the set that `latest` has. A spot that needs another tile
// for that gets the one that `latest` has there, since a fresh pick could be a newer variant.
pub fn Level.catch_up(edit self, latest: Board) {
  claim if succeeds { is_caught_up(old self, latest, self) }

  before = @board.cells
  @use_set(latest.set)
  picked = @board.cells
  @board.copy_variants(latest, cell => picked.at(cell) != before.at(cell))
}

// `now` is `step` with the set of `latest`. Where it differs from `step`, it agrees with `latest`
// unless that has other corners or a lock.
pub spec fn is_caught_up(step: Level, latest: Board, now: Level) -> Bool {
  identical(now.objects, step.objects)
    and now.board.set == latest.set
    and keeps_what_fits(step.board, now.board)
    and every cell: Point {
      if step.board.cells.has(cell) and latest.cells.has(cell) and not latest.is_locked(cell) {
        now.board.cells.at(cell) == step.board.cells.at(cell)
          or keeps_variant(latest, now.board, cell)
      }
    }
}
