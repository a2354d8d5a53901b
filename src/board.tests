import ./samples { at, every_cell, ground_rows, joining, marked_cells }

fn meadow() -> Board { Board.new(joining("gsw", ["gs"]), 4, 3, 'g') }

fn Board.cover(edit self, area: Area, terrain: Terrain) {
  @repaint(area, Grid.filled(@ground.width, @ground.height, terrain))
}

test "a new board is covered with a mix of the base terrain's variants" {
  board = Board.new(joining("g", []), 30, 30, 'g')
  for number in 1..=3 {
    expect 250 < every_cell(board).count(point => board.spot(point) == :tile(number)) < 350
  }
}

test "one corner gets a matching tile on each side, and the other tiles stay" {
  before = meadow()
  var board = copy before
  board.cover(Area.at(at(2, 1), 1, 1), 's')
  changed = every_cell(board).filter(point => board.spot(point) != before.spot(point))
  expect changed == [at(1, 0), at(2, 0), at(1, 1), at(2, 1)]
  expect changed.map(point => match board.spot(point) {
    :tile(number) => board.set.tiles[number].corners.code()
    :missing(_) => "missing"
  }) == ["gg/gs", "gg/sg", "gs/gg", "sg/gg"]
}

test "a spot is marked with the tile that it needs, until it's painted over" {
  var board = meadow()
  board.cover(Area.at(at(0, 0), 1, 1), 'w')
  expect marked_cells(board) == [at(0, 0)]
  expect board.spot(at(0, 0)) == :missing(Corners { ..Corners.all('g'), north_west: 'w' })

  board.lock(at(0, 0))
  board.cover(Area.at(at(0, 0), 1, 1), 'g')
  expect board == meadow()
}

test "a locked tile keeps its corners until it's unlocked" {
  var board = meadow()
  board.lock(at(1, 1))
  board.cover(Area.at(at(-5, -5), 20, 20), 's')
  expect ground_rows(board) == ["sssss", "sggss", "sggss", "sssss"]
  expect board.spot(at(1, 1)) == meadow().spot(at(1, 1))

  board.unlock(at(1, 1))
  expect board.spot(at(1, 1)) == meadow().spot(at(1, 1))
  board.cover(board.ground.area(), 's')
  expect ground_rows(board) == ["sssss", "sssss", "sssss", "sssss"]
}
