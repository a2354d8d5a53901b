// Which chain a strip takes, where several are equally short.
import ./board { Board }
import ./brush
import ./grid { Area }
import ./map_file
import ./samples {
  at, every_cell, example_text, ground_rows, island_text, marked_cells, sea_cliffs_text, set_from,
}
import ./tile_set { Extent }

fn field(width: Extent, height: Extent, is_sand_first: Bool = false) -> Board {
  Board.new(set_from(sea_cliffs_text(is_sand_first)), width, height, 'g')
}

fn island() -> Board {
  map_file.decode(island_text(), set_from(sea_cliffs_text())).board
}

// Paints as the editor does, with the cursor at x,y and a brush of `size` by `size` tiles.
fn dab(edit board: Board, x: Int, y: Int, terrain: Terrain, size: Int = 1) {
  brush.paint(edit board, Area.at(at(x, y), 2, 2).grown(size / 2).points(), terrain)
}

fn sandy_pond() -> Board {
  var board = field(8, 5)
  dab(edit board, 2, 2, 's', size: 3)
  dab(edit board, 2, 2, 'w')
  board
}

const wider_pond: List<Text> = [
  "ggggggggg", "gsssssggg", "gswwwsggg", "gswwwsggg", "gsssssggg", "ggggggggg",
]

test "a sandy pond that's widened keeps its beach" {
  var board = sandy_pond()
  dab(edit board, 3, 2, 'w')
  expect ground_rows(board) == wider_pond and marked_cells(board) == []
}

test "so does one that's widened with a tile by hand" {
  var board = sandy_pond()
  brush.place(edit board, at(3, 2), 6)
  expect ground_rows(board) == wider_pond and marked_cells(board) == []
  expect board.cells.at(at(3, 2)) == :locked(6)
}

test "so does the island's pond" {
  var board = island(), rows = ground_rows(board)
  dab(edit board, 16, 11, 'w')
  rows[10] = "wwwsgggggggggggssssggggggswww"
  rows[11] = "wwwsggggggggggsswwsggggggswww"
  expect ground_rows(board) == rows and marked_cells(board) == []
}

test "a dab of grass anywhere on the island leaves no clash" {
  before = island()
  for cell in every_cell(before) {
    var board = copy before
    dab(edit board, cell.x, cell.y, 'g')

    // Only grass and water, and sand and cliff, have no direct join.
    for mark in marked_cells(board) {
      terrains = board.corners(mark).list()
      expect not (terrains.has('g') and terrains.has('w'))
      expect not (terrains.has('s') and terrains.has('c'))
    }
  }
}

test "water near a cliff gets a sea cliff, though sand is declared first" {
  var board = field(9, 5, is_sand_first: true)
  dab(edit board, 2, 2, 'c', size: 3)
  dab(edit board, 6, 2, 'w')
  expect ground_rows(board)
    == ["gggggggggg", "gccccccccg", "gcccccwwcg", "gcccccwwcg", "gccccccccg", "gggggggggg"]
  expect marked_cells(board) == []
}

test "if neither chain leaves a clash, the shore is the terrain that's declared first" {
  (is_sand_first, shore) = each((false, "c"), (true, "s"))
  var board = field(8, 5, is_sand_first)
  dab(edit board, 2, 2, 'w')
  rows = ["ggggggggg", "g####gggg", "g#ww#gggg", "g#ww#gggg", "g####gggg", "ggggggggg"]
  expect ground_rows(board) == rows.map(row => row.replace("#", shore))
}

test "where a beach has to meet a sea cliff, the paint lands and the clashes are marked" {
  var board = field(11, 5)
  dab(edit board, 2, 2, 's', size: 3)
  dab(edit board, 8, 2, 'c', size: 3)
  dab(edit board, 5, 2, 'w')
  expect ground_rows(board) == [
    "gggggggggggg", "gssssccccccg", "gsssswwccccg", "gsssswwccccg", "gssssccccccg", "gggggggggggg",
  ]
  expect marked_cells(board) == [at(4, 0), at(4, 1), at(4, 3), at(4, 4)]
}

test "a tile that's placed too near a locked one for a strip leaves marks between them" {
  var board = Board.new(set_from(example_text()), 7, 3, 'g')
  board.lock(at(1, 1))
  brush.place(edit board, at(3, 1), 6)
  expect board.is_locked(at(1, 1)) and board.cells.at(at(3, 1)) == :locked(6)
  expect marked_cells(board) == [at(2, 0), at(2, 1), at(2, 2)]
}

test "a fill leaves a beach around a locked tile that has sand" {
  var board = field(5, 3)
  brush.paint(edit board, [at(2, 1)], 's')
  board.lock(at(2, 1))
  brush.fill(edit board, at(0, 0), 'w')
  expect ground_rows(board) == ["wwsssw", "wssgsw", "wsggsw", "wssssw"]
  expect marked_cells(board) == []
}
