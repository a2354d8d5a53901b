// Which chain a strip takes, where several are equally short.
import random
import ./board { Board }
import ./brush
import ./grid { Area, Grid }
import ./map_file
import ./samples {
  at, every_cell, example_text, ground_rows, island_text, joining, joining_text, marked_cells,
  sea_cliffs_text, set_from,
}
import ./strip_model { Chain, Model, Outcome }
import ./tile_set { Extent }

fn field(width: Extent, height: Extent, is_sand_first: Bool = false) -> Board {
  Board.new(set_from(sea_cliffs_text(is_sand_first)), width, height, 'g')
}

fn island() -> Board {
  map_file.decode(island_text(), set_from(sea_cliffs_text())).board
}

// Paints as the editor does, with the cursor at x,y and a brush of `size` by `size` tiles.
fn dab(edit board: Board, x: Int, y: Int, terrain: Terrain, size: Int = 1) {
  brush.paint(edit board, Area.at(at(x, y), 2, 2).grown(size / 2).points(), terrain)
}

fn sandy_pond() -> Board {
  var board = field(8, 5)
  dab(edit board, 2, 2, 's', size: 3)
  dab(edit board, 2, 2, 'w')
  board
}

const wider_pond: List<Text> = [
  "ggggggggg", "gsssssggg", "gswwwsggg", "gswwwsggg", "gsssssggg", "ggggggggg",
]

test "a sandy pond that's widened keeps its beach" {
  var board = sandy_pond()
  dab(edit board, 3, 2, 'w')
  expect ground_rows(board) == wider_pond and marked_cells(board) == []
}

test "a sandy pond that's widened with a tile by hand keeps its beach" {
  var board = sandy_pond()
  brush.place(edit board, at(3, 2), 6)
  expect ground_rows(board) == wider_pond and marked_cells(board) == []
  expect board.cells.at(at(3, 2)) == :locked(6)
}

test "the island's pond keeps its beach when it's widened" {
  var board = island(), rows = ground_rows(board)
  dab(edit board, 16, 11, 'w')
  rows[10] = "wwwsgggggggggggssssggggggswww"
  rows[11] = "wwwsggggggggggsswwsggggggswww"
  expect ground_rows(board) == rows and marked_cells(board) == []
}

test "a dab of grass anywhere on the island leaves no clash" {
  before = island()
  for cell in every_cell(before) {
    var board = copy before
    dab(edit board, cell.x, cell.y, 'g')

    // Only grass and water, and sand and cliff, have no direct join.
    for mark in marked_cells(board) {
      terrains = board.corners(mark).list()
      expect not (terrains.has('g') and terrains.has('w'))
      expect not (terrains.has('s') and terrains.has('c'))
    }
  }
}

test "water near a cliff gets a sea cliff, though sand is declared first" {
  var board = field(9, 5, is_sand_first: true)
  dab(edit board, 2, 2, 'c', size: 3)
  dab(edit board, 6, 2, 'w')
  expect ground_rows(board)
    == ["gggggggggg", "gccccccccg", "gcccccwwcg", "gcccccwwcg", "gccccccccg", "gggggggggg"]
  expect marked_cells(board) == []
}

test "if neither chain leaves a clash, the shore is the terrain that's declared first" {
  (is_sand_first, shore) = each((false, "c"), (true, "s"))
  var board = field(8, 5, is_sand_first)
  dab(edit board, 2, 2, 'w')
  rows = ["ggggggggg", "g####gggg", "g#ww#gggg", "g#ww#gggg", "g####gggg", "ggggggggg"]
  expect ground_rows(board) == rows.map(row => row.replace("#", shore))
}

test "where a beach has to meet a sea cliff, the paint lands and the clashes are marked" {
  var board = field(11, 5)
  dab(edit board, 2, 2, 's', size: 3)
  dab(edit board, 8, 2, 'c', size: 3)
  dab(edit board, 5, 2, 'w')
  expect ground_rows(board) == [
    "gggggggggggg", "gssssccccccg", "gsssswwccccg", "gsssswwccccg", "gssssccccccg", "gggggggggggg",
  ]
  expect marked_cells(board) == [at(4, 0), at(4, 1), at(4, 3), at(4, 4)]
}

test "a tile that's placed too near a locked one for a strip leaves marks between them" {
  var board = Board.new(set_from(example_text()), 7, 3, 'g')
  board.lock(at(1, 1))
  brush.place(edit board, at(3, 1), 6)
  expect board.is_locked(at(1, 1)) and board.cells.at(at(3, 1)) == :locked(6)
  expect marked_cells(board) == [at(2, 0), at(2, 1), at(2, 2)]
}

test "a fill leaves a beach around a locked tile that has sand" {
  var board = field(5, 3)
  brush.paint(edit board, [at(2, 1)], 's')
  board.lock(at(2, 1))
  brush.fill(edit board, at(0, 0), 'w')
  expect ground_rows(board) == ["wwsssw", "wssgsw", "wsggsw", "wssssw"]
  expect marked_cells(board) == []
}

test "terrain beyond grass reaches the water by the same shore as the grass" {
  var board = Board.new(joining("gwcsf", ["gc", "gs", "cw", "sw", "gf"]), 6, 4, 'f')
  brush.paint(edit board, [at(2, 2)], 's')
  brush.paint(edit board, [at(3, 2)], 'w')
  expect ground_rows(board) == ["fgggggf", "fgsssgf", "fgswsgf", "fgsssgf", "fgggggf"]
}

test "two terrains in one dab each get their own chain" {
  var board = Board.new(joining("gwcsf", ["gc", "gs", "cw", "sw", "fc", "fs", "gf"]), 4, 3, 'g')
  board.repaint(Area.at(at(3, 0), 2, 4), Grid.filled(5, 4, 'f'))
  board.repaint(Area.at(at(0, 0), 1, 1), Grid.filled(5, 4, 's'))
  board.repaint(Area.at(at(4, 0), 1, 1), Grid.filled(5, 4, 'c'))
  brush.paint(edit board, Area.at(at(2, 0), 1, 4).points(), 'w')
  expect ground_rows(board) == ["sswcc", "gswcf", "gswcf", "gswcf"]
}

test "a long chain is judged whole, though neither of its turns helps alone" {
  // Water reaches grass by a and b, by c and d, or by c and e. Only the last suits this beach.
  set = joining("gwabcde", ["wa", "ab", "bg", "wc", "cd", "dg", "ce", "eg"])
  var board = Board.new(set, 3, 3, 'g')
  board.repaint(Area.at(at(2, 3), 1, 1), Grid.filled(4, 4, 'e'))
  brush.paint(edit board, [at(0, 0)], 'w')
  expect ground_rows(board) == ["wceg", "cceg", "eeeg", "ggeg"]
}

test "a set with half a million equal chains still paints, and by the best of them" {
  // Each terrain joins the three in the next rung.
  rungs = [
    "0", "abc", "def", "ghi", "jkl", "mno", "pqr", "stu", "vwx", "ABC", "DEF", "GHI", "JKL", "1",
  ]
  var pairs = List<Text>()
  for index in 1..rungs.size {
    for near in rungs[index - 1].chars {
      for far in rungs[index].chars { pairs.push("{near}{far}") }
    }
  }

  var board = Board.new(joining(rungs.join(""), pairs.map(pair => pair[..])), 14, 1, '1')
  board.repaint(Area.at(at(13, 0), 1, 1), Grid.filled(15, 2, 'L'))
  brush.paint(edit board, Area.at(at(0, 0), 1, 2).points(), '0')
  expect ground_rows(board) == ["0adgjmpsvADGLL1", "0adgjmpsvADGL11"]
}

test "any tile that may be picked can be placed on any terrain without a mark" {
  set = joining(each("gwcs", "gwsc", "scwg"), ["gc", "gs", "cw", "sw"])
  var board = Board.new(set, 5, 5, each('g', 'w', 'c', 's'))
  brush.place(edit board, at(2, 2), each(1..=set.tiles.size))
  expect marked_cells(board) == []
}

test "a tile whose terrains can't reach each other gets strips for each" {
  set = set_from(joining_text("gswlmn", ["gs", "sw", "lm", "mn"]) + "tile 99 wn/wn weight 0\n|..|")
  var board = Board.new(set, 5, 1, 'g')
  board.repaint(Area.at(at(3, 0), 3, 2), Grid.filled(6, 2, 'l'))
  brush.place(edit board, at(2, 0), 99)
  expect ground_rows(board) == ["gswnml", "gswnml"]
}

// A ring of terrains has two chains to its far side. More joins make more chains, or shortcuts, and
// a join that's left out makes fewer. The odd tiles may have three terrains, or be placed by hand.
fn draw_set(edit rng: random.Rng) -> Text {
  var letters = "gswcfmd".char_list()
  rng.shuffle(edit letters)
  declared = letters.map(letter => "{letter}").join("")
  rng.shuffle(edit letters)

  ring = 4 + 2 * rng.below(2)
  var pairs = List<Text>()
  for a in 0..letters.size {
    for b in 0..a {
      is_on_ring = a < ring and (a - b == 1 or a - b == ring - 1)
      odds = if is_on_ring { 19 } else if a >= ring { 5 } else { 1 }
      if rng.below(20) < odds { pairs.push("{letters[a]}{letters[b]}") }
    }
  }

  var text = joining_text(declared, pairs.map(pair => pair[..]))
  for number in 900..920 {
    rng.shuffle(edit letters)
    (a, b, c) = (letters[0], letters[1], letters[2])
    text.add(
      if number < 917 {
        "tile {number} {a}{a}/{b}{c}\n|..|\n"
      } else {
        "tile {number} {a}{b}/{a}{b} weight 0\n|..|\n"
      }
    )
  }

  text
}

// A map with patches that may clash already, and a few locks.
fn draw_board(edit rng: random.Rng, set: Frozen<TileSet>) -> Board {
  terrains = set.terrains.keys()
  var board = Board.new(set, 6, 6, terrains[rng.below(terrains.size)])
  for _ in 0..rng.below(4) {
    patch = Area.at(at(rng.below(7), rng.below(7)), 1 + rng.below(3), 1 + rng.below(3))
    board.repaint(patch, Grid.filled(7, 7, terrains[rng.below(terrains.size)]))
  }

  for _ in 0..rng.below(3) { board.lock(at(rng.below(6), rng.below(6))) }
  board
}

// Compares `after` with what the model does by each chain. `paints` are the stroke's terrains.
fn expect_best_chain(
  before: Board,
  after: Board,
  paints: [Terrain],
  by: fn(Model, Chain) -> Outcome,
) {
  model = Model.new(before)
  declared = by(model, [])

  // The terrains that are declared first are only passed over for fewer clashes.
  expect after.ground == declared.ground
    or model.clashes(after.ground) < model.clashes(declared.ground)

  // With one choice to make, no chain leaves fewer, and of those that tie it's the first.
  if Set.of(paints).keys() is [paint] {
    chains = model.chains(paint)
    if declared.reached.keys().filter(from => chains[from].size > 1) is [from] {
      grounds = chains[from].map(chain => by(model, chain).ground)
      expect after.ground == grounds.min_by(ground => model.clashes(ground))
    }
  }
}

test "whatever the set and the map, paint takes the chain with the fewest clashes" (seed: Int) {
  var rng = random.new(seed)
  set = set_from(draw_set(edit rng))
  for terrain, _ in set.terrains {
    before = draw_board(edit rng, set)
    stroke = Area.at(at(rng.below(7), rng.below(7)), 1, 1).grown(rng.below(4)).points()
    var board = copy before
    brush.paint(edit board, stroke, terrain)
    expect_best_chain(
      before,
      board,
      [terrain],
      (model, chain) => model.paint(stroke, terrain, chain),
    )
  }
}

test "a tile that's placed by hand takes the chain with the fewest clashes" (seed: Int) {
  var rng = random.new(seed)
  set = set_from(draw_set(edit rng))
  numbers = set.tiles.keys()

  // The plain tiles come first, three to a terrain.
  for number in List.filled_by(7, index => 1 + 3 * index)
      + List.filled_by(3, _ => numbers[rng.below(numbers.size)]) {
    before = draw_board(edit rng, set)
    cell = at(rng.below(6), rng.below(6))
    var board = copy before
    brush.place(edit board, cell, number) catch _ { continue }
    paints = set.tiles[number].corners.list()
    expect_best_chain(before, board, paints, (model, chain) => model.place(cell, number, chain))

    // The chains that were tried and dropped leave no trace.
    for other in every_cell(board) {
      if other != cell and board.corners(other) == before.corners(other) {
        expect board.cells.at(other) == before.cells.at(other)
      }
    }
  }
}

test "a piece that's pasted takes the chain with the fewest clashes" (seed: Int) {
  var rng = random.new(seed)
  set = set_from(draw_set(edit rng))
  for _ in 0..6 {
    (width, height) = (1 + rng.below(3), 1 + rng.below(3))
    piece = draw_board(edit rng, set).cropped(Area.at(at(1, 1), width, height))
    (before, origin) = (draw_board(edit rng, set), at(rng.below(7 - width), rng.below(7 - height)))
    if before.lock_changed_by_piece(piece, origin) is not none { continue }

    var board = copy before
    brush.paste(edit board, piece, origin)
    paints = piece.ground.area().points().map(corner => piece.ground.at(corner))
    expect_best_chain(before, board, paints, (model, chain) => model.paste(piece, origin, chain))
  }
}

test "a box that's mirrored takes the chain with the fewest clashes" (seed: Int) {
  var rng = random.new(seed)
  set = set_from(draw_set(edit rng))
  for _ in 0..6 {
    before = draw_board(edit rng, set)
    box = Area.at(at(rng.below(4), rng.below(4)), 1 + rng.below(3), 1 + rng.below(3))
    ground = before.ground.mirrored(box.corners())
    if before.lock_changed_by_ground(box.corners(), ground) is not none { continue }

    var board = copy before
    brush.reshape(edit board, box.corners(), ground)
    paints = box.corners().points().map(corner => ground.at(corner))
    expect_best_chain(before, board, paints, (model, chain) => model.mirror(box, chain))
  }
}

test "whatever clashes there are, a piece that's pasted where it stands changes nothing" (
  seed: Int,
) {
  var rng = random.new(seed)
  before = draw_board(edit rng, set_from(draw_set(edit rng)))
  for origin in Area.at(at(0, 0), 4, 4).points() {
    var board = copy before
    brush.paste(
      edit board,
      before.cropped(Area.at(origin, 1 + rng.below(3), 1 + rng.below(3))),
      origin,
    )
    expect board == before
  }
}

test "half of a sandy pond gets a beach when it's pasted, though cliff is declared first" {
  var board = field(5, 5)
  brush.paste(edit board, sandy_pond().cropped(Area.at(at(0, 0), 2, 5)), at(1, 0))
  expect ground_rows(board) == ["gggggg", "ggsssg", "ggswsg", "ggswsg", "ggsssg", "gggggg"]
}
