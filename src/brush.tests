import random
import ./samples {
  at, every_cell, example_text, ground_rows, joining, joining_text, marked_cells, set_from,
}
import ./strip_model { Model }
import ./tile_set { TileSet }

// Water joins sand, sand joins grass, and grass joins cliff and forest.
fn coast() -> Frozen<TileSet> { joining("gswcf", ["gs", "sw", "gc", "gf"]) }

fn dab(edit board: Board, x: Int, y: Int, terrain: Terrain) {
  paint(edit board, [at(x, y)], terrain)
}

test "water on grass gets a strip of sand" {
  var board = Board.new(coast(), 5, 4, 'g')
  dab(edit board, 2, 2, 'w')
  expect ground_rows(board) == ["gggggg", "gsssgg", "gswsgg", "gsssgg", "gggggg"]
  expect marked_cells(board) == []
}

test "grass on water gets one strip, and a cliff gets two" {
  var board = Board.new(coast(), 8, 2, 'w')
  dab(edit board, 0, 0, 'g')
  dab(edit board, 6, 0, 'c')
  expect ground_rows(board) == ["gswwsgcgs", "sswwsgggs", "wwwwsssss"]
}

test "there's no strip where the set has a direct join" {
  var board = Board.new(joining("gsw", ["gs", "sw", "gw"]), 2, 2, 'g')
  dab(edit board, 1, 1, 'w')
  expect ground_rows(board) == ["ggg", "gwg", "ggg"] and marked_cells(board) == []
}

test "a join that's half drawn shows what it lacks" {
  set = set_from(joining_text("gsw", ["gs", "sw"]) + "tile 99 gg/gw\n|..|")
  var board = Board.new(set, 2, 2, 'g')
  dab(edit board, 1, 1, 'w')
  expect marked_cells(board) == [at(1, 0), at(0, 1), at(1, 1)]
}

test "a tile of three terrains, or one that's only placed by hand, is no direct join" {
  extra = each("tile 99 gs/gw\n|..|", "tile 99 gg/gw weight 0\n|..|")
  var board = Board.new(set_from(joining_text("gsw", ["gs", "sw"]) + extra), 2, 1, 'g')
  dab(edit board, 0, 0, 'w')
  expect ground_rows(board) == ["wsg", "ssg"]
}

test "terrain that joins nothing is painted and marked" {
  var board = Board.new(joining("gsl", ["gs"]), 2, 1, 'g')
  dab(edit board, 0, 0, 'l')
  expect ground_rows(board) == ["lgg", "ggg"] and marked_cells(board) == [at(0, 0)]
}

test "of two equal routes, the terrain that's declared first makes the strip" {
  (terrains, strip) = each(("gwsm", "wsg"), ("gwms", "wmg"))
  var board = Board.new(joining(terrains, ["gs", "sw", "gm", "mw"]), 2, 1, 'g')
  dab(edit board, 0, 0, 'w')
  expect ground_rows(board)[0] == strip
}

test "beside a locked tile, the strips are made inside the paint" {
  var board = Board.new(coast(), 5, 1, 'c')
  board.lock(at(0, 0))
  paint(edit board, board.ground.area().points(), 'w')
  expect ground_rows(board) == ["ccgsww", "ccgsww"] and marked_cells(board) == []
}

test "painting on a locked tile, or off the map, leaves no beach around it" {
  var board = Board.new(coast(), 3, 3, 'g')
  board.lock(at(1, 1))
  before = copy board
  paint(edit board, Area.at(at(1, 1), 2, 2).points() + [at(-1, 0), at(4, 4)], 'w')
  expect board == before
}

test "a fill stops at a diagonal line of other terrain" {
  var board = Board.new(coast(), 3, 3, 'g')
  paint(edit board, [at(2, 0), at(1, 1), at(0, 2)], 's')
  fill(edit board, at(0, 0), 'w')
  expect ground_rows(board) == ["wwsg", "wssg", "ssgg", "gggg"]
}

test "a fill leaves an island around a locked tile" {
  var board = Board.new(coast(), 5, 3, 'g')
  board.lock(at(2, 0))
  fill(edit board, at(2, 0), 'w')
  expect ground_rows(board) == ["wsggsw", "wsggsw", "wssssw", "wwwwww"]
}

fn tile_with(set: TileSet, code: Str) -> TileNumber {
  set.tiles.keys().first_where(number => set.tiles[number].corners.code() == code)
    else panic("{code}")
}

test "a tile that's placed by hand is locked, and gets its strips" {
  var board = Board.new(coast(), 5, 1, 'g')
  shore = tile_with(board.set.value, "ws/ws")
  place(edit board, at(2, 0), shore)
  expect ground_rows(board) == ["gswsgg", "gswsgg"] and marked_cells(board) == []
  expect board.cells.at(at(2, 0)) == :locked(shore)
}

test "a tile whose own corners don't join is still placed as it is" {
  var board = Board.new(
    set_from(joining_text("gsw", ["gs", "sw"]) + "tile 99 gw/gw weight 0\n|..|"),
    3,
    1,
    'g',
  )
  place(edit board, at(0, 0), 99)
  expect ground_rows(board) == ["gwsg", "gwsg"] and board.spot(at(0, 0)) == :tile(99)
}

test "a tile isn't placed on a locked one, or against one that disagrees" {
  var board = Board.new(coast(), 3, 3, 'g')
  board.lock(at(1, 1))
  before = copy board
  (point, code) = each((at(1, 1), "gg/gg"), (at(2, 2), "sg/gg"), (at(0, 1), "ww/ww"))
  expect place(edit board, point, tile_with(before.set.value, code)) fails Refusal.blocked_by_lock
  expect board == before
}

test "any tile of the coast can be placed on any terrain without a mark" {
  set = coast()
  var board = Board.new(set, 7, 7, each('g', 's', 'w', 'c'))
  place(edit board, at(3, 3), each(1..=set.tiles.size))
  expect marked_cells(board) == []
}

type Place = Int where 0 <= it < 7
type Kind = Int where 0 <= it < 5
type Span = Int where 1 <= it <= 3
type Step = stroke(Place, Place, Span, Kind) | lock(Place, Place) | unlock(Place, Place)

// The terrains on the way from one of the coast's terrains to another, with both ends.
fn way(from: Terrain, to: Terrain) -> List<Terrain> {
  for line in ["wsgc", "wsgf", "cgf", "cgsw", "fgsw", "fgc"] {
    letters = line.char_list()
    if letters.find(from) is some(start) and letters.find(to) is some(end) and start <= end {
      return copy letters[start..=end]
    }
  }

  panic("the coast joins all of its terrains")
}

// Checks that putting any changed corner one step back would break a join or undo the paint.
fn expect_no_needless_strip(before: Board, after: Board, stroke: Area) {
  for corner in after.ground.area().points() {
    (was, now) = (before.ground.at(corner), after.ground.at(corner))
    if was == now or stroke.has(corner) { continue }
    neighbors = Area.at(corner, 1, 1).grown(1).within(after.ground.area()).points()
    expect neighbors.any(other => way(way(now, was)[1], after.ground.at(other)).size > 2)
  }
}

// Checks that each corner of the stroke has the paint, unless a locked tile is too near for that.
fn expect_painted(board: Board, stroke: Area, terrain: Terrain) {
  pins = board.ground.area().points().filter(corner => board.is_pinned(corner))
  for corner in stroke.within(board.ground.area()).points() {
    has_room = pins.all(pin => {
      not Area.at(pin, 1, 1).grown(way(board.ground.at(pin), terrain).size - 2).has(corner)
    })

    expect (board.ground.at(corner) == terrain) == has_room
  }
}

test "with all of its joins drawn, the coast never has a mark" (base: Kind, steps: List<Step>) {
  var board = Board.new(coast(), 7, 7, Char("gswcf"[base]))
  for step in steps {
    before = copy board
    match step {
      :lock(x, y) => board.lock(at(x, y))
      :unlock(x, y) => board.unlock(at(x, y))
      :stroke(x, y, span, kind) => {
        (stroke, terrain) = (Area.at(at(x, y), span, span), Char("gswcf"[kind]))
        paint(edit board, stroke.points(), terrain)
        expect_painted(board, stroke, terrain)
        expect_no_needless_strip(before, board, stroke)
      }
    }

    expect marked_cells(board) == []
  }
}

// Whether a locked tile is too near this cell for the strips that the tile would need.
fn is_crowded(board: Board, cell: Point, number: TileNumber) -> Bool {
  pins = board.ground.area().points().filter(corner => board.is_pinned(corner))
  for index, corner in Area.at(cell, 2, 2).points() {
    routes = Routes.to(board.set.value, board.set.tiles[number].corners.list()[index])
    for pin in pins {
      joins = routes.distance(board.ground.at(pin)) else panic("all of the terrains are joined")
      if Area.at(corner, 1, 1).grown(joins - 1).has(pin) { return true }
    }
  }

  false
}

test "with one chain between any two terrains, dabs, fills and tiles leave no mark" (seed: Int) {
  var rng = random.new(seed)
  letters = "gswcfmd".char_list()
  pairs = List.filled_by(6, index => "{letters[index + 1]}{letters[max(index - rng.below(3), 0)]}")
  set = joining("gswcfmd", pairs.map(pair => pair[..]))
  var board = Board.new(set, 12, 12, letters[rng.below(7)])
  for _ in 0..40 {
    (cell, terrain) = (at(rng.below(12), rng.below(12)), letters[rng.below(7)])
    square = Area.at(cell, 1, 1).grown(rng.below(4))
    number = 1 + rng.below(set.tiles.size)
    match rng.below(6) {
      0 => board.lock(cell)
      1 => for each in square.within(board.cells.area()).points() { board.unlock(each) }
      2 => fill(edit board, cell, terrain)
      3 => paint(edit board, square.points(), terrain)
      else => if not board.is_locked(cell) and not is_crowded(board, cell, number) {
        place(edit board, cell, number)
      }
    }

    expect marked_cells(board) == []
  }
}

type Pair = (Kind, Kind)

test "whichever joins a set has, paint lands and locks hold" (pairs: Set<Pair>, steps: List<Step>) {
  names = pairs.filter_map(((a, b)) => {
    if a < b { "{Char("gswcf"[a])}{Char("gswcf"[b])}" } else { none }
  })

  var board = Board.new(joining("gswcf", names.map(name => name[..])), 7, 7, 'g')
  for step in steps {
    before = copy board
    match step {
      :lock(x, y) => board.lock(at(x, y))
      :unlock(x, y) => board.unlock(at(x, y))
      :stroke(x, y, span, kind) => {
        paint(edit board, Area.at(at(x, y), span, span).points(), Char("gswcf"[kind]))
        locked = every_cell(before).filter(point => before.is_locked(point))
        expect locked.all(point => board.spot(point) == before.spot(point))
        expect not locked.is_empty() or board.ground.at(at(x, y)) == Char("gswcf"[kind])
      }
    }
  }
}

test "the example set lacks only its two diagonal cliffs" {
  set = set_from(example_text())
  var board = Board.new(set, 1, 1, 'g'), lacking = List<Text>()
  for pair in ["gs", "sw", "gc"] {
    for bits in 0..16 {
      for index, corner in board.ground.area().points() {
        paint(edit board, [corner], Char(pair[(bits >> index) & 1]))
      }

      if board.spot(at(0, 0)) is :missing(corners) { lacking.push(corners.code()) }
    }
  }

  expect lacking == ["gc/cg", "cg/gc"]
}

test "placing a tile changes no variant whose corners stay" {
  before = Board.new(coast(), 7, 7, 'g')
  var board = copy before
  place(edit board, at(3, 3), each(1..=before.set.tiles.size))
  for cell in every_cell(board) {
    if cell != at(3, 3) and board.corners(cell) == before.corners(cell) {
      expect board.spot(cell) == before.spot(cell)
    }
  }
}

// A map of dabs, which has no clash if the set has one chain between any two terrains.
fn draw_dabs(edit rng: random.Rng, set: Frozen<TileSet>) -> Board {
  terrains = set.terrains.keys()
  var board = Board.new(set, 10, 10, terrains[rng.below(terrains.size)])
  for _ in 0..rng.below(12) {
    square = Area.at(at(rng.below(11), rng.below(11)), 1, 1).grown(rng.below(3))
    paint(edit board, square.points(), terrains[rng.below(terrains.size)])
  }

  board
}

// Some part of a map of 10x10, and a place for it on another.
fn draw_piece(edit rng: random.Rng, source: Board) -> (Board, Point) {
  (width, height) = (1 + rng.below(6), 1 + rng.below(6))
  places = List.filled_by(2, _ => at(rng.below(11 - width), rng.below(11 - height)))
  (source.cropped(Area.at(places[0], width, height)), places[1])
}

test "with one chain between any two terrains, a paste leaves no mark, and no needless strip" (
  seed: Int,
) {
  var rng = random.new(seed)
  var letters = "gswcfmd".char_list()
  rng.shuffle(edit letters)
  pairs = List.filled_by(6, index => "{letters[index + 1]}{letters[max(index - rng.below(3), 0)]}")
  set = joining("gswcfmd", pairs.map(pair => pair[..]))
  for _ in 0..8 {
    (before, source) = (draw_dabs(edit rng, set), draw_dabs(edit rng, set))
    (piece, origin) = draw_piece(edit rng, source)
    var board = copy before
    paste(edit board, piece, origin)
    expect marked_cells(board) == [] and board.cropped(piece.area_at(origin)) == piece

    // One join further back, a strip would be too many joins from some corner of the piece.
    corners = piece.area_at(origin).corners()
    for corner in board.ground.area().points_outside(corners) {
      (was, now) = (before.ground.at(corner), board.ground.at(corner))
      if was == now { continue }
      back = Routes.to(set.value, Routes.to(set.value, now).on_the_way(was, 1))
      expect corners.points().any(own => {
        room = max((own.x - corner.x).abs(), (own.y - corner.y).abs())
        back.distance(board.ground.at(own)) is some(joins) and joins > room
      })
    }
  }
}

test "with one chain between any two terrains, a mirror leaves no mark" (seed: Int) {
  var rng = random.new(seed), board = draw_dabs(edit rng, coast())
  for _ in 0..8 {
    (piece, origin) = draw_piece(edit rng, board)
    corners = piece.area_at(origin).corners()
    reshape(edit board, corners, board.ground.mirrored(corners))
    expect marked_cells(board) == []
  }
}

// Changes corners at random, wherever that leaves no clash.
fn roughen(edit rng: random.Rng, edit board: Board) {
  terrains = board.set.terrains.keys()
  var ground = copy board.ground
  for _ in 0..2000 {
    corner = at(rng.below(11), rng.below(11))
    was = ground.at(corner)
    ground.put(corner, terrains[rng.below(terrains.size)])
    near = Area.at(corner.moved(-1, -1), 2, 2).within(board.cells.area()).points()
    if clashes.count(board.set.value, ground, near) > 0 { ground.put(corner, was) }
  }

  board.repaint(ground.area(), ground)
}

test "with tiles of three terrains, a piece lands whole, and leaves no mark where it came from" (
  seed: Int,
) {
  var rng = random.new(seed), text = joining_text("gswc", ["gs", "sw", "gc"])
  for number in 900..990 {
    [a, b, c, d] = List.filled_by(4, _ => Char("gswc"[rng.below(4)])) else panic("there are four")
    if Set.of([a, b, c, d]).size > 2 { text.add("tile {number} {a}{b}/{c}{d}\n|..|\n") }
  }

  var before = draw_dabs(edit rng, set_from(text))
  roughen(edit rng, edit before)
  before.lock(at(rng.below(10), rng.below(10)))
  home = at(rng.below(8), rng.below(8))
  piece = before.cropped(Area.at(home, 3, 3))
  for origin in [home, at(rng.below(8), rng.below(8))] {
    if before.lock_changed_by_piece(piece, origin) is not none { continue }
    var board = copy before
    paste(edit board, piece, origin)
    expect board.cropped(piece.area_at(origin)).ground == piece.ground
    model = Model.new(before)
    expect model.clashes(board.ground) <= model.clashes(model.paste(piece, origin, []).ground)
    expect origin != home or marked_cells(board) == []
  }
}

// A map with these corners, whose set has these tiles as well as those for grass, sand and water.
fn with_junctions(codes: [Str], rows: [Str]) -> Board {
  var text = joining_text("gsw", ["gs", "sw"])
  for index, code in codes { text.add("tile {900 + index} {code}\n|..|\n") }
  var ground = Grid.filled(rows[0].size, rows.size, 'g')
  for corner in ground.area().points() { ground.put(corner, Char(rows[corner.y][corner.x])) }
  var board = Board.new(set_from(text), ground.width - 1, ground.height - 1, 'g')
  board.repaint(ground.area(), ground)
  board
}

test "a strip that cuts through a tile of three terrains goes on until nothing clashes" {
  var board = with_junctions(["gg/sw", "gs/ws"], ["ggggs", "ggsws"])
  expect marked_cells(board) == []
  paste(edit board, Board.new(board.set, 1, 1, 'w'), at(0, 0))
  expect ground_rows(board) == ["wwsgs", "wwsgs"] and marked_cells(board) == []
}

test "a piece whose edge has grass beside water gets a tile that has them too" {
  source = with_junctions(["gg/sw", "gs/ws"], ["ggs", "sws"])
  var board = Board.new(source.set, 4, 1, 'w')
  paste(edit board, source.cropped(Area.at(at(1, 0), 1, 1)), at(3, 0))
  expect ground_rows(board) == ["wsggs", "wssws"] and marked_cells(board) == []
}

test "if no tile of the set can go beside a piece, it lands and the spot is marked" {
  piece = with_junctions(["gs/ws"], ["gs", "ws"])
  var board = Board.new(piece.set, 2, 1, 's')
  paste(edit board, piece, at(1, 0))
  expect ground_rows(board) == ["sgs", "sws"] and marked_cells(board) == [at(0, 0)]
}
