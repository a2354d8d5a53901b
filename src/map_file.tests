import ./brush
import ./grid { Area }
import ./samples { at, example_text, island_text, joining_text, marked_cells, set_from }

const tiles = joining_text("gsé", ["gs"]) + "stamp \"hut\"\n|^^|\n"

const small_map = """
  \{
    "width": 3,
    "height": 2,
    "tiles": [
      [0,2,3],
      [1,3,17]
    ],
    "objects": [
      \{"stamp":"\\"hut\\"","x":1,"y":0}
    ],
    "missing": [
      \{"x":0,"y":0,"corners":"ég/gg"}
    ],
    "locked": [
      \{"x":1,"y":1,"tile":3}
    ],
    "corners": [
      "éggg",
      "gggg",
      "gggs"
    ]
  }

  """

test "a map is a grid of tile numbers and an object list, and is written as it was read" {
  level = decode(small_map, set_from(tiles))
  expect level.board.cells.at(at(1, 1)) == :locked(3) and level.board.spot(at(2, 0)) == :tile(3)
  expect level.objects.list() == [Object { stamp: "\"hut\"", at: at(1, 0) }]
  expect encode(level) == small_map
}

type Place = Int where 0 <= it < 4
type Kind = Int where 0 <= it < 3
type Step = paint(Place, Place, Kind) | lock(Place, Place) | stamp(Place, Place)

test "any map reads back as it was" (steps: List<Step>) {
  var level = Level { board: Board.new(set_from(tiles), 5, 4, 'g') }
  for step in steps {
    match step {
      :paint(x, y, kind) =>
        brush.paint(edit level.board, Area.at(at(x, y), 2, 2).points(), "gsé".char_list()[kind])
      :lock(x, y) => level.board.lock(at(x, y))
      :stamp(x, y) => level.stamp(Object { stamp: "\"hut\"", at: at(x, y) }) catch :crowded {}
    }
  }

  expect decode(encode(level), level.board.set) == level
}

test "a new tile fills its mark, and a new variant changes nothing" {
  larger = set_from(tiles + "tile 50 ég/gg\n|..|\ntile 51 gg/gg weight 1000\n|..|")
  expect to_saved(decode(small_map, larger)).tiles == [[50, 2, 3], [1, 3, 17]]
}

test "a tile that's gone or has new corners is picked again, but a locked one is marked and kept" {
  changed = set_from(tiles.replace("tile 3 gg/gg", each("tile 60 ss/ss", "tile 3 ss/ss")))
  level = decode(small_map, changed)
  expect level.board.spot(at(2, 0)) is :tile(1 | 2)
  expect marked_cells(level.board) == [at(0, 0), at(1, 1)]
    and to_saved(level).tiles[1] == [1, 0, 17]
  expect decode(encode(level), set_from(tiles)).board.spot(at(1, 1)) == :tile(3)
}

test "an object whose stamp is gone is kept" {
  expect encode(decode(small_map, set_from(tiles.replace("hut", "shed")))) == small_map
}

test "a damaged map is refused" {
  (part, damaged) = each(
    (`"width": 3`, `"width": 4`),
    (`"width": 3`, `"width": 0`),
    (`"height": 2`, `"height": 9000000000`),
    (`"height": 2`, `"height": 2, "music": "sad"`),
    ("[0,2,3]", "[0,2]"),
    ("[0,2,3]", "[-1,2,3]"),
    (`"x":1,"y":0`, `"x":3,"y":0`),
    (`"x":1,"y":1`, `"x":1,"y":-1`),
    (`"tile":3`, `"tile":0`),
    (`"gggs"`, `"ggg"`),
    (`"gggs"`, `"gggw"`),
    ("]\n}", ""),
  )
  expect decode(small_map.replace(part, damaged), set_from(tiles)) fails BadMap { .. }
}

test "the example map is up to date with the example set" {
  level = decode(island_text(), set_from(example_text()))
  expect encode(level) == island_text() and marked_cells(level.board) == []
}
