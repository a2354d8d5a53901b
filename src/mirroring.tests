// Mirrors, as the user types and sees them.
import random
import system { FakeDisk }
import ./board { Board, Cell }
import ./grid { Area, Grid, Point }
import ./level { Level, Object }
import ./samples {
  at, cells_of, example_text, example_with, example_without, ground_rows, log_stamp,
}
import ./strip_model { Model }
import ./tile_set { Terrain }
import ./users { User, on_ground, on_headland, on_island }
import /test/key_codes { down, escape, right, tab }

with Fs, Disk = FakeDisk.new()

const left_hill = "gggggggg gccggggg gcccgggg gggggggg"
const right_hill = "gggggggg gggggccg ggggcccg gggggggg"

test "h reverses a box's corners, picks tiles where they've changed, and ends the box" {
  var user = on_ground(left_hill)
  user.go_to(3, 0)
  user.press("v")
  variant = user.board().spot(at(3, 0))
  user.mirror(at(6, 2), at(0, 0))
  expect user.bottom_line() == "Mirrored 7x3. Objects: 0." and user.app().mode == :editing
  expect user.corners() == right_hill and user.board().marks().is_empty()
  expect [4, 5, 6].map(x => user.board().spot(at(x, 0))) == [:tile(61), :tile(63), :tile(62)]
  expect user.board().spot(at(3, 0)) == variant
  user.mirror(at(6, 2), at(0, 0))
  expect user.corners() == left_hill
}

test "a mirrored spot that the set has no tile for is marked" {
  var user = on_ground(left_hill, example_without([70]))
  user.mirror(at(6, 2), at(0, 0))
  expect user.corners() == right_hill and user.board().marks() == [at(4, 1)]
  expect user.board().corners(at(4, 1)).code() == "gc/cc"
}

test "a mirror gets strips outside its box, and leaves the copy alone" {
  var user = on_headland()
  cliff = user.board().spot(at(0, 0))
  user.press("bc")
  user.mirror(at(1, 0), at(3, 0))
  expect user.corners()
    == "swsgcgswwwww swsgcgswwwww sssgggswwwww ssssssswwwww wwwwwwwwwwww wwwwwwwwwwww"
  expect user.board().marks().is_empty()
  user.paste_at(8, 2)
  expect user.board().spot(at(8, 2)) == cliff and user.board().corners(at(8, 2)).code() == "cc/cc"
}

// Checks that the map is still this one, with nothing to save or undo, and that no box is open.
fn User.expect_untouched(edit self, level: Level) {
  expect @app().level == level and not @app().has_unsaved_changes() and @app().mode == :editing
  @press("u")
  expect @bottom_line() == "There's nothing to undo."
}

test "a mirror that changes nothing is no step" {
  var user = User.new(7, 4)
  user.press("s")
  blank = user.app().level
  user.mirror(at(1, 1), at(3, 2))
  expect user.bottom_line() == "Mirrored 3x2. Objects: 0."
  user.expect_untouched(blank)
}

const pond = "sssssss sssgsss ssswsss sssssss"

fn beside_pond() -> User { on_ground(pond, example_with(["sg/sw", "gs/ws"])) }

test "a mirror or a paste that changes none of its own corners leaves the pond beside it" {
  var user = beside_pond()
  user.press("s")
  before = user.app().level
  if each(true, false) {
    user.mirror(at(2, 0), at(3, 0))
    expect user.bottom_line() == "Mirrored 2x1. Objects: 0."
  } else {
    user.copy_box(at(2, 0), at(3, 0))
    user.paste_at(2, 0)
    expect user.bottom_line() == "Pasted 2x1. Objects: 0."
    user.press(escape)
  }

  expect user.corners() == pond
  user.expect_untouched(before)
}

test "a mirror that changes none of its own corners still moves its objects" {
  var user = beside_pond()
  user.go_to(2, 0)
  user.press("{tab}4 ")
  user.mirror(at(2, 0), at(3, 0))
  expect user.app().level.objects.list() == [Object { stamp: "rock", at: at(3, 0) }]
  expect user.corners() == pond
}

test "a mirror that changes none of its own corners makes no mark" {
  var user = on_ground("sss ggw ccc", example_with(["cc/ww", "ss/gw", "gw/cc"]))
  user.press("bh")
  expect user.corners() == "sss ggw ccc" and user.board().marks().is_empty()
}

test "outside a box, h does nothing" {
  var user = on_island()
  user.copy_hill()
  user.press(each("", "p", "d"))
  before = user.editor.app
  user.press("h")
  expect user.app() == before
}

test "a mirror is refused if it would change a locked tile, in the box or beside it" {
  var user = on_island()
  island = user.app().level
  (from, to) = each((at(6, 3), at(13, 8)), (at(9, 8), at(11, 8)), (at(5, 7), at(7, 7)))
  user.mirror(from, to)
  expect user.bottom_line() == "The locked tile at 8,8 is in the way."
  user.expect_untouched(island)
}

test "a locked tile whose corners a mirror keeps stays where it is" {
  var user = on_ground(left_hill)
  user.go_to(1, 2)
  user.press("{tab}{tab}[ ")
  user.mirror(at(0, 0), at(3, 2))
  expect user.corners() == "gggggggg ggccgggg gcccgggg gggggggg"
  expect user.board().cells.at(at(1, 2)) == :locked(80) and user.board().count_locks() == 1
}

test "where a locked tile leaves no room for a mirror's strip, the spots are marked" {
  var user = on_headland()
  user.go_to(5, 0)
  user.press("l")
  user.mirror(at(1, 0), at(3, 0))
  expect user.corners().starts_with("swsgcwwwwwww swsgcwwwwwww ")
  expect user.board().marks().has(at(4, 0)) and user.board().is_locked(at(5, 0))
}

test "a mirror moves the objects that are wholly inside, and is one step to undo" {
  var user = on_island()
  island = user.app().level
  user.mirror(at(14, 5), at(20, 8))
  expect user.bottom_line() == "Mirrored 7x4. Objects: 4." and user.board().marks().is_empty()

  var objects = copy island.objects.list()
  for (index, x) in [(0, 19), (1, 16), (4, 14), (5, 15)] { objects[index].at.x = x }
  expect user.app().level.objects.list() == objects

  var rows = ground_rows(island.board)
  rows[4] = "wwwwssgccgggggggggssssswwwwww"
  rows[5] = "wwwwsggccccccgssggggggswwwwww"
  rows[6] = "wwwwsgcccccccgsgggggggsswwwww"
  expect ground_rows(user.board()) == rows

  mirrored = user.app().level
  user.press("u")
  expect user.app().level == island
  user.press("U")
  expect user.app().level == mirrored
}

test "a mirror that would put one object over another is refused, and ends the box" {
  var user = on_island()
  island = user.app().level
  user.mirror(at(14, 5), at(17, 6))
  expect user.bottom_line() == "The house at 17,6 is in the way."
  user.expect_untouched(island)
}

test "a mirror that only moves an object is a step, and one that leaves it in the middle is none" {
  var user = User.new(7, 4)
  user.press("{right}{tab}3 s")
  user.mirror(at(0, 0), at(3, 1))
  expect user.bottom_line() == "Mirrored 4x2. Objects: 1." and not user.shows("*map.json")
  user.mirror(at(0, 0), at(6, 1))
  expect user.app().level.objects.list() == [Object { stamp: "house", at: at(4, 0) }]
  expect user.shows("*map.json")
  user.press("u")
  expect user.app().level.objects.list() == [Object { stamp: "house", at: at(1, 0) }]
}

test "a mirror goes by the sizes that stamps have now" {
  var user = User.new(7, 2, example_text() + log_stamp(1))
  user.press("{tab}5 {right} {down} {right.repeat(5)}4 ")
  user.reload(example_text().replace("stamp rock", "stamp stone") + log_stamp(2))

  // The first two logs overlap now.
  user.mirror(at(0, 0), at(6, 0))
  expect user.bottom_line() == "The log at 0,0 is in the way."
  user.mirror(at(0, 1), at(6, 1))
  expect user.app().level.objects.list().map(object => object.at)
    == [at(0, 0), at(1, 0), at(4, 1), at(0, 1)]
}

test "a box's bottom line and the help both show h" {
  var user = User.new()
  user.press("b")
  expect user.bottom_line().contains("h mirror") and user.bottom_line().ends_with("? help")
  user.press("?")
  expect user.shows("mirror the box")
}

// A shore on the left half of a map, with a cliff and a rock behind it.
fn on_left_half() -> User {
  var user = on_ground("wsggggggg wsgcggggg wsggggggg")
  user.go_to(2, 1)
  user.press("{tab}4 ")
  user
}

test "mirroring a half, copying it, undoing and pasting makes a symmetric map" {
  var user = on_left_half()
  user.mirror(at(0, 0), at(3, 1))
  user.copy_box(at(0, 0), at(3, 1))
  user.press("u")
  user.paste_at(4, 0)
  expect user.corners() == "wsgggggsw wsgcgcgsw wsgggggsw"
  expect user.app().level.objects.list().map(object => object.at) == [at(2, 1), at(5, 1)]
}

test "pasting a half and then mirroring it leaves the paste's strips on the first half" {
  var user = on_left_half()
  user.copy_box(at(0, 0), at(3, 1))
  user.paste_at(4, 0)
  user.press(escape)
  user.mirror(at(4, 0), at(7, 1))
  expect user.corners() == "wsgsgggsw wsgsgcgsw wsgsgggsw"
  expect user.app().level.objects.list().map(object => object.at) == [at(2, 1), at(5, 1)]
}

// A plain model of a mirror's notice, and of the objects that it leaves if it's done.
fn model_mirror(map: Level, box: Area, ground: Grid<Terrain>) -> (Text, List<Object>) {
  var objects = List<Object>(), staying = List<Object>(), taken = List<Point>()
  for object in map.objects.list() {
    if cells_of(object).all(cell => box.has(cell)) {
      cells = cells_of(object).map(cell => at(box.right - 1 - (cell.x - box.left), cell.y))
      objects.push(Object { ..object, at: cells.sorted_by(cell => (cell.y, cell.x))[0] })
      taken.extend(cells)
    } else {
      objects.push(object)
      staying.push(object)
    }
  }

  for cell in map.board.cells.area().points() {
    corners = Area.at(cell, 2, 2).points()
    if map.board.is_locked(cell)
        and corners.any(corner => ground.at(corner) != map.board.ground.at(corner)) {
      return ("The locked tile at {cell.x},{cell.y} is in the way.", objects)
    }
  }

  for object in staying.sorted_by(object => (object.at.y, object.at.x)) {
    if cells_of(object).any(own => taken.has(own)) {
      return ("The {object.stamp} at {object.at.x},{object.at.y} is in the way.", objects)
    }
  }

  ("Mirrored {box.width()}x{box.height()}. Objects: {objects.size - staying.size}.", objects)
}

test "any box of the island is mirrored or refused as a plain model says" (seed: Int) {
  set_time_limit(120s)
  var rng = random.new(seed), user = on_island()
  for _ in 0..6 {
    user.go_to(6 + rng.below(14), 4 + rng.below(8))
    user.press(["l", "v", "{tab}3 {tab}{tab}"][rng.below(3)])
  }

  for _ in 0..4 {
    before = user.app().level
    box = Area.at(at(rng.below(24), rng.below(14)), 1 + rng.below(12), 1 + rng.below(8))
      .within(before.board.cells.area())
    user.mirror(box.origin(), at(box.right - 1, box.bottom - 1))
    ground = Model.new(before.board).mirror(box, []).ground
    (notice, objects) = model_mirror(before, box, ground)
    expect user.app().notice == notice and user.app().mode == :editing
    if not notice.starts_with("Mirrored") {
      expect user.app().level == before
      continue
    }

    expect user.board().ground == ground and user.app().level.objects.list() == objects

    // A new board picks by position, as painting does.
    blank = Grid.filled(28, 18, Cell.missing)
    picked = Board.restore(before.board.set, ground, blank)
    for cell in blank.area().points() {
      is_same = picked.corners(cell) == before.board.corners(cell)
      expected = if is_same { before.board.cells.at(cell) } else { picked.cells.at(cell) }
      expect user.board().cells.at(cell) == expected
    }
  }
}
