// Previews and pastes, as the user types and sees them.
import io
import random
import system { FakeDisk }
import ./grid { Area, Point }
import ./level { Level, Object }
import ./samples {
  at, cells_of, example_text, example_without, ground_rows, island_text, log_stamp,
}
import ./users { User, on_headland, on_island }
import /test/key_codes { delete, down, enter, escape, right, tab }

with Fs, Disk = FakeDisk.new()

// Checks that the island's hill has been pasted at 20,12, on a map that had these objects.
fn User.expect_second_hill(self, island: Level, others: [Object]) {
  for cell in Area.at(at(6, 3), 8, 6).points() {
    expect @board().cells.at(cell.moved(14, 9)) == island.board.cells.at(cell)
  }

  expect [at(8, 8), at(22, 17)].all(cell => @board().cells.at(cell) == :locked(80))
  expect @board().marks().is_empty()

  objects = @app().level.objects.list()
  expect objects[..others.size] == others
  expect objects[others.size..].map(each => "{each.stamp} {each.at.x},{each.at.y}").sorted()
    == ["pine 21,14", "pine 22,13", "pine 23,14", "rock 25,15", "tree 27,17"]
}

test "a paste lands as it was copied, is one step to undo, and can be made again" {
  var user = on_island()
  island = user.app().level
  user.copy_hill()
  user.paste_at(20, 12)
  pasted = user.app().level
  user.expect_second_hill(island, island.objects.list())
  expect pasted.objects.list().size == 21 and user.shows("*map.json")
  user.press("u")
  expect user.app().level == island
  user.press(enter)
  expect user.app().level == pasted
}

test "a cut and a paste move the hill, in two steps" {
  var user = on_island()
  island = user.app().level
  user.select(at(6, 3), at(13, 8))
  user.press("x")
  others = user.app().level.objects
  user.paste_at(20, 12)
  user.expect_second_hill(island, others.list())
  expect user.app().level.objects.list().size == 16
  user.press("uu")
  expect user.app().level == island
}

test "a paste gets strips outside it, no wider than each of its corners needs" {
  var user = on_headland()
  user.press("bc")
  user.paste_at(7, 2)
  expect user.corners()
    == "ccgswssssssw ccgswsggggsw gggswsgccgsw sssswsgccgsw wwwwwsggggsw wwwwwssssssw"
  expect user.board().count_locks() == 0 and user.board().marks().is_empty()

  user.press("u{escape}")
  user.copy_box(at(1, 0), at(3, 0))
  user.paste_at(7, 2)
  expect user.corners()
    == "ccgswsssssww ccgswsgggsww gggswsgcgsww sssswsgcgsww wwwwwsgggsww wwwwwsssssww"
}

test "where a locked tile leaves no room for a strip, the piece lands and the spots are marked" {
  var user = on_headland()
  user.go_to(9, 2)
  user.press("l")
  water = user.board().spot(at(9, 2))
  user.copy_box(at(0, 0), at(0, 0))
  user.paste_at(7, 2)
  expect user.board().corners(at(7, 2)).code() == "cc/cc" and user.board().marks().has(at(8, 2))
  expect user.board().spot(at(9, 2)) == water and user.board().is_locked(at(9, 2))

  user.press(escape)
  user.press("m")
  expect user.app().cursor == at(8, 2)
  expect user.lines[4].contains("c┌┐w") and user.lines[5].contains("c└┘w")
}

test "a paste is refused whole, for the first of its reasons" {
  var user = on_island()
  island = user.app().level
  user.copy_hill()
  user.paste_at(21, 12)
  expect user.bottom_line() == "That would hang off the map."
  user.paste_at(7, 3)
  expect user.bottom_line() == "The locked tile at 8,8 is in the way."
  user.paste_at(6, 3)
  expect user.bottom_line() == "The pine at 8,4 is in the way."

  user.press(escape)
  user.copy_box(at(0, 0), at(0, 0))
  user.paste_at(8, 9)
  expect user.bottom_line() == "The locked tile at 8,8 is in the way."
  user.press("u")
  expect user.shows("nothing to undo")
    and not user.shows("*map.json")
    and user.app().level == island
}

test "a lock is in the way of another variant, and stays locked under the same one" {
  var user = User.new(7, 4)
  user.copy_box(at(1, 1), at(2, 1))
  user.press("l{right}ls")
  before = user.app().level
  user.paste_at(2, 1)
  expect user.bottom_line() == "The locked tile at 2,1 is in the way."
  user.paste_at(1, 1)
  expect user.bottom_line() == "Pasted 2x1. Objects: 0."
  expect user.app().level == before and not user.shows("*map.json")
}

test "the map's objects stay on a piece, and one that reaches under a copied object is named" {
  var user = User.new(7, 4)
  user.press("{tab}3 {right.repeat(4)}1 ")
  user.copy_box(at(3, 0), at(4, 0))
  user.paste_at(0, 1)
  expect user.bottom_line() == "The house at 0,0 is in the way."
  user.paste_at(1, 1)
  expect user.app().level.objects.list().map(object => object.at) == [at(0, 0), at(4, 0), at(2, 1)]
}

test "p lifts the pen, and a preview chooses terrains but keeps the tool" {
  var user = User.new(7, 4)
  user.press("bc{tab}3d")
  before = user.app().level
  user.press("p{right}{right}2")
  expect user.shows("water") and user.shows("Paste 1x1") and user.bottom_line().contains("paste")
  user.press(escape)
  user.press(right)
  expect user.app().level == before and user.app().held_object()?.stamp == "house"
  user.press("bf")
  expect user.shows(": water")
}

test "in a preview, the keys for other things do nothing" {
  var user = User.new(7, 4)
  user.press("{tab} bc2p")
  before = user.editor.app
  user.press(each("f", "x", delete, "c", "d", tab, "+", "l", "v", "m", "e", "n", "r", "b", "p"))
  expect user.app() == before and user.editor.dialog is none
}

fn User.count_shown(self, text: Str) -> Int { @lines.sum(line => line.count(text)) }

test "a preview scrolls into view whole, and is never saved" {
  var user = on_island()
  user.copy_hill()
  user.press("p")
  user.go_to(20, 12)
  expect user.count_shown("▟^^▙") == 3
    and user.count_shown("≡≡") == 1
    and user.count_shown("●") == 1
  expect not user.shows("╳") and not user.shows("*map.json")
  user.press("s")
  expect io.read_text("map.json") == island_text()
  user.press(escape)
  expect not user.shows("▟^^▙") and not user.shows("≡≡") and not user.shows("●")
}

test "a preview is crossed out just where Space is refused" {
  var user = on_island()
  user.copy_hill()
  user.press("p")
  (x, y, is_refused) =
    each((21, 12, true), (27, 17, true), (7, 3, true), (6, 3, true), (0, 0, true), (20, 0, false))
  user.go_to(x, y)
  expect user.shows("╳") == is_refused
  user.press(" ")
  expect user.app().has_unsaved_edits() != is_refused
}

test "a paste says that it has landed, and isn't crossed out until the next key" {
  var user = on_island()
  user.copy_box(at(14, 5), at(15, 6))
  user.paste_at(14, 7)
  expect user.bottom_line() == "Pasted 2x2. Objects: 1." and not user.shows("╳")
  user.session.resize((81, 24))
  user.press("")
  expect not user.shows("╳")
  user.press(" ")
  expect user.bottom_line() == "The house at 14,7 is in the way." and user.shows("╳")
}

test "after a paste, any key brings the crosses back" {
  var user = on_island()
  user.copy_box(at(14, 5), at(15, 6))
  user.paste_at(14, 7)
  user.press(each(right, "2", "s", "??", "f", "e", "z"))
  expect user.shows("╳")
}

test "a preview that's larger than the screen starts near its top left" {
  var user = User.new(60, 60)
  user.copy_box(at(0, 0), at(19, 19))
  user.press("p")
  expect (user.app().window.left, user.app().window.top) == (17, 17)
  user.session.resize((each(0, 30, 300), each(0, 3, 100)))
  user.press(" ")
  expect user.app().has_unsaved_edits()
}

test "the copy follows the set: a lost tile is picked again, or if it's locked, it's marked" {
  var user = User.new(7, 4)
  user.press("{right}{down}l")
  user.copy_box(at(1, 1), at(2, 1))
  expect [at(1, 1), at(2, 1)].map(cell => user.board().spot(cell)) == [:tile(2), :tile(4)]

  (grass, water) = ("terrain g grass #8fce62 on #4f9440\n", "terrain w water #8cc4f0 on #2c68ad\n")
  user.reload(example_without([2, 4]).replace(grass + water, water + grass))

  user.paste_at(4, 2)
  expect user.app().set().terrains.keys()[0] == 'w'
  expect ground_rows(user.board()).all(row => row == "gggggggg")
  expect user.board().cells.at(at(4, 2)) == :locked(2) and user.shows("MISSING gg/gg")
  expect user.board().cells.at(at(5, 2)) is :chosen(1 | 3 | 5)
}

test "as on the map, a tile of the copy that's been picked again stays when the old one is back" {
  var user = User.new(7, 4)
  user.copy_box(at(2, 1), at(2, 1))
  user.reload(example_text().replace("tile 4 gg/gg", "tile 4 ss/ss"))
  user.reload(example_text())
  user.paste_at(4, 2)
  expect user.board().cells.at(at(4, 2)) is :chosen(1 | 2 | 3 | 5)
}

test "a tile that's drawn for a mark fills it in the copy too" {
  var user = User.new(7, 4)
  user.paint_diagonal()
  user.press("mbcediag{enter}")
  user.paste_at(5, 1)
  expect user.board().cells.at(at(5, 1)) == :chosen(81)
}

test "p is refused for as long as the set lacks one of the copy's terrains" {
  var user = User.new(3, 1)
  user.press("2 bcu")
  user.reload("size 1x1\nterrain g grass\ntile 1 gg/gg\n|.|")
  user.press("p")
  expect user.bottom_line() == "The copy has a terrain that's no longer in the tile set."
  expect user.app().mode == :editing
  user.reload(example_text())
  user.paste_at(2, 0)
  expect user.corners() == "gsww gsww"
}

test "a copied object whose stamp has gone is kept" {
  var user = User.new(3, 1)
  user.press("{tab}4 bc")
  user.reload(example_text().replace("stamp rock", "stamp stone"))
  user.paste_at(2, 0)
  expect user.shows("+ rock (not in the tile set)")
}

test "a copied object whose stamp has grown isn't put off the map, or over another" {
  var user = User.new(7, 2, example_text() + log_stamp(1))
  user.press("{tab}5 {right} bc{right.repeat(3)}{tab} ")
  user.reload(example_text() + log_stamp(2))
  user.paste_at(6, 0)
  expect user.bottom_line() == "That would hang off the map."
  user.paste_at(3, 0)
  expect user.bottom_line() == "The log at 4,0 is in the way."

  // The first two logs overlap now.
  user.press(escape)
  user.copy_box(at(0, 0), at(2, 0))
  user.paste_at(2, 1)
  expect user.bottom_line() == "The log at 2,1 is in the way."
}

// A plain model of the notice for a paste of `box` from `source`, moved by `shift`, onto `map`.
fn model_notice(source: Level, box: Area, shift: Point, map: Level) -> Text {
  if not box.points().all(cell => map.board.cells.has(cell.moved(shift.x, shift.y))) {
    return "That would hang off the map."
  }

  for cell in map.board.cells.area().points() {
    :locked(number) = map.board.cells.at(cell) else continue
    from = cell.moved(-shift.x, -shift.y)
    changes_corner = Area.at(from, 2, 2).within(box.corners()).points().any(corner => {
      source.board.ground.at(corner) != map.board.ground.at(corner.moved(shift.x, shift.y))
    })

    if changes_corner or (box.has(from) and source.board.spot(from) != :tile(number)) {
      return "The locked tile at {cell.x},{cell.y} is in the way."
    }
  }

  copied = source.objects.list().filter(object => cells_of(object).all(cell => box.has(cell)))
  taken = copied.flat_map(object => cells_of(object.moved(shift.x, shift.y)))
  for cell in map.board.cells.area().points() {
    object = map.objects.list().first_where(each => each.at == cell) else continue
    if cells_of(object).any(own => taken.has(own)) {
      return "The {object.stamp} at {cell.x},{cell.y} is in the way."
    }
  }

  "Pasted {box.width()}x{box.height()}. Objects: {copied.size}."
}

test "any box of the island is refused just where a plain model says, and for its reason" (
  seed: Int,
) {
  set_time_limit(120s)
  var rng = random.new(seed), user = on_island()
  for _ in 0..4 {
    user.go_to(6 + rng.below(12), 4 + rng.below(8))
    user.press("l")
  }

  source = user.app().level
  box = Area.at(at(5 + rng.below(12), 3 + rng.below(8)), 1 + rng.below(7), 1 + rng.below(7))
  user.copy_box(box.origin(), at(box.right - 1, box.bottom - 1))
  for _ in 0..6 {
    (before, shift) = (user.app().level, at(rng.below(11) - 5, rng.below(9) - 3))
    user.paste_at(box.left + shift.x, box.top + shift.y)
    expect user.app().notice == model_notice(source, box, shift, before)
    if user.app().notice.starts_with("Pasted") {
      expect box.points()
        .all(cell => user.board().spot(cell.moved(shift.x, shift.y)) == source.board.spot(cell))
    } else {
      expect user.app().level == before
    }
  }
}
