// Boxes, copies, pastes and mirrors, as the user types and sees them.
import io
import random
import system { FakeDisk }
import ./board { Cell }
import ./grid { Area, Grid }
import ./level { Object }
import ./samples {
  at, example_text, example_with, example_without, ground_rows, island_text, log_stamp,
}
import ./strip_model { Model }
import ./tile_set { Terrain }
import ./users { User, on_ground, on_headland, on_island }
import /test/key_codes { delete, down, end, enter, escape, left, right, tab, up }

with Fs, Disk = FakeDisk.new()

test "f paints a box as one dab, which is one step to undo, and ends it" {
  var user = User.new(7, 4)
  blank = user.app().level
  user.select(at(2, 1), at(4, 1))
  user.press("2f")
  expect user.corners() == "gssssssg gswwwwsg gswwwwsg gssssssg gggggggg"
  user.press("p")
  expect user.bottom_line() == "Nothing is copied." and user.app().mode == :editing

  // The second fill changes nothing.
  user.press("bfu")
  expect user.app().level == blank
}

test "a box stretches in any direction, and shows its outline, its size and its keys" {
  var user = User.new(7, 4)
  (from, to) = each((at(0, 0), at(2, 1)), (at(2, 1), at(0, 0)), (at(0, 1), at(2, 0)))
  user.press("{right}ls")
  user.select(from, to)
  expect user.lines[0].starts_with("┌────●─────┐") and user.lines[3].starts_with("└─────────")
  expect user.lines[2].char_list()[0] == '│' and user.lines[2].char_list()[11] == '│'
  expect user.shows("Box 3x2") and user.lines[23].contains("f fill") and not user.shows("*map.json")
  user.press(escape)
  expect not user.shows("Box") and user.lines[23].contains("Space put")
}

test "b lifts the pen and goes to the terrain tool" {
  var user = User.new(7, 4)
  user.press("{tab}d")
  before = user.app().level
  user.press("b{right}{down}{escape}")
  user.press("{left}{up}")
  expect user.app().level == before and user.app().tool == :terrain
}

test "a box fill gives way to a locked tile, and says so if that's all there is" {
  var user = User.new(4, 1)
  user.press("l2bf")
  expect user.shows("A locked tile is in the way.") and user.app().mode == :editing
  user.press("b{end}f")
  expect user.corners() == "ggsww ggsww"
}

test "in a box, the keys for other things do nothing" {
  var user = User.new(7, 4)
  user.paint_diagonal()
  user.press("2b{right}")
  before = user.editor.app
  user.press(each(" ", enter, "d", tab, "+", "-", "l", "v", "m", "e", "n", "r", "b", "p"))
  expect user.app() == before and user.editor.dialog is none
}

test "a box stays through undo, redo, a save, the help and the question at quitting" {
  var user = User.new(7, 4)
  user.press("2 b{right}u")
  expect not user.corners().contains("w")
  user.press("Uq")
  expect user.corners().contains("w") and user.shows("Save the map before quitting?")
  user.press(escape)
  user.press("s?")
  expect user.shows("start a box") and not user.app().has_unsaved_changes()
  user.press(escape)
  expect user.shows("Box 2x1")
  user.press("q")
  expect user.editor.has_quit
}

test "c copies a box, with the objects that are wholly inside, and changes nothing" {
  var user = on_island()
  island = user.app().level
  user.copy_hill()
  expect user.bottom_line() == "Copied 8x6. Objects: 5. Locked: 1." and user.app().mode == :editing
  user.copy_box(at(14, 5), at(17, 6))
  expect user.bottom_line() == "Copied 4x2. Objects: 1. Locked: 0."
  expect user.app().level == island and not user.app().has_unsaved_changes()
}

test "a cut copies, removes the copied objects and paints, and leaves locked tiles behind" {
  var user = on_island()
  island = user.app().level
  user.copy_hill()
  hill = user.app().clipboard
  user.press("bc")
  user.select(at(6, 3), at(13, 8))
  user.press(each("x", delete))
  expect user.bottom_line() == "Cut 8x6. Objects: 5. Locked and left: 1."
  expect user.app().clipboard == hill and user.app().level.objects.list().size == 11
  expect user.board().cells.at(at(8, 8)) == :locked(80) and user.corners().count("c") == 2
  expect user.board().marks().is_empty() and user.app().mode == :editing
  user.press("u")
  expect user.app().level == island and user.app().clipboard == hill
}

test "a cut leaves an object that's partly inside, and is no step if it changed nothing" {
  var user = User.new(7, 4)
  user.press("{tab}3 sb{right}x")
  expect user.bottom_line() == "Cut 2x1. Objects: 0. Locked and left: 0."
  expect user.app().level.objects.list().size == 1 and not user.app().has_unsaved_changes()
}

test "a cut takes the objects off a box that's all locked" {
  var user = User.new(7, 4)
  user.press("l{tab} b2x")
  expect user.bottom_line() == "Cut 1x1. Objects: 1. Locked and left: 1."
  expect user.app().level.objects.list().is_empty()
}

// Checks that the island's hill has been pasted at 20,12, on a map that had these objects.
fn User.expect_second_hill(self, island: Level, others: [Object]) {
  for cell in Area.at(at(6, 3), 8, 6).points() {
    expect @board().cells.at(cell.moved(14, 9)) == island.board.cells.at(cell)
  }

  expect [at(8, 8), at(22, 17)].all(cell => @board().cells.at(cell) == :locked(80))
  expect @board().marks().is_empty()

  objects = @app().level.objects.list()
  expect objects[..others.size] == others
  expect objects[others.size..].map(each => "{each.stamp} {each.at.x},{each.at.y}").sorted()
    == ["pine 21,14", "pine 22,13", "pine 23,14", "rock 25,15", "tree 27,17"]
}

test "a paste lands as it was copied, is one step to undo, and can be made again" {
  var user = on_island()
  island = user.app().level
  user.copy_hill()
  user.paste_at(20, 12)
  pasted = user.app().level
  user.expect_second_hill(island, island.objects.list())
  expect pasted.objects.list().size == 21 and user.shows("*map.json")
  user.press("u")
  expect user.app().level == island
  user.press(enter)
  expect user.app().level == pasted
}

test "a cut and a paste move the hill, in two steps" {
  var user = on_island()
  island = user.app().level
  user.select(at(6, 3), at(13, 8))
  user.press("x")
  others = user.app().level.objects
  user.paste_at(20, 12)
  user.expect_second_hill(island, others.list())
  expect user.app().level.objects.list().size == 16
  user.press("uu")
  expect user.app().level == island
}

test "a paste gets strips outside it, no wider than each of its corners needs" {
  var user = on_headland()
  user.press("bc")
  user.paste_at(7, 2)
  expect user.corners()
    == "ccgswssssssw ccgswsggggsw gggswsgccgsw sssswsgccgsw wwwwwsggggsw wwwwwssssssw"
  expect user.board().count_locks() == 0 and user.board().marks().is_empty()

  user.press("u{escape}")
  user.copy_box(at(1, 0), at(3, 0))
  user.paste_at(7, 2)
  expect user.corners()
    == "ccgswsssssww ccgswsgggsww gggswsgcgsww sssswsgcgsww wwwwwsgggsww wwwwwsssssww"
}

test "where a locked tile leaves no room for a strip, the piece lands and the spots are marked" {
  var user = on_headland()
  user.go_to(9, 2)
  user.press("l")
  water = user.board().spot(at(9, 2))
  user.copy_box(at(0, 0), at(0, 0))
  user.paste_at(7, 2)
  expect user.board().corners(at(7, 2)).code() == "cc/cc" and user.board().marks().has(at(8, 2))
  expect user.board().spot(at(9, 2)) == water and user.board().is_locked(at(9, 2))

  user.press(escape)
  user.press("m")
  expect user.app().cursor == at(8, 2)
  expect user.lines[4].contains("c┌┐w") and user.lines[5].contains("c└┘w")
}

test "a paste is refused whole, for the first of its reasons" {
  var user = on_island()
  island = user.app().level
  user.copy_hill()
  user.paste_at(21, 12)
  expect user.bottom_line() == "That would hang off the map."
  user.paste_at(7, 3)
  expect user.bottom_line() == "The locked tile at 8,8 is in the way."
  user.paste_at(6, 3)
  expect user.bottom_line() == "The pine at 8,4 is in the way."

  user.press(escape)
  user.copy_box(at(0, 0), at(0, 0))
  user.paste_at(8, 9)
  expect user.bottom_line() == "The locked tile at 8,8 is in the way."
  user.press("u")
  expect user.shows("nothing to undo")
    and not user.shows("*map.json")
    and user.app().level == island
}

test "a lock is in the way of another variant, and stays locked under the same one" {
  var user = User.new(7, 4)
  user.copy_box(at(1, 1), at(2, 1))
  user.press("l{right}ls")
  before = user.app().level
  user.paste_at(2, 1)
  expect user.bottom_line() == "The locked tile at 2,1 is in the way."
  user.paste_at(1, 1)
  expect user.bottom_line() == "Pasted 2x1. Objects: 0."
  expect user.app().level == before and not user.shows("*map.json")
}

test "the map's objects stay on a piece, and one that reaches under a copied object is named" {
  var user = User.new(7, 4)
  user.press("{tab}3 {right.repeat(4)}1 ")
  user.copy_box(at(3, 0), at(4, 0))
  user.paste_at(0, 1)
  expect user.bottom_line() == "The house at 0,0 is in the way."
  user.paste_at(1, 1)
  expect user.app().level.objects.list().map(object => object.at) == [at(0, 0), at(4, 0), at(2, 1)]
}

test "p lifts the pen, and a preview chooses terrains but keeps the tool" {
  var user = User.new(7, 4)
  user.press("bc{tab}3d")
  before = user.app().level
  user.press("p{right}{right}2")
  expect user.shows("water") and user.shows("Paste 1x1") and user.bottom_line().contains("paste")
  user.press(escape)
  user.press(right)
  expect user.app().level == before and user.app().held_object()?.stamp == "house"
  user.press("bf")
  expect user.shows(": water")
}

test "in a preview, the keys for other things do nothing" {
  var user = User.new(7, 4)
  user.press("{tab} bc2p")
  before = user.editor.app
  user.press(each("f", "x", delete, "c", "d", tab, "+", "l", "v", "m", "e", "n", "r", "b", "p"))
  expect user.app() == before and user.editor.dialog is none
}

fn User.count_shown(self, text: Str) -> Int { @lines.sum(line => line.count(text)) }

test "a preview scrolls into view whole, and is never saved" {
  var user = on_island()
  user.copy_hill()
  user.press("p")
  user.go_to(20, 12)
  expect user.count_shown("▟^^▙") == 3
    and user.count_shown("≡≡") == 1
    and user.count_shown("●") == 1
  expect not user.shows("╳") and not user.shows("*map.json")
  user.press("s")
  expect io.read_text("map.json") == island_text()
  user.press(escape)
  expect not user.shows("▟^^▙") and not user.shows("≡≡") and not user.shows("●")
}

test "a preview is crossed out just where Space is refused" {
  var user = on_island()
  user.copy_hill()
  user.press("p")
  (x, y, is_refused) =
    each((21, 12, true), (27, 17, true), (7, 3, true), (6, 3, true), (0, 0, true), (20, 0, false))
  user.go_to(x, y)
  expect user.shows("╳") == is_refused
  user.press(" ")
  expect user.app().has_unsaved_edits() != is_refused
}

test "a paste says that it has landed, and isn't crossed out until the next key" {
  var user = on_island()
  user.copy_box(at(14, 5), at(15, 6))
  user.paste_at(14, 7)
  expect user.bottom_line() == "Pasted 2x2. Objects: 1." and not user.shows("╳")
  user.session.resize((81, 24))
  user.press("")
  expect not user.shows("╳")
  user.press(" ")
  expect user.bottom_line() == "The house at 14,7 is in the way." and user.shows("╳")
}

test "after a paste, any key brings the crosses back" {
  var user = on_island()
  user.copy_box(at(14, 5), at(15, 6))
  user.paste_at(14, 7)
  user.press(each(right, "2", "s", "??", "f", "e", "z"))
  expect user.shows("╳")
}

test "a preview that's larger than the screen starts near its top left" {
  var user = User.new(60, 60)
  user.copy_box(at(0, 0), at(19, 19))
  user.press("p")
  expect (user.app().window.left, user.app().window.top) == (17, 17)
  user.session.resize((each(0, 30, 300), each(0, 3, 100)))
  user.press(" ")
  expect user.app().has_unsaved_edits()
}

test "the copy follows the set: a lost tile is picked again, or if it's locked, it's marked" {
  var user = User.new(7, 4)
  user.press("{right}{down}l")
  user.copy_box(at(1, 1), at(2, 1))
  expect [at(1, 1), at(2, 1)].map(cell => user.board().spot(cell)) == [:tile(2), :tile(4)]

  (grass, water) = ("terrain g grass #8fce62 on #4f9440\n", "terrain w water #8cc4f0 on #2c68ad\n")
  user.reload(example_without([2, 4]).replace(grass + water, water + grass))

  user.paste_at(4, 2)
  expect user.app().set().terrains.keys()[0] == 'w'
  expect ground_rows(user.board()).all(row => row == "gggggggg")
  expect user.board().cells.at(at(4, 2)) == :locked(2) and user.shows("MISSING gg/gg")
  expect user.board().cells.at(at(5, 2)) is :chosen(1 | 3 | 5)
}

test "as on the map, a tile of the copy that's been picked again stays when the old one is back" {
  var user = User.new(7, 4)
  user.copy_box(at(2, 1), at(2, 1))
  user.reload(example_text().replace("tile 4 gg/gg", "tile 4 ss/ss"))
  user.reload(example_text())
  user.paste_at(4, 2)
  expect user.board().cells.at(at(4, 2)) is :chosen(1 | 2 | 3 | 5)
}

test "a tile that's drawn for a mark fills it in the copy too" {
  var user = User.new(7, 4)
  user.paint_diagonal()
  user.press("mbcediag{enter}")
  user.paste_at(5, 1)
  expect user.board().cells.at(at(5, 1)) == :chosen(81)
}

test "p is refused for as long as the set lacks one of the copy's terrains" {
  var user = User.new(3, 1)
  user.press("2 bcu")
  user.reload("size 1x1\nterrain g grass\ntile 1 gg/gg\n|.|")
  user.press("p")
  expect user.bottom_line() == "The copy has a terrain that's no longer in the tile set."
  expect user.app().mode == :editing
  user.reload(example_text())
  user.paste_at(2, 0)
  expect user.corners() == "gsww gsww"
}

test "a copied object whose stamp has gone is kept" {
  var user = User.new(3, 1)
  user.press("{tab}4 bc")
  user.reload(example_text().replace("stamp rock", "stamp stone"))
  user.paste_at(2, 0)
  expect user.shows("+ rock (not in the tile set)")
}

test "a copied object whose stamp has grown isn't put off the map, or over another" {
  var user = User.new(7, 2, example_text() + log_stamp(1))
  user.press("{tab}5 {right} bc{right.repeat(3)}{tab} ")
  user.reload(example_text() + log_stamp(2))
  user.paste_at(6, 0)
  expect user.bottom_line() == "That would hang off the map."
  user.paste_at(3, 0)
  expect user.bottom_line() == "The log at 4,0 is in the way."

  // The first two logs overlap now.
  user.press(escape)
  user.copy_box(at(0, 0), at(2, 0))
  user.paste_at(2, 1)
  expect user.bottom_line() == "The log at 2,1 is in the way."
}

// The cells that one of the example set's objects covers.
fn cells_of(object: Object) -> List<Point> {
  width = if object.stamp == "house" { 2 } else { 1 }
  Area.at(object.at, width, if object.stamp is "house" | "pine" { 2 } else { 1 }).points()
}

// A plain model of the notice for a paste of `box` from `source`, moved by `shift`, onto `map`.
fn model_notice(source: Level, box: Area, shift: Point, map: Level) -> Text {
  if not box.points().all(cell => map.board.cells.has(cell.moved(shift.x, shift.y))) {
    return "That would hang off the map."
  }

  for cell in map.board.cells.area().points() {
    :locked(number) = map.board.cells.at(cell) else continue
    from = cell.moved(-shift.x, -shift.y)
    changes_corner = Area.at(from, 2, 2).within(box.corners()).points().any(corner => {
      source.board.ground.at(corner) != map.board.ground.at(corner.moved(shift.x, shift.y))
    })

    if changes_corner or (box.has(from) and source.board.spot(from) != :tile(number)) {
      return "The locked tile at {cell.x},{cell.y} is in the way."
    }
  }

  copied = source.objects.list().filter(object => cells_of(object).all(cell => box.has(cell)))
  taken = copied.flat_map(object => cells_of(object.moved(shift.x, shift.y)))
  for cell in map.board.cells.area().points() {
    object = map.objects.list().first_where(each => each.at == cell) else continue
    if cells_of(object).any(own => taken.has(own)) {
      return "The {object.stamp} at {cell.x},{cell.y} is in the way."
    }
  }

  "Pasted {box.width()}x{box.height()}. Objects: {copied.size}."
}

test "any box of the island is refused just where a plain model says, and for its reason" (
  seed: Int,
) {
  set_time_limit(120s)
  var rng = random.new(seed), user = on_island()
  for _ in 0..4 {
    user.go_to(6 + rng.below(12), 4 + rng.below(8))
    user.press("l")
  }

  source = user.app().level
  box = Area.at(at(5 + rng.below(12), 3 + rng.below(8)), 1 + rng.below(7), 1 + rng.below(7))
  user.copy_box(box.origin(), at(box.right - 1, box.bottom - 1))
  for _ in 0..6 {
    (before, shift) = (user.app().level, at(rng.below(11) - 5, rng.below(9) - 3))
    user.paste_at(box.left + shift.x, box.top + shift.y)
    expect user.app().notice == model_notice(source, box, shift, before)
    if user.app().notice.starts_with("Pasted") {
      expect box.points()
        .all(cell => user.board().spot(cell.moved(shift.x, shift.y)) == source.board.spot(cell))
    } else {
      expect user.app().level == before
    }
  }
}

const left_hill = "gggggggg gccggggg gcccgggg gggggggg"
const right_hill = "gggggggg gggggccg ggggcccg gggggggg"

test "h reverses a box's corners, picks tiles where they've changed, and ends the box" {
  var user = on_ground(left_hill)
  user.go_to(3, 0)
  user.press("v")
  variant = user.board().spot(at(3, 0))
  user.mirror(at(6, 2), at(0, 0))
  expect user.bottom_line() == "Mirrored 7x3. Objects: 0." and user.app().mode == :editing
  expect user.corners() == right_hill and user.board().marks().is_empty()
  expect [4, 5, 6].map(x => user.board().spot(at(x, 0))) == [:tile(61), :tile(63), :tile(62)]
  expect user.board().spot(at(3, 0)) == variant
  user.mirror(at(6, 2), at(0, 0))
  expect user.corners() == left_hill
}

test "a mirrored spot that the set has no tile for is marked" {
  var user = on_ground(left_hill, example_without([70]))
  user.mirror(at(6, 2), at(0, 0))
  expect user.corners() == right_hill and user.board().marks() == [at(4, 1)]
  expect user.board().corners(at(4, 1)).code() == "gc/cc"
}

test "a mirror gets strips outside its box, and leaves the copy alone" {
  var user = on_headland()
  cliff = user.board().spot(at(0, 0))
  user.press("bc")
  user.mirror(at(1, 0), at(3, 0))
  expect user.corners()
    == "swsgcgswwwww swsgcgswwwww sssgggswwwww ssssssswwwww wwwwwwwwwwww wwwwwwwwwwww"
  expect user.board().marks().is_empty()
  user.paste_at(8, 2)
  expect user.board().spot(at(8, 2)) == cliff and user.board().corners(at(8, 2)).code() == "cc/cc"
}

// Checks that the map is still this one, with nothing to save or undo, and that no box is open.
fn User.expect_untouched(edit self, level: Level) {
  expect @app().level == level and not @app().has_unsaved_changes() and @app().mode == :editing
  @press("u")
  expect @bottom_line() == "There's nothing to undo."
}

test "a mirror that changes nothing is no step" {
  var user = User.new(7, 4)
  user.press("s")
  blank = user.app().level
  user.mirror(at(1, 1), at(3, 2))
  expect user.bottom_line() == "Mirrored 3x2. Objects: 0."
  user.expect_untouched(blank)
}

const pond = "sssssss sssgsss ssswsss sssssss"

fn beside_pond() -> User { on_ground(pond, example_with(["sg/sw", "gs/ws"])) }

test "a mirror or a paste that changes none of its own corners leaves the pond beside it" {
  var user = beside_pond()
  user.press("s")
  before = user.app().level
  if each(true, false) {
    user.mirror(at(2, 0), at(3, 0))
    expect user.bottom_line() == "Mirrored 2x1. Objects: 0."
  } else {
    user.copy_box(at(2, 0), at(3, 0))
    user.paste_at(2, 0)
    expect user.bottom_line() == "Pasted 2x1. Objects: 0."
    user.press(escape)
  }

  expect user.corners() == pond
  user.expect_untouched(before)
}

test "such a mirror still moves its objects" {
  var user = beside_pond()
  user.go_to(2, 0)
  user.press("{tab}4 ")
  user.mirror(at(2, 0), at(3, 0))
  expect user.app().level.objects.list() == [Object { stamp: "rock", at: at(3, 0) }]
  expect user.corners() == pond
}

test "and it makes no mark" {
  var user = on_ground("sss ggw ccc", example_with(["cc/ww", "ss/gw", "gw/cc"]))
  user.press("bh")
  expect user.corners() == "sss ggw ccc" and user.board().marks().is_empty()
}

test "outside a box, h does nothing" {
  var user = on_island()
  user.copy_hill()
  user.press(each("", "p", "d"))
  before = user.editor.app
  user.press("h")
  expect user.app() == before
}

test "a mirror is refused if it would change a locked tile, in the box or beside it" {
  var user = on_island()
  island = user.app().level
  (from, to) = each((at(6, 3), at(13, 8)), (at(9, 8), at(11, 8)), (at(5, 7), at(7, 7)))
  user.mirror(from, to)
  expect user.bottom_line() == "The locked tile at 8,8 is in the way."
  user.expect_untouched(island)
}

test "a locked tile whose corners a mirror keeps stays where it is" {
  var user = on_ground(left_hill)
  user.go_to(1, 2)
  user.press("{tab}{tab}[ ")
  user.mirror(at(0, 0), at(3, 2))
  expect user.corners() == "gggggggg ggccgggg gcccgggg gggggggg"
  expect user.board().cells.at(at(1, 2)) == :locked(80) and user.board().count_locks() == 1
}

test "where a locked tile leaves no room for a mirror's strip, the spots are marked" {
  var user = on_headland()
  user.go_to(5, 0)
  user.press("l")
  user.mirror(at(1, 0), at(3, 0))
  expect user.corners().starts_with("swsgcwwwwwww swsgcwwwwwww ")
  expect user.board().marks().has(at(4, 0)) and user.board().is_locked(at(5, 0))
}

test "a mirror moves the objects that are wholly inside, and is one step to undo" {
  var user = on_island()
  island = user.app().level
  user.mirror(at(14, 5), at(20, 8))
  expect user.bottom_line() == "Mirrored 7x4. Objects: 4." and user.board().marks().is_empty()

  var objects = copy island.objects.list()
  for (index, x) in [(0, 19), (1, 16), (4, 14), (5, 15)] { objects[index].at.x = x }
  expect user.app().level.objects.list() == objects

  var rows = ground_rows(island.board)
  rows[4] = "wwwwssgccgggggggggssssswwwwww"
  rows[5] = "wwwwsggccccccgssggggggswwwwww"
  rows[6] = "wwwwsgcccccccgsgggggggsswwwww"
  expect ground_rows(user.board()) == rows

  mirrored = user.app().level
  user.press("u")
  expect user.app().level == island
  user.press("U")
  expect user.app().level == mirrored
}

test "a mirror that would put one object over another is refused, and ends the box" {
  var user = on_island()
  island = user.app().level
  user.mirror(at(14, 5), at(17, 6))
  expect user.bottom_line() == "The house at 17,6 is in the way."
  user.expect_untouched(island)
}

test "a mirror that only moves an object is a step, and one that leaves it in the middle is none" {
  var user = User.new(7, 4)
  user.press("{right}{tab}3 s")
  user.mirror(at(0, 0), at(3, 1))
  expect user.bottom_line() == "Mirrored 4x2. Objects: 1." and not user.shows("*map.json")
  user.mirror(at(0, 0), at(6, 1))
  expect user.app().level.objects.list() == [Object { stamp: "house", at: at(4, 0) }]
  expect user.shows("*map.json")
  user.press("u")
  expect user.app().level.objects.list() == [Object { stamp: "house", at: at(1, 0) }]
}

test "a mirror goes by the sizes that stamps have now" {
  var user = User.new(7, 2, example_text() + log_stamp(1))
  user.press("{tab}5 {right} {down} {right.repeat(5)}4 ")
  user.reload(example_text().replace("stamp rock", "stamp stone") + log_stamp(2))

  // The first two logs overlap now.
  user.mirror(at(0, 0), at(6, 0))
  expect user.bottom_line() == "The log at 0,0 is in the way."
  user.mirror(at(0, 1), at(6, 1))
  expect user.app().level.objects.list().map(object => object.at)
    == [at(0, 0), at(1, 0), at(4, 1), at(0, 1)]
}

test "a box's bottom line and the help both show h" {
  var user = User.new()
  user.press("b")
  expect user.bottom_line().contains("h mirror") and user.bottom_line().ends_with("? help")
  user.press("?")
  expect user.shows("mirror the box")
}

// A plain model of a mirror's notice, and of the objects that it leaves if it's done.
fn model_mirror(map: Level, box: Area, ground: Grid<Terrain>) -> (Text, List<Object>) {
  var objects = List<Object>(), staying = List<Object>(), taken = List<Point>()
  for object in map.objects.list() {
    if cells_of(object).all(cell => box.has(cell)) {
      cells = cells_of(object).map(cell => at(box.right - 1 - (cell.x - box.left), cell.y))
      objects.push(Object { ..object, at: cells.sorted_by(cell => (cell.y, cell.x))[0] })
      taken.extend(cells)
    } else {
      objects.push(object)
      staying.push(object)
    }
  }

  for cell in map.board.cells.area().points() {
    corners = Area.at(cell, 2, 2).points()
    if map.board.is_locked(cell)
        and corners.any(corner => ground.at(corner) != map.board.ground.at(corner)) {
      return ("The locked tile at {cell.x},{cell.y} is in the way.", objects)
    }
  }

  for object in staying.sorted_by(object => (object.at.y, object.at.x)) {
    if cells_of(object).any(own => taken.has(own)) {
      return ("The {object.stamp} at {object.at.x},{object.at.y} is in the way.", objects)
    }
  }

  ("Mirrored {box.width()}x{box.height()}. Objects: {objects.size - staying.size}.", objects)
}

test "any box of the island is mirrored or refused as a plain model says" (seed: Int) {
  set_time_limit(120s)
  var rng = random.new(seed), user = on_island()
  for _ in 0..6 {
    user.go_to(6 + rng.below(14), 4 + rng.below(8))
    user.press(["l", "v", "{tab}3 {tab}{tab}"][rng.below(3)])
  }

  for _ in 0..4 {
    before = user.app().level
    box = Area.at(at(rng.below(24), rng.below(14)), 1 + rng.below(12), 1 + rng.below(8))
      .within(before.board.cells.area())
    user.mirror(box.origin(), at(box.right - 1, box.bottom - 1))
    ground = Model.new(before.board).mirror(box, []).ground
    (notice, objects) = model_mirror(before, box, ground)
    expect user.app().notice == notice and user.app().mode == :editing
    if not notice.starts_with("Mirrored") {
      expect user.app().level == before
      continue
    }

    expect user.board().ground == ground and user.app().level.objects.list() == objects

    // A new board picks by position, as painting does.
    blank = Grid.filled(28, 18, Cell.missing)
    picked = Board.restore(before.board.set, ground, blank)
    for cell in blank.area().points() {
      is_same = picked.corners(cell) == before.board.corners(cell)
      expected = if is_same { before.board.cells.at(cell) } else { picked.cells.at(cell) }
      expect user.board().cells.at(cell) == expected
    }
  }
}

test "any cuts, fills, pastes and mirrors among other edits can be undone to the start, and redone" (
  choices: List<u8>,
) {
  set_time_limit(120s)
  typed = [
    up,
    down,
    left,
    right,
    escape,
    "b",
    "b",
    "c",
    "x",
    "f",
    "h",
    "p",
    " ",
    " ",
    "]",
    "d",
    "l",
    tab,
  ]
  var user = User.new(6, 5)
  blank = user.app().level
  for choice in choices { user.press(typed[Int(choice) % typed.size]) }
  finished = user.app().level
  user.press("u".repeat(choices.size))
  expect user.app().level == blank
  user.press("U".repeat(choices.size))
  expect user.app().level == finished
}
