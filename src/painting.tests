// Terrain, locks, variants, tiles by hand and stamps, as the user types and sees them.
import io
import system { FakeDisk }
import ./level { Level, Object }
import ./map_file
import ./samples { at, ground_rows, sea_cliffs_text }
import ./users { User }
import /test/key_codes { ctrl_s, down, left, right, shift_right, tab, up }

with Fs, Disk = FakeDisk.new()

test "Space paints the chosen terrain under the cursor" {
  var user = User.new(4, 1)
  user.press("{right}2 ")
  expect ground_rows(user.board()) == ["swwsg", "swwsg"]
  expect user.shows("1,0  tile ") and user.shows(": water")
}

test "the pen paints every cell of a leap, until it's lifted" {
  var user = User.new(12, 1)
  user.press("]]d{shift_right}d{right}{right}")
  expect ground_rows(user.board())[0] == "ccccccccccggg"
}

test "the pen carries a beach along, though the set has sea cliffs too" {
  var user = User.new(8, 3, sea_cliffs_text())
  user.press("{down}4++ --2d{right.repeat(4)}")
  expect ground_rows(user.board()) == ["sssssssgg", "wwwwwwsgg", "wwwwwwsgg", "sssssssgg"]
}

test "the brush grows around the cursor, and shrinks to one corner" {
  var user = User.new(6, 3)
  user.press("4{right}{right}{down}++ ")
  expect ground_rows(user.board()) == ["gssssgg", "gssssgg", "gssssgg", "gssssgg"]
  user.press("-----2 ")
  expect ground_rows(user.board())[1] == "gswssgg" and user.shows("Brush corner")
}

test "= widens the brush as + does, and Ctrl-S saves what it painted" {
  var user = User.new(7, 4)
  user.go_to(2, 1)
  user.press("4== {ctrl_s}")
  expect user.bottom_line() == "Saved. No tiles are missing."
  saved = map_file.decode(io.read("map.json"), user.board().set)
  expect ground_rows(saved.board).join(" ") == "gssssggg gssssggg gssssggg gssssggg gggggggg"
}

test "a digit past the palette's end chooses nothing, and [ goes round from its start" {
  var user = User.new(7, 4)
  user.press("29 ")
  expect user.corners().starts_with("wwsggggg wwsggggg sssggggg ")
  user.press("u1[ ")
  expect user.corners().starts_with("ssgggggg ssgggggg gggggggg ")
}

test "f fills with terrain, and with nothing else" {
  var user = User.new(2, 1)
  user.press("2f")
  expect ground_rows(user.board()) == ["www", "www"]
  user.press("{tab}f")
  expect user.shows("Only terrain can fill")
}

test "m goes round the missing tiles" {
  var user = User.new()
  user.press("m")
  expect user.shows("No tiles are missing")
  user.paint_diagonal()
  user.press("{right}{down} m")
  expect user.app().cursor == at(1, 1) and user.shows("Mark 1 of 2. cg/gc is needed at 2 spots.")
  user.press("m")
  expect user.app().cursor == at(2, 2)
}

test "a locked tile shows a dot, and refuses paint, variants and other tiles" {
  var user = User.new()
  user.press("l")
  before = copy user.board()
  expect user.shows(", locked: grass") and user.lines[0].contains("●")
  user.press(each("2 ", "v", "{tab}{tab}2 "))
  expect user.board() == before and user.app().notice.contains("locked")
  user.press("l")
  expect not user.shows("locked")
}

test "v goes round the variants, and paint beside one leaves it" {
  var user = User.new(), seen = Set<Text>()
  for _ in 0..5 {
    user.press("v")
    seen.add(user.lines[22])
  }

  expect seen.size == 5
  user.press("v")
  chosen = user.board().spot(at(0, 0))
  user.press("1 {right}{right}4 ")
  expect user.board().spot(at(0, 0)) == chosen
}

test "a leap of the pen leaves a variant whose corners one step changes and the next puts back" {
  var user = User.new(6, 4, sea_cliffs_text() + "tile 99 gc/cc weight 0\n|mine|\n|mine|\n")
  (there, back) = ("{right}{down}".repeat(2), "{left}{up}".repeat(2))
  user.press("{there}3 {back}{tab}{tab}{"]".repeat(29)} {there}v{back}d")
  expect user.board().spot(at(2, 2)) == :tile(99)
  user.press(shift_right)
  expect ground_rows(user.board()) == ["ssssssg", "wswswsg", "gcgcggg", "ggccggg", "ggggggg"]
  expect user.board().spot(at(2, 2)) == :tile(99)
}

test "the tile tool places any tile of the set, and locks it" {
  var user = User.new(3, 1)
  user.press("{tab}{tab}[{right} ")
  expect user.shows("80 cc/gg") and user.shows("tile 80, locked") and user.shows("≡")
  expect ground_rows(user.board()) == ["gccg", "gggg"]
}

test "a set with no tiles is all marks, which can't be locked" {
  var user = User.new(tiles: "size 1x1\nterrain g grass")
  user.press("l")
  expect user.shows("????") and user.shows("no tile here to lock")
  user.press(each("{tab}] ", "{tab}{tab}] "))
  expect user.shows("has none of these")
}

test "a stamp stays through painting, and x takes it off the ground that's there" {
  var user = User.new()
  user.press("{tab}3 {right}{down}")
  expect user.shows("+ house") and user.lines[1].starts_with("▟//////▙")
  user.press(" ")
  expect user.shows("Another object is in the way")

  user.press("{tab}{tab}2 ")
  expect user.app().level.objects.list() == [Object { stamp: "house", at: at(0, 0) }]
  lake = copy user.board()
  user.press("x")
  expect user.app().level == Level { board: lake } and not user.shows("//")
}

test "the pen plants a row of objects, and goes on past one that doesn't fit" {
  var user = User.new()
  user.press("{tab}3d{shift_right}")
  expect user.app().level.objects.list().map(object => object.at.x) == [0, 2, 4, 6, 8]
}

test "a variant, a stamp or a removal that's refused says why, and changes nothing" {
  var user = User.new(7, 4)
  user.go_to(2, 1)
  user.press("4 ")
  before = user.app().level
  user.go_to(1, 0)
  user.press("v")
  expect user.bottom_line() == "No other tile has these corners." and user.app().level == before
  user.go_to(6, 0)
  user.press("{tab}3 ")
  expect user.bottom_line() == "That would hang off the map." and user.app().level == before
  user.press("x")
  expect user.bottom_line() == "There's no object here." and user.app().level == before
}
