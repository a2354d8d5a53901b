// Reading a tile set that has changed, as the user types and sees it.
import io
import system { FakeDisk }
import ./level { Object }
import ./samples { at, diagonal, example_text, ground_rows, log_stamp, sea_cliffs_text }
import ./users { User }
import /test/key_codes { left, right, tab, up }

with Fs, Disk = FakeDisk.new()

test "r fills a mark with a tile that's been added, even in the steps that undo brings back" {
  var user = User.new()
  user.paint_diagonal()
  user.press("{right.repeat(5)} s")
  io.save("my.tiles", example_text() + diagonal)
  user.press("r")
  expect user.shows("diag") and user.shows("No tiles are missing") and user.shows("*map.json")
  user.press("u")
  expect user.shows("diag")
}

test "undo doesn't pick again for a mark that's been filled, though it has a new variant since" {
  var user = User.new()
  user.paint_diagonal()
  user.press("{right.repeat(5)} ")
  io.save("my.tiles", example_text() + diagonal)
  user.press("r")
  io.save(
    "my.tiles",
    example_text() + diagonal + diagonal.replace("90 cg/gc", "91 cg/gc weight 999"),
  )
  user.press("ru")
  expect user.board().spot(at(1, 1)) == :tile(90)
}

test "r takes up a new order of terrains, though nothing else in the set has changed" {
  var user = User.new(3, 1, sea_cliffs_text())
  user.press("l")
  io.save("my.tiles", sea_cliffs_text(is_sand_first: true))
  user.press(each("rl2- ", "ru2- "))
  expect ground_rows(user.board()) == ["wsgg", "ssgg"]
}

test "a map that's opened with a newer set has changes to save" {
  var user = User.new()
  user.paint_diagonal()
  user.press("s")
  expect not User.new().shows("*map.json")
  expect User.new(tiles: example_text() + diagonal).shows("*map.json")
}

test "a set with a mistake, or without a terrain that's in use, changes nothing" {
  var user = User.new()
  user.press("2 ")
  before = user.app().level
  (text, message) =
    each(("size 4x2\nbogus", "my.tiles:2:"), ("size 1x1\nterrain g grass", "terrain w"))
  io.save("my.tiles", text)
  user.press("r")
  expect user.app().level == before and user.shows("Not reloaded") and user.shows(message)
}

test "a smaller set resets the palette, and stops redo at a terrain that it has lost" {
  var user = User.new()
  user.press("{tab}4 {tab}{tab}4 u")
  io.save("my.tiles", "size 1x1\nterrain g grass\ntile 1 gg/gg\n|.|")
  user.press("rU")
  expect user.app().selected() == 0 and user.shows("no longer in the tile set")
  expect user.shows("+ rock (not in the tile set)")
}

test "a locked tile that the set loses is marked, and comes back with it" {
  var user = User.new(tiles: example_text() + diagonal)
  user.paint_diagonal()
  user.press("{up}{left}l")
  io.save("my.tiles", example_text() + diagonal.replace("90", "91"))
  user.press("r")
  expect user.shows("MISSING cg/gc: locked tile 90 is gone")
  io.save("my.tiles", example_text() + diagonal)
  user.press("r")
  expect user.shows("tile 90, locked")
}

test "where a stamp has grown under another object, x removes the one on top first" {
  var user = User.new(7, 2, example_text() + log_stamp(1))
  user.press("{tab}5 {right}4 ")
  user.reload(example_text() + log_stamp(2))
  user.press("x")
  expect user.app().level.objects.list() == [Object { stamp: "log", at: at(0, 0) }]
  user.press("x")
  expect user.app().level.objects.list().is_empty()
}
