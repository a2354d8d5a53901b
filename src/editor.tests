// What holds whichever keys are pressed, and the star for unsaved changes.
import io
import system { FakeDisk }
import ./map_file
import ./samples { joining_text }
import ./storage
import ./users { User, key_for }
import /test/key_codes { backspace, ctrl_c, enter, escape, left, right }

with Fs, Disk = FakeDisk.new()

test "whatever keys are pressed, locks, variants and objects only change by hand" (
  choices: List<u8>,
) {
  set_time_limit(120s)
  var user = User.new(6, 5)
  for choice in choices {
    (before, key, is_stamping) = (user.app().level, key_for(choice), user.app().tool == :stamp)
    user.press(key)
    after = user.app().level
    for cell in after.board.cells.area().points() {
      is_by_hand =
        cell == user.app().cursor and (key == "l" or key == "v" or user.app().tool == :tile)
      is_same = after.board.cells.at(cell) == before.board.cells.at(cell)
      if after.board.corners(cell) == before.board.corners(cell) { expect is_same or is_by_hand }
      if before.board.is_locked(cell) { expect is_same or (key == "l" and is_by_hand) }
    }

    expect is_stamping or key == "x" or after.objects == before.objects
    expect not is_stamping or key == "l" or key == "v" or after.board == before.board
  }
}

test "no keys make the editor panic, or leave a file that it can't open" (choices: List<u8>) {
  set_time_limit(120s)
  others = [
    "e",
    "n",
    enter,
    backspace,
    ctrl_c,
    "w",
    "0",
    "u",
    "U",
    "r",
    "s",
    "?",
    "b",
    "c",
    "h",
    "p",
    escape,
  ]
  var user = User.new(6, 5)
  for choice in choices {
    user.press(
      if choice % 2 == 0 { key_for(choice / 2) } else { others[Int(choice / 2) % others.size] }
    )
  }

  _ = storage.open("my.tiles", "map.json", none)
}

test "a star shows that there are changes to save, and a save counts the marks" {
  var user = User.new()
  user.paint_diagonal()
  expect user.shows("*map.json")
  user.press("s")
  expect user.shows(" map.json") and user.shows("Saved. A tile is missing at 1 spot.")
}

test "whatever is undone, saved or changed in the set, a map with no star is in its file" (
  choices: List<u8>,
) {
  set_time_limit(120s)
  tiles = joining_text("gs", ["gs"])
  sets = [tiles, tiles.replace("\ntile 1", "\ntile 91"), joining_text("sg", [])]
  keys = ["1 ", "2 ", "d", "-", right, left, "l", "v", "u", "u", "U", "s", "s"]
  var user = User.new(3, 1, tiles)
  user.press("s")
  for choice in choices {
    if choice % 4 == 0 {
      io.save("my.tiles", sets[Int(choice / 4) % sets.size])
      user.press("r")
    } else {
      user.press(keys[Int(choice / 4) % keys.size])
    }

    expect user.shows("*map.json") or map_file.holds(io.read("map.json"), user.app().level)
  }
}
