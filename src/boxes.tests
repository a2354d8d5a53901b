// Boxes, and filling, copying and cutting them, as the user types and sees them.
import system { FakeDisk }
import ./samples { at }
import ./users { User, on_island }
import /test/key_codes { delete, down, end, enter, escape, left, right, tab, up }

with Fs, Disk = FakeDisk.new()

test "f paints a box as one dab, which is one step to undo, and ends it" {
  var user = User.new(7, 4)
  blank = user.app().level
  user.select(at(2, 1), at(4, 1))
  user.press("2f")
  expect user.corners() == "gssssssg gswwwwsg gswwwwsg gssssssg gggggggg"
  user.press("p")
  expect user.bottom_line() == "Nothing is copied." and user.app().mode == :editing

  // The second fill changes nothing.
  user.press("bfu")
  expect user.app().level == blank
}

test "a box stretches in any direction, and shows its outline, its size and its keys" {
  var user = User.new(7, 4)
  (from, to) = each((at(0, 0), at(2, 1)), (at(2, 1), at(0, 0)), (at(0, 1), at(2, 0)))
  user.press("{right}ls")
  user.select(from, to)
  expect user.lines[0].starts_with("┌────●─────┐") and user.lines[3].starts_with("└─────────")
  expect user.lines[2].char_list()[0] == '│' and user.lines[2].char_list()[11] == '│'
  expect user.shows("Box 3x2") and user.lines[23].contains("f fill") and not user.shows("*map.json")
  user.press(escape)
  expect not user.shows("Box") and user.lines[23].contains("Space put")
}

test "b lifts the pen and goes to the terrain tool" {
  var user = User.new(7, 4)
  user.press("{tab}d")
  before = user.app().level
  user.press("b{right}{down}{escape}")
  user.press("{left}{up}")
  expect user.app().level == before and user.app().tool == :terrain
}

test "a box fill gives way to a locked tile, and says so if that's all there is" {
  var user = User.new(4, 1)
  user.press("l2bf")
  expect user.shows("A locked tile is in the way.") and user.app().mode == :editing
  user.press("b{end}f")
  expect user.corners() == "ggsww ggsww"
}

test "in a box, the keys for other things do nothing" {
  var user = User.new(7, 4)
  user.paint_diagonal()
  user.press("2b{right}")
  before = user.editor.app
  user.press(each(" ", enter, "d", tab, "+", "-", "l", "v", "m", "e", "n", "r", "b", "p"))
  expect user.app() == before and user.editor.dialog is none
}

test "a box stays through undo, redo, a save, the help and the question at quitting" {
  var user = User.new(7, 4)
  user.press("2 b{right}u")
  expect not user.corners().contains("w")
  user.press("Uq")
  expect user.corners().contains("w") and user.shows("Save the map before quitting?")
  user.press(escape)
  user.press("s?")
  expect user.shows("start a box") and not user.app().has_unsaved_changes()
  user.press(escape)
  expect user.shows("Box 2x1")
  user.press("q")
  expect user.editor.has_quit
}

test "c copies a box, with the objects that are wholly inside, and changes nothing" {
  var user = on_island()
  island = user.app().level
  user.copy_hill()
  expect user.bottom_line() == "Copied 8x6. Objects: 5. Locked: 1." and user.app().mode == :editing
  user.copy_box(at(14, 5), at(17, 6))
  expect user.bottom_line() == "Copied 4x2. Objects: 1. Locked: 0."
  expect user.app().level == island and not user.app().has_unsaved_changes()
}

test "a cut copies, removes the copied objects and paints, and leaves locked tiles behind" {
  var user = on_island()
  island = user.app().level
  user.copy_hill()
  hill = user.app().clipboard
  user.press("bc")
  user.select(at(6, 3), at(13, 8))
  user.press(each("x", delete))
  expect user.bottom_line() == "Cut 8x6. Objects: 5. Locked and left: 1."
  expect user.app().clipboard == hill and user.app().level.objects.list().size == 11
  expect user.board().cells.at(at(8, 8)) == :locked(80) and user.corners().count("c") == 2
  expect user.board().marks().is_empty() and user.app().mode == :editing
  user.press("u")
  expect user.app().level == island and user.app().clipboard == hill
}

test "a cut leaves an object that's partly inside, and is no step if it changed nothing" {
  var user = User.new(7, 4)
  user.press("{tab}3 sb{right}x")
  expect user.bottom_line() == "Cut 2x1. Objects: 0. Locked and left: 0."
  expect user.app().level.objects.list().size == 1 and not user.app().has_unsaved_changes()
}

test "a cut takes the objects off a box that's all locked" {
  var user = User.new(7, 4)
  user.press("l{tab} b2x")
  expect user.bottom_line() == "Cut 1x1. Objects: 1. Locked and left: 1."
  expect user.app().level.objects.list().is_empty()
}
