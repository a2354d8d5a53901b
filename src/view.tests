// What the screen shows: marks, the cursor, scrolling and the help.
import system { FakeDisk }
import ./keys
import ./samples { at }
import ./users { User, with_changed_lock }
import /test/key_codes {
  down, end, left, page_down, right, shift_down, shift_left, shift_right, shift_up, tab, up,
}

with Fs, Disk = FakeDisk.new()

test "a missing tile is drawn with its corners, and named under the cursor" {
  var user = User.new()
  user.paint_diagonal()
  expect user.lines[2].contains("c??g") and user.lines[3].contains("g??c")
  user.press("{up}{left}")
  expect user.shows("MISSING cg/gc: cliff grass / grass cliff")
}

test "a mark's letters and the cursor both show, whatever the brush or tool" {
  var user = User.new()
  user.paint_diagonal()
  (keys, top, bottom) = each(
    ("+", "c┌┐g", "g└┘c"),
    ("", "c┼?g", "g??c"),
    ("++", "c┌?g", "g?+c"),
    ("+++", "c??g", "g?+c"),
    ("{tab}2", "c┌┐g", "g?+c"),
    ("{tab}{tab}", "c┌┐g", "g└┘c"),
  )

  user.press("{keys}m")
  expect user.lines[2].contains(top) and user.lines[3].contains(bottom)
}

test "the cursor goes outside a mark that's all letters" {
  var user = User.new(3, 1, "size 2x2\nterrain g grass\ntile 1 gg/gg weight 0\n|..|\n|..|")
  user.press("v{right}{right}vm")
  expect user.lines[0].starts_with(".┌gg┐.") and user.lines[1].starts_with(".└gg┘.")
}

test "a locked mark keeps its dot under the cursor" {
  var user = with_changed_lock()
  user.press("r")
  expect user.lines[2].contains("g●┐g") and user.lines[3].contains("g└┘g")
}

test "Shift with an arrow leaps eight tiles, and stops at the map's edge" {
  var user = User.new(12, 12), stops = List<Text>()
  for key in [shift_down, shift_down, shift_right, shift_right, shift_up, shift_left] {
    user.press(key)
    stops.push("{user.app().cursor.x},{user.app().cursor.y}")
  }

  expect stops.join(" ") == "0,8 0,11 8,11 11,11 11,3 3,3"
}

test "the map scrolls to follow the cursor, and stops at its edges" {
  var user = User.new()
  user.press(right.repeat(11))
  expect user.app().window.left == 0
  user.press(right)
  expect user.app().window.left == 1
  user.press("{end}{page_down}".repeat(4))
  expect user.app().cursor == at(39, 29)
  expect (user.app().window.right, user.app().window.bottom) == (40, 30)
  expect user.lines[20].contains("┌") and user.lines[21].contains("┘")
}

test "a screen of any size can be drawn" {
  var user = User.new()
  user.session.resize((each(0, 1, 24, 30, 300), each(0, 1, 3, 100)))
  user.press("{right}{down}2 ")
  expect user.board().ground.at(at(1, 1)) == 'w'
}

test "an object that's partly scrolled away is still drawn" {
  var user = User.new()
  user.press("{tab}3 {right.repeat(12)}")
  expect user.app().window.left == 1 and user.lines[1].starts_with("///▙")
}

test "the help fits on the screen, and the key that closes it does nothing else" {
  var user = User.new()
  user.press("2?")
  expect keys.help.lines().all(line => user.shows(line))
  user.press(" ")
  expect not user.shows("Arrows") and not user.app().has_unsaved_changes()
}
