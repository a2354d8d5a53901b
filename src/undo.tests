// Undo and redo, as the user types and sees them. history.tests has what they cost in memory.
import system { FakeDisk }
import ./users { User, key_for }
import /test/key_codes { down, escape, left, right, tab, up }

with Fs, Disk = FakeDisk.new()

test "a stroke of the pen is one step to undo, and a dab that changed nothing is none" {
  var user = User.new()
  blank = user.app().level
  user.press("2d{right}{right}{down}d  ")
  river = user.app().level
  user.press("u")
  expect user.app().level == blank
  user.press("u")
  expect user.shows("nothing to undo")
  user.press("U")
  expect user.app().level == river
}

test "a new change ends what could be redone" {
  var user = User.new()
  user.press("2 u3 U")
  expect user.shows("nothing to redo") and user.shows(": cliff")
}

test "any edits can be undone to the start, and redone" (choices: List<u8>) {
  set_time_limit(120s)
  var user = User.new(6, 5)
  blank = user.app().level
  user.press(choices.map(key_for).join(""))
  finished = user.app().level
  user.press("u".repeat(choices.size))
  expect user.app().level == blank
  user.press("U".repeat(choices.size))
  expect user.app().level == finished
}

test "any cuts, fills, pastes and mirrors among other edits can be undone to the start, and redone" (
  choices: List<u8>,
) {
  set_time_limit(120s)
  typed = [
    up,
    down,
    left,
    right,
    escape,
    "b",
    "b",
    "c",
    "x",
    "f",
    "h",
    "p",
    " ",
    " ",
    "]",
    "d",
    "l",
    tab,
  ]
  var user = User.new(6, 5)
  blank = user.app().level
  for choice in choices { user.press(typed[Int(choice) % typed.size]) }
  finished = user.app().level
  user.press("u".repeat(choices.size))
  expect user.app().level == blank
  user.press("U".repeat(choices.size))
  expect user.app().level == finished
}
