// Types into the built program, with maps of millions of tiles.
import io
import json
import unix
import ./driver { Editor, example }
import ./key_codes { end, left, shift_down, shift_left, shift_right, shift_up, tab, up }
import ./maps { blank_map }

// Runs the editor once. Each step has some keys, and a text that the screen shows after them.
// Returns how long each step took.
fn run_editor(
  steps: [(Str, Str)],
  last_keys: Str,
  signal: unix.SignalKind? = none,
  arguments: List<Text> = [],
) -> List<Duration> {
  var editor = Editor.start(arguments)
  times = steps.map(((keys, text)) => editor.press(keys, text))
  _ = editor.finish(last_keys, signal)
  times
}

// Locks one tile of grass with a tree on it, and floods all the rest.
fn check_flood() {
  io.save("map.json", blank_map(1000, 1000))
  _ = run_editor([("l{tab} ", "locked: grass  + tree"), ("{tab}{tab}2f{end}", ": water")], "qy")
  _ = run_editor([("", "locked: grass  + tree"), ("m", "No tiles are missing")], "q")

  saved = json.parse(io.read("map.json"))
  if not saved.at("corners").item(0).text().starts_with("ggswww") { panic("there's no beach") }
  if not 6 <= saved.at("tiles").item(999).item(999).int() <= 8 { panic("the flood stopped short") }
  if saved.at("objects").item(0).at("stamp").text() != "tree" { panic("the tree is gone") }
}

// These leap 8 tiles along the diagonal.
const out = shift_right + shift_down
const back = shift_left + shift_up

// Fills a box of 200x200 with water, copies it, and pastes it into the grass.
fn check_paste() {
  io.save("map.json", blank_map(1000, 1000))
  times = run_editor(
    [
      ("b{out.repeat(25)}{left}{up}2fb{back.repeat(25)}c", "Copied 200x200."),
      ("p{out.repeat(40)}", " 320,320 "),
      (" ", ": water"),
    ],
    "qy",
  )

  if times[2] >= 2s { panic("the paste took {times[2]}") }
  row = "{"g".repeat(319)}s{"w".repeat(201)}sg"
  if not io.read_text("map.json").contains(row) { panic("the pasted lake has no beach") }
}

// Mirrors all of the map that `check_paste` saved, which has its lake on the left.
fn check_mirror() {
  _ = run_editor([("b{out.repeat(125)}", " 999,999 "), ("h", "Mirrored 1000x1000.")], "qy")
  if not io.read_text("map.json").contains("gs{"w".repeat(201)}s{"g".repeat(319)}\"") {
    panic("the lake isn't on the right")
  }
}

// A signal has to wait for a fill of 4,000,000 tiles, or the tree is never saved.
fn check_signal_during_fill() {
  io.save("map.json", blank_map(2000, 2000))
  _ = run_editor([("{tab} ", "+ tree")], "{tab}{tab}2f", signal: :term)
  if not io.read_text("map.json").contains(`"stamp":"tree"`) { panic("the signal lost the tree") }
}

// The largest new maps start, and the limits in package.stet let the editor find rescued work.
fn check_largest_new_maps() {
  io.remove("map.json")
  io.save("tilemap-rescued-99.tiles", "")
  for size in ["2000x2000", "10000x400", "1x10000"] {
    _ = run_editor(
      [("", "Rescued work is in tilemap-rescued-99.tiles."), ("2 ", ": water")],
      "qn",
      arguments: ["--size", size],
    )
  }
}

fn main() {
  io.save("my.tiles", example)
  check_flood()
  check_paste()
  check_mirror()
  check_signal_during_fill()
  check_largest_new_maps()
}
