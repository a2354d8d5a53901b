// Types into the built program, PROGRAM, on a terminal of its own, with maps of millions of tiles.
import exec
import io
import json
import net
import tasks
import unix
import extra/tui

const example: [u8] = embed "../examples/coast.tiles"

// Plays the program's output on `screen`, which is a terminal emulator, until that shows `text`.
fn wait_for(terminal: net.Conn, edit screen: tui.Pane, text: Str) {
  while not screen.frame(0).text().contains(text) {
    output = tasks.limit_waits(60s, () => terminal.next()) catch _ { none }
    _ = screen.push(output else panic("it didn't show {text}, but {screen.frame(0).text()}"))
  }
}

// Runs the editor once. Each step has some keys, and a text that the screen shows after them.
// A signal comes while the editor is busy with the last keys. Returns how long each step took.
fn run_editor(
  steps: [(Str, Str)],
  last_keys: Str,
  signal: unix.SignalKind? = none,
  arguments: List<Text> = [],
) -> List<Duration> {
  program = Env.get("PROGRAM") else panic("PROGRAM isn't set")
  options = exec.Start {
    input: :terminal,
    output: :terminal,
    rows: 24,
    columns: 80,
    input_permit: exec.any_input(),
  }

  command = exec.any_program(program, ["my.tiles", "map.json"] + arguments)
  :started(child) = exec.start(command, options) else panic("it didn't start")
  terminal = Exec.stream(child, :input) else panic("it has no terminal")
  var screen = tui.Pane.new(80, 24, 0)
  wait_for(terminal, edit screen, "map.json")
  var times = List<Duration>()
  for (keys, text) in steps {
    start = Clock.monotonic()
    terminal.add(keys.bytes)
    wait_for(terminal, edit screen, text)
    times.push(Clock.monotonic() - start)
  }

  terminal.add(last_keys.bytes)
  if signal is some(kind) {
    _ = tasks.limit_waits(500ms, () => terminal.next()) catch _ { none }
    if Exec.signal(child, kind, false) is not :done { panic("it didn't get the signal") }
  }

  // Read to the end, since it can't end while the terminal's buffer is full.
  while tasks.limit_waits(60s, () => terminal.next()) is not none {}
  is_clean = match exec.wait_for_end(child) {
    :exited(0) => signal is none
    :killed(_) => signal is not none
    else => false
  }

  if not is_clean { panic("it didn't end cleanly") }
  times
}

// A field of grass, whose tiles are left for the editor to pick.
fn blank_map(side: Int) -> Text {
  json.object()
    .put("width", side)
    .put("height", side)
    .put("tiles", List.filled(side, List.filled(side, 0)))
    .put("objects", List<Int>())
    .put("missing", List<Int>())
    .put("locked", List<Int>())
    .put("corners", List.filled(side + 1, "g".repeat(side + 1)))
    .finish()
}

fn main() {
  io.save("my.tiles", example)
  io.save("map.json", blank_map(1000))

  // Lock one tile of grass with a tree on it, and flood all the rest.
  _ = run_editor([("l\t ", "locked: grass  + tree"), ("\t\t2f\x1b[F", ": water")], "qy")
  _ = run_editor([("", "locked: grass  + tree"), ("m", "No tiles are missing")], "q")

  saved = json.parse(io.read("map.json"))
  if not saved.at("corners").item(0).text().starts_with("ggswww") { panic("there's no beach") }
  if not 6 <= saved.at("tiles").item(999).item(999).int() <= 8 { panic("the flood stopped short") }
  if saved.at("objects").item(0).at("stamp").text() != "tree" { panic("the tree is gone") }

  // Fill a box of 200x200 with water, copy it, and paste it into the grass.
  io.save("map.json", blank_map(1000))
  (out, back) = ("\x1b[1;2C\x1b[1;2B", "\x1b[1;2D\x1b[1;2A")
  times = run_editor(
    [
      ("b{out.repeat(25)}\x1b[D\x1b[A2fb{back.repeat(25)}c", "Copied 200x200."),
      ("p{out.repeat(40)}", " 320,320 "),
      (" ", ": water"),
    ],
    "qy",
  )

  if times[2] >= 2s { panic("the paste took {times[2]}") }
  row = "{"g".repeat(319)}s{"w".repeat(201)}sg"
  if not io.read_text("map.json").contains(row) { panic("the pasted lake has no beach") }

  // Mirror the whole map, which has that lake on its left.
  _ = run_editor([("b{out.repeat(125)}", " 999,999 "), ("h", "Mirrored 1000x1000.")], "qy")
  if not io.read_text("map.json").contains("gs{"w".repeat(201)}s{"g".repeat(319)}\"") {
    panic("the lake isn't on the right")
  }

  // A signal has to wait for a fill that takes several seconds, or the tree is never saved.
  io.save("map.json", blank_map(2000))
  _ = run_editor([("\t ", "+ tree")], "\t\t2f", signal: :term)
  if not io.read_text("map.json").contains(`"stamp":"tree"`) { panic("the signal lost the tree") }

  // The largest new maps start, and the limits in package.stet let the editor find rescued work.
  io.remove("map.json")
  io.save("tilemap-rescued-99.tiles", "")
  for size in ["2000x2000", "10000x400", "1x10000"] {
    _ = run_editor(
      [("", "Rescued work is in tilemap-rescued-99.tiles."), ("2 ", ": water")],
      "qn",
      arguments: ["--size", size],
    )
  }
}
