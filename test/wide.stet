// Times the built program on very wide maps.
import io
import ./driver { Editor, example }
import ./key_codes { end, enter, escape, home, page_down, page_up, shift_down, shift_right, tab }
import ./maps { blank_map, map_of }

// Presses one key until the cursor has crossed this many columns, and another for the rows. A
// screen has at least 10 of each. The keys go in batches, since the terminal only holds so many.
fn cross(edit editor: Editor, across: Str, width: Int, along: Str, height: Int) {
  for _ in 0..width.ceil_div(1000) { _ = editor.time(across.repeat(100)) }
  for _ in 0..height.ceil_div(1000) { _ = editor.time(along.repeat(100)) }
}

fn go_to_end(edit editor: Editor, width: Int, height: Int) {
  cross(edit editor, end, width, page_down, height)
}

fn go_to_start(edit editor: Editor, width: Int, height: Int) {
  cross(edit editor, home, width, page_up, height)
}

fn renumber(from: Int, to: Int) {
  io.save("my.tiles", io.read_text("my.tiles").replace("tile {from} ", "tile {to} "))
}

fn check_whole_map_edits() {
  io.save("my.tiles", example)
  var editor = Editor.start(["--size", "10000x40"])
  _ = editor.time("b")
  go_to_end(edit editor, 10_000, 40)
  _ = editor.press("c", "Copied 10000x40.")
  go_to_start(edit editor, 10_000, 40)
  var times: List<Duration> = [editor.time("2f"), editor.time("p ")]
  _ = editor.press(escape, "Space put")
  renumber(1, 99)
  for key in ["r", "u", "u"] { times.push(editor.time(key)) }
  _ = editor.finish("sq")

  if times.any(time => time >= 1s) { panic("fill, paste, r, u and u took {times}") }
  if io.read_text("map.json").count("g".repeat(10_001)) != 41 { panic("it isn't all grass") }
}

fn check_hangup() {
  io.save("map.json", blank_map(40_000, 20))
  var editor = Editor.start()
  _ = editor.press("{tab} ", "+ tree")
  time = editor.hang_up("{tab}{tab}2f")
  if time >= 10s { panic("it took {time} to end") }
  if not io.read_text("map.json").contains(`{"stamp":"tree","x":0,"y":0}`) {
    panic("the hangup lost the tree")
  }
}

// Sand that's dotted with grass, so that water needs strips all over it.
fn dotted_map(width: Int, height: Int) -> Text {
  (plain, dotted) = ("s".repeat(width + 1), "sgs".repeat(width).first_bytes(width + 1))
  map_of(List.filled_by(height + 1, y => if y % 3 == 1 { "{dotted}" } else { plain }))
}

// Times each key that edits the map or reads all of it. Those that can cover the whole map do.
fn time_keys(width: Int, height: Int) -> List<(Text, Duration)> {
  // With a tile of cliff and water, the strips have two chains to judge.
  io.save("my.tiles", "{example.utf8_lossy()}tile 90 cc/ww\n|    |\n|    |\n")
  io.save("map.json", dotted_map(width, height))
  var editor = Editor.start(), times = List<(Text, Duration)>()
  _ = editor.time("b")
  go_to_end(edit editor, width, height)
  for keys in ["c", "b"] { times.push((keys, editor.time(keys))) }
  go_to_start(edit editor, width, height)
  for keys in ["h", "u", "2f", "u", "U", "m", "s"] { times.push((keys, editor.time(keys))) }
  go_to_start(edit editor, width, height)
  times.push(("paste", editor.time("p ")))
  _ = editor.press(escape, "Space put")
  for number in 1..=90 { renumber(number, 100 + number) }
  for keys in [
    "r",
    "u",
    "u",
    "U",
    "n{enter}",
    "3 ",
    "d{shift_right}{shift_down}d",
    "vll",
    "{tab} x{tab} {tab}b",
  ] {
    times.push((keys, editor.time(keys)))
  }

  go_to_end(edit editor, width, height)
  times.push(("cut", editor.time("x")))
  _ = editor.finish("qn")
  times
}

// The keys that took much over twice as long on a wide map as on a tall one, by their positions.
fn find_slow_keys() -> Map<Int, Text> {
  (wide, tall) = (time_keys(8000, 30), time_keys(30, 8000))
  var slow = Map<Int, Text>()
  for at, (keys, time) in wide {
    if time > tall[at].1 * 2 + 100ms { slow[at] = "{keys} took {time} against {tall[at].1}" }
  }

  slow
}

// A busy machine can hold up any key once, so a key is only slow if it's slow in three runs.
fn check_every_key() {
  var slow = find_slow_keys()
  for _ in 0..2 {
    if slow.is_empty() { return }
    again = find_slow_keys()
    slow.retain((at, _) => again.has(at))
  }

  for _, message in slow { Console.print(message) }
  if not slow.is_empty() { panic("some keys are slow on a wide map") }
}

fn main() {
  check_whole_map_edits()
  check_hangup()
  check_every_key()
}
