// Times the built program on very wide maps.
import io
import ./driver { Editor, blank_map, example }

// Keys that go to the far corner of a map of this size, and back. A screen has at least 10 tiles
// each way.
fn to_end(width: Int, height: Int) -> Text {
  "\x1b[F".repeat(width.ceil_div(10)) + "\x1b[6~".repeat(height.ceil_div(10))
}

fn to_start(width: Int, height: Int) -> Text {
  "\x1b[H".repeat(width.ceil_div(10)) + "\x1b[5~".repeat(height.ceil_div(10))
}

fn renumber_grass() {
  io.save("my.tiles", example.utf8_lossy().replace("tile 1 ", "tile 99 "))
}

fn check_whole_map_edits() {
  io.save("my.tiles", example)
  var editor = Editor.start(["--size", "10000x40"])
  _ = editor.press("b{to_end(10_000, 40)}c", "Copied 10000x40.")
  _ = editor.time(to_start(10_000, 40))
  var times: List<Duration> = [editor.time("2f"), editor.time("p ")]
  _ = editor.press("\x1b", "Space put")
  renumber_grass()
  for key in ["r", "u", "u"] { times.push(editor.time(key)) }
  editor.finish("sq")

  if times.any(time => time >= 1s) { panic("fill, paste, r, u and u took {times}") }
  if io.read_text("map.json").count("g".repeat(10_001)) != 41 { panic("it isn't all grass") }
}

fn check_hangup() {
  io.save("map.json", blank_map(40_000, 20))
  var editor = Editor.start()
  _ = editor.press("\t ", "+ tree")
  time = editor.hang_up("\t\t2f")
  if time >= 10s { panic("it took {time} to end") }
  if not io.read_text("map.json").contains(`{"stamp":"tree","x":0,"y":0}`) {
    panic("the hangup lost the tree")
  }
}

fn main() {
  check_whole_map_edits()
  check_hangup()
}
