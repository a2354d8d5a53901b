// Watches the built program's memory on a map with many objects.
import io
import ./driver { Editor, example }
import ./key_codes { left, right, tab }
import ./maps { blank_map }

// Grass, with a tree on each tile of the last 100 rows.
fn forest() -> Text {
  trees =
    List.filled_by(100_000, at => `{"stamp":"tree",` + "\"x\":{at % 1000},\"y\":{900 + at / 1000}}")
  blank_map(1000, 1000).replace(`"objects":[]`, "\"objects\":[{trees.join(",")}]")
}

fn main() {
  io.save("my.tiles", example)
  io.save("map.json", forest())
  var editor = Editor.start()
  _ = editor.time("s{tab}")
  start = io.read("map.json")

  _ = editor.time(" {right}".repeat(200))
  _ = editor.time("{left}x".repeat(100) + "s")
  count = io.read_text("map.json").count(`"stamp"`)
  if count != 100_100 { panic("it has {count} objects") }

  _ = editor.time("u".repeat(300) + "s")
  if io.read("map.json") != start { panic("undo didn't bring back the map") }
  if editor.finish("q") is some(peak) and peak > 200_000_000 { panic("it took {peak} bytes") }
}
