// Keeps the user's work when the terminal has gone, or a signal has come, and nobody can be asked.
// The next start says where it went.
import io
import ./editor { Editor }
import ./map_file
import ./set_file
import ./sketch { Sketch }
import ./storage { Storage }

pub fn keep_work(editor: Editor) {
  // Tiles that were only picked for another set aren't the user's work, and mustn't replace it.
  claim before Storage.save(_, _, overwrites) { editor.app.has_unsaved_edits() and not overwrites }
  claim if editor.app.has_unsaved_edits() {
    any Storage.save(_, level, _) returned _ { identical(level, editor.app.level) }
      or any Storage.save(_, level, _) failed { identical(level, editor.app.level) }
  }

  if editor.app.has_unsaved_edits() { keep_map(editor) }
  if editor.sketch() is some(sketch) and sketch.has_changes() { keep_sketch(editor, sketch) }
}

fn keep_map(editor: Editor) {
  var files = copy editor.storage
  files.save(editor.app.level) catch e {
    io.print_error("tilemap: can't save the map: {e.unquoted()}")
    set_aside(map_file.encode(editor.app.level), "json")
  }
}

// A tile that's half drawn could spoil every map that uses the set, so it's kept out of that file.
fn keep_sketch(editor: Editor, sketch: Sketch) {
  io.print_error("tilemap: the tile that you were drawing isn't in the set")

  // If no number is left, any will do, since the user can change it.
  next = editor.app.set().next_number(editor.app.level.board.highest_locked()) else 1
  number = sketch.number else next
  set_aside(set_file.tile_lines(number, sketch.tile).join("\n") + "\n", "tiles")
}

// Printing is the last resort, since after a hangup nobody sees it.
fn set_aside(contents: Str, extension: Str) {
  name = save_under_free_name(contents, extension) catch _ {
    Console.print(contents)
    return io.print_error("tilemap: it's printed above")
  }

  io.print_error("tilemap: it's in {name}")
}

// Returns the name. Files from earlier rescues stay as they are.
fn save_under_free_name(contents: Str, extension: Str) -> Text {
  claim never uses files except [io.save_new]

  var count = 0
  loop {
    count += 1
    ending = name_ending(count, extension)
    io.save_new("./tilemap-rescued{ending}", contents) catch io.Error { reason: :exists, .. } {
      continue
    }

    return "tilemap-rescued{ending}"
  }
}

fn name_ending(number: Int, extension: Str) -> Text {
  if number == 1 { ".{extension}" } else { "-{number}.{extension}" }
}

// The program may not list the working folder, so it asks after each name, up to this number.
const last_sought = 99

// What to say at the start, if the working folder has rescued files.
pub fn notice() -> Text? {
  claim never uses files except [io.stat]

  // The last of these is the highest-numbered map, or with no map, the highest-numbered tile.
  names = find_files("tiles") + find_files("json")
  name = try names.last()
  more = if names.size > 1 { " and {names.size - 1} more" } else { "" }
  "Rescued work is in {name}{more}."
}

// Returns their names, in the order of their numbers.
fn find_files(extension: Str) -> List<Text> {
  var names = List<Text>()
  for number in 1..=last_sought {
    ending = name_ending(number, extension)

    // A name that can't be looked up, such as a link to itself, mustn't stop the editor starting.
    found = io.stat("./tilemap-rescued{ending}") catch _ { continue }
    if found?.kind == :file { names.push("tilemap-rescued{ending}") }
  }

  names
}
