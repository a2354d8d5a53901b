// Keeps the user's work when the terminal has gone, or a signal has come, and nobody can be asked.
import io
import ./editor { Editor }
import ./map_file
import ./storage { Storage }

pub fn keep_work(editor: Editor) {
  // Tiles that were only picked for another set aren't the user's work, and mustn't replace it.
  claim before Storage.save(_, _, overwrites) { editor.app.has_unsaved_edits() and not overwrites }

  if not editor.app.has_unsaved_edits() { return }
  var files = copy editor.storage
  files.save(editor.app.level) catch e {
    io.print_error("tilemap: can't save the map: {e.unquoted()}")
    set_aside(map_file.encode(editor.app.level))
  }
}

// Printing is the last resort, since after a hangup nobody sees it.
fn set_aside(contents: Str) {
  name = save_under_free_name(contents) catch _ {
    Console.print(contents)
    return io.print_error("tilemap: it's printed above")
  }

  io.print_error("tilemap: it's in {name}")
}

// Returns the name. Files from earlier rescues stay as they are.
fn save_under_free_name(contents: Str) -> Text {
  var count = 0
  loop {
    count += 1
    ending = if count == 1 { ".json" } else { "-{count}.json" }
    io.save_new("./tilemap-rescued{ending}", contents) catch io.Error { reason: :exists, .. } {
      continue
    }

    return "tilemap-rescued{ending}"
  }
}
