// Keeps the user's work when the terminal has gone, or a signal has come, and nobody can be asked.
import io
import ./editor { Editor }
import ./map_file

pub fn keep_work(editor: Editor) {
  if not editor.app.has_unsaved_changes() { return }
  var files = copy editor.storage
  files.save(editor.app.level) catch e {
    io.print_error("tilemap: can't save the map: {e.unquoted()}")
    contents = map_file.encode(editor.app.level)
    io.save_new("tilemap-rescued.json", contents) catch _ {
      Console.print(contents)
      return io.print_error("tilemap: it's printed above")
    }

    io.print_error("tilemap: it's in tilemap-rescued.json")
  }
}
