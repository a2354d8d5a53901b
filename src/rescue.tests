import system { FakeStdout }
import extra/tui { Key }
import ./app { App }
import ./level { Level }
import ./samples { disk_with_tiles, example_text }
import ./set_file
import ./storage

// What's printed goes to a terminal that has closed, so these tests only look at the disk.
with Fs, Disk = disk_with_tiles(), Stdout, Console = FakeStdout.new()

fn open_editor(map_path: Path = "map.json") -> Editor {
  (files, level) = storage.open("my.tiles", map_path, (4, 3))
  Editor.new(App.new(level), files)
}

fn Editor.type_keys(edit self, keys: Str) {
  for char in keys.chars { _ = @press(:char(char), :plain) }
}

fn count_files_with(level: Level) -> Int {
  Fs.files.count((_, contents) => map_file.holds(contents, level))
}

// Why the map's own file can't be saved.
type Trouble = nothing | saved_by_another | no_folder

test "however many sessions are cut off, each one's map is kept, and nobody else's is replaced" (
  sessions: List<Trouble>,
) {
  for trouble in sessions.first_items(12) {
    var editor = open_editor(if trouble == :no_folder { "gone/map.json" } else { "map.json" })
    editor.type_keys("v")
    if trouble == :saved_by_another {
      var other = open_editor()
      other.type_keys("vvs")
    }

    (before, copies) = (copy Fs.files, count_files_with(editor.app.level))
    keep_work(editor)
    expect count_files_with(editor.app.level) == copies + 1
    for name, contents in before {
      expect Fs.files[name] == contents or (name == "map.json" and trouble == :nothing)
    }
  }
}

type Renumbering = Int where 1 <= it <= 3

// Each of these leaves the user with no edit to save.
type Visit = change_set(Renumbering) | read_set | reopen | edit_and_save | edit_and_undo

test "without an edit to save, a signal changes no file, whatever became of the set" (
  visits: List<Visit>,
) {
  var editor = open_editor()
  editor.type_keys("vs")
  for visit in visits {
    match visit {
      :change_set(digit) => io.save("my.tiles", example_text().replace("\ntile ", "\ntile {digit}"))
      :read_set => editor.type_keys("r")
      :reopen => editor = open_editor()
      :edit_and_save => editor.type_keys("vs")
      :edit_and_undo => editor.type_keys("vu")
    }

    before = copy Fs.files
    keep_work(editor)
    expect Fs.files == before
  }
}

test "a drawing is kept while the editor is asking whether it may replace a tile" {
  var editor = open_editor(), other = open_editor()
  editor.type_keys("emine")
  other.type_keys("eours")
  _ = other.press(:enter, :plain)
  _ = editor.press(:enter, :plain)
  keep_work(editor)
  expect io.read_text("my.tiles").contains("|ours|")
  expect io.read_text("tilemap-rescued.tiles").contains("|mine|")
}

const drawing_keys: List<Key> = [
  :char('w'),
  :char('7'),
  :char('|'),
  :char(' '),
  :backspace,
  :left,
  :down,
  :tab,
]

test "whatever has been drawn is kept in lines that the set can take, beside the map's edits" (
  choices: List<u8>,
  is_map_edited: Bool,
  is_new_tile: Bool,
) {
  var editor = open_editor()
  if is_map_edited { editor.type_keys("v") }
  editor.type_keys(if is_new_tile { "n" } else { "e" })
  some(:sketch(begun)) = copy editor.dialog else panic("the key starts a sketch")
  for choice in choices {
    _ = editor.press(drawing_keys[Int(choice) % drawing_keys.size], :plain)
  }

  some(:sketch(drawn)) = copy editor.dialog else panic("none of those keys ends it")

  keep_work(editor)
  expect Fs.files["my.tiles"] == example_text()
  expect count_files_with(editor.app.level) == Int(is_map_edited)

  (declarations, _) = example_text().cut_text("\ntile 1 ")
  others = Fs.files.keys().filter(name => name != "my.tiles" and name != "map.json")
  kept = others.flat_map(name => {
    set_file.parse("{declarations}\n{Fs.files[name].utf8_lossy()}").tiles.values()
  })

  expect kept == if drawn.tile == begun.tile { [] } else { [drawn.tile] }
}
