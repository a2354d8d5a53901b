import system { FakeDisk, FakeStdout }
import ./app { App }
import ./level { Level }
import ./samples { example_text }
import ./storage

fn disk_with_tiles() -> FakeDisk {
  var disk = FakeDisk.new()
  disk.files["my.tiles"] = example_text().into_bytes()
  disk
}

// What's printed goes to a terminal that has closed, so these tests only look at the disk.
with Fs, Disk = disk_with_tiles(), Stdout, Console = FakeStdout.new()

fn open_editor(map_path: Path = "map.json") -> Editor {
  (files, level) = storage.open("my.tiles", map_path, (4, 3))
  Editor.new(App.new(level), files)
}

fn Editor.type_keys(edit self, keys: Str) {
  for char in keys.chars { _ = @press(:char(char), :plain) }
}

fn count_files_with(level: Level) -> Int {
  Fs.files.count((_, contents) => map_file.holds(contents, level))
}

// Why the map's own file can't be saved.
type Trouble = nothing | saved_by_another | no_folder

test "however many sessions are cut off, each one's map is kept, and nobody else's is replaced" (
  sessions: List<Trouble>,
) {
  for trouble in sessions.first_items(12) {
    var editor = open_editor(if trouble == :no_folder { "gone/map.json" } else { "map.json" })
    editor.type_keys("v")
    if trouble == :saved_by_another {
      var other = open_editor()
      other.type_keys("vvs")
    }

    (before, copies) = (copy Fs.files, count_files_with(editor.app.level))
    keep_work(editor)
    expect count_files_with(editor.app.level) == copies + 1
    for name, contents in before {
      expect Fs.files[name] == contents or (name == "map.json" and trouble == :nothing)
    }
  }
}

type Renumbering = Int where 1 <= it <= 3

// Each of these leaves the user with no edit to save.
type Visit = change_set(Renumbering) | read_set | reopen | edit_and_save | edit_and_undo

test "without an edit to save, a signal changes no file, whatever became of the set" (
  visits: List<Visit>,
) {
  var editor = open_editor()
  editor.type_keys("vs")
  for visit in visits {
    match visit {
      :change_set(digit) => io.save("my.tiles", example_text().replace("\ntile ", "\ntile {digit}"))
      :read_set => editor.type_keys("r")
      :reopen => editor = open_editor()
      :edit_and_save => editor.type_keys("vs")
      :edit_and_undo => editor.type_keys("vu")
    }

    before = copy Fs.files
    keep_work(editor)
    expect Fs.files == before
  }
}
