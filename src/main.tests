// These tests run the real main on a fake terminal. Time is simulated, so waiting takes no time.
import file_details
import sockets { FakeSignals }
import system { FakeEnv, FakeLog, FakeStdin, FakeStdout }
import tasks
import unix { FakeTerminal }
import extra/tui
import ./board { Board }
import ./level { Level }
import ./map_file
import ./samples { at, disk_with_tiles, example_text, island_text, save_island, set_from }
import /test/key_codes {
  alt, backspace, ctrl_c, delete, down, enter, escape, f1, right, shift_right, shift_tab, tab,
}

with Env = FakeEnv { vars: Map(), arguments: ["my.tiles", "map.json"] },
  Fs, Disk, FileInfo, FileControl = disk_with_tiles(),
  Log = FakeLog.new(),
  Signals = FakeSignals.new(),
  Stdin = FakeStdin { input: [], stays_open: true },
  Stdout, Console = FakeStdout.new(),
  Terminal = FakeTerminal.new()

test "q quits, and the terminal is put back" {
  run_as_written()  // If the q were lost, the program would rightly keep running.
  Stdin.after(1s, "q")
  expect main() == 0 and Terminal.mode is :normal
  expect Stdout.out.contains("grass")
}

test "Ctrl-C isn't a success" {
  run_as_written()
  Stdin.after(1s, ctrl_c)
  expect main() == 130
}

test "the terminal is put back after SIGTERM" {
  run_as_written()  // If the signal were lost, the program would rightly keep running.
  Signals.after(1s, :term)
  _ = main()
  expect Terminal.mode is :normal and Signals.exit_signal == :term
}

test "with no terminal, the editor says so and fails" {
  Terminal.attached = false
  expect main() == 1 and Log.lines.any(line => line.contains("can't use the terminal"))
}

test "a mistake in the tile set is reported with its line" {
  run_as_written()
  Fs.files["my.tiles"] = copy "size 1x1\ntile".bytes
  expect main() == 1 and Log.lines[0].starts_with("tilemap: my.tiles:2: expected a number")
}

test "a size that isn't one is refused" {
  run_as_written()
  Env.arguments += ["--size", each("0x5", "5", "5x")]
  expect main() == 2
}

test "a size that's too large is refused with both limits, and no file is written" {
  run_as_written()
  Terminal.attached = false  // So that it ends, even if it takes the size.
  size = each(
    "99999999999x99999999999",
    "99999999999999999999x1",
    "10001x1",
    "1x10001",
    "2001x2000",
    "100000x100000",
  )

  Env.arguments += ["--size", size]
  expect main() == 2 and Fs.files.keys() == ["my.tiles"]
  expect Log.lines is [line] and line.contains("10,000") and line.contains("4,000,000")
}

test "a size that's just within the limits is taken" {
  size = each("2000x2000", "10000x400", "400x10000", "1x10000", "10000x1", "1x1")
  expect MapSize.read(size)?.text() == size
}

// The terrain at the saved map's top left corner.
fn saved_terrain(path: Path = "map.json") -> Char? {
  if not io.exists(path) { return none }
  storage.open("my.tiles", path, none).1.board.ground.at(at(0, 0))
}

// Runs the program, and types these keys a second after it starts.
fn run_typing(keys: Str) -> u8 {
  Stdin.after(1s, keys)
  main()
}

test "s saves, and the next run carries on from there" {
  run_as_written()
  expect run_typing("2 sq") == 0 and saved_terrain() == 'w'
  expect run_typing("lsq") == 0 and saved_terrain() == 'w'
  expect io.read_text("map.json").contains(`{"x":0,"y":0,"tile":`)
}

const readme: [u8] = embed "../README.md"

test "README.md's first map is saved as it shows" {
  run_as_written()
  Env.arguments = ["my.tiles", "pond.json", "--size", "6x3"]
  expect run_typing("{right}{down}2 {right.repeat(3)}{tab} sq") == 0
  expect readme.contains(io.read_text("pond.json").lines().map(line => "    {line}\n").join(""))
}

test "quitting with changes asks first" {
  run_as_written()
  (keys, expected) = each(("qy", some('w')), ("qn", none), ("{ctrl_c}y", 'w'), ("uq", none))
  expect run_typing("2 {keys}") == 0 and saved_terrain() == expected
}

test "Esc goes back to the map from the question at quitting" {
  run_as_written()
  _ = screens_before(["2 q", escape, "3 qy"])
  expect saved_terrain() == 'c'
}

test "undoing past a save counts as a change" {
  run_as_written()
  expect run_typing("2 suqy") == 0 and saved_terrain() == 'g'
}

test "changes are saved at a signal" {
  run_as_written()
  Signals.after(2s, each(:term, :hup))
  _ = run_typing("2 ")
  expect saved_terrain() == 'w'
}

test "a map that's only looked at with another set is left as it was at a hangup" {
  run_as_written()
  expect run_typing("vsq") == 0
  saved = copy Fs.files["map.json"]
  Fs.files["my.tiles"] = example_text().replace("\ntile ", "\ntile 10").into_bytes()
  Signals.after(1s, :hup)
  _ = main()
  expect Fs.files["map.json"] == saved
}

test "a box or a preview isn't saved or rescued at a hangup" {
  run_as_written()
  Signals.after(2s, :hup)
  _ = run_typing(each("2b{right}", "2 bcup"))
  expect Fs.files.keys() == ["my.tiles"]
}

test "a tile that's being drawn is kept at a hangup" {
  run_as_written()
  Signals.after(2s, :hup)
  _ = run_typing("nmine")
  expect Fs.files.any((_, contents) => contents.contains("|mine|"))
  expect Fs.files["my.tiles"] == example_text()
}

test "a save that fails doesn't quit, and at a signal the map is printed" {
  run_as_written()
  Fs.free_bytes = 0
  Signals.after(2s, :term)
  _ = run_typing("2 qy")
  expect Stdout.out.contains("NOT SAVED") and Stdout.out.contains(`"wws`)
}

// Runs the editor while a second one, which starts from the same file, saves a cliff.
fn run_beside_another(late_keys: Str) {
  Stdin.after(3s, late_keys)
  Signals.after(4s, :term)
  _ = tasks.all(
    () => run_typing("2 "),
    () => {
      (files, level) = storage.open("my.tiles", "map.json", none)
      var other = Editor.new(App.new(level), files)
      _ = tasks.sleep(2s)
      for key in "3 s".chars { _ = other.press(:char(key), :plain) }
    },
  )
}

test "another editor's save is only replaced if the user says so" {
  run_as_written()
  (keys, expected) = each(("syq", 'w'), ("qyy", 'w'), ("snqn", 'c'))
  run_beside_another(keys)
  expect saved_terrain() == expected and saved_terrain("tilemap-rescued.json") is none
}

test "at a signal, neither editor's work is lost" {
  run_as_written()
  run_beside_another("s")
  expect saved_terrain() == 'c' and saved_terrain("tilemap-rescued.json") == 'w'
}

test "work is rescued to a file, though an earlier rescue's is still there" {
  run_as_written()
  Fs.files["tilemap-rescued.json"] = copy "last week's".bytes
  run_beside_another("")
  expect Fs.files["tilemap-rescued.json"] == "last week's"
  expect saved_terrain() == 'c' and saved_terrain("tilemap-rescued-2.json") == 'w'
}

// Runs the program, typing one of these every second. Returns the lines of the screen, which is 80
// by 24, as they were just before each.
fn screens_before(keys: [Str]) -> List<List<Text>> {
  for index, typed in keys { Stdin.after(1s * index + 1500ms, typed) }
  (status, screens) = tasks.all(
    () => main(),
    () => keys.map(_ => {
      _ = tasks.sleep(1s)
      var screen = tui.Pane.new(80, 24, 0)
      _ = screen.push(Stdout.out)
      screen.frame(0).text().lines().map(line => "{line.trim()}")
    }),
  )

  expect status == 0
  screens
}

test "the start names the last rescued map until a key is pressed, and leaves the files alone" {
  run_as_written()
  names = [".json", "-2.json", "-10.json", "-11.tiles"].map(ending => "tilemap-rescued{ending}")
  for name in names { Fs.files[name] = copy name.bytes }
  screens = screens_before([right, "sq"])
  expect screens[0][23] == "Rescued work is in tilemap-rescued-10.json and 3 more."
  expect screens[1][23].starts_with("Space put")
  expect names.all(name => Fs.files[name] == name)
}

test "the start tells of rescued work and of a map that's brought up to date, both whole" {
  run_as_written()
  expect run_typing("sq") == 0
  Fs.files["my.tiles"] = example_text().replace("\ntile ", "\ntile 10").into_bytes()
  Fs.files["tilemap-rescued-3.tiles"] = []
  screens = screens_before([right, "qn"])
  expect screens[0][23] == "Rescued work is in tilemap-rescued-3.tiles."
  expect screens[0][22] == "The map's tiles have been brought up to date with the tile set."
  expect screens[1][22].contains("*map.json") and screens[1][23].starts_with("Space put")
}

test "the start says nothing of a name that the editor doesn't write, or one numbered above 99" {
  run_as_written()
  for ending in ["-old.json", "-0.json", "-1.json", "-02.json", "-100.json", ".json.bak", ""] {
    Fs.files["tilemap-rescued{ending}"] = []
  }

  expect screens_before(["q"])[0][23].starts_with("Space put")
}

test "wherever a signal puts the work, the next start names that file" {
  run_as_written()
  (extension, keys, work) = each(("json", "2 ", `"wws`), ("tiles", "nmine", "|mine|"))
  earlier = each(0, 1, 9, 98)
  for number in 1..=earlier { Fs.files[rescued_name(number, extension)] = [] }
  Env.arguments = ["my.tiles", "gone/map.json", "--size", "3x2"]
  Signals.after(2s, :hup)
  _ = run_typing(keys)

  name = Fs.files.keys().first_where(name => Fs.files[name].contains(work)) else panic("it's lost")
  more = if earlier == 0 { "" } else { " and {earlier} more" }
  expect screens_before(["q"])[0][23] == "Rescued work is in {name}{more}."
}

fn rescued_name(number: Int, extension: Str) -> Text {
  "tilemap-rescued-{number}.{extension}".replace("-1.", ".")
}

type RescueNumber = Int where 1 <= it <= 99

test "whichever rescued files there are, and whatever they hold, it starts and counts them all" (
  maps: List<RescueNumber>,
  tiles: List<RescueNumber>,
  contents: List<u8>,
) {
  run_as_written()
  set_time_limit(120s)
  Env.arguments += ["--size", "3x2"]
  var names = tiles.sorted().map(number => rescued_name(number, "tiles"))
    + maps.sorted().map(number => rescued_name(number, "json"))
  names.dedup()
  for name in names { Fs.files[name] = contents }

  line = screens_before(["sq"])[0][23]
  match names.size {
    0 => expect line.starts_with("Space put")
    1 => expect line == "Rescued work is in {names[0]}."
    else => expect line == "Rescued work is in {names[names.size - 1]} and {names.size - 1} more."
  }

  expect names.all(name => Fs.files[name] == contents)
}

test "a rescued name that leads to no file doesn't stop the start, or hide the others" {
  run_as_written()
  io.make_folders("tilemap-rescued.json")
  file_details.make_symlink("tilemap-rescued-2.json", "tilemap-rescued-2.json")
  Fs.denied = ["tilemap-rescued-3.json"]
  Fs.files["tilemap-rescued-4.json"] = []
  expect screens_before(["q"])[0][23] == "Rescued work is in tilemap-rescued-4.json."
}

test "a file that isn't a map is left alone" {
  run_as_written()
  Fs.files["map.json"] = copy "shopping list".bytes
  expect main() == 1 and Fs.files["map.json"] == "shopping list"
}

test "--size doesn't change a map that's there" {
  run_as_written()
  expect run_typing("sq") == 0
  Env.arguments += ["--size", "10x10"]
  expect main() == 1 and Log.lines[0].contains("map.json is 64x48")
}

test "a saved map that's larger than --size allows still opens, and can be painted and saved" {
  run_as_written()
  io.save("map.json", map_file.encode(Level {
    board: Board.new(set_from(example_text()), 10_001, 1, 'g'),
  }))

  expect run_typing("2 sq") == 0 and saved_terrain() == 'w'
  expect io.read_text("map.json").contains(`"width": 10001`)
}

const question = "Throw away this drawing?"

fn shows(screen: [Text], text: Str) -> Bool { screen.any(line => line.contains(text)) }

// The example set with a new tile for the island's top left cell.
fn with_sea_tile(top: Str, bottom: Str) -> Text {
  "{example_text()}\ntile 81 ww/ww\n  |{top}|\n  |{bottom}|\n"
}

test "Alt with a key leaves a drawing open, and the map as it was" {
  run_as_written()
  save_island()
  _ = screens_before([
    "nabcdefg",
    alt("f"),
    alt(backspace),
    alt("b"),
    alt("x"),
    alt(escape),
    enter,
    "sq",
  ])
  expect io.read_text("my.tiles") == with_sea_tile("abcd", "efg ")
  expect io.read_text("map.json") == island_text()
}

test "Alt-f doesn't fill, and Alt-x neither cuts nor ends a box" {
  run_as_written()
  save_island()
  screens = screens_before([alt("f"), "b{right}", alt("x"), "sq"])
  expect screens[1] == screens[0] and screens[3] == screens[2] and shows(screens[3], "Box 2x1")
  expect io.read_text("map.json") == island_text()
}

test "Ctrl-C asks about a changed drawing, and n, Esc or Ctrl-C goes back to it" {
  run_as_written()
  save_island()
  screens = screens_before(["nabcdefg", ctrl_c, each("n", escape, ctrl_c), "h{enter}", "sq"])
  expect shows(screens[2], question) and screens[3] == screens[1]
  expect io.read_text("my.tiles") == with_sea_tile("abcd", "efgh")
}

test "y or Esc alone closes a changed drawing, Ctrl-C an unchanged one, and none of them quits" {
  run_as_written()
  save_island()
  (drawn, closing) = each(("nabcdefg", "{ctrl_c}y"), ("nabcdefg", escape), ("n", ctrl_c))
  screens = screens_before([drawn, closing, "q"])
  expect shows(screens[1], "New tile") and screens[2] == screens[0]
  expect io.read_text("my.tiles") == example_text() and Fs.files.size == 2
}

test "a drawing is kept at a hangup while the editor asks whether to throw it away" {
  run_as_written()
  Signals.after(2s, :hup)
  _ = run_typing("nabcdefg{ctrl_c}")
  expect io.read_text("tilemap-rescued.tiles").contains("|abcd|\n  |efg |")
}

// Every ASCII character, and keys that send several bytes.
fn every_key() -> List<Text> {
  (down_in_application_mode, unknown_key) = ("\x1bOB", "\x1b[99~")
  List.filled_by(128, code => "{Char(u8(code))}")
    + ["é", right, shift_right, shift_tab, delete, f1, alt(escape)]
    + [down_in_application_mode, unknown_key]
}

test "wherever the user is, no key that comes with an Esc changes the screen or a file" {
  run_as_written()
  set_time_limit(120s)
  Env.arguments += ["--size", "3x2"]
  place = each("", "b", "bcp", "?", "q", "nmine", "nmine{tab}", "nmine{shift_tab}", "nmine{ctrl_c}")
  with_alt = every_key().map(key => alt(key))
  var keys: List<Str> = ["2 1", place]
  for key in with_alt { keys.push(key) }
  screens = screens_before(keys + [escape, escape, "qn"])
  for index, key in with_alt { expect (key, screens[index + 3]) == (key, screens[2]) }
  expect Fs.files.keys() == ["my.tiles"] and io.read_text("my.tiles") == example_text()
}
