// Runs the built program, PROGRAM, on a terminal of its own, for the scripts beside this file.
import exec
import net { Net }
import tasks
import unix
import extra/tui

pub const example: [u8] = embed "../examples/coast.tiles"

// `screen` is a terminal emulator, which plays the program's output.
pub type Editor { child: exec.Child, screen: tui.Pane }

// Starts on my.tiles and map.json.
pub fn Editor.start(arguments: List<Text> = []) -> Editor {
  program = Env.get("PROGRAM") else panic("PROGRAM isn't set")
  options = exec.Start {
    input: :terminal,
    output: :terminal,
    rows: 24,
    columns: 80,
    input_permit: exec.any_input(),
  }

  command = exec.any_program(program, ["my.tiles", "map.json"] + arguments)
  :started(child) = exec.start(command, options) else panic("it didn't start")
  var editor = Editor { child, screen: tui.Pane.new(80, 24, 0) }
  _ = editor.press("", "map.json")
  editor
}

// Types some keys, and returns how long it took for the screen to show `text`.
pub fn Editor.press(edit self, keys: Str, text: Str) -> Duration {
  @press_until(keys, text, is_shown: true)
}

fn Editor.press_until(edit self, keys: Str, text: Str, is_shown: Bool) -> Duration {
  start = Clock.monotonic()
  terminal = Exec.stream(@child, :input) else panic("it has no terminal")
  terminal.add(keys.bytes)
  while @screen.frame(0).text().contains(text) != is_shown {
    output = tasks.limit_waits(60s, () => terminal.next()) catch _ { none }
    _ = @screen.push(output else panic("while waiting on {text}, it has {@screen.frame(0).text()}"))
  }

  Clock.monotonic() - start
}

// Returns how long some keys took, whatever they show. The help only opens once they're done.
pub fn Editor.time(edit self, keys: Str) -> Duration {
  // A frame can arrive in pieces, so this goes by the help's last line, and waits until it's gone.
  last_line = "save, quit"
  taken = @press("{keys}?", last_line)
  _ = @press_until(" ", last_line, is_shown: false)
  taken
}

// Closes the terminal while the program is busy with these keys, and returns how long it took
// to end.
pub fn Editor.hang_up(edit self, keys: Str) -> Duration {
  terminal = Exec.stream(@child, :input) else panic("it has no terminal")
  terminal.add(keys.bytes)
  _ = tasks.sleep(50ms)
  start = Clock.monotonic()
  Net.close(terminal)
  _ = exec.wait_for_end(@child)
  Clock.monotonic() - start
}

// Waits for the program to end after these keys. A signal comes while it's busy with them.
// Returns the most bytes of memory that it took, or none if that's no more than this script has.
pub fn Editor.finish(edit self, keys: Str, signal: unix.SignalKind? = none) -> Int? {
  terminal = Exec.stream(@child, :input) else panic("it has no terminal")
  terminal.add(keys.bytes)
  if signal is some(kind) {
    _ = tasks.limit_waits(500ms, () => terminal.next()) catch _ { none }
    if Exec.signal(@child, kind, false) is not :done { panic("it didn't get the signal") }
  }

  // Read to the end, since it can't end while the terminal's buffer is full.
  while tasks.limit_waits(60s, () => terminal.next()) is not none {}
  _ = Exec.wait_without_reaping(@child)
  :ok(_, _, peak) = Exec.resource_usage(@child) else panic("its memory isn't known")
  is_clean = match exec.wait_for_end(@child) {
    :exited(0) => signal is none
    :killed(_) => signal is not none
    else => false
  }

  if not is_clean { panic("it didn't end cleanly") }
  peak
}
