// These tests run the real main on a fake terminal. Time is simulated, so waiting takes no time.
import sockets { FakeSignals }
import system { FakeDisk, FakeEnv, FakeLog, FakeStdin, FakeStdout }
import unix { FakeTerminal }
import ./samples { example_text }

fn disk_with_tiles() -> FakeDisk {
  var disk = FakeDisk.new()
  disk.files["my.tiles"] = example_text().into_bytes()
  disk
}

with Env = FakeEnv { vars: Map(), arguments: ["my.tiles"] },
  Fs, Disk = disk_with_tiles(),
  Log = FakeLog.new(),
  Signals = FakeSignals.new(),
  Stdin = FakeStdin { input: [], stays_open: true },
  Stdout, Console = FakeStdout.new(),
  Terminal = FakeTerminal.new()

test "q quits, and the terminal is put back" {
  run_as_written()  // If the q were lost, the program would rightly keep running.
  Stdin.after(1s, "q")
  expect main() == 0 and Terminal.mode is :normal
  expect Stdout.out.contains("grass")
}

test "Ctrl-C isn't a success" {
  run_as_written()
  Stdin.after(1s, "\x03")
  expect main() == 130
}

test "the terminal is put back after SIGTERM" {
  run_as_written()  // If the signal were lost, the program would rightly keep running.
  Signals.after(1s, :term)
  _ = main()
  expect Terminal.mode is :normal and Signals.exit_signal == :term
}

test "it says so if there's no terminal" {
  Terminal.attached = false
  expect main() == 1 and Log.lines.any(line => line.contains("can't use the terminal"))
}

test "a mistake in the tile set is reported with its line" {
  run_as_written()
  Fs.files["my.tiles"] = copy "size 1x1\ntile".bytes
  expect main() == 1 and Log.lines[0].starts_with("tilemap: my.tiles:2: expected a number")
}

test "a size that isn't one is refused" {
  run_as_written()
  Env.arguments += ["--size", each("0x5", "5", "5x")]
  expect main() == 2
}
