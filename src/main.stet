// tilemap TILES
//
// A map editor that picks edge and corner tiles from the user's own tile set.
import cli
import io
import screen_io { ScreenIo }
import system
import terminal
import extra/term_ui as ui
import ./app { App }
import ./board { Board }
import ./level { Level }
import ./set_file
import ./tile_set { Extent, TileSet }
import ./view

// Paints a map with the tile set in TILES.
data Options {
  tiles: cli.File,
  size: MapSize = MapSize { width: 64, height: 48 },  // the map's width and height, in tiles
}

Options is cli.Cli { tiles as "TILES", size as "--size WxH" }

data MapSize { width: Extent, height: Extent }

MapSize is Shown, FromText {
  misfit = "must be a width and a height, such as 64x48"

  fn text(self) -> Text { "{@width}x{@height}" }

  fn read(text: Str) -> MapSize? {
    (width, height) = try set_file.parse_size(text)
    MapSize { width, height }
  }
}

// How long the program has to finish after a signal such as SIGTERM.
const time_to_stop = 5s

type Problem { message: Text }

fn read_set(path: Path) -> TileSet {
  text = io.read_text(path) catch e { fail Problem { message: "{e.unquoted()}" } }
  set_file.parse(text) catch e {
    fail Problem { message: "{path.display()}:{e.line}: {e.message}" }
  }
}

// Takes over the terminal, runs the view until it ends, and then puts the terminal back.
fn run_on_screen(edit app: App) -> ui.Ending {
  options = ui.Options { uses_mouse: false, uses_alt: false }
  (ending, received) = terminal.full_screen(time_to_stop, screen => with ScreenIo = screen.io() {
    ui.run(edit app, options, (edit draft, edit provider) => with ui.View = edit provider {
      view.show(edit draft)
    })
  })

  // If a signal stopped the program, it exits by that signal once main has returned.
  if received is some(signal) { Signals.exit_with_signal(signal) }
  ending
}

fn main() -> u8 {
  options = cli.read<Options>("tilemap") catch e { return cli.report(e) }
  set = read_set(options.tiles.path()) catch e {
    return io.report(1, "tilemap: {system.unquoted_line(e.message)}")
  }

  base = set.terrains.keys()[0]
  board = Board.new(Frozen.of(set), options.size.width, options.size.height, base)
  var app = App.new(Level { board })
  ending = run_on_screen(edit app) catch e {
    return io.report(1, "tilemap: can't use the terminal: {e}")
  }

  match ending {
    :quit => 0
    :interrupted => 130  // as a shell reports Ctrl-C
  }
}
