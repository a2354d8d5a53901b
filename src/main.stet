// tilemap TILES MAP
//
// A map editor that picks edge and corner tiles from the user's own tile set.
import cli
import io
import screen_io { ScreenIo }
import system
import terminal
import extra/term_ui as ui
import ./app { App }
import ./editor { Editor }
import ./keyboard { Keyboard }
import ./rescue
import ./set_file
import ./storage
import ./tile_set { Extent }
import ./view

// Edits the map in MAP, which needn't exist yet, with the tile set in TILES.
data Options {
  tiles: cli.File,
  map: cli.File,
  size: MapSize?,  // a new map's width and height in tiles, if not 64x48
}

Options is cli.Cli { tiles as "TILES", map as "MAP", size as "--size WxH" }

// These only limit a new map. One that's already saved opens at any size.
const max_side = 10_000
const max_tiles = 4_000_000

data MapSize { width: Extent, height: Extent } where is_within_limits(width, height)

fn is_within_limits(width: Extent, height: Extent) -> Bool {
  width <= max_side and height <= max_side and width * height <= max_tiles
}

MapSize is Shown, FromText {
  misfit = "must be a width and a height, such as 64x48, with no side above 10,000 and at most 4,000,000 tiles"

  fn text(self) -> Text { "{@width}x{@height}" }

  fn read(text: Str) -> MapSize? {
    (width, height) = try set_file.parse_size(text)
    if is_within_limits(width, height) { MapSize { width, height } } else { none }
  }
}

// How long the program has to finish after a signal such as SIGTERM. Unsaved work is lost if
// this runs out, so it has to cover the slowest key, such as filling a huge map, and then a save.
const time_to_stop = 5m

// Takes over the terminal, runs the view until it ends, and then puts the terminal back.
fn run_on_screen(edit editor: Editor) -> ui.Ending {
  options = ui.Options { uses_mouse: false }
  (ending, received) = terminal.full_screen(time_to_stop, screen => with ScreenIo = screen.io() {
    with ScreenIo = Keyboard {} {
      ui.run(edit editor, options, (edit draft, edit provider) => with ui.View = edit provider {
        view.show(edit draft)
      })
    }
  })

  // If a signal stopped the program, it exits by that signal once main has returned.
  if received is some(signal) { Signals.exit_with_signal(signal) }
  ending
}

fn main() -> u8 {
  // No map is ever begun at a size that's over the limits.
  claim before storage.open(_, _, asked) {
    if asked is some((width, height)) {
      max(width, height) <= 10_000 and width * height <= 4_000_000
    }
  }

  options = cli.read<Options>("tilemap") catch e { return cli.report(e) }
  size = options.size.map(given => (given.width, given.height))
  (files, level) = storage.open(options.tiles.path(), options.map.path(), size) catch e {
    return io.report(1, "tilemap: {system.unquoted_line(e.message)}")
  }

  var editor = Editor.new(App.new(level), files)
  if rescue.notice() is some(notice) { editor.add_notice(notice) }
  status: u8 = match run_on_screen(edit editor) {
    :quit => 0
    :interrupted => 130  // as a shell reports Ctrl-C
  } catch e {
    io.report(1, "tilemap: can't use the terminal: {e}")
  }

  if not editor.has_quit { rescue.keep_work(editor) }
  status
}
