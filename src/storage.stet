// The two files that the editor works on.
import file_changes { Snapshot }
import io
import ./board { Board }
import ./level { Level }
import ./map_file
import ./set_file
import ./sketch { Sketch }
import ./tile_set { Extent, Tile, TileSet }

pub data Problem { message: Text }

pub type Storage {
  pub readonly tiles_path: Path,
  pub readonly map_path: Path,
  // What the map's file held when we last read or wrote it.
  last_seen: Frozen<Snapshot>,
}

const usual_size: (Extent, Extent) = (64, 48)

// Reads the map, or if there's no such file, starts one that's covered in the set's first terrain.
pub fn open(
  take tiles_path: Path,
  take map_path: Path,
  size: (Extent, Extent)?,
) -> (Storage, Level) {
  set = read_set(tiles_path)
  found = file_changes.snapshot(map_path) catch e { fail Problem { message: "{e.unquoted()}" } }
  level = if found.bytes is some(source) {
    map_file.decode(source, set) catch e {
      fail Problem { message: "{map_path.display()}: {e.message}" }
    }
  } else {
    (width, height) = size else usual_size
    Level { board: Board.new(set, width, height, set.terrains.keys()[0]) }
  }

  cells = level.board.cells
  if size is some((width, height)) and (width != cells.width or height != cells.height) {
    fail Problem {
      message: "{map_path.display()} is {cells.width}x{cells.height}, and --size is for a new map",
    }
  }

  (Storage { tiles_path, map_path, last_seen: Frozen.of(found) }, level)
}

pub fn read_set(path: Path) -> Frozen<TileSet> {
  text = io.read_text(path) catch e { fail Problem { message: "{e.unquoted()}" } }
  Frozen.of(set_file.parse(text) catch e { fail located(path, e) })
}

// Whether the map has a file that a save would change, as it may after the tile set has changed.
pub fn Storage.is_behind(self, level: Level) -> Bool {
  @last_seen.bytes is some(source) and not map_file.holds(source, level)
}

// Fails with `changed` if something else has changed the file, unless `overwrites` is true.
pub fn Storage.save(edit self, level: Level, overwrites: Bool = false) {
  claim if succeeds {
    (overwrites and any io.save(path, bytes, _) returned _ {
      path == @map_path and bytes == map_file.encode(level).bytes
    })
      or any Snapshot.replace_if_unchanged(_, path, bytes) returned _ {
        path == @map_path and bytes == map_file.encode(level).bytes
      }
  }

  contents = map_file.encode(level).into_bytes()
  if overwrites {
    io.save(@map_path, contents)
  } else {
    @last_seen.value.replace_if_unchanged(@map_path, contents)
  }

  @last_seen = Frozen.of(Snapshot { bytes: contents })
}

// The set's file has this tile under a sketch's number, and the user hasn't agreed to replace it.
pub data TileChanged { theirs: Tile }

// Changes the tile set's file as it is now, so that what's been written there meanwhile stays.
pub fn Storage.save_tile(self, sketch: Sketch, highest_locked: Int) {
  io.update(@tiles_path, contents => {
    source = contents else fail io.error(@tiles_path, :missing)
    text = source.utf8() else fail io.error(@tiles_path, :not_utf8)
    changed = set_file.with_tile(text, sketch.number, sketch.tile, highest_locked)

    // The tile won't suit the file if its size, terrains or colors have just been changed.
    _ = set_file.parse(changed)
    if sketch.number is some(number) and set_file.parse(text).tiles.get(number) is some(theirs) {
      if theirs != sketch.replaces { fail TileChanged { theirs } }
    }

    changed.into_bytes()
  }) catch e {
    match e {
      io.Error(problem) => fail Problem { message: "{problem.unquoted()}" }
      set_file.Mistake(mistake) => fail located(@tiles_path, mistake)
      TileChanged(conflict) => fail conflict
    }
  }
}

fn located(path: Path, mistake: set_file.Mistake) -> Problem {
  Problem { message: "{path.display()}:{mistake.line}: {mistake.message}" }
}
