import sim
import system { FakeDisk }
import ./brush
import ./samples { at, joining_text, set_from }

const tiles = joining_text("gs", ["gs"])

fn meadow() -> Level { Level { board: Board.new(set_from(tiles), 3, 2, 'g') } }

fn disk_with_map() -> FakeDisk {
  var disk = FakeDisk.new()
  disk.files["my.tiles"] = copy tiles.bytes
  disk.files["map.json"] = map_file.encode(meadow()).into_bytes()
  disk
}

with Fs, Disk, FileInfo, FileControl = disk_with_map()

test "whatever fails, the map is the old one or the new one, and a save that succeeds lasts" {
  var beach = meadow()
  brush.paint(edit beach.board, [at(1, 1)], 's')
  is_saved = simulate(() => sim.with_crashes(() => {
    var files = (open("my.tiles", "map.json", none) catch _ { return false }).0
    files.save(beach) catch _ { return false }
    true
  }))

  Disk.restart(Sim.below(9))
  found = open("my.tiles", "map.json", none).1
  expect found == beach or (found == meadow() and not is_saved)
}

test "whatever fails, the tile set is the old one or the new one, and a save that succeeds lasts" {
  var board = meadow().board
  board.choose(at(0, 0), 1)
  var sketch = Sketch.of_cell(board, at(0, 0), as_new_variant: false)
  for char in "ok".chars { sketch.press(board.set.value, :char(char), :plain) }
  is_saved = simulate(() => sim.with_crashes(() => {
    files = (open("my.tiles", "map.json", none) catch _ { return false }).0
    files.save_tile(sketch, highest_locked: 0) catch _ { return false }
    true
  }))

  Disk.restart(Sim.below(9))
  found = io.read_text("my.tiles")
  expect found == tiles.replace("|01|", "  |ok|") or (found == tiles and not is_saved)
}
