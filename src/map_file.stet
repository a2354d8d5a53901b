// A map as JSON, for a game to read and for the editor to open again. README.md describes it.
import json { Json }
import ./board { Board, Cell }
import ./grid { Grid, Point }
import ./level { Level, Object }
import ./object_list { ObjectList }
import ./tile_set { Extent, Terrain, TileNumber, TileSet }

data SavedMap {
  width: Extent,
  height: Extent,
  tiles: List<List<SavedTile>>,
  objects: List<SavedObject>,
  missing: List<SavedMark>,
  locked: List<SavedLock>,
  corners: List<Text>,
}

SavedMap is Json { is_saved = true }

// A tile's number, or 0 where one is missing.
type SavedTile = Int where it >= 0

data SavedObject is Json { stamp: Text, x: Int, y: Int }
data SavedMark is Json { x: Int, y: Int, corners: Text }

// The lock has the tile's number too, since `tiles` has 0 if the set has lost that tile.
data SavedLock is Json { x: Int, y: Int, tile: TileNumber }

pub data BadMap { message: Text }

// Each row and each object gets a line, so that a map can be read and its changes compared.
pub fn encode(level: Level) -> Text {
  saved = to_saved(level)
  members = [
    "\"width\": {saved.width}",
    "\"height\": {saved.height}",
    member("tiles", saved.tiles),
    member("objects", saved.objects),
    member("missing", saved.missing),
    member("locked", saved.locked),
    member("corners", saved.corners),
  ]

  "\{\n  {members.join(",\n  ")}\n}\n"
}

fn member<T: Json>(name: Str, items: [T]) -> Text {
  if items.is_empty() { return "\"{name}\": []" }
  "\"{name}\": [\n    {items.map(item => json.encode(item)).join(",\n    ")}\n  ]"
}

fn to_saved(level: Level) -> SavedMap {
  board = level.board
  var tiles = List<List<SavedTile>>(), missing = List<SavedMark>(), locked = List<SavedLock>()
  for y in 0..board.cells.height {
    var row = List<SavedTile>()
    for x in 0..board.cells.width {
      point = Point { x, y }
      if board.cells.at(point) is :locked(tile) { locked.push(SavedLock { x, y, tile }) }
      match board.spot(point) {
        :tile(number) => row.push(number)
        :missing(needed) => {
          row.push(0)
          missing.push(SavedMark { x, y, corners: needed.code() })
        }
      }
    }

    tiles.push(row)
  }

  SavedMap {
    width: board.cells.width,
    height: board.cells.height,
    tiles,
    objects: level.objects.map(each => SavedObject {
      stamp: each.stamp,
      x: each.at.x,
      y: each.at.y,
    }),
    missing,
    locked,
    corners: List.filled_by(board.ground.height, y => letters_in_row(board.ground, y)),
  }
}

fn letters_in_row(ground: Grid<Terrain>, y: Int) -> Text {
  var letters = ""
  for terrain in ground.row(y) { letters.push_char(terrain) }
  letters
}

// The set may have changed since the map was saved. Tiles that no longer fit are picked again,
// unless they're locked, and `missing` is worked out afresh.
pub fn decode(source: [u8], take set: Frozen<TileSet>) -> Level {
  saved = json.decode_saved<SavedMap>(source) catch e { fail BadMap { message: "{e}" } }
  cells = read_cells(saved)
  ground = read_ground(saved, set.value)
  objects =
    saved.objects.map(each => Object { stamp: each.stamp, at: Point { x: each.x, y: each.y } })
  if not objects.all(object => cells.has(object.at)) {
    fail BadMap { message: "an object is off the map" }
  }

  Level { board: Board.restore(set, ground, cells), objects: ObjectList.of(objects) }
}

// Whether a file holds just this level, however it's laid out.
pub fn holds(source: [u8], level: Level) -> Bool {
  (json.decode_saved<SavedMap>(source) catch _ { return false }) == to_saved(level)
}

// `Board.restore` seals these once it has picked tiles again. Sealing them here would have it copy
// each row that it changes a second time.
fn read_cells(saved: SavedMap) -> Grid<Cell> {
  if saved.tiles.size != saved.height or saved.tiles.any(row => row.size != saved.width) {
    fail BadMap { message: "the tiles don't match the width and height" }
  }

  var cells = Grid.filled(saved.width, saved.height, Cell.missing)
  for y, row in saved.tiles {
    for x, number in row {
      if number > 0 { cells.put(Point { x, y }, :chosen(number)) }
    }
  }

  for lock in saved.locked {
    point = Point { x: lock.x, y: lock.y }
    if not cells.has(point) { fail BadMap { message: "a locked tile is off the map" } }
    cells.put(point, :locked(lock.tile))
  }

  cells
}

fn read_ground(saved: SavedMap, set: TileSet) -> Grid<Terrain> {
  (width, height) = (saved.width + 1, saved.height + 1)
  if saved.corners.size != height or saved.corners.any(row => row.char_count() != width) {
    fail BadMap { message: "the corners don't match the width and height" }
  }

  var ground = Grid.filled(width, height, ' ')
  for y, row in saved.corners {
    for x, terrain in row.char_list() {
      if not set.terrains.has(terrain) {
        fail BadMap { message: "the map has terrain {terrain}, and the tile set doesn't" }
      }

      ground.put(Point { x, y }, terrain)
    }
  }

  ground.seal()  // `Board.restore` keeps this grid as it is.
  ground
}
