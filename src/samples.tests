// Tile sets and files for tests, and ways to look at a board.
import io
import system { FakeDisk }
import ./board { Board }
import ./grid { Area, Point }
import ./level { Object }
import ./set_file
import ./tile_set { TileNumber, TileSet }

// The text of a set in which each pair, such as "gs", has all of its tiles. Each terrain has three
// plain variants, and the first terrain's are numbered 1 to 3.
pub fn joining_text(terrains: Str, pairs: [Str]) -> Text {
  var text = "size 2x1\n", codes = List<Text>()
  for letter in terrains.chars {
    text.add("terrain {letter} {letter}-land\n")
    for _ in 0..3 { codes.push("{letter}{letter}/{letter}{letter}") }
  }

  for pair in pairs { codes.append(mixes(pair)) }

  for at, code in codes {
    text.add("tile {at + 1} {code}\n|{((at + 1) % 100).zero_pad(2)}|\n")
  }

  text
}

// The corners of the 14 tiles that have both of these terrains.
fn mixes(pair: Str) -> List<Text> {
  List.filled_by(14, index => {
    letters = List.filled_by(4, at => Char(pair[((index + 1) >> at) & 1]))
    "{letters[0]}{letters[1]}/{letters[2]}{letters[3]}"
  })
}

pub fn set_from(text: Str) -> Frozen<TileSet> {
  Frozen.of(set_file.parse(text) catch e { panic("line {e.line}: {e.message}") })
}

pub fn joining(terrains: Str, pairs: [Str]) -> Frozen<TileSet> {
  set_from(joining_text(terrains, pairs))
}

pub fn at(x: Int, y: Int) -> Point { Point { x, y } }

// The letters of the corners' terrains, a row at a time.
pub fn ground_rows(board: Board) -> List<Text> {
  List.filled_by(board.ground.height, y => {
    List.filled_by(board.ground.width, x => "{board.ground.at(at(x, y))}").join("")
  })
}

pub fn every_cell(board: Board) -> List<Point> { board.cells.area().points() }

pub fn marked_cells(board: Board) -> List<Point> {
  every_cell(board).filter(point => board.spot(point) is :missing(_))
}

const example: [u8] = embed "../examples/coast.tiles"

pub fn example_text() -> Text { example.utf8_lossy() }

// The example set with a blank tile for each of these corners, numbered from 90.
pub fn example_with(codes: [Str]) -> Text {
  var text = example_text()
  for index, code in codes { text.add("tile {90 + index} {code}\n|    |\n|    |\n") }
  text
}

// The example set without these tiles.
pub fn example_without(numbers: [TileNumber]) -> Text {
  var text = "", is_cut = false
  for line in example_text().lines() {
    if not line.trim().starts_with("|") {
      is_cut = numbers.any(number => line.starts_with("tile {number} "))
    }

    if not is_cut { text.add("{line}\n") }
  }

  text
}

// A stamp to add to the example set, which is this many tiles long.
pub fn log_stamp(length: Int) -> Text { "stamp log\n|{"====".repeat(length)}|\n" }

// A tile for the mark that `User.paint_diagonal` leaves.
pub const diagonal = "tile 90 cg/gc\n|diag|\n|onal|\n"

// The example set with tiles for cliff and water, so that grass reaches water by sand or by cliff.
pub fn sea_cliffs_text(is_sand_first: Bool = false) -> Text {
  var text = example_text()
  for at, code in mixes("cw") { text.add("tile {101 + at} {code}\n|    |\n|    |\n") }
  if not is_sand_first { return text }

  cliff = "terrain c cliff #c3dd8c on #7fae55\n"
  sand = "terrain s sand #b99a58 on #e2cd8f\n"
  text.replace(cliff + sand, sand + cliff)
}

const island: [u8] = embed "../examples/island.json"

pub fn island_text() -> Text { island.utf8_lossy() }

pub fn save_island() { io.save("map.json", island_text()) }

pub fn disk_with_tiles() -> FakeDisk {
  var disk = FakeDisk.new()
  disk.files["my.tiles"] = example_text().into_bytes()
  disk
}

// The cells that one of the example set's objects covers.
pub fn cells_of(object: Object) -> List<Point> {
  width = if object.stamp == "house" { 2 } else { 1 }
  Area.at(object.at, width, if object.stamp is "house" | "pine" { 2 } else { 1 }).points()
}
