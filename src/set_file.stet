// The text in which a user writes a tile set. README.md describes it.
import colors
import unicode
import ./tile_set { Corners, Extent, Glyph, Picture, TerrainLook, Tile, TileNumber, TileSet, Tint }

// `line` counts from 1.
pub data Mistake { line: Int, message: Text }

// A line that declares something, and the picture's rows that come straight after it.
data Entry { line: Int, words: List<Str>, rows: List<Str> = [] }

fn Entry.mistake(self, message: Str) -> Mistake { Mistake { line: @line, message } }

pub fn parse(text: Str) -> TileSet {
  entries = split_entries(text)
  first = entries.first() else fail Mistake { line: 1, message: size_comes_first }
  ["size", size] = first.words else fail first.mistake(size_comes_first)
  (columns, rows) = parse_size(size) else fail first.mistake(size_comes_first)
  refuse_picture(first)

  var set = TileSet.new(columns, rows)
  for entry in entries[1..] {
    match entry.words[0] {
      "terrain" => read_terrain(edit set, entry)
      "color" => read_color(edit set, entry)
      "tile" => read_tile(edit set, entry)
      "stamp" => read_stamp(edit set, entry)
      else => fail entry.mistake("expected terrain, color, tile or stamp")
    }
  }

  if set.terrains.is_empty() { fail first.mistake("the set has no terrain") }
  set
}

const size_comes_first = "a tile set starts with the size of its tiles, as in: size 4x2"

// Reads a width and a height, such as "4x2".
pub fn parse_size(text: Str) -> (Extent, Extent)? {
  (width, height) = text.cut('x')
  (try parse_extent(width), try parse_extent(try height))
}

fn parse_extent(text: Str) -> Extent? { Extent.of(try text.parse_digits(10)) }

// Whether the character takes exactly one column, as each one in a picture has to.
pub fn is_drawable(char: Char) -> Bool {
  unicode.is_printable(char) and unicode.char_width(char) == 1
}

fn split_entries(text: Str) -> List<Entry> {
  var entries = List<Entry>()
  for index, untrimmed in text.trim_prefix("\u{feff}").lines() {
    line = untrimmed.trim()
    if line.is_empty() or line.starts_with("#") { continue }
    if not line.starts_with("|") {
      entries.push(Entry { line: index + 1, words: line.words().list() })
    } else if edit entries.last() is some(entry) and entry.line + entry.rows.size == index {
      entry.rows.push(line)
    } else {
      fail Mistake { line: index + 1, message: "a picture starts straight after its heading" }
    }
  }

  entries
}

fn refuse_picture(entry: Entry) {
  if not entry.rows.is_empty() { fail entry.mistake("this takes no picture") }
}

fn read_terrain(edit set: TileSet, entry: Entry) {
  [_, word, name, ..] = entry.words
    else fail entry.mistake("expected a letter and a name, as in: terrain g grass lime on green")

  letter = read_letter(entry, word)
  if set.terrains.has(letter) { fail entry.mistake("there's already a terrain {letter}") }
  refuse_picture(entry)
  set.add_terrain(letter, TerrainLook { name, tint: read_tint(entry, entry.words[3..]) })
}

fn read_color(edit set: TileSet, entry: Entry) {
  [_, word, _, ..] = entry.words
    else fail entry.mistake("expected a letter and a color, as in: color r white on red")

  letter = read_letter(entry, word)
  if set.tints.has(letter) { fail entry.mistake("there's already a color {letter}") }
  refuse_picture(entry)
  set.add_tint(letter, read_tint(entry, entry.words[2..]))
}

fn read_letter(entry: Entry, word: Str) -> Char {
  if word.char_list() is [letter] and is_drawable(letter) {
    if unicode.is_letter(letter) or letter.is_digit() { return letter }
  }

  fail entry.mistake("{word} isn't a single letter or digit")
}

fn read_tint(entry: Entry, words: [Str]) -> Tint {
  match words {
    [] => Tint {}
    [ink] => Tint { ink: read_shade(entry, ink) }
    ["on", paper] => Tint { paper: read_shade(entry, paper) }
    [ink, "on", paper] => Tint { ink: read_shade(entry, ink), paper: read_shade(entry, paper) }
    else => fail entry.mistake("expected colors such as: white on #2060c0")
  }
}

fn read_shade(entry: Entry, word: Str) -> colors.Color {
  colors.parse(word) else fail entry.mistake("{word} isn't a color")
}

fn read_tile(edit set: TileSet, entry: Entry) {
  (digits, code, weight_digits) = match entry.words {
    [_, given, corners] => (given, corners, "1")
    [_, given, corners, "weight", share] => (given, corners, share)
    else => fail entry.mistake("expected a number and corners, as in: tile 7 gg/gs weight 2")
  }

  number = parse_tile_number(digits) else fail entry.mistake("a tile's number is 1 or more")
  if set.tiles.has(number) { fail entry.mistake("there's already a tile {number}") }
  weight = parse_weight(weight_digits)
    else fail entry.mistake("a weight is a number from 0 to {u32.max_value()}")

  corners = read_corners(set, entry, code)
  if entry.rows.size != set.rows { fail entry.mistake("a tile has {set.rows.with_noun("row")}") }
  set.add_tile(number, Tile { corners, weight, picture: read_picture(set, entry, set.columns) })
}

fn read_stamp(edit set: TileSet, entry: Entry) {
  [_, name] = entry.words else fail entry.mistake("expected a name, as in: stamp oak_tree")
  if set.stamps.has(name) { fail entry.mistake("there's already a stamp {name}") }
  top = entry.rows.first() else fail entry.mistake("a stamp needs a picture")
  columns = max(read_row(set, entry.line + 1, top).size, 1)
  set.add_stamp(name, read_picture(set, entry, columns))
}

fn parse_tile_number(text: Str) -> TileNumber? { TileNumber.of(try text.parse_digits(10)) }
fn parse_weight(text: Str) -> u32? { u32.of(try text.parse_digits(10)) }

fn read_corners(set: TileSet, entry: Entry, code: Str) -> Corners {
  [north_west, north_east, '/', south_west, south_east] = code.char_list()
    else fail entry.mistake("expected the top and bottom corners' terrains, as in: gg/gs")

  corners = Corners { north_west, north_east, south_west, south_east }
  for terrain in corners.list() {
    if not set.terrains.has(terrain) { fail entry.mistake("there's no terrain {terrain} above") }
  }

  corners
}

fn read_picture(set: TileSet, entry: Entry, columns: Int) -> Picture {
  var picture = Picture()
  for index, text in entry.rows {
    line = entry.line + 1 + index
    row = read_row(set, line, text)
    if row.size != columns {
      fail Mistake { line, message: "expected {columns.with_noun("character")} between the bars" }
    }

    picture.push(row)
  }

  picture
}

// Reads a row such as "|/\| rr". The characters may include bars, since the last one ends them.
fn read_row(set: TileSet, line: Int, text: Str) -> List<Glyph> {
  (art, some(rest)) = text[1..].cut_last('|')
    else fail Mistake { line, message: "the row has no closing bar" }

  chars = art.char_list()
  if not chars.all(is_drawable) {
    fail Mistake { line, message: "each character has to be one column wide" }
  }

  letters = if rest.is_blank() { List.filled(chars.size, '.') } else { rest.trim().char_list() }
  if letters.size != chars.size {
    fail Mistake { line, message: "expected a color's letter or a dot for each character" }
  }

  if letters.first_where(each => each != '.' and not set.tints.has(each)) is some(unknown) {
    fail Mistake { line, message: "there's no color {unknown} above" }
  }

  List.filled_by(chars.size, at => Glyph {
    char: chars[at],
    tint: if letters[at] == '.' { none } else { letters[at] },
  })
}

// Returns the text with this tile in place of the one that has its number, or else at the end. With
// no number, it gets the next one. Every other line stays as the user wrote it.
pub fn with_tile(text: Str, number: TileNumber?, tile: Tile, highest_locked: Int = 0) -> Text {
  next = parse(text).next_number(highest_locked)
  given = number else (next else fail Mistake { line: 1, message: "there's no tile number left" })
  newline = if text.contains("\r\n") { "\r\n" } else { "\n" }
  written = tile_lines(given, tile).join(newline) + newline

  for entry in split_entries(text) {
    if not (entry.words is ["tile", digits, ..] and parse_tile_number(digits) == given) { continue }
    end = line_start(text, entry.line + entry.rows.size + 1)
    return "{text[..line_start(text, entry.line)]}{written}{text[end..]}"
  }

  "{text}{if text.ends_with("\n") { "" } else { newline }}{newline}{written}"
}

// The offset of a line, counting from 1, or the text's size if it has too few.
fn line_start(text: Str, line: Int) -> Int {
  var offset = 0
  for _ in 1..line {
    offset += 1 + (text[offset..].find('\n') else return text.size)
  }

  offset
}

pub fn tile_lines(number: Int, tile: Tile) -> List<Text> {
  weight = if tile.weight == 1 { "" } else { " weight {tile.weight}" }
  var lines: List<Text> = ["tile {number} {tile.corners.code()}{weight}"]
  for row in tile.picture {
    art = row.map(glyph => "{glyph.char}").join("")
    letters = row.map(glyph => "{glyph.tint else '.'}").join("")
    lines.push(
      if row.all(glyph => glyph.tint is none) { "  |{art}|" } else { "  |{art}| {letters}" }
    )
  }

  lines
}
