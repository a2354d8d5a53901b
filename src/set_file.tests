const start = "size 2x1\nterrain g grass lime on green\nterrain w water\ncolor r red\n"

// Returns the line and the message of the mistake in a text, or "" if there's none.
fn complaint(text: Str) -> Text {
  _ = parse(text) catch e { return "{e.line}: {e.message}" }
  ""
}

test "a set has its terrains, colors and tiles" {
  set = parse("{start}\n# The shore.\ntile 7 gg/gw weight 3\n  ||é| .r\ntile 2 ww/ww\n  |  |\n")
  expect (set.columns, set.rows) == (2, 1)
  expect set.terrains['g'].name == "grass"
  expect set.terrains['g'].tint == Tint { ink: colors.rgb(0, 255, 0), paper: colors.rgb(0, 128, 0) }
  expect set.tints['r'] == Tint { ink: colors.rgb(255, 0, 0) }
  expect set.tiles[7] == Tile {
    corners: Corners { ..Corners.all('g'), south_east: 'w' },
    weight: 3,
    picture: [[Glyph { char: '|' }, Glyph { char: 'é', tint: 'r' }]],
  }

  expect set.tiles[2].weight == 1
}

test "a file from Windows reads the same" {
  text = "{start}tile 1 gg/gg\n|ab|\n"
  expect parse("\u{feff}" + text.replace("\n", "\r\n")) == parse(text)
}

test "a set starts with a size and has a terrain" {
  expect complaint(each("", "terrain g grass", "size 0x2", "size 4", "size 4x-1"))
    == "1: {size_comes_first}"
  expect complaint("size 4x2") == "1: the set has no terrain"
}

test "each mistake is reported at its line" {
  (rest, expected) = each(
    ("tiles", "5: expected terrain, color, tile or stamp"),
    ("stamp", "5: expected a name, as in: stamp oak_tree"),
    ("stamp oak", "5: a stamp needs a picture"),
    ("stamp oak\n||", "6: expected 1 character between the bars"),
    ("stamp oak\n|...|\n|.|", "7: expected 3 characters between the bars"),
    ("stamp oak\n|.|\nstamp oak\n|.|", "7: there's already a stamp oak"),
    ("terrain g gravel", "5: there's already a terrain g"),
    ("terrain ss sand", "5: ss isn't a single letter or digit"),
    ("terrain s sand yelow", "5: yelow isn't a color"),
    ("terrain s sand\n|..|", "5: this takes no picture"),
    ("color r blue", "5: there's already a color r"),
    ("color . blue", "5: . isn't a single letter or digit"),
    ("color b blue red", "5: expected colors such as: white on #2060c0"),
    ("tile 0 gg/gg\n|..|", "5: a tile's number is 1 or more"),
    ("tile 1 gg/gg\n|..|\ntile 1 ww/ww\n|..|", "7: there's already a tile 1"),
    ("tile 1 gg/gg weight -1\n|..|", "5: a weight is a number from 0 to 4294967295"),
    ("tile 1 gggg\n|..|", "5: expected the top and bottom corners' terrains, as in: gg/gs"),
    ("tile 1 gg/gs\n|..|", "5: there's no terrain s above"),
    ("tile 1 gg/gg", "5: a tile has 1 row"),
    ("tile 1 gg/gg\n\n|..|", "7: a picture starts straight after its heading"),
    ("tile 1 gg/gg\n|...|", "6: expected 2 characters between the bars"),
    ("tile 1 gg/gg\n|..", "6: the row has no closing bar"),
    ("tile 1 gg/gg\n|木.|", "6: each character has to be one column wide"),
    ("tile 1 gg/gg\n|\t.|", "6: each character has to be one column wide"),
    ("tile 1 gg/gg\n|..| r", "6: expected a color's letter or a dot for each character"),
    ("tile 1 gg/gg\n|..| rb", "6: there's no color b above"),
  )
  expect complaint(start + rest) == expected
}

test "no text makes the reader panic" (lead: Text, rest: Text) {
  _ = complaint(lead)
  _ = complaint(
    "{start}{each("", "tile ", "terrain ", "color ", "stamp a\n", "tile 1 gg/gg\n|")}{rest}"
  )
}

const shore = Tile {
  corners: Corners { ..Corners.all('g'), south_east: 'w' },
  weight: 2,
  picture: [[Glyph { char: '|' }, Glyph { char: '#', tint: 'r' }]],
}

const shore_text = "gg/gw weight 2\n  ||#| .r\n"

test "a tile is rewritten where it was, and the other lines stay" {
  newline = each("\n", "\r\n")
  (before, after) = ("{start}# Mine.\n", "\n   tile 9 ww/ww\n|~~|   ")
  text = "{before}tile 04 gg/gg\n|..|\n{after}".replace("\n", newline)
  expect with_tile(text, 4, shore) == "{before}tile 4 {shore_text}{after}".replace("\n", newline)
}

test "a new tile goes at the end, with the next number" {
  text = "{start}tile 9 ww/ww\n|~~|"
  expect with_tile(text + each("", "\n"), none, shore) == "{text}\n\ntile 10 {shore_text}"
  expect with_tile(text, 9, shore) == "{start}tile 9 {shore_text}"
  expect with_tile(start, none, shore) == "{start}\ntile 1 {shore_text}"
  expect with_tile(text.replace("9", "{Int.max_value()}"), none, shore) fails Mistake { .. }
}

test "any tile that's written reads back" (left: Char, right: Char, weight: u32) {
  if not is_drawable(left) or not is_drawable(right) { return }
  tile = Tile { ..shore, weight, picture: [[Glyph { char: left }, Glyph { char: right }]] }
  expect parse(with_tile(start, 3, tile)).tiles[3] == tile
}
