// A tile that the user is drawing in the editor.
import extra/tui { Key, Mods }
import ./board { Board }
import ./grid { Point }
import ./set_file
import ./tile_set { Glyph, Terrain, Tile, TileNumber, TileSet }

pub type Field = picture | north_west | north_east | south_west | south_east | weight

pub type Sketch {
  // The number that this will get, or none for the next one that's free.
  pub readonly number: TileNumber?,
  // The tile that the user knows to have that number, and means to replace.
  pub readonly replaces: Tile? = none,
  pub readonly tile: Tile,
  // The tile as it was before the user typed anything.
  begun: Tile,
  pub readonly field: Field = :picture,
  // Whether the user has changed the weight since coming to it. Until then, a digit replaces it.
  is_typing_weight: Bool = false,
  // The position in the picture.
  pub readonly caret: Point = Point { x: 0, y: 0 },
}

// Starts from the tile at this cell, or at a mark, from a blank one with the corners that it needs.
pub fn Sketch.of_cell(board: Board, cell: Point, as_new_variant: Bool) -> Sketch {
  match board.spot(cell) {
    :tile(number) if as_new_variant =>
      Sketch.new(none, Tile { ..board.set.tiles[number], weight: 1 })
    :tile(number) => Sketch.new(number, board.set.tiles[number]).replacing(board.set.tiles[number])
    :missing(corners) => {
      picture = List.filled(board.set.rows, List.filled(board.set.columns, Glyph { char: ' ' }))
      Sketch.new(lost_number(board, cell), Tile { corners, picture })
    }
  }
}

// This sketch could show at the cell: it has its corners, and the number of any tile that's there.
pub spec fn is_for_spot(sketch: Sketch, board: Board, cell: Point) -> Bool {
  board.cells.has(cell)
    and sketch.tile.corners == board.corners(cell)
    and if board.cells.at(cell) is :locked(number) | :chosen(number) { sketch.number == number }
}

fn Sketch.new(number: TileNumber?, tile: Tile) -> Sketch { Sketch { number, tile, begun: tile } }

pub fn Sketch.replacing(self, tile: Tile) -> Sketch { Sketch { ..self, replaces: tile } }

// A locked cell only ever shows its own tile, so one that's drawn for it has to get that number.
fn lost_number(board: Board, cell: Point) -> TileNumber? {
  if board.cells.at(cell) is :locked(number) and not board.set.tiles.has(number) {
    number
  } else {
    none
  }
}

pub fn Sketch.title(self) -> Text {
  if @number is some(number) { "Tile {number}" } else { "New tile" }
}

pub fn Sketch.has_changes(self) -> Bool { @tile != @begun }

pub fn Sketch.press(edit self, set: TileSet, key: Key, mods: Mods) {
  if key == :tab {
    step = if mods.has_shift { -1 } else { 1 }
    @field = Field.all[(Int(@field) + step).floor_mod(Field.all.size)]
    @is_typing_weight = false
    return
  }

  match @field {
    :picture => @draw(set, key)
    :north_west => choose_terrain(edit @tile.corners.north_west, set, key)
    :north_east => choose_terrain(edit @tile.corners.north_east, set, key)
    :south_west => choose_terrain(edit @tile.corners.south_west, set, key)
    :south_east => choose_terrain(edit @tile.corners.south_east, set, key)
    :weight => @type_weight(key)
  }
}

// A character that's typed over another keeps that one's color.
fn Sketch.draw(edit self, set: TileSet, key: Key) {
  match key {
    :left => @advance(set, -1)
    :right => @advance(set, 1)
    :up => @advance(set, -set.columns)
    :down => @advance(set, set.columns)
    :backspace => {
      @advance(set, -1)
      @tile.picture[@caret.y][@caret.x] = Glyph { char: ' ' }
    }
    :char(char) if set_file.is_drawable(char) => {
      @tile.picture[@caret.y][@caret.x].char = char
      @advance(set, 1)
    }
    else => {}
  }
}

// Moves in reading order, and round from the last character to the first.
fn Sketch.advance(edit self, set: TileSet, steps: Int) {
  index = (@caret.y * set.columns + @caret.x + steps).floor_mod(set.columns * set.rows)
  @caret = Point { x: index % set.columns, y: index / set.columns }
}

fn choose_terrain(edit terrain: Terrain, set: TileSet, key: Key) {
  if key is :char(letter) and set.terrains.has(letter) { terrain = letter }
}

fn Sketch.type_weight(edit self, key: Key) {
  match key {
    :backspace => @tile.weight /= 10
    :char(char) if char.to_digit(10) is some(digit) => {
      kept = if @is_typing_weight { Int(@tile.weight) } else { 0 }
      @tile.weight = u32.of(kept * 10 + digit) else return
    }
    else => return
  }

  @is_typing_weight = true
}
