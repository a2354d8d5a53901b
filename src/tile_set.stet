// The user's tile set, and the choice of a tile for four corners.
import colors { Color }

// A terrain is known by the letter that its tile set gives it. Saved maps hold the same letters, so
// the set's lines can be put in any order.
pub type Terrain = Char

// Tiles count from 1, which leaves 0 for a missing tile in a saved map.
pub type TileNumber = Int where it >= 1

pub type Extent = Size where it >= 1

pub data Corners {
  north_west: Terrain,
  north_east: Terrain,
  south_west: Terrain,
  south_east: Terrain,
}

pub fn Corners.all(terrain: Terrain) -> Corners {
  Corners { north_west: terrain, north_east: terrain, south_west: terrain, south_east: terrain }
}

// In reading order.
pub fn Corners.list(self) -> [Terrain; 4] { [@north_west, @north_east, @south_west, @south_east] }

// As a tile set's file has them, such as "gg/gs".
pub fn Corners.code(self) -> Text { "{@north_west}{@north_east}/{@south_west}{@south_east}" }

// A color that's left out comes from whatever is underneath.
pub data Tint { ink: Color? = none, paper: Color? = none }

pub fn Tint.over(self, under: Tint) -> Tint {
  Tint { ink: @ink else under.ink, paper: @paper else under.paper }
}

// One character of a picture. `tint` is the letter of one of the set's colors.
pub data Glyph { char: Char, tint: Char? = none }

pub type Picture = List<List<Glyph>>

pub data TerrainLook { name: Text, tint: Tint }

// Tiles that have the same corners are variants, and `weight` is this one's share of the picks. At
// 0 it's only ever placed by hand.
pub data Tile { corners: Corners, weight: u32 = 1, picture: Picture }

pub type TileSet {
  // The size of every tile, in characters.
  pub readonly columns: Extent,
  pub readonly rows: Extent,
  pub readonly terrains: Map<Terrain, TerrainLook> = Map(),
  pub readonly tints: Map<Char, Tint> = Map(),
  pub readonly tiles: Map<TileNumber, Tile> = Map(),
  pub readonly stamps: Map<Text, Picture> = Map(),
  // The tiles that may be picked for each arrangement of corners.
  choices: Map<Corners, List<TileNumber>> = Map(),
  // The pairs of terrains that join directly, each both ways round.
  direct_joins: Set<(Terrain, Terrain)> = Set(),
}
  claim every corners, numbers in @choices {
    numbers.size > 0 and every number in numbers { offers(@tiles, number, corners) }
  }
  claim every _, tile in @tiles { tile.weight == 0 or @choices.has(tile.corners) }
  claim every pair: (Terrain, Terrain) {
    @direct_joins.has(pair) == any _, tile in @tiles { is_joining(tile, pair.0, pair.1) }
  }

// Whether the editor may pick this tile, and it has both of these terrains and no other.
spec fn is_joining(tile: Tile, a: Terrain, b: Terrain) -> Bool {
  tile.weight > 0
    and a != b
    and has_terrain(tile.corners, a)
    and has_terrain(tile.corners, b)
    and every terrain in tile.corners.list() { terrain == a or terrain == b }
}

spec fn has_terrain(corners: Corners, terrain: Terrain) -> Bool {
  terrain == corners.north_west
    or terrain == corners.north_east
    or terrain == corners.south_west
    or terrain == corners.south_east
}

// Whether the set has a direct join between these terrains.
pub spec fn has_join(set: TileSet, a: Terrain, b: Terrain) -> Bool {
  opaque
  any _, tile in set.tiles { is_joining(tile, a, b) }
}

// Whether a spot with these corners has two terrains with no direct join, and no tile to pick.
pub spec fn clashes_at(set: TileSet, corners: Corners) -> Bool {
  opaque
  lacks(set, corners) and any a in corners.list() {
    any b in corners.list() { a != b and not has_join(set, a, b) }
  }
}

spec fn offers(tiles: Map<TileNumber, Tile>, number: TileNumber, corners: Corners) -> Bool {
  tiles.get(number) is some(tile) and tile.corners == corners and tile.weight > 0
}

// Whether the set has no tile that the editor may put between these corners.
pub spec fn lacks(set: TileSet, corners: Corners) -> Bool {
  every _, tile in set.tiles { tile.weight == 0 or tile.corners != corners }
}

pub fn TileSet.new(columns: Extent, rows: Extent) -> TileSet { TileSet { columns, rows } }

pub fn TileSet.add_terrain(edit self, terrain: Terrain, take look: TerrainLook) {
  @terrains[terrain] = look
}

pub fn TileSet.add_tint(edit self, letter: Char, tint: Tint) { @tints[letter] = tint }

pub fn TileSet.add_stamp(edit self, name: Str, take picture: Picture) { @stamps[name] = picture }

pub fn TileSet.add_tile(edit self, number: TileNumber, take tile: Tile) {
  require not @tiles.has(number)

  if tile.weight > 0 {
    @choices.get_or_insert(tile.corners, []).push(number)
    if Set.of(tile.corners.list()).keys() is [a, b] { @direct_joins.extend([(a, b), (b, a)]) }
  }

  @tiles[number] = tile
}

// The number for a new tile, or none if there's none left. A lock may hold the number of a tile
// that the set has lost, and would show a new one that took it.
pub fn TileSet.next_number(self, highest_locked: Int) -> TileNumber? {
  claim if result is some(number) { number > highest_locked }

  TileNumber.of(try max(@tiles.keys().max() else 0, highest_locked).checked_add(1))
}

// `==` ignores the order of declarations, which decides ties between chains and orders the
// palettes.
pub fn TileSet.is_same_as(self, other: TileSet) -> Bool {
  self == other
    and @terrains.keys() == other.terrains.keys()
    and @tiles.keys() == other.tiles.keys()
    and @stamps.keys() == other.stamps.keys()
}

// Two terrains join if the editor may pick a tile that has those two and no other. One tile is
// enough: a shore that's half drawn should show what it lacks, and not grow a beach.
pub fn TileSet.joins(self, a: Terrain, b: Terrain) -> Bool {
  claim result == has_join(self, a, b)

  @direct_joins.has((a, b))
}

// Whether two of these terrains have no direct join, and there's no tile to pick for them either.
pub fn TileSet.is_clash(self, corners: Corners) -> Bool {
  claim result == clashes_at(self, corners)

  terrains = corners.list()
  not @can_pick(corners) and terrains.any(a => terrains.any(b => a != b and not @joins(a, b)))
}

// Whether the set has this tile, and these are its corners.
pub fn TileSet.fits(self, number: TileNumber, corners: Corners) -> Bool {
  @tiles.get(number) is some(tile) and tile.corners == corners
}

// All the tiles that have these corners, even those that are never picked.
pub fn TileSet.variants(self, corners: Corners) -> List<TileNumber> {
  @tiles.filter_map((number, tile) => if tile.corners == corners { number } else { none })
}

pub fn TileSet.can_pick(self, corners: Corners) -> Bool {
  claim result == not lacks(self, corners)

  @choices.has(corners)
}

// Picks one of the variants that have these corners. The same `roll` picks the same one.
pub fn TileSet.pick(self, corners: Corners, roll: u32) -> TileNumber? {
  claim if result is some(number) { offers(@tiles, number, corners) } else { lacks(self, corners) }

  numbers = try @choices.get(corners)
  var left = Int(roll) % numbers.sum(number => Int(@tiles[number].weight))
  for number in numbers[..numbers.size - 1] {
    left -= @tiles[number].weight
    if left < 0 { return number }
  }

  numbers[numbers.size - 1]
}
