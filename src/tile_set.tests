import ./samples { joining_text, set_from }

const grass = Corners.all('g')

fn with_weights(weights: [u32]) -> TileSet {
  var set = TileSet.new(1, 1)
  for at, weight in weights {
    set.add_tile(at + 1, Tile { corners: grass, weight, picture: [] })
  }

  set
}

test "variants are picked in proportion to their weights" {
  set = with_weights([3, 0, 1, 2])
  picks = List.filled_by(12, roll => set.pick(grass, u32(roll)))
  expect picks == [1, 1, 1, 3, 4, 4, 1, 1, 1, 3, 4, 4]
}

test "nothing is picked for corners that no tile has" {
  expect with_weights([1]).pick(Corners { ..grass, south_east: 'w' }, 0) is none
}

test "a tile of weight 0 fits, but is never picked" {
  set = with_weights([0])
  expect set.fits(1, grass) and not set.can_pick(grass) and set.pick(grass, 0) is none
}

test "a clash has two terrains that don't join, and no tile to pick" {
  odd_tiles = "tile 97 gg/gc\n|..|\ntile 98 gs/ww\n|..|\ntile 99 gg/ww weight 0\n|..|"
  set = set_from(joining_text("gswc", ["gs", "sw"]) + odd_tiles)
  (letters, is_clash) = each(
    ("gggg", false),
    ("ggss", false),
    ("ggcc", false),  // This tile is missing, but its terrains join.
    ("gsww", false),
    ("sgww", true),
    ("ggww", true),
    ("sggc", true),
  )
  [north_west, north_east, south_west, south_east] = letters.char_list() else panic("four corners")
  expect set.value.is_clash(Corners { north_west, north_east, south_west, south_east }) == is_clash
}

test "a set whose terrains, tiles or stamps are in another order isn't the same set" {
  (first, second) = each(
    ("terrain a ash\n", "terrain b bog\n"),
    ("tile 8 gg/gg weight 0\n|..|\n", "tile 9 gg/gg weight 0\n|..|\n"),
    ("stamp hut\n|^|\n", "stamp post\n|i|\n"),
  )
  text = joining_text("g", [])
  set = set_from(text + first + second)
  expect set.value.is_same_as(set_from(text + first + second).value)
  expect not set.value.is_same_as(set_from(text + second + first).value)
}
