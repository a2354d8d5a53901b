import ./samples { at, joining_text, set_from }

// Tiles are 2x1, so the hut covers 2x2 of them.
fn village() -> Level {
  set = set_from(joining_text("g", []) + "stamp hut\n|/^\\|\n|[_]|\nstamp post\n|i|")
  var level = Level { board: Board.new(set, 4, 3, 'g') }
  level.stamp(Object { stamp: "hut", at: at(1, 0) })
  level
}

test "objects can touch, but not overlap or hang off the map" {
  var level = village()
  expect level.stamp(Object { stamp: "post", at: at(2, 1) }) fails Refusal.crowded
  expect level.stamp(Object { stamp: "hut", at: at(0, 1) }) fails Refusal.crowded
  expect level.stamp(Object { stamp: "hut", at: at(3, 0) }) fails Refusal.off_the_map
  expect level.stamp(Object { stamp: "hut", at: at(0, 2) }) fails Refusal.off_the_map
  level.stamp(Object { stamp: "post", at: at(3, 1) })
  level.stamp(Object { stamp: "post", at: at(2, 2) })
  expect level.objects.list().size == 3
}

test "an object is removed from any of its cells, and the others stay" {
  var level = village()
  post = Object { stamp: "post", at: at(0, 0) }
  level.stamp(post)
  expect not level.remove_object(at(3, 0))
  expect level.remove_object(at(each(1, 2), each(0, 1))) and level.objects.list() == [post]
}
