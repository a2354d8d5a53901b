// Mirroring a box of a map from left to right, where it stands.
import ./board { Board, adds_no_locks, has_no_idle_strips, keeps_locks, keeps_variants }
import ./brush
import ./grid { Area, Point }
import ./level { Level, Object, are_apart, covered_objects, footprint }
import ./refusal { Refusal }

// Mirrors all of the box, or fails with a Refusal.
pub fn mirror(edit level: Level, box: Area) {
  claim if succeeds { is_mirrored(old level, box, level) } else { identical(level, old level) }

  // No object is put off the map, or over another.
  claim every index, object in level.objects.items() {
    object == (old level).objects.items()[index] or box.contains(footprint(level.board, object))
  }

  claim if succeeds {
    every a in level.objects.items() {
      every b in level.objects.items() {
        if a != b and box.contains(footprint((old level).board, a)) {
          are_apart((old level).board, a, b)
        }
      }
    }
  }

  ground = level.board.ground.mirrored(box.corners())
  if level.board.lock_changed_by_ground(box.corners(), ground) is some(cell) {
    fail Refusal.lock_in_way(cell)
  }

  if object_in_way(level, box) is some(object) { fail Refusal.object_in_way(object) }

  level.objects.update(object => across(level.board, box, object))

  // Settling the objects before the ground changes keeps the proof of `is_mirrored` short.
  prove level.objects.items().size == (old level).objects.items().size
    and every index, object in (old level).objects.items() {
      has_crossed(level.board, box, object, level.objects.items()[index])
    }

  brush.reshape(edit level.board, box.corners(), ground)
}

// Rules 3, 4, 6 and 11: all of the box's corners and objects have crossed it, and the map has kept
// its locks, its list of objects, and each tile whose corners are the same.
pub spec fn is_mirrored(was: Level, box: Area, now: Level) -> Bool {
  (before, after) = (was.objects.items(), now.objects.items())
  now.board.ground.reflects(was.board.ground, box.corners())
    and has_no_idle_strips(was.board, now.board, box.corners())
    and keeps_locks(was.board, now.board)
    and adds_no_locks(was.board, now.board)
    and keeps_variants(was.board, now.board)
    and after.size == before.size
    and every index, object in before { has_crossed(was.board, box, object, after[index]) }
}

// An object that's wholly inside is as far from the right as it was from the left. Others stay.
spec fn has_crossed(board: Board, box: Area, was: Object, now: Object) -> Bool {
  area = footprint(board, was)
  now.stamp == was.stamp
    and now.at.y == was.at.y
    and if box.contains(area) {
      box.right - (now.at.x + area.right - area.left) == was.at.x - box.left
    } else {
      now.at.x == was.at.x
    }
}

// Where a mirror leaves an object. Only one that's wholly inside the box moves.
fn across(board: Board, box: Area, object: Object) -> Object {
  area = footprint(board, object)
  if not box.contains(area) { return object }
  Object { ..object, at: Point { x: box.left + box.right - area.right, y: area.top } }
}

// The first object, in reading order, that a mirrored one would be put over.
fn object_in_way(level: Level, box: Area) -> Object? {
  claim if result is none {
    every a in level.objects.items() {
      every b in level.objects.items() {
        if a != b and box.contains(footprint(level.board, a)) {
          are_apart(level.board, across(level.board, box, a), across(level.board, box, b))
        }
      }
    }
  }

  moved = level.objects_inside(box).map(object => across(level.board, box, object))
  var rest = level
  rest.remove_objects_inside(box)

  // If a stamp has grown, a moved object can be covered too. It's named by where it stands now.
  covered = covered_objects(rest, moved).map(object => across(level.board, box, object))
  covered.min_by(object => (object.at.y, object.at.x))
}
