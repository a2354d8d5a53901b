// Mirroring a box of a map from left to right, where it stands.
import ./board { Board }
import ./brush
import ./grid { Area, Point }
import ./level { Level, Object, footprint }
import ./pasting { Obstacle, covered_objects }

// Mirrors all of the box, or fails with an Obstacle.
pub fn mirror(edit level: Level, box: Area) {
  ground = level.board.ground.mirrored(box.corners())
  if level.board.lock_against(box.corners(), ground) is some(cell) { fail Obstacle.lock(cell) }
  if object_in_way(level, box) is some(object) { fail Obstacle.object(object) }

  level.objects = Frozen.of(level.objects.value.map(object => across(level.board, box, object)))
  brush.reshape(edit level.board, box.corners(), ground)
}

// Where a mirror leaves an object. Only one that's wholly inside the box moves.
fn across(board: Board, box: Area, object: Object) -> Object {
  area = footprint(board, object)
  if not box.contains(area) { return object }
  Object { ..object, at: Point { x: box.left + box.right - area.right, y: area.top } }
}

// The first object, in reading order, that a mirrored one would be put over.
fn object_in_way(level: Level, box: Area) -> Object? {
  moved = level.objects_inside(box).map(object => across(level.board, box, object))
  var rest = level
  rest.remove_objects_inside(box)

  // If a stamp has grown, a moved object can be covered too. It's named by where it stands now.
  covered = covered_objects(rest, moved).map(object => across(level.board, box, object))
  covered.min_by(object => (object.at.y, object.at.x))
}
