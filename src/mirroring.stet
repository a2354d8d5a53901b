// Mirroring a box of a map from left to right, where it stands.
import ./brush
import ./grid { Area }
import ./level { Level }
import ./pasting { Obstacle }

// Mirrors all of the box, or fails with an Obstacle.
pub fn mirror(edit level: Level, box: Area) {
  ground = level.board.ground.mirrored(box.corners())
  if level.board.lock_against(box.corners(), ground) is some(cell) { fail Obstacle.lock(cell) }

  brush.reshape(edit level.board, box.corners(), ground)
}
