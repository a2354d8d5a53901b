// Why an action did nothing. The code that finds out fails with one of these, and `App.perform`
// puts its message on the bottom line.
import ./grid { Point }
import ./level { Object }

pub type Refusal =
  | locked
  | blocked_by_lock
  | lock_in_way(Point)
  | nothing_to_lock
  | no_variant
  | crowded
  | object_in_way(Object)
  | off_the_map
  | no_object
  | nothing_to_undo
  | nothing_to_redo
  | lost_terrain
  | not_terrain
  | no_marks
  | empty_palette
  | nothing_copied
  | stale_copy

pub fn Refusal.message(self) -> Text {
  match self {
    :locked => "That tile is locked. Press l to unlock it."
    :blocked_by_lock => "A locked tile is in the way."
    :lock_in_way(cell) => "The locked tile at {cell.x},{cell.y} is in the way."
    :nothing_to_lock => "There's no tile here to lock."
    :no_variant => "No other tile has these corners."
    :crowded => "Another object is in the way."
    :object_in_way(object) => "The {object.stamp} at {object.at.x},{object.at.y} is in the way."
    :off_the_map => "That would hang off the map."
    :no_object => "There's no object here."
    :nothing_to_undo => "There's nothing to undo."
    :nothing_to_redo => "There's nothing to redo."
    :lost_terrain => "That step has a terrain that's no longer in the tile set."
    :not_terrain => "Only terrain can fill. Tab changes the tool."
    :no_marks => "No tiles are missing."
    :empty_palette => "The tile set has none of these."
    :nothing_copied => "Nothing is copied."
    :stale_copy => "The copy has a terrain that's no longer in the tile set."
  }
}
