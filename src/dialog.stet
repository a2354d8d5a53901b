// What can be open over the map, and what the user can reply to it.
import ./sketch { Sketch }
import ./tile_set { Tile }

pub type Dialog =
  | help
  | quit_unsaved
  | overwrite(then_quit: Bool)
  | sketch(Sketch)
  | overwrite_tile(sketch: Sketch, theirs: Tile)
  | discard_sketch(Sketch)

// The tile that's being drawn, even if this is a question about it.
pub fn Dialog.open_sketch(self) -> read Sketch? {
  match self {
    :sketch(sketch) | :overwrite_tile(sketch, _) | :discard_sketch(sketch) => sketch
    :help | :quit_unsaved | :overwrite(_) => none
  }
}

pub type Reply =
  | accept
  | quit_without_saving
  | go_back
  // This goes back too, but asks first if that would throw away a changed sketch.
  | interrupt
  // The key is for the sketch, if one is open. A question ignores it.
  | typed
