// What the user can ask for on the map, and which of that works in a box or a preview.
import ./grid { Point }

// App performs the actions. The other commands need files or dialogs, so Editor carries them out.
pub type Command =
  | act(Action)
  | save
  | quit
  | interrupt
  | show_help
  | read_set
  | sketch_this_tile
  | sketch_new_tile

pub type Action =
  | move(right: Int, down: Int)
  | turn_page(right: Int, down: Int)
  | select(Size)
  | select_next(Int)
  | put
  | fill
  | toggle_pen
  | widen_brush(Int)
  | next_tool
  | toggle_lock
  | next_variant
  | remove_object
  | next_mark
  | undo
  | redo
  | start_box
  | fill_box
  | copy_box
  | cut_box
  | mirror_box
  | start_preview
  | paste
  | leave

// A box reaches from its anchor to the cursor. A preview is of the clipboard, at the cursor.
pub type Mode = editing | box(anchor: Point) | preview

pub fn Mode.allows(self, command: Command) -> Bool {
  match command {
    :save | :quit | :interrupt | :show_help | :act(:undo | :redo) => true
    :act(:move(_, _) | :turn_page(_, _) | :select(_) | :select_next(_)) => true
    :act(:fill_box | :copy_box | :cut_box | :mirror_box) => self is :box(_)
    :act(:paste) => self is :preview
    :act(:leave) => self is not :editing
    :act(_) | :read_set | :sketch_this_tile | :sketch_new_tile => self is :editing
  }
}
