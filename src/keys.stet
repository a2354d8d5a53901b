// Which key does what on the map.
import extra/tui { Key, Mods }
import ./app { Action }

const leap = 8

// The keys for files and dialogs are in editor.stet.
pub const help = """
  Arrows       move, or with Shift, move 8 tiles
  PgUp PgDn    move a screen up or down, and Home and End, sideways
  Tab          change the tool: terrain, stamps, or tiles by hand
  1-9 [ ]      choose from the palette
  Space Enter  paint, stamp or place
  d            put the pen down, so that moving paints, or lift it
  + -          change the brush's size, down to a single corner
  f            fill the patch at the cursor's top left corner
  x Delete     remove an object
  b            start a box, which moving stretches
  c f x        copy, fill or cut the box. Delete cuts it too
  h            mirror the box from left to right
  p            preview the copy, which Space or Enter then pastes
  Esc          end a box or a preview
  l            lock or unlock a tile
  v            change a tile to its next variant
  m            go to the next missing tile
  e            draw the missing tile, or redraw the one that's here
  n            draw a new tile, starting from the one that's here
  r            read the tile set's file again
  u U          undo, redo
  s q          save, quit
  """

pub fn action_for(key: Key, mods: Mods) -> Action? {
  if mods is :plain and key is :char(digit) and digit.to_digit(10) is some(number) and number > 0 {
    return :select(number - 1)
  }

  bound_action(key, mods)
}

table bound_action(key: Key, mods: Mods) -> Action? {
  :left                    | :plain => :move(-1, 0)
  :right                   | :plain => :move(1, 0)
  :up                      | :plain => :move(0, -1)
  :down                    | :plain => :move(0, 1)
  :left                    | :shift => :move(-leap, 0)
  :right                   | :shift => :move(leap, 0)
  :up                      | :shift => :move(0, -leap)
  :down                    | :shift => :move(0, leap)
  :home                    | :plain => :turn_page(-1, 0)
  :end                     | :plain => :turn_page(1, 0)
  :page_up                 | :plain => :turn_page(0, -1)
  :page_down               | :plain => :turn_page(0, 1)
  :char('[')               | :plain => :select_next(-1)
  :char(']')               | :plain => :select_next(1)
  :char(' ') or :enter     | :plain => :apply
  :char('d')               | :plain => :toggle_pen
  :char('+') or :char('=') | :plain => :widen_brush(1)
  :char('-')               | :plain => :widen_brush(-1)
  :tab                     | :plain => :next_tool
  :char('l')               | :plain => :toggle_lock
  :char('v')               | :plain => :next_variant
  :char('x') or :delete    | :plain => :remove_object
  :char('u')               | :plain => :undo
  :char('U')               | :plain => :redo
  :char('f')               | :plain => :fill
  :char('m')               | :plain => :next_mark
  :char('b')               | :plain => :start_box
  :char('c')               | :plain => :copy_box
  :char('h')               | :plain => :mirror_box
  :char('p')               | :plain => :start_preview
  :escape                  | :plain => :leave
  _                        | _      => none
}
