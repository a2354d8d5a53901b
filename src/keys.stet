// Which key does what on the map.
import extra/tui { Key, Mods }
import ./app { Action, Mode }

const leap = 8

// The keys for files and dialogs are in editor.stet.
pub const help = """
  Arrows       move, or with Shift, move 8 tiles
  PgUp PgDn    move a screen up or down, and Home and End, sideways
  Tab          change the tool: terrain, stamps, or tiles by hand
  1-9 [ ]      choose from the palette
  Space Enter  paint, stamp or place
  d            put the pen down, so that moving paints, or lift it
  + -          change the brush's size, down to a single corner
  f            fill the patch at the cursor's top left corner
  x Delete     remove an object
  b            start a box, which moving stretches
  c f x        copy, fill or cut the box. Delete cuts it too
  h            mirror the box from left to right
  p            preview the copy, which Space or Enter then pastes
  Esc          end a box or a preview
  l            lock or unlock a tile
  v            change a tile to its next variant
  m            go to the next missing tile
  e            draw the missing tile, or redraw the one that's here
  n            draw a new tile, starting from the one that's here
  r            read the tile set's file again
  u U          undo, redo
  s q          save, quit
  """

pub fn action_for(key: Key, mods: Mods, mode: Mode) -> Action? {
  if mods is :plain and key is :char(digit) and digit.to_digit(10) is some(number) and number > 0 {
    return :select(number - 1)
  }

  bound_action(key, mods, mode)
}

table bound_action(key: Key, mods: Mods, mode: Mode) -> Action? {
  :left                    | :plain | _        => :move(-1, 0)
  :right                   | :plain | _        => :move(1, 0)
  :up                      | :plain | _        => :move(0, -1)
  :down                    | :plain | _        => :move(0, 1)
  :left                    | :shift | _        => :move(-leap, 0)
  :right                   | :shift | _        => :move(leap, 0)
  :up                      | :shift | _        => :move(0, -leap)
  :down                    | :shift | _        => :move(0, leap)
  :home                    | :plain | _        => :turn_page(-1, 0)
  :end                     | :plain | _        => :turn_page(1, 0)
  :page_up                 | :plain | _        => :turn_page(0, -1)
  :page_down               | :plain | _        => :turn_page(0, 1)
  :char('[')               | :plain | _        => :select_next(-1)
  :char(']')               | :plain | _        => :select_next(1)
  :char(' ') or :enter     | :plain | :preview => :paste
  :char(' ') or :enter     | :plain | _        => :put
  :char('d')               | :plain | _        => :toggle_pen
  :char('+') or :char('=') | :plain | _        => :widen_brush(1)
  :char('-')               | :plain | _        => :widen_brush(-1)
  :tab                     | :plain | _        => :next_tool
  :char('l')               | :plain | _        => :toggle_lock
  :char('v')               | :plain | _        => :next_variant
  :char('x') or :delete    | :plain | :box(_)  => :cut_box
  :char('x') or :delete    | :plain | _        => :remove_object
  :char('u')               | :plain | _        => :undo
  :char('U')               | :plain | _        => :redo
  :char('f')               | :plain | :box(_)  => :fill_box
  :char('f')               | :plain | _        => :fill
  :char('m')               | :plain | _        => :next_mark
  :char('b')               | :plain | _        => :start_box
  :char('c')               | :plain | _        => :copy_box
  :char('h')               | :plain | _        => :mirror_box
  :char('p')               | :plain | _        => :start_preview
  :escape                  | :plain | _        => :leave
  _                        | _      | _        => none
}
