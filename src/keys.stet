// Which key does what, on the map and in each dialog. A sketch takes the others as typing.
import extra/tui { Key, Mods }
import ./commands { Command, Mode }
import ./dialog { Dialog, Reply }

const leap = 8

pub const help = """
  Arrows       move, or with Shift, move 8 tiles
  PgUp PgDn    move a screen up or down, and Home and End, sideways
  Tab          change the tool: terrain, stamps, or tiles by hand
  1-9 [ ]      choose from the palette
  Space Enter  paint, stamp or place
  d            put the pen down, so that moving paints, or lift it
  + -          change the brush's size, down to a single corner
  f            fill the patch at the cursor's top left corner
  x Delete     remove an object
  b            start a box, which moving stretches
  c f x        copy, fill or cut the box. Delete cuts it too
  h            mirror the box from left to right
  p            preview the copy, which Space or Enter then pastes
  Esc          end a box or a preview
  l            lock or unlock a tile
  v            change a tile to its next variant
  m            go to the next missing tile
  e            draw the missing tile, or redraw the one that's here
  n            draw a new tile, starting from the one that's here
  r            read the tile set's file again
  u U          undo, redo
  s q          save, quit
  """

pub fn command_for(key: Key, mods: Mods, mode: Mode) -> Command? {
  if mods is :plain and key is :char(digit) and digit.to_digit(10) is some(number) and number > 0 {
    return :act(:select(number - 1))
  }

  bound_command(key, mods, mode)
}

// The mode only tells a key's meanings apart. `Mode.allows` says which commands work in it.
table bound_command(key: Key, mods: Mods, mode: Mode) -> Command? {
  :left                    | :plain          | _        => :act(:move(-1, 0))
  :right                   | :plain          | _        => :act(:move(1, 0))
  :up                      | :plain          | _        => :act(:move(0, -1))
  :down                    | :plain          | _        => :act(:move(0, 1))
  :left                    | :shift          | _        => :act(:move(-leap, 0))
  :right                   | :shift          | _        => :act(:move(leap, 0))
  :up                      | :shift          | _        => :act(:move(0, -leap))
  :down                    | :shift          | _        => :act(:move(0, leap))
  :home                    | :plain          | _        => :act(:turn_page(-1, 0))
  :end                     | :plain          | _        => :act(:turn_page(1, 0))
  :page_up                 | :plain          | _        => :act(:turn_page(0, -1))
  :page_down               | :plain          | _        => :act(:turn_page(0, 1))
  :char('[')               | :plain          | _        => :act(:select_next(-1))
  :char(']')               | :plain          | _        => :act(:select_next(1))
  :char(' ') or :enter     | :plain          | :preview => :act(:paste)
  :char(' ') or :enter     | :plain          | _        => :act(:put)
  :char('d')               | :plain          | _        => :act(:toggle_pen)
  :char('+') or :char('=') | :plain          | _        => :act(:widen_brush(1))
  :char('-')               | :plain          | _        => :act(:widen_brush(-1))
  :tab                     | :plain          | _        => :act(:next_tool)
  :char('l')               | :plain          | _        => :act(:toggle_lock)
  :char('v')               | :plain          | _        => :act(:next_variant)
  :char('x') or :delete    | :plain          | :box(_)  => :act(:cut_box)
  :char('x') or :delete    | :plain          | _        => :act(:remove_object)
  :char('u')               | :plain          | _        => :act(:undo)
  :char('U')               | :plain          | _        => :act(:redo)
  :char('f')               | :plain          | :box(_)  => :act(:fill_box)
  :char('f')               | :plain          | _        => :act(:fill)
  :char('m')               | :plain          | _        => :act(:next_mark)
  :char('b')               | :plain          | _        => :act(:start_box)
  :char('c')               | :plain          | _        => :act(:copy_box)
  :char('h')               | :plain          | _        => :act(:mirror_box)
  :char('p')               | :plain          | _        => :act(:start_preview)
  :escape                  | :plain          | _        => :act(:leave)
  :char('s')               | :plain or :ctrl | _        => :save
  :char('q')               | :plain          | _        => :quit
  :char('c')               | :ctrl           | _        => :interrupt
  :char('?')               | :plain          | _        => :show_help
  :char('r')               | :plain          | _        => :read_set
  :char('e')               | :plain          | _        => :sketch_this_tile
  :char('n')               | :plain          | _        => :sketch_new_tile
  _                        | _               | _        => none
}

pub table reply_for(key: Key, mods: Mods, dialog: Dialog) -> Reply? {
  :escape    | :plain | _             => :go_back
  :char('c') | :ctrl  | _             => :interrupt
  :enter     | :plain | :sketch(_)    => :accept
  _          | :plain | :sketch(_)    => :typed
  _          | :plain | :help         => :go_back
  :tab       | _      | :help         => :go_back
  :char('y') | :plain | _             => :accept
  :char('n') | :plain | :quit_unsaved => :quit_without_saving
  :char('n') | :plain | _             => :go_back
  _          | :plain | _             => :typed
  :tab       | _      | _             => :typed
  _          | _      | _             => none
}
