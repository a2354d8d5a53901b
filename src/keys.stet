// Which key does what on the map.
import extra/tui { Key, Mods }
import ./app { Action }

const leap = 8

pub fn action_for(key: Key, mods: Mods) -> Action? {
  if mods is :plain and key is :char(digit) and digit.to_digit(10) is some(number) and number > 0 {
    return :select(number - 1)
  }

  bound_action(key, mods)
}

table bound_action(key: Key, mods: Mods) -> Action? {
  :left                    | :plain => :move(-1, 0)
  :right                   | :plain => :move(1, 0)
  :up                      | :plain => :move(0, -1)
  :down                    | :plain => :move(0, 1)
  :left                    | :shift => :move(-leap, 0)
  :right                   | :shift => :move(leap, 0)
  :up                      | :shift => :move(0, -leap)
  :down                    | :shift => :move(0, leap)
  :home                    | :plain => :turn_page(-1, 0)
  :end                     | :plain => :turn_page(1, 0)
  :page_up                 | :plain => :turn_page(0, -1)
  :page_down               | :plain => :turn_page(0, 1)
  :char('[')               | :plain => :select_next(-1)
  :char(']')               | :plain => :select_next(1)
  :char(' ') or :enter     | :plain => :apply
  :char('d')               | :plain => :toggle_pen
  :char('+') or :char('=') | :plain => :widen_brush(1)
  :char('-')               | :plain => :widen_brush(-1)
  :tab                     | :plain => :next_tool
  :char('l')               | :plain => :toggle_lock
  :char('v')               | :plain => :next_variant
  :char('x') or :delete    | :plain => :remove_object
  :char('u')               | :plain => :undo
  :char('U')               | :plain => :redo
  :char('f')               | :plain => :fill
  :char('m')               | :plain => :next_mark
  _                        | _      => none
}
