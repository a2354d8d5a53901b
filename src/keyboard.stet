// Keeps Alt from being read as Esc, which would throw a sketch away.
//
// A terminal sends Alt with a key as Esc and then that key. term_ui reads most of those as Alt, but
// not Alt-Esc, or Alt with a key that it doesn't know. Both begin with two Escs.
import screen_io { ScreenIo }
import extra/tui

const escape: u8 = 0x1b

pub data Keyboard {}

pub Keyboard is ScreenIo {
  forward size, palette, is_full_screen, hold, release, draw, write, wait_for_resize, suspend

  fn read(self, max_bytes: Size) -> ScreenIo.read {
    loop {
      answer = ScreenIo.read(max_bytes)
      :bytes(typed) = answer else return answer
      kept = without_false_escapes(typed)
      if not kept.is_empty() { return :bytes(kept) }
    }
  }
}

fn without_false_escapes(typed: [u8]) -> List<u8> {
  var kept = List<u8>()
  for at, byte in typed {
    is_paired = byte == escape and (typed.get(at - 1) == escape or typed.get(at + 1) == escape)
    if not (is_paired and starts_with_escape_key(typed[at..])) { kept.push(byte) }
  }

  kept
}

fn starts_with_escape_key(typed: [u8]) -> Bool {
  var parser = tui.InputParser.new(typed.size)
  parser.push(typed)
  parser.flush()
  parser.next() is some(:key(:escape, :plain))
}
