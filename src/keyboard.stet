// Stands between the terminal and term_ui. It keeps the keys that are typed before term_ui has
// started, and ends the input at an Esc.
//
// Keys pile up while the program is busy, so timing can't tell an Esc from the start of a longer
// key. Nor can the view, since term_ui drops a sequence that it doesn't know, such as Esc O k.
import screen_io { ScreenIo }
import tasks
import extra/tui { Event, InputParser }

// A longer paste is just looked at in pieces.
const max_event_bytes = 4096

const ctrl_c = 0x03
const ctrl_z = 0x1a

// Has the terminal mark a paste, so that a line break in one isn't taken for Enter.
const mark_pastes = "\x1b[?2004h"

pub type Backlog {
  parser: InputParser,
  // Whole keys that term_ui has yet to read. None of them came after an Esc.
  ready: List<u8> = [],
  // The start of a key, which is held back in case it turns out to be an Esc.
  unfinished: List<u8> = [],
  has_ended: Bool = false,
}

pub fn Backlog.new() -> Backlog { Backlog { parser: InputParser.new(max_event_bytes) } }

pub shared port Typed = Backlog { add, flush, take_ready, is_over, is_in_paste, patience }

// Use it inside the screen's own provider, and one of `Typed`.
pub data Keyboard {}

pub Keyboard is ScreenIo {
  forward size, palette, is_full_screen, hold, release, draw, write, wait_for_resize, suspend

  fn read(self, max_bytes: Size) -> ScreenIo.read {
    loop {
      ready = Typed.take_ready(max_bytes)
      if not ready.is_empty() { return :bytes(ready) }
      if Typed.is_over() { return :closed }

      match read_terminal() {
        :bytes(bytes) => Typed.add(bytes)
        other => return other
      }
    }
  }
}

// Returns no bytes if it has given up on the rest of a key.
fn read_terminal() -> ScreenIo.read {
  match tasks.limit_waits(Typed.patience(), () => ScreenIo.read(max_event_bytes)) {
    :timed_out if not tasks.is_canceled() => {
      Typed.flush()
      :bytes([])
    }
    other => other
  }
}

// Keeps what's typed for `Keyboard` to hand on later. Ctrl-Z doesn't wait its turn, and nor does
// Ctrl-C. Returns false if it's canceled or the input ends first. Call it under the screen's own
// provider.
pub fn keep_until_ctrl_c() -> Bool {
  ScreenIo.write(mark_pastes)
  while read_terminal() is :bytes(bytes) {
    for byte in bytes {
      match byte {
        keyboard.ctrl_c if not Typed.is_in_paste() => return true
        keyboard.ctrl_z if not Typed.is_in_paste() => {
          _ = ScreenIo.suspend()
          ScreenIo.write(mark_pastes)
        }
        else => Typed.add([byte])
      }
    }
  }

  false
}

fn Backlog.take_ready(edit self, max_bytes: Size) -> List<u8> {
  rest = @ready.split_off(min(max_bytes, @ready.size))
  replace(edit @ready, rest)
}

fn Backlog.is_over(self) -> Bool { @has_ended }

fn Backlog.is_in_paste(self) -> Bool { @parser.bytes_to_end_paste() is not none }

// How long to wait for the rest of a key, before `flush` takes it as it is.
fn Backlog.patience(self) -> Duration { @parser.next_timeout() else forever }

fn Backlog.flush(edit self) {
  @parser.flush()
  @sort_out()
}

// This goes a byte at a time, so that the keys before an Esc still count.
fn Backlog.add(edit self, bytes: [u8]) {
  for byte in bytes {
    @unfinished.push(byte)
    @parser.push([byte])
    @sort_out()
  }
}

fn Backlog.sort_out(edit self) {
  while @parser.next_without_alt() is some(event) {
    if starts_with_esc_key(event) { @has_ended = true }
  }

  if not @has_ended and not @parser.is_waiting() { @ready.append(replace(edit @unfinished, [])) }
}

// Only a special key, a click or a paste can start with that byte and not be the Esc key.
fn starts_with_esc_key(event: Event) -> Bool {
  match event {
    :key(:escape, _) => true
    :key(:char(_), mods) => mods.has_alt
    :key(..) | :mouse(_) | :paste(_) => false
    // The terminal is never asked for these, so they were typed.
    :focus_gained | :focus_lost | :answer(..) => true
    :unknown(bytes) => bytes.starts_with("\x1b") and not is_unnamed_key(bytes)
  }
}

const key_parameters = ascii_set("0123456789;")

// tui has no name for the keypad's middle key, which ends in E, or for some of the numbered keys.
fn is_unnamed_key(bytes: [u8]) -> Bool {
  rest = bytes.strip_prefix("\x1b[") else return bytes == "\x1bOE"
  end = rest.skip(0, key_parameters)
  rest[end..] == "E" or (end > 0 and rest[end..] == "~")
}
