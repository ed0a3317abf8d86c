// A queue of keys between the terminal and term_ui. It keeps those that are typed before term_ui
// has started, and it's where Esc cancels.
//
// Keys pile up while the program is busy, so timing can't tell an Esc from the start of a longer
// key. Nor can the view, since term_ui drops a sequence that it doesn't know, such as Esc O k.
import screen_io { ScreenIo }
import tasks
import extra/tui { Event, InputParser }

// A longer paste is just looked at in pieces.
const max_event_bytes = 4096

pub type KeyQueue {
  parser: InputParser,
  // Whole keys that term_ui has yet to read. None of them came after an Esc.
  ready: List<u8> = [],
  // The start of a key, which is held back in case it turns out to be an Esc.
  unfinished: List<u8> = [],
  saw_esc: Bool = false,
}

pub fn KeyQueue.new() -> KeyQueue { KeyQueue { parser: InputParser.new(max_event_bytes) } }

// The run's one queue, which the tasks that fill it and empty it share.
pub shared port SharedKeyQueue = KeyQueue {
  add,
  flush,
  take_ready,
  was_esc_pressed,
  is_in_paste,
  patience,
}

// Gives term_ui its keys from the queue, and refills that from the terminal. Use it inside the
// screen's own provider.
pub data KeyQueueReader {}

pub KeyQueueReader is ScreenIo {
  forward size, palette, is_full_screen, hold, release, draw, write, wait_for_resize, suspend

  fn read(self, max_bytes: Size) -> ScreenIo.read {
    loop {
      ready = SharedKeyQueue.take_ready(max_bytes)
      if not ready.is_empty() { return :bytes(ready) }

      // term_ui quits when its input closes, and with nothing picked that's a cancel.
      if SharedKeyQueue.was_esc_pressed() { return :closed }

      match read_terminal() {
        :bytes(bytes) => SharedKeyQueue.add(bytes)
        other => return other
      }
    }
  }
}

// Returns no bytes if it has given up on the rest of a key.
fn read_terminal() -> ScreenIo.read {
  match tasks.limit_waits(SharedKeyQueue.patience(), () => ScreenIo.read(max_event_bytes)) {
    :timed_out if not tasks.is_canceled() => {
      SharedKeyQueue.flush()
      :bytes([])
    }
    other => other
  }
}

// These don't wait their turn while the queue is being filled.
pub type UrgentKey = ctrl_c | ctrl_z

// Queues what's typed, until the task is canceled or the input ends. Call it under the screen's own
// provider.
pub fn fill_queue(handle_at_once: fn(UrgentKey)) {
  while read_terminal() is :bytes(bytes) {
    for byte in bytes {
      if urgent_key(byte) is some(key) and not SharedKeyQueue.is_in_paste() {
        handle_at_once(key)
      } else {
        SharedKeyQueue.add([byte])
      }
    }
  }
}

table urgent_key(byte: u8) -> UrgentKey? {
  0x03 => :ctrl_c
  0x1a => :ctrl_z
  else => none
}

fn KeyQueue.take_ready(edit self, max_bytes: Size) -> List<u8> {
  rest = @ready.split_off(min(max_bytes, @ready.size))
  replace(edit @ready, rest)
}

fn KeyQueue.was_esc_pressed(self) -> Bool { @saw_esc }

fn KeyQueue.is_in_paste(self) -> Bool { @parser.bytes_to_end_paste() is not none }

// How long to wait for the rest of a key, before `flush` takes it as it is.
fn KeyQueue.patience(self) -> Duration { @parser.next_timeout() else forever }

fn KeyQueue.flush(edit self) {
  @parser.flush()
  @sort_out()
}

// This goes a byte at a time, so that the keys before an Esc still count.
fn KeyQueue.add(edit self, bytes: [u8]) {
  for byte in bytes {
    @unfinished.push(byte)
    @parser.push([byte])
    @sort_out()
  }
}

fn KeyQueue.sort_out(edit self) {
  while @parser.next_without_alt() is some(event) {
    if starts_with_esc_key(event) { @saw_esc = true }
  }

  if not @saw_esc and not @parser.is_waiting() { @ready.append(replace(edit @unfinished, [])) }
}

// Only a special key, a click or a paste can start with that byte and not be the Esc key.
fn starts_with_esc_key(event: Event) -> Bool {
  match event {
    :key(:escape, _) => true
    :key(:char(_), mods) => mods.has_alt
    :key(..) | :mouse(_) | :paste(_) => false
    // The terminal is never asked for these, so they were typed.
    :focus_gained | :focus_lost | :answer(..) => true
    :unknown(bytes) => bytes.starts_with("\x1b") and not is_unnamed_key(bytes)
  }
}

const key_parameters = ascii_set("0123456789;")

// tui has no name for the keypad's middle key, which ends in E, or for some of the numbered keys.
fn is_unnamed_key(bytes: [u8]) -> Bool {
  rest = bytes.strip_prefix("\x1b[") else return bytes == "\x1bOE"
  end = rest.skip(0, key_parameters)
  rest[end..] == "E" or (end > 0 and rest[end..] == "~")
}
