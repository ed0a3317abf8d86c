// Gathers the files on a thread of its own, while this one keeps the keys.
//
// The terminal no longer turns Ctrl-C into a signal by then, and a call on a slow or stuck disk
// holds up its whole thread. `cores.without_blocking` would make the walk several times slower.
import cores
import screen_io { ScreenIo }
import tasks
import ./keyboard
import ./tree { Listing }

// Core 0 is the thread that's already running. It's given no work, so that it's free to read the
// keys and notice signals.
const gathering_core = 1

// The listing crosses between the threads here. The claims cover each side, and
// first_gathering.tests the crossing.
locked port Gathered = Handover { put, collect }

type Handover { listing: Listing? = none }

fn Handover.put(edit self, take listing: Listing) {
  claim @listing == some(listing)

  @listing = listing
}

fn Handover.collect(edit self) -> Listing? {
  claim result == old @listing

  @listing.take()
}

// Returns none after a signal. Ctrl-C ends the program with `canceled_code`, since the other thread
// may be stuck.
pub fn run(top: Path, canceled_code: u8) -> Listing? {
  claim if succeeds { Handover.collect(_) returned result }

  with Gathered = Handover {} {
    tasks.cancel_when(
      () => cores.each(2, core => if core == gathering_core { gather(top) }),
      () => watch_keys(canceled_code),
    )
    Gathered.collect()
  }
}

fn gather(top: Path) {
  claim before Gathered.put(listing) { tree.gather(_) returned listing }
  claim tree.gather.calls.size <= 1
  claim never uses Stdout

  listing = tree.gather(top)
  if not tasks.is_canceled() { Gathered.put(listing) }
}

// If the input ends, this returns, which cancels the gathering.
fn watch_keys(canceled_code: u8) {
  turn_on_paste_marks()
  keyboard.fill_queue(key => match key {
    :ctrl_c => tasks.quit(canceled_code)
    :ctrl_z => {
      _ = ScreenIo.suspend()

      // Giving the terminal back turned them off.
      turn_on_paste_marks()
    }
  })
}

// term_ui has yet to ask for them, and without them a line break in a paste is taken for Enter.
fn turn_on_paste_marks() { ScreenIo.write("\x1b[?2004h") }
