// The part of a run that has the terminal: gathering the files, and showing them until the user
// picks or cancels.
import screen_io { ScreenIo }
import terminal
import extra/term_ui as ui
import ./failure { Failure }
import ./first_gathering
import ./history { History }
import ./history_file
import ./keyboard { KeyQueue, KeyQueueReader, SharedKeyQueue }
import ./picker { Picker }
import ./preview
import ./ranking { File }
import ./tree
import ./view { App }

// This is how a shell reports Ctrl-C.
pub const canceled_code: u8 = 130

// How long the program has to finish after a signal such as SIGTERM.
const time_to_stop = 5s

pub data Outcome {
  // It's empty after a cancel.
  selection: List<Text> = [],
  // The caller reports these, since only 4 KB of what's logged under the screen would be kept.
  problems: List<Text> = [],
}

// What a run began with. The ignored files go by it too, as if they had been gathered then.
type Start { top: Path, location: Text, history: History, time: Moment }

fn Start.favor(self, take paths: List<Text>) -> List<File> {
  @history.favor(@location, paths, @time)
}

// Lets the user pick among the files below `top`, whose absolute path is `location`. The terminal
// is taken before they're gathered, or it would act on keys such as Backspace itself. The screen
// goes there even if standard output is a pipe, as in `vim "$(pick)"`.
pub fn run(top: Path, location: Str, query: Str?) -> Outcome {
  var outcome = Outcome {}
  {
    if not Terminal.is_terminal(:input) { _ = terminal.take_over_input() }
    (_, received) = terminal.take_over_output(() => terminal.full_screen(time_to_stop, screen => {
      with ScreenIo = screen.io(), SharedKeyQueue = KeyQueue.new() {
        outcome = gather_and_pick(top, location, query)
      }
    }))

    // This takes effect when main returns.
    if received is some(signal) { Signals.exit_with_signal(signal) }
  } catch e {
    fail match e {
      Failure(failure) => failure
      else => Failure { message: "can't use the terminal: {e}" }
    }
  }

  outcome
}

fn gather_and_pick(top: Path, location: Str, query: Str?) -> Outcome {
  // The screen starts with every path that was gathered, and none is added or repeated.
  claim first_gathering.run.calls.size <= 1
  claim before show(app, _, _) {
    any first_gathering.run(_, _) returned some(listing) {
      is_permutation(app.picker.files.map(file => file.path), listing.paths)
    }
  }

  // Nothing but the screen is written.
  claim never uses Stdout except [ScreenIo]

  gathered = first_gathering.run(top, canceled_code) catch e { fail Failure { message: "{e}" } }
  listing = take gathered else return Outcome {}
  var problems = List<Text>()
  start = Start { top, location, history: load_history(edit problems), time: Clock.now() }
  problems.extend(listing.problems)

  var app = App { picker: Picker.new(start.favor(take listing.paths)) }
  if query is some(text) { app.paste(text) }
  show(edit app, start, edit problems)
  Outcome { selection: if app.is_accepted { app.picker.selection() } else { [] }, problems }
}

fn load_history(edit problems: List<Text>) -> History {
  history_file.load() catch e {
    problems.push("can't favor recent files: {e}")
    History {}
  }
}

fn show(edit app: App, start: Start, edit problems: List<Text>) {
  with ScreenIo = KeyQueueReader {} {
    _ = ui.run_without_undo(ui.Options { theme: view.theme }, (edit provider) => {
      with ui.View = edit provider {
        view.show(
          edit app,
          path => preview.load(start.top, path),
          listed => all_files(start, listed, edit problems),
        )
      }
    })
  }
}

// Returns the `listed` files and the ignored ones, and adds any new problem to `problems`. Returns
// none if a signal came first.
fn all_files(start: Start, listed: [File], edit problems: List<Text>) -> List<File>? {
  claim any tree.gather_all(_, _) returned gathered {
    match (gathered, result) {
      (some(listing), some(files)) => is_permutation(files.map(file => file.path), listing.paths)
      else => gathered is none and result is none
    }
  }

  // Showing the ignored files never takes another file away.
  claim if result is some(files) {
    every file in listed { files.any(other => other.path == file.path) }
  }

  listing = try tree.gather_all(start.top, Set.of(listed.map(file => file.path)))
  known = Set.of(problems)
  problems.append(listing.problems.filter(problem => not known.has(problem)))
  start.favor(take listing.paths)
}
