// pick [-0] [-q QUERY] [FOLDER]
//
// Shows the files below a folder on the terminal, and prints the ones that the user picks.
import cli
import io
import printf
import screen_io { ScreenIo }
import system
import terminal
import extra/term_ui as ui
import ./first_gathering
import ./history { History }
import ./history_file
import ./keyboard { Backlog, Keyboard, Typed }
import ./output
import ./picker { Picker }
import ./preview
import ./ranking { File }
import ./tree
import ./view { App }

// Finds a file below FOLDER, or the working folder, from a few of its letters, and prints its path.
data Options {
  given_folder: cli.File?,
  print0: Bool,         // end each path with a NUL byte instead of a newline
  query: cli.AnyText?,  // start as if QUERY had been pasted
}

Options is cli.Cli {
  given_folder as "FOLDER", print0 as "-0 --print0", query as "-q --query QUERY"
}

// How long the program has to finish after a signal such as SIGTERM.
const time_to_stop = 5s

// This is how a shell reports Ctrl-C.
const canceled_code: u8 = 130

type Failure { message: LogLine }

// What a run began with. The ignored files go by it too, as if they had been gathered then.
type Start {
  top: Path,
  // The absolute path of `top`.
  location: Text,
  recent: History,
  time: Moment,
}

// Returns the paths that the user picked, which are none after a cancel. The terminal is taken
// before the files are gathered, or it would act on keys such as Backspace itself. The screen goes
// there even if standard output is a pipe, as in `vim "$(pick)"`.
fn pick_on_terminal(options: Options, top: Path, location: Str) -> List<Text> {
  var selection = List<Text>(), problems = List<Text>()
  if not Terminal.is_terminal(:input) { _ = terminal.take_over_input() }
  (_, received) = terminal.take_over_output(() => terminal.full_screen(time_to_stop, screen => {
    with ScreenIo = screen.io(), Typed = Backlog.new() {
      selection = gather_and_pick(options, top, location, edit problems)
    }
  }))

  for problem in problems { warn(problem) }

  // This takes effect when main returns.
  if received is some(signal) { Signals.exit_with_signal(signal) }
  selection
}

fn gather_and_pick(
  options: Options,
  top: Path,
  location: Str,
  edit problems: List<Text>,
) -> List<Text> {
  // The screen starts with every path that was gathered, and none is added or repeated.
  claim first_gathering.run.calls.size <= 1
  claim before run_on_screen(app, _, _) {
    any first_gathering.run(_, _) returned some(listing) {
      is_permutation(app.picker.files.map(file => file.path), listing.paths)
    }
  }

  // Only the screen is drawn.
  claim never uses Stdout except [ScreenIo]

  listing = first_gathering.run(top, canceled_code) else return []
  start = Start { top, location, recent: load_history(edit problems), time: Clock.now() }
  problems.extend(listing.problems)

  var app = App { picker: Picker.new(start.favor(take listing.paths)) }
  if options.query is some(query) { app.paste(query.text()) }
  run_on_screen(edit app, start, edit problems)
  if app.is_accepted { app.picker.selection() } else { [] }
}

fn run_on_screen(edit app: App, start: Start, edit problems: List<Text>) {
  with ScreenIo = Keyboard {} {
    _ = ui.run_without_undo(ui.Options { theme: view.theme }, (edit provider) => {
      with ui.View = edit provider {
        view.show(
          edit app,
          path => preview.load(start.top, path),
          listed => all_files(start, listed, edit problems),
        )
      }
    })
  }
}

// On a terminal, a control character in a name would be run as a command.
fn as_printed(name: Str, is_for_reading: Bool) -> Text {
  if is_for_reading { printf.replace_control_chars(name) } else { name }
}

fn print_selection(options: Options, selection: [Text]) {
  claim if succeeds and Terminal.is_terminal(:output) returned false {
    io.printed() == output.encode(
      options.given_folder?.text(),
      selection,
      if options.print0 { :nul } else { :newline },
    )
  }

  is_for_reading = Terminal.is_terminal(:output)
  given_folder = options.given_folder.map(given => as_printed(given.text(), is_for_reading))
  paths = selection.map(path => as_printed(path, is_for_reading))
  terminator: output.Terminator = if options.print0 { :nul } else { :newline }
  bytes = output.encode(given_folder, paths, terminator) catch e {
    fail Failure { message: "{e.path} has a line break in it, so it can only be printed with -0" }
  }

  io.write_stdout(bytes) catch e { fail Failure { message: "can't print the selection: {e}" } }
}

fn gone_warning(options: Options, path: Str) -> Text {
  printed = output.from_working_folder(options.given_folder?.text(), path)
  "{printf.replace_control_chars(printed)} is no longer a file"
}

fn warn(message: Str) { Log.line("pick: {system.unquoted_line(message)}") }

fn load_history(edit problems: List<Text>) -> History {
  history_file.load() catch e {
    problems.push("can't favor recent files: {e}")
    History {}
  }
}

fn Start.favor(self, take paths: List<Text>) -> List<File> {
  @recent.favor(@location, paths, @time)
}

// Returns the `listed` files and the ignored ones, and adds any new problem to `problems`. Returns
// none if a signal came first.
fn all_files(start: Start, listed: [File], edit problems: List<Text>) -> List<File>? {
  claim any tree.gather_all(_, _) returned gathered {
    match (gathered, result) {
      (some(listing), some(files)) => is_permutation(files.map(file => file.path), listing.paths)
      else => gathered is none and result is none
    }
  }

  // Showing the ignored files never takes another file away.
  claim if result is some(files) {
    every file in listed { files.any(other => other.path == file.path) }
  }

  listing = try tree.gather_all(start.top, Set.of(listed.map(file => file.path)))
  known = Set.of(problems)
  problems.append(listing.problems.filter(problem => not known.has(problem)))
  start.favor(take listing.paths)
}

fn run(options: Options) -> u8 {
  // A run that ends with 0 has printed once, and a cancel prints nothing.
  claim if succeeds {
    print_selection.calls.size == if result == 0 { 1 } else { 0 }
  }

  claim never uses Stdout except [print_selection, pick_on_terminal]

  // Only what was printed is remembered.
  claim before history_file.remember(_, chosen, _) { print_selection(_, chosen) returned _ }

  top: Path = if options.given_folder is some(given) { given.path() } else { "." }
  location = io.real_path(top) catch e { fail Failure { message: "{e}" } }

  // A wrong folder is reported without touching the terminal.
  _ = io.Folder.open_to_read(top) catch e { fail Failure { message: "{e}" } }
  selection = pick_on_terminal(options, top, location) catch e {
    fail Failure { message: if e is io.Error(_) { "{e}" } else { "can't use the terminal: {e}" } }
  }

  if selection.is_empty() { return canceled_code }

  // These are found first, since whatever reads the output may remove a file at once.
  gone = selection.filter(path => tree.is_gone(top, path))
  print_selection(options, selection)
  for path in gone { warn(gone_warning(options, path)) }

  // The user has what they came for, so this doesn't fail the run.
  history_file.remember(location, selection, Clock.now()) catch e {
    warn("can't remember this choice: {e}")
  }

  0
}

fn main() -> u8 {
  options = cli.read<Options>("pick") catch e { return cli.report(e) }
  run(options) catch failure { io.report(2, "pick: {failure.message}") }
}
