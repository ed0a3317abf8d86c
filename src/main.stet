// pick [-0] [-q QUERY] [FOLDER]
//
// Shows the files below a folder on the terminal, and prints the ones that the user picks.
import cli
import io
import printf
import system
import ./failure { Failure }
import ./history_file
import ./output
import ./session { Outcome }
import ./tree

// Finds a file below FOLDER, or the working folder, from a few of its letters, and prints its path.
data Options {
  given_folder: cli.File?,
  print0: Bool,         // end each path with a NUL byte instead of a newline
  query: cli.AnyText?,  // start as if QUERY had been pasted
}

Options is cli.Cli {
  given_folder as "FOLDER", print0 as "-0 --print0", query as "-q --query QUERY"
}

// On a terminal, a control character in a name would be run as a command.
fn as_printed(name: Str, is_for_reading: Bool) -> Text {
  if is_for_reading { printf.replace_control_chars(name) } else { name }
}

fn print_selection(options: Options, selection: [Text]) {
  claim if succeeds and Terminal.is_terminal(:output) returned false {
    io.printed() == output.encode(
      options.given_folder?.text(),
      selection,
      if options.print0 { :nul } else { :newline },
    )
  }

  is_for_reading = Terminal.is_terminal(:output)
  given_folder = options.given_folder.map(given => as_printed(given.text(), is_for_reading))
  paths = selection.map(path => as_printed(path, is_for_reading))
  terminator: output.Terminator = if options.print0 { :nul } else { :newline }
  bytes = output.encode(given_folder, paths, terminator) catch e {
    fail Failure { message: "{e.path} has a line break in it, so it can only be printed with -0" }
  }

  io.write_stdout(bytes) catch e { fail Failure { message: "can't print the selection: {e}" } }
}

fn gone_warning(options: Options, path: Str) -> Text {
  printed = output.from_working_folder(options.given_folder?.text(), path)
  "{printf.replace_control_chars(printed)} is no longer a file"
}

fn warn(message: Str) { Log.line("pick: {system.unquoted_line(message)}") }

fn run(options: Options) -> u8 {
  // A run that ends with 0 has printed once, and a cancel prints nothing.
  claim if succeeds {
    print_selection.calls.size == if result == 0 { 1 } else { 0 }
  }

  claim never uses Stdout except [print_selection, session.run]

  // Only what was printed is remembered.
  claim before history_file.remember(_, chosen, _) { print_selection(_, chosen) returned _ }

  top: Path = if options.given_folder is some(given) { given.path() } else { "." }
  location = io.real_path(top) catch e { fail Failure { message: "{e}" } }

  // A wrong folder is reported without touching the terminal.
  _ = io.Folder.open_to_read(top) catch e { fail Failure { message: "{e}" } }

  Outcome { selection, problems } = session.run(top, location, options.query?.text())
  for problem in problems { warn(problem) }
  if selection.is_empty() { return session.canceled_code }

  // These are found first, since whatever reads the output may remove a file at once.
  gone = selection.filter(path => tree.is_gone(top, path))
  print_selection(options, selection)
  for path in gone { warn(gone_warning(options, path)) }

  // The user has what they came for, so this doesn't fail the run.
  history_file.remember(location, selection, Clock.now()) catch e {
    warn("can't remember this choice: {e}")
  }

  0
}

fn main() -> u8 {
  options = cli.read<Options>("pick") catch e { return cli.report(e) }
  run(options) catch failure { io.report(2, "pick: {failure.message}") }
}
