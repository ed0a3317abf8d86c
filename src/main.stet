// pick [-0] [-q QUERY] [FOLDER]
//
// Shows the files below a folder on the terminal, and prints the ones that the user picks.
import cli
import io
import system
import ./failure { Failure }
import ./history_file
import ./output
import ./picked_file
import ./session { Outcome }

// Finds a file below FOLDER, or the working folder, from a few of its letters, and prints its path.
data Options {
  given_folder: cli.File?,
  print0: Bool,         // end each path with a NUL byte instead of a newline
  query: cli.AnyText?,  // start as if QUERY had been pasted
}

Options is cli.Cli {
  given_folder as "FOLDER", print0 as "-0 --print0", query as "-q --query QUERY"
}

fn main() -> u8 {
  options = cli.read<Options>("pick") catch e { return cli.report(e) }
  run(options) catch failure { io.report(2, "pick: {failure.message}") }
}

fn run(options: Options) -> u8 {
  // A run that ends with 0 has printed once, and a cancel prints nothing.
  claim if succeeds {
    output.print.calls.size == if result == 0 { 1 } else { 0 }
  }

  claim never uses Stdout except [output.print, session.run]

  // It prints as the options say.
  claim before output.print(folder_used, _, terminator_used) {
    folder_used == options.given_folder?.text()
      and terminator_used == if options.print0 { :nul } else { :newline }
  }

  // Only what was printed is remembered.
  claim before history_file.remember(_, chosen, _) { output.print(_, chosen, _) returned _ }

  top: Path = if options.given_folder is some(given) { given.path() } else { "." }
  location = io.real_path(top) catch e { fail Failure { message: "{e}" } }

  // A wrong folder is reported without touching the terminal.
  _ = io.Folder.open_to_read(top) catch e { fail Failure { message: "{e}" } }

  Outcome { selection, problems } = session.run(top, location, options.query?.text())
  for problem in problems { warn(problem) }
  if selection.is_empty() { return session.canceled_code }

  // These are found first, since whatever reads the output may remove a file at once.
  gone = selection.filter(path => picked_file.is_gone(top, path))
  given_folder = options.given_folder?.text()
  output.print(given_folder, selection, if options.print0 { :nul } else { :newline })
  for path in gone {
    warn("{output.for_reading(given_folder, path)} is no longer a file")
  }

  // The user has what they came for, so this doesn't fail the run.
  history_file.remember(location, selection, Clock.now()) catch e {
    warn("can't remember this choice: {e}")
  }

  0
}

fn warn(message: Str) { Log.line("pick: {system.unquoted_line(message)}") }
