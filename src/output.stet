// Prints a selection, for another program or for a person.
import io
import printf
import system
import ./failure { Failure }

pub table Terminator | byte: u8 {
  newline            | '\n'
  nul                | 0
}

// A path has the terminator in it, so a reader would take it for two other paths.
data AmbiguousPath { path: Text }

// `given_folder` is the user's argument, and the paths are relative to it.
pub fn print(given_folder: Str?, selection: [Text], terminator: Terminator) {
  claim if succeeds and Terminal.is_terminal(:output) returned false {
    io.printed() == encode(given_folder, selection, terminator)
  }

  is_for_reading = Terminal.is_terminal(:output)
  printed_folder = given_folder.map(name => as_printed(name, is_for_reading))
  paths = selection.map(path => as_printed(path, is_for_reading))
  bytes = encode(printed_folder, paths, terminator) catch e {
    fail Failure { message: "{e.path} has a line break in it, so it can only be printed with -0" }
  }

  io.write_stdout(bytes) catch e { fail Failure { message: "can't print the selection: {e}" } }
}

// Returns a printed path as a message should show it.
pub fn for_reading(given_folder: Str?, path: Str) -> Text {
  as_printed(from_working_folder(given_folder, path), is_for_reading: true)
}

// On a terminal, a control character in a name would be run as a command.
fn as_printed(name: Str, is_for_reading: Bool) -> Text {
  if is_for_reading { printf.replace_control_chars(name) } else { name }
}

// Returns a path that names the file from the working folder.
fn from_working_folder(given_folder: Str?, path: Str) -> Text {
  claim result.ends_with(path)

  joined = match given_folder {
    none => "{path}"
    some(given) if given.ends_with("/") => "{given}{path}"
    some(given) => "{given}/{path}"
  }

  // Another program would read a leading dash as an option, and an editor a plus as a command.
  if joined.starts_with("-") or joined.starts_with("+") { "./{joined}" } else { joined }
}

fn name_bytes(given_folder: Str?, path: Str) -> List<u8> {
  // No program takes it for an option or a command.
  claim result.first() is not some('-' | '+')

  system.raw_name_bytes(from_working_folder(given_folder, path))
}

fn encode(given_folder: Str?, paths: [Text], terminator: Terminator) -> List<u8> {
  claim fails == paths.any(path => name_bytes(given_folder, path).has(terminator.byte))
  claim if succeeds {
    result == paths.flat_map(path => name_bytes(given_folder, path) + [terminator.byte])
  }

  // Whatever the names have in them, a reader finds as many paths as were chosen.
  claim if succeeds { result.count_of(terminator.byte) == paths.size }

  var output = List<u8>()
  for path in paths {
    bytes = name_bytes(given_folder, path)
    if bytes.has(terminator.byte) { fail AmbiguousPath { path } }
    output.extend(bytes)
    output.push(terminator.byte)
  }

  output
}

expect encode(none, ["a", "b/c d"], :newline) == "a\nb/c d\n"
expect encode(each("top", "top/"), ["a"], :newline) == "top/a\n"
expect encode(none, ["-rf"], :newline) == "./-rf\n"
expect encode(none, ["a", "b\nc"], :nul) == "a\0b\nc\0"
expect encode(none, ["a", "b\nc"], :newline) fails AmbiguousPath { path: "b\nc" }
expect encode(none, [system.decode_file_name([0xff])], :newline) == [0xff, '\n']
