// Runs the real main on a simulated machine, with its output going to a pipe. The tests that do so
// are in whole_runs/, with a file for each subject.
import file_details
import tasks
import extra/tui
import server/scenarios {
  HostProcess, becomes_true, main_host, read_file, start_command, write_file,
}
import ./test_helpers/frames { listed, top_line }
import ./test_helpers/keys { ctrl_g }

pub const history_path = "/home/.local/state/pick/history.json"

// Each file's path and contents.
pub type Files = List<(Text, Text)>

// Runs the scene on a machine that has these files, and no history.
pub fn with_files(files: Files, settings: [Str] = ["HOME=/home"], scene: fn()) {
  on_disk: List<(Str, [u8])> = files.map(((path, contents)) => (path[..], contents.bytes))
  scenarios.run(main, autostart: false, settings: settings, files: on_disk, scene)
}

pub fn empty_files(paths: List<Text>) -> Files { paths.map(path => (path, "")) }

pub const project: Files = [
  ("project/.git/info/exclude", "*.o"),
  ("project/A.o", ""),
  ("project/README.md", "Read me first"),
  ("project/src/main.c", "int main;"),
  ("project/src/util.c", "int util;"),
]

// The working folder is a repository, in which each kind of rule hides some of seven files.
pub const ignoring_project: Files = [
  ("/home/.config/git/ignore", "*.swp"),
  (".git/HEAD", ""),
  (".git/info/exclude", "*.log"),
  (".env", "<inside .env>"),
  (".gitignore", ".env\nbuild/\n"),
  ("build/main.js", ""),
  ("debug.log", ""),
  ("notes.txt", ""),
  ("src/main.swp", ""),
  ("src/main.ts", ""),
]

// Its paths with the ignored ones, and without them.
pub const all_paths: List<Text> = [
  ".env", ".gitignore", "build/main.js", "debug.log", "notes.txt", "src/main.swp", "src/main.ts",
]

pub const unignored_paths: List<Text> = [".gitignore", "notes.txt", "src/main.ts"]

pub fn start(arguments: Str = "project") -> HostProcess {
  picker = start_command(arguments, has_piped_output: true, has_terminal: true)
  expect_to_show(picker, "cancel")
  picker
}

// When keys are typed.
pub type Timing = first_gathering | on_screen | second_gathering

// Returns a picker that's at that point in `ignoring_project`, and has been sent the keys. If it's
// gathering, the disk holds it there until `resume_disk`.
pub fn start_at(timing: Timing, keys: Str = "") -> HostProcess {
  match timing {
    :first_gathering => {
      _ = main_host().edit_disk(disk => disk.stall("src"))
      picker = start_command("", has_piped_output: true, has_terminal: true)
      _ = tasks.sleep(1s)
      expect screen(picker).is_blank()
      picker.type_text(keys)
      picker
    }
    :on_screen => {
      picker = start("")
      picker.type_text(keys)
      picker
    }
    :second_gathering => {
      picker = start("")
      _ = main_host().edit_disk(disk => disk.stall("build"))
      picker.type_text(ctrl_g + keys)
      _ = tasks.sleep(1s)
      expect not screen(picker).contains("+ignored")
      picker
    }
  }
}

pub fn resume_disk() { _ = main_host().edit_disk(disk => disk.stall(none)) }

// Types the keys, and returns the exit code and what was printed.
pub fn finish(picker: HostProcess, keys: Str) -> (Int?, Text) {
  picker.type_text(keys)
  (picker.wait_for_exit(5s), picker.stdout())
}

fn frame(picker: HostProcess) -> tui.Frame {
  var pane = tui.Pane.new(80, 24, 0)
  _ = pane.push(picker.terminal_output().bytes)
  pane.frame(0)
}

pub fn screen(picker: HostProcess) -> Text { frame(picker).text() }

pub fn expect_to_show(picker: HostProcess, text: Str) {
  expect becomes_true(5s, () => screen(picker).contains(text))
}

// Types the keys, and waits for these rows, with their lit letters in brackets, and for a top line
// that ends with just this count.
pub fn expect_list(picker: HostProcess, keys: Str, count: Str, rows: List<Text>) {
  picker.type_text(keys)
  expect_to_show(picker, "  {count}")
  expect top_line(frame(picker)).ends_with("  {count}")
  expect listed(frame(picker)) == rows
}

// Types the keys, and expects that nothing is printed or remembered.
pub fn expect_to_cancel(picker: HostProcess, keys: Str) {
  expect finish(picker, keys) == (130, "")
  expect read_file(history_path) is none
}

// What's on the terminal once the picker's screen has closed.
pub fn warnings(picker: HostProcess) -> List<Text> {
  after_screen = picker.terminal_output().split_text("\x1b[?1049l").last() else ""
  after_screen.lines().map(line => copy line)
}

pub fn make_unreadable(folders: List<Text>) {
  for folder in folders { write_file("{folder}/key", "") }
  main_host().edit_disk(disk => { disk.denied = folders })
}

// What another program can do to a name while the picker is open.
pub type Replacement = nothing | file | folder | pipe | link(Text)

pub fn replace_on_disk(name: Text, replacement: Replacement) {
  path = system.any_path(name)
  io.remove_tree(path)
  match replacement {
    :nothing => {}
    :file => io.save(path, "")
    :folder => io.make_folders(path)
    :pipe => file_details.make_pipe(path, 0o600)
    :link(target) => file_details.make_symlink(system.any_path(target), path)
  }
}
