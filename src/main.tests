// Runs the real main on a simulated machine, with its output going to a pipe. The tests that do so
// are in whole_runs/, with a file for each subject.
import file_details
import tasks
import extra/tui
import server/scenarios {
  HostProcess, becomes_true, main_host, read_file, start_command, write_file,
}
import ./model { Keys }
import ./test_helpers/frames { listed, top_line }
import ./test_helpers/keys { ctrl_c, ctrl_g, ctrl_n, ctrl_w, ctrl_z, down, esc, paste }

pub const history_path = "/home/.local/state/pick/history.json"

// Each file's path and contents.
pub type Files = List<(Text, Text)>

// Runs the scene on a machine that has these files, and no history.
pub fn with_files(files: Files, settings: [Str] = ["HOME=/home"], scene: fn()) {
  on_disk: List<(Str, [u8])> = files.map(((path, contents)) => (path[..], contents.bytes))
  scenarios.run(main, autostart: false, settings: settings, files: on_disk, scene)
}

pub fn empty_files(paths: List<Text>) -> Files { paths.map(path => (path, "")) }

pub const project: Files = [
  ("project/.git/info/exclude", "*.o"),
  ("project/A.o", ""),
  ("project/README.md", "Read me first"),
  ("project/src/main.c", "int main;"),
  ("project/src/util.c", "int util;"),
]

// The working folder is a repository, in which each kind of rule hides some of seven files.
pub const ignoring_project: Files = [
  ("/home/.config/git/ignore", "*.swp"),
  (".git/HEAD", ""),
  (".git/info/exclude", "*.log"),
  (".env", "<inside .env>"),
  (".gitignore", ".env\nbuild/\n"),
  ("build/main.js", ""),
  ("debug.log", ""),
  ("notes.txt", ""),
  ("src/main.swp", ""),
  ("src/main.ts", ""),
]

pub const seven: List<Text> = [
  ".env", ".gitignore", "build/main.js", "debug.log", "notes.txt", "src/main.swp", "src/main.ts",
]

pub const three: List<Text> = [".gitignore", "notes.txt", "src/main.ts"]

pub fn start(arguments: Str = "project") -> HostProcess {
  picker = start_command(arguments, has_piped_output: true, has_terminal: true)
  expect_to_show(picker, "cancel")
  picker
}

// When keys are typed.
pub type Timing = first_gathering | on_screen | second_gathering

// Returns a picker that's at that point in `ignoring_project`, and has been sent the keys. If it's
// gathering, the disk holds it there until `resume_disk`.
pub fn start_at(timing: Timing, keys: Str = "") -> HostProcess {
  match timing {
    :first_gathering => {
      _ = main_host().edit_disk(disk => disk.stall("src"))
      picker = start_command("", has_piped_output: true, has_terminal: true)
      _ = tasks.sleep(1s)
      expect screen(picker).is_blank()
      picker.type_text(keys)
      picker
    }
    :on_screen => {
      picker = start("")
      picker.type_text(keys)
      picker
    }
    :second_gathering => {
      picker = start("")
      _ = main_host().edit_disk(disk => disk.stall("build"))
      picker.type_text(ctrl_g + keys)
      _ = tasks.sleep(1s)
      expect not screen(picker).contains("+ignored")
      picker
    }
  }
}

pub fn resume_disk() { _ = main_host().edit_disk(disk => disk.stall(none)) }

// Types the keys, and returns the exit code and what was printed.
pub fn finish(picker: HostProcess, keys: Str) -> (Int?, Text) {
  picker.type_text(keys)
  (picker.wait_for_exit(5s), picker.stdout())
}

fn frame(picker: HostProcess) -> tui.Frame {
  var pane = tui.Pane.new(80, 24, 0)
  _ = pane.push(picker.terminal_output().bytes)
  pane.frame(0)
}

pub fn screen(picker: HostProcess) -> Text { frame(picker).text() }

pub fn expect_to_show(picker: HostProcess, text: Str) {
  expect becomes_true(5s, () => screen(picker).contains(text))
}

// Types the keys, and waits for these rows, with their lit letters in brackets, and for a top line
// that ends with just this count.
pub fn expect_list(picker: HostProcess, keys: Str, count: Str, rows: List<Text>) {
  picker.type_text(keys)
  expect_to_show(picker, "  {count}")
  expect top_line(frame(picker)).ends_with("  {count}")
  expect listed(frame(picker)) == rows
}

pub fn expect_to_cancel(picker: HostProcess, keys: Str) {
  expect finish(picker, keys) == (130, "")
  expect read_file(history_path) is none
}

// What's on the terminal once the picker's screen has closed.
pub fn warnings(picker: HostProcess) -> List<Text> {
  after_screen = picker.terminal_output().split_text("\x1b[?1049l").last() else ""
  after_screen.lines().map(line => copy line)
}

pub fn make_unreadable(folders: List<Text>) {
  for folder in folders { write_file("{folder}/key", "") }
  main_host().edit_disk(disk => { disk.denied = folders })
}

// What another program can do to a name while the picker is open.
pub type Replacement = nothing | file | folder | pipe | link(Text)

pub fn replace_on_disk(name: Text, replacement: Replacement) {
  path = system.any_path(name)
  io.remove_tree(path)
  match replacement {
    :nothing => {}
    :file => io.save(path, "")
    :folder => io.make_folders(path)
    :pipe => file_details.make_pipe(path, 0o600)
    :link(target) => file_details.make_symlink(system.any_path(target), path)
  }
}

test "Esc and Ctrl-C print nothing" with scenarios {
  with_files(project, () => {
    expect finish(start(), "\t" + each(esc, ctrl_c)) == (130, "")
  })
}

test "a signal prints nothing, and the shell's screen comes back" with scenarios {
  with_files(project, () => {
    picker = start()
    picker.signal(:term)
    expect picker.wait_for_exit(5s) == 143 and picker.stdout() == ""
    expect not screen(picker).contains("README")
  })
}

test "an ignored folder that can't be read is reported once, after the screen closes"
    with scenarios {
  with_files(ignoring_project, () => {
    make_unreadable(["build/secret"])
    without = start("")
    expect finish(without, ctrl_c).0 == 130 and not without.terminal_output().contains("pick:")

    picker = start("")
    expect_list(picker, ctrl_g.repeat(3), "+ignored 7/7", seven)
    expect not picker.terminal_output().contains("secret")

    (keys, code) = each(("\r", 0), (esc, 130), (ctrl_c, 130), ("", 143))
    if keys == "" { picker.signal(:term) }
    expect finish(picker, keys).0 == code
    expect picker.terminal_output().count("secret") == 1
    expect screen(picker).contains("pick: can't read build/secret: access is denied")
  })
}

test "keys that are typed while the ignored files are gathered count" with scenarios {
  with_files(ignoring_project, () => {
    (keys, ending) = each(
      ("main{down}\r", (0, "build/main.js\n")),
      ("\t{ctrl_g}\t\r", (0, ".env\n.gitignore\n")),
      (ctrl_c, (130, "")),
    )
    picker = start_at(:second_gathering)
    picker.type_text(keys)
    resume_disk()
    expect finish(picker, "") == ending
  })
}

test "a signal while they're gathered prints and reports nothing, even with Enter waiting"
    with scenarios {
  with_files(ignoring_project, () => {
    picker = start_at(:second_gathering, "\r")
    picker.signal(:term)
    _ = tasks.sleep(1s)
    resume_disk()
    expect finish(picker, "") == (143, "") and screen(picker).is_blank()
  })
}

test "a folder that was reported at the start isn't reported again after Ctrl-G" with scenarios {
  with_files(ignoring_project, () => {
    make_unreadable(["build/secret", "src/locked"])
    picker = start("")
    expect_list(picker, ctrl_g, "+ignored 7/7", seven)
    expect finish(picker, ctrl_c).0 == 130
    output = picker.terminal_output()
    expect output.count("src/locked") == 1 and output.count("build/secret") == 1
  })
}

test "Esc cancels, though other keys arrive with it" with scenarios {
  with_files(empty_files(["a.txt", "b.txt", "tools.txt"]), () => {
    expect_to_cancel(start(""), esc + each("ls\r", ctrl_c, "\r"))
  })
}

test "an arrow or an edit that arrives with Enter still picks" with scenarios {
  with_files(empty_files(["a.txt", "b.txt", "tools.txt"]), () => {
    expect finish(start(""), each("{down}\r", "zzz{ctrl_w}b\r")) == (0, "b.txt\n")
  })
}

fn expect_esc_to_cancel(timing: Timing, earlier: Str, later: Str) {
  picker = start_at(timing)
  picker.type_text("{earlier}{esc}{later}\r")
  resume_disk()
  expect_to_cancel(picker, "")
}

test "whenever Esc is typed, and whatever keys are around it, it cancels" (
  timing: Timing,
  earlier: Keys,
  later: Keys,
) with scenarios {
  with_files(ignoring_project, () => {
    // With a file marked, any Enter that counted would pick.
    expect_esc_to_cancel(timing, "\t" + model.bytes(earlier), model.bytes(later))
  })
}

test "so it does before any bytes that don't make a special key of it" with scenarios {
  set_time_limit(120s)

  // These endings are the arrows, Home, End, F1 to F4, Shift-Tab, and the keypad's middle key and
  // Enter, as xterm and rxvt send them. After [, an M starts a click. A bare ~ reads as Home.
  (opening, special) = each(("", ""), ("[", "ABCDEFHMPQRSZabcd~"), ("O", "ABCDEFHMPQRSabcd~"))
  timing = each(Timing.all)
  with_files(ignoring_project, () => {
    for byte in u8(0)..128 {
      if not special.bytes.has(byte) { expect_esc_to_cancel(timing, "\t", "{opening}{Char(byte)}") }
    }
  })
}

test "a special key, a click or a paste doesn't cancel, even if it arrives in two parts"
    with scenarios {
  keys = each(
    down,
    "\x1bOB",
    "\x1b[1;3D",
    "\x1b[15~",
    "\x1b[~",
    "\x1b[E",
    "\x1b[1;5E",
    "\x1b[42~",
    "\x1b[<0;4;3M",
    paste("{esc}{ctrl_c}\r")[..],
  )
  timing = each(Timing.all)
  with_files(ignoring_project, () => {
    for cut in 0..keys.size {
      picker = start_at(timing)
      picker.type_text("\t" + keys[..cut])
      _ = tasks.sleep(10ms)
      picker.type_text(keys[cut..])
      resume_disk()
      expect finish(picker, "\r").0 == 0
    }
  })
}

test "the same keys pick the same files, during the first gathering or after it" (keys: Keys)
    with scenarios {
  with_files(ignoring_project, () => {
    [early, late] = [Timing.first_gathering, Timing.on_screen].map(timing => {
      picker = start_at(timing)
      picker.type_text("\t{model.bytes(keys)}\r{esc}")
      resume_disk()
      outcome = finish(picker, "")
      _ = main_host().edit_disk(disk => disk.files.swap_remove(history_path))
      outcome
    }) else panic("there are two runs")

    expect early == late and late.0 is some(0 | 130)
  })
}

test "no key is lost or split, however many are waiting" with scenarios {
  with_files(ignoring_project, () => {
    picker = start_at(:first_gathering)
    picker.type_text(ctrl_n.repeat(each(0..3)) + down.repeat(3000) + "\r")
    resume_disk()
    expect finish(picker, "") == (0, "src/main.ts\n")
  })
}

test "Ctrl-C ends the first gathering, though the disk is stuck and other keys are waiting"
    with scenarios {
  with_files(ignoring_project, () => {
    picker = start_at(:first_gathering)
    expect_to_cancel(picker, each("", "main\r", esc, "\x1b[") + ctrl_c)
  })
}

test "Ctrl-Z gives the terminal back during the first gathering, and only once" with scenarios {
  with_files(ignoring_project, () => {
    leave_screen = "\x1b[?1049l"
    picker = start_at(:first_gathering)
    picker.type_text("ma{ctrl_z}")
    expect becomes_true(1s, () => picker.terminal_output().contains(leave_screen))

    picker.signal(:cont)
    resume_disk()
    expect finish(picker, "in\r") == (0, "src/main.ts\n")
    expect picker.terminal_output().count(leave_screen) == 2
  })
}

test "a signal during the first gathering prints nothing, even with Enter waiting" with scenarios {
  with_files(ignoring_project, () => {
    picker = start_at(:first_gathering, "\r")
    picker.signal(:term)
    _ = tasks.sleep(1s)
    resume_disk()
    expect finish(picker, "") == (143, "") and screen(picker).is_blank()
  })
}

test "every warning of the first gathering can be read afterwards" with scenarios {
  with_files(ignoring_project, () => {
    make_unreadable(List.filled_by(200, number => "locked/{number.zero_pad(3)}"))
    picker = start("")
    _ = finish(picker, each("\r", esc, ctrl_c))
    expect picker.terminal_output().count("pick: can't read locked/") == 200
    expect screen(picker).contains("pick: can't read locked/199: access is denied")
  })
}

test "a file that has gone or become a folder is printed, with a warning" with scenarios {
  with_files(empty_files(["a", "b", "c"]), () => {
    replace_on_disk("d", :link("nowhere"))
    picker = start("")
    replace_on_disk("a", :nothing)
    replace_on_disk("b", :folder)
    picker.type_text("\t")
    expect_to_show(picker, "It's a folder")

    expect finish(picker, "\t\t\t\r") == (0, "a\nb\nc\nd\n")
    expect warnings(picker) == ["pick: a is no longer a file", "pick: b is no longer a file"]
    expect read_file(history_path) is some(saved) and saved.count("/here/") == 4
  })
}

test "changing a link to the folder is like changing its files" with scenarios {
  with_files(empty_files(["v1/a", "v1/b", "v2/a", "v2/c"]), () => {
    replace_on_disk("cur", :link("v1"))
    picker = start("cur")
    replace_on_disk("cur", :link("v2"))
    expect finish(picker, "{ctrl_g}\t\t\t\r") == (0, "cur/a\ncur/b\ncur/c\n")
    expect warnings(picker) == ["pick: cur/b is no longer a file"]
  })
}

test "whatever replaces any part of a path, it's warned of if it names nothing or a folder"
    with scenarios {
  (replaced, own_name) = each(("+top", "+top"), ("+top/sub", "sub"), ("+top/sub/leaf", "leaf"))
  targets: List<Text> = ["nowhere", own_name, "/spare", "/spare/sub", "/spare/sub/leaf", "/folders"]
  kinds: List<Replacement> = [:nothing, :file, :folder, :pipe]
  replacement = each(kinds + targets.map(target => Replacement.link(target)))

  with_files(
    empty_files(["+top/kept", "+top/sub/leaf", "/spare/sub/leaf", "/folders/leaf/x"]),
    () => {
      picker = start("+top")
      replace_on_disk(replaced, replacement)
      printed: List<Text> = ["./+top/kept", "./+top/sub/leaf"]
      expect finish(picker, "\t\t\r") == (0, printed.join("\n") + "\n")

      // This looks at each path as the program that's given it would.
      gone = printed.filter(path => {
        stat = io.stat_no_follow(system.any_path(path)) catch _ { none }
        stat?.kind is none | some(:folder)
      })

      expect warnings(picker) == gone.map(path => "pick: {path} is no longer a file")
    },
  )
}

test "that warning has the name as it's printed, less its control characters" with scenarios {
  (name, shown) = each(
    ("-a \"b\" \\c", "./-a \"b\" \\c"),
    ("a\x1b[2J\n", "a\u{fffd}[2J\u{fffd}"),
    (system.decode_file_name(['a', 0xff])[..], "a\u{fffd}"),
  )
  with_files(empty_files([name]), () => {
    picker = start("-0")
    replace_on_disk(name, :nothing)
    expect finish(picker, "\r").0 == 0
    expect warnings(picker) == ["pick: {shown} is no longer a file"]
  })
}

test "a file that isn't printed, or only can't be looked at, gets no such warning" with scenarios {
  with_files(empty_files(["a", "b/c"]), () => {
    picker = start("")
    replace_on_disk("a", :nothing)
    make_unreadable(["b"])
    _ = finish(picker, each("\t{esc}", "\t{ctrl_c}", "c\r"))
    expect picker.exit_code() is not none and warnings(picker) == []
  })
}
