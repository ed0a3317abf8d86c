// Keys that are typed while files are gathered.
import server/scenarios { becomes_true, main_host }
import ../main { Timing, finish, history_path, ignoring_project, resume_disk, start_at, with_files }
import ../model { Keys }
import ../test_helpers/keys { ctrl_c, ctrl_g, ctrl_n, ctrl_z, down, esc }

test "the same keys pick the same files, during the first gathering or after it" (keys: Keys)
    with scenarios {
  with_files(ignoring_project, () => {
    [early, late] = [Timing.first_gathering, Timing.on_screen].map(timing => {
      picker = start_at(timing)
      picker.type_text("\t{model.bytes(keys)}\r{esc}")
      resume_disk()
      outcome = finish(picker, "")
      _ = main_host().edit_disk(disk => disk.files.swap_remove(history_path))
      outcome
    }) else panic("there are two runs")

    expect early == late and late.0 is some(0 | 130)
  })
}

test "no key is lost or split, however many are waiting" with scenarios {
  with_files(ignoring_project, () => {
    picker = start_at(:first_gathering)
    picker.type_text(ctrl_n.repeat(each(0..3)) + down.repeat(3000) + "\r")
    resume_disk()
    expect finish(picker, "") == (0, "src/main.ts\n")
  })
}

test "Ctrl-Z gives the terminal back during the first gathering, and only once" with scenarios {
  with_files(ignoring_project, () => {
    leave_screen = "\x1b[?1049l"
    picker = start_at(:first_gathering)
    picker.type_text("ma{ctrl_z}")
    expect becomes_true(1s, () => picker.terminal_output().contains(leave_screen))

    picker.signal(:cont)
    resume_disk()
    expect finish(picker, "in\r") == (0, "src/main.ts\n")
    expect picker.terminal_output().count(leave_screen) == 2
  })
}

test "keys that are typed while the ignored files are gathered count" with scenarios {
  with_files(ignoring_project, () => {
    (keys, ending) = each(
      ("main{down}\r", (0, "build/main.js\n")),
      ("\t{ctrl_g}\t\r", (0, ".env\n.gitignore\n")),
      (ctrl_c, (130, "")),
    )
    picker = start_at(:second_gathering)
    picker.type_text(keys)
    resume_disk()
    expect finish(picker, "") == ending
  })
}
