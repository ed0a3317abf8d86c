// Esc, Ctrl-C and signals, at each point of a run.
import tasks
import server/scenarios
import ../main {
  Timing, empty_files, expect_to_cancel, finish, ignoring_project, project, resume_disk, screen,
  start, start_at, with_files,
}
import ../model { Keys }
import ../test_helpers/keys { ctrl_c, ctrl_w, down, esc, paste }

fn expect_esc_to_cancel(timing: Timing, earlier: Str, later: Str) {
  picker = start_at(timing)
  picker.type_text("{earlier}{esc}{later}\r")
  resume_disk()
  expect_to_cancel(picker, "")
}

test "Esc and Ctrl-C print nothing" with scenarios {
  with_files(project, () => {
    expect finish(start(), "\t" + each(esc, ctrl_c)) == (130, "")
  })
}

test "Esc cancels, though other keys arrive with it" with scenarios {
  with_files(empty_files(["a.txt", "b.txt", "tools.txt"]), () => {
    expect_to_cancel(start(""), esc + each("ls\r", ctrl_c, "\r"))
  })
}

test "whenever Esc is typed, and whatever keys are around it, it cancels" (
  timing: Timing,
  earlier: Keys,
  later: Keys,
) with scenarios {
  with_files(ignoring_project, () => {
    // With a file marked, any Enter that counted would pick.
    expect_esc_to_cancel(timing, "\t" + model.bytes(earlier), model.bytes(later))
  })
}

test "Esc cancels before any bytes that don't make a special key of it" with scenarios {
  set_time_limit(120s)

  // These endings are the arrows, Home, End, F1 to F4, Shift-Tab, and the keypad's middle key and
  // Enter, as xterm and rxvt send them. After [, an M starts a click. A bare ~ reads as Home.
  (opening, special) = each(("", ""), ("[", "ABCDEFHMPQRSZabcd~"), ("O", "ABCDEFHMPQRSabcd~"))
  timing = each(Timing.all)
  with_files(ignoring_project, () => {
    for byte in u8(0)..128 {
      if not special.bytes.has(byte) { expect_esc_to_cancel(timing, "\t", "{opening}{Char(byte)}") }
    }
  })
}

test "an arrow or an edit that arrives with Enter still picks" with scenarios {
  with_files(empty_files(["a.txt", "b.txt", "tools.txt"]), () => {
    expect finish(start(""), each("{down}\r", "zzz{ctrl_w}b\r")) == (0, "b.txt\n")
  })
}

test "a special key, a click or a paste doesn't cancel, even if it arrives in two parts"
    with scenarios {
  keys = each(
    down,
    "\x1bOB",
    "\x1b[1;3D",
    "\x1b[15~",
    "\x1b[~",
    "\x1b[E",
    "\x1b[1;5E",
    "\x1b[42~",
    "\x1b[<0;4;3M",
    paste("{esc}{ctrl_c}\r")[..],
  )
  timing = each(Timing.all)
  with_files(ignoring_project, () => {
    for cut in 0..keys.size {
      picker = start_at(timing)
      picker.type_text("\t" + keys[..cut])
      _ = tasks.sleep(10ms)
      picker.type_text(keys[cut..])
      resume_disk()
      expect finish(picker, "\r").0 == 0
    }
  })
}

test "during the first gathering, an Esc behind Enter is too late, but a Ctrl-C isn't"
    with scenarios {
  with_files(ignoring_project, () => {
    (key, ending) = each((esc, (0, ".gitignore\n")), (ctrl_c, (130, "")))
    picker = start_at(:first_gathering, "\r" + key)
    _ = tasks.sleep(1s)
    resume_disk()
    expect finish(picker, "") == ending
  })
}

test "Ctrl-C ends the first gathering, though the disk is stuck and other keys are waiting"
    with scenarios {
  with_files(ignoring_project, () => {
    picker = start_at(:first_gathering)
    expect_to_cancel(picker, each("", "main\r", esc, "\x1b[") + ctrl_c)
  })
}

test "a signal prints nothing, and the shell's screen comes back" with scenarios {
  with_files(project, () => {
    picker = start()
    picker.signal(:term)
    expect picker.wait_for_exit(5s) == 143 and picker.stdout() == ""
    expect not screen(picker).contains("README")
  })
}

test "a signal during the first gathering prints nothing, even with Enter waiting" with scenarios {
  with_files(ignoring_project, () => {
    picker = start_at(:first_gathering, "\r")
    picker.signal(:term)
    _ = tasks.sleep(1s)
    resume_disk()
    expect finish(picker, "") == (143, "") and screen(picker).is_blank()
  })
}

test "a signal during Ctrl-G's gathering prints and reports nothing, even with Enter waiting"
    with scenarios {
  with_files(ignoring_project, () => {
    picker = start_at(:second_gathering, "\r")
    picker.signal(:term)
    _ = tasks.sleep(1s)
    resume_disk()
    expect finish(picker, "") == (143, "") and screen(picker).is_blank()
  })
}
