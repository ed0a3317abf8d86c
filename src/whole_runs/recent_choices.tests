// Remembering choices, and favoring them in later runs.
import io
import sim
import system
import tasks
import server/scenarios { read_file, write_file }
import ../main {
  empty_files, expect_list, finish, history_path, project, replace_on_disk, start, warnings,
  with_files,
}
import ../test_helpers/keys { ctrl_c }

// Marks all three files to see their order. That chooses them all, so do it last.
fn listed_order() -> List<Text> {
  finish(start(), "\t\t\t\r").1.lines().map(line => copy line.cut_last('/').1 else "")
}

test "choices are remembered for next time, from any folder, and a cancel isn't" with scenarios {
  with_files(project, () => {
    expect finish(start(), "main\r").0 == 0
    _ = tasks.sleep(1s)
    expect finish(start("project/src"), "util\r").0 == 0
    expect finish(start(), "read\t{ctrl_c}").0 == 130
    expect listed_order() == ["util.c", "main.c", "README.md"]
  })
}

test "a choice stays on top for 30 days" with scenarios {
  with_files(project, () => {
    (wait, first) = each((720h - 1m, "src/util.c"), (720h + 1m, "README.md"))
    expect finish(start(), "util\r").0 == 0
    _ = tasks.sleep(wait)
    expect finish(start(), "\r") == (0, "project/{first}\n")
  })
}

test "a choice is remembered whatever bytes its name has" with scenarios {
  with_files(project, () => {
    name = each("z\"\\\n", "z語", system.decode_file_name(['z', 0xff]))
    write_file("odd/a", "")
    write_file("odd/{name}", "")
    for keys in ["z\r", "\r"] {
      picker = start("odd -0")
      expect finish(picker, keys).0 == 0
      expect picker.stdout_bytes() == system.raw_name_bytes("odd/{name}\0")
    }
  })
}

test "the history and the global ignore file are under the XDG folders, or else under HOME"
    with scenarios {
  (settings, config, state) = each(
    ("HOME=home", "home/.config", "home/.local/state"),
    ("XDG_CONFIG_HOME=/config XDG_STATE_HOME=/state", "/config", "/state"),
  )
  with_files(project, settings.words().list(), () => {
    write_file("{config}/git/ignore", "*.md")
    expect finish(start(), "util\r") == (0, "project/src/util.c\n")
    expect read_file("{state}/pick/history.json") is not none

    picker = start()
    expect_list(picker, "", "2/2", ["src/util.c", "src/main.c"])
    expect finish(picker, ctrl_c) == (130, "") and warnings(picker) == []
  })
}

test "with XDG_STATE_HOME set, a run needs no home folder" with scenarios {
  with_files(project, ["XDG_STATE_HOME=/state"], () => {
    picker = start()
    expect finish(picker, "\r") == (0, "project/README.md\n") and warnings(picker) == []
  })
}

test "with nowhere to keep the history, picking still works, with two warnings" with scenarios {
  with_files(empty_files(["a", "b"]), ["HOME=", "XDG_STATE_HOME="], () => {
    picker = start("")
    expect finish(picker, "\r") == (0, "a\n")
    expect warnings(picker) == [
      "pick: can't favor recent files: HOME: it isn't set",
      "pick: can't remember this choice: HOME: it isn't set",
    ]
  })
}

test "pickers that finish at the same time keep each other's choices" with scenarios {
  with_files(project, () => {
    pickers = [(start(), "main\r"), (start(), "util\r")]
    simulate(only: [], () => {
      // Longer delays can add up to the 5 s that `finish` waits, or that a picker waits its turn.
      sim.set_max_delay(100ms)
      expect tasks.map(pickers, ((picker, keys)) => finish(picker, keys).0) == [some(0), some(0)]
    })

    expect listed_order().last() == "README.md"
  })
}

test "whatever fails while a choice is saved, the earlier ones are kept" with scenarios {
  with_files(project, () => {
    expect finish(start(), "util\r").0 == 0
    picker = start()
    _ = simulate(() => finish(picker, "main\r"))
    picker.signal(:kill)

    expect listed_order().filter(name => name != "main.c") == ["util.c", "README.md"]
  })
}

test "a damaged history is reported and left alone, and picking still works" with scenarios {
  with_files(project, () => {
    write_file(history_path, "shopping list")
    picker = start()
    expect finish(picker, "main\r") == (0, "project/src/main.c\n")
    expect picker.terminal_output().contains("is damaged")
    expect read_file(history_path) == "shopping list"
  })
}

test "a history that's a link out of its folder is left alone, and picking still works"
    with scenarios {
  with_files(empty_files(["a", "b"]), () => {
    expect finish(start(""), "b\r") == (0, "b\n")
    saved = read_file(history_path) else panic("a choice was saved")
    write_file("/moved.json", saved)
    replace_on_disk(history_path, :link("/moved.json"))

    picker = start("")
    expect finish(picker, "\r") == (0, "b\n")
    expect warnings(picker) is [warning] and warning.starts_with("pick: can't remember this choice")
    expect io.stat_no_follow(system.any_path(history_path))?.kind is some(:link)
    expect read_file("/moved.json") == saved
  })
}
