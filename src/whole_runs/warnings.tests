// The warnings for what can't be read, and for a picked file that has gone.
import io
import system
import server/scenarios { read_file, write_file }
import ../main {
  Replacement, all_paths, empty_files, expect_list, expect_to_show, finish, history_path,
  ignoring_project, make_unreadable, replace_on_disk, screen, start, warnings, with_files,
}
import ../test_helpers/keys { ctrl_c, ctrl_g, esc }

test "warnings of every kind can be read once the screen has closed, in a fixed order"
    with scenarios {
  with_files(empty_files(["a", "b", "x/.gitignore/in"]), () => {
    write_file(history_path, "shopping list")
    picker = start("")
    replace_on_disk("a", :nothing)
    expect finish(picker, "\r") == (0, "a\n")
    expect warnings(picker).map(line => line.trim_prefix("pick: ").cut(':').0) == [
      "can't favor recent files",
      "can't read the ignore rules",
      "a is no longer a file",
      "can't remember this choice",
    ]
  })
}

test "every warning of the first gathering can be read afterwards" with scenarios {
  with_files(ignoring_project, () => {
    make_unreadable(List.filled_by(200, number => "locked/{number.zero_pad(3)}"))
    picker = start("")
    _ = finish(picker, each("\r", esc, ctrl_c))
    expect picker.terminal_output().count("pick: can't read locked/") == 200
    expect screen(picker).contains("pick: can't read locked/199: access is denied")
  })
}

test "an ignored folder that can't be read is reported once, after the screen closes"
    with scenarios {
  with_files(ignoring_project, () => {
    make_unreadable(["build/secret"])
    without = start("")
    expect finish(without, ctrl_c).0 == 130 and not without.terminal_output().contains("pick:")

    picker = start("")
    expect_list(picker, ctrl_g.repeat(3), "+ignored 7/7", all_paths)
    expect not picker.terminal_output().contains("secret")

    (keys, code) = each(("\r", 0), (esc, 130), (ctrl_c, 130), ("", 143))
    if keys == "" { picker.signal(:term) }
    expect finish(picker, keys).0 == code
    expect picker.terminal_output().count("secret") == 1
    expect screen(picker).contains("pick: can't read build/secret: access is denied")
  })
}

test "a folder that was reported at the start isn't reported again after Ctrl-G" with scenarios {
  with_files(ignoring_project, () => {
    make_unreadable(["build/secret", "src/locked"])
    picker = start("")
    expect_list(picker, ctrl_g, "+ignored 7/7", all_paths)
    expect finish(picker, ctrl_c).0 == 130
    output = picker.terminal_output()
    expect output.count("src/locked") == 1 and output.count("build/secret") == 1
  })
}

test "a file that has gone or become a folder is printed, with a warning" with scenarios {
  with_files(empty_files(["a", "b", "c"]), () => {
    replace_on_disk("d", :link("nowhere"))
    picker = start("")
    replace_on_disk("a", :nothing)
    replace_on_disk("b", :folder)
    picker.type_text("\t")
    expect_to_show(picker, "It's a folder")

    expect finish(picker, "\t\t\t\r") == (0, "a\nb\nc\nd\n")
    expect warnings(picker) == ["pick: a is no longer a file", "pick: b is no longer a file"]
    expect read_file(history_path) is some(saved) and saved.count("/here/") == 4
  })
}

test "changing a link to the folder is like changing its files" with scenarios {
  with_files(empty_files(["v1/a", "v1/b", "v2/a", "v2/c"]), () => {
    replace_on_disk("cur", :link("v1"))
    picker = start("cur")
    replace_on_disk("cur", :link("v2"))
    expect finish(picker, "{ctrl_g}\t\t\t\r") == (0, "cur/a\ncur/b\ncur/c\n")
    expect warnings(picker) == ["pick: cur/b is no longer a file"]
  })
}

test "whatever replaces any part of a path, it's warned of if it names nothing or a folder"
    with scenarios {
  (replaced, own_name) = each(("+top", "+top"), ("+top/sub", "sub"), ("+top/sub/leaf", "leaf"))
  targets: List<Text> = ["nowhere", own_name, "/spare", "/spare/sub", "/spare/sub/leaf", "/folders"]
  kinds: List<Replacement> = [:nothing, :file, :folder, :pipe]
  replacement = each(kinds + targets.map(target => Replacement.link(target)))

  with_files(
    empty_files(["+top/kept", "+top/sub/leaf", "/spare/sub/leaf", "/folders/leaf/x"]),
    () => {
      picker = start("+top")
      replace_on_disk(replaced, replacement)
      printed: List<Text> = ["./+top/kept", "./+top/sub/leaf"]
      expect finish(picker, "\t\t\r") == (0, printed.join("\n") + "\n")

      // This looks at each path as the program that's given it would.
      gone = printed.filter(path => {
        stat = io.stat_no_follow(system.any_path(path)) catch _ { none }
        stat?.kind is none | some(:folder)
      })

      expect warnings(picker) == gone.map(path => "pick: {path} is no longer a file")
    },
  )
}

test "the warning for a file that has gone has its name as printed, less control characters"
    with scenarios {
  (name, shown) = each(
    ("-a \"b\" \\c", "./-a \"b\" \\c"),
    ("a\x1b[2J\n", "a\u{fffd}[2J\u{fffd}"),
    (system.decode_file_name(['a', 0xff])[..], "a\u{fffd}"),
  )
  with_files(empty_files([name]), () => {
    picker = start("-0")
    replace_on_disk(name, :nothing)
    expect finish(picker, "\r").0 == 0
    expect warnings(picker) == ["pick: {shown} is no longer a file"]
  })
}

test "a file isn't reported as gone if it isn't printed, or only can't be looked at"
    with scenarios {
  with_files(empty_files(["a", "b/c"]), () => {
    picker = start("")
    replace_on_disk("a", :nothing)
    make_unreadable(["b"])
    _ = finish(picker, each("\t{esc}", "\t{ctrl_c}", "c\r"))
    expect picker.exit_code() is not none and warnings(picker) == []
  })
}
