// The ignore rules, and Ctrl-G.
import tasks
import server/scenarios { main_host, write_file }
import ../main {
  Files, all_paths, expect_list, expect_to_show, finish, ignoring_project, project, screen, start,
  unignored_paths, with_files,
}
import ../test_helpers/keys { ctrl_c, ctrl_g, down }

test "the global ignore file hides files, and picking works even if it can't be read"
    with scenarios {
  with_files(project, () => {
    write_file("/home/.config/git/ignore", "*.md")
    expect finish(start(), "\r") == (0, "project/src/main.c\n")

    write_file("/home/.gitconfig", "[core]\nexcludesFile = ~/.config")
    picker = start()
    expect finish(picker, "read\r") == (0, "project/README.md\n")
    expect picker.terminal_output().contains("pick: can't read the ignore rules")
    expect not picker.terminal_output().contains("pipe")
  })
}

test "Ctrl-G lists the ignored files among the rest, but not .git" with scenarios {
  with_files(ignoring_project, () => {
    picker = start("")
    expect_list(picker, "", "3/3", unignored_paths)
    expect_list(picker, ctrl_g, "+ignored 7/7", all_paths)
    expect_list(picker, "HEAD", "+ignored 0/7", ["No path has those letters"])
    expect finish(picker, ctrl_c) == (130, "")
  })
}

test "Ctrl-G keeps the query, which finds and filters ignored files like any other" with scenarios {
  with_files(ignoring_project, () => {
    picker = start("")
    expect_list(picker, "main", "1/3", ["src/[main].ts"])
    expect_list(picker, ctrl_g, "+ignored 3/7", [
      "src/[main].ts", "build/[main].js", "src/[main].swp",
    ])
    expect screen(picker).starts_with(" > main ")
    expect_list(picker, " !.swp$", "+ignored 2/7", ["src/[main].ts", "build/[main].js"])
    expect_list(picker, ctrl_g, "1/3", ["src/[main].ts"])
    expect finish(picker, ctrl_c) == (130, "")
  })
}

test "Ctrl-G shows what the rules above the folder hide" with scenarios {
  with_files(ignoring_project, () => {
    picker = start("src")
    expect_list(picker, "", "1/1", ["main.ts"])
    expect_list(picker, ctrl_g, "+ignored 2/2", ["main.swp", "main.ts"])
    expect finish(picker, "\r") == (0, "src/main.swp\n")
  })
}

test "in an ignored folder, the rules above it don't count, but those inside it do" with scenarios {
  files: Files = [
    (".git/HEAD", ""),
    (".gitignore", "build/\n*.o\n"),
    ("build/.gitignore", "*.tmp\n"),
    ("build/out/a.o", ""),
    ("build/out/b.tmp", ""),
    ("build/out/c.js", ""),
  ]
  with_files(files, () => {
    picker = start("build/out")
    expect_list(picker, "", "2/2", ["a.o", "c.js"])
    expect_list(picker, ctrl_g, "+ignored 3/3", ["a.o", "b.tmp", "c.js"])
    expect finish(picker, ctrl_c) == (130, "")
  })
}

test "Ctrl-G works where every file is ignored" with scenarios {
  with_files(project, () => {
    write_file("other/.gitignore", "*")
    write_file("other/a.txt", "")
    picker = start("other")
    expect_list(picker, "", "0/0", ["No files here"])
    expect_list(picker, ctrl_g, "+ignored 2/2", [".gitignore", "a.txt"])
    expect_list(picker, ctrl_g, "0/0", ["No files here"])
    expect finish(picker, ctrl_c) == (130, "")
  })
}

test "an ignored file is previewed, printed and remembered, but the next run starts without it"
    with scenarios {
  with_files(ignoring_project, () => {
    picker = start("")
    expect_list(picker, "env", "0/3", ["No path has those letters"])
    expect_list(picker, ctrl_g, "+ignored 1/7", [".[env]"])
    expect_to_show(picker, "<inside .env>")
    expect finish(picker, "\r") == (0, ".env\n")

    next = start("")
    expect_list(next, "", "3/3", unignored_paths)
    expect_list(next, ctrl_g, "+ignored 7/7", all_paths)
    expect finish(next, "\r") == (0, ".env\n")
  })
}

test "an ignored file that was marked is printed, even after Ctrl-G has hidden it" with scenarios {
  with_files(ignoring_project, () => {
    expect finish(start(""), "\t{ctrl_g}\t{ctrl_g}\r") == (0, ".gitignore\n.env\n")
  })
}

test "a recent choice that's ignored comes first after Ctrl-G, and has the cursor" with scenarios {
  with_files(ignoring_project, () => {
    expect finish(start(""), "{ctrl_g}debug\r") == (0, "debug.log\n")
    _ = tasks.sleep(1m)
    picker = start("")
    expect_list(picker, "", "3/3", unignored_paths)
    expect_list(
      picker,
      down + down + ctrl_g,
      "+ignored 7/7",
      ["debug.log"] + all_paths.filter(path => path != "debug.log"),
    )
    expect finish(picker, "\r") == (0, "debug.log\n")
  })
}

test "Ctrl-G ranks by the start of the run, though time passes and another run chooses"
    with scenarios {
  with_files(ignoring_project, () => {
    expect finish(start(""), "notes\r") == (0, "notes.txt\n")
    _ = tasks.sleep(720h - 1m)
    picker = start("")
    _ = tasks.sleep(2m)
    expect finish(start(""), "{ctrl_g}debug\r") == (0, "debug.log\n")

    expect_list(
      picker,
      ctrl_g,
      "+ignored 7/7",
      ["notes.txt"] + all_paths.filter(path => path != "notes.txt"),
    )
    expect_list(picker, ctrl_g, "3/3", ["notes.txt", ".gitignore", "src/main.ts"])
    expect finish(picker, ctrl_c) == (130, "")
  })
}

test "whatever changes on the disk, Ctrl-G loses and repeats no file, and gathers only once"
    with scenarios {
  with_files(ignoring_project, () => {
    picker = start("")
    write_file(".gitignore", each("", "*"))
    write_file("build/new.js", "")
    _ = main_host().edit_disk(disk => disk.files.swap_remove("notes.txt"))
    with_new_file = (all_paths + ["build/new.js"]).sorted()
    expect_list(picker, ctrl_g, "+ignored 8/8", with_new_file)

    write_file("build/too_late.js", "")
    expect_list(picker, ctrl_g, "3/3", unignored_paths)
    expect_list(picker, ctrl_g, "+ignored 8/8", with_new_file)
    expect finish(picker, ctrl_c) == (130, "")
  })
}
