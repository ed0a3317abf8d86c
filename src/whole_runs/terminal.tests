// What reaches the terminal, and where keys come from.
import server/scenarios { start_command, write_file }
import ../main { expect_to_show, finish, history_path, project, with_files }
import ../test_helpers/keys { ctrl_c, paste }

test "keys come from the terminal, even if standard input is a pipe" with scenarios {
  with_files(project, () => {
    picker =
      start_command("project", piped_input: ctrl_c, has_piped_output: true, has_terminal: true)
    expect_to_show(picker, "cancel")
    expect finish(picker, "\r") == (0, "project/README.md\n")
  })
}

test "a name can't send commands to the terminal" with scenarios {
  with_files(project, () => {
    write_file("odd/a\x1b]0;title\x07", "")
    picker = start_command("odd", has_terminal: true)
    expect_to_show(picker, "cancel")
    expect finish(picker, "\r").0 == 0 and not picker.terminal_output().contains("\x1b]0;")
  })
}

test "the name of the folder that was asked for can't send commands to the terminal"
    with scenarios {
  with_files(project, () => {
    write_file("odd\x1b]0;title\x07/a", "")
    picker = start_command("odd\x1b]0;title\x07", has_terminal: true)
    expect_to_show(picker, "cancel")
    expect finish(picker, "\r").0 == 0 and not picker.terminal_output().contains("\x1b]0;")
  })
}

type Source =
  | given_folder
  | subfolder
  | file_name
  | contents
  | warning
  | git_setting
  | history
  | paste
  | starting_query

test "no outside text reaches the terminal with its control characters" with scenarios {
  source = each(Source.all)
  controls = ["\x1b", "\x07", "\x08", "\x7f", "\u{9b}", "\u{9d}", "\u{202e}"]
  commands = controls.map(control => "{control}Q")
  texts = Map.of(Source.all, one => (one, if one == source { commands.join("") } else { "x" }))

  with_files(project, () => {
    top = "odd{texts[:given_folder]}"
    write_file("{top}/a{texts[:subfolder]}/b{texts[:file_name]}", texts[:contents])
    write_file("{top}/c{texts[:warning]}/.gitignore/is_a_folder", "")
    write_file("/home/.gitconfig", "[core]\nexcludesFile = ~{texts[:git_setting]}")
    write_file(history_path, "\{\"chosen_at\":\{\"{texts[:history]}\":0}}")

    // The starting query is a filter that every path passes, so that there's a file to mark.
    picker = start_command("{top} -q '!none{texts[:starting_query]} '", has_terminal: true)
    expect_to_show(picker, "cancel")
    picker.type_text("\t" + paste(texts[:paste]))
    expect_to_show(picker, "1 marked")
    expect finish(picker, "\r").0 == 0
    expect commands.filter(command => picker.terminal_output().contains(command)) == []
  })
}
