// Runs that end with an error.
import server/scenarios { run_command }
import ../main { empty_files, project, with_files }
import ../test_helpers/samples { decoders }

test "-q without a value is a usage error" with scenarios {
  with_files(empty_files(decoders), () => {
    result = run_command(each("-q", "--query", "json -q"))
    expect result.exit_code == 2 and result.stdout == "" and result.stderr.contains("needs a value")
  })
}

test "a second folder is a usage error" with scenarios {
  with_files(project, () => {
    result = run_command("a b")
    expect result.exit_code == 2
      and result.stdout == ""
      and result.stderr.contains("too many arguments")
  })
}

test "a missing folder or terminal is an error" with scenarios {
  with_files(project, () => {
    missing = run_command("nowhere")
    expect missing.exit_code == 2 and missing.stderr.contains("no such file or folder")
    detached = run_command("project")
    expect detached.exit_code == 2 and detached.stderr.contains("can't use the terminal")
  })
}

test "a file in the folder's place is reported as that, even without a terminal" with scenarios {
  with_files(project, () => {
    result = run_command("project/README.md")
    expect result.exit_code == 2 and result.stderr.contains("README.md")
  })
}
