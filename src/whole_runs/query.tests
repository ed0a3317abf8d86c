// Finding a file by its letters, filters and a starting query.
import tasks
import server/scenarios
import ../main { empty_files, expect_to_show, finish, project, start, with_files }
import ../test_helpers/keys { ctrl_c, ctrl_u }
import ../test_helpers/samples { decoders }

test "a few letters find a file" with scenarios {
  with_files(project, () => {
    expect finish(start(), "utc\r") == (0, "project/src/util.c\n")
  })
}

test "the file under the cursor is previewed" with scenarios {
  with_files(project, () => {
    picker = start()
    expect_to_show(picker, "Read me first")
    picker.type_text("util")
    expect_to_show(picker, "int util;")
    expect finish(picker, "\r").0 == 0
  })
}

// Marks every row, to have the whole list printed.
fn whole_list(arguments: Str, keys: Str, count: Size) -> List<Text> {
  picker = start(arguments)
  picker.type_text(keys)
  expect_to_show(picker, " {count}/")
  finish(picker, "\t".repeat(count) + "\r").1.lines().map(line => copy line)
}

test "a starting query narrows the list, and can be added to or deleted" with scenarios {
  with_files(empty_files(decoders), () => {
    arguments = each("-q '!vendor '", "--query '!vendor '", "-q zzz -q '!vendor '")
    (keys, paths) = each(("", decoders[..5]), (ctrl_u, decoders[..]))
    expect whole_list(arguments, keys, paths.size) == paths
    expect finish(start(arguments), "dec\r") == (0, "json/decoder.py\n")
  })
}

test "filters look at the path relative to the folder" with scenarios {
  with_files(empty_files(decoders), () => {
    expect whole_list(each("-q '^json' vendor", "-q '!vendor' vendor"), "", 1)
      == ["vendor/json/decoder.c"]
  })
}

test "the screen opens even if the starting query finds one path or none" with scenarios {
  with_files(empty_files(decoders), () => {
    (query, shown) = each(("readme", " 1/6"), ("zzz", " 0/6"), ("-x", "> -x"), ("''", " 6/6"))
    picker = start("-q {query}")
    expect_to_show(picker, shown)
    expect finish(picker, ctrl_c) == (130, "")
  })
}

test "with filters but no letters, a recent choice comes first" with scenarios {
  with_files(empty_files(decoders), () => {
    expect finish(start(""), "encoder\r") == (0, "json/encoder.py\n")
    _ = tasks.sleep(1m)
    expect whole_list("", "^json !.pyi$", 2) == ["json/encoder.py", "json/decoder.py"]
  })
}
