// What a pick prints.
import server/scenarios { write_file }
import ../main { empty_files, expect_list, finish, project, start, with_files }
import ../test_helpers/keys { ctrl_u, down }
import ../test_helpers/samples { decoders }

test "Enter prints the path under the cursor, as seen from the working folder" with scenarios {
  with_files(project, () => {
    (arguments, printed) = each(
      ("project", "project/src/main.c\n"),
      ("", "project/src/main.c\n"),
      ("-0 project/src/", "project/src/util.c\0"),
    )
    expect finish(start(arguments), down + "\r") == (0, printed)
  })
}

test "marked files are printed in the order they were marked, even if hidden" with scenarios {
  with_files(project, () => {
    expect finish(start(), "util\t{ctrl_u}read\tzzz\r")
      == (0, "project/src/util.c\nproject/README.md\n")
  })
}

test "a mark that a filter hides is printed" with scenarios {
  with_files(empty_files(decoders), () => {
    expect finish(start(""), "dec\t !vendor\t\r") == (0, "vendor/json/decoder.c\njson/decoder.py\n")
  })
}

test "a name with a line break is only printed with -0" with scenarios {
  with_files(project, () => {
    write_file("odd/a\nb", "")
    expect finish(start("odd"), "\r") == (2, "")
    expect finish(start("odd -0"), "\r") == (0, "odd/a\nb\0")
  })
}

test "a folder that starts with a dash is named after --, and printed with ./" with scenarios {
  with_files(empty_files(["-x/a", "-x/b"]), () => {
    expect finish(start("--print0 -- -x"), "\t\t\r") == (0, "./-x/a\0./-x/b\0")
  })
}

test "a path that would start with a plus is printed with ./, and listed without" with scenarios {
  paths: List<Text> = ["+lib/x.ts", "+page.svelte", "a+b.txt", "src/+layout.ts"]
  (flag, ending) = each(("", "\n"), ("-0", "\0"))
  (arguments, keys, printed) = each(
    ("", "page", "./+page.svelte"),
    ("", "x.ts", "./+lib/x.ts"),
    ("", "a+b", "a+b.txt"),
    ("", "layout", "src/+layout.ts"),
    ("+lib", "", "./+lib/x.ts"),
    (".", "page", "./+page.svelte"),
  )
  with_files(empty_files(paths), () => {
    picker = start("{flag} {arguments}")
    if arguments == "" { expect_list(picker, "", "4/4", paths) }
    expect finish(picker, "{keys}\r") == (0, printed + ending)
  })
}
