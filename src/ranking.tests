fn ranked(paths: List<Text>, query: Str) -> List<Text> {
  rank(paths.map(path => File { path }), query).map(hit => paths[hit.file])
}

test "the best match is first, and files without the letters are left out" {
  paths: List<Text> = ["domain.c", "main/x/util.c", "my_app_is_new.c", "niam.c", "src/main.c"]
  expect ranked(paths, "main") == ["src/main.c", "my_app_is_new.c", "main/x/util.c", "domain.c"]
}

test "ties go to the shorter path, and then to the earlier one" {
  expect ranked(["long/x.c", "b/x.c", "c/x.c"], "x") == ["b/x.c", "c/x.c", "long/x.c"]
}

test "a path's length is in letters, and not in bytes" {
  expect ranked(["abcd/x.c", "日本/x.c"], "x") == ["日本/x.c", "abcd/x.c"]
}

test "with nothing typed, every file is listed in its own order" {
  expect ranked(["a/long/path", "b"], "") == ["a/long/path", "b"]
  expect ranked([], each("", "a")).is_empty()
}

test "a boost settles a close call, and doesn't bury a much better match" {
  files = [
    File { path: "src/main.c" },
    File { path: "mxaxixn.c", boost: 40 },
    File { path: "test/main_test.c", boost: 10 },
    File { path: "other.c", boost: 40 },
  ]
  expect rank(files, "main").map(hit => hit.file) == [2, 0, 1]
}

test "a word after a dash, an apostrophe or an acronym beats the middle of another word" {
  (query, inside, at_start) = each(
    ("final", "semifinal.txt", "Report—final.txt"),
    ("été", "société.md", "plan d’été.md"),
    ("parser", "sparser.java", "XMLParser.java"),
  )
  expect ranked([inside, at_start], query) == [at_start, inside]
}

test "an exact name earns nothing extra, so a letter that starts a word beats it" {
  expect ranked(["filename", "fileName.ts"], "filename") == ["fileName.ts", "filename"]
}

test "a Greek or Turkish name in capitals is found by its small letters" {
  (query, path) = each(("οδος", "ΟΔΟΣ.txt"), ("ışık", "IŞIK.txt"))
  expect ranked([path], query) == [path]
}

test "an accented letter finds a name that spells the accent separately" {
  expect ranked(["cafe\u{301}.md"], "café") == ["cafe\u{301}.md"]
}
