fn ranked(paths: List<Text>, query: Str) -> List<Text> {
  rank(paths.map(path => File { path }), query).map(hit => paths[hit.file])
}

test "the best match is first, and files without the letters are left out" {
  paths: List<Text> = ["domain.c", "main/x/util.c", "my_app_is_new.c", "niam.c", "src/main.c"]
  expect ranked(paths, "main") == ["src/main.c", "my_app_is_new.c", "main/x/util.c", "domain.c"]
}

test "ties go to the shorter path, and then to the earlier one" {
  expect ranked(["long/x.c", "b/x.c", "c/x.c"], "x") == ["b/x.c", "c/x.c", "long/x.c"]
}

test "with nothing typed, every file is listed in its own order" {
  expect ranked(["a/long/path", "b"], "") == ["a/long/path", "b"]
  expect ranked([], each("", "a")).is_empty()
}
