test "the section and the key may be in any case, and on one line" {
  config = each(
    "[core]\n\texcludesFile = a\n",
    "[Core]\nEXCLUDESFILE=a",
    "[core] excludesfile = a",
    "\u{feff}[core]\r\n  bare\r\n  excludesfile = a\r\n",
    "# [user]\n[core] ; [user]\nexcludesfile = a # not b",
  )
  expect excludes_file(config) == "a"
}

test "the last one wins, even if it's empty" {
  earlier = "[core]\nexcludesfile = a\n[user]\nname = Ada\n"
  expect excludes_file("{earlier}[core]\nexcludesfile = b\nexcludesfile = c") == "c"
  expect excludes_file("{earlier}[core]\nexcludesfile =") == ""
}

test "what only looks like the setting doesn't count" {
  config = each(
    "",
    "excludesfile = a",
    "[core]\n#excludesfile = a",
    "[core]\nexcludesfiles = a",
    "[core]\n[user]\nexcludesfile = a",
    "[core \"x\"]\nexcludesfile = a",
    "[core.x]\nexcludesfile = a",
    "[alias \"\\\"][core]\"]\nexcludesfile = a",
    "[core]\neditor = vi \\\nexcludesfile = a",
    "[include]\npath = other",
  )
  expect excludes_file(config) is none
}

test "a value may have quotes, escapes and several lines" {
  (written, value) = each(
    (`  my  ignores  `, "my  ignores"),
    (`" a #;b "`, " a #;b "),
    (`a" "b;c`, "a b"),
    (`\"\\\t\n\b`, "\"\\\t\n\x08"),
    ("a\\\r\nb", "ab"),
    ("a # b \\\n[user]", "a"),
    ("'é'", "'é'"),
  )
  expect excludes_file("[core]\nexcludesfile ={written}") == value
}

test "a line that git would refuse is reported by its number" {
  line =
    each("[]", "[core", "[core ]", `[a "b]`, "= a", "a b", `a = "b`, `a = C:\Users`, "excludesfile")
  expect excludes_file("[core]\n{line}\nexcludesfile = a") fails scan.ParseError { line: 2, .. }
}

test "any value that's written in quotes reads back the same" (value: Text) {
  written = value.replace("\\", "\\\\").replace("\"", "\\\"").replace("\n", "\\n")
  expect excludes_file("[core]\nexcludesfile = \"{written}\" # \"\n") == value
}

test "whatever came before, the setting at the end wins or the file is refused" (before: Text) {
  found = excludes_file("{before}\n\n[core]\nexcludesfile = a") catch _ { return }
  expect found == "a"
}
