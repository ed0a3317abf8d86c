test "words are joined, and a backslash makes the next character ordinary" {
  (typed, letters) = each(
    ("", ""),
    ("  json   dec ", "jsondec"),
    (`my\ notes`, "my notes"),
    (`\  \ `, "  "),
    (`a\\ b`, `a\b`),
    (`\a\語`, "a語"),
    (`a\`, "a"),
    (`a\\\`, `a\`),
    ("a\u{a0}b\u{3000}", "a\u{a0}b\u{3000}"),
  )
  expect parse(typed) == Query { letters }
}

fn has(choices: List<Text>) -> Filter { Filter { choices: choices.map(text => text.char_list()) } }

test "a word's signs make it a filter, and the rest is its text" {
  (typed, filter) = each(
    ("'json", has(["json"])),
    ("^src/", Filter { ..has(["src/"]), at_start: true }),
    (".py$", Filter { ..has([".py"]), at_end: true }),
    ("^Makefile$", Filter { ..has(["Makefile"]), at_start: true, at_end: true }),
    ("!test", Filter { ..has(["test"]), is_negated: true }),
    ("!'test", Filter { ..has(["test"]), is_negated: true }),
    ("!^vendor/", Filter { ..has(["vendor/"]), at_start: true, is_negated: true }),
    ("!.min.js$", Filter { ..has([".min.js"]), at_end: true, is_negated: true }),
    ("'a$", Filter { ..has(["a"]), at_end: true }),
    (`a$\`, Filter { ..has(["a"]), at_end: true }),
    (".ts|.tsx$", Filter { ..has([".ts", ".tsx"]), at_end: true }),
    ("'|a||b|", has(["a", "b"])),
    ("'e\u{301}", has(["é"])),
  )
  expect parse(typed) == Query { filters: [filter] }
  expect parse("x {typed.trim_suffix(`\`)} y") == Query { letters: "xy", filters: [filter] }
}

test "within a filter's text, a sign is ordinary" {
  (typed, filter) = each(
    ("'!a", has(["!a"])),
    ("'^a", has(["^a"])),
    ("!!a", Filter { ..has(["!a"]), is_negated: true }),
    ("^'a|^b", Filter { ..has(["'a", "^b"]), at_start: true }),
    ("a$|b$$", Filter { ..has(["a$", "b$"]), at_end: true }),
    (`'a\|b\ c\$`, has(["a|b c$"])),
    (`a\\$`, Filter { ..has([`a\`]), at_end: true }),
  )
  expect parse(typed) == Query { filters: [filter] }
}

test "a word whose signs are out of place or escaped is plain" {
  typed = each("$id", "a!", "it's", "a^b", "a|b", "|", `\!a`, `\'a`, `\^a`, `a\$`)
  expect parse(typed) == Query { letters: typed.replace(`\`, "") }
}

expect parse(each("!", "'", "^", "$", "!^", "^$", "!'$", "'|", "!|$", `!\`)) == Query {}
