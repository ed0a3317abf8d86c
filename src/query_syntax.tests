test "words are joined, and a backslash makes the next character ordinary" {
  (typed, letters) = each(
    ("", ""),
    ("  json   dec ", "jsondec"),
    (`my\ notes`, "my notes"),
    (`\  \ `, "  "),
    (`a\\ b`, `a\b`),
    (`\a\語`, "a語"),
    (`a\`, "a"),
    (`a\\\`, `a\`),
    ("a\u{a0}b\u{3000}", "a\u{a0}b\u{3000}"),
  )
  expect parse(typed) == Query { letters }
}
