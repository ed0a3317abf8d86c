fn has(choices: List<Text>) -> Filter { Filter { choices: choices.map(text => letters_of(text)) } }

test "a filter looks for its text unbroken, at the ends that it names" {
  (at_start, at_end, kept) = each(
    (false, false, "ab abx xab aab abab"),
    (true, false, "ab abx abab"),
    (false, true, "ab xab aab abab"),
    (true, true, "ab"),
  )
  is_negated = each(false, true)
  filter = Filter { ..has(["ab"]), at_start, at_end, is_negated }
  for path in ["a", "ab", "abx", "xab", "aab", "abab", "axb", "ba"] {
    expect (path, passes(path, [filter])) == (path, kept.words().has(path) != is_negated)
  }
}

test "one choice is enough, and a path has to pass every filter" {
  filters = [has(["a", "b"]), Filter { ..has(["x", "y"]), is_negated: true }]
  expect passes(each("a", "b", "ab"), filters)
  expect not passes(each("c", "ax", "by", "xy"), filters)
  expect passes("anything", [])
}

test "case and accents count as they do for letters" {
  (text, path, is_kept) = each(
    ("json", "JSON", true),
    ("JSON", "json", false),
    ("οδος", "ΟΔΟΣ", true),
    ("café", "CAFE\u{301}", true),
    ("cafe", "café", false),
    ("cafe", "cafe\u{301}", false),
  )
  expect passes(path, [has([text])]) == is_kept
}
