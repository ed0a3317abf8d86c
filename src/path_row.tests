fn drawn(path: Str, highlights: [Size], columns: Int) -> Text {
  runs(path, highlights, columns)
    .map(run => if run.style == lit_style { "[{run.text}]" } else { run.text })
    .join("")
}

test "a path that fits is whole" {
  expect drawn("src/main.c", [0, 4, 5], 10) == "[s]rc/[ma]in.c"
  expect drawn("日本/é.c", [1, 3], 8) == "日[本]/[é].c"
  expect drawn("e\u{301}x", [each(0, 1)], 2) == "[e\u{301}]x"
  expect drawn("a\tb\n", [2], 4) == "a\u{fffd}[b]\u{fffd}"
}

test "a long path keeps its lit letters and its end" {
  expect drawn("src/main.c", [], 9) == "…c/main.c"
  expect drawn("src/very/deep/main.c", [0, 1, 2, 14], 12) == "[src]…p/[m]ain.c"
  expect drawn("one/two/three/main.c", [4, 14], 9) == "…[t]…[m]ain.c"
  expect drawn("日本語/a", [], 6) == "…語/a"
}

table Piece | text: Str {
  narrow    | "a"
  wide      | "語"
  slash     | "/"
}

test "exactly the highlighted letters are lit, and they fit if there's room for them" (
  pieces: List<(Piece, Bool)>,
  spare: u8,
) {
  path = pieces.map(piece => piece.0.text).join("")
  highlights = List.filled_by(pieces.size, at => Size(at)).filter(at => pieces[at].1)
  lit = highlights.map(at => pieces[at].0.text).join("")

  // At worst there's an ellipsis on each side of every lit letter.
  columns = tui.display_width(lit) + highlights.size + 1 + Int(spare % 8)
  row = runs(path, highlights, columns)
  expect row.filter(run => run.style == lit_style).map(run => run.text).join("") == lit
  expect tui.row_width(row) <= columns
}
