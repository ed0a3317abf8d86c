fn drawn(path: Str, highlights: [Size], columns: Int) -> Text {
  lines(path, highlights, columns)
    .map(
      line => line
        .map(run => if run.style == lit_style { "[{run.text}]" } else { run.text })
        .join("")
    )
    .join("\n")
}

test "a path that fits is whole" {
  expect drawn("src/main.c", [0, 4, 5], 10) == "[s]rc/[ma]in.c"
  expect drawn("日本/é.c", [1, 3], 8) == "日[本]/[é].c"
  expect drawn("e\u{301}x", [each(0, 1)], 2) == "[e\u{301}]x"
  expect drawn("a\tb\n", [2], 4) == "a\u{fffd}[b]\u{fffd}"
}

test "a long path keeps its lit letters and its end" {
  expect drawn("src/main.c", [], 9) == "…c/main.c"
  expect drawn("src/very/deep/main.c", [0, 1, 2, 14], 12) == "[src]…p/[m]ain.c"
  expect drawn("one/two/three/main.c", [4, 14], 9) == "…[t]…[m]ain.c"
  expect drawn("日本語/a", [], 6) == "…語/a"
}

test "lit letters that don't fit on one line go on to the next" {
  expect drawn("one/two/three/main.c", [4, 5, 6, 7, 8], 13) == "…[two/t]…main.c"
  expect drawn("one/two/three/main.c", [4, 5, 6, 7, 8], 7) == "…[two/t]…\n/main.c"
  expect drawn("one/two/three/main.c", [4, 5, 6, 7, 8], 6) == "…/[two/]\n[t]hree/\nmain.c"
  expect drawn("a語 b", [0, 1, 2, 3], 2) == "[a]\n[語]\n[ b]"
  expect drawn("ae\u{301}", [0, 1], 1) == "[a]\n[e\u{301}]"
}

test "only a name that's wider than a row loses letters" {
  expect drawn("main.c", [], 6) == "main.c"
  expect drawn("one/two/main.c", [], 6) == "…/two/\nmain.c"
  expect drawn("one/two/main.c", [], 5) == "…in.c"
  expect drawn("one/two/long_name.c", [8, 9], 7) == "…[lo]…e.c"
}

table Piece | text: Str {
  narrow    | "a"
  wide      | "語"
  slash     | "/"
}

test "exactly the highlighted letters are lit, and they fit if there's room for them" (
  pieces: List<(Piece, Bool)>,
  spare: u8,
) {
  path = pieces.map(piece => piece.0.text).join("")
  highlights = List.filled_by(pieces.size, at => Size(at)).filter(at => pieces[at].1)
  lit = highlights.map(at => pieces[at].0.text).join("")

  // At worst there's an ellipsis on each side of every lit letter.
  var columns = tui.display_width(lit) + highlights.size + 1 + Int(spare % 8)

  // A name that fits a row by itself needs room for its other letters too.
  name = pieces.split_where(piece => piece.0 == :slash).last() else []
  if name.sum(piece => tui.display_width(piece.0.text)) <= columns {
    columns += name.filter(piece => not piece.1).sum(piece => tui.display_width(piece.0.text))
  }

  [row] = lines(path, highlights, columns) else panic("there's room for it on one line")
  expect row.filter(run => run.style == lit_style).map(run => run.text).join("") == lit
  expect tui.row_width(row) <= columns
}

type Columns = Int where 2 <= it <= 12

test "however narrow the row, each lit letter is in sight, and an ellipsis marks each gap" (
  pieces: List<(Piece, Bool)>,
  columns: Columns,
) {
  path = pieces.map(piece => piece.0.text).join("")
  highlights = List.filled_by(pieces.size, at => Size(at)).filter(at => pieces[at].1)
  drawn_lines = lines(path, highlights, columns)
  expect drawn_lines.all(line => tui.row_width(line) <= columns)

  // Each stretch of lit letters is whole. Any other may have an ellipsis in place of its start.
  letters = drawn_lines.flat_map(
    line => line.flat_map(
      run => run.text.char_list().map(letter => ("{letter}", run.style == lit_style))
    )
  )
  seen = letters
    .chunks_by(letter => letter.1)
    .map(stretch => (stretch.map(letter => letter.0).join(""), stretch[0].1))
  whole = pieces
    .chunks_by(piece => piece.1)
    .map(stretch => (stretch.map(piece => piece.0.text).join(""), stretch[0].1))
  expect seen.map(stretch => stretch.1) == whole.map(stretch => stretch.1)
  for at, (text, is_lit) in seen {
    if not is_lit and text.strip_prefix("…") is some(end) {
      expect whole[at].0.ends_with(end) and end != whole[at].0
    } else {
      expect text == whole[at].0
    }
  }
}

table Letter | text: Str  | shown: Str {
  narrow     | "b"        | "b"
  wide       | "本"       | "本"
  accented   | "x\u{301}" | "x\u{301}"
  space      | " "        | " "
  tab        | "\t"       | "\u{fffd}"
}

type Name = List<(Letter, Bool)> where 1 <= it.size <= 12

test "whatever is lit, a row ends with its file's whole name, if that fits a row by itself" (
  folder: List<(Piece, Bool)>,
  name: Name,
  spare: u8,
) {
  parts = folder.map(((piece, is_lit)) => (piece.text, is_lit))
    + [("/", spare % 2 == 0)]
    + name.map(((letter, is_lit)) => (letter.text, is_lit))
  are_lit = parts.flat_map(((text, is_lit)) => List.filled(text.char_count(), is_lit))
  highlights = List.filled_by(are_lit.size, at => Size(at)).filter(at => are_lit[at])
  shown = name.map(((letter, _)) => letter.shown).join("")

  columns = tui.display_width(shown) + Int(spare % 5)
  runs = lines(parts.map(part => part.0).join(""), highlights, columns).flat_map(line => line)
  expect runs.map(run => run.text).join("").ends_with(shown)
}

type MaxLines = Int where 1 <= it <= 5

// These join in each way that Unicode has, or have no width, or are replaced.
const odd_letters =
  "a語\u{301}क\u{93e}\u{94d}\u{1112}\u{1161}\u{1f1e9}👩\u{200d}\u{fe0f}\u{200b}\t".char_list()

type OddLetter = Int where 0 <= it < odd_letters.size

test "in full, a path of any letters stays in its room, and loses some only if it fills that" (
  letters: List<OddLetter>,
  columns: Columns,
  max_lines: MaxLines,
) {
  path = letters.map(at => "{odd_letters[at]}").join("")
  whole = path.replace("\t", "\u{fffd}")
  drawn_lines = in_full(path, columns, max_lines).map(line => line.map(run => run.text).join(""))
  expect drawn_lines.size <= max_lines

  // A letter is never split from its signs, so one that's wider than a line has that to itself.
  for line in drawn_lines {
    width = tui.display_width(line)
    expect width <= columns or unicode.graphemes(line).any(one => tui.display_width(one) == width)
  }

  match drawn_lines.join("").cut_text("…") {
    (all, none) => expect all == whole
    (start, some(end)) => {
      expect whole.starts_with(start)
        and whole.ends_with(end)
        and start.size + end.size < whole.size
      expect in_full(path, columns, whole.size).size > max_lines
    }
  }
}
