import random
import system
import unicode
import ./model { Entry, Key, Letter, Model }
import ./test_helpers/frames { below_list, is_lit, list_lines, listed, top_line }
import ./test_helpers/keys {
  backspace, ctrl_g, ctrl_h, ctrl_n, ctrl_p, ctrl_w, delete, down, left, page_down, page_up, paste,
  right, shift_down, shift_tab, shift_up, up,
}
import ./test_helpers/samples { decoders, joining_letters }

fn fake_preview(path: Str) -> Preview {
  Preview {
    lines: List.filled_by(20, n => "<{path}> says {n + 1}."),
    note: "<{path}> says no more.",
  }
}

// The view, running with no terminal.
type Screen {
  app: App,
  session: ui.Session,
  all_files: List<File>,
  // How many times the view has asked for `all_files`.
  load_count: Int = 0,
}

fn Screen.new(paths: List<Text>, size: (Int, Int) = (80, 8), ignored: List<Text> = []) -> Screen {
  all_files = paths.map(path => File { path })
  picker = Picker.new(all_files.filter(file => not ignored.has(file.path)))
  Screen { app: App { picker }, session: ui.Session.new(size, theme), all_files }
}

fn Screen.press(edit self, keys: Str) -> tui.Frame {
  @session.send_keys(keys)
  @session.render((edit provider) => with ui.View = edit provider {
    show(edit @app, fake_preview, _ => {
      @load_count += 1
      @all_files
    })
  })
}

test "the arrows, Ctrl-P and Ctrl-N move the cursor, which stops at the ends" {
  var screen = Screen(["one", "two"])
  (previous, next) = each((up, down), (ctrl_p, ctrl_n))
  expect ui.highlighted_text(screen.press(previous)).contains("one")
  expect ui.highlighted_text(screen.press(next + next)).contains("two")
  expect screen.app.picker.selection() == ["two"]
}

test "Enter accepts" {
  var screen = Screen(["one"])
  _ = screen.press(each("\r", "\n"))
  expect screen.session.has_quit() and screen.app.is_accepted
}

test "Enter does nothing if there's nothing to pick" {
  var screen = Screen([])
  _ = screen.press("\r")
  expect not screen.session.has_quit() and not screen.app.is_accepted
}

test "typing narrows the list and lights the letters, and deleting brings it back" {
  var screen = Screen(["docs/naïve.md", "src/domain.c", "src/main.c"])
  before = listed(screen.press("m"))
  expect before == ["src/[m]ain.c", "docs/naïve.[m]d", "src/do[m]ain.c"]

  narrowed = screen.press("ai")
  expect listed(narrowed) == ["src/[mai]n.c", "src/do[mai]n.c"] and narrowed.text().contains("2/3")
  expect listed(screen.press("z")) == ["No path has those letters"]
  expect listed(screen.press(backspace.repeat(3))) == before
}

const odd_names: List<Text> = ["!todo.txt", "my notes.txt", "mynotes.txt", "users.$id.tsx"]

fn listed_for(paths: List<Text>, query: Str) -> List<Text> {
  var screen = Screen(paths, size: (80, 12))
  listed(screen.press(query))
}

test "words are joined in the order typed" {
  expect listed_for(decoders, each("json dec", "jsondec"))
    == ["vendor/[json]/[dec]oder.c", "[json]/[dec]oder.py", "[json]/[dec]oder.pyi"]
  expect listed_for(decoders, "dec json") == ["No path has those letters"]
}

test "a space is only looked for after a backslash" {
  expect listed_for(odd_names, "my notes") == ["[mynotes].txt", "[my] [notes].txt"]
  expect listed_for(odd_names, `my\ notes`) == ["[my notes].txt"]
}

test "a filter may stand anywhere, and lights nothing" {
  expect listed_for(decoders, each("dec 'json", "'json dec", "d 'json ec"))
    == ["vendor/json/[dec]oder.c", "json/[dec]oder.py", "json/[dec]oder.pyi"]
}

test "filters take paths away, and a bare sign takes none" {
  all: List<Text> = [
    "vendor/json/[dec]oder.c", "json/[dec]oder.py", "json/[dec]oder.pyi", "tests/test_[dec]oder.py",
  ]
  expect listed_for(decoders, each("dec", "dec !", "dec !^", "dec $")) == all
  expect listed_for(decoders, each("dec !test", "dec !test|")) == all[..3]
  expect listed_for(decoders, "dec !test|vendor") == all[1..3]
  expect listed_for(decoders, "dec !test|vendor .py$") == all[1..2]

  var screen = Screen(decoders)
  expect screen.press("dec !test|vendor").text().contains(" 2/6")
}

test "deleting a query shows each list that typing it showed, in reverse" {
  var screen = Screen(decoders, size: (80, 12)), lists = List<List<Text>>()
  for letter in each("dec !test|vendor .py$", `^json\/ \d e\ \\`).chars {
    lists.push(listed(screen.press("")))
    _ = screen.press("{letter}")
  }

  for list in reverse lists { expect listed(screen.press(backspace)) == list }
}

test "with filters but no letters, the order is that of an empty query" {
  expect listed_for(decoders, "^json !.pyi$") == ["json/decoder.py", "json/encoder.py"]
  expect listed_for(decoders, ".c|.md$") == ["README.md", "vendor/json/decoder.c"]
  expect listed_for(decoders, "^readme.md$") == ["README.md"]
}

test "an empty list says whether the letters or the filters emptied it, and Enter does nothing" {
  (paths, query, message) = each(
    (decoders, "'JSON", "No path passes the filters"),
    (decoders, "dec 'zzz", "No path passes the filters"),
    (decoders, "zzz 'json", "No path has those letters"),
    (List<Text>(), "'json", "No files here"),
  )
  var screen = Screen(paths)
  expect listed(screen.press(query + "\r")) == [message] and not screen.session.has_quit()
}

test "a mark that a filter hides stays, and is counted as hidden" {
  var screen = Screen(decoders, size: (80, 12))
  frame = screen.press("dec\t !vendor")
  expect listed(frame) == ["json/[dec]oder.py", "json/[dec]oder.pyi", "tests/test_[dec]oder.py"]
  expect screen.app.picker.cursor == 0 and frame.text().contains("1 marked (1 hidden)")

  _ = screen.press("\t\r")
  expect screen.app.picker.selection() == ["vendor/json/decoder.c", "json/decoder.py"]
}

test "any change to the query puts the cursor on the first row, even if the list stays" {
  var screen = Screen(decoders)
  expect below_list(screen.press("dec{down}" + each(" ", `\`))) == ["vendor/json/decoder.c"]
}

test "a name that has a sign or a space in it can be found" {
  expect listed_for(odd_names, `'y\ n`) == ["my notes.txt"]
  expect listed_for(odd_names, `\!todo`) == ["[!todo].txt"]
  expect listed_for(odd_names, "!todo") == odd_names[1..]
  expect listed_for(odd_names, "$id") == ["users.[$id].tsx"]
  expect listed_for(odd_names, `users.\$`) == ["[users.$]id.tsx"]
  expect listed_for(odd_names, "users.$") == ["No path passes the filters"]
}

// Returns the query line without the count, and with what has the filters' color in brackets.
fn query_shown(frame: tui.Frame) -> Text {
  line = frame.runs()[0]
    .map(run => if run.style == query_input.filter_style { "[{run.text}]" } else { run.text })
    .join("")
  line.trim().cut_last(' ').0.trim_prefix(">").trim()
}

test "on the query line, filters have a color of their own" {
  (query, shown) = each(
    ("dec !test|vendor  .py$ x", "dec [!test|vendor]  [.py$] x"),
    (`語 'y\ 語 \!a $id ^`, `語 ['y\ 語] \!a $id [^]`),
    ("a".repeat(50) + " !" + "b".repeat(20), "a".repeat(7) + " [!" + "b".repeat(20) + "]"),
  )
  var screen = Screen(decoders, size: (38, 8))
  expect query_shown(screen.press(query)) == shown
}

test "only an empty query line shows the hint" {
  var screen = Screen(decoders)
  expect query_shown(screen.press("")) == "letters  'has  !not  ^start  end$"
  expect query_shown(screen.press(" ")) == ""
  expect query_shown(screen.press(backspace)) == "letters  'has  !not  ^start  end$"
}

test "a starting query is taken as a paste is, and Backspace then deletes the same" {
  query = each("", "!vendor ", "a\tb\r\nc\x01\x7f\u{9b}\n", "de\u{301}")
  var started = Screen(decoders), pasted = Screen(decoders)
  started.app.paste(query)
  _ = pasted.press(paste(query))
  for keys in ["", backspace, "c"] {
    expect started.press(keys).runs() == pasted.press(keys).runs()
    expect started.app.picker.query == pasted.app.picker.query
  }
}

test "a new query puts the cursor on its best match, at the top of the screen" {
  var screen = Screen(List.filled_by(100, n => "file{n.zero_pad(2)}"))
  _ = screen.press(down.repeat(50))
  expect listed(screen.press("f"))[0] == "[f]ile00"
  expect screen.app.picker.selection() == ["file00"]
}

test "a marked file stays marked while the filter hides it" {
  var screen = Screen(["one", "two", "zero"])
  expect listed(screen.press("\t")) == ["* one", "two", "zero"]

  filtered = screen.press("z\t")
  expect listed(filtered) == ["* [z]ero"] and filtered.text().contains("2 marked (1 hidden)")

  cleared = screen.press(backspace)
  expect listed(cleared) == ["* one", "two", "* zero"] and not cleared.text().contains("hidden")
}

test "Tab moves down and Shift-Tab moves up, and each unmarks a marked file" {
  var screen = Screen(["one", "two", "zero"])
  expect listed(screen.press("\t\t" + shift_tab + shift_tab)) == ["* one", "two", "* zero"]
  expect screen.app.picker.cursor == 0
}

test "the preview follows the cursor, scrolls, and starts at the top for each file" {
  var screen = Screen(["one", "two"])
  expect screen.press("").text().contains(" 1 <one> says 1.")
  expect screen.press(shift_down).text().contains(" 6 <one> says 6.")
  expect screen.press(shift_up).text().contains(" 1 <one> says 1.")
  expect screen.press(shift_down.repeat(9)).text().contains("<one> says no more.")
  expect screen.press(down).text().contains(" 1 <two> says 1.")
  expect not screen.press("x").text().contains("says")
}

test "Page Down moves through the files, and not the preview" {
  var screen = Screen(List.filled_by(20, n => "file{n}"))
  expect screen.press(page_down).text().contains("says 1.") and screen.app.picker.cursor > 1
}

test "Page Up goes back as far as Page Down went" {
  var screen = Screen(List.filled_by(20, n => "file{n}"))
  expect ui.highlighted_text(screen.press(down + page_down + page_up)).trim() == "file1"
}

test "Ctrl-W deletes a word, and Backspace a pasted letter along with its accents" {
  var screen = Screen(["a b", "a ce\u{301}"])
  before = listed(screen.press("a "))
  expect listed(screen.press(paste("ce\u{301}"))) == ["[a] [c\u{e9}]"]
  expect listed(screen.press(each(ctrl_w, backspace + backspace))) == before
}

test "deleting a vowel sign brings back the list from before it was typed" {
  var screen = Screen(["notes", "काम", "कुल"])
  before = listed(screen.press("क"))
  expect before.size == 2 and listed(screen.press("\u{93e}")).size == 1
  expect listed(screen.press(backspace)) == before
}

test "after a key that does nothing, Backspace still takes back just the vowel sign" {
  (keys, query, count) = each((right, "क", "1/2"), (delete, "क", "1/2"), (left + right, "", "2/2"))
  var screen = Screen(["b", "क.txt"])
  expect screen.press("क\u{93e}{keys}{backspace}").text().contains(count)
  expect screen.app.picker.query == query
}

test "letters that are typed before a vowel sign are deleted, and the sign stays" {
  var screen = Screen(["one"])
  _ = screen.press("\u{93e}{left}ek{backspace}")
  expect screen.app.picker.query == "e\u{93e}"
}

type JoiningLetter = Int where 0 <= it < joining_letters.size
type Typing = List<JoiningLetter> where it.size <= 5
type StepsBack = Int where 0 <= it <= 5

test "whatever is typed, wherever in the query, each Backspace takes back one key" (
  start: Typing,
  steps_back: StepsBack,
  added: Typing,
) {
  var screen = Screen(["one"]), queries = List<Text>()
  _ = screen.press(start.map(at => "{joining_letters[at]}").join("") + left.repeat(steps_back))
  for at in added {
    queries.push(screen.app.picker.query)
    _ = screen.press("{joining_letters[at]}")
  }

  deletion = each(backspace, ctrl_h, down + "\t" + backspace)
  for query in reverse queries {
    _ = screen.press(deletion)
    expect screen.app.picker.query == query
  }
}

// Each of these but the first two and the last can also be spelled as several code points.
const composed_letters = "ae\u{e9}\u{e1}\u{c9}\u{1ec7}\u{439}\u{304c}\u{d55c}/".char_list()

type ComposedLetter = Int where 0 <= it < composed_letters.size
type Spelling = List<(ComposedLetter, Bool)> where it.size <= 6

test "however a name's and a query's letters are spelled, the same rows and letters show" (
  names: [Spelling; 3],
  splits_query: Bool,
) {
  composed = names.map(name => name.map(((at, _)) => "{composed_letters[at]}").join("") + "z")
  mixed = names.map(
    name => name
        .map(((at, is_split)) => {
          letter = "{composed_letters[at]}"
          if is_split { unicode.nfd(letter) } else { letter }
        })
        .join("")
      + "z"
  )

  for letter in composed_letters {
    query = "{letter}z"
    var plain = Screen(composed), screen = Screen(mixed)
    rows = listed(screen.press(if splits_query { unicode.nfd(query) } else { query }))
    expect rows.map(row => unicode.nfc(row)) == listed(plain.press(query))

    // What's picked is spelled as it is on the disk.
    expect screen.app.picker.selection()
      == plain.app.picker.hits.first_items(1).map(hit => mixed[hit.file])
  }
}

test "Ctrl-G shows and hides the ignored files, and only the first press gathers them" {
  var screen = Screen(["a.o", "b.c", "c.o"], ignored: ["a.o", "c.o"])
  expect listed(screen.press(".")) == ["b[.]c"] and screen.load_count == 0
  for _ in 0..2 {
    shown = screen.press(ctrl_g)
    expect listed(shown) == ["a[.]o", "b[.]c", "c[.]o"]
      and top_line(shown).ends_with(" +ignored 3/3")

    hidden = screen.press(ctrl_g)
    expect listed(hidden) == ["b[.]c"] and top_line(hidden).words().list() == [">", ".", "1/1"]
  }

  expect screen.load_count == 1
}

test "each Ctrl-G puts the cursor on the first row, even if nothing is ignored" {
  var screen = Screen(List.filled_by(100, n => "file{n.zero_pad(2)}"))
  for _ in 0..3 {
    expect listed(screen.press(down.repeat(50) + ctrl_g))[0] == "file00"
    expect screen.app.picker.selection() == ["file00"]
  }
}

test "after Ctrl-G, Backspace still takes back one key, and leaves the ignored files as they are" {
  var screen = Screen(["notes", "काम", "कुल"], ignored: ["कुल"])
  expect listed(screen.press("क\u{93e}{ctrl_g}{backspace}")).size == 2
  expect listed(screen.press("\u{93e}{ctrl_g}{backspace}")).size == 1
  expect screen.app.picker.query == "क"
}

test "a mark that Ctrl-G hides stays, and is counted as hidden" {
  var screen = Screen([".env", "notes"], ignored: [".env"])
  frame = screen.press("{ctrl_g}\t{ctrl_g}")
  expect listed(frame) == ["notes"] and frame.text().contains("1 marked (1 hidden)")
  expect screen.app.picker.selection() == [".env"]
  expect listed(screen.press(ctrl_g)) == ["* .env", "notes"]
}

test "the key help fits 80 columns, and keeps Esc and Ctrl-G beside a count of marks" {
  var screen = Screen(["one"])
  help = "Enter pick  Tab mark  Esc cancel  Ctrl-G ignored"
  expect screen.press("").text().contains("{help}  Shift-↑↓ scroll preview")
  expect screen.press("\tz").text().contains("1 marked (1 hidden)  {help}")
}

test "any size of screen can be drawn" {
  var screen = Screen(["a/long/path/to/a/file"], size: (each(0, 1, 5, 12), each(0, 1, 3, 5)))
  _ = screen.press(each("", ctrl_g) + "f\t\r")
  expect screen.app.is_accepted
}

test "a long path is shortened around its lit letters" {
  var screen = Screen(List.filled_by(9, n => "web/a/long/way/down/in/the/tree/of/folders/x{n}.c"))
  expect listed(screen.press("webx"))[0] == "[web]…own/in/the/tree/of/folders/[x]0.c"
}

const templates = "services/billing/invoices/templates"

test "a row whose lit letters don't fit on one line goes on to the next" {
  var screen = Screen(
    ["{templates}/monthly_statement_summary.html", "{templates}/monthly_statement_summary.json"],
    size: (80, 9),
  )
  frame = screen.press("billing/invoices/templates/monthly\t")
  expect listed(frame) == [
    "* services/[billing/invoices/templates]",
    "↳ [/monthly]_statement_summary.html",
    "services/[billing/invoices/templates]",
    "↳ [/monthly]_statement_summary.json",
  ]

  highlighted = ui.highlighted_text(frame)
  expect highlighted.lines().size == 2 and highlighted.contains(".json")
}

const statements = List.filled_by(30, n => "{templates}/monthly_statement_{n.zero_pad(2)}.html")

test "a row keeps its file's name, and goes on to another line for it" {
  var screen = Screen(statements, size: (80, 24))
  expect listed(screen.press("billing/invoices/templates/mont"))[..4] == [
    "services/[billing/invoices/templates]",
    "↳ [/mont]hly_statement_00.html",
    "services/[billing/invoices/templates]",
    "↳ [/mont]hly_statement_01.html",
  ]
}

test "on any width of screen, the row under the cursor shows every lit letter" {
  paths = List.filled_by(20, n => "{templates}/monthly_{n.zero_pad(2)}.html")
  query = each("billing/invoices/templates/monthly", "svcsblngnvcstmpltsmnthly")
  var screen = Screen(paths, size: (each(20, 33, 50, 79, 80, 81, 82, 83), 16))
  _ = screen.press(query)
  for keys in ["", down, page_down, down.repeat(20), up] {
    cursor_runs = screen.press(keys).runs().flat_map(runs => runs.filter(run => run.style.reverse))
    expect cursor_runs.filter(run => is_lit(run.style)).map(run => run.text).join("") == query
  }
}

test "a row that's taller than the list shows its first lines, and can be passed" {
  var screen = Screen(["1/{templates}", "2/{templates}"], size: (24, 8))
  expect listed(screen.press(templates)) == ["1/[servi]", "↳ [ces/bil]"]
  expect listed(screen.press(down)) == ["2/[servi]", "↳ [ces/bil]"]
}

test "the whole path under the cursor is below the list, where rows look the same" {
  paths = ["admin", "mobile", "store"].map(
    package => "packages/{package}/src/components/settings/AccountSettings.tsx"
  )
  var screen = Screen(paths, size: (80, 24))
  expect below_list(screen.press("accset")) == [paths[0]]
  expect below_list(screen.press(down)) == [paths[2]]

  _ = screen.press("\r")
  expect screen.app.is_accepted and screen.app.picker.selection() == [paths[2]]
}

test "no path is below an empty list" {
  var screen = Screen(statements, size: (80, 24))
  expect below_list(screen.press("billing/invoices/templates/montz")) == []
  expect below_list(screen.press(backspace)) == [statements[0]]
}

test "a wide path goes on to more lines, up to a third of the screen, and then loses its middle" {
  var screen = Screen([statements[7], "a".repeat(100) + "z".repeat(100)], size: (40, 12))
  expect below_list(screen.press(""))
    == ["services/billing/invoices/templates/mont", "hly_statement_07.html"]
  expect below_list(screen.press(down))
    == ["a".repeat(40), "a".repeat(39) + "…", "z".repeat(40), "z".repeat(40)]
}

test "on a tiny screen, the path gives way so that the list keeps one line" {
  (rows, path_lines) = each((5, 0), (6, 1), (7, 2))
  var screen = Screen(["a/".repeat(100) + "z"], size: (40, rows))
  frame = screen.press("")
  expect listed(frame) == ["…/a/a/a/a/a/a/z"] and below_list(frame).size == path_lines
}

test "the path below the list has its control characters and invalid bytes replaced" {
  var screen = Screen([system.decode_file_name(['a', '\t', '\n', 0x1b, 0xff, 'z'])])
  expect below_list(screen.press("")) == ["a\u{fffd}\u{fffd}\u{fffd}\u{fffd}z"]
}

type ScreenSize = (Columns, Rows)
type Columns = Int where 20 <= it <= 90
type Rows = Int where 5 <= it <= 24

// A file's folder is these letters, this many times.
type LongFiles = List<(Name, Repeats)> where it.size <= 12
type Repeats = Int where 0 <= it <= 60

type Move = press(Key) | page(Bool) | wheel(Bool) | click(Rows) | resize(ScreenSize)
type Moves = List<Move> where it.size <= 20

fn Screen.make_move(edit self, move: Move) -> tui.Frame {
  match move {
    :press(key) => @press(key.bytes())
    :page(is_down) => @press(if is_down { page_down } else { page_up })
    :wheel(is_down) => @press(if is_down { "\x1b[<65;4;3M" } else { "\x1b[<64;4;3M" })
    :click(row) => @press("\x1b[<0;4;{row - 2}M\x1b[<0;4;{row - 2}m")
    :resize(size) => {
      @session.resize(size)
      @press("")
    }
  }
}

fn lines_needed(path: Str, columns: Int) -> Int {
  var count = 1, used = 0
  for letter in path.chars {
    width = if letter == '語' { 2 } else { 1 }
    if used + width > columns { (count, used) = (count + 1, 0) }
    used += width
  }

  count
}

fn expect_path_in_sight(frame: tui.Frame, path: Str) {
  lines = below_list(frame)
  needed = lines_needed(path, frame.columns)
  expect lines.size == min(needed, min(frame.rows / 3, frame.rows - 5))
  if lines.size == needed {
    expect lines.join("") == path
  } else if not lines.is_empty() {
    [start, end] = lines.join("").split_text("…").list() else panic("there's one gap")
    expect path.starts_with(start) and path.ends_with(end)

    // Each side has about half of the room, though a wide letter can leave a line's end unused.
    least = lines.size * (frame.columns - 1) / 2 - 3
    expect tui.display_width(start) >= least and tui.display_width(end) >= least
  }

  // The cursor's row is that file's. It's cut short only if it fills the list.
  row = ui.highlighted_text(frame)
  letters = row.lines().map(line => line.trim().trim_prefix("↳ ")).join("")
  name = path.cut_last('/').1 else path
  expect letters.ends_with(name) or row.lines().size == frame.rows - 4 - lines.size
  expect not row.is_blank()
}

fn expect_to_see_each_pick(files: LongFiles, size: ScreenSize, moves: [Move]) {
  // A space at the end of a line couldn't be read back.
  paths = List.filled_by(files.size, n => {
    folder = model.spelled(files[n].0).replace(" ", "_").repeat(files[n].1)
    "{n}{folder}/{n.zero_pad(2)}"
  })

  var screen = Screen(paths, size)
  for move in [Move.resize(size)] + moves {
    if move is :press(:control(:tab | :shift_tab)) { continue }
    frame = screen.make_move(move)
    match screen.app.picker.selection().first() {
      some(path) => expect_path_in_sight(frame, path)
      none => expect below_list(frame) == []
    }
  }
}

test "however the cursor moves, on any screen, the path below the list is what Enter picks" (
  files: LongFiles,
  size: ScreenSize,
  moves: Moves,
) {
  expect_to_see_each_pick(files, size, moves)
}

test "so it is when a row has room for its name, but not for the slash before it" {
  expect_to_see_each_pick([(Name([:accent]), Repeats(2))], (20, 7), [:press(:letter(:accent))])
}

test "so it is as the cursor passes short and long paths, which change the list's height" {
  files = List.filled_by(12, n => (Name([:a, :wide, :slash, :b]), Repeats(n % 3 * 30)))
  (forward, back) = each(
    (Move.press(:control(:down)), Move.press(:control(:up))),
    (Move.page(true), Move.page(false)),
    (Move.wheel(true), Move.wheel(false)),
    (Move.click(7), Move.click(5)),
  )
  moves = List.filled(12, forward) + List.filled(12, back)
  expect_to_see_each_pick(files, (each(21, 80), each(6, 9, 12, 15)), moves)
}

// One of the list's rows, as a user sees it.
data SeenRow { path: Text, lit: List<Int>, is_marked: Bool, has_cursor: Bool }

fn seen_rows(frame: tui.Frame) -> List<SeenRow> {
  list_lines(frame).map(line => {
    cells = line[2..]
    SeenRow {
      path: cells.map(cell => "{cell.0}").join(""),
      lit: List.filled_by(cells.size, at => Int(at)).filter(at => is_lit(cells[at].1)),
      is_marked: line[0].0 == '*',
      has_cursor: line[0].1.reverse,
    }
  })
}

fn expect_list_like_model(frame: tui.Frame, expected: Model) {
  paths = expected.rows()
  if paths.is_empty() {
    expect listed(frame) == [expected.message()]
    expect below_list(frame) == []
    return
  }

  // The path under the cursor is below the list, marked or not, unless there's no room for it.
  below = if frame.rows > 5 { [paths[expected.cursor]] } else { List<Text>() }
  expect below_list(frame) == below

  // The panel is as full as it can be, with rows that follow each other, and one has the cursor.
  rows = seen_rows(frame)
  expect rows.size == min(paths.size, frame.rows - 4 - below.size)
    and rows.count(row => row.has_cursor) == 1
  top = expected.cursor - (rows.find_where(row => row.has_cursor) else 0)
  expect top >= 0 and rows.map(row => row.path) == paths[top..].first_items(rows.size)

  for row in rows {
    letters = row.path.char_list()
    expect model.ways(letters, expected.letters()).has(row.lit)
    expect model.points(letters, row.lit) == expected.best(row.path)
    expect row.is_marked == expected.marked.has(row.path)
  }

  expect frame.text().contains("<{paths[expected.cursor]}> says")
}

fn expect_top_and_bottom_like_model(frame: tui.Frame, expected: Model) {
  paths = expected.rows()
  text = frame.text()
  lines = text.lines()
  expect lines[0].starts_with(" > {model.spelled(expected.typed)}")
  count = " {paths.size}/{expected.counted().size}"
  expect lines[0].trim().ends_with(count)
  expect lines[0].trim().ends_with(" +ignored{count}") == expected.shows_ignored

  hidden = expected.marked.count(path => not paths.has(path))
  detail = if hidden > 0 { " ({hidden} hidden)" } else { "" }
  marks = if expected.marked.is_empty() { "" } else { "{expected.marked.size} marked{detail}  " }
  expect lines[frame.rows - 1].starts_with(" {marks}Enter")
}

type Name = List<Letter> where it.size <= 8
type Files = List<(Name, Bonus)> where it.size <= 12
type Bonus = Int where 0 <= it <= 4
type Height = Int where 5 <= it <= 10

// A letter is often deleted again at once, or else most sessions would soon have an empty list.
type Step = press(Key) | control(model.Control) | try_letter(Letter) | resize(Height)
type Steps = List<Step> where it.size <= 30

fn Screen.press_and_compare(edit self, edit expected: Model, key: Key) -> tui.Frame {
  expected.press(key)
  frame = @press(key.bytes())
  expect_list_like_model(frame, expected)
  expect_top_and_bottom_like_model(frame, expected)
  frame
}

fn as_files(entries: [Entry]) -> List<File> {
  entries.map(entry => File { path: entry.path, boost: u8(entry.boost) })
}

fn expect_screens_like_model(files: Files, ignored: Files, height: Height, steps: [Step]) {
  var expected = Model { files: [] }
  for at, (name, bonus) in files + ignored {
    // The last letter shows where a path ends on the screen.
    path = model.spelled(name) + "z"
    if expected.files.all(file => file.path != path) {
      // The ignored files go in between the others.
      is_ignored = at >= files.size
      place = if is_ignored { 2 * (at - files.size) } else { at }
      entry = Entry { path, boost: bonus * 10, is_ignored }
      expected.files.insert(min(place, expected.files.size), entry)
    }
  }

  picker = Picker.new(as_files(expected.counted()))
  var screen = Screen {
    app: App { picker },
    session: ui.Session.new((80, height), theme),
    all_files: as_files(expected.files),
  }

  expect_list_like_model(screen.press(""), expected)
  for step in steps {
    match step {
      :press(key) => _ = screen.press_and_compare(edit expected, key)
      :control(control) => _ = screen.press_and_compare(edit expected, :control(control))
      :try_letter(letter) => {
        before = if expected.cursor == 0 { some(list_lines(screen.press(""))) } else { none }
        _ = screen.press_and_compare(edit expected, :letter(letter))
        after = screen.press_and_compare(edit expected, :control(:backspace))
        if before is some(lines) { expect list_lines(after) == lines }
      }
      :resize(rows) => {
        screen.session.resize((80, rows))
        expect_list_like_model(screen.press(""), expected)
      }
    }
  }

  _ = screen.press("\r")
  expect screen.app.picker.selection() == expected.selection()
  expect screen.app.is_accepted == not expected.selection().is_empty()
}

test "after any keys, the screen shows what a plain picker would" (
  files: Files,
  ignored: Files,
  height: Height,
  steps: Steps,
) {
  expect_screens_like_model(files, ignored, height, steps)
}

fn busy_files(edit rng: random.Rng) -> Files {
  // The common letters come twice, or the signs would leave few names that have them.
  common: List<Letter> = [:a, :b, :capital_a, :slash]
  drawn = common + Letter.all
  List.filled_by(
    12,
    _ => (
      Name(List.filled_by(3 + rng.below(6), _ => drawn[rng.below(drawn.size)])),
      Bonus(rng.below(5)),
    ),
  )
}

test "so it does in a long, busy session, with more rows than fit" {
  var rng = random.new(u64(each(0..20)))
  files = busy_files(edit rng)
  expect_screens_like_model(files, [], 8, model.busy_keys(edit rng, 60).map(key => Step.press(key)))
}

test "so it does as filters are typed and deleted, with marks made in between" {
  var rng = random.new(u64(each(0..20))), keys = List<Key>()
  for _ in 0..3 {
    keys.extend([Key.control(:tab)] + model.busy_words(edit rng))
  }

  keys.extend(List.filled(keys.size, Key.control(:backspace)))
  expect_screens_like_model(busy_files(edit rng), [], 10, keys.map(key => Step.press(key)))
}

test "so it does as the ignored files come and go, between letters, filters and marks" {
  var rng = random.new(u64(each(0..20)))
  (files, ignored) = (busy_files(edit rng), busy_files(edit rng))
  keys = model.busy_keys(edit rng, 20) + model.busy_words(edit rng) + model.busy_keys(edit rng, 20)
  steps = model.with_toggles(edit rng, keys).map(key => Step.press(key))
  expect_screens_like_model(files, ignored, 10, steps)
}
