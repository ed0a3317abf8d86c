// Runs the view with no terminal. The tests that do so are in screens/, with a file for each
// subject.
import random
import system
import ./model { Entry, Key, Letter, Model, Name }
import ./test_helpers/frames { below_list, is_lit, list_lines, listed }
import ./test_helpers/keys { backspace, ctrl_g, down, page_down, page_up, up }
import ./test_helpers/samples { statements, templates }

fn fake_preview(path: Str) -> Preview {
  Preview {
    lines: List.filled_by(20, n => "<{path}> says {n + 1}."),
    note: "<{path}> says no more.",
  }
}

// The view, running with no terminal.
pub data Screen {
  app: App,
  session: ui.Session,
  all_files: List<File>,
  // How many times the view has asked for `all_files`.
  load_count: Int = 0,
}

pub fn Screen.new(
  paths: List<Text>,
  size: (Int, Int) = (80, 8),
  ignored: List<Text> = [],
) -> Screen {
  all_files = paths.map(path => File { path })
  picker = Picker.new(all_files.filter(file => not ignored.has(file.path)))
  Screen { app: App { picker }, session: ui.Session.new(size, theme), all_files }
}

pub fn Screen.press(edit self, keys: Str) -> tui.Frame {
  @session.send_keys(keys)
  @session.render((edit provider) => with ui.View = edit provider {
    show(edit @app, fake_preview, _ => {
      @load_count += 1
      @all_files
    })
  })
}

test "the key help fits 80 columns, and keeps Esc and Ctrl-G beside a count of marks" {
  var screen = Screen(["one"])
  help = "Enter pick  Tab mark  Esc cancel  Ctrl-G ignored"
  expect screen.press("").text().contains("{help}  Shift-↑↓ scroll preview")
  expect screen.press("\tz").text().contains("1 marked (1 hidden)  {help}")
}

test "any size of screen can be drawn" {
  var screen = Screen(["a/long/path/to/a/file"], size: (each(0, 1, 5, 12), each(0, 1, 3, 5)))
  _ = screen.press(each("", ctrl_g) + "f\t\r")
  expect screen.app.is_accepted
}

test "a long path is shortened around its lit letters" {
  var screen = Screen(List.filled_by(9, n => "web/a/long/way/down/in/the/tree/of/folders/x{n}.c"))
  expect listed(screen.press("webx"))[0] == "[web]…own/in/the/tree/of/folders/[x]0.c"
}

test "a row whose lit letters don't fit on one line goes on to the next" {
  var screen = Screen(
    ["{templates}/monthly_statement_summary.html", "{templates}/monthly_statement_summary.json"],
    size: (80, 9),
  )
  frame = screen.press("billing/invoices/templates/monthly\t")
  expect listed(frame) == [
    "* services/[billing/invoices/templates]",
    "↳ [/monthly]_statement_summary.html",
    "services/[billing/invoices/templates]",
    "↳ [/monthly]_statement_summary.json",
  ]

  highlighted = ui.highlighted_text(frame)
  expect highlighted.lines().size == 2 and highlighted.contains(".json")
}

test "a row keeps its file's name, and goes on to another line for it" {
  var screen = Screen(statements, size: (80, 24))
  expect listed(screen.press("billing/invoices/templates/mont"))[..4] == [
    "services/[billing/invoices/templates]",
    "↳ [/mont]hly_statement_00.html",
    "services/[billing/invoices/templates]",
    "↳ [/mont]hly_statement_01.html",
  ]
}

test "on any width of screen, the row under the cursor shows every lit letter" {
  paths = List.filled_by(20, n => "{templates}/monthly_{n.zero_pad(2)}.html")
  query = each("billing/invoices/templates/monthly", "svcsblngnvcstmpltsmnthly")
  var screen = Screen(paths, size: (each(20, 33, 50, 79, 80, 81, 82, 83), 16))
  _ = screen.press(query)
  for keys in ["", down, page_down, down.repeat(20), up] {
    cursor_runs = screen.press(keys).runs().flat_map(runs => runs.filter(run => run.style.reverse))
    expect cursor_runs.filter(run => is_lit(run.style)).map(run => run.text).join("") == query
  }
}

test "a row that's taller than the list shows its first lines, and can be passed" {
  var screen = Screen(["1/{templates}", "2/{templates}"], size: (24, 8))
  expect listed(screen.press(templates)) == ["1/[servi]", "↳ [ces/bil]"]
  expect listed(screen.press(down)) == ["2/[servi]", "↳ [ces/bil]"]
}

test "the whole path under the cursor is below the list, where rows look the same" {
  paths = ["admin", "mobile", "store"].map(
    package => "packages/{package}/src/components/settings/AccountSettings.tsx"
  )
  var screen = Screen(paths, size: (80, 24))
  expect below_list(screen.press("accset")) == [paths[0]]
  expect below_list(screen.press(down)) == [paths[2]]

  _ = screen.press("\r")
  expect screen.app.is_accepted and screen.app.picker.selection() == [paths[2]]
}

test "no path is below an empty list" {
  var screen = Screen(statements, size: (80, 24))
  expect below_list(screen.press("billing/invoices/templates/montz")) == []
  expect below_list(screen.press(backspace)) == [statements[0]]
}

test "a wide path goes on to more lines, up to a third of the screen, and then loses its middle" {
  var screen = Screen([statements[7], "a".repeat(100) + "z".repeat(100)], size: (40, 12))
  expect below_list(screen.press(""))
    == ["services/billing/invoices/templates/mont", "hly_statement_07.html"]
  expect below_list(screen.press(down))
    == ["a".repeat(40), "a".repeat(39) + "…", "z".repeat(40), "z".repeat(40)]
}

test "on a tiny screen, the path gives way so that the list keeps one line" {
  (rows, path_lines) = each((5, 0), (6, 1), (7, 2))
  var screen = Screen(["a/".repeat(100) + "z"], size: (40, rows))
  frame = screen.press("")
  expect listed(frame) == ["…/a/a/a/a/a/a/z"] and below_list(frame).size == path_lines
}

test "the path below the list has its control characters and invalid bytes replaced" {
  var screen = Screen([system.decode_file_name(['a', '\t', '\n', 0x1b, 0xff, 'z'])])
  expect below_list(screen.press("")) == ["a\u{fffd}\u{fffd}\u{fffd}\u{fffd}z"]
}

type ScreenSize = (Columns, Rows)
type Columns = Int where 20 <= it <= 90
type Rows = Int where 5 <= it <= 24

// A file's folder is these letters, this many times.
type LongFiles = List<(Name, Repeats)> where it.size <= 12
type Repeats = Int where 0 <= it <= 60

type Move = press(Key) | page(Bool) | wheel(Bool) | click(Rows) | resize(ScreenSize)
type Moves = List<Move> where it.size <= 20

fn Screen.make_move(edit self, move: Move) -> tui.Frame {
  match move {
    :press(key) => @press(key.bytes())
    :page(is_down) => @press(if is_down { page_down } else { page_up })
    :wheel(is_down) => @press(if is_down { "\x1b[<65;4;3M" } else { "\x1b[<64;4;3M" })
    :click(row) => @press("\x1b[<0;4;{row - 2}M\x1b[<0;4;{row - 2}m")
    :resize(size) => {
      @session.resize(size)
      @press("")
    }
  }
}

fn lines_needed(path: Str, columns: Int) -> Int {
  var count = 1, used = 0
  for letter in path.chars {
    width = if letter == '語' { 2 } else { 1 }
    if used + width > columns { (count, used) = (count + 1, 0) }
    used += width
  }

  count
}

fn expect_path_in_sight(frame: tui.Frame, path: Str) {
  lines = below_list(frame)
  needed = lines_needed(path, frame.columns)
  expect lines.size == min(needed, min(frame.rows / 3, frame.rows - 5))
  if lines.size == needed {
    expect lines.join("") == path
  } else if not lines.is_empty() {
    [start, end] = lines.join("").split_text("…").list() else panic("there's one gap")
    expect path.starts_with(start) and path.ends_with(end)

    // Each side has about half of the room, though a wide letter can leave a line's end unused.
    least = lines.size * (frame.columns - 1) / 2 - 3
    expect tui.display_width(start) >= least and tui.display_width(end) >= least
  }

  // The cursor's row is that file's. It's cut short only if it fills the list.
  row = ui.highlighted_text(frame)
  letters = row.lines().map(line => line.trim().trim_prefix("↳ ")).join("")
  name = path.cut_last('/').1 else path
  expect letters.ends_with(name) or row.lines().size == frame.rows - 4 - lines.size
  expect not row.is_blank()
}

fn expect_to_see_each_pick(files: LongFiles, size: ScreenSize, moves: [Move]) {
  // A space at the end of a line couldn't be read back.
  paths = List.filled_by(files.size, n => {
    folder = model.spelled(files[n].0).replace(" ", "_").repeat(files[n].1)
    "{n}{folder}/{n.zero_pad(2)}"
  })

  var screen = Screen(paths, size)
  for move in [Move.resize(size)] + moves {
    if move is :press(:control(:tab | :shift_tab)) { continue }
    frame = screen.make_move(move)
    match screen.app.picker.selection().first() {
      some(path) => expect_path_in_sight(frame, path)
      none => expect below_list(frame) == []
    }
  }
}

test "however the cursor moves, on any screen, the path below the list is what Enter picks" (
  files: LongFiles,
  size: ScreenSize,
  moves: Moves,
) {
  expect_to_see_each_pick(files, size, moves)
}

test "so it is when a row has room for its name, but not for the slash before it" {
  expect_to_see_each_pick([(Name([:accent]), Repeats(2))], (20, 7), [:press(:letter(:accent))])
}

test "so it is as the cursor passes short and long paths, which change the list's height" {
  files = List.filled_by(12, n => (Name([:a, :wide, :slash, :b]), Repeats(n % 3 * 30)))
  (forward, back) = each(
    (Move.press(:control(:down)), Move.press(:control(:up))),
    (Move.page(true), Move.page(false)),
    (Move.wheel(true), Move.wheel(false)),
    (Move.click(7), Move.click(5)),
  )
  moves = List.filled(12, forward) + List.filled(12, back)
  expect_to_see_each_pick(files, (each(21, 80), each(6, 9, 12, 15)), moves)
}

// One of the list's rows, as a user sees it.
data SeenRow { path: Text, lit: List<Int>, is_marked: Bool, has_cursor: Bool }

fn seen_rows(frame: tui.Frame) -> List<SeenRow> {
  list_lines(frame).map(line => {
    cells = line[2..]
    SeenRow {
      path: cells.map(cell => "{cell.0}").join(""),
      lit: List.filled_by(cells.size, at => Int(at)).filter(at => is_lit(cells[at].1)),
      is_marked: line[0].0 == '*',
      has_cursor: line[0].1.reverse,
    }
  })
}

fn expect_list_like_model(frame: tui.Frame, expected: Model) {
  paths = expected.rows()
  if paths.is_empty() {
    expect listed(frame) == [expected.message()]
    expect below_list(frame) == []
    return
  }

  // The path under the cursor is below the list, marked or not, unless there's no room for it.
  below = if frame.rows > 5 { [paths[expected.cursor]] } else { List<Text>() }
  expect below_list(frame) == below

  // The panel is as full as it can be, with rows that follow each other, and one has the cursor.
  rows = seen_rows(frame)
  expect rows.size == min(paths.size, frame.rows - 4 - below.size)
    and rows.count(row => row.has_cursor) == 1
  top = expected.cursor - (rows.find_where(row => row.has_cursor) else 0)
  expect top >= 0 and rows.map(row => row.path) == paths[top..].first_items(rows.size)

  for row in rows {
    letters = row.path.char_list()
    expect model.ways(letters, expected.letters()).has(row.lit)
    expect model.points(letters, row.lit) == expected.best(row.path)
    expect row.is_marked == expected.marked.has(row.path)
  }

  expect frame.text().contains("<{paths[expected.cursor]}> says")
}

fn expect_top_and_bottom_like_model(frame: tui.Frame, expected: Model) {
  paths = expected.rows()
  text = frame.text()
  lines = text.lines()
  expect lines[0].starts_with(" > {model.spelled(expected.typed)}")
  count = " {paths.size}/{expected.counted().size}"
  expect lines[0].trim().ends_with(count)
  expect lines[0].trim().ends_with(" +ignored{count}") == expected.shows_ignored

  hidden = expected.marked.count(path => not paths.has(path))
  detail = if hidden > 0 { " ({hidden} hidden)" } else { "" }
  marks = if expected.marked.is_empty() { "" } else { "{expected.marked.size} marked{detail}  " }
  expect lines[frame.rows - 1].starts_with(" {marks}Enter")
}

type Files = List<(Name, Bonus)> where it.size <= 12
type Bonus = Int where 0 <= it <= 4
type Height = Int where 5 <= it <= 10

// A letter is often deleted again at once, or else most sessions would soon have an empty list.
type Step = press(Key) | control(model.Control) | try_letter(Letter) | resize(Height)
type Steps = List<Step> where it.size <= 30

fn Screen.press_and_compare(edit self, edit expected: Model, key: Key) -> tui.Frame {
  expected.press(key)
  frame = @press(key.bytes())
  expect_list_like_model(frame, expected)
  expect_top_and_bottom_like_model(frame, expected)
  frame
}

fn as_files(entries: [Entry]) -> List<File> {
  entries.map(entry => File { path: entry.path, boost: u8(entry.boost) })
}

fn expect_screens_like_model(files: Files, ignored: Files, height: Height, steps: [Step]) {
  var expected = Model { files: [] }
  for at, (name, bonus) in files + ignored {
    // The last letter shows where a path ends on the screen.
    path = model.spelled(name) + "z"
    if expected.files.all(file => file.path != path) {
      // The ignored files go in between the others.
      is_ignored = at >= files.size
      place = if is_ignored { 2 * (at - files.size) } else { at }
      entry = Entry { path, boost: bonus * 10, is_ignored }
      expected.files.insert(min(place, expected.files.size), entry)
    }
  }

  picker = Picker.new(as_files(expected.counted()))
  var screen = Screen {
    app: App { picker },
    session: ui.Session.new((80, height), theme),
    all_files: as_files(expected.files),
  }

  expect_list_like_model(screen.press(""), expected)
  for step in steps {
    match step {
      :press(key) => _ = screen.press_and_compare(edit expected, key)
      :control(control) => _ = screen.press_and_compare(edit expected, :control(control))
      :try_letter(letter) => {
        before = if expected.cursor == 0 { some(list_lines(screen.press(""))) } else { none }
        _ = screen.press_and_compare(edit expected, :letter(letter))
        after = screen.press_and_compare(edit expected, :control(:backspace))
        if before is some(lines) { expect list_lines(after) == lines }
      }
      :resize(rows) => {
        screen.session.resize((80, rows))
        expect_list_like_model(screen.press(""), expected)
      }
    }
  }

  _ = screen.press("\r")
  expect screen.app.picker.selection() == expected.selection()
  expect screen.app.is_accepted == not expected.selection().is_empty()
}

test "after any keys, the screen shows what a plain picker would" (
  files: Files,
  ignored: Files,
  height: Height,
  steps: Steps,
) {
  expect_screens_like_model(files, ignored, height, steps)
}

fn busy_files(edit rng: random.Rng) -> Files {
  // The common letters come twice, or the signs would leave few names that have them.
  common: List<Letter> = [:a, :b, :capital_a, :slash]
  drawn = common + Letter.all
  List.filled_by(
    12,
    _ => (
      Name(List.filled_by(3 + rng.below(6), _ => drawn[rng.below(drawn.size)])),
      Bonus(rng.below(5)),
    ),
  )
}

test "so it does in a long, busy session, with more rows than fit" {
  var rng = random.new(u64(each(0..20)))
  files = busy_files(edit rng)
  expect_screens_like_model(files, [], 8, model.busy_keys(edit rng, 60).map(key => Step.press(key)))
}

test "so it does as filters are typed and deleted, with marks made in between" {
  var rng = random.new(u64(each(0..20))), keys = List<Key>()
  for _ in 0..3 {
    keys.extend([Key.control(:tab)] + model.busy_words(edit rng))
  }

  keys.extend(List.filled(keys.size, Key.control(:backspace)))
  expect_screens_like_model(busy_files(edit rng), [], 10, keys.map(key => Step.press(key)))
}

test "so it does as the ignored files come and go, between letters, filters and marks" {
  var rng = random.new(u64(each(0..20)))
  (files, ignored) = (busy_files(edit rng), busy_files(edit rng))
  keys = model.busy_keys(edit rng, 20) + model.busy_words(edit rng) + model.busy_keys(edit rng, 20)
  steps = model.with_toggles(edit rng, keys).map(key => Step.press(key))
  expect_screens_like_model(files, ignored, 10, steps)
}
