// The screen after each key, compared with the plain picker of model.tests.
import random
import extra/term_ui as ui
import extra/tui
import ../model { Entry, Key, Letter, Model, Name }
import ../picker { Picker }
import ../ranking { File }
import ../test_helpers/frames { below_list, is_lit, list_lines, listed }
import ../view { App, Screen, theme }

type Files = List<(Name, Bonus)> where it.size <= 12
type Bonus = Int where 0 <= it <= 4
type Height = Int where 5 <= it <= 10

// A letter is often deleted again at once, or else most sessions would soon have an empty list.
type Step = press(Key) | control(model.Control) | try_letter(Letter) | resize(Height)
type Steps = List<Step> where it.size <= 30

// One of the list's rows, as a user sees it.
data SeenRow { path: Text, lit: List<Int>, is_marked: Bool, has_cursor: Bool }

fn seen_rows(frame: tui.Frame) -> List<SeenRow> {
  list_lines(frame).map(line => {
    cells = line[2..]
    SeenRow {
      path: cells.map(cell => "{cell.0}").join(""),
      lit: List.filled_by(cells.size, at => Int(at)).filter(at => is_lit(cells[at].1)),
      is_marked: line[0].0 == '*',
      has_cursor: line[0].1.reverse,
    }
  })
}

fn expect_list_like_model(frame: tui.Frame, expected: Model) {
  paths = expected.rows()
  if paths.is_empty() {
    expect listed(frame) == [expected.message()]
    expect below_list(frame) == []
    return
  }

  // The path under the cursor is below the list, marked or not, unless there's no room for it.
  below = if frame.rows > 5 { [paths[expected.cursor]] } else { List<Text>() }
  expect below_list(frame) == below

  // The panel is as full as it can be, with rows that follow each other, and one has the cursor.
  rows = seen_rows(frame)
  expect rows.size == min(paths.size, frame.rows - 4 - below.size)
    and rows.count(row => row.has_cursor) == 1
  top = expected.cursor - (rows.find_where(row => row.has_cursor) else 0)
  expect top >= 0 and rows.map(row => row.path) == paths[top..].first_items(rows.size)

  for row in rows {
    letters = row.path.char_list()
    expect model.ways(letters, expected.letters()).has(row.lit)
    expect model.points(letters, row.lit) == expected.best(row.path)
    expect row.is_marked == expected.marked.has(row.path)
  }

  expect frame.text().contains("<{paths[expected.cursor]}> says")
}

fn expect_top_and_bottom_like_model(frame: tui.Frame, expected: Model) {
  paths = expected.rows()
  text = frame.text()
  lines = text.lines()
  expect lines[0].starts_with(" > {model.spelled(expected.typed)}")
  count = " {paths.size}/{expected.counted().size}"
  expect lines[0].trim().ends_with(count)
  expect lines[0].trim().ends_with(" +ignored{count}") == expected.shows_ignored

  hidden = expected.marked.count(path => not paths.has(path))
  detail = if hidden > 0 { " ({hidden} hidden)" } else { "" }
  marks = if expected.marked.is_empty() { "" } else { "{expected.marked.size} marked{detail}  " }
  expect lines[frame.rows - 1].starts_with(" {marks}Enter")
}

fn Screen.press_and_compare(edit self, edit expected: Model, key: Key) -> tui.Frame {
  expected.press(key)
  frame = @press(key.bytes())
  expect_list_like_model(frame, expected)
  expect_top_and_bottom_like_model(frame, expected)
  frame
}

fn as_files(entries: [Entry]) -> List<File> {
  entries.map(entry => File { path: entry.path, boost: u8(entry.boost) })
}

fn expect_screens_like_model(files: Files, ignored: Files, height: Height, steps: [Step]) {
  var expected = Model { files: [] }
  for at, (name, bonus) in files + ignored {
    // The last letter shows where a path ends on the screen.
    path = model.spelled(name) + "z"
    if expected.files.all(file => file.path != path) {
      // The ignored files go in between the others.
      is_ignored = at >= files.size
      place = if is_ignored { 2 * (at - files.size) } else { at }
      entry = Entry { path, boost: bonus * 10, is_ignored }
      expected.files.insert(min(place, expected.files.size), entry)
    }
  }

  picker = Picker.new(as_files(expected.counted()))
  var screen = Screen {
    app: App { picker },
    session: ui.Session.new((80, height), theme),
    all_files: as_files(expected.files),
  }

  expect_list_like_model(screen.press(""), expected)
  for step in steps {
    match step {
      :press(key) => _ = screen.press_and_compare(edit expected, key)
      :control(control) => _ = screen.press_and_compare(edit expected, :control(control))
      :try_letter(letter) => {
        before = if expected.cursor == 0 { some(list_lines(screen.press(""))) } else { none }
        _ = screen.press_and_compare(edit expected, :letter(letter))
        after = screen.press_and_compare(edit expected, :control(:backspace))
        if before is some(lines) { expect list_lines(after) == lines }
      }
      :resize(rows) => {
        screen.session.resize((80, rows))
        expect_list_like_model(screen.press(""), expected)
      }
    }
  }

  _ = screen.press("\r")
  expect screen.app.picker.selection() == expected.selection()
  expect screen.app.is_accepted == not expected.selection().is_empty()
}

fn busy_files(edit rng: random.Rng) -> Files {
  // The common letters come twice, or the signs would leave few names that have them.
  common: List<Letter> = [:a, :b, :capital_a, :slash]
  drawn = common + Letter.all
  List.filled_by(
    12,
    _ => (
      Name(List.filled_by(3 + rng.below(6), _ => drawn[rng.below(drawn.size)])),
      Bonus(rng.below(5)),
    ),
  )
}

test "after any keys, the screen shows what a plain picker would" (
  files: Files,
  ignored: Files,
  height: Height,
  steps: Steps,
) {
  expect_screens_like_model(files, ignored, height, steps)
}

test "the screen is a plain picker's in a long, busy session, with more rows than fit" {
  var rng = random.new(u64(each(0..20)))
  files = busy_files(edit rng)
  expect_screens_like_model(files, [], 8, model.busy_keys(edit rng, 60).map(key => Step.press(key)))
}

test "the screen is a plain picker's as filters are typed and deleted, with marks in between" {
  var rng = random.new(u64(each(0..20))), keys = List<Key>()
  for _ in 0..3 {
    keys.extend([Key.control(:tab)] + model.busy_words(edit rng))
  }

  keys.extend(List.filled(keys.size, Key.control(:backspace)))
  expect_screens_like_model(busy_files(edit rng), [], 10, keys.map(key => Step.press(key)))
}

test "the screen is a plain picker's as the ignored files come and go among other keys" {
  var rng = random.new(u64(each(0..20)))
  (files, ignored) = (busy_files(edit rng), busy_files(edit rng))
  keys = model.busy_keys(edit rng, 20) + model.busy_words(edit rng) + model.busy_keys(edit rng, 20)
  steps = model.with_toggles(edit rng, keys).map(key => Step.press(key))
  expect_screens_like_model(files, ignored, 10, steps)
}
