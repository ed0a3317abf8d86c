// The whole path under the cursor, which is shown below the list.
import system
import extra/term_ui as ui
import extra/tui
import ../model { Key, Name }
import ../test_helpers/frames { below_list, listed }
import ../test_helpers/keys { backspace, down, page_down, page_up }
import ../test_helpers/samples { statements }
import ../view { Screen }

type ScreenSize = (Columns, Rows)
type Columns = Int where 20 <= it <= 90
type Rows = Int where 5 <= it <= 24

// A file's folder is these letters, this many times.
type LongFiles = List<(Name, Repeats)> where it.size <= 12
type Repeats = Int where 0 <= it <= 60

type Move = press(Key) | page(Bool) | wheel(Bool) | click(Rows) | resize(ScreenSize)
type Moves = List<Move> where it.size <= 20

fn Screen.make_move(edit self, move: Move) -> tui.Frame {
  match move {
    :press(key) => @press(key.bytes())
    :page(is_down) => @press(if is_down { page_down } else { page_up })
    :wheel(is_down) => @press(if is_down { "\x1b[<65;4;3M" } else { "\x1b[<64;4;3M" })
    :click(row) => @press("\x1b[<0;4;{row - 2}M\x1b[<0;4;{row - 2}m")
    :resize(size) => {
      @session.resize(size)
      @press("")
    }
  }
}

fn lines_needed(path: Str, columns: Int) -> Int {
  var count = 1, used = 0
  for letter in path.chars {
    width = if letter == '語' { 2 } else { 1 }
    if used + width > columns { (count, used) = (count + 1, 0) }
    used += width
  }

  count
}

fn expect_path_in_sight(frame: tui.Frame, path: Str) {
  lines = below_list(frame)
  needed = lines_needed(path, frame.columns)
  expect lines.size == min(needed, min(frame.rows / 3, frame.rows - 5))
  if lines.size == needed {
    expect lines.join("") == path
  } else if not lines.is_empty() {
    [start, end] = lines.join("").split_text("…").list() else panic("there's one gap")
    expect path.starts_with(start) and path.ends_with(end)

    // Each side has about half of the room, though a wide letter can leave a line's end unused.
    least = lines.size * (frame.columns - 1) / 2 - 3
    expect tui.display_width(start) >= least and tui.display_width(end) >= least
  }

  // The cursor's row is that file's. It's cut short only if it fills the list.
  row = ui.highlighted_text(frame)
  letters = row.lines().map(line => line.trim().trim_prefix("↳ ")).join("")
  name = path.cut_last('/').1 else path
  expect letters.ends_with(name) or row.lines().size == frame.rows - 4 - lines.size
  expect not row.is_blank()
}

fn expect_to_see_each_pick(files: LongFiles, size: ScreenSize, moves: [Move]) {
  // A space at the end of a line couldn't be read back.
  paths = List.filled_by(files.size, n => {
    folder = model.spelled(files[n].0).replace(" ", "_").repeat(files[n].1)
    "{n}{folder}/{n.zero_pad(2)}"
  })

  var screen = Screen(paths, size)
  for move in [Move.resize(size)] + moves {
    if move is :press(:control(:tab | :shift_tab)) { continue }
    frame = screen.make_move(move)
    match screen.app.picker.selection().first() {
      some(path) => expect_path_in_sight(frame, path)
      none => expect below_list(frame) == []
    }
  }
}

test "the whole path under the cursor is below the list, where rows look the same" {
  paths = ["admin", "mobile", "store"].map(
    package => "packages/{package}/src/components/settings/AccountSettings.tsx"
  )
  var screen = Screen(paths, size: (80, 24))
  expect below_list(screen.press("accset")) == [paths[0]]
  expect below_list(screen.press(down)) == [paths[2]]

  _ = screen.press("\r")
  expect screen.app.is_accepted and screen.app.picker.selection() == [paths[2]]
}

test "no path is below an empty list" {
  var screen = Screen(statements, size: (80, 24))
  expect below_list(screen.press("billing/invoices/templates/montz")) == []
  expect below_list(screen.press(backspace)) == [statements[0]]
}

test "a wide path goes on to more lines, up to a third of the screen, and then loses its middle" {
  var screen = Screen([statements[7], "a".repeat(100) + "z".repeat(100)], size: (40, 12))
  expect below_list(screen.press(""))
    == ["services/billing/invoices/templates/mont", "hly_statement_07.html"]
  expect below_list(screen.press(down))
    == ["a".repeat(40), "a".repeat(39) + "…", "z".repeat(40), "z".repeat(40)]
}

test "on a tiny screen, the path gives way so that the list keeps one line" {
  (rows, path_lines) = each((5, 0), (6, 1), (7, 2))
  var screen = Screen(["a/".repeat(100) + "z"], size: (40, rows))
  frame = screen.press("")
  expect listed(frame) == ["…/a/a/a/a/a/a/z"] and below_list(frame).size == path_lines
}

test "the path below the list has its control characters and invalid bytes replaced" {
  var screen = Screen([system.decode_file_name(['a', '\t', '\n', 0x1b, 0xff, 'z'])])
  expect below_list(screen.press("")) == ["a\u{fffd}\u{fffd}\u{fffd}\u{fffd}z"]
}

test "however the cursor moves, on any screen, the path below the list is what Enter picks" (
  files: LongFiles,
  size: ScreenSize,
  moves: Moves,
) {
  expect_to_see_each_pick(files, size, moves)
}

test "the path is in sight when its row has room for its name, but not for the slash before it" {
  expect_to_see_each_pick([(Name([:accent]), Repeats(2))], (20, 7), [:press(:letter(:accent))])
}

test "the path is in sight as the cursor passes short and long ones, which resize the list" {
  files = List.filled_by(12, n => (Name([:a, :wide, :slash, :b]), Repeats(n % 3 * 30)))
  (forward, back) = each(
    (Move.press(:control(:down)), Move.press(:control(:up))),
    (Move.page(true), Move.page(false)),
    (Move.wheel(true), Move.wheel(false)),
    (Move.click(7), Move.click(5)),
  )
  moves = List.filled(12, forward) + List.filled(12, back)
  expect_to_see_each_pick(files, (each(21, 80), each(6, 9, 12, 15)), moves)
}
