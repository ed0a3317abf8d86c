import ./ranking { File }

const backspace = "\x7f"
const scrollbar = "┃"
const shift_tab = "\x1b[Z"
const shift_up = "\x1b[1;2A"
const shift_down = "\x1b[1;2B"
const page_down = "\x1b[6~"
const up = "\x1b[A"
const down = "\x1b[B"

fn fake_preview(path: Str) -> Preview {
  Preview { lines: List.filled_by(20, n => "{path} says {n + 1}."), note: "That's all." }
}

// The view, running with no terminal.
type Screen { app: App, session: ui.Session }

fn Screen.new(paths: List<Text>, size: (Int, Int) = (80, 8)) -> Screen {
  picker = Picker.new(paths.map(path => File { path }))
  Screen { app: App { picker }, session: ui.Session.new(size, theme) }
}

fn Screen.press(edit self, keys: Str) -> tui.Frame {
  @session.send_keys(keys)
  @session.render((edit provider) => with ui.View = edit provider { show(edit @app, fake_preview) })
}

// Returns the rows inside the list's border, with the lit letters in brackets.
fn listed(frame: tui.Frame) -> List<Text> {
  var rows = List<Text>()
  for runs in frame.runs() {
    line = runs.map(run => if is_lit(run.style) { "[{run.text}]" } else { run.text }).join("")
    inside = line.replace(scrollbar, "").split_text("│").get(1) else continue
    if not inside.is_blank() { rows.push(inside.trim()) }
  }

  rows
}

fn is_lit(style: Style) -> Bool { style.color == path_row.lit_style.color }

test "the arrows, Ctrl-P and Ctrl-N move the cursor, which stops at the ends" {
  var screen = Screen(["one", "two"])
  (previous, next) = each((up, down), ("\x10", "\x0e"))
  expect ui.highlighted_text(screen.press(previous)).contains("one")
  expect ui.highlighted_text(screen.press(next + next)).contains("two")
  expect screen.app.picker.selection() == ["two"]
}

test "Enter accepts" {
  var screen = Screen(["one"])
  _ = screen.press(each("\r", "\n"))
  expect screen.session.has_quit() and screen.app.is_accepted
}

test "Enter does nothing if there's nothing to pick" {
  var screen = Screen([])
  _ = screen.press("\r")
  expect not screen.session.has_quit() and not screen.app.is_accepted
}

test "typing narrows the list and lights the letters, and deleting brings it back" {
  var screen = Screen(["docs/naïve.md", "src/domain.c", "src/main.c"])
  before = listed(screen.press("m"))
  expect before == ["src/[m]ain.c", "docs/naïve.[m]d", "src/do[m]ain.c"]

  narrowed = screen.press("ai")
  expect listed(narrowed) == ["src/[mai]n.c", "src/do[mai]n.c"] and narrowed.text().contains("2/3")
  expect listed(screen.press("z")) == ["No path has those letters"]
  expect listed(screen.press(backspace.repeat(3))) == before
}

test "a new query puts the cursor on its best match, at the top of the screen" {
  var screen = Screen(List.filled_by(100, n => "file{n.zero_pad(2)}"))
  _ = screen.press(down.repeat(50))
  expect listed(screen.press("f"))[0] == "[f]ile00"
  expect screen.app.picker.selection() == ["file00"]
}

test "a marked file stays marked while the filter hides it" {
  var screen = Screen(["one", "two", "zero"])
  expect listed(screen.press("\t")) == ["* one", "two", "zero"]

  filtered = screen.press("z\t")
  expect listed(filtered) == ["* [z]ero"] and filtered.text().contains("2 marked (1 hidden)")

  cleared = screen.press(backspace)
  expect listed(cleared) == ["* one", "two", "* zero"] and not cleared.text().contains("hidden")
}

test "Tab moves down and Shift-Tab moves up, and each unmarks a marked file" {
  var screen = Screen(["one", "two", "zero"])
  expect listed(screen.press("\t\t" + shift_tab + shift_tab)) == ["* one", "two", "* zero"]
  expect screen.app.picker.cursor == 0
}

test "the preview follows the cursor, scrolls, and starts at the top for each file" {
  var screen = Screen(["one", "two"])
  expect screen.press("").text().contains(" 1 one says 1.")
  expect screen.press(shift_down).text().contains(" 6 one says 6.")
  expect screen.press(shift_up).text().contains(" 1 one says 1.")
  expect screen.press(shift_down.repeat(9)).text().contains("That's all.")
  expect screen.press(down).text().contains(" 1 two says 1.")
  expect not screen.press("x").text().contains("says")
}

test "Page Down moves through the files, and not the preview" {
  var screen = Screen(List.filled_by(20, n => "file{n}"))
  expect screen.press(page_down).text().contains("says 1.") and screen.app.picker.cursor > 1
}

test "any size of screen can be drawn" {
  var screen = Screen(["a/long/path/to/a/file"], size: (each(0, 1, 5, 12), each(0, 1, 3, 5)))
  _ = screen.press("f\t\r")
  expect screen.app.is_accepted
}

test "a long path is shortened around its lit letters" {
  var screen = Screen(List.filled_by(9, n => "web/a/long/way/down/in/the/tree/of/folders/x{n}.c"))
  expect listed(screen.press("webx"))[0] == "[web]…own/in/the/tree/of/folders/[x]0.c"
}
