const up = "\x1b[A"
const down = "\x1b[B"

// The view, running with no terminal.
type Screen { app: App, session: ui.Session }

fn Screen.new(paths: List<Text>, size: (Int, Int) = (60, 8)) -> Screen {
  Screen { app: App { picker: Picker.new(paths) }, session: ui.Session.new(size, theme) }
}

fn Screen.press(edit self, keys: Str) -> tui.Frame {
  @session.send_keys(keys)
  @session.render((edit provider) => with ui.View = edit provider { show(edit @app) })
}

test "the arrows move the cursor, which stops at the ends" {
  var screen = Screen(["one", "two"])
  expect ui.highlighted_text(screen.press(up)).contains("one")
  expect ui.highlighted_text(screen.press(down + down)).contains("two")
  expect screen.app.picker.selection() == ["two"]
}

test "Enter accepts" {
  var screen = Screen(["one"])
  _ = screen.press(each("\r", "\n"))
  expect screen.session.has_quit() and screen.app.is_accepted
}

test "Enter does nothing if there's nothing to pick" {
  var screen = Screen([])
  _ = screen.press("\r")
  expect not screen.session.has_quit() and not screen.app.is_accepted
}
