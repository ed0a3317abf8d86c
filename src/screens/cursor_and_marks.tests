// Moving the cursor, marking files, the preview and Enter.
import extra/term_ui as ui
import ../test_helpers/frames { below_list, listed }
import ../test_helpers/keys {
  backspace, ctrl_n, ctrl_p, down, page_down, page_up, shift_down, shift_tab, shift_up, up,
}
import ../test_helpers/samples { decoders }
import ../view { Screen }

test "the arrows, Ctrl-P and Ctrl-N move the cursor, which stops at the ends" {
  var screen = Screen(["one", "two"])
  (previous, next) = each((up, down), (ctrl_p, ctrl_n))
  expect ui.highlighted_text(screen.press(previous)).contains("one")
  expect ui.highlighted_text(screen.press(next + next)).contains("two")
  expect screen.app.picker.selection() == ["two"]
}

test "Page Down moves through the files, and not the preview" {
  var screen = Screen(List.filled_by(20, n => "file{n}"))
  expect screen.press(page_down).text().contains("says 1.") and screen.app.picker.cursor > 1
}

test "Page Up goes back as far as Page Down went" {
  var screen = Screen(List.filled_by(20, n => "file{n}"))
  expect ui.highlighted_text(screen.press(down + page_down + page_up)).trim() == "file1"
}

test "a new query puts the cursor on its best match, at the top of the screen" {
  var screen = Screen(List.filled_by(100, n => "file{n.zero_pad(2)}"))
  _ = screen.press(down.repeat(50))
  expect listed(screen.press("f"))[0] == "[f]ile00"
  expect screen.app.picker.selection() == ["file00"]
}

test "any change to the query puts the cursor on the first row, even if the list stays" {
  var screen = Screen(decoders)
  expect below_list(screen.press("dec{down}" + each(" ", `\`))) == ["vendor/json/decoder.c"]
}

test "the preview follows the cursor, scrolls, and starts at the top for each file" {
  var screen = Screen(["one", "two"])
  expect screen.press("").text().contains(" 1 <one> says 1.")
  expect screen.press(shift_down).text().contains(" 6 <one> says 6.")
  expect screen.press(shift_up).text().contains(" 1 <one> says 1.")
  expect screen.press(shift_down.repeat(9)).text().contains("<one> says no more.")
  expect screen.press(down).text().contains(" 1 <two> says 1.")
  expect not screen.press("x").text().contains("says")
}

test "Tab moves down and Shift-Tab moves up, and each unmarks a marked file" {
  var screen = Screen(["one", "two", "zero"])
  expect listed(screen.press("\t\t" + shift_tab + shift_tab)) == ["* one", "two", "* zero"]
  expect screen.app.picker.cursor == 0
}

test "a marked file stays marked while the filter hides it" {
  var screen = Screen(["one", "two", "zero"])
  expect listed(screen.press("\t")) == ["* one", "two", "zero"]

  filtered = screen.press("z\t")
  expect listed(filtered) == ["* [z]ero"] and filtered.text().contains("2 marked (1 hidden)")

  cleared = screen.press(backspace)
  expect listed(cleared) == ["* one", "two", "* zero"] and not cleared.text().contains("hidden")
}

test "a mark that a filter hides stays, and is counted as hidden" {
  var screen = Screen(decoders, size: (80, 12))
  frame = screen.press("dec\t !vendor")
  expect listed(frame) == ["json/[dec]oder.py", "json/[dec]oder.pyi", "tests/test_[dec]oder.py"]
  expect screen.app.picker.cursor == 0 and frame.text().contains("1 marked (1 hidden)")

  _ = screen.press("\t\r")
  expect screen.app.picker.selection() == ["vendor/json/decoder.c", "json/decoder.py"]
}

test "Enter accepts" {
  var screen = Screen(["one"])
  _ = screen.press(each("\r", "\n"))
  expect screen.session.has_quit() and screen.app.is_accepted
}

test "Enter does nothing if there's nothing to pick" {
  var screen = Screen([])
  _ = screen.press("\r")
  expect not screen.session.has_quit() and not screen.app.is_accepted
}
