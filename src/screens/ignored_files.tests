// Showing and hiding the ignored files.
import ../test_helpers/frames { listed, top_line }
import ../test_helpers/keys { backspace, ctrl_g, down }
import ../view { Screen }

test "Ctrl-G shows and hides the ignored files, and only the first press gathers them" {
  var screen = Screen(["a.o", "b.c", "c.o"], ignored: ["a.o", "c.o"])
  expect listed(screen.press(".")) == ["b[.]c"] and screen.load_count == 0
  for _ in 0..2 {
    shown = screen.press(ctrl_g)
    expect listed(shown) == ["a[.]o", "b[.]c", "c[.]o"]
      and top_line(shown).ends_with(" +ignored 3/3")

    hidden = screen.press(ctrl_g)
    expect listed(hidden) == ["b[.]c"] and top_line(hidden).words().list() == [">", ".", "1/1"]
  }

  expect screen.load_count == 1
}

test "each Ctrl-G puts the cursor on the first row, even if nothing is ignored" {
  var screen = Screen(List.filled_by(100, n => "file{n.zero_pad(2)}"))
  for _ in 0..3 {
    expect listed(screen.press(down.repeat(50) + ctrl_g))[0] == "file00"
    expect screen.app.picker.selection() == ["file00"]
  }
}

test "after Ctrl-G, Backspace still takes back one key, and leaves the ignored files as they are" {
  var screen = Screen(["notes", "काम", "कुल"], ignored: ["कुल"])
  expect listed(screen.press("क\u{93e}{ctrl_g}{backspace}")).size == 2
  expect listed(screen.press("\u{93e}{ctrl_g}{backspace}")).size == 1
  expect screen.app.picker.query == "क"
}

test "a mark that Ctrl-G hides stays, and is counted as hidden" {
  var screen = Screen([".env", "notes"], ignored: [".env"])
  frame = screen.press("{ctrl_g}\t{ctrl_g}")
  expect listed(frame) == ["notes"] and frame.text().contains("1 marked (1 hidden)")
  expect screen.app.picker.selection() == [".env"]
  expect listed(screen.press(ctrl_g)) == ["* .env", "notes"]
}
