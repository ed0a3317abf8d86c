// Editing the query, and how its line looks.
import extra/tui
import ../query_input
import ../test_helpers/frames { listed }
import ../test_helpers/keys { backspace, ctrl_h, ctrl_w, delete, down, left, paste, right }
import ../test_helpers/samples { decoders, joining_letters }
import ../view { Screen }

// Returns the query line without the count, and with what has the filters' color in brackets.
fn query_shown(frame: tui.Frame) -> Text {
  line = frame.runs()[0]
    .map(run => if run.style == query_input.filter_style { "[{run.text}]" } else { run.text })
    .join("")
  line.trim().cut_last(' ').0.trim_prefix(">").trim()
}

type JoiningLetter = Int where 0 <= it < joining_letters.size
type Typing = List<JoiningLetter> where it.size <= 5
type StepsBack = Int where 0 <= it <= 5

test "on the query line, filters have a color of their own" {
  (query, shown) = each(
    ("dec !test|vendor  .py$ x", "dec [!test|vendor]  [.py$] x"),
    (`語 'y\ 語 \!a $id ^`, `語 ['y\ 語] \!a $id [^]`),
    ("a".repeat(50) + " !" + "b".repeat(20), "a".repeat(7) + " [!" + "b".repeat(20) + "]"),
  )
  var screen = Screen(decoders, size: (38, 8))
  expect query_shown(screen.press(query)) == shown
}

test "only an empty query line shows the hint" {
  var screen = Screen(decoders)
  expect query_shown(screen.press("")) == "letters  'has  !not  ^start  end$"
  expect query_shown(screen.press(" ")) == ""
  expect query_shown(screen.press(backspace)) == "letters  'has  !not  ^start  end$"
}

test "a starting query is taken as a paste is, and Backspace then deletes the same" {
  query = each("", "!vendor ", "a\tb\r\nc\x01\x7f\u{9b}\n", "de\u{301}")
  var started = Screen(decoders), pasted = Screen(decoders)
  started.app.paste(query)
  _ = pasted.press(paste(query))
  for keys in ["", backspace, "c"] {
    expect started.press(keys).runs() == pasted.press(keys).runs()
    expect started.app.picker.query == pasted.app.picker.query
  }
}

test "deleting a query shows each list that typing it showed, in reverse" {
  var screen = Screen(decoders, size: (80, 12)), lists = List<List<Text>>()
  for letter in each("dec !test|vendor .py$", `^json\/ \d e\ \\`).chars {
    lists.push(listed(screen.press("")))
    _ = screen.press("{letter}")
  }

  for list in reverse lists { expect listed(screen.press(backspace)) == list }
}

test "Ctrl-W deletes a word, and Backspace a pasted letter along with its accents" {
  var screen = Screen(["a b", "a ce\u{301}"])
  before = listed(screen.press("a "))
  expect listed(screen.press(paste("ce\u{301}"))) == ["[a] [c\u{e9}]"]
  expect listed(screen.press(each(ctrl_w, backspace + backspace))) == before
}

test "deleting a vowel sign brings back the list from before it was typed" {
  var screen = Screen(["notes", "काम", "कुल"])
  before = listed(screen.press("क"))
  expect before.size == 2 and listed(screen.press("\u{93e}")).size == 1
  expect listed(screen.press(backspace)) == before
}

test "after a key that does nothing, Backspace still takes back just the vowel sign" {
  (keys, query, count) = each((right, "क", "1/2"), (delete, "क", "1/2"), (left + right, "", "2/2"))
  var screen = Screen(["b", "क.txt"])
  expect screen.press("क\u{93e}{keys}{backspace}").text().contains(count)
  expect screen.app.picker.query == query
}

test "letters that are typed before a vowel sign are deleted, and the sign stays" {
  var screen = Screen(["one"])
  _ = screen.press("\u{93e}{left}ek{backspace}")
  expect screen.app.picker.query == "e\u{93e}"
}

test "whatever is typed, wherever in the query, each Backspace takes back one key" (
  start: Typing,
  steps_back: StepsBack,
  added: Typing,
) {
  var screen = Screen(["one"]), queries = List<Text>()
  _ = screen.press(start.map(at => "{joining_letters[at]}").join("") + left.repeat(steps_back))
  for at in added {
    queries.push(screen.app.picker.query)
    _ = screen.press("{joining_letters[at]}")
  }

  deletion = each(backspace, ctrl_h, down + "\t" + backspace)
  for query in reverse queries {
    _ = screen.press(deletion)
    expect screen.app.picker.query == query
  }
}
