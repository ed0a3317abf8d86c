import extra/term_ui as ui
import ./test_helpers/keys { backspace, ctrl_a, esc, left, paste }
import ./test_helpers/samples { joining_letters }

// Each returns the text, what's drawn and where the cursor is, after these keys.
fn ours(keys: Str) -> (Text, Text, (Int, Int)?) {
  var session = ui.Session.new((20, 1), ui.Theme {}), input = QueryInput.new()
  session.send_keys(keys)
  frame = session.render((edit provider) => with ui.View = edit provider {
    ui.intercept_keys(event => input.handle(event))
    ui.canvas((edit canvas) => input.draw(edit canvas))
  })

  (input.text(), frame.text(), frame.cursor)
}

fn standard(keys: Str) -> (Text, Text, (Int, Int)?) {
  var session = ui.Session.new((20, 1), ui.Theme {}), text = ""
  session.send_keys(keys)
  frame = session.render((edit provider) => with ui.View = edit provider {
    _ = ui.text_input("query", edit text)
  })

  (text, frame.text(), frame.cursor)
}

fn expect_like_standard(keys: [Text]) {
  for key in keys {
    typed = "one two 語x{left}{left}y{key}{backspace}z"
    expect (key, ours(typed)) == (key, standard(typed))
  }
}

const control_codes = List.filled_by(32, code => u8(code)).filter(code => code != 0x1b)

test "with plain letters, every key and a paste do what they do in term_ui's own input" {
  special = ["A", "B", "C", "D", "F", "H", "3~", "5~", "1;2A", "1;5C", "1;5D"]
  expect_like_standard(special.map(name => "\x1b[{name}"))
  expect_like_standard(control_codes.map(code => "{Char(code)}"))
  expect_like_standard([backspace, paste("a\tb\r\nc\r\rd\x01\n\n")])
}

// In a run these start with Esc, so keyboard.stet cancels before they get here. They're tried
// because the line handles any event, and doesn't rely on which ones are held back.
test "keys with Alt do what they do in term_ui's own input" {
  expect_like_standard(control_codes.map(code => "{esc}{Char(code + 96)}"))
  expect_like_standard([esc + backspace, esc + "\r"])
}

test "a long query is scrolled to the cursor" {
  query = "0123456789".repeat(3)
  expect ours(query) == (query, query[11..], (19, 0))
  expect ours(query + ctrl_a) == (query, query[..20], (0, 0))
}

test "coloring the filters moves no letter" {
  pasted =
    each("a !b\tc ^d\te", "a \u{301}b$ c", "a \u{93e}b$ c", "!a\u{600} b", "!語 ".repeat(9) + "xy")
  keys = paste(pasted)
  expect ours(keys) == standard(keys)
}

// The first five are enough for an accent, a vowel sign and a conjunct, and with so few they often
// meet.
type JoiningLetter = Int where 0 <= it < 5
type Typing = List<JoiningLetter> where it.size <= 4
type StepsBack = Int where 0 <= it <= 2

fn QueryInput.type_all(edit self, letters: Typing) {
  for at in letters { _ = @handle(:key(:char(joining_letters[at]), :plain)) }
}

fn QueryInput.around_cursor(self) -> (Text, Text) { (@editor.before_cursor, @editor.after_cursor) }

// What the line is after these letters, and after each Backspace from there.
fn QueryInput.future(take self, letters: Typing) -> List<(Text, Text)> {
  var input = self
  input.type_all(letters)
  var states: List<(Text, Text)> = [input.around_cursor()]
  for _ in 0..12 {
    _ = input.handle(:key(:backspace, :plain))
    states.push(input.around_cursor())
  }

  states
}

fn events_besides_letters() -> List<Event> {
  keys: List<tui.Key> = [
    :left,
    :right,
    :home,
    :end,
    :delete,
    :backspace,
    :insert,
    :page_up,
    :function(5),
  ]
  all_mods: List<tui.Mods> = [:plain, :shift, :alt, :ctrl]
  keys.flat_map(key => all_mods.map(mods => Event.key(key, mods)))
    + "abcdefghijklmnopqrstuvwxyz_".char_list().map(letter => Event.key(:char(letter), :ctrl))
    + [Event.paste(""), Event.paste("\n")]
}

test "a key that changes neither the text nor the cursor changes nothing that later keys do" (
  start: Typing,
  steps_back: StepsBack,
  added: Typing,
  later: Typing,
) {
  var input = QueryInput.new()
  input.type_all(start)
  for _ in 0..steps_back { _ = input.handle(:key(:left, :plain)) }
  input.type_all(added)

  expected = input.future(later)
  for event in events_besides_letters() {
    var pressed = copy input
    _ = pressed.handle(event)
    if pressed.around_cursor() == input.around_cursor() {
      expect (event, pressed.future(later)) == (event, expected)
    }
  }
}
