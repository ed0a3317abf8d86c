// A slow, plain picker, written from NOTES.md and README.md, for tests that press the real keys.
// It shares no code with the program, so that one slip can't change both.
import random

// With so few letters, most queries find several paths, in several ways.
pub table Letter | char: Char | small: Char {
  a              | 'a'        | 'a'
  b              | 'b'        | 'b'
  capital_a      | 'A'        | 'a'
  accent         | 'É'        | 'é'
  small_accent   | 'é'        | 'é'
  wide           | '語'       | '語'
  slash          | '/'        | '/'
  space          | ' '        | ' '
  backslash      | '\\'       | '\\'
}

pub type Key = letter(Letter) | control(Control)

pub table Control | bytes: Str {
  backspace       | "\x7f"
  ctrl_u          | "\x15"
  left            | "\x1b[D"
  right           | "\x1b[C"
  up              | "\x1b[A"
  down            | "\x1b[B"
  ctrl_p          | "\x10"
  ctrl_n          | "\x0e"
  tab             | "\t"
  shift_tab       | "\x1b[Z"
  shift_up        | "\x1b[1;2A"
  shift_down      | "\x1b[1;2B"
}

pub fn Key.bytes(self) -> Text {
  match self {
    :letter(letter) => "{letter.char}"
    :control(control) => control.bytes
  }
}

// Generated lists of keys are mostly short, or soon match nothing. These keep the list in use.
pub fn busy_keys(edit rng: random.Rng, count: Size) -> List<Key> {
  common: List<Key> = [
    :letter(:a),
    :letter(:b),
    :control(:tab),
    :control(:backspace),
    :control(:down),
  ]
  rare =
    Letter.all.map(letter => Key.letter(letter)) + Control.all.map(control => Key.control(control))
  keys = common + common + common + common + rare
  List.filled_by(count, _ => keys[rng.below(keys.size)])
}

pub fn spelled(letters: [Letter]) -> Text { letters.map(letter => "{letter.char}").join("") }

pub data Entry { path: Text, boost: Int = 0 }

pub data Model {
  files: List<Entry>,
  typed: List<Letter> = [],
  // Where the next letter goes in `typed`.
  caret: Int = 0,
  cursor: Int = 0,
  marked: List<Text> = [],
}

// Returns every way to find the letters in the path, from `start` on.
pub fn ways(path: [Char], typed: [Letter], start: Int = 0) -> List<List<Int>> {
  first = typed.first() else return [[]]
  var found = List<List<Int>>()
  for at in start..path.size {
    is_its_capital =
      Letter.all.any(letter => letter.char == path[at] and letter.small == first.char)
    if path[at] != first.char and not is_its_capital { continue }
    for rest in ways(path, typed[1..], at + 1) { found.push([at] + rest) }
  }

  found
}

fn is_separator(char: Char) -> Bool { "/ \\".char_list().has(char) }

pub fn points(path: [Char], places: [Int]) -> Int {
  first = places.first() else return 0
  var total = first - path.size
  for at in places {
    before = if at == 0 { '/' } else { path[at - 1] }
    is_before_small = path.get(at + 1) is some('a'..='z' | 'é')
    is_hump = path[at] is 'A' | 'É' and (before is not 'A' | 'É' or is_before_small)
    if before == '/' {
      total += 48
    } else if not is_separator(path[at]) and (is_separator(before) or is_hump) {
      total += 40
    }

    if places.has(at - 1) { total += 48 }
    if not path[at..].has('/') { total += 8 }
  }

  total
}

// Whether the letter at `at` follows an odd number of backslashes.
fn is_escaped(typed: [Letter], at: Int) -> Bool {
  at > 0 and typed[at - 1] == :backslash and not is_escaped(typed, at - 1)
}

// Splits at each `separator` that isn't escaped. The parts keep their backslashes.
fn parts(typed: [Letter], separator: Letter) -> List<List<Letter>> {
  for at, letter in typed {
    if letter == separator and not is_escaped(typed, at) {
      return [copy typed[..at]] + parts(typed[at + 1..], separator)
    }
  }

  [copy typed]
}

fn unescaped(typed: [Letter]) -> List<Letter> {
  match typed {
    [] | [:backslash] => []
    [:backslash, letter, ..] => [letter] + unescaped(typed[2..])
    [letter, ..] => [letter] + unescaped(typed[1..])
  }
}

pub fn Model.letters(self) -> List<Letter> {
  parts(@typed, :space).flat_map(word => unescaped(word))
}

pub fn Model.best(self, path: Str) -> Int? {
  letters = path.char_list()
  ways(letters, @letters()).map(way => points(letters, way)).max()
}

pub fn Model.rows(self) -> List<Text> {
  var keyed = List<(Int, Int, Int, Text)>()
  for position, file in @files {
    score = @best(file.path) else continue
    length = if @letters().is_empty() { 0 } else { file.path.char_count() }
    keyed.push((-(score + file.boost), length, position, file.path))
  }

  keyed.sorted().map(row => row.3)
}

pub fn Model.selection(self) -> List<Text> {
  if @marked.is_empty() { copy @rows()[@cursor..].first_items(1) } else { @marked }
}

pub fn Model.press(edit self, key: Key) {
  typed_before = @typed
  match key {
    :letter(letter) => {
      @typed.insert(@caret, letter)
      @caret += 1
    }
    :control(:backspace) => if @caret > 0 {
      @caret -= 1
      _ = @typed.remove(@caret)
    }
    :control(:ctrl_u) => {
      @typed.remove_range(0, @caret)
      @caret = 0
    }
    :control(:left) => @caret = max(@caret - 1, 0)
    :control(:right) => @caret = min(@caret + 1, @typed.size)
    :control(:up | :ctrl_p) => @move_by(-1)
    :control(:down | :ctrl_n) => @move_by(1)
    :control(:tab) => {
      @toggle_mark()
      @move_by(1)
    }
    :control(:shift_tab) => {
      @toggle_mark()
      @move_by(-1)
    }
    :control(:shift_up | :shift_down) => {}
  }

  if @typed != typed_before { @cursor = 0 }
}

fn Model.move_by(edit self, step: Int) {
  if 0 <= @cursor + step < @rows().size { @cursor += step }
}

fn Model.toggle_mark(edit self) {
  rows = @rows()
  path = rows.get(@cursor) else return
  if @marked.find(path) is some(at) { _ = @marked.remove(at) } else { @marked.push(path) }
}
