// A slow, plain picker, written from NOTES.md and README.md, for tests that press the real keys.
// It shares no code with the program, so that one slip can't change both.
import random
import ./test_helpers/keys as key_bytes

// With so few letters, most queries find several paths, in several ways.
pub table Letter | char: Char | small: Char {
  a              | 'a'        | 'a'
  b              | 'b'        | 'b'
  capital_a      | 'A'        | 'a'
  accent         | 'É'        | 'é'
  small_accent   | 'é'        | 'é'
  wide           | '語'       | '語'
  slash          | '/'        | '/'
  space          | ' '        | ' '
  backslash      | '\\'       | '\\'
  bang           | '!'        | '!'
  quote          | '\''       | '\''
  caret          | '^'        | '^'
  dollar         | '$'        | '$'
  bar            | '|'        | '|'
}

pub type Name = List<Letter> where it.size <= 8

pub type Key = letter(Letter) | control(Control)
pub type Keys = List<Key> where it.size <= 8

pub table Control | bytes: Str {
  backspace       | key_bytes.backspace
  ctrl_u          | key_bytes.ctrl_u
  ctrl_g          | key_bytes.ctrl_g
  left            | key_bytes.left
  right           | key_bytes.right
  up              | key_bytes.up
  down            | key_bytes.down
  ctrl_p          | key_bytes.ctrl_p
  ctrl_n          | key_bytes.ctrl_n
  tab             | "\t"
  shift_tab       | key_bytes.shift_tab
  shift_up        | key_bytes.shift_up
  shift_down      | key_bytes.shift_down
}

pub fn Key.bytes(self) -> Text {
  match self {
    :letter(letter) => "{letter.char}"
    :control(control) => control.bytes
  }
}

pub fn bytes(keys: [Key]) -> Text { keys.map(key => key.bytes()).join("") }

// Generated lists of keys are mostly short, or soon match nothing. These keep the list in use.
pub fn busy_keys(edit rng: random.Rng, count: Size) -> List<Key> {
  common: List<Key> = [
    :letter(:a),
    :letter(:b),
    :control(:tab),
    :control(:backspace),
    :control(:down),
  ]
  rare =
    Letter.all.map(letter => Key.letter(letter)) + Control.all.map(control => Key.control(control))
  keys = common + common + common + common + rare
  List.filled_by(count, _ => keys[rng.below(keys.size)])
}

// Returns the keys with Ctrl-G before about one in four of them.
pub fn with_toggles(edit rng: random.Rng, keys: [Key]) -> List<Key> {
  keys.flat_map(key => List.filled(Int(rng.below(4) == 0), Key.control(:ctrl_g)) + [key])
}

// Returns the keys for a word or two. Most are filters, and short enough to keep some paths.
pub fn busy_words(edit rng: random.Rng) -> List<Key> {
  starts: List<List<Letter>> = [[], [:bang], [:quote], [:caret], [:bang, :caret]]
  texts: List<List<Letter>> = [[:a], [:b], [:a, :bar, :b], [:backslash, :space, :bar, :capital_a]]
  ends: List<List<Letter>> = [[:space], [:dollar, :space], [:space, :a, :space]]
  [starts, texts, ends]
    .flat_map(pieces => pieces[rng.below(pieces.size)])
    .map(letter => Key.letter(letter))
}

pub fn spelled(letters: [Letter]) -> Text { letters.map(letter => "{letter.char}").join("") }

pub data Entry { path: Text, boost: Int = 0, is_ignored: Bool = false }

pub data Model {
  files: List<Entry>,
  shows_ignored: Bool = false,
  typed: List<Letter> = [],
  // Where the next letter goes in `typed`.
  caret: Int = 0,
  cursor: Int = 0,
  marked: List<Text> = [],
}

fn finds(typed: Letter, char: Char) -> Bool {
  char == typed.char or Letter.all.any(letter => letter.char == char and letter.small == typed.char)
}

// Returns every way to find the letters in the path, from `start` on.
pub fn ways(path: [Char], typed: [Letter], start: Int = 0) -> List<List<Int>> {
  first = typed.first() else return [[]]
  var found = List<List<Int>>()
  for at in start..path.size {
    if not finds(first, path[at]) { continue }
    for rest in ways(path, typed[1..], at + 1) { found.push([at] + rest) }
  }

  found
}

fn is_separator(char: Char) -> Bool { `/ \!'^$|`.char_list().has(char) }

pub fn points(path: [Char], places: [Int]) -> Int {
  first = places.first() else return 0
  var total = first - path.size
  for at in places {
    before = if at == 0 { '/' } else { path[at - 1] }
    is_before_small = path.get(at + 1) is some('a'..='z' | 'é')
    is_hump = path[at] is 'A' | 'É' and (before is not 'A' | 'É' or is_before_small)
    if before == '/' {
      total += 48
    } else if not is_separator(path[at]) and (is_separator(before) or is_hump) {
      total += 40
    }

    if places.has(at - 1) { total += 48 }
    if not path[at..].has('/') { total += 8 }
  }

  total
}

// Whether the letter at `at` follows an odd number of backslashes.
fn is_escaped(typed: [Letter], at: Int) -> Bool {
  at > 0 and typed[at - 1] == :backslash and not is_escaped(typed, at - 1)
}

// Splits at each `separator` that isn't escaped. The parts keep their backslashes.
fn parts(typed: [Letter], separator: Letter) -> List<List<Letter>> {
  for at, letter in typed {
    if letter == separator and not is_escaped(typed, at) {
      return [copy typed[..at]] + parts(typed[at + 1..], separator)
    }
  }

  [copy typed]
}

fn unescaped(typed: [Letter]) -> List<Letter> {
  match typed {
    [] => []
    [:backslash, letter, ..] => [letter] + unescaped(typed[2..])
    [letter, ..] => [letter] + unescaped(typed[1..])
  }
}

// A backslash at the query's end counts for nothing.
fn Model.words(self) -> List<List<Letter>> {
  parts(@typed[..@typed.size - if is_escaped(@typed, @typed.size) { 1 } else { 0 }], :space)
}

// Returns a word's signs, as in "!^$", and its text. A plain word has no signs.
fn signs_and_text(word: [Letter]) -> (Text, List<Letter>) {
  start = match word {
    [:bang, :quote | :caret, ..] => 2
    [:bang | :quote | :caret, ..] => 1
    else => 0
  }

  has_end = word.last() == Letter.dollar and not is_escaped(word, word.size - 1)
  end = if has_end { word.size - 1 } else { word.size }
  (spelled(word[..start]) + spelled(word[end..]), copy word[start..end])
}

pub fn Model.letters(self) -> List<Letter> {
  @words().filter(word => signs_and_text(word).0 == "").flat_map(word => unescaped(word))
}

fn fails_word(path: [Char], word: [Letter]) -> Bool {
  (signs, text) = signs_and_text(word)
  choices = parts(text, :bar).filter(choice => not choice.is_empty())
  if signs == "" or choices.is_empty() { return false }

  is_found = choices.flat_map(choice => ways(path, unescaped(choice))).any(way => {
    (first, last) = (way[0], way[way.size - 1])
    last - first == way.size - 1
      and (first == 0 or not signs.has('^'))
      and (last == path.size - 1 or not signs.has('$'))
  })

  is_found == signs.has('!')
}

pub fn Model.passes(self, path: Str) -> Bool {
  not @words().any(word => fails_word(path.char_list(), word))
}

pub fn Model.best(self, path: Str) -> Int? {
  letters = path.char_list()
  ways(letters, @letters()).map(way => points(letters, way)).max()
}

pub fn Model.counted(self) -> List<Entry> {
  @files.filter(file => @shows_ignored or not file.is_ignored)
}

pub fn Model.rows(self) -> List<Text> {
  var keyed = List<(Int, Int, Int, Text)>()
  for position, file in @counted() {
    score = @best(file.path) else continue
    if not @passes(file.path) { continue }
    length = if @letters().is_empty() { 0 } else { file.path.char_count() }
    keyed.push((-(score + file.boost), length, position, file.path))
  }

  keyed.sorted().map(row => row.3)
}

// What the list says when it has no rows.
pub fn Model.message(self) -> Str {
  if @counted().any(file => @best(file.path) is not none) { return "No path passes the filters" }
  if @counted().is_empty() { "No files here" } else { "No path has those letters" }
}

pub fn Model.selection(self) -> List<Text> {
  if @marked.is_empty() { copy @rows()[@cursor..].first_items(1) } else { @marked }
}

pub fn Model.press(edit self, key: Key) {
  typed_before = @typed
  match key {
    :letter(letter) => {
      @typed.insert(@caret, letter)
      @caret += 1
    }
    :control(:backspace) => if @caret > 0 {
      @caret -= 1
      _ = @typed.remove(@caret)
    }
    :control(:ctrl_u) => {
      @typed.remove_range(0, @caret)
      @caret = 0
    }
    :control(:ctrl_g) => {
      @shows_ignored = not @shows_ignored
      @cursor = 0
    }
    :control(:left) => @caret = max(@caret - 1, 0)
    :control(:right) => @caret = min(@caret + 1, @typed.size)
    :control(:up | :ctrl_p) => @move_by(-1)
    :control(:down | :ctrl_n) => @move_by(1)
    :control(:tab) => {
      @toggle_mark()
      @move_by(1)
    }
    :control(:shift_tab) => {
      @toggle_mark()
      @move_by(-1)
    }
    :control(:shift_up | :shift_down) => {}
  }

  if @typed != typed_before { @cursor = 0 }
}

fn Model.move_by(edit self, step: Int) {
  if 0 <= @cursor + step < @rows().size { @cursor += step }
}

fn Model.toggle_mark(edit self) {
  rows = @rows()
  path = rows.get(@cursor) else return
  if @marked.find(path) is some(at) { _ = @marked.remove(at) } else { @marked.push(path) }
}
