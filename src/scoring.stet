// Which letters a typed letter finds, and what finding them is worth.
import unicode

// A letter that directly follows the last one found. It's worth more than starting a word, so that
// "main" prefers main.c to my_app_is_new.c.
pub const run_points = 48

// A letter that starts the name of a file or a folder.
const name_start_points = 48

// A letter that starts any other word.
const word_start_points = 40

// Any letter in the file's own name, which is the part that people remember.
const file_name_points = 8

// A name may spell é as one code point, or as e and an accent. Either way it's the same letter.
pub fn composed(text: Str) -> Text { unicode.nfc(text) }

pub fn letters_of(text: Str) -> List<Char> {
  if text.is_ascii() { text.char_list() } else { composed(text).char_list() }
}

// A small letter also finds its capital. Anything else finds only itself.
pub fn finds(typed: Char, letter: Char) -> Bool {
  small = to_small(letter)
  if typed == letter or typed == small { return true }

  // Outside ASCII, a capital can have a second small letter, as Σ has ς beside σ.
  Int(typed) >= 128
    and small != letter
    and unicode.upper_char(typed) == letter
    and to_small(typed) == typed
}

fn to_small(letter: Char) -> Char {
  if Int(letter) < 128 { letter.lower_ascii() } else { unicode.lower_char(letter) }
}

// A mark, such as an accent or a joiner, is a part of the letter before it.
type Kind = small | capital | digit | separator | mark

fn kind_of(letter: Char) -> Kind {
  match letter {
    'a'..='z' => :small
    'A'..='Z' => :capital
    '0'..='9' => :digit
    _ if Int(letter) < 128 => :separator
    else => match unicode.category(letter) {
      :uppercase_letter | :titlecase_letter => :capital
      :lowercase_letter | :modifier_letter | :other_letter => :small
      // A byte that isn't UTF-8 is decoded as one of these, and is most likely a letter.
      :private_use => :small
      :decimal_number | :letter_number | :other_number => :digit
      :nonspacing_mark | :spacing_mark | :enclosing_mark | :format => :mark
      else => :separator
    }
  }
}

table starts_word(before: Kind, letter: Kind, is_before_small: Bool) -> Bool {
  _          | :separator or :mark | _    => false
  :separator | _                   | _    => true
  :small     | :capital            | _    => true
  :capital   | :capital            | true => true  // As in XMLParser.
  :digit     | :digit              | _    => false
  :digit     | _                   | _    => true
  _          | :digit              | _    => true
  _          | _                   | _    => false
}

fn starts_word_at(path: [Char], at: Size) -> Bool {
  require at < path.size

  before = path[..at].last_where(letter => kind_of(letter) != :mark) else '/'
  after = path[at + 1..].first_where(letter => kind_of(letter) != :mark) else '/'
  starts_word(kind_of(before), kind_of(path[at]), unicode.is_lower(after))
}

// Returns where the file's own name begins.
pub fn name_start(path: [Char]) -> Size {
  if path.find_last_where(letter => letter == '/') is some(slash) { slash + 1 } else { 0 }
}

// Returns what the letter at `at` earns by itself. The first letter that's found also pays a point
// for each letter from there to the path's end, which favors tight matches and short names.
pub fn letter_points(path: [Char], name_start: Size, at: Size, is_first: Bool) -> Int {
  require at < path.size

  start = if at == 0 or path[at - 1] == '/' {
    name_start_points
  } else if starts_word_at(path, at) {
    word_start_points
  } else {
    0
  }

  in_name = if at >= name_start { file_name_points } else { 0 }
  distance = if is_first { path.size - at } else { 0 }
  start + in_name - distance
}

expect finds('a', 'a') and finds('a', 'A') and finds('A', 'A') and finds('é', 'É')
expect not finds('A', 'a') and not finds('a', 'b') and not finds('e', 'é')

test "in ASCII, only a small letter finds anything but itself" {
  for typed in u8(0)..128 {
    for letter in u8(0)..128 {
      is_its_capital = typed is 'a'..='z' and letter == typed - 32
      expect finds(Char(typed), Char(letter)) == (typed == letter or is_its_capital)
    }
  }
}

test "each letter of a path earns its own points" {
  path = "ab/cD_e12".char_list()
  points = List.filled_by(path.size, at => letter_points(path, name_start(path), at, false))
  expect points == [48, 0, 0, 56, 48, 8, 48, 48, 8]
  expect letter_points(path, name_start(path), 3, true) == 56 - 6
}
