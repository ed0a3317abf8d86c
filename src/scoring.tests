// Each has two letters or more. Some have an accent, a vowel sign or a joiner of their own.
const words = ["xml", "été", "e\u{301}te\u{301}", "мир", "auf\u{200c}lage"]
const words_without_case = ["資料", "काम", "12", "１２"]

// The last two are an emoji, with and without the mark that asks for color.
const separators = [
  "_",
  "-",
  ".",
  " ",
  "—",
  "’",
  "\u{a0}",
  "\u{3000}",
  "・",
  "（",
  "📁",
  "❤\u{fe0f}",
]

fn capitalized(word: Str) -> Text {
  first = unicode.first_graphemes(word, 1)
  unicode.upper(first) + word[first.size..]
}

// Returns each letter past the first that earns points for starting a word.
fn rewarded(name: Str) -> List<Size> {
  path = name.char_list()
  List
    .filled_by(path.size, at => Size(at))
    .filter(at => at > 0 and letter_points(path, path.size, at, false) > 0)
}

test "however two words are joined, the second one's start is rewarded, and nothing else is" {
  var all_words = words_without_case.map(word => copy word)
  for word in words {
    all_words.extend([copy word, capitalized(word), unicode.upper(word)])
  }

  for first in all_words {
    var joins = words.map(second => (copy first, capitalized(second)))
    for separator in separators {
      for second in all_words { joins.push((first + separator, second)) }
    }

    for (start, second) in joins {
      name = start + second
      expect (name, rewarded(name)) == (name, [start.char_count()])
    }
  }
}

test "in all of Unicode, a small letter finds its capital, and a capital finds only itself" {
  for code in u32(0)..0x110000 {
    letter = Char.of(code) else continue
    (small, capital) = (unicode.lower_char(letter), unicode.upper_char(letter))
    expect finds(small, letter)
    if small == letter {
      expect (letter, finds(letter, capital)) == (letter, true)
    } else {
      expect not finds(letter, small) and finds(letter, capital) == (letter == capital)
    }
  }
}
