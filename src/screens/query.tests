// What the list shows for letters and filters.
import unicode
import ../test_helpers/frames { listed }
import ../test_helpers/keys { backspace }
import ../test_helpers/samples { decoders }
import ../view { Screen }

const odd_names: List<Text> = ["!todo.txt", "my notes.txt", "mynotes.txt", "users.$id.tsx"]

fn listed_for(paths: List<Text>, query: Str) -> List<Text> {
  var screen = Screen(paths, size: (80, 12))
  listed(screen.press(query))
}

// Each of these but the first two and the last can also be spelled as several code points.
const composed_letters = "ae\u{e9}\u{e1}\u{c9}\u{1ec7}\u{439}\u{304c}\u{d55c}/".char_list()

type ComposedLetter = Int where 0 <= it < composed_letters.size
type Spelling = List<(ComposedLetter, Bool)> where it.size <= 6

test "typing narrows the list and lights the letters, and deleting brings it back" {
  var screen = Screen(["docs/naïve.md", "src/domain.c", "src/main.c"])
  before = listed(screen.press("m"))
  expect before == ["src/[m]ain.c", "docs/naïve.[m]d", "src/do[m]ain.c"]

  narrowed = screen.press("ai")
  expect listed(narrowed) == ["src/[mai]n.c", "src/do[mai]n.c"] and narrowed.text().contains("2/3")
  expect listed(screen.press("z")) == ["No path has those letters"]
  expect listed(screen.press(backspace.repeat(3))) == before
}

test "words are joined in the order typed" {
  expect listed_for(decoders, each("json dec", "jsondec"))
    == ["vendor/[json]/[dec]oder.c", "[json]/[dec]oder.py", "[json]/[dec]oder.pyi"]
  expect listed_for(decoders, "dec json") == ["No path has those letters"]
}

test "a space is only looked for after a backslash" {
  expect listed_for(odd_names, "my notes") == ["[mynotes].txt", "[my] [notes].txt"]
  expect listed_for(odd_names, `my\ notes`) == ["[my notes].txt"]
}

test "however a name's and a query's letters are spelled, the same rows and letters show" (
  names: [Spelling; 3],
  splits_query: Bool,
) {
  composed = names.map(name => name.map(((at, _)) => "{composed_letters[at]}").join("") + "z")
  mixed = names.map(
    name => name
        .map(((at, is_split)) => {
          letter = "{composed_letters[at]}"
          if is_split { unicode.nfd(letter) } else { letter }
        })
        .join("")
      + "z"
  )

  for letter in composed_letters {
    query = "{letter}z"
    var plain = Screen(composed), screen = Screen(mixed)
    rows = listed(screen.press(if splits_query { unicode.nfd(query) } else { query }))
    expect rows.map(row => unicode.nfc(row)) == listed(plain.press(query))

    // What's picked is spelled as it is on the disk.
    expect screen.app.picker.selection()
      == plain.app.picker.list.hits.first_items(1).map(hit => mixed[hit.file])
  }
}

test "a filter may stand anywhere, and lights nothing" {
  expect listed_for(decoders, each("dec 'json", "'json dec", "d 'json ec"))
    == ["vendor/json/[dec]oder.c", "json/[dec]oder.py", "json/[dec]oder.pyi"]
}

test "filters take paths away, and a bare sign takes none" {
  all: List<Text> = [
    "vendor/json/[dec]oder.c", "json/[dec]oder.py", "json/[dec]oder.pyi", "tests/test_[dec]oder.py",
  ]
  expect listed_for(decoders, each("dec", "dec !", "dec !^", "dec $")) == all
  expect listed_for(decoders, each("dec !test", "dec !test|")) == all[..3]
  expect listed_for(decoders, "dec !test|vendor") == all[1..3]
  expect listed_for(decoders, "dec !test|vendor .py$") == all[1..2]

  var screen = Screen(decoders)
  expect screen.press("dec !test|vendor").text().contains(" 2/6")
}

test "with filters but no letters, the order is that of an empty query" {
  expect listed_for(decoders, "^json !.pyi$") == ["json/decoder.py", "json/encoder.py"]
  expect listed_for(decoders, ".c|.md$") == ["README.md", "vendor/json/decoder.c"]
  expect listed_for(decoders, "^readme.md$") == ["README.md"]
}

test "a name that has a sign or a space in it can be found" {
  expect listed_for(odd_names, `'y\ n`) == ["my notes.txt"]
  expect listed_for(odd_names, `\!todo`) == ["[!todo].txt"]
  expect listed_for(odd_names, "!todo") == odd_names[1..]
  expect listed_for(odd_names, "$id") == ["users.[$id].tsx"]
  expect listed_for(odd_names, `users.\$`) == ["[users.$]id.tsx"]
  expect listed_for(odd_names, "users.$") == ["No path passes the filters"]
}

test "an empty list says whether the letters or the filters emptied it, and Enter does nothing" {
  (paths, query, message) = each(
    (decoders, "'JSON", "No path passes the filters"),
    (decoders, "dec 'zzz", "No path passes the filters"),
    (decoders, "zzz 'json", "No path has those letters"),
    (List<Text>(), "'json", "No files here"),
  )
  var screen = Screen(paths)
  expect listed(screen.press(query + "\r")) == [message] and not screen.session.has_quit()
}
