import ./model

fn score(path: Str, query: Str) -> Int {
  best_score(path.char_list(), query.char_list()) else panic("{query} isn't in {path}")
}

// Returns the path with the letters that were found in brackets.
fn lit(path: Str, query: Str) -> Text? {
  places = try best_places(path.char_list(), query.char_list())
  var shown = ""
  for at, letter in path.char_list() {
    shown.add(if places.has(at) { "[{letter}]" } else { "{letter}" })
  }

  shown.replace("][", "")
}

test "the best letters are found, and not just the first" {
  expect lit("domain/main.c", "main") == "domain/[main].c"
  expect lit("buffer_fill_policy.rs", "fp") == "buffer_[f]ill_[p]olicy.rs"
  expect lit("src/fuzzyFilePicker.ts", "ffp") == "src/[f]uzzy[F]ile[P]icker.ts"
  expect lit("test/test.c", "test") == "test/[test].c"
  expect lit("Été/naïve.txt", "éï") == "[É]té/na[ï]ve.txt"
  expect lit("abc", "") == "abc"
}

expect lit("abc", each("ba", "aa", "abcd", "A", "a c")) is none

test "runs beat word starts, which beat scattered letters" {
  expect score("main.c", "main") > score("my_app_is_new.c", "main")
  expect score("my_app_is_new.c", "main") > score("submarine.c", "main")
  expect score("xabx", "ab") > score("xaxb", "ab")
  expect score("x_ax", "a") > score("xxax", "a")
}

// With so few letters, most queries can be placed in several ways.
table Letter | char: Char {
  a          | 'a'
  b          | 'b'
  capital_a  | 'A'
  slash      | '/'
  dash       | '-'
  one        | '1'
  accent     | 'É'
}

type ShortPath = List<Letter> where it.size <= 12
type ShortQuery = List<Letter> where it.size <= 4

// Returns every way to place the query in the first `limit` letters of the path.
fn all_places(path: [Char], limit: Int, query: [Char]) -> List<List<Size>> {
  last = query.last() else return [[]]
  var ways = List<List<Size>>()
  for at in 0..limit {
    if not finds(last, path[at]) { continue }
    for way in all_places(path, at, query[..query.size - 1]) { ways.push(way + [at]) }
  }

  ways
}

fn add_up(path: [Char], places: [Size]) -> Int {
  var total = 0
  for index, at in places {
    total += letter_points(path, scoring.name_start(path), at, index == 0)
    if index > 0 and places[index - 1] + 1 == at { total += run_points }
  }

  total
}

test "the best score agrees with trying every way to place the letters" (
  letters: ShortPath,
  typed: ShortQuery,
) {
  path = letters.map(letter => letter.char)
  query = typed.map(letter => letter.char)
  ways = all_places(path, path.size, query)
  best = ways.map(way => add_up(path, way)).max()
  expect best_score(path, query) == best

  places = best_places(path, query)
  expect places.map(way => add_up(path, way)) == best
  if places is some(way) { expect ways.has(way) }
}

test "in every path of three letters, each letter earns what the plain picker gives it" {
  letters = model.Letter.all
  for first in letters {
    for second in letters {
      for third in letters {
        path = [first.char, second.char, third.char]
        for at in 0..path.size { expect add_up(path, [at]) == model.points(path, [at]) }
      }
    }
  }
}
