import ./ranking

const today = Moment.from_seconds(1_800_000_000)

fn History.boosts(self, location: Str, paths: List<Text>) -> List<(Text, Int)> {
  @favor(location, paths, today).map(file => (file.path, Int(file.boost)))
}

test "a choice fades, and counts for nothing after 30 days" {
  (age, boost) = each(
    (0s, 40),
    (59m, 40),
    (1h, 30),
    (23h, 30),
    (24h, 20),
    (167h, 20),
    (168h, 10),
    (719h, 10),
    (720h, 0),
  )
  var history = History {}
  history.remember("/top", ["a"], today - age)
  expect history.boosts("/top", ["a"]) == [("a", boost)]

  history.remember("/top", ["b"], today)
  expect history.chosen_at.get("/top/a") == today - age
}

test "the latest choice is first, and files that weren't chosen keep their order" {
  var history = History {}
  history.remember("/top", ["d", "gone"], today - 3m)
  history.remember("/top", ["b"], today - 2m)
  history.remember("/top", ["d"], today - 1m)
  expect history.boosts("/top", ["c", "b", "a", "d"]) == [("d", 40), ("b", 40), ("c", 0), ("a", 0)]
}

test "a choice counts from any folder, but only for that file" {
  var history = History {}
  history.remember("/top", ["src/a"], today)
  expect history.boosts("/top/src", ["a"]) == [("a", 40)]
  expect history.boosts("/", ["top/src/a"]) == [("top/src/a", 40)]
  expect history.boosts("/other", ["src/a"]) == [("src/a", 0)]
}

test "a choice that's dated in the future doesn't stay on top" {
  var history = History {}
  history.remember("/top", ["a"], today + day * 3650)
  history.remember("/top", ["b"], today - 2h)
  history.remember("/top", ["c"], today)
  expect history.boosts("/top", ["a", "b", "c"]) == [("c", 40), ("b", 30), ("a", 0)]
}

table Name | path: Str {
  short    | "ab"
  nested   | "a/b"
  apart    | "axxb"
  long     | "xx/ab"
  other    | "b"
}

fn History.row_of(self, name: Name, query: Str) -> Int? {
  files = @favor("/top", Name.all.map(each_name => copy each_name.path), today)
  ranking.rank(files, query).find_where(hit => files[hit.file].path == name.path)
}

test "choosing a file never moves it down the list" (earlier: List<(Name, u16)>, chosen: Name) {
  var history = History {}
  for (name, hours_ago) in earlier {
    history.remember("/top", [name.path], today - 1h * Int(hours_ago))
  }

  query = each("", "a", "ab", "b")
  before = history.row_of(chosen, query) else return
  history.remember("/top", [chosen.path], today)
  expect history.row_of(chosen, query) is some(after) and after <= before
}

// With so few letters, many paths tie.
table Letter | text: Str {
  a          | "a"
  b          | "b"
  capital_a  | "A"
  slash      | "/"
  wide       | "語"
}

type Word = List<Letter> where it.size <= 6
type Query = List<Letter> where it.size <= 2

// These are on each side of every step of the boost, and the last two are in the future.
const ages = [0s, 1s, 59m, 1h, 23h, 24h, 167h, 168h, 719h, 720h, 9000h, -1s, -9000h]

type AgeIndex = Int where 0 <= it < ages.size

fn spelled(letters: [Letter]) -> Text { letters.map(letter => letter.text).join("") }

test "among any paths, and whatever is typed, choosing a file never moves it down" (
  files: List<(Word, AgeIndex?)>,
  typed: Query,
  wait: AgeIndex,
) {
  var history = History {}, paths = List<Text>()
  for (word, age) in files {
    path = spelled(word) + "x"
    paths.push_unique(path)
    if age is some(index) { history.chosen_at["/top/{path}"] = today - ages[index] }
  }

  query = spelled(typed)
  for path in paths.first_items(8) {
    // A date in the future that's never replaced comes closer, so it's only compared today.
    is_future = history.chosen_at.get("/top/{path}") is some(time) and time > today
    now = if is_future { today } else { today + ages[wait].abs() }
    var later = copy history
    later.remember("/top", [path], today)

    without = history.listed("/top", paths, now, query)
    rows = later.listed("/top", paths, now, query)
    expect rows.sorted() == without.sorted()
    if without.find(path) is some(before) {
      expect rows.find(path) is some(after) and after <= before
    }
  }
}

test "a run whose clock is far behind doesn't wipe out the other choices" {
  var history = History {}
  history.remember("/top", ["a"], today - 1m)
  history.remember("/top", ["b"], Moment.epoch())
  expect history.boosts("/top", ["a"]) == [("a", 40)]
}

test "a run whose clock is far ahead doesn't wipe out the other choices" {
  var history = History {}
  history.remember("/top", ["a"], today - 1m)
  history.remember("/top", ["b"], today + day * 31)
  expect history.boosts("/top", ["a"]) == [("a", 40)]
}

test "choosing a file after the clock was set back doesn't move it down" {
  var history = History {}
  history.remember("/top", ["a"], today + 1m)
  history.remember("/top", ["b"], today + 2m)
  history.remember("/top", ["b"], today)
  expect history.boosts("/top", ["a", "b"]) == [("b", 40), ("a", 40)]
}
