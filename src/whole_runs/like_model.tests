// Several runs in a row, compared with the plain picker of model.tests.
import random
import tasks
import server/scenarios { write_file }
import ../main { finish, project, start, with_files }
import ../model { Entry, Keys, Model }
import ../test_helpers/keys { ctrl_c, ctrl_g, esc }

// In order of their names, a folder at a time.
const names: List<Text> = [
  "A b", "a/Ab", "a/a", "a/b", "a b", "aa/b", "ab", "b/a", "b/É語", "bAb", "bb", "é/b",
]

const ignored_names: List<Text> = ["a/a", "aa/b", "bb"]

// How long after the last run one starts.
table Pause | time: Duration {
  moment    | 1s
  hours     | 2h
  days      | 50h
  weeks     | 400h
}

// A key that follows Enter or Ctrl-C is too late to count, unless Enter had nothing to pick.
table Ending | bytes: Str     | accepts: Bool {
  enter      | "\r\t{ctrl_c}" | true
  line_feed  | "\nb{ctrl_c}"  | true
  late_esc   | "\r{esc}b"     | true
  ctrl_c     | "{ctrl_c}\r"   | false
  escape     | esc            | false
}

data Visit { pause: Pause, keys: Keys, ending: Ending, print0: Bool }
type Visits = List<Visit> where it.size <= 3

// `ages` says how long ago each name was chosen.
fn favored(ages: Map<Text, Duration>) -> List<Entry> {
  names.sorted_by(name => min(ages.get(name) else 720h, 720h)).map(path => {
    age = ages.get(path) else 720h
    boost = 10 * [1h, 24h, 168h, 720h].count(limit => age < limit)
    Entry { path, boost, is_ignored: ignored_names.has(path) }
  })
}

fn expect_runs_like_model(visits: [Visit]) {
  for name in names { write_file("files/{name}", "") }
  write_file("files/.git/info/exclude", "/a/a\naa/\nbb")

  var ages = Map<Text, Duration>()
  for visit in visits {
    _ = tasks.sleep(visit.pause.time)
    for _, edit age in ages { age += visit.pause.time }

    var expected = Model { files: favored(ages) }
    for key in visit.keys { expected.press(key) }
    chosen = if visit.ending.accepts { expected.selection() } else { [] }
    for path in chosen { ages[path] = 0s }

    (flag, terminator) = if visit.print0 { ("-0", "\0") } else { ("", "\n") }
    keys = model.bytes(visit.keys) + visit.ending.bytes
    (code, printed) = finish(start("files {flag}"), keys)
    expect printed == chosen.map(path => "files/{path}{terminator}").join("")
    expect code == if chosen.is_empty() { 130 } else { 0 }
  }

  // Marking every row prints the whole list, in the order that those runs have left it in.
  shows_ignored = visits.any(visit => visit.keys.has(:control(:ctrl_g)))
  rows = Model { files: favored(ages), shows_ignored }.counted()
  expect finish(start("files"), ctrl_g.repeat(Int(shows_ignored)) + "\t".repeat(rows.size) + "\r")
    == (0, rows.map(file => "files/{file.path}\n").join(""))
}

fn busy_visit(edit rng: random.Rng, toggles: Bool) -> Keys {
  keys = model.busy_keys(edit rng, 8)
  if toggles { copy model.with_toggles(edit rng, keys)[..8] } else { keys }
}

test "run after run, any keys print what a plain picker would" (visits: Visits) with scenarios {
  with_files(project, () => expect_runs_like_model(visits))
}

test "busy runs, which mark several files, print what a plain picker would" with scenarios {
  var rng = random.new(u64(each(0..12)))
  toggles = each(false, true)
  visits = List.filled_by(5, _ => Visit {
    pause: Pause.all[rng.below(Pause.all.size)],
    keys: busy_visit(edit rng, toggles),
    ending: if rng.below(4) == 0 { :ctrl_c } else { :enter },
    print0: rng.below(2) == 0,
  })

  with_files(project, () => expect_runs_like_model(visits))
}
