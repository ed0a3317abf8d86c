// When each file was last chosen, and how much that counts for.
import json { Json }
import ./matching
import ./ranking { Boost, File }
import ./scoring { letters_of }

part proofs/history

const day = 24h
const favored_for = day * 30

// The keys are absolute paths, so a choice counts from whichever folder the picker is started in.
pub data History { chosen_at: Map<Text, Moment> = Map() }

pub History is Json { is_saved = true }

// At most, it's worth as much as one letter that starts a word. So it settles a close call, and
// doesn't bury a much better match.
fn boost_for(age: Duration) -> Boost {
  if age < 1h { return 40 }
  if age < day { return 30 }
  if age < day * 7 { return 20 }
  if age < favored_for { 10 } else { 0 }
}

fn absolute(location: Str, path: Str) -> Text { "{location.trim_suffix("/")}/{path}" }

// The chosen files have this date. Any other keeps its own, whatever the clock says.
spec fn History.is_after_choosing(
  self,
  earlier: History,
  location: Str,
  paths: [Text],
  now: Moment,
) -> Bool {
  every key: Text {
    @chosen_at.get(key)
      == if paths.any(path => absolute(location, path) == key) {
        some(now)
      } else {
        earlier.chosen_at.get(key)
      }
  }
}

// `paths` are relative to `location`, which is a folder's absolute path.
pub fn History.remember(edit self, location: Str, paths: [Text], now: Moment) {
  claim @is_after_choosing(old self, location, paths, now)

  // No date is dropped for being too old or too new, since it may be this run's clock that's wrong.
  for path in paths { @chosen_at[absolute(location, path)] = now }
}

// Returns how long ago a file was chosen, or `favored_for` if that wasn't recently. A date in
// the future counts by how far off it is, so that it can't outrank every real choice until then.
fn History.age_of(self, location: Str, path: Str, now: Moment) -> Duration {
  time = @chosen_at.get(absolute(location, path)) else return favored_for
  min((now - time).abs(), favored_for)
}

// The later choice goes first, and otherwise the path that was gathered first.
spec fn History.goes_before(
  self,
  location: Str,
  paths: [Text],
  now: Moment,
  path: Text,
  other: Text,
) -> Bool {
  age = @age_of(location, path, now)
  other_age = @age_of(location, other, now)
  age < other_age or (age == other_age and appears_before(paths, path, other))
}

// Returns a File for each path. The recently chosen come first, from the latest back, and the rest
// keep their order.
pub fn History.favor(self, location: Str, take paths: List<Text>, now: Moment) -> List<File> {
  claim is_permutation(result.map(file => file.path), paths)
  claim every file in result { file.boost == boost_for(@age_of(location, file.path, now)) }
  claim every j in 0..result.size {
    every i in 0..j {
      @goes_before(location, paths, now, result[i].path, result[j].path)
    }
  }

  var recent = List<(Duration, File)>(), others = List<File>()
  for at, path in take paths {
    invariant is_permutation(
      recent.map(entry => entry.1.path) + others.map(file => file.path),
      (old paths)[..at],
    )
    invariant every entry in recent {
      entry.0 == @age_of(location, entry.1.path, now)
        and entry.0 < favored_for
        and entry.1.boost == boost_for(entry.0)
    }

    invariant every file in others {
      @age_of(location, file.path, now) == favored_for and file.boost == 0
    }

    // Both lists are in the order that was gathered.
    invariant every j in 0..recent.size {
      every i in 0..j {
        appears_before(old paths, recent[i].1.path, recent[j].1.path)
      }
    }

    invariant every j in 0..others.size {
      every i in 0..j { appears_before(old paths, others[i].path, others[j].path) }
    }

    age = @age_of(location, path, now)
    if age < favored_for {
      recent.push((age, File { path, boost: boost_for(age) }))
    } else {
      others.push(File { path })
    }
  }

  recent.sort_by(((age, _)) => age)

  prove every j in 0..recent.size {
    every i in 0..j {
      if recent[i].0 == recent[j].0 {
        appears_before(old paths, recent[i].1.path, recent[j].1.path)
      }
    }
  }

  prove every entry in recent {
    entry.0 == @age_of(location, entry.1.path, now) and entry.0 < favored_for
  }

  spec rest = others.map(file => file.path)
  prove (recent.map(((_, file)) => file) + others).map(file => file.path)
    == recent.map(entry => entry.1.path) + rest
  recent.map(((_, file)) => file) + others
}
