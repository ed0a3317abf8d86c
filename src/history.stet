// When each file was last chosen, and how much that counts for.
import json { Json }
import ./ranking { Boost, File }

const day = 24h
const remembered_for = day * 30

// The keys are absolute paths, so a choice counts from whichever folder the picker is started in.
pub data History { chosen_at: Map<Text, Moment> = Map() }

pub History is Json { is_saved = true }

// At most, it's worth as much as one letter that starts a word. So it settles a close call, and
// doesn't bury a much better match.
fn boost_for(age: Duration) -> Boost {
  if age < 1h { return 40 }
  if age < day { return 30 }
  if age < day * 7 { return 20 }
  if age < remembered_for { 10 } else { 0 }
}

fn absolute(folder: Str, path: Str) -> Text { "{folder.trim_suffix("/")}/{path}" }

// `paths` are relative to `folder`, which is absolute.
pub fn History.remember(edit self, folder: Str, paths: [Text], now: Moment) {
  // These files get this date. Any other keeps its own, until that's 30 days past.
  claim every key: Text {
    @chosen_at.get(key)
      == if paths.any(path => absolute(folder, path) == key) {
        some(now)
      } else if (old @chosen_at).get(key) is some(time) and now - time < 720h {
        some(time)
      } else {
        none
      }
  }

  // A date in the future is kept as it is, since it may be this run's clock that's wrong.
  @chosen_at.retain((_, time) => now - time < remembered_for)
  for path in paths { @chosen_at[absolute(folder, path)] = now }
}

// Returns how long ago a file was chosen, or `remembered_for` if that wasn't recently. A date in
// the future counts by how far off it is, so that it can't outrank every real choice until then.
fn History.age_of(self, folder: Str, path: Str, now: Moment) -> Duration {
  time = @chosen_at.get(absolute(folder, path)) else return remembered_for
  min((now - time).abs(), remembered_for)
}

// Returns a File for each path. The recently chosen come first, from the latest back, and the rest
// keep their order.
pub fn History.favor(self, folder: Str, take paths: List<Text>, now: Moment) -> List<File> {
  var recent = List<(Duration, File)>(), others = List<File>()
  for path in take paths {
    age = @age_of(folder, path, now)
    if age < remembered_for {
      recent.push((age, File { path, boost: boost_for(age) }))
    } else {
      others.push(File { path })
    }
  }

  recent.sort_by(((age, _)) => age)
  recent.map(((_, file)) => file) + others
}
