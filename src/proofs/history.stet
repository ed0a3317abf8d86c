// Why choosing a file never pushes it down the list.
part of history

// The paths that a run lists for some letters, from the top down. Only proofs and tests call this.
fn History.listed(self, location: Str, paths: List<Text>, now: Moment, query: Str) -> List<Text> {
  claim every path in result { paths.has(path) and score_of(path, query) is not none }
  claim every path in paths {
    if score_of(path, query) is not none { result.has(path) }
  }

  claim every j in 0..result.size {
    every i in 0..j {
      @belongs_above(location, paths, now, query, result[i], result[j])
    }
  }

  files = @favor(location, paths, now)
  hits = ranking.rank(files, query)

  prove every position, file in files {
    if score_of(file.path, query) is not none {
      any hit in hits { hit.file == position }
    }
  }

  hits.map(hit => files[hit.file].path)
}

spec fn score_of(path: Text, query: Str) -> Int? {
  matching.best_score(letters_of(path), letters_of(query))
}

// The order of the list, in terms of the paths and not their positions.
spec fn History.belongs_above(
  self,
  location: Str,
  paths: [Text],
  now: Moment,
  query: Str,
  path: Text,
  other: Text,
) -> Bool {
  points = (score_of(path, query) else 0) + boost_for(@age_of(location, path, now))
  other_points = (score_of(other, query) else 0) + boost_for(@age_of(location, other, now))
  if points != other_points { return points > other_points }
  if not letters_of(query).is_empty() and letters_of(path).size != letters_of(other).size {
    return letters_of(path).size < letters_of(other).size
  }

  @goes_before(location, paths, now, path, other)
}

// A choice makes its file no older, and no other file younger.
proof fn ages_after_choosing(
  earlier: History,
  later: History,
  chosen_in: Str,
  chosen: [Text],
  chosen_at: Moment,
  location: Str,
  now: Moment,
  path: Text,
) {
  require later.is_after_choosing(earlier, chosen_in, chosen, chosen_at), now >= chosen_at
  claim if not chosen.any(pick => absolute(chosen_in, pick) == absolute(location, path)) {
    later.age_of(location, path, now) >= earlier.age_of(location, path, now)
  } else if (earlier.chosen_at.get(absolute(location, path)) else chosen_at) <= chosen_at
      or now == chosen_at {
    later.age_of(location, path, now) <= earlier.age_of(location, path, now)
  }
}

// Whatever is typed, from whichever folder, a file that was chosen is still above each file that it
// would have been above without that choice, apart from those that were chosen along with it.
pub proof fn choosing_never_lowers_a_file(
  earlier: History,
  later: History,
  chosen_in: Str,
  chosen: [Text],
  chosen_at: Moment,
  location: Str,
  paths: List<Text>,
  now: Moment,
  query: Str,
  path: Text,
  other: Text,
) {
  require later.is_after_choosing(earlier, chosen_in, chosen, chosen_at)
  require chosen.any(pick => absolute(chosen_in, pick) == absolute(location, path))
  require not chosen.any(pick => absolute(chosen_in, pick) == absolute(location, other))
  require paths.all_distinct(each_path => each_path)

  // If the file had a date in the future, that would have come closer as time passed.
  require now >= chosen_at
  require if earlier.chosen_at.get(absolute(location, path)) is some(time) {
    time <= chosen_at or now == chosen_at
  }

  claim if earlier.listed(location, paths, now, query) returns without
      and later.listed(location, paths, now, query) returns rows {
    if appears_before(without, path, other) { appears_before(rows, path, other) }
  }

  if earlier.listed(location, paths, now, query) returns without
      and later.listed(location, paths, now, query) returns rows
      and appears_before(without, path, other) {
    // Both were listed, so they have the letters, and are still listed.
    prove without.has(path) and without.has(other)
    prove paths.has(path) and score_of(path, query) is not none
    prove paths.has(other) and score_of(other, query) is not none
    prove rows.has(path) and rows.has(other)

    // The chosen file belonged above the other.
    prove earlier.belongs_above(location, paths, now, query, path, other)

    // The chosen file is no older than it was.
    ages_after_choosing(earlier, later, chosen_in, chosen, chosen_at, location, now, path)

    // The other is no younger.
    ages_after_choosing(earlier, later, chosen_in, chosen, chosen_at, location, now, other)

    // So the other can't have passed it.
    prove not later.belongs_above(location, paths, now, query, other, path)
  }
}
