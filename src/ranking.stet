// Chooses and orders the files to show for a query.
import parallel
import ./matching

// The points that a file gets for having been chosen recently.
pub type Boost = u8

pub data File { path: Text, boost: Boost = 0 }

pub data Hit {
  // The file's position among all of the files.
  file: Size,
  // What its letters earned, plus its boost.
  points: Int,
  // Breaks a tie in favor of the shorter path.
  length: Size,
}

fn hit_for(file: File, position: Size, query: [Char]) -> Hit? {
  score = try matching.best_score(file.path.char_list(), query)

  // With nothing typed the list is for browsing, so it keeps the files' own order.
  Hit {
    file: position,
    points: score + file.boost,
    length: if query.is_empty() { 0 } else { file.path.size },
  }
}

// Returns the files that have the query's letters in order, with the best first.
pub fn rank(files: [File], query: Str) -> List<Hit> {
  letters = query.char_list()
  found = parallel.filled_by(files.size, position => hit_for(files[position], position, letters))
  var hits = found.filter_map(hit => hit)

  // Sorts are stable, so the later one decides, and the earlier one breaks its ties.
  hits.sort_by_int(hit => hit.length)
  hits.sort_by_int(hit => -hit.points)
  hits
}
