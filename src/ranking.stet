// Chooses and orders the files to show for a query.
import parallel
import ./matching
import ./scoring { letters_of }

// The points that a file gets for having been chosen recently.
pub type Boost = u8

pub data File { path: Text, boost: Boost = 0 }

pub data Hit {
  // The file's position among all of the files.
  file: Size,
  // What its letters earned, plus its boost. The range lets a sort negate it.
  points: Int where it > Int.min_value(),
  // Breaks a tie in favor of the shorter path.
  length: Size,
}

pub spec fn is_hit(files: [File], query: Str, hit: Hit) -> Bool {
  hit.file < files.size
    and matching.best_score(letters_of(files[hit.file].path), letters_of(query)) is some(score)
    and hit.points == score + files[hit.file].boost
}

// More points come first. A tie goes to the shorter path if anything is typed, and then to the
// earlier file.
pub spec fn outranks(files: [File], query: Str, hit: Hit, other: Hit) -> Bool {
  if hit.file >= files.size or other.file >= files.size { return false }
  if hit.points != other.points { return hit.points > other.points }

  length = letters_of(files[hit.file].path).size
  other_length = letters_of(files[other.file].path).size
  if not letters_of(query).is_empty() and length != other_length {
    length < other_length
  } else {
    hit.file < other.file
  }
}

fn hit_for(file: File, position: Size, query: [Char]) -> Hit? {
  path = letters_of(file.path)
  score = try matching.best_score(path, query)

  // With nothing typed the list is for browsing, so it keeps the files' own order.
  Hit {
    file: position,
    points: score + file.boost,
    length: if query.is_empty() { 0 } else { path.size },
  }
}

// Returns the files that have the query's letters in order, with the best first.
pub fn rank(files: [File], query: Str) -> List<Hit> {
  // Every hit has the letters, and every file that has them is a hit, just once.
  claim every hit in result { is_hit(files, query, hit) }
  claim every position, file in files {
    if matching.best_score(letters_of(file.path), letters_of(query)) is not none {
      result.count(hit => hit.file == position) == 1
    }
  }

  // Each row outranks every row below it, so the points never rise.
  claim every row in 0..result.size {
    every above in 0..row { outranks(files, query, result[above], result[row]) }
  }

  letters = letters_of(query)
  found = parallel.filled_by(files.size, position => hit_for(files[position], position, letters))
  var hits = found.filter_map(hit => hit)
  prove every position, entry in found {
    if entry is some(hit) { hit.file == position }
  }

  prove every i in 0..hits.size {
    every j in 0..i { hits[j].file < hits[i].file }
  }

  // Sorts are stable, so the later one decides, and the earlier one breaks its ties.
  hits.sort_by_int(hit => hit.length)
  hits.sort_by_int(hit => -hit.points)

  prove every i in 0..hits.size {
    every j in 0..i {
      if hits[j].points == hits[i].points {
        hits[j].length < hits[i].length
          or (hits[j].length == hits[i].length and hits[j].file < hits[i].file)
      }
    }
  }

  hits
}
