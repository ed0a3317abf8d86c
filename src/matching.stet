// Finds the best way to place a query's letters in a path, in order.
//
// It reads the path once, and keeps a column that has a Cell for each number of letters placed.
// `best_score` needs only the last column. `best_places` keeps them all, and walks back.
import ./scoring { finds, letter_points, run_points }

part proofs/matching

// Each letter of the query has a place in the path that it finds, and the places are in order.
pub spec fn is_placement(path: [Char], query: [Char], places: [Size]) -> Bool {
  places.size == query.size
    and every i in 0..places.size { places[i] < path.size and finds(query[i], path[places[i]]) }
    and every i in 1..places.size { places[i - 1] < places[i] }
}

// The score of the letters at these places.
pub spec fn earned(path: [Char], places: [Size]) -> Int {
  at = places.last() else return 0
  if at >= path.size { return 0 }

  before = places[..places.size - 1]
  run = if before.last() is some(previous) and previous + 1 == at { run_points } else { 0 }
  earned(path, before) + run + letter_points(path, scoring.name_start(path), at, before.size == 0)
}

// The most that some letters of the query can earn in the part of the path that has been read.
// Each is none if there's no way to place them.
data Cell {
  anywhere: Int?,
  // With the last of them on the letter that was just read.
  at_end: Int?,
}

fn higher(a: Int?, b: Int?) -> Int? {
  first = a else return b
  max(first, b else return a)
}

// Returns the most that these letters can earn if another is placed right after what's been read.
fn Cell.before_next(self) -> Int? {
  higher(@anywhere, @at_end.map(points => points + run_points))
}

fn first_column(query: [Char]) -> List<Cell> {
  claim result.size == query.size + 1
  claim every count, cell in result {
    cell.at_end is none and cell.anywhere == if count == 0 { some(0) } else { none }
  }

  var column = List.filled(query.size + 1, Cell { anywhere: none, at_end: none })
  column[0].anywhere = 0
  column
}

// Reads the path's letter at `at`.
fn advance(edit column: [Cell], path: [Char], name_start: Size, at: Size, query: [Char]) {
  require column.size == query.size + 1, at < path.size
  proved require name_start == scoring.name_start(path), is_column(column, path, query, at)
  claim is_column(column, path, query, at + 1)

  // Going backward, each cell is read before it's overwritten.
  for placed in reverse 0..query.size {
    invariant every count in 0..=query.size {
      is_cell(column[count], path, query, count, if count > placed { at + 1 } else { at })
    }

    var at_end: Int? = none
    if finds(query[placed], path[at]) and column[placed].before_next() is some(points) {
      at_end = points + letter_points(path, name_start, at, placed == 0)
    }

    column[placed + 1] = Cell { anywhere: higher(column[placed + 1].anywhere, at_end), at_end }
  }
}

// Most paths fail this test, which is much quicker than scoring them.
fn has_in_order(path: [Char], query: [Char]) -> Bool {
  claim result == (best(path, query, query.size, path.size).anywhere is not none)

  var found = 0
  for at, letter in path {
    invariant every count in 0..=query.size {
      (best(path, query, count, at).anywhere is not none) == (count <= found)
    }

    if found < query.size and finds(query[found], letter) { found += 1 }
  }

  found == query.size
}

// Returns the most that the query can earn in the path, or none if its letters aren't there in
// order.
pub fn best_score(path: [Char], query: [Char]) -> Int? {
  claim result == best(path, query, query.size, path.size).anywhere

  if not has_in_order(path, query) { return none }

  name_start = scoring.name_start(path)
  var column = first_column(query)
  for at in 0..path.size { advance(edit column, path, name_start, at, query) }

  column[query.size].anywhere
}

// Returns where each of the query's letters goes in the path, to earn `best_score`.
pub fn best_places(path: [Char], query: [Char]) -> List<Size>? {
  claim match result {
    some(places) =>
      is_placement(path, query, places) and best_score(path, query) == earned(path, places)
    none => best_score(path, query) is none
  }

  name_start = scoring.name_start(path)
  var column = first_column(query)
  var columns: List<List<Cell>> = [column]
  for at in 0..path.size {
    // There's a column for each number of letters read, and `column` is the latest.
    invariant is_column(column, path, query, at) and columns.size == at + 1

    advance(edit column, path, name_start, at, query)
    columns.push(column)
  }

  if column[query.size].anywhere is none { return none }
  places_within(path, query, columns, query.size, path.size, must_reach_end: false)
}

// Returns the best places for the first `count` letters of the query among the first `limit` of the
// path.
fn places_within(
  path: [Char],
  query: [Char],
  columns: [List<Cell>],
  count: Size,
  limit: Size,
  must_reach_end: Bool,
) -> List<Size> {
  spec cell = best(path, query, count, limit)
  spec goal = if must_reach_end { cell.at_end } else { cell.anywhere }
  proved require count <= query.size, limit <= path.size, columns.size == path.size + 1
  proved require every at in 0..=path.size { is_column(columns[at], path, query, at) }
  proved require goal is not none
  claim is_placement(path, query[..count], result) and goal == earned(path, result)
  claim if result.last() is some(last) {
    last < limit and (last + 1 == limit) == (goal == cell.at_end)
  }

  if count == 0 { return [] }

  var end = limit
  while not must_reach_end and columns[end][count].at_end != columns[end][count].anywhere {
    invariant end <= limit and best(path, query, count, end).anywhere == cell.anywhere
    invariant if end < limit { not must_reach_end and cell.at_end != cell.anywhere }

    end -= 1
  }

  before = columns[end - 1][count - 1]
  is_run = before.before_next() != before.anywhere
  places_within(path, query, columns, count - 1, end - 1, is_run) + [end - 1]
}

// No other way to place the letters earns more. So a path that has them always gets a score.
pub proof fn nothing_beats_best_score(path: [Char], query: [Char], places: [Size]) {
  require is_placement(path, query, places)
  claim best_score(path, query) is some(score) and earned(path, places) <= score

  best_is_a_bound(path, query, places, path.size)
}
