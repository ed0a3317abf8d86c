// Finds the best way to place a query's letters in a path, in order.
//
// It reads the path once, and keeps a column that has a Cell for each number of letters placed.
// `best_score` needs only the last column. `best_places` keeps them all, and walks back.
import ./scoring { finds, letter_points, run_points }

// The most that some letters of the query can earn in the part of the path that has been read.
// Each is none if there's no way to place them.
data Cell {
  anywhere: Int?,
  // With the last of them on the letter that was just read.
  at_end: Int?,
}

fn higher(a: Int?, b: Int?) -> Int? {
  first = a else return b
  max(first, b else return a)
}

// Returns the most that these letters can earn if another is placed right after what's been read.
fn Cell.before_next(self) -> Int? {
  higher(@anywhere, @at_end.map(points => points + run_points))
}

fn first_column(query: [Char]) -> List<Cell> {
  var column = List.filled(query.size + 1, Cell { anywhere: none, at_end: none })
  column[0].anywhere = 0
  column
}

// Reads the path's letter at `at`.
fn advance(edit column: [Cell], path: [Char], name_start: Size, at: Size, query: [Char]) {
  require column.size == query.size + 1, at < path.size

  // Going backward, each cell is read before it's overwritten.
  for placed in reverse 0..query.size {
    var at_end: Int? = none
    if finds(query[placed], path[at]) and column[placed].before_next() is some(points) {
      at_end = points + letter_points(path, name_start, at, placed == 0)
    }

    column[placed + 1] = Cell { anywhere: higher(column[placed + 1].anywhere, at_end), at_end }
  }
}

// Most paths fail this test, which is much quicker than scoring them.
fn has_in_order(path: [Char], query: [Char]) -> Bool {
  var found = 0
  for letter in path {
    if found < query.size and finds(query[found], letter) { found += 1 }
  }

  found == query.size
}

// Returns the most that the query can earn in the path, or none if its letters aren't there in
// order.
pub fn best_score(path: [Char], query: [Char]) -> Int? {
  if not has_in_order(path, query) { return none }

  name_start = scoring.name_start(path)
  var column = first_column(query)
  for at in 0..path.size { advance(edit column, path, name_start, at, query) }
  column[query.size].anywhere
}

// Returns where each of the query's letters goes in the path, to earn `best_score`.
pub fn best_places(path: [Char], query: [Char]) -> List<Size>? {
  name_start = scoring.name_start(path)
  var column = first_column(query)
  var columns: List<List<Cell>> = [column]
  for at in 0..path.size {
    advance(edit column, path, name_start, at, query)
    columns.push(column)
  }

  if column[query.size].anywhere is none { return none }
  places_within(columns, query.size, path.size, must_reach_end: false)
}

// Returns the best places for the first `count` letters of the query among the first `limit` of the
// path.
fn places_within(
  columns: [List<Cell>],
  count: Size,
  limit: Size,
  must_reach_end: Bool,
) -> List<Size> {
  if count == 0 { return [] }

  var end = limit
  while not must_reach_end and columns[end][count].at_end != columns[end][count].anywhere {
    end -= 1
  }

  before = columns[end - 1][count - 1]
  is_run = before.before_next() != before.anywhere
  places_within(columns, count - 1, end - 1, is_run) + [end - 1]
}
