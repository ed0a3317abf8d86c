// What a Cell should hold, and why that's the best of all the ways to place the letters.
part of matching

spec data Best { anywhere: Int?, at_end: Int? }

spec fn larger(a: Int?, b: Int?) -> Int? {
  first = a else return b
  second = b else return a
  max(first, second)
}

// The Cell for the first `count` letters of the query, once `limit` letters of the path are read.
spec fn best(path: [Char], query: [Char], count: Int, limit: Int) -> Best {
  claim if result.at_end is some(points) { result.anywhere is some(most) and points <= most }
  decreases limit

  if count <= 0 { return Best { anywhere: 0, at_end: none } }
  if not (0 < limit <= path.size and count <= query.size) {
    return Best { anywhere: none, at_end: none }
  }

  before = best(path, query, count - 1, limit - 1)
  in_run: Int? = if before.at_end is some(points) { points + run_points } else { none }
  at_end: Int? = if finds(query[count - 1], path[limit - 1])
      and larger(before.anywhere, in_run) is some(points) {
    points + letter_points(path, scoring.name_start(path), limit - 1, count == 1)
  } else {
    none
  }

  Best { anywhere: larger(best(path, query, count, limit - 1).anywhere, at_end), at_end }
}

spec fn is_cell(cell: Cell, path: [Char], query: [Char], count: Int, limit: Int) -> Bool {
  expected = best(path, query, count, limit)
  cell.anywhere == expected.anywhere and cell.at_end == expected.at_end
}

spec fn is_column(column: [Cell], path: [Char], query: [Char], limit: Int) -> Bool {
  column.size == query.size + 1
    and every count in 0..=query.size { is_cell(column[count], path, query, count, limit) }
}

// `places` is any way to place the first few letters of the query before `limit`.
proof fn best_is_a_bound(path: [Char], query: [Char], places: [Size], limit: Int) {
  require places.size <= query.size, 0 <= limit <= path.size
  require is_placement(path, query[..places.size], places)
  require if places.last() is some(last) { last < limit }
  claim best(path, query, places.size, limit).anywhere is some(most)
    and earned(path, places) <= most
  claim if places.last() is some(last) and last + 1 == limit {
    best(path, query, places.size, limit).at_end is some(most) and earned(path, places) <= most
  }

  decreases limit

  if places.last() is some(last) {
    if last + 1 == limit {
      best_is_a_bound(path, query, places[..places.size - 1], limit - 1)
    } else {
      best_is_a_bound(path, query, places, limit - 1)
    }
  }
}
