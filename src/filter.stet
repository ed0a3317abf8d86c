// Which paths a filter keeps.
import ./scoring { finds, letters_of }

pub data Filter {
  // Any one of these will do.
  choices: List<List<Char>>,
  at_start: Bool = false,
  at_end: Bool = false,
  // Keeps the paths that have none of the choices instead.
  is_negated: Bool = false,
}

// The choice is in the path from `start` on, unbroken, and touches each end that it has to.
spec fn Filter.is_place(self, path: [Char], choice: [Char], start: Int) -> Bool {
  0 <= start <= path.size - choice.size
    and (start == 0 or not @at_start)
    and (start + choice.size == path.size or not @at_end)
    and every i in 0..choice.size { finds(choice[i], path[start + i]) }
}

fn is_at(path: [Char], choice: [Char], start: Size) -> Bool {
  require start <= path.size - choice.size
  claim result == every i in 0..choice.size { finds(choice[i], path[start + i]) }

  for i, letter in choice {
    if not finds(letter, path[start + i]) { return false }
  }

  true
}

fn Filter.finds_choice(self, path: [Char], choice: [Char]) -> Bool {
  claim result == any start in 0..=path.size { @is_place(path, choice, start) }

  spare = Size.of(path.size - choice.size) else return false
  first = if @at_end { spare } else { 0 }
  last = if @at_start { 0 } else { spare }
  for start in first..last + 1 {
    if is_at(path, choice, start) { return true }
  }

  false
}

fn Filter.keeps(self, path: [Char]) -> Bool {
  @choices.any(choice => @finds_choice(path, choice)) != @is_negated
}

pub fn passes(path: Str, filters: [Filter]) -> Bool {
  claim result == every filter in filters {
    filter.is_negated != any choice in filter.choices {
      any start in 0..=letters_of(path).size { filter.is_place(letters_of(path), choice, start) }
    }
  }

  if filters.is_empty() { return true }

  letters = letters_of(path)
  filters.all(filter => filter.keeps(letters))
}
