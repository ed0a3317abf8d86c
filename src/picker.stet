// The picker's state, and what the user can do to it. It knows nothing of the screen or the disk.
import ./matching
import ./ranking { File, Hit, rank }

pub type Picker {
  pub readonly files: List<File>,
  pub readonly query: Text,
  // One for each row of the list.
  pub readonly hits: List<Hit>,
  pub readonly cursor: Size,
}

pub fn Picker.new(take files: List<File>) -> Picker {
  hits = rank(files, "")
  Picker { files, query: "", hits, cursor: 0 }
}

// The list is always worked out afresh, so it can't depend on how the query was reached.
pub fn Picker.set_query(edit self, query: Str) {
  if query == @query { return }
  @query = query
  @hits = rank(@files, query)
  @cursor = 0
}

pub fn Picker.move_to(edit self, row: Size) {
  if row < @hits.size { @cursor = row }
}

pub fn Picker.path_at(self, row: Size) -> Str {
  require row < @hits.size

  @files[@hits[row].file].path
}

// Returns the positions of the characters to light up in a row's path.
pub fn Picker.highlights_at(self, row: Size) -> List<Size> {
  require row < @hits.size

  matching.best_places(@path_at(row).char_list(), @query.char_list())
    else panic("every listed path has the query's letters")
}

// Returns the paths that Enter would print.
pub fn Picker.selection(self) -> List<Text> {
  if @hits.is_empty() { [] } else { [@path_at(@cursor)] }
}
