// The picker's state, and what the user can do to it. It knows nothing of the screen or the disk.
import ./matching
import ./ranking { File, Hit, rank }

pub type Picker {
  pub readonly files: List<File>,
  pub readonly query: Text,
  // One for each row of the list.
  pub readonly hits: List<Hit>,
  pub readonly cursor: Size,
  // Positions in `files`, and not rows, so the filter can't disturb them. The oldest is first.
  pub readonly marks: List<Size>,
}

pub fn Picker.new(take files: List<File>) -> Picker {
  hits = rank(files, "")
  Picker { files, query: "", hits, cursor: 0, marks: [] }
}

// The list is always worked out afresh, so it can't depend on how the query was reached.
pub fn Picker.set_query(edit self, query: Str) {
  if query == @query { return }
  @query = query
  @hits = rank(@files, query)
  @cursor = 0
}

pub fn Picker.move_to(edit self, row: Size) {
  if row < @hits.size { @cursor = row }
}

pub fn Picker.move_down(edit self) { @move_to(@cursor + 1) }

pub fn Picker.move_up(edit self) {
  if @cursor > 0 { @move_to(@cursor - 1) }
}

// Marks the file under the cursor, or unmarks it.
pub fn Picker.toggle_mark(edit self) {
  if @hits.is_empty() { return }
  file = @hits[@cursor].file
  if @marks.has(file) { @marks.retain(marked => marked != file) } else { @marks.push(file) }
}

pub fn Picker.is_marked_at(self, row: Size) -> Bool {
  require row < @hits.size

  @marks.has(@hits[row].file)
}

// Returns how many of the marked files the filter hides.
pub fn Picker.hidden_mark_count(self) -> Int {
  letters = @query.char_list()
  @marks.count(file => matching.best_score(@files[file].path.char_list(), letters) is none)
}

pub fn Picker.path_at(self, row: Size) -> Str {
  require row < @hits.size

  @files[@hits[row].file].path
}

// Returns the positions of the characters to light up in a row's path.
pub fn Picker.highlights_at(self, row: Size) -> List<Size> {
  require row < @hits.size

  matching.best_places(@path_at(row).char_list(), @query.char_list())
    else panic("every listed path has the query's letters")
}

// Returns the paths that Enter would print: the marked ones, or else the one under the cursor.
pub fn Picker.selection(self) -> List<Text> {
  if not @marks.is_empty() { return @marks.map(file => @files[file].path) }
  if @hits.is_empty() { [] } else { [@path_at(@cursor)] }
}
