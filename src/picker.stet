// The picker's state, and what the user can do to it. It knows nothing of the screen or the disk.
import ./filter { passes }
import ./matching
import ./query_syntax
import ./ranking { File, rank }
import ./scoring { letters_of }
import ./shortlist { Shortlist, matches_query }

pub type Picker {
  // With the ignored ones only while they're shown.
  pub readonly files: List<File>,
  pub readonly shows_ignored: Bool = false,
  // What `files` becomes when that's toggled, or none until the ignored files have been gathered.
  pub readonly other_files: List<File>? = none,
  // As it was typed.
  pub readonly query: Text,
  pub readonly list: Shortlist,
  pub readonly cursor: Size,
  // Paths, and not rows or positions, so no change to the list can disturb them. The oldest is
  // first.
  pub readonly marks: List<Text>,
  // The marks that aren't among `files`, because Ctrl-G has taken them out. Without this,
  // `hidden_mark_count` would have to search the files for each mark.
  absent_marks: Set<Text> = Set(),
}
  // The user's rules come first. A file is listed just if it has the letters and passes the
  // filters.
  claim every position, file in @files {
    @list.hits.any(hit => hit.file == position) == matches_query(file.path, @list.query)
  }

  // Each row has the points that its file earns.
  claim every hit in @list.hits { ranking.is_hit(@files, @list.query.letters, hit) }

  // The list is the one for the letters alone, less the paths that fail a filter. So it depends on
  // nothing but the files and the query.
  claim @list.query == query_syntax.parse(@query)
  claim @list.hits == rank(@files, @list.query.letters)
    .filter(hit => passes(@files[hit.file].path, @list.query.filters))

  // The cursor is on a row, if there is one.
  claim @cursor < @list.hits.size or @cursor == 0

  // Every mark names a file that was gathered, whether that's shown or out, and none is repeated.
  claim every path in @marks { @marks.count_of(path) == 1 }
  claim every path in @marks {
    has_path(@files, path) or (@other_files is some(others) and has_path(others, path))
  }

  // Neither set of files ever changes. They only trade places.
  claim @other_files is not none or not @shows_ignored
  claim every method {
    if @shows_ignored == old @shows_ignored {
      @files == old @files and (old @other_files is none or @other_files == old @other_files)
    } else {
      old @other_files == some(@files) and @other_files == some(old @files)
    }
  }

  // The rest are only steps of the proofs: what's kept to save time is never out of date.
  claim @list.is_for(@files)
  claim every path: Text {
    @absent_marks.has(path) == (@marks.has(path) and not has_path(@files, path))
  }

spec fn has_path(files: [File], path: Text) -> Bool { files.any(file => file.path == path) }

pub fn Picker.new(take files: List<File>) -> Picker {
  claim result.files == files and result.query == "" and result.marks.is_empty()
  claim result.cursor == 0 and not result.shows_ignored and result.other_files is none

  var list = Shortlist.empty()
  list.update(files, query_syntax.parse(""), has_new_files: true)
  Picker { files, query: "", list, cursor: 0, marks: [] }
}

pub fn Picker.set_query(edit self, query: Str) {
  claim @query == query and @marks == old @marks and @shows_ignored == old @shows_ignored
  claim @cursor == if query == old @query { old @cursor } else { 0 }

  if query == @query { return }

  @query = query
  @list.update(@files, query_syntax.parse(query), has_new_files: false)
  @cursor = 0
}

// Takes all of the files, ignored or not, for `toggle_ignored` to show.
pub fn Picker.set_all_files(edit self, take all_files: List<File>) {
  require @other_files is none
  claim identical(self, Picker { ..old self, other_files: all_files })

  @other_files = all_files
}

spec fn Picker.is_after_toggling(self, earlier: Picker) -> Bool {
  @shows_ignored != earlier.shows_ignored
    and earlier.other_files == some(@files)
    and @other_files == some(earlier.files)
    and @query == earlier.query
    and @marks == earlier.marks
    and @cursor == 0
}

// Shows the ignored files, or takes them out again.
pub fn Picker.toggle_ignored(edit self) {
  require @other_files is not none
  claim @is_after_toggling(old self)

  edit other = @other_files else panic("the ignored files have been gathered")
  swap(edit @files, edit other)
  @shows_ignored = not @shows_ignored
  @list.update(@files, @list.query, has_new_files: true)
  @absent_marks = not_among(@files, @marks)
  @cursor = 0
}

fn not_among(files: [File], paths: [Text]) -> Set<Text> {
  claim every path: Text {
    result.has(path) == (paths.has(path) and not has_path(files, path))
  }

  var absent = Set.of(paths)
  for file in files { absent.swap_remove(file.path) }
  absent
}

pub fn Picker.move_to(edit self, row: Size) {
  claim @query == old @query and @marks == old @marks and @shows_ignored == old @shows_ignored
  claim @cursor == if row < @list.hits.size { row } else { old @cursor }

  if row < @list.hits.size { @cursor = row }
}

pub fn Picker.move_down(edit self) {
  claim @query == old @query and @marks == old @marks and @shows_ignored == old @shows_ignored
  claim @cursor == max(min(old @cursor + 1, @list.hits.size - 1), 0)

  @move_to(@cursor + 1)
}

pub fn Picker.move_up(edit self) {
  claim @query == old @query and @marks == old @marks and @shows_ignored == old @shows_ignored
  claim @cursor == max(old @cursor - 1, 0)

  if @cursor > 0 { @move_to(@cursor - 1) }
}

// Marks the file under the cursor, or unmarks it.
pub fn Picker.toggle_mark(edit self) {
  claim @query == old @query and @cursor == old @cursor and @shows_ignored == old @shows_ignored
  claim every path: Text {
    is_under_cursor = @cursor < @list.hits.size and @file_at(@cursor).path == path
    @marks.has(path) == ((old @marks).has(path) != is_under_cursor)
  }

  // A new mark goes last, and taking one away leaves the others in their order.
  claim @marks == match @list.hits.get(@cursor).map(hit => @files[hit.file].path) {
    none => old @marks
    some(path) if (old @marks).has(path) => (old @marks).filter(marked => marked != path)
    some(path) => old @marks + [path]
  }

  if @list.hits.is_empty() { return }
  path = copy @path_at(@cursor)
  if @marks.has(path) { @marks.retain(marked => marked != path) } else { @marks.push(path) }
}

fn Picker.file_at(self, row: Size) -> read File {
  require row < @list.hits.size
  claim result == @files[@list.hits[row].file]

  @files[@list.hits[row].file]
}

pub fn Picker.is_marked_at(self, row: Size) -> Bool {
  require row < @list.hits.size

  @marks.has(@path_at(row))
}

// Returns how many of the marked files the letters, the filters or the ignore rules hide.
pub fn Picker.hidden_mark_count(self) -> Int {
  claim result == @marks.count(path => not @list.hits.any(hit => @files[hit.file].path == path))

  // This runs for every frame. Matching a few marks again is much quicker than looking for them in
  // a list that may have a million rows.
  letters = letters_of(@list.query.letters)
  @marks.count(
    path => @absent_marks.has(path)
      or not passes(path, @list.query.filters)
      or matching.best_score(letters_of(path), letters) is none
  )
}

pub fn Picker.path_at(self, row: Size) -> Str {
  require row < @list.hits.size
  claim matching.best_score(letters_of(result), letters_of(@list.query.letters)) is not none

  @file_at(row).path
}

// Returns which of `letters_of` a row's path to light up.
pub fn Picker.highlights_at(self, row: Size) -> List<Size> {
  require row < @list.hits.size
  spec file = @file_at(row)
  claim matching.is_placement(letters_of(file.path), letters_of(@list.query.letters), result)
  claim matching.earned(letters_of(file.path), result) + file.boost == @list.hits[row].points

  matching.best_places(letters_of(@path_at(row)), letters_of(@list.query.letters))
    else panic("every listed path has the query's letters")
}

// Returns the paths that Enter would print: the marked ones, or else the one under the cursor.
pub fn Picker.selection(self) -> List<Text> {
  claim if not @marks.is_empty() {
    result == @marks
  } else if not @list.hits.is_empty() {
    result.size == 1 and result[0] == @file_at(@cursor).path
  } else {
    result.is_empty()
  }

  if not @marks.is_empty() { return @marks }
  if @list.hits.is_empty() { [] } else { [@path_at(@cursor)] }
}

// Deleting what was typed brings back exactly the same list, whatever was marked or moved to in
// between.
pub proof fn same_query_gives_same_list(earlier: Picker, later: Picker) {
  require later.files == earlier.files, later.query == earlier.query
  claim later.list.hits == earlier.list.hits
}

// While the ignored files are shown, the list is that of a picker which was given them from the
// start, and lights up the same letters.
pub proof fn shown_as_if_never_ignored(hidden: Picker, shown: Picker, without_rules: Picker) {
  require shown.is_after_toggling(hidden)
  require hidden.other_files == some(without_rules.files), hidden.query == without_rules.query
  claim shown.files == without_rules.files and shown.list.hits == without_rules.list.hits
  claim every row in 0..shown.list.hits.size {
    shown.highlights_at(row) == without_rules.highlights_at(row)
  }
}

pub proof fn toggling_twice_gives_same_list(first: Picker, second: Picker, third: Picker) {
  require second.is_after_toggling(first), third.is_after_toggling(second)
  claim third.files == first.files
    and third.list.hits == first.list.hits
    and third.marks == first.marks
  claim every row in 0..third.list.hits.size {
    third.highlights_at(row) == first.highlights_at(row)
  }
}

// Filters only take paths away. Those that stay keep their order, and light up the same letters.
pub proof fn filters_only_take_away(plain: Picker, filtered: Picker) {
  require filtered.files == plain.files, filtered.list.query.letters == plain.list.query.letters
  require plain.list.query.filters.is_empty()
  claim filtered.list.hits == plain.list.hits.filter(
    hit => passes(plain.files[hit.file].path, filtered.list.query.filters)
  )
  claim every row in 0..filtered.list.hits.size {
    every plain_row in 0..plain.list.hits.size {
      if filtered.list.hits[row].file == plain.list.hits[plain_row].file {
        filtered.highlights_at(row) == plain.highlights_at(plain_row)
      }
    }
  }
}
