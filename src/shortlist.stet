// The list for a query, with the work that the next query may be able to keep.
import parallel
import ./filter { Filter, passes }
import ./matching
import ./query_syntax { Query }
import ./ranking { File, Hit, rank }
import ./scoring { letters_of }

pub type Shortlist {
  pub readonly query: Query = Query {},
  // The list for the letters alone.
  pub readonly unfiltered: List<Hit> = [],
  // Whether each file passes the filters.
  is_passing: List<Bool> = [],
  // One for each row of the list.
  pub readonly hits: List<Hit> = [],
}

pub fn Shortlist.empty() -> Shortlist { Shortlist {} }

spec fn has_letters(path: Str, query: Query) -> Bool {
  matching.best_score(letters_of(path), letters_of(query.letters)) is not none
}

pub spec fn matches_query(path: Str, query: Query) -> Bool {
  has_letters(path, query) and passes(path, query.filters)
}

// Nothing that it keeps is out of date.
pub spec fn Shortlist.is_for(self, files: [File]) -> Bool {
  @unfiltered == rank(files, @query.letters)
    and (every position, file in files {
      if has_letters(file.path, @query) {
        any hit in @unfiltered { hit.file == position }
      }
    })
    and @is_passing.size == files.size
    and (every position, file in files {
      @is_passing[position] == passes(file.path, @query.filters)
    })
    and @hits == @unfiltered.filter(hit => passes(files[hit.file].path, @query.filters))
}

// The list is never narrowed from the last one, so it can't depend on how the query was reached.
pub fn Shortlist.update(edit self, files: [File], take query: Query, has_new_files: Bool) {
  proved require has_new_files or @is_for(files)
  claim @query == query and @is_for(files)
  claim every position, file in files {
    @hits.any(hit => hit.file == position) == matches_query(file.path, query)
  }

  // Most keys change only the letters or only the filters, and then go through the files just once.
  if has_new_files or query.letters != @query.letters { @unfiltered = rank(files, query.letters) }
  if has_new_files or query.filters != @query.filters {
    @is_passing = check_files(files, query.filters)
  }

  @hits = @unfiltered.filter(hit => @is_passing[hit.file])
  @query = query
}

fn check_files(files: [File], filters: [Filter]) -> List<Bool> {
  claim result.size == files.size
  claim every position, file in files { result[position] == passes(file.path, filters) }

  parallel.filled_by(files.size, position => passes(files[position].path, filters))
}
