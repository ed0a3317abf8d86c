// The list for a query, with the work that the next query may be able to keep.
import parallel
import ./filter { Filter, passes }
import ./query_syntax { Query }
import ./ranking { File, Hit, rank }

pub type Shortlist {
  pub readonly query: Query = Query {},
  // The list for the letters alone.
  pub readonly unfiltered: List<Hit> = [],
  // Whether each file passes the filters.
  is_passing: List<Bool> = [],
  // One for each row of the list.
  pub readonly hits: List<Hit> = [],
}

pub fn Shortlist.empty() -> Shortlist { Shortlist {} }

// Nothing that it keeps is out of date.
pub spec fn Shortlist.is_for(self, files: [File]) -> Bool {
  @unfiltered == rank(files, @query.letters)
    and @is_passing.size == files.size
    and (every position, file in files {
      @is_passing[position] == passes(file.path, @query.filters)
    })
    and @hits == @unfiltered.filter(hit => passes(files[hit.file].path, @query.filters))
}

// The list is never narrowed from the last one, so it can't depend on how the query was reached.
pub fn Shortlist.update(edit self, files: [File], take query: Query, has_new_files: Bool) {
  proved require has_new_files or @is_for(files)
  claim @query == query and @is_for(files)

  // Most keys change only the letters or only the filters, and then go through the files just once.
  if has_new_files or query.letters != @query.letters { @unfiltered = rank(files, query.letters) }
  if has_new_files or query.filters != @query.filters {
    @is_passing = check_files(files, query.filters)
  }

  @hits = @unfiltered.filter(hit => @is_passing[hit.file])
  @query = query
}

fn check_files(files: [File], filters: [Filter]) -> List<Bool> {
  claim result.size == files.size
  claim every position, file in files { result[position] == passes(file.path, filters) }

  parallel.filled_by(files.size, position => passes(files[position].path, filters))
}
