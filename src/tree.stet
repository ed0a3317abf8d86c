// Finds the files below a folder.
import file_trees
import io
import system

pub data Listing {
  // Each is relative to the folder. They're in order of their names, a folder at a time.
  paths: List<Text> = [],
  // What couldn't be read, so that the user can be told why a file may be missing.
  problems: List<Text> = [],
}

// Lists files and links. A link is never followed, so the walk can't leave the folder or loop.
pub fn gather(folder: io.Folder) -> Listing {
  var listing = Listing {}
  file_trees.walk_in(folder, entry => {
    path = system.decode_file_name(entry.relative_path)
    match entry.event {
      :found(:file) | :found(:link) => listing.paths.push(path)
      :failed(reason) => listing.problems.push("can't read {path}: {reason}")
      else => {}
    }

    :enter
  })

  listing
}
