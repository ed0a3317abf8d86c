// Finds the files below a folder, with or without those that git would ignore.
import file_details
import file_trees
import io
import system
import tasks
import ./ignore_rules { Rules }
import ./ignores { is_dot_git }

pub data Listing {
  // Each is relative to the folder. They're in order of their names, a folder at a time.
  paths: List<Text> = [],
  // What couldn't be read, so that the user can be told why the list may be wrong.
  problems: List<Text> = [],
}

// Lists files and links. A link is never followed, so the walk can't leave the folder or loop. If
// the task is canceled, it returns what it has found so far.
pub fn gather(top: Path) -> Listing {
  folder = io.Folder.open_to_read(top)
  var listing = Listing {}
  var rules = Rules.for_top(top, folder, edit listing.problems)

  file_trees.walk_in(folder, entry => {
    if not tasks.yield_now() { return :stop }

    path = system.decode_file_name(entry.relative_path)
    match entry.event {
      :found(:folder) => {
        if rules.skips(path, is_folder: true) { return :skip }

        subfolder = open_subfolder(entry, path, edit listing.problems) else return :skip
        rules.enter(subfolder, path, edit listing.problems)
      }
      :found(:file) | :found(:link) => {
        if not rules.skips(path, is_folder: false) { listing.paths.push(path) }
      }
      :failed(reason) => listing.problems.push("can't read {path}: {reason}")
      else => {}
    }

    :enter
  })

  listing
}

// Lists what `gather` would if there were no ignore rules. `listed` is what that found earlier, and
// stays even if it has gone from the disk since. Returns none if a signal cuts it short.
pub fn gather_all(top: Path, take listed: Set<Text>) -> Listing? {
  claim if result is some(listing) {
    every path: Text {
      if listed.has(path) { listing.paths.has(path) }
    }
  }

  var listing = Listing {}
  walk_without_rules(top, edit listing) catch e { listing.problems.push("can't read {e}") }
  if tasks.is_canceled() { return none }

  add_missing(edit listing.paths, listed)
  listing
}

fn walk_without_rules(top: Path, edit listing: Listing) {
  file_trees.walk_in(io.Folder.open_to_read(top), entry => {
    path = system.decode_file_name(entry.relative_path)
    match entry.event {
      :found(_) if is_dot_git(path) => return :skip
      :found(:folder) if not tasks.yield_now() => return :stop
      // It's opened as in `gather`, so that both have the same words for one that can't be read.
      :found(:folder) => if open_subfolder(entry, path, edit listing.problems) is none {
        return :skip
      }
      :found(:file) | :found(:link) => listing.paths.push(path)
      :failed(reason) => listing.problems.push("can't read {path}: {reason}")
      else => {}
    }

    :enter
  })
}

fn add_missing(edit paths: List<Text>, take listed: Set<Text>) {
  // Nothing is lost or made up, and a path that's in both isn't added again.
  claim every path: Text {
    paths.count_of(path) == max((old paths).count_of(path), Int((old listed).has(path)))
  }

  for at, path in paths {
    invariant every other: Text {
      listed.has(other) == ((old listed).has(other) and not paths[..at].has(other))
    }

    listed.swap_remove(path)
  }

  if listed.is_empty() { return }

  paths.append(listed.keys())
  paths.sort_by(path => walk_order(path))
}

// A walk goes by the bytes of each name, so a/b comes before a.c.
fn walk_order(path: Str) -> List<u8> {
  system.raw_name_bytes(path).map(byte => if byte == '/' { 0 } else { byte })
}

// Opening a folder by its whole path would take a step for each folder above it.
fn open_subfolder(entry: file_trees.WalkEntry, path: Str, edit problems: List<Text>) -> io.Folder? {
  some(file_details.folder_of(try file_trees.open_entry(entry))) catch e {
    problems.push("can't read {path}: {e.reason}")
    none
  }
}
