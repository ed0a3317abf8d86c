// Walks a folder, and lists its files with or without those that git would ignore.
import file_details
import file_trees
import io
import system
import tasks
import ./ignore_rules { Rules }
import ./ignores { is_dot_git }

pub data Listing {
  // Each is relative to the folder. They're in order of their names, a folder at a time.
  paths: List<Text> = [],
  // What couldn't be read, so that the user can be told why the list may be wrong.
  problems: List<Text> = [],
}

// Lists the files that aren't ignored. After a cancel, it returns what it has found so far.
pub fn gather(top: Path) -> Listing {
  folder = io.Folder.open_to_read(top)
  var listing = Listing {}
  rules = Rules.for_top(top, folder, edit listing.problems)
  walk(folder, rules, edit listing)
  listing
}

// Lists what `gather` would if there were no ignore rules. `listed` is what that found earlier, and
// stays even if it has gone from the disk since. Returns none if a signal cuts it short.
pub fn gather_all(top: Path, take listed: Set<Text>) -> Listing? {
  claim if result is some(listing) {
    every path: Text {
      if listed.has(path) { listing.paths.has(path) }
    }
  }

  var listing = Listing {}
  {
    folder = io.Folder.open_to_read(top)
    walk(folder, rules: none, edit listing)
  } catch e {
    listing.problems.push("can't read {e}")
  }

  if tasks.is_canceled() { return none }

  add_missing(edit listing.paths, listed)
  listing
}

// Adds the files and links. A link is never followed, so the walk can't leave the folder or loop.
fn walk(folder: io.Folder, take rules: Rules?, edit listing: Listing) {
  file_trees.walk_in(folder, entry => {
    // Rules can be slow to match, so with them a cancel is looked for at every entry. Without them
    // a file takes so little time that looking would add about 5%.
    can_be_slow = rules is not none or entry.event is :found(:folder)
    if can_be_slow and not tasks.yield_now() { return :stop }

    path = system.decode_file_name(entry.relative_path)
    match entry.event {
      :found(:folder) => {
        if is_skipped(rules, path, is_folder: true) { return :skip }

        subfolder = open_subfolder(entry, path, edit listing.problems) else return :skip
        if edit rules is some(in_force) { in_force.enter(subfolder, path, edit listing.problems) }
      }
      :found(:file) | :found(:link) => {
        if not is_skipped(rules, path, is_folder: false) { listing.paths.push(path) }
      }
      :failed(reason) => listing.problems.push("can't read {path}: {reason}")
      else => {}
    }

    :enter
  })
}

fn is_skipped(rules: Rules?, path: Str, is_folder: Bool) -> Bool {
  if rules is some(in_force) { in_force.skips(path, is_folder) } else { is_dot_git(path) }
}

fn add_missing(edit paths: List<Text>, take listed: Set<Text>) {
  // Nothing is lost or made up, and a path that's in both isn't added again.
  claim every path: Text {
    paths.count_of(path) == max((old paths).count_of(path), Int((old listed).has(path)))
  }

  for at, path in paths {
    invariant every other: Text {
      listed.has(other) == ((old listed).has(other) and not paths[..at].has(other))
    }

    listed.swap_remove(path)
  }

  if listed.is_empty() { return }

  paths.append(listed.keys())
  paths.sort_by(path => walk_order(path))
}

// A walk goes by the bytes of each name, so a/b comes before a.c.
fn walk_order(path: Str) -> List<u8> {
  system.raw_name_bytes(path).map(byte => if byte == '/' { 0 } else { byte })
}

// Opening a folder by its whole path would take a step for each folder above it.
fn open_subfolder(entry: file_trees.WalkEntry, path: Str, edit problems: List<Text>) -> io.Folder? {
  some(file_details.folder_of(try file_trees.open_entry(entry))) catch e {
    problems.push("can't read {path}: {e.reason}")
    none
  }
}
