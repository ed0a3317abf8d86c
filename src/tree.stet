// Finds the files below a folder, with or without those that git would ignore.
import file_details
import file_trees
import glob
import io
import system
import tasks
import ./any_file
import ./git_folder
import ./global_ignore
import ./ignores { Ignores, Layer, is_dot_git }

const above_warning = "can't read the ignore rules of the folders above"

pub data Listing {
  // Each is relative to the folder. They're in order of their names, a folder at a time.
  paths: List<Text> = [],
  // What couldn't be read, so that the user can be told why the list may be wrong.
  problems: List<Text> = [],
}

// Lists files and links. A link is never followed, so the walk can't leave the folder or loop. If
// the task is canceled, it returns what it has found so far.
pub fn gather(top: Path) -> Listing {
  folder = io.Folder.open_to_read(top)
  location = io.real_path(top)
  var listing = Listing {}
  global_file = global_ignore.find(edit listing.problems)
  var (ignores, top_prefix) = rules_from_above(top, location, global_file, edit listing.problems)
  ignores.enter(read_layer(folder, location, top_prefix, global_file, edit listing.problems))

  file_trees.walk_in(folder, entry => {
    if not tasks.yield_now() { return :stop }

    path = system.decode_file_name(entry.relative_path)
    match entry.event {
      :found(:folder) => {
        if ignores.skips(top_prefix + path, is_folder: true) { return :skip }

        subfolder = open_subfolder(entry, path, edit listing.problems) else return :skip
        prefix = "{top_prefix}{path}/"
        layer =
          read_layer(subfolder, "{location}/{path}", prefix, global_file, edit listing.problems)
        ignores.enter(layer)
      }
      :found(:file) | :found(:link) => {
        if not ignores.skips(top_prefix + path, is_folder: false) { listing.paths.push(path) }
      }
      :failed(reason) => listing.problems.push("can't read {path}: {reason}")
      else => {}
    }

    :enter
  })

  listing
}

// Lists what `gather` would if there were no ignore rules. `listed` is what that found earlier, and
// stays even if it has gone from the disk since. Returns none if a signal cuts it short.
pub fn gather_all(top: Path, take listed: Set<Text>) -> Listing? {
  claim if result is some(listing) {
    every path: Text {
      if listed.has(path) { listing.paths.has(path) }
    }
  }

  var listing = Listing {}
  walk_without_rules(top, edit listing) catch e { listing.problems.push("can't read {e}") }
  if tasks.is_canceled() { return none }

  add_missing(edit listing.paths, listed)
  listing
}

fn walk_without_rules(top: Path, edit listing: Listing) {
  file_trees.walk_in(io.Folder.open_to_read(top), entry => {
    path = system.decode_file_name(entry.relative_path)
    match entry.event {
      :found(_) if is_dot_git(path) => return :skip
      :found(:folder) if not tasks.yield_now() => return :stop
      // It's opened as in `gather`, so that both have the same words for one that can't be read.
      :found(:folder) => if open_subfolder(entry, path, edit listing.problems) is none {
        return :skip
      }
      :found(:file) | :found(:link) => listing.paths.push(path)
      :failed(reason) => listing.problems.push("can't read {path}: {reason}")
      else => {}
    }

    :enter
  })
}

fn add_missing(edit paths: List<Text>, take listed: Set<Text>) {
  // Nothing is lost or made up, and a path that's in both isn't added again.
  claim every path: Text {
    paths.count_of(path) == max((old paths).count_of(path), Int((old listed).has(path)))
  }

  for at, path in paths {
    invariant every other: Text {
      listed.has(other) == ((old listed).has(other) and not paths[..at].has(other))
    }

    listed.swap_remove(path)
  }

  if listed.is_empty() { return }

  paths.append(listed.keys())
  paths.sort_by(path => walk_order(path))
}

// A walk goes by the bytes of each name, so a/b comes before a.c.
fn walk_order(path: Str) -> List<u8> {
  system.raw_name_bytes(path).map(byte => if byte == '/' { 0 } else { byte })
}

// Opening a folder by its whole path would take a step for each folder above it.
fn open_subfolder(entry: file_trees.WalkEntry, path: Str, edit problems: List<Text>) -> io.Folder? {
  some(file_details.folder_of(try file_trees.open_entry(entry))) catch e {
    problems.push("can't read {path}: {e.reason}")
    none
  }
}

// If `top` is inside a repository, returns the rules of the folders above it, and the prefix that
// its paths have in that repository. `location` is its absolute path.
fn rules_from_above(
  top: Path,
  location: Str,
  global_file: Str?,
  edit problems: List<Text>,
) -> (Ignores, Text) {
  var ignores = Ignores.new(), prefix = ""
  repository = find_repository(top, location, edit problems) else return (ignores, prefix)
  if repository.subfolder.is_empty() { return (ignores, prefix) }

  root = repository.root
  var folder = take repository.folder

  // This goes on past a folder that can't be opened, since the rules so far need the whole prefix.
  for name in repository.subfolder.split('/') {
    if folder is some(open) {
      ignores.enter(read_layer(open, "{root}/{prefix}", prefix, global_file, edit problems))
      folder = open_above(edit problems, () => open.subfolder(name))
    } else if prefix.is_empty() {
      rules = glob.parse_gitignore(read_global_rules(root, global_file, edit problems))
      ignores.enter(Layer { prefix, rules, is_repository: true })
    }

    // Someone who asks for an ignored folder wants to see what's in it.
    if ignores.skips(prefix + name, is_folder: true) { ignores = Ignores.new() }
    prefix.add("{name}/")
  }

  (ignores, prefix)
}

type Repository {
  // The absolute path of its top.
  root: Text,
  // The way down from there to the folder that's listed.
  subfolder: Text,
  // Its top, if its own rules can be read.
  folder: io.Folder?,
}

fn find_repository(top: Path, location: Str, edit problems: List<Text>) -> Repository? {
  {
    found = try file_details.find_upward(top, [".git"])
    folder = open_above(edit problems, () => io.Folder.open_to_read(found.folder))
    some(Repository { root: io.real_path(found.folder), subfolder: found.subfolder, folder })
  } catch e {
    problems.push("{above_warning}: {e}")
    file_details.UntrustedOwner(dot_git) = e else return none

    // Another user's rules are left out, but the global ones are this user's own.
    root = dot_git.path.trim_suffix("/.git")
    Repository { root, subfolder: location.trim_prefix(root).trim_prefix("/"), folder: none }
  }
}

fn open_above(edit problems: List<Text>, open: fn() -> io.Folder fails io.Error) -> io.Folder? {
  some(open()) catch e {
    problems.push("{above_warning}: {e}")
    none
  }
}

// `location` is the folder's absolute path.
fn read_layer(
  folder: io.Folder,
  location: Str,
  prefix: Str,
  global_file: Str?,
  edit problems: List<Text>,
) -> Layer {
  var is_repository = false
  excluded = read_rules(edit problems, () => {
    is_repository = folder.exists(".git")
    if is_repository { git_folder.read_exclude_file(location) } else { [] }
  })

  global = if is_repository { read_global_rules(location, global_file, edit problems) } else { "" }
  ignored = read_rules(edit problems, () => folder.read(".gitignore"))

  // The last rule that matches wins, so each of these outranks those before it.
  Layer { prefix, rules: glob.parse_gitignore("{global}\n{excluded}\n{ignored}"), is_repository }
}

// `root` is the absolute path of a repository's top.
fn read_global_rules(root: Str, global_file: Str?, edit problems: List<Text>) -> Text {
  file = global_file else return ""
  var failures = List<Text>()
  rules = read_rules(edit failures, () => any_file.read(any_file.resolve(root, file)) else [])

  // Every repository reads this file, and one warning is enough.
  for failure in take failures { problems.push_unique(failure) }
  rules
}

// The text is decoded as names are, so that a rule can match a name that isn't UTF-8.
fn read_rules(edit problems: List<Text>, read_file: fn() -> List<u8> fails io.Error) -> Text {
  bytes = read_file() catch e {
    if e.reason is not :missing { problems.push("can't read the ignore rules: {e}") }
    return ""
  }

  system.decode_file_name(bytes).trim_prefix("\u{feff}")
}

// Whether a path that was listed below `top` now names nothing or a folder. One that can't be
// looked at may still be there.
pub fn is_gone(top: Path, path: Str) -> Bool {
  // A loop of links is `:invalid`.
  stat = look_up(top, path) catch e { return e.reason is :missing | :not_folder | :invalid }
  stat?.kind is none | some(:folder)
}

// An open folder takes a path of any length, but follows no link. So if a link has replaced a
// folder on the way, this follows it, as the program that's given the path would.
fn look_up(top: Path, path: Str) -> io.Stat? {
  io.Folder.open_to_read(top).stat(path) catch io.Error { reason: :link, .. } {
    below = top.inside(path) else panic("a listed path is made of plain names")
    io.stat_no_follow(below.any_links())
  }
}
