// Finds the files below a folder that git wouldn't ignore.
import file_details
import file_trees
import glob
import io
import system
import ./ignores { Ignores, Layer }

pub data Listing {
  // Each is relative to the folder. They're in order of their names, a folder at a time.
  paths: List<Text> = [],
  // What couldn't be read, so that the user can be told why the list may be wrong.
  problems: List<Text> = [],
}

// Lists files and links. A link is never followed, so the walk can't leave the folder or loop.
pub fn gather(top: Path) -> Listing {
  folder = io.Folder.open_to_read(top)
  var listing = Listing {}
  var (ignores, top_prefix) = rules_from_above(top, edit listing.problems)
  ignores.enter(read_layer(folder, top_prefix, edit listing.problems))

  file_trees.walk_in(folder, entry => {
    path = system.decode_file_name(entry.relative_path)
    match entry.event {
      :found(:folder) => {
        if ignores.skips(top_prefix + path, is_folder: true) { return :skip }

        subfolder = (open_subfolder(entry) else return :skip) catch e {
          listing.problems.push("can't read {path}: {e.reason}")
          return :skip
        }

        ignores.enter(read_layer(subfolder, "{top_prefix}{path}/", edit listing.problems))
      }
      :found(:file) | :found(:link) => {
        if not ignores.skips(top_prefix + path, is_folder: false) { listing.paths.push(path) }
      }
      :failed(reason) => listing.problems.push("can't read {path}: {reason}")
      else => {}
    }

    :enter
  })

  listing
}

// Opening a folder by its whole path would take a step for each folder above it.
fn open_subfolder(entry: file_trees.WalkEntry) -> io.Folder? {
  file_details.folder_of(try file_trees.open_entry(entry))
}

// If `top` is inside a repository, returns the rules of the folders above it, and the prefix that
// its paths have in that repository.
fn rules_from_above(top: Path, edit problems: List<Text>) -> (Ignores, Text) {
  var ignores = Ignores.new(), prefix = ""
  {
    found = file_details.find_upward(top, [".git"]) else return (ignores, prefix)
    if found.subfolder.is_empty() { return (ignores, prefix) }

    var folder = io.Folder.open_to_read(found.folder)
    for name in found.subfolder.split('/') {
      ignores.enter(read_layer(folder, prefix, edit problems))

      // Someone who asks for an ignored folder wants to see what's in it.
      if ignores.skips(prefix + name, is_folder: true) { ignores = Ignores.new() }
      prefix.add("{name}/")
      folder = folder.subfolder(name)
    }
  } catch e {
    problems.push("can't read the ignore rules of the folders above: {e}")
  }

  (ignores, prefix)
}

fn read_layer(folder: io.Folder, prefix: Str, edit problems: List<Text>) -> Layer {
  var text = "", is_repository = false
  {
    git = folder.stat(".git")
    is_repository = git is not none
    text = read_rules(folder, ".gitignore")

    // These go first, since the last rule that matches wins, and .gitignore outranks them.
    if git?.kind == :folder { text = read_rules(folder, ".git/info/exclude") + "\n" + text }
  } catch e {
    problems.push("can't read the ignore rules: {e}")
  }

  Layer { prefix, rules: glob.parse_gitignore(text), is_repository }
}

// The text is decoded as names are, so that a rule can match a name that isn't UTF-8.
fn read_rules(folder: io.Folder, path: Str) -> Text {
  bytes = folder.read(path) catch io.Error { reason: :missing, .. } { return "" }
  system.decode_file_name(bytes).trim_prefix("\u{feff}")
}
