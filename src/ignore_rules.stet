// Finds and reads the ignore rules that a walk needs. ignores.stet says which of them decides.
import file_details
import glob
import io
import system
import ./any_file
import ./git_folder
import ./global_ignore
import ./ignores { Ignores, Layer }

const above_warning = "can't read the ignore rules of the folders above"

// The rules of one walk. Its methods take paths that are relative to the folder at the walk's top.
pub type Rules {
  ignores: Ignores,
  // The absolute path of that folder.
  location: Text,
  // What its paths start with, in the repository that it's inside.
  top_prefix: Text,
  global_file: Text?,
}

// Reads the rules of `top`, which is open as `folder`, and those that reach it from above.
pub fn Rules.for_top(top: Path, folder: io.Folder, edit problems: List<Text>) -> Rules {
  location = io.real_path(top)
  global_file = global_ignore.find(edit problems)
  var (ignores, top_prefix) = rules_from_above(top, location, global_file, edit problems)
  ignores.enter(read_layer(folder, location, top_prefix, global_file, edit problems))
  Rules { ignores, location, top_prefix, global_file }
}

// Reads a subfolder's rules. Call this for each one that's entered, in depth-first order.
pub fn Rules.enter(edit self, folder: io.Folder, path: Str, edit problems: List<Text>) {
  prefix = "{@top_prefix}{path}/"
  @ignores.enter(read_layer(folder, "{@location}/{path}", prefix, @global_file, edit problems))
}

pub fn Rules.skips(self, path: Str, is_folder: Bool) -> Bool {
  @ignores.skips(@top_prefix + path, is_folder)
}

// If `top` is inside a repository, returns the rules of the folders above it, and the prefix that
// its paths have in that repository. `location` is its absolute path.
fn rules_from_above(
  top: Path,
  location: Str,
  global_file: Str?,
  edit problems: List<Text>,
) -> (Ignores, Text) {
  var ignores = Ignores.new(), prefix = ""
  repository = find_repository(top, location, edit problems) else return (ignores, prefix)
  if repository.subfolder.is_empty() { return (ignores, prefix) }

  root = repository.root
  var folder = take repository.folder

  // This goes on past a folder that can't be opened, since the rules so far need the whole prefix.
  for name in repository.subfolder.split('/') {
    if folder is some(open) {
      ignores.enter(read_layer(open, "{root}/{prefix}", prefix, global_file, edit problems))
      folder = open_above(edit problems, () => open.subfolder(name))
    } else if prefix.is_empty() {
      rules = glob.parse_gitignore(read_global_rules(root, global_file, edit problems))
      ignores.enter(Layer { prefix, rules, is_repository: true })
    }

    // Someone who asks for an ignored folder wants to see what's in it.
    if ignores.skips(prefix + name, is_folder: true) { ignores = Ignores.new() }
    prefix.add("{name}/")
  }

  (ignores, prefix)
}

type Repository {
  // The absolute path of its top.
  root: Text,
  // The way down from there to the folder that's listed.
  subfolder: Text,
  // Its top, if its own rules can be read.
  folder: io.Folder?,
}

fn find_repository(top: Path, location: Str, edit problems: List<Text>) -> Repository? {
  {
    found = try file_details.find_upward(top, [".git"])
    folder = open_above(edit problems, () => io.Folder.open_to_read(found.folder))
    some(Repository { root: io.real_path(found.folder), subfolder: found.subfolder, folder })
  } catch e {
    problems.push("{above_warning}: {e}")
    file_details.UntrustedOwner(dot_git) = e else return none

    // Another user's rules are left out, but the global ones are this user's own.
    root = dot_git.path.trim_suffix("/.git")
    Repository { root, subfolder: location.trim_prefix(root).trim_prefix("/"), folder: none }
  }
}

fn open_above(edit problems: List<Text>, open: fn() -> io.Folder fails io.Error) -> io.Folder? {
  some(open()) catch e {
    problems.push("{above_warning}: {e}")
    none
  }
}

// `location` is the folder's absolute path.
fn read_layer(
  folder: io.Folder,
  location: Str,
  prefix: Str,
  global_file: Str?,
  edit problems: List<Text>,
) -> Layer {
  var is_repository = false
  excluded = read_rules(edit problems, () => {
    is_repository = folder.exists(".git")
    if is_repository { git_folder.read_exclude_file(location) } else { [] }
  })

  global = if is_repository { read_global_rules(location, global_file, edit problems) } else { "" }
  ignored = read_rules(edit problems, () => folder.read(".gitignore"))

  // The last rule that matches wins, so each of these outranks those before it.
  Layer { prefix, rules: glob.parse_gitignore("{global}\n{excluded}\n{ignored}"), is_repository }
}

// `root` is the absolute path of a repository's top.
fn read_global_rules(root: Str, global_file: Str?, edit problems: List<Text>) -> Text {
  file = global_file else return ""
  var failures = List<Text>()
  rules = read_rules(edit failures, () => any_file.read(any_file.resolve(root, file)) else [])

  // Every repository reads this file, and one warning is enough.
  for failure in take failures { problems.push_unique(failure) }
  rules
}

// The text is decoded as names are, so that a rule can match a name that isn't UTF-8.
fn read_rules(edit problems: List<Text>, read_file: fn() -> List<u8> fails io.Error) -> Text {
  bytes = read_file() catch e {
    if e.reason is not :missing { problems.push("can't read the ignore rules: {e}") }
    return ""
  }

  system.decode_file_name(bytes).trim_prefix("\u{feff}")
}
