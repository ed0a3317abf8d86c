// Reads the files that git's settings and links name, which may be anywhere. What's read only ever
// serves to find ignore rules, or as such rules.
import io
import system

// A link could lead to a file in /proc that has no end.
const max_bytes = 100 << 20

// Returns the location of `path`, which starts at `folder` unless it's absolute.
pub fn resolve(folder: Str, path: Str) -> Text {
  if path.starts_with("/") { path } else { "{folder.trim_suffix("/")}/{path}" }
}

// Follows links, and returns none if the file is missing. Only an ordinary file is opened, since a
// pipe or a device might never end.
pub fn read(location: Str) -> List<u8>? {
  path = system.any_path(location)
  stat = io.stat(path) catch io.Error { reason: :not_folder, .. } { none }
  match stat?.kind {
    some(:file) => io.read(path, max_bytes)
    // Naming /dev/null is the usual way to have no such file.
    none | some(:char_device) => none
    some(:folder) => fail io.error(path, :is_folder)
    else => fail io.error(path, :not_file)
  }
}
