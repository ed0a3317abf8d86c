// Finds a repository's exclude file. It may be anywhere, since .git can be a link, or in a worktree
// or a submodule a file that names another folder.
import io
import system

// A link could lead to a file in /proc that has no end.
const max_bytes = 100 << 20

// `top` is the absolute path of the folder that has .git.
pub fn read_exclude_file(top: Str) -> List<u8> {
  dot_git = resolve(top, ".git")
  own = if read_line(dot_git)?.strip_prefix("gitdir: ") is some(named) {
    resolve(top, named)
  } else {
    dot_git
  }

  // A repository's worktrees share one exclude file.
  common = if read_line("{own}/commondir") is some(named) { resolve(own, named) } else { own }
  read_file("{common}/info/exclude") else []
}

fn resolve(folder: Str, path: Str) -> Text {
  if path.starts_with("/") { path } else { "{folder.trim_suffix("/")}/{path}" }
}

fn read_line(path: Str) -> Text? {
  system.decode_file_name(try read_file(path)).trim_suffix("\n").trim_suffix("\r")
}

// Returns none unless it's an ordinary file. An unpacked archive could name a pipe or a device,
// which might never end. What's read only ever serves as ignore rules.
fn read_file(location: Str) -> List<u8>? {
  path = system.any_path(location)
  stat = io.stat(path) catch io.Error { reason: :not_folder, .. } { none }
  if stat?.kind == :file { io.read(path, max_bytes) } else { none }
}
