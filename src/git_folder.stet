// Finds a repository's exclude file. It may be anywhere, since .git can be a link, or in a worktree
// or a submodule a file that names another folder.
import io
import system
import ./any_file { resolve }

// `top` is the absolute path of the folder that has .git.
pub fn read_exclude_file(top: Str) -> List<u8> {
  dot_git = resolve(top, ".git")
  own = if read_line(dot_git)?.strip_prefix("gitdir: ") is some(named) {
    resolve(top, named)
  } else {
    dot_git
  }

  // A repository's worktrees share one exclude file.
  common = if read_line("{own}/commondir") is some(named) { resolve(own, named) } else { own }
  read_file("{common}/info/exclude") else []
}

fn read_line(path: Str) -> Text? {
  system.decode_file_name(try read_file(path)).trim_suffix("\n").trim_suffix("\r")
}

// Returns none unless it's an ordinary file. An unpacked archive could name a pipe or a device.
fn read_file(location: Str) -> List<u8>? {
  any_file.read(location) catch io.Error { reason: :is_folder | :not_file, .. } { none }
}
