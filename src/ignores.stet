// The gitignore rules that are in force at one point of a walk.
import glob { Gitignore }

// One folder's rules.
pub data Layer {
  // The folder's path with a slash at its end, or "" for the outermost one.
  prefix: Text,
  rules: Gitignore,
  // Rules from outside a repository don't reach into it.
  is_repository: Bool,
}

// The outermost layer is first.
pub type Ignores { layers: List<Layer> }

pub fn Ignores.new() -> Ignores { Ignores { layers: [] } }

// Call this for each folder that's entered, in depth-first order.
pub fn Ignores.enter(edit self, take layer: Layer) {
  @layers.retain(outer => layer.prefix.starts_with(outer.prefix))
  @layers.push(layer)
}

// This is skipped even when the ignored files are shown.
pub fn is_dot_git(path: Str) -> Bool { path == ".git" or path.ends_with("/.git") }

// The nearest folder that has a rule for the path decides, as in git.
pub fn Ignores.skips(self, path: Str, is_folder: Bool) -> Bool {
  if is_dot_git(path) { return true }

  for layer in reverse @layers {
    below = path.strip_prefix(layer.prefix) else continue
    match layer.rules.last_match(below, is_folder) {
      :ignored => return true
      :included => return false
      :unmatched => if layer.is_repository { return false }
    }
  }

  false
}
