// Finds git's global ignore file.
import io
import settings
import system { Setting }
import ./any_file

// Returns the file's location, which needn't exist.
pub fn find(edit problems: List<Text>) -> Text? {
  {
    home = folder_of(settings.text("HOME"))
    config = folder_of(settings.text("XDG_CONFIG_HOME")) else "{try home}/.config"
    some("{config}/git/ignore")
  } catch e {
    problems.push("can't find the global ignore file: {e}")
    none
  }
}

// Returns an absolute path, or none if the variable is unset or empty.
fn folder_of(variable: Setting?) -> Text? {
  folder = try variable
  if folder.is_empty() { return none }
  if folder.starts_with("/") { "{folder}" } else { any_file.resolve(io.real_path("."), folder) }
}
