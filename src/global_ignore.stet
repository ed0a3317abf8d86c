// Finds git's global ignore file.
import io
import scan
import settings
import system { Setting }
import ./any_file
import ./git_config

// Returns the file's location, which needn't exist. A relative one starts at each repository's top,
// since that's where git works from.
pub fn find(edit problems: List<Text>) -> Text? {
  (home, config) = home_and_config() catch e {
    problems.push("can't find the global ignore file: {e}")
    return none
  }

  in_config = read_setting("{try config}/git/config", edit problems)
  in_home = if home is some(folder) {
    read_setting("{folder}/.gitconfig", edit problems)
  } else {
    none
  }

  named = in_home else in_config else return "{try config}/git/ignore"
  if named.is_empty() { return none }
  if not named.starts_with("~") { return named }
  if home is some(folder) and named.strip_prefix("~/") is some(below) { return "{folder}/{below}" }

  problems.push("can't find the global ignore file {named}, so give its whole path")
  none
}

fn home_and_config() -> (Text?, Text?) {
  home = folder_of(settings.text("HOME"))
  (home, folder_of(settings.text("XDG_CONFIG_HOME")) else home.map(folder => "{folder}/.config"))
}

// Returns an absolute path, or none if the variable is unset or empty.
fn folder_of(variable: Setting?) -> Text? {
  folder = try variable
  if folder.is_empty() { return none }
  if folder.starts_with("/") { "{folder}" } else { any_file.resolve(io.real_path("."), folder) }
}

fn read_setting(location: Str, edit problems: List<Text>) -> Text? {
  git_config.excludes_file(system.decode_file_name(try any_file.read(location))) catch e {
    problems.push(match e {
      io.Error(cause) => "can't read git's settings: {cause}"
      scan.ParseError(cause) => "can't read git's settings: {location}: {cause}"
    })

    none
  }
}
