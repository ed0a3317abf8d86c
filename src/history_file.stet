// Keeps the history in the user's state folder.
import io
import json
import settings
import ./history { History }

// Another run only holds the file for a moment, so a longer wait means that it's stuck.
const time_to_wait = 5s

type Damaged { path: Text, cause: json.Error }

Damaged is Shown {
  fn text(self) -> LogLine { "{@path} is damaged, so mend it or delete it: {@cause}" }
}

fn state_folder() -> Path {
  settings.path("XDG_STATE_HOME/pick")
    else settings.path("HOME/.local/state/pick")
    else fail settings.invalid("HOME", "it isn't set")
}

fn decode(path: Path, saved: [u8]) -> History {
  json.decode_saved<History>(saved) catch cause { fail Damaged { path: path.display(), cause } }
}

pub fn load() -> History {
  path: Path = "{state_folder()}/history.json"
  saved = io.read(path) catch io.Error { reason: :missing, .. } { return History {} }
  decode(path, saved)
}

// This reads the file again, to keep what other runs have added since this one began.
pub fn remember(location: Str, chosen: [Text], now: Moment) {
  io.make_private_folders(state_folder())
  path: Path = "{state_folder()}/history.json"
  io.update_private(path, wait: time_to_wait, contents => {
    var history = if contents is some(saved) { decode(path, saved) } else { History {} }
    history.remember(location, chosen, now)
    json.encode(history).into_bytes()
  })
}
