// Checks that a picked file is still there.
import io

// Whether a path that was listed below `top` now names nothing or a folder. One that can't be
// looked at may still be there.
pub fn is_gone(top: Path, path: Str) -> Bool {
  // A loop of links is `:invalid`.
  stat = look_up(top, path) catch e { return e.reason is :missing | :not_folder | :invalid }
  stat?.kind is none | some(:folder)
}

// An open folder takes a path of any length, but follows no link. So if a link has replaced a
// folder on the way, this follows it, as the program that's given the path would.
fn look_up(top: Path, path: Str) -> io.Stat? {
  io.Folder.open_to_read(top).stat(path) catch io.Error { reason: :link, .. } {
    below = top.inside(path) else panic("a listed path is made of plain names")
    io.stat_no_follow(below.any_links())
  }
}
