// The start of a file, to show beside the list.
import file_details
import io
import system

// Only this much is read, so that moving the cursor over a huge file is as quick as over any other.
const max_bytes = 64 * 1024

pub data Preview {
  lines: List<Text> = [],
  // Says why there are no lines, or no more of them.
  note: Text? = none,
}

// A file that can't be read can still be picked, so a failure is only a note.
pub fn load(top: Path, path: Str) -> Preview {
  read_start(io.Folder.open_to_read(top), path) catch e {
    Preview { note: "Can't read it: {e.reason}" }
  }
}

fn read_start(folder: io.Folder, path: Str) -> Preview {
  stat = folder.stat(path) else fail folder.error(path, :missing)
  if stat.kind is :link {
    target = system.decode_file_name(file_details.link_target_in(folder, path))
    return Preview { note: "A link to {target}" }
  }

  // It may have been replaced since it was listed, and reading a pipe would freeze the screen.
  if stat.kind is :folder { return Preview { note: "It's a folder" } }
  if stat.kind is not :file { fail folder.error(path, :not_file) }

  var start = List.filled(max_bytes, u8(0))
  start.truncate(folder.open(path).read_at(0, edit start))
  describe(start, stat.size)
}

// `start` is the first part of a file that has `size` bytes.
fn describe(start: [u8], size: Int) -> Preview {
  if start.is_empty() { return Preview { note: "An empty file" } }
  if start.has(0) {
    return Preview { note: "A binary file of {size.with_noun("byte", "bytes")}" }
  }

  shown = if size > start.size { start.trim_partial_char() } else { start }
  Preview {
    lines: shown.utf8_lossy().lines().map(line => copy line),
    note: if size > shown.size {
      "… and {(size - shown.size).with_noun("more byte", "more bytes")}"
    } else {
      none
    },
  }
}
