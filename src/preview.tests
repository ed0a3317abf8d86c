import system { FakeDisk }

with Fs, Disk, FileInfo, FileControl = FakeDisk.new()

fn preview_of(contents: [u8]) -> Preview {
  Fs.files["top/file"] = copy contents
  load("top", "file")
}

test "text is split into lines, even if some of it isn't UTF-8" {
  expect preview_of("one\r\n\ntwo\n") == Preview { lines: ["one", "", "two"] }
  expect preview_of(['a', 0xe9]) == Preview { lines: ["a\u{fffd}"] }
}

test "an empty or a binary file is only described" {
  expect preview_of("") == Preview { note: "An empty file" }
  expect preview_of("a\0b") == Preview { note: "A binary file of 3 bytes" }
}

test "a long file is cut between characters, and says so" {
  start = "a".repeat(max_bytes - 1)
  expect preview_of(start + "b") == Preview { lines: [start + "b"] }
  expect preview_of(start + "éb") == Preview { lines: [start], note: "… and 3 more bytes" }
}

test "a link isn't followed" {
  Fs.files["top/file"] = copy "text".bytes
  file_details.make_symlink("file", "top/link")
  expect load("top", "link") == Preview { note: "A link to file" }
}

test "a file that has gone, or has become a pipe, gets a note" {
  io.make_folders("top")
  file_details.make_pipe("top/pipe", 0o600)
  expect load("top", each("gone", "pipe")).note is some(note) and note.starts_with("Can't read it")
}
