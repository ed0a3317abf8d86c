import file_details
import system { FakeDisk }

with Fs, Disk, FileInfo, FileControl = FakeDisk.new()

fn create(files: [(Str, Str)]) {
  for (path, contents) in files { Fs.files[path] = copy contents.bytes }
}

fn listing_of(folder: Path) -> Listing { gather(io.Folder.open_to_read(folder)) }

test "files at any depth are listed in order, and folders aren't" {
  create([("top/z", ""), ("top/a/b/c", ""), ("top/.hidden", ""), ("elsewhere", "")])
  io.make_folders("top/empty")
  expect listing_of("top") == Listing { paths: [".hidden", "a/b/c", "z"] }
}

test "a link is listed, and isn't followed" {
  create([("top/a/b", "")])
  file_details.make_symlink("top", "top/a/loop")
  expect listing_of("top").paths == ["a/b", "a/loop"]
}

test "a folder that can't be read is reported, and the rest is listed" {
  create([("top/locked/secret", ""), ("top/open", "")])
  Fs.denied = ["top/locked"]
  expect listing_of("top")
    == Listing { paths: ["open"], problems: ["can't read locked: access is denied"] }
}
