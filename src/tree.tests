import file_details
import system { FakeDisk }
import unix { FakeProcess }

with Fs, Disk, FileInfo, FileControl = FakeDisk.new(), Process = FakeProcess.new()

fn create(files: [(Str, Str)]) {
  for (path, contents) in files { Fs.files[path] = copy contents.bytes }
}

test "files at any depth are listed in order, and folders aren't" {
  create([("top/z", ""), ("top/a/b/c", ""), ("top/.hidden", ""), ("elsewhere", "")])
  io.make_folders("top/empty")
  expect gather("top") == Listing { paths: [".hidden", "a/b/c", "z"] }
}

test "a link is listed, and isn't followed" {
  create([("top/a/b", "")])
  file_details.make_symlink("..", "top/a/loop")
  expect gather("top").paths == ["a/b", "a/loop"]
}

test "a folder that can't be read is reported, and the rest is listed" {
  create([("top/locked/secret", ""), ("top/open", "")])
  Fs.denied = ["top/locked"]
  expect gather("top")
    == Listing { paths: ["open"], problems: ["can't read locked: access is denied"] }
}

test "the nearest .gitignore decides, and only for its own folder" {
  create([
    ("top/.gitignore", "*.o\nbuild/\n/only_here\n"),
    ("top/a.o", ""),
    ("top/build/.gitignore", "!*"),
    ("top/build/x", ""),
    ("top/lib/.gitignore", "\u{feff}!kept.o\r\n*.c\r\n"),
    ("top/lib/build", ""),
    ("top/lib/kept.o", ""),
    ("top/lib/only_here", ""),
    ("top/lib/x.c", ""),
    ("top/lib/x.o", ""),
    ("top/lib2.c", ""),
    ("top/lib2/x.c", ""),
    ("top/only_here", ""),
  ])
  expect gather("top") == Listing {
    paths: [
      ".gitignore", "lib/.gitignore", "lib/build", "lib/kept.o", "lib/only_here", "lib2/x.c",
      "lib2.c",
    ],
  }
}

test ".git is skipped, and .gitignore outranks its exclude file" {
  create([
    ("top/.git/info/exclude", "*.log"),
    ("top/.gitignore", "!b.log"),
    ("top/a.log", ""),
    ("top/b.log", ""),
  ])
  expect gather("top") == Listing { paths: [".gitignore", "b.log"] }
}

test "a repository inside another has only its own rules" {
  create([
    ("top/.gitignore", "*.o"),
    ("top/inner/.git", "gitdir: x"),
    ("top/inner/a.o", ""),
    ("top/z.o", ""),
  ])
  expect gather("top") == Listing { paths: [".gitignore", "inner/a.o"] }
}

test "a repository's rules hold in its subfolders, unless that folder is itself ignored" {
  create([
    ("top/.git/HEAD", ""),
    ("top/.gitignore", "*.o\n/src/ui/made\nbuild\n"),
    ("top/build/a.o", ""),
    ("top/src/.gitignore", "*.tmp"),
    ("top/src/ui/a.c", ""),
    ("top/src/ui/a.o", ""),
    ("top/src/ui/a.tmp", ""),
    ("top/src/ui/made", ""),
  ])
  expect gather("top/src/ui") == Listing { paths: ["a.c"] }
  expect gather("top/build") == Listing { paths: ["a.o"] }
}

test "rules that can't be read are reported, and hide nothing" {
  create([("top/.gitignore", "a"), ("top/a", "")])
  Fs.denied = ["top/.gitignore"]
  listing = gather("top")
  expect listing.paths == [".gitignore", "a"] and listing.problems.size == 1
}

test "a worktree and a submodule have their repository's exclude file" {
  create([
    ("top/.git/info/exclude", "*.log"),
    ("top/.git/modules/lib/info/exclude", "*.o"),
    ("top/.git/worktrees/fix/commondir", "../..\n"),
    ("top/lib/.git", "gitdir: ../.git/modules/lib\n"),
    ("top/lib/a.log", ""),
    ("top/lib/a.o", ""),
    ("fix/.git", "gitdir: ../top/.git/worktrees/fix\n"),
    ("fix/src/a.log", ""),
    ("fix/src/a.o", ""),
  ])
  expect gather("fix") == Listing { paths: ["src/a.o"] }
  expect gather("fix/src") == Listing { paths: ["a.o"] }
  expect gather("top") == Listing { paths: ["lib/a.log"] }
}

test "an ignore file that can't be read doesn't take the other one with it" {
  create([("top/.git/info/exclude", "a"), ("top/.gitignore", "b"), ("top/a", ""), ("top/b", "")])
  (unreadable, listed) = each(("top/.gitignore", "b"), ("top/.git/info/exclude", "a"))
  Fs.denied = [unreadable]
  listing = gather("top")
  expect listing.paths == [".gitignore", listed] and listing.problems.size == 1
}

test "a .git file that leads nowhere, or to a pipe, has no exclude file" {
  create([("top/.git", each("", "gitdir: gone", "gitdir: ../odd")), ("top/a", "")])
  io.make_folders("odd/info")
  file_details.make_pipe("odd/info/exclude", 0o600)
  expect gather("top") == Listing { paths: ["a"] }
}
