import file_details
import system { FakeDisk, FakeEnv }
import unix { FakeProcess }

with Fs, Disk, FileInfo, FileControl = FakeDisk.new(),
  Process = FakeProcess.new(),
  Env = FakeEnv { vars: Map.of_pairs([("HOME", "/here/home")]) }

fn create(files: [(Str, Str)]) {
  for (path, contents) in files { Fs.files[path] = copy contents.bytes }
}

test "files at any depth are listed in order, and folders aren't" {
  create([("top/z", ""), ("top/a/b/c", ""), ("top/.hidden", ""), ("elsewhere", "")])
  io.make_folders("top/empty")
  expect gather("top") == Listing { paths: [".hidden", "a/b/c", "z"] }
}

test "a link is listed, and isn't followed" {
  create([("top/a/b", "")])
  file_details.make_symlink("..", "top/a/loop")
  expect gather("top").paths == ["a/b", "a/loop"]
}

test "a folder that can't be read is reported, and the rest is listed" {
  create([("top/locked/secret", ""), ("top/open", "")])
  Fs.denied = ["top/locked"]
  expect gather("top")
    == Listing { paths: ["open"], problems: ["can't read locked: access is denied"] }
}

test "the nearest .gitignore decides, and only for its own folder" {
  create([
    ("top/.gitignore", "*.o\nbuild/\n/only_here\n"),
    ("top/a.o", ""),
    ("top/build/.gitignore", "!*"),
    ("top/build/x", ""),
    ("top/lib/.gitignore", "\u{feff}!kept.o\r\n*.c\r\n"),
    ("top/lib/build", ""),
    ("top/lib/kept.o", ""),
    ("top/lib/only_here", ""),
    ("top/lib/x.c", ""),
    ("top/lib/x.o", ""),
    ("top/lib2.c", ""),
    ("top/lib2/x.c", ""),
    ("top/only_here", ""),
  ])
  expect gather("top") == Listing {
    paths: [
      ".gitignore", "lib/.gitignore", "lib/build", "lib/kept.o", "lib/only_here", "lib2/x.c",
      "lib2.c",
    ],
  }
}

test ".git is skipped, and .gitignore outranks its exclude file" {
  create([
    ("top/.git/info/exclude", "*.log"),
    ("top/.gitignore", "!b.log"),
    ("top/a.log", ""),
    ("top/b.log", ""),
  ])
  expect gather("top") == Listing { paths: [".gitignore", "b.log"] }
}

test "a repository inside another has only its own rules" {
  create([
    ("top/.gitignore", "*.o"),
    ("top/inner/.git", "gitdir: x"),
    ("top/inner/a.o", ""),
    ("top/z.o", ""),
  ])
  expect gather("top") == Listing { paths: [".gitignore", "inner/a.o"] }
}

test "a repository's rules hold in its subfolders, unless that folder is itself ignored" {
  create([
    ("top/.git/HEAD", ""),
    ("top/.gitignore", "*.o\n/src/ui/made\nbuild\n"),
    ("top/build/a.o", ""),
    ("top/src/.gitignore", "*.tmp"),
    ("top/src/ui/a.c", ""),
    ("top/src/ui/a.o", ""),
    ("top/src/ui/a.tmp", ""),
    ("top/src/ui/made", ""),
  ])
  expect gather("top/src/ui") == Listing { paths: ["a.c"] }
  expect gather("top/build") == Listing { paths: ["a.o"] }
}

test "rules that can't be read are reported, and hide nothing" {
  create([("top/.gitignore", "a"), ("top/a", "")])
  Fs.denied = ["top/.gitignore"]
  listing = gather("top")
  expect listing.paths == [".gitignore", "a"] and listing.problems.size == 1
}

test "a worktree and a submodule have their repository's exclude file" {
  create([
    ("top/.git/info/exclude", "*.log"),
    ("top/.git/modules/lib/info/exclude", "*.o"),
    ("top/.git/worktrees/fix/commondir", "../..\n"),
    ("top/lib/.git", "gitdir: ../.git/modules/lib\n"),
    ("top/lib/a.log", ""),
    ("top/lib/a.o", ""),
    ("fix/.git", "gitdir: ../top/.git/worktrees/fix\n"),
    ("fix/src/a.log", ""),
    ("fix/src/a.o", ""),
  ])
  expect gather("fix") == Listing { paths: ["src/a.o"] }
  expect gather("fix/src") == Listing { paths: ["a.o"] }
  expect gather("top") == Listing { paths: ["lib/a.log"] }
}

test "an ignore file that can't be read doesn't take the other one with it" {
  create([("top/.git/info/exclude", "a"), ("top/.gitignore", "b"), ("top/a", ""), ("top/b", "")])
  (unreadable, listed) = each(("top/.gitignore", "b"), ("top/.git/info/exclude", "a"))
  Fs.denied = [unreadable]
  listing = gather("top")
  expect listing.paths == [".gitignore", listed] and listing.problems.size == 1
}

test "a .git file that leads nowhere, or to a pipe, has no exclude file" {
  create([("top/.git", each("", "gitdir: gone", "gitdir: ../odd")), ("top/a", "")])
  io.make_folders("odd/info")
  file_details.make_pipe("odd/info/exclude", 0o600)
  expect gather("top") == Listing { paths: ["a"] }
}

const global_file = "home/.config/git/ignore"

test "the global ignore file counts in a repository, and not outside one" {
  create([(global_file, "*.swp\n.idea/\n"), ("top/.git/HEAD", "")])
  for name in ["main.c", "main.c.swp", ".idea/workspace.xml"] {
    create([("top/{name}", ""), ("plain/{name}", "")])
  }

  expect gather("top") == Listing { paths: ["main.c"] }
  expect gather("top/.idea") == Listing { paths: ["workspace.xml"] }
  expect gather("plain") == Listing { paths: [".idea/workspace.xml", "main.c", "main.c.swp"] }
}

test "the exclude file and every .gitignore outrank the global ignore file" {
  (rules, also_listed) = each(
    ("top/.git/info/exclude", List<Text>()),
    ("top/.gitignore", [".gitignore"]),
    ("top/src/.gitignore", ["src/.gitignore"]),
  )
  create([(global_file, "*.swp\n!a.o"), (rules, "!keep.swp\n*.o"), ("top/.git/HEAD", "")])
  create([("top/src/a.o", ""), ("top/src/keep.swp", ""), ("top/src/other.swp", "")])
  expect gather("top") == Listing { paths: also_listed + ["src/keep.swp"] }
}

test "the global rules start at each repository's own top" {
  create([(global_file, "/notes"), ("top/a/.git/HEAD", ""), ("top/a/b/.git", "gitdir: x")])
  for folder in ["top", "top/a", "top/a/b", "top/a/b/doc", "top/a/doc"] {
    create([("{folder}/notes", "")])
  }

  expect gather("top") == Listing { paths: ["a/b/doc/notes", "a/doc/notes", "notes"] }
  expect gather("top/a/doc") == Listing { paths: ["notes"] }
}

test "the global ignore file is under XDG_CONFIG_HOME, unless that's empty" {
  create([(global_file, "a"), ("xdg/git/ignore", "b"), ("top/.git/HEAD", "")])
  create([("top/a", ""), ("top/b", "")])
  (value, listed) = each(("/here/xdg", "a"), ("xdg/", "a"), ("", "b"))
  Env.vars["XDG_CONFIG_HOME"] = value
  expect gather("top") == Listing { paths: [listed] }
}

test "the global ignore file may be a link, and one that leads nowhere gets no warning" {
  create([("dotfiles/ignore", "a"), ("top/.git/HEAD", ""), ("top/a", "")])
  (target, paths) = each(
    ("/here/dotfiles/ignore", List<Text>()),
    ("../../../dotfiles/ignore", []),
    ("gone", ["a"]),
    ("/here/top/a/b", ["a"]),
    ("/dev/null", ["a"]),
  )
  io.make_folders("home/.config/git")
  file_details.make_symlink(system.any_path(target), "home/.config/git/ignore")
  expect gather("top") == Listing { paths }
}

type Obstacle = denied | folder | pipe | link_loop

fn make_unreadable(path: Str, obstacle: Obstacle) {
  io.make_folders("home/.config/git")
  match obstacle {
    :denied => {
      create([(path, "")])
      Fs.denied = [path]
    }
    :folder => create([("{path}/inside", "")])
    :pipe => file_details.make_pipe(system.any_path(path), 0o600)
    :link_loop => file_details.make_symlink(system.any_path("/here/{path}"), system.any_path(path))
  }
}

test "a global ignore file that can't be read gets one warning, and the other rules still count" {
  create([("top/.git/info/exclude", "a"), ("top/a", ""), ("top/b/.git", ""), ("top/b/c", "")])
  make_unreadable(global_file, each(Obstacle.all))
  listing = gather("top")
  expect listing.paths == ["b/c"] and listing.problems.size == 1
  expect listing.problems[0].contains(global_file)
}

fn name_global_file(config: Str, value: Str) {
  create([(config, "[core]\nexcludesFile = {value}\n")])
}

test "core.excludesFile names the global ignore file, in place of git/ignore" {
  create([
    (global_file, "*.swp\n.idea/\n"),
    ("home/.gitconfig", "[Core]\n\texcludesfile = \"~/my ignores\"\n"),
    ("home/my ignores", "/notes.txt"),
    ("top/.git/HEAD", ""),
    ("top/a.swp", ""),
    ("top/doc/notes.txt", ""),
    ("top/notes.txt", ""),
  ])
  expect gather("top") == Listing { paths: ["a.swp", "doc/notes.txt"] }
  expect gather("top/doc") == Listing { paths: ["notes.txt"] }
}

test "if the setting names a missing file, or none, there are no global rules and no warning" {
  create([(global_file, "*.swp"), ("top/.git/HEAD", ""), ("top/a.swp", "")])
  name_global_file("home/.gitconfig", each("~/gone", "/gone", "gone", ""))
  expect gather("top") == Listing { paths: ["a.swp"] }
}

test "the setting in ~/.gitconfig outranks the one in git/config, which needs no home folder" {
  create([("home/a", "a"), ("b", "b"), ("top/.git/HEAD", ""), ("top/a", ""), ("top/b", "")])
  Env.vars["XDG_CONFIG_HOME"] = "/here/xdg"
  name_global_file("xdg/git/config", "/here/b")
  create([("home/.gitconfig", "[user]\nname = Ada")])
  expect gather("top") == Listing { paths: ["a"] }

  name_global_file("home/.gitconfig", "~/a")
  expect gather("top") == Listing { paths: ["b"] }

  _ = Env.vars.swap_remove("HOME")
  expect gather("top") == Listing { paths: ["a"] }
}

test "a relative setting starts at each repository's top" {
  name_global_file("home/.gitconfig", "rules")
  create([("top/.git/HEAD", ""), ("top/rules", "a"), ("top/src/a", ""), ("top/src/b", "")])
  create([("top/lib/.git", ""), ("top/lib/rules", "b"), ("top/lib/a", ""), ("top/lib/b", "")])
  expect gather("top") == Listing { paths: ["lib/a", "lib/rules", "rules", "src/b"] }
  expect gather("top/src") == Listing { paths: ["b"] }
}

test "includes and a repository's own settings aren't followed" {
  create([("home/.gitconfig", "[include]\npath = ~/more"), ("home/rules", "a"), ("top/a", "")])
  name_global_file("home/more", "~/rules")
  name_global_file("top/.git/config", "~/rules")
  expect gather("top") == Listing { paths: ["a"] }
}

test "settings that can't be read or understood get a warning, and are passed over" {
  create([(global_file, "a"), ("top/.git/HEAD", ""), ("top/a", ""), ("top/b", "")])
  config = each("home/.gitconfig", "home/.config/git/config")
  if each(true, false) {
    make_unreadable(config, each(Obstacle.all))
  } else {
    name_global_file(config, "\"unclosed")
  }

  listing = gather("top")
  expect listing.paths == ["b"] and listing.problems.size == 1
  expect listing.problems[0].contains(config)
}

test "another user's home folder isn't looked up, and that gets a warning" {
  create([(global_file, "a"), ("top/.git/HEAD", ""), ("top/a", "")])
  name_global_file("home/.gitconfig", "~ada/rules")
  listing = gather("top")
  expect listing.paths == ["a"] and listing.problems.size == 1
}

test "below a folder that can't be listed, a rule doesn't hide a file that it isn't about" {
  create([("top/.git/HEAD", ""), ("top/.gitignore", "/a/x"), ("top/a/b/x", "")])
  file_details.chmod("top/a", 0o111)
  listing = gather("top/a/b")
  expect listing.paths == ["x"] and listing.problems.size == 1
}

test "whichever folder above can't be listed, a rule from the top hides just the file it names" {
  folders = ["", "/a", "/a/b", "/a/b/c"]
  (locked, ruled) = (each(0..3), each(0..4))
  rules = if locked == 0 {
    global_file
  } else {
    each(global_file, "top/.git/info/exclude", "top/.gitignore")
  }

  create([("top/.git/HEAD", ""), (rules, "{folders[ruled]}/x"), ("top/a/b/c/x", "")])
  file_details.chmod(system.any_path("top{folders[locked]}"), 0o111)
  listing = gather("top/a/b/c")
  expect listing.paths.has("x") == (ruled != 3) and listing.problems.size == 1
}

test "another user's rules above the folder are left out, but the global ones count" {
  create([(global_file, "/src/a\nbuild/"), ("top/.git/info/exclude", "b"), ("top/.gitignore", "c")])
  create([("top/src/a", ""), ("top/src/b", ""), ("top/src/c", ""), ("top/src/build/build/d", "")])
  file_details.chown("top/.git", 1000, 1000)
  listing = gather("top/src")
  expect listing.paths == ["b", "c"] and listing.problems.size == 1
  expect gather("top/src/build").paths == ["build/d"]
  expect gather("top").paths == [".gitignore"]
}

test "any .git makes a repository, even an empty one" {
  create([(global_file, "a"), ("top/.gitignore", "b"), ("top/in/a", ""), ("top/in/b", "")])
  io.make_folders("top/in/.git")
  expect gather("top") == Listing { paths: [".gitignore", "in/b"] }
}

test "without the rules, all that any of them hides is listed, but no .git and nothing behind a link" {
  create([(global_file, "*.swp"), ("top/.git/info/exclude", "*.log"), ("top/.gitignore", "build/")])
  create([("top/src/.gitignore", "*.o"), ("top/src/a.c", ""), ("top/src/a.log", "")])
  create([("top/src/a.o", ""), ("top/src/a.swp", ""), ("top/build/a.git", "")])
  create([("top/build/lib/.git/HEAD", ""), ("top/build/sub/.git", ""), ("top/build/sub/b", "")])
  file_details.make_symlink("../src", "top/build/link")
  file_details.make_pipe("top/build/pipe", 0o600)

  listed = gather("top").paths
  expect listed == [".gitignore", "src/.gitignore", "src/a.c"]
  expect gather_all("top", Set.of(listed)) == Listing {
    paths: [
      ".gitignore", "build/a.git", "build/link", "build/sub/b", "src/.gitignore", "src/a.c",
      "src/a.log", "src/a.o", "src/a.swp",
    ],
  }
}

// These are ordered one way as text, and another as a walk finds them.
const odd_paths: List<Text> = [
  "a/b",
  "a/b.c/d",
  "a b",
  "a.c",
  "ab/c",
  "é",
  system.decode_file_name([0x80]),
  "語/a",
].map(path => "{path}.x")

type Fate = listed | unlisted | deleted_since

test "whatever was listed or deleted since, the files are in the order of a walk with no rules" (
  fates: [Fate; 8],
) {
  var listed = Set<Text>()
  for at, path in odd_paths {
    create([("plain/{path}", "")])
    if fates[at] != :deleted_since { create([("top/{path}", "")]) }
    if fates[at] is :listed | :deleted_since { listed.add(path) }
  }

  io.make_folders("top")
  expect gather_all("top", listed) == gather("plain")
}

test "without the rules, what can't be read is reported in the same words" {
  create([("top/locked/a/secret", ""), ("top/open", "")])
  if each(true, false) {
    Fs.denied = ["top/locked"]
  } else {
    file_details.chmod("top/locked", each(0o000, 0o111, 0o444))
  }

  first = gather("top")
  again = gather_all("top", Set.of(first.paths)) else panic("there's no signal")
  expect again.paths == ["open"] and again.problems.size == 1
  expect first.problems.has(again.problems[0])
}

test "if the folder itself has gone, that's reported, and what was listed stays" {
  expect gather_all("top", Set.of<Text>(["b", "a"]))
    == Listing { paths: ["a", "b"], problems: [`can't read "top": no such file or folder`] }
}
