#!/usr/bin/env python3
"""In random repositories, marks every file that's listed, and compares them with git's own list."""
import os
import random
import shutil
import subprocess
import sys
from itertools import product

from driver import start, write

FOLDERS = [b"a", b"b", b"build", b"caf\xe9"]
FILES = [b"x.c", b"x.o", b"keep.o", b".env", b"two words", b"line\nbreak", b"\xff.o", "é.c".encode()]
RULES = [
    b"*.o", b"!keep.o", b"build/", b"!build", b"/a", b"a/b", b"**/b/*.c", b"b/**", b".*",
    b"!*.c", b"# x.c", b"x.[ch]", b"caf\xe9", b"two words ", b"/x.?",
]

if not shutil.which("git"):
    with open(os.environ["SKIP_FILE"], "w") as reason:
        reason.write("git isn't installed")
    sys.exit()


def git(folder, *arguments, **variables):
    # The user's own settings and ignore file are left out.
    env = {"PATH": os.environ["PATH"], "GIT_CONFIG_NOSYSTEM": "1", **variables}
    return subprocess.run(["git", *arguments], cwd=folder, env=env, check=True, capture_output=True).stdout


def fill(rng, folder, depth):
    for name in rng.sample(FILES, 4):
        write(folder + b"/" + name)
    write(folder + b"/.gitignore", b"\n".join(rng.sample(RULES, rng.randrange(4))))
    for name in rng.sample(FOLDERS, 2 if depth < 3 else 0):
        fill(rng, folder + b"/" + name, depth + 1)


def compare(folder, **variables):
    names = git(folder, "ls-files", "--others", "--exclude-standard", "-z", **variables).split(b"\0")[:-1]
    # Git lists nothing in an ignored folder, where the picker shows what it was asked for.
    if not names:
        return
    picker = start("-0", folder, **variables)
    picker.wait_for(f" {len(names)}/{len(names)}")
    code, printed = picker.finish("\t" * len(names) + "\r")
    expected = sorted(folder + b"/" + name for name in names)
    assert (code, sorted(printed.split(b"\0")[:-1])) == (0, expected), (folder, printed, expected)


def compare_with_ignored(folder, **variables):
    # With no rules, git lists everything. The picker goes by name, since it has no history here.
    names = git(folder, "ls-files", "--others", "-z", **variables).split(b"\0")[:-1]
    names.sort(key=lambda name: name.split(b"/"))
    picker = start("-0", folder, XDG_STATE_HOME=os.path.abspath(folder + b".state"), **variables)
    printed = b"".join(folder + b"/" + name + b"\0" for name in names)
    assert picker.finish("\x07" + "\t" * len(names) + "\r") == (0, printed), folder


def compare_each_folder(top, **variables):
    compare(top, **variables)
    compare_with_ignored(top, **variables)
    for name in FOLDERS:
        if os.path.isdir(top + b"/" + name):
            compare(top + b"/" + name, **variables)


def plain(top):
    git(top, "init")


def worktree(top):
    git(".", "init", top + b".main")
    git(top + b".main", "-c", "user.name=a", "-c", "user.email=a", "commit", "--allow-empty", "-m", "a")
    git(top + b".main", "worktree", "add", b"../" + top)


def like_a_submodule(top):
    git(top, "init")
    os.rename(top + b"/.git", top + b".caf\xe9 ")
    write(top + b"/.git", b"gitdir: ../" + top + b".caf\xe9 \r\n")


def replace_with_link(top, path):
    moved = os.path.abspath(top + b".moved")
    os.rename(path, moved)
    os.symlink(moved, path)


# Git follows each of these links but the last, which it warns about.
LINKS = [None, "git", "info", "exclude", "gitignore"]

for seed, (make_repository, link) in enumerate(3 * list(product([plain, worktree, like_a_submodule], LINKS))):
    rng = random.Random(seed)
    top = b"repository%d" % seed
    os.mkdir(top)
    make_repository(top)
    fill(rng, top, 0)
    exclude = os.path.join(top, git(top, "rev-parse", "--git-path", "info/exclude")[:-1])
    write(exclude, rng.choice(RULES) + b"\nexcluded")
    write(top + b"/excluded")
    if link:
        paths = {"git": top + b"/.git", "info": os.path.dirname(exclude), "exclude": exclude, "gitignore": top + b"/.gitignore"}
        replace_with_link(top, paths[link])
    compare_each_folder(top)

# Pieces of a settings file. HOME stands for the home folder's path.
SETTINGS = [
    b"[core]\n\texcludesFile = ~/one\n",
    b'[Core]\r\nEXCLUDESFILE="~/my #2" ; ~/one\r\n',
    b"[core] excludesfile = HOME/caf\xe9  # ~/one\n",
    b'[core]\nbare = false\nexcludesfile = ~/my" "\\\n"#"2\n',
    b"[core]\nexcludesfile = relative\n",
    b"[core]\nexcludesfile = ~/missing\n",
    b"[core]\nexcludesfile = /dev/null\n",
    b"[core]\nexcludesfile =\n",
    b'[core "x"]\nexcludesfile = ~/one\n',
    b"[core]\n# excludesfile = ~/one\n[user]\nexcludesfile = ~/one\n",
    b'[alias]\nx = "!a \\\n[core] excludesfile = ~/one"\n',
]

for seed in range(60):
    rng = random.Random(seed)
    top, home = b"with_global%d" % seed, os.path.abspath(b"home%d" % seed)
    os.mkdir(top)
    rng.choice([plain, worktree, like_a_submodule])(top)
    fill(rng, top, 0)
    exclude = os.path.join(top, git(top, "rev-parse", "--git-path", "info/exclude")[:-1])
    write(exclude, rng.choice(RULES))

    files = {}
    for number, name in enumerate([b"one", b"my #2", b"caf\xe9", b".config/git/ignore", b"xdg/git/ignore"]):
        # Each of these also hides a file that no other does, which shows which one was read.
        write(top + b"/only%d" % number)
        files[name] = b"\n".join(rng.sample(RULES, 3) + [b"/only%d" % number])
    write(top + b"/relative", b"/relative\n" + rng.choice(RULES))
    for name in [b".gitconfig", b".config/git/config", b"xdg/git/config"]:
        if rng.randrange(3):
            files[name] = b"".join(rng.sample(SETTINGS, rng.randrange(3))).replace(b"HOME", home)
    for number, (name, contents) in enumerate(files.items()):
        write(home + b"/" + name, contents)
        if rng.randrange(2):
            replace_with_link(home + b"_%d" % number, home + b"/" + name)

    config = rng.choice([{}, {"XDG_CONFIG_HOME": ""}, {"XDG_CONFIG_HOME": home + b"/xdg"}])
    compare_each_folder(top, HOME=home, **config)
