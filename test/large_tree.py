#!/usr/bin/env python3
"""Picks from a very wide tree and a very deep one, and previews a huge file."""
import os
import time

from driver import start, write

# Each of these takes a second or two at most. The limit only catches work that grows too fast.
SECONDS = 15


def expect_pick(folder, keys, expected, *options):
    began = time.monotonic()
    assert start(folder, *options).finish(keys) == (0, f"{folder}/{expected}\n".encode())
    assert time.monotonic() - began < SECONDS, f"{folder} was too slow"


for package in range(1000):
    folder = f"wide/services/group{package % 30}/package{package}"
    write(f"{folder}/.gitignore", b"*.o")
    for file in range(100):
        os.close(os.open(f"{folder}/handler_{file}.{'o' if file == 0 else 'c'}", os.O_CREAT))

picker = start("wide")
picker.wait_for("100,000/100,000")
assert picker.finish("\x03") == (130, b"")
expect_pick("wide", "package777/h42\r", "services/group27/package777/handler_42.c")

# The next run starts on that choice.
expect_pick("wide", "\r", "services/group27/package777/handler_42.c")

# Filters, typed a key at a time, and then a starting query about as long as an argument can be.
expect_pick(
    "wide",
    "!gitignore|group1 ^services/ _7.c|_8.c$ !_7 'package777/ h\r",
    "services/group27/package777/handler_8.c",
)
others = " ".join(f"!/group{group}/" for group in range(30) if group != 5) + " !" + "x" * 130_000
expect_pick("wide", " h42\r", "services/group5/package5/handler_42.c", "-q", others)

# Everything is ignored, and the keys after Ctrl-G arrive while it's gathered.
write("wide/.gitignore", b"*")
picker = start("wide")
picker.wait_for(" 0/0")
picker.type("\x07\x0c")  # Without Ctrl-L, only the cells of the count that change are drawn.
picker.wait_for("+ignored")
picker.wait_for("101,001/101,001")
assert picker.finish("\x03") == (130, b"")
expect_pick("wide", "\x07package778/h0.o\t\x07\r", "services/group28/package778/handler_0.o")

# This path is longer than the system takes in one call, so it's made a folder at a time.
DEPTH = 900
top = os.getcwd()
for name in ["deep"] + ["folder"] * DEPTH:
    os.mkdir(name)
    os.chdir(name)
os.close(os.open("leaf", os.O_CREAT))
os.chdir(top)
expect_pick("deep", "folderleaf\r", "folder/" * DEPTH + "leaf")

# Though the system can't look that path up in one call either, its file hasn't gone.
picker = start("deep")
assert picker.finish("\r")[0] == 0 and b"pick:" not in picker.drawn

write("deep/.gitignore", b"*")
expect_pick("deep", "\x07folderleaf\r", "folder/" * DEPTH + "leaf")

write("huge/log", b"a line\n" * 100_000)
os.truncate("huge/log", 1 << 34)
picker = start("huge")
picker.wait_for("a line")
assert picker.finish("\r") == (0, b"huge/log\n")
