#!/usr/bin/env python3
"""Types at a person's pace in a folder of a million files, where the picker falls behind."""
import itertools
import os
import random
import shutil
import signal
import termios
import time

from driver import Picker, start, write

ESC, ENTER, TAB, BACKSPACE = "\x1b", "\r", "\t", "\x7f"
CTRL_C, CTRL_G, CTRL_U, CTRL_W, CTRL_Z = "\x03", "\x07", "\x15", "\x17", "\x1a"
LARGE = "project/large"

for package in range(5000):
    folder = f"{LARGE}/package{package}/lib"
    write(f"{folder}/index.js")
    for module in range(199):
        # A link is much quicker to make than a file.
        os.link(f"{folder}/index.js", f"{folder}/module_{module}.js")

write("project/src/main.py")
write("project/.gitignore", b"large/")


def finish_slowly(picker, keys):
    for key in keys:
        time.sleep(0.15)
        picker.type(key)
    return picker.finish("")


def expect_cancel(picker, keys):
    assert finish_slowly(picker, keys) == (130, b""), keys
    assert not os.path.exists("state"), keys


expect_cancel(start(LARGE), f"module{ESC}ls{ENTER}")
expect_cancel(Picker(LARGE), f"{ESC}ls{ENTER}")
expect_cancel(start("project"), f"{CTRL_G}{ESC}ls{ENTER}")


def start_early(*arguments):
    """Returns a picker 0.15 s after its start, or a little later if the machine is slow."""
    shutil.rmtree("state", ignore_errors=True)
    picker = Picker(*arguments)
    for _ in range(4):
        time.sleep(0.15)
        if not termios.tcgetattr(picker.terminal)[3] & termios.ICANON:
            break
    return picker


def expect_early_pick(query, keys, *packages):
    printed = "".join(f"{LARGE}/package{package}/lib/index.js\n" for package in packages)
    result = start_early(LARGE, "-q", query).finish(keys + ENTER)
    assert result == (0, printed.encode()), (keys, result)


expect_early_pick("!package7 ", f"{CTRL_U}package7/lib/index", 7)
expect_early_pick("^package77", f"{BACKSPACE}/ index", 7)
expect_early_pick("zzz", f"{CTRL_W}package7/lib/index", 7)
expect_early_pick("", f"package7/lib/index{TAB}{CTRL_U}package8/lib/index{TAB}", 7, 8)

# Ctrl-C and a signal end the gathering before the list is drawn.
picker = start_early(LARGE)
assert picker.finish(f"index{CTRL_C}") == (130, b"") and b"cancel" not in picker.drawn
picker = start_early(LARGE)
picker.process.terminate()
assert picker.finish("") == (-signal.SIGTERM, b"") and b"cancel" not in picker.drawn

# These two folders list the same few files, but one takes as long to gather as the large one.
for folder in ["project", "quick"]:
    write(f"{folder}/.gitignore", b"*.js\n*.py")
    for letters in itertools.product("ab", repeat=6):
        write(f"{folder}/{''.join(letters)}")

# Every other control character is here, since the terminal has a use of its own for many.
KEYS = [chr(code) for code in range(32) if chr(code) not in f"{ESC}{ENTER}\n{CTRL_C}{CTRL_G}{CTRL_Z}"]
KEYS += [BACKSPACE, "é", "\x1b[A", "\x1b[B", "\x1b[C", "\x1b[D", "\x1b[Z", "\x1b[3~", "\x1b[6~"]
PASTES = ["a\r", f"b{CTRL_C}"]


def play(picker, steps):
    for step in steps:
        picker.paste(step) if step in PASTES else picker.type(step)

    # If nothing is marked or listed, Enter does nothing, and the Esc ends it.
    code, printed = picker.finish(ENTER + ESC)
    return code, [os.path.basename(path) for path in printed.splitlines()]


for seed in range(8):
    draw = random.Random(seed)
    steps = []
    for key in draw.sample(KEYS + PASTES, len(KEYS + PASTES)):
        steps += [draw.choice("ab"), key, TAB, draw.choice(["", BACKSPACE, CTRL_U])]

    early = play(start_early("project", "-q", "ab"), steps)
    shutil.rmtree("state", ignore_errors=True)
    late = play(start("quick", "-q", "ab"), steps)
    assert early == late and late[0] == 0, (steps, early, late)
