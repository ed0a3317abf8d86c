#!/usr/bin/env python3
"""Types at a person's pace in a folder of a million files, where the picker falls behind."""
import os
import time

from driver import Picker, start, write

ESC, ENTER, CTRL_G = "\x1b", "\r", "\x07"
LARGE = "project/large"

for package in range(5000):
    folder = f"{LARGE}/package{package}/lib"
    write(f"{folder}/index.js")
    for module in range(199):
        # A link is much quicker to make than a file.
        os.link(f"{folder}/index.js", f"{folder}/module_{module}.js")

write("project/src/main.py")
write("project/.gitignore", b"large/")


def finish_slowly(picker, keys):
    for key in keys:
        time.sleep(0.15)
        picker.type(key)
    return picker.finish("")


def expect_cancel(picker, keys):
    assert finish_slowly(picker, keys) == (130, b""), keys
    assert not os.path.exists("state"), keys


expect_cancel(start(LARGE), f"module{ESC}ls{ENTER}")
expect_cancel(Picker(LARGE), f"{ESC}ls{ENTER}")
expect_cancel(start("project"), f"{CTRL_G}{ESC}ls{ENTER}")
