#!/usr/bin/env python3
"""Picks a file while standard output is a full disk."""
import os
import sys

from driver import start, write

if not os.path.exists("/dev/full"):
    with open(os.environ["SKIP_FILE"], "w") as reason:
        reason.write("there's no /dev/full")
    sys.exit()

write("project/a")
write("project/b")
with open("/dev/full", "wb") as full:
    picker = start("project", output=full)

assert picker.finish("\r")[0] == 2
assert b"pick: can't print the selection" in picker.drawn, picker.drawn[-200:]
assert not os.path.exists("state"), "the choice was remembered"
