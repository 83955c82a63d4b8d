#!/usr/bin/env python3
"""Checks that memory stays small when each of a skipped project's many files has to keep its copy
from a separate file that's just like it, or has to be found again after a restore. Run it in an
empty folder, with the built tool as $PROGRAM. It needs GNU time."""
import os
import sys

sys.path.insert(0, os.path.join(os.path.dirname(__file__), "..", "test"))
from helpers import run_in_little_memory, shell

FILES = 100_000

for folder in ["old/alpha", "old/beta", "new"]:
    os.makedirs(folder)
for index in range(FILES):
    name = f"sample-{index:060}"
    open(f"old/alpha/{name}", "w").close()
    os.link(f"old/alpha/{name}", f"old/beta/{name}")
run_in_little_memory()

shell("mv old/beta parted; cp -a parted old/beta")
output = run_in_little_memory("beta", "--update", "--skip", "alpha")
assert f"Updated beta: added 0 bytes in {FILES:,} files, and linked 0 " in output
assert "Ready: 0 projects" in run_in_little_memory("--update")

shell("cp -al old/alpha old/gamma; cp -a old bak; rm -r old/*; mv bak/* old")
run_in_little_memory("--skip", "gamma")
shell("rm -r old/alpha")
assert f"Copied gamma: added 0 bytes in 0 files, and linked {FILES:,} " in run_in_little_memory()
