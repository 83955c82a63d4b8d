#!/usr/bin/env python3
"""Checks that memory stays small with huge folders, a huge link group and a huge file. Holding
these names in memory would take several times the limit."""
import os
import sys

from helpers import GNU_TIME, run_in_little_memory, shell, skip_script

FILES = int(sys.argv[1]) if len(sys.argv) > 1 else 50_000
NAMES_IN_GROUP = 30_000

if not os.path.exists(GNU_TIME):
    skip_script("it needs GNU time")

for folder in ["old/alpha", "old/beta", "new"]:
    os.makedirs(folder)
for index in range(FILES):
    name = f"sample-{index:060}"
    open(f"old/alpha/{name}", "w").close()
    os.link(f"old/alpha/{name}", f"old/beta/{name}")
with open("old/alpha/ref", "wb") as file:
    file.write(bytes(100_000_000))
for index in range(NAMES_IN_GROUP):
    for project in ["alpha", "beta"]:
        os.link("old/alpha/ref", f"old/{project}/ref-{index:0200}")

assert "Copied alpha: added 100,000,000 bytes" in run_in_little_memory("alpha")
assert "Copied beta: added 0 bytes" in run_in_little_memory("beta")

assert len(os.listdir("new/beta")) == FILES + NAMES_IN_GROUP
assert os.stat("new/alpha/ref").st_nlink == 2 * NAMES_IN_GROUP + 1
for index in range(FILES):
    name = f"sample-{index:060}"
    copy = os.stat(f"new/beta/{name}")
    assert copy.st_nlink == 2 and copy.st_ino == os.stat(f"new/alpha/{name}").st_ino

# After a restore, each of a third project's files has to be found by its crossed names.
commands = "mkdir gone; mv old/beta old/gamma; cp -a old bak; mv old/* gone; mv bak/* old"
shell(commands)
for index in range(NAMES_IN_GROUP):  # ext4 has no room for a third set of these.
    os.remove(f"old/gamma/ref-{index:0200}")
assert f"added 0 bytes in 0 files, and linked {FILES:,} " in run_in_little_memory("gamma")

# Catching up pairs every file in the store with its copy.
with open("old/gamma/late", "w") as file:
    file.write("7 bytes")
assert f"Updated gamma: added 7 bytes in 1 file, and linked {FILES:,} " in run_in_little_memory("gamma", "--update")
