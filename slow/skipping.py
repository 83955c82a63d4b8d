#!/usr/bin/env python3
"""Checks that memory stays small when each of a skipped project's many files has to keep its copy
from a separate file that's just like it, or has to be found again after a restore. Run it in an
empty folder, with the built tool as $PROGRAM. It needs GNU time."""
import os
import subprocess

FILES = 100_000
LIMIT_KIB = 8 * 1024


def run(*options):
    command = [os.environ["PROGRAM"], "run", "old", "new", "--memory", "1M", *options]
    output = subprocess.check_output(["/usr/bin/time", "-f", "%M", "-o", "peak", *command], text=True)
    with open("peak") as peak:
        assert (used := int(peak.read())) < LIMIT_KIB, f"{options} took {used} KiB"
    return output


for folder in ["old/alpha", "old/beta", "new"]:
    os.makedirs(folder)
for index in range(FILES):
    name = f"sample-{index:060}"
    open(f"old/alpha/{name}", "w").close()
    os.link(f"old/alpha/{name}", f"old/beta/{name}")
run()

subprocess.run("mv old/beta parted; cp -a parted old/beta", shell=True, check=True)
output = run("beta", "--update", "--skip", "alpha")
assert f"Updated beta: added 0 bytes in {FILES:,} files, and linked 0 " in output
assert "Ready: 0 projects" in run("--update")

subprocess.run("cp -al old/alpha old/gamma; cp -a old bak; rm -r old/*; mv bak/* old", shell=True, check=True)
run("--skip", "gamma")
subprocess.run("rm -r old/alpha", shell=True, check=True)
assert f"Copied gamma: added 0 bytes in 0 files, and linked {FILES:,} " in run()
