#!/usr/bin/env python3
"""Runs README.md's examples in order, and checks that each prints what's shown."""
import os
import re
import subprocess

with open(os.path.join(os.path.dirname(__file__), "..", "README.md")) as page:
    examples = re.findall(r"^    \$ (.*)\n((?:    [^$].*\n)*)", page.read(), re.MULTILINE)
assert examples

for command, shown in examples:
    script = f'ferry() {{ "$PROGRAM" "$@"; }}; {command}'
    printed = subprocess.check_output(script, shell=True, stderr=subprocess.STDOUT, text=True)
    assert printed.splitlines() == [line[4:] for line in shown.splitlines()], (command, printed)
