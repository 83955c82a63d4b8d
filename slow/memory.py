#!/usr/bin/env python3
"""Runs test/memory.py with twice as many files. Run it in an empty folder, with the built tool as
$PROGRAM. It needs GNU time."""
import os
import subprocess
import sys

script = os.path.join(os.path.dirname(__file__), "..", "test", "memory.py")
subprocess.run([sys.executable, script, "100000"], check=True)
