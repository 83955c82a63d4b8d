#!/usr/bin/env python3
"""Writes through memory maps, which the simulated disk doesn't have. Such a write only moves a
file's times if it's the first to its page since that page was saved."""
import mmap
import os
import subprocess
import tempfile
import time

from helpers import bytes_read, ferry, read, skip_script


def map_file(path):
    with open(path, "r+b") as file:
        return mmap.mmap(file.fileno(), 4)


def settle():
    """Waits until ferry would trust the times of what has been written."""
    time.sleep(2.1)


def make_store(source):
    for project in "ab":
        os.makedirs(f"{source}/{project}")
    with open(f"{source}/a/f", "w") as file:
        file.write("ref\n")
    os.link(f"{source}/a/f", f"{source}/b/f")


def disk_shows_mapped_writes():
    make_store("probe")
    with map_file("probe/a/f") as memory:
        memory[:] = b"AAAA"
        memory.flush()
        before = os.stat("probe/a/f").st_ctime_ns
        settle()
        memory[:] = b"CCCC"
        return os.stat("probe/a/f").st_ctime_ns != before


def a_write_after_the_copy_is_caught_up(d):
    make_store("s")
    with map_file("s/a/f") as memory:
        memory[:] = b"AAAA"
        settle()
        ferry("run", "s", d, "a")
        memory[:] = b"CCCC"
        memory.flush()

    assert "now have different contents" in ferry("run", "s", d, code=1)
    assert "a (behind)" in ferry("run", "s", d, "--update")
    assert read(f"{d}/a/f") == b"CCCC" and os.path.samefile(f"{d}/a/f", f"{d}/b/f")
    assert "Ready: 0 projects" in ferry("plan", "s", d, "--update")


def no_night_comes_to_trust_a_file_that_it_cannot_watch(other_disk):
    """A night compares a file with its copy, while either is mapped. The cases share one wait."""
    nights = [["plan"], ["plan", "--update"], ["plan", "--update", "--skip", "a"]]
    cases = [(end, night) for end in ["source", "destination"] for night in nights]
    cases += [("source", ["run"]), ("source", ["run", "--update"])]

    stores = []
    for index, (end, _) in enumerate(cases):
        s, d = f"s{index}", f"{other_disk}/d{index}" if end == "source" else f"d{index}"
        make_store(s)
        os.mkdir(d)
        ferry("run", s, d, "a")
        stores.append((s, d, f"{s if end == 'source' else d}/a/f"))

    maps = []
    for _, _, path in stores:
        before = os.stat(path)
        maps.append(map_file(path))
        maps[-1][:] = read(path)
        os.utime(path, ns=(before.st_atime_ns, before.st_mtime_ns))

    settle()
    missed = []
    for (end, night), (s, d, _), memory in zip(cases, stores, maps):
        ferry(night[0], s, d, *night[1:])
        memory[:] = b"CCCC"
        memory.close()
        plan = subprocess.run([os.environ["PROGRAM"], "plan", s, d, "--update"], capture_output=True)
        if (b"a (behind)" if end == "source" else b"a is held") not in plan.stdout + plan.stderr:
            missed.append((end, night))
    assert not missed, missed


def a_mapped_file_is_not_read_again_until_it_is_written(d):
    if not os.path.exists("/proc/self/io"):
        print("this system doesn't count reads")
        return

    size = 20 << 20
    make_store("large")
    os.truncate("large/a/f", size)
    with map_file("large/a/f") as memory:
        memory[:] = b"AAAA"
        settle()
        ferry("run", "large", d, "a")
        start = bytes_read()
        assert "a (behind)" not in ferry("plan", "large", d, "--update")
        assert "Copied b: added 0 bytes" in ferry("run", "large", d)
        assert bytes_read() - start < size


# A run syncs its destination's whole file system, which would hide a miss if the source were on it.
OTHER_DISK = "/dev/shm"

has_other_disk = os.access(OTHER_DISK, os.W_OK) and os.stat(OTHER_DISK).st_dev != os.stat(".").st_dev
if not has_other_disk or not disk_shows_mapped_writes():
    skip_script("it needs a disk that shows a write through a map, and a second file system")

for check in [
    no_night_comes_to_trust_a_file_that_it_cannot_watch,
    a_write_after_the_copy_is_caught_up,
    a_mapped_file_is_not_read_again_until_it_is_written,
]:
    with tempfile.TemporaryDirectory(dir=OTHER_DISK) as destination:
        check(destination)
