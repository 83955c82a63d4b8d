#!/usr/bin/env python3
"""Migrates a store on the real disk, for what the simulated one can't show: birth times, the
kernel's own reuse of inode numbers, holes, access lists, odd names and very deep folders."""
import os
import socket
import stat
import struct
import subprocess
import time

from helpers import bytes_read, ferry, read, shell


def write(path, contents):
    os.makedirs(os.path.dirname(path), exist_ok=True)
    with open(path, "wb") as file:
        file.write(contents)


def describe(top):
    """Returns all that a copy should keep of each name, and the groups of names that share a file."""
    details, groups = {}, {}
    for folder, folders, files in os.walk(top):
        if folder == top and ".ferry" in folders:
            folders.remove(".ferry")
        for name in folders + files:
            path = os.path.join(folder, name)
            info = os.lstat(path)
            if stat.S_ISSOCK(info.st_mode):
                continue
            contents = None
            if stat.S_ISREG(info.st_mode):
                contents = read(path)
            elif stat.S_ISLNK(info.st_mode):
                contents = os.readlink(path)
            attributes = {
                key: os.getxattr(path, key, follow_symlinks=False)
                for key in os.listxattr(path, follow_symlinks=False)
            }
            below = os.path.relpath(path, top)
            details[below] = (info.st_mode, info.st_uid, info.st_gid, info.st_mtime_ns, contents, attributes)
            groups.setdefault(info.st_ino, set()).add(below)
    return details, {frozenset(group) for group in groups.values()}


def access_list(user):
    """Lets one more user read, in the kernel's format."""
    entries = [(1, 7, -1), (2, 4, user), (4, 5, -1), (0x10, 5, -1), (0x20, 0, -1)]
    return struct.pack("<I", 2) + b"".join(struct.pack("<HHi", *entry) for entry in entries)


def set_attribute_if_supported(path, name, value):
    try:
        os.setxattr(path, name, value)
    except OSError as error:
        print(f"this disk has no {name}: {error}")


def every_kind_of_name_crosses():
    write("old/alpha/ref.fa", os.urandom(700_000))
    write("old/alpha/empty", b"")
    write(os.fsdecode(b"old/alpha/line\nbreak \xff/\xfe"), b"odd")
    write("old/beta/archive/tool", b"#!/bin/sh\n")
    write("old/README", b"a file at the top")
    write("old/LICENSE", b"one that's copied straight into the destination's own folder")
    with open("old/alpha/sparse", "wb") as file:
        file.seek(20 << 20)
        file.write(b"middle")
        file.truncate(40 << 20)
    os.symlink("/nowhere/./at/all", "old/alpha/symlink")
    os.symlink("alpha", "old/latest")
    os.mkfifo("old/alpha/pipe")
    socket.socket(socket.AF_UNIX).bind("old/alpha/socket")
    for name in os.listdir("old/alpha"):
        if name != "socket" and not os.path.isdir(f"old/alpha/{name}"):
            os.link(f"old/alpha/{name}", f"old/beta/archive/{name}", follow_symlinks=False)
    os.link(os.fsdecode(b"old/alpha/line\nbreak \xff/\xfe"), "old/beta/odd")
    os.link("old/README", "old/beta/README")
    if os.geteuid() == 0:
        for path in ["old/beta", "old/beta/archive/tool", "old/alpha/symlink"]:
            os.lchown(path, 1234, 5678)
    os.chmod("old/beta/archive/tool", 0o6755)
    set_attribute_if_supported("old/alpha/ref.fa", "user.assembly", b"GRCh38")
    set_attribute_if_supported("old/alpha/ref.fa", "system.posix_acl_access", access_list(1000))
    set_attribute_if_supported("old/beta", "system.posix_acl_default", access_list(1001))
    os.chmod("old/beta/archive", 0o555)

    # The copies mustn't inherit this.
    os.mkdir("new")
    set_attribute_if_supported("new", "system.posix_acl_default", access_list(1002))

    before = describe("old")
    time.sleep(2.1)  # The stamps settle, so that later nights trust them.
    assert "left out alpha/socket" in ferry("run", "old", "new", "alpha")
    assert "linked 6 to earlier copies" in ferry("run", "old", "new", "beta")
    ferry("run", "old", "new")

    assert describe("old") == before
    after = describe("new")
    assert after[1] == before[1]
    assert after[0] == before[0], [name for name in before[0] if after[0].get(name) != before[0][name]]
    assert os.stat("new/alpha/sparse").st_blocks <= os.stat("old/alpha/sparse").st_blocks + 64
    assert "Ready: 0 projects" in ferry("plan", "old", "new", "--update")

    write(os.fsdecode(b"old/alpha/line\nbreak \xff/\xfe"), b"odder")
    write("old/README", b"edited in place")
    shell("mv old/alpha/pipe old/alpha/fifo; rm old/alpha/empty; ln -sfn elsewhere old/alpha/symlink")
    assert "Tonight: 3 projects, adding 20 bytes" in ferry("run", "old", "new", "--update")
    assert describe("new") == describe("old")
    assert describe("new/.ferry/old/alpha/1")[0] == {
        name[len("alpha/") :]: details for name, details in before[0].items() if name.startswith("alpha/")
    }
    assert "Ready: 0 projects" in ferry("run", "old", "new", "--update")
    for top in ["old/beta", "new/beta", "new/.ferry/old/beta/1"]:
        os.chmod(f"{top}/archive", 0o755)


def a_reused_number_is_a_new_file():
    """The new files have the old ones' sizes and times, and half have their contents too."""
    names = range(200)
    for name in names:
        write(f"old/alpha/{name}", b"before")
        os.utime(f"old/alpha/{name}", (1, 1))
    os.mkdir("new")
    ferry("run", "old", "new")

    numbers = {os.stat(f"old/alpha/{name}").st_ino for name in names}
    os.mkdir("old/beta")
    time.sleep(0.05)
    for name in names:
        os.remove(f"old/alpha/{name}")
        write(f"old/alpha/{name}", b"before" if name % 2 else b"after!")
        os.utime(f"old/alpha/{name}", (1, 1))
        os.link(f"old/alpha/{name}", f"old/beta/{name}")
    reused = sum(os.stat(f"old/beta/{name}").st_ino in numbers for name in names)

    birth = subprocess.run(["stat", "-c", "%W", "old"], capture_output=True, text=True).stdout
    if not reused or birth.strip() == "0":
        print("this disk reused no inode number, or has no birth times")
        return

    # Their names have crossed, so they're compared with those copies. Their numbers count for nothing.
    shell("cp new/.ferry/ledger ledger")
    assert ferry("plan", "old", "new", code=1).count("now have different contents") == 100
    shell("cp ledger new/.ferry/ledger; rm -r old/alpha")

    output = ferry("run", "old", "new")
    assert "added 1,200 bytes" in output and f"; {reused} had a reused inode number" in output, output
    for name in names:
        assert os.stat(f"new/beta/{name}").st_nlink == 1
        assert read(f"new/beta/{name}") == read(f"old/beta/{name}")
        assert read(f"new/alpha/{name}") == b"before"


def cross_one_of_two():
    write("s/a/f", b"ACGT")
    shell("mkdir s/b d; ln s/a/f s/b/f")
    ferry("run", "s", "d", "a")
    time.sleep(0.05)  # What's made next gets another birth time.


def a_restore_keeps_links():
    cross_one_of_two()
    shell("cp -a s bak; rm -r s/*; mv bak/* s/")
    assert "Copied b: added 0 bytes" in ferry("run", "s", "d", "b")
    assert os.path.samefile("d/a/f", "d/b/f")
    assert "Ready: 0 projects" in ferry("run", "s", "d")


def deduplicated_files_are_linked():
    for project in "ab":
        write(f"s/{project}/f", b"ACGT")
    os.mkdir("d")
    ferry("run", "s", "d", "a")
    shell("ln -f s/b/f s/a/f")
    assert "Copied b: added 0 bytes" in ferry("run", "s", "d", "b")
    assert os.path.samefile("d/a/f", "d/b/f")


def a_renamed_copy_holds_the_project():
    cross_one_of_two()
    shell("mv d/a d/a2")
    assert "d/a/f is missing" in ferry("plan", "s", "d", code=1)
    shell("mv d/a2 d/a; mv d/a/f d/a/g; rm -r s/a")
    assert "d/a/f is missing" in ferry("run", "s", "d", "b", code=1)
    assert "Copied b: added 4 bytes" in ferry("run", "s", "d", "b", "--split")


def a_new_project_with_an_old_name_is_held():
    cross_one_of_two()
    shell("rm -r s/a; mkdir s/a; echo new > s/a/g")
    for named in [["a"], []]:
        assert "another project crossed under that name" in ferry("run", "s", "d", *named, code=1)
    shell("mv d/a d/first")
    ferry("run", "s", "d", "a")
    assert read("d/a/g") == b"new\n" and os.path.samefile("d/first/f", "d/b/f")


def another_access_list_holds_the_project():
    """The lists name different users, and give the file the same mode."""
    write("old/alpha/ref", b"private")
    try:
        os.setxattr("old/alpha/ref", "system.posix_acl_access", access_list(1000))
    except OSError as error:
        print(f"this disk has no access lists: {error}")
        return

    os.mkdir("old/beta")
    os.link("old/alpha/ref", "old/beta/ref")
    os.mkdir("new")
    ferry("run", "old", "new", "alpha")

    os.setxattr("old/alpha/ref", "system.posix_acl_access", access_list(1001))
    assert os.stat("old/alpha/ref").st_mode == os.stat("new/alpha/ref").st_mode
    assert "different owners or permissions" in ferry("run", "old", "new", code=1)
    assert not os.path.exists("new/beta")

    os.setxattr("new/alpha/ref", "system.posix_acl_access", access_list(1001))
    ferry("run", "old", "new")
    assert os.path.samefile("new/alpha/ref", "new/beta/ref")


def catching_up_reads_no_untouched_file():
    if not os.path.exists("/proc/self/io"):
        print("this system doesn't count reads")
        return

    size = 20 << 20
    write("s/a/ref", bytes(size))
    shell("mkdir s/b d; ln s/a/ref s/b/ref")
    time.sleep(2.1)
    start = bytes_read()
    ferry("run", "s", "d")
    assert bytes_read() - start > size

    start = bytes_read()
    for project in "aba":
        write(f"s/{project}/{time.time_ns()}", b"7 bytes")
        assert f"Updated {project}: added 7 bytes" in ferry("run", "s", "d", "--update")
    assert "Ready: 0 projects" in ferry("plan", "s", "d", "--update")
    assert bytes_read() - start < size


def a_skipped_project_is_only_read_where_its_copy_is_wanted():
    if not os.path.exists("/proc/self/io"):
        print("this system doesn't count reads")
        return

    size = 20 << 20
    write("s/a/own", bytes(size))
    write("s/a/f", b"ACGT")
    shell("mkdir s/b s/c d; ln s/a/f s/b/f")
    ferry("run", "--skip", "c", "s", "d")

    # Only reading could now show that a's large file still matches its copy.
    shell("ln s/a/own s/a/again; cp -p s/b/f s/c/f; ln -f s/c/f s/b/f")
    start = bytes_read()
    assert "Updated b: added 4 bytes" in ferry("run", "s", "d", "--update", "--skip", "a")
    assert bytes_read() - start < size
    assert os.path.samefile("d/b/f", "d/c/f") and not os.path.samefile("d/a/f", "d/b/f")
    assert not os.path.exists("d/a/again")

    assert "Updated a: added 0 bytes" in ferry("run", "s", "d", "--update")
    assert describe("d") == describe("s")


def skipping_after_a_restore_reads_only_what_is_shared_and_only_once():
    if not os.path.exists("/proc/self/io"):
        print("this system doesn't count reads")
        return

    size = 10 << 20
    write("s/a/f", bytes(size))
    for project in "ab":
        write(f"s/{project}/own", bytes(size))
    shell("mkdir d; ln s/a/f s/b/f; ln s/a/own s/a/again")
    ferry("run", "s", "d", "--skip", "b")
    time.sleep(0.05)
    shell("cp -a s t; rm -r s/*; mv t/* s")

    start = bytes_read()
    for command in ["plan", "run", "plan"]:
        assert "skipped" in ferry(command, "s", "d", "--skip", "b")
    assert 2 * size < bytes_read() - start < 3 * size

    shell("rm -r s/a")
    assert "linked 1 to earlier copies" in ferry("run", "s", "d")
    assert os.path.samefile("d/a/f", "d/b/f")


def an_edit_does_not_free_a_copy_that_its_file_took():
    cross_one_of_two()
    shell("mkdir s/c; cp -p s/a/f t; mv t s/a/f; ln s/a/f s/c/f")
    ferry("run", "s", "d", "c")
    shell("echo edit >> s/c/f")
    assert "which is another file" in ferry("run", "s", "d", "b", code=1)
    shell("rm -r s/a; mv s/c/f s/c/g")
    assert "would join it to s/c/g" in ferry("run", "s", "d", "b", code=1)
    assert "Copied b: added 4 bytes" in ferry("run", "s", "d", "b", "--split")


def another_access_list_leaves_a_project_behind():
    write("s/a/sub/f", b"private")
    lists = [("s/a/sub/f", "access"), ("s/a/sub", "access"), ("s/a", "default")]
    try:
        for path, kind in lists:
            os.setxattr(path, f"system.posix_acl_{kind}", access_list(1000))
    except OSError as error:
        print(f"this disk has no access lists: {error}")
        return

    os.mkdir("d")
    ferry("run", "s", "d")
    for path, kind in lists:
        os.setxattr(path, f"system.posix_acl_{kind}", access_list(1001))
        assert "Ready: 0 projects" in ferry("plan", "s", "d", "--update", "--loose")
        assert "Updated a" in ferry("run", "s", "d", "--update")
        assert describe("d") == describe("s")


def a_socket_at_the_top_is_left_out():
    write("old/yeast/reads", b"ACGT")
    socket.socket(socket.AF_UNIX).bind("old/agent")
    os.mkdir("new")
    assert "left out agent" in ferry("run", "old", "new")
    assert sorted(os.listdir("new")) == [".ferry", "yeast"]
    assert "Ready: 0 projects" in ferry("plan", "old", "new")


def an_attribute_that_cannot_be_named_needs_loose():
    write("old/alpha/reads", b"ACGT")
    try:
        os.setxattr("old/alpha/reads", b"user.esp\xe8ce", b"rat")
    except OSError as error:
        print(f"this disk has no such attributes: {error}")
        return

    os.mkdir("new")
    assert "see --loose" in ferry("run", "old", "new", code=1)
    assert "1 without all their metadata" in ferry("run", "old", "new", "--loose")


def paths_may_be_longer_than_the_system_allows():
    def descend(project, make):
        folder = os.open(project, os.O_RDONLY)
        for _ in range(30):
            if make:
                os.mkdir("d" * 200, dir_fd=folder)
            folder = os.open("d" * 200, os.O_RDONLY, dir_fd=folder)
        return folder

    write("old/alpha/ref", b"deep")
    os.mkdir("old/beta")
    for project in ["alpha", "beta"]:
        os.link("old/alpha/ref", "ref", dst_dir_fd=descend(f"old/{project}", True))
    os.remove("old/alpha/ref")
    os.mkdir("new")
    ferry("run", "old", "new")
    assert os.stat("ref", dir_fd=descend("new/beta", False)).st_nlink == 2
    subprocess.run(["rm", "-rf", "old", "new"], check=True)


for check in [
    every_kind_of_name_crosses,
    a_reused_number_is_a_new_file,
    a_restore_keeps_links,
    deduplicated_files_are_linked,
    a_renamed_copy_holds_the_project,
    a_new_project_with_an_old_name_is_held,
    another_access_list_holds_the_project,
    catching_up_reads_no_untouched_file,
    a_skipped_project_is_only_read_where_its_copy_is_wanted,
    skipping_after_a_restore_reads_only_what_is_shared_and_only_once,
    an_edit_does_not_free_a_copy_that_its_file_took,
    another_access_list_leaves_a_project_behind,
    a_socket_at_the_top_is_left_out,
    an_attribute_that_cannot_be_named_needs_loose,
    paths_may_be_longer_than_the_system_allows,
]:
    os.mkdir(check.__name__)
    os.chdir(check.__name__)
    check()
    os.chdir("..")
