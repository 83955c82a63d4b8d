# Reviews

## 2027-01-08, of ab2b1c4

### What I tried
I ran the built program as root, on ext4, and in bug 1 with a destination on tmpfs. These went right:
- About 7,800 random histories of links, renames, edits, restores and changes at the destination, with
  `--update`, `--skip`, `--split` and budgets. Each night was checked against its plan and both ends.
  About 500 of them paused, so that the ledger came to trust its stamps.
- A kill at each of 85 system calls of a `run --update`, and then a night that skips the first project.
- A second run at once, a file replaced while it's copied, and a ledger that's cut short or lost.
- Names that aren't UTF-8 or look like options, 8,000-byte paths, 1,500 levels of folders, times from
  1901 to 2446, and budgets at their edges.
- Ends reached through links, one end inside the other, a destination used as a source, and projects
  that are files, symbolic links or pipes.

I didn't try another user, unreadable files, mounts, NFS, or a disk that lacks birth times or refuses
metadata.

### Bugs, worst first
In 1, 2 and 3, start with `mkdir -p s/a s/b d; echo ref > s/a/f; ln s/a/f s/b/f`.

**1. A write through a memory map is missed, and the project is called up to date.** Put d on another
file system than s, as in a real migration. It didn't happen with both on one. In Python:

    file = open("s/a/f", "r+b"); m = mmap.mmap(file.fileno(), 4)
    m[:] = b"AAAA"; time.sleep(3)
    os.system("ferry run s d a"); time.sleep(3)
    m[:] = b"CCCC"; m.flush(); m.close(); file.close(); os.sync(); time.sleep(3)
    os.system("ferry run s d --update; ferry plan s d --update")

- Right: a is behind, and d/a/f and d/b/f end up with CCCC (rules 2 and 10). These are README.md's
  steps before deleting a project: stop writing, catch up, and plan again. The write came seconds after
  the run, so it isn't one of the misses that NOTES.md allows.
- Seen: b is linked to the old copy, so both have AAAA. The plan lists nothing, and every exit code is
  0. Deleting the source then loses CCCC. Without `--update`, b gets AAAA too, and isn't held.

**2. After a restore, a plan with `--skip` doesn't keep a link group whole.**

    ferry run s d --skip b
    cp -a s t; rm -r s/*; mv t/* s
    ferry plan s d --skip b
    rm -r s/a
    ferry run s d

- Right: b adds 0 and links to d/a/f (SPEC.md, rule 1). README.md asks only for a `plan` between the
  restore and the deletion, a wasn't skipped, and a skip "lasts for that run alone". It does link if
  that plan has no `--skip`, or has `--update` as well.
- Seen: `Copied b: added 4 bytes in 1 file, and linked 0 to earlier copies`, with no warning and exit
  code 0. The shared file takes its space twice.

**3. README.md's cure for an edit at the destination parts a shared file, and leaves a project held.**

    ferry run s d
    echo edit >> d/a/f
    cp -a d/a/f s/a/f; cp -a d/b/f s/b/f    # "Copy it to the source with `cp -a`"
    ferry run s d --update

- Right: following the table ends the hold, and s/a/f and s/b/f still share a file. That's what
  happens after `cp -p d/a/f s/a/f`.
- Seen, with GNU cp 9.1: s/a/f and s/b/f are now separate files, and after the first `cp` alone, s/b/f
  lacks the edit. b is still held because d/b/f "was made or edited at the destination", even with
  `--split`, though all four names have the same bytes.

**4. A plan takes minutes once identical copies have been linked together at the destination.** Give
s/a 40,000 separate files that each hold `0\n`, `cp -al s/a s/b`, and `ferry run s d a`. Make d/a's
files links to one of them, as a deduplicating tool does. Then `ferry plan s d`.

- Right: b is held within seconds. That plan took 1 s before the linking, and takes 4 s after it with
  `--update`.
- Seen: b is held after 326 s. For 5,000, 10,000 and 20,000 files it took 7, 22 and 81 s.

**5. A skipped project that's in use sometimes holds another that shares nothing with it.**

    mkdir -p s/a s/b s/c d; echo ref > s/b/f; ln s/b/f s/c/f
    ferry run s d a
    mkdir -p s/a/work/{1..60}/{1..60}
    rm -r s/a/work & ferry plan s d --skip a --skip c

- Right: b is ready, with exit code 0. A lab in the middle of an analysis is what `--skip` is for, and
  NOTES.md lets other projects stay in use. Nothing that's in a is unreadable.
- Seen, in 1 of 20 tries: `b is held: "s/b/f" may have a name in a crossed project that can't be read`,
  naming a folder that had just been deleted, and exit code 1.

### Known gaps, for the owner to decide
README.md or NOTES.md allows each of these. I saw each one, and it could hurt a user.
- **Reusing a name puts the only copy among the old versions.** If a crosses and is deleted from the
  source, a new s/a is held with "name it to catch it up". Doing so moves the first a to
  .ferry/old, which README.md says may be deleted.
- **Catching up undoes a lock-down.** After `chmod 700 d/a; chmod 600 d/a/f`, `run --update` makes them
  755 and 644 again, with no warning.
- **A pipe's lost access list lets its group in.** A pipe that only its owner and one named user could
  open arrives as a plain 660, with no warning and without `--loose`.
- **`--loose` can widen access.** If a shared file crosses as 644 and is then made 600 at the source,
  `run --loose` gives the next project the 644 copy. Its line says only "1 without all their metadata".
- **The check before deleting passes a project whose copy lacks an extended attribute,** such as a
  checksum that was added after it crossed.
- **That check passes a while its group is still parted.** If two crossed files are deduplicated at the
  source, only b may be listed. Deleting s/a before b catches up leaves two copies for good. In the
  same way, two files that were parted at the source stay joined.
- **An edit at the destination that keeps its size and time holds only until the source's file gains a
  name.** Then `run --update` moves it to the old version, with no warning.
- **Separate files can share a copy.** In NOTES.md's third open question, both files end up as one
  file, with exit code 0. And if s/a/f becomes a separate, identical file, `run --update --skip a`
  joins b to d/a/f, for as long as a is skipped.
- **`--update --skip a` can double a's copy.** After a `touch` of the shared file, or a `chmod` of its
  copy, b gets a second copy without `--split`, and its line says so. Both stay while a is skipped.
- **`--skip x` doesn't get a first night going** if x has hard links and was once copied by hand. The
  run exits with 2, and no other project crosses.
- **A project with 33,000 names for one file crosses on ext4, but can't catch up.** The message is only
  "the path or the operation is invalid".
- **A symbolic link at the top that's remade with another target** got its old number, and a run
  without `--update` neither held nor listed it.
