# Reviews

Since fixed: bugs 1, 2 and 5 of the first review and its gap about the third open question, and bugs 1
and 3 of the second.

## 2027-01-08, of ab2b1c4

### What I tried
I ran the built program as root, on ext4, and in bug 1 with a destination on tmpfs. These went right:
- About 7,800 random histories of links, renames, edits, restores and changes at the destination, with
  `--update`, `--skip`, `--split` and budgets. Each night was checked against its plan and both ends.
  About 500 of them paused, so that the ledger came to trust its stamps.
- A kill at each of 85 system calls of a `run --update`, and then a night that skips the first project.
- A second run at once, a file replaced while it's copied, and a ledger that's cut short or lost.
- Names that aren't UTF-8 or look like options, 8,000-byte paths, 1,500 levels of folders, times from
  1901 to 2446, and budgets at their edges.
- Ends reached through links, one end inside the other, a destination used as a source, and projects
  that are files, symbolic links or pipes.

I didn't try another user, unreadable files, mounts, NFS, or a disk that lacks birth times or refuses
metadata.

### Bugs, worst first
In 1, 2 and 3, start with `mkdir -p s/a s/b d; echo ref > s/a/f; ln s/a/f s/b/f`.

**1. A write through a memory map is missed, and the project is called up to date.** Put d on another
file system than s, as in a real migration. It didn't happen with both on one. In Python:

    file = open("s/a/f", "r+b"); m = mmap.mmap(file.fileno(), 4)
    m[:] = b"AAAA"; time.sleep(3)
    os.system("ferry run s d a"); time.sleep(3)
    m[:] = b"CCCC"; m.flush(); m.close(); file.close(); os.sync(); time.sleep(3)
    os.system("ferry run s d --update; ferry plan s d --update")

- Right: a is behind, and d/a/f and d/b/f end up with CCCC (rules 2 and 10). These are README.md's
  steps before deleting a project: stop writing, catch up, and plan again. The write came seconds after
  the run, so it isn't one of the misses that NOTES.md allows.
- Seen: b is linked to the old copy, so both have AAAA. The plan lists nothing, and every exit code is
  0. Deleting the source then loses CCCC. Without `--update`, b gets AAAA too, and isn't held.

**2. After a restore, a plan with `--skip` doesn't keep a link group whole.**

    ferry run s d --skip b
    cp -a s t; rm -r s/*; mv t/* s
    ferry plan s d --skip b
    rm -r s/a
    ferry run s d

- Right: b adds 0 and links to d/a/f (SPEC.md, rule 1). README.md asks only for a `plan` between the
  restore and the deletion, a wasn't skipped, and a skip "lasts for that run alone". It does link if
  that plan has no `--skip`, or has `--update` as well.
- Seen: `Copied b: added 4 bytes in 1 file, and linked 0 to earlier copies`, with no warning and exit
  code 0. The shared file takes its space twice.

**3. README.md's cure for an edit at the destination parts a shared file, and leaves a project held.**

    ferry run s d
    echo edit >> d/a/f
    cp -a d/a/f s/a/f; cp -a d/b/f s/b/f    # "Copy it to the source with `cp -a`"
    ferry run s d --update

- Right: following the table ends the hold, and s/a/f and s/b/f still share a file. That's what
  happens after `cp -p d/a/f s/a/f`.
- Seen, with GNU cp 9.1: s/a/f and s/b/f are now separate files, and after the first `cp` alone, s/b/f
  lacks the edit. b is still held because d/b/f "was made or edited at the destination", even with
  `--split`, though all four names have the same bytes.

**4. A plan takes minutes once identical copies have been linked together at the destination.** Give
s/a 40,000 separate files that each hold `0\n`, `cp -al s/a s/b`, and `ferry run s d a`. Make d/a's
files links to one of them, as a deduplicating tool does. Then `ferry plan s d`.

- Right: b is held within seconds. That plan took 1 s before the linking, and takes 4 s after it with
  `--update`.
- Seen: b is held after 326 s. For 5,000, 10,000 and 20,000 files it took 7, 22 and 81 s.

**5. A skipped project that's in use sometimes holds another that shares nothing with it.**

    mkdir -p s/a s/b s/c d; echo ref > s/b/f; ln s/b/f s/c/f
    ferry run s d a
    mkdir -p s/a/work/{1..60}/{1..60}
    rm -r s/a/work & ferry plan s d --skip a --skip c

- Right: b is ready, with exit code 0. A lab in the middle of an analysis is what `--skip` is for, and
  NOTES.md lets other projects stay in use. Nothing that's in a is unreadable.
- Seen, in 1 of 20 tries: `b is held: "s/b/f" may have a name in a crossed project that can't be read`,
  naming a folder that had just been deleted, and exit code 1.

### Known gaps, for the owner to decide
README.md or NOTES.md allows each of these. I saw each one, and it could hurt a user.
- **Reusing a name puts the only copy among the old versions.** If a crosses and is deleted from the
  source, a new s/a is held with "name it to catch it up". Doing so moves the first a to
  .ferry/old, which README.md says may be deleted.
- **Catching up undoes a lock-down.** After `chmod 700 d/a; chmod 600 d/a/f`, `run --update` makes them
  755 and 644 again, with no warning.
- **A pipe's lost access list lets its group in.** A pipe that only its owner and one named user could
  open arrives as a plain 660, with no warning and without `--loose`.
- **`--loose` can widen access.** If a shared file crosses as 644 and is then made 600 at the source,
  `run --loose` gives the next project the 644 copy. Its line says only "1 without all their metadata".
- **The check before deleting passes a project whose copy lacks an extended attribute,** such as a
  checksum that was added after it crossed.
- **That check passes a while its group is still parted.** If two crossed files are deduplicated at the
  source, only b may be listed. Deleting s/a before b catches up leaves two copies for good. In the
  same way, two files that were parted at the source stay joined.
- **An edit at the destination that keeps its size and time holds only until the source's file gains a
  name.** Then `run --update` moves it to the old version, with no warning.
- **Separate files can share a copy.** In NOTES.md's third open question, both files end up as one
  file, with exit code 0. And if s/a/f becomes a separate, identical file, `run --update --skip a`
  joins b to d/a/f, for as long as a is skipped.
- **`--update --skip a` can double a's copy.** After a `touch` of the shared file, or a `chmod` of its
  copy, b gets a second copy without `--split`, and its line says so. Both stay while a is skipped.
- **`--skip x` doesn't get a first night going** if x has hard links and was once copied by hand. The
  run exits with 2, and no other project crosses.
- **A project with 33,000 names for one file crosses on ext4, but can't catch up.** The message is only
  "the path or the operation is invalid".
- **A symbolic link at the top that's remade with another target** got its old number, and a run
  without `--update` neither held nor listed it.

## 2027-01-08, of 7b170d9
The code is as in the review above, so its bugs stand, and I don't repeat them.

### What I tried
I ran the built program on ext4 and tmpfs. To be refused access I ran it as root with no capabilities,
which is `setpriv --bounding-set=-all`. Faults, and disks without birth times or an atomic swap, were
imitated with `strace`. These went right:
- About 8,100 runs with one fault at one system call: EIO, EACCES, ESTALE, ENOSPC, SIGTERM or SIGKILL.
  Each project was wholly old or wholly new, no file was lost, and the next run finished the job.
- 3,500 random histories on those disks, with changes at the source between a run's plan and its
  copying, and the destination restored from a backup. In 1,500 the ledger was begun by f1a33ff, from
  before `--update`. They found only bug 2, and the second gap below.
- Read-only folders, unreadable files, owners that can't be kept, empty and 3,000-byte attributes, a
  4,095-byte link target, control characters in names, and running out of file descriptors.

I didn't try another user, mounts, real NFS, a disk that ignores case, or inode numbers over 2^63.

### Bugs, worst first
**1. Separate files are joined when another part of a crossed project can't be read.**

    mkdir -p s/a/p{1..20} s/b d; echo ref > s/a/f; ln s/a/f s/b/f
    ferry run s d a
    cp -p s/a/f t; mv t s/a/f    # s/a/f and s/b/f are now separate
    chmod 0 s/a/p*
    setpriv --bounding-set=-all ferry run s d

- Right: b is held, as it is without the `chmod`: "linking s/b/f to d/a/f would join it to s/a/f"
  (rules 1 and 8). Both files and the copy can be read.
- Seen: `Copied b`, with no warning and exit code 0. d/a/f and d/b/f are one file, so a write to one
  lab's file changes the other's.
- It happens to root too, with nothing unreadable. In place of the `chmod`, run
  `mkdir -p s/a/w{1..20}/{1..100}; rm -r s/a/w* & ferry run s d`. That joined them in 2 of 60 tries.

**2. With `--update --skip`, a shared file crosses twice if it's linked during the run.**

    mkdir -p s/a s/b s/c d; echo ref > s/a/f; head -c 1G /dev/zero > s/b/big
    ferry run s d a
    ferry run s d --update --skip a &
    until [ -e d/.ferry-partial/big ]; do :; done; ln s/a/f s/c/f; wait

- Right: d/c/f is a link to d/a/f (SPEC.md and rule 7), as it is with either option alone. README.md
  says that other projects link to a skipped one's copies as usual. The file and its copy are alike,
  and the link was made before c's turn, which on a real night may be hours after the plan.
- Seen: c gets its own copy without `--split`, with exit code 0. Its line says "1 crossed a second
  time". Both copies stay until a is caught up, so for good if it's always skipped.

**3. A project that's edited while it's copied arrives in a state that it never had.** `ls -i` has to
show the three files' numbers in rising order.

    mkdir -p s/a d; echo v1 | tee s/a/{1,2,3}; head -c 1G /dev/zero > s/a/2; sleep 3
    ferry run s d &
    until [ -e d/.ferry-partial/2 ]; do :; done; echo v2 > s/a/1; echo v2 > s/a/3; wait

- Right: a isn't copied, and the exit code is 1. README.md lists "It changed while it was being copied"
  as a reason to hold a project. The edits came seconds after the last ones, so NOTES.md's same tick
  doesn't excuse them.
- Seen: `Copied a`, with no warning and exit code 0. d/a/1 has v1 and d/a/3 has v2, though 1 was written
  first, as with a data file and then its index. `run --update` does the same. A later
  `plan --update` does list a as behind, but a plain plan doesn't.

**4. Deleting `.ferry-partial` after a stopped catch-up gets the old copy called an edit.**

    mkdir -p s/a d; echo old > s/a/f; ferry run s d; echo newer > s/a/f
    strace -f -o /dev/null -e inject=renameat2:error=ENOSPC ferry run s d --update
    rm -r d/.ferry-partial
    ferry run s d --update

- The second run stops just before the swap, with `"d/.ferry-partial": the disk is full`, so an operator
  may well delete that. README.md asks only that `.ferry` be kept. A kill at that point does the same.
- Right: a is behind and catches up, as it does if the run was stopped a little earlier. Nobody has
  touched d/a/f.
- Seen: a is held, even with `--split`, because d/a/f "was made or edited at the destination".
  README.md's first cure for that is to copy it to the source, which would put `old` over the only
  `newer`.

**5. Deleting crossed projects from the source makes later nights take minutes.** Give s/p000 3,000
small files, and `cp -al` it to p001 through p199, as when projects share a software environment. Copy
the first 100, delete those from the source as README.md allows, and `ferry run s d`.

- Right: about 30 s. It took 31 s without the deletion, and 30 s after it with `--update`.
- Seen: 234 s, though it copies no bytes. With 100 projects of 1,000 files, half of them deleted, it
  took 22 s in place of 4.

### Known gaps, for the owner to decide
I saw each of these, and no rule forbids it.
- **A project that always fails can take the budget every night.** Let a and b have 1,000 bytes each,
  and a have an owner that can't be kept. Each `run --budget 1500` picks a, fails with exit code 1 and
  copies nothing, so b never crosses unless it's named or a is skipped.
- **An older ledger's doubt reads like a real edit.** Where nobody had touched the destination, 6 of the
  1,500 histories were held with "as far as the ledger shows, … was made or edited at the destination".
  The cure is the same as in bug 4, and would put stale files back at the source.
- **A half-finished deletion at the source empties the copy.** After `rm -r s/a/*`, the nightly
  `run --update` takes the files out of d/a, with exit code 0. Their only copies are then in
  .ferry/old, which README.md says may be deleted.
- **`chattr +i` is dropped without a word,** and the check before deleting passes. If it's put back on
  the copy, a project that shares the file is planned as ready, and then fails with only "the disk or
  system doesn't support that".
