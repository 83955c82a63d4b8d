# Notes

## Open questions about the spec
- **Is it worth reading again what an older version copied?** Its ledger may vouch for a copy that
  missed a write through a memory map, and only reading can tell. So each such file is compared once,
  which on a large store makes the first night with `--update` a very long one.

## Rules that must always hold
1. Names that share a file at the source share one at the destination, even when copied weeks apart,
   unless the operator passes `--split`. Names with separate files there stay separate. A project
   that's behind has its old files and groups until it catches up.
2. A matching inode number alone never causes a link, and no name gets another file's contents.
3. Each shared file is counted once in an installment's size, and a night stays within its budget.
4. A project arrives whole or not at all, whenever the run is killed, the power fails or the disk fills.
5. The source is only read, and nothing that's at the destination is overwritten.
6. Memory doesn't grow with the number of files.
7. Without `--split`, no project arrives with its own copy of a file that it shares, at the source,
   with a crossed name that's still at the destination, unless `--update` finds that name behind.
8. Two files that the source holds never get the same copy, even if one is edited after it crosses.
9. Catching up loses and alters no file at the destination. However a run ends, each project there is
   wholly its old version or wholly its new one. The exception is a disk that can't swap two names,
   such as NFS, which takes two renames. A run that ends between them leaves the project without its
   name until the next plan or run, though both versions are whole.
10. After a `run --update` that leaves nothing held or waiting, the projects that it didn't skip have
    the same files and link groups at both ends, and the same run again copies nothing.
11. A skipped project is never copied or caught up, and is always shown as skipped.

## Other rules
With `--update` or `--skip`, README.md and the next sections say where these differ.
- When a file has, at the source, a name that has crossed, the file under that name at the destination
  is its earlier copy. They're compared byte for byte. A file with another birth time is linked in
  this way alone. Any name that a crossed project has at both ends counts, even one made by hand.
- Where a link would join separate files, the project is held, and `--split` gives it its own copy.
  A crossed name whose file at the source now has other contents is only out of date, and linking to
  its old copy joins nothing. That isn't so if the file itself crossed as that copy, under any name.
- A file that has none of its copy's names any more is linked by the ledger. But its project is held
  if another file at the source has or had one of those names, and either has the copy's contents or
  crossed as it. A file that has lost those names doesn't count once it has crossed a second time, or
  while it's only in a skipped project that's yet to cross.
- If part of a crossed project can't be read, a file that has no known copy, and more names than
  were found, holds its project. So does a file whose copy has a name in that part, since that name
  may have gone to a separate file. `--split` goes past both.
- The rest of such a project counts as usual. A folder that's deleted from a crossed project during
  the night isn't unreadable, and holds no other project.
- Where the destination can't list such a part either, the ledger says which names it has.
- A shared file that's edited between two nights, at either end, holds the project that needs it,
  while it has a crossed name at the source.
- A project crosses once, as it is that night. Later changes only follow it with `--update`.
- A project that has been replaced at the source is held, whether it's named or not, unless each
  file, symbolic link and pipe in it is at the destination with the same kind, size and modification
  time. That's checked every night, so a restored project is held if it later gains or changes a
  file. Once the old copy is moved away, naming it copies it. Changes inside the very folder that
  crossed don't hold it.
- A size is in bytes of regular files, as `ls -l` gives them. Holes count, and folders and symbolic
  links don't.
- On a disk with no birth times, such as most NFS mounts, a file is identified by its inode number,
  contents and permissions, along with its modification time or one of its old names. So a new file
  that has all of those is linked as the old one, and one that has an old name but other contents is
  held as an edit. Symbolic links and pipes are always identified this way.
- A link moves a copy's change time, so an edit that keeps its size and modification time can be
  missed if it comes while ferry is linking to that copy, or within one tick of the disk's clock
  afterward. A change to the source during a run can be missed if it comes in the same tick as the
  one before it.
- Before it reads a file, ferry asks whether anyone has it open for writing, which takes a lease on it
  for an instant. Unless the answer is no, it syncs the file, even at the source.
- A pipe's access list is never kept or reported, and a pipe at the top inherits the destination's.
- `lost+found`, `.ferry` and `.ferry-partial` at the top of the source aren't projects.
- The destination has to exist, and keeps its own owner and mode. Neither end may be inside the other.
- One run or plan at a time may use a destination. A second exits with 2 at once.
- A plan copies nothing, but it makes `.ferry`, clears up after a killed run, and records the
  comparisons that it made.
- Once a project has crossed, the ledger is refused for a source folder with another inode number or
  birth time. Until then, a destination that already has a project's name is refused, since its
  ledger may have been lost.
- Sizes are in powers of 1,024. Naming a project that's already across does nothing.
- A copy keeps its owner, mode, modification time and holes. Files and folders keep their extended
  attributes and access lists too, and inherit none from the destination. Access times are copied,
  but ferry's own reading may have moved them.
- A project fails, even with `--loose` or `--split`, if a file has more names or larger attributes
  than the destination allows. On ext4 that's 65,000 names.
- A link to an earlier copy has that copy's times and extended attributes.
- Sockets and devices are left out, each with a warning, and don't change the exit code. One at the
  top of the source isn't a project.
- With `--loose`, a copy whose owner can't be kept loses its set-user-ID and set-group-ID bits. It
  still keeps its group if it can.
- With `--loose`, if a copy's group can't be kept, its group and others each get only the bits that
  both had. If it has an access list, those are the bits that every group in the list had too.
- With `--loose`, if a file's or a folder's access list (POSIX or NFSv4) can't be kept, only the
  owner's bits remain. Losing a folder's default list doesn't change its mode.
- `--loose` holds for one run. A later project needs it again to share a copy whose permissions differ.
- A store whose remaining files add up to 8 EiB or more, holes included, is refused.
- If a file's earlier copy isn't under any of its crossed names, and one of those is missing from the
  destination, the project is held, even if that name is gone from the source too. Ferry doesn't
  search for it. Putting it back lets the project link, and `--split` makes a second copy.
- In a run that names a project to copy it again, the files that it had hold no project by being
  missing. Once it has arrived, its old names are forgotten.
- A file crosses a second time if it and its earlier copy differ in contents, and none of the copy's
  names has the file at the source. The project's line says how many did.
- Another file that has taken a copy's name, as after a restore, counts as the copy, unless that name
  has gone to another file at the source too, or its project has been copied again.
- After `--split`, later projects share the newest copy. If that's gone, they go back to the oldest
  one whose name had the file at the source on the night of the split.
- A project arrives as it was when its last file had crossed. It isn't copied if, by then, a file has
  been edited or given other permissions since its turn, or an earlier copy has since its link.
- Other projects may stay in use during a run. If one gives a file a name or takes one away while
  its project is crossing, the file is read again.
- An attribute whose name isn't UTF-8 can't be kept.

## Other rules with `--update`
- A copy matches a file if it has its kind, its contents or target, a regular file's modification
  time as nearly as the destination can keep it and, without `--loose`, its owner and permissions. So
  a file that's only touched or given another mode gets a new copy.
- Only the copies under the crossed names that a file has or had can match it. A file that's
  merely like another isn't linked to that one's copy.
- Permissions are the mode and the POSIX access lists, including a folder's default list.
- An original keeps its copy, even if only a project that's yet to cross has it now. Say a has
  crossed, b hasn't, and s/a/f becomes a separate file that's just like s/b/f. Then b links to d/a/f,
  and the two share it until a catches up.
- Only its original may take a copy that has a name in a part of the source that can't be read. Any
  other file that matches it holds its projects, and `--split` gives that file its own copy.
- If no file that matches a copy is known to be its original, the lowest inode number keeps it.
- A file was made or edited at the destination unless ferry put one of that kind, size and
  modification time under that very name. That goes for one that was renamed, linked or mended by
  hand too, though it holds nothing while it's the matching copy. Folders, sockets and devices that
  were made there hold nothing, and stay with the old version.
- A change of owner or permissions at the destination isn't an edit. Ferry can't tell which end it
  was made at, so the file gets a new copy, and no project is held.
- A copy that's edited or missing holds each project that needs it, unless the file's size or
  modification time has changed at the source too. `--split` gives it a new copy, but never in place
  of the edited one.
- A file that's deleted at the destination is a missing copy, since it may only have been moved. So
  it holds its project until `--split`, even if it has one name.
- A replaced project that's up to date is unlisted. It's held once it's behind, until it's named.
- A file that moves between projects adds 0 if they catch up in the same run, or the one that gained
  it goes first. A copy that's only in an old version isn't used on a later night.
- A file that's made or edited at the destination in the moment before its project is replaced ends
  up in the old version. The run says so, and exits with 1.
- A file has a project's names twice while its old version is kept, which counts toward the disk's
  limit on names.
- A project that's a single file isn't caught up while its copy is open for writing.
- Only its owner or root can catch up a project that's a folder.

## Other rules with `--skip`
- A trailing slash is allowed, and skipping a project twice is the same as once.
- Skipping a name that isn't a project, such as a socket or one that's been deleted from the source,
  exits with 2. So does naming and skipping the same project.
- A skipped project that has crossed still affects the others. Its crossed names lead them to their
  earlier copies, and hold one that would double a copy or join separate files.
- So does a part of it that can't be read, for a file with more names than were found. Names in a
  skipped project that's yet to cross aren't looked for.
- With `--update`, a file in a skipped project keeps the copy under its name, if it's that copy's
  original and still matches it or can't be read. Any other copy is free for the other projects.
- A night still records the copies that a skipped project may need, so that its groups outlast a
  restore. The same goes for a held one. It compares each crossed file that has a name that hasn't
  crossed, wherever that is, if the ledger alone doesn't know the file. With `--update`, it leaves
  out a copy that another file has a name or a record for.
- A destination with no ledger may have a skipped project's name. It's still refused if one of that
  project's hard-linked files has its name there too, or the project can't be read, since the ledger
  may have been lost.
- A killed run's renames are finished even if their project is now skipped.
