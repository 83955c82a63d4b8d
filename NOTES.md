# Notes

## Rules that must always hold
1. Names that share a file at the source share one at the destination, even when copied weeks apart,
   unless the operator passes `--split`. Two files that the source holds never get the same copy, even
   if one is edited after it crosses. A project that's behind has its old files and links until it
   catches up. README.md's known limits say where ferry falls short of this.
2. A matching inode number alone never causes a link, and no name gets another file's contents.
3. Each shared file is counted once in an installment's size, and a night stays within its budget.
4. A project or its new version arrives whole or not at all, whenever the run is killed, the power fails
   or the disk fills. On a disk that can't swap two names, such as NFS, a project that's catching up may
   be without its name until the next plan or run, though both versions are whole.
5. The source is only read, and no file at the destination is lost or altered, even by catching up.
6. Memory doesn't grow with the number of files.
7. After a `run --update` that leaves nothing held or waiting, the projects that it didn't skip have
   the same files and link groups at both ends, and the same run again copies nothing.
8. A skipped project is never copied or caught up, and is always shown as skipped.

## Other rules
With `--update` or `--skip`, README.md and the next sections say where these differ.
- When a file has, at the source, a name that has crossed, the file under that name at the destination
  is its earlier copy. They're compared byte for byte. A file with another birth time is linked in
  this way alone. Any name that a crossed project has at both ends counts, even one made by hand.
- A crossed name whose file at the source now has other contents is only out of date, and linking to
  its old copy joins nothing. That isn't so if the file itself crossed as that copy, under any name.
- A file that has none of its copy's names any more is linked by the ledger. But its project is held
  if another file at the source has or had one of those names, and either has the copy's contents or
  crossed as it. A file that has lost those names doesn't count once it has crossed a second time, or
  while it's only in a skipped project that's yet to cross.
- If part of a crossed project can't be read, a file that has no known copy, and more names than
  were found, holds its project. So does a file whose copy has a name in that part, since that name
  may have gone to a separate file. Where the destination can't list that part either, the ledger says
  which names it has. The rest of the project is still read.
- A folder that's deleted from a crossed project during the night isn't unreadable, and holds no other
  project.
- A project that has been replaced at the source is held, whether it's named or not, unless each
  file, symbolic link and pipe in it is at the destination with the same kind, size and modification
  time. That's checked every night, so a restored project is held if it later gains or changes a
  file. Once the old copy is moved away, naming it copies it. Changes inside the very folder that
  crossed don't hold it.
- A size is in bytes of regular files, as `ls -l` gives them. Holes count, and folders and symbolic
  links don't.
- On a disk with no birth times, such as most NFS mounts, a file is identified by its inode number,
  contents and permissions, along with its modification time or one of its old names. So a new file
  that has all of those is linked as the old one, and one that has an old name but other contents is
  held as an edit. Symbolic links and pipes are always identified this way.
- A link moves a copy's change time, so an edit that keeps its size and modification time can be
  missed if it comes while ferry is linking to that copy, or within one tick of the disk's clock
  afterward. A change to the source during a run can be missed if it comes in the same tick as the
  one before it.
- Before it reads a file, ferry asks whether anyone has it open for writing, which takes a lease on it
  for an instant. Unless the answer is no, it syncs the file, even at the source.
- The loss of a pipe's access list is never reported, and a pipe at the top inherits the destination's.
- `lost+found`, `.ferry` and `.ferry-partial` at the top of the source aren't projects.
- The destination keeps its own owner and mode. Neither end may be inside the other.
- One run or plan at a time may use a destination. A second exits with 2 at once.
- A plan copies nothing, but it makes `.ferry`, clears up after a killed run, and records the
  comparisons that it made.
- Once a project has crossed, the ledger is refused for a source folder with another inode number or
  birth time. Until then, a destination that already has a project's name is refused, since its
  ledger may have been lost.
- Sizes are in powers of 1,024. Naming a project that's already across does nothing.
- A copy keeps its owner, mode, modification time and holes. Files and folders keep their extended
  attributes and access lists too, and inherit none from the destination. Access times are copied,
  but ferry's own reading may have moved them.
- A project fails, even with `--loose` or `--split`, if a file has more names or larger attributes
  than the destination allows.
- A link to an earlier copy has that copy's times and extended attributes.
- Sockets and devices are left out, each with a warning, and don't change the exit code. One at the
  top of the source isn't a project.
- With `--loose`, a copy whose owner can't be kept loses its set-user-ID and set-group-ID bits. It
  still keeps its group if it can.
- With `--loose`, a copy that loses its group and has an access list gives its group and others only
  bits that every group in the list had. Losing an NFSv4 access list narrows a mode as losing a POSIX
  one does, but losing a folder's default list doesn't.
- `--loose` holds for one run. A later project needs it again to share a copy whose permissions differ.
- A store whose remaining files add up to 8 EiB or more, holes included, is refused.
- If a file's earlier copy isn't under any of its crossed names, and one of those is missing from the
  destination, the project is held, even if that name is gone from the source too. Ferry doesn't
  search for it.
- In a run that names a project to copy it again, the files that it had hold no project by being
  missing. Once it has arrived, its old names are forgotten.
- A file whose contents differ from its earlier copy's only holds its project while it has one of the
  copy's names at the source. Otherwise it crosses a second time, and the project's line says so.
- Another file that has taken a copy's name, as after a restore, counts as the copy, unless that name
  has gone to another file at the source too, or its project has been copied again.
- If the newest copy that `--split` made is gone, later projects go back to the oldest one
  whose name had the file at the source on the night of the split.
- A project arrives as it was when its last file had crossed. It isn't copied if, by then, a file has
  been edited or given other permissions since its turn, or an earlier copy has since its link.
- Other projects may stay in use during a run. If one gives a file a name or takes one away while
  its project is crossing, the file is read again.
- An attribute whose name isn't UTF-8 can't be kept.

## Other rules with `--update`
- A copy matches a file if it has its kind, its contents or target, a regular file's modification
  time as nearly as the destination can keep it and, without `--loose`, its owner and permissions. So
  a file that's only touched gets a new copy, and so does one whose owner or permissions change at
  either end.
- Only the copies under the crossed names that a file has or had can match it. A file that's
  merely like another isn't linked to that one's copy.
- Permissions are the mode and the POSIX access lists, including a folder's default list.
- An original keeps its copy, even if only a project that's yet to cross has it now. Say a has
  crossed, b hasn't, and s/a/f becomes a separate file that's just like s/b/f. Then b links to d/a/f,
  and the two share it until a catches up.
- Only its original may take a copy that has a name in a part of the source that can't be read. Any
  other file that matches it holds its projects, and `--split` gives that file its own copy.
- If no file that matches a copy is known to be its original, the lowest inode number keeps it.
- A file was made or edited at the destination unless ferry put one of that kind, size and
  modification time under that very name. That goes for one that was renamed, linked or mended by
  hand too, though it holds nothing while it's the matching copy. Folders, sockets and devices that
  were made there hold nothing, and stay with the old version.
- A copy that's edited or missing holds each project that needs it, unless the file's size or
  modification time has changed at the source too. `--split` gives it a new copy, but never in place
  of the edited one.
- A file that's deleted at the destination is a missing copy, since it may only have been moved. So
  it holds its project until `--split`, even if it has one name.
- A file that moves between projects adds 0 if they catch up in the same run, or the one that gained
  it goes first. A copy that's only in an old version isn't used on a later night.
- A file that's made or edited at the destination in the moment before its project is replaced ends
  up in the old version. The run says so, and exits with 1.
- A project that's a single file isn't caught up while its copy is open for writing.
- Only its owner or root can catch up a project that's a folder.

## Other rules with `--skip`
- A trailing slash is allowed, and skipping a project twice is the same as once.
- Skipping a name that isn't a project, such as a socket or one that's been deleted from the source,
  exits with 2. So does naming and skipping the same project.
- A part of a skipped project that has crossed and can't be read still holds the others, for a file with
  more names than were found. Names in a skipped project that's yet to cross aren't looked for.
- With `--update`, a file in a skipped project keeps the copy under its name, if it's that copy's
  original and still matches it or can't be read. Any other copy is free for the other projects.
- A night still records the copies that a skipped project may need, so that its groups outlast a
  restore. The same goes for a held one. It compares each crossed file that has a name that hasn't
  crossed, wherever that is, if the ledger alone doesn't know the file. With `--update`, it leaves
  out a copy that another file has a name or a record for.
- A destination with no ledger may have a skipped project's name. It's still refused if one of that
  project's hard-linked files has its name there too, or the project can't be read, since the ledger
  may have been lost.
