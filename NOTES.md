# Notes

## Open questions about the spec
- **What if a shared file is edited between two nights, at either end?** Its names can't then both
  share one file and have the source's contents, unless a project that has crossed is overwritten.
  The project that needs the file is held back, and the operator chooses (README.md, "Held projects").
- **Do later changes to a project that has crossed follow it?** No. A project crosses once, as it is
  that night. So if one of its names is later made, or pointed at another file, at the source, that
  name isn't part of any link group at the destination.
- **Is a size in bytes or in blocks?** In bytes of regular files, as `ls -l` gives them, since blocks
  depend on the destination's file system. Holes count, and folders and symbolic links don't.

## Rules that must always hold
1. Names that share a file at the source share one at the destination, even when copied weeks apart.
2. A matching inode number alone never causes a link, and no name gets another file's contents.
3. Each shared file is counted once in an installment's size, and a night stays within its budget.
4. A project arrives whole or not at all, whenever the run is killed, the power fails or the disk fills.
5. The source is never changed, and nothing that's at the destination is overwritten.
6. Memory doesn't grow with the number of files.
