import file_details
import io
import system { FakeDisk }
import ./sorter { Sorter }

with Fs, Disk, FileInfo, FileControl = FakeDisk.new()

test "a name that has gone to another file since the walk isn't opened for its group" {
  io.save("a", "x")
  here = io.Folder.open_to_edit(".")
  var names = Sorter(here, 1000)
  add(edit names, 0, "a", file_details.metadata_of(io.open("a")))
  sorted = names.finish()

  var groups = Groups(sorted)
  expect groups.next() == groups.open_first(here).stamp.inode
  io.save("a", "x")
  expect groups.open_first(here) fails io.Error { reason: :changed, .. }
}
