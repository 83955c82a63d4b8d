import file_details
import io
import system { FakeDisk }
import ./node

with Fs, Disk, FileInfo, FileControl = FakeDisk.new()

test "a copy that's edited while it's compared isn't linked, even if it keeps its size and time" {
  io.save("copy", "one")
  here = io.Folder.open_to_edit(".")
  earlier = node.open(here, "copy") else panic("the test made it")

  Fs.time += 1_000_000_000
  io.open_to_write("copy").write_at(0, "two")
  file_details.set_times("copy", earlier.metadata.modified, earlier.metadata.accessed)

  expect link_earlier_copy(here, earlier, "link") fails io.Error { reason: :changed, .. }
  expect not io.exists("link")
}
