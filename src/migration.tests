import io
import system { FakeDisk, FileTime }

with Fs, Disk, FileInfo, FileControl = FakeDisk.new()

test "a trial of a time that fails doesn't stop the next one" {
  io.make_folders("s")
  io.make_folders("d")
  migration = Migration.open("s", "d", 64 << 10, Set())
  time = FileTime.from_seconds(1)

  FileControl.remove_in.answer_next(:failed(:other))
  expect migration.time_as_kept(time) fails io.Error { reason: :other, .. }
  expect migration.time_as_kept(time) == time
}
