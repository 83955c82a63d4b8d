import file_details
import io
import system { FakeDisk }
import ./migration { Migration }
import ./tops

with Fs, Disk, FileInfo, FileControl = FakeDisk.new()

type Shape = file | folder | read_only_folder

fn make_version(path: Path, shape: Shape, text: Str) {
  if shape is :file { return io.save(path, text) }
  io.make_folders(path)
  io.save("{path}/f", text)
  file_details.chmod(path, if shape is :folder { 0o755 } else { 0o555 })
}

fn version_at(path: Path) -> (Shape, Text)? {
  found = try file_details.metadata(path, false)
  if found.kind is :file { return (Shape.file, io.read_text(path)) }
  shape: Shape = if found.mode == 0o555 { :read_only_folder } else { :folder }
  (shape, io.read_text("{path}/f"))
}

fn open_migration() -> Migration { Migration.open("s", "d", 64 << 10, Set()) }

fn stage(shape: Shape, text: Str) -> Migration {
  migration = open_migration()
  make_version("d/.ferry-partial", shape, text)
  migration
}

fn draft_ledger(migration: Migration) -> io.File {
  top = tops.identify(migration.source, "a") else panic("the test made it")
  migration.revise_for("a", top).finish()
}

fn cross(shape: Shape) {
  io.make_folders("s/a")
  io.make_folders("d")
  var migration = stage(shape, "first")
  draft = draft_ledger(migration)
  expect migration.publish(:new("a"), draft)
}

fn hand_over(take migration: Migration) -> Bool {
  draft = draft_ledger(migration)
  swap = prepare(migration.destination, "a")
  migration.publish(:over_old_version(swap), draft)
}

test "an old version's number is one more than the highest there" {
  cross(:folder)
  expect hand_over(stage(:folder, "second"))
  io.rename("d/.ferry/old/a/1", "d/.ferry/old/a/9")
  for name in ["10", "notes"] { io.make_folders("d/.ferry/old/a/{name}") }
  expect hand_over(stage(:file, "third"))
  expect io.read_text("d/.ferry/old/a/11/f") == "second" and io.read_text("d/a") == "third"
}

test "an old version that can't be swapped stays where it is" {
  cross(:file)
  FileControl.swap_in.answer_next(:failed(each(:busy, :denied)))
  expect not hand_over(stage(:file, "second"))
  expect io.read_text("d/a") == "first" and io.list_names("d/.ferry") == ["ledger", "lock", "old"]
}

const last_change = 50

test "whenever the disk or the power fails, the old version is in place or is kept" {
  (first, second) = (each(Shape.all), each(Shape.file, Shape.read_only_folder))
  cross(first)
  Fs.supports_swaps = each(true, false)
  Fs.supports_new_renames = each(true, false)

  migration = stage(second, "second")
  (change, power_cut) = (each(0..=last_change), each(none, some(0), some(1), some(2)))
  if power_cut is none { Fs.failing_changes = [change] } else { Disk.power_loss_after = change }
  is_done = hand_over(migration) catch _ { false }
  expect is_done or change < last_change  // So none was left out.
  if power_cut is some(seed) { Disk.restart(seed) }
  Fs.failing_changes = []
  Disk.power_loss_after = -1

  before = (first, Text("first"))
  after = (second, Text("second"))
  expect version_at("d/a") == before or version_at("d/a") == after or not Fs.supports_swaps

  _ = open_migration()
  if version_at("d/a") == after {
    expect version_at("d/.ferry/old/a/1") == before
  } else {
    expect version_at("d/a") == before and not is_done
  }

  expect io.list_names("d") == [".ferry", "a"]
}
