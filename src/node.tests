import file_details
import io
import system { FakeDisk }
import unix

with Fs, Disk, FileInfo, FileControl = FakeDisk.new()

fn here() -> io.Folder { io.Folder.open_to_edit(".") }
fn opened(root: io.Folder, path: Str) -> Node { open(root, path) else panic("the test made it") }

type Likeness = alike | other_permissions | other_contents

fn likeness(first: Str, second: Str) -> Likeness {
  if not have_same_contents(opened(here(), first), opened(here(), second)) {
    return :other_contents
  }

  if have_same_permissions(opened(here(), first), opened(here(), second)) {
    :alike
  } else {
    :other_permissions
  }
}

test "one byte makes files differ, wherever it is" {
  var contents = List.filled(2 * chunk_size + 1, u8(7))
  io.save("a", contents)
  io.save("b", contents)
  expect likeness("a", "b") == :alike

  contents[each(0, chunk_size - 1, chunk_size, 2 * chunk_size)] = 8
  io.save("b", contents)
  expect likeness("a", "b") == :other_contents
}

test "a file differs from one that it's the start of, and from a link" {
  io.save("a", "b")
  io.save("b", "bb")
  file_details.make_symlink("b", "to b")
  file_details.make_symlink("b", "to b too")
  file_details.make_symlink("a", "to a")
  expect likeness("a", "b") == :other_contents
  expect likeness("a", "to b") == :other_contents
  expect likeness("to a", "to b") == :other_contents
  expect likeness("to b", "to b too") == :alike
}

test "a pipe is only like another pipe" {
  file_details.make_pipe("pipe", 0o644)
  io.save("empty", "")
  file_details.make_symlink("pipe", "to pipe")
  other = each("empty", "to pipe")
  expect likeness("pipe", other) == :other_contents and likeness(other, "pipe") == :other_contents
}

test "a mode, an owner or a group makes permissions differ" {
  io.save("a", "x")
  io.save("b", "x")
  match each(0..3) {
    0 => file_details.chmod("b", 0o600)
    1 => file_details.chown("b", 5, none)
    else => file_details.chown("b", none, 5)
  }

  expect likeness("a", "b") == :other_permissions
}

// The simulated disk has no access lists, so this says what each file's is. An empty one is none.
test "an access list makes permissions differ" {
  io.save("a", "x")
  io.save("b", "x")
  lists = [each("", "ann may read"), each("", "ann may read", "bob may read")]
  for list in lists {
    FileInfo.get_attribute.answer_next(
      if list == "" { :failed(:missing) } else { :ok(copy list.bytes) }
    )
  }

  expect likeness("a", "b") == if lists[0] == lists[1] { :alike } else { :other_permissions }
  expect FileInfo.get_attribute.calls.all(call => call.args.name == "system.posix_acl_access")
}

test "a stamp has the file's birth time, unless the disk gives none or 0" {
  io.save("a", "x")
  (created, born) = each((some(1234), some(1234)), (some(0), none), (none, none))
  FileInfo.id_of.answer_next(:ok(unix.FileIdentity { mount: 1, created }))
  root = here()
  expect opened(root, "a").stamp.born == born
}

test "nothing is opened through a link, and a folder isn't a node" {
  Fs.files["real/a"] = []
  file_details.make_symlink("real", "alias")
  root = here()
  expect open(root, each("alias/a", "real", "real/b", "real/a/b", "none/a")) is none
}

test "a file that's written or replaced after it was opened is noticed" {
  io.save("a", "x")
  root = here()
  node = opened(root, "a")
  node.check_unchanged(here())
  if each(true, false) { io.open_to_write("a").add("y") } else { io.save("a", "x") }
  expect node.check_unchanged(here()) fails io.Error { reason: :changed, .. }
}

test "a file that may be mapped is synced before it's read, unless the disk has no syncs" {
  io.save("a", "x")
  file = io.open("a")
  FileInfo.has_writer_in.answer_next(each(:yes, :unknown, :failed(:denied)))
  if each(true, false) {
    Disk.sync_yielding.answer_next(:failed(:other))
    expect expose_writes(here(), "a", file) fails io.Error { reason: :other, .. }
  } else {
    Disk.sync_yielding.answer_next(:failed(each(:invalid, :unsupported, :read_only)))
    expose_writes(here(), "a", file)
  }
}
