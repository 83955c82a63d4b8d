import file_details
import io
import system { FakeDisk, FileTime }
import ./node { Node }
import ./scenes { stat }

with Fs, Disk, FileInfo, FileControl = FakeDisk.new()

fn here() -> io.Folder { io.Folder.open_to_edit(".") }

fn opened(root: io.Folder, path: Str) -> Node {
  node.open(root, path) else panic("the test made it")
}

fn copy_here(from: Str, to: Str, fidelity: Fidelity) -> Bool {
  root = here()
  copy_node(opened(root, from), root, to, fidelity)
}

test "a copy has the same bytes, owner, mode, attributes and time" {
  contents = List.filled_by(each(0, 1, node.chunk_size + 1), index => u8.wrap(index % 251))
  io.save("a", contents)
  set_attribute(here().open("a"), "user.genome", "GRCh38")
  modified = FileTime.from_seconds(1_000_000, 123)
  file_details.set_metadata(here(), "a", mode: 0o4450, modified: modified, user: 5, group: 6)

  expect copy_here("a", "b", :exact)
  made = stat("b")
  expect (made.mode, made.user, made.group, made.modified) == (0o4450, 5, 6, modified)
  expect io.read("b") == contents
  expect node.attribute(io.open("b"), "user.genome") == copy "GRCh38".bytes
}

test "a symbolic link keeps its target as it's written, and a pipe stays a pipe" {
  expect FileControl.any_link_in("/else/./where", here().handle, "link") is :done
  file_details.make_pipe("pipe", 0o640)
  expect copy_here("link", "link 2", :exact)
  expect copy_here("pipe", "pipe 2", :exact)
  expect file_details.link_target("link 2") == "/else/./where".bytes
  root = here()
  expect node.have_same_contents(opened(root, "pipe"), opened(root, "pipe 2"))
  expect node.have_same_permissions(opened(root, "pipe"), opened(root, "pipe 2"))
}

test "a copy replaces nothing" {
  io.save("a", "new")
  io.save("b", "old")
  expect copy_here("a", "b", :exact) fails io.Error { reason: :exists, .. }
  expect io.read_text("b") == "old"
}

test "leaving holes loses no byte" (blocks: [Bool; 6], last_size: u8) {
  var chunk = List<u8>()
  for index, is_hole in blocks {
    chunk.grow_by(if index == 5 { Int(last_size) } else { hole_size - 1 }, 0)
    chunk.push(if is_hole { 0 } else { 9 })
  }

  file = io.create_new("sparse", none)
  file.resize(10 + chunk.size)
  write_with_holes(file, 10, chunk)
  expect io.read("sparse")[10..] == chunk
}

test "an owner that can't be kept is a failure, or else the copy loses its set-id bits" {
  io.save("a", "x")
  file_details.set_metadata(here(), "a", mode: 0o6755)

  FileControl.chown_in.answer_next(:failed(:denied))
  expect copy_here("a", "b", :exact) fails CannotKeep { what: "owner", .. }

  FileControl.chown_in.answer_next(:failed(:denied))
  expect not copy_here("a", "c", :loose)
  expect stat("c").mode == 0o755
}

test "an attribute that can't be kept is a failure, or else the copy counts as inexact" {
  io.save("a", "x")
  set_attribute(here().open("a"), "user.genome", "GRCh38")

  FileControl.set_attribute.answer_next(:failed(:unsupported))
  expect copy_here("a", "b", :exact) fails CannotKeep { what: "user.genome", .. }

  FileControl.set_attribute.answer_next(:failed(:unsupported))
  expect not copy_here("a", "c", :loose)
}

test "a symbolic link without its owner counts as inexact" {
  file_details.make_symlink("a", "link")
  FileControl.chown_in.answer_next(:failed(:denied))
  expect not copy_here("link", "link 2", :loose)
}

test "--loose goes without a mode that the disk refuses" {
  io.save("a", "x")
  FileControl.chmod_in.answer_next(:failed(:denied))
  expect not copy_here("a", "b", :loose)
}

test "a copy that can't keep its user still keeps its group" {
  io.save("a", "for the lab")
  file_details.set_metadata(here(), "a", mode: 0o640, user: 5, group: 6)
  FileControl.chown_in.answer_next(:failed(:denied))
  expect not copy_here("a", "b", :loose)
  expect stat("b").group == 6
}

test "a copy in another group gives its group and others only what both had" {
  (mode, narrowed) = each((0o640, 0o600), (0o664, 0o644), (0o755, 0o755), (0o604, 0o600))
  io.save("a", "for the lab")
  file_details.set_metadata(here(), "a", mode: mode, group: 6)
  for _ in 0..2 { FileControl.chown_in.answer_next(:failed(:denied)) }
  expect not copy_here("a", "b", :loose)
  expect stat("b").mode == narrowed
}

// The simulated disk has no access lists, so this makes the next original seem to have one.
fn pretend_attribute(name: Str, value: [u8], is_kept: Bool) {
  FileInfo.read_attributes.answer_next(:ok([copy name.bytes]))
  FileInfo.get_attribute.answer_next(:ok(value))
  FileControl.set_attribute.answer_next(if is_kept { :done } else { :failed(:unsupported) })
}

test "a copy without its access list is for its owner alone" {
  for path in ["a", "b"] { make_private_folder(here(), path) }
  file_details.set_metadata(here(), "a", mode: 0o775)
  (name, narrowed) = each(
    ("system.posix_acl_access", 0o700),
    ("system.nfs4_acl", 0o700),
    ("system.posix_acl_default", 0o775),
    ("user.genome", 0o775),
  )

  pretend_attribute(name, "a list", is_kept: false)
  (from, to) = (open_folder(here(), "a"), open_folder(here(), "b"))
  expect not copy_metadata(from, metadata_at("a"), to, :loose)
  expect metadata_at("b").mode == narrowed
}

type Original = file | pipe | folder

fn metadata_at(path: Str) -> Metadata { node.look_up(here(), path) else panic("the test made it") }

// Makes "a", which belongs to someone else, and copies it to "b" once `prepare` has been called.
fn copy_theirs(original: Original, fidelity: Fidelity, prepare: fn()) -> Bool {
  match original {
    :file => io.save("a", "x")
    :pipe => file_details.make_pipe("a", 0o600)
    :folder => for path in ["a", "b"] { make_private_folder(here(), path) }
  }

  file_details.set_metadata(here(), "a", mode: 0o6750, user: 5, group: 6)
  prepare()
  if original is not :folder { return copy_here("a", "b", fidelity) }
  copy_metadata(open_folder(here(), "a"), metadata_at("a"), open_folder(here(), "b"), fidelity)
}

test "a copy is only called exact if it has its owner and mode, whatever the disk answers" {
  fidelity = each(Fidelity.all)
  is_exact = copy_theirs(each(Original.all), fidelity, () => match each(0..3) {
    0 => FileControl.chown_in.answer_next(each(:done, :failed(:denied), :failed(:unsupported)))
    1 => FileControl.chmod_in.answer_next(each(:done, :failed(:denied), :failed(:unsupported)))
    else => {}
  }) catch CannotKeep(_) {
    expect fidelity is :exact
    false
  }

  made = metadata_at("b")
  expect is_exact == ((made.mode, made.user, made.group) == (0o6750, 5, 6))
  expect made.group == 6 or fidelity is :exact  // --loose only goes without what it has to.
  expect made.user == 5 or made.mode & 0o6000 == 0
}

// One right, such as reading, and who has it. With an access list, `group` is the list's mask.
data Rights { group: Bool, others: Bool, list: Entries? }
data Entries { named_user: Bool, own_group: Bool, named_group: Bool }
data Person { is_named: Bool, is_in_own_group: Bool, is_in_named_group: Bool }

// How Linux decides for anyone but the owner.
fn Rights.admit(self, person: Person) -> Bool {
  if @group and @list is some(list) {
    if person.is_named { return list.named_user }
    if not person.is_in_own_group and not person.is_in_named_group { return @others }
    return (person.is_in_own_group and list.own_group)
      or (person.is_in_named_group and list.named_group)
  }

  if person.is_in_own_group { @group } else { @others }
}

fn Rights.mode(self, bit: Int) -> Int {
  0o700 + (if @group { bit * 8 } else { 0 }) + if @others { bit } else { 0 }
}

fn Rights.encoded_list(self, bit: Int) -> List<u8>? {
  list = try @list
  var encoded: List<u8> = [2, 0, 0, 0]
  allowed = [true, list.named_user, list.own_group, list.named_group, @group, @others]
  for index, is_allowed in allowed {
    encoded.extend([u8(1 << index), 0, if is_allowed { u8(bit) } else { 0 }, 0, 9, 0, 0, 0])
  }

  encoded
}

fn rights_in_list(encoded: [u8], bit: Int) -> Rights {
  allowed = List.filled_by(6, index => (Int(encoded[6 + 8 * index]) & bit) != 0)
  list = Entries { named_user: allowed[1], own_group: allowed[2], named_group: allowed[3] }
  Rights { group: allowed[4], others: allowed[5], list }
}

fn either() -> Bool { each(true, false) }

test "whatever the destination refuses, a copy never admits anyone whom its original doesn't" {
  set_time_limit(120s)
  (original, bit) = (each(Original.all), each(1, 2, 4))
  var rights = Rights { group: either(), others: either(), list: none }
  if original is :folder and either() {
    rights.list = Entries { named_user: either(), own_group: either(), named_group: either() }
  }

  keeps_list = rights.list is not none and either()
  _ = copy_theirs(original, :loose, () => {
    file_details.set_metadata(here(), "a", mode: rights.mode(bit))
    for _ in 0..each(0..=2) { FileControl.chown_in.answer_next(:failed(:denied)) }
    if rights.encoded_list(bit) is some(list) {
      pretend_attribute("system.posix_acl_access", list, keeps_list)
    }
  })

  made = metadata_at("b")
  at_last = Rights {
    group: (made.mode & (bit * 8)) != 0,
    others: (made.mode & bit) != 0,
    list: none,
  }

  var stages: List<Rights> = [at_last]
  if keeps_list {
    // A list takes effect when it's set, and the run may be killed before it sets the mode.
    at_first = rights_in_list(FileControl.set_attribute.calls[0].args.data, bit)
    stages = [at_first, Rights { ..at_last, list: at_first.list }]
  }

  for kind in 0..16 {
    before = Person {
      is_named: (kind & 1) != 0,
      is_in_own_group: (kind & 2) != 0,
      is_in_named_group: (kind & 4) != 0,
    }

    after = if made.group == 6 { before } else { Person { ..before, is_in_own_group: kind >= 8 } }
    expect rights.admit(before) or not stages.any(stage => stage.admit(after))
  }
}

test "--loose doesn't excuse a full disk" {
  io.save("a", "x")
  set_attribute(here().open("a"), "user.genome", "GRCh38")
  FileControl.set_attribute.answer_next(:failed(:full))
  expect copy_here("a", "b", :loose) fails io.Error { reason: :full, .. }
}

test "the access list is set after the other attributes" {
  io.save("a", "x")
  names = ["user.first", "system.posix_acl_access", "user.last"]
  FileInfo.read_attributes.answer_next(:ok(names.map(name => copy name.bytes)))
  expect attribute_names(io.open("a")).map(name => name.utf8_lossy())
    == ["user.first", "user.last", "system.posix_acl_access"]
}

test "a file or a folder is private until it has its own permissions" {
  make_private_folder(here(), "folder")
  expect file_details.metadata("folder", false)?.mode == 0o700

  io.save("a", "secret")
  Fs.free_bytes = 0
  expect copy_here("a", "b", :exact) fails io.Error { reason: :full, .. }
  expect stat("b").mode == 0o600
}
