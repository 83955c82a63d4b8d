// A file, a symbolic link or a named pipe, at either end of the migration.
import file_details
import io
import system
import unix { Metadata }
import ./identity { Kind, Stamp }
import ./walk

pub const chunk_size = 256 << 10

pub const access_list_attribute = "system.posix_acl_access"
const default_list_attribute = "system.posix_acl_default"

pub type Contents = file(io.File) | symlink(target: List<u8>) | pipe

// A regular file is held open, so the system can't reuse its inode number while the Node lives.
pub type Node {
  pub readonly root: read io.Folder,
  pub readonly path: Text,
  pub readonly metadata: Metadata,
  pub readonly stamp: Stamp,
  pub readonly contents: Contents,
}

// Returns none if nothing is at `path`, or if it could only be reached through a link.
pub fn look_up(root: io.Folder, path: Str) -> Metadata? {
  file_details.metadata_in(root, path) catch io.Error { reason: :link, .. } { none }
}

// The same, but only for what can be a Node.
pub fn look_up_leaf(root: io.Folder, path: Str) -> Metadata? {
  metadata = try look_up(root, path)
  if walk.classify(metadata) is :leaf(_) { metadata } else { none }
}

// Like `look_up`, but if access is denied, the failure names the folder that's in the way.
pub fn reach(root: io.Folder, path: Str) -> Metadata? {
  look_up(root, path) catch e {
    (folder, name) = path.cut_last('/')
    if e.reason is not :denied or name is none { fail e }
    _ = reach(root, folder)
    fail root.error(folder, :denied)
  }
}

// Returns none if nothing that can be a Node is at `path`.
pub fn open(root: io.Folder, path: Str) -> Node? {
  from root

  metadata = try look_up(root, path)
  :leaf(kind) = walk.classify(metadata) else return none
  match kind {
    :file => {
      file = root.open(path)
      opened = file_details.metadata_of(file)
      stamp =
        stamp_of(kind, opened, birth_time(file.handle) catch reason { fail file.error(reason) })
      Node { root, path, metadata: opened, stamp, contents: :file(file) }
    }
    :symlink => {
      target = file_details.link_target_in(root, path)
      Node {
        root,
        path,
        metadata,
        stamp: stamp_of(kind, metadata, none),
        contents: :symlink(target),
      }
    }
    :pipe => Node { root, path, metadata, stamp: stamp_of(kind, metadata, none), contents: :pipe }
  }
}

fn stamp_of(kind: Kind, metadata: Metadata, born: Int?) -> Stamp {
  Metadata { inode, size, modified, changed, .. } = metadata
  Stamp { kind, inode, born, size, modified, changed }
}

pub fn birth_time(handle: system.OpenFile) -> Int? {
  match FileInfo.id_of(handle) {
    // Some file systems give every file the time 0 in place of none.
    :ok(identity) => if identity.created == 0 { none } else { identity.created }
    :unsupported => none
    :failed(reason) => fail reason
  }
}

// Whether `path` is one of this file's names.
pub fn Node.is_at(self, root: io.Folder, path: Str) -> Bool {
  look_up(root, path) is some(metadata) and metadata.is_same_file(@metadata)
}

// How a file looked when it was opened. Unlike a Node, this can be put aside for later.
pub data Look { stamp: Stamp, mode: Int, user: Int, group: Int }

pub fn Node.look(self) -> Look {
  Look { stamp: @stamp, mode: @metadata.mode, user: @metadata.user, group: @metadata.group }
}

// Whether `path` leads to a file that has this very stamp.
pub fn has_stamp(root: io.Folder, path: Str, stamp: Stamp) -> Bool {
  look_up(root, path) is some(now) and stamp_of(stamp.kind, now, stamp.born) == stamp
}

// Fails if anything about the file has changed since it was opened.
pub fn Node.check_unchanged(self, root: io.Folder) {
  if not has_stamp(root, @path, @stamp) { fail root.error(@path, :changed) }
}

// Whether this is the file that looked like `before`, and still does but for the change time.
pub fn Node.has_only_other_names(self, before: Look) -> Bool {
  Look { ..@look(), stamp: Stamp { ..@stamp, changed: before.stamp.changed } } == before
}

// Returns an extended attribute, or none if the file doesn't have it.
pub fn attribute(file: io.File, name: Str) -> List<u8>? {
  match FileInfo.get_attribute(file.handle, name) {
    :ok(value) => value
    :failed(:missing | :unsupported) => none
    :failed(reason) => fail file.error(reason)
  }
}

// A write through a memory map only moves the file's times if it's the first to that page by that
// map, or since the page was saved. So after this, every write moves them, if the disk ever does.
pub fn expose_writes(root: io.Folder, path: Str, file: io.File) {
  // A sync costs a flush of the drive's cache, which is too much for every file.
  writer = root.with_parent(path, (parent, name) => {
    FileInfo.has_writer_in(parent.handle, system.raw_name_bytes(name))
  }) catch _ {
    :unknown
  }

  if writer is :no { return }
  file.sync() catch io.Error { reason: :invalid | :unsupported | :read_only, .. } {}
}

// This may read both to their ends.
pub fn have_same_contents(first: Node, second: Node) -> Bool {
  match first.contents {
    :file(file) => {
      :file(other) = second.contents else return false
      if first.stamp.size != second.stamp.size { return false }
      expose_writes(first.root, first.path, file)
      expose_writes(second.root, second.path, other)
      have_same_bytes(file, other, first.stamp.size)
    }
    :symlink(target) => second.contents is :symlink(other) and target == other
    :pipe => second.contents is :pipe
  }
}

fn have_same_bytes(first: io.File, second: io.File, size: Int) -> Bool {
  for at in 0..size by chunk_size {
    if read_chunk(first, at, size) != read_chunk(second, at, size) { return false }
  }

  true
}

// Reads the chunk at `at` of a file that should have `size` bytes.
pub fn read_chunk(file: io.File, at: Int, size: Int) -> List<u8> {
  require 0 <= at <= size
  claim if succeeds { result.size <= size - at }

  file.read_exact(at, min(chunk_size, size - at)) else fail file.error(:changed)
}

fn have_same_owner_and_mode(a: Metadata, b: Metadata) -> Bool {
  (a.mode, a.user, a.group) == (b.mode, b.user, b.group)
}

pub fn have_same_permissions(first: Node, second: Node) -> Bool {
  if not have_same_owner_and_mode(first.metadata, second.metadata) { return false }
  if first.contents is :file(file) and second.contents is :file(other) {
    return attribute(file, access_list_attribute) == attribute(other, access_list_attribute)
  }

  true
}

// Whether two open folders have the same owner and permissions.
pub fn are_folders_alike(first: io.File, second: io.File) -> Bool {
  have_same_owner_and_mode(file_details.metadata_of(first), file_details.metadata_of(second))
    and attribute(first, access_list_attribute) == attribute(second, access_list_attribute)
    and attribute(first, default_list_attribute) == attribute(second, default_list_attribute)
}
