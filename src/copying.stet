// Makes one new name at the destination: a copy, a link or a folder. None of these replaces
// anything, and none is synced.
import file_details
import io
import system
import unix { Metadata }
import ./access { Kept }
import ./node { Node }

// With :loose, a copy goes without an owner, a mode or an attribute that the destination won't
// keep.
pub type Fidelity = exact | loose

pub data CannotKeep { path: Text, what: Text, reason: system.FsError }

pub CannotKeep is Shown {
  fn text(self) -> LogLine { "can't keep the {@what} of {@path}: {@reason} (see --loose)" }
}

const hole_size = 4096
const max_file_size = 1 << 62  // the most that the library can write

// Copies `original` to `path` below `root`. Returns false if some of its metadata was left out.
pub fn copy_node(original: Node, root: io.Folder, path: Str, fidelity: Fidelity) -> Bool {
  match original.contents {
    :file(from) => {
      to = root.create_new(path, none, mode: 0o600)
      remove_inherited_access(to)
      node.expose_writes(original.root, original.path, from)
      copy_bytes(from, to, original.metadata)
      is_exact = copy_metadata(from, original.metadata, to, fidelity)
      to.close()
      return is_exact
    }
    :symlink(target) => root.with_parent(path, (parent, name) => {
      if FileControl.any_link_in(target, parent.handle, system.raw_name_bytes(name))
          is :failed(reason) {
        fail reason
      }
    })
    :pipe => root.with_parent(path, (parent, name) => {
      if FileControl.make_pipe_in(parent.handle, system.raw_name_bytes(name), 0o600)
          is :failed(reason) {
        fail reason
      }
    })
  }

  (made, metadata) = (Made.named(root, path), original.metadata)
  kept = copy_owner(root.name_of(path), metadata, made, fidelity)
  mode = access.mode_of_copy(metadata.mode, kept)
  has_mode = original.contents is :symlink(_)
    or attempt(fidelity, root.name_of(path), "mode", () => made.set(mode: mode))
  file_details.set_metadata(root, path, modified: metadata.modified, accessed: metadata.accessed)
  kept.owner and has_mode
}

fn copy_bytes(from: io.File, to: io.File, metadata: Metadata) {
  claim never panics

  if not (0 <= metadata.size <= max_file_size) { fail from.error(:too_large) }
  is_sparse = metadata.blocks < metadata.size / 512
  if is_sparse { to.resize(metadata.size) }

  for at in 0..metadata.size by node.chunk_size {
    chunk = node.read_chunk(from, at, metadata.size)
    if is_sparse { write_with_holes(to, at, chunk) } else { to.write_at(at, chunk) }
  }
}

// Writes the blocks of `chunk` that aren't all zeros.
fn write_with_holes(to: io.File, at: Int, chunk: [u8]) {
  require 0 <= at <= max_file_size - chunk.size

  zeros: [u8; hole_size] = [0; hole_size]
  var unwritten = 0
  for start in 0..chunk.size by hole_size {
    end = min(start + hole_size, chunk.size)
    if chunk[start..end] == zeros[..end - start] {
      if unwritten < start { to.write_at(at + unwritten, chunk[unwritten..start]) }
      unwritten = end
    }
  }

  if unwritten < chunk.size { to.write_at(at + unwritten, chunk[unwritten..]) }
}

// Gives an open file or folder the owner, attributes, mode and times of `from`, in that order,
// since a new owner clears capabilities and set-id bits. Returns false if something was left out.
pub fn copy_metadata(from: io.File, metadata: Metadata, to: io.File, fidelity: Fidelity) -> Bool {
  made = Made.open(to)
  var kept = copy_owner(from.name, metadata, made, fidelity)
  var is_exact = kept.owner, group_rights = access.all_rights
  for raw_name in attribute_names(from) {
    name = raw_name.utf8() else {
      // The library can only name an attribute by text.
      _ = attempt(fidelity, from.name, raw_name.utf8_lossy(), () => fail from.error(:unsupported))
      is_exact = false
      continue
    }

    var value = node.attribute(from, name) else fail from.error(:changed)
    if name == node.access_list_attribute and not kept.group {
      group_rights = access.rights_of_every_group(value)
      access.apply_mode(edit value, access.mode_of_copy(metadata.mode, kept, group_rights))
    }

    if not attempt(fidelity, from.name, name, () => set_attribute(to, name, value)) {
      is_exact = false
      if access.is_list(name) { kept.list = false }
    }
  }

  mode = access.mode_of_copy(metadata.mode, kept, group_rights)
  has_mode = attempt(fidelity, from.name, "mode", () => made.set(mode: mode))
  file_details.set_metadata(to, modified: metadata.modified, accessed: metadata.accessed)
  is_exact and has_mode
}

// A default access list on the destination would let in people who had no access at the source.
fn remove_inherited_access(file: io.File) {
  for raw_name in attribute_names(file) {
    if raw_name.utf8() is some(name) and name.starts_with("system.posix_acl_") {
      set_attribute(file, name, [])
    }
  }
}

// The access list comes last, since it may take away the right to set the others.
fn attribute_names(file: io.File) -> List<List<u8>> {
  names = file_details.attributes(file) catch io.Error { reason: :unsupported, .. } { [] }
  names.sorted_by(name => name == node.access_list_attribute.bytes)
}

fn set_attribute(file: io.File, name: Str, value: [u8]) {
  if FileControl.set_attribute(file.handle, name, value) is :failed(reason) {
    fail file.error(reason)
  }
}

// A new copy. A symbolic link or a pipe can't be opened.
type Made = open(read io.File) | named(root: read io.Folder, path: Str)

// Some disks report success for an owner or a mode that they ignore, so this looks at the result.
fn Made.set(self, user: Int? = none, group: Int? = none, mode: Int? = none) {
  (after, ignored) = match self {
    :open(file) => {
      file_details.set_metadata(file, mode: mode, user: user, group: group)
      (file_details.metadata_of(file), file.error(:unsupported))
    }
    :named(root, path) => {
      file_details.set_metadata(root, path, mode: mode, user: user, group: group)
      found = node.look_up(root, path) else fail root.error(path, :missing)
      (found, root.error(path, :unsupported))
    }
  }

  wanted = (user else after.user, group else after.group, mode else after.mode)
  if (after.user, after.group, after.mode) != wanted { fail ignored }
}

fn copy_owner(name: Str, metadata: Metadata, made: Made, fidelity: Fidelity) -> Kept {
  Metadata { user, group, .. } = metadata
  owner = attempt(fidelity, name, "owner", () => made.set(user: user, group: group))

  // Only root may set the user, but any member of the group may set that.
  Kept { owner, group: owner or attempt(fidelity, name, "group", () => made.set(group: group)) }
}

// Returns false if the destination refuses the change, and the copy may go without it.
fn attempt(fidelity: Fidelity, path: Str, what: Str, change: fn() fails io.Error) -> Bool {
  change() catch e {
    if e.reason is not :denied | :unsupported | :invalid { fail e }
    if fidelity is :exact { fail CannotKeep { path, what, reason: e.reason } }
    return false
  }

  true
}

// Until it gets its own metadata, a folder keeps other users out of what's being built in it.
pub fn make_private_folder(root: io.Folder, path: Str) {
  root.make_folders(path, mode: 0o700, durable: false)
  remove_inherited_access(open_folder(root, path))
}

// Opens a folder as a file, to read or set its metadata.
pub fn open_folder(root: io.Folder, path: Str) -> io.File {
  io.File.of(root.subfolder(path).into_handle(), root.name_of(path))
}
