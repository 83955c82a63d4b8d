// Puts a staged project in place of its old version, and keeps that. After the swap the old version
// has the staging name, which a later run would discard. So a Handover is saved first, and tells
// that run which of the two it has found.
import bytes { Bytes }
import file_details
import io
import ./migration { staging_name, state_name }
import ./node
import ./records

pub data Handover {
  project: Text,
  number: Int,    // the old version's
  staged: Int,    // the inode number of the new version
  replaced: Int,  // and of the old one
  mode: Int,      // the old one's
}

Handover is Bytes { is_saved = true }

const owner_may_write = 0o200

fn versions_folder(project: Str) -> Text { "{state_name}/old/{project}" }

pub fn Handover.kept_path(self) -> Text { "{versions_folder(@project)}/{@number}" }

// Makes room for the old version of a project that has been staged.
pub fn prepare(destination: io.Folder, project: Str) -> Handover {
  staged =
    node.look_up(destination, staging_name) else fail destination.error(staging_name, :missing)
  replaced = node.look_up(destination, project) else fail destination.error(project, :missing)
  if staged.inode == replaced.inode { fail destination.error(project, :changed) }

  // Someone else's folder could be swapped, and then not moved. This fails for such a folder.
  if replaced.kind is :folder {
    file_details.set_metadata(destination, project, modified: replaced.modified)
  }

  folder = versions_folder(project)
  destination.make_folders(folder)
  highest = destination.list_names(folder).filter_map(name => name.parse_digits(10)).max() else 0
  number = highest.checked_add(1) else fail destination.error(folder, :too_large)
  Handover { project, number, staged: staged.inode, replaced: replaced.inode, mode: replaced.mode }
}

pub fn Handover.write(self, take file: io.File) -> io.File {
  var out = records.Writer(file)
  out.add(0, bytes.encode(self))
  out.finish()
}

pub fn load(file: io.File) -> Handover {
  reader = records.Reader(file)
  bytes.try_decode<Handover>(reader.value()) else fail reader.damaged()
}

// Gives the new version the project's name.
pub fn Handover.exchange(self, destination: io.Folder) {
  if destination.swap(staging_name, @project) { return }

  // NFS can't swap, so there the name is free for a moment.
  @keep(destination, @project)
  destination.rename_new(staging_name, @project)
}

// Whether the new version still has the staging name.
pub fn Handover.is_staged(self, destination: io.Folder) -> Bool {
  node.look_up(destination, staging_name)?.inode == @staged
}

// Leaves both versions in order, however far `exchange` or an earlier call of this got.
pub fn Handover.finish(self, destination: io.Folder) {
  if @is_staged(destination) {
    if not destination.exists(@project) { destination.rename_new(staging_name, @project) }
  } else if destination.exists(staging_name) {
    @keep(destination, staging_name)
  }

  for path in [@project, @kept_path()] {
    found = node.look_up(destination, path) else continue
    if found.inode == @replaced
        and found.mode != @mode
        and found.mode == (@mode | owner_may_write) {
      file_details.set_metadata(destination, path, mode: @mode)
    }

    // An earlier run may have ended between a change and its sync.
    if found.kind is :folder { destination.sync(path) }
  }

  if destination.exists(@kept_path()) { destination.sync(versions_folder(@project)) }
}

// Moves the old version from `name` to where it's kept.
fn Handover.keep(self, destination: io.Folder, name: Str) {
  version = node.look_up(destination, name) else fail destination.error(name, :missing)

  // The operator may have deleted the old versions since a kill.
  destination.make_folders(versions_folder(@project))

  // Some disks rename a file by a link and an unlink, and a kill may have come between them.
  if node.look_up(destination, @kept_path()) is some(kept) and kept.is_same_file(version) {
    return destination.remove(name)
  }

  destination.rename_new(name, @kept_path()) catch e {
    // Only root can move a read-only folder to another parent.
    if e.reason is not :denied or version.kind is not :folder { fail e }
    file_details.set_metadata(destination, name, mode: version.mode | owner_may_write)
    destination.rename_new(name, @kept_path())
  }
}
