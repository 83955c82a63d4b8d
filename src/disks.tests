// Makes the simulated disk look like other file systems.
import io
import system { At, FileKind, FileTime, OpenFile }
import unix { FileIdentity, Metadata }

pub data FileSystem {
  is_coarse: Bool = false,       // times are rounded down to a tick
  size_scale: Int = 1,           // a file with several names seems this many times as large
  pipes_seem: FileKind = :pipe,  // since the simulated disk can't make a socket or a device
}

pub const tick = 2s

pub fn rounded(time: FileTime) -> FileTime {
  FileTime.from_seconds(time.seconds - time.seconds.floor_mod(tick.seconds()))
}

fn FileSystem.shown(self, metadata: Metadata) -> Metadata {
  var shown = metadata
  if metadata.kind is :file and metadata.links > 1 { shown.size *= @size_scale }
  if metadata.kind is :pipe { shown.kind = @pipes_seem }
  if @is_coarse {
    shown.modified = rounded(metadata.modified)
    shown.changed = rounded(metadata.changed)
  }

  shown
}

const birth_attribute = "user.born"

// A file only has a birth time if it's given one.
pub fn set_birth_time(path: Path, born: Int) {
  is_folder = io.stat(path)?.kind == :folder
  handle = if is_folder {
    io.Folder.open_to_edit(path).into_handle()
  } else {
    io.open_to_write(path).into_handle()
  }

  expect FileControl.set_attribute(handle, birth_attribute, "{born}") is :done
}

pub FileSystem is FileInfo {
  fn stat(self, at: At, follow: Bool) -> FileInfo.stat {
    answer = FileInfo.stat(at, follow)
    if answer is :ok(metadata) { :ok(@shown(metadata)) } else { answer }
  }

  fn stat_of(self, file: OpenFile) -> FileInfo.stat_of {
    answer = FileInfo.stat_of(file)
    if answer is :ok(metadata) { :ok(@shown(metadata)) } else { answer }
  }

  fn id_of(self, file: OpenFile) -> FileInfo.id_of {
    :ok(born) = FileInfo.get_attribute(file, birth_attribute) else return :unsupported
    :ok(FileIdentity { mount: 1, created: born.to_int() })
  }

  forward open_parent, read_folder, read_names, read_link_in, disk_space, get_attribute
  forward read_attributes, check_access, has_writer_in, real_path_of, take_cause, forget_causes
  forward are_new_files_private
}

// Rounds down the times that a program sets, as a destination that's coarser than the source does.
pub data CoarseCopies {}

pub CoarseCopies is FileControl {
  fn set_times_in(
    self,
    at: OpenFile,
    name: [u8],
    modified: FileTime,
    accessed: FileTime,
  ) -> FileControl.set_times_in {
    FileControl.set_times_in(at, name, rounded(modified), accessed)
  }

  forward reopen, check_write_access_in, open_append, append, set_crash_log, set_crash_file
  forward make_pipe_in, remove_in, remove_folder_in, rename_new_in, swap_in, link_in, symlink_in
  forward any_link_in, chmod_in, chown_in, flock, sync_filesystem, send_to_drive, set_attribute
  forward clone_file
}
