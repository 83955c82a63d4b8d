// Makes the simulated disk look like other file systems.
import system { At, FileTime, OpenFile }
import unix { Metadata }

// With `is_coarse`, times are rounded down to two seconds.
pub data FileSystem { is_coarse: Bool }

pub const tick = 2s

pub fn rounded(time: FileTime) -> FileTime {
  FileTime.from_seconds(time.seconds - time.seconds.floor_mod(tick.seconds()))
}

fn FileSystem.shown(self, metadata: Metadata) -> Metadata {
  if not @is_coarse { return metadata }
  Metadata { ..metadata, modified: rounded(metadata.modified), changed: rounded(metadata.changed) }
}

pub FileSystem is FileInfo {
  fn stat(self, at: At, follow: Bool) -> FileInfo.stat {
    answer = FileInfo.stat(at, follow)
    if answer is :ok(metadata) { :ok(@shown(metadata)) } else { answer }
  }

  fn stat_of(self, file: OpenFile) -> FileInfo.stat_of {
    answer = FileInfo.stat_of(file)
    if answer is :ok(metadata) { :ok(@shown(metadata)) } else { answer }
  }

  forward id_of, open_parent, read_folder, read_names, read_link_in, disk_space, get_attribute
  forward read_attributes, check_access, has_writer_in, real_path_of, take_cause, forget_causes
  forward are_new_files_private
}
