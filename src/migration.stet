// The two ends of a migration, and the folder at the destination where its state is kept.
import error
import io

const state_name = ".ferry"

// Names at the top of a store that aren't projects.
const reserved_names: List<Text> = [state_name, "lost+found"]

// Only one run at a time has a Migration for a destination.
pub type Migration {
  pub readonly source: io.Folder,
  pub readonly destination: io.Folder,
  pub readonly state: io.Folder,
  pub readonly memory: Size,
  lock: io.File,
}

pub fn Migration.open(source_path: Path, destination_path: Path, memory: Size) -> Migration {
  source = io.Folder.open_to_read(source_path)
  destination = io.Folder.open_to_edit(destination_path)
  if io.is_within(source_path, destination_path) or io.is_within(destination_path, source_path) {
    fail error.other("the source and the destination overlap")
  }

  destination.make_folders(state_name, mode: 0o700)
  state = destination.subfolder(state_name)

  // A lock on a file holds across the machines that share a disk, and one on a folder may not.
  lock = state.open_to_write("lock", mode: 0o600, durable: false)
  lock.lock(wait: 0s) catch io.Error { reason: :busy, .. } {
    fail error.other("another run is using this destination")
  }

  state.remove("scratch", durable: false)
  Migration { source, destination, state, memory, lock }
}

// Returns the names at the top of the source, sorted.
pub fn Migration.projects(self) -> List<Text> {
  @source.list_names().filter(name => not reserved_names.has(name))
}
