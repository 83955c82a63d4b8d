// Walks one project. Unlike the library's walk it reads a folder's names a batch at a time, so a
// folder with millions of them takes no more memory than a small one.
import file_details
import io
import unix { Metadata }
import ./identity { Kind }

pub type Found =
  | folder      // before what's in it
  | folder_end  // after what's in it
  | leaf(Kind)
  | special  // a socket or a device

// A project has a mount in it. An inode number only means something within one file system.
pub data OtherFileSystem { path: Text }

pub OtherFileSystem is Shown {
  fn text(self) -> LogLine { "{@path} is on another file system than the store" }
}

// `path` starts at the store, as a walk's paths do.
pub fn project_of(path: Str) -> Str { path.cut('/').0 }

pub fn classify(metadata: Metadata) -> Found {
  match metadata.kind {
    :folder => :folder
    :file => :leaf(:file)
    :link => :leaf(:symlink)
    :pipe => :leaf(:pipe)
    :socket | :char_device | :block_device | :unknown => :special
  }
}

// A folder that the walk is in.
type Level { path: Text, metadata: Metadata, folder: io.Folder, unvisited: List<unix.Entry> }

fn read_batch(folder: io.Folder, is_first: Bool) -> List<unix.Entry> {
  match FileInfo.read_names(folder.handle, is_first) {
    :ok(entries) => entries
    :failed(reason) => fail folder.error("", reason)
  }
}

fn Level.next_name(edit self) -> Text? {
  if @unvisited.is_empty() { @unvisited = read_batch(@folder, false) }
  @unvisited.pop()?.text()
}

fn enter(parent: io.Folder, name: Str, path: Str, metadata: Metadata) -> Level {
  folder = parent.subfolder(name)
  if not file_details.metadata_of(folder).is_same_file(metadata) { fail folder.error("", :changed) }
  unvisited = read_batch(folder, true)
  Level { path, metadata, folder, unvisited }
}

// Calls `visit` for the project and all that's below it, with paths that start at the store. It
// follows no link, and leaves out a name that disappears before its turn.
pub fn walk<E>(store: io.Folder, project: Str, visit: fn(Found, Str, Metadata) fails E) {
  explore(store, project, (path, sight) => match sight {
    :seen(found, metadata) => visit(found, path, metadata)
    :failed(reason) => fail reason
    :mount => fail OtherFileSystem { path: store.name_of(path) }
  })
}

// What a walk makes of a path. The last two mean that it misses some or all of what's there.
pub type Sight = seen(Found, Metadata) | failed(io.Error) | mount

// Like `walk`, but it goes on past each part that can't be read.
pub fn explore<E>(store: io.Folder, top: Str, visit: fn(Str, Sight) fails E) {
  device = file_details.metadata_of(store).device
  found = file_details.metadata_in(store, top) catch e { return visit(top, :failed(e)) }
  metadata = found else return visit(top, :failed(store.error(top, :missing)))

  var levels = List<Level>()
  if meet(store, top, top, metadata, device, visit) is some(entered) { levels.push(entered) }
  while levels.pop() is some(popped) {
    var level = popped
    next = level.next_name() catch e {
      visit(level.path, :failed(e))
      continue
    }

    name = next else {
      visit(level.path, :seen(:folder_end, level.metadata))
      continue
    }

    path = "{level.path}/{name}"
    entry = file_details.metadata_in(level.folder, name) catch e {
      visit(path, :failed(e))
      none
    }

    var below: Level? = none
    if entry is some(met) { below = meet(level.folder, name, path, met, device, visit) }
    levels.push(level)
    if take below is some(entered) { levels.push(entered) }
  }
}

// Visits one name, and enters it if it's a folder.
fn meet<E>(
  parent: io.Folder,
  name: Str,
  path: Str,
  metadata: Metadata,
  device: Int,
  visit: fn(Str, Sight) fails E,
) -> Level? {
  if metadata.device != device {
    visit(path, :mount)
    return none
  }

  visit(path, :seen(classify(metadata), metadata))
  if metadata.kind is not :folder { return none }
  enter(parent, name, path, metadata) catch e {
    visit(path, :failed(e))
    none
  }
}
