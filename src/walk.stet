// Walks one project. Unlike the library's walk it reads a folder's names a batch at a time, so a
// folder with millions of them takes no more memory than a small one.
import file_details
import io
import unix { Metadata }
import ./identity { Kind }

pub type Found =
  | folder      // before what's in it
  | folder_end  // after what's in it
  | leaf(Kind)
  | special  // a socket or a device

// A project has a mount in it. An inode number only means something within one file system.
pub data OtherFileSystem { path: Text }

pub OtherFileSystem is Shown {
  fn text(self) -> LogLine { "{@path} is on another file system than the store" }
}

pub fn classify(metadata: Metadata) -> Found {
  match metadata.kind {
    :folder => :folder
    :file => :leaf(:file)
    :link => :leaf(:symlink)
    :pipe => :leaf(:pipe)
    :socket | :char_device | :block_device | :unknown => :special
  }
}

// A folder that the walk is in.
type Level { path: Text, metadata: Metadata, folder: io.Folder, unvisited: List<unix.Entry> }

fn read_batch(folder: io.Folder, is_first: Bool) -> List<unix.Entry> {
  match FileInfo.read_names(folder.handle, is_first) {
    :ok(entries) => entries
    :failed(reason) => fail folder.error("", reason)
  }
}

fn Level.next_name(edit self) -> Text? {
  if @unvisited.is_empty() { @unvisited = read_batch(@folder, false) }
  @unvisited.pop()?.text()
}

fn enter(parent: io.Folder, name: Str, path: Str, metadata: Metadata) -> Level {
  folder = parent.subfolder(name)
  if not file_details.metadata_of(folder).is_same_file(metadata) { fail folder.error("", :changed) }
  unvisited = read_batch(folder, true)
  Level { path, metadata, folder, unvisited }
}

// Calls `visit` for the project and all that's below it, with paths that start at the store. It
// follows no link, and leaves out a name that disappears before its turn.
pub fn walk<E>(store: io.Folder, project: Str, visit: fn(Found, Str, Metadata) fails E) {
  device = file_details.metadata_of(store).device
  top = file_details.metadata_in(store, project) else fail store.error(project, :missing)
  if top.device != device { fail OtherFileSystem { path: store.name_of(project) } }
  visit(classify(top), project, top)

  var levels = List<Level>()
  if top.kind is :folder { levels.push(enter(store, project, project, top)) }
  while levels.pop() is some(popped) {
    var level = popped
    name = level.next_name() else {
      visit(:folder_end, level.path, level.metadata)
      continue
    }

    var below: Level? = none
    if file_details.metadata_in(level.folder, name) is some(metadata) {
      path = "{level.path}/{name}"
      if metadata.device != device { fail OtherFileSystem { path: store.name_of(path) } }
      visit(classify(metadata), path, metadata)
      if metadata.kind is :folder { below = enter(level.folder, name, path, metadata) }
    }

    levels.push(level)
    if take below is some(entered) { levels.push(entered) }
  }
}
