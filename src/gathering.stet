// Walks the projects that have crossed, and looks for each of their names at the destination.
import bytes
import file_details
import io
import unix { Metadata }
import ./crossed { Crossed, Counterpart, Name }
import ./index { Index, path_key }
import ./inventory { Groups }
import ./migration { Migration }
import ./node
import ./records
import ./rivals { RivalWriter }
import ./sorter { Sorter }
import ./walk { OtherFileSystem, project_of }

type Gathering {
  migration: read Migration,
  brought: Index,  // the ledger's names, by `path_key`
  names: Sorter,
  rivals: RivalWriter,
  unread: LogLine? = none,
  unlisted: Set<Text> = Set(),  // the projects whose copies have a part that can't be read
}

// `remaining` is the inventory of the projects that may be copied tonight. The crossed ones are
// only walked if some project `has_need` of their names.
pub fn gather(
  migration: Migration,
  has_need: Bool,
  take repeated: Set<Text>,
  remaining: io.File,
) -> Crossed {
  var gathering = Gathering {
    migration,
    brought: index_ledger_names(migration),
    names: Sorter(migration.state, migration.memory / 2),
    rivals: RivalWriter(migration),
  }

  projects = if has_need { migration.crossed_projects() } else { [] }
  for project in reverse projects { gathering.add_project(project) }
  gathering.add_unlisted()
  gathering.add_records(remaining, repeated)

  names = (take gathering.names).finish()
  var rivals = take gathering.rivals
  add_moved(migration, names, edit rivals)
  Crossed(Index(names, migration.memory), repeated, gathering.unread, rivals.finish())
}

fn index_ledger_names(migration: Migration) -> Index {
  var names = Sorter(migration.state, migration.memory)
  migration.each_crossed_name(path => names.add(path_key(path), path))
  Index(names.finish(), migration.memory)
}

fn Gathering.was_brought(self, path: Str) -> Bool {
  var is_listed = false
  @brought.each_with_key(path_key(path), name => if name == path.bytes { is_listed = true })
  is_listed
}

fn Gathering.add_project(edit self, project: Str) {
  source = @migration.source
  walk.explore(source, project, (path, sight) => match sight {
    :seen(found, original) => if found is :leaf(_) { @add_name(path, original) }
    :failed(reason) => @add_unread(path, "{reason}")
    :mount => @add_unread(path, "{OtherFileSystem { path: source.name_of(path) }}")
  })
}

// The source can't say what names this part has, so the destination is asked which have crossed.
fn Gathering.add_unread(edit self, part: Str, reason: LogLine) {
  is_deleted = (node.look_up(@migration.source, part) is none) catch _ { false }
  if is_deleted { return }

  @unread = reason
  walk.explore(@migration.destination, part, (path, sight) => match sight {
    :seen(found, made) => if found is :leaf(_)
        and @original_at(path, made.inode) is some(original) {
      @add_name(path, original)
    }
    :failed(io.Error { reason: :missing, .. }) | :mount => {}
    :failed(_) => @unlisted.add(project_of(part))
  })
}

// Where the destination can't say either, a name is taken to have the copy that the ledger gave it.
fn Gathering.add_unlisted(edit self) {
  if @unlisted.is_empty() { return }
  migration = @migration
  migration.each_recorded_name((path, crossing) => if @unlisted.has(project_of(path)) {
    found = (node.look_up_leaf(migration.destination, path)?.inode) catch _ {
      crossing.destination.inode
    }

    made = found else return
    original = @original_at(path, made) else return

    // Both walks may have missed it.
    if @unread is not none { @keep(original.inode, path, :unreadable) }
    @rivals.add_by_number(made, original.inode, path)
  })
}

// Returns the file that has a crossed name at the source. If that can't be told, it returns none,
// and the copy with the number `made` is in doubt.
fn Gathering.original_at(edit self, path: Str, made: Int) -> Metadata? {
  source = @migration.source
  found = node.reach(source, path) catch e {
    @rivals.add_doubt(made, "{e}")
    return none
  }

  original = try found
  if original.device != file_details.metadata_of(source).device {
    @rivals.add_doubt(made, "{OtherFileSystem { path: source.name_of(path) }}")
    return none
  }

  if walk.classify(original) is :leaf(_) { original } else { none }
}

fn Gathering.add_name(edit self, path: Str, original: Metadata) {
  // If the copy can't be looked at, a project that needs it will be held with the reason.
  found = node.look_up_leaf(@migration.destination, path) catch _ {
    @keep(original.inode, path, :unreadable)
    @unlisted.add(project_of(path))
    return
  }

  made = found else {
    is_missed = original.links > 1 and @was_brought(path)
    @keep(original.inode, path, if is_missed { :missing } else { :irrelevant })
    return
  }

  @keep(original.inode, path, :found(made.inode, original.links))
  @rivals.add_by_name(made, original.inode, path)
}

fn Gathering.keep(edit self, inode: Int, path: Str, counterpart: Counterpart) {
  @names.add(inode, bytes.encode(Name { path, counterpart }))
}

// A remaining file may have a copy by the ledger alone, if its crossed names have been deleted.
fn Gathering.add_records(edit self, remaining: io.File, repeated: Set<Text>) {
  var groups = Groups(remaining), cursor = @migration.read_ledger()
  while groups.next() is some(inode) {
    cursor.move_to(inode)
    if cursor.crossing is none { continue }
    @rivals.add_by_record(edit cursor, groups.first_name().path)

    // The ledger forgets these when their project arrives, but they count for the whole night.
    if repeated.is_empty() { continue }
    cursor.each_name(path => if repeated.has(project_of(path)) { @keep(inode, path, :missing) })
  }
}

// A file in a crossed project has its copy by the ledger alone, if it has been moved away from that
// copy's names. `names` are the sorted ones from a Gathering.
fn add_moved(migration: Migration, names: io.File, edit rivals: RivalWriter) {
  var reader = records.Reader(names), cursor = migration.read_ledger()
  while reader.key is some(inode) {
    cursor.move_to(inode)
    recorded_copy = cursor.crossing?.destination.inode
    var path = "", has_stayed = false
    reader.each_with_key(inode, value => {
      name = bytes.try_decode<Name>(value) else fail records.Damaged { file: names.name }
      if name.counterpart is :found(made, _) and made == recorded_copy { has_stayed = true }
      path = name.path
    })

    if not has_stayed { rivals.add_by_record(edit cursor, path) }
  }
}
