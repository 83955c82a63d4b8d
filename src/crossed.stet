// What has become of the names that crossed, as things stand when a night begins. The ledger can't
// say, since a name may have gone to another file at either end.
import bytes { Bytes }
import crc
import file_details
import io
import system
import unix { Metadata }
import ./identity { Crossing, Stamp }
import ./index { Index }
import ./inventory { Groups }
import ./ledger { Cursor }
import ./migration { Migration }
import ./node { Node }
import ./records
import ./sorter { Sorter }
import ./walk { OtherFileSystem }

// A file at the source whose copy a file at the destination may be. `recorded` is none if they both
// have the name `path`. Otherwise the ledger ties the copy to a file with that stamp.
data Claimant { inode: Int, path: Text, recorded: Stamp? }

Claimant is Bytes

// A name in a crossed project. `links` is how many its file has at the source, and `made` is the
// number of the file that was found under it at the destination.
data Name { path: Text, links: Int = 0, made: Int? = none, has_crossed: Bool = true }

Name is Bytes

pub type Crossed {
  names: Index,                   // by the source's inode numbers, with the latest project's first
  claimants: Index,               // by the destination's
  doubts: Index,                  // why a copy may have other claimants, by its number
  repeated: Set<Text>,            // the crossed projects that were named to be copied again
  pub readonly unread: LogLine?,  // why some names may be left out
}

type Gathering {
  migration: read Migration,
  device: Int,     // the destination's
  brought: Index,  // the ledger's names, by their checksums
  names: Sorter,
  claimants: Sorter,
  doubts: Sorter,
  unread: LogLine? = none,
  unlisted: Set<Text> = Set(),  // the projects whose copies have a part that can't be read
}

// `remaining` is the inventory of the projects that may be copied tonight. The crossed ones are
// only walked if some project `has_need` of their names.
pub fn Crossed.of(
  migration: Migration,
  has_need: Bool,
  take repeated: Set<Text>,
  remaining: io.File,
) -> Crossed {
  var gathering = Gathering {
    migration,
    device: file_details.metadata_of(migration.destination).device,
    brought: index_ledger_names(migration),
    names: Sorter(migration.state, migration.memory / 2),
    claimants: Sorter(migration.state, migration.memory / 2),
    doubts: Sorter(migration.state, migration.memory / 8),
  }

  projects = if has_need { migration.crossed_projects() } else { [] }
  for project in reverse projects { gathering.add_project(project) }
  gathering.add_unlisted()
  gathering.add_records(remaining, repeated)
  names = gathering.finish_names()
  gathering.add_moved(names)
  Crossed {
    names: Index(names, migration.memory),
    claimants: Index((take gathering.claimants).finish(), migration.memory),
    doubts: Index((take gathering.doubts).finish(), migration.memory),
    repeated,
    unread: gathering.unread,
  }
}

pub fn project_of(path: Str) -> Str { path.cut('/').0 }

pub fn checksum(path: Str) -> Int { crc.crc32c(0, path) }

fn index_ledger_names(migration: Migration) -> Index {
  var names = Sorter(migration.state, migration.memory)
  migration.each_crossed_name(path => names.add(checksum(path), path))
  Index(names.finish(), migration.memory)
}

fn Gathering.was_brought(self, path: Str) -> Bool {
  var is_listed = false
  @brought.each_with_key(checksum(path), name => if name == path.bytes { is_listed = true })
  is_listed
}

fn Gathering.add_project(edit self, project: Str) {
  source = @migration.source
  walk.explore(source, project, (path, sight) => match sight {
    :seen(found, original) => if found is :leaf(_) { @add_name(path, original) }
    :failed(reason) => @add_unread(path, "{reason}")
    :mount => @add_unread(path, "{OtherFileSystem { path: source.name_of(path) }}")
  })
}

// The source can't say what names this part has, so the destination is asked which have crossed.
fn Gathering.add_unread(edit self, part: Str, reason: LogLine) {
  is_deleted = (node.look_up(@migration.source, part) is none) catch _ { false }
  if is_deleted { return }

  @unread = reason
  walk.explore(@migration.destination, part, (path, sight) => match sight {
    :seen(found, made) => if found is :leaf(_)
        and @original_at(path, made.inode) is some(original) {
      @add_name(path, original)
    }
    :failed(io.Error { reason: :missing, .. }) | :mount => {}
    :failed(_) => @unlisted.add(project_of(part))
  })
}

// Where the destination can't say either, a name is taken to have the copy that the ledger gave it.
fn Gathering.add_unlisted(edit self) {
  if @unlisted.is_empty() { return }
  migration = @migration
  migration.each_recorded_name((path, crossing) => if @unlisted.has(project_of(path)) {
    found = (node.look_up_leaf(migration.destination, path)?.inode) catch _ {
      crossing.destination.inode
    }

    made = found else return
    original = @original_at(path, made) else return

    // Both walks may have missed it.
    if @unread is not none { @keep(original.inode, Name { path }) }
    @claimants.add(made, bytes.encode(Claimant { inode: original.inode, path, recorded: none }))
  })
}

// Returns the file that has a crossed name at the source. If that can't be told, it returns none,
// and the copy with the number `made` is in doubt.
fn Gathering.original_at(edit self, path: Str, made: Int) -> Metadata? {
  source = @migration.source
  found = node.reach(source, path) catch e {
    @doubts.add(made, "{e}")
    return none
  }

  original = try found
  if original.device != file_details.metadata_of(source).device {
    @doubts.add(made, "{OtherFileSystem { path: source.name_of(path) }}")
    return none
  }

  if walk.classify(original) is :leaf(_) { original } else { none }
}

fn Gathering.add_name(edit self, path: Str, original: Metadata) {
  // If the copy can't be looked at, a project that needs it will be held with the reason.
  found = node.look_up_leaf(@migration.destination, path) catch _ {
    @keep(original.inode, Name { path })
    @unlisted.add(project_of(path))
    return
  }

  made = found else {
    @keep(original.inode, Name { path, has_crossed: original.links > 1 and @was_brought(path) })
    return
  }

  @keep(original.inode, Name { path, links: original.links, made: made.inode })
  @add_claimant(made, Claimant { inode: original.inode, path, recorded: none })
}

fn Gathering.keep(edit self, inode: Int, name: Name) { @names.add(inode, bytes.encode(name)) }

fn Gathering.add_claimant(edit self, made: Metadata, claimant: Claimant) {
  if made.device == @device { @claimants.add(made.inode, bytes.encode(claimant)) }
}

// A remaining file may have a copy by the ledger alone, if its crossed names have been deleted.
fn Gathering.add_records(edit self, remaining: io.File, repeated: Set<Text>) {
  var groups = Groups(remaining), cursor = @migration.read_ledger()
  while groups.next() is some(inode) {
    cursor.move_to(inode)
    if cursor.crossing is none { continue }
    @add_record(edit cursor, groups.first_name().path)

    // The ledger forgets these when their project arrives, but they count for the whole night.
    if repeated.is_empty() { continue }
    cursor.each_name(path => if repeated.has(project_of(path)) { @keep(inode, Name { path }) })
  }
}

fn Gathering.finish_names(edit self) -> io.File {
  replace(edit @names, Sorter(@migration.state, 0)).finish()
}

// So may a file in a crossed project, if it has been moved away from its copy's names.
fn Gathering.add_moved(edit self, names: io.File) {
  var reader = records.Reader(names), cursor = @migration.read_ledger()
  while reader.key is some(inode) {
    cursor.move_to(inode)
    var path = "", has_stayed = false
    reader.each_with_key(inode, value => {
      name = bytes.try_decode<Name>(value) else fail records.Damaged { file: names.name }
      if name.made == cursor.crossing?.destination.inode { has_stayed = true }
      path = name.path
    })

    if not has_stayed { @add_record(edit cursor, path) }
  }
}

// The cursor is at the number of the file that has the name `path`.
fn Gathering.add_record(edit self, edit cursor: Cursor, path: Str) {
  crossing = cursor.crossing else return
  claimant = Claimant { inode: crossing.source.inode, path, recorded: crossing.source }
  var last: Int? = none
  cursor.each_name(name => {
    made = (node.look_up_leaf(@migration.destination, name) catch _ { none }) else return
    if made.inode != last { @add_claimant(made, claimant) }
    last = made.inode
  })
}

fn Crossed.name_from(self, value: [u8]) -> Name {
  bytes.try_decode<Name>(value) else fail @names.damaged()
}

// Calls `visit` with each crossed name that this number had at the source.
pub fn Crossed.each_name<E>(self, inode: Int, visit: fn(Str) fails E) {
  @names.each_with_key(inode, value => {
    name = @name_from(value)
    if name.has_crossed { visit(name.path) }
  })
}

// Calls `visit` with each crossed name in these projects, in the order of its inode number.
pub fn Crossed.each_name_in<E>(self, projects: Set<Text>, visit: fn(Int, Str) fails E) {
  if projects.is_empty() { return }
  @names.each((inode, value) => {
    name = @name_from(value)
    if name.has_crossed and projects.has(project_of(name.path)) { visit(inode, name.path) }
  })
}

// Calls `visit` with a crossed name of each file that has other names too, in the order of its
// number.
pub fn Crossed.each_partly_crossed<E>(self, visit: fn(Int, Str) fails E) {
  var file: (Int, Name)? = none, uncrossed = 0
  @names.each((inode, value) => {
    name = @name_from(value)
    if name.made is none { return }
    if file?.0 != inode {
      if uncrossed > 0 and file is some((last, first)) { visit(last, first.path) }
      uncrossed = name.links
      file = (inode, name)
    }

    uncrossed -= 1
  })

  if uncrossed > 0 and file is some((last, first)) { visit(last, first.path) }
}

pub fn Crossed.is_repeated(self, path: Str) -> Bool { @repeated.has(project_of(path)) }

pub fn Crossed.has_name_for(self, inode: Int) -> Bool {
  var has_name = false
  @each_name(inode, _ => { has_name = true })
  has_name
}

fn Crossed.each_claimant<E>(self, made: Stamp, visit: fn(Claimant) fails E) {
  @claimants.each_with_key(made.inode, value => {
    visit(bytes.try_decode<Claimant>(value) else fail @claimants.damaged())
  })
}

// Whether another file than the recorded one has a name or a record that leads to its copy.
pub fn Crossed.is_disputed(self, recorded: Crossing) -> Bool {
  var is_disputed = false
  @each_claimant(recorded.destination, claimant => {
    if claimant.inode != recorded.source.inode { is_disputed = true }
  })

  is_disputed
}

// Returns why another file at the source may have one of this copy's names, unseen.
pub fn Crossed.find_doubt(self, made: Stamp) -> LogLine? {
  var doubt: LogLine? = none
  @doubts.each_with_key(made.inode, reason => if doubt is none {
    doubt = system.unquoted_line(reason.utf8() else fail @doubts.damaged())
  })

  doubt
}

// A name of another file at the source, or why there may be one.
pub type Rival = file(Text) | unread(LogLine)

// Returns what `original` would or might be joined to by a link to `made`. A name whose file has
// other contents now is only out of date, unless that very file crossed as `made`.
pub fn Crossed.find_rival(
  self,
  migration: Migration,
  edit cursor: Cursor,
  original: Node,
  made: Node,
) -> Rival? {
  var shares_a_name = false, has_others = false
  @each_claimant(made.stamp, claimant => {
    if claimant.inode != original.stamp.inode {
      has_others = true
    } else if claimant.recorded is none {
      shares_a_name = true
    }
  })

  var rival: Rival? = @find_doubt(made.stamp).map(reason => Rival.unread(reason))
  if not has_others { return rival }

  var compared = original.stamp.inode
  @each_claimant(made.stamp, claimant => {
    if rival is some(:file(_)) or [original.stamp.inode, compared].has(claimant.inode) { return }

    // A name that they share counts for more than another file's record.
    if shares_a_name and claimant.recorded is not none { return }
    compared = claimant.inode
    may_own = claimant.may_own(migration, edit cursor, made) catch io.Error(reason) {
      rival = :unread("{reason}")
      return
    }

    if may_own { rival = :file(claimant.path) }
  })

  rival
}

fn Claimant.may_own(self, migration: Migration, edit cursor: Cursor, made: Node) -> Bool {
  // If it has lost this name since the night began, it may still have another.
  file = node.open(migration.source, @path) else return true
  if file.stamp.inode != @inode { return true }
  if @recorded is some(stamp) and not identity.may_be_same_file(stamp, file.stamp, false) {
    return false
  }

  has_crossed_as(migration, edit cursor, file, made) or node.have_same_contents(file, made)
}

// Whether `made` has a name that ferry made for `file`, on any night up to this one.
fn has_crossed_as(migration: Migration, edit cursor: Cursor, file: Node, made: Node) -> Bool {
  var has_name = false, has_copy = false, is_hidden = false
  recorded = cursor.look_up(file.stamp.inode, migration.memory, (path, was_made) => {
    if not has_name {
      has_name = file.is_at(migration.source, path) catch _ { false }
    }

    if was_made and not has_copy {
      has_copy = made.is_at(migration.destination, path) catch _ {
        is_hidden = true
        false
      }
    }
  })

  crossing = recorded else return false
  identity.may_be_same_file(crossing.source, file.stamp, has_name)
    and (has_copy or (is_hidden and made.stamp.may_be(crossing.destination)))
}
