// The ledger remembers what has crossed. Its first run is a Header. Its second is sorted by the
// source's inode numbers, and has an entry for each file: a Crossing, and then the file's names.
//
// Every file has an entry, even one with a single name, since it may be given another next week.
// A name that an entry gives up is marked as former, and stays there to show that it has crossed.
// If what ferry put under a name isn't the version of its entry's copy, a note follows the name. It
// has the version that was put there, or is empty if the name was only found.
// A ledger is never changed in place. A Cursor reads it in order, and a Revision does that while it
// writes the next one.
import bytes { Bytes }
import io
import system
import ./identity { Crossing, Version }
import ./index { Marks }
import ./records
import ./tops { Top }

// Tells one store from another. A device number can't, since a reboot or a remount may change it.
pub data StoreId { inode: Int, born: Int? }

// `projects` are those that have crossed, with the latest last. Older ledgers have no `tops`.
pub data Header { store: StoreId, projects: List<Text>, tops: Map<Text, Top> = Map() }

Header is Bytes { is_saved = true }

// An older version recorded stamps that a write through a memory map might not move.
data SavedCrossing { crossing: Crossing, shows_mapped_writes: Bool = false }

SavedCrossing is Bytes { is_saved = true }

data SavedVersion { version: Version }

SavedVersion is Bytes { is_saved = true }

// No path begins with the first of these, or has the second.
const former_mark = "/"
const note_mark: u8 = 0

pub fn read_header(ledger: io.File) -> Header {
  reader = records.Reader(ledger)
  bytes.try_decode<Header>(reader.value()) else fail reader.damaged()
}

// Calls `visit` with every name that has crossed, whichever file it had.
pub fn each_crossed_name<E>(ledger: io.File, visit: fn(Str) fails E) {
  var entries = records.Reader(ledger)
  entries.next_run()
  while entries.key is some(inode) {
    entries.advance()
    entries.each_with_key(inode, name => visit(path_of(name)))
  }
}

// Calls `visit` with each name that an entry still has, and that entry's crossing.
pub fn each_recorded_name<E>(ledger: io.File, visit: fn(Str, Crossing) fails E) {
  var entries = records.Reader(ledger)
  entries.next_run()
  while entries.key is some(inode) {
    crossing = read_crossing(entries)
    entries.advance()
    entries.each_with_key(inode, name => {
      if not name.starts_with(former_mark) { visit(path_of(name), crossing) }
    })
  }
}

// Calls `visit` with each name that ferry made, and the version that it put there. An older ledger
// has no notes, so it has lost the versions of its former names and of those that --split left.
pub fn each_placed_name<E>(ledger: io.File, visit: fn(Str, Version) fails E) {
  var entries = records.Reader(ledger)
  entries.next_run()
  while entries.key is some(inode) {
    latest = read_crossing(entries).destination.version()
    entries.advance()
    entries.each_with_key(inode, name => match note_of(name) {
      none => if not name.starts_with(former_mark) { visit(path_of(name), latest) }
      some(note) => if not note.is_empty() {
        saved = bytes.try_decode<SavedVersion>(note) else fail records.Damaged { file: ledger.name }
        visit(path_of(name), saved.version)
      }
    })
  }
}

fn read_crossing(entries: records.Reader) -> Crossing {
  saved = bytes.try_decode<SavedCrossing>(entries.value()) else fail entries.damaged()
  Crossing { ..saved.crossing, is_settled: saved.crossing.is_settled and saved.shows_mapped_writes }
}

fn unmarked(name: [u8]) -> [u8] { (name.strip_prefix(former_mark) else name).cut(note_mark).0 }

fn path_of(name: [u8]) -> Text { system.decode_file_name(unmarked(name)) }

fn note_of(name: [u8]) -> [u8]? { name.cut(note_mark).1 }

fn start(take file: io.File, header: Header) -> records.Writer {
  var out = records.Writer(file)
  out.add(0, bytes.encode(header))
  out.end_run()
  out
}

// Writes a ledger with no entries to `file`, and gives the file back.
pub fn write_empty(take file: io.File, header: Header) -> io.File { start(file, header).finish() }

// Reads a ledger's entries in order, and stands at the one that was last asked for.
pub type Cursor {
  ledger: read io.File,
  first_entry: Size,
  marks: Marks? = none,  // Few cursors need these, so they're placed when one does.
  entries: records.Reader,
  forgotten: Text?,                         // a project whose names are left out
  pub readonly inode: Int? = none,          // the number that was last asked for
  pub readonly crossing: Crossing? = none,  // what that number's entry says, if it has one
  position: Size,                           // where that entry begins, or would
}

pub fn Cursor.new(ledger: io.File, take forgotten: Text? = none) -> Cursor {
  from ledger

  var entries = records.Reader(ledger)
  entries.next_run()
  position = entries.position
  Cursor { ledger, first_entry: position, entries, forgotten, position }
}

pub fn Cursor.move_to(edit self, inode: Int) {
  require @inode is none or (@inode is some(last) and last < inode)

  @entries.seek(@position)
  while @entries.key is some(key) and key < inode { @entries.advance() }
  @position = @entries.position
  @inode = inode
  @crossing = if @entries.key == inode { read_crossing(@entries) } else { none }
}

// Calls `visit` with each name that the entry still has.
pub fn Cursor.each_name<E>(edit self, visit: fn(Str) fails E) {
  @each_stored_name(name => if not name.starts_with(former_mark) { visit(path_of(name)) })
}

// Calls `visit` with each of the entry's names, with its mark and its note.
fn Cursor.each_stored_name<E>(edit self, visit: fn([u8]) fails E) {
  inode = @inode else panic("a cursor has to be moved to an entry first")
  @entries.seek(@position)
  if @entries.key == inode { @entries.advance() }
  each_remembered_name(edit @entries, inode, @forgotten, visit)
}

// Returns what any entry says, without moving to it. Calls `visit` with each of its names, and
// whether ferry made that name for the entry's file.
pub fn Cursor.look_up<E>(
  edit self,
  inode: Int,
  memory: Size,
  visit: fn(Str, Bool) fails E,
) -> Crossing? {
  if @marks is none { @marks = Marks.of(@ledger, @first_entry, memory) }
  marks = @marks else panic("they have been placed")
  var entry = try marks.find(@ledger, inode)
  crossing = read_crossing(entry)
  entry.advance()
  each_remembered_name(edit entry, inode, @forgotten, name => if not name.starts_with(former_mark) {
    visit(path_of(name), note_of(name)?.size != 0)
  })

  crossing
}

// Calls `visit` with the rest of an entry's names, apart from those in the forgotten project.
fn each_remembered_name<E>(
  edit entries: records.Reader,
  inode: Int,
  forgotten: Text?,
  visit: fn([u8]) fails E,
) {
  entries.each_with_key(inode, name => {
    if system.decode_file_name(unmarked(name).cut('/').0) != forgotten { visit(name) }
  })
}

// Copies a ledger's entries to a new file, apart from those that the caller replaces.
pub type Revision {
  pub cursor: Cursor,  // in the old ledger
  out: records.Writer,
  unwritten: Size,  // where the first old entry that's neither copied nor replaced begins
  pub readonly has_replaced: Bool = false,  // any entry
}

pub fn Revision.new(
  ledger: io.File,
  take draft: io.File,
  header: Header,
  take forgotten: Text? = none,
) -> Revision {
  from ledger

  cursor = Cursor(ledger, forgotten)
  unwritten = cursor.position
  Revision { cursor, out: start(draft, header), unwritten }
}

// Moves the cursor, and copies the entries that it passes, so that they're only read once.
pub fn Revision.move_to(edit self, inode: Int) {
  @copy_entries_before(inode)
  @cursor.position = @unwritten
  @cursor.move_to(inode)
}

fn Revision.copy_entries_before(edit self, end: Int?) {
  edit entries = @cursor.entries
  entries.seek(@unwritten)
  while entries.key is some(key) and (end is none or (end is some(inode) and key < inode)) {
    @out.add(key, entries.value())
    entries.advance()
    each_remembered_name(edit entries, key, @cursor.forgotten, name => @out.add(key, name))
  }

  @unwritten = entries.position
}

// Starts a new entry in place of the cursor's, with those of its names that `keeps` accepts. The
// others become former names.
pub fn Revision.replace<E>(edit self, crossing: Crossing, keeps: fn(Str) -> Bool fails E) {
  // Only `Revision.move_to` has moved the cursor, so no entry has been passed without being copied.
  require @cursor.position == @unwritten

  inode = @cursor.inode else panic("a revision has to be moved to an entry first")
  replaced = @cursor.crossing?.destination.version()
  @out.add(inode, bytes.encode(SavedCrossing { crossing, shows_mapped_writes: true }))
  @cursor.each_stored_name(name => {
    if name.starts_with(former_mark) { return @out.add(inode, name) }
    is_kept = keeps(path_of(name))
    var revised = concat([if is_kept { "" } else { former_mark }, name])
    version = replaced else panic("a name belongs to an entry")
    if note_of(name) is none and (not is_kept or version != crossing.destination.version()) {
      revised.push(note_mark)
      revised.extend(bytes.encode(SavedVersion { version }))
    }

    @out.add(inode, revised)
  })

  @unwritten = @cursor.entries.position
  @has_replaced = true
}

// Adds a name that ferry has made to the entry that `replace` started.
pub fn Revision.add_name(edit self, path: Str) { @add(system.raw_name_bytes(path)) }

// The same for a name that was already there, whatever it leads to.
pub fn Revision.add_found_name(edit self, path: Str) {
  @add(concat([system.raw_name_bytes(path), [note_mark]]))
}

fn Revision.add(edit self, name: [u8]) {
  @out.add(@cursor.inode else panic("an entry has to be started first"), name)
}

// Copies the remaining entries, and returns the new ledger, which isn't synced.
pub fn Revision.finish(take self) -> io.File {
  @copy_entries_before(none)
  (take @out).finish()
}
