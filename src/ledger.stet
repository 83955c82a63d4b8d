// The ledger remembers what has crossed. Its first run is a Header. Its second is sorted by the
// source's inode numbers, and has an entry for each file: a Crossing, and then the file's names.
//
// Every file has an entry, even one with a single name, since it may be given another next week.
// A name that an entry gives up is marked as former, and stays there to show that it has crossed.
// If what ferry put under a name isn't the version of its entry's copy, a note follows the name. It
// has the version that was put there, or is empty if the name was only found.
// A ledger is never changed in place. A Revision reads it once, in order, and writes the next one.
import bytes { Bytes }
import io
import system
import ./identity { Crossing, Version }
import ./index { Marks }
import ./records
import ./tops { Top }

// Tells one store from another. A device number can't, since a reboot or a remount may change it.
pub data StoreId { inode: Int, born: Int? }

// `projects` are those that have crossed, with the latest last. Older ledgers have no `tops`.
pub data Header { store: StoreId, projects: List<Text>, tops: Map<Text, Top> = Map() }

Header is Bytes { is_saved = true }

// An older version recorded stamps that a write through a memory map might not move.
data SavedCrossing { crossing: Crossing, shows_mapped_writes: Bool = false }

SavedCrossing is Bytes { is_saved = true }

data SavedVersion { version: Version }

SavedVersion is Bytes { is_saved = true }

// No path begins with the first of these, or has the second.
const former_mark = "/"
const note_mark: u8 = 0

pub fn read_header(ledger: io.File) -> Header {
  reader = records.Reader(ledger)
  bytes.try_decode<Header>(reader.value()) else fail reader.damaged()
}

// Calls `visit` with every name that has crossed, whichever file it had.
pub fn each_crossed_name<E>(ledger: io.File, visit: fn(Str) fails E) {
  var entries = records.Reader(ledger)
  entries.next_run()
  while entries.key is some(inode) {
    entries.advance()
    entries.each_with_key(inode, name => visit(path_of(name)))
  }
}

// Calls `visit` with each name that an entry still has, and that entry's crossing.
pub fn each_recorded_name<E>(ledger: io.File, visit: fn(Str, Crossing) fails E) {
  var entries = records.Reader(ledger)
  entries.next_run()
  while entries.key is some(inode) {
    crossing = read_crossing(entries)
    entries.advance()
    entries.each_with_key(inode, name => {
      if not name.starts_with(former_mark) { visit(path_of(name), crossing) }
    })
  }
}

// Calls `visit` with each name that ferry made, and the version that it put there. An older ledger
// has no notes, so it has lost the versions of its former names and of those that --split left.
pub fn each_placed_name<E>(ledger: io.File, visit: fn(Str, Version) fails E) {
  var entries = records.Reader(ledger)
  entries.next_run()
  while entries.key is some(inode) {
    latest = read_crossing(entries).destination.version()
    entries.advance()
    entries.each_with_key(inode, name => match note_of(name) {
      none => if not name.starts_with(former_mark) { visit(path_of(name), latest) }
      some(note) => if not note.is_empty() {
        saved = bytes.try_decode<SavedVersion>(note) else fail records.Damaged { file: ledger.name }
        visit(path_of(name), saved.version)
      }
    })
  }
}

fn read_crossing(entries: records.Reader) -> Crossing {
  saved = bytes.try_decode<SavedCrossing>(entries.value()) else fail entries.damaged()
  Crossing { ..saved.crossing, is_settled: saved.crossing.is_settled and saved.shows_mapped_writes }
}

fn unmarked(name: [u8]) -> [u8] { (name.strip_prefix(former_mark) else name).cut(note_mark).0 }

fn path_of(name: [u8]) -> Text { system.decode_file_name(unmarked(name)) }

fn note_of(name: [u8]) -> [u8]? { name.cut(note_mark).1 }

fn start(take file: io.File, header: Header) -> records.Writer {
  var out = records.Writer(file)
  out.add(0, bytes.encode(header))
  out.end_run()
  out
}

// Writes a ledger with no entries to `file`, and gives the file back.
pub fn write_empty(take file: io.File, header: Header) -> io.File { start(file, header).finish() }

// Copies a ledger's entries to a new file, and stops at those that the caller asks for.
pub type Revision {
  ledger: read io.File,
  first_entry: Size,
  marks: Marks? = none,  // Few revisions need these, so they're placed when one does.
  old_entries: records.Reader,
  out: records.Writer,
  forgotten: Text?,  // a project whose old names are left out
  unwritten: Size,  // where the first old entry that's neither copied nor replaced begins
  pub readonly inode: Int? = none,  // the number that was last asked for
  found: Version? = none,  // the version of the copy in that number's entry
}

pub fn Revision.new(
  ledger: io.File,
  take draft: io.File,
  header: Header,
  take forgotten: Text? = none,
) -> Revision {
  from ledger

  var old_entries = records.Reader(ledger)
  old_entries.next_run()
  unwritten = old_entries.position
  Revision {
    ledger,
    first_entry: unwritten,
    old_entries,
    out: start(draft, header),
    forgotten,
    unwritten,
  }
}

// Moves to this number's entry, and returns what it says, if there is one.
pub fn Revision.find(edit self, inode: Int) -> Crossing? {
  require @inode is none or (@inode is some(last) and last < inode)

  @copy_entries_before(inode)
  @inode = inode
  @found = none
  if @old_entries.key != inode { return none }
  crossing = read_crossing(@old_entries)
  @found = crossing.destination.version()
  crossing
}

// Returns what any old entry says, without moving to it. Calls `visit` with each of its names, and
// whether ferry made that name for the entry's file.
pub fn Revision.look_up<E>(
  edit self,
  inode: Int,
  memory: Size,
  visit: fn(Str, Bool) fails E,
) -> Crossing? {
  if @marks is none { @marks = Marks.of(@ledger, @first_entry, memory) }
  marks = @marks else panic("they have been placed")
  var entry = try marks.find(@ledger, inode)
  crossing = read_crossing(entry)
  entry.advance()
  each_name(edit entry, inode, @forgotten, name => if not name.starts_with(former_mark) {
    visit(path_of(name), note_of(name)?.size != 0)
  })

  crossing
}

fn Revision.copy_entries_before(edit self, end: Int?) {
  @old_entries.seek(@unwritten)
  while @old_entries.key is some(key) and (end is none or (end is some(inode) and key < inode)) {
    @out.add(key, @old_entries.value())
    @old_entries.advance()
    each_name(edit @old_entries, key, @forgotten, name => @out.add(key, name))
  }

  @unwritten = @old_entries.position
}

// Calls `visit` with the rest of an entry's names, apart from those in the forgotten project.
fn each_name<E>(
  edit entries: records.Reader,
  inode: Int,
  forgotten: Text?,
  visit: fn([u8]) fails E,
) {
  entries.each_with_key(inode, name => {
    if system.decode_file_name(unmarked(name).cut('/').0) != forgotten { visit(name) }
  })
}

// Moves to the first name in the entry that was asked for, and returns its inode number.
fn Revision.rewind_to_names(edit self) -> Int {
  inode = @inode else panic("an entry has to be found first")
  @old_entries.seek(@unwritten)
  if @old_entries.key == inode { @old_entries.advance() }
  inode
}

// Calls `visit` with each name in the entry that was found, until that's replaced.
pub fn Revision.each_old_name<E>(edit self, visit: fn(Str) fails E) {
  inode = @rewind_to_names()
  each_name(edit @old_entries, inode, @forgotten, name => {
    if not name.starts_with(former_mark) { visit(path_of(name)) }
  })
}

// Starts a new entry for the number that was asked for, with those of its old names that `keeps`
// accepts. The others become former names.
pub fn Revision.replace<E>(edit self, crossing: Crossing, keeps: fn(Str) -> Bool fails E) {
  inode = @rewind_to_names()
  @out.add(inode, bytes.encode(SavedCrossing { crossing, shows_mapped_writes: true }))
  each_name(edit @old_entries, inode, @forgotten, name => {
    if name.starts_with(former_mark) { return @out.add(inode, name) }
    is_kept = keeps(path_of(name))
    var revised = concat([if is_kept { "" } else { former_mark }, name])
    version = @found else panic("a name belongs to an entry")
    if note_of(name) is none and (not is_kept or version != crossing.destination.version()) {
      revised.push(note_mark)
      revised.extend(bytes.encode(SavedVersion { version }))
    }

    @out.add(inode, revised)
  })

  @unwritten = @old_entries.position
}

// Adds a name that ferry has made to the entry that `replace` started.
pub fn Revision.add_name(edit self, path: Str) { @add(system.raw_name_bytes(path)) }

// The same for a name that was already there, whatever it leads to.
pub fn Revision.add_found_name(edit self, path: Str) {
  @add(concat([system.raw_name_bytes(path), [note_mark]]))
}

fn Revision.add(edit self, name: [u8]) {
  @out.add(@inode else panic("an entry has to be started first"), name)
}

// Copies the remaining entries, and returns the new ledger, which isn't synced.
pub fn Revision.finish(take self) -> io.File {
  @copy_entries_before(none)
  (take @out).finish()
}
