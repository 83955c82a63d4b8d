// Judges whether a link to a copy would join a file to another that's separate at the source.
import bytes { Bytes }
import file_details
import io
import system
import unix { Metadata }
import ./identity { Crossing, Stamp }
import ./index { Index }
import ./ledger { Cursor }
import ./migration { Migration }
import ./node { Node }
import ./sorter { Sorter }

// A file at the source whose copy a file at the destination may be. `recorded` is none if they both
// have the name `path`. Otherwise the ledger ties the copy to a file with that stamp.
data Claimant { inode: Int, path: Text, recorded: Stamp? }

Claimant is Bytes

// Both indexes go by the destination's inode numbers.
pub type Rivals {
  claimants: Index,
  doubts: Index,  // why a copy may have other claimants
}

pub type RivalWriter {
  migration: read Migration,
  device: Int,  // the destination's
  claimants: Sorter,
  doubts: Sorter,
}

pub fn RivalWriter.new(migration: Migration) -> RivalWriter {
  RivalWriter {
    migration,
    device: file_details.metadata_of(migration.destination).device,
    claimants: Sorter(migration.state, migration.memory / 2),
    doubts: Sorter(migration.state, migration.memory / 8),
  }
}

// Adds the file with the number `inode`, which has the same name as `made`.
pub fn RivalWriter.add_by_name(edit self, made: Metadata, inode: Int, path: Str) {
  if made.device == @device { @add_by_number(made.inode, inode, path) }
}

// The same, where only the copy's number is known.
pub fn RivalWriter.add_by_number(edit self, made: Int, inode: Int, path: Str) {
  @claimants.add(made, bytes.encode(Claimant { inode, path, recorded: none }))
}

// Adds the file that has the name `path`, for each copy that the cursor's entry leads to.
pub fn RivalWriter.add_by_record(edit self, edit cursor: Cursor, path: Str) {
  from constants

  crossing = cursor.crossing else return
  claimant = Claimant { inode: crossing.source.inode, path, recorded: crossing.source }
  var last: Int? = none
  cursor.each_name(name => {
    made = (node.look_up_leaf(@migration.destination, name) catch _ { none }) else return
    if made.inode != last and made.device == @device {
      @claimants.add(made.inode, bytes.encode(claimant))
    }

    last = made.inode
  })
}

pub fn RivalWriter.add_doubt(edit self, made: Int, reason: Str) { @doubts.add(made, reason) }

pub fn RivalWriter.finish(take self) -> Rivals {
  Rivals {
    claimants: Index((take @claimants).finish(), @migration.memory),
    doubts: Index((take @doubts).finish(), @migration.memory),
  }
}

fn Rivals.each_claimant<E>(self, made: Stamp, visit: fn(Claimant) fails E) {
  @claimants.each_with_key(made.inode, value => {
    visit(bytes.try_decode<Claimant>(value) else fail @claimants.damaged())
  })
}

// Whether another file than the recorded one has a name or a record that leads to its copy.
pub fn Rivals.is_disputed(self, recorded: Crossing) -> Bool {
  var is_disputed = false
  @each_claimant(recorded.destination, claimant => {
    if claimant.inode != recorded.source.inode { is_disputed = true }
  })

  is_disputed
}

// Returns why another file at the source may have one of this copy's names, unseen.
pub fn Rivals.find_doubt(self, made: Stamp) -> LogLine? {
  var doubt: LogLine? = none
  @doubts.each_with_key(made.inode, reason => if doubt is none {
    doubt = system.unquoted_line(reason.utf8() else fail @doubts.damaged())
  })

  doubt
}

// A name of another file at the source, or why there may be one.
pub type Rival = file(Text) | unread(LogLine)

// Returns what `original` would or might be joined to by a link to `made`. A name whose file has
// other contents now is only out of date, unless that very file crossed as `made`.
pub fn Rivals.find(
  self,
  migration: Migration,
  edit cursor: Cursor,
  original: Node,
  made: Node,
) -> Rival? {
  var shares_a_name = false, has_others = false
  @each_claimant(made.stamp, claimant => {
    if claimant.inode != original.stamp.inode {
      has_others = true
    } else if claimant.recorded is none {
      shares_a_name = true
    }
  })

  var rival: Rival? = @find_doubt(made.stamp).map(reason => Rival.unread(reason))
  if not has_others { return rival }

  var compared = original.stamp.inode
  @each_claimant(made.stamp, claimant => {
    if rival is some(:file(_)) or [original.stamp.inode, compared].has(claimant.inode) { return }

    // A name that they share counts for more than another file's record.
    if shares_a_name and claimant.recorded is not none { return }
    compared = claimant.inode
    may_own = claimant.may_own(migration, edit cursor, made) catch io.Error(reason) {
      rival = :unread("{reason}")
      return
    }

    if may_own { rival = :file(claimant.path) }
  })

  rival
}

fn Claimant.may_own(self, migration: Migration, edit cursor: Cursor, made: Node) -> Bool {
  // If it has lost this name since the night began, it may still have another.
  file = node.open(migration.source, @path) else return true
  if file.stamp.inode != @inode { return true }
  if @recorded is some(stamp) and not identity.may_be_same_file(stamp, file.stamp, false) {
    return false
  }

  has_crossed_as(migration, edit cursor, file, made) or node.have_same_contents(file, made)
}

// Whether `made` has a name that ferry made for `file`, on any night up to this one.
fn has_crossed_as(migration: Migration, edit cursor: Cursor, file: Node, made: Node) -> Bool {
  var has_name = false, has_copy = false, is_hidden = false
  recorded = cursor.look_up(file.stamp.inode, migration.memory, (path, was_made) => {
    if not has_name {
      has_name = file.is_at(migration.source, path) catch _ { false }
    }

    if was_made and not has_copy {
      has_copy = made.is_at(migration.destination, path) catch _ {
        is_hidden = true
        false
      }
    }
  })

  crossing = recorded else return false
  identity.may_be_same_file(crossing.source, file.stamp, has_name)
    and (has_copy or (is_hidden and made.stamp.may_be(crossing.destination)))
}
