// Decides whether --update may make a new copy of a file that has no matching one. It may if the
// file has changed at the source. If its copy was edited or is missing, the usual holds apply.
import ./crossed { Crossed }
import ./identity { Crossing }
import ./ledger { Cursor }
import ./matching { Conflict, Match, Missing, Policy, Trail }
import ./migration { Migration }
import ./node { Node }
import ./placed { Edited, Placed }

pub data Renewal {
  migration: read Migration,
  crossed: read Crossed,
  placed: read Placed,
  policy: Policy,
}

// Fails if the file is held, and otherwise returns what its new copy counts as.
pub fn Renewal.allow(self, edit cursor: Cursor, original: Node) -> Match {
  trail = matching.follow_names(@migration, @crossed, edit cursor, original)
  recorded = trail.own_record(cursor.crossing, original)
  if not @policy.may_split {
    if trail.unread is some(reason) { fail reason }
    @check_not_missing(trail, recorded, original)
    if trail.has_old_name and trail.found is some(made) {
      @check_not_edited(made, recorded, original)
    }
  }

  new_copy(trail, recorded)
}

// Returns what the new copy counts as, for a file that has been allowed one already.
pub fn Renewal.classify(self, edit cursor: Cursor, original: Node) -> Match {
  trail = matching.follow_names(@migration, @crossed, edit cursor, original)
  new_copy(trail, trail.own_record(cursor.crossing, original))
}

fn new_copy(trail: Trail, recorded: Crossing?) -> Match {
  from constants

  if recorded is not none { return :copy_again(:by_record) }
  if trail.found is none and trail.missing is none { :new_file } else { :copy_again(:by_name) }
}

// Whether the file is another version than the one that crossed as `path`.
fn Renewal.has_changed(self, path: Str, recorded: Crossing?, original: Node) -> Bool {
  version = original.stamp.version()
  crossing = recorded else return @placed.compare(path, version) is :other
  crossing.source.version() != version
}

fn Renewal.check_not_missing(self, trail: Trail, recorded: Crossing?, original: Node) {
  missing = trail.missing else return
  if trail.found is some(made) and matching.is_recorded_copy(made, recorded) { return }
  if @has_changed(missing, recorded, original) { return }
  fail Missing {
    source: @migration.source.name_of(original.path),
    destination: @migration.destination.name_of(missing),
  }
}

fn Renewal.check_not_edited(self, made: Node, recorded: Crossing?, original: Node) {
  if @has_changed(made.path, recorded, original) { return }
  is_edited = @placed.is_edited(made.path, made.metadata)

  // This finds an edit that kept the size and the time.
  is_only_copy_touched = matching.is_recorded_copy(made, recorded)
    and recorded?.source == original.stamp
    and recorded?.destination != made.stamp
  if not is_edited and not is_only_copy_touched { return }

  source = @migration.source.name_of(original.path)
  destination = @migration.destination.name_of(made.path)
  if not node.have_same_contents(original, made) {
    fail Conflict { source, destination, difference: :contents }
  }

  if is_edited { fail Edited { path: destination } }
}
