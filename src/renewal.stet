// Decides whether --update may make a new copy of a file that has no matching one. It may if the
// file has changed at the source. If it's the copy that has changed, the usual holds apply.
import ./crossed { Crossed }
import ./identity { Crossing }
import ./ledger { Revision }
import ./matching { Conflict, Match, Missing, Policy, Trail }
import ./migration { Migration }
import ./node { Node }
import ./placed { Edited, Placed }

pub data Renewal {
  migration: read Migration,
  crossed: read Crossed,
  placed: read Placed,
  policy: Policy,
  is_catching_up: Bool,  // the copy is for a project that's behind
}

// `crossing` is what `revision` has just found under the inode number of `original`.
pub fn Renewal.allow(self, edit revision: Revision, crossing: Crossing?, original: Node) -> Match {
  trail = matching.follow_names(@migration, @crossed, edit revision, crossing, original)
  recorded = trail.own_record(crossing, original)
  if not @policy.may_split {
    @check_not_missing(trail, recorded, original)
    if trail.has_old_name and trail.found is some(made) {
      @check_not_altered(made, recorded, original)
    }
  }

  has_crossed = recorded is not none or trail.found is not none or trail.missing is not none
  if has_crossed { :copy_again(trail.route) } else { :new_file }
}

// Whether the file is another version than the one that crossed as `path`.
fn Renewal.has_changed(self, path: Str, recorded: Crossing?, original: Node) -> Bool {
  version = original.stamp.version()
  crossing = recorded else return @placed.compare(path, version) is :other
  crossing.source.version() != version
}

fn Renewal.check_not_missing(self, trail: Trail, recorded: Crossing?, original: Node) {
  missing = trail.missing else return
  if trail.found is some(made) and matching.is_recorded_copy(made, recorded) { return }
  if @has_changed(missing, recorded, original) { return }
  fail Missing {
    source: @migration.source.name_of(original.path),
    destination: @migration.destination.name_of(missing),
  }
}

fn Renewal.check_not_altered(self, made: Node, recorded: Crossing?, original: Node) {
  if @has_changed(made.path, recorded, original) { return }
  is_edited = @placed.is_edited(made.path, made.metadata)
  is_only_copy_touched = matching.is_recorded_copy(made, recorded)
    and recorded?.source == original.stamp
    and recorded?.destination != made.stamp
  if not is_edited and not is_only_copy_touched { return }

  source = @migration.source.name_of(original.path)
  destination = @migration.destination.name_of(made.path)
  if not node.have_same_contents(original, made) {
    fail Conflict { source, destination, difference: :contents }
  }

  if is_edited and made.stamp.version() != original.stamp.version() {
    fail Edited { path: destination }
  }

  // Catching up is how a copy gets the source's permissions back.
  if @is_catching_up or @policy.fidelity is :loose { return }
  if not node.have_same_permissions(original, made) {
    fail Conflict { source, destination, difference: :permissions }
  }
}
