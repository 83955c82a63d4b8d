// Checks that a file and its copy aren't edited while their project crosses. Each file is checked
// as its turn ends, before the ledger records it, and again once the project's last file has
// crossed.
import bytes { Bytes }
import ./copying { Fidelity }
import ./matching { Match }
import ./migration { Migration }
import ./node { Look, Node }

// A file as it was when it was last known to match its copy. `earlier` has the name and the look of
// a copy that it was linked to.
pub data Brought { path: Text, original: Look, earlier: (Text, Look)? }

pub Brought is Bytes

// Whether a file whose stamp has moved since it looked like `before` is still as it crossed. A
// change time also moves when another project gives the file a name or takes one away, and only
// reading it again tells that from a disguised edit.
fn is_unedited(original: Node, before: Look, made: Node) -> Bool {
  original.has_only_other_names(before) and node.have_same_contents(original, made)
}

// Fails if `original`, or the earlier copy that it was linked to, has been edited since it was
// opened.
pub fn Brought.check(migration: Migration, original: Node, made: Node, matched: Match) -> Brought {
  (source, path) = (migration.source, original.path)
  var brought = Brought { path, original: original.look(), earlier: none }
  if matched is :link(earlier) {
    if not made.has_only_other_names(earlier.node.look()) {
      fail migration.destination.error(earlier.node.path, :changed)
    }

    brought.earlier = (earlier.node.path, made.look())
  }

  if node.has_stamp(source, path, original.stamp) { return brought }
  now = node.open(source, path) else fail source.error(path, :changed)
  if not is_unedited(now, brought.original, made) { fail source.error(path, :changed) }
  Brought { ..brought, original: now.look() }
}

// Fails if either has been edited since `check`, or their permissions have come to differ. `staged`
// is the copy's name in the project that's being built.
pub fn Brought.check_again(self, migration: Migration, staged: Str, fidelity: Fidelity) {
  (source, destination) = (migration.source, migration.destination)
  var suspect = source.error(@path, :changed)
  if node.has_stamp(source, @path, @original.stamp) {
    (path, linked) = @earlier else return
    if node.has_stamp(destination, staged, linked.stamp) { return }
    suspect = destination.error(path, :changed)
  }

  now = node.open(source, @path) else fail suspect
  made = node.open(destination, staged) else fail suspect
  if @earlier is some((_, linked)) and not made.has_only_other_names(linked) { fail suspect }
  if fidelity is :exact and not node.have_same_permissions(now, made) { fail suspect }
  if not is_unedited(now, @original, made) { fail suspect }
}
