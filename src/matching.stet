// Looks for an earlier copy of a file. It gathers the evidence, and the identity module judges it.
import ./copying { Fidelity }
import ./identity { Crossing, Difference, Evidence }
import ./ledger { Revision }
import ./migration { Migration }
import ./node { Node }

// What the operator allows.
pub data Policy {
  fidelity: Fidelity,
  may_split: Bool,  // a file whose earlier copy differs gets a second one
}

pub type EarlierCopy {
  pub node: Node,
  pub was_read: Bool,  // its stamps weren't enough to show that it has the same contents
  pub has_same_permissions: Bool,
}

pub type Match =
  | link(EarlierCopy)
  | reused      // The inode number was recorded for another file.
  | copy_again  // Its earlier copy is gone, or differs and may be parted from.

// A file should share its earlier copy, but they differ.
pub data Conflict { source: Text, destination: Text, difference: Difference }

pub Conflict is Shown {
  fn text(self) -> LogLine {
    if @difference is :permissions {
      "{@source} and its earlier copy {@destination} now have different owners or permissions"
    } else {
      "{@source} and its earlier copy {@destination} now have different contents"
    }
  }
}

// `crossing` is what `revision` has just found under the inode number of `original`.
pub fn find_copy(
  migration: Migration,
  edit revision: Revision,
  crossing: Crossing,
  original: Node,
  policy: Policy,
) -> Match {
  // Only the judge, or the operator's --loose, lets a file be linked.
  claim if succeeds and result is :link(_) {
    last identity.judge returned :link
      or (policy.fidelity is :loose and last identity.judge returned :conflict(:permissions))
  }

  // Without --loose, the copy has the file's permissions now, whatever the ledger says of it.
  claim if succeeds and result is :link(earlier) and policy.fidelity is :exact {
    any node.have_same_permissions(first, second) returned true {
      first.stamp == original.stamp and second.stamp == earlier.node.stamp
    }
  }

  // Only the operator's --split gets past any other conflict.
  claim if succeeds and result is not :link(_) and not policy.may_split {
    last identity.judge returned :reused or last identity.judge returned :copy_again
  }

  // The judge is told of this file, its record and a real comparison, and the copy that's returned
  // is the one that was judged.
  claim before identity.judge(told) {
    told.crossing == crossing
      and told.source == original.stamp
      and (told.has_same_contents is none
        or (last node.have_same_contents(first, second) returned answer
          and told.has_same_contents == answer
          and first.stamp == original.stamp
          and told.destination == second.stamp))
  }

  claim if succeeds and result is :link(earlier) {
    last identity.judge(told) returned _
      and told.destination == earlier.node.stamp
      and earlier.was_read == (told.has_same_contents is not none)
      and earlier.has_same_permissions == told.has_same_permissions
  }

  (found, has_old_name) = follow_old_names(migration, edit revision, crossing, original)
  var evidence = Evidence {
    crossing,
    source: original.stamp,
    destination: found?.stamp,
    has_old_name,
    has_same_permissions: found is some(made) and node.have_same_permissions(original, made),
    has_same_contents: none,
  }

  if identity.judge(evidence) is :compare {
    evidence.has_same_contents =
      node.have_same_contents(original, found else panic("only a copy is compared"))
  }

  match identity.judge(evidence) {
    :link => {}
    :conflict(:permissions) if policy.fidelity is :loose => {}
    :conflict(_) if policy.may_split => return :copy_again
    :conflict(difference) => fail Conflict {
      source: migration.source.name_of(original.path),
      destination: migration.destination.name_of(found?.path else panic("only a copy conflicts")),
      difference,
    }
    :copy_again => return :copy_again
    :reused => return :reused
    :compare => panic("they have been compared")
  }

  :link(EarlierCopy {
    node: take found else panic("only a copy is linked"),
    was_read: evidence.has_same_contents is not none,
    has_same_permissions: evidence.has_same_permissions,
  })
}

// Opens what the file's recorded names lead to at the destination, which is the copy that was made
// if any name still has that. Also returns whether a name that's there leads to `original` at the
// source.
fn follow_old_names(
  migration: Migration,
  edit revision: Revision,
  crossing: Crossing,
  original: Node,
) -> (Node?, Bool) {
  var found: Node? = none, has_old_name = false
  revision.each_old_name(path => {
    is_found = found is some(so_far) and so_far.stamp.may_be(crossing.destination)
    if is_found and has_old_name { return }

    candidate = node.open(migration.destination, path) else return
    is_recorded = candidate.stamp.may_be(crossing.destination)
    if node.look_up(migration.source, path) is some(at_source) {
      if at_source.is_same_file(original.metadata) {
        has_old_name = true
      } else if not is_recorded {
        return  // The name has gone to another file at both ends, however alike that is.
      }
    }

    if found is none or is_recorded { found = candidate }
  })

  (found, has_old_name)
}
