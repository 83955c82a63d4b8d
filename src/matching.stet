// Looks for an earlier copy of a file. It gathers the evidence, and the identity module judges it.
import ./copying { Fidelity }
import ./identity { Crossing, Evidence, Likeness }
import ./ledger { Revision }
import ./migration { Migration }
import ./node { Node }

// What the operator allows.
pub data Policy {
  fidelity: Fidelity,
  may_split: Bool,  // a file whose earlier copy differs gets a second one
}

pub type EarlierCopy {
  pub node: Node,
  pub likeness: Likeness?,  // none if there was no need to read it
}

pub type Match =
  | link(EarlierCopy)
  | reused      // The inode number was recorded for another file.
  | copy_again  // Its earlier copy is gone, or differs and may be parted from.

// A file should share its earlier copy, but they differ.
pub data Conflict { source: Text, destination: Text, likeness: Likeness }

pub Conflict is Shown {
  fn text(self) -> LogLine {
    if @likeness is :other_permissions {
      "{@source} and its earlier copy {@destination} now have different owners or permissions"
    } else {
      "{@source} and its earlier copy {@destination} now have different contents"
    }
  }
}

// `crossing` is what `revision` has just found under the inode number of `original`.
pub fn find_copy(
  migration: Migration,
  edit revision: Revision,
  crossing: Crossing,
  original: Node,
  policy: Policy,
) -> Match {
  // Only the judge, or the operator's --loose, lets a file be linked.
  claim if succeeds and result is :link(_) {
    last identity.judge returned :link
      or (policy.fidelity is :loose and last identity.judge returned :conflict(:other_permissions))
  }

  // Without --loose, the copy has the file's permissions now, whatever the ledger says of it.
  claim if succeeds and result is :link(earlier) and policy.fidelity is :exact {
    any node.have_same_permissions(first, second) returned true {
      first.stamp == original.stamp and second.stamp == earlier.node.stamp
    }
  }

  // Only the operator's --split gets past any other conflict.
  claim if succeeds and result is not :link(_) and not policy.may_split {
    last identity.judge returned :reused or last identity.judge returned :copy_again
  }

  // The judge is told of this file, its record and a real comparison, and the copy that's returned
  // is the one that was judged.
  claim before identity.judge(told) {
    told.crossing == crossing
      and told.source == original.stamp
      and (told.likeness is none
        or (last node.compare(first, second) returned likeness
          and told.likeness == likeness
          and first.stamp == original.stamp
          and told.destination == second.stamp))
  }

  claim if succeeds and result is :link(earlier) {
    last identity.judge(told) returned _
      and told.destination == earlier.node.stamp
      and told.likeness == earlier.likeness
  }

  (found, has_old_name) = follow_old_names(migration, edit revision, crossing, original)
  var evidence = Evidence {
    crossing,
    source: original.stamp,
    destination: found?.stamp,
    has_old_name,
    likeness: none,
  }

  if identity.judge(evidence) is :compare {
    evidence.likeness = node.compare(original, found else panic("only a copy is compared"))
  }

  match identity.judge(evidence) {
    :link => {}
    :conflict(:other_permissions) if policy.fidelity is :loose => {}
    :conflict(_) if policy.may_split => return :copy_again
    :conflict(likeness) => fail Conflict {
      source: migration.source.name_of(original.path),
      destination: migration.destination.name_of(found?.path else panic("only a copy conflicts")),
      likeness,
    }
    :copy_again => return :copy_again
    :reused => return :reused
    :compare => panic("they have been compared")
  }

  :link(EarlierCopy {
    node: take found else panic("only a copy is linked"),
    likeness: evidence.likeness,
  })
}

// Opens what the file's recorded names lead to at the destination, which is the copy that was made
// if any name still has that. Also returns whether a name that's there leads to `original` at the
// source.
fn follow_old_names(
  migration: Migration,
  edit revision: Revision,
  crossing: Crossing,
  original: Node,
) -> (Node?, Bool) {
  var found: Node? = none, has_old_name = false
  revision.each_old_name(path => {
    is_found = found is some(so_far) and so_far.stamp.may_be(crossing.destination)
    if is_found and has_old_name { return }

    candidate = node.open(migration.destination, path) else return
    is_recorded = candidate.stamp.may_be(crossing.destination)
    if node.look_up(migration.source, path) is some(at_source) {
      if at_source.is_same_file(original.metadata) {
        has_old_name = true
      } else if not is_recorded {
        return  // The name has gone to another file at both ends, however alike that is.
      }
    }

    if found is none or is_recorded { found = candidate }
  })

  (found, has_old_name)
}
