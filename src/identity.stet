// Decides whether a file at the source may be linked to a copy from an earlier night.
import system { FileTime }

// What can have several names and be copied.
pub type Kind = file | symlink | pipe

// What the system says about a file at one moment. Programs can set `modified`, but not `born` or
// `changed`, which moves at every write, chmod, link and unlink.
pub data Stamp {
  kind: Kind,
  inode: Int,
  born: Int?,  // none if the file system doesn't say
  size: Int,
  modified: FileTime,
  changed: FileTime,
}

// Whether the two may be of one file: they have the same number, and no birth time says otherwise.
pub fn Stamp.may_be(self, other: Stamp) -> Bool {
  @inode == other.inode and (@born is none or other.born is none or @born == other.born)
}

// The part of a stamp that an ordinary edit changes, and that a link, a chmod or a backup doesn't.
pub data Version { kind: Kind, size: Int, modified: FileTime }

pub fn Stamp.version(self) -> Version { Version { kind: @kind, size: @size, modified: @modified } }

// A file and its copy, at a moment when they were known to have the same contents.
pub data Crossing {
  source: Stamp,
  destination: Stamp,
  // False if either had only just been written, so that it could be again with the same times.
  is_settled: Bool,
}

// How a file differs from its copy. It's `permissions` only if the contents are the same.
pub type Difference = contents | permissions

pub data Evidence {
  crossing: Crossing?,         // what was recorded under this inode number
  source: Stamp,               // the file that has the number now
  destination: Stamp?,         // the copy now, or none if it has none of its names any more
  has_old_name: Bool,          // one of the names that crossed leads to this file at the source
  is_missed: Bool,             // a crossed name is gone from the destination, and the copy with it
  has_rival: Bool,             // a link to the copy would join this file to another at the source
  has_same_permissions: Bool,  // the file and the copy do, now
  has_same_contents: Bool?,    // none unless they've been read
}

pub type Verdict =
  | link
  | new_file  // It hasn't crossed, though another file with its number may have.
  | copy_again  // The copy is gone or differs, and none of its names has to share with this file.
  | compare  // The stamps can't decide, so read both and ask again.
  | conflict(Difference)  // The names should share the copy, but it differs.
  | contested  // A link would join files that are separate at the source.
  | missing  // The copy may only have been renamed, so another could double it.

// Some file systems round their times to whole seconds, or to two.
const coarsest_tick = 2s

// Whether any change after `now` is sure to give the file another stamp.
fn Stamp.is_settled(self, now: Moment) -> Bool { @changed < FileTime.of(now - coarsest_tick) }

// Whether writing to the file or its copy after `now` is sure to move one of its recorded times.
pub spec fn shows_later_writes(crossing: Crossing, now: Moment) -> Bool {
  long_ago = FileTime.of(now - 2s)
  crossing.source.changed < long_ago
    and (crossing.destination.changed < long_ago or crossing.destination.modified < long_ago)
}

// Whether the stamps are only trusted by a time that this call has read, or was `given`.
pub spec fn was_timed(crossing: Crossing, given: Moment?) -> Bool {
  not crossing.is_settled
    or (any Clock.now() returned now { shows_later_writes(crossing, now) })
    or (given is some(then) and shows_later_writes(crossing, then))
}

// `now` is from before either file was opened.
pub fn Crossing.new(source: Stamp, destination: Stamp, now: Moment) -> Crossing {
  claim result.source == source and result.destination == destination
  claim result.is_settled == shows_later_writes(result, now)

  // Making or linking a copy changes it, so most copies can only rely on their modification time.
  has_old_time = destination.modified < FileTime.of(now - coarsest_tick)
  is_settled = source.is_settled(now) and (destination.is_settled(now) or has_old_time)
  Crossing { source, destination, is_settled }
}

// Whether the file that has a number now can be the one that was recorded with it. Without birth
// times this is only a guess, which the contents have to bear out.
pub fn may_be_same_file(then: Stamp, now: Stamp, has_recorded_name: Bool) -> Bool {
  if then.inode != now.inode or then.kind != now.kind { return false }
  if then.born is some(first) and now.born is some(second) { return first == second }
  has_recorded_name or (then.size == now.size and then.modified == now.modified)
}

spec fn is_untouched(evidence: Evidence) -> Bool {
  evidence.crossing is some(crossing)
    and crossing.is_settled
    and evidence.source == crossing.source
    and evidence.destination == crossing.destination
}

spec fn was_born_again(evidence: Evidence) -> Bool {
  evidence.crossing is some(crossing)
    and crossing.source.born is some(first)
    and evidence.source.born is some(second)
    and first != second
}

pub fn judge(evidence: Evidence) -> Verdict {
  spec now = evidence.source

  // A matching inode number never causes a link by itself, even if the contents match too. This
  // covers conflicts as well, since the operator may link in spite of one.
  claim if result is :link | :conflict(_) {
    evidence.has_old_name
      or (evidence.crossing is some(Crossing { source: then, .. })
        and then.inode == now.inode
        and ((then.born is not none and then.born == now.born) or then.modified == now.modified))
  }

  // A file with another birth time is only linked by a crossed name, and a comparison.
  claim if was_born_again(evidence) and not evidence.has_old_name { result is :new_file | :missing }
  claim if was_born_again(evidence) and result is :link | :conflict(:permissions) {
    evidence.has_same_contents == true
  }

  // Separate files never get one copy, even with --loose.
  claim if result is :link | :conflict(:permissions) { not evidence.has_rival }
  claim if result is :contested { evidence.has_rival }

  // No name gets other contents or permissions than its file has at the source.
  claim if result is :link | :conflict(:permissions) {
    evidence.has_same_contents else is_untouched(evidence)
  }

  claim if result is :link {
    evidence.destination is not none and evidence.has_same_permissions
  }

  claim if result is :conflict(:contents) { evidence.has_same_contents == false }

  // Names that share a file at the source are never quietly given separate copies.
  claim if evidence.has_old_name and evidence.destination is not none {
    result is :link | :compare | :conflict(_) | :contested
  }

  // Nor is a file whose copy has gone missing, and no other file is held for that.
  claim if evidence.is_missed {
    result is not :new_file | :copy_again
  } else {
    result is not :missing
  }

  // A file that's untouched isn't read, and one that's alike isn't held back.
  claim if is_untouched(evidence) and evidence.has_same_contents is none {
    if evidence.has_rival {
      result is :contested
    } else {
      result is :link | :conflict(:permissions)
    }
  }

  claim if result is :conflict(:permissions) { not evidence.has_same_permissions }
  claim if result is :compare {
    evidence.has_same_contents is none and evidence.destination is not none
  }

  is_recorded = evidence.crossing is some(crossing)
    and may_be_same_file(crossing.source, evidence.source, false)
  unlinked: Verdict = if evidence.is_missed {
    :missing
  } else if is_recorded {
    :copy_again
  } else {
    :new_file
  }

  if not is_recorded and not evidence.has_old_name { return unlinked }
  destination = evidence.destination else return unlinked

  // No comparison could let this one through, so it isn't read every night that it's held.
  if evidence.has_rival and evidence.has_old_name { return :contested }

  has_same_contents = evidence.has_same_contents else {
    untouched = Crossing { source: evidence.source, destination, is_settled: true }
    if evidence.crossing != untouched { return :compare }
    true
  }

  if not has_same_contents {
    return if evidence.has_old_name { :conflict(:contents) } else { unlinked }
  }

  if evidence.has_rival { return :contested }
  if evidence.has_same_permissions { :link } else { :conflict(:permissions) }
}
