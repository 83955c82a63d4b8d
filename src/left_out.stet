// Records the copies that a skipped or held project may need later. After a restore, only a crossed
// name leads to those, and it may be deleted before that project's turn.
//
// Such a project may be huge or unreadable, so it isn't walked. Its shared files are among those
// that have more names than have crossed.
import io
import ./crossed { Crossed }
import ./identity { Crossing, was_timed }
import ./inventory { Groups }
import ./ledger { Cursor, Revision }
import ./matching { Policy, Route }
import ./migration { Migration }
import ./node
import ./records

// `surveyed` is an inventory of the files that have been seen to already.
pub fn record_copies(
  edit migration: Migration,
  crossed: Crossed,
  surveyed: io.File,
  policy: Policy,
  catches_up: Bool,
) {
  claim before Revision.replace(_, fresh, _) { was_timed(fresh, none) }

  var groups = Groups(surveyed), revision = migration.revise()
  var next = groups.next()
  crossed.each_partly_crossed((inode, path) => {
    while next is some(passed) and passed < inode { next = groups.next() }
    if next == inode { return }

    // The project is held for any trouble when its turn comes.
    revision.move_to(inode)
    found = find_unrecorded(
      migration,
      crossed,
      edit revision.cursor,
      path,
      policy,
      catches_up,
    ) catch e {
      if e is records.Damaged(damage) { fail damage }
      none
    }

    (fresh, route) = found else return
    matching.record(crossed, edit revision, fresh, route)
  })

  if revision.has_replaced {
    migration.replace_ledger(revision.finish())
  } else {
    migration.discard_draft()
  }
}

// Returns the file's copy, unless the ledger would lead to it without the crossed names.
fn find_unrecorded(
  migration: Migration,
  crossed: Crossed,
  edit cursor: Cursor,
  path: Str,
  policy: Policy,
  catches_up: Bool,
) -> (Crossing, Route)? {
  // Stamps are judged by the time before they were taken, and not by when a long comparison ends.
  claim before Clock.now() { node.open never called }
  claim if succeeds and result is some((fresh, _)) { was_timed(fresh, none) }

  now = Clock.now()
  original = try node.open(migration.source, path)
  if original.stamp.inode != cursor.inode { return none }

  trail = matching.follow_names(migration, crossed, edit cursor, original)
  is_recorded = cursor.crossing is some(recorded)
    and identity.may_be_same_file(recorded.source, original.stamp, false)
  if is_recorded and trail.route is :by_record { return none }

  matched = matching.find_copy(migration, crossed, edit cursor, original, policy)
  :link(earlier) = matched else return none
  fresh = Crossing(original.stamp, earlier.node.stamp, now)

  // With --update, only the bids may choose among the files that could have one copy.
  if catches_up and crossed.rivals.is_disputed(fresh) { return none }
  (fresh, earlier.route)
}
