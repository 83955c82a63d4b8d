// Looks for an earlier copy of a file. It gathers the evidence, and the identity module judges it.
// Callers move the ledger's cursor to the file's inode number first.
import io
import ./copying { Fidelity }
import ./crossed { Crossed }
import ./identity { Crossing, Difference, Evidence }
import ./ledger { Cursor, Revision }
import ./migration { Migration }
import ./node { Node }
import ./rivals { Rivals }
import ./walk { project_of }

// What the operator allows.
pub data Policy {
  fidelity: Fidelity,
  may_split: Bool,  // a file that can't share its earlier copy gets a second one
}

// What led to a copy: the ledger's entry for the file, or a crossed name that the entry lacks.
pub type Route = by_record | by_name

pub type EarlierCopy {
  pub node: Node,
  pub route: Route,
  pub was_read: Bool,  // its stamps weren't enough to show that it has the same contents
  pub has_same_permissions: Bool,
}

pub type Match =
  | link(EarlierCopy)
  | new_file
  | copy_again(Route)  // Its earlier copy is gone, or may be parted from.

// A file should share its earlier copy, but they differ.
pub data Conflict { source: Text, destination: Text, difference: Difference }

pub Conflict is Shown {
  fn text(self) -> LogLine {
    if @difference is :permissions {
      "{@source} and its earlier copy {@destination} now have different owners or permissions"
    } else {
      "{@source} and its earlier copy {@destination} now have different contents"
    }
  }
}

// A file can't share its earlier copy without being joined to another file.
pub data Contested { source: Text, destination: Text, rival: Text }

pub Contested is Shown {
  fn text(self) -> LogLine {
    "linking {@source} to {@destination} would join it to {@rival}, which is another file"
  }
}

// Only a part of the store that can't be read could tell whether it would be.
pub data InDoubt { source: Text, destination: Text, reason: LogLine }

pub InDoubt is Shown {
  fn text(self) -> LogLine {
    "linking {@source} to {@destination} may join it to a file that can't be read: {@reason}"
  }
}

// A file has names that weren't found, and one of them may lead to its copy.
pub data Unseen { source: Text, reason: LogLine }

pub Unseen is Shown {
  fn text(self) -> LogLine {
    "{@source} may have a name in a crossed project that can't be read: {@reason}"
  }
}

pub data Missing { source: Text, destination: Text }

pub Missing is Shown {
  fn text(self) -> LogLine {
    "{@source} has crossed, but its earlier copy {@destination} is missing"
  }
}

pub fn find_copy(
  migration: Migration,
  crossed: Crossed,
  edit cursor: Cursor,
  original: Node,
  policy: Policy,
) -> Match {
  // Only the judge, or the operator's --loose, lets a file be linked.
  claim if succeeds and result is :link(_) {
    last identity.judge returned :link
      or (policy.fidelity is :loose and last identity.judge returned :conflict(:permissions))
  }

  // Without --loose, the copy has the file's permissions now, whatever the ledger says of it.
  claim if succeeds and result is :link(earlier) and policy.fidelity is :exact {
    any node.have_same_permissions(first, second) returned true {
      first.stamp == original.stamp and second.stamp == earlier.node.stamp
    }
  }

  // No option links a file to a copy that another file at the source was found to have.
  claim if succeeds and result is :link(earlier) {
    any Rivals.find(_, _, _, file, made) returned none {
      file.stamp == original.stamp and made.stamp == earlier.node.stamp
    }
  }

  // Without --split, a file isn't given its own copy if a crossed name was found to have it, or to
  // be missing.
  claim if succeeds and result is not :link(_) and not policy.may_split {
    any follow_names returned trail {
      trail.missing is none and not (trail.has_old_name and trail.found is not none)
    }
  }

  // Only the operator's --split gets past any other conflict.
  claim if succeeds and result is not :link(_) and not policy.may_split {
    last identity.judge returned :new_file or last identity.judge returned :copy_again
  }

  // The judge is told of this file, its record and a real comparison, and the copy that's returned
  // is the one that was judged.
  claim before identity.judge(told) {
    told.crossing == (old cursor).crossing
      and told.source == original.stamp
      and (told.has_same_contents is none
        or (last node.have_same_contents(first, second) returned answer
          and told.has_same_contents == answer
          and first.stamp == original.stamp
          and told.destination == second.stamp))
  }

  claim if succeeds and result is :link(earlier) {
    last identity.judge(told) returned _
      and told.destination == earlier.node.stamp
      and earlier.was_read == (told.has_same_contents is not none)
      and earlier.has_same_permissions == told.has_same_permissions
  }

  crossing = cursor.crossing
  Trail { found, has_old_name, route, missing, unread } =
    follow_names(migration, crossed, edit cursor, original)
  if unread is some(reason) {
    if policy.may_split { return :copy_again(route) }
    fail Unseen { source: migration.source.name_of(original.path), reason: "{reason}" }
  }

  rival = if found is some(made) {
    crossed.rivals.find(migration, edit cursor, original, made)
  } else {
    none
  }

  var evidence = Evidence {
    crossing,
    source: original.stamp,
    destination: found?.stamp,
    has_old_name,
    is_missed: missing is not none,
    has_rival: rival is not none,
    has_same_permissions: found is some(made) and node.have_same_permissions(original, made),
    has_same_contents: none,
  }

  if identity.judge(evidence) is :compare {
    evidence.has_same_contents =
      node.have_same_contents(original, found else panic("only a copy is compared"))
  }

  match identity.judge(evidence) {
    :link => {}
    :conflict(:permissions) if policy.fidelity is :loose => {}
    :conflict(_) | :contested | :missing if policy.may_split => return :copy_again(route)
    :conflict(difference) => fail Conflict {
      source: migration.source.name_of(original.path),
      destination: migration.destination.name_of(found?.path else panic("only a copy conflicts")),
      difference,
    }
    :contested => {
      source = migration.source.name_of(original.path)
      destination = migration.destination.name_of(found?.path else panic("only a copy has rivals"))
      match rival else panic("only a rival contests") {
        :file(path) => fail Contested { source, destination, rival: migration.source.name_of(path) }
        :unread(reason) => fail InDoubt { source, destination, reason }
      }
    }
    :missing => fail Missing {
      source: migration.source.name_of(original.path),
      destination: migration.destination.name_of(missing else panic("only a name is missed")),
    }
    :copy_again => return :copy_again(route)
    :new_file => return :new_file
    :compare => panic("they have been compared")
  }

  :link(EarlierCopy {
    node: take found else panic("only a copy is linked"),
    route,
    was_read: evidence.has_same_contents is not none,
    has_same_permissions: evidence.has_same_permissions,
  })
}

// Where a file's crossed names lead at the destination.
pub data Trail {
  found: Node? = none,
  has_old_name: Bool = false,  // a name that's there leads to the file at the source
  route: Route = :by_record,
  missing: Text? = none,     // a crossed name that the copy may have lost
  unread: io.Error? = none,  // why it can't be told whether the file has an old name
}

// Returns `crossing`, unless that's the record of another file with the original's number.
pub fn Trail.own_record(self, crossing: Crossing?, original: Node) -> Crossing? {
  recorded = try crossing
  has_recorded_name = @has_old_name and @route is :by_record
  is_own = identity.may_be_same_file(recorded.source, original.stamp, has_recorded_name)
  if is_own { recorded } else { none }
}

pub fn is_recorded_copy(made: Node, recorded: Crossing?) -> Bool {
  recorded is some(crossing) and made.stamp.may_be(crossing.destination)
}

// A name that the file has now counts for more than a record of names that it has lost.
pub fn follow_names(
  migration: Migration,
  crossed: Crossed,
  edit cursor: Cursor,
  original: Node,
) -> Trail {
  from migration

  var trail = Trail {}, is_recorded = false
  if cursor.crossing is some(recorded) {
    by_record = follow_old_names(migration, edit cursor, original)
    is_recorded = identity.may_be_same_file(recorded.source, original.stamp, by_record.has_old_name)
    if is_recorded { trail = by_record }
  }

  if trail.has_old_name { return trail }

  var named: Node? = none, is_repeated = false
  crossed.each_name(original.stamp.inode, path => {
    if crossed.is_repeated(path) {
      if is_recorded or original.is_at(migration.source, path) { is_repeated = true }
      return
    }

    // After a split there are several copies. The latest project's first name has the one to share.
    if named is some(best) and (project_of(path) != project_of(best.path) or path > best.path) {
      return
    }

    if not original.is_at(migration.source, path) { return }
    named = node.open(migration.destination, path) else {
      trail.missing = path
      return
    }
  })

  if named is not none {
    return Trail { found: named, has_old_name: true, route: :by_name }
  }

  // The operator removed this copy on purpose, along with a project that's to be copied again.
  if is_repeated { trail.missing = none }
  trail
}

// Opens what the file's recorded names lead to at the destination, which is the copy that was made
// if any name still has that.
fn follow_old_names(migration: Migration, edit cursor: Cursor, original: Node) -> Trail {
  from migration

  crossing = cursor.crossing
  var found: Node? = none, has_old_name = false, missing: Text? = none
  var unread: io.Error? = none
  cursor.each_name(path => {
    is_found = found is some(so_far) and is_recorded_copy(so_far, crossing)
    if is_found and has_old_name { return }

    candidate = node.open(migration.destination, path) else {
      if missing is none and not is_found { missing = path }
      return
    }

    named = node.reach(migration.source, path) catch e {
      unread = e
      return
    }

    is_recorded = is_recorded_copy(candidate, crossing)
    if named is some(at_source) {
      if at_source.is_same_file(original.metadata) {
        has_old_name = true
      } else if not is_recorded {
        return  // The name has gone to another file at both ends, however alike that is.
      }
    }

    if found is none or is_recorded { found = candidate }
    if is_recorded { missing = none }
  })

  Trail { found, has_old_name, missing, unread: if has_old_name { none } else { unread } }
}

// Starts a new entry for a file, with the names that led to its earlier copy.
pub fn record(crossed: Crossed, edit revision: Revision, crossing: Crossing, route: Route) {
  claim before Revision.replace(_, recorded, _) { recorded == crossing }

  match route {
    :by_record => revision.replace(crossing, _ => true)
    :by_name => {
      revision.replace(crossing, _ => false)
      crossed.each_name(crossing.source.inode, path => {
        if not crossed.is_repeated(path) { revision.add_found_name(path) }
      })
    }
  }
}
