// Builds the copy of one project under the staging name, and the ledger that goes with it.
import bytes { Bytes }
import error
import file_details
import io
import system { FileTime }
import ./brought { Brought }
import ./copying
import ./handover { Handover }
import ./identity { Crossing }
import ./inventory { Groups }
import ./ledger { Cursor, Revision }
import ./matching { EarlierCopy, Match, Policy }
import ./migration { Arrival, Migration, staging_name, sync_staged }
import ./node { Node }
import ./pairing { Pairs }
import ./placed { Placed }
import ./records
import ./renewal { Renewal }
import ./sorter { Sorter }
import ./survey { CatchUp, Project, Survey }
import ./tops
import ./walk

// Each of these counts a file once, however many names it has.
pub data Counts {
  copied: Int = 0,
  added_bytes: Int = 0,
  linked: Int = 0,        // to a copy that an earlier project brought
  reused: Int = 0,        // of those copied, the new files with a recorded inode number
  copied_again: Int = 0,  // of those copied, the files that had crossed before
  inexact: Int = 0,       // files and folders that lack some of their metadata
}

pub type Staged { pub counts: Counts, pub ledger: io.File, pub arrival: Arrival }

// A folder as it was before its names were read.
data WalkedFolder { path: Text, inode: Int, changed: FileTime }

WalkedFolder is Bytes

type Transfer {
  migration: read Migration,
  survey: read Survey,
  project: read Project,
  policy: Policy,
  allowance: Size?,  // the most that it may add
  counts: Counts = Counts {},
}
  claim if @allowance is some(limit) { @counts.added_bytes <= limit }
  claim every method { @counts.added_bytes >= old @counts.added_bytes }

pub fn stage(
  migration: Migration,
  survey: Survey,
  project: Project,
  policy: Policy,
  allowance: Size?,
) -> Staged {
  claim if succeeds and allowance is some(limit) { result.counts.added_bytes <= limit }
  claim never uses copying.copy_node except [Transfer.copy_across]

  // This comes before the walk, so that a later replacement is never taken for what was copied.
  name = project.name
  top = tops.identify(migration.source, name) else fail migration.source.error(name, :missing)

  var transfer = Transfer { migration, survey, project, policy, allowance }
  (names, folders) = transfer.make_folders()

  var groups = Groups(names), revision = migration.revise_for(name, top)
  var files = records.Writer(records.scratch_file(migration.state))
  while groups.next() is some(inode) {
    files.add(inode, bytes.encode(transfer.bring_file(inode, edit groups, edit revision)))
  }

  transfer.check_files(files.finish())
  transfer.finish_folders(folders)
  draft = revision.finish()
  arrival: Arrival = if project.progress is :behind and survey.catch_up is some(catch_up) {
    :over_old_version(transfer.prepare_handover(catch_up.pairs.placed))
  } else {
    :new(name)
  }

  Staged { counts: transfer.counts, ledger: draft, arrival }
}

// The plan may be hours old, so this looks again for what would have held the project. The long
// sync comes first, to leave little time between the look and the swap.
fn Transfer.prepare_handover(self, placed: Placed) -> Handover {
  (name, destination) = (@project.name, @migration.destination)
  sync_staged(destination)
  if not @project.is_named and @migration.is_replaced(name) {
    fail @migration.source.error(name, :changed)
  }

  placed.check_none_dropped(destination, name, name, staging_name)
  handover.prepare(destination, name)
}

fn Transfer.staged_path(self, path: Str) -> Text {
  "{staging_name}{path.strip_prefix(@project.name) else panic("the walk stays in the project")}"
}

// Walks the project and makes its folders. Returns its other names, sorted by inode number, and its
// folders, each after those that are in it.
fn Transfer.make_folders(self) -> (io.File, io.File) {
  var names = Sorter(@migration.state, @migration.memory)
  var folders = records.Writer(records.scratch_file(@migration.state))
  walk.walk(@migration.source, @project.name, (found, path, metadata) => match found {
    :folder => copying.make_private_folder(@migration.destination, @staged_path(path))
    :folder_end => {
      folder = WalkedFolder { path, inode: metadata.inode, changed: metadata.changed }
      folders.add(0, bytes.encode(folder))
    }
    :leaf(_) => inventory.add(edit names, 0, path, metadata)
    :special => warn_left_out(path)
  })

  (names.finish(), folders.finish())
}

pub fn warn_left_out(path: Str) {
  Log.line("ferry: left out {path}, which is a socket or a device")
}

// Makes all the names that the project has for one file, and records them.
fn Transfer.bring_file(
  edit self,
  inode: Int,
  edit groups: Groups,
  edit revision: Revision,
) -> Brought {
  // A file is copied once at most, and only after a search found no copy that it may share.
  claim copying.copy_node.calls.size <= 1
  claim before copying.copy_node(_, _, _, _) {
    last Revision.move_to(_, sought) returned _
      and sought == inode
      and Transfer.search returned _
      and every Transfer.search returned found { found is not :link(_) }
  }

  // A name is linked to this project's first name for the file, or else to the copy that was
  // matched with it, after a check that the copy is as it was.
  claim before file_details.make_hard_link_in(_, target, _) {
    any Groups.open_first returned original { target == (old self).staged_path(original.path) }
      or any Transfer.search returned :link(earlier) {
        target == earlier.node.path
          and any Node.check_unchanged(checked, _) returned _ {
            checked.stamp == earlier.node.stamp
          }
      }
  }

  // The ledger only learns of a file after both ends have been checked for changes.
  claim before Revision.replace(_, crossing, _) {
    any node.has_stamp(_, _, stamp) returned true { stamp == crossing.source }
      or any node.have_same_contents(reread, made) returned true {
        reread.stamp.inode == crossing.source.inode and made.stamp == crossing.destination
      }
  }

  claim before Revision.replace(_, crossing, _) {
    every Transfer.search returned found {
      if found is :link(earlier) {
        any Node.has_only_other_names(made, judged) returned true {
          made.stamp == crossing.destination and judged.stamp == earlier.node.stamp
        }
      }
    }
  }

  // Stamps are judged by the time before they were taken, and not by when a long copy ends.
  claim before Clock.now() { Groups.open_first never called }

  now = Clock.now()
  original = groups.open_first(@migration.source)
  revision.move_to(inode)
  matched = @find_earlier_copy(edit revision.cursor, original)
  made = @make_names(edit groups, original, matched)
  checked = Brought.check(@migration, original, made, matched)

  @start_entry(edit revision, Crossing(original.stamp, made.stamp, now), original, matched)
  groups.each_name(name => revision.add_name(name.path))
  checked
}

// Copies the file or links to its earlier copy, under each of the group's names. Returns the copy.
fn Transfer.make_names(edit self, edit groups: Groups, original: Node, matched: Match) -> Node {
  (source, destination) = (@migration.source, @migration.destination)
  first_path = @staged_path(original.path)
  if matched is :link(earlier) {
    link_earlier_copy(destination, earlier.node, first_path)
  } else {
    @copy_across(original, first_path)
  }

  groups.each_name(name => if name.path != original.path {
    // Since the walk, the name may have gone to another file.
    if not original.is_at(source, name.path) { fail source.error(name.path, :changed) }
    file_details.make_hard_link_in(destination, first_path, @staged_path(name.path))
  })

  // Each link changes the copy's stamp, so it's taken last.
  node.open(destination, first_path) else fail destination.error(first_path, :changed)
}

// Starts the file's new entry in the ledger, with the names that it keeps from earlier projects.
fn Transfer.start_entry(
  self,
  edit revision: Revision,
  crossing: Crossing,
  original: Node,
  matched: Match,
) {
  match matched {
    :new_file => revision.replace(crossing, _ => false)
    // These names still belong to the group, or may, though they have an older copy.
    :copy_again(:by_record) if @survey.catch_up is none =>
      revision.replace(crossing, path => original.is_at(@migration.source, path) catch _ { true })
    // With --update, a file may change back, and match the copy under any of its old names.
    :link(EarlierCopy { route, .. }) | :copy_again(route) =>
      matching.record(@survey.crossed, edit revision, crossing, route)
  }
}

// Fails if a file has been edited since it was brought. If none has, then the copy is of the
// project as it was when the last one had crossed, however long this takes.
fn Transfer.check_files(self, files: io.File) {
  var reader = records.Reader(files)
  while reader.key is not none {
    file = bytes.try_decode<Brought>(reader.value()) else fail reader.damaged()
    file.check_again(@migration, @staged_path(file.path), @policy.fidelity)
    reader.advance()
  }
}

// An earlier copy is among other people's files, so it may have changed since it was opened, which
// can be hours ago if it had to be read. Its change time only shows that until the link moves it.
fn link_earlier_copy(destination: io.Folder, earlier: Node, path: Str) {
  earlier.check_unchanged(destination)
  file_details.make_hard_link_in(destination, earlier.path, path)
}

fn Transfer.find_earlier_copy(edit self, edit cursor: Cursor, original: Node) -> Match {
  matched = @search(edit cursor, original)
  match matched {
    :link(earlier) => {
      @counts.linked += 1
      if not earlier.has_same_permissions { @counts.inexact += 1 }
    }
    :new_file => if cursor.crossing is not none { @counts.reused += 1 }
    :copy_again(_) => @counts.copied_again += 1
  }

  matched
}

spec fn is_same_name(first: Node, second: Node) -> Bool {
  first.path == second.path and first.stamp == second.stamp
}

fn Transfer.search(self, edit cursor: Cursor, original: Node) -> Match {
  // A link is to the copy that was matched with the file, and there's always one if there's a
  // match.
  claim if succeeds and result is :link(earlier) {
    (any matching.find_copy returned :link(found) { is_same_name(found.node, earlier.node) })
      or any Pairs.find_copy returned some(found) { is_same_name(found.node, earlier.node) }
  }

  claim if succeeds and result is not :link(_) {
    (any matching.find_copy returned found { found is not :link(_) })
      or (Pairs.find_copy returned none
        and (Renewal.allow returned _ or CatchUp.has_seen returned true))
  }

  claim if @survey.catch_up is none { Pairs.find_copy never called }

  crossed = @survey.crossed
  catch_up = @survey.catch_up
    else return matching.find_copy(@migration, crossed, edit cursor, original, @policy)

  paired = catch_up.pairs.find_copy(@migration, edit cursor, original, @policy.fidelity)
  if take paired is some(earlier) { return :link(earlier) }

  renewal = Renewal {
    migration: @migration,
    crossed,
    placed: catch_up.pairs.placed,
    policy: @policy,
  }

  // The plan's verdict stands. Asking again could give another, as the project's names are
  // forgotten.
  if catch_up.has_seen(@survey.projects, @project.name, original.stamp.inode) {
    renewal.classify(edit cursor, original)
  } else {
    renewal.allow(edit cursor, original)
  }
}

fn Transfer.copy_across(edit self, original: Node, path: Str) {
  claim if succeeds and original.metadata.kind is :file {
    @counts.added_bytes == old @counts.added_bytes + original.metadata.size
  }

  size = inventory.counted_size(original.metadata)
  if @allowance is some(limit) and size > limit - @counts.added_bytes {
    fail error.other("it has grown since it was sized, and no longer fits the budget")
  }

  if not copying.copy_node(original, @migration.destination, path, @policy.fidelity) {
    @counts.inexact += 1
  }

  @counts.copied += 1
  @counts.added_bytes += size
}

// Gives the folders their metadata, which has to wait until nothing more will be put in them.
fn Transfer.finish_folders(edit self, folders: io.File) {
  var reader = records.Reader(folders)
  while reader.key is not none {
    walked = bytes.try_decode<WalkedFolder>(reader.value()) else fail reader.damaged()
    from = copying.open_folder(@migration.source, walked.path)
    metadata = file_details.metadata_of(from)

    // If names came or went since the walk, the copy may lack some.
    if metadata.inode != walked.inode or metadata.changed != walked.changed {
      fail from.error(:changed)
    }

    to = copying.open_folder(@migration.destination, @staged_path(walked.path))
    if not copying.copy_metadata(from, metadata, to, @policy.fidelity) { @counts.inexact += 1 }
    reader.advance()
  }
}
