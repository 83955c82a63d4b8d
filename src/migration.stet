// The two ends of a migration, and the state that's kept at the destination.
//
// A project is built under `staging_name`, and arrives in three durable steps:
// 1. The draft of the ledger that lists it becomes the next ledger.
// 2. The staged project gets its real name. This is the step that decides.
// 3. The next ledger becomes the ledger.
// A run that finds a next ledger takes the third step if the second was taken, and else undoes the
// first. For a project that's catching up, the second step is a Handover.
import error
import file_details
import io
import system { FileTime }
import ./handover { Handover }
import ./identity { Crossing, Version }
import ./ledger { Cursor, Header, Revision, StoreId }
import ./node
import ./records
import ./tops { Top }
import ./walk

pub const state_name = ".ferry"

// This is beside the projects, because only root can move a read-only folder to another parent.
pub const staging_name = ".ferry-partial"

// Names at the top of a store that aren't projects.
const reserved_names: List<Text> = [state_name, staging_name, "lost+found"]

const ledger_name = "ledger"
const next_ledger_name = "ledger.next"
const draft_name = "ledger.draft"
const handover_name = "handover"

// Only one run at a time has a Migration for a destination.
pub type Migration {
  pub readonly source: io.Folder,
  pub readonly destination: io.Folder,
  pub readonly state: io.Folder,
  pub readonly memory: Size,
  header: Header,
  ledger: io.File,
  lock: io.File,
  pub readonly arrived: Set<Text> = Set(),     // the projects that this run has put in place
  pub readonly kept: Map<Text, Text> = Map(),  // where it has kept their old versions
}

pub fn Migration.open(
  source_path: Path,
  destination_path: Path,
  memory: Size,
  skipped: Set<Text>,
) -> Migration {
  source = io.Folder.open_to_read(source_path)
  destination = io.Folder.open_to_edit(destination_path)
  if io.is_within(source_path, destination_path) or io.is_within(destination_path, source_path) {
    fail error.other("the source and the destination overlap")
  }

  destination.make_folders(state_name, mode: 0o700)
  state = destination.subfolder(state_name)

  // A lock on a file holds across the machines that share a disk, and one on a folder may not.
  lock = state.open_to_write("lock", mode: 0o600, durable: false)
  lock.lock(wait: 0s) catch io.Error { reason: :busy, .. } {
    fail error.other("another run is using this destination")
  }

  recover(destination, state)

  store = identify(source)
  if not state.exists(ledger_name) {
    install(
      state,
      ledger.write_empty(new_draft(state), Header { store, projects: [] }),
      ledger_name,
    )
  }

  file = state.open(ledger_name)
  header = ledger.read_header(file)
  var migration = Migration {
    source,
    destination,
    state,
    memory,
    header: Header { ..header, store },
    ledger: file,
    lock,
  }

  migration.check_ledger_applies(header.store, skipped)
  migration.learn_tops()
  migration
}

fn identify(source: io.Folder) -> StoreId {
  born = node.birth_time(source.handle) catch reason { fail source.error("", reason) }
  StoreId { inode: file_details.metadata_of(source).inode, born }
}

// With the wrong ledger or a lost one, every shared file would quietly cross a second time.
fn Migration.check_ledger_applies(self, recorded: StoreId, skipped: Set<Text>) {
  if @header.projects.is_empty() {
    for project in @projects() {
      if skipped.has(project) and not @may_have_brought_links(project) { continue }
      if @destination.exists(project) {
        fail error.other(
          "the destination already has {project}, and no ledger that says how it got there"
        )
      }
    }

    return
  }

  is_younger =
    recorded.born is some(first) and @header.store.born is some(second) and first != second
  if recorded.inode != @header.store.inode or is_younger {
    fail error.other("the destination's ledger is for another source")
  }
}

// Whether one of the project's hard-linked files may have its name at the destination too.
fn Migration.may_have_brought_links(self, project: Str) -> Bool {
  var has_copy = false
  {
    if not @destination.exists(project) { return false }
    walk.walk(@source, project, (found, path, original) => if found is :leaf(_) {
      if original.links > 1 and node.look_up_leaf(@destination, path) is not none {
        has_copy = true
      }
    })
  } catch _ {
    return true
  }

  has_copy
}

// An older ledger doesn't identify its projects, so those that have their names now are taken to be
// the ones that crossed.
fn Migration.learn_tops(edit self) {
  known = @header.tops.size
  for project in @header.projects.filter(name => not @header.tops.has(name)) {
    found = tops.identify(@source, project) catch _ { none }  // The next night tries again.
    if found is some(top) { @header.tops[project] = top }
  }

  if @header.tops.size > known {
    draft = @revise().finish()
    @replace_ledger(draft)
  }
}

// Returns the names at the top of the source, sorted.
pub fn Migration.projects(self) -> List<Text> {
  @source.list_names().filter(name => not reserved_names.has(name))
}

pub fn Migration.has_crossed(self, project: Str) -> Bool { @header.projects.has(project) }

// Returns those that have crossed and are still at the source, with the latest last.
pub fn Migration.crossed_projects(self) -> List<Text> {
  at_source = Set.of(@projects())
  @header.projects.filter(name => at_source.has(name))
}

pub fn Migration.read_ledger(self) -> Cursor { Cursor(@ledger) }

pub fn Migration.each_crossed_name<E>(self, visit: fn(Str) fails E) {
  ledger.each_crossed_name(@ledger, visit)
}

pub fn Migration.each_recorded_name<E>(self, visit: fn(Str, Crossing) fails E) {
  ledger.each_recorded_name(@ledger, visit)
}

pub fn Migration.each_placed_name<E>(self, visit: fn(Str, Version) fails E) {
  ledger.each_placed_name(@ledger, visit)
}

pub fn Migration.check_not_replaced(self, project: Str) {
  crossed = @header.tops.get(project) else return
  tops.check_not_replaced(@source, @destination, project, crossed) catch io.Error(failure) {
    if @source.exists(project) { fail failure }  // It may be deleted at any time.
  }
}

pub fn Migration.is_replaced(self, project: Str) -> Bool {
  @header.tops.get(project) is some(crossed) and tops.is_replaced(@source, project, crossed)
}

// Returns what becomes of a modification time at the destination, whose disk may round it.
pub fn Migration.time_as_kept(self, modified: FileTime) -> FileTime {
  trial = records.scratch_file(@state) catch e {
    // The night goes on after this, and a name that was left behind would stop its next scratch
    // file.
    @state.remove(records.scratch_name, durable: false)
    fail e
  }

  file_details.set_metadata(trial, modified: modified)
  file_details.metadata_of(trial).modified
}

fn new_draft(state: io.Folder) -> io.File { state.create_new(draft_name, none, mode: 0o600) }

fn install(state: io.Folder, draft: io.File, name: Str) {
  draft.sync()
  state.rename(draft_name, name)
}

// Starts a ledger that lists the same projects.
pub fn Migration.revise(self) -> Revision { Revision(@ledger, new_draft(@state), @header) }

// Puts the ledger from `revise` in place.
pub fn Migration.replace_ledger(edit self, take draft: io.File) {
  install(@state, draft, ledger_name)
  @ledger = @state.open(ledger_name)
}

// Drops the ledger from `revise`.
pub fn Migration.discard_draft(self) { @state.remove(draft_name, durable: false) }

// Starts the ledger that will apply once `project` has arrived. If it has crossed before, its old
// names are forgotten, since they may now be given to other files.
pub fn Migration.revise_for(self, project: Str, top: Top) -> Revision {
  var header = copy @header
  header.projects = header.projects.filter(name => name != project) + [Text(project)]
  header.tops[project] = top
  Revision(@ledger, new_draft(@state), header, forgotten: project)
}

// How a staged project gets its name.
pub type Arrival = new(project: Text) | over_old_version(Handover)

pub fn Arrival.project(self) -> Str {
  match self {
    :new(project) => project
    :over_old_version(swap) => swap.project
  }
}

spec fn was_installed(name: Str) -> Bool {
  any io.Folder.rename(_, _, to, durable) returned _ { to == name and durable }
}

// The staged project has been synced, and so has the ledger that lists it.
spec fn is_ready_to_arrive() -> Bool {
  (FileControl.sync_filesystem returned :done or walk.walk returned _)
    and io.File.sync returned _
    and was_installed(next_ledger_name)
}

// Puts the staged project in place, with the ledger from `revise_for`. Returns false if something
// else has taken a new project's name, or an old version can't be moved. If this fails, only the
// next run can tell whether the project arrived.
pub fn Migration.publish(edit self, arrival: Arrival, take draft: io.File) -> Bool {
  claim if succeeds and arrival is :new(_) { result == (io.Folder.rename_new returned _) }
  claim before io.Folder.rename_new(_, _, _, _) { is_ready_to_arrive() }

  // An old version only moves if that was asked for, and once the next run could finish the job.
  claim before Handover.exchange(swap, _) {
    arrival == :over_old_version(swap) and is_ready_to_arrive() and was_installed(handover_name)
  }

  // The only renames that may replace a name are of ferry's own files, and the ledger's comes last.
  claim before io.Folder.rename(_, _, to, _) {
    to == next_ledger_name or match arrival {
      :new(project) => to == ledger_name
        and any io.Folder.rename_new(_, _, name, durable) returned _ { name == project and durable }
      :over_old_version(_) =>
        to == handover_name or (to == ledger_name and Handover.finish returned _)
    }
  }

  sync_staged(@destination)
  install(@state, draft, next_ledger_name)
  has_name = match arrival {
    :new(project) => @rename_staged(project)
    :over_old_version(swap) => @swap_staged(swap)
  }

  if not has_name {
    @state.remove(next_ledger_name)
    return false
  }

  @adopt_next_ledger()
  @arrived.add(arrival.project())
  if arrival is :over_old_version(swap) { @kept[swap.project] = swap.kept_path() }
  true
}

// Returns false if something else has taken the project's name.
fn Migration.rename_staged(self, project: Str) -> Bool {
  @destination.rename_new(staging_name, project) catch e {
    // On NFS, a request that's sent again may find the name that it made itself.
    is_taken = e.reason is :exists | :not_empty | :not_folder
    if not is_taken or has_arrived(@destination, project) { fail e }
    return false
  }

  true
}

// Returns false if the old version can't be moved.
fn Migration.swap_staged(self, swap: Handover) -> Bool {
  install(@state, swap.write(new_draft(@state)), handover_name)
  swap.exchange(@destination) catch e {
    is_refused = e.reason is :busy | :denied | :exists | :not_empty | :not_folder
    if not is_refused or not swap.is_staged(@destination) { fail e }
  }

  finish_handover(@destination, @state, swap)
  has_arrived(@destination, swap.project)
}

fn finish_handover(destination: io.Folder, state: io.Folder, swap: Handover) {
  swap.finish(destination)
  state.remove(handover_name)
}

fn Migration.adopt_next_ledger(edit self) {
  @state.rename(next_ledger_name, ledger_name)
  @ledger = @state.open(ledger_name)
  @header = ledger.read_header(@ledger)
}

// The library's `sync_tree` does this too, but holds all of a folder's names in memory.
pub fn sync_staged(destination: io.Folder) {
  match FileControl.sync_filesystem(destination.handle) {
    :done => {}
    :failed(:invalid) => walk.walk(destination, staging_name, (found, path, _) => {
      if found is :folder_end | :leaf(:file) { destination.sync(path) }
    })
    :failed(reason) => fail destination.error("", reason)
    :timed_out | :canceled | :malformed => fail NoAnswer {}
  }
}

// Removes the draft of a ledger, and what was built for a project that won't be published.
pub fn Migration.discard_work(self) { remove_unfinished(@destination, @state) }

fn recover(destination: io.Folder, state: io.Folder) {
  // What has the staging name isn't discarded while it may be a project's old version.
  claim before remove_unfinished(_, _) {
    Handover.finish returned _
      or any io.Folder.exists(_, name) returned false { name == handover_name }
  }

  // An earlier run may have ended between a rename and its sync.
  destination.sync()
  state.sync()

  if state.exists(handover_name) {
    finish_handover(destination, state, handover.load(state.open(handover_name)))
  }

  if state.exists(next_ledger_name) {
    next = ledger.read_header(state.open(next_ledger_name))
    if next.projects.last() is some(project) and has_arrived(destination, project) {
      state.rename(next_ledger_name, ledger_name)
    } else {
      state.remove(next_ledger_name)
    }
  }

  remove_unfinished(destination, state)
}

// On NFS a file is renamed by a link and an unlink, so for a moment it has both names.
fn has_arrived(destination: io.Folder, project: Str) -> Bool {
  arrived = destination.stat(project) else return false
  staged = destination.stat(staging_name) else return true
  staged.is_same_file(arrived)
}

fn remove_unfinished(destination: io.Folder, state: io.Folder) {
  state.remove(draft_name, durable: false)
  state.remove(records.scratch_name, durable: false)
  if not destination.exists(staging_name) { return }

  walk.walk(destination, staging_name, (found, path, _) => match found {
    :folder => file_details.set_metadata(destination, path, mode: 0o700)  // It may be read-only.
    :folder_end | :leaf(_) | :special => destination.remove(path, durable: false)
  })
}
