// Finds the bytes that the remaining projects have yet to bring across, and which of them share
// each.
import bytes
import error
import io
import ./behind
import ./crossed { Crossed }
import ./examiner { Examiner }
import ./gathering
import ./identity { was_timed }
import ./index { Index }
import ./inventory { Groups }
import ./ledger { Revision }
import ./left_out
import ./matching { Policy }
import ./migration { Migration }
import ./pairing { Pairs }
import ./records
import ./shares { ShareWriter, Shares }
import ./sizing { Tally, size_of, size_with }
import ./sorter { Sorter }
import ./walk

// With --update, a project that has crossed is `across` until it's found to be `behind`.
pub type Progress = remaining | across | behind

pub data Project {
  name: Text,
  is_named: Bool,  // on the command line
  progress: Progress = :remaining,
  full_size: Int = 0,     // what it would take if it shared nothing with other projects
  is_held: Bool = false,  // it can't be copied as things are
}

pub fn Project.is_listed(self) -> Bool { @is_held or @progress is not :across }

// What a night that catches up has to remember from its plan.
pub type CatchUp {
  pub readonly pairs: Pairs,
  surveyed: Index,  // the inventory
}

pub type Survey {
  pub readonly projects: List<Project>,
  pub readonly crossed: Crossed,
  pub readonly catch_up: CatchUp?,  // This is how the rest of the night knows that it catches up.
  shares: Shares,
}

pub fn hold(edit project: Project, reason: LogLine) {
  Log.line("ferry: {project.name} is held: {reason}")
  project.is_held = true
}

// Holds a project that can't be read, unless it has crossed and is being deleted.
fn hold_unread(migration: Migration, edit project: Project, reason: LogLine) {
  is_deleted = project.progress is :across and not migration.source.exists(project.name)
  if not is_deleted { hold(edit project, reason) }
}

spec fn have_same_names(first: [Project], second: [Project]) -> Bool {
  first.size == second.size and every at in 0..first.size { first[at].name == second[at].name }
}

pub fn Survey.of(
  edit migration: Migration,
  take projects: List<Project>,
  skipped: Set<Text>,
  policy: Policy,
  catches_up: Bool,
) -> Survey {
  claim if succeeds { have_same_names(result.projects, old projects) }

  hold_taken_names(migration, edit projects)
  names = list_names(migration, edit projects)
  has_left_out = projects.any(project => project.is_held)
    or skipped.any(name => catches_up or not migration.has_crossed(name))
  repeated = repeated_projects(migration, projects)
  crossed = gathering.gather(migration, has_left_out or not projects.is_empty(), repeated, names)

  var pairs: Pairs? = none
  if catches_up {
    pairs = find_behind(migration, crossed, names, edit projects, skipped, policy)
  }

  shares = size_and_record(edit migration, crossed, pairs, names, edit projects, policy)
  if has_left_out {
    left_out.record_copies(edit migration, crossed, names, policy, catches_up)
  }

  catch_up: CatchUp? = if take pairs is some(paired) {
    CatchUp { pairs: paired, surveyed: Index(names, migration.memory) }
  } else {
    none
  }

  Survey { projects, crossed, catch_up, shares }
}

fn hold_taken_names(migration: Migration, edit projects: [Project]) {
  for edit project in projects {
    if project.is_held or project.progress is :across { continue }
    if migration.destination.exists(project.name) {
      hold(edit project, "something else has its name at the destination")
    }
  }
}

// Returns the names in all the projects, sorted by inode number and then by project.
fn list_names(migration: Migration, edit projects: [Project]) -> io.File {
  var names = Sorter(migration.state, migration.memory)
  for index, edit project in projects {
    if project.is_held { continue }
    walk.explore(migration.source, copy project.name, (path, sight) => match sight {
      :seen(found, metadata) => if found is :leaf(_) {
        inventory.add(edit names, index, path, metadata)
      }
      // The rest of a held project is still listed, since its files may have copies to keep.
      _ if project.is_held => {}
      :failed(reason) => hold_unread(migration, edit project, "{reason}")
      :mount =>
        hold(edit project, "{walk.OtherFileSystem { path: migration.source.name_of(path) }}")
    })
  }

  names.finish()
}

// Returns the projects that have crossed before, and are to be copied again.
fn repeated_projects(migration: Migration, projects: [Project]) -> Set<Text> {
  remaining = projects.filter(project => not project.is_held and project.progress is :remaining)
  Set.of(remaining.map(project => project.name).filter(name => migration.has_crossed(name)))
}

fn find_behind(
  migration: Migration,
  crossed: Crossed,
  names: io.File,
  edit projects: [Project],
  skipped: Set<Text>,
  policy: Policy,
) -> Pairs {
  held = projects.filter(project => project.is_held).map(project => project.name)
  pairs = Pairs.of(
    migration,
    crossed,
    names,
    skipped.union(Set.of(held)),
    policy,
    (project, reason) => { hold_unread(migration, edit projects[project], reason) },
  )

  for edit project in projects {
    if project.is_held or project.progress is not :across { continue }
    compare(migration, pairs, edit project, policy) catch e {
      if e is records.Damaged(damage) { fail damage }
      hold_unread(migration, edit project, "{e}")
    }
  }

  pairs
}

fn compare(migration: Migration, pairs: Pairs, edit project: Project, policy: Policy) {
  name = copy project.name
  is_behind = behind.is_behind(migration, pairs, name, policy.fidelity, edited => {
    hold(edit project, "{edited}")
  })

  if not is_behind or not migration.source.exists(name) { return }

  project.progress = :behind
  if not project.is_named and migration.is_replaced(name) {
    path = migration.source.name_of(name)
    hold(edit project, "since it crossed, {path} was replaced (name it to catch it up)")
  }
}

// Sizes the files, and keeps in the ledger what that shows of their copies.
fn size_and_record(
  edit migration: Migration,
  crossed: Crossed,
  pairs: Pairs?,
  names: io.File,
  edit projects: [Project],
  policy: Policy,
) -> Shares {
  claim before Revision.replace(_, fresh, _) { was_timed(fresh, pairs?.began) }

  var revision = migration.revise()
  shares =
    size_files(Examiner { migration, crossed, pairs, policy }, names, edit projects, edit revision)
  has_learned = revision.has_replaced

  // This reads the ledger to its end, so any damage is found before a project is copied.
  draft = revision.finish()
  if has_learned { migration.replace_ledger(draft) } else { migration.discard_draft() }
  shares
}

// Gives each project its full size, and returns the shares of the files that have yet to cross.
fn size_files(
  examiner: Examiner,
  names: io.File,
  edit projects: [Project],
  edit revision: Revision,
) -> Shares {
  claim before Revision.replace(_, fresh, _) { was_timed(fresh, examiner.pairs?.began) }

  (migration, crossed) = (examiner.migration, examiner.crossed)
  var groups = Groups(names), shares = ShareWriter(migration.state, migration.memory / 2)
  var store_size = 0
  while groups.next() is some(inode) {
    invariant every added in shares.inodes { revision.cursor.inode is some(last) and added <= last }

    size = groups.first_name().size
    holders = groups.holders()

    // No other sum of sizes is larger than this one.
    store_size =
      store_size.checked_add(size) else fail error.other("the store's size is over 8 EiB")
    for project in holders { projects[project].full_size += size }

    revision.move_to(inode)
    is_new = revision.cursor.crossing is none
      and crossed.unread is none
      and not crossed.has_name_for(inode)
    if is_new and holders.all(project => projects[project].progress is :remaining) {
      shares.add(proof_only(inode), holders, size)
      continue
    }

    standing = examiner.examine(inode, edit groups, edit revision.cursor) catch e {
      for index in holders {
        edit project = projects[index]
        match e {
          records.Damaged(damage) => fail damage
          // The pairing has said so.
          io.Error(_) if project.is_held and examiner.pairs is not none => {}
          io.Error(reason) => hold_unread(migration, edit project, "{reason}")
          else => hold(edit project, "{e}")
        }
      }

      continue
    }

    match standing {
      :not_crossed => shares.add(proof_only(inode), holders, size)
      :crossed => {}
      :confirmed(fresh, route) => matching.record(crossed, edit revision, fresh, route)
    }
  }

  shares.finish()
}

// Whether the project had a name with this inode number when `projects` were surveyed.
pub fn CatchUp.has_seen(self, projects: [Project], project: Str, inode: Int) -> Bool {
  var has_seen = false
  @surveyed.each_with_key(inode, value => {
    name = bytes.try_decode<inventory.Name>(value) else fail @surveyed.damaged()
    if projects[name.project].name == project { has_seen = true }
  })

  has_seen
}

// Counts every share toward an installment of these projects.
pub fn Survey.tally(self, installment: Set<Int>) -> Tally {
  @shares.tally(installment, @projects.size)
}

// `adds` is what the project adds after those that come before it in the installment.
pub data Pick { project: Int, adds: Int }
pub data Installment { projects: Set<Int>, picks: List<Pick>, size: Int }

// That the scratch file gives back what was written to it is only tested.
spec fn were_read_back(shares: Shares) -> Bool {
  every Shares.tally returned tally { identical(tally.counted, shares.written) }
}

// Takes each candidate in turn that still fits the budget. One that's passed over can't fit later,
// since an installment never gets smaller by gaining a project.
pub fn Survey.choose(self, candidates: [Int], budget: Size?) -> Installment {
  spec files = @shares.files
  spec written = @shares.written

  claim if succeeds {
    every project: Int {
      result.projects.has(project) == any pick in result.picks { pick.project == project }
    }
  }

  claim if succeeds {
    every pick in result.picks { candidates.has(pick.project) }
  }

  // The size counts each file once, and is the sum of what the projects are said to add.
  claim if succeeds and were_read_back(@shares) {
    result.size == size_of(files, result.projects)
      and result.size == result.picks.sum(pick => pick.adds)
  }

  // It fits the budget, and no candidate that was left out would fit too.
  claim if succeeds and were_read_back(@shares) and budget is some(limit) { result.size <= limit }
  claim if succeeds and were_read_back(@shares) {
    every project in candidates {
      result.projects.has(project)
        or (budget is some(limit) and size_with(written, result.projects, project) > limit)
    }
  }

  var projects = Set<Int>(), picks = List<Pick>(), tally = @tally(projects)
  for project in candidates {
    invariant identical(tally.installment, projects) and tally.extra.size == @projects.size
    invariant if were_read_back(@shares) {
      identical(tally.counted, written)
        and tally.total == picks.sum(pick => pick.adds)
        and (if budget is some(limit) { tally.total <= limit })
    }

    if budget is some(limit) and not tally.has_room_for(project, limit) { continue }
    picks.push(Pick { project, adds: tally.extra[project] })
    spec before = projects
    projects.add(project)
    proof sizing.joining(written, before, project, projects)
    tally = @tally(projects)
  }

  Installment { projects, picks, size: tally.total }
}
