// Finds the bytes that the remaining projects have yet to bring across, and which of them share
// each.
import error
import io
import ./crossed { Crossed }
import ./identity { Crossing }
import ./inventory { Groups }
import ./ledger { Revision }
import ./matching { Policy, Route }
import ./migration { Migration }
import ./records
import ./shares { ShareWriter, Shares }
import ./sizing { Tally, size_of, size_with }
import ./sorter { Sorter }
import ./walk

pub data Project {
  name: Text,
  full_size: Int = 0,     // what it would take if it shared nothing with other projects
  is_held: Bool = false,  // it can't be copied as things are
}

pub type Survey {
  pub readonly projects: List<Project>,
  pub readonly crossed: Crossed,
  shares: Shares,
}

pub fn hold(edit project: Project, reason: LogLine) {
  Log.line("ferry: {project.name} is held: {reason}")
  project.is_held = true
}

pub fn Survey.of(
  edit migration: Migration,
  take projects: List<Project>,
  policy: Policy,
) -> Survey {
  for edit project in projects {
    if not project.is_held and migration.destination.exists(project.name) {
      hold(edit project, "something else has its name at the destination")
    }
  }

  names = list_names(migration, edit projects)
  wanted = projects.filter(project => not project.is_held).map(project => project.name)
  crossed = Crossed.of(migration, wanted, names)
  var groups = Groups(names), revision = migration.revise()
  var shares = ShareWriter(migration.state, migration.memory / 2)
  var store_size = 0, has_learned = false
  while groups.next() is some(inode) {
    invariant every added in shares.inodes { revision.inode is some(last) and added <= last }

    size = groups.first_name().size
    var holders = List<Int>()
    groups.each_name(name => if holders.last() != name.project { holders.push(name.project) })

    // No other sum of sizes is larger than this one.
    store_size =
      store_size.checked_add(size) else fail error.other("the store's size is over 8 EiB")
    for project in holders { projects[project].full_size += size }

    crossing = revision.find(inode)
    if crossing is none and crossed.unread is none and not crossed.has_name_for(inode) {
      shares.add(proof_only(inode), holders, size)
      continue
    }

    standing = examine(migration, crossed, edit groups, edit revision, crossing, policy) catch e {
      if e is records.Damaged(damage) { fail damage }
      for project in holders { hold(edit projects[project], "{e}") }
      continue
    }

    match standing {
      :not_crossed => shares.add(proof_only(inode), holders, size)
      :crossed => {}
      :confirmed(fresh, route) => {
        match route {
          :by_record => revision.replace(fresh, _ => true)
          :by_name => matching.record_by_name(crossed, edit revision, fresh)
        }

        has_learned = true
      }
    }
  }

  // This reads the ledger to its end, so any damage is found before a project is copied.
  draft = revision.finish()
  if has_learned { migration.replace_ledger(draft) } else { migration.discard_work() }
  Survey { projects, crossed, shares: shares.finish() }
}

// A file is `confirmed` if it had to be read, or found by name, to show that it has crossed. That
// goes in the ledger, so that a huge file isn't read every night, and its old names may be deleted.
type Standing = not_crossed | crossed | confirmed(Crossing, Route)

fn examine(
  migration: Migration,
  crossed: Crossed,
  edit groups: Groups,
  edit revision: Revision,
  crossing: Crossing?,
  policy: Policy,
) -> Standing {
  // Stamps are judged by the time before they were taken, and not by when a long comparison ends.
  claim before Clock.now() { Groups.open_any never called }

  now = Clock.now()
  original = groups.open_any(migration.source)
  matched = matching.find_copy(migration, crossed, edit revision, crossing, original, policy)
  :link(earlier) = matched else {
    if crossed.unread is some(reason) and not policy.may_split {
      var unseen = original.metadata.links
      groups.each_name(_ => { unseen -= 1 })
      if unseen > 0 {
        fail Unseen { source: migration.source.name_of(original.path), reason }
      }
    }

    return :not_crossed
  }

  fresh = Crossing(original.stamp, earlier.node.stamp, now)
  is_news = earlier.route is :by_name or (earlier.was_read and fresh.is_settled)
  if is_news { :confirmed(fresh, earlier.route) } else { :crossed }
}

// A file has names that weren't found, and one of them may lead to its copy.
data Unseen { source: Text, reason: LogLine }

Unseen is Shown {
  fn text(self) -> LogLine {
    "{@source} may have a name in a crossed project that can't be read: {@reason}"
  }
}

// Returns the names in all the projects, sorted by inode number and then by project.
fn list_names(migration: Migration, edit projects: [Project]) -> io.File {
  var names = Sorter(migration.state, migration.memory)
  for index, edit project in projects {
    if project.is_held { continue }
    walk.walk(migration.source, project.name, (found, path, metadata) => {
      if found is :leaf(_) {
        // Trouble with the scratch file is no fault of this project's, so it ends the survey.
        inventory.add(edit names, index, path, metadata) catch e { fail e.error() }
      }
    }) catch e {
      match e {
        io.Error(reason) => hold(edit project, "{reason}")
        walk.OtherFileSystem(reason) => hold(edit project, "{reason}")
        error.Error(reason) => fail reason
      }
    }
  }

  names.finish()
}

// Counts every share toward an installment of these projects.
pub fn Survey.tally(self, installment: Set<Int>) -> Tally {
  @shares.tally(installment, @projects.size)
}

// `adds` is what the project adds after those that come before it in the installment.
pub data Pick { project: Int, adds: Int }
pub data Installment { projects: Set<Int>, picks: List<Pick>, size: Int }

// That the scratch file gives back what was written to it is only tested.
spec fn were_read_back(shares: Shares) -> Bool {
  every Shares.tally returned tally { identical(tally.counted, shares.written) }
}

// Takes each candidate in turn that still fits the budget. One that's passed over can't fit later,
// since an installment never gets smaller by gaining a project.
pub fn Survey.choose(self, candidates: [Int], budget: Size?) -> Installment {
  spec files = @shares.files
  spec written = @shares.written

  claim if succeeds {
    every project: Int {
      result.projects.has(project) == any pick in result.picks { pick.project == project }
    }
  }

  claim if succeeds {
    every pick in result.picks { candidates.has(pick.project) }
  }

  // The size counts each file once, and is the sum of what the projects are said to add.
  claim if succeeds and were_read_back(@shares) {
    result.size == size_of(files, result.projects)
      and result.size == result.picks.sum(pick => pick.adds)
  }

  // It fits the budget, and no candidate that was left out would fit too.
  claim if succeeds and were_read_back(@shares) and budget is some(limit) { result.size <= limit }
  claim if succeeds and were_read_back(@shares) {
    every project in candidates {
      result.projects.has(project)
        or (budget is some(limit) and size_with(written, result.projects, project) > limit)
    }
  }

  var projects = Set<Int>(), picks = List<Pick>(), tally = @tally(projects)
  for project in candidates {
    invariant identical(tally.installment, projects) and tally.extra.size == @projects.size
    invariant if were_read_back(@shares) {
      identical(tally.counted, written)
        and tally.total == picks.sum(pick => pick.adds)
        and (if budget is some(limit) { tally.total <= limit })
    }

    if budget is some(limit) and not tally.has_room_for(project, limit) { continue }
    picks.push(Pick { project, adds: tally.extra[project] })
    spec before = projects
    projects.add(project)
    proof sizing.joining(written, before, project, projects)
    tally = @tally(projects)
  }

  Installment { projects, picks, size: tally.total }
}
