// One night's work: size the remaining projects, and copy an installment of them.
import error
import file_details
import io
import system
import ./matching { Policy }
import ./migration { Migration, staging_name }
import ./placed { Placed }
import ./report
import ./survey { Project, Survey, hold }
import ./transfer { Staged }
import ./walk

pub data Request {
  projects: List<Text>,  // those to choose from, in order. If it's empty, all that remain
  skipped: Set<Text>,
  budget: Size?,
  policy: Policy,
  catches_up: Bool,  // crossed projects follow the source, and a changed file gets a new copy
}

pub type Outcome = as_asked | needs_attention

spec fn added_tonight() -> Int {
  copy_project.calls.sum(call => if call.result is some(some(added)) { added } else { 0 })
}

pub fn work(edit migration: Migration, request: Request, is_dry_run: Bool) -> Outcome {
  claim if is_dry_run {
    transfer.stage never called and Migration.publish never called
  }

  // The night stays within its budget, however much its projects have grown since they were sized.
  claim if request.budget is some(budget) { added_tonight() <= budget }
  claim never uses Migration.publish except [copy_project]

  // A skipped project is neither built nor put in place, as a new project or over its old version.
  claim before transfer.stage(_, _, project, _, _) { not request.skipped.has(project.name) }
  claim before Migration.publish(_, arrival, _) { not request.skipped.has(arrival.project()) }

  projects = remaining_projects(migration, request)
  remaining = projects.map(project => project.name)
  survey = Survey.of(edit migration, projects, request.skipped, request.policy, request.catches_up)
  var ready = Set<Int>()
  for index, project in survey.projects {
    if project.is_listed() and not project.is_held { ready.add(index) }
  }

  added = survey.tally(Set()).extra
  together = survey.tally(ready).total
  io.write_stdout(report.remaining(survey.projects, request.skipped, added, together))

  wanted = if request.projects.is_empty() { remaining } else { request.projects }
  asked_for = Set.of(wanted)
    .filter_map(name => remaining.find(name))
    .filter(index => survey.projects[index].is_listed())
  candidates = asked_for.filter(index => ready.has(index))
  installment = survey.choose(candidates, request.budget)
  io.write_stdout(report.installment(survey.projects, installment))

  var outcome: Outcome = if candidates.size == asked_for.size {
    :as_asked
  } else {
    :needs_attention
  }

  if installment.picks.is_empty() and not candidates.is_empty() {
    Log.line("ferry: no project fits the budget")
    outcome = :needs_attention
  }

  if is_dry_run { return outcome }

  var allowance = request.budget
  for pick in installment.picks {
    invariant if request.budget is some(budget) {
      allowance is some(left) and added_tonight() + left == budget
    }

    project = survey.projects[pick.project]
    spent = copy_project(edit migration, survey, project, request.policy, allowance) else {
      outcome = :needs_attention
      continue
    }

    if allowance is some(left) { allowance = left - spent }
    check_old_version(migration, survey, project.name) catch e {
      Log.line("ferry: look at the old {project.name} before you delete it: {e}")
      outcome = :needs_attention
    }
  }

  outcome
}

// `projects` are the names at the top of the source.
fn check_names(source: io.Folder, projects: [Text], request: Request) {
  for name in request.projects {
    if not projects.has(name) { fail error.other("the source has no project called {name}") }
  }

  for name in request.skipped {
    shown = system.unquoted_line(name)
    if not projects.has(name) or is_special(source, name) {
      fail error.other("the source has no project called {shown}")
    }

    if request.projects.has(name) { fail error.other("{shown} is both named and skipped") }
  }
}

// A project that has crossed and was then removed from the destination only counts if it's named.
// One that has been replaced at the source is held until then. With --update, every project counts.
// A skipped one never does.
fn remaining_projects(migration: Migration, request: Request) -> List<Project> {
  claim if succeeds {
    every project in result { not request.skipped.has(project.name) }
  }

  (projects, named) = (migration.projects(), request.projects)
  check_names(migration.source, projects, request)

  var remaining = List<Project>()
  for name in projects {
    if request.skipped.has(name) { continue }
    is_wanted = not migration.has_crossed(name)
      or (named.has(name) and not migration.destination.exists(name))
    var project = Project { name, is_named: named.has(name) }
    if is_wanted and is_special(migration.source, name) {
      transfer.warn_left_out(name)
    } else if is_wanted {
      remaining.push(project)
    } else if not request.catches_up {
      migration.check_not_replaced(name) catch e {
        hold(edit project, "{e}")
        remaining.push(project)
      }
    } else if not is_special(migration.source, name) {
      project.progress = :across

      // If the copy can't be looked at, the survey holds it and says why.
      if not (migration.destination.exists(name) catch _ { true }) {
        path = migration.destination.name_of(name)
        hold(
          edit project,
          "its copy {path} is gone from the destination (name it to copy it again)",
        )
      }

      remaining.push(project)
    }
  }

  remaining
}

// If the name can't be looked at, the survey holds it and says why.
fn is_special(source: io.Folder, name: Str) -> Bool {
  found = file_details.metadata_in(source, name) catch _ { none }
  found is some(metadata) and walk.classify(metadata) is :special
}

// Returns the bytes that the project added, or none if it wasn't copied.
fn copy_project(
  edit migration: Migration,
  survey: Survey,
  project: Project,
  policy: Policy,
  allowance: Size?,
) -> Int? {
  claim before Migration.publish(_, arrival, _) { arrival.project() == project.name }
  claim before Migration.publish(_, _, _) {
    any transfer.stage returned staged {
      if allowance is some(limit) { staged.counts.added_bytes <= limit }
    }
  }

  claim if succeeds and result is none {
    Migration.publish never called
      or (Migration.publish.calls.size == 1 and Migration.publish returned false)
  }

  // Only a project that's behind is replaced, after a last look found no edit that would be
  // dropped.
  claim before Migration.publish(_, arrival, _) {
    if arrival is :over_old_version(_) {
      project.progress is :behind
        and any Placed.check_none_dropped(_, _, checked, old_top, new_top) returned _ {
          checked == project.name and old_top == project.name and new_top == staging_name
        }
    }
  }

  claim if succeeds and result is some(added) {
    any transfer.stage returned staged { added == staged.counts.added_bytes }
  }

  name = project.name
  staged = transfer.stage(migration, survey, project, policy, allowance) catch e {
    give_up(migration, name, "{e}")
    return none
  }

  Staged { counts, ledger, arrival } = take staged
  if not migration.publish(arrival, ledger) {
    give_up(migration, name, match arrival {
      :new(_) => "something else has taken its name at the destination"
      :over_old_version(_) =>
        "its copy {migration.destination.name_of(name)} is in use, or can't be moved"
    })

    return none
  }

  io.write_stdout(match arrival {
    :new(_) => report.copied(name, counts)
    :over_old_version(swap) =>
      report.updated(name, counts, migration.destination.name_of(swap.kept_path()))
  })

  counts.added_bytes
}

// Someone may have written to a project's copy between the last look at it and the swap.
fn check_old_version(migration: Migration, survey: Survey, project: Str) {
  catch_up = survey.catch_up else return
  kept = migration.kept.get(project) else return
  catch_up.pairs.placed.check_none_dropped(migration.destination, project, kept, project)
}

fn give_up(migration: Migration, project: Str, reason: LogLine) {
  Log.line("ferry: {project} wasn't copied: {reason}")
  migration.discard_work()
}
