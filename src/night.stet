// One night's work: size the remaining projects, and copy an installment of them.
import io
import ./matching { Policy }
import ./migration { Migration }
import ./report
import ./survey { Survey }
import ./transfer

pub data Request { policy: Policy }

pub type Outcome = as_asked | needs_attention

pub fn work(edit migration: Migration, request: Request, is_dry_run: Bool) -> Outcome {
  remaining = migration.projects().filter(name => not migration.has_crossed(name))
  survey = Survey.of(edit migration, remaining, request.policy)
  var ready = Set<Int>()
  for index, project in survey.projects {
    if not project.is_held { ready.add(index) }
  }

  added = survey.tally(Set()).extra
  io.write_stdout(report.remaining(survey.projects, added, survey.tally(ready).total))

  var outcome: Outcome = if ready.size == remaining.size { :as_asked } else { :needs_attention }
  if is_dry_run { return outcome }

  for index in ready {
    if copy_project(edit migration, remaining[index], request) is none {
      outcome = :needs_attention
    }
  }

  outcome
}

// Returns the bytes that the project added, or none if it wasn't copied.
fn copy_project(edit migration: Migration, project: Str, request: Request) -> Int? {
  staged = transfer.stage(migration, project, request.policy) catch e {
    Log.line("ferry: {project} wasn't copied: {e}")
    migration.discard_work()
    return none
  }

  counts = staged.counts
  migration.publish(project, take staged.ledger)
  io.write_stdout(report.copied(project, counts))
  counts.added_bytes
}
