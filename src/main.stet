import cli
import io
import settings
import ./migration { Migration }
import ./report
import ./survey { Survey }

// Migrates a hard-linked store one project at a time, and keeps its link groups whole.
type Command =
  | plan(source: cli.File, destination: cli.File, Options)  // print what each project would add

data Options {
  memory: ByteCount = ByteCount { bytes: 16 << 20 },  // memory to sort in, at least 64K
} where memory.bytes >= 64 << 10, "--memory has to be at least 64K"

Command is cli.Cli
Options is cli.Cli { memory as "--memory SIZE" }

data ByteCount { bytes: Size }

ByteCount is Shown, FromText {
  misfit = "must be a size, such as 500G"

  fn text(self) -> Text { "{@bytes}" }

  fn read(text: Str) -> ByteCount? {
    ByteCount { bytes: try Size.of(try settings.SizeBase.binary.parse_size(text)) }
  }
}

// Returns false if a project is held.
fn plan(migration: Migration) -> Bool {
  survey = Survey.of(migration, migration.projects())
  var ready = Set<Int>()
  for index, project in survey.projects {
    if not project.is_held { ready.add(index) }
  }

  added = survey.tally(Set()).extra
  io.write_stdout(report.remaining(survey.projects, added, survey.tally(ready).total))
  ready.size == survey.projects.size
}

fn main() -> u8 {
  command = cli.read<Command>("ferry") catch e { return cli.report(e) }
  :plan(source, destination, options) = command
  is_complete = plan(
    Migration.open(source.path(), destination.path(), options.memory.bytes)
  ) catch e {
    return io.report(2, "ferry: {e}")
  }

  if is_complete { 0 } else { 1 }
}
