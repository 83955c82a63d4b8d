import cli
import io
import settings
import ./identity
import ./ledger
import ./matching { Policy }
import ./migration { Migration }
import ./night
import ./node

// The ledger never trusts the stamps of a file that could be written again without moving them.
claim before ledger.Revision.replace(_, crossing, _) {
  if crossing.is_settled {
    any Clock.now() returned now { identity.shows_later_writes(crossing, now) }
  }
}

// Nor are a file's bytes read while a memory map could change them without moving those stamps.
claim before node.read_chunk(file, _, _) {
  any node.expose_writes(_, _, exposed) returned _ { identical(exposed, file) }
}

// Migrates a hard-linked store one project at a time, and keeps its link groups whole.
type Command =
  // print what each remaining project would add, and what a run would copy
  | plan(source: cli.File, destination: cli.File, projects: List<Text>, Options)
  // print the plan, and copy that installment
  | run(source: cli.File, destination: cli.File, projects: List<Text>, Options)

data Options {
  budget: ByteCount?,  // the most to add tonight, such as 500G
  memory: ByteCount = ByteCount { bytes: 16 << 20 },  // the memory to sort in, at least 64K
  skip: List<Text>,  // pass over a project tonight
  update: Bool,  // also catch up the projects that have changed since they crossed
  split: Bool,  // copy a file again if its earlier copy now differs
  loose: Bool,  // go on where an owner, a mode or an attribute can't be kept
} where memory.bytes >= 64 << 10, "--memory has to be at least 64K"

Command is cli.Cli

Options is cli.Cli {
  budget as "--budget SIZE", memory as "--memory SIZE", skip as "--skip PROJECT"
}

data ByteCount { bytes: Size }

ByteCount is Shown, FromText {
  misfit = "must be a size, such as 500G"

  fn text(self) -> Text { "{@bytes}" }

  fn read(text: Str) -> ByteCount? {
    ByteCount { bytes: try Size.of(try settings.SizeBase.binary.parse_size(text)) }
  }
}

fn project_name(argument: Str) -> Text { argument.trim_suffix("/") }

fn carry_out(command: Command) -> night.Outcome {
  (source, destination, projects, options) = match command {
    :plan(source, destination, projects, options) => (source, destination, projects, options)
    :run(source, destination, projects, options) => (source, destination, projects, options)
  }

  request = night.Request {
    projects: projects.map(name => project_name(name)),
    skipped: Set.of(options.skip.map(name => project_name(name))),
    budget: options.budget?.bytes,
    policy: Policy {
      fidelity: if options.loose { :loose } else { :exact },
      may_split: options.split,
    },
    catches_up: options.update,
  }

  var migration =
    Migration.open(source.path(), destination.path(), options.memory.bytes, request.skipped)
  night.work(edit migration, request, is_dry_run: command is :plan(_, _, _, _))
}

pub fn main() -> u8 {
  command = cli.read<Command>("ferry") catch e { return cli.report(e) }
  outcome = carry_out(command) catch e { return io.report(2, "ferry: {e}") }
  match outcome {
    :as_asked => 0
    :needs_attention => 1
  }
}
