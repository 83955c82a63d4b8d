import cli
import io
import settings
import ./matching { Policy }
import ./migration { Migration }
import ./night

// Migrates a hard-linked store one project at a time, and keeps its link groups whole.
type Command =
  | plan(source: cli.File, destination: cli.File, Options)  // print what each project would add
  | run(source: cli.File, destination: cli.File, Options)   // print that, and copy the projects

data Options {
  split: Bool,  // copy a file again if its earlier copy now differs
  loose: Bool,  // go on where an owner, a mode or an attribute can't be kept
  memory: ByteCount = ByteCount { bytes: 16 << 20 },  // memory to sort in, at least 64K
} where memory.bytes >= 64 << 10, "--memory has to be at least 64K"

Command is cli.Cli
Options is cli.Cli { memory as "--memory SIZE" }

data ByteCount { bytes: Size }

ByteCount is Shown, FromText {
  misfit = "must be a size, such as 500G"

  fn text(self) -> Text { "{@bytes}" }

  fn read(text: Str) -> ByteCount? {
    ByteCount { bytes: try Size.of(try settings.SizeBase.binary.parse_size(text)) }
  }
}

fn carry_out(command: Command) -> night.Outcome {
  (source, destination, options) = match command {
    :plan(source, destination, options) => (source, destination, options)
    :run(source, destination, options) => (source, destination, options)
  }

  var migration = Migration.open(source.path(), destination.path(), options.memory.bytes)
  policy = Policy {
    fidelity: if options.loose { :loose } else { :exact },
    may_split: options.split,
  }

  request = night.Request { policy }
  night.work(edit migration, request, is_dry_run: command is :plan(_, _, _))
}

fn main() -> u8 {
  command = cli.read<Command>("ferry") catch e { return cli.report(e) }
  outcome = carry_out(command) catch e { return io.report(2, "ferry: {e}") }
  match outcome {
    :as_asked => 0
    :needs_attention => 1
  }
}
