// Helpers for the tests that run the real main on a simulated machine, whose disk has no birth
// times unless a test gives them.
import file_details
import io
import sim
import unix
import server/scenarios { CommandResult, run_command, wait, write_file }
import ./disks { FileSystem }
import ./main as ferry

pub fn on_file_system(file_system: FileSystem, scene: fn()) {
  scenarios.run(() => with FileInfo = file_system { ferry.main() }, autostart: false, scene)
}

pub fn link(from: Path, to: Path) { file_details.make_hard_link(from, to) }

pub fn overwrite(path: Path, text: Str) { io.open_to_write(path).write_at(0, text) }

pub fn stat(path: Path) -> unix.Metadata {
  file_details.metadata(path, false) else panic("it's missing")
}

pub fn is_shared(first: Path, second: Path) -> Bool { stat(first).is_same_file(stat(second)) }

// Runs a command that has to succeed without complaint, and returns its output.
pub fn succeed(arguments: Str) -> Text {
  result = run_command(arguments)
  expect (result.exit_code, result.stderr) == (0, "")
  result.stdout
}

pub fn expect_refusal(arguments: Str, message: Str) {
  result = run_command(arguments)
  expect result.exit_code == 2 and result.stdout == "" and result.stderr.contains(message)
}

// If there's a `complaint`, the night has to make it and exit with 1.
pub fn expect_night(arguments: Str, complaint: Str?, lines: Str) {
  result = run_command(arguments)
  expect result.stdout == "{lines}\n"
  if complaint is some(words) {
    expect result.exit_code == 1 and result.stderr.contains(words)
  } else {
    expect (result.exit_code, result.stderr) == (0, "")
  }
}

// Projects a and b have crossed from s to d. They share f, and each has a file of its own.
pub fn after_crossing(scene: fn()) {
  on_file_system(FileSystem {}, () => {
    io.make_folders("d")
    write_file("s/a/f", "ACGT")
    write_file("s/a/sub/g", "TT")
    write_file("s/b/h", "GGG")
    link("s/a/f", "s/b/f")
    wait(1m)
    _ = succeed("run s d")
    wait(1m)
    scene()
  })
}

// Starts a project that has one name, for an existing file.
pub fn share_with(project: Str, file: Path) {
  io.make_folders("s/{project}")
  link(file, "s/{project}/f")
}

// Returns the first list that a night prints, as in "0 6 a (behind), held - b".
pub fn listed(stdout: Str) -> Text {
  rows = stdout.cut_text("Ready:").0.lines()
  rows[1..].map(row => row.words().list().join(" ")).join(", ")
}

pub fn plan(options: Str = "") -> Text { listed(succeed("plan s d --update {options}")) }

// Runs a command that has to hold `project` for `reason`. `rows` is all that it has to have
// `listed`.
pub fn expect_held(arguments: Str, project: Str, reason: Str, rows: Str? = none) {
  result = run_command(arguments)
  holds = result.stderr.lines().filter(line => line.starts_with("ferry: {project} is held: "))
  expect result.exit_code == 1 and holds.any(line => line.contains(reason))
  if rows is some(expected) { expect listed(result.stdout) == expected }

  destination = arguments.words().get(2) else panic("a command names both ends")
  expect arguments.contains("--update") or not io.exists("./{destination}/{project}")
}

// Runs a command, and calls `meanwhile` before each of its file operations in turn. It has to take
// fewer than `limit`. Also returns whether it was interrupted, since the last cases let it finish.
pub fn interrupt(arguments: Str, limit: Int, meanwhile: concurrent fn()) -> (CommandResult, Bool) {
  operation = each(1..=limit)
  (result, interruption) =
    sim.pause_at_file_operation(operation, 1m, () => run_command(arguments), _ => meanwhile())

  expect operation < limit or interruption is none  // So none was left out.
  (result, interruption is not none)
}

// Gives `to` a new file with the contents and the time of `from`.
pub fn clone(from: Path, to: Path) {
  before = stat(from)
  io.save(to, io.read(from))
  file_details.set_times(to, before.modified, before.accessed)
}
