// A project arrives in a state that it had, whatever is edited while it crosses.
import file_details
import io
import sim
import server/scenarios { CommandResult, run_command, wait, write_file }
import ./disks { FileSystem }
import ./scenes { link, on_file_system, overwrite, stat, succeed }

// In rising order of inode number, which is the order that they cross in.
const names: List<Text> = ["1", "2", "3"]

fn with_store(scene: fn()) {
  on_file_system(FileSystem {}, () => {
    io.make_folders("d")
    for name in names { write_file("s/a/{name}", "v1") }
    write_file("s/b/own", "quiet")
    wait(1m)
    scene()
  })
}

const last_operation = 700

// Runs a night, and calls `meanwhile` before each of its file operations in turn.
fn interrupt(options: Str, meanwhile: concurrent fn()) -> CommandResult? {
  operation = each(1..=last_operation)
  (result, interruption) = sim.pause_at_file_operation(
    operation,
    1m,
    () => run_command("run s d {options}"),
    _ => {
      wait(1s)
      meanwhile()
    },
  )

  if interruption is none { return none }
  expect operation < last_operation  // So none was left out.
  result
}

fn is_second_file_crossing() -> Bool {
  io.exists("d/.ferry-partial/2") and not io.exists("d/.ferry-partial/3")
}

test "a project isn't copied if a file is edited after its turn" with scenarios {
  set_time_limit(120s)
  with_store(() => {
    result = interrupt("", () => if is_second_file_crossing() {
      for name in ["1", "3"] { overwrite("s/a/{name}", "v2") }
    }) else return

    if io.read_text("s/a/1") == "v1" { return }
    expect result.exit_code == 1 and io.list_names("d") == [".ferry", "b"]
    expect result.stderr.starts_with("ferry: a wasn't copied: \"s/a/1\"")
    expect result.stderr.contains("changed")
  })
}
