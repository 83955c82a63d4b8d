// What the projects that have crossed mean for one that shares their files.
import file_details
import io
import sim
import server/scenarios { CommandResult, run_command, wait, write_file }
import ./disks { FileSystem }
import ./scenes { clone, is_shared, link, listed, on_file_system, share_with, succeed }

// Project a has crossed, and b shares its file. A walk meets one of a's empty folders before that.
fn after_a(scene: fn()) {
  on_file_system(FileSystem {}, () => {
    io.make_folders("d")
    io.make_folders("s/a/early")
    write_file("s/a/p/f", "ref\n")
    io.make_folders("s/a/tardy")
    share_with("b", "s/a/p/f")
    wait(1m)
    _ = succeed("run s d a")
    wait(1m)
    scene()
  })
}

fn expect_b_held(result: CommandResult, reason: Str) {
  expect result.exit_code == 1 and not io.exists("d/b")
  expect result.stderr.lines().any(line => line.contains("b is held: ") and line.contains(reason))
}

fn expect_split_gives_b_a_copy() {
  expect succeed("run s d b --split").contains("Copied b: added 4 bytes")
}

test "an unreadable folder doesn't hide a separate file that's beside it" with scenarios {
  after_a(() => {
    clone("s/a/p/f", "s/a/p/f")
    for folder in ["early", "tardy"] { file_details.chmod("s/a/{folder}", 0) }
    expect_b_held(run_command("run s d"), "would join it to s/a/p/f")
    expect_split_gives_b_a_copy()
  })
}

test "where only an unreadable part could tell, the hold names it, and --split passes it"
    with scenarios {
  after_a(() => {
    clone("s/a/p/f", "s/a/p/f")
    part: Path = if each(true, false) { "s/a/p" } else { "s/a/p/f" }
    file_details.chmod(part, 0)
    expect_b_held(run_command("run s d"), "s/a/p")
    expect_split_gives_b_a_copy()
  })
}

const last_operation = 300

test "a folder that's deleted during the night hides no separate file, and holds nothing"
    with scenarios {
  set_time_limit(120s)
  after_a(() => {
    clone("s/a/p/f", "s/a/p/f")
    write_file("s/c/f", "own")
    link("s/c/f", "name outside the store")

    operation = each(1..=last_operation)
    (result, interruption) = sim.pause_at_file_operation(
      operation,
      1m,
      () => run_command("plan s d"),
      _ => {
        for folder in ["early", "tardy"] { io.remove("s/a/{folder}") }
      },
    )

    expect operation < last_operation or interruption is none  // So none was left out.
    expect_b_held(result, "would join it to s/a/p/f")
    expect listed(result.stdout) == "held - b, 3 3 c"
  })
}
