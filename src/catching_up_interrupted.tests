// What a run with --update does when it's stopped, or when others work while it does.
import file_details
import io
import server/scenarios { kill, main_host, power_loss, run_command, wait }
import ./scenes { after_crossing, interrupt, is_shared, link, overwrite, plan, stat, succeed }

// The shared file has changed, and a file has moved from a, which is read-only, to b.
fn when_behind(scene: fn()) {
  after_crossing(() => {
    overwrite("s/a/f", "C")
    io.rename("s/a/sub/g", "s/b/g")
    file_details.chmod("s/a", 0o555)
    file_details.chmod("d/a", 0o555)
    io.sync_tree(".")
    wait(1m)
    scene()
  })
}

fn contents(top: Path) -> Text {
  files = io.walk(top, _ => true).filter(entry => entry.stat.kind is :file)
  files.map(entry => io.read_text(entry.path)).join(" ")
}

fn expect_whole_versions() {
  expect contents("d/a") is "ACGT TT" | "CCGT"
  expect contents("d/b") is "ACGT GGG" | "CCGT TT GGG"
}

fn expect_next_run_finishes() {
  _ = succeed("run s d --update")
  power_loss()
  expect (contents("d/a"), contents("d/b")) == ("CCGT", "CCGT TT GGG")
  expect contents("d/.ferry/old/a") == "ACGT TT" and contents("d/.ferry/old/b") == "ACGT GGG"
  expect (stat("d/a").mode, stat("d/.ferry/old/a/1").mode) == (0o555, 0o555)
  expect is_shared("d/a/f", "d/b/f") and plan() == ""
  expect io.list_names("d") == [".ferry", "a", "b"]
  expect io.list_names("d/.ferry") == ["ledger", "lock", "old"]
}

test "whatever fails, each project is one whole version, and the old one is kept" with scenarios {
  set_time_limit(300s)
  when_behind(() => {
    result = simulate(() => run_command("run s d --update"))
    if result.exit_code == 0 {
      power_loss()
      expect plan() == ""
    }

    expect_whole_versions()
    expect_next_run_finishes()
  })
}

const operation_limit = 1000

test "a run that's killed at any point leaves whole versions, and the next finishes"
    with scenarios {
  set_time_limit(300s)
  when_behind(() => {
    is_like_nfs = each(true, false)
    main_host().edit_disk(disk => {
      disk.supports_swaps = not is_like_nfs
      disk.supports_new_renames = not is_like_nfs
    })

    (_, was_interrupted) = interrupt("run s d --update", operation_limit, () => kill())
    if not was_interrupted { return }

    // NOTES.md allows a project to be without its name until the next night, on such a disk.
    if is_like_nfs { _ = succeed("plan s d") }
    expect_whole_versions()
    expect_next_run_finishes()
  })
}

test "of two runs that catch up at once, one gives way" with scenarios {
  set_time_limit(300s)
  when_behind(() => {
    (first, was_interrupted) = interrupt("run s d --update a", operation_limit, () => {
      second = run_command("run s d --update b")
      expect second.exit_code == 0 or second.stderr.contains("another run is using")
    })

    if not was_interrupted { return }
    expect first.exit_code == 0
    expect_next_run_finishes()
  })
}

test "what's written at the destination during a run stays there, or is kept and named"
    with scenarios {
  set_time_limit(300s)
  when_behind(() => {
    name = each("notes", "f", "h")
    (result, was_interrupted) =
      interrupt("run s d --update b", operation_limit, () => overwrite("d/b/{name}", "mine"))
    if not was_interrupted { return }
    if io.exists("d/b/{name}") and io.read_text("d/b/{name}") == "mine" { return }
    expect io.read_text("d/.ferry/old/b/1/{name}") == "mine"
    expect result.exit_code == 1 and result.stderr.contains("d/.ferry/old/b/1/{name}")
  })
}

test "a change at the source during a run keeps the budget, and is caught up next time"
    with scenarios {
  set_time_limit(300s)
  when_behind(() => {
    change = each(0..3)
    (result, was_interrupted) = interrupt("run s d --update --budget 4", operation_limit, () => {
      wait(1s)
      match change {
        0 => overwrite("s/b/f", "T")
        1 => overwrite("s/b/h", "T")
        else => link("s/b/h", "s/a/sub/h")
      }
    })

    if not was_interrupted { return }
    updates = result.stdout.lines().filter(line => line.starts_with("Updated"))
    expect updates.sum(line => line.words().list()[3].to_int() else panic("it's a size")) <= 4
    _ = succeed("run s d --update")
    expect (contents("d/a"), contents("d/b")) == (contents("s/a"), contents("s/b"))
    expect is_shared("d/a/f", "d/b/f") and (change < 2 or is_shared("d/a/sub/h", "d/b/h"))
  })
}

test "a project that's deleted or replaced during a run keeps its files, and holds no other"
    with scenarios {
  set_time_limit(300s)
  when_behind(() => {
    is_replaced = each(true, false)
    (_, was_interrupted) = interrupt("run s d --update", operation_limit, () => {
      io.rename("s/b", "backup")
      if is_replaced { io.make_folders("s/b") }
    })

    if not was_interrupted { return }
    expect_whole_versions()
    expect contents("d/a") == "CCGT"
  })
}

test "a file whose copy is missing isn't doubled by joining a project during a run" with scenarios {
  set_time_limit(300s)
  when_behind(() => {
    io.rename("d/b/h", "elsewhere")
    _ = interrupt("run s d --update a", operation_limit, () => link("s/b/h", "s/a/sub/h"))
    expect not io.exists("d/a/sub/h")
  })
}
