// What the projects that have crossed mean for one that shares their files.
import file_details
import io
import system
import server/scenarios { run_command, wait, write_file }
import ./disks { FileSystem }
import ./scenes {
  clone, expect_held, interrupt, is_shared, link, listed, on_file_system, overwrite, share_with,
  stat, succeed,
}

// Project a has crossed, and b shares its file. A walk meets one of a's empty folders before that.
fn after_nested_a(scene: fn()) {
  on_file_system(FileSystem {}, () => {
    io.make_folders("d")
    io.make_folders("s/a/early")
    write_file("s/a/p/f", "ref\n")
    io.make_folders("s/a/tardy")
    share_with("b", "s/a/p/f")
    wait(1m)
    _ = succeed("run s d a")
    wait(1m)
    scene()
  })
}

fn expect_split_gives_b_a_copy() {
  expect succeed("run s d b --split").contains("Copied b: added 4 bytes")
}

test "an unreadable folder doesn't hide a separate file that's beside it" with scenarios {
  after_nested_a(() => {
    clone("s/a/p/f", "s/a/p/f")
    for folder in ["early", "tardy"] { file_details.chmod("s/a/{folder}", 0) }
    expect_held("run s d", "b", "would join it to s/a/p/f")
    expect_split_gives_b_a_copy()
  })
}

test "where only an unreadable part could tell, the hold names it, and --split passes it"
    with scenarios {
  after_nested_a(() => {
    clone("s/a/p/f", "s/a/p/f")
    file_details.chmod(if each(true, false) { "s/a/p" } else { "s/a/p/f" }, 0)
    expect_held("run s d", "b", "s/a/p")
    expect_split_gives_b_a_copy()
  })
}

const operation_limit = 300

test "a folder that's deleted during the night hides no separate file, and holds nothing"
    with scenarios {
  set_time_limit(120s)
  after_nested_a(() => {
    clone("s/a/p/f", "s/a/p/f")
    write_file("s/c/f", "own")
    link("s/c/f", "name outside the store")

    (result, _) = interrupt("plan s d", operation_limit, () => {
      for folder in ["early", "tardy"] { io.remove("s/a/{folder}") }
    })

    reason = "linking s/b/f to d/a/p/f would join it to s/a/p/f, which is another file"
    expect (result.exit_code, result.stderr) == (1, "ferry: b is held: {reason}\n")
    expect listed(result.stdout) == "held - b, 3 3 c" and not io.exists("d/b")
  })
}

// The names that have left the first file for a second one, which is just like it.
table Parting | in_a: Bool | in_b: Bool | in_c: Bool {
  nobody      | false      | false      | false
  a           | true       | false      | false
  a_and_b     | true       | true       | false
  b_and_c     | false      | true       | true
  everybody   | true       | true       | true
}

fn part(parting: Parting) {
  clone("s/b/f", "second")
  names: List<(Path, Bool)> = [
    ("s/a/p/f", parting.in_a),
    ("s/b/f", parting.in_b),
    ("s/c/f", parting.in_c),
  ]
  for (name, has_left) in names {
    if not has_left { continue }
    io.remove(name)
    link("second", name)
  }

  io.remove("second")
}

// Returns b's row, and leaves the ledger as it was.
fn plan_for_b(options: Str) -> (Text, Text) {
  ledger = io.read("d/.ferry/ledger")
  result = run_command("plan s d {options}")
  io.save("d/.ferry/ledger", ledger)
  row = listed(result.stdout).split(',').first_where(row => row.ends_with(" b")) else panic("no b")
  (row.trim(), result.stderr.lines().first_where(line => line.contains("b is held: ")) else "")
}

test "locking a folder never lets a project do what it otherwise couldn't" with scenarios {
  set_time_limit(300s)
  after_nested_a(() => {
    share_with("c", "s/b/f")
    if each(true, false) { _ = succeed("run s d c") }
    part(each(Parting.all))
    wait(1m)

    options = each("", "--skip a", "--update", "--update --skip a")
    (usual, _) = plan_for_b(options)
    (usual_split, _) = plan_for_b("{options} --split")

    folders: List<Text> = each(["a"], ["a/p"], ["a/early", "a/tardy"])
    ends: List<Text> = each(["s"], ["d"], ["s", "d"])
    mode = each(0, 0o111, 0o444)
    for end in ends {
      for folder in folders { file_details.chmod(system.any_path("{end}/{folder}"), mode) }
    }

    // It's held for the locked part, but only if that has a name of its copy.
    (row, reason) = plan_for_b(options)
    is_beside = folders.size > 1
    if row != usual {
      expect row == "held - b" and not is_beside
      expect ends.any(end => reason.contains("\"{end}/{folders[0]}"))
    }

    // With --split it gets its own copy in place of that, unless the copy itself is out of reach.
    (split_row, _) = plan_for_b("{options} --split")
    if split_row != usual_split {
      expect not is_beside and (split_row == "4 4 b" or (split_row == row and ends.has("d")))
    }

    expect split_row != "held - b" or ends.has("d")
    if split_row == "held - b" { return }

    // A copy can be looked at in a folder that can't be listed, but not linked to.
    result = run_command("run s d b {options} --split")
    if result.stderr.contains("b wasn't copied: \"d/a/p/f\": access is denied") {
      expect ends.has("d") and mode == 0o111 and not io.exists("d/b")
      return
    }

    expect (stat("d/b/f").links == 1) == (split_row == "4 4 b")
  })
}

// Project c has crossed with a second file, which took the name and the copy of the one that b has.
fn after_takeover(scene: fn()) {
  after_nested_a(() => {
    clone("s/a/p/f", "s/a/p/f")
    disks.set_birth_time("s/a/p/f", 2)
    share_with("c", "s/a/p/f")
    expect run_command("run s d c").exit_code == 0
    wait(1m)
    scene()
  })
}

test "a file that's edited after it took another's copy still keeps that one from it"
    with scenarios {
  after_takeover(() => {
    overwrite("s/c/f", "edited")
    if each(true, false) {
      expect_held("run s d b", "b", "which is another file")
      expect_split_gives_b_a_copy()
    } else {
      expect listed(succeed("run s d --update")) == "6 6 a (behind), 0 4 b, 6 6 c (behind)"
    }

    expect not is_shared("d/b/f", "d/c/f") and io.read_text("d/b/f") == "ref\n"
  })
}

type Fate = kept | renamed | moved_to_a | moved_over_another | moved_to_waiting | split

test "while the source holds a file that has crossed, no other file gets its copy" with scenarios {
  after_takeover(() => {
    write_file("s/other/f", "other")
    expect run_command("run s d other").exit_code == 0
    if each(true, false) { io.remove("s/a/p/f") }
    if each(true, false) { overwrite("s/c/f", "edited") }
    match each(Fate.all) {
      :kept => {}
      :renamed => io.rename("s/c/f", "s/c/g")
      :moved_to_a => io.rename("s/c/f", "s/a/g")
      :moved_over_another => io.rename("s/c/f", "s/other/f")
      :moved_to_waiting => {
        share_with("waiting", "s/c/f")
        io.remove_tree("s/c")
      }
      :split => {
        share_with("later", "s/c/f")
        expect run_command("run s d later --split").exit_code == 0
      }
    }

    command = "run s d b {each("", "--loose", "--skip a")}"
    expect_held(command, "b", "which is another file")
    expect run_command("{command} --split").exit_code == 0 and stat("d/b/f").links == 1
  })
}

test "nor does it if the file crosses and is edited on the same night" with scenarios {
  set_time_limit(120s)
  after_nested_a(() => {
    clone("s/a/p/f", "s/a/p/f")
    share_with("c", "s/a/p/f")
    (result, _) = interrupt("run s d c b --split", 3 * operation_limit, () => {
      if io.exists("d/c") { overwrite("s/c/f", "edited") }
    })

    expect result.exit_code == 0 and not is_shared("d/b/f", "d/c/f")
  })
}

test "a file that only a plan matched with a copy is out of date once it's edited" with scenarios {
  after_nested_a(() => {
    clone("s/a/p/f", "s/a/p/f")
    share_with("c", "s/a/p/f")
    expect_held("plan s d", "b", "which is another file")
    overwrite("s/c/f", "edited")
    expect run_command("run s d b").exit_code == 0 and is_shared("d/a/p/f", "d/b/f")
  })
}
