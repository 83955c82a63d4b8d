// When a file is linked to its copy from an earlier night, and when the two are kept apart.
import file_details
import io
import server/scenarios { run_command, wait }
import ./disks
import ./scenes { expect_held, is_shared, link, overwrite, stat, succeed }
import ./stores { missing_reference, with_coarse_store, with_newcomer, with_store }

test "a file is shared with copies from earlier nights, even if it had one name then"
    with scenarios {
  with_newcomer(() => {
    link("old/alpha/notes", "old/delta/notes")
    expect succeed("plan old new").contains("   0             1003  delta\n")
    expect succeed("run old new")
      .ends_with("added 0 bytes in 0 files, and linked 2 to earlier copies\n")
    expect is_shared("new/alpha/ref", "new/delta/ref") and stat("new/delta/ref").links == 4
    expect is_shared("new/alpha/notes", "new/delta/notes")
  })
}

test "a file is still shared once the projects that crossed are gone from the source"
    with scenarios {
  with_newcomer(() => {
    for project in ["alpha", "beta", "gamma"] { io.remove_tree("old/{project}") }
    _ = succeed("run old new")
    expect is_shared("new/alpha/ref", "new/delta/ref")
  })
}

test "any name that's left at the destination will do" with scenarios {
  with_newcomer(() => {
    io.save("new/alpha/ref", "something else")
    io.remove_tree("new/beta/data")
    _ = succeed("run old new")
    expect is_shared("new/beta/ref again", "new/delta/ref")
  })
}

// Removes alpha's notes, and gives their inode number to a file of the same size.
fn reuse_number_for(path: Path) {
  before = stat("old/alpha/notes")
  io.remove("old/alpha/notes")
  overwrite(path, "new")
  expect stat(path).inode == before.inode
  if each(true, false) {
    file_details.set_times(path, before.modified, before.accessed)
  }
}

test "a reused inode number causes no link" with scenarios {
  with_newcomer(() => {
    reuse_number_for("old/delta/notes")
    expect succeed("run old new").contains("Tonight: 1 project, adding 3 bytes")
    expect (io.read_text("new/alpha/notes"), io.read_text("new/delta/notes")) == ("aaa", "new")
  })
}

test "without birth times, a new file with an old name and number passes for an edit"
    with scenarios {
  with_newcomer(() => {
    reuse_number_for("old/alpha/notes")
    link("old/alpha/notes", "old/delta/notes")
    expect run_command("run old new").stderr.ends_with("now have different contents\n")
    _ = succeed("run old new --split")
    expect (io.read_text("new/alpha/notes"), io.read_text("new/delta/notes")) == ("aaa", "new")
  })
}

test "a copy that was restored from a backup is still shared" with scenarios {
  with_newcomer(() => {
    io.save("new/alpha/ref", "r".repeat(1000))
    io.remove_tree("new/beta")
    _ = succeed("run old new")
    expect is_shared("new/alpha/ref", "new/delta/ref")
  })
}

test "a file whose copy is gone only crosses again with --split" with scenarios {
  with_newcomer(() => {
    for project in ["alpha", "beta"] { io.remove_tree("new/{project}") }
    expect_held("run old new delta", "delta", missing_reference)
    expect succeed("run old new --split").ends_with("; 1 crossed a second time\n")
    expect io.read_text("new/delta/ref") == "r".repeat(1000)
  })
}

test "an edit at either end holds the project, even if it keeps the size and time" with scenarios {
  with_newcomer(() => {
    edited: Path = if each(true, false) { "old/alpha/ref" } else { "new/alpha/ref" }
    before = stat(edited)
    overwrite(edited, "X")
    file_details.set_times(edited, before.modified, before.accessed)
    earlier = io.read_text("new/alpha/ref")

    result = run_command("run old new")
    expect result.exit_code == 1 and not io.exists("new/delta")
    expect result.stderr.starts_with("ferry: delta is held: ")
    expect result.stderr.ends_with("now have different contents\n")

    expect succeed("run old new --split").contains("added 1,000 bytes")
    expect io.read_text("new/delta/ref") == io.read_text("old/delta/ref")
    expect io.read_text("new/alpha/ref") == earlier
  })
}

test "a group stays whole once its copy has been given the same edit" with scenarios {
  with_newcomer(() => {
    overwrite("old/alpha/ref", "X")
    overwrite("new/alpha/ref", "X")
    _ = succeed("run old new")
    expect is_shared("new/alpha/ref", "new/delta/ref")
  })
}

test "other permissions hold the project, unless --loose accepts them" with scenarios {
  with_newcomer(() => {
    file_details.chmod("old/alpha/ref", 0o600)
    wait(1m)
    _ = succeed("plan old new --loose")
    expect run_command("run old new").stderr.ends_with("different owners or permissions\n")
    expect succeed("run old new --loose").ends_with("; 1 without all their metadata\n")
    expect is_shared("new/alpha/ref", "new/delta/ref")
  })
}

test "a plan remembers what it has read, and still notices a later edit" with scenarios {
  with_newcomer(() => {
    first = io.read("new/.ferry/ledger")
    _ = succeed("plan old new")
    second = io.read("new/.ferry/ledger")
    _ = succeed("plan old new")
    expect first != second and io.read("new/.ferry/ledger") == second

    wait(1m)
    overwrite("new/alpha/ref", "X")
    expect run_command("run old new").exit_code == 1
  })
}

test "a file that had settled when it crossed is linked without a comparison" with scenarios {
  with_store(() => {
    wait(1m)
    _ = succeed("run old new alpha")
    wait(1m)

    // A plan would record a comparison.
    ledger = io.read("new/.ferry/ledger")
    _ = succeed("plan old new")
    expect io.read("new/.ferry/ledger") == ledger
  })
}

test "--loose only accepts a difference for the night that it's passed" with scenarios {
  with_coarse_store(() => {
    _ = succeed("run old new alpha")
    file_details.chmod("old/alpha/ref", 0o600)
    wait(1m)
    _ = succeed("run old new beta --loose")
    expect_held("run old new gamma", "gamma", "different owners or permissions")
    expect succeed("run old new --loose").ends_with("; 1 without all their metadata\n")
  })
}

test "a copy whose permissions change within a tick of its arrival isn't linked" with scenarios {
  with_coarse_store(() => {
    _ = succeed("run old new alpha")
    file_details.chmod("new/alpha/ref", 0o666)
    expect_held("run old new beta", "beta", "different owners or permissions")
  })
}

// Edits a file, runs a command, and edits the file again so soon that its times don't move.
fn edit_around(arguments: Str, path: Path, first_text: Str) {
  overwrite(path, first_text)
  first = stat(path)
  _ = succeed(arguments)
  overwrite(path, "X")
  expect disks.rounded(stat(path).changed) == disks.rounded(first.changed)
  wait(1m)
}

test "a file that's edited just before and just after it crosses isn't linked" with scenarios {
  with_coarse_store(() => {
    edit_around("run old new alpha", "old/alpha/ref", "2")
    expect_held("run old new gamma", "gamma", "different contents")
  })
}

test "a file or a copy that's edited just before and just after they're compared isn't linked"
    with scenarios {
  with_coarse_store(() => {
    _ = succeed("run old new alpha")
    (early, late): (Path, Path) = if each(true, false) {
      ("new/alpha/ref", "old/alpha/ref")
    } else {
      ("old/alpha/ref", "new/alpha/ref")
    }

    overwrite(early, "2")
    wait(1m)
    edit_around(each("plan old new", "run old new beta"), late, "2")
    expect_held("run old new gamma", "gamma", "different contents")
  })
}

// Beta has been given a second copy of the file that it shares with alpha and gamma.
fn after_split(scene: fn()) {
  with_coarse_store(() => {
    _ = succeed("run old new alpha")
    overwrite("old/alpha/ref", "2")
    _ = succeed("run old new beta --split")
    scene()
  })
}

test "a split is undone by mending the first copy and copying the project again" with scenarios {
  after_split(() => {
    overwrite("new/alpha/ref", "2")
    io.remove_tree("new/beta")
    _ = succeed("run old new beta")
    expect is_shared("new/alpha/ref", "new/beta/ref")
  })
}

test "one split doesn't allow another" with scenarios {
  after_split(() => {
    io.remove_tree("old/beta")
    overwrite("old/alpha/ref", "3")
    expect_held("run old new gamma", "gamma", "different contents")
  })
}

// Alpha's reference becomes a file of its own, with the same contents.
fn unshare_reference(end: Path) { io.save("{end}/alpha/ref", "r".repeat(1000)) }

test "a project that's copied again doesn't lend its new files to an old link group"
    with scenarios {
  with_store(() => {
    _ = succeed("run old new alpha")
    unshare_reference("old")
    io.remove_tree("new/alpha")
    _ = succeed("run old new alpha")
    if each(true, false) { io.remove_tree("old/alpha") }

    expect succeed("run old new beta").contains("Copied beta: added 1,200 bytes")
    expect not is_shared("new/alpha/ref", "new/beta/data/ref")
  })
}

test "a name that has left its link group at both ends isn't brought back into it" with scenarios {
  with_store(() => {
    _ = succeed("run old new alpha")
    unshare_reference("old")
    unshare_reference("new")
    _ = succeed("run old new beta")
    expect not is_shared("new/alpha/ref", "new/beta/data/ref")
  })
}

test "a new file with the copy's inode number is told from it by its birth time" with scenarios {
  with_coarse_store(() => {
    disks.set_birth_time("old/alpha/ref", 1)
    _ = succeed("run old new alpha")
    number = stat("new/alpha/ref").inode
    paths: List<Path> = ["old/alpha/ref", "new/alpha/ref"]
    for path in paths {
      io.remove(path)
      overwrite(path, "1")
      disks.set_birth_time(path, 2)
    }

    expect stat("new/alpha/ref").inode == number
    _ = succeed("run old new beta")
    expect not is_shared("new/alpha/ref", "new/beta/ref")
  })
}
