// How a file's copy is found after a restore or a deduplication, and what happens if it's missing.
import file_details
import io
import server/scenarios { run_command, wait, write_file }
import ./disks
import ./scenes { expect_held, is_shared, link, overwrite, stat, succeed }
import ./stores { missing_reference, with_coarse_store, with_store }

// Gives these projects a new file to share, with the old one's contents, as a restore would.
fn restore_reference(projects: [Text], contents: Str = "1") {
  write_file("restored", contents)
  disks.set_birth_time("restored", 2)
  for project in projects {
    io.remove("old/{project}/ref")
    link("restored", "old/{project}/ref")
  }

  io.remove("restored")
}

// Alpha has crossed, with the file that it shares with beta and gamma.
fn after_alpha(scene: fn()) {
  with_coarse_store(() => {
    disks.set_birth_time("old/alpha/ref", 1)
    wait(1m)
    _ = succeed("run old new alpha")
    scene()
  })
}

const linked_one = "added 0 bytes in 0 files, and linked 1 to earlier copies\n"

test "a restore of the source keeps a link group whole" with scenarios {
  after_alpha(() => {
    restore_reference(["alpha", "beta", "gamma"])
    expect succeed("plan old new").contains("Ready: 2 projects, adding 0 bytes")
    expect succeed("run old new beta").ends_with(linked_one)

    for project in ["alpha", "beta"] { io.remove_tree("old/{project}") }
    expect succeed("run old new").ends_with(linked_one) and stat("new/alpha/ref").links == 3
  })
}

test "files that are deduplicated after one has crossed share its copy" with scenarios {
  with_store(() => {
    write_file("old/gamma/notes", "aaa")
    _ = succeed("run old new alpha")
    io.remove("old/alpha/notes")
    link("old/gamma/notes", "old/alpha/notes")
    expect succeed("run old new gamma").contains("Copied gamma: added 200 bytes")
    expect is_shared("new/alpha/notes", "new/gamma/notes")
  })
}

test "a restored file that differs from the copy under its name holds its project" with scenarios {
  after_alpha(() => {
    has_other_contents = each(true, false)
    restore_reference(["alpha", "beta", "gamma"], if has_other_contents { "2" } else { "1" })
    file_details.chmod("old/alpha/ref", 0o600)
    expect_held(
      "run old new beta",
      "beta",
      if has_other_contents { "different contents" } else { "permissions" },
    )

    // Later projects share the newest copy, even after another restore.
    _ = succeed("run old new beta --split")
    restore_reference(["alpha", "beta", "gamma"], io.read_text("old/beta/ref"))
    file_details.chmod("old/alpha/ref", 0o600)
    _ = succeed("run old new")
    expect is_shared("new/beta/ref", "new/gamma/ref") and stat("new/alpha/ref").links == 1
  })
}

test "a link that would join separate files holds the project, until --split" with scenarios {
  after_alpha(() => {
    _ = succeed("run old new beta")
    restore_reference(["beta", "gamma"])
    expect_held("run old new gamma", "gamma", "old/alpha/ref, which is another file")
    expect succeed("run old new --split").contains("Copied gamma: added 1 byte")
    expect stat("new/gamma/ref").links == 1
  })
}

test "a crossed name with a new version is only out of date, and holds nothing" with scenarios {
  after_alpha(() => {
    _ = succeed("run old new beta")
    restore_reference(["alpha"], each("2", "22"))
    expect succeed("run old new").ends_with(linked_one)
    expect is_shared("new/beta/ref", "new/gamma/ref")
  })
}

test "a copy goes to the file that has its name, and then never to the one that had it"
    with scenarios {
  after_alpha(() => {
    restore_reference(["alpha", "beta"])
    expect run_command(each("run old new", "run old new gamma beta")).exit_code == 1
    expect is_shared("new/alpha/ref", "new/beta/ref")

    io.make_folders("old/delta")
    link("old/beta/ref", "old/delta/ref")
    for project in ["alpha", "beta"] {
      io.remove_tree("old/{project}")
      expect_held("run old new gamma", "gamma", "which is another file")
    }

    _ = succeed("run old new gamma --split")
    _ = succeed("run old new")
    expect stat("new/gamma/ref").links == 1 and is_shared("new/beta/ref", "new/delta/ref")
  })
}

test "two files don't arrive as one because their copies were deduplicated" with scenarios {
  after_alpha(() => {
    restore_reference(["beta"])
    link("old/beta/ref", "old/gamma/twin")
    _ = succeed("run old new beta")
    io.remove("new/beta/ref")
    link("new/alpha/ref", "new/beta/ref")
    if each(true, false) {
      for project in ["alpha", "beta"] { io.remove_tree("old/{project}") }
    }

    expect_held("run old new gamma", "gamma", "which is another file")
  })
}

test "a crossed project that can't be read only holds those whose files it may have"
    with scenarios {
  after_alpha(() => {
    write_file("old/delta/reads", "own")
    restore_reference(["alpha", "beta", "gamma"])
    file_details.chmod("old/alpha", 0)
    expect_held(
      "run old new beta",
      "beta",
      "may have a name in a crossed project that can't be read",
    )
    expect run_command("run old new delta").exit_code == 0
    _ = succeed("run old new beta --split")
  })
}

test "a copy that was renamed holds the project, until it's put back" with scenarios {
  after_alpha(() => {
    (from, to): (Path, Path) = if each(true, false) {
      ("new/alpha", "new/alpha 2")
    } else {
      ("new/alpha/ref", "new/alpha/genome")
    }

    io.rename(from, to)
    match each(0..3) {
      0 => io.remove_tree("old/alpha")
      1 => restore_reference(["alpha", "beta", "gamma"])
      else => {}
    }

    plan = run_command("plan old new")
    expect plan.exit_code == 1 and plan.stderr.contains(missing_reference)
    expect_held("run old new beta", "beta", missing_reference)
    io.rename(to, from)
    expect succeed("run old new beta").ends_with(linked_one)
  })
}

test "a copy is still missed once another file is recorded under its original's number"
    with scenarios {
  after_alpha(() => {
    number = stat("old/alpha/ref").inode
    io.make_folders("old/delta")
    restore_reference(["alpha", "beta", "gamma"])
    overwrite("old/delta/reads", "own")
    expect stat("old/delta/reads").inode == number

    io.remove("new/alpha/ref")
    expect run_command("run old new delta").exit_code == 0
    expect_held("run old new beta", "beta", missing_reference)
  })
}

test "a name that a crossed project gained later has no copy to miss" with scenarios {
  with_store(() => {
    _ = succeed("run old new alpha")
    link("old/gamma/notes", "old/alpha/late")
    expect succeed("run old new gamma").ends_with("in 2 files, and linked 0 to earlier copies\n")
  })
}

test "the files of a project that's copied again hold no project in that run" with scenarios {
  after_alpha(() => {
    _ = succeed("run old new beta")
    for project in ["alpha", "beta"] { io.remove_tree("new/{project}") }
    match each(0..3) {
      0 => io.remove("old/alpha/ref")
      1 => restore_reference(["alpha", "beta", "gamma"])
      else => {}
    }

    expect_held("run old new gamma", "gamma", "is missing")
    _ = succeed(each("run old new alpha gamma", "run old new gamma alpha"))
    expect stat("new/gamma/ref").links == if io.exists("old/alpha/ref") { 2 } else { 1 }
  })
}
