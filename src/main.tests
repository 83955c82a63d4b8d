// The command line, the plan and the budget, and what a night copies or refuses.
import file_details
import io
import system { FileKind }
import server/scenarios { CommandResult, main_host, run_command, write_file }
import ./disks { FileSystem }
import ./scenes { expect_night, expect_refusal, is_shared, link, on_file_system, stat, succeed }
import ./stores { arrived, with_newcomer, with_store }

test "a plan counts each shared file once" with scenarios {
  with_store(() => {
    stdout = """
                  ADDS        FULL SIZE  PROJECT
                  1003             1003  alpha
                  1200             1200  beta
                   205              205  gamma
      Ready: 3 projects, adding 1,208 bytes (1.2 KiB)
      Tonight: 3 projects, adding 1,208 bytes (1.2 KiB)
                  1003                   alpha
                   200                   beta
                     5                   gamma

      """
    expect run_command("plan old new") == CommandResult { stdout }
  })
}

test "a project that can't be read is held, and the others are still sized" with scenarios {
  with_store(() => {
    file_details.chmod("old/beta/data", 0)
    result = run_command("plan old new")
    expect result.exit_code == 1 and result.stderr.starts_with("ferry: beta is held: ")
    expect result.stdout.contains("held                -  beta\n")
    expect result.stdout.contains("Ready: 2 projects, adding 1,208 bytes")
  })
}

test "a wrong command line is refused" with scenarios {
  with_store(() => {
    expect_refusal("plan old nowhere", "no such file or folder")
    expect_refusal("run old new alpha omega", "no project called omega")
    expect_refusal("run old new --budget=-1", "must be a size")
    expect_refusal("plan old old/alpha", "overlap")
    expect_refusal("plan old/alpha old", "overlap")
    expect_refusal("plan old new --memory 1K", "at least 64K")
    expect_refusal("plan old new --memory lots", "must be a size")
  })
}

test "a run copies each project once, with its links and its read-only folders" with scenarios {
  with_store(() => {
    write_file("old/readme", "hello")
    file_details.chmod("old/beta/data", 0o555)
    file_details.chmod("old/beta", 0o550)
    expect succeed("run old new").contains("Copied alpha: added 1,003 bytes in 2 files,")

    expect io.list_names("new") == [".ferry", "alpha", "beta", "gamma", "readme"]
    expect io.list_names("new/.ferry") == ["ledger", "lock"]
    expect io.read_text("new/readme") == "hello"
    expect is_shared("new/beta/data/ref", "new/beta/ref again")
    expect (stat("new/beta").mode, stat("new/beta/data").mode) == (0o550, 0o555)
    expect stat("new/beta").modified == stat("old/beta").modified
    expect succeed("run old new").ends_with("Tonight: 0 projects, adding 0 bytes\n")
  })
}

test "the reserved names aren't projects, and the ledger is private" with scenarios {
  with_store(() => {
    for name in ["lost+found", ".ferry", ".ferry-partial"] { write_file("old/{name}/a", "a") }
    _ = succeed("run old new")
    expect io.list_names("new") == [".ferry", "alpha", "beta", "gamma"]
    expect io.list_names("new/.ferry") == ["ledger", "lock"] and stat("new/.ferry").mode == 0o700
  })
}

test "an owner that can't be kept stops a project, unless --loose goes without it" with scenarios {
  with_store(() => {
    theirs: Path = if each(true, false) { "old/gamma" } else { "old/gamma/notes" }
    for entry in io.walk("old", _ => true) { file_details.chown(entry.path, 7, none) }
    file_details.chown(theirs, 5, none)
    main_host().edit_disk(disk => { disk.user = 7 })
    result = run_command("run old new gamma")
    expect result.exit_code == 1 and result.stderr.contains("can't keep the owner")
    expect not io.exists("new/gamma")
    expect succeed("run old new gamma --loose").ends_with("; 1 without all their metadata\n")
  })
}

test "a disk that ignores modes stops a project, unless --loose goes without them" with scenarios {
  with_store(() => {
    file_details.chmod("old/gamma/notes", 0o600)
    main_host().edit_disk(disk => { disk.fixed_mode = 0o777 })
    result = run_command("run old new gamma")
    expect result.exit_code == 1 and result.stderr.contains("can't keep the mode")
    expect succeed("run old new gamma --loose").ends_with("; 3 without all their metadata\n")
  })
}

test "a project that fails leaves nothing behind, and the others are copied" with scenarios {
  with_store(() => {
    file_details.chmod("old/gamma/notes", 0)
    result = run_command("run old new")
    expect result.exit_code == 1 and result.stderr.starts_with("ferry: gamma wasn't copied: ")
    expect io.list_names("new") == [".ferry", "alpha", "beta"]
    expect io.list_names("new/.ferry") == ["ledger", "lock"]
  })
}

test "a name that's taken at the destination is left alone" with scenarios {
  with_store(() => {
    _ = succeed("run old new")
    write_file("old/delta/a", "theirs")
    write_file("new/delta/a", "ours")
    result = run_command("run old new")
    expect result.exit_code == 1
    expect result.stderr == "ferry: delta is held: something else has its name at the destination\n"
    expect io.read_text("new/delta/a") == "ours"
  })
}

test "a ledger that's lost, damaged or for another source stops the migration" with scenarios {
  with_store(() => {
    _ = succeed("run old new")
    write_file("other/delta/a", "a")
    expect_refusal("run other new", "for another source")
    write_file("new/.ferry/ledger", "nonsense")
    expect_refusal("run old new", "is damaged")
    io.remove_tree("new/.ferry")
    expect_refusal("run old new", "already has alpha, and no ledger")
  })
}

test "a file at the top crosses and catches up as a project, and a refused run copies nothing"
    with scenarios {
  on_file_system(FileSystem {}, () => {
    write_file("s/a/f", "A".repeat(1500))
    write_file("s/b/g", "T".repeat(600))
    write_file("s/README", "hello")
    write_file("s/lost+found/x", "GG")
    write_file("d/keep", "")
    expect_night(
      "plan s d --budget 4",
      "no project fits the budget",
      """
                    ADDS        FULL SIZE  PROJECT
                       5                5  README
                    1500             1500  a
                     600              600  b
        Ready: 3 projects, adding 2,105 bytes (2.1 KiB)
        Tonight: 0 projects, adding 0 bytes
        """,
    )

    expect_night("run s d b/ a README --budget 2K", none, """
                  ADDS        FULL SIZE  PROJECT
                     5                5  README
                  1500             1500  a
                   600              600  b
      Ready: 3 projects, adding 2,105 bytes (2.1 KiB)
      Tonight: 2 projects, adding 605 bytes
                   600                   b
                     5                   README
      Copied b: added 600 bytes in 1 file, and linked 0 to earlier copies
      Copied README: added 5 bytes in 1 file, and linked 0 to earlier copies
      """)

    write_file("s/README", "hello again")
    expect_night("run s d README --update", none, """
                  ADDS        FULL SIZE  PROJECT
                    11               11  README (behind)
                  1500             1500  a
      Ready: 2 projects, adding 1,511 bytes (1.5 KiB)
      Tonight: 1 project, adding 11 bytes
                    11                   README (behind)
      Updated README: added 11 bytes in 1 file, and linked 0 to earlier copies
      Kept the old README as d/.ferry/old/README/1
      """)

    expect io.read_text("d/.ferry/old/README/1") == "hello"

    expect_refusal("run s d a omega", "the source has no project called omega")
    write_file("t/c/f", "CC")
    expect_refusal("run t d", "another source")
    write_file("d/.ferry/ledger", "nonsense")
    expect_refusal("run s d", "damaged")
    expect io.list_names("d") == [".ferry", "README", "b", "keep"]
  })
}

test "a first run copies nothing if the destination has a project already, or is in the source"
    with scenarios {
  on_file_system(FileSystem {}, () => {
    write_file("s/a/f", "ACGT")
    write_file("s/b/g", "TT")
    write_file("d/a/f", "ACGT")
    expect_refusal("run s d", "no ledger")
    expect_refusal("run s s/b", "overlap")
    expect io.list_names("d") == [".ferry", "a"] and io.list_names("s/b") == ["g"]
  })
}

test "damage anywhere in the ledger stops the night before anything is copied" with scenarios {
  run_as_written()  // It already damages every byte, and shorter tests run the same command.
  set_time_limit(300s)
  with_newcomer(() => {
    var ledger = io.read("new/.ferry/ledger")
    ledger[each(0..ledger.size)] ^= 1
    io.save("new/.ferry/ledger", ledger)
    result = run_command("run old new")
    expect result.exit_code == 2 and result.stderr.contains("is damaged")
    expect result.stderr.lines().size == 1 and not io.exists("new/delta")
  })
}

test "a sparse file of an exbibyte is sized, and doesn't hold up the other projects"
    with scenarios {
  on_file_system(FileSystem { size_scale: 1 << 60 }, () => {
    io.make_folders("new")
    write_file("old/alpha/huge", "1")
    link("old/alpha/huge", "old/alpha/huge again")
    write_file("old/beta/notes", "bbb")
    expect succeed("run old new --budget 1G").contains("{1 << 60} {1 << 60}  alpha\n")
    expect arrived() == ["beta"]

    write_file("old/alpha/more", "1234567")
    link("old/alpha/more", "old/alpha/more again")
    expect_refusal("plan old new", "over 8 EiB")
  })
}

test "a sparse file that's too large to make fails its own project, and no other" with scenarios {
  on_file_system(FileSystem { size_scale: 1 << 60 }, () => {
    io.make_folders("new")
    write_file("old/alpha/huge", "1".repeat(each(1..=7)))
    link("old/alpha/huge", "old/alpha/huge again")
    write_file("old/beta/notes", "bbb")
    result = run_command("run old new")
    expect result.exit_code == 1 and result.stderr.ends_with("it's too large\n")
    expect arrived() == ["beta"]
  })
}

test "every kind of name is copied or left out with a warning, wherever it is" with scenarios {
  kind = each(FileKind.all)
  on_file_system(FileSystem { pipes_seem: kind }, () => {
    io.make_folders("new")
    for project in ["alpha", "omega"] { write_file("old/{project}/notes", "aaa") }
    (original, made): (Path, Path) = if each(true, false) {
      ("old/odd", "new/odd")
    } else {
      ("old/alpha/odd", "new/alpha/odd")
    }

    match kind {
      :file => io.save(original, "")
      :folder => io.make_folders(original)
      :link => file_details.make_symlink("nowhere", original)
      else => file_details.make_pipe(original, 0o644)
    }

    result = run_command(each("run old new", "run old new {io.list_names("old").join(" ")}"))
    expect result.exit_code == 0 and io.exists("new/alpha/notes") and io.exists("new/omega/notes")
    if kind is :file | :folder | :link | :pipe {
      expect result.stderr == "" and stat(made).kind == kind
    } else {
      expect result.stderr.starts_with("ferry: left out ") and result.stderr.lines().size == 1
      expect not io.exists(made)
    }

    expect run_command("plan old new").stdout.contains("Ready: 0 projects")
  })
}

test "a new source with the old one's inode number is refused by its birth time" with scenarios {
  on_file_system(FileSystem {}, () => {
    io.make_folders("new")
    write_file("old/alpha/notes", "aaa")
    disks.set_birth_time("old", 1)
    _ = succeed("run old new")
    disks.set_birth_time("old", 2)
    expect_refusal("run old new", "for another source")
  })
}

test "each night takes the projects that fit its budget" with scenarios {
  with_store(() => {
    expect succeed("run old new --budget 1202").contains("Tonight: 1 project, adding 1,003 bytes")
    expect arrived() == ["alpha"]

    result = run_command("run old new --budget 199")
    expect (result.exit_code, result.stderr) == (1, "ferry: no project fits the budget\n")

    expect succeed("run old new --budget 205").contains("Tonight: 2 projects, adding 205 bytes")
    expect is_shared("new/alpha/ref", "new/beta/data/ref")
    expect is_shared("new/beta/data/index", "new/gamma/index")
  })
}

test "a project that's too large doesn't hold up a smaller one" with scenarios {
  with_store(() => {
    _ = succeed("run old new --budget 1000")
    expect arrived() == ["gamma"]
  })
}

test "named projects go in the order given, and a plan copies none" with scenarios {
  with_store(() => {
    expect succeed("plan old new gamma/ beta gamma")
      .ends_with("205                   gamma\n            1000                   beta\n")
    expect arrived().is_empty()

    _ = succeed("run old new gamma beta")
    expect arrived() == ["beta", "gamma"]
    expect succeed("run old new gamma").ends_with("Tonight: 0 projects, adding 0 bytes\n")
  })
}

test "a project that was removed from the destination is copied again only by name" with scenarios {
  with_store(() => {
    _ = succeed("run old new")
    io.remove_tree("new/alpha")
    _ = succeed("run old new")
    expect arrived() == ["beta", "gamma"]

    expect succeed("run old new alpha").contains("Copied alpha: added 3 bytes")
    expect is_shared("new/alpha/ref", "new/beta/data/ref")
  })
}

// What a night prints if these projects remain, share nothing, and the first is tonight's.
fn plan_of(projects: [(Text, Int)]) -> Text {
  var text = "            ADDS        FULL SIZE  PROJECT\n"
  for (name, size) in projects {
    text.add("               {size}                {size}  {name}\n")
  }

  total = projects.sum(project => project.1)
  text.add("Ready: {projects.size.with_noun("project", "projects")}, adding {total} bytes\n")
  (first, adds) = projects[0]
  text.add("Tonight: 1 project, adding {adds} bytes\n")
  text + "               {adds}                   {first}\n"
}

test "files that are only alike stay separate, and changes in a crossed project hold nothing"
    with scenarios {
  scenarios.run(main, autostart: false, () => {
    for project in ["a", "b"] { write_file("s/{project}/f", "ACGT") }
    write_file("s/c/g", "TT")
    write_file("d/keep", "x")
    unlinked = "bytes in 1 file, and linked 0 to earlier copies\n"
    expect succeed("run s d a")
      == plan_of([("a", 4), ("b", 4), ("c", 2)]) + "Copied a: added 4 {unlinked}"
    expect succeed("run s d b") == plan_of([("b", 4), ("c", 2)]) + "Copied b: added 4 {unlinked}"

    write_file("s/a/late", "new")
    expect succeed("plan s d") == plan_of([("c", 2)])
    write_file("d/b/f", "edited at the destination")
    expect succeed("run s d --loose") == plan_of([("c", 2)]) + "Copied c: added 2 {unlinked}"

    write_file("s/e/f", "GG")
    write_file("d/e/f", "GG")
    stdout = """
                  ADDS        FULL SIZE  PROJECT
                  held                -  e
      Ready: 0 projects, adding 0 bytes
      Tonight: 0 projects, adding 0 bytes

      """
    stderr = "ferry: e is held: something else has its name at the destination\n"
    expect run_command("plan s d") == CommandResult { exit_code: 1, stdout, stderr }
  })
}
