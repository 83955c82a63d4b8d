// These tests run the real main on a simulated machine, whose disk has no birth times unless a test
// gives them.
import file_details
import io
import sim
import system { FileKind, FileTime }
import server/scenarios {
  CommandResult, kill, main_host, power_loss, run_command, wait, write_file,
}
import ./disks { FileSystem }
import ./ledger { Header, Revision, read_header }
import ./model { Kind, Model, Place, Project, Step }
import ./node
import ./scenes {
  expect_held, expect_night, expect_refusal, interrupt, is_shared, link, on_file_system, overwrite,
  stat, succeed,
}

// Three projects. The first two share 1,000 bytes, and the last two share 200.
fn with_store(scene: fn()) {
  scenarios.run(main, autostart: false, () => {
    write_file("old/alpha/ref", "r".repeat(1000))
    write_file("old/alpha/notes", "aaa")
    write_file("old/beta/data/index", "i".repeat(200))
    write_file("old/gamma/notes", "ggggg")
    link("old/alpha/ref", "old/beta/data/ref")
    link("old/alpha/ref", "old/beta/ref again")
    link("old/beta/data/index", "old/gamma/index")
    io.make_folders("new")
    scene()
  })
}

test "a plan counts each shared file once" with scenarios {
  with_store(() => {
    stdout = """
                  ADDS        FULL SIZE  PROJECT
                  1003             1003  alpha
                  1200             1200  beta
                   205              205  gamma
      Ready: 3 projects, adding 1,208 bytes (1.2 KiB)
      Tonight: 3 projects, adding 1,208 bytes (1.2 KiB)
                  1003                   alpha
                   200                   beta
                     5                   gamma

      """
    expect run_command("plan old new") == CommandResult { stdout }
  })
}

test "a project that can't be read is held, and the others are still sized" with scenarios {
  with_store(() => {
    file_details.chmod("old/beta/data", 0)
    result = run_command("plan old new")
    expect result.exit_code == 1 and result.stderr.starts_with("ferry: beta is held: ")
    expect result.stdout.contains("held                -  beta\n")
    expect result.stdout.contains("Ready: 2 projects, adding 1,208 bytes")
  })
}

test "a wrong command line is refused" with scenarios {
  with_store(() => {
    expect_refusal("plan old nowhere", "no such file or folder")
    expect_refusal("run old new alpha omega", "no project called omega")
    expect_refusal("run old new --budget=-1", "must be a size")
    expect_refusal("plan old old/alpha", "overlap")
    expect_refusal("plan old/alpha old", "overlap")
    expect_refusal("plan old new --memory 1K", "at least 64K")
    expect_refusal("plan old new --memory lots", "must be a size")
  })
}

test "a run copies each project once, with its links and its read-only folders" with scenarios {
  with_store(() => {
    write_file("old/readme", "hello")
    file_details.chmod("old/beta/data", 0o555)
    file_details.chmod("old/beta", 0o550)
    expect succeed("run old new").contains("Copied alpha: added 1,003 bytes in 2 files,")

    expect io.list_names("new") == [".ferry", "alpha", "beta", "gamma", "readme"]
    expect io.list_names("new/.ferry") == ["ledger", "lock"]
    expect io.read_text("new/readme") == "hello"
    expect is_shared("new/beta/data/ref", "new/beta/ref again")
    expect (stat("new/beta").mode, stat("new/beta/data").mode) == (0o550, 0o555)
    expect stat("new/beta").modified == stat("old/beta").modified
    expect succeed("run old new").ends_with("Tonight: 0 projects, adding 0 bytes\n")
  })
}

test "the reserved names aren't projects, and the ledger is private" with scenarios {
  with_store(() => {
    for name in ["lost+found", ".ferry", ".ferry-partial"] { write_file("old/{name}/a", "a") }
    _ = succeed("run old new")
    expect io.list_names("new") == [".ferry", "alpha", "beta", "gamma"]
    expect io.list_names("new/.ferry") == ["ledger", "lock"] and stat("new/.ferry").mode == 0o700
  })
}

test "an owner that can't be kept stops a project, unless --loose goes without it" with scenarios {
  with_store(() => {
    theirs: Path = if each(true, false) { "old/gamma" } else { "old/gamma/notes" }
    for entry in io.walk("old", _ => true) { file_details.chown(entry.path, 7, none) }
    file_details.chown(theirs, 5, none)
    main_host().edit_disk(disk => { disk.user = 7 })
    result = run_command("run old new gamma")
    expect result.exit_code == 1 and result.stderr.contains("can't keep the owner")
    expect not io.exists("new/gamma")
    expect succeed("run old new gamma --loose").ends_with("; 1 without all their metadata\n")
  })
}

test "a disk that ignores modes stops a project, unless --loose goes without them" with scenarios {
  with_store(() => {
    file_details.chmod("old/gamma/notes", 0o600)
    main_host().edit_disk(disk => { disk.fixed_mode = 0o777 })
    result = run_command("run old new gamma")
    expect result.exit_code == 1 and result.stderr.contains("can't keep the mode")
    expect succeed("run old new gamma --loose").ends_with("; 3 without all their metadata\n")
  })
}

test "a project that fails leaves nothing behind, and the others are copied" with scenarios {
  with_store(() => {
    file_details.chmod("old/gamma/notes", 0)
    result = run_command("run old new")
    expect result.exit_code == 1 and result.stderr.starts_with("ferry: gamma wasn't copied: ")
    expect io.list_names("new") == [".ferry", "alpha", "beta"]
    expect io.list_names("new/.ferry") == ["ledger", "lock"]
  })
}

test "a name that's taken at the destination is left alone" with scenarios {
  with_store(() => {
    _ = succeed("run old new")
    write_file("old/delta/a", "theirs")
    write_file("new/delta/a", "ours")
    result = run_command("run old new")
    expect result.exit_code == 1
    expect result.stderr == "ferry: delta is held: something else has its name at the destination\n"
    expect io.read_text("new/delta/a") == "ours"
  })
}

test "a ledger that's lost, damaged or for another source stops the migration" with scenarios {
  with_store(() => {
    _ = succeed("run old new")
    write_file("other/delta/a", "a")
    expect_refusal("run other new", "for another source")
    write_file("new/.ferry/ledger", "nonsense")
    expect_refusal("run old new", "is damaged")
    io.remove_tree("new/.ferry")
    expect_refusal("run old new", "already has alpha, and no ledger")
  })
}

test "a file at the top crosses and catches up as a project, and a refused run copies nothing"
    with scenarios {
  on_file_system(FileSystem {}, () => {
    write_file("s/a/f", "A".repeat(1500))
    write_file("s/b/g", "T".repeat(600))
    write_file("s/README", "hello")
    write_file("s/lost+found/x", "GG")
    write_file("d/keep", "")
    expect_night(
      "plan s d --budget 4",
      "no project fits the budget",
      """
                    ADDS        FULL SIZE  PROJECT
                       5                5  README
                    1500             1500  a
                     600              600  b
        Ready: 3 projects, adding 2,105 bytes (2.1 KiB)
        Tonight: 0 projects, adding 0 bytes
        """,
    )

    expect_night("run s d b/ a README --budget 2K", none, """
                  ADDS        FULL SIZE  PROJECT
                     5                5  README
                  1500             1500  a
                   600              600  b
      Ready: 3 projects, adding 2,105 bytes (2.1 KiB)
      Tonight: 2 projects, adding 605 bytes
                   600                   b
                     5                   README
      Copied b: added 600 bytes in 1 file, and linked 0 to earlier copies
      Copied README: added 5 bytes in 1 file, and linked 0 to earlier copies
      """)

    write_file("s/README", "hello again")
    expect_night("run s d README --update", none, """
                  ADDS        FULL SIZE  PROJECT
                    11               11  README (behind)
                  1500             1500  a
      Ready: 2 projects, adding 1,511 bytes (1.5 KiB)
      Tonight: 1 project, adding 11 bytes
                    11                   README (behind)
      Updated README: added 11 bytes in 1 file, and linked 0 to earlier copies
      Kept the old README as d/.ferry/old/README/1
      """)

    expect io.read_text("d/.ferry/old/README/1") == "hello"

    expect_refusal("run s d a omega", "the source has no project called omega")
    write_file("t/c/f", "CC")
    expect_refusal("run t d", "another source")
    write_file("d/.ferry/ledger", "nonsense")
    expect_refusal("run s d", "damaged")
    expect io.list_names("d") == [".ferry", "README", "b", "keep"]
  })
}

test "a first run copies nothing if the destination has a project already, or is in the source"
    with scenarios {
  on_file_system(FileSystem {}, () => {
    write_file("s/a/f", "ACGT")
    write_file("s/b/g", "TT")
    write_file("d/a/f", "ACGT")
    expect_refusal("run s d", "no ledger")
    expect_refusal("run s s/b", "overlap")
    expect io.list_names("d") == [".ferry", "a"] and io.list_names("s/b") == ["g"]
  })
}

// The whole store has crossed, and a week later a new project shares alpha's reference.
fn with_newcomer(scene: fn()) {
  with_store(() => {
    wait(1m)
    _ = succeed("run old new")
    wait(7 * 24h)
    io.make_folders("old/delta")
    link("old/alpha/ref", "old/delta/ref")
    wait(1m)
    scene()
  })
}

test "a file is shared with copies from earlier nights, even if it had one name then"
    with scenarios {
  with_newcomer(() => {
    link("old/alpha/notes", "old/delta/notes")
    expect succeed("plan old new").contains("   0             1003  delta\n")
    expect succeed("run old new")
      .ends_with("added 0 bytes in 0 files, and linked 2 to earlier copies\n")
    expect is_shared("new/alpha/ref", "new/delta/ref") and stat("new/delta/ref").links == 4
    expect is_shared("new/alpha/notes", "new/delta/notes")
  })
}

test "a file is still shared once the projects that crossed are gone from the source"
    with scenarios {
  with_newcomer(() => {
    for project in ["alpha", "beta", "gamma"] { io.remove_tree("old/{project}") }
    _ = succeed("run old new")
    expect is_shared("new/alpha/ref", "new/delta/ref")
  })
}

test "any name that's left at the destination will do" with scenarios {
  with_newcomer(() => {
    io.save("new/alpha/ref", "something else")
    io.remove_tree("new/beta/data")
    _ = succeed("run old new")
    expect is_shared("new/beta/ref again", "new/delta/ref")
  })
}

// Removes alpha's notes, and gives their inode number to a file of the same size.
fn reuse_number_for(path: Path) {
  before = stat("old/alpha/notes")
  io.remove("old/alpha/notes")
  overwrite(path, "new")
  expect stat(path).inode == before.inode
  if each(true, false) {
    file_details.set_times(path, before.modified, before.accessed)
  }
}

test "a reused inode number causes no link" with scenarios {
  with_newcomer(() => {
    reuse_number_for("old/delta/notes")
    expect succeed("run old new").contains("Tonight: 1 project, adding 3 bytes")
    expect (io.read_text("new/alpha/notes"), io.read_text("new/delta/notes")) == ("aaa", "new")
  })
}

test "without birth times, a new file with an old name and number passes for an edit"
    with scenarios {
  with_newcomer(() => {
    reuse_number_for("old/alpha/notes")
    link("old/alpha/notes", "old/delta/notes")
    expect run_command("run old new").stderr.ends_with("now have different contents\n")
    _ = succeed("run old new --split")
    expect (io.read_text("new/alpha/notes"), io.read_text("new/delta/notes")) == ("aaa", "new")
  })
}

test "a copy that was restored from a backup is still shared" with scenarios {
  with_newcomer(() => {
    io.save("new/alpha/ref", "r".repeat(1000))
    io.remove_tree("new/beta")
    _ = succeed("run old new")
    expect is_shared("new/alpha/ref", "new/delta/ref")
  })
}

test "a file whose copy is gone only crosses again with --split" with scenarios {
  with_newcomer(() => {
    for project in ["alpha", "beta"] { io.remove_tree("new/{project}") }
    expect_held("run old new delta", "delta", missing_reference)
    expect succeed("run old new --split").ends_with("; 1 crossed a second time\n")
    expect io.read_text("new/delta/ref") == "r".repeat(1000)
  })
}

test "an edit at either end holds the project, even if it keeps the size and time" with scenarios {
  with_newcomer(() => {
    edited: Path = if each(true, false) { "old/alpha/ref" } else { "new/alpha/ref" }
    before = stat(edited)
    overwrite(edited, "X")
    file_details.set_times(edited, before.modified, before.accessed)
    earlier = io.read_text("new/alpha/ref")

    result = run_command("run old new")
    expect result.exit_code == 1 and not io.exists("new/delta")
    expect result.stderr.starts_with("ferry: delta is held: ")
    expect result.stderr.ends_with("now have different contents\n")

    expect succeed("run old new --split").contains("added 1,000 bytes")
    expect io.read_text("new/delta/ref") == io.read_text("old/delta/ref")
    expect io.read_text("new/alpha/ref") == earlier
  })
}

test "a group stays whole once its copy has been given the same edit" with scenarios {
  with_newcomer(() => {
    overwrite("old/alpha/ref", "X")
    overwrite("new/alpha/ref", "X")
    _ = succeed("run old new")
    expect is_shared("new/alpha/ref", "new/delta/ref")
  })
}

test "other permissions hold the project, unless --loose accepts them" with scenarios {
  with_newcomer(() => {
    file_details.chmod("old/alpha/ref", 0o600)
    wait(1m)
    _ = succeed("plan old new --loose")
    expect run_command("run old new").stderr.ends_with("different owners or permissions\n")
    expect succeed("run old new --loose").ends_with("; 1 without all their metadata\n")
    expect is_shared("new/alpha/ref", "new/delta/ref")
  })
}

test "a plan remembers what it has read, and still notices a later edit" with scenarios {
  with_newcomer(() => {
    first = io.read("new/.ferry/ledger")
    _ = succeed("plan old new")
    second = io.read("new/.ferry/ledger")
    _ = succeed("plan old new")
    expect first != second and io.read("new/.ferry/ledger") == second

    wait(1m)
    overwrite("new/alpha/ref", "X")
    expect run_command("run old new").exit_code == 1
  })
}

test "a file that had settled when it crossed is linked without a comparison" with scenarios {
  with_store(() => {
    wait(1m)
    _ = succeed("run old new alpha")
    wait(1m)

    // A plan would record a comparison.
    ledger = io.read("new/.ferry/ledger")
    _ = succeed("plan old new")
    expect io.read("new/.ferry/ledger") == ledger
  })
}

test "damage anywhere in the ledger stops the night before anything is copied" with scenarios {
  run_as_written()  // It already damages every byte, and shorter tests run the same command.
  set_time_limit(300s)
  with_newcomer(() => {
    var ledger = io.read("new/.ferry/ledger")
    ledger[each(0..ledger.size)] ^= 1
    io.save("new/.ferry/ledger", ledger)
    result = run_command("run old new")
    expect result.exit_code == 2 and result.stderr.contains("is damaged")
    expect result.stderr.lines().size == 1 and not io.exists("new/delta")
  })
}

test "a sparse file of an exbibyte is sized, and doesn't hold up the other projects"
    with scenarios {
  on_file_system(FileSystem { size_scale: 1 << 60 }, () => {
    io.make_folders("new")
    write_file("old/alpha/huge", "1")
    link("old/alpha/huge", "old/alpha/huge again")
    write_file("old/beta/notes", "bbb")
    expect succeed("run old new --budget 1G").contains("{1 << 60} {1 << 60}  alpha\n")
    expect arrived() == ["beta"]

    write_file("old/alpha/more", "1234567")
    link("old/alpha/more", "old/alpha/more again")
    expect_refusal("plan old new", "over 8 EiB")
  })
}

test "a sparse file that's too large to make fails its own project, and no other" with scenarios {
  on_file_system(FileSystem { size_scale: 1 << 60 }, () => {
    io.make_folders("new")
    write_file("old/alpha/huge", "1".repeat(each(1..=7)))
    link("old/alpha/huge", "old/alpha/huge again")
    write_file("old/beta/notes", "bbb")
    result = run_command("run old new")
    expect result.exit_code == 1 and result.stderr.ends_with("it's too large\n")
    expect arrived() == ["beta"]
  })
}

test "every kind of name is copied or left out with a warning, wherever it is" with scenarios {
  kind = each(FileKind.all)
  on_file_system(FileSystem { pipes_seem: kind }, () => {
    io.make_folders("new")
    for project in ["alpha", "omega"] { write_file("old/{project}/notes", "aaa") }
    (original, made): (Path, Path) = if each(true, false) {
      ("old/odd", "new/odd")
    } else {
      ("old/alpha/odd", "new/alpha/odd")
    }

    match kind {
      :file => io.save(original, "")
      :folder => io.make_folders(original)
      :link => file_details.make_symlink("nowhere", original)
      else => file_details.make_pipe(original, 0o644)
    }

    result = run_command(each("run old new", "run old new {io.list_names("old").join(" ")}"))
    expect result.exit_code == 0 and io.exists("new/alpha/notes") and io.exists("new/omega/notes")
    if kind is :file | :folder | :link | :pipe {
      expect result.stderr == "" and stat(made).kind == kind
    } else {
      expect result.stderr.starts_with("ferry: left out ") and result.stderr.lines().size == 1
      expect not io.exists(made)
    }

    expect run_command("plan old new").stdout.contains("Ready: 0 projects")
  })
}

test "a new source with the old one's inode number is refused by its birth time" with scenarios {
  on_file_system(FileSystem {}, () => {
    io.make_folders("new")
    write_file("old/alpha/notes", "aaa")
    disks.set_birth_time("old", 1)
    _ = succeed("run old new")
    disks.set_birth_time("old", 2)
    expect_refusal("run old new", "for another source")
  })
}

// Three projects share a file, on a disk whose clock ticks every two seconds.
fn with_coarse_store(scene: fn()) {
  on_file_system(FileSystem { is_coarse: true }, () => {
    io.make_folders("new")
    write_file("old/alpha/ref", "1")
    for project in ["beta", "gamma"] {
      io.make_folders("old/{project}")
      link("old/alpha/ref", "old/{project}/ref")
    }

    wait(1m)
    scene()
  })
}

test "--loose only accepts a difference for the night that it's passed" with scenarios {
  with_coarse_store(() => {
    _ = succeed("run old new alpha")
    file_details.chmod("old/alpha/ref", 0o600)
    wait(1m)
    _ = succeed("run old new beta --loose")
    expect_held("run old new gamma", "gamma", "different owners or permissions")
    expect succeed("run old new --loose").ends_with("; 1 without all their metadata\n")
  })
}

test "a copy whose permissions change within a tick of its arrival isn't linked" with scenarios {
  with_coarse_store(() => {
    _ = succeed("run old new alpha")
    file_details.chmod("new/alpha/ref", 0o666)
    expect_held("run old new beta", "beta", "different owners or permissions")
  })
}

// Edits a file, runs a command, and edits the file again so soon that its times don't move.
fn edit_around(arguments: Str, path: Path, first_text: Str) {
  overwrite(path, first_text)
  first = stat(path)
  _ = succeed(arguments)
  overwrite(path, "X")
  expect disks.rounded(stat(path).changed) == disks.rounded(first.changed)
  wait(1m)
}

test "a file that's edited just before and just after it crosses isn't linked" with scenarios {
  with_coarse_store(() => {
    edit_around("run old new alpha", "old/alpha/ref", "2")
    expect_held("run old new gamma", "gamma", "different contents")
  })
}

test "a file or a copy that's edited just before and just after they're compared isn't linked"
    with scenarios {
  with_coarse_store(() => {
    _ = succeed("run old new alpha")
    (early, late): (Path, Path) = if each(true, false) {
      ("new/alpha/ref", "old/alpha/ref")
    } else {
      ("old/alpha/ref", "new/alpha/ref")
    }

    overwrite(early, "2")
    wait(1m)
    edit_around(each("plan old new", "run old new beta"), late, "2")
    expect_held("run old new gamma", "gamma", "different contents")
  })
}

// Beta has been given a second copy of the file that it shares with alpha and gamma.
fn after_split(scene: fn()) {
  with_coarse_store(() => {
    _ = succeed("run old new alpha")
    overwrite("old/alpha/ref", "2")
    _ = succeed("run old new beta --split")
    scene()
  })
}

test "a split is undone by mending the first copy and copying the project again" with scenarios {
  after_split(() => {
    overwrite("new/alpha/ref", "2")
    io.remove_tree("new/beta")
    _ = succeed("run old new beta")
    expect is_shared("new/alpha/ref", "new/beta/ref")
  })
}

test "one split doesn't allow another" with scenarios {
  after_split(() => {
    io.remove_tree("old/beta")
    overwrite("old/alpha/ref", "3")
    expect_held("run old new gamma", "gamma", "different contents")
  })
}

fn arrived() -> List<Text> { io.list_names("new").filter(name => name != ".ferry") }

test "each night takes the projects that fit its budget" with scenarios {
  with_store(() => {
    expect succeed("run old new --budget 1202").contains("Tonight: 1 project, adding 1,003 bytes")
    expect arrived() == ["alpha"]

    result = run_command("run old new --budget 199")
    expect (result.exit_code, result.stderr) == (1, "ferry: no project fits the budget\n")

    expect succeed("run old new --budget 205").contains("Tonight: 2 projects, adding 205 bytes")
    expect is_shared("new/alpha/ref", "new/beta/data/ref")
    expect is_shared("new/beta/data/index", "new/gamma/index")
  })
}

test "a project that's too large doesn't hold up a smaller one" with scenarios {
  with_store(() => {
    _ = succeed("run old new --budget 1000")
    expect arrived() == ["gamma"]
  })
}

test "named projects go in the order given, and a plan copies none" with scenarios {
  with_store(() => {
    expect succeed("plan old new gamma/ beta gamma")
      .ends_with("205                   gamma\n            1000                   beta\n")
    expect arrived().is_empty()

    _ = succeed("run old new gamma beta")
    expect arrived() == ["beta", "gamma"]
    expect succeed("run old new gamma").ends_with("Tonight: 0 projects, adding 0 bytes\n")
  })
}

test "a project that was removed from the destination is copied again only by name" with scenarios {
  with_store(() => {
    _ = succeed("run old new")
    io.remove_tree("new/alpha")
    _ = succeed("run old new")
    expect arrived() == ["beta", "gamma"]

    expect succeed("run old new alpha").contains("Copied alpha: added 3 bytes")
    expect is_shared("new/alpha/ref", "new/beta/data/ref")
  })
}

// What a night prints if these projects remain, share nothing, and the first is tonight's.
fn plan_of(projects: [(Text, Int)]) -> Text {
  var text = "            ADDS        FULL SIZE  PROJECT\n"
  for (name, size) in projects {
    text.add("               {size}                {size}  {name}\n")
  }

  total = projects.sum(project => project.1)
  text.add("Ready: {projects.size.with_noun("project", "projects")}, adding {total} bytes\n")
  (first, adds) = projects[0]
  text.add("Tonight: 1 project, adding {adds} bytes\n")
  text + "               {adds}                   {first}\n"
}

test "files that are only alike stay separate, and changes in a crossed project hold nothing"
    with scenarios {
  scenarios.run(main, autostart: false, () => {
    for project in ["a", "b"] { write_file("s/{project}/f", "ACGT") }
    write_file("s/c/g", "TT")
    write_file("d/keep", "x")
    unlinked = "bytes in 1 file, and linked 0 to earlier copies\n"
    expect succeed("run s d a")
      == plan_of([("a", 4), ("b", 4), ("c", 2)]) + "Copied a: added 4 {unlinked}"
    expect succeed("run s d b") == plan_of([("b", 4), ("c", 2)]) + "Copied b: added 4 {unlinked}"

    write_file("s/a/late", "new")
    expect succeed("plan s d") == plan_of([("c", 2)])
    write_file("d/b/f", "edited at the destination")
    expect succeed("run s d --loose") == plan_of([("c", 2)]) + "Copied c: added 2 {unlinked}"

    write_file("s/e/f", "GG")
    write_file("d/e/f", "GG")
    stdout = """
                  ADDS        FULL SIZE  PROJECT
                  held                -  e
      Ready: 0 projects, adding 0 bytes
      Tonight: 0 projects, adding 0 bytes

      """
    stderr = "ferry: e is held: something else has its name at the destination\n"
    expect run_command("plan s d") == CommandResult { exit_code: 1, stdout, stderr }
  })
}

// Alpha's reference becomes a file of its own, with the same contents.
fn unshare_reference(end: Path) { io.save("{end}/alpha/ref", "r".repeat(1000)) }

test "a project that's copied again doesn't lend its new files to an old link group"
    with scenarios {
  with_store(() => {
    _ = succeed("run old new alpha")
    unshare_reference("old")
    io.remove_tree("new/alpha")
    _ = succeed("run old new alpha")
    if each(true, false) { io.remove_tree("old/alpha") }

    expect succeed("run old new beta").contains("Copied beta: added 1,200 bytes")
    expect not is_shared("new/alpha/ref", "new/beta/data/ref")
  })
}

test "a name that has left its link group at both ends isn't brought back into it" with scenarios {
  with_store(() => {
    _ = succeed("run old new alpha")
    unshare_reference("old")
    unshare_reference("new")
    _ = succeed("run old new beta")
    expect not is_shared("new/alpha/ref", "new/beta/data/ref")
  })
}

test "a new file with the copy's inode number is told from it by its birth time" with scenarios {
  with_coarse_store(() => {
    disks.set_birth_time("old/alpha/ref", 1)
    _ = succeed("run old new alpha")
    number = stat("new/alpha/ref").inode
    paths: List<Path> = ["old/alpha/ref", "new/alpha/ref"]
    for path in paths {
      io.remove(path)
      overwrite(path, "1")
      disks.set_birth_time(path, 2)
    }

    expect stat("new/alpha/ref").inode == number
    _ = succeed("run old new beta")
    expect not is_shared("new/alpha/ref", "new/beta/ref")
  })
}

const replaced_alpha = "ferry: alpha is held: another project crossed under that name"

test "a new project with a crossed one's name is held until the old copy is moved away"
    with scenarios {
  with_coarse_store(() => {
    disks.set_birth_time("old/alpha", 1)
    _ = succeed("run old new alpha")
    io.remove_tree("old/alpha")
    write_file("old/alpha/reads", "new")
    disks.set_birth_time("old/alpha", 2)

    other = run_command("run old new beta")
    expect other.exit_code == 0 and other.stdout.contains("held                -  alpha\n")
    for arguments in ["plan old new", "plan old new alpha", "run old new alpha", "run old new"] {
      result = run_command(arguments)
      expect result.exit_code == 1 and result.stderr.starts_with(replaced_alpha)
    }

    io.rename("new/alpha", "new/first alpha")
    expect run_command("run old new --split --loose").exit_code == 1 and not io.exists("new/alpha")
    _ = succeed("run old new alpha")
    expect io.list_names("new/alpha") == ["reads"]

    write_file("old/alpha/late", "")
    _ = succeed("run old new")
  })
}

// A project that has one file, or is one.
data Tiny { depth: Int, is_pipe: Bool, size: Int, modified: Int }

fn make_alpha(tiny: Tiny, born: Int?) {
  paths: List<Path> = ["old/alpha", "old/alpha/data", "old/alpha/data/reads"]
  path = paths[tiny.depth]
  io.make_folders(if tiny.depth == 0 { "old" } else { paths[tiny.depth - 1] })
  if tiny.is_pipe {
    file_details.make_pipe(path, 0o644)
  } else {
    overwrite(path, "r".repeat(tiny.size))
  }

  time = FileTime.from_seconds(tiny.modified)
  file_details.set_times(path, time, time)
  if born is some(birth) and stat("old/alpha").kind is not :pipe {
    disks.set_birth_time("old/alpha", birth)
  }
}

test "whatever replaces a project, a night only passes if its files are across" with scenarios {
  on_file_system(FileSystem {}, () => {
    io.make_folders("new")
    has_birth_times = each(true, false)
    first = Tiny { depth: each(0..3), is_pipe: false, size: 0, modified: 1 }
    make_alpha(first, if has_birth_times { 1 } else { none })
    _ = succeed("run old new")

    // Only a birth time or another kind gives away a project that has the old one's inode number.
    second = Tiny {
      depth: each(0..3),
      is_pipe: each(true, false),
      size: each(0, 1),
      modified: each(1, 2),
    }

    if has_birth_times or (first.depth == 0) != (second.depth == 0) {
      io.remove_tree("old/alpha")
    } else {
      io.rename("old/alpha", "backup")
    }

    make_alpha(second, if has_birth_times { 2 } else { none })
    for _ in 0..2 {
      result = run_command("run old new")
      expect result.exit_code == if second == first { 0 } else { 1 }
      expect result.stderr.starts_with(replaced_alpha) == (second != first)
    }
  })
}

test "a project that was made again empty is held once it has a file" with scenarios {
  with_store(() => {
    _ = succeed("run old new")
    io.rename("old/alpha", "backup")
    io.make_folders("old/alpha")
    _ = succeed("run old new")
    write_file("old/alpha/reads", "new")
    expect run_command("run old new").stderr.starts_with(replaced_alpha)
  })
}

// Rewrites the ledger as it was before it identified projects.
fn forget_tops() {
  file = io.open("new/.ferry/ledger")
  Header { store, projects, .. } = read_header(file)
  _ = Revision(file, io.create_new("older", none), Header { store, projects }).finish()
  io.rename("older", "new/.ferry/ledger")
}

test "an older ledger still links, and notices a replacement after its first night" with scenarios {
  with_store(() => {
    _ = succeed("run old new alpha")
    forget_tops()
    write_file("old/alpha/late", "")
    _ = succeed("plan old new")

    io.rename("old/alpha", "backup")
    write_file("old/alpha/reads", "new")
    expect run_command("run old new").stderr.starts_with(replaced_alpha)
    expect is_shared("new/alpha/ref", "new/beta/data/ref")
  })
}

// Gives these projects a new file to share, with the old one's contents, as a restore would.
fn restore_reference(projects: [Text], contents: Str = "1") {
  write_file("restored", contents)
  disks.set_birth_time("restored", 2)
  for project in projects {
    io.remove("old/{project}/ref")
    link("restored", "old/{project}/ref")
  }

  io.remove("restored")
}

// Alpha has crossed, with the file that it shares with beta and gamma.
fn after_alpha(scene: fn()) {
  with_coarse_store(() => {
    disks.set_birth_time("old/alpha/ref", 1)
    wait(1m)
    _ = succeed("run old new alpha")
    scene()
  })
}

const linked_one = "added 0 bytes in 0 files, and linked 1 to earlier copies\n"

test "a restore of the source keeps a link group whole" with scenarios {
  after_alpha(() => {
    restore_reference(["alpha", "beta", "gamma"])
    expect succeed("plan old new").contains("Ready: 2 projects, adding 0 bytes")
    expect succeed("run old new beta").ends_with(linked_one)

    for project in ["alpha", "beta"] { io.remove_tree("old/{project}") }
    expect succeed("run old new").ends_with(linked_one) and stat("new/alpha/ref").links == 3
  })
}

test "files that are deduplicated after one has crossed share its copy" with scenarios {
  with_store(() => {
    write_file("old/gamma/notes", "aaa")
    _ = succeed("run old new alpha")
    io.remove("old/alpha/notes")
    link("old/gamma/notes", "old/alpha/notes")
    expect succeed("run old new gamma").contains("Copied gamma: added 200 bytes")
    expect is_shared("new/alpha/notes", "new/gamma/notes")
  })
}

test "a restored file that differs from the copy under its name holds its project" with scenarios {
  after_alpha(() => {
    has_other_contents = each(true, false)
    restore_reference(["alpha", "beta", "gamma"], if has_other_contents { "2" } else { "1" })
    file_details.chmod("old/alpha/ref", 0o600)
    expect_held(
      "run old new beta",
      "beta",
      if has_other_contents { "different contents" } else { "permissions" },
    )

    // Later projects share the newest copy, even after another restore.
    _ = succeed("run old new beta --split")
    restore_reference(["alpha", "beta", "gamma"], io.read_text("old/beta/ref"))
    file_details.chmod("old/alpha/ref", 0o600)
    _ = succeed("run old new")
    expect is_shared("new/beta/ref", "new/gamma/ref") and stat("new/alpha/ref").links == 1
  })
}

test "a link that would join separate files holds the project, until --split" with scenarios {
  after_alpha(() => {
    _ = succeed("run old new beta")
    restore_reference(["beta", "gamma"])
    expect_held("run old new gamma", "gamma", "old/alpha/ref, which is another file")
    expect succeed("run old new --split").contains("Copied gamma: added 1 byte")
    expect stat("new/gamma/ref").links == 1
  })
}

test "a crossed name with a new version is only out of date, and holds nothing" with scenarios {
  after_alpha(() => {
    _ = succeed("run old new beta")
    restore_reference(["alpha"], each("2", "22"))
    expect succeed("run old new").ends_with(linked_one)
    expect is_shared("new/beta/ref", "new/gamma/ref")
  })
}

test "a copy goes to the file that has its name, and then never to the one that had it"
    with scenarios {
  after_alpha(() => {
    restore_reference(["alpha", "beta"])
    expect run_command(each("run old new", "run old new gamma beta")).exit_code == 1
    expect is_shared("new/alpha/ref", "new/beta/ref")

    io.make_folders("old/delta")
    link("old/beta/ref", "old/delta/ref")
    for project in ["alpha", "beta"] {
      io.remove_tree("old/{project}")
      expect_held("run old new gamma", "gamma", "which is another file")
    }

    _ = succeed("run old new gamma --split")
    _ = succeed("run old new")
    expect stat("new/gamma/ref").links == 1 and is_shared("new/beta/ref", "new/delta/ref")
  })
}

test "two files don't arrive as one because their copies were deduplicated" with scenarios {
  after_alpha(() => {
    restore_reference(["beta"])
    link("old/beta/ref", "old/gamma/twin")
    _ = succeed("run old new beta")
    io.remove("new/beta/ref")
    link("new/alpha/ref", "new/beta/ref")
    if each(true, false) {
      for project in ["alpha", "beta"] { io.remove_tree("old/{project}") }
    }

    expect_held("run old new gamma", "gamma", "which is another file")
  })
}

test "a crossed project that can't be read only holds those whose files it may have"
    with scenarios {
  after_alpha(() => {
    write_file("old/delta/reads", "own")
    restore_reference(["alpha", "beta", "gamma"])
    file_details.chmod("old/alpha", 0)
    expect_held(
      "run old new beta",
      "beta",
      "may have a name in a crossed project that can't be read",
    )
    expect run_command("run old new delta").exit_code == 0
    _ = succeed("run old new beta --split")
  })
}

const missing_reference = "new/alpha/ref is missing"

test "a copy that was renamed holds the project, until it's put back" with scenarios {
  after_alpha(() => {
    (from, to): (Path, Path) = if each(true, false) {
      ("new/alpha", "new/alpha 2")
    } else {
      ("new/alpha/ref", "new/alpha/genome")
    }

    io.rename(from, to)
    match each(0..3) {
      0 => io.remove_tree("old/alpha")
      1 => restore_reference(["alpha", "beta", "gamma"])
      else => {}
    }

    plan = run_command("plan old new")
    expect plan.exit_code == 1 and plan.stderr.contains(missing_reference)
    expect_held("run old new beta", "beta", missing_reference)
    io.rename(to, from)
    expect succeed("run old new beta").ends_with(linked_one)
  })
}

test "a copy is still missed once another file is recorded under its original's number"
    with scenarios {
  after_alpha(() => {
    number = stat("old/alpha/ref").inode
    io.make_folders("old/delta")
    restore_reference(["alpha", "beta", "gamma"])
    overwrite("old/delta/reads", "own")
    expect stat("old/delta/reads").inode == number

    io.remove("new/alpha/ref")
    expect run_command("run old new delta").exit_code == 0
    expect_held("run old new beta", "beta", missing_reference)
  })
}

test "a missing copy isn't overlooked because a stranger has its number" with scenarios {
  conditions = Conditions {
    has_birth_times: false,
    is_coarse: false,
    is_loose: false,
    is_slow: false,
  }

  other = Place { project: :c, slot: :x }
  check_against_model(conditions, :pipe, [
    :copy_project(:a, false),
    :copy_project(:c, false),
    :remove(:destination, first_place),
    :replace_copy(other),
    :create(other, :file, 0),
  ])
}

test "a name that a crossed project gained later has no copy to miss" with scenarios {
  with_store(() => {
    _ = succeed("run old new alpha")
    link("old/gamma/notes", "old/alpha/late")
    expect succeed("run old new gamma").ends_with("in 2 files, and linked 0 to earlier copies\n")
  })
}

test "the files of a project that's copied again hold no project in that run" with scenarios {
  after_alpha(() => {
    _ = succeed("run old new beta")
    for project in ["alpha", "beta"] { io.remove_tree("new/{project}") }
    match each(0..3) {
      0 => io.remove("old/alpha/ref")
      1 => restore_reference(["alpha", "beta", "gamma"])
      else => {}
    }

    expect_held("run old new gamma", "gamma", "is missing")
    _ = succeed(each("run old new alpha gamma", "run old new gamma alpha"))
    expect stat("new/gamma/ref").links == if io.exists("old/alpha/ref") { 2 } else { 1 }
  })
}

// `is_slow` leaves time for the stamps to settle after each step.
data Conditions { has_birth_times: Bool, is_coarse: Bool, is_loose: Bool, is_slow: Bool }

const first_place = Place { project: :a, slot: :x }

// Every project starts with a name for one file, so that most runs have something to share.
fn check_against_model(conditions: Conditions, shared: Kind, steps: [Step]) {
  var all_steps: List<Step> = [:create(first_place, shared, 50)]
  for project in Project.all {
    all_steps.push(:link(first_place, Place { project, slot: :x }))
  }

  all_steps.extend(steps)
  for project in Project.all {
    for may_split in [false, true] { all_steps.push(:copy_project(project, may_split)) }
  }

  on_file_system(FileSystem { is_coarse: conditions.is_coarse }, () => {
    var model = Model(conditions.has_birth_times, conditions.is_coarse, conditions.is_loose)
    for step in all_steps {
      model.take_step(step)
      if conditions.is_slow { wait(1m) }
    }

    expect model.is_finished()
  })
}

type Steps = List<Step> where it.size <= 20

test "sizes and links match a model, as both ends change between nights" (
  conditions: Conditions,
  shared: Kind,
  steps: Steps,
) with scenarios {
  set_time_limit(120s)
  check_against_model(conditions, shared, steps)
}

const second_place = Place { project: :a, slot: :y }

// What can befall a file that crossed with two names, and that other projects still need.
const upsets: List<Step> = [
  :overwrite(:source, first_place, false),
  :overwrite(:destination, first_place, false),
  :overwrite(:destination, first_place, true),
  :chmod(:source, first_place),
  :chmod(:destination, first_place),
  :remove(:source, first_place),
  :remove(:source, second_place),
  :remove(:destination, first_place),
  :remove(:destination, Place { project: :b, slot: :x }),
  :replace_copy(first_place),
  :replace_copy(second_place),
  :mend_copy(first_place),
  :unshare(first_place),
  :restore(keeps_links: true, reuses_numbers: false),
  :restore(keeps_links: true, reuses_numbers: true),
  :restore(keeps_links: false, reuses_numbers: true),
  :link(first_place, Place { project: :b, slot: :x }),
  :remove_project(:a),
  :remove_project(:b),
  :plan,
]

// Generated steps seldom pile up on one file like this.
test "any two upsets to a shared file match the model, with or without a night between them"
    with scenarios {
  set_time_limit(300s)
  var steps: List<Step> = [:link(first_place, second_place), :copy_project(:a, false)]
  steps.push(:create(Place { project: :c, slot: :y }, :file, 7))
  steps.push(upsets[each(0..upsets.size)])
  if each(true, false) { steps.push(:copy_project(:b, true)) }
  steps.push(upsets[each(0..upsets.size)])

  is_modern = each(true, false)
  conditions = Conditions {
    has_birth_times: is_modern,
    is_coarse: not is_modern,
    is_loose: false,
    is_slow: each(true, false),
  }

  check_against_model(conditions, :file, steps)
}

test "any upset to a shared file matches the model, whichever projects are then skipped"
    with scenarios {
  set_time_limit(120s)
  var steps: List<Step> = [:link(first_place, second_place), :copy_project(:a, false)]
  steps.push(upsets[each(0..upsets.size)])
  for project in Project.all {
    if each(true, false) { steps.push(:toggle_skip(project)) }
  }

  steps.push(:night(255))
  is_modern = each(true, false)
  conditions = Conditions {
    has_birth_times: is_modern,
    is_coarse: not is_modern,
    is_loose: false,
    is_slow: true,
  }

  check_against_model(conditions, :file, steps)
}

test "any upset to a shared file matches the model, if its crossed names go after a skipped night"
    with scenarios {
  set_time_limit(120s)
  var steps: List<Step> = [:link(first_place, second_place), :copy_project(:a, false)]
  steps.push(upsets[each(0..upsets.size)])
  for project in Project.all {
    if each(true, false) { steps.push(:toggle_skip(project)) }
  }

  steps.extend([:plan, :remove(:source, first_place), :remove(:source, second_place)])
  conditions = Conditions {
    has_birth_times: each(true, false),
    is_coarse: false,
    is_loose: false,
    is_slow: false,
  }

  check_against_model(conditions, :file, steps)
}

test "any upset to a shared file matches the model, if its project is then copied again"
    with scenarios {
  set_time_limit(120s)
  conditions = Conditions {
    has_birth_times: each(true, false),
    is_coarse: false,
    is_loose: each(true, false),
    is_slow: each(true, false),
  }

  upset = upsets[each(0..upsets.size)]
  check_against_model(conditions, :file, [:copy_project(:a, false), upset, :remove_project(:a)])
}

test "a file that moved into a project that's copied again still misses its own copy"
    with scenarios {
  moved = Place { project: :c, slot: :y }
  conditions = Conditions {
    has_birth_times: each(true, false),
    is_coarse: false,
    is_loose: false,
    is_slow: false,
  }

  check_against_model(conditions, :pipe, [
    :create(moved, each(Kind.all), 0),
    :night(255),
    :remove_project(:c),
    :remove_project(:a),
    :link(moved, first_place),
    :create(moved, :file, 0),
  ])
}

test "a copy doesn't go back to the file that had it, once the one that took it is edited"
    with scenarios {
  (taken, later) = (Place { project: :b, slot: :x }, Place { project: :c, slot: :x })
  conditions = Conditions {
    has_birth_times: each(true, false),
    is_coarse: false,
    is_loose: false,
    is_slow: false,
  }

  check_against_model(conditions, :file, [
    :copy_project(:b, false),
    :unshare(taken),
    :link(taken, later),
    :night(0),
    :overwrite(:source, later, false),
  ])
}

test "a file that's split from its copy doesn't free it for another in the same project"
    with scenarios {
  (taken, other) = (Place { project: :c, slot: :x }, Place { project: :c, slot: :y })
  conditions = Conditions {
    has_birth_times: each(true, false),
    is_coarse: false,
    is_loose: false,
    is_slow: false,
  }

  check_against_model(conditions, :file, [
    :copy_project(:c, false),
    :unshare(taken),
    :link(taken, second_place),
    :night(0),
    :overwrite(:source, first_place, false),
    :create(other, :file, 0),
    :link(other, taken),
  ])
}

test "any upset to a shared file matches the model, if its copy then goes missing" with scenarios {
  set_time_limit(120s)
  conditions = Conditions {
    has_birth_times: each(true, false),
    is_coarse: false,
    is_loose: each(true, false),
    is_slow: true,
  }

  upset = upsets[each(0..upsets.size)]
  steps: List<Step> = [:copy_project(:a, false), upset, :remove(:destination, first_place)]
  check_against_model(conditions, each(Kind.all), steps)
}

fn expect_whole(project: Str) {
  originals = io.walk("old/{project}", _ => true)
  copies = io.walk("new/{project}", _ => true)
  expect copies.map(entry => entry.name) == originals.map(entry => entry.name)
  expect stat("new/{project}").mode == stat("old/{project}").mode
  for index, original in originals {
    expect stat(copies[index].path).mode == stat(original.path).mode
    if original.stat.kind is :file { expect io.read(copies[index].path) == io.read(original.path) }
  }
}

fn expect_migrated() {
  expect succeed("plan old new").contains("Ready: 0 projects")
  expect arrived() == ["alpha", "beta", "gamma"]
  expect io.list_names("new/.ferry") == ["ledger", "lock"]
  for project in arrived() { expect_whole(project) }
  expect is_shared("new/alpha/ref", "new/beta/data/ref") and stat("new/alpha/ref").links == 3
  expect is_shared("new/beta/data/index", "new/gamma/index") and stat("new/gamma/index").links == 2
}

test "whatever fails, a project is whole or absent, and later runs keep its links" with scenarios {
  set_time_limit(300s)
  with_store(() => {
    file_details.chmod("old/beta/data", 0o555)
    io.sync_tree(".")
    if each(true, false) { _ = succeed("run old new alpha") }

    result = simulate(() => run_command("run old new beta"))
    if result.exit_code == 0 {
      power_loss()
      expect io.exists("new/beta")
    }

    if io.exists("new/beta") { expect_whole("beta") }
    _ = succeed("run old new")
    power_loss()
    expect_migrated()
  })
}

test "a project is durable on a disk that has to be synced a file at a time" with scenarios {
  with_store(() => {
    io.sync_tree(".")
    main_host().edit_disk(disk => { disk.syncs_like_mac = true })
    _ = succeed("run old new")
    power_loss()
    expect_migrated()
  })
}

const operation_limit = 500

fn interrupt_beta(meanwhile: concurrent fn()) -> CommandResult {
  interrupt("run old new beta --budget 200", operation_limit, meanwhile).0
}

test "a run that's killed at any point is finished by the next" with scenarios {
  set_time_limit(300s)
  with_store(() => {
    _ = succeed("run old new alpha")
    _ = interrupt_beta(() => kill())
    _ = succeed("run old new gamma")
    _ = succeed("run old new")
    expect_migrated()
  })
}

test "what a plan recovers after a kill survives a power cut" with scenarios {
  set_time_limit(300s)
  with_store(() => {
    io.sync_tree(".")
    _ = succeed("run old new alpha")
    _ = interrupt_beta(() => kill())
    _ = succeed("plan old new")
    had_arrived = io.exists("new/beta")
    power_loss()
    expect io.exists("new/beta") == had_arrived
    _ = succeed("run old new")
    expect_migrated()
  })
}

test "a kill while a project is copied a second time loses no links" with scenarios {
  set_time_limit(300s)
  with_store(() => {
    _ = succeed("run old new beta alpha")
    io.remove_tree("new/beta")
    _ = interrupt_beta(() => kill())
    _ = succeed("run old new beta gamma")
    expect_migrated()
  })
}

test "a project that's one file survives a kill where renaming takes a link, as on NFS"
    with scenarios {
  set_time_limit(300s)
  with_store(() => {
    link("old/alpha/ref", "old/ref")
    main_host().edit_disk(disk => { disk.supports_new_renames = false })
    _ = interrupt("run old new ref", operation_limit, () => kill())

    // The simulated disk never stops between the link and the unlink, so this does.
    if io.exists("new/.ferry/ledger.next") and io.exists("new/.ferry-partial") {
      link("new/.ferry-partial", "new/ref")
    }

    _ = succeed("run old new ref alpha")
    expect arrived() == ["alpha", "ref"]
    expect is_shared("new/ref", "new/alpha/ref") and stat("new/ref").links == 2
  })
}

test "a name that's taken during a run is neither overwritten nor counted as a project's"
    with scenarios {
  set_time_limit(300s)
  with_store(() => {
    _ = succeed("run old new alpha")
    write_file("old/readme", "theirs")
    (result, _) = interrupt("run old new readme gamma", operation_limit, () => {
      io.save_new("new/readme", "ours") catch io.Error { reason: :exists, .. } { return }
      write_file("was taken", "")
    })

    was_taken = io.exists("was taken")
    expect io.read_text("new/readme") == if was_taken { "ours" } else { "theirs" }
    expect io.exists("new/gamma") and result.exit_code == if was_taken { 1 } else { 0 }
    expect run_command("plan old new").stderr.contains("readme is held") == was_taken
  })
}

test "whatever takes a project's name, on any disk, the night goes on and leaves nothing behind"
    with scenarios {
  set_time_limit(300s)
  with_coarse_store(() => {
    _ = succeed("run old new alpha")
    (is_like_nfs, is_folder) = (each(true, false), each(true, false))
    main_host().edit_disk(disk => { disk.supports_new_renames = not is_like_nfs })
    (result, _) = interrupt("run old new", operation_limit, () => {
      if io.exists("new/beta") { return }
      write_file(if is_folder { "new/beta/ours" } else { "new/beta" }, "ours")
    })

    expect result.exit_code == if io.exists("new/beta/ref") { 0 } else { 1 }
    expect arrived() == ["alpha", "beta", "gamma"] and is_shared("new/alpha/ref", "new/gamma/ref")
    expect io.list_names("new/.ferry") == ["ledger", "lock"]
  })
}

test "of two runs at once, one gives way" with scenarios {
  set_time_limit(300s)
  with_store(() => {
    _ = succeed("run old new alpha")
    first = interrupt_beta(() => {
      second = run_command("run old new gamma")
      expect second.exit_code == 0 or second.stderr.contains("another run is using")
    })

    expect first.exit_code == 0
    _ = succeed("run old new")
    expect_migrated()
  })
}

test "a name that goes to another file during a run never gets a mix of the two" with scenarios {
  set_time_limit(300s)
  with_store(() => {
    _ = succeed("run old new alpha")
    replaced: Path = if each(true, false) { "old/beta/data/ref" } else { "old/beta/ref again" }
    _ = interrupt_beta(() => io.save(replaced, "other"))
    _ = succeed("run old new")

    texts = [io.read_text("new/beta/data/ref"), io.read_text("new/beta/ref again")]
    expect io.read_text("new/alpha/ref") == "r".repeat(1000)
    expect texts.count(text => text == "r".repeat(1000)) == stat("new/alpha/ref").links - 1
    expect texts.count(text => text == "other") == 3 - stat("new/alpha/ref").links <= 1
  })
}

test "a file that's moved during a run arrives under one of its names" with scenarios {
  set_time_limit(300s)
  with_store(() => {
    _ = succeed("run old new alpha")
    write_file("old/beta/more/notes", "")

    // One of these goes from a folder that hasn't been walked to one that has.
    (from, to): (Path, Path) = if each(true, false) {
      ("old/beta/data/index", "old/beta/more/index")
    } else {
      ("old/beta/more/notes", "old/beta/data/notes")
    }

    _ = interrupt_beta(() => {
      wait(1s)
      io.rename(from, to)
    })

    _ = succeed("run old new")
    expect (io.list_names("new/beta/data") + io.list_names("new/beta/more")).sorted()
      == ["index", "notes", "ref"]
  })
}

test "a file that's edited during a run arrives as it was before or after" with scenarios {
  set_time_limit(300s)
  with_store(() => {
    _ = succeed("run old new alpha")
    _ = interrupt_beta(() => {
      wait(1s)
      file_details.chmod("old/beta/data/index", 0o600)
      overwrite("old/beta/data/index", "secret")
    })

    if not io.exists("new/beta") { _ = succeed("run old new beta") }
    is_private = stat("new/beta/data/index").mode == 0o600
    expect io.read_text("new/beta/data/index").starts_with("secret") == is_private
  })
}

test "a project is copied while a busy one links to its reference" with scenarios {
  set_time_limit(300s)
  with_store(() => {
    (result, _) = interrupt("run old new alpha", operation_limit, () => {
      wait(1s)
      link("old/alpha/ref", "old/gamma/ref")
    })

    expect (result.exit_code, result.stderr) == (0, "")
  })
}

test "a project isn't held because a busy one drops its name for a shared file" with scenarios {
  set_time_limit(300s)
  with_coarse_store(() => {
    _ = succeed("run old new alpha")
    (result, _) = interrupt("plan old new gamma", operation_limit, () => io.remove("old/beta/ref"))
    expect (result.exit_code, result.stderr) == (0, "")
  })
}

type NameChange = added | renamed | replaced | removed | all_removed

test "nothing that a busy project does with its own names holds up a quiet one" with scenarios {
  set_time_limit(300s)
  with_store(() => {
    _ = succeed("run old new alpha")
    io.make_folders("old/active")
    shared: Path = if each(true, false) { "old/beta/data/ref" } else { "old/beta/data/index" }
    link(shared, "old/active/shared")

    change = each(NameChange.all)
    result = interrupt_beta(() => {
      wait(1s)
      match change {
        :added => link("old/active/shared", "old/active/other")
        :renamed => io.rename("old/active/shared", "old/active/other")
        :replaced => io.save("old/active/shared", "other")
        :removed => io.remove("old/active/shared")
        :all_removed => io.remove_tree("old/active")
      }
    })

    expect result.exit_code == 0 and is_shared("new/alpha/ref", "new/beta/data/ref")
    expect_whole("beta")
  })
}

test "a crossed project may be deleted from the source at any point in a run" with scenarios {
  set_time_limit(300s)
  with_store(() => {
    _ = succeed("run old new alpha")
    result = interrupt_beta(() => io.remove_tree("old/alpha"))
    expect (result.exit_code, result.stderr) == (0, "")
    expect is_shared("new/alpha/ref", "new/beta/data/ref")
  })
}

test "an edit that keeps the size and time never leaves half of each version" with scenarios {
  set_time_limit(300s)
  with_store(() => {
    versions = ["1", "2"].map(digit => digit.repeat(node.chunk_size + 1))
    write_file("old/large", versions[0])
    before = stat("old/large")
    _ = interrupt("run old new large", operation_limit, () => {
      wait(1s)
      overwrite("old/large", versions[1])
      file_details.set_times("old/large", before.modified, before.accessed)
    })

    expect not io.exists("new/large") or versions.has(io.read_text("new/large"))
  })
}

test "a file that grows during a run doesn't take the night over its budget" with scenarios {
  set_time_limit(300s)
  with_store(() => {
    _ = succeed("run old new alpha")
    _ = interrupt_beta(() => io.open_to_write("old/beta/data/index").add("+"))
    expect not io.exists("new/beta") or stat("new/beta/data/index").size == 200
  })
}

test "an earlier copy that changes during a run is never passed off as the source's file"
    with scenarios {
  set_time_limit(300s)
  with_newcomer(() => {
    io.make_folders("old/epsilon")
    link("old/alpha/ref", "old/epsilon/ref")
    wait(1m)

    copies: List<Path> = ["new/alpha/ref", "new/beta/data/ref", "new/beta/ref again"]
    change = each(0..3)
    (_, was_changed) = interrupt("run old new delta", operation_limit, () => {
      wait(1s)
      match change {
        0 => overwrite("new/alpha/ref", "X")
        1 => file_details.chmod("new/alpha/ref", 0o666)
        else => for path in copies { io.save(path, "X") }
      }
    })

    if not was_changed { return }
    if change < 2 {
      // If delta was linked before the change, it shares that. But no later project may.
      expect_held("run old new epsilon", "epsilon", "now have different")
    } else if io.exists("new/delta") {
      expect io.read("new/delta/ref") == io.read("old/delta/ref")
    }
  })
}

test "a later project that grows only gets what the earlier ones left of the budget"
    with scenarios {
  set_time_limit(300s)
  with_store(() => {
    _ = succeed("run old new alpha")
    (result, _) = interrupt(
      "run old new --budget 205",
      operation_limit,
      () => io.open_to_write("old/gamma/notes").add("+"),
    )

    expect io.exists("new/beta")
    expect not io.exists("new/gamma") or stat("new/gamma/notes").size == 5
    if result.stdout.contains("Tonight: 2 projects") and not io.exists("new/gamma") {
      expect result.exit_code == 1 and result.stderr.starts_with("ferry: gamma wasn't copied: ")
    }
  })
}
