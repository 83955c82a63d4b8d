// What a run with --update does.
import file_details
import io
import system { FileTime }
import server/scenarios { run_command, wait, write_file }
import ./disks { CoarseCopies, FileSystem }
import ./main as ferry
import ./scenes {
  after_crossing, clone, expect_held, expect_night, is_shared, link, listed, on_file_system,
  overwrite, plan, share_with, stat, succeed,
}

test "late results are planned and caught up, and work at the destination holds its project"
    with scenarios {
  on_file_system(FileSystem {}, () => {
    write_file("s/a/f", "ACGT")
    write_file("s/a/g", "TT")
    write_file("s/b/h", "GGG")
    write_file("s/c/k", "C")
    write_file("d/keep", "")
    expect_night("run s d", none, """
                  ADDS        FULL SIZE  PROJECT
                     6                6  a
                     3                3  b
                     1                1  c
      Ready: 3 projects, adding 10 bytes
      Tonight: 3 projects, adding 10 bytes
                     6                   a
                     3                   b
                     1                   c
      Copied a: added 6 bytes in 2 files, and linked 0 to earlier copies
      Copied b: added 3 bytes in 1 file, and linked 0 to earlier copies
      Copied c: added 1 byte in 1 file, and linked 0 to earlier copies
      """)

    wait(1s)
    write_file("s/a/sub/late", "AAAAA")
    write_file("s/b/h", "CCC")
    write_file("s/e/n", "TTTTTTT")
    expect_night("plan s d --update --budget 4", none, """
                  ADDS        FULL SIZE  PROJECT
                     5               11  a (behind)
                     3                3  b (behind)
                     7                7  e
      Ready: 3 projects, adding 15 bytes
      Tonight: 1 project, adding 3 bytes
                     3                   b (behind)
      """)

    expect_night("run s d b c a --update", none, """
                  ADDS        FULL SIZE  PROJECT
                     5               11  a (behind)
                     3                3  b (behind)
                     7                7  e
      Ready: 3 projects, adding 15 bytes
      Tonight: 2 projects, adding 8 bytes
                     3                   b (behind)
                     5                   a (behind)
      Updated b: added 3 bytes in 1 file, and linked 0 to earlier copies
      Kept the old b as d/.ferry/old/b/1
      Updated a: added 5 bytes in 1 file, and linked 2 to earlier copies
      Kept the old a as d/.ferry/old/a/1
      """)

    wait(1s)
    write_file("s/a/g", "TTT")
    expect_night("run s d --update", none, """
                  ADDS        FULL SIZE  PROJECT
                     3               12  a (behind)
                     7                7  e
      Ready: 2 projects, adding 10 bytes
      Tonight: 2 projects, adding 10 bytes
                     3                   a (behind)
                     7                   e
      Updated a: added 3 bytes in 1 file, and linked 2 to earlier copies
      Kept the old a as d/.ferry/old/a/2
      Copied e: added 7 bytes in 1 file, and linked 0 to earlier copies
      """)

    expect_night("run s d --update", none, """
                  ADDS        FULL SIZE  PROJECT
      Ready: 0 projects, adding 0 bytes
      Tonight: 0 projects, adding 0 bytes
      """)

    wait(1s)
    write_file("s/b/empty", "")
    write_file("s/c/late", "AA")
    write_file("d/c/notes", "mine")
    expect_night(
      "run s d --update --split --loose",
      "d/c/notes",
      """
                    ADDS        FULL SIZE  PROJECT
                       0                3  b (behind)
                    held                -  c
        Ready: 1 project, adding 0 bytes
        Tonight: 1 project, adding 0 bytes
                       0                   b (behind)
        Updated b: added 0 bytes in 1 file, and linked 1 to earlier copies
        Kept the old b as d/.ferry/old/b/2
        """,
    )

    expect_night("plan s d", none, """
                  ADDS        FULL SIZE  PROJECT
      Ready: 0 projects, adding 0 bytes
      Tonight: 0 projects, adding 0 bytes
      """)

    wait(1s)
    write_file("d/e/n", "edited here")
    expect_night(
      "plan s d --update",
      "d/e/n",
      """
                    ADDS        FULL SIZE  PROJECT
                    held                -  c
                    held                -  e
        Ready: 0 projects, adding 0 bytes
        Tonight: 0 projects, adding 0 bytes
        """,
    )
  })
}

test "a rewritten file is caught up between skipped nights" with scenarios {
  on_file_system(FileSystem {}, () => {
    write_file("s/a/f", "AAAA")
    write_file("s/a/index", "v1")
    write_file("s/b/f", "AAAA")
    write_file("s/c/h", "GGG")
    write_file("d/keep", "")
    expect_night("run s d a", none, """
                  ADDS        FULL SIZE  PROJECT
                     6                6  a
                     4                4  b
                     3                3  c
      Ready: 3 projects, adding 13 bytes
      Tonight: 1 project, adding 6 bytes
                     6                   a
      Copied a: added 6 bytes in 2 files, and linked 0 to earlier copies
      """)

    wait(1s)
    overwrite("s/a/f", "CCCC")
    expect_night("plan s d a --update", none, """
                  ADDS        FULL SIZE  PROJECT
                     4                6  a (behind)
                     4                4  b
                     3                3  c
      Ready: 3 projects, adding 11 bytes
      Tonight: 1 project, adding 4 bytes
                     4                   a (behind)
      """)

    expect_night("run s d --skip b", none, """
                  ADDS        FULL SIZE  PROJECT
               skipped                -  b
                     3                3  c
      Ready: 1 project, adding 3 bytes
      Tonight: 1 project, adding 3 bytes
                     3                   c
      Copied c: added 3 bytes in 1 file, and linked 0 to earlier copies
      """)

    expect_night("plan s d --skip b", none, """
                  ADDS        FULL SIZE  PROJECT
               skipped                -  b
      Ready: 0 projects, adding 0 bytes
      Tonight: 0 projects, adding 0 bytes
      """)

    expect_night("run s d --update", none, """
                  ADDS        FULL SIZE  PROJECT
                     4                6  a (behind)
                     4                4  b
      Ready: 2 projects, adding 8 bytes
      Tonight: 2 projects, adding 8 bytes
                     4                   a (behind)
                     4                   b
      Updated a: added 4 bytes in 1 file, and linked 1 to earlier copies
      Kept the old a as d/.ferry/old/a/1
      Copied b: added 4 bytes in 1 file, and linked 0 to earlier copies
      """)

    expect_night("plan s d --update", none, """
                  ADDS        FULL SIZE  PROJECT
      Ready: 0 projects, adding 0 bytes
      Tonight: 0 projects, adding 0 bytes
      """)
  })
}

fn update(options: Str = "") -> Text { succeed("run s d --update {options}") }

test "a changed file is copied once, and each project takes it when its turn comes" with scenarios {
  after_crossing(() => {
    match each(0..3) {
      0 => overwrite("s/a/f", "C")
      1 => file_details.chmod("s/a/f", 0o600)
      else => {
        io.save("s/a/f", "CCGT")
        io.remove("s/b/f")
        link("s/a/f", "s/b/f")
      }
    }

    for project in ["c", "e"] { share_with(project, "s/a/f") }
    before = stat("d/b/f")
    (first, second) = each(("a", "c"), ("c", "a"))
    expect update(first).contains("{first}: added 4 bytes in 1 file")
    if each(true, false) { io.remove_tree("d/.ferry/old") }
    if each(true, false) { io.remove_tree("s/{first}") }

    expect succeed("run s d e").contains("e: added 0 bytes in 0 files")
    expect update(second).contains("{second}: added 0 bytes in 0 files")
    expect io.read_text("d/b/f") == "ACGT" and stat("d/b/f").mode == before.mode
    expect update("--budget 0").contains("Updated b: added 0 bytes in 0 files, and linked 2 to")
    for project in ["b", "c", "e"] { expect is_shared("d/a/f", "d/{project}/f") }
    expect plan() == ""
  })
}

test "files that change places between projects add nothing" with scenarios {
  after_crossing(() => {
    io.rename("s/a/sub/g", "s/b/g")
    io.rename("s/b/h", "s/a/sub/g")
    _ = update("{each("a b", "b a")} --budget 0")
    expect is_shared("d/b/g", "d/.ferry/old/a/1/sub/g")
    expect is_shared("d/a/sub/g", "d/.ferry/old/b/1/h") and plan() == ""
  })
}

test "a copy that's only in an old version is neither used nor missed on a later night"
    with scenarios {
  after_crossing(() => {
    io.rename("s/a/sub/g", "s/b/g")
    _ = update("a")
    if each(true, false) { io.remove_tree("d/.ferry/old") }
    expect update().contains("b: added 2 bytes in 1 file, and linked 2 to earlier copies\n")
  })
}

test "after a deduplication, the copy that a new project shares is the one that's used"
    with scenarios {
  after_crossing(() => {
    io.make_folders("s/c")
    clone("s/b/h", "s/c/h")
    _ = succeed("run s d")
    (kept, lost): (Path, Path) = if each(true, false) {
      ("s/b/h", "s/c/h")
    } else {
      ("s/c/h", "s/b/h")
    }

    if each(true, false) { clone(kept, kept) }
    io.remove(lost)
    link(kept, lost)
    share_with("e", kept)

    ledger = io.read("d/.ferry/ledger")
    _ = succeed("run s d")
    shared = stat("d/e/f")
    io.remove_tree("d/e")
    io.save("d/.ferry/ledger", ledger)

    expect update().contains("Tonight: 2 projects, adding 0 bytes")
    expect stat("d/e/f").is_same_file(shared)
    expect is_shared("d/b/h", "d/e/f") and is_shared("d/c/h", "d/e/f")
  })
}

test "the original keeps its copy, even if it has none of the copy's names" with scenarios {
  after_crossing(() => {
    share_with("c", "s/b/h")
    clone("s/b/h", "s/b/h")
    expect listed(update(each("b c", "c b"))) == "3 7 b (behind), 0 3 c"
    expect is_shared("d/c/f", "d/.ferry/old/b/1/h") and not is_shared("d/c/f", "d/b/h")
  })
}

test "a project that's gone from the destination is held until it's named" with scenarios {
  after_crossing(() => {
    io.remove_tree("d/a")
    expect_held("plan s d --update", "a", "d/a is gone", rows: "held - a")
    expect update("a").contains("Copied a: added 2 bytes") and is_shared("d/a/f", "d/b/f")
    expect not io.exists("d/.ferry/old") and plan() == ""
  })
}

test "naming a replaced project catches it up, whatever its kind" with scenarios {
  after_crossing(() => {
    io.remove_tree("s/a")
    link("s/b/h", "s/a")
    expect_held("plan s d --update", "a", "s/a was replaced", rows: "held - a")
    expect update("a").ends_with("Kept the old a as d/.ferry/old/a/1\n")
      and is_shared("d/a", "d/b/h")

    overwrite("s/a", "C")
    _ = update()
    expect io.read_text("d/.ferry/old/a/2") == "GGG" and is_shared("d/a", "d/b/h")
  })
}

test "with --loose, catching up keeps a copy whose permissions differ, and says so" with scenarios {
  after_crossing(() => {
    file_details.chmod("s/b/h", 0o600)
    write_file("s/b/late", "A")
    expect update("--loose").contains("linked 2 to earlier copies; 1 without all their metadata\n")
    expect plan("--loose") == "" and plan() == "3 8 b (behind)"
  })
}

test "a time that the destination has to round doesn't leave a project behind" with scenarios {
  scenarios.run(() => with FileControl = CoarseCopies {} { ferry.main() }, autostart: false, () => {
    io.make_folders("d")
    write_file("s/a/f", "ACGT")
    for seconds in [11, 21] {
      time = FileTime.from_seconds(seconds, 5)
      file_details.set_times("s/a/f", time, time)
      expect update().contains("a: added 4 bytes") and stat("d/a/f").modified != time
      expect plan() == ""
    }
  })
}
