// What a night does with --skip.
import file_details
import io
import server/scenarios { run_command, wait, write_file }
import ./disks { FileSystem }
import ./scenes {
  after_crossing, clone, expect_night, expect_refusal, is_shared, link, listed, on_file_system,
  overwrite, plan, share_with, stat, succeed,
}

test "skipped projects are listed and passed over, night after night" with scenarios {
  on_file_system(FileSystem {}, () => {
    write_file("s/a/f", "ACGT")
    write_file("s/b/g", "TTTTT")
    write_file("s/c/h", "GGG")
    write_file("s/scratch/t", "AA")
    write_file("d/keep", "")
    expect_night("plan s d --skip scratch --budget 9", none, """
                  ADDS        FULL SIZE  PROJECT
                     4                4  a
                     5                5  b
                     3                3  c
               skipped                -  scratch
      Ready: 3 projects, adding 12 bytes
      Tonight: 2 projects, adding 9 bytes
                     4                   a
                     5                   b
      """)

    expect_night("run s d --skip scratch --skip a/ --skip a --budget 9", none, """
                  ADDS        FULL SIZE  PROJECT
               skipped                -  a
                     5                5  b
                     3                3  c
               skipped                -  scratch
      Ready: 2 projects, adding 8 bytes
      Tonight: 2 projects, adding 8 bytes
                     5                   b
                     3                   c
      Copied b: added 5 bytes in 1 file, and linked 0 to earlier copies
      Copied c: added 3 bytes in 1 file, and linked 0 to earlier copies
      """)

    expect_refusal("run s d --skip scrach", "the source has no project called scrach")
    expect_refusal("run s d a --skip a/", "a is both named and skipped")

    wait(1s)
    write_file("d/scratch/t", "mine")
    expect_night("run s d --skip scratch", none, """
                  ADDS        FULL SIZE  PROJECT
                     4                4  a
               skipped                -  scratch
      Ready: 1 project, adding 4 bytes
      Tonight: 1 project, adding 4 bytes
                     4                   a
      Copied a: added 4 bytes in 1 file, and linked 0 to earlier copies
      """)

    expect_night("run s d --skip scratch", none, """
                  ADDS        FULL SIZE  PROJECT
               skipped                -  scratch
      Ready: 0 projects, adding 0 bytes
      Tonight: 0 projects, adding 0 bytes
      """)

    wait(1s)
    write_file("s/b/late", "AA")
    write_file("s/c/late", "CCCC")
    expect_night("run s d --update --skip a --skip b --skip scratch", none, """
                  ADDS        FULL SIZE  PROJECT
               skipped                -  a
               skipped                -  b
                     4                7  c (behind)
               skipped                -  scratch
      Ready: 1 project, adding 4 bytes
      Tonight: 1 project, adding 4 bytes
                     4                   c (behind)
      Updated c: added 4 bytes in 1 file, and linked 1 to earlier copies
      Kept the old c as d/.ferry/old/c/1
      """)

    expect_night(
      "plan s d --update",
      "scratch",
      """
                    ADDS        FULL SIZE  PROJECT
                       2                7  b (behind)
                    held                -  scratch
        Ready: 1 project, adding 2 bytes
        Tonight: 1 project, adding 2 bytes
                       2                   b (behind)
        """,
    )
  })
}

test "only a project can be skipped, and not if it's named" with scenarios {
  on_file_system(FileSystem { pipes_seem: :socket }, () => {
    for path in ["a/f", "b/f", "lost+found/f"] { write_file("s/{path}", "ACGT") }
    write_file("d/gone/f", "TT")
    file_details.make_pipe("s/socket", 0o644)
    command = "{each("plan", "run")} s d {each("", "--update")}"
    for name in ["gone", "lost+found", "socket", "a/f", "."] {
      expect_refusal("{command} --skip b --skip {name}", "the source has no project called {name}")
    }

    expect_refusal("{command} a b/ --skip b", "b is both named and skipped")
    expect io.list_names("d") == [".ferry", "gone"]
  })
}

test "a skipped project takes none of the budget, and a file that it shares counts for the others"
    with scenarios {
  after_crossing(() => {
    write_file("s/c/own", "AAAA")
    write_file("s/c/ref", "CCCCC")
    share_with("e", "s/c/ref")
    night = succeed("run s d --skip c --budget 5 {each("", "--update", "--split --loose", "e")}")
    expect listed(night) == "skipped - c, 5 5 e" and not io.exists("d/c")

    expect listed(succeed("run s d")) == "4 9 c" and is_shared("d/c/ref", "d/e/f")
  })
}

test "a skipped project is neither held nor warned of, whatever is wrong with it" with scenarios {
  on_file_system(FileSystem { pipes_seem: :socket }, () => {
    io.make_folders("d")
    write_file("s/a/f", "ACGT")
    write_file("s/b/f", "TT")
    disks.set_birth_time("s/a", 1)
    _ = succeed("run s d {each("a b", "b")}")
    wait(1m)
    match each(0..6) {
      0 => file_details.chmod("s/a", 0)
      1 => file_details.chmod("s/a/f", 0)
      2 => file_details.make_pipe("s/a/socket", 0o644)
      3 => write_file("d/a/f", "mine")
      4 => io.remove_tree("d/a")
      else => {
        disks.set_birth_time("s/a", 2)  // It has been replaced.
        write_file("s/a/late", "G")
      }
    }

    write_file("s/c/f", "GGG")
    expect listed(succeed("run s d --skip a {each("", "--update")}")) == "skipped - a, 3 3 c"
  })
}

// A night that forgot the skipped project's names would get the next three wrong.
test "a restored file is still linked to its copy in a skipped project" with scenarios {
  after_crossing(() => {
    clone("s/b/h", "s/b/h")
    share_with("c", "s/b/h")
    expect listed(succeed("run s d --skip b {each("", "--update")}")) == "skipped - b, 0 3 c"
    expect is_shared("d/b/h", "d/c/f")
  })
}

test "a file doesn't cross again because the project with its copy is skipped" with scenarios {
  after_crossing(() => {
    share_with("c", "s/b/h")
    if each(true, false) {
      overwrite("d/b/h", "C")
    } else {
      clone("s/c/f", "s/c/f")
      io.remove("s/b/h")
      link("s/c/f", "s/b/h")
      file_details.chmod("s/b", 0)
    }

    command = "run s d --skip b {each("", "--update")}"
    result = run_command(command)
    expect result.exit_code == 1 and listed(result.stdout) == "skipped - b, held - c"
    expect listed(succeed("{command} --split")) == "skipped - b, 3 3 c"
  })
}

test "a file isn't joined to a separate one because that one's project is skipped" with scenarios {
  after_crossing(() => {
    clone("s/b/f", "s/b/f")
    share_with("c", "s/b/f")
    result = run_command("run s d --skip a")
    expect result.exit_code == 1 and listed(result.stdout) == "skipped - a, held - c"
    expect result.stderr.contains("s/a/f, which is another file")
  })
}

test "a skipped project keeps its old copy of a changed file, and catches up later" with scenarios {
  after_crossing(() => {
    overwrite("s/a/f", "T")
    expect listed(succeed("run s d --update --skip a")) == "skipped - a, 4 7 b (behind)"
    expect (io.read_text("d/a/f"), io.read_text("d/b/f")) == ("ACGT", "TCGT")
    expect plan("--skip a") == "skipped - a"

    expect listed(succeed("run s d --update")) == "0 6 a (behind)" and is_shared("d/a/f", "d/b/f")
  })
}

test "a skipped project's file keeps its copy from a separate one that's just like it"
    with scenarios {
  after_crossing(() => {
    clone("s/b/f", "s/b/f")
    share_with("c", "s/b/f")
    expect listed(succeed("run s d --update --skip a")) == "skipped - a, 4 7 b (behind), 4 4 c"
    expect is_shared("d/b/f", "d/c/f") and not is_shared("d/a/f", "d/b/f") and plan() == ""
  })
}

test "a copy is free for the others once a skipped project's file has left it" with scenarios {
  after_crossing(() => {
    clone("s/b/f", "s/b/f")
    share_with("c", "s/b/f")
    match each(0..4) {
      0 => overwrite("s/a/f", "T")
      1 => file_details.chmod("s/a/f", 0o600)
      2 => io.rename("s/a/f", "s/a/renamed")
      else => clone("s/a/f", "s/a/f")
    }

    expect listed(succeed("run s d --update --skip a")) == "skipped - a, 0 4 c"
    expect is_shared("d/b/f", "d/c/f") and plan() == "4 6 a (behind)"
  })
}

test "a skipped project's file that can't be compared keeps its copy" with scenarios {
  after_crossing(() => {
    clone("s/b/f", "s/b/f")
    file_details.chmod("s/a/f", 0)
    expect plan("--skip a") == "skipped - a, 4 7 b (behind)"
  })
}

test "of two files that have each been a copy's original, skipping one doesn't change which wins"
    with scenarios {
  after_crossing(() => {
    clone("s/b/f", "s/b/f")
    mode = stat("s/a/f").mode
    file_details.chmod("s/a/f", 0o600)
    expect plan() == "4 6 a (behind)"  // This records b's file as an original too.

    file_details.chmod("s/a/f", mode)
    expect plan() == "4 7 b (behind)"
    expect plan("--skip a") == "skipped - a, 4 7 b (behind)" and plan("--skip b") == "skipped - b"
  })
}

test "a skipped project's name may be taken at the destination on the first night" with scenarios {
  on_file_system(FileSystem {}, () => {
    write_file("s/a/f", "ACGT")
    write_file("s/scratch/t", "AA")
    link("s/a/f", "s/scratch/f")
    write_file("d/scratch/t", "mine")
    expect_refusal("run s d", "already has scratch, and no ledger")
    expect listed(succeed("run s d --skip scratch")) == "4 4 a, skipped - scratch"
    expect io.list_names("d/scratch") == ["t"] and io.read_text("d/scratch/t") == "mine"
  })
}

test "skipping the projects that crossed doesn't get their shared files past a lost ledger"
    with scenarios {
  after_crossing(() => {
    share_with("c", "s/b/h")
    io.remove_tree("d/.ferry")
    if each(true, false) { file_details.chmod("s/a", 0) }
    expect_refusal("run s d --skip a --skip b", "already has a, and no ledger")
  })
}
