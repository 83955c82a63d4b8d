// What --update does when it's the destination that has changed.
import file_details
import io
import system { FileTime }
import server/scenarios { run_command, wait, write_file }
import ./records
import ./scenes {
  after_crossing, clone, expect_held, link, listed, overwrite, plan, share_with, stat, succeed,
}

const long_ago = FileTime.from_seconds(1)

test "nothing that was made or edited at the destination is dropped, with any option"
    with scenarios {
  after_crossing(() => {
    name = each("new", "sub/g")
    path: Path = if name == "new" { "d/a/new" } else { "d/a/sub/g" }
    io.remove(path)
    match each(0..4) {
      0 => io.save(path, "TT")
      1 => file_details.make_symlink("f", path)
      2 => file_details.make_pipe(path, 0o644)
      else => link("d/a/f", path)
    }

    if each(true, false) { io.remove_tree("s/a/sub") }
    for options in ["", "a --split --loose"] {
      expect_held(
        "plan s d --update {options}",
        "a",
        "d/a/{name} was made or edited",
        rows: "held - a",
      )
    }
  })
}

test "an edit is still noticed after a plain plan has compared the copy" with scenarios {
  after_crossing(() => {
    share_with("c", "s/b/h")
    file_details.set_times("d/b/h", long_ago, long_ago)
    wait(1m)
    _ = succeed("plan s d")
    expect_held("plan s d --update", "b", "d/b/h was made or edited", rows: "held - b, held - c")
    expect_held(
      "plan s d --update --split",
      "b",
      "d/b/h was made or edited",
      rows: "held - b, 3 3 c",
    )
  })
}

test "a file that was copied by hand holds nothing until it would be replaced" with scenarios {
  after_crossing(() => {
    write_file("s/a/late", "A")
    clone("s/a/late", "d/a/late")
    if each(true, false) { expect plan() == "" }

    link("s/a/late", "s/a/later")
    clone("s/a/late", "d/a/later")
    for _ in 0..2 {
      expect_held("plan s d --update", "a", "d/a/later was made or edited", rows: "held - a")
    }
  })
}

test "an edited copy holds a new project, unless the file has changed at the source too"
    with scenarios {
  after_crossing(() => {
    share_with("c", "s/b/h")
    overwrite("d/b/h", "X")
    expect_held(
      "plan s d --update",
      "c",
      "d/b/h now have different contents",
      rows: "held - b, held - c",
    )

    io.remove("s/c/f")
    if each(true, false) { overwrite("s/b/h", "CCCC") } else { io.save("s/b/h", "CCCC") }
    share_with("c", "s/b/h")
    expect_held("plan s d --update", "b", "d/b/h was made or edited", rows: "held - b, 4 4 c")
  })
}

test "a disguised edit holds the project if the source is untouched" with scenarios {
  after_crossing(() => {
    before = stat("d/b/h")
    overwrite("d/b/h", "X")
    file_details.set_times("d/b/h", before.modified, before.accessed)
    expect_held("plan s d --update", "b", "d/b/h now have different contents", rows: "held - b")
  })
}

test "other permissions at either end call for a new copy, and hold nothing" with scenarios {
  after_crossing(() => {
    share_with("c", "s/b/h")
    file_details.chmod(if each(true, false) { "s/b/h" } else { "d/b/h" }, 0o600)
    expect plan() == "3 7 b (behind), 3 3 c"
  })
}

test "a missing copy holds its project, unless it has another name or is out of date"
    with scenarios {
  after_crossing(() => {
    io.remove("d/a/f")
    expect plan() == "0 6 a (behind)"
    io.remove("d/b/f")
    expect_held("plan s d --update", "a", "d/a/f is missing", rows: "held - a, held - b")
    expect plan("--split") == "4 6 a (behind), 4 7 b (behind)"
    overwrite("s/a/f", "C")
    expect plan() == "4 6 a (behind), 4 7 b (behind)"
  })
}

// Rewrites the ledger as it was before its names had notes.
fn forget_notes() {
  file = io.open("d/.ferry/ledger")
  var reader = records.Reader(file), out = records.Writer(io.create_new("older", none))
  out.add(0, reader.value())
  out.end_run()
  reader.next_run()
  while reader.key is some(inode) {
    out.add(inode, reader.value())
    reader.advance()
    reader.each_with_key(inode, name => out.add(inode, name.cut(0).0))
  }

  _ = out.finish()
  io.rename("older", "d/.ferry/ledger")
}

test "an older ledger's projects catch up on different nights" with scenarios {
  after_crossing(() => {
    forget_notes()
    overwrite("s/a/f", "C")
    _ = succeed("run s d --update a")
    expect plan() == "0 7 b (behind)"
  })
}

test "a copy that --split left behind is only held if an older ledger can't vouch for it"
    with scenarios {
  after_crossing(() => {
    overwrite("s/b/h", "C")
    share_with("c", "s/b/h")
    _ = succeed("run s d --split")
    expect plan() == "0 7 b (behind)"
    forget_notes()
    expect_held("plan s d --update --split", "b", "d/b/h was made or edited", rows: "held - b")
  })
}

test "a new file that can't be read holds its crossed project, with one line" with scenarios {
  after_crossing(() => {
    path: Path = if each(true, false) { "s/b/late" } else { "s/b/h" }
    overwrite(path, "C")
    file_details.chmod(path, 0)
    result = run_command("plan s d --update")
    expect listed(result.stdout) == "held - b" and result.stderr.lines().size == 1
  })
}
