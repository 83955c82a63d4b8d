// A night that leaves a project out still keeps track of the files that it shares.
import file_details
import io
import system { FileTime }
import server/scenarios { run_command, wait, write_file }
import ./disks { FileSystem }
import ./scenes { clone, is_shared, link, listed, on_file_system, overwrite, share_with, succeed }

// Project a has crossed, and b shares its file.
fn after_a(scene: fn()) {
  on_file_system(FileSystem {}, () => {
    io.make_folders("d")
    write_file("s/a/f", "ref\n")
    share_with("b", "s/a/f")
    _ = succeed("run s d --skip b")
    wait(1m)
    scene()
  })
}

fn restore() {
  clone("s/a/f", "s/a/f")
  io.remove("s/b/f")
  link("s/a/f", "s/b/f")
}

fn expect_b_links_without_a() {
  io.remove_tree("s/a")
  expect listed(succeed("run s d")) == "0 4 b" and is_shared("d/a/f", "d/b/f")
}

test "skipping a project after a restore doesn't double its shared file" with scenarios {
  after_a(() => {
    restore()
    expect listed(succeed("{each("plan", "run")} s d --skip b")) == "skipped - b"
    expect_b_links_without_a()
  })
}

type Reason = skipped | both_skipped | name_taken | unreadable

test "whatever leaves a project out of a plan, its group outlasts the crossed names"
    with scenarios {
  after_a(() => {
    // Without birth times, another modification time hides a file from its record too.
    options = each("", "--update")
    if options == "" and each(true, false) {
      file_details.set_times("s/a/f", FileTime.from_seconds(1), FileTime.from_seconds(1))
    } else {
      restore()
    }

    wait(1m)
    reason = each(Reason.all)
    if reason is :name_taken { write_file("d/b", "mine") }
    if reason is :unreadable { file_details.chmod("s/b", 0) }
    skips = match reason {
      :skipped => "--skip b"
      :both_skipped => "--skip a --skip b"
      :name_taken | :unreadable => each("", "--skip a", "--skip b")
    }

    result = run_command("{each("plan", "run")} s d {options} {skips}")
    expect listed(result.stdout)
      .ends_with(if skips.contains("b") { "skipped - b" } else { "held - b" })

    io.remove("d/b")
    file_details.chmod("s/b", 0o755)
    expect_b_links_without_a()
  })
}

test "a skipped project's file isn't recorded with a copy that it couldn't share" with scenarios {
  after_a(() => {
    restore()
    overwrite("s/a/f", "new")
    expect listed(succeed("plan s d --skip b {each("", "--update --skip a")}"))
      .ends_with("skipped - b")

    io.remove_tree("s/a")
    expect listed(succeed("run s d")) == "4 4 b" and io.read_text("d/b/f") == "new\n"
  })
}

test "with --update, a skipped project's file doesn't take a copy from its original"
    with scenarios {
  after_a(() => {
    share_with("c", "s/a/f")
    restore()
    _ = succeed("plan s d --update --skip a --skip b")
    expect listed(succeed("plan s d --update")) == "4 4 a (behind), 4 4 b, 0 4 c"
  })
}
