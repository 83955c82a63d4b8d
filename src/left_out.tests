// A night that leaves a project out still keeps track of the files that it shares.
import file_details
import io
import system { FileTime }
import server/scenarios { run_command, wait, write_file }
import ./disks { FileSystem }
import ./scenes { clone, is_shared, link, listed, on_file_system, share_with, succeed }

// Project a has crossed, and b shares its file.
fn after_a(scene: fn()) {
  on_file_system(FileSystem {}, () => {
    io.make_folders("d")
    write_file("s/a/f", "ref\n")
    share_with("b", "s/a/f")
    _ = succeed("run s d --skip b")
    wait(1m)
    scene()
  })
}

fn restore() {
  clone("s/a/f", "s/a/f")
  io.remove("s/b/f")
  link("s/a/f", "s/b/f")
}

fn expect_b_links_without_a() {
  io.remove_tree("s/a")
  expect listed(succeed("run s d")) == "0 4 b" and is_shared("d/a/f", "d/b/f")
}

test "skipping a project after a restore doesn't double its shared file" with scenarios {
  after_a(() => {
    restore()
    expect listed(succeed("{each("plan", "run")} s d --skip b")) == "skipped - b"
    expect_b_links_without_a()
  })
}
