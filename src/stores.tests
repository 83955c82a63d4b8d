// Stores of the projects alpha, beta and gamma, which several files' tests migrate from old to new.
import io
import server/scenarios { CommandResult, wait, write_file }
import ./disks { FileSystem }
import ./main as ferry
import ./scenes { interrupt, is_shared, link, on_file_system, stat, succeed }

// Three projects. The first two share 1,000 bytes, and the last two share 200.
pub fn with_store(scene: fn()) {
  scenarios.run(ferry.main, autostart: false, () => {
    write_file("old/alpha/ref", "r".repeat(1000))
    write_file("old/alpha/notes", "aaa")
    write_file("old/beta/data/index", "i".repeat(200))
    write_file("old/gamma/notes", "ggggg")
    link("old/alpha/ref", "old/beta/data/ref")
    link("old/alpha/ref", "old/beta/ref again")
    link("old/beta/data/index", "old/gamma/index")
    io.make_folders("new")
    scene()
  })
}

// The whole store has crossed, and a week later a new project shares alpha's reference.
pub fn with_newcomer(scene: fn()) {
  with_store(() => {
    wait(1m)
    _ = succeed("run old new")
    wait(7 * 24h)
    io.make_folders("old/delta")
    link("old/alpha/ref", "old/delta/ref")
    wait(1m)
    scene()
  })
}

// Three projects share a file, on a disk whose clock ticks every two seconds.
pub fn with_coarse_store(scene: fn()) {
  on_file_system(FileSystem { is_coarse: true }, () => {
    io.make_folders("new")
    write_file("old/alpha/ref", "1")
    for project in ["beta", "gamma"] {
      io.make_folders("old/{project}")
      link("old/alpha/ref", "old/{project}/ref")
    }

    wait(1m)
    scene()
  })
}

pub const missing_reference = "new/alpha/ref is missing"

pub fn arrived() -> List<Text> { io.list_names("new").filter(name => name != ".ferry") }

pub fn expect_whole(project: Str) {
  originals = io.walk("old/{project}", _ => true)
  copies = io.walk("new/{project}", _ => true)
  expect copies.map(entry => entry.name) == originals.map(entry => entry.name)
  expect stat("new/{project}").mode == stat("old/{project}").mode
  for index, original in originals {
    expect stat(copies[index].path).mode == stat(original.path).mode
    if original.stat.kind is :file { expect io.read(copies[index].path) == io.read(original.path) }
  }
}

pub fn expect_migrated() {
  expect succeed("plan old new").contains("Ready: 0 projects")
  expect arrived() == ["alpha", "beta", "gamma"]
  expect io.list_names("new/.ferry") == ["ledger", "lock"]
  for project in arrived() { expect_whole(project) }
  expect is_shared("new/alpha/ref", "new/beta/data/ref") and stat("new/alpha/ref").links == 3
  expect is_shared("new/beta/data/index", "new/gamma/index") and stat("new/gamma/index").links == 2
}

pub const operation_limit = 500

pub fn interrupt_beta(meanwhile: concurrent fn()) -> CommandResult {
  interrupt("run old new beta --budget 200", operation_limit, meanwhile).0
}
