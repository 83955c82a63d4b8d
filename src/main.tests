// These tests run the real main on a simulated machine, whose disk has no birth times.
import file_details
import io
import unix
import server/scenarios { CommandResult, read_file, run_command, write_file }

fn link(from: Path, to: Path) { file_details.make_hard_link(from, to) }

// Three projects. The first two share 1,000 bytes, and the last two share 200.
fn with_store(scene: fn()) {
  scenarios.run(main, autostart: false, () => {
    write_file("old/alpha/ref", "r".repeat(1000))
    write_file("old/alpha/notes", "aaa")
    write_file("old/beta/data/index", "i".repeat(200))
    write_file("old/gamma/notes", "ggggg")
    link("old/alpha/ref", "old/beta/data/ref")
    link("old/alpha/ref", "old/beta/ref again")
    link("old/beta/data/index", "old/gamma/index")
    io.make_folders("new")
    scene()
  })
}

test "a plan counts each shared file once" with scenarios {
  with_store(() => {
    stdout = """
                  ADDS        FULL SIZE  PROJECT
                  1003             1003  alpha
                  1200             1200  beta
                   205              205  gamma
      Ready: 3 projects, adding 1,208 bytes (1.2 KiB)

      """
    expect run_command("plan old new") == CommandResult { stdout }
  })
}

test "a project that can't be read is held, and the others are still sized" with scenarios {
  with_store(() => {
    file_details.chmod("old/beta/data", 0)
    result = run_command("plan old new")
    expect result.exit_code == 1 and result.stderr.starts_with("ferry: beta is held: ")
    expect result.stdout.contains("held                -  beta\n")
    expect result.stdout.contains("Ready: 2 projects, adding 1,208 bytes")
  })
}

fn expect_refusal(arguments: Str, message: Str) {
  result = run_command(arguments)
  expect result.exit_code == 2 and result.stdout == "" and result.stderr.contains(message)
}

test "a wrong command line is refused" with scenarios {
  with_store(() => {
    expect_refusal("plan old nowhere", "no such file or folder")
    expect_refusal("plan old old/alpha", "overlap")
    expect_refusal("plan old/alpha old", "overlap")
    expect_refusal("plan old new --memory 1K", "at least 64K")
    expect_refusal("plan old new --memory lots", "must be a size")
  })
}

fn stat(path: Path) -> unix.Metadata {
  file_details.metadata(path, false) else panic("it's missing")
}

fn is_shared(first: Path, second: Path) -> Bool { stat(first).is_same_file(stat(second)) }

// Runs a command that has to succeed without complaint, and returns its output.
fn succeed(arguments: Str) -> Text {
  result = run_command(arguments)
  expect (result.exit_code, result.stderr) == (0, "")
  result.stdout
}

test "a run copies each project once, with its links and its read-only folders" with scenarios {
  with_store(() => {
    write_file("old/readme", "hello")
    file_details.chmod("old/beta/data", 0o555)
    file_details.chmod("old/beta", 0o550)
    expect succeed("run old new").contains("Copied alpha: added 1,003 bytes in 2 files\n")

    expect io.list_names("new") == [".ferry", "alpha", "beta", "gamma", "readme"]
    expect io.list_names("new/.ferry") == ["ledger", "lock"]
    expect read_file("new/readme") == "hello"
    expect is_shared("new/beta/data/ref", "new/beta/ref again")
    expect (stat("new/beta").mode, stat("new/beta/data").mode) == (0o550, 0o555)
    expect stat("new/beta").modified == stat("old/beta").modified
    expect succeed("run old new").ends_with("Ready: 0 projects, adding 0 bytes\n")
  })
}

test "a project that fails leaves nothing behind, and the others are copied" with scenarios {
  with_store(() => {
    file_details.chmod("old/gamma/notes", 0)
    result = run_command("run old new")
    expect result.exit_code == 1 and result.stderr.starts_with("ferry: gamma wasn't copied: ")
    expect io.list_names("new") == [".ferry", "alpha", "beta"]
    expect io.list_names("new/.ferry") == ["ledger", "lock"]
  })
}

test "a name that's taken at the destination is left alone" with scenarios {
  with_store(() => {
    _ = succeed("run old new")
    write_file("old/delta/a", "theirs")
    write_file("new/delta/a", "ours")
    result = run_command("run old new")
    expect result.exit_code == 1
    expect result.stderr == "ferry: delta is held: something else has its name at the destination\n"
    expect read_file("new/delta/a") == "ours"
  })
}

test "a ledger that's lost, damaged or for another source stops the migration" with scenarios {
  with_store(() => {
    _ = succeed("run old new")
    write_file("other/delta/a", "a")
    expect_refusal("run other new", "for another source")
    write_file("new/.ferry/ledger", "nonsense")
    expect_refusal("run old new", "is damaged")
    io.remove_tree("new/.ferry")
    expect_refusal("run old new", "already has alpha, and no ledger")
  })
}
