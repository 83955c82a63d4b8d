// These tests run the real main on a simulated machine, whose disk has no birth times.
import file_details
import io
import server/scenarios { CommandResult, main_host, run_command, write_file }

fn link(from: Path, to: Path) { file_details.make_hard_link(from, to) }

// Three projects. The first two share 1,000 bytes, and the last two share 200.
fn with_store(scene: fn()) {
  scenarios.run(main, autostart: false, () => {
    write_file("old/alpha/ref", "r".repeat(1000))
    write_file("old/alpha/notes", "aaa")
    write_file("old/beta/data/index", "i".repeat(200))
    write_file("old/gamma/notes", "ggggg")
    link("old/alpha/ref", "old/beta/data/ref")
    link("old/alpha/ref", "old/beta/ref again")
    link("old/beta/data/index", "old/gamma/index")
    io.make_folders("new")
    scene()
  })
}

test "a plan counts each shared file once" with scenarios {
  with_store(() => {
    stdout = """
                  ADDS        FULL SIZE  PROJECT
                  1003             1003  alpha
                  1200             1200  beta
                   205              205  gamma
      Ready: 3 projects, adding 1,208 bytes (1.2 KiB)

      """
    expect run_command("plan old new") == CommandResult { stdout }
  })
}

test "a project that can't be read is held, and the others are still sized" with scenarios {
  with_store(() => {
    file_details.chmod("old/beta/data", 0)
    result = run_command("plan old new")
    expect result.exit_code == 1 and result.stderr.starts_with("ferry: beta is held: ")
    expect result.stdout.contains("held                -  beta\n")
    expect result.stdout.contains("Ready: 2 projects, adding 1,208 bytes")
  })
}

fn expect_refusal(arguments: Str, message: Str) {
  result = run_command(arguments)
  expect result.exit_code == 2 and result.stdout == "" and result.stderr.contains(message)
}

test "a wrong command line is refused" with scenarios {
  with_store(() => {
    expect_refusal("plan old nowhere", "no such file or folder")
    expect_refusal("plan old old/alpha", "overlap")
    expect_refusal("plan old/alpha old", "overlap")
    expect_refusal("plan old new --memory 1K", "at least 64K")
    expect_refusal("plan old new --memory lots", "must be a size")
  })
}
