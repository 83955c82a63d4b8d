// A project arrives in a state that it had, whatever is edited while it crosses.
import file_details
import io
import server/scenarios { wait, write_file }
import ./disks { FileSystem }
import ./scenes { interrupt, link, on_file_system, overwrite, stat, succeed }

// In rising order of inode number, which is the order that they cross in.
const names: List<Text> = ["1", "2", "3"]

fn with_three_files(scene: fn()) {
  on_file_system(FileSystem {}, () => {
    io.make_folders("d")
    for name in names { write_file("s/a/{name}", "v1") }
    write_file("s/b/own", "quiet")
    wait(1m)
    scene()
  })
}

const operation_limit = 900

fn is_second_file_crossing() -> Bool {
  io.exists("d/.ferry-partial/2") and not io.exists("d/.ferry-partial/3")
}

test "a project isn't copied if a file is edited after its turn" with scenarios {
  set_time_limit(120s)
  with_three_files(() => {
    (result, _) = interrupt("run s d", operation_limit, () => if is_second_file_crossing() {
      wait(1s)
      for name in ["1", "3"] { overwrite("s/a/{name}", "v2") }
    })

    if io.read_text("s/a/1") == "v1" { return }
    expect result.exit_code == 1 and io.list_names("d") == [".ferry", "b"]
    expect ["1", "3"].any(name => {
      result.stderr == "ferry: a wasn't copied: \"s/a/{name}\": it has changed since it was read\n"
    })
  })
}

type Edit = overwritten | disguised | appended_to | made_private

fn make(change: Edit, path: Path) {
  before = stat(path)
  match change {
    :overwritten | :disguised => overwrite(path, "v2")
    :appended_to => io.open_to_write(path).add("+")
    :made_private => file_details.chmod(path, 0o600)
  }

  if change is :disguised {
    file_details.set_times(path, before.modified, before.accessed)
  }
}

fn state(top: Path) -> List<(Text, Int)> {
  names.map(name => (io.read_text("{top}/{name}"), stat("{top}/{name}").mode))
}

// How the project's files get across.
type Way = copied | linked | caught_up

// Returns the night's options.
fn prepare(way: Way) -> Text {
  if way is :copied { return "" }
  if way is :linked {
    io.make_folders("s/first")
    for name in names { link("s/a/{name}", "s/first/{name}") }
    _ = succeed("run s d first")
  } else {
    _ = succeed("run s d a")
    write_file("s/a/late", "")
  }

  wait(1m)
  if way is :linked { "" } else { "--update" }
}

test "whatever is edited, and whenever, a project arrives as it was before or after"
    with scenarios {
  set_time_limit(300s)
  with_three_files(() => {
    way = each(Way.all)
    options = prepare(way)
    (before, change) = (state("s/a"), each(Edit.all))
    (result, was_interrupted) = interrupt("run s d {options}", operation_limit, () => {
      wait(1s)
      for name in ["1", "3"] { make(change, "s/a/{name}") }
    })

    if not was_interrupted { return }
    expect io.exists("d/b/own")
    if io.exists(if way is :caught_up { "d/a/late" } else { "d/a" }) {
      expect result.exit_code == 0 and [before, state("s/a")].has(state("d/a"))
    } else {
      expect result.exit_code == 1 and result.stderr.starts_with("ferry: a ")
      if way is :caught_up { expect state("d/a") == before }
    }
  })
}

test "a project isn't copied if an earlier copy is edited after its link" with scenarios {
  set_time_limit(300s)
  with_three_files(() => {
    options = prepare(:linked)
    (before, change) = (state("d/first"), each(Edit.all))
    (result, _) = interrupt(
      "run s d {options}",
      operation_limit,
      () => if is_second_file_crossing() {
        wait(1s)
        make(change, "d/first/1")
      },
    )

    if state("d/first") == before { return }
    expect result.exit_code == 1 and io.list_names("d") == [".ferry", "b", "first"]
    expect result.stderr.starts_with("ferry: a wasn't copied: \"d/first/1\"")
  })
}

test "another project may give the files names, or take them away, at any point" with scenarios {
  set_time_limit(300s)
  with_three_files(() => {
    io.make_folders("s/busy")
    link("s/a/1", "s/busy/1")
    options = prepare(each(Way.copied, Way.linked))
    (result, was_interrupted) = interrupt("run s d a {options}", operation_limit, () => {
      wait(1s)
      io.remove("s/busy/1")
      link("s/a/2", "s/busy/2")
    })

    if not was_interrupted { return }
    expect result.exit_code == 0 and state("d/a") == state("s/a")
  })
}
