// What a night does when another project has taken a crossed one's name at the source.
import file_details
import io
import system { FileTime }
import server/scenarios { run_command, write_file }
import ./disks { FileSystem }
import ./ledger { Header, Revision, read_header }
import ./scenes { is_shared, on_file_system, overwrite, stat, succeed }
import ./stores { with_coarse_store, with_store }

const replaced_alpha = "ferry: alpha is held: another project crossed under that name"

test "a new project with a crossed one's name is held until the old copy is moved away"
    with scenarios {
  with_coarse_store(() => {
    disks.set_birth_time("old/alpha", 1)
    _ = succeed("run old new alpha")
    io.remove_tree("old/alpha")
    write_file("old/alpha/reads", "new")
    disks.set_birth_time("old/alpha", 2)

    other = run_command("run old new beta")
    expect other.exit_code == 0 and other.stdout.contains("held                -  alpha\n")
    for arguments in ["plan old new", "plan old new alpha", "run old new alpha", "run old new"] {
      result = run_command(arguments)
      expect result.exit_code == 1 and result.stderr.starts_with(replaced_alpha)
    }

    io.rename("new/alpha", "new/first alpha")
    expect run_command("run old new --split --loose").exit_code == 1 and not io.exists("new/alpha")
    _ = succeed("run old new alpha")
    expect io.list_names("new/alpha") == ["reads"]

    write_file("old/alpha/late", "")
    _ = succeed("run old new")
  })
}

// A project that has one file, or is one.
data Tiny { depth: Int, is_pipe: Bool, size: Int, modified: Int }

fn make_alpha(tiny: Tiny, born: Int?) {
  paths: List<Path> = ["old/alpha", "old/alpha/data", "old/alpha/data/reads"]
  path = paths[tiny.depth]
  io.make_folders(if tiny.depth == 0 { "old" } else { paths[tiny.depth - 1] })
  if tiny.is_pipe {
    file_details.make_pipe(path, 0o644)
  } else {
    overwrite(path, "r".repeat(tiny.size))
  }

  time = FileTime.from_seconds(tiny.modified)
  file_details.set_times(path, time, time)
  if born is some(birth) and stat("old/alpha").kind is not :pipe {
    disks.set_birth_time("old/alpha", birth)
  }
}

test "whatever replaces a project, a night only passes if its files are across" with scenarios {
  on_file_system(FileSystem {}, () => {
    io.make_folders("new")
    has_birth_times = each(true, false)
    first = Tiny { depth: each(0..3), is_pipe: false, size: 0, modified: 1 }
    make_alpha(first, if has_birth_times { 1 } else { none })
    _ = succeed("run old new")

    // Only a birth time or another kind gives away a project that has the old one's inode number.
    second = Tiny {
      depth: each(0..3),
      is_pipe: each(true, false),
      size: each(0, 1),
      modified: each(1, 2),
    }

    if has_birth_times or (first.depth == 0) != (second.depth == 0) {
      io.remove_tree("old/alpha")
    } else {
      io.rename("old/alpha", "backup")
    }

    make_alpha(second, if has_birth_times { 2 } else { none })
    for _ in 0..2 {
      result = run_command("run old new")
      expect result.exit_code == if second == first { 0 } else { 1 }
      expect result.stderr.starts_with(replaced_alpha) == (second != first)
    }
  })
}

test "a project that was made again empty is held once it has a file" with scenarios {
  with_store(() => {
    _ = succeed("run old new")
    io.rename("old/alpha", "backup")
    io.make_folders("old/alpha")
    _ = succeed("run old new")
    write_file("old/alpha/reads", "new")
    expect run_command("run old new").stderr.starts_with(replaced_alpha)
  })
}

// Rewrites the ledger as it was before it identified projects.
fn forget_tops() {
  file = io.open("new/.ferry/ledger")
  Header { store, projects, .. } = read_header(file)
  _ = Revision(file, io.create_new("older", none), Header { store, projects }).finish()
  io.rename("older", "new/.ferry/ledger")
}

test "an older ledger still links, and notices a replacement after its first night" with scenarios {
  with_store(() => {
    _ = succeed("run old new alpha")
    forget_tops()
    write_file("old/alpha/late", "")
    _ = succeed("plan old new")

    io.rename("old/alpha", "backup")
    write_file("old/alpha/reads", "new")
    expect run_command("run old new").stderr.starts_with(replaced_alpha)
    expect is_shared("new/alpha/ref", "new/beta/data/ref")
  })
}
