// What a plan with --update finds.
import file_details
import io
import system { FileTime }
import server/scenarios { run_command, wait, write_file }
import ./scenes { after_crossing, clone, link, listed, overwrite, plan, share_with, stat, succeed }

const long_ago = FileTime.from_seconds(1)

fn set_attribute(handle: system.OpenFile, name: Str) {
  expect FileControl.set_attribute(handle, name, "list") is :done
}

// Each kind of change, what's then listed, and whether --loose overlooks it.
table Change            | rows: Str                        | is_permission: Bool {
  nothing               | ""                               | false
  added_file            | "1 7 a (behind)"                 | false
  added_folder          | "0 6 a (behind)"                 | false
  folder_at_destination | "0 6 a (behind)"                 | false
  removed_file          | "0 4 a (behind)"                 | false
  renamed_file          | "0 6 a (behind)"                 | false
  renamed_over_another  | "0 2 a (behind)"                 | false
  linked_from_b         | "0 9 a (behind)"                 | false
  other_kind            | "0 4 a (behind)"                 | false
  disguised_edit        | "2 6 a (behind)"                 | false
  shared_edit           | "4 6 a (behind), 4 7 b (behind)" | false
  touched_file          | "2 6 a (behind)"                 | false
  touched_folder        | ""                               | false
  other_attribute       | ""                               | false
  unshared              | "4 6 a (behind)"                 | false
  file_mode             | "2 6 a (behind)"                 | true
  file_owner            | "2 6 a (behind)"                 | true
  copy_mode             | "2 6 a (behind)"                 | true
  folder_mode           | "0 6 a (behind)"                 | true
  folder_owner          | "0 6 a (behind)"                 | true
  deleted_project       | ""                               | false
}

fn make(change: Change) {
  match change {
    :nothing => {}
    :added_file => write_file("s/a/late", "A")
    :added_folder => io.make_folders("s/a/sub/late")
    :folder_at_destination => io.make_folders("d/a/late")
    :removed_file => io.remove("s/a/sub/g")
    :renamed_file => io.rename("s/a/sub/g", "s/a/g")
    :renamed_over_another => io.rename("s/a/sub/g", "s/a/f")
    :linked_from_b => link("s/b/h", "s/a/h")
    :other_kind => {
      io.remove("s/a/sub/g")
      io.make_folders("s/a/sub/g")
    }
    :disguised_edit => {
      before = stat("s/a/sub/g")
      overwrite("s/a/sub/g", "C")
      file_details.set_times("s/a/sub/g", before.modified, before.accessed)
    }
    :shared_edit => overwrite("s/a/f", "C")
    :touched_file => file_details.set_times("s/a/sub/g", long_ago, long_ago)
    :touched_folder => file_details.set_times("s/a/sub", long_ago, long_ago)
    :other_attribute => set_attribute(io.open_to_write("s/a/f").into_handle(), "user.note")
    :unshared => clone("s/a/f", "s/a/f")
    :file_mode => file_details.chmod("s/a/sub/g", 0o600)
    :file_owner => file_details.chown("s/a/sub/g", 5, none)
    :copy_mode => file_details.chmod("d/a/sub/g", 0o600)
    :folder_mode => file_details.chmod("s/a", 0o700)
    :folder_owner => file_details.chown("s/a/sub", none, 5)
    :deleted_project => io.remove_tree("s/a")
  }
}

test "each kind of change leaves a project behind, or doesn't" with scenarios {
  after_crossing(() => {
    change = each(Change.all)
    make(change)
    wait(1m)
    expect plan() == change.rows
    expect plan("--loose") == if change.is_permission { "" } else { change.rows }
    expect plan() == change.rows and listed(succeed("plan s d")) == ""
  })
}

test "a symbolic link is compared by its target, and not by its time" with scenarios {
  after_crossing(() => {
    io.make_folders("s/c")
    file_details.make_symlink("one", "s/c/latest")
    _ = succeed("run s d")
    file_details.set_metadata(io.Folder.open_to_edit("s/c"), "latest", modified: long_ago)
    expect plan() == ""

    io.remove("s/c/latest")
    file_details.make_symlink("two", "s/c/latest")
    expect plan() == "0 0 c (behind)"
  })
}

test "a file that's touched is behind, even after a plain plan has compared it" with scenarios {
  after_crossing(() => {
    share_with("c", "s/a/sub/g")
    make(:touched_file)
    wait(1m)
    expect listed(succeed("plan s d")) == "0 2 c" and plan() == "2 6 a (behind), 2 2 c"
  })
}

test "a project that can't be read at either end is held, and no other" with scenarios {
  after_crossing(() => {
    paths: List<Path> = ["s/a", "s/a/sub", "s/a/sub/g", "d/a", "d/a/sub", "d/a/sub/g"]
    path = paths[each(0..paths.size)]
    file_details.chmod(path, 0)
    result = run_command("plan s d --update --split --loose")
    expect result.exit_code == 1 and listed(result.stdout) == "held - a"
    expect result.stderr.contains("/a") and result.stderr.contains("denied")
  })
}

test "a replaced project is held once it's behind, unless it's named" with scenarios {
  after_crossing(() => {
    io.rename("s/b", "backup")
    share_with("b", "s/a/f")
    clone("backup/h", "s/b/h")
    expect plan() == ""

    io.remove("s/b/h")
    result = run_command("plan s d --update")
    expect result.exit_code == 1 and listed(result.stdout) == "held - b"
    expect result.stderr.contains("s/b was replaced") and plan("b") == "0 4 b (behind)"
  })
}
