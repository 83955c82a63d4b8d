// What a night without --update does when others work at either end while it does.
import file_details
import io
import server/scenarios { main_host, run_command, wait, write_file }
import ./node
import ./scenes { expect_held, interrupt, is_shared, link, overwrite, stat, succeed }
import ./stores {
  arrived, expect_migrated, expect_whole, interrupt_beta, operation_limit, with_coarse_store,
  with_newcomer, with_store,
}

test "a name that's taken during a run is neither overwritten nor counted as a project's"
    with scenarios {
  set_time_limit(300s)
  with_store(() => {
    _ = succeed("run old new alpha")
    write_file("old/readme", "theirs")
    (result, _) = interrupt("run old new readme gamma", operation_limit, () => {
      io.save_new("new/readme", "ours") catch io.Error { reason: :exists, .. } { return }
      write_file("was taken", "")
    })

    was_taken = io.exists("was taken")
    expect io.read_text("new/readme") == if was_taken { "ours" } else { "theirs" }
    expect io.exists("new/gamma") and result.exit_code == if was_taken { 1 } else { 0 }
    expect run_command("plan old new").stderr.contains("readme is held") == was_taken
  })
}

test "whatever takes a project's name, on any disk, the night goes on and leaves nothing behind"
    with scenarios {
  set_time_limit(300s)
  with_coarse_store(() => {
    _ = succeed("run old new alpha")
    (is_like_nfs, is_folder) = (each(true, false), each(true, false))
    main_host().edit_disk(disk => { disk.supports_new_renames = not is_like_nfs })
    (result, _) = interrupt("run old new", operation_limit, () => {
      if io.exists("new/beta") { return }
      write_file(if is_folder { "new/beta/ours" } else { "new/beta" }, "ours")
    })

    expect result.exit_code == if io.exists("new/beta/ref") { 0 } else { 1 }
    expect arrived() == ["alpha", "beta", "gamma"] and is_shared("new/alpha/ref", "new/gamma/ref")
    expect io.list_names("new/.ferry") == ["ledger", "lock"]
  })
}

test "of two runs at once, one gives way" with scenarios {
  set_time_limit(300s)
  with_store(() => {
    _ = succeed("run old new alpha")
    first = interrupt_beta(() => {
      second = run_command("run old new gamma")
      expect second.exit_code == 0 or second.stderr.contains("another run is using")
    })

    expect first.exit_code == 0
    _ = succeed("run old new")
    expect_migrated()
  })
}

test "a name that goes to another file during a run never gets a mix of the two" with scenarios {
  set_time_limit(300s)
  with_store(() => {
    _ = succeed("run old new alpha")
    replaced: Path = if each(true, false) { "old/beta/data/ref" } else { "old/beta/ref again" }
    _ = interrupt_beta(() => io.save(replaced, "other"))
    _ = succeed("run old new")

    texts = [io.read_text("new/beta/data/ref"), io.read_text("new/beta/ref again")]
    expect io.read_text("new/alpha/ref") == "r".repeat(1000)
    expect texts.count(text => text == "r".repeat(1000)) == stat("new/alpha/ref").links - 1
    expect texts.count(text => text == "other") == 3 - stat("new/alpha/ref").links <= 1
  })
}

test "a file that's moved during a run arrives under one of its names" with scenarios {
  set_time_limit(300s)
  with_store(() => {
    _ = succeed("run old new alpha")
    write_file("old/beta/more/notes", "")

    // One of these goes from a folder that hasn't been walked to one that has.
    (from, to): (Path, Path) = if each(true, false) {
      ("old/beta/data/index", "old/beta/more/index")
    } else {
      ("old/beta/more/notes", "old/beta/data/notes")
    }

    _ = interrupt_beta(() => {
      wait(1s)
      io.rename(from, to)
    })

    _ = succeed("run old new")
    expect (io.list_names("new/beta/data") + io.list_names("new/beta/more")).sorted()
      == ["index", "notes", "ref"]
  })
}

test "a file that's edited during a run arrives as it was before or after" with scenarios {
  set_time_limit(300s)
  with_store(() => {
    _ = succeed("run old new alpha")
    _ = interrupt_beta(() => {
      wait(1s)
      file_details.chmod("old/beta/data/index", 0o600)
      overwrite("old/beta/data/index", "secret")
    })

    if not io.exists("new/beta") { _ = succeed("run old new beta") }
    is_private = stat("new/beta/data/index").mode == 0o600
    expect io.read_text("new/beta/data/index").starts_with("secret") == is_private
  })
}

test "a project is copied while a busy one links to its reference" with scenarios {
  set_time_limit(300s)
  with_store(() => {
    (result, _) = interrupt("run old new alpha", operation_limit, () => {
      wait(1s)
      link("old/alpha/ref", "old/gamma/ref")
    })

    expect (result.exit_code, result.stderr) == (0, "")
  })
}

test "a project isn't held because a busy one drops its name for a shared file" with scenarios {
  set_time_limit(300s)
  with_coarse_store(() => {
    _ = succeed("run old new alpha")
    (result, _) = interrupt("plan old new gamma", operation_limit, () => io.remove("old/beta/ref"))
    expect (result.exit_code, result.stderr) == (0, "")
  })
}

type NameChange = added | renamed | replaced | removed | all_removed

test "nothing that a busy project does with its own names holds up a quiet one" with scenarios {
  set_time_limit(300s)
  with_store(() => {
    _ = succeed("run old new alpha")
    io.make_folders("old/active")
    shared: Path = if each(true, false) { "old/beta/data/ref" } else { "old/beta/data/index" }
    link(shared, "old/active/shared")

    change = each(NameChange.all)
    result = interrupt_beta(() => {
      wait(1s)
      match change {
        :added => link("old/active/shared", "old/active/other")
        :renamed => io.rename("old/active/shared", "old/active/other")
        :replaced => io.save("old/active/shared", "other")
        :removed => io.remove("old/active/shared")
        :all_removed => io.remove_tree("old/active")
      }
    })

    expect result.exit_code == 0 and is_shared("new/alpha/ref", "new/beta/data/ref")
    expect_whole("beta")
  })
}

test "a crossed project may be deleted from the source at any point in a run" with scenarios {
  set_time_limit(300s)
  with_store(() => {
    _ = succeed("run old new alpha")
    result = interrupt_beta(() => io.remove_tree("old/alpha"))
    expect (result.exit_code, result.stderr) == (0, "")
    expect is_shared("new/alpha/ref", "new/beta/data/ref")
  })
}

test "an edit that keeps the size and time never leaves half of each version" with scenarios {
  set_time_limit(300s)
  with_store(() => {
    versions = ["1", "2"].map(digit => digit.repeat(node.chunk_size + 1))
    write_file("old/large", versions[0])
    before = stat("old/large")
    _ = interrupt("run old new large", operation_limit, () => {
      wait(1s)
      overwrite("old/large", versions[1])
      file_details.set_times("old/large", before.modified, before.accessed)
    })

    expect not io.exists("new/large") or versions.has(io.read_text("new/large"))
  })
}

test "a file that grows during a run doesn't take the night over its budget" with scenarios {
  set_time_limit(300s)
  with_store(() => {
    _ = succeed("run old new alpha")
    _ = interrupt_beta(() => io.open_to_write("old/beta/data/index").add("+"))
    expect not io.exists("new/beta") or stat("new/beta/data/index").size == 200
  })
}

test "an earlier copy that changes during a run is never passed off as the source's file"
    with scenarios {
  set_time_limit(300s)
  with_newcomer(() => {
    io.make_folders("old/epsilon")
    link("old/alpha/ref", "old/epsilon/ref")
    wait(1m)

    copies: List<Path> = ["new/alpha/ref", "new/beta/data/ref", "new/beta/ref again"]
    change = each(0..3)
    (_, was_changed) = interrupt("run old new delta", operation_limit, () => {
      wait(1s)
      match change {
        0 => overwrite("new/alpha/ref", "X")
        1 => file_details.chmod("new/alpha/ref", 0o666)
        else => for path in copies { io.save(path, "X") }
      }
    })

    if not was_changed { return }
    if change < 2 {
      // If delta was linked before the change, it shares that. But no later project may.
      expect_held("run old new epsilon", "epsilon", "now have different")
    } else if io.exists("new/delta") {
      expect io.read("new/delta/ref") == io.read("old/delta/ref")
    }
  })
}

test "a later project that grows only gets what the earlier ones left of the budget"
    with scenarios {
  set_time_limit(300s)
  with_store(() => {
    _ = succeed("run old new alpha")
    (result, _) = interrupt(
      "run old new --budget 205",
      operation_limit,
      () => io.open_to_write("old/gamma/notes").add("+"),
    )

    expect io.exists("new/beta")
    expect not io.exists("new/gamma") or stat("new/gamma/notes").size == 5
    if result.stdout.contains("Tonight: 2 projects") and not io.exists("new/gamma") {
      expect result.exit_code == 1 and result.stderr.starts_with("ferry: gamma wasn't copied: ")
    }
  })
}
