// A new project arrives whole or not at all, despite kills, power cuts and a failing disk.
import file_details
import io
import server/scenarios { kill, main_host, power_loss, run_command }
import ./scenes { interrupt, is_shared, link, stat, succeed }
import ./stores {
  arrived, expect_migrated, expect_whole, interrupt_beta, operation_limit, with_store,
}

test "whatever fails, a project is whole or absent, and later runs keep its links" with scenarios {
  set_time_limit(300s)
  with_store(() => {
    file_details.chmod("old/beta/data", 0o555)
    io.sync_tree(".")
    if each(true, false) { _ = succeed("run old new alpha") }

    result = simulate(() => run_command("run old new beta"))
    if result.exit_code == 0 {
      power_loss()
      expect io.exists("new/beta")
    }

    if io.exists("new/beta") { expect_whole("beta") }
    _ = succeed("run old new")
    power_loss()
    expect_migrated()
  })
}

test "a project is durable on a disk that has to be synced a file at a time" with scenarios {
  with_store(() => {
    io.sync_tree(".")
    main_host().edit_disk(disk => { disk.syncs_like_mac = true })
    _ = succeed("run old new")
    power_loss()
    expect_migrated()
  })
}

test "a run that's killed at any point is finished by the next" with scenarios {
  set_time_limit(300s)
  with_store(() => {
    _ = succeed("run old new alpha")
    _ = interrupt_beta(() => kill())
    _ = succeed("run old new gamma")
    _ = succeed("run old new")
    expect_migrated()
  })
}

test "what a plan recovers after a kill survives a power cut" with scenarios {
  set_time_limit(300s)
  with_store(() => {
    io.sync_tree(".")
    _ = succeed("run old new alpha")
    _ = interrupt_beta(() => kill())
    _ = succeed("plan old new")
    had_arrived = io.exists("new/beta")
    power_loss()
    expect io.exists("new/beta") == had_arrived
    _ = succeed("run old new")
    expect_migrated()
  })
}

test "a kill while a project is copied a second time loses no links" with scenarios {
  set_time_limit(300s)
  with_store(() => {
    _ = succeed("run old new beta alpha")
    io.remove_tree("new/beta")
    _ = interrupt_beta(() => kill())
    _ = succeed("run old new beta gamma")
    expect_migrated()
  })
}

test "a project that's one file survives a kill where renaming takes a link, as on NFS"
    with scenarios {
  set_time_limit(300s)
  with_store(() => {
    link("old/alpha/ref", "old/ref")
    main_host().edit_disk(disk => { disk.supports_new_renames = false })
    _ = interrupt("run old new ref", operation_limit, () => kill())

    // The simulated disk never stops between the link and the unlink, so this does.
    if io.exists("new/.ferry/ledger.next") and io.exists("new/.ferry-partial") {
      link("new/.ferry-partial", "new/ref")
    }

    _ = succeed("run old new ref alpha")
    expect arrived() == ["alpha", "ref"]
    expect is_shared("new/ref", "new/alpha/ref") and stat("new/ref").links == 2
  })
}
