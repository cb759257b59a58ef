// Replicas that were restored from a backup or made again. Their warnings are in warnings.tests.
import server/scenarios { run_command }
import ../main {
  add_pine, copy_replica, expect_sync, failure, ok, rows, run_all, warning, with_fleet, with_pine,
}

test "a replica that was lost is made again, and catches up by a sync" with scenarios {
  with_fleet(() => {
    add_pine()
    _ = ok("fwd sync saw")
    _ = ok("new init fwd --fleet fwd,saw,truck")
    _ = ok("new sync saw")
    _ = ok("new edit R21 --volume 40")
    _ = ok("saw sync new")
    expect ok("saw list").contains("R21   ok     fwd:2        40")
  })
}

test "a conflict outlasts a replica that's made again" with scenarios {
  with_fleet(() => {
    add_pine()
    _ = ok("fwd sync saw")
    _ = ok("fwd delete R21")
    _ = ok("fwd sync truck")
    _ = ok("saw edit R21 --volume 40")
    expect ok("saw sync truck") == "synced with truck: 1 conflict\n"
    conflict = ok("truck conflicts")

    // The new saw has seen the marker and has no edit against it, so fwd drops it.
    _ = ok("new init saw --fleet fwd,saw,truck")
    _ = ok("new sync fwd")
    expect not ok("fwd status").contains("marker")

    // Neither fwd nor the new saw has a record of the pine, so each is warned as well.
    for command in [each("fwd sync truck", "truck sync fwd"), "new sync truck"] {
      outcome = run_command(command)
      expect (outcome.exit_code, outcome.stderr) == (0, warning("R21", "saw"))
    }

    for machine in ["fwd", "new", "truck"] { expect ok("{machine} conflicts") == conflict }
  })
}

test "a replica that's made again and edited before it catches up is refused" with scenarios {
  with_fleet(() => {
    add_pine()
    _ = ok("fwd sync saw")
    _ = ok("new init fwd --fleet fwd,saw,truck")
    _ = ok("new add R22 --location km9 --species oak --volume 7")
    before = (ok("new list"), ok("saw list"))
    reason =
      "they disagree about the edits of fwd, whose replica was restored, copied or made again"
    expect run_command("new sync saw") == failure(1, "can't sync: {reason}")
    expect (ok("new list"), ok("saw list")) == before
  })
}

// The exact repeat is the limit of rule 9 in NOTES.md.
test "a load that reuses a number is refused, unless it's an exact repeat" with scenarios {
  (load, exit_code) =
    each(("haul R21 --volume 40", 0), ("haul R21 --volume 41", 1), ("stack R21 --volume 40", 1))
  with_pine(() => {
    copy_replica("truck", "backup")
    run_all(["truck haul R21 --volume 40", "truck sync fwd"])
    copy_replica("backup", "truck")
    _ = ok("truck {load}")
    expect run_command("truck sync fwd").exit_code == exit_code
    expect rows("fwd") == ["R21 ok truck:1 60 pine km4"]
  })
}

test "a restore swallows a whole run of loads that are repeated exactly" with scenarios {
  with_pine(() => {
    copy_replica("truck", "backup")
    for is_restored in [false, true] {
      if is_restored { copy_replica("backup", "truck") }
      for _ in 0..3 { _ = ok("truck haul R21 --volume 10") }
      expect_sync("truck", "fwd", "0 conflicts")
      expect rows("truck") == ["R21 ok truck:3 70 pine km4"]
    }
  })
}
