// Commands that run at the same time, and directories and locks that change while one runs.
import file_details
import io
import server/scenarios { check_concurrent, main_host, remove_file, start_command }
import ../main {
  add_named, add_pine, failure, max_operations, ok, rows, run_paused, with_fleet, with_pine,
}

table Concurrent | arguments: Str {
  add            | "fwd add R22 --location km9 --species oak --volume 7"
  update         | "fwd edit R21 --volume 40"
  rename         | "fwd rename R21 R22"
  delete         | "fwd delete R21"
  load           | "fwd haul R21 --volume 30"
  list           | "fwd list"
  sync           | "fwd sync saw"
  sync_back      | "saw sync fwd"
  sync_third     | "truck sync fwd"
}

test "two commands at once act as if one ran after the other" with scenarios {
  set_time_limit(120s)
  first = each(Concurrent.all)
  second = each(Concurrent.all)
  with_fleet(() => {
    add_pine()
    check_concurrent(first.arguments, second.arguments, reads: [
      "fwd list", "saw list", "truck list",
    ])
  })
}

// Makes two directories trade names, as when one memory stick is mounted in place of another.
fn swap_directories(first: Path, second: Path) {
  main_host().run_function(() => {
    io.rename(first, "aside")
    io.rename(second, first)
    io.rename("aside", second)
  })
}

test "a sync doesn't write over a replica that takes the other one's place" with scenarios {
  with_fleet(() => {
    add_pine()
    _ = ok("truck add R22 --location km9 --species oak --volume 7")
    _ = run_paused("fwd sync saw", each(1..=max_operations), () => swap_directories("saw", "truck"))
    expect ok("saw status").starts_with("replica of truck:") and ok("saw list").contains("oak")
  })
}

// `leaves` is the fleet's piles and their volumes, apart from those that other commands add.
table Writer | arguments: Str                                        | leaves: Str {
  add        | "fwd add R22 --location km9 --species oak --volume 7" | "R21=100 R22=7"
  update     | "fwd edit R21 --volume 40"                            | "R21=40"
  delete     | "fwd delete R21"                                      | ""
  sync       | "fwd sync saw"                                        | "R21=100"
}

// What someone who takes no lock may do to the directories while a command runs.
type Disturbance = swap_ours | swap_theirs | swap_both | remove_locks | replace_locks

fn Disturbance.make(self) {
  match self {
    :swap_ours => swap_directories("fwd", "truck")
    :swap_theirs => swap_directories("saw", "truck")
    :swap_both => swap_directories("fwd", "saw")
    :remove_locks => for directory in ["fwd", "saw"] { remove_file("{directory}/lock") }
    :replace_locks => main_host().run_function(() => {
      for directory in ["fwd", "saw"] { io.save("./{directory}/lock", "") }
    })
  }
}

// Leaves out the versions, for tests in which the order of the edits varies.
fn names_and_volumes(directory: Str) -> Text {
  rows(directory).map(row => row.words().list()).map(cells => "{cells[0]}={cells[3]}").join(" ")
}

test "whatever is done to the directories meanwhile, no confirmed edit is lost" with scenarios {
  set_time_limit(120s)
  writer = each(Writer.all)
  disturbance = each(Disturbance.all)
  rival = each("fwd", "saw")
  operation = each(1..=max_operations)
  with_pine(() => {
    for machine in ["fwd", "saw", "truck"] { add_named(machine, machine) }
    outcome = run_paused(writer.arguments, operation, () => {
      disturbance.make()
      add_named(rival, "new")
    })

    // If the two trade names just as a sync opens them, it finds one replica under both.
    is_one_replica = writer is :sync
      and disturbance is :swap_both
      and outcome == failure(1, "can't sync: both replicas belong to the same machine")
    expect outcome.exit_code == 0 or is_one_replica

    // A sync is refused if a machine's replica is there twice, or has reused a number.
    for command in ["fwd sync saw", "saw sync truck", "truck sync fwd"] { _ = ok(command) }
    for directory in ["fwd", "saw", "truck"] {
      expect names_and_volumes(directory) == "{writer.leaves} fwd=1 new=1 saw=1 truck=1".trim()
    }
  })
}

test "an edit isn't lost if a driver takes the lock file for a stale one" with scenarios {
  with_fleet(() => {
    add_pine()
    outcome = run_paused("fwd edit R21 --volume 40", each(1..=max_operations), () => {
      remove_file("fwd/lock")
      add_named("fwd", "new")
    })

    expect outcome.exit_code == 0 and names_and_volumes("fwd") == "R21=40 new=1"
  })
}

// That's the only lock that reaches across a network mount, and all that the first release takes.
test "a writer waits for someone who holds only the lock file" with scenarios {
  (command, locked) =
    each(("fwd delete R21", "fwd"), ("fwd sync saw", "fwd"), ("fwd sync saw", "saw"))
  with_fleet(() => {
    add_pine()
    held = main_host().run_function(() => io.lock("./{locked}/lock"))
    process = start_command(command)
    scenarios.wait(5s)
    expect process.exit_code() is none

    _ = take held
    expect process.wait_for_exit(1m) == 0
  })
}

// Makes two names for one file, as `cp -l` does, or a tool that merges files with equal contents.
fn link(kept: Path, replaced: Path) {
  main_host().run_function(() => {
    io.remove(replaced)
    file_details.make_hard_link(kept, replaced)
  })
}

test "two replicas that share a lock file still sync" with scenarios {
  with_fleet(() => {
    add_pine()
    link("fwd/lock", "saw/lock")
    expect start_command("fwd sync saw").wait_for_exit(2s) == 0
    expect rows("saw") == ["R21 ok fwd:1 100 pine km4"]
  })
}

test "a sync never waits for itself, whichever two of its files are one" with scenarios {
  kept = each("lock", "replica")
  replaced = each("lock", "replica")
  command = each("fwd sync saw", "saw sync fwd")
  with_fleet(() => {
    add_pine()
    link("fwd/{kept}", "saw/{replaced}")

    // Otherwise the saw's file is now fwd's replica, which is refused, or empty, which is damaged.
    expected = if replaced == "lock" { 0 } else if kept == "replica" { 1 } else { 3 }
    expect start_command(command).wait_for_exit(2s) == expected
  })
}
