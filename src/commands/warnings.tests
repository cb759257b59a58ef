// The warning that a deleted pile may be back (rule 8).
import io
import server/scenarios { CommandResult, main_host, read_file_bytes, run_command }
import ../main {
  add_named, add_pine, copy_replica, expect_sync, failure, max_operations, ok, rows, run_all,
  run_paused, two_machines, warning, with_fleet, with_pine,
}
import ../replica { Replica }
import ../restore { each_drawn_sync }
import ../storage

// Deletes the pine, and has the truck edit it after a restore has made it forget that.
fn edit_deleted_pile(told: [Text] = ["truck"]) {
  copy_replica("truck", "backup")
  _ = ok("fwd delete R21")
  for machine in told { _ = ok("fwd sync {machine}") }
  copy_replica("backup", "truck")
  _ = ok("truck edit R21 --volume 40")
}

fn synced(other: Str, stderr: Str) -> CommandResult {
  CommandResult { stdout: "synced with {other}: 0 conflicts\n", stderr }
}

test "a sync from either side warns once of a deleted pile that's back" with scenarios {
  (here, there) = each(("truck", "fwd"), ("fwd", "truck"))
  with_pine(fleet: two_machines, scene: () => {
    edit_deleted_pile()
    expect run_command("{here} sync {there}") == synced(there, warning("R21", "truck"))
    for machine in [here, there] {
      expect ok("{machine} list").lines()[1..] == ["R21   ok     truck:1      40  pine     km4"]
    }

    expect run_command("{here} sync {there}") == synced(there, "")
  })
}

test "a deletion that was synced to a copy of the directory draws the warning" with scenarios {
  with_pine(fleet: two_machines, scene: () => {
    copy_replica("truck", "backup")
    _ = ok("fwd delete R21")
    _ = ok("fwd sync backup")
    _ = ok("truck edit R21 --volume 40")
    expect run_command("truck sync fwd") == synced("fwd", warning("R21", "truck"))
  })
}

test "a load that missed a deletion whose marker has gone draws the warning" with scenarios {
  with_pine(() => {
    copy_replica("truck", "backup")
    run_all(["fwd delete R21", "fwd sync truck", "fwd sync saw"])
    copy_replica("backup", "truck")
    _ = ok("truck haul R21 --volume 40")
    expect run_command("truck sync fwd") == synced("fwd", warning("R21", "truck"))
    for machine in ["fwd", "truck"] { expect rows(machine) == ["R21 ok truck:1 60 pine km4"] }
  })
}

test "a load that puts a deleted pile back doesn't bring the loads that it missed" with scenarios {
  with_pine(() => {
    copy_replica("truck", "backup")
    run_all(["fwd stack R21 --volume 18", "fwd delete R21", "fwd sync truck", "fwd sync saw"])
    copy_replica("backup", "truck")
    _ = ok("truck haul R21 --volume 40")
    expect run_command("truck sync fwd") == synced("fwd", warning("R21", "truck"))
    expect ok("fwd stack R21 --volume 5") == "stacked 5 on R21, now 65\n"
  })
}

test "a rename that missed a deletion whose marker has gone draws the warning, by the new name"
    with scenarios {
  with_pine(fleet: two_machines, scene: () => {
    edit_deleted_pile()
    add_named("truck", "S1")
    _ = ok("truck rename R21 Z9")
    expect run_command("truck sync fwd")
      == synced("fwd", warning("S1", "truck") + warning("Z9", "truck"))
    expect rows("fwd") == ["S1 ok truck:2 1 fir km1", "Z9 ok truck:3 40 pine km4"]
  })
}

test "a warning doesn't give a name that the deletion had replaced" with scenarios {
  with_pine(() => {
    copy_replica("truck", "truck-backup")
    run_all(["fwd rename R21 R12", "fwd sync saw"])
    copy_replica("saw", "saw-backup")
    run_all(["fwd delete R12", "fwd sync truck", "fwd sync saw"])
    for machine in ["saw", "truck"] { copy_replica("{machine}-backup", machine) }
    _ = ok("truck haul R21 --volume 40")
    expect_sync("truck", "saw", "1 conflict")
    expect run_command("truck sync fwd") == synced("fwd", warning("R21", "truck"))
    expect rows("fwd") == ["R21 ok truck:1 60 pine km4"]
  })
}

test "a pile that really is new draws the warning too, with its whole name" with scenarios {
  name = each("A7", "A\"å\"".repeat(1000))
  with_pine(fleet: two_machines, scene: () => {
    edit_deleted_pile()
    add_named("truck", "'{name}'")
    expect run_command("truck sync fwd")
      == synced("fwd", warning(name, "truck") + warning("R21", "truck"))
  })
}

test "a warning names the machine that made the edit, and not one that passed it on"
    with scenarios {
  with_fleet(() => {
    add_pine()
    _ = ok("fwd sync truck")
    edit_deleted_pile(told: ["truck", "saw"])
    expect run_command("saw sync truck") == synced("truck", warning("R21", "truck"))
    expect run_command("fwd sync saw") == synced("saw", warning("R21", "truck"))
  })
}

test "a replica that's made again can be warned of its own old pile as it catches up"
    with scenarios {
  with_fleet(() => {
    add_pine()
    run_all(["fwd sync saw", "truck add R30 --location km9 --species birch --volume 7"])
    run_all(["new init fwd --fleet fwd,saw,truck", "new sync truck"])
    expect run_command("new sync saw") == synced("saw", warning("R21", "fwd"))
    expect rows("new") == ["R21 ok fwd:1 100 pine km4", "R30 ok truck:1 7 birch km9"]
  })
}

test "warnings are in order of pile and then of machine" with scenarios {
  command = each("fwd sync truck", "truck sync fwd")
  with_fleet(() => {
    add_pine()
    for machine in ["saw", "truck"] { copy_replica(machine, "{machine}-copy") }
    for other in ["saw-copy", "truck-copy"] { _ = ok("fwd sync {other}") }

    // Now fwd believes that the others have seen the pine. Each adds q without it, and the truck
    // holds its own first.
    for name in ["q", "Z"] { add_named("truck", name) }
    add_named("saw", "q")
    _ = ok("truck sync saw")
    expect run_command(command).stderr
      == warning("Z", "truck") + warning("q", "saw") + warning("q", "truck")
  })
}

test "a restored replica that catches up first draws no warning" with scenarios {
  with_pine(fleet: two_machines, scene: () => {
    copy_replica("truck", "backup")
    _ = ok("fwd delete R21")
    _ = ok("fwd sync truck")
    copy_replica("backup", "truck")
    _ = ok("truck sync fwd")
    add_named("truck", "R21")
    _ = ok("truck sync fwd")
    for machine in ["fwd", "truck"] { expect ok("{machine} list").contains("R21   ok     truck:1") }
  })
}

test "a restored replica's edit of a pile that's still there is just a conflict" with scenarios {
  with_pine(fleet: two_machines, scene: () => {
    copy_replica("truck", "backup")
    _ = ok("fwd edit R21 --volume 60")
    _ = ok("fwd sync truck")
    copy_replica("backup", "truck")
    _ = ok("truck edit R21 --volume 40")
    expect ok("truck sync fwd") == "synced with fwd: 1 conflict\n"
  })
}

test "a restored replica's edit against a marker is just a conflict" with scenarios {
  with_fleet(() => {
    add_pine()
    _ = ok("fwd sync truck")
    edit_deleted_pile()
    expect ok("truck sync fwd") == "synced with fwd: 1 conflict\n"
  })
}

// Knowing of one of two deletions is enough.
test "an edit that replaces the only marker left draws no warning" with scenarios {
  with_pine(() => {
    copy_replica("saw", "saw-backup")
    edit_deleted_pile(told: ["truck", "saw"])
    _ = ok("truck delete R21")
    copy_replica("truck", "copy")
    _ = ok("fwd sync copy")

    // Only a resolution replaces a marker.
    copy_replica("saw-backup", "saw")
    run_all(["saw edit R21 --volume 1", "truck sync saw"])
    _ = ok("truck resolve R21 --keep saw:1 --drop truck:2")
    expect run_command("truck sync fwd") == synced("fwd", "")
    expect rows("fwd") == ["R21 ok truck:3 1 pine km4"]
  })
}

test "a refused sync warns of nothing" with scenarios {
  with_pine(fleet: two_machines, scene: () => {
    copy_replica("truck", "backup")
    run_all(["truck add A7 --location km1 --species fir --volume 1", "fwd delete R21"])
    _ = ok("fwd sync truck")
    copy_replica("backup", "truck")
    _ = ok("truck edit R21 --volume 40")
    reason =
      "they disagree about the edits of truck, whose replica was restored, copied or made again"
    expect run_command(each("truck sync fwd", "fwd sync truck"))
      == failure(1, "can't sync: {reason}")
  })
}

test "wherever a sync is killed, it has warned before it changed either replica" with scenarios {
  command = each("truck sync fwd", "fwd sync truck")
  with_pine(fleet: two_machines, scene: () => {
    edit_deleted_pile()
    before = (read_file_bytes("fwd/replica"), read_file_bytes("truck/replica"))
    outcome = run_paused(command, each(1..=max_operations), () => scenarios.kill())
    if outcome.stderr != warning("R21", "truck") {
      expect (read_file_bytes("fwd/replica"), read_file_bytes("truck/replica")) == before
      expect run_command(command).stderr == warning("R21", "truck")
    }
  })
}

// Puts the replicas in the directories `here` and `there`, and syncs them.
fn run_sync(ours: Replica, theirs: Replica) -> CommandResult {
  main_host().run_function(() => {
    for directory in ["here", "there"] { io.remove("./{directory}/replica") }
    storage.create("here", ours)
    storage.create("there", theirs)
  })

  run_command("here sync there")
}

test "whatever was restored, no deleted pile is back without a conflict or a warning"
    with scenarios {
  set_time_limit(120s)

  // It takes more runs for a load to miss a marker that has gone.
  (runs, has_loads) = each((300, false), (1500, true))
  with_fleet(() => {
    var conflicts = 0, warnings = 0, warned_loads = 0
    each_drawn_sync(runs, has_loads, (world, from, to) => {
      for (pile, machine) in world.revived(from, to) {
        for (here, there) in [(from, to), (to, from)] {
          outcome = run_sync(world.replica(here), world.replica(there))
          expect outcome.exit_code == 0
          if ok("here show {pile}").contains("conflict") {
            conflicts += 1
          } else {
            expect outcome.stderr.contains(warning(pile, machine))
            warnings += 1
            if ok("here show {pile}").contains("set the volume") { warned_loads += 1 }
          }
        }
      }
    })

    expect conflicts > 0 and warnings > 0
    expect (warned_loads > 0) == has_loads
  })
}
