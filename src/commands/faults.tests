// Kills, power cuts, failing disks, damaged files and lost output (rules 1, 5 and 7).
import server/scenarios {
  check_all_or_nothing, read_file_bytes, run_command, start_command, write_file,
}
import ../main {
  add_pine, diverge, failure, ok, share_a_name, stack_and_haul, swap_names, with_fleet, with_pine,
}

test "whatever fails, a change is whole or absent, and lasts once it's confirmed" with scenarios {
  command = each(
    "fwd add R22 --location km9 --species oak --volume 7",
    "fwd edit R21 --volume 40",
    "fwd rename R21 R22",
    "fwd delete R21",
    "fwd stack R21 --volume 18",
    "fwd haul R21 --volume 120",
  )
  with_fleet(() => {
    add_pine()
    check_all_or_nothing(command, reads: ["fwd list"])
  })
}

test "whatever fails, a new replica is whole or absent" with scenarios {
  with_fleet(() => {
    add_pine()
    check_all_or_nothing("new/d init d --fleet d", reads: ["new/d list"])
  })
}

test "whatever fails, a conflict is resolved or still whole" with scenarios {
  with_fleet(() => {
    add_pine()
    diverge()
    _ = ok("fwd sync saw")
    check_all_or_nothing("fwd resolve R21 --keep fwd:2 --drop saw:1", reads: ["fwd list"])
  })
}

test "whatever fails, two piles with one name are resolved or both still there" with scenarios {
  with_pine(() => {
    share_a_name()
    check_all_or_nothing("fwd resolve R12 --keep fwd:2 --drop truck:1", reads: ["fwd list"])
  })
}

test "whatever fails, each side of a sync is old or new, and a rerun finishes" with scenarios {
  side = each("fwd", "saw")
  with_fleet(() => {
    add_pine()
    diverge()
    check_all_or_nothing("fwd sync saw", reads: ["{side} list"])
  })
}

test "whatever fails in a sync, each load counts once when it's run again" with scenarios {
  side = each("fwd", "truck")
  with_pine(() => {
    stack_and_haul()
    check_all_or_nothing("truck sync fwd", reads: ["{side} show R21"])
  })
}

test "whatever fails in a sync, no side has half of a rename" with scenarios {
  set_time_limit(120s)
  (command, side) = (each("fwd sync saw", "saw sync fwd"), each("fwd", "saw"))
  with_pine(() => {
    swap_names()
    check_all_or_nothing(command, reads: ["{side} list"])
  })
}

test "a damaged file is reported, and isn't written over" with scenarios {
  with_fleet(() => {
    add_pine()
    var file = read_file_bytes("fwd/replica") else panic("fwd has a replica")
    file[file.size / 2] ^= 1
    write_file("fwd/replica", file)
    for command in ["fwd list", "fwd delete R21", "fwd sync saw", "saw sync fwd"] {
      expect run_command(command) == failure(3, "fwd: the replica's file is damaged")
    }

    expect run_command("fwd init fwd --fleet fwd,saw,truck").exit_code == 3
    expect read_file_bytes("fwd/replica") == file
  })
}

test "a reader that goes away ends the tool with 141" with scenarios {
  with_fleet(() => {
    add_pine()
    process = start_command("fwd list")
    process.close_output()
    expect process.wait_for_exit(1m) == 141
  })
}
