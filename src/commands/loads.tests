// Loads that are stacked and hauled, and how they add up (rules 9 and 10).
import server/scenarios { run_command }
import ../main { failure, ok, rows, run_all, stack_and_haul, with_fleet, with_pine }

const volume_needed =
  failure(1, "R21: its volume is below zero or too large to carry over, so give --volume")

test "a load is its machine's next edit, and says what the pile has now" with scenarios {
  with_pine(() => {
    expect ok("fwd stack R21 --volume 18") == "stacked 18 on R21, now 118\n"
    expect ok("fwd haul R21 --volume 40.50") == "hauled 40.5 from R21, now 77.5\n"
    expect ok("fwd sync saw") == "synced with saw: 0 conflicts\n"
    expect rows("saw") == ["R21 ok fwd:3 77.5 pine km4"]
  })
}

test "a load needs a volume above zero, and a pile that's there and has no conflict"
    with scenarios {
  verb = each("stack", "haul")
  with_pine(() => {
    for option in ["", "--volume 0", "--volume=-1", "--volume 0.0001", "--volume 1e16"] {
      expect run_command("fwd {verb} R21 {option}").exit_code == 2
    }

    run_all(["saw edit R21 --volume 90", "fwd delete R21", "saw sync truck", "truck delete R21"])
    for pile in ["R21", "R13"] {
      expect run_command("truck {verb} {pile} --volume 1")
        == failure(1, "{pile}: there's no such pile")
    }

    _ = ok("saw sync fwd")
    expect run_command("fwd {verb} R21 --volume 1")
      == failure(1, "R21: it has a conflict, which has to be resolved first")
  })
}

test "a pile stays when it's empty or overdrawn" with scenarios {
  (command, after) = each(
    ("fwd edit R21 --volume 7", "R21 ok fwd:4 7 pine km4"),
    ("fwd haul R21 --volume 1", "R21 overdrawn fwd:4 -1.5 pine km4"),
    ("fwd delete R21", ""),
  )
  with_pine(() => {
    expect ok("fwd haul R21 --volume 100") == "hauled 100 from R21, now 0\n"
    expect rows("fwd") == ["R21 ok fwd:2 0 pine km4"]
    expect ok("fwd haul R21 --volume 0.5") == "hauled 0.5 from R21, now -0.5\n"
    expect rows("fwd") == ["R21 overdrawn fwd:3 -0.5 pine km4"]
    expect ok("fwd status").starts_with("replica of fwd: 1 pile, 0 conflicts\n")
    expect run_command("fwd add R21 --location x --species y --volume 1").exit_code == 1
    expect run_command("fwd edit R21 --species spruce") == volume_needed

    _ = ok(command)
    if after.is_empty() { expect ok("fwd list") == "" } else { expect rows("fwd") == [after] }
  })
}

test "a load that reaches a machine by two routes counts once" with scenarios {
  with_pine(() => {
    stack_and_haul()
    expect ok("truck sync fwd") == "synced with fwd: 0 conflicts\n"
    run_all(["saw sync fwd", "saw sync truck"])
    expect ok("truck haul R21 --volume 40") == "hauled 40 from R21, now 38\n"
    expect ok("saw haul R21 --volume 0.5") == "hauled 0.5 from R21, now 77.5\n"
    for _ in 0..2 {
      run_all(["truck sync fwd", "saw sync fwd", "fwd sync truck"])
      for machine in ["fwd", "saw", "truck"] {
        expect rows(machine) == ["R21 ok saw:1,truck:2 37.5 pine km4"]
        expect ok("{machine} show R21").lines().last_items(4)
          == ["fwd:2 stacked 18", "saw:1 hauled 0.5", "truck:1 hauled 40", "truck:2 hauled 40"]
      }
    }
  })
}

test "two hauls can overdraw a pile, which isn't a conflict" with scenarios {
  with_pine(() => {
    run_all(["saw haul R21 --volume 60", "truck haul R21 --volume 60"])
    expect ok("saw sync truck") == "synced with truck: 0 conflicts\n"
    for machine in ["saw", "truck"] {
      expect rows(machine) == ["R21 overdrawn saw:1,truck:1 -20 pine km4"]
      expect ok("{machine} conflicts") == ""
    }

    expect run_command("truck resolve R21 --keep saw:1,truck:1 --volume 1")
      == failure(1, "R21: it has no conflict")
    expect run_command("truck edit R21 --species spruce") == volume_needed
    expect run_command("truck haul R21 --volume 0").exit_code == 2
    expect ok("truck stack R21 --volume 25") == "stacked 25 on R21, now 5\n"
    _ = ok("truck edit R21 --species spruce")
    expect rows("truck") == ["R21 ok truck:3 5 spruce km4"]
    expect ok("truck show R21").lines()[2..] == ["", "truck:3 has the vector fwd=1 saw=1 truck=3"]
  })
}

test "a sum above the largest volume syncs, but isn't carried over" with scenarios {
  with_fleet(() => {
    _ = ok("fwd add R21 --location km4 --species pine --volume 9223372036854775.807")
    _ = ok("fwd sync truck")
    run_all(["fwd stack R21 --volume 1", "truck stack R21 --volume 1", "truck sync fwd"])
    for machine in ["fwd", "truck"] {
      expect rows(machine) == ["R21 ok fwd:2,truck:1 9223372036854777.807 pine km4"]
    }

    expect run_command("fwd edit R21 --species spruce") == volume_needed
    _ = ok("fwd edit R21 --species spruce --volume 100")
    expect rows("fwd") == ["R21 ok fwd:3 100 spruce km4"]
  })
}

test "a load conflicts with a deletion, and with a load on a new pile of that name" with scenarios {
  is_added_again = each(false, true)
  with_pine(() => {
    _ = ok("fwd delete R21")
    expect run_command("fwd stack R21 --volume 5") == failure(1, "R21: there's no such pile")
    if is_added_again {
      run_all(["fwd add R21 --location km4 --species pine --volume 30", "fwd stack R21 --volume 5"])
    }

    _ = ok("truck haul R21 --volume 40")
    expect ok("truck sync fwd") == "synced with fwd: 1 conflict\n"
    var expected: List<Text> = [
      "R21 conflict fwd:2 - - (deleted)",
      "R21 conflict truck:1 60 pine km4",
    ]
    if is_added_again { expected.insert(1, "R21 conflict fwd:4 35 pine km4") }
    for machine in ["fwd", "truck"] { expect rows(machine) == expected }
  })
}

test "loads conflict with an edit as one version, which goes by its whole name" with scenarios {
  (choice, row) = each(
    ("--keep fwd:2,truck:1 --drop saw:1", "R21 ok saw:2 78 pine km4"),
    ("--keep saw:1 --drop fwd:2,truck:1", "R21 ok saw:2 90 pine km4"),
  )
  with_pine(() => {
    stack_and_haul()
    run_all(["saw edit R21 --volume 90", "saw sync fwd"])
    expect rows("saw") == ["R21 conflict fwd:2 118 pine km4", "R21 conflict saw:1 90 pine km4"]
    _ = ok("saw sync truck")
    expect rows("saw")
      == ["R21 conflict fwd:2,truck:1 78 pine km4", "R21 conflict saw:1 90 pine km4"]

    expect run_command("saw haul R21 --volume 1").exit_code == 1
    for partial in [
      "--keep saw:1 --drop fwd:2",
      "--keep saw:1 --drop fwd:2 --drop truck:1",
      "--keep fwd:2 --drop saw:1 --drop truck:1",
      "--keep truck:1,fwd:2 --drop saw:1",
    ] {
      expect run_command("saw resolve R21 {partial}")
        == failure(1, "R21: --keep and --drop have to name versions that it has now")
    }

    _ = ok("saw resolve R21 {choice}")
    expect rows("saw") == [row]
  })
}

test "loads on two entries conflict, even if the entries' values are equal" with scenarios {
  with_pine(() => {
    run_all(["fwd edit R21 --volume 100", "fwd stack R21 --volume 18", "saw haul R21 --volume 101"])
    _ = ok("saw sync fwd")
    expect rows("saw") == ["R21 conflict fwd:3 118 pine km4", "R21 conflict saw:1 -1 pine km4"]
    expect run_command("saw resolve R21 --keep saw:1 --drop fwd:3") == volume_needed
    _ = ok("saw resolve R21 --keep saw:1 --drop fwd:3 --volume 0")
    expect rows("saw") == ["R21 ok saw:2 0 pine km4"]
  })
}

test "a late load conflicts with an edit, without the loads that only the edit knew of"
    with scenarios {
  with_pine(() => {
    stack_and_haul()
    run_all(["saw sync fwd", "saw edit R21 --location km5"])
    expect rows("saw") == ["R21 ok saw:1 118 pine km5"]
    run_all(["truck sync fwd", "saw sync fwd"])
    for machine in ["saw", "fwd"] {
      expect ok("{machine} show R21") == """
        PILE  STATE     VERSION  VOLUME  SPECIES  LOCATION
        R21   conflict  saw:1       118  pine     km5
        R21   conflict  truck:1      60  pine     km4

        saw:1 has the vector fwd=2 saw=1 truck=0
        truck:1 has the vector fwd=1 saw=0 truck=1
        fwd:1 set the volume to 100
        truck:1 hauled 40

        """
    }
  })
}

test "show gives a vector for each latest load, and then the entry and the loads" with scenarios {
  with_pine(() => {
    stack_and_haul()
    expect ok("truck sync fwd") == "synced with fwd: 0 conflicts\n"
    for machine in ["fwd", "truck"] {
      expect ok("{machine} show R21") == """
        PILE  STATE  VERSION        VOLUME  SPECIES  LOCATION
        R21   ok     fwd:2,truck:1      78  pine     km4

        fwd:2 has the vector fwd=2 saw=0 truck=0
        truck:1 has the vector fwd=1 saw=0 truck=1
        fwd:1 set the volume to 100
        fwd:2 stacked 18
        truck:1 hauled 40

        """
    }
  })
}

test "show takes each version in turn, and orders a machine's loads by number" with scenarios {
  with_pine(() => {
    for _ in 0..9 { _ = ok("fwd stack R21 --volume 1") }
    run_all(["saw delete R21", "truck haul R21 --volume 40", "truck sync saw", "truck sync fwd"])
    expect ok("truck show R21").lines().last_items(4) == [
      "fwd:9 stacked 1",
      "fwd:10 stacked 1",
      "truck:1 hauled 40",
      "saw:1 has the vector fwd=1 saw=1 truck=0",
    ]
  })
}
