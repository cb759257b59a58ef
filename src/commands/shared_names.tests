// Different piles that have had one name, at the same time or in turn (rules 11 and 12).
import server/scenarios { run_command }
import ../main {
  add_birch, add_named, add_pine, add_twice_and_delete, expect_sync, failure, ok, rows, run_all,
  share_a_name, with_fleet, with_pine,
}

test "two piles that got one name independently are one conflict" with scenarios {
  (choice, row) = each(
    ("--keep fwd:2 --drop truck:1", "R12 ok fwd:3 100 pine km4"),
    ("--keep truck:1 --drop fwd:2 --volume 9", "R12 ok fwd:3 9 spruce km5"),
  )
  with_pine(() => {
    share_a_name()
    expect rows("fwd") == ["R12 conflict fwd:2 100 pine km4", "R12 conflict truck:1 30 spruce km5"]
    expect ok("fwd conflicts") == ok("fwd list") and ok("fwd show R12").starts_with(ok("fwd list"))
    expect ok("fwd status").starts_with("replica of fwd: 1 pile, 1 conflict\n")
    for command in ["haul R12 --volume 1", "edit R12 --volume 1", "rename R12 R14", "delete R12"] {
      expect run_command("fwd {command}")
        == failure(1, "R12: it has a conflict, which has to be resolved first")
    }

    expect run_command("fwd add R12 --location x --species y --volume 1")
      == failure(1, "R12: there's already a pile with that name")
    expect run_command("fwd resolve R12 --keep fwd:2")
      == failure(1, "R12: each of its versions has to be either kept or dropped")

    expect ok("fwd resolve R12 {choice}") == "resolved R12\n"
    for other in ["saw", "truck"] { expect_sync("fwd", other, "0 conflicts") }
    expect rows("fwd") == [row] and not ok("fwd status").contains("marker")
  })
}

test "two drivers who each keep a different pile of one name lose neither" with scenarios {
  with_pine(() => {
    share_a_name()
    _ = ok("fwd resolve R12 --keep fwd:2 --drop truck:1")
    _ = ok("truck resolve R12 --keep truck:1 --drop fwd:2")
    expect_sync("truck", "fwd", "1 conflict")
    expect rows("fwd") == [
      "R12 conflict fwd:3 100 pine km4",
      "R12 conflict fwd:4 - - (deleted)",
      "R12 conflict truck:2 30 spruce km5",
      "R12 conflict truck:3 - - (deleted)",
    ]

    _ = ok("fwd resolve R12 --keep truck:2 --drop fwd:3 --drop fwd:4 --drop truck:3")
    expect rows("fwd") == ["R12 ok fwd:5 30 spruce km5"]
  })
}

test "a resolution makes an edit even for a pile that was already deleted" with scenarios {
  with_fleet(() => {
    add_twice_and_delete()
    run_all(["truck sync fwd", "fwd resolve R21 --keep fwd:1 --drop truck:2"])
    expect rows("fwd") == ["R21 ok fwd:2 7 birch km9"]
    expect ok("fwd status").contains("fwd is known to have seen fwd=3 saw=0 truck=2\n")
    expect ok("fwd status").lines()[4..] == ["the marker for R21 is waiting for saw, truck"]
  })
}

test "a resolution of three piles makes an edit for each, and the kept one's first" with scenarios {
  with_fleet(() => {
    for (machine, volume) in [("fwd", 7), ("saw", 8), ("truck", 9)] { add_birch(machine, volume) }
    for other in ["saw", "truck"] { expect_sync("fwd", other, "1 conflict") }
    expect rows("fwd") == [
      "R21 conflict fwd:1 7 birch km9",
      "R21 conflict saw:1 8 birch km9",
      "R21 conflict truck:1 9 birch km9",
    ]

    _ = ok("fwd resolve R21 --keep saw:1 --drop fwd:1 --drop truck:1 --location km5")
    expect rows("fwd") == ["R21 ok fwd:2 8 birch km5"]
    expect ok("fwd status").contains("fwd is known to have seen fwd=4 saw=1 truck=1\n")
    expect ok("fwd status").count("the marker for R21 ") == 2
  })
}

test "a kept pile takes back its old name, and the other's marker keeps the shared one"
    with scenarios {
  with_pine(() => {
    run_all(["fwd rename R21 R12", "fwd delete R12", "truck haul R21 --volume 40"])
    _ = ok("fwd add R12 --location km9 --species birch --volume 7")
    expect_sync("truck", "fwd", "1 conflict")
    expect rows("truck") == [
      "R12 conflict fwd:3 - - (deleted)",
      "R12 conflict fwd:4 7 birch km9",
      "R12 conflict truck:1 60 pine km4 (named R21)",
    ]

    expect ok("truck resolve R12 --keep truck:1 --drop fwd:3 --drop fwd:4")
      == "resolved R12, now named R21\n"
    expect rows("truck") == ["R21 ok truck:2 60 pine km4"]
    expect ok("truck status").ends_with("the marker for R12 is waiting for fwd, saw\n")
  })
}

test "an edit of a deleted pile isn't hidden by the pile that took its name" with scenarios {
  with_pine(() => {
    run_all(["fwd add R12 --location km5 --species spruce --volume 30", "fwd sync saw"])
    run_all(["fwd delete R12", "fwd rename R21 R12", "saw haul R12 --volume 5"])
    expect_sync("saw", "fwd", "1 conflict")
    expect rows("saw") == [
      "R12 conflict fwd:3 - - (deleted)",
      "R12 conflict fwd:4 100 pine km4",
      "R12 conflict saw:1 25 spruce km5",
    ]
    _ = ok("saw resolve R12 --keep fwd:4 --drop fwd:3 --drop saw:1")
    expect rows("saw") == ["R12 ok saw:2 100 pine km4"]
  })
}

test "two independent adds of one name don't conflict once one is renamed" with scenarios {
  with_fleet(() => {
    add_pine()
    run_all(["fwd rename R21 R22", "saw add R21 --location km9 --species oak --volume 7"])
    expect_sync("fwd", "saw", "0 conflicts")
    expect rows("fwd") == ["R21 ok saw:1 7 oak km9", "R22 ok fwd:2 100 pine km4"]
  })
}

test "two adds of a name conflict with each other, and not with a pile that has left it"
    with scenarios {
  is_added_twice = each(true, false)
  with_fleet(() => {
    run_all(["fwd add R21 --location km4 --species pine --volume 100", "fwd rename R21 R12"])
    if is_added_twice { add_birch("fwd", 7) }
    add_birch("truck", 8)
    expect_sync("truck", "fwd", if is_added_twice { "1 conflict" } else { "0 conflicts" })
    if is_added_twice {
      expect rows("truck") == [
        "R12 ok fwd:2 100 pine km4",
        "R21 conflict fwd:3 7 birch km9",
        "R21 conflict truck:1 8 birch km9",
      ]
      _ = ok("truck resolve R21 --keep truck:1 --drop fwd:3")
    }

    birch = if is_added_twice { "truck:2" } else { "truck:1" }
    expect rows("truck") == ["R12 ok fwd:2 100 pine km4", "R21 ok {birch} 8 birch km9"]
  })
}

test "two independent adds of a renamed pile's old name conflict" with scenarios {
  with_pine(() => {
    _ = ok("fwd rename R21 R12")
    add_birch("fwd", 7)
    _ = ok("fwd delete R21")
    _ = ok("fwd sync truck")
    for machine in ["fwd", "truck"] { add_named(machine, "R21") }
    expect_sync("truck", "fwd", "1 conflict")
    expect rows("fwd") == [
      "R12 ok fwd:2 100 pine km4",
      "R21 conflict fwd:5 1 fir km1",
      "R21 conflict truck:1 1 fir km1",
    ]
  })
}

test "a deletion conflicts with an independent add of a renamed pile's old name" with scenarios {
  with_pine(() => {
    run_all(["fwd rename R21 R12", "fwd sync saw", "fwd sync truck"])
    add_twice_and_delete()
    expect_sync("truck", "fwd", "1 conflict")
    expect rows("truck") == [
      "R12 ok fwd:2 100 pine km4",
      "R21 conflict fwd:3 7 birch km9",
      "R21 conflict truck:2 - - (deleted)",
    ]
  })
}

test "a new pile isn't taken for the deleted one whose name it got" with scenarios {
  with_pine(() => {
    run_all(["fwd delete R21", "truck delete R21"])
    add_birch("fwd", 7)
    expect_sync("truck", "fwd", "0 conflicts")
    expect rows("truck") == ["R21 ok fwd:3 7 birch km9"]
    expect ok("truck show R21").lines()[2..] == ["", "fwd:3 has the vector fwd=3 saw=0 truck=0"]
    expect ok("truck status").lines()[4..] == ["the marker for R21 is waiting for saw"]
    expect ok("truck haul R21 --volume 1") == "hauled 1 from R21, now 6\n"
  })
}

test "a rename conflicts with its pile's deletion, and not with the pile that took its old name"
    with scenarios {
  is_agreed = each(false, true)
  with_pine(() => {
    run_all(["fwd rename R21 R12", "truck delete R21"])
    add_birch("truck", 7)
    if is_agreed { _ = ok("fwd delete R12") }
    expect_sync("truck", "fwd", if is_agreed { "0 conflicts" } else { "1 conflict" })
    all_rows: List<Text> = [
      "R12 conflict fwd:2 100 pine km4",
      "R12 conflict truck:1 - - (deleted)",
      "R21 ok truck:2 7 birch km9",
    ]
    expect rows("truck") == all_rows.last_items(if is_agreed { 1 } else { 3 })
  })
}

// fwd replaces the pine with a birch, while the truck hauls from the pine.
fn replace_and_haul() {
  run_all(["fwd delete R21", "truck haul R21 --volume 40"])
  add_birch("fwd", 7)
}

test "a late load on a deleted pile doesn't follow the new pile's rename" with scenarios {
  with_pine(() => {
    replace_and_haul()
    _ = ok("fwd rename R21 R12")
    expect_sync("truck", "fwd", "1 conflict")
    expect rows("truck") == [
      "R12 ok fwd:4 7 birch km9",
      "R21 conflict fwd:2 - - (deleted)",
      "R21 conflict truck:1 60 pine km4",
    ]
  })
}

test "a late load, its pile's deletion and a new pile of that name are one conflict"
    with scenarios {
  with_pine(() => {
    replace_and_haul()
    expect_sync("truck", "fwd", "1 conflict")
    expect rows("truck") == [
      "R21 conflict fwd:2 - - (deleted)",
      "R21 conflict fwd:3 7 birch km9",
      "R21 conflict truck:1 60 pine km4",
    ]
    _ = ok("truck resolve R21 --keep fwd:3 --drop fwd:2 --drop truck:1")
    expect rows("truck") == ["R21 ok truck:2 7 birch km9"]
  })
}
