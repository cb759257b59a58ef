// Renaming a pile, and the changes that didn't know of it (rule 11).
import server/scenarios { read_file_bytes, run_command }
import ../main { add_birch, expect_sync, failure, ok, rows, run_all, swap_names, with_pine }

test "a renamed pile has its new name on every machine that syncs" with scenarios {
  with_pine(() => {
    expect ok("fwd rename R21 R12") == "renamed R21 to R12\n"
    expect rows("fwd") == ["R12 ok fwd:2 100 pine km4"]
    expect run_command("fwd haul R21 --volume 5") == failure(1, "R21: there's no such pile")
    expect run_command("fwd show R21") == failure(1, "R21: there's no such pile")
    expect_sync("fwd", "saw", "0 conflicts")
    expect_sync("saw", "truck", "0 conflicts")
    for machine in ["fwd", "saw", "truck"] { expect rows(machine) == ["R12 ok fwd:2 100 pine km4"] }
  })
}

test "a rename starts a new entry, and carries the sum over" with scenarios {
  with_pine(() => {
    run_all(["fwd stack R21 --volume 18", "truck haul R21 --volume 40", "fwd sync truck"])
    _ = ok("truck rename R21 R12")
    expect rows("truck") == ["R12 ok truck:2 78 pine km4"]
    expect ok("truck show R12").lines()[2..] == ["", "truck:2 has the vector fwd=2 saw=0 truck=2"]
    expect ok("truck haul R12 --volume 8") == "hauled 8 from R12, now 70\n"
    expect_sync("truck", "fwd", "0 conflicts")
    expect rows("fwd") == ["R12 ok truck:3 70 pine km4"]
  })
}

test "a refused rename gives the name that's at fault, and changes nothing" with scenarios {
  with_pine(() => {
    _ = ok("fwd add R12 --location km5 --species spruce --volume 30")
    before = read_file_bytes("fwd/replica")
    for name in ["R12", "R21"] {
      expect run_command("fwd rename R21 {name}")
        == failure(1, "{name}: there's already a pile with that name")
    }

    for name in ["R10", "R12"] {
      expect run_command("fwd rename R9 {name}") == failure(1, "R9: there's no such pile")
    }

    for name in ["' R13'", "''", ""] { expect run_command("fwd rename R21 {name}").exit_code == 2 }
    expect read_file_bytes("fwd/replica") == before

    _ = ok("fwd delete R12")
    expect run_command("fwd rename R12 R13") == failure(1, "R12: there's no such pile")
    _ = ok("fwd rename R21 R12")
    expect rows("fwd") == ["R12 ok fwd:4 100 pine km4"]
    expect ok("fwd show R12").lines()[2..] == ["", "fwd:4 has the vector fwd=4 saw=0 truck=0"]
  })
}

test "a pile whose sum can't be carried over needs an edit before a rename" with scenarios {
  (load, row) = each(
    ("haul R21 --volume 120", "R21 overdrawn truck:1 -20 pine km4"),
    ("stack R21 --volume 9223372036854775.807", "R21 ok truck:1 9223372036854875.807 pine km4"),
  )
  with_pine(() => {
    _ = ok("truck {load}")
    reason = "its volume is below zero or too large to carry over, so edit the volume first"
    expect run_command("truck rename R21 R12") == failure(1, "R21: {reason}")
    expect rows("truck") == [row]
    run_all(["truck edit R21 --volume 0", "truck rename R21 R12"])
    expect rows("truck") == ["R12 ok truck:3 0 pine km4"]
  })
}

test "a conflict has to be resolved before a rename" with scenarios {
  with_pine(() => {
    run_all(["saw edit R21 --volume 90", "truck edit R21 --volume 80", "saw sync truck"])
    for machine in ["saw", "truck"] {
      expect run_command("{machine} rename R21 R12")
        == failure(1, "R21: it has a conflict, which has to be resolved first")
    }

    run_all(["truck resolve R21 --keep saw:1 --drop truck:1", "truck rename R21 R12"])
    expect rows("truck") == ["R12 ok truck:3 90 pine km4"]
  })
}

test "two piles trade names" with scenarios {
  with_pine(() => {
    swap_names()
    expect_sync("fwd", "saw", "0 conflicts")
    expect rows("saw") == ["R12 ok fwd:4 100 pine km4", "R21 ok fwd:5 30 spruce km5"]
  })
}

fn rename_and_add() {
  run_all(["fwd rename R21 R12", "fwd add R21 --location km9 --species birch --volume 7"])
}

test "a renamed pile's old name can be used again at once" with scenarios {
  with_pine(() => {
    rename_and_add()
    _ = ok("truck add R30 --location km1 --species pine --volume 5")
    expect_sync("fwd", "truck", "0 conflicts")
    expect rows("truck")
      == ["R12 ok fwd:2 100 pine km4", "R21 ok fwd:3 7 birch km9", "R30 ok truck:1 5 pine km1"]
  })
}

test "a rename conflicts with any independent change to the pile" with scenarios {
  (change, row, kept) = each(
    ("haul R21 --volume 40", "60 pine km4 (named R21)", "R21 ok fwd:3 60 pine km4"),
    ("edit R21 --location km5", "100 pine km5 (named R21)", "R21 ok fwd:3 100 pine km5"),
    ("rename R21 R13", "100 pine km4 (named R13)", "R13 ok fwd:3 100 pine km4"),
    ("rename R21 R12", "100 pine km4", "R12 ok fwd:3 100 pine km4"),
    ("delete R21", "- - (deleted)", ""),
  )
  keeps_rename = each(true, false)
  with_pine(() => {
    run_all(["fwd rename R21 R12", "truck {change}"])
    expect_sync("truck", "fwd", "1 conflict")
    expect rows("fwd") == ["R12 conflict fwd:2 100 pine km4", "R12 conflict truck:1 {row}"]
    expect ok("fwd conflicts") == ok("fwd list") and ok("fwd show R12").starts_with(ok("fwd list"))
    for command in ["haul R12 --volume 1", "rename R12 R14", "delete R12"] {
      expect run_command("fwd {command}")
        == failure(1, "R12: it has a conflict, which has to be resolved first")
    }

    choice = if keeps_rename { "fwd:2 --drop truck:1" } else { "truck:1 --drop fwd:2" }
    left = if keeps_rename { "R12 ok fwd:3 100 pine km4" } else { kept }
    name = left.words().first() else "R12"
    expect ok("fwd resolve R12 --keep {choice}")
      == if name == "R12" { "resolved R12\n" } else { "resolved R12, now named {name}\n" }
    expect_sync("fwd", "saw", "0 conflicts")
    if left.is_empty() { expect ok("saw list") == "" } else { expect rows("saw") == [left] }
  })
}

test "a late load goes to its own pile, and not to the one that has its name now" with scenarios {
  is_swapped = each(false, true)
  with_pine(() => {
    if is_swapped { swap_names() } else { rename_and_add() }
    (rename, resolution, other) = if is_swapped {
      ("fwd:4", "fwd:6", "R21 ok fwd:5 30 spruce km5")
    } else {
      ("fwd:2", "fwd:4", "R21 ok fwd:3 7 birch km9")
    }

    _ = ok("truck haul R21 --volume 40")
    expect_sync("truck", "fwd", "1 conflict")
    expect rows("fwd") == [
      "R12 conflict {rename} 100 pine km4",
      "R12 conflict truck:1 60 pine km4 (named R21)",
      other,
    ]

    // The kept version's name is in use, so the pile stays R12.
    expect ok("fwd resolve R12 --keep truck:1 --drop {rename}") == "resolved R12\n"
    expect rows("fwd") == ["R12 ok {resolution} 60 pine km4", other]
  })
}

test "a deletion still meets a rename after the old name was used and freed again" with scenarios {
  with_pine(() => {
    rename_and_add()
    run_all(["fwd delete R21", "truck delete R21"])
    expect_sync("truck", "fwd", "1 conflict")
    expect rows("fwd") == ["R12 conflict fwd:2 100 pine km4", "R12 conflict truck:1 - - (deleted)"]
  })
}

test "two deletions of one pile agree, whatever it was called" with scenarios {
  with_pine(() => {
    run_all(["fwd rename R21 R12", "fwd delete R12", "truck delete R21"])
    expect_sync("truck", "fwd", "0 conflicts")
    expect ok("fwd list") == ""
  })
}

test "keeping a deletion leaves the pile the name that it was listed under" with scenarios {
  with_pine(() => {
    run_all(["fwd rename R21 R12", "fwd sync saw", "truck delete R21", "truck sync fwd"])
    _ = ok("fwd resolve R12 --keep truck:1 --drop fwd:2")
    expect ok("fwd status").lines()[4..] == ["the marker for R12 is waiting for saw, truck"]

    _ = ok("saw haul R12 --volume 40")
    add_birch("saw", 7)
    expect_sync("saw", "fwd", "1 conflict")
    expect rows("saw") == [
      "R12 conflict fwd:3 - - (deleted)",
      "R12 conflict saw:1 60 pine km4",
      "R21 ok saw:2 7 birch km9",
    ]
  })
}
