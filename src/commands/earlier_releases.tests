// Files and piles that earlier releases wrote, which machines in the forest still have.
import codec
import server/scenarios { main_host, write_file }
import ../main { add_birch, add_named, add_pine, expect_sync, ok, rows, run_all, with_fleet }
import ../piles { Line, Pile }
import ../replica { add_by }
import ../storage

fn put_earlier_file(directory: Str, base64: Str) {
  write_file("{directory}/replica", codec.from_base64(base64) else panic("it's base64"))
}

// Adds a pile on fwd as earlier releases did, which filed it under its name.
fn add_as_earlier_release(name: Line, pile: Pile) {
  main_host().run_function(() => {
    storage.update(storage.open("fwd"), (edit replica) => {
      _ = add_by(:earlier, edit replica, name, pile)
    })
  })
}

// The first release wrote this for the machine a, of the fleet a,b,c.
const first_release_file =
  "hXoVbbeuyw/Y7PZkQXCiA3xTi2cs9cFvooNvR05zU6IZNJ5EcGluZUNrbTSBeuJDAwAAAMC7"
    + "0IF64kMCAQABQXGhA3xTi2cs9cC70IF64kMEAAAAAIGzLGPqBNTP0q9KyxMm/s+dNF3Pyyvq"
    + "AbWAnwFAgWqXY0FhQWJBY6MBeuJDBAEAQwQBAEMAAADuLWeS"

test "a replica that the first release saved still reads and syncs" with scenarios {
  with_fleet(fleet: "a,b,c", scene: () => {
    put_earlier_file("a", first_release_file)
    _ = ok("a sync b")
    expect ok("b list") == """
      PILE  STATE     VERSION  VOLUME  SPECIES  LOCATION
      p     conflict  a:3        40.5  pine     km4
      p     conflict  b:1           -  -        (deleted)

      """
    expect ok("a status").ends_with("the marker for q is waiting for c\n")
  })
}

test "a pile that the first release saved takes loads" with scenarios {
  with_fleet(fleet: "a,b,c", scene: () => {
    put_earlier_file("a", first_release_file)
    run_all(["a resolve p --keep a:3 --drop b:1", "a sync c"])
    run_all(["a stack p --volume 18", "c haul p --volume 40", "a sync c"])
    expect rows("c") == ["p ok a:6,c:1 18.5 pine km4"]
  })
}

test "a pile that was saved with a no-break space in its name still works" with scenarios {
  with_fleet(() => {
    add_pine()
    add_as_earlier_release("R21\u{a0}", Pile { location: "\u{a0}", species: "pine", volume: 50 })
    _ = ok("fwd sync saw")
    _ = ok("saw edit 'R21\u{a0}' --volume 40")
    _ = ok("saw delete 'R21\u{a0}'")
    expect rows("saw") == ["R21 ok fwd:1 100 pine km4"]
  })
}

// The last release before renames wrote this for fwd, once the truck had hauled 40 from R12.
const file_with_load =
  "hXoVbbeuyw/Y7PZiQ1IxMqEDfFOLZyz1wcclg1AdDivqoIOLZ2+iLPWBeuJDAQAAg29HTnNTohqghgFE"
    + "cGluZUNrbTQAwRE/GUCcYIF64kMBAAECAIGzLGPqAaXKvcpA6gGxnJ+EgWqXY0Nmd2RDc2F3RXRydWNr"
    + "owF64kMBAAFDAQAAQwEAAQOGNSQ="

// Leaves `file_with_load` on fwd. The others have its pile, but not its load.
fn put_earlier_load() {
  add_as_earlier_release("R12", Pile { location: "km4", species: "pine", volume: 100 })
  run_all(["fwd sync saw", "fwd sync truck"])
  put_earlier_file("fwd", file_with_load)
}

test "a load that an earlier release saved syncs, and an exact repeat of it is still one load"
    with scenarios {
  is_repeated = each(false, true)
  with_fleet(() => {
    put_earlier_load()
    if is_repeated { _ = ok("truck haul R12 --volume 40") }
    expect ok("truck sync fwd") == "synced with fwd: 0 conflicts\n"
    expect rows("truck") == ["R12 ok truck:1 60 pine km4"]
  })
}

test "a pile that an earlier release saved can be renamed" with scenarios {
  with_fleet(() => {
    put_earlier_load()
    run_all(["fwd rename R12 R21", "fwd sync saw"])
    expect rows("saw") == ["R21 ok fwd:2 60 pine km4"]
  })
}

// The last release that took two adds of one name for one pile wrote this for fwd, once it had
// added 100 m³ as R21.
const file_with_typo =
  "hXoVbbeuyw/Y7PZiQ1IyMaEEfFOLZ32SLPXBb6KDb0dOc1OiGqCGAURwaW5lQ2ttNIF64kMBAADgAACBsyxj6gGr"
    + "gBPIQECBapdjQ2Z3ZENzYXdFdHJ1Y2ujAXriQwEAAEMAAABDAAAAeguQ1Q=="

// Then fwd synced with both, renamed R21 to R12 and told the truck. Each added an R21 and an R30,
// the truck deleted its R21, fwd renamed its R30 to R31, and they synced again.
const file_with_reused_names =
  "hXoVbbeuyw/Y7PZoQ1IyMaEEfFOLZ32SLPXBb6KDb0dOc1OiGqCGAURwaW5lQ2ttNIF64kMCAACC9yHfMAFDUjEy"
    + "AEdmd2Q6M8KgoQR8U4tnfZIs9cFvooNvR05zU6IZWBtFYmlyY2hDa205gXriQwMAAIL3Id8wAUNSMjEAQ1IzMKIE"
    + "fFOLZ32SLPXBb6KDb0dOc1OiGegDRWJpcmNoQ2ttOYF64kMFAACC9yHfMAFDUjMxAMFvooNvR05zU6IZ0AdFYmly"
    + "Y2hDa205gXriQwIAA+ACSXRydWNrOjHCoKEEfFOLZ32SLPXAu9CBeuJDAgACgvch3zABQ1IyMQIAgbMsY+oFq4AT"
    + "yGVsp5b0qtP/VL1qLzu6Fi1A6gNpPoKJ+ayBnmpDKeCBapdjQ2Z3ZENzYXdFdHJ1Y2ujAXriQwUAA0MBAABDBQAD"
    + "Mm1sHA=="

// Gives fwd an earlier release's file, which it passes on to the others.
fn share_earlier_file(base64: Str) {
  put_earlier_file("fwd", base64)
  run_all(["fwd sync truck", "fwd sync saw"])
}

test "names that an earlier release reused list the same rows as they did there" with scenarios {
  with_fleet(() => {
    share_earlier_file(file_with_reused_names)
    for machine in ["fwd", "saw", "truck"] {
      expect rows(machine) == [
        "R12 ok fwd:2 100 pine km4",
        "R21 ok fwd:3 7 birch km9",
        "R31 conflict fwd:5 1 birch km9",
        "R31 conflict truck:3 2 birch km9 (named R30)",
      ]
    }
  })
}

test "a new pile isn't taken for a deleted one that an earlier release added" with scenarios {
  with_fleet(() => {
    share_earlier_file(file_with_typo)
    run_all(["fwd delete R21", "truck delete R21"])
    add_birch("fwd", 7)
    expect_sync("truck", "fwd", "0 conflicts")
    expect rows("truck") == ["R21 ok fwd:3 7 birch km9"]
  })
}

test "a pile that an earlier release added stays known, however it's changed" with scenarios {
  change = each("edit", "haul")
  (deleter, row) = each(("fwd", "R12 ok truck:1 1 fir km1"), ("truck", "R12 ok fwd:3 50 pine km4"))
  with_fleet(() => {
    share_earlier_file(file_with_typo)
    run_all(["fwd {change} R21 --volume 50", "fwd rename R21 R12"])
    add_named("truck", "R12")
    _ = ok("{deleter} delete R12")
    expect_sync("truck", "fwd", "0 conflicts")
    expect rows("truck") == [row]
  })
}

test "a deletion conflicts with an independent add by an earlier release" with scenarios {
  deleter = each("fwd", "truck")
  with_fleet(() => {
    put_earlier_file("fwd", file_with_typo)
    add_birch("truck", 8)
    _ = ok("{deleter} delete R21")
    expect_sync("truck", "fwd", "1 conflict")
  })
}
