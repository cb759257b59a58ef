// How long a deletion's marker stays (rules 3 and 4).
import server/scenarios { run_command }
import ../main {
  add_birch, add_pine, add_twice_and_delete, failure, ok, rows, run_all, with_fleet, with_pine,
}

test "status shows a marker until the absent machine has been back" with scenarios {
  with_fleet(() => {
    add_pine()
    _ = ok("fwd sync truck")
    _ = ok("fwd delete R21")
    _ = ok("fwd sync saw")
    expect ok("fwd status") == """
      replica of fwd: 0 piles, 0 conflicts
      fwd is known to have seen fwd=2 saw=0 truck=0
      saw is known to have seen fwd=2 saw=0 truck=0
      truck is known to have seen fwd=1 saw=0 truck=0
      the marker for R21 is waiting for truck

      """
    expect ok("saw show R21").contains("R21   deleted  fwd:2")
    expect ok("truck list").contains("pine")

    _ = ok("truck sync saw")
    _ = ok("saw sync fwd")
    for machine in ["fwd", "saw", "truck"] {
      expect ok("{machine} list") == "" and not ok("{machine} status").contains("marker")
    }
  })
}

test "a renamed pile's marker has its new name, and goes like any other" with scenarios {
  with_pine(() => {
    run_all(["fwd rename R21 R12", "fwd delete R12", "fwd sync saw"])
    expect ok("saw status").lines()[4..] == ["the marker for R12 is waiting for truck"]
    expect ok("saw show R12").contains("R12   deleted  fwd:3")
    _ = ok("truck sync saw")
    expect ok("truck list") == "" and not ok("truck status").contains("marker")
  })
}

test "two deleted piles of one name each have their marker" with scenarios {
  with_fleet(() => {
    add_pine()
    _ = ok("fwd delete R21")
    add_birch("fwd", 7)
    _ = ok("fwd delete R21")
    expect ok("fwd list") == ""
    expect ok("fwd status").ends_with("the marker for R21 is waiting for saw, truck\n".repeat(2))
    expect ok("fwd show R21") == """
      PILE  STATE    VERSION  VOLUME  SPECIES  LOCATION
      R21   deleted  fwd:2         -  -        (deleted)
      R21   deleted  fwd:4         -  -        (deleted)

      fwd:2 has the vector fwd=2 saw=0 truck=0
      fwd:4 has the vector fwd=4 saw=0 truck=0

      """
  })
}

fn sync_every_pair_twice() {
  for _ in 0..2 {
    run_all(["fwd sync saw", "fwd sync truck", "saw sync truck"])
  }
}

test "a marker stays for as long as it conflicts with another pile" with scenarios {
  keeps_birch = each(true, false)
  with_fleet(() => {
    add_twice_and_delete()
    sync_every_pair_twice()
    for machine in ["fwd", "saw", "truck"] {
      expect rows(machine)
        == ["R21 conflict fwd:1 7 birch km9", "R21 conflict truck:2 - - (deleted)"]
    }

    expect ok("saw conflicts") == ok("saw list") and ok("saw show R21").starts_with(ok("saw list"))
    expect ok("saw status").starts_with("replica of saw: 1 pile, 1 conflict\n")
    expect not ok("saw status").contains("marker")
    for command in ["haul R21 --volume 1", "edit R21 --volume 1", "rename R21 R14", "delete R21"] {
      expect run_command("saw {command}")
        == failure(1, "R21: it has a conflict, which has to be resolved first")
    }

    choice = if keeps_birch { "fwd:1 --drop truck:2" } else { "truck:2 --drop fwd:1" }
    expect ok("saw resolve R21 --keep {choice}") == "resolved R21\n"
    sync_every_pair_twice()
    for machine in ["fwd", "saw", "truck"] {
      expect not ok("{machine} status").contains("marker")
      if keeps_birch {
        expect rows(machine) == ["R21 ok saw:1 7 birch km9"]
      } else {
        expect ok("{machine} list") == ""
      }
    }
  })
}
