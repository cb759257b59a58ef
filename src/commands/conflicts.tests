// Syncs, the conflicts that they bring, and resolving those (rule 2).
import server/scenarios { run_command }
import ../main { add_pine, diverge, failure, ok, rows, with_fleet }

test "a sync goes both ways, and shows an edit against a deletion on both sides" with scenarios {
  with_fleet(() => {
    add_pine()
    diverge()
    expect ok("fwd sync saw") == "synced with saw: 1 conflict\n"
    expect ok("fwd list") == """
      PILE  STATE     VERSION  VOLUME  SPECIES  LOCATION
      R21   conflict  fwd:2        40  pine     km4
      R21   conflict  saw:1         -  -        (deleted)
      R23   ok        fwd:3         3  fir      km7
      R24   ok        saw:2         4  elm      km8

      """
    expect ok("saw list") == ok("fwd list")
    expect ok("saw conflicts").lines() == ok("fwd list").lines()[..3]
    expect run_command("saw edit R21 --volume 1")
      == failure(1, "R21: it has a conflict, which has to be resolved first")
  })
}

test "a sync with the wrong directory is refused" with scenarios {
  with_fleet(() => {
    add_pine()
    _ = ok("twin init fwd --fleet fwd,saw,truck")
    _ = ok("stranger init saw --fleet fwd,saw")
    for other in ["fwd", "./fwd/", "twin"] {
      expect run_command("fwd sync {other}")
        == failure(1, "can't sync: both replicas belong to the same machine")
    }

    expect run_command("fwd sync stranger")
      == failure(1, "can't sync: the replicas belong to different fleets")
    expect run_command("fwd sync nowhere") == failure(3, "nowhere: there's no replica here")
    expect ok("twin list") == "" and ok("stranger list") == ""
  })
}

test "show gives the vector of each version" with scenarios {
  with_fleet(() => {
    add_pine()
    diverge()
    _ = ok("fwd sync saw")
    expect ok("saw show R21") == """
      PILE  STATE     VERSION  VOLUME  SPECIES  LOCATION
      R21   conflict  fwd:2        40  pine     km4
      R21   conflict  saw:1         -  -        (deleted)

      fwd:2 has the vector fwd=2 saw=0 truck=0
      saw:1 has the vector fwd=1 saw=1 truck=0

      """
    expect run_command("saw show x") == failure(1, "x: there's no such pile")
  })
}

test "a conflict is resolved for either side, or with new values" with scenarios {
  (choice, row) = each(
    ("--keep fwd:2 --drop saw:1", "R21 ok saw:3 40 pine km4"),
    ("--keep fwd:2 --drop saw:1 --volume 9 --location km5", "R21 ok saw:3 9 pine km5"),
    ("--keep saw:1 --drop fwd:2", "R23 ok fwd:3 3 fir km7"),
  )
  with_fleet(() => {
    add_pine()
    diverge()
    _ = ok("fwd sync saw")
    expect ok("saw resolve R21 {choice}") == "resolved R21\n"
    expect ok("fwd sync saw") == "synced with saw: 0 conflicts\n"
    expect rows("fwd")[0] == row
    expect ok("fwd conflicts") == ""
  })
}

test "a resolution can't discard a version that it doesn't name" with scenarios {
  with_fleet(() => {
    add_pine()
    _ = ok("fwd sync truck")
    diverge()
    _ = ok("fwd sync saw")

    // fwd's driver has seen two versions, and then a third arrives.
    _ = ok("truck edit R21 --species larch")
    _ = ok("truck sync fwd")
    for choice in [
      "--keep fwd:2 --drop saw:1",
      "--keep fwd:2 --drop fwd:2 --drop saw:1 --drop truck:1",
    ] {
      expect run_command("fwd resolve R21 {choice}")
        == failure(1, "R21: each of its versions has to be either kept or dropped")
    }

    expect run_command("fwd resolve R21 --keep fwd:1 --drop saw:1 --drop truck:1")
      == failure(1, "R21: --keep and --drop have to name versions that it has now")
    expect run_command("fwd resolve R21 --keep saw:1 --drop fwd:2 --drop truck:1 --volume 1")
      == failure(1, "R21: a deletion can't be given new values")
    expect run_command("fwd resolve R23 --keep fwd:3") == failure(1, "R23: it has no conflict")
    expect ok("fwd resolve R21 --keep truck:1 --drop fwd:2 --drop saw:1") == "resolved R21\n"
  })
}
