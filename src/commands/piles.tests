// Adding, editing, deleting and listing piles on one machine.
import server/scenarios { run_command }
import ../main { add_pine, failure, ok, with_fleet }

test "piles are added, edited, deleted and listed by name" with scenarios {
  with_fleet(() => {
    add_pine()
    expect ok("fwd add R20 --location 'Björkvägen 2' --species birch --volume 0.125")
      == "added R20\n"
    expect ok("fwd add R22 --location km9 --species oak --volume 0") == "added R22\n"
    expect ok("fwd edit R21 --volume 100.50 --species spruce") == "edited R21\n"
    expect ok("fwd delete R22") == "deleted R22\n"
    expect ok("fwd list") == """
      PILE  STATE  VERSION  VOLUME  SPECIES  LOCATION
      R20   ok     fwd:2     0.125  birch    Björkvägen 2
      R21   ok     fwd:4     100.5  spruce   km4

      """
    expect ok("saw list") == ""
  })
}

test "a refusal says why" with scenarios {
  with_fleet(() => {
    add_pine()
    expect run_command("fwd add R21 --location x --species y --volume 1")
      == failure(1, "R21: there's already a pile with that name")
    expect run_command("fwd delete R22") == failure(1, "R22: there's no such pile")
    expect run_command("fwd edit R21") == failure(2, "give --location, --species or --volume")
    expect run_command("d init d --fleet fwd,saw") == failure(2, "--fleet has to include d")
    expect run_command("d init d --fleet d,d") == failure(2, "--fleet: a machine is listed twice")
    expect run_command("fwd init fwd --fleet fwd")
      == failure(3, "fwd: there's already a replica here")
    expect run_command("d list") == failure(3, "d: there's no replica here")
  })
}
