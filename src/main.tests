// These tests run the real main on a simulated machine, where each replica is a directory.
import sim
import server/scenarios { CommandResult, read_file_bytes, run_command, write_file }

// Runs a command that has to succeed, and returns what it prints.
pub fn ok(arguments: Str) -> Text {
  outcome = run_command(arguments)
  expect (outcome.exit_code, outcome.stderr) == (0, "")
  outcome.stdout
}

pub fn failure(exit_code: Int, message: Str) -> CommandResult {
  CommandResult { exit_code, stderr: "piles: {message}\n" }
}

pub fn run_all(commands: [Text]) {
  for command in commands { _ = ok(command) }
}

const three_machines = "fwd,saw,truck"

// With only these, a marker goes after one sync.
pub const two_machines = "fwd,truck"

// Starts with an empty replica for each machine, in a directory of the machine's name.
pub fn with_fleet(scene: fn(), fleet: Str = three_machines) {
  scenarios.run(main, autostart: false, () => {
    for machine in fleet.split(',') { _ = ok("{machine} init {machine} --fleet {fleet}") }
    scene()
  })
}

// Starts with the pine on every machine.
pub fn with_pine(scene: fn(), fleet: Str = three_machines) {
  with_fleet(fleet: fleet, scene: () => {
    add_pine()
    for other in fleet.split(',') {
      if other != "fwd" { _ = ok("fwd sync {other}") }
    }

    scene()
  })
}

pub fn add_pine() {
  _ = ok("fwd add R21 --location km4 --species pine --volume 100")
}

// Returns the rows that `list` prints, without its heading and its padding.
pub fn rows(directory: Str) -> List<Text> {
  ok("{directory} list").lines()[1..].map(line => line.words().list().join(" "))
}

test "piles are added, edited, deleted and listed by name" with scenarios {
  with_fleet(() => {
    add_pine()
    expect ok("fwd add R20 --location 'Björkvägen 2' --species birch --volume 0.125")
      == "added R20\n"
    expect ok("fwd add R22 --location km9 --species oak --volume 0") == "added R22\n"
    expect ok("fwd edit R21 --volume 100.50 --species spruce") == "edited R21\n"
    expect ok("fwd delete R22") == "deleted R22\n"
    expect ok("fwd list") == """
      PILE  STATE  VERSION  VOLUME  SPECIES  LOCATION
      R20   ok     fwd:2     0.125  birch    Björkvägen 2
      R21   ok     fwd:4     100.5  spruce   km4

      """
    expect ok("saw list") == ""
  })
}

test "a refusal says why" with scenarios {
  with_fleet(() => {
    add_pine()
    expect run_command("fwd add R21 --location x --species y --volume 1")
      == failure(1, "R21: there's already a pile with that name")
    expect run_command("fwd delete R22") == failure(1, "R22: there's no such pile")
    expect run_command("fwd edit R21") == failure(2, "give --location, --species or --volume")
    expect run_command("d init d --fleet fwd,saw") == failure(2, "--fleet has to include d")
    expect run_command("d init d --fleet d,d") == failure(2, "--fleet: a machine is listed twice")
    expect run_command("fwd init fwd --fleet fwd")
      == failure(3, "fwd: there's already a replica here")
    expect run_command("d list") == failure(3, "d: there's no replica here")
  })
}

// Leaves the pine edited on fwd and deleted on the saw, and each with a pile that the other lacks.
pub fn diverge() {
  _ = ok("fwd sync saw")
  _ = ok("fwd edit R21 --volume 40")
  _ = ok("fwd add R23 --location km7 --species fir --volume 3")
  _ = ok("saw delete R21")
  _ = ok("saw add R24 --location km8 --species elm --volume 4")
}

test "a sync goes both ways, and shows an edit against a deletion on both sides" with scenarios {
  with_fleet(() => {
    add_pine()
    diverge()
    expect ok("fwd sync saw") == "synced with saw: 1 conflict\n"
    expect ok("fwd list") == """
      PILE  STATE     VERSION  VOLUME  SPECIES  LOCATION
      R21   conflict  fwd:2        40  pine     km4
      R21   conflict  saw:1         -  -        (deleted)
      R23   ok        fwd:3         3  fir      km7
      R24   ok        saw:2         4  elm      km8

      """
    expect ok("saw list") == ok("fwd list")
    expect ok("saw conflicts").lines() == ok("fwd list").lines()[..3]
    expect run_command("saw edit R21 --volume 1")
      == failure(1, "R21: it has a conflict, which has to be resolved first")
  })
}

test "a conflict is resolved for either side, or with new values" with scenarios {
  (choice, row) = each(
    ("--keep fwd:2 --drop saw:1", "R21 ok saw:3 40 pine km4"),
    ("--keep fwd:2 --drop saw:1 --volume 9 --location km5", "R21 ok saw:3 9 pine km5"),
    ("--keep saw:1 --drop fwd:2", "R23 ok fwd:3 3 fir km7"),
  )
  with_fleet(() => {
    add_pine()
    diverge()
    _ = ok("fwd sync saw")
    expect ok("saw resolve R21 {choice}") == "resolved R21\n"
    expect ok("fwd sync saw") == "synced with saw: 0 conflicts\n"
    expect rows("fwd")[0] == row
    expect ok("fwd conflicts") == ""
  })
}

test "a resolution can't discard a version that it doesn't name" with scenarios {
  with_fleet(() => {
    add_pine()
    _ = ok("fwd sync truck")
    diverge()
    _ = ok("fwd sync saw")

    // fwd's driver has seen two versions, and then a third arrives.
    _ = ok("truck edit R21 --species larch")
    _ = ok("truck sync fwd")
    for choice in [
      "--keep fwd:2 --drop saw:1",
      "--keep fwd:2 --drop fwd:2 --drop saw:1 --drop truck:1",
    ] {
      expect run_command("fwd resolve R21 {choice}")
        == failure(1, "R21: each of its versions has to be either kept or dropped")
    }

    expect run_command("fwd resolve R21 --keep fwd:1 --drop saw:1 --drop truck:1")
      == failure(1, "R21: --keep and --drop have to name versions that it has now")
    expect run_command("fwd resolve R21 --keep saw:1 --drop fwd:2 --drop truck:1 --volume 1")
      == failure(1, "R21: a deletion can't be given new values")
    expect run_command("fwd resolve R23 --keep fwd:3") == failure(1, "R23: it has no conflict")
    expect ok("fwd resolve R21 --keep truck:1 --drop fwd:2 --drop saw:1") == "resolved R21\n"
  })
}

test "show gives the vector of each version" with scenarios {
  with_fleet(() => {
    add_pine()
    diverge()
    _ = ok("fwd sync saw")
    expect ok("saw show R21") == """
      PILE  STATE     VERSION  VOLUME  SPECIES  LOCATION
      R21   conflict  fwd:2        40  pine     km4
      R21   conflict  saw:1         -  -        (deleted)

      fwd:2 has the vector fwd=2 saw=0 truck=0
      saw:1 has the vector fwd=1 saw=1 truck=0

      """
    expect run_command("saw show x") == failure(1, "x: there's no such pile")
  })
}

test "status shows a marker until the absent machine has been back" with scenarios {
  with_fleet(() => {
    add_pine()
    _ = ok("fwd sync truck")
    _ = ok("fwd delete R21")
    _ = ok("fwd sync saw")
    expect ok("fwd status") == """
      replica of fwd: 0 piles, 0 conflicts
      fwd is known to have seen fwd=2 saw=0 truck=0
      saw is known to have seen fwd=2 saw=0 truck=0
      truck is known to have seen fwd=1 saw=0 truck=0
      the marker for R21 is waiting for truck

      """
    expect ok("saw show R21").contains("R21   deleted  fwd:2")
    expect ok("truck list").contains("pine")

    _ = ok("truck sync saw")
    _ = ok("saw sync fwd")
    for machine in ["fwd", "saw", "truck"] {
      expect ok("{machine} list") == "" and not ok("{machine} status").contains("marker")
    }
  })
}

test "a sync with the wrong directory is refused" with scenarios {
  with_fleet(() => {
    add_pine()
    _ = ok("twin init fwd --fleet fwd,saw,truck")
    _ = ok("stranger init saw --fleet fwd,saw")
    for other in ["fwd", "./fwd/", "twin"] {
      expect run_command("fwd sync {other}")
        == failure(1, "can't sync: both replicas belong to the same machine")
    }

    expect run_command("fwd sync stranger")
      == failure(1, "can't sync: the replicas belong to different fleets")
    expect run_command("fwd sync nowhere") == failure(3, "nowhere: there's no replica here")
    expect ok("twin list") == "" and ok("stranger list") == ""
  })
}

// No command makes this many file operations.
pub const max_operations = 50

// Runs a command, and calls `meanwhile` just before its file operation number `operation`, or else
// when it has ended.
pub fn run_paused(arguments: Str, operation: Int, meanwhile: concurrent fn()) -> CommandResult {
  (outcome, pause) =
    sim.pause_at_file_operation(operation, 5s, () => run_command(arguments), _ => meanwhile())
  if operation == max_operations { expect pause is none }
  if pause is none { meanwhile() }
  outcome
}

pub fn add_named(directory: Str, name: Str) {
  _ = ok("{directory} add {name} --location km1 --species fir --volume 1")
}

pub fn copy_replica(from: Str, to: Str) {
  write_file("{to}/replica", read_file_bytes("{from}/replica") else panic("it has a replica"))
}

pub fn warning(pile: Str, machine: Str) -> Text {
  "piles: warning: {pile} may have been deleted: it was changed on {machine}, "
    + "whose replica was restored, copied or made again\n"
}

const volume_needed =
  failure(1, "R21: its volume is below zero or too large to carry over, so give --volume")

test "a load is its machine's next edit, and says what the pile has now" with scenarios {
  with_pine(() => {
    expect ok("fwd stack R21 --volume 18") == "stacked 18 on R21, now 118\n"
    expect ok("fwd haul R21 --volume 40.50") == "hauled 40.5 from R21, now 77.5\n"
    expect ok("fwd sync saw") == "synced with saw: 0 conflicts\n"
    expect rows("saw") == ["R21 ok fwd:3 77.5 pine km4"]
  })
}

test "a load needs a volume above zero, and a pile that's there and has no conflict"
    with scenarios {
  verb = each("stack", "haul")
  with_pine(() => {
    for option in ["", "--volume 0", "--volume=-1", "--volume 0.0001", "--volume 1e16"] {
      expect run_command("fwd {verb} R21 {option}").exit_code == 2
    }

    run_all(["saw edit R21 --volume 90", "fwd delete R21", "saw sync truck", "truck delete R21"])
    for pile in ["R21", "R13"] {
      expect run_command("truck {verb} {pile} --volume 1")
        == failure(1, "{pile}: there's no such pile")
    }

    _ = ok("saw sync fwd")
    expect run_command("fwd {verb} R21 --volume 1")
      == failure(1, "R21: it has a conflict, which has to be resolved first")
  })
}

test "a pile stays when it's empty or overdrawn" with scenarios {
  (command, after) = each(
    ("fwd edit R21 --volume 7", "R21 ok fwd:4 7 pine km4"),
    ("fwd haul R21 --volume 1", "R21 overdrawn fwd:4 -1.5 pine km4"),
    ("fwd delete R21", ""),
  )
  with_pine(() => {
    expect ok("fwd haul R21 --volume 100") == "hauled 100 from R21, now 0\n"
    expect rows("fwd") == ["R21 ok fwd:2 0 pine km4"]
    expect ok("fwd haul R21 --volume 0.5") == "hauled 0.5 from R21, now -0.5\n"
    expect rows("fwd") == ["R21 overdrawn fwd:3 -0.5 pine km4"]
    expect ok("fwd status").starts_with("replica of fwd: 1 pile, 0 conflicts\n")
    expect run_command("fwd add R21 --location x --species y --volume 1").exit_code == 1
    expect run_command("fwd edit R21 --species spruce") == volume_needed

    _ = ok(command)
    if after.is_empty() { expect ok("fwd list") == "" } else { expect rows("fwd") == [after] }
  })
}

test "a load conflicts with a deletion, and with a load on a new pile of that name" with scenarios {
  is_added_again = each(false, true)
  with_pine(() => {
    _ = ok("fwd delete R21")
    expect run_command("fwd stack R21 --volume 5") == failure(1, "R21: there's no such pile")
    if is_added_again {
      run_all(["fwd add R21 --location km4 --species pine --volume 30", "fwd stack R21 --volume 5"])
    }

    _ = ok("truck haul R21 --volume 40")
    expect ok("truck sync fwd") == "synced with fwd: 1 conflict\n"
    var expected: List<Text> = [
      "R21 conflict fwd:2 - - (deleted)",
      "R21 conflict truck:1 60 pine km4",
    ]
    if is_added_again { expected.insert(1, "R21 conflict fwd:4 35 pine km4") }
    for machine in ["fwd", "truck"] { expect rows(machine) == expected }
  })
}

pub fn stack_and_haul() {
  expect ok("fwd stack R21 --volume 18") == "stacked 18 on R21, now 118\n"
  expect ok("truck haul R21 --volume 40") == "hauled 40 from R21, now 60\n"
}

test "a load that reaches a machine by two routes counts once" with scenarios {
  with_pine(() => {
    stack_and_haul()
    expect ok("truck sync fwd") == "synced with fwd: 0 conflicts\n"
    run_all(["saw sync fwd", "saw sync truck"])
    expect ok("truck haul R21 --volume 40") == "hauled 40 from R21, now 38\n"
    expect ok("saw haul R21 --volume 0.5") == "hauled 0.5 from R21, now 77.5\n"
    for _ in 0..2 {
      run_all(["truck sync fwd", "saw sync fwd", "fwd sync truck"])
      for machine in ["fwd", "saw", "truck"] {
        expect rows(machine) == ["R21 ok saw:1,truck:2 37.5 pine km4"]
        expect ok("{machine} show R21").lines().last_items(4)
          == ["fwd:2 stacked 18", "saw:1 hauled 0.5", "truck:1 hauled 40", "truck:2 hauled 40"]
      }
    }
  })
}

test "two hauls can overdraw a pile, which isn't a conflict" with scenarios {
  with_pine(() => {
    run_all(["saw haul R21 --volume 60", "truck haul R21 --volume 60"])
    expect ok("saw sync truck") == "synced with truck: 0 conflicts\n"
    for machine in ["saw", "truck"] {
      expect rows(machine) == ["R21 overdrawn saw:1,truck:1 -20 pine km4"]
      expect ok("{machine} conflicts") == ""
    }

    expect run_command("truck resolve R21 --keep saw:1,truck:1 --volume 1")
      == failure(1, "R21: it has no conflict")
    expect run_command("truck edit R21 --species spruce") == volume_needed
    expect run_command("truck haul R21 --volume 0").exit_code == 2
    expect ok("truck stack R21 --volume 25") == "stacked 25 on R21, now 5\n"
    _ = ok("truck edit R21 --species spruce")
    expect rows("truck") == ["R21 ok truck:3 5 spruce km4"]
    expect ok("truck show R21").lines()[2..] == ["", "truck:3 has the vector fwd=1 saw=1 truck=3"]
  })
}

test "loads conflict with an edit as one version, which goes by its whole name" with scenarios {
  (choice, row) = each(
    ("--keep fwd:2,truck:1 --drop saw:1", "R21 ok saw:2 78 pine km4"),
    ("--keep saw:1 --drop fwd:2,truck:1", "R21 ok saw:2 90 pine km4"),
  )
  with_pine(() => {
    stack_and_haul()
    run_all(["saw edit R21 --volume 90", "saw sync fwd"])
    expect rows("saw") == ["R21 conflict fwd:2 118 pine km4", "R21 conflict saw:1 90 pine km4"]
    _ = ok("saw sync truck")
    expect rows("saw")
      == ["R21 conflict fwd:2,truck:1 78 pine km4", "R21 conflict saw:1 90 pine km4"]

    expect run_command("saw haul R21 --volume 1").exit_code == 1
    for partial in [
      "--keep saw:1 --drop fwd:2",
      "--keep saw:1 --drop fwd:2 --drop truck:1",
      "--keep fwd:2 --drop saw:1 --drop truck:1",
      "--keep truck:1,fwd:2 --drop saw:1",
    ] {
      expect run_command("saw resolve R21 {partial}")
        == failure(1, "R21: --keep and --drop have to name versions that it has now")
    }

    _ = ok("saw resolve R21 {choice}")
    expect rows("saw") == [row]
  })
}

test "loads on two entries conflict, even if the entries' values are equal" with scenarios {
  with_pine(() => {
    run_all(["fwd edit R21 --volume 100", "fwd stack R21 --volume 18", "saw haul R21 --volume 101"])
    _ = ok("saw sync fwd")
    expect rows("saw") == ["R21 conflict fwd:3 118 pine km4", "R21 conflict saw:1 -1 pine km4"]
    expect run_command("saw resolve R21 --keep saw:1 --drop fwd:3") == volume_needed
    _ = ok("saw resolve R21 --keep saw:1 --drop fwd:3 --volume 0")
    expect rows("saw") == ["R21 ok saw:2 0 pine km4"]
  })
}

test "a sum above the largest volume syncs, but isn't carried over" with scenarios {
  with_fleet(() => {
    _ = ok("fwd add R21 --location km4 --species pine --volume 9223372036854775.807")
    _ = ok("fwd sync truck")
    run_all(["fwd stack R21 --volume 1", "truck stack R21 --volume 1", "truck sync fwd"])
    for machine in ["fwd", "truck"] {
      expect rows(machine) == ["R21 ok fwd:2,truck:1 9223372036854777.807 pine km4"]
    }

    expect run_command("fwd edit R21 --species spruce") == volume_needed
    _ = ok("fwd edit R21 --species spruce --volume 100")
    expect rows("fwd") == ["R21 ok fwd:3 100 spruce km4"]
  })
}

test "show gives a vector for each latest load, and then the entry and the loads" with scenarios {
  with_pine(() => {
    stack_and_haul()
    expect ok("truck sync fwd") == "synced with fwd: 0 conflicts\n"
    for machine in ["fwd", "truck"] {
      expect ok("{machine} show R21") == """
        PILE  STATE  VERSION        VOLUME  SPECIES  LOCATION
        R21   ok     fwd:2,truck:1      78  pine     km4

        fwd:2 has the vector fwd=2 saw=0 truck=0
        truck:1 has the vector fwd=1 saw=0 truck=1
        fwd:1 set the volume to 100
        fwd:2 stacked 18
        truck:1 hauled 40

        """
    }
  })
}

test "a late load conflicts with an edit, without the loads that only the edit knew of"
    with scenarios {
  with_pine(() => {
    stack_and_haul()
    run_all(["saw sync fwd", "saw edit R21 --location km5"])
    expect rows("saw") == ["R21 ok saw:1 118 pine km5"]
    run_all(["truck sync fwd", "saw sync fwd"])
    for machine in ["saw", "fwd"] {
      expect ok("{machine} show R21") == """
        PILE  STATE     VERSION  VOLUME  SPECIES  LOCATION
        R21   conflict  saw:1       118  pine     km5
        R21   conflict  truck:1      60  pine     km4

        saw:1 has the vector fwd=2 saw=1 truck=0
        truck:1 has the vector fwd=1 saw=0 truck=1
        fwd:1 set the volume to 100
        truck:1 hauled 40

        """
    }
  })
}

test "show takes each version in turn, and orders a machine's loads by number" with scenarios {
  with_pine(() => {
    for _ in 0..9 { _ = ok("fwd stack R21 --volume 1") }
    run_all(["saw delete R21", "truck haul R21 --volume 40", "truck sync saw", "truck sync fwd"])
    expect ok("truck show R21").lines().last_items(4) == [
      "fwd:9 stacked 1",
      "fwd:10 stacked 1",
      "truck:1 hauled 40",
      "saw:1 has the vector fwd=1 saw=1 truck=0",
    ]
  })
}

pub fn expect_sync(here: Str, there: Str, conflicts: Str) {
  expect ok("{here} sync {there}") == "synced with {there}: {conflicts}\n"
  expect ok("{here} list") == ok("{there} list")
}

test "a renamed pile has its new name on every machine that syncs" with scenarios {
  with_pine(() => {
    expect ok("fwd rename R21 R12") == "renamed R21 to R12\n"
    expect rows("fwd") == ["R12 ok fwd:2 100 pine km4"]
    expect run_command("fwd haul R21 --volume 5") == failure(1, "R21: there's no such pile")
    expect run_command("fwd show R21") == failure(1, "R21: there's no such pile")
    expect_sync("fwd", "saw", "0 conflicts")
    expect_sync("saw", "truck", "0 conflicts")
    for machine in ["fwd", "saw", "truck"] { expect rows(machine) == ["R12 ok fwd:2 100 pine km4"] }
  })
}

test "a rename starts a new entry, and carries the sum over" with scenarios {
  with_pine(() => {
    run_all(["fwd stack R21 --volume 18", "truck haul R21 --volume 40", "fwd sync truck"])
    _ = ok("truck rename R21 R12")
    expect rows("truck") == ["R12 ok truck:2 78 pine km4"]
    expect ok("truck show R12").lines()[2..] == ["", "truck:2 has the vector fwd=2 saw=0 truck=2"]
    expect ok("truck haul R12 --volume 8") == "hauled 8 from R12, now 70\n"
    expect_sync("truck", "fwd", "0 conflicts")
    expect rows("fwd") == ["R12 ok truck:3 70 pine km4"]
  })
}

test "a refused rename gives the name that's at fault, and changes nothing" with scenarios {
  with_pine(() => {
    _ = ok("fwd add R12 --location km5 --species spruce --volume 30")
    before = read_file_bytes("fwd/replica")
    for name in ["R12", "R21"] {
      expect run_command("fwd rename R21 {name}")
        == failure(1, "{name}: there's already a pile with that name")
    }

    for name in ["R10", "R12"] {
      expect run_command("fwd rename R9 {name}") == failure(1, "R9: there's no such pile")
    }

    for name in ["' R13'", "''", ""] { expect run_command("fwd rename R21 {name}").exit_code == 2 }
    expect read_file_bytes("fwd/replica") == before

    _ = ok("fwd delete R12")
    expect run_command("fwd rename R12 R13") == failure(1, "R12: there's no such pile")
    _ = ok("fwd rename R21 R12")
    expect rows("fwd") == ["R12 ok fwd:4 100 pine km4"]
    expect ok("fwd show R12").lines()[2..] == ["", "fwd:4 has the vector fwd=4 saw=0 truck=0"]
  })
}

test "a pile whose sum can't be carried over needs an edit before a rename" with scenarios {
  (load, row) = each(
    ("haul R21 --volume 120", "R21 overdrawn truck:1 -20 pine km4"),
    ("stack R21 --volume 9223372036854775.807", "R21 ok truck:1 9223372036854875.807 pine km4"),
  )
  with_pine(() => {
    _ = ok("truck {load}")
    reason = "its volume is below zero or too large to carry over, so edit the volume first"
    expect run_command("truck rename R21 R12") == failure(1, "R21: {reason}")
    expect rows("truck") == [row]
    run_all(["truck edit R21 --volume 0", "truck rename R21 R12"])
    expect rows("truck") == ["R12 ok truck:3 0 pine km4"]
  })
}

pub fn swap_names() {
  run_all(["fwd add R12 --location km5 --species spruce --volume 30", "fwd sync saw"])
  run_all(["fwd rename R12 X", "fwd rename R21 R12", "fwd rename X R21"])
}

test "two piles trade names" with scenarios {
  with_pine(() => {
    swap_names()
    expect_sync("fwd", "saw", "0 conflicts")
    expect rows("saw") == ["R12 ok fwd:4 100 pine km4", "R21 ok fwd:5 30 spruce km5"]
  })
}

fn rename_and_add() {
  run_all(["fwd rename R21 R12", "fwd add R21 --location km9 --species birch --volume 7"])
}

test "a renamed pile's old name can be used again at once" with scenarios {
  with_pine(() => {
    rename_and_add()
    _ = ok("truck add R30 --location km1 --species pine --volume 5")
    expect_sync("fwd", "truck", "0 conflicts")
    expect rows("truck")
      == ["R12 ok fwd:2 100 pine km4", "R21 ok fwd:3 7 birch km9", "R30 ok truck:1 5 pine km1"]
  })
}

test "a conflict has to be resolved before a rename" with scenarios {
  with_pine(() => {
    run_all(["saw edit R21 --volume 90", "truck edit R21 --volume 80", "saw sync truck"])
    for machine in ["saw", "truck"] {
      expect run_command("{machine} rename R21 R12")
        == failure(1, "R21: it has a conflict, which has to be resolved first")
    }

    run_all(["truck resolve R21 --keep saw:1 --drop truck:1", "truck rename R21 R12"])
    expect rows("truck") == ["R12 ok truck:3 90 pine km4"]
  })
}

test "a renamed pile's marker has its new name, and goes like any other" with scenarios {
  with_pine(() => {
    run_all(["fwd rename R21 R12", "fwd delete R12", "fwd sync saw"])
    expect ok("saw status").lines()[4..] == ["the marker for R12 is waiting for truck"]
    expect ok("saw show R12").contains("R12   deleted  fwd:3")
    _ = ok("truck sync saw")
    expect ok("truck list") == "" and not ok("truck status").contains("marker")
  })
}

test "a rename conflicts with any independent change to the pile" with scenarios {
  (change, row, kept) = each(
    ("haul R21 --volume 40", "60 pine km4 (named R21)", "R21 ok fwd:3 60 pine km4"),
    ("edit R21 --location km5", "100 pine km5 (named R21)", "R21 ok fwd:3 100 pine km5"),
    ("rename R21 R13", "100 pine km4 (named R13)", "R13 ok fwd:3 100 pine km4"),
    ("rename R21 R12", "100 pine km4", "R12 ok fwd:3 100 pine km4"),
    ("delete R21", "- - (deleted)", ""),
  )
  keeps_rename = each(true, false)
  with_pine(() => {
    run_all(["fwd rename R21 R12", "truck {change}"])
    expect_sync("truck", "fwd", "1 conflict")
    expect rows("fwd") == ["R12 conflict fwd:2 100 pine km4", "R12 conflict truck:1 {row}"]
    expect ok("fwd conflicts") == ok("fwd list") and ok("fwd show R12").starts_with(ok("fwd list"))
    for command in ["haul R12 --volume 1", "rename R12 R14", "delete R12"] {
      expect run_command("fwd {command}")
        == failure(1, "R12: it has a conflict, which has to be resolved first")
    }

    choice = if keeps_rename { "fwd:2 --drop truck:1" } else { "truck:1 --drop fwd:2" }
    left = if keeps_rename { "R12 ok fwd:3 100 pine km4" } else { kept }
    name = left.words().first() else "R12"
    expect ok("fwd resolve R12 --keep {choice}")
      == if name == "R12" { "resolved R12\n" } else { "resolved R12, now named {name}\n" }
    expect_sync("fwd", "saw", "0 conflicts")
    if left.is_empty() { expect ok("saw list") == "" } else { expect rows("saw") == [left] }
  })
}

test "a late load goes to its own pile, and not to the one that has its name now" with scenarios {
  is_swapped = each(false, true)
  with_pine(() => {
    if is_swapped { swap_names() } else { rename_and_add() }
    (rename, resolution, other) = if is_swapped {
      ("fwd:4", "fwd:6", "R21 ok fwd:5 30 spruce km5")
    } else {
      ("fwd:2", "fwd:4", "R21 ok fwd:3 7 birch km9")
    }

    _ = ok("truck haul R21 --volume 40")
    expect_sync("truck", "fwd", "1 conflict")
    expect rows("fwd") == [
      "R12 conflict {rename} 100 pine km4",
      "R12 conflict truck:1 60 pine km4 (named R21)",
      other,
    ]

    // The kept version's name is in use, so the pile stays R12.
    expect ok("fwd resolve R12 --keep truck:1 --drop {rename}") == "resolved R12\n"
    expect rows("fwd") == ["R12 ok {resolution} 60 pine km4", other]
  })
}

test "a deletion still meets a rename after the old name was used and freed again" with scenarios {
  with_pine(() => {
    rename_and_add()
    run_all(["fwd delete R21", "truck delete R21"])
    expect_sync("truck", "fwd", "1 conflict")
    expect rows("fwd") == ["R12 conflict fwd:2 100 pine km4", "R12 conflict truck:1 - - (deleted)"]
  })
}

test "two deletions of one pile agree, whatever it was called" with scenarios {
  with_pine(() => {
    run_all(["fwd rename R21 R12", "fwd delete R12", "truck delete R21"])
    expect_sync("truck", "fwd", "0 conflicts")
    expect ok("fwd list") == ""
  })
}

test "two independent adds of one name don't conflict once one is renamed" with scenarios {
  with_fleet(() => {
    add_pine()
    run_all(["fwd rename R21 R22", "saw add R21 --location km9 --species oak --volume 7"])
    expect_sync("fwd", "saw", "0 conflicts")
    expect rows("fwd") == ["R21 ok saw:1 7 oak km9", "R22 ok fwd:2 100 pine km4"]
  })
}

// Leaves two different piles called R12 on fwd and the truck.
pub fn share_a_name() {
  run_all(["fwd rename R21 R12", "truck add R12 --location km5 --species spruce --volume 30"])
  expect_sync("truck", "fwd", "1 conflict")
}

test "two piles that got one name independently are one conflict" with scenarios {
  (choice, row) = each(
    ("--keep fwd:2 --drop truck:1", "R12 ok fwd:3 100 pine km4"),
    ("--keep truck:1 --drop fwd:2 --volume 9", "R12 ok fwd:3 9 spruce km5"),
  )
  with_pine(() => {
    share_a_name()
    expect rows("fwd") == ["R12 conflict fwd:2 100 pine km4", "R12 conflict truck:1 30 spruce km5"]
    expect ok("fwd conflicts") == ok("fwd list") and ok("fwd show R12").starts_with(ok("fwd list"))
    expect ok("fwd status").starts_with("replica of fwd: 1 pile, 1 conflict\n")
    for command in ["haul R12 --volume 1", "edit R12 --volume 1", "rename R12 R14", "delete R12"] {
      expect run_command("fwd {command}")
        == failure(1, "R12: it has a conflict, which has to be resolved first")
    }

    expect run_command("fwd add R12 --location x --species y --volume 1")
      == failure(1, "R12: there's already a pile with that name")
    expect run_command("fwd resolve R12 --keep fwd:2")
      == failure(1, "R12: each of its versions has to be either kept or dropped")

    expect ok("fwd resolve R12 {choice}") == "resolved R12\n"
    for other in ["saw", "truck"] { expect_sync("fwd", other, "0 conflicts") }
    expect rows("fwd") == [row] and not ok("fwd status").contains("marker")
  })
}

test "two drivers who each keep a different pile of one name lose neither" with scenarios {
  with_pine(() => {
    share_a_name()
    _ = ok("fwd resolve R12 --keep fwd:2 --drop truck:1")
    _ = ok("truck resolve R12 --keep truck:1 --drop fwd:2")
    expect_sync("truck", "fwd", "1 conflict")
    expect rows("fwd") == [
      "R12 conflict fwd:3 100 pine km4",
      "R12 conflict fwd:4 - - (deleted)",
      "R12 conflict truck:2 30 spruce km5",
      "R12 conflict truck:3 - - (deleted)",
    ]

    _ = ok("fwd resolve R12 --keep truck:2 --drop fwd:3 --drop fwd:4 --drop truck:3")
    expect rows("fwd") == ["R12 ok fwd:5 30 spruce km5"]
  })
}

test "an edit of a deleted pile isn't hidden by the pile that took its name" with scenarios {
  with_pine(() => {
    run_all(["fwd add R12 --location km5 --species spruce --volume 30", "fwd sync saw"])
    run_all(["fwd delete R12", "fwd rename R21 R12", "saw haul R12 --volume 5"])
    expect_sync("saw", "fwd", "1 conflict")
    expect rows("saw") == [
      "R12 conflict fwd:3 - - (deleted)",
      "R12 conflict fwd:4 100 pine km4",
      "R12 conflict saw:1 25 spruce km5",
    ]
    _ = ok("saw resolve R12 --keep fwd:4 --drop fwd:3 --drop saw:1")
    expect rows("saw") == ["R12 ok saw:2 100 pine km4"]
  })
}

test "two independent adds of a renamed pile's old name conflict" with scenarios {
  with_pine(() => {
    _ = ok("fwd rename R21 R12")
    add_birch("fwd", 7)
    _ = ok("fwd delete R21")
    _ = ok("fwd sync truck")
    for machine in ["fwd", "truck"] { add_named(machine, "R21") }
    expect_sync("truck", "fwd", "1 conflict")
    expect rows("fwd") == [
      "R12 ok fwd:2 100 pine km4",
      "R21 conflict fwd:5 1 fir km1",
      "R21 conflict truck:1 1 fir km1",
    ]
  })
}

// Adds a pile with the pine's name.
pub fn add_birch(machine: Str, volume: Int) {
  _ = ok("{machine} add R21 --location km9 --species birch --volume {volume}")
}

test "keeping a deletion leaves the pile the name that it was listed under" with scenarios {
  with_pine(() => {
    run_all(["fwd rename R21 R12", "fwd sync saw", "truck delete R21", "truck sync fwd"])
    _ = ok("fwd resolve R12 --keep truck:1 --drop fwd:2")
    expect ok("fwd status").lines()[4..] == ["the marker for R12 is waiting for saw, truck"]

    _ = ok("saw haul R12 --volume 40")
    add_birch("saw", 7)
    expect_sync("saw", "fwd", "1 conflict")
    expect rows("saw") == [
      "R12 conflict fwd:3 - - (deleted)",
      "R12 conflict saw:1 60 pine km4",
      "R21 ok saw:2 7 birch km9",
    ]
  })
}

test "a new pile isn't taken for the deleted one whose name it got" with scenarios {
  with_pine(() => {
    run_all(["fwd delete R21", "truck delete R21"])
    add_birch("fwd", 7)
    expect_sync("truck", "fwd", "0 conflicts")
    expect rows("truck") == ["R21 ok fwd:3 7 birch km9"]
    expect ok("truck show R21").lines()[2..] == ["", "fwd:3 has the vector fwd=3 saw=0 truck=0"]
    expect ok("truck status").lines()[4..] == ["the marker for R21 is waiting for saw"]
    expect ok("truck haul R21 --volume 1") == "hauled 1 from R21, now 6\n"
  })
}

test "a rename conflicts with its pile's deletion, and not with the pile that took its old name"
    with scenarios {
  is_agreed = each(false, true)
  with_pine(() => {
    run_all(["fwd rename R21 R12", "truck delete R21"])
    add_birch("truck", 7)
    if is_agreed { _ = ok("fwd delete R12") }
    expect_sync("truck", "fwd", if is_agreed { "0 conflicts" } else { "1 conflict" })
    all_rows: List<Text> = [
      "R12 conflict fwd:2 100 pine km4",
      "R12 conflict truck:1 - - (deleted)",
      "R21 ok truck:2 7 birch km9",
    ]
    expect rows("truck") == all_rows.last_items(if is_agreed { 1 } else { 3 })
  })
}

// fwd replaces the pine with a birch, while the truck hauls from the pine.
fn replace_and_haul() {
  run_all(["fwd delete R21", "truck haul R21 --volume 40"])
  add_birch("fwd", 7)
}

test "a late load on a deleted pile doesn't follow the new pile's rename" with scenarios {
  with_pine(() => {
    replace_and_haul()
    _ = ok("fwd rename R21 R12")
    expect_sync("truck", "fwd", "1 conflict")
    expect rows("truck") == [
      "R12 ok fwd:4 7 birch km9",
      "R21 conflict fwd:2 - - (deleted)",
      "R21 conflict truck:1 60 pine km4",
    ]
  })
}

test "a late load, its pile's deletion and a new pile of that name are one conflict"
    with scenarios {
  with_pine(() => {
    replace_and_haul()
    expect_sync("truck", "fwd", "1 conflict")
    expect rows("truck") == [
      "R21 conflict fwd:2 - - (deleted)",
      "R21 conflict fwd:3 7 birch km9",
      "R21 conflict truck:1 60 pine km4",
    ]
    _ = ok("truck resolve R21 --keep fwd:3 --drop fwd:2 --drop truck:1")
    expect rows("truck") == ["R21 ok truck:2 7 birch km9"]
  })
}

test "two adds of a name conflict with each other, and not with a pile that has left it"
    with scenarios {
  is_added_twice = each(true, false)
  with_fleet(() => {
    run_all(["fwd add R21 --location km4 --species pine --volume 100", "fwd rename R21 R12"])
    if is_added_twice { add_birch("fwd", 7) }
    add_birch("truck", 8)
    expect_sync("truck", "fwd", if is_added_twice { "1 conflict" } else { "0 conflicts" })
    if is_added_twice {
      expect rows("truck") == [
        "R12 ok fwd:2 100 pine km4",
        "R21 conflict fwd:3 7 birch km9",
        "R21 conflict truck:1 8 birch km9",
      ]
      _ = ok("truck resolve R21 --keep truck:1 --drop fwd:3")
    }

    birch = if is_added_twice { "truck:2" } else { "truck:1" }
    expect rows("truck") == ["R12 ok fwd:2 100 pine km4", "R21 ok {birch} 8 birch km9"]
  })
}

// fwd and the truck each add R21, and the truck deletes its own.
fn add_twice_and_delete() {
  add_birch("fwd", 7)
  add_birch("truck", 8)
  _ = ok("truck delete R21")
}

test "a deletion conflicts with an independent add of a renamed pile's old name" with scenarios {
  with_pine(() => {
    run_all(["fwd rename R21 R12", "fwd sync saw", "fwd sync truck"])
    add_twice_and_delete()
    expect_sync("truck", "fwd", "1 conflict")
    expect rows("truck") == [
      "R12 ok fwd:2 100 pine km4",
      "R21 conflict fwd:3 7 birch km9",
      "R21 conflict truck:2 - - (deleted)",
    ]
  })
}

fn sync_every_pair_twice() {
  for _ in 0..2 {
    run_all(["fwd sync saw", "fwd sync truck", "saw sync truck"])
  }
}

test "a marker stays for as long as it conflicts with another pile" with scenarios {
  keeps_birch = each(true, false)
  with_fleet(() => {
    add_twice_and_delete()
    sync_every_pair_twice()
    for machine in ["fwd", "saw", "truck"] {
      expect rows(machine)
        == ["R21 conflict fwd:1 7 birch km9", "R21 conflict truck:2 - - (deleted)"]
    }

    expect ok("saw conflicts") == ok("saw list") and ok("saw show R21").starts_with(ok("saw list"))
    expect ok("saw status").starts_with("replica of saw: 1 pile, 1 conflict\n")
    expect not ok("saw status").contains("marker")
    for command in ["haul R21 --volume 1", "edit R21 --volume 1", "rename R21 R14", "delete R21"] {
      expect run_command("saw {command}")
        == failure(1, "R21: it has a conflict, which has to be resolved first")
    }

    choice = if keeps_birch { "fwd:1 --drop truck:2" } else { "truck:2 --drop fwd:1" }
    expect ok("saw resolve R21 --keep {choice}") == "resolved R21\n"
    sync_every_pair_twice()
    for machine in ["fwd", "saw", "truck"] {
      expect not ok("{machine} status").contains("marker")
      if keeps_birch {
        expect rows(machine) == ["R21 ok saw:1 7 birch km9"]
      } else {
        expect ok("{machine} list") == ""
      }
    }
  })
}
