// These tests run the real main on a simulated machine, where each replica is a directory.
import server/scenarios {
  CommandResult, check_all_or_nothing, check_concurrent, read_file_bytes, run_command,
  start_command, write_file,
}

// Runs a command that has to succeed, and returns what it prints.
fn ok(arguments: Str) -> Text {
  outcome = run_command(arguments)
  expect (outcome.exit_code, outcome.stderr) == (0, "")
  outcome.stdout
}

fn failure(exit_code: Int, message: Str) -> CommandResult {
  CommandResult { exit_code, stderr: "piles: {message}\n" }
}

// Starts with replicas for the machines a, b and c, of which only a has the pile p.
fn with_fleet(scene: fn()) {
  scenarios.run(main, autostart: false, () => {
    for machine in ["a", "b", "c"] { _ = ok("{machine} init {machine} --fleet a,b,c") }
    _ = ok("a add p --location km4 --species pine --volume 50")
    scene()
  })
}

test "piles are added, edited, deleted and listed by name" with scenarios {
  with_fleet(() => {
    expect ok("a add o --location 'Björkvägen 2' --species birch --volume 0.125") == "added o\n"
    expect ok("a add q --location km9 --species oak --volume 0") == "added q\n"
    expect ok("a edit p --volume 100.50 --species spruce") == "edited p\n"
    expect ok("a delete q") == "deleted q\n"
    expect ok("a list") == """
      PILE  STATE  VERSION  VOLUME  SPECIES  LOCATION
      o     ok     a:2       0.125  birch    Björkvägen 2
      p     ok     a:4       100.5  spruce   km4

      """
    expect ok("b list") == ""
  })
}

test "a refusal says why" with scenarios {
  with_fleet(() => {
    expect run_command("a add p --location x --species y --volume 1")
      == failure(1, "p: there's already a pile with that name")
    expect run_command("a delete q") == failure(1, "q: there's no such pile")
    expect run_command("a edit p") == failure(2, "give --location, --species or --volume")
    expect run_command("d init d --fleet a,b") == failure(2, "--fleet has to include d")
    expect run_command("d init d --fleet d,d") == failure(2, "--fleet: a machine is listed twice")
    expect run_command("a init a --fleet a") == failure(3, "a: there's already a replica here")
    expect run_command("d list") == failure(3, "d: there's no replica here")
  })
}

test "a bad value is refused" with scenarios {
  with_fleet(() => {
    before = ok("a list")
    for option in [
      "--volume=-1", "--volume 1.2345", "--volume 1e99", "--volume x", "--species ''",
    ] {
      expect run_command("a edit p {option}").exit_code == 2
    }

    expect ok("a list") == before
  })
}

test "a damaged file is reported, and isn't written over" with scenarios {
  with_fleet(() => {
    var file = read_file_bytes("a/replica") else panic("a has a replica")
    file[file.size / 2] ^= 1
    write_file("a/replica", file)
    for command in ["a list", "a delete p"] {
      expect run_command(command) == failure(3, "a: the replica's file is damaged")
    }

    expect run_command("a init a --fleet a,b,c").exit_code == 3
    expect read_file_bytes("a/replica") == file
  })
}

test "a reader that goes away ends the tool with 141" with scenarios {
  with_fleet(() => {
    process = start_command("a list")
    process.close_output()
    expect process.wait_for_exit(1m) == 141
  })
}

test "whatever fails, a change is whole or absent, and lasts once it's confirmed" with scenarios {
  command =
    each("a add q --location km9 --species oak --volume 7", "a edit p --volume 40", "a delete p")
  with_fleet(() => check_all_or_nothing(command, reads: ["a list"]))
}

test "whatever fails, a new replica is whole or absent" with scenarios {
  with_fleet(() => check_all_or_nothing("new/d init d --fleet d", reads: ["new/d list"]))
}

table Concurrent | arguments: Str {
  add            | "a add q --location km9 --species oak --volume 7"
  update         | "a edit p --volume 40"
  delete         | "a delete p"
  list           | "a list"
}

test "two commands at once act as if one ran after the other" with scenarios {
  first = each(Concurrent.all)
  second = each(Concurrent.all)
  with_fleet(() => check_concurrent(first.arguments, second.arguments, reads: ["a list"]))
}
