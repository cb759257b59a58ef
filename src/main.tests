// What the tests in commands/ share. They run the real main on a simulated machine, where each
// replica is a directory. "The pine" is the pile R21, with 100 m³ at km4.
import sim
import server/scenarios { CommandResult, read_file_bytes, run_command, write_file }

// Runs a command that has to succeed, and returns what it prints.
pub fn ok(arguments: Str) -> Text {
  outcome = run_command(arguments)
  expect (outcome.exit_code, outcome.stderr) == (0, "")
  outcome.stdout
}

pub fn failure(exit_code: Int, message: Str) -> CommandResult {
  CommandResult { exit_code, stderr: "piles: {message}\n" }
}

pub fn run_all(commands: [Text]) {
  for command in commands { _ = ok(command) }
}

const three_machines = "fwd,saw,truck"

// With only these, a marker goes after one sync.
pub const two_machines = "fwd,truck"

// Starts with an empty replica for each machine, in a directory of the machine's name.
pub fn with_fleet(scene: fn(), fleet: Str = three_machines) {
  scenarios.run(main, autostart: false, () => {
    for machine in fleet.split(',') { _ = ok("{machine} init {machine} --fleet {fleet}") }
    scene()
  })
}

// Starts with the pine on every machine.
pub fn with_pine(scene: fn(), fleet: Str = three_machines) {
  with_fleet(fleet: fleet, scene: () => {
    add_pine()
    for other in fleet.split(',') {
      if other != "fwd" { _ = ok("fwd sync {other}") }
    }

    scene()
  })
}

pub fn add_pine() {
  _ = ok("fwd add R21 --location km4 --species pine --volume 100")
}

// Adds a pile with the pine's name.
pub fn add_birch(machine: Str, volume: Int) {
  _ = ok("{machine} add R21 --location km9 --species birch --volume {volume}")
}

pub fn add_named(directory: Str, name: Str) {
  _ = ok("{directory} add {name} --location km1 --species fir --volume 1")
}

// Returns the rows that `list` prints, without its heading and its padding.
pub fn rows(directory: Str) -> List<Text> {
  ok("{directory} list").lines()[1..].map(line => line.words().list().join(" "))
}

pub fn expect_sync(here: Str, there: Str, conflicts: Str) {
  expect ok("{here} sync {there}") == "synced with {there}: {conflicts}\n"
  expect ok("{here} list") == ok("{there} list")
}

pub fn copy_replica(from: Str, to: Str) {
  write_file("{to}/replica", read_file_bytes("{from}/replica") else panic("it has a replica"))
}

pub fn warning(pile: Str, machine: Str) -> Text {
  "piles: warning: {pile} may have been deleted: it was changed on {machine}, "
    + "whose replica was restored, copied or made again\n"
}

// No command makes this many file operations.
pub const max_operations = 50

// Runs a command, and calls `meanwhile` just before its file operation number `operation`, or else
// when it has ended.
pub fn run_paused(arguments: Str, operation: Int, meanwhile: concurrent fn()) -> CommandResult {
  (outcome, pause) =
    sim.pause_at_file_operation(operation, 5s, () => run_command(arguments), _ => meanwhile())
  if operation == max_operations { expect pause is none }
  if pause is none { meanwhile() }
  outcome
}

// Leaves the pine edited on fwd and deleted on the saw, and each with a pile that the other lacks.
pub fn diverge() {
  _ = ok("fwd sync saw")
  _ = ok("fwd edit R21 --volume 40")
  _ = ok("fwd add R23 --location km7 --species fir --volume 3")
  _ = ok("saw delete R21")
  _ = ok("saw add R24 --location km8 --species elm --volume 4")
}

pub fn stack_and_haul() {
  expect ok("fwd stack R21 --volume 18") == "stacked 18 on R21, now 118\n"
  expect ok("truck haul R21 --volume 40") == "hauled 40 from R21, now 60\n"
}

pub fn swap_names() {
  run_all(["fwd add R12 --location km5 --species spruce --volume 30", "fwd sync saw"])
  run_all(["fwd rename R12 X", "fwd rename R21 R12", "fwd rename X R21"])
}

// Leaves two different piles called R12 on fwd and the truck.
pub fn share_a_name() {
  run_all(["fwd rename R21 R12", "truck add R12 --location km5 --species spruce --volume 30"])
  expect_sync("truck", "fwd", "1 conflict")
}

// fwd and the truck each add R21, and the truck deletes its own.
pub fn add_twice_and_delete() {
  add_birch("fwd", 7)
  add_birch("truck", 8)
  _ = ok("truck delete R21")
}
