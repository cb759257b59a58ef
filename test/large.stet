// Runs each command of the built program on replicas far larger than a fleet would have.
import error
import exec
import /src/changes { Change }
import /src/fleet { Fleet }
import /src/piles { Line, Patch, Pile, PileKey, largest_volume }
import /src/replica { Replica }
import /src/storage

const machines = 20
const pile_count = 100_000
const load_count = 20_000
const reuse_count = 20_000

const pine = Pile { location: "Mill road km 4", species: "pine", volume: 50 }

fn new_replica(machine: Size) -> Replica {
  names = List.filled_by(machines, each => "m{each.zero_pad(2)}")
  Replica.new(Fleet.parse(names.join(",")), machine)
}

// Changes a pile by its key, since finding each one by its name would take too long.
fn apply(edit replica: Replica, key: PileKey, change: Change, name: Line? = none) {
  replica.write(key, change.applied_to(replica.versions_of(key)), name)
}

// Returns the new pile's key.
fn add(edit replica: Replica, name: Line) -> PileKey {
  key = replica.new_key()
  apply(edit replica, key, :add(pine), name)
  key
}

// Adds the piles p0, p1 and so on, and returns their keys. The odd ones are filed under their
// names, as earlier releases did it.
fn add_piles(edit replica: Replica) -> List<PileKey> {
  var keys = List<PileKey>()
  for number in 0..pile_count {
    name: Line = "p{number}"
    key = if number % 2 == 0 { replica.new_key() } else { PileKey(name) }
    apply(edit replica, key, :add(Pile { ..pine, location: "Mill road km {number}" }), name)
    keys.push(key)
  }

  keys
}

// One machine edits a tenth of the piles, and another deletes those and another tenth.
fn make_replicas() {
  var first = new_replica(0), second = new_replica(1)
  keys = add_piles(edit first)
  second.receive(first)
  for key in keys[..pile_count / 10] { apply(edit first, key, :update(Patch { volume: 40 })) }
  for key in keys[..pile_count / 5] { apply(edit second, key, :delete) }
  storage.create("first", first)
  storage.create("second", second)

  // A third has synced with an empty copy of the first, so all of the first's piles draw a warning.
  var third = new_replica(2), copied = new_replica(0)
  _ = add(edit third, "q")
  copied.receive(third)
  third.receive(copied)
  storage.create("third", third)
  storage.create("unaware", first)
}

// Every machine makes its share of the loads on one pile, and then one more that knows of them all.
// The first has also stacked on each of many other piles.
fn make_loaded_replicas() {
  var first = new_replica(0)
  busy = add(edit first, "busy")

  var others = List.filled_by(machines - 1, other => new_replica(other + 1))
  for loads in [load_count / machines, 1] {
    for edit other in others {
      other.receive(first)
      for _ in 0..loads { apply(edit other, busy, :load(:stacked(largest_volume))) }
    }

    for _ in 0..loads { apply(edit first, busy, :load(:stacked(largest_volume))) }
    for other in others { first.receive(other) }
  }

  for key in add_piles(edit first) { apply(edit first, key, :load(:stacked(18))) }
  storage.create("loaded", first)
  storage.create("behind", others[0])
}

// One machine renames every pile, while another adds piles under a tenth of the new names and hauls
// from another tenth.
fn make_renamed_replicas() {
  var first = new_replica(0), second = new_replica(1)
  keys = add_piles(edit first)
  second.receive(first)
  for number, key in keys { apply(edit first, key, :rename("r{number}"), "r{number}") }
  for number in 0..pile_count / 10 {
    _ = add(edit second, "r{number}")
    apply(edit second, keys[pile_count / 10 + number], :load(:hauled(5)))
  }

  storage.create("renamed", first)
  storage.create("late", second)
}

// One machine adds every pile, while another adds and deletes piles of those names, and then one
// name over and over.
fn make_reused_replicas() {
  var first = new_replica(0), second = new_replica(1)
  _ = add_piles(edit first)
  for number in 0..pile_count {
    key = add(edit second, if number < pile_count - reuse_count { "p{number}" } else { "p0" })
    apply(edit second, key, :delete)
  }

  storage.create("adder", first)
  storage.create("deleter", second)
}

fn check(command: Command, expected_lines: Int) {
  lines = exec.output(command, timeout: 60s).lines().size
  if lines != expected_lines {
    fail error.other("expected {expected_lines} lines, not {lines}")
  }
}

fn check_warnings(command: Command, expected: Int) {
  outcome = exec.run(command, timeout: 60s)
  warnings = outcome.error.utf8_lossy().count("piles: warning: ")
  if outcome.code() != 0 or warnings != expected {
    fail error.other("exit code {outcome.code()}, with {warnings} of {expected} warnings")
  }
}

fn main() {
  program = Env.get("PROGRAM") else fail error.other("PROGRAM isn't set")
  make_replicas()
  check("{program} first sync second", 1)
  check("{program} second conflicts", 1 + 20_000)
  check("{program} second list", 1 + 20_000 + 80_000)
  check("{program} first status", 1 + machines + 10_000)
  check("{program} first show p0", 6)
  check("{program} first resolve p0 --keep m00:100001 --drop m01:1", 1)
  check("{program} first edit p0 --volume 1", 1)
  check("{program} first delete p0", 1)
  check("{program} first add p0 --location km4 --species fir --volume 2", 1)
  check_warnings("{program} third sync unaware", pile_count)

  make_loaded_replicas()
  check("{program} behind sync loaded", 1)
  check("{program} behind list", 1 + 1 + pile_count)
  check("{program} behind show busy", 3 + machines + 1 + load_count + machines)
  check("{program} behind haul busy --volume 40", 1)
  check("{program} behind stack p0 --volume 1", 1)
  check("{program} behind edit p0 --species fir", 1)

  make_renamed_replicas()
  check("{program} late sync renamed", 1)
  check("{program} late conflicts", 1 + 40_000)
  check("{program} late list", 1 + 40_000 + 80_000)
  check("{program} late status", 1 + machines)
  check("{program} late show r0", 6)
  check("{program} late resolve r0 --keep m00:100001 --drop m01:1", 1)
  check("{program} late rename r0 s0", 1)
  check("{program} late add p0 --location km4 --species fir --volume 2", 1)

  make_reused_replicas()
  check("{program} adder sync deleter", 1)
  check("{program} adder conflicts", 1 + 2 * pile_count - reuse_count)
  check("{program} adder list", 1 + 2 * pile_count)
  check("{program} adder status", 1 + machines)
  check("{program} adder show p0", 2 + 2 * (2 + reuse_count))
  check("{program} adder resolve p1 --keep m00:2 --drop m01:4", 1)
  check("{program} adder delete p1", 1)
  check("{program} adder add p1 --location km4 --species fir --volume 2", 1)
}
