// Drawn runs in which replicas are restored from backups or made again at any moment, and drivers
// go on editing without waiting to catch up. What the fleet knows of a machine is then wrong, so
// these check for the harm that must still never happen. They use no vectors and no checksums.
//
// Piles are filed under their first names here, as earlier releases filed them, whose edits a
// replica may still receive. So every add of a name is to one pile. model.tests has today's adds.
import random
import ./changes { Change, Resolution }
import ./fleet { Fleet }
import ./loads { Movement }
import ./piles { CubicMeters, Line, Patch, Pile, PileKey }
import ./replica { Mismatch, Replica }
import ./versions { Version, branches, is_conflict, is_deleted, tally_of }
import ./warnings { sync_warnings }

const max_machines = 4
type FleetSize = Int where 2 <= it <= max_machines
type Machine = Int where 0 <= it < max_machines  // In a smaller fleet, it wraps around.
type PileName = p | q

fn PileName.key(self) -> PileKey { PileKey(@name) }

data Step { machine: Machine, action: Action }

type Action =
  | change(PileName, choice: u8)
  | load(PileName, is_haul: Bool)
  | rename(PileName, choice: u8)  // These tests go on knowing the pile by its first name.
  | receive(from: Machine)
  | back_up
  | restore(choice: u8)  // A machine's first backup is empty, like a replica that's made again.

// An edit's id is its position in `World.edits`. `earlier` has all that its author had received.
// A load has the entry that it was made on, and the loads that counted there until then.
data Edit { name: PileName, version: Version, earlier: Set<Int>, on: Int?, counted: Set<Int> }

// A replica, the ids of the edits that have reached it, and those it has heard each machine has.
data Directory { replica: Replica, received: Set<Int>, heard: List<Set<Int>> }

fn Directory.known_to(self, machine: Int) -> read Set<Int> {
  if machine == @replica.machine { @received } else { @heard[machine] }
}

pub data World { edits: List<Edit>, directories: List<Directory>, backups: List<List<Directory>> }

fn World.new(machines: FleetSize) -> World {
  fleet = Fleet.parse(List.filled_by(machines, machine => "m{machine}").join(","))
  directories = List.filled_by(machines, machine => {
    Directory {
      replica: Replica.new(fleet, machine),
      received: Set(),
      heard: List.filled(machines, Set<Int>()),
    }
  })

  World { edits: [], directories, backups: directories.map(empty => List.filled(1, empty)) }
}

fn World.step(edit self, step: Step) {
  machine = step.machine % @directories.size
  match step.action {
    :change(name, choice) => @change(machine, name, choice)
    :load(name, is_haul) => @load(machine, name, if is_haul { :hauled(1) } else { :stacked(1) })
    :rename(name, choice) => @rename(machine, name, "x{choice % 2}")
    :receive(from) => @send(from % @directories.size, machine)
    :back_up => @backups[machine].push(@directories[machine])
    :restore(choice) => {
      @directories[machine] = @backups[machine][Int(choice) % @backups[machine].size]
    }
  }

  for name in PileName.all { @check(@directories[machine], name) }
}

// Makes one of the changes that the pile's state allows.
fn World.change(edit self, machine: Int, name: PileName, choice: Int) {
  held = @replica(machine).versions_of(name.key())

  // With only two volumes, a restored machine sometimes repeats an edit exactly.
  volume = CubicMeters.units(choice % 2)
  change: Change = if is_conflict(held) {
    var dropped = branches(held)
    kept = dropped.remove(choice % dropped.size)
    is_overdrawn = tally_of(kept) is some(tally) and tally.liters() < 0
    :resolve(Resolution {
      kept,
      dropped,
      patch: if is_overdrawn { Patch { volume } } else { Patch {} },
    })
  } else if is_deleted(held) {
    :add(Pile { location: "km 4", species: "pine", volume })
  } else if choice % 4 < 2 {
    :delete
  } else {
    :update(Patch { volume })
  }

  @write(machine, name, change, none, Set())
}

fn World.load(edit self, machine: Int, name: PileName, movement: Movement) {
  held = @replica(machine).versions_of(name.key())
  if is_conflict(held) or is_deleted(held) { return }

  latest =
    @latest_ids(@directories[machine].received, name).filter(id => held.has(@edits[id].version))
  @write(machine, name, :load(movement), @edits[latest[0]].on else latest[0], @counted(latest))
}

fn World.rename(edit self, machine: Int, name: PileName, new_name: Line) {
  held = @replica(machine).versions_of(name.key())
  if is_conflict(held) or tally_of(held)?.volume() is none { return }

  @write(machine, name, :rename(new_name), none, Set(), new_name)
}

// Returns the loads among these edits, and those that their drivers saw in the pile's volume.
fn World.counted(self, ids: [Int]) -> Set<Int> {
  Set.of(
    ids.filter(id => @edits[id].on is not none) + ids.flat_map(id => @edits[id].counted.keys())
  )
}

fn World.write(
  edit self,
  machine: Int,
  name: PileName,
  change: Change,
  on: Int?,
  take counted: Set<Int>,
  new_name: Line? = none,
) {
  edit directory = @directories[machine]
  content = change.applied_to(directory.replica.versions_of(name.key()))
  directory.replica.write(name.key(), content, new_name)
  version = directory.replica.versions_of(name.key())[0]
  made = Edit { name, version, earlier: directory.received, on, counted }
  @edits.push_unique(made)
  directory.received.add(@edits.find(made) else panic("it was just added"))
}

// A sync is refused exactly when it would mix two lives of one machine.
fn World.send(edit self, from: Int, to: Int) {
  if from == to { return }

  sender = copy @directories[from]
  before = copy @directories[to]
  received = before.received.union(sender.received)
  if @has_fork(before.received, sender.received) {
    expect @directories[to].replica.receive(sender.replica) fails Mismatch.forked(_)
    expect @directories[to] == before
    return
  }

  warnings = sync_warnings(before.replica, sender.replica)
  expect warnings.map(given => ("{given.suspect.key}", given.suspect.machine_name)).sorted()
    == @warnings(from, to)
  expect warnings.map(given => (given.name, given.suspect.machine_name)).is_sorted()

  @directories[to].replica.receive(sender.replica)
  expect warnings.all(given => given.name == @replica(to).name_of(given.suspect.key))

  @directories[to].received = received
  for machine, edit heard in @directories[to].heard { heard.add_all(sender.known_to(machine)) }

  // A sync never settles a conflict: unless the pile is deleted, each side's latest versions stay.
  for name in PileName.all {
    held = @directories[to].replica.versions_of(name.key())
    shown = before.replica.versions_of(name.key()) + sender.replica.versions_of(name.key())
    lost = @latest(received, name).filter(version => shown.has(version) and not held.has(version))
    expect is_deleted(held) or lost.is_empty()
  }
}

// Returns true if each side has an edit that the other lacks, and one machine made both.
fn World.has_fork(self, ours: Set<Int>, theirs: Set<Int>) -> Bool {
  @authors(ours.difference(theirs)).has_any(@authors(theirs.difference(ours)))
}

fn World.authors(self, ids: Set<Int>) -> Set<Size> {
  Set.of(ids.keys().map(id => @edits[id].version.author))
}

// Returns the pile's edits that no other edit among `received` came after.
fn World.latest_ids(self, received: Set<Int>, name: PileName) -> List<Int> {
  ids = received.keys().filter(id => @edits[id].name == name)
  ids.filter(id => not ids.any(other => @edits[other].earlier.has(id)))
}

fn World.latest(self, received: Set<Int>, name: PileName) -> List<Version> {
  @latest_ids(received, name).map(id => @edits[id].version)
}

pub fn World.replica(self, machine: Int) -> read Replica { @directories[machine].replica }

// Returns the edits whose values the pile has once the two machines have synced.
fn World.values_after_sync(self, here: Int, there: Int, name: PileName) -> List<Edit> {
  @latest_ids(@directories[here].received.union(@directories[there].received), name)
    .map(id => @edits[id])
    .filter(made => made.version.content is not :deleted)
}

fn Edit.pile_and_machine(self) -> (Text, Text) { (@name.name, "m{@version.author}") }

// Returns each pile that `to` has as deleted, and that `from` would put back by an edit that was
// made without knowing of that, with the edit's machine.
pub fn World.revived(self, from: Int, to: Int) -> List<(Text, Text)> {
  var revived = List<(Text, Text)>()
  for name in PileName.all {
    if not is_deleted(@latest(@directories[to].received, name)) { continue }

    // A machine that still has markers has the pile as deleted by those, and the edit may know of
    // just one. Once they've gone, the edit has to know of every deletion.
    deletions = Set.of(@latest_ids(@directories[to].received, name))
    has_marker = @replica(to).piles.has(name.key())
    for made in @values_after_sync(from, to, name) {
      knew = if has_marker {
        made.earlier.has_any(deletions)
      } else {
        made.earlier.has_all(deletions)
      }

      if not knew { revived.push(made.pile_and_machine()) }
    }
  }

  revived
}

// Returns each pile and machine that a sync of the two has to warn of, in order.
pub fn World.warnings(self, here: Int, there: Int) -> List<(Text, Text)> {
  var warnings = List<(Text, Text)>()
  for name in PileName.all {
    for made in @values_after_sync(here, there, name) {
      is_suspect = [here, there].any(side => {
        not @replica(side).piles.has(name.key())
          and not made.earlier.has_all(@directories[side].known_to(made.version.author))
      })

      if is_suspect { warnings.push_unique(made.pile_and_machine()) }
    }
  }

  warnings.sorted()
}

fn without_markers(versions: [Version]) -> Set<Version> {
  Set.of(versions.filter(version => version.content is not :deleted))
}

// No edit that has reached a replica is lost, and none that was replaced or deleted comes back.
fn World.check(self, directory: Directory, name: PileName) {
  expect without_markers(directory.replica.versions_of(name.key()))
    == without_markers(@latest(directory.received, name))

  @check_loads(directory, name)
}

// A load only counts on its own entry, once, and does so until a change that knew of it replaces
// it.
fn World.check_loads(self, directory: Directory, name: PileName) {
  ids = directory.received.keys().filter(id => @edits[id].name == name)
  var counted = Set<Int>()
  for branch in branches(directory.replica.versions_of(name.key())) {
    tally = tally_of(branch) else continue
    expected = @counted(ids.filter(id => branch.has(@edits[id].version)))
    expect tally.loads.size == expected.size
    for id in expected {
      expect @edits[@edits[id].on else panic("it's a load")].version.entry() == tally.entry
      expect tally.loads.any(load => load.id() == @edits[id].version.id())
    }

    counted.add_all(expected)
  }

  replacements = ids.filter(id => @edits[id].on is none)
  for load in ids.filter(id => @edits[id].on is not none) {
    expect counted.has(load) or replacements.any(id => @edits[id].earlier.has(load))
  }
}

// Syncs until nothing changes. Machines that have the same edits then have to hold the same piles.
fn World.expect_to_converge(edit self) {
  loop {
    before = copy @directories
    for from in 0..before.size {
      for machine in 0..before.size { @step(Step { machine, action: :receive(from) }) }
    }

    if @directories == before { break }
  }

  for ours in @directories {
    for theirs in @directories.filter(other => other.received == ours.received) {
      for name in PileName.all {
        expect Set.of(ours.replica.versions_of(name.key()))
          == Set.of(theirs.replica.versions_of(name.key()))
      }
    }

    if @directories.all(other => other.received == ours.received) {
      expect not ours.replica.piles.any((_, held) => is_deleted(held))
    }
  }
}

test "restores lose no edit and bring no pile back" (machines: FleetSize, steps: List<Step>) {
  var world = World(machines)
  for step in steps { world.step(step) }
  world.expect_to_converge()
}

fn random_step(edit rng: random.Rng, machines: FleetSize) -> Step {
  choice = u8(rng.below(12))
  action: Action = match rng.below(4 + 4 * machines) {
    0 => :back_up
    1 => :restore(choice)
    2 => :change(:q, choice)
    3 | 4 => :change(:p, choice)
    else => :receive(rng.below(machines))
  }

  Step { machine: rng.below(machines), action }
}

// Generated lists are mostly too short for a marker to go before a restore.
test "restores lose no edit and bring no pile back, over long runs" {
  machines = each(2..=max_machines)
  for seed in 0..1000 {
    var world = World(machines), rng = random.new(u64(seed))
    for _ in 0..30 * machines { world.step(random_step(edit rng, machines)) }
    world.expect_to_converge()
  }
}

fn random_load(edit rng: random.Rng, machines: FleetSize) -> Step {
  Step { machine: rng.below(machines), action: :load(:p, rng.below(2) == 0) }
}

test "restores lose no load and count none twice, over long runs" {
  machines = each(2..=max_machines)
  for seed in 0..500 {
    var world = World(machines), rng = random.new(u64(seed))
    for _ in 0..30 * machines {
      world.step(random_step(edit rng, machines))
      if rng.below(4) == 0 { world.step(random_load(edit rng, machines)) }
    }

    world.expect_to_converge()
  }
}

test "restores lose no rename and bring no renamed pile back, over long runs" {
  machines = each(2..=max_machines)
  for seed in 0..500 {
    var world = World(machines), rng = random.new(u64(seed))
    for _ in 0..30 * machines {
      world.step(random_step(edit rng, machines))
      action: Action = match rng.below(12) {
        0 => :load(:p, rng.below(2) == 0)
        1 | 2 => :rename(:p, u8(rng.below(2)))
        else => continue
      }

      world.step(Step { machine: rng.below(machines), action })
    }

    world.expect_to_converge()
  }
}

// Puts a pile in every backup, since a load can't miss a deletion unless there's a pile to make it
// on.
fn World.start_with_pile(edit self) {
  @change(0, :p, 0)
  for machine in 0..@directories.size {
    @send(0, machine)
    @backups[machine] = [@directories[machine]]
  }
}

// Loads on top of the other steps would fork most restored machines before a marker could go.
fn World.load_in_place_of_edit(self, step: Step) -> Step {
  :change(name, choice) = step.action else return step
  held = @replica(step.machine).versions_of(name.key())
  if is_conflict(held) or is_deleted(held) or choice % 4 < 2 { return step }
  Step { ..step, action: :load(name, choice % 2 == 0) }
}

// Draws runs, and calls `check` whenever two machines meet that won't be refused a sync.
pub fn each_drawn_sync(runs: Int, has_loads: Bool, check: fn(World, Int, Int)) {
  for seed in 0..runs {
    machines = 2 + seed % (max_machines - 1)
    var world = World(machines), rng = random.new(u64(seed))
    if has_loads { world.start_with_pile() }
    for _ in 0..30 * machines {
      step = random_step(edit rng, machines)
      if step.action is :receive(from)
          and from != step.machine
          and not world.has_fork(
            world.directories[from].received,
            world.directories[step.machine].received,
          ) {
        check(world, from, step.machine)
      }

      world.step(if has_loads { world.load_in_place_of_edit(step) } else { step })
    }
  }
}
