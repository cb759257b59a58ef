// Compares a fleet of replicas with a slow model that's written from the spec. The model has no
// vectors and forgets nothing: it keeps every edit, and which edits of its pile came before it.
import random
import ./changes { Change, Resolution }
import ./fleet { Fleet }
import ./loads { Movement }
import ./piles { CubicMeters, Patch, Pile }
import ./replica { Replica }
import ./versions { branches, is_conflict, is_deleted, tally_of }

const max_machines = 5
type FleetSize = Int where 1 <= it <= max_machines
type Machine = Int where 0 <= it < max_machines  // In a smaller fleet, it wraps around.
type PileName = p | q

data Step { machine: Machine, action: Action }

type Action =
  | add(PileName)
  | update(PileName)
  | carry_over(PileName)  // An edit that gives no volume.
  | load(PileName, is_haul: Bool)
  | delete(PileName)
  | resolve(PileName, choice: u8)
  | receive(from: Machine)  // One direction only, like a sync that was cut off.
  | sync(other: Machine)
  | back_up
  | restore
  | make_again

// An edit's id is its position in `Model.edits`.
data Edit { author: Int, label: Text, name: PileName, effect: Effect, ancestors: Set<Int> }

type Effect = entry(Pile) | deletion | load(entry_id: Int, liters: Int)

// One version as a driver sees it. A deletion has no entry and no volume.
data Row { name: Text, entry: Text? = none, liters: i128? = none, loads: List<Text> = [] }

// `witnesses[machine][id]` has the machines that `machine` has heard have that edit.
data Model { edits: List<Edit>, received: List<Set<Int>>, witnesses: List<Map<Int, Set<Int>>> }

// Returns the ids of the pile's edits that the machine has, and that none of its others came after.
fn Model.latest_ids(self, machine: Int, name: PileName) -> List<Int> {
  ids = @received[machine].filter(id => @edits[id].name == name).keys()
  ids.filter(id => not ids.any(other => @edits[other].ancestors.has(id)))
}

fn Model.latest(self, machine: Int, name: PileName) -> List<Edit> {
  @latest_ids(machine, name).map(id => @edits[id])
}

fn Model.needs_record(self, machine: Int, name: PileName) -> Bool {
  @latest_ids(machine, name).any(id => {
    @edits[id].effect is not :deletion or @witnesses[machine][id].size < @received.size
  })
}

fn Model.entry_id(self, id: Int) -> Int? {
  match @edits[id].effect {
    :entry(_) => id
    :deletion => none
    :load(entry_id, _) => entry_id
  }
}

// Returns the ids of each version's latest edits, by machine. Loads on one entry form one version.
fn Model.versions(self, machine: Int, name: PileName) -> List<List<Int>> {
  @latest_ids(machine, name)
    .sorted_by(id => @edits[id].author)
    .group_by(id => if @edits[id].effect is :load(entry_id, _) { entry_id } else { -1 - id })
    .values()
}

// The volume counts the latest loads, and the loads on that entry that they knew of.
fn Model.row(self, latest: [Int]) -> Row {
  name = latest.map(id => @edits[id].label).join(",")
  entry_id = @entry_id(latest[0]) else return Row { name }
  :entry(pile) = @edits[entry_id].effect else panic("a load is made on an entry")

  var liters = pile.volume.units, counted = List<Int>()
  for id, made in @edits {
    is_known = latest.any(other => other == id or @edits[other].ancestors.has(id))
    if is_known and made.effect is :load(on, amount) and on == entry_id {
      liters += amount
      counted.push(id)
    }
  }

  loads = counted.sorted_by(id => @edits[id].author).map(id => @edits[id].label)
  Row { name, entry: @edits[entry_id].label, liters, loads }
}

// Returns what keeping this version writes, or none if its volume can't be carried over.
fn Model.carried(self, latest: [Int]) -> Effect? {
  if latest.is_empty() { return none }
  liters = @row(latest).liters else return :deletion
  if liters < 0 { return none }
  :entry(Pile { location: "km 4", species: "pine", volume: CubicMeters.units(Int(liters)) })
}

fn Model.has_values(self, machine: Int, name: PileName) -> Bool {
  @latest(machine, name).any(each_edit => each_edit.effect is not :deletion)
}

fn Model.has_conflict(self, machine: Int, name: PileName) -> Bool {
  @has_values(machine, name) and @versions(machine, name).size > 1
}

fn Model.write(edit self, machine: Int, name: PileName, take effect: Effect) {
  ancestors = @received[machine].filter(id => @edits[id].name == name)
  number = 1 + @received[machine].count(id => @edits[id].author == machine)
  @received[machine].add(@edits.size)
  @witnesses[machine][@edits.size] = Set.of([machine])
  @edits.push(Edit { author: machine, label: "m{machine}:{number}", name, effect, ancestors })
}

fn Model.send(edit self, from: Int, to: Int) {
  @received[to] = @received[to].union(@received[from])
  for id, heard_of in copy @witnesses[from] {
    @witnesses[to].get_or_insert(id, Set.of([to])).add_all(heard_of)
  }
}

// A replica as it once was, and the model of it then.
data Backup { replica: Replica, received: Set<Int> = Set(), witnesses: Map<Int, Set<Int>> = Map() }

data World {
  replicas: List<Replica>,
  model: Model,
  backups: List<Backup>,
  // For each machine, the one that it last finished a sync with, and those it has met since.
  partners: List<Set<Int>>,
}

fn World.new(machines: FleetSize) -> World {
  fleet = Fleet.parse(List.filled_by(machines, machine => "m{machine}").join(","))
  replicas = List.filled_by(machines, machine => Replica.new(fleet, machine))
  World {
    replicas,
    backups: replicas.map(replica => Backup { replica }),
    partners: List.filled(machines, Set<Int>()),
    model: Model {
      edits: [],
      received: List.filled(machines, Set<Int>()),
      witnesses: List.filled(machines, Map<Int, Set<Int>>()),
    },
  }
}

// Makes the change in both, and checks that the replica refuses it exactly when it should.
fn World.change(
  edit self,
  machine: Int,
  name: PileName,
  change: Change,
  effect: Effect,
  is_allowed: Bool,
) {
  var was_accepted = true
  @replicas[machine].apply(name.name, change) catch _ { was_accepted = false }
  expect was_accepted == is_allowed
  if is_allowed { @model.write(machine, name, effect) }
}

fn World.step(edit self, step: Step) {
  // The volume tells each edit from every other.
  pile = Pile { location: "km 4", species: "pine", volume: CubicMeters.units(@model.edits.size) }
  machine = step.machine % @replicas.size
  match step.action {
    :add(name) => {
      is_free = @model.latest(machine, name).all(latest => latest.effect is :deletion)
      @change(machine, name, :add(pile), :entry(pile), is_free)
    }
    :update(name) => {
      change = Change.update(Patch { volume: pile.volume })
      @change(machine, name, change, :entry(pile), @is_settled(machine, name))
    }
    :carry_over(name) => {
      carried = @model.carried(@model.versions(machine, name).first() else [])
      is_allowed = @is_settled(machine, name) and carried is not none
      @change(machine, name, :update(Patch { species: "pine" }), carried else :deletion, is_allowed)
    }
    :load(name, is_haul) => @load(machine, name, is_haul)
    :delete(name) => @change(machine, name, :delete, :deletion, @is_settled(machine, name))
    :resolve(name, choice) => @resolve(machine, name, choice)
    :receive(from) => @send(from % @replicas.size, machine)
    :sync(other) => @sync(machine, other % @replicas.size)
    :back_up => {
      @backups[machine] = Backup {
        replica: @replicas[machine],
        received: @model.received[machine],
        witnesses: @model.witnesses[machine],
      }
    }
    :restore => @restore(machine)
    :make_again => {
      @backups[machine] = Backup { replica: Replica.new(@replicas[machine].fleet, machine) }
      @restore(machine)
    }
  }

  for name in PileName.all { @compare(machine, name) }
}

fn World.send(edit self, from: Int, to: Int) {
  if from == to { return }

  sender = copy @replicas[from]
  @replicas[to].receive(sender)
  @model.send(from, to)
  @partners[from].add(to)
  @partners[to].add(from)
}

fn World.sync(edit self, here: Int, there: Int) {
  if here == there { return }

  @send(there, here)
  @send(here, there)
  @send(there, here)
  @partners[here] = Set.of([there])
  @partners[there] = Set.of([here])
  for name in PileName.all { @compare(there, name) }
}

// Restores the backup and catches up as README.md says to, after which every rule has to hold.
fn World.restore(edit self, machine: Int) {
  backup = @backups[machine]
  @replicas[machine] = backup.replica
  @model.received[machine] = backup.received
  @model.witnesses[machine] = backup.witnesses
  for partner in @partners[machine].keys() { @sync(machine, partner) }
}

fn World.load(edit self, machine: Int, name: PileName, is_haul: Bool) {
  liters = @model.edits.size + 1
  volume = CubicMeters.units(liters)
  movement: Movement = if is_haul { :hauled(volume) } else { :stacked(volume) }
  entry_id = @model.latest_ids(machine, name).filter_map(id => @model.entry_id(id)).first()
  effect = Effect.load(entry_id else -1, if is_haul { -liters } else { liters })
  @change(machine, name, :load(movement), effect, @is_settled(machine, name))
}

fn World.resolve(edit self, machine: Int, name: PileName, choice: Int) {
  var dropped = branches(@replicas[machine].versions_of(name.name))
  if dropped.is_empty() { return }

  at = choice % dropped.size
  kept = dropped.remove(at)
  carried = @model.carried(@model.versions(machine, name)[at])
  is_allowed = @model.has_conflict(machine, name) and carried is not none
  @change(machine, name, :resolve(Resolution { kept, dropped }), carried else :deletion, is_allowed)
}

fn World.is_settled(self, machine: Int, name: PileName) -> Bool {
  @model.has_values(machine, name) and @model.versions(machine, name).size == 1
}

fn rows(replica: Replica, name: PileName) -> List<Row> {
  branches(replica.versions_of(name.name)).map(branch => {
    tally = tally_of(branch) else return Row { name: replica.branch_name(branch) }
    entry = tally.entry
    Row {
      name: replica.branch_name(branch),
      entry: replica.edit_label(entry.author, entry.vector.counts[entry.author]),
      liters: tally.liters(),
      loads: tally.loads.map(load => replica.edit_label(load.machine, load.number)),
    }
  })
}

// Returns the values that a latest edit gives the pile, or that it's a load on.
fn Model.values(self, id: Int) -> Pile? {
  :entry(pile) = @edits[try @entry_id(id)].effect else return none
  pile
}

fn World.compare(self, machine: Int, name: PileName) {
  expect @replicas[machine].piles.has(name.name) == @model.needs_record(machine, name)
  if not @model.needs_record(machine, name) { return }

  latest = @model.latest_ids(machine, name).sorted_by(id => @model.edits[id].author)
  held = @replicas[machine].versions_of(name.name).sorted_by(version => version.author)
  expect held.map(version => (Int(version.author), version.entry()?.pile))
    == latest.map(id => (@model.edits[id].author, @model.values(id)))
  expect is_conflict(held) == @model.has_conflict(machine, name)
  expect rows(@replicas[machine], name)
    == @model.versions(machine, name).map(ids => @model.row(ids))
}

// Passes everything around the fleet, after which all of the replicas have to agree, and no
// marker may be left outside a conflict.
fn World.expect_to_converge(edit self) {
  for _ in 0..2 {
    for from in 0..@replicas.size {
      for machine in 0..@replicas.size { @step(Step { machine, action: :receive(from) }) }
    }
  }

  for replica in @replicas {
    expect not replica.piles.any((_, held) => is_deleted(held))
    for name in PileName.all {
      expect Set.of(replica.versions_of(name.name)) == Set.of(@replicas[0].versions_of(name.name))
    }
  }
}

test "replicas agree with the model" (machines: FleetSize, steps: List<Step>) {
  var world = World(machines)
  for step in steps { world.step(step) }
  world.expect_to_converge()
}

fn random_step(edit rng: random.Rng, machines: FleetSize) -> Step {
  machine = rng.below(machines)
  name = PileName.all[rng.below(PileName.all.size)]

  // A larger fleet needs more syncs for each edit, or its markers would seldom go.
  action: Action = match rng.below(6 + (machines - 1) * (machines - 1)) {
    0 => :add(name)
    1 => :update(name)
    2 => :delete(name)
    3 => :resolve(name, u8(rng.below(6)))
    4 => [Action.back_up, :restore, :make_again][rng.below(3)]
    5 => :sync(rng.below(machines))
    else => :receive(rng.below(machines))
  }

  Step { machine, action }
}

// Generated lists are mostly too short for a name to be deleted and used again several times.
test "replicas agree with the model over long runs" {
  machines = each(1..=max_machines)
  for seed in 0..200 {
    var world = World(machines), rng = random.new(u64(seed))
    for _ in 0..40 * machines { world.step(random_step(edit rng, machines)) }
    world.expect_to_converge()
  }
}

// Here half of the steps are loads or carry them over, so that many of them meet on one entry.
test "loads add up as in the model over long runs" {
  machines = each(1..=max_machines)
  for seed in 0..100 {
    var world = World(machines), rng = random.new(u64(seed))
    for _ in 0..40 * machines {
      world.step(random_step(edit rng, machines))
      action: Action = if rng.below(8) == 0 {
        :carry_over(:p)
      } else {
        :load(:p, rng.below(3) == 0)
      }

      world.step(Step { machine: rng.below(machines), action })
    }

    world.expect_to_converge()
  }
}
