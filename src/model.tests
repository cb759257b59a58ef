// Compares a fleet of replicas with a slow model that's written from the spec. The model has no
// vectors and forgets nothing: it keeps every edit, and which edits of its pile came before it.
import random
import ./changes { Change, Resolution }
import ./fleet { Fleet }
import ./listing { Listing }
import ./loads { Movement }
import ./names
import ./piles { CubicMeters, Line, Patch, Pile, PileKey }
import ./replica { Replica }
import ./report
import ./versions { branch_label, branches, is_conflict, tally_of }

const max_machines = 5
type FleetSize = Int where 1 <= it <= max_machines
type Machine = Int where 0 <= it < max_machines  // In a smaller fleet, it wraps around.
type PileName = p | q | r

// Each add makes a pile of its own. That's known by the add's label, which is free again if a
// restore loses that edit.
type PileId = Text

data Called { name: PileName, renames: Int = 0 }

data Step { machine: Machine, action: Action }

type Action =
  | add(PileName)
  | update(PileName)
  | carry_over(PileName)  // An edit that gives no volume.
  | load(PileName, is_haul: Bool)
  | rename(PileName, to: PileName)
  | delete(PileName)
  | resolve(PileName, choice: u8)
  | receive(from: Machine)  // One direction only, like a sync that was cut off.
  | sync(other: Machine)
  | back_up
  | restore
  | make_again

// An edit's id is its position in `Model.edits`.
data Edit {
  author: Int,
  label: Text,
  pile: PileId,
  called: Called,
  effect: Effect,
  ancestors: Set<Int>,
  known: Set<PileId>,  // The piles that its driver knew of, deleted ones too.
}

type Effect = entry(Pile) | deletion | load(entry_id: Int, liters: Int)

// One version as a driver sees it. A deletion has no entry and no volume.
data Row { name: Text, entry: Text? = none, liters: i128? = none, loads: List<Text> = [] }

// `witnesses[machine][id]` has the machines that `machine` has heard have that edit.
data Model { edits: List<Edit>, received: List<Set<Int>>, witnesses: List<Map<Int, Set<Int>>> }

// Returns the ids of the pile's edits that the machine has, and that none of its others came after.
fn Model.latest_ids(self, machine: Int, pile: PileId) -> List<Int> {
  ids = @received[machine].filter(id => @edits[id].pile == pile).keys()
  ids.filter(id => not ids.any(other => @edits[other].ancestors.has(id)))
}

fn Model.latest(self, machine: Int, pile: PileId) -> List<Edit> {
  @latest_ids(machine, pile).map(id => @edits[id])
}

fn Model.needs_record(self, machine: Int, pile: PileId) -> Bool {
  @latest_ids(machine, pile).any(id => @witnesses[machine][id].size < @received.size)
    or (@called(machine, pile) is some(called) and @listed(machine, called.name).has(pile))
}

fn Model.entry_id(self, id: Int) -> Int? {
  match @edits[id].effect {
    :entry(_) => id
    :deletion => none
    :load(entry_id, _) => entry_id
  }
}

// Returns the ids of each version's latest edits, by machine. Loads on one entry form one version.
fn Model.versions(self, machine: Int, pile: PileId) -> List<List<Int>> {
  @latest_ids(machine, pile)
    .sorted_by(id => @edits[id].author)
    .group_by(id => if @edits[id].effect is :load(entry_id, _) { entry_id } else { -1 - id })
    .values()
}

// The volume counts the latest loads, and the loads on that entry that they knew of.
fn Model.row(self, latest: [Int]) -> Row {
  name = latest.map(id => @edits[id].label).join(",")
  entry_id = @entry_id(latest[0]) else return Row { name }
  :entry(values) = @edits[entry_id].effect else panic("a load is made on an entry")

  var liters = values.volume.units, counted = List<Int>()
  for id, made in @edits {
    is_known = latest.any(other => other == id or @edits[other].ancestors.has(id))
    if is_known and made.effect is :load(on, amount) and on == entry_id {
      liters += amount
      counted.push(id)
    }
  }

  loads = counted.sorted_by(id => @edits[id].author).map(id => @edits[id].label)
  Row { name, entry: @edits[entry_id].label, liters, loads }
}

// Returns what keeping this version writes, or none if its volume can't be carried over.
fn Model.carried(self, latest: [Int]) -> Effect? {
  if latest.is_empty() { return none }
  liters = @row(latest).liters else return :deletion
  if liters < 0 { return none }
  :entry(Pile { location: "km 4", species: "pine", volume: CubicMeters.units(Int(liters)) })
}

fn Model.has_values(self, machine: Int, pile: PileId) -> Bool {
  @latest(machine, pile).any(each_edit => each_edit.effect is not :deletion)
}

fn Model.has_conflict(self, machine: Int, pile: PileId) -> Bool {
  @has_values(machine, pile) and @versions(machine, pile).size > 1
}

// Returns none if the machine has never heard of the pile.
fn Model.called(self, machine: Int, pile: PileId) -> Called? {
  @latest_ids(machine, pile)
    .map(id => @edits[id].called)
    .min_by(called => (-called.renames, called.name.name))
}

fn Model.piles(self) -> List<PileId> { Set.of(@edits.map(made => made.pile)).keys() }

// The machine has a change to `pile` that was made knowing of `other`.
fn Model.knew_of(self, machine: Int, pile: PileId, other: PileId) -> Bool {
  @received[machine].any(id => @edits[id].pile == pile and @edits[id].known.has(other))
}

// Returns the piles that the machine lists under this name. That depends only on the edits that it
// has, and not on which markers it could have dropped.
fn Model.listed(self, machine: Int, name: PileName) -> List<PileId> {
  named = @piles().filter(pile => @called(machine, pile)?.name == name)
  live = named.filter(pile => @has_values(machine, pile))
  named.filter(pile => {
    live.has(pile)
      or live.any(
        other => not @knew_of(machine, pile, other) and not @knew_of(machine, other, pile)
      )
  })
}

fn Model.listed_versions(self, machine: Int, name: PileName) -> List<List<Int>> {
  @listed(machine, name).flat_map(pile => @versions(machine, pile))
}

fn Model.next_label(self, machine: Int) -> Text {
  "m{machine}:{1 + @received[machine].count(id => @edits[id].author == machine)}"
}

// Returns the pile that the driver means, or the one that an add would make.
fn Model.meant(self, machine: Int, name: PileName) -> PileId {
  @listed(machine, name).first() else @next_label(machine)
}

fn Model.write(edit self, machine: Int, pile: PileId, name: PileName, take effect: Effect) {
  was = @called(machine, pile) else Called { name }
  called = if was.name == name { was } else { Called { name, renames: was.renames + 1 } }
  ancestors = @received[machine].filter(id => @edits[id].pile == pile)
  known = Set.of(@received[machine].keys().map(id => @edits[id].pile))
  label = @next_label(machine)
  @received[machine].add(@edits.size)
  @witnesses[machine][@edits.size] = Set.of([machine])
  @edits.push(Edit { author: machine, label, pile, called, effect, ancestors, known })
}

fn Model.send(edit self, from: Int, to: Int) {
  @received[to] = @received[to].union(@received[from])
  for id, heard_of in copy @witnesses[from] {
    @witnesses[to].get_or_insert(id, Set.of([to])).add_all(heard_of)
  }
}

// A replica as it once was, and the model of it then.
data Backup { replica: Replica, received: Set<Int> = Set(), witnesses: Map<Int, Set<Int>> = Map() }

data World {
  replicas: List<Replica>,
  model: Model,
  keys: Map<PileId, PileKey> = Map(),  // Where the replicas file each of the model's piles.
  backups: List<Backup>,
  // For each machine, the one that it last finished a sync with, and those it has met since.
  partners: List<Set<Int>>,
}

fn World.new(machines: FleetSize) -> World {
  fleet = Fleet.parse(List.filled_by(machines, machine => "m{machine}").join(","))
  replicas = List.filled_by(machines, machine => Replica.new(fleet, machine))
  World {
    replicas,
    backups: replicas.map(replica => Backup { replica }),
    partners: List.filled(machines, Set<Int>()),
    model: Model {
      edits: [],
      received: List.filled(machines, Set<Int>()),
      witnesses: List.filled(machines, Map<Int, Set<Int>>()),
    },
  }
}

// Makes the change in both, and checks that the replica refuses it exactly when it should.
fn World.change(
  edit self,
  machine: Int,
  name: PileName,
  change: Change,
  effect: Effect,
  is_allowed: Bool,
) {
  key = @attempt(machine, name, change)
  expect (key is not none) == is_allowed

  pile = @model.meant(machine, name)
  expect @keys.get_or_insert(pile, key else return) == key
  @model.write(machine, pile, name, effect)
}

// Returns the changed pile's key, or none if the change is refused.
fn World.attempt(edit self, machine: Int, name: PileName, change: Change) -> PileKey? {
  before = copy @replicas[machine]
  names.apply(edit @replicas[machine], name.name, change) catch _ {
    expect @replicas[machine] == before
    return none
  }
}

fn World.rename(edit self, machine: Int, name: PileName, to: PileName) {
  carried = @model.carried(@model.listed_versions(machine, name).first() else [])
  is_allowed =
    @is_settled(machine, name) and carried is not none and @model.listed(machine, to).is_empty()

  expect (@attempt(machine, name, :rename(to.name)) is not none) == is_allowed
  if not is_allowed { return }

  @model.write(machine, @model.meant(machine, name), to, carried else :deletion)
}

fn World.step(edit self, step: Step) {
  // The volume tells each edit from every other.
  pile = Pile { location: "km 4", species: "pine", volume: CubicMeters.units(@model.edits.size) }
  machine = step.machine % @replicas.size
  match step.action {
    :add(name) => {
      is_free = @model.listed(machine, name).is_empty()
      @change(machine, name, :add(pile), :entry(pile), is_free)
    }
    :update(name) => {
      change = Change.update(Patch { volume: pile.volume })
      @change(machine, name, change, :entry(pile), @is_settled(machine, name))
    }
    :carry_over(name) => {
      carried = @model.carried(@model.listed_versions(machine, name).first() else [])
      is_allowed = @is_settled(machine, name) and carried is not none
      @change(machine, name, :update(Patch { species: "pine" }), carried else :deletion, is_allowed)
    }
    :load(name, is_haul) => @load(machine, name, is_haul)
    :rename(name, to) => @rename(machine, name, to)
    :delete(name) => @change(machine, name, :delete, :deletion, @is_settled(machine, name))
    :resolve(name, choice) => @resolve(machine, name, choice)
    :receive(from) => @send(from % @replicas.size, machine)
    :sync(other) => @sync(machine, other % @replicas.size)
    :back_up => {
      @backups[machine] = Backup {
        replica: @replicas[machine],
        received: @model.received[machine],
        witnesses: @model.witnesses[machine],
      }
    }
    :restore => @restore(machine)
    :make_again => {
      @backups[machine] = Backup { replica: Replica.new(@replicas[machine].fleet, machine) }
      @restore(machine)
    }
  }

  @compare(machine)
}

fn World.send(edit self, from: Int, to: Int) {
  if from == to { return }

  sender = copy @replicas[from]
  @replicas[to].receive(sender)
  @model.send(from, to)
  @partners[from].add(to)
  @partners[to].add(from)
}

fn World.sync(edit self, here: Int, there: Int) {
  if here == there { return }

  @send(there, here)
  @send(here, there)
  @send(there, here)
  @partners[here] = Set.of([there])
  @partners[there] = Set.of([here])
  @compare(there)
}

// Restores the backup and catches up as README.md says to, after which every rule has to hold.
fn World.restore(edit self, machine: Int) {
  backup = @backups[machine]
  @replicas[machine] = backup.replica
  @model.received[machine] = backup.received
  @model.witnesses[machine] = backup.witnesses
  for partner in @partners[machine].keys() { @sync(machine, partner) }
}

fn World.load(edit self, machine: Int, name: PileName, is_haul: Bool) {
  liters = @model.edits.size + 1
  volume = CubicMeters.units(liters)
  movement: Movement = if is_haul { :hauled(volume) } else { :stacked(volume) }
  entry_id =
    @model.listed_versions(machine, name).filter_map(ids => @model.entry_id(ids[0])).first()
  effect = Effect.load(entry_id else -1, if is_haul { -liters } else { liters })
  @change(machine, name, :load(movement), effect, @is_settled(machine, name))
}

fn World.resolve(edit self, machine: Int, name: PileName, choice: Int) {
  listing = Listing(@replicas[machine])
  keys = listing.listed_keys(name.name)
  var dropped = listing.shown(name.name).flat_map(pile => branches(pile.held))
  if dropped.is_empty() { return }

  kept = dropped.remove(choice % dropped.size)
  label = branch_label(kept, @replicas[machine].fleet)
  versions = @model.listed_versions(machine, name)
  ids = versions.first_where(version => @model.row(version).name == label) else []
  carried = @model.carried(ids)
  is_accepted = @attempt(machine, name, :resolve(Resolution { kept, dropped })) is not none
  expect is_accepted == (versions.size > 1 and carried is not none)
  if not is_accepted { return }

  made = @model.edits[ids[0]]
  others = @model.listed(machine, name).filter(pile => pile != made.pile)
  takes_name = made.effect is not :deletion and @model.listed(machine, made.called.name).is_empty()
  @model.write(
    machine,
    made.pile,
    if takes_name { made.called.name } else { name },
    carried else :deletion,
  )

  // The deletions may be numbered in any order.
  for pile in others.sorted_by(other => keys.find(@keys[other]) else panic("it was shown")) {
    @model.write(machine, pile, name, :deletion)
  }
}

fn World.is_settled(self, machine: Int, name: PileName) -> Bool {
  @model.listed_versions(machine, name).size == 1
}

fn rows(replica: Replica, key: PileKey) -> List<Row> {
  branches(replica.versions_of(key)).map(branch => {
    tally = tally_of(branch) else return Row { name: branch_label(branch, replica.fleet) }
    Row {
      name: branch_label(branch, replica.fleet),
      entry: tally.entry.id().label(replica.fleet),
      liters: tally.liters(),
      loads: tally.loads.map(load => load.id().label(replica.fleet)),
    }
  })
}

// Returns the values that a latest edit gives the pile, or that it's a load on.
fn Model.values(self, id: Int) -> Pile? {
  :entry(pile) = @edits[try @entry_id(id)].effect else return none
  pile
}

fn World.compare(self, machine: Int) {
  expect @replicas[machine].piles.all((key, _) => @keys.values().count(own => own == key) == 1)

  for pile, key in @keys {
    is_needed = @model.needs_record(machine, pile)
    expect @replicas[machine].piles.has(key) == is_needed
    if is_needed { @compare_pile(machine, pile, key) }
  }

  var in_use = Set<Str>(), in_conflict = Set<Str>(), labels = List<Text>()
  for name in PileName.all {
    versions = @model.listed_versions(machine, name)
    if versions.size > 0 { in_use.add(name.name) }
    if versions.size > 1 { in_conflict.add(name.name) }
    for ids in versions.sorted_by(each => (@model.edits[each[0]].author, each[0])) {
      labels.push("{name.name} {versions.size > 1} {@model.row(ids).name}")
    }
  }

  listing = Listing(@replicas[machine])
  expect Set.of(listing.listed().map(pile => pile.name)) == in_use
  expect listing.conflicts() == in_conflict
  expect listed_labels(@replicas[machine]) == labels
}

// Returns the pile of each row that `list` prints, whether it's a conflict, and its version.
fn listed_labels(replica: Replica) -> List<Text> {
  report.pile_list(replica)
    .lines()
    .map(line => line.words().list())
    .filter(cells => cells[0] != "PILE")
    .map(cells => "{cells[0]} {cells[1] == "conflict"} {cells[2]}")
}

fn World.compare_pile(self, machine: Int, pile: PileId, key: PileKey) {
  expect @model.called(machine, pile) is some(called)
    and @replicas[machine].name_of(key) == called.name.name

  latest = @model.latest_ids(machine, pile).sorted_by(id => @model.edits[id].author)
  held = @replicas[machine].versions_of(key).sorted_by(version => version.author)
  expect held.map(version => (Int(version.author), version.entry()?.pile))
    == latest.map(id => (@model.edits[id].author, @model.values(id)))
  expect held.map(version => "{version.name(key)}")
    == latest.map(id => "{@model.edits[id].called.name}")
  expect is_conflict(held) == @model.has_conflict(machine, pile)
  expect rows(@replicas[machine], key) == @model.versions(machine, pile).map(ids => @model.row(ids))
}

// Passes everything around the fleet, after which all of the replicas have to agree, and no
// marker may be left outside a conflict.
fn World.expect_to_converge(edit self) {
  for _ in 0..2 {
    for from in 0..@replicas.size {
      for machine in 0..@replicas.size { @step(Step { machine, action: :receive(from) }) }
    }
  }

  for replica in @replicas {
    listed = PileName.all.flat_map(name => @model.listed(replica.machine, name))
    expect Set.of(replica.piles.keys()) == Set.of(listed.map(pile => @keys[pile]))
    for _, key in @keys {
      expect Set.of(replica.versions_of(key)) == Set.of(@replicas[0].versions_of(key))
    }
  }
}

test "replicas agree with the model" (machines: FleetSize, steps: List<Step>) {
  var world = World(machines)
  for step in steps { world.step(step) }
  world.expect_to_converge()
}

fn random_step(edit rng: random.Rng, machines: FleetSize) -> Step {
  machine = rng.below(machines)
  name = [PileName.p, :q][rng.below(2)]

  // A larger fleet needs more syncs for each edit, or its markers would seldom go.
  action: Action = match rng.below(6 + (machines - 1) * (machines - 1)) {
    0 => :add(name)
    1 => :update(name)
    2 => :delete(name)
    3 => :resolve(name, u8(rng.below(6)))
    4 => [Action.back_up, :restore, :make_again][rng.below(3)]
    5 => :sync(rng.below(machines))
    else => :receive(rng.below(machines))
  }

  Step { machine, action }
}

// Generated lists are mostly too short for a name to be deleted and used again several times.
test "replicas agree with the model over long runs" {
  machines = each(1..=max_machines)
  for seed in 0..200 {
    var world = World(machines), rng = random.new(u64(seed))
    for _ in 0..40 * machines { world.step(random_step(edit rng, machines)) }
    world.expect_to_converge()
  }
}

// Here half of the steps are loads or carry them over, so that many of them meet on one entry.
test "loads add up as in the model over long runs" {
  machines = each(1..=max_machines)
  for seed in 0..100 {
    var world = World(machines), rng = random.new(u64(seed))
    for _ in 0..40 * machines {
      world.step(random_step(edit rng, machines))
      action: Action = if rng.below(8) == 0 {
        :carry_over(:p)
      } else {
        :load(:p, rng.below(3) == 0)
      }

      world.step(Step { machine: rng.below(machines), action })
    }

    world.expect_to_converge()
  }
}

fn random_rename(edit rng: random.Rng, machines: FleetSize) -> Step {
  name = PileName.all[rng.below(PileName.all.size)]
  action: Action = match rng.below(6) {
    0 => :add(name)
    1 => :load(name, rng.below(3) == 0)
    2 | 3 => :resolve(name, u8(rng.below(6)))
    else => :rename(name, PileName.all[rng.below(PileName.all.size)])
  }

  Step { machine: rng.below(machines), action }
}

test "renames agree with the model over long runs" {
  set_time_limit(120s)
  machines = each(1..=max_machines)
  var shared_names = 0, listed_markers = 0
  for seed in 0..60 {
    var world = World(machines), rng = random.new(u64(seed))
    for _ in 0..30 * machines {
      world.step(random_step(edit rng, machines))
      world.step(random_rename(edit rng, machines))
      shared_names += PileName.all.count(name => world.model.listed(0, name).size > 1)
      listed_markers += world.model.listed(0, :p).count(pile => not world.model.has_values(0, pile))
    }

    world.expect_to_converge()
  }

  expect (listed_markers > 0) == (machines > 1) and (shared_names > 0) == (machines > 1)
}
