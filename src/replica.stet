// One machine's copy of the piles, as a plain value.
import bytes { Bytes }
import ./changes { Change }
import ./edit_ids { EditId }
import ./fleet { Fleet }
import ./history { History, checksum }
import ./origins { Origin, earliest_edits, knew_of }
import ./piles { Line }
import ./version_vector { Vector }
import ./versions {
  Version, is_conflict, is_deleted, merge, next_naming, pile_name, same_versions_same_name,
}

pub type Replica {
  pub readonly fleet: Fleet,
  pub readonly machine: Size,
  // For each machine, the edits that it's known to have made or received, even if they were since
  // replaced. This machine's own entry is exact, and the others may be out of date.
  pub readonly seen_by: List<Vector>,
  // Each pile's versions, by a key that it keeps for life. That's made from its add's label,
  // though earlier releases used the name that it was added under.
  pub readonly piles: Map<Line, List<Version>>,
  pub readonly history: History,
  // Where each pile began, by its key. A pile has none while only earlier releases have changed it.
  // This isn't kept in the versions, so that a change has the same checksum in every release.
  pub readonly origins: Map<Line, Origin> = Map(),
}
  claim @machine < @fleet.names.size and @seen_by.size == @fleet.names.size
  claim @history.by_machine.size == @fleet.names.size
  claim every seen in @seen_by { seen.counts.size == @fleet.names.size }

  // News that a machine has seen a marker always comes with all that it had edited by then. So a
  // marker can't go while an edit that conflicts with it is still on its way.
  claim every seen in @seen_by { @seen_by[@machine].covers(seen) }
  claim every _, held in @piles {
    every version in held {
      version.author < @fleet.names.size and @seen_by[@machine].covers(version.vector)
    }
  }

  // There's one checksum for each edit that the replica has seen.
  claim every machine, checksums in @history.by_machine {
    checksums.size == @seen_by[@machine].counts[machine]
  }

  claim every method { @history.extends(old @history) }

  // A replica stays with its machine, and never loses count of an edit.
  claim every method {
    @fleet == old @fleet and @machine == old @machine and @seen().covers((old self).seen())
  }

pub Replica is Bytes { is_saved = true }

pub fn Replica.new(take fleet: Fleet, machine: Size) -> Replica {
  require machine < fleet.names.size

  machines = fleet.names.size
  seen_by = List.filled(machines, Vector.zero(machines))
  Replica { fleet, machine, seen_by, piles: Map(), history: History(machines) }
}

pub fn Replica.seen(self) -> read Vector { @seen_by[@machine] }

pub fn Replica.machine_name(self) -> Str { @fleet.names[@machine] }

// Returns no versions if the replica has no record of the pile.
pub fn Replica.versions_of(self, key: Str) -> [Version] {
  if @piles.get(key) is some(held) { held } else { [] }
}

pub fn Replica.name_of(self, key: Line) -> Line { pile_name(key, @versions_of(key)) }

fn Replica.origin_of(self, key: Str) -> [EditId] {
  if @origins.get(key) is some(origin) { origin } else { [] }
}

// Returns true if no change to either pile was made knowing of the other. Two piles that are just
// as an earlier release left them don't count, since it didn't list them as a conflict.
fn Replica.are_strangers(self, first: Str, second: Str) -> Bool {
  (@origins.has(first) or @origins.has(second))
    and not knew_of(@versions_of(first), @versions_of(second), @origin_of(second))
    and not knew_of(@versions_of(second), @versions_of(first), @origin_of(first))
}

spec fn Replica.has_only_markers(self, key: Str) -> Bool {
  held = @versions_of(key)
  not held.is_empty() and is_deleted(held)
}

// The pile `deleted` has only markers, and they conflict with the pile `live`.
pub spec fn Replica.disputes(self, live: Line, deleted: Line) -> Bool {
  @has_only_markers(deleted)
    and not is_deleted(@versions_of(live))
    and @name_of(live) == @name_of(deleted)
    and @are_strangers(live, deleted)
}

// The pile is deleted, and conflicts with a live one of its name, which may be the same wood.
pub spec fn Replica.is_disputed(self, key: Line) -> Bool {
  any live, _ in @piles { @disputes(live, key) }
}

pub fn Replica.disputed_keys(self) -> Set<Line> {
  claim every key: Line { result.has(key) == @is_disputed(key) }

  deleted = @deleted_keys_by_name()
  var found = Set<Line>()
  for live, held in @piles {
    invariant every key: Line {
      found.has(key) == any done, _ in @piles { not _rest.has(done) and @disputes(done, key) }
    }

    if not is_deleted(held) and deleted.get(pile_name(live, held)) is some(namesakes) {
      found.extend(namesakes.filter(key => @are_strangers(live, key)))
    }
  }

  found
}

fn Replica.deleted_keys_by_name(self) -> Map<Line, List<Line>> {
  claim every name: Line {
    every key: Line {
      (result.get(name) is some(keys) and keys.has(key))
        == (@has_only_markers(key) and @name_of(key) == name)
    }
  }

  var found = Map<Line, List<Line>>()
  for key, held in @piles {
    invariant every name: Line {
      every done: Line {
        (found.get(name) is some(keys) and keys.has(done))
          == (not _rest.has(done) and @has_only_markers(done) and @name_of(done) == name)
      }
    }

    if not held.is_empty() and is_deleted(held) {
      found.get_or_insert(pile_name(key, held), []).push(key)
    }
  }

  found
}

// Makes the change as this machine's next edit. The pile keeps its name unless `name` is given.
pub fn Replica.apply(edit self, key: Line, change: Change, name: Line? = none) {
  claim succeeds == change.is_allowed((old self).versions_of(key))
  claim if fails { identical(self, old self) }
  claim every other: Line { other == key or @piles.get(other) == (old @piles).get(other) }
  claim every other: Line {
    other == key or @origins.get(other) == (old @origins).get(other)
  }

  // It counts as one edit, and tells this replica nothing about the other machines.
  claim if succeeds { @seen() == (old self).seen().advanced(@machine) }
  claim every machine, seen in @seen_by { machine == @machine or seen == (old @seen_by)[machine] }

  // The new version is this machine's, holds what was asked for, and descends from all it replaces.
  claim if succeeds {
    current = (old self).versions_of(key)
    match @versions_of(key) {
      [written] => written.author == @machine
        and change.asks_for(written.content, current)
        and written.name(key) == (name else (old self).name_of(key))
        and written.vector == @seen()
        and @history.by_machine[@machine].last() == checksum(key, written)
        and every replaced in current { written.descends_from(replaced) }
      [] => @fleet.names.size == 1 and change.asks_for(:deleted, current)
      else => false
    }
  }

  // A conflict ends only by a resolution that names each of its versions.
  claim if is_conflict((old self).versions_of(key)) and change is not :discard {
    every version in (old self).versions_of(key) {
      @versions_of(key).has(version)
        or (change is :resolve(choice) and (choice.kept.has(version) or choice.drops(version)))
    }
  }

  // Nothing is deleted unless the driver asks for that.
  claim if succeeds and is_deleted(@versions_of(key)) {
    change is :delete | :discard or (change is :resolve(choice) and is_deleted(choice.kept))
  }

  // It's made knowing of every pile here, so it leaves no deletion in conflict with this one.
  claim every other: Line {
    if succeeds { not @disputes(key, other) and not @disputes(other, key) }
  }

  content = change.applied_to(@versions_of(key))
  naming = next_naming(key, @versions_of(key), name)
  version = Version { author: @machine, vector: @seen().advanced(@machine), content, naming }

  // Without this step, the prover is slow to find that the other piles' versions are still counted.
  prove every _, held in @piles {
    every other in held { version.vector.covers(other.vector) }
  }

  @seen_by[@machine] = version.vector
  @history.record(key, version)
  if not @origins.has(key) {
    @origins[key] = if @piles.get(key) is some(held) {
      earliest_edits(held)
    } else {
      earliest_edits([version])
    }
  }

  @piles[key] = [version]

  // A machine that's alone in its fleet has nobody to wait for.
  prove if @fleet.names.size > 1 {
    not @seen_by[if @machine == 0 { 1 } else { 0 }].covers(@seen())
  }

  if can_forget(@piles[key], @seen_by) {
    @piles.swap_remove(key)
    @origins.swap_remove(key)
  }
}

// Returns true if the pile is deleted, and every machine is known to have seen that.
fn can_forget(held: [Version], seen_by: [Vector]) -> Bool {
  is_deleted(held) and held.all(marker => seen_by.all(seen => seen.covers(marker.vector)))
}

// If a replica has seen a pile's values and no longer holds them, they were replaced or deleted.
//
// That isn't so of a marker, which may have gone by `can_forget`. If it turns up again, it goes for
// the same reason, unless it's part of a conflict that a restored replica had lost sight of.
fn Replica.has_discarded(self, key: Str, version: Version) -> Bool {
  version.content is not :deleted
    and @seen().covers(version.vector)
    and not @versions_of(key).has(version)
}

// Why two replicas can't be synced.
pub type Mismatch = other_fleet | same_machine | forked(machine_name: Text)

pub fn Replica.mismatch(self, other: Replica) -> Mismatch? {
  // Two machines of one fleet sync exactly when the edits that both count have the same checksums.
  claim (result is none)
    == (@fleet == other.fleet
      and @machine != other.machine
      and every machine in 0..@fleet.names.size { @history.agrees_with(other.history, machine) })

  if @fleet != other.fleet { return :other_fleet }
  if @machine == other.machine { return :same_machine }
  :forked(@fleet.names[try @history.forked_machine(other.history)])
}

// Takes in all that `other` has seen. This is one direction of a sync, and is safe by itself.
pub fn Replica.receive(edit self, other: Replica) {
  claim fails == ((old self).mismatch(other) is not none)
  claim if fails { identical(self, old self) }
  claim if succeeds { @history.extends(other.history) }

  // Exactly the current versions are kept, so none is lost and no old one comes back.
  claim if succeeds {
    every key: Line { is_merged(@piles, key, old self, other, @seen_by) }
  }

  // A pile's record goes exactly when it's only spent markers, which conflict with no other pile.
  claim if succeeds {
    whole = (old self).merged(other)
    every key: Line { @piles.has(key) == whole.needs_record(key) }
  }

  claim if succeeds {
    every key, _ in @piles { @needs_record(key) }
  }

  // Two drivers who changed a pile independently both keep their work, unless both deleted it.
  claim every key, held in old @piles {
    if succeeds
        and held is [ours]
        and other.versions_of(key) is [theirs]
        and not (old self).seen().covers(theirs.vector)
        and not other.seen().covers(ours.vector)
        and (ours.content is not :deleted or theirs.content is not :deleted) {
      @versions_of(key).has(ours) and @versions_of(key).has(theirs)
    }
  }

  // Values that were deleted or replaced here never come back, whatever the other side holds.
  claim every key, held in @piles {
    every version in held {
      if version.content is not :deleted and (old self).seen().covers(version.vector) {
        (old self).versions_of(key).has(version)
      }
    }
  }

  // Another machine is only known to have seen an edit if one of the two already knew that.
  claim if succeeds {
    @seen() == (old self).seen().joined(other.seen()) and every machine, seen in @seen_by {
      machine == @machine or seen == (old @seen_by)[machine].joined(other.seen_by[machine])
    }
  }

  if @mismatch(other) is some(mismatch) { fail mismatch }

  var merged = @merged(other)
  merged.drop_spent_markers()
  self = merged
}

// Returns this replica with all that `other` has seen, before any marker is dropped.
fn Replica.merged(self, other: Replica) -> Replica {
  proved require @mismatch(other) is none

  claim result.fleet == @fleet and result.machine == @machine
  claim result.history.extends(@history) and result.history.extends(other.history)
  claim every key: Line { is_merged(result.piles, key, self, other, result.seen_by) }
  claim every key: Line {
    every version: Version {
      result.versions_of(key).has(version) == is_current(version, key, self, other)
    }
  }

  claim result.seen() == @seen().joined(other.seen()) and every machine, seen in result.seen_by {
    machine == @machine or seen == @seen_by[machine].joined(other.seen_by[machine])
  }

  seen_by = @merged_seen_by(other)
  piles = @merged_piles(other)
  prove every key, held in piles {
    every version in held { seen_by[@machine].covers(version.vector) }
  } by {
    prove @versions_of(key).has(version) or other.versions_of(key).has(version)
    prove @seen().covers(version.vector) or other.seen().covers(version.vector)
    prove seen_by[@machine].covers(@seen()) and seen_by[@machine].covers(other.seen())
  }

  history = @history.joined(other.history)
  origins = @merged_origins(other)
  Replica { fleet: @fleet, machine: @machine, seen_by, piles, history, origins }
}

pub spec fn Replica.needs_record(self, key: Line) -> Bool {
  @is_disputed(key) or any version in @versions_of(key) { not is_spent(version, @seen_by) }
}

fn Replica.drop_spent_markers(edit self) {
  claim @seen_by == old @seen_by and @history == old @history
  claim every key: Line {
    @piles.get(key) == if (old self).needs_record(key) { (old @piles).get(key) } else { none }
  }

  // That ends no conflict, and starts none.
  claim every key: Line { @is_disputed(key) == (old self).is_disputed(key) }

  disputed = @disputed_keys()
  @piles.retain((key, held) => not can_forget(held, @seen_by) or disputed.has(key))
  @origins.retain((key, _) => @piles.has(key))
  prove every key, _ in @piles { @origins.get(key) == (old @origins).get(key) }
  prove every live, _ in @piles {
    every deleted, _ in @piles {
      @disputes(live, deleted) == (old self).disputes(live, deleted)
    }
  }

  prove every live: Line {
    every deleted: Line {
      @disputes(live, deleted) == (old self).disputes(live, deleted)
    }
  }
}

// One of the two replicas holds this version of the pile, and neither has moved past it.
pub spec fn is_current(version: Version, key: Str, first: Replica, second: Replica) -> Bool {
  (first.versions_of(key).has(version) or second.versions_of(key).has(version))
    and not has_moved_past(first, key, version)
    and not has_moved_past(second, key, version)
}

// The replica holds a later version, or has seen these values and no longer holds them.
spec fn has_moved_past(replica: Replica, key: Str, version: Version) -> Bool {
  held = replica.versions_of(key)
  (any later in held { later.vector.is_after(version.vector) })
    or (version.content is not :deleted
      and replica.seen_by[replica.machine].covers(version.vector)
      and not held.has(version))
}

// Every machine is known to have seen this marker, so only a conflict still needs it.
pub spec fn is_spent(version: Version, seen_by: [Vector]) -> Bool {
  version.content is :deleted and every seen in seen_by { seen.covers(version.vector) }
}

// `piles` has just the pile's current versions. It may have no record if they're all spent markers.
pub spec fn is_merged(
  piles: Map<Line, List<Version>>,
  key: Str,
  first: Replica,
  second: Replica,
  seen_by: [Vector],
) -> Bool {
  if piles.get(key) is some(held) {
    (every version: Version { held.has(version) == is_current(version, key, first, second) })
      and held.size > 0
  } else {
    every version: Version {
      if is_current(version, key, first, second) { is_spent(version, seen_by) }
    }
  }
}

// `piles` has just the pile's current versions, and no record of it if there are none.
spec fn has_current(
  piles: Map<Line, List<Version>>,
  key: Str,
  first: Replica,
  second: Replica,
) -> Bool {
  if piles.get(key) is some(held) {
    held.size > 0
      and every version: Version { held.has(version) == is_current(version, key, first, second) }
  } else {
    every version: Version { not is_current(version, key, first, second) }
  }
}

fn Replica.merged_piles(self, other: Replica) -> Map<Line, List<Version>> {
  claim every key: Line { has_current(result, key, self, other) }

  var piles = Map<Line, List<Version>>()
  keys = @piles.keys() + other.piles.keys().filter(key => not @piles.has(key))
  for at, key in keys {
    invariant every done: Line {
      if piles.has(done) or keys[..at].has(done) { has_current(piles, done, self, other) }
    }

    held = @merged_versions(other, key)
    if not held.is_empty() { piles[key] = held }
  }

  piles
}

fn Replica.merged_origins(self, other: Replica) -> Map<Line, Origin> {
  var origins = copy @origins
  for key, origin in other.origins {
    edit known = origins.get_or_insert(key, [])
    for id in origin { known.push_unique(id) }
  }

  origins
}

fn Replica.merged_seen_by(self, other: Replica) -> List<Vector> {
  List.filled_by(@seen_by.size, machine => {
    @seen_by[machine].joined(
      if machine == @machine { other.seen() } else { other.seen_by[machine] }
    )
  })
}

fn Replica.merged_versions(self, other: Replica, key: Str) -> List<Version> {
  claim every version: Version { result.has(version) == is_current(version, key, self, other) }

  merge(@versions_of(key), other.versions_of(key))
    .filter(version => not @has_discarded(key, version) and not other.has_discarded(key, version))
}

// A deleted pile that a sync may be putting back, and the machine that changed it.
pub data Suspect { machine_name: Text, key: Line }
pub Suspect is Ordered

// `name` is what the pile goes by after the sync.
pub data Warning { name: Line, suspect: Suspect }
pub Warning is Ordered

// `sender` brings `replica` a pile of which it has no record, with values that the machine wrote
// without having seen all that `replica` knows it to have seen.
pub spec fn Suspect.is_due(self, replica: Replica, sender: Replica) -> Bool {
  not replica.piles.has(@key) and any version in sender.versions_of(@key) {
    version.content is not :deleted
      and is_current(version, @key, replica, sender)
      and version.author < replica.fleet.names.size
      and replica.fleet.names[version.author] == @machine_name
      and not version.vector.covers(replica.seen_by[version.author])
  }
}

// Returns what a sync of the two replicas has to warn of, by pile and then by machine.
pub fn sync_warnings(first: Replica, second: Replica) -> List<Warning> {
  claim fails == (first.mismatch(second) is not none)
  claim if succeeds {
    every suspect: Suspect {
      (any warning in result { warning.suspect == suspect })
        == (suspect.is_due(first, second) or suspect.is_due(second, first))
    }
  }

  claim if succeeds {
    every warning in result {
      key = warning.suspect.key
      warning.name == pile_name(key, first.merged_versions(second, key))
    }
  }

  if first.mismatch(second) is some(mismatch) { fail mismatch }

  suspects = Set.of(first.suspects_from(second) + second.suspects_from(first)).keys()
  warnings = suspects.map(suspect => Warning {
    name: pile_name(suspect.key, first.merged_versions(second, suspect.key)),
    suspect,
  })

  warnings.sorted()
}

// A marker only goes once every machine is known to have seen it. So an edit that missed it has
// also missed something that its machine was known to have seen, which is all that's left to go by.
fn Replica.suspects_from(self, other: Replica) -> List<Suspect> {
  proved require @fleet == other.fleet

  claim every suspect: Suspect { result.has(suspect) == suspect.is_due(self, other) }

  var suspects = List<Suspect>()
  for key, held in other.piles {
    invariant every suspect: Suspect {
      suspects.has(suspect) == (not _rest.has(suspect.key) and suspect.is_due(self, other))
    }

    if @piles.has(key) { continue }

    unaware = held.filter(version => {
      version.content is not :deleted
        and not version.vector.covers(@seen_by[version.author])
        and @merged_versions(other, key).has(version)
    })

    suspects += unaware.map(version => Suspect { machine_name: @fleet.names[version.author], key })
  }

  suspects
}

// Rule 8. Once a replica has dropped a marker, values that were written without knowing of it can't
// put the pile back without a warning. That holds whatever was restored.
pub proof fn missed_deletion_is_warned_of(
  replica: Replica,
  sender: Replica,
  key: Line,
  marker: Version,
  values: Version,
) {
  require replica.fleet == sender.fleet
  require is_spent(marker, replica.seen_by) and not replica.piles.has(key)
  require values.content is not :deleted and is_current(values, key, replica, sender)

  claim values.vector.covers(marker.vector)
    or Suspect { machine_name: replica.fleet.names[values.author], key }.is_due(replica, sender)
}

// A warning names the right pile. Once either side has received the other, the pile that it's about
// is live there, and goes by the name that the warning gave.
pub proof fn warning_names_its_pile(
  first: Replica,
  second: Replica,
  synced: Replica,
  warning: Warning,
) {
  require first.mismatch(second) is none and sync_warnings(first, second).has(warning)
  require is_merged(synced.piles, warning.suspect.key, first, second, synced.seen_by)
    or is_merged(synced.piles, warning.suspect.key, second, first, synced.seen_by)

  claim not is_deleted(synced.versions_of(warning.suspect.key))
  claim if first.merged_versions(second, warning.suspect.key) returns _ {
    synced.name_of(warning.suspect.key) == warning.name
  }

  spec key = warning.suspect.key
  prove warning.suspect.is_due(first, second) or warning.suspect.is_due(second, first)
  prove not is_deleted(synced.versions_of(key))
  if synced.piles.get(key) is some(held) {
    same_versions_same_name(key, held, first.merged_versions(second, key))
  }
}
