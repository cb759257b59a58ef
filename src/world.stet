// Proves the rules that are about a whole fleet. The command doesn't use this module.
//
// A World has one real Replica for each machine, in a fleet of any size. It starts empty, and only
// changes by the real `write` and `receive`, so its claims hold after any series of those. A sync
// is three receives, and one that's cut off is fewer. No replica is ever restored or made again.
part proofs/counts, proofs/held, proofs/counted

import ./fleet { Fleet }
import ./loads { Load }
import ./piles { Line, PileKey }
import ./replica { Replica, is_current, is_merged, is_spent }
import ./versions {
  Content, Version, are_loads_on_one_entry, can_replace, is_conflict, is_counted, is_deleted,
  loads_of,
}
import ./warnings { Suspect }

pub type World {
  pub readonly replicas: List<Replica>,
  // The pile that the claims follow. It can have any key, so they hold of every pile.
  pub readonly pile: PileKey,
  // Every version of that pile that a driver has ever written, markers too.
  pub readonly written: List<Version>,
  // The machines whose last sync left the pile deleted, and in conflict with another pile.
  pub readonly disputed_on: Set<Size>,
}
  claim is_fleet(@replicas)

  // What one machine believes of another is true.
  claim every first in @replicas {
    every second in @replicas { is_right_about(first, second) }
  }

  claim every replica in @replicas { orders(replica, @written) }
  claim has_distinct_vectors(@written)
  claim every replica in @replicas { holds_latest(replica, @pile, @written) }
  claim every replica in @replicas {
    @disputed_on.has(replica.machine) or not has_spent_record(replica, @pile)
  }

  claim has_distinct_numbers(@written)
  claim every version in @written { carries_its_loads(version, @written) }

pub fn World.new(fleet: Fleet, take pile: PileKey) -> World {
  replicas = List.filled_by(fleet.names.size, machine => Replica.new(fleet, machine))
  World { replicas, pile, written: [], disputed_on: Set() }
}

// A machine edits any pile, and may give it a new name. A driver's change is one or more of these.
pub fn World.write(edit self, machine: Size, key: PileKey, content: Content, name: Line? = none) {
  require machine < @replicas.size
  proved require can_replace(content, @replicas[machine].versions_of(key))

  claim if key == @pile {
    @written.last() is some(made)
      and @written == old @written + [made]
      and made.content == content
      and made.vector == @replicas[machine].seen()
  } else {
    @written == old @written
  }

  var replica = copy @replicas[machine]
  replica.write(key, content, name)
  version = written_by(replica, key)
  proof change_keeps_counts(@replicas, @written, machine, replica, version)
  proof if key == @pile {
    change_holds_latest(replica, @pile, @written, version)
    change_keeps_numbers(@replicas[machine], @written, version)
    change_carries_loads(@replicas[machine], @pile, @written, version)
    prove every other in @replicas {
      other.machine == machine or holds_latest(other, @pile, @written + [version])
    } by {
      if other.machine != machine { unseen_changes_nothing(other, @pile, @written, version) }
    }
  } else {
    other_pile_changes_nothing(replica, @replicas[machine], @pile, @written)
  }

  if key == @pile { @written.push(version) }
  @replicas[machine] = replica
}

// Returns the version that was just written. A machine that's alone drops a marker at once.
fn written_by(replica: Replica, key: PileKey) -> Version {
  replica.versions_of(key).first()
    else Version { author: replica.machine, vector: replica.seen(), content: :deleted }
}

// One machine's replica reaches another.
pub fn World.send(edit self, from: Size, to: Size) {
  require from < @replicas.size and to < @replicas.size and from != to

  // It's never refused.
  claim succeeds and @replicas[to].seen().covers(@replicas[from].seen())

  var replica = copy @replicas[to]
  proof never_forked(@replicas, from, to)
  replica.receive(@replicas[from])
  proof send_keeps_counts(@replicas, @written, from, to, replica)
  proof merge_holds_latest(replica, @replicas[to], @replicas[from], @pile, @written)

  if replica.disputed_keys().has(@pile) {
    @disputed_on.add(to)
  } else {
    @disputed_on.swap_remove(to)
  }

  @replicas[to] = replica
}

pub fn World.held_by(self, machine: Size) -> [Version] {
  require machine < @replicas.size

  @replicas[machine].versions_of(@pile)
}

spec fn has_seen(replica: Replica, version: Version) -> Bool {
  replica.seen_by[replica.machine].covers(version.vector)
}

// The replica still has a record of the pile, though every machine is known to have it as deleted.
spec fn has_spent_record(replica: Replica, pile: PileKey) -> Bool {
  replica.piles.get(pile) is some(held)
    and every marker in held { is_spent(marker, replica.seen_by) }
}

// The replica has seen this version of the pile, and none whose author had seen it too.
spec fn is_latest(version: Version, replica: Replica, written: [Version]) -> Bool {
  written.has(version) and has_seen(replica, version) and every other in written {
    not (has_seen(replica, other) and other.vector.is_after(version.vector))
  }
}

// Rule 2. Two changes that a machine has seen, and that nobody has built on as far as it knows, are
// both there as a conflict, unless both are deletions, or both are loads on one entry.
pub proof fn independent_changes_conflict(
  world: World,
  machine: Size,
  first: Version,
  second: Version,
) {
  require machine < world.replicas.size
  require is_latest(first, world.replicas[machine], world.written) and first.content is not :deleted
  require is_latest(second, world.replicas[machine], world.written)

  claim world.held_by(machine).has(first) and world.held_by(machine).has(second)
  claim first == second
    or are_loads_on_one_entry(first, second)
    or is_conflict(world.held_by(machine))

  latest_is_held(world.replicas[machine], world.pile, world.written, first)
}

// Rule 3. A machine that has seen a deletion, or any other change, holds nothing that came before
// it. A replica never loses count of an edit, so that stays true after the marker has gone.
pub proof fn nothing_comes_back(world: World, machine: Size, change: Version) {
  require machine < world.replicas.size
  require world.written.has(change) and has_seen(world.replicas[machine], change)

  claim every version in world.held_by(machine) {
    world.written.has(version) and not change.vector.is_after(version.vector)
  }
}

// Rule 4. A machine has only dropped a pile if every machine really has seen what it dropped, and
// no edit that conflicts with that exists anywhere.
pub proof fn marker_stays(world: World, machine: Size, dropped: Version) {
  require machine < world.replicas.size and world.held_by(machine).is_empty()
  require world.written.has(dropped) and has_seen(world.replicas[machine], dropped)

  claim every replica in world.replicas { has_seen(replica, dropped) } by {
    prove is_right_about(world.replicas[machine], replica)
  }

  claim every version in world.written {
    has_seen(world.replicas[machine], version) or version.vector.is_after(dropped.vector)
  }

  prove every seen in world.replicas[machine].seen_by { seen.covers(dropped.vector) }
}

// Rule 4 again. A deleted pile only has a record while some machine isn't known to have seen it, or
// if the last sync left it in conflict with another pile.
pub proof fn marker_goes(world: World, machine: Size) {
  require machine < world.replicas.size and is_deleted(world.held_by(machine))
  require every marker in world.held_by(machine) {
    every seen in world.replicas[machine].seen_by { seen.covers(marker.vector) }
  }

  claim world.disputed_on.has(machine) or not world.replicas[machine].piles.has(world.pile)
}

// Rule 6. If two machines have seen the same edits of a pile, it's deleted on both, or else both
// hold the same versions.
pub proof fn same_edits_same_pile(world: World, first: Size, second: Size) {
  require first < world.replicas.size and second < world.replicas.size
  require every version in world.written {
    has_seen(world.replicas[first], version) == has_seen(world.replicas[second], version)
  }

  claim is_deleted(world.held_by(first)) == is_deleted(world.held_by(second))
  claim is_deleted(world.held_by(first)) or every version: Version {
    world.held_by(first).has(version) == world.held_by(second).has(version)
  }

  held_is_shared(world.replicas[first], world.replicas[second], world.pile, world.written)
  held_is_shared(world.replicas[second], world.replicas[first], world.pile, world.written)
}

// Rule 8. With no replica restored, copied or made again, no sync has anything to warn of.
pub proof fn never_warns(world: World, from: Size, to: Size, suspect: Suspect) {
  require from < world.replicas.size and to < world.replicas.size and suspect.key == world.pile

  claim not suspect.is_due(world.replicas[to], world.replicas[from])
}

// `version` is the edit that recorded this load.
spec fn records(version: Version, load: Load) -> Bool {
  version.content is :loaded(loading)
    and load.machine == version.author
    and version.vector.counts.get(version.author) == load.number
    and load.movement == loading.movement
}

// Rule 9. A load that has reached a machine counts there, on the entry that it was made on, until
// the machine gets an entry or a deletion whose driver had that load.
pub proof fn load_counts_until_replaced(world: World, machine: Size, made: Version, load: Load) {
  require machine < world.replicas.size
  require world.written.has(made)
    and records(made, load)
    and has_seen(world.replicas[machine], made)
  require every other in world.written {
    other.content is :loaded(_)
      or not (has_seen(world.replicas[machine], other) and other.vector.is_after(made.vector))
  }

  claim any latest in world.held_by(machine) {
    are_loads_on_one_entry(latest, made) and loads_of(latest).has(load)
  }

  spec replica = world.replicas[machine]
  prove is_accounted_for(made, replica, world.pile, world.written)
  prove replica.piles.has(world.pile)
  if world.held_by(machine).first_where(held => held.vector.covers(made.vector)) is some(latest) {
    prove world.written.has(latest) and has_seen(replica, latest)
    prove latest.content is :loaded(_)
    prove carries_its_loads(latest, world.written)
    prove are_loads_on_one_entry(latest, made)
  }
}

// Rule 9. Whatever counts in a version is a load that a driver made on its entry. It isn't in that
// entry's volume as well, and the version knows of no entry or deletion that replaced it.
pub proof fn only_its_own_loads_count(world: World, machine: Size, latest: Version, load: Load) {
  require machine < world.replicas.size
  require world.held_by(machine).has(latest) and loads_of(latest).has(load)

  claim any made in world.written {
    records(made, load)
      and are_loads_on_one_entry(made, latest)
      and latest.vector.covers(made.vector)
      and every other in world.written {
        other.content is :loaded(_)
          or not (latest.vector.covers(other.vector) and other.vector.covers(made.vector))
      }
  }

  prove world.written.has(latest) and carries_its_loads(latest, world.written)

  if world.written.first_where(made => is_source_of(made, load, latest)) is some(made) {
    prove carries_its_loads(made, world.written)
  }
}

// Rule 9. Two loads are never taken for one, even if they have the same volume.
pub proof fn loads_stay_apart(world: World, first: Version, second: Version, load: Load) {
  require world.written.has(first) and world.written.has(second)
  require records(first, load) and records(second, load)

  claim first == second
}
