// One machine's copy of the piles, as a plain value.
import bytes { Bytes }
import ./changes { Change }
import ./fleet { Fleet }
import ./history { History }
import ./piles { Line }
import ./version_vector { Vector }
import ./versions { Version, is_deleted, merge }

pub type Replica {
  pub readonly fleet: Fleet,
  pub readonly machine: Size,
  // For each machine, the edits that it's known to have made or received, even if they were since
  // replaced. This machine's own entry is exact, and the others may be out of date.
  pub readonly seen_by: List<Vector>,
  pub readonly piles: Map<Line, List<Version>>,
  history: History,
}
  claim @machine < @fleet.names.size and @seen_by.size == @fleet.names.size
  claim @history.by_machine.size == @fleet.names.size
  claim every seen in @seen_by { seen.counts.size == @fleet.names.size }

  // News that a machine has seen a marker always comes with all that it had edited by then. So a
  // marker can't go while an edit that conflicts with it is still on its way.
  claim every seen in @seen_by { @seen_by[@machine].covers(seen) }
  claim every _, held in @piles {
    every version in held {
      version.author < @fleet.names.size and @seen_by[@machine].covers(version.vector)
    }
  }

pub Replica is Bytes { is_saved = true }

pub fn Replica.new(take fleet: Fleet, machine: Size) -> Replica {
  require machine < fleet.names.size

  machines = fleet.names.size
  seen_by = List.filled(machines, Vector.zero(machines))
  Replica { fleet, machine, seen_by, piles: Map(), history: History(machines) }
}

pub fn Replica.seen(self) -> read Vector { @seen_by[@machine] }

pub fn Replica.machine_name(self) -> Str { @fleet.names[@machine] }

// Returns no versions if the replica has no record of the pile.
pub fn Replica.versions_of(self, name: Str) -> [Version] {
  if @piles.get(name) is some(held) { held } else { [] }
}

// Names a version by its machine and that machine's count of edits, as in "crane:7".
pub fn Replica.label(self, version: Version) -> Text {
  "{@fleet.names[version.author]}:{version.vector.counts[version.author]}"
}

// Makes the change as this machine's next edit.
pub fn Replica.apply(edit self, name: Line, change: Change) {
  claim if fails { identical(self, old self) }
  claim every other: Line {
    other == name or @piles.get(other) == (old @piles).get(other)
  }

  // The new version descends from all that it replaces, and no replica can have seen it yet.
  claim if succeeds { @seen() == (old self).seen().advanced(@machine) }
  claim if succeeds {
    match @versions_of(name) {
      [written] => written.vector == @seen()
        and every replaced in (old self).versions_of(name) { written.descends_from(replaced) }
      [] => @fleet.names.size == 1
      else => false
    }
  }

  content = change.applied_to(@versions_of(name))
  version = Version { author: @machine, vector: @seen().advanced(@machine), content }
  @seen_by[@machine] = version.vector
  @history.record(name, version)
  @piles[name] = [version]

  // A machine that's alone in its fleet has nobody to wait for.
  if can_forget(@piles[name], @seen_by) { @piles.swap_remove(name) }
}

// Returns true if the pile is deleted, and every machine is known to have seen that.
fn can_forget(held: [Version], seen_by: [Vector]) -> Bool {
  is_deleted(held) and held.all(marker => seen_by.all(seen => seen.covers(marker.vector)))
}

// A replica only loses its record of a pile by `can_forget`. So if it has seen a version of a pile
// that it has no record of, then that version was deleted, or is a marker that's no longer needed.
fn Replica.has_forgotten(self, name: Str, version: Version) -> Bool {
  not @piles.has(name) and @seen().covers(version.vector)
}

// Why two replicas can't be synced.
pub type Mismatch = other_fleet | same_machine | forked(machine_name: Text)

pub fn Replica.mismatch(self, other: Replica) -> Mismatch? {
  if @fleet != other.fleet { return :other_fleet }
  if @machine == other.machine { return :same_machine }
  :forked(@fleet.names[try @history.forked_machine(other.history)])
}

// Takes in all that `other` has seen. This is one direction of a sync, and is safe by itself.
pub fn Replica.receive(edit self, other: Replica) {
  claim if fails { identical(self, old self) }

  if @mismatch(other) is some(mismatch) { fail mismatch }

  seen_by = @merged_seen_by(other)
  var piles = Map<Line, List<Version>>()
  for name in @piles.keys() + other.piles.keys().filter(theirs => not @piles.has(theirs)) {
    held = @merged_versions(other, name)
    if not can_forget(held, seen_by) { piles[name] = held }
  }

  self = Replica { ..self, seen_by, piles, history: @history.joined(other.history) }
}

fn Replica.merged_seen_by(self, other: Replica) -> List<Vector> {
  List.filled_by(@seen_by.size, machine => {
    @seen_by[machine].joined(
      if machine == @machine { other.seen() } else { other.seen_by[machine] }
    )
  })
}

fn Replica.merged_versions(self, other: Replica, name: Str) -> List<Version> {
  merge(
    @versions_of(name).filter(version => not other.has_forgotten(name, version)),
    other.versions_of(name).filter(version => not @has_forgotten(name, version)),
  )
}
