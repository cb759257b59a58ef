// One machine's copy of the piles, as a plain value.
import bytes { Bytes }
import ./changes { Change }
import ./fleet { Fleet }
import ./piles { Line }
import ./version_vector { Vector }
import ./versions { Version, merge }

pub type Replica {
  pub readonly fleet: Fleet,
  pub readonly machine: Size,
  // All the edits that this replica has made or received, even those that were since replaced.
  pub readonly seen: Vector,
  pub readonly piles: Map<Line, List<Version>>,
}
  claim @machine < @fleet.names.size and @seen.counts.size == @fleet.names.size
  claim every _, held in @piles {
    every version in held {
      version.author < @fleet.names.size and @seen.covers(version.vector)
    }
  }

pub Replica is Bytes { is_saved = true }

pub fn Replica.new(take fleet: Fleet, machine: Size) -> Replica {
  require machine < fleet.names.size

  seen = Vector.zero(fleet.names.size)
  Replica { fleet, machine, seen, piles: Map() }
}

pub fn Replica.machine_name(self) -> Str { @fleet.names[@machine] }

// Returns no versions if the replica has no record of the pile.
pub fn Replica.versions_of(self, name: Str) -> [Version] {
  if @piles.get(name) is some(held) { held } else { [] }
}

// Names a version by its machine and that machine's count of edits, as in "crane:7".
pub fn Replica.label(self, version: Version) -> Text {
  "{@fleet.names[version.author]}:{version.vector.counts[version.author]}"
}

// Makes the change as this machine's next edit.
pub fn Replica.apply(edit self, name: Line, change: Change) {
  claim if fails { identical(self, old self) }
  claim every other: Line {
    other == name or @piles.get(other) == (old @piles).get(other)
  }

  // The new version descends from all that it replaces, and no replica can have seen it yet.
  claim if succeeds {
    @versions_of(name) is [written]
      and written.vector == (old @seen).advanced(@machine)
      and every replaced in (old self).versions_of(name) { written.descends_from(replaced) }
  }

  content = change.applied_to(@versions_of(name))
  @seen = @seen.advanced(@machine)
  @piles[name] = [Version { author: @machine, vector: @seen, content }]
}

// Why two replicas can't be synced.
pub type Mismatch = other_fleet | same_machine

pub fn Replica.mismatch(self, other: Replica) -> Mismatch? {
  if @fleet != other.fleet { return :other_fleet }
  if @machine == other.machine { return :same_machine }
  none
}

// Takes in all that `other` has seen. This is one direction of a sync, and is safe by itself.
pub fn Replica.receive(edit self, other: Replica) {
  claim if fails { identical(self, old self) }

  if @mismatch(other) is some(mismatch) { fail mismatch }

  @seen = @seen.joined(other.seen)
  for name, theirs in other.piles { @piles[name] = merge(@versions_of(name), theirs) }
}
