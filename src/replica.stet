// One machine's copy of the piles, as a plain value. This file has what's saved, and its parts have
// all that can change it.
part replica/writing, replica/merging, replica/markers, replica/disputes

import bytes { Bytes }
import ./edit_ids { EditId }
import ./fleet { Fleet }
import ./history { History, checksum }
import ./origins { Origin, earliest_edits, knew_of }
import ./piles { Line, PileKey }
import ./version_vector { Vector }
import ./versions { Content, Version, can_replace, is_deleted, merge, next_naming, pile_name }

pub type Replica {
  pub readonly fleet: Fleet,
  pub readonly machine: Size,
  // For each machine, the edits that it's known to have made or received, even if they were since
  // replaced. This machine's own entry is exact, and the others may be out of date.
  pub readonly seen_by: List<Vector>,
  // Each pile's latest versions.
  pub readonly piles: Map<PileKey, List<Version>>,
  pub readonly history: History,
  // Where each pile began, by its key. A pile has none while only earlier releases have changed it.
  // This isn't kept in the versions, so that a change has the same checksum in every release.
  pub readonly origins: Map<PileKey, Origin> = Map(),
}
  claim @machine < @fleet.names.size and @seen_by.size == @fleet.names.size
  claim @history.by_machine.size == @fleet.names.size
  claim every seen in @seen_by { seen.counts.size == @fleet.names.size }

  // News that a machine has seen a marker always comes with all that it had edited by then. So a
  // marker can't go while an edit that conflicts with it is still on its way.
  claim every seen in @seen_by { @seen_by[@machine].covers(seen) }
  claim every _, held in @piles {
    every version in held {
      version.author < @fleet.names.size and @seen_by[@machine].covers(version.vector)
    }
  }

  // There's one checksum for each edit that the replica has seen.
  claim every machine, checksums in @history.by_machine {
    checksums.size == @seen_by[@machine].counts[machine]
  }

  claim every method { @history.extends(old @history) }

  // A replica stays with its machine, and never loses count of an edit.
  claim every method {
    @fleet == old @fleet and @machine == old @machine and @seen().covers((old self).seen())
  }

pub Replica is Bytes { is_saved = true }

pub fn Replica.new(take fleet: Fleet, machine: Size) -> Replica {
  require machine < fleet.names.size

  machines = fleet.names.size
  seen_by = List.filled(machines, Vector.zero(machines))
  Replica { fleet, machine, seen_by, piles: Map(), history: History(machines) }
}

pub fn Replica.seen(self) -> read Vector { @seen_by[@machine] }

pub fn Replica.machine_name(self) -> Str { @fleet.names[@machine] }

// Returns no versions if the replica has no record of the pile.
pub fn Replica.versions_of(self, key: PileKey) -> [Version] {
  if @piles.get(key) is some(held) { held } else { [] }
}

pub fn Replica.name_of(self, key: PileKey) -> Str { pile_name(key, @versions_of(key)) }
