// Takes in what another replica has seen.
part of replica

// Why two replicas can't be synced.
pub type Mismatch = other_fleet | same_machine | forked(machine_name: Text)

pub fn Replica.mismatch(self, other: Replica) -> Mismatch? {
  // Two machines of one fleet sync exactly when the edits that both count have the same checksums.
  claim (result is none)
    == (@fleet == other.fleet
      and @machine != other.machine
      and every machine in 0..@fleet.names.size { @history.agrees_with(other.history, machine) })

  if @fleet != other.fleet { return :other_fleet }
  if @machine == other.machine { return :same_machine }
  :forked(@fleet.names[try @history.forked_machine(other.history)])
}

// Takes in all that `other` has seen. This is one direction of a sync, and is safe by itself.
pub fn Replica.receive(edit self, other: Replica) {
  claim fails == ((old self).mismatch(other) is not none)
  claim if fails { identical(self, old self) }
  claim if succeeds { @history.extends(other.history) }

  // Exactly the current versions are kept, so none is lost and no old one comes back.
  claim if succeeds {
    every key: PileKey { is_merged(@piles, key, old self, other, @seen_by) }
  }

  // A pile's record goes exactly when it's only spent markers, which conflict with no other pile.
  claim if succeeds {
    whole = (old self).merged(other)
    every key: PileKey { @piles.has(key) == whole.needs_record(key) }
  }

  claim if succeeds {
    every key, _ in @piles { @needs_record(key) }
  }

  // Two drivers who changed a pile independently both keep their work, unless both deleted it.
  claim every key, held in old @piles {
    if succeeds
        and held is [ours]
        and other.versions_of(key) is [theirs]
        and not (old self).seen().covers(theirs.vector)
        and not other.seen().covers(ours.vector)
        and (ours.content is not :deleted or theirs.content is not :deleted) {
      @versions_of(key).has(ours) and @versions_of(key).has(theirs)
    }
  }

  // Values that were deleted or replaced here never come back, whatever the other side holds.
  claim every key, held in @piles {
    every version in held {
      if version.content is not :deleted and (old self).seen().covers(version.vector) {
        (old self).versions_of(key).has(version)
      }
    }
  }

  // Another machine is only known to have seen an edit if one of the two already knew that.
  claim if succeeds {
    @seen() == (old self).seen().joined(other.seen()) and every machine, seen in @seen_by {
      machine == @machine or seen == (old @seen_by)[machine].joined(other.seen_by[machine])
    }
  }

  if @mismatch(other) is some(mismatch) { fail mismatch }

  var merged = @merged(other)
  merged.drop_spent_markers()
  self = merged
}

// Returns this replica with all that `other` has seen, before any marker is dropped.
fn Replica.merged(self, other: Replica) -> Replica {
  proved require @mismatch(other) is none

  claim result.fleet == @fleet and result.machine == @machine
  claim result.history.extends(@history) and result.history.extends(other.history)
  claim every key: PileKey { has_current(result.piles, key, self, other) }
  claim every key: PileKey {
    every version: Version {
      result.versions_of(key).has(version) == is_current(version, key, self, other)
    }
  }

  claim result.seen() == @seen().joined(other.seen()) and every machine, seen in result.seen_by {
    machine == @machine or seen == @seen_by[machine].joined(other.seen_by[machine])
  }

  seen_by = @merged_seen_by(other)
  piles = @merged_piles(other)
  prove every key, held in piles {
    every version in held { seen_by[@machine].covers(version.vector) }
  } by {
    prove @versions_of(key).has(version) or other.versions_of(key).has(version)
    prove @seen().covers(version.vector) or other.seen().covers(version.vector)
    prove seen_by[@machine].covers(@seen()) and seen_by[@machine].covers(other.seen())
  }

  history = @history.joined(other.history)
  origins = @merged_origins(other)
  Replica { fleet: @fleet, machine: @machine, seen_by, piles, history, origins }
}

// One of the two replicas holds this version of the pile, and neither has moved past it.
pub spec fn is_current(version: Version, key: PileKey, first: Replica, second: Replica) -> Bool {
  (first.versions_of(key).has(version) or second.versions_of(key).has(version))
    and not has_moved_past(first, key, version)
    and not has_moved_past(second, key, version)
}

// The replica holds a later version, or has seen these values and no longer holds them.
spec fn has_moved_past(replica: Replica, key: PileKey, version: Version) -> Bool {
  held = replica.versions_of(key)
  (any later in held { later.vector.is_after(version.vector) })
    or (version.content is not :deleted
      and replica.seen_by[replica.machine].covers(version.vector)
      and not held.has(version))
}

// `piles` has just the pile's current versions, and no record of it if there are none.
spec fn has_current(
  piles: Map<PileKey, List<Version>>,
  key: PileKey,
  first: Replica,
  second: Replica,
) -> Bool {
  if piles.get(key) is some(held) {
    held.size > 0
      and every version: Version { held.has(version) == is_current(version, key, first, second) }
  } else {
    every version: Version { not is_current(version, key, first, second) }
  }
}

// Once markers have been dropped, a pile may also have no record because they were all spent.
pub spec fn is_merged(
  piles: Map<PileKey, List<Version>>,
  key: PileKey,
  first: Replica,
  second: Replica,
  seen_by: [Vector],
) -> Bool {
  has_current(piles, key, first, second)
    or (not piles.has(key) and every version: Version {
      if is_current(version, key, first, second) { is_spent(version, seen_by) }
    })
}

fn Replica.merged_piles(self, other: Replica) -> Map<PileKey, List<Version>> {
  claim every key: PileKey { has_current(result, key, self, other) }

  var piles = Map<PileKey, List<Version>>()
  keys = @piles.keys() + other.piles.keys().filter(key => not @piles.has(key))
  for at, key in keys {
    invariant every done: PileKey {
      if piles.has(done) or keys[..at].has(done) { has_current(piles, done, self, other) }
    }

    held = @merged_versions(other, key)
    if not held.is_empty() { piles[key] = held }
  }

  piles
}

fn Replica.merged_origins(self, other: Replica) -> Map<PileKey, Origin> {
  var origins = copy @origins
  for key, origin in other.origins {
    edit known = origins.get_or_insert(key, [])
    for id in origin { known.push_unique(id) }
  }

  origins
}

fn Replica.merged_seen_by(self, other: Replica) -> List<Vector> {
  List.filled_by(@seen_by.size, machine => {
    @seen_by[machine].joined(
      if machine == @machine { other.seen() } else { other.seen_by[machine] }
    )
  })
}

// Returns the versions that the pile has once the two have synced, before any marker is dropped.
pub fn Replica.merged_versions(self, other: Replica, key: PileKey) -> List<Version> {
  claim every version: Version { result.has(version) == is_current(version, key, self, other) }

  merge(@versions_of(key), other.versions_of(key))
    .filter(version => not @has_discarded(key, version) and not other.has_discarded(key, version))
}

// If a replica has seen a pile's values and no longer holds them, they were replaced or deleted.
//
// That isn't so of a marker, which may have gone by `can_forget`. If it turns up again, it goes for
// the same reason, unless it's part of a conflict that a restored replica had lost sight of.
fn Replica.has_discarded(self, key: PileKey, version: Version) -> Bool {
  version.content is not :deleted
    and @seen().covers(version.vector)
    and not @versions_of(key).has(version)
}
