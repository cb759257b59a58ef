// Finds the piles that a sync may be bringing back after they were deleted (rule 8).
import ./piles { PileKey }
import ./replica { Replica, is_current, is_merged, is_spent }
import ./versions { Version, is_deleted, pile_name, same_versions_same_name }

// A deleted pile that a sync may be putting back, and the machine that changed it.
pub data Suspect { machine_name: Text, key: PileKey }
pub Suspect is Ordered

// `name` is what the pile goes by after the sync.
pub data Warning { name: Text, suspect: Suspect }
pub Warning is Ordered

// `sender` brings `replica` a pile of which it has no record, with values that the machine wrote
// without having seen all that `replica` knows it to have seen.
pub spec fn Suspect.is_due(self, replica: Replica, sender: Replica) -> Bool {
  not replica.piles.has(@key) and any version in sender.versions_of(@key) {
    version.content is not :deleted
      and is_current(version, @key, replica, sender)
      and version.author < replica.fleet.names.size
      and replica.fleet.names[version.author] == @machine_name
      and not version.vector.covers(replica.seen_by[version.author])
  }
}

// Returns what a sync of the two replicas has to warn of, by pile and then by machine.
pub fn sync_warnings(first: Replica, second: Replica) -> List<Warning> {
  claim fails == (first.mismatch(second) is not none)
  claim if succeeds {
    every suspect: Suspect {
      (any warning in result { warning.suspect == suspect })
        == (suspect.is_due(first, second) or suspect.is_due(second, first))
    }
  }

  claim if succeeds {
    every warning in result {
      key = warning.suspect.key
      warning.name == pile_name(key, first.merged_versions(second, key))
    }
  }

  if first.mismatch(second) is some(mismatch) { fail mismatch }

  suspects = Set.of(suspects_sent_to(first, second) + suspects_sent_to(second, first)).keys()
  warnings = suspects.map(suspect => Warning {
    name: pile_name(suspect.key, first.merged_versions(second, suspect.key)),
    suspect,
  })

  warnings.sorted()
}

// A marker only goes once every machine is known to have seen it. So an edit that missed it has
// also missed something that its machine was known to have seen, which is all that's left to go by.
fn suspects_sent_to(replica: Replica, sender: Replica) -> List<Suspect> {
  proved require replica.fleet == sender.fleet

  claim every suspect: Suspect { result.has(suspect) == suspect.is_due(replica, sender) }

  var suspects = List<Suspect>()
  for key, held in sender.piles {
    invariant every suspect: Suspect {
      suspects.has(suspect) == (not _rest.has(suspect.key) and suspect.is_due(replica, sender))
    }

    if replica.piles.has(key) { continue }

    unaware = held.filter(version => {
      version.content is not :deleted
        and not version.vector.covers(replica.seen_by[version.author])
        and replica.merged_versions(sender, key).has(version)
    })

    suspects += unaware.map(version => Suspect {
      machine_name: replica.fleet.names[version.author],
      key,
    })
  }

  suspects
}

// Rule 8. Once a replica has dropped a marker, values that were written without knowing of it can't
// put the pile back without a warning. That holds whatever was restored.
pub proof fn missed_deletion_is_warned_of(
  replica: Replica,
  sender: Replica,
  key: PileKey,
  marker: Version,
  values: Version,
) {
  require replica.fleet == sender.fleet
  require is_spent(marker, replica.seen_by) and not replica.piles.has(key)
  require values.content is not :deleted and is_current(values, key, replica, sender)

  claim values.vector.covers(marker.vector)
    or Suspect { machine_name: replica.fleet.names[values.author], key }.is_due(replica, sender)
}

// A warning names the right pile. Once either side has received the other, the pile that it's about
// is live there, and goes by the name that the warning gave.
pub proof fn warning_names_its_pile(
  first: Replica,
  second: Replica,
  synced: Replica,
  warning: Warning,
) {
  require first.mismatch(second) is none and sync_warnings(first, second).has(warning)
  require is_merged(synced.piles, warning.suspect.key, first, second, synced.seen_by)
    or is_merged(synced.piles, warning.suspect.key, second, first, synced.seen_by)

  claim not is_deleted(synced.versions_of(warning.suspect.key))
  claim if first.merged_versions(second, warning.suspect.key) returns _ {
    synced.name_of(warning.suspect.key) == warning.name
  }

  spec key = warning.suspect.key
  prove warning.suspect.is_due(first, second) or warning.suspect.is_due(second, first)
  prove not is_deleted(synced.versions_of(key))
  if synced.piles.get(key) is some(held) {
    same_versions_same_name(key, held, first.merged_versions(second, key))
  }
}
