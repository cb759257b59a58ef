// Makes a driver's change to the pile that has the name that the driver gave.
import ./changes { Change, Refusal, only_tally }
import ./listing { Listing, is_free, is_listed, is_only_one }
import ./piles { Line, PileKey }
import ./replica { Replica }
import ./versions { Content, Version, is_conflict, is_deleted, net_liters }

// Makes the change to the pile that has this name, and returns its key.
pub fn apply(edit replica: Replica, name: Line, change: Change) -> PileKey {
  claim if fails { identical(replica, old replica) }

  // A free name only takes an add, which makes a pile of its own.
  claim if is_free(old replica, name) {
    succeeds == (change is :add(_))
      and if succeeds {
        not (old replica).piles.has(result) and is_changed(replica, old replica, result, change)
      }
  }

  // A pile with a name of its own takes what its state allows, but no other pile's name.
  claim every key: PileKey {
    if is_only_one(old replica, key, name) {
      succeeds
          == (change.is_allowed((old replica).versions_of(key))
            and not wants_used_name(old replica, change))
        and if succeeds {
          result == key and is_changed(replica, old replica, key, change)
        }
    }
  }

  // Piles that share a name only take a resolution that names every version of them all.
  claim every key: PileKey {
    if succeeds and is_listed(old replica, key, name) and not is_only_one(old replica, key, name) {
      is_settled(replica, old replica, key, result, change)
    }
  }

  // Nothing is touched that isn't listed under the name, so an add leaves every marker alone.
  claim if succeeds {
    is_free(old replica, name) or is_listed(old replica, result, name)
  }

  claim every key: PileKey {
    if succeeds and key != result and not is_listed(old replica, key, name) {
      replica.piles.get(key) == (old replica).piles.get(key)
    }
  }

  claim if succeeds {
    every version in replica.versions_of(result) {
      can_name(old replica, name, change, version.name(result))
    }
  }

  // Rule 11. A rename changes none of the pile's values, and frees the old name. Only that pile has
  // the new one.
  claim if succeeds and change is :rename(new_name) {
    has_same_values(replica.versions_of(result), (old replica).versions_of(result))
      and is_only_one(replica, result, new_name)
      and is_free(replica, name)
  }

  // A conflict ends only by a resolution that names each of its versions.
  claim every key, held in (old replica).piles {
    every version in held {
      not is_conflict(held)
        or replica.versions_of(key).has(version)
        or (change is :resolve(choice) and (choice.kept.has(version) or choice.drops(version)))
    }
  }

  // The pile isn't deleted unless the driver asks for that.
  claim if succeeds and is_deleted(replica.versions_of(result)) {
    change is :delete or (change is :resolve(choice) and is_deleted(choice.kept))
  }

  listing = Listing(replica)
  keys = listing.listed_keys(name)
  if keys.size > 1 {
    (kept, content) = keep_one(replica, keys, change)
    settle(edit replica, keys, kept, content, name_after(listing, kept, name, change))
    return kept
  }

  key = keys.first() else replica.new_key()
  if change is :rename(new_name) and not listing.listed_keys(new_name).is_empty() {
    _ = only_tally(replica.versions_of(key))  // If both names are at fault, the old one is given.
    fail Refusal.exists
  }

  content = change.applied_to(replica.versions_of(key))
  replica.write(key, content, name_after(listing, key, name, change))
  key
}

spec fn wants_used_name(replica: Replica, change: Change) -> Bool {
  change is :rename(new_name) and not is_free(replica, new_name)
}

// The pile has just what the change asked for, as one edit by this machine.
spec fn is_changed(now: Replica, was: Replica, key: PileKey, change: Change) -> Bool {
  now.seen() == was.seen().advanced(was.machine) and holds_result(now, was, key, change)
}

spec fn holds_result(now: Replica, was: Replica, key: PileKey, change: Change) -> Bool {
  match now.versions_of(key) {
    [written] => change.asks_for(written.content, was.versions_of(key))
    [] => change.asks_for(:deleted, was.versions_of(key))
    else => false
  }
}

// The resolution names each version of the pile `key`. That now has what was kept, if it's the pile
// `kept`, and is otherwise deleted.
spec fn is_settled(
  now: Replica,
  was: Replica,
  key: PileKey,
  kept: PileKey,
  change: Change,
) -> Bool {
  :resolve(choice) = change else return false
  (every version in was.versions_of(key) { choice.kept.has(version) != choice.drops(version) })
    and if key == kept {
      (any version in choice.kept { was.versions_of(key).has(version) })
        and holds_result(now, was, key, change)
    } else {
      is_deleted(now.versions_of(key))
    }
}

// `now` is a new entry, with the location, the species and the whole sum that `was` had.
spec fn has_same_values(now: [Version], was: [Version]) -> Bool {
  now is [written] and written.content is :pile(values) and every version in was {
    version.entry() is some(entry)
      and values.location == entry.pile.location
      and values.species == entry.pile.species
      and values.volume.units == entry.pile.volume.units + net_liters(was)
  }
}

spec fn keeps_values(change: Change) -> Bool {
  change is :resolve(choice) and not is_deleted(choice.kept)
}

// A rename gives the pile the name that was asked for, and a resolution that keeps values may give
// it one that was free. Otherwise it keeps its name.
spec fn can_name(replica: Replica, name: Str, change: Change, given: Str) -> Bool {
  if change is :rename(new_name) { return given == new_name }
  given == name or (keeps_values(change) and is_free(replica, given))
}

// Piles that share a name are one conflict, whose resolution keeps a version of one of them.
// Returns that pile's key and its new content.
fn keep_one(replica: Replica, keys: [PileKey], change: Change) -> (PileKey, Content) {
  claim if succeeds {
    (kept, content) = result
    change is :resolve(choice)
      and keys.has(kept)
      and (any version in choice.kept { replica.versions_of(kept).has(version) })
      and change.asks_for(content, replica.versions_of(kept))
      and every key in keys {
        every version in replica.versions_of(key) {
          choice.kept.has(version) != choice.drops(version)
        }
      }
  }

  if change is :add(_) { fail Refusal.exists }
  :resolve(resolution) = change else fail Refusal.in_conflict

  // This refuses a resolution that doesn't name every version of them all.
  content = change.applied_to(versions_of(replica, keys))
  kept = keys.first_where(key => replica.versions_of(key).has(resolution.kept[0]))
    else panic("a resolution keeps one of the versions")

  (kept, content)
}

fn versions_of(replica: Replica, keys: [PileKey]) -> List<Version> {
  claim every version: Version {
    result.has(version) == any key in keys { replica.versions_of(key).has(version) }
  }

  keys.flat_map(key => copy replica.versions_of(key))
}

// Deletes all of the piles but the kept one. That needs an edit too, even if it stays the same, or
// two drivers who kept different piles would lose both.
fn settle(edit replica: Replica, keys: [PileKey], kept: PileKey, content: Content, name: Line) {
  proved require content is not :loaded(_)

  claim match replica.versions_of(kept) {
    [written] => written.content == content and written.name(kept) == name
    [] => content is :deleted
    else => false
  }

  claim every key in keys { key == kept or is_deleted(replica.versions_of(key)) }
  claim every key: PileKey {
    key == kept or keys.has(key) or replica.piles.get(key) == (old replica).piles.get(key)
  }

  replica.write(kept, content, name)
  spec settled = replica
  for at, key in keys {
    invariant every other: PileKey {
      if other != kept and keys[..at].has(other) {
        is_deleted(replica.versions_of(other))
      } else {
        replica.piles.get(other) == settled.piles.get(other)
      }
    }

    if key != kept { replica.write(key, :deleted) }
  }
}

// A resolution that keeps values gives the pile their name, unless that's another pile's by now.
fn name_after(listing: Listing, key: PileKey, name: Line, change: Change) -> Line {
  claim can_name(listing.replica, name, change, result)

  if change is :rename(new_name) { return new_name }

  :resolve(resolution) = change else return name
  kept = resolution.kept.first() else return name
  if kept.content is :deleted { return name }
  if listing.listed_keys(kept.name(key)).is_empty() { kept.name(key) } else { name }
}
