// Finds piles by the names that drivers know them by, and changes them.
//
// A replica files a pile under a key that outlasts any rename. No driver can give a pile a name
// that's in use, but a sync can bring together two piles that got one name independently.
import ./changes { Change, Refusal, only_tally }
import ./piles { Line }
import ./replica { Replica }
import ./versions { Version, is_conflict, is_deleted, net_liters, pile_name }

// The pile with this key goes by this name. It's live, or else conflicts with one that is.
pub spec fn is_listed(replica: Replica, key: Line, name: Str) -> Bool {
  (not is_deleted(replica.versions_of(key)) or replica.is_disputed(key))
    and replica.name_of(key) == name
}

spec fn is_free(replica: Replica, name: Str) -> Bool {
  every key: Line { not is_listed(replica, key, name) }
}

spec fn is_only_one(replica: Replica, key: Line, name: Str) -> Bool {
  is_listed(replica, key, name)
    and every other: Line { other == key or not is_listed(replica, other, name) }
}

fn keys_named(replica: Replica, name: Str) -> List<Line> {
  claim every key: Line {
    result.has(key) == (replica.piles.has(key) and replica.name_of(key) == name)
  }

  claim result.all_distinct(key => key)

  var keys = List<Line>()
  for key, held in replica.piles {
    invariant keys.all_distinct(each => each) and every done: Line {
      keys.has(done)
        == (replica.piles.has(done) and not _rest.has(done) and replica.name_of(done) == name)
    }

    if pile_name(key, held) == name { keys.push(key) }
  }

  keys
}

fn listed_keys(replica: Replica, name: Str) -> List<Line> {
  claim every key: Line { result.has(key) == is_listed(replica, key, name) }
  claim result.all_distinct(key => key)
  claim result.is_empty() == is_free(replica, name)
  claim every key: Line {
    is_only_one(replica, key, name) == (result.size == 1 and result[0] == key)
  }

  disputed = replica.disputed_keys()
  keys = keys_named(replica, name)
    .filter(key => not is_deleted(replica.versions_of(key)) or disputed.has(key))
  prove if keys.size > 0 { is_listed(replica, keys[0], name) }
  prove if keys.size > 1 { is_listed(replica, keys[1], name) and keys[0] != keys[1] }
  keys
}

// Returns the keys of the piles that a driver means by this name. A marker that's in no conflict
// is only meant if there's nothing else.
pub fn shown_keys(replica: Replica, name: Str) -> List<Line> {
  live = listed_keys(replica, name)
  if live.is_empty() { keys_named(replica, name) } else { live }
}

pub fn versions_of(replica: Replica, keys: [Line]) -> List<Version> {
  claim every version: Version {
    result.has(version) == any key in keys { replica.versions_of(key).has(version) }
  }

  keys.flat_map(key => copy replica.versions_of(key))
}

pub fn in_use(replica: Replica) -> Set<Str> {
  var found = Set<Str>()
  for key, held in replica.piles {
    if not is_deleted(held) { found.add(pile_name(key, held)) }
  }

  found
}

spec fn are_namesakes(replica: Replica, first: Line, second: Line) -> Bool {
  name = replica.name_of(first)
  first != second and is_listed(replica, first, name) and is_listed(replica, second, name)
}

// Returns the names of the piles that have a conflict, or that share their name.
pub fn in_conflict(replica: Replica) -> Set<Str> {
  // Two piles that are listed under one name are always a conflict.
  claim every first, _ in replica.piles {
    every second, _ in replica.piles {
      if are_namesakes(replica, first, second) { result.has(replica.name_of(first)) }
    }
  }

  var met = Set<Str>(), found = Set<Str>()
  disputed = replica.disputed_keys()
  for key, held in replica.piles {
    invariant every done, _ in replica.piles {
      if not _rest.has(done) and is_listed(replica, done, replica.name_of(done)) {
        met.has(replica.name_of(done))
      }
    }

    invariant every first, _ in replica.piles {
      every second, _ in replica.piles {
        if not _rest.has(first)
            and not _rest.has(second)
            and are_namesakes(replica, first, second) {
          found.has(replica.name_of(first))
        }
      }
    }

    if is_deleted(held) and not disputed.has(key) { continue }

    name = pile_name(key, held)
    if not met.add(name) or is_conflict(held) { found.add(name) }
  }

  found
}

// Makes the change to the pile that has this name, and returns its key.
pub fn apply(edit replica: Replica, name: Line, change: Change) -> Line {
  claim if fails { identical(replica, old replica) }

  // A free name only takes an add, which makes a pile of its own.
  claim if is_free(old replica, name) {
    succeeds == (change is :add(_))
      and if succeeds {
        not (old replica).piles.has(result) and is_changed(replica, old replica, result, change)
      }
  }

  // A pile with a name of its own takes what its state allows, but no other pile's name.
  claim every key: Line {
    if is_only_one(old replica, key, name) {
      succeeds
          == (change.is_allowed((old replica).versions_of(key))
            and not wants_used_name(old replica, change))
        and if succeeds {
          result == key and is_changed(replica, old replica, key, change)
        }
    }
  }

  // Piles that share a name only take a resolution that names every version of them all.
  claim every key: Line {
    if succeeds and is_listed(old replica, key, name) and not is_only_one(old replica, key, name) {
      is_settled(replica, old replica, key, result, change)
    }
  }

  // Nothing is touched that isn't listed under the name, so an add leaves every marker alone.
  claim if succeeds {
    is_free(old replica, name) or is_listed(old replica, result, name)
  }

  claim every key: Line {
    if succeeds and key != result and not is_listed(old replica, key, name) {
      replica.piles.get(key) == (old replica).piles.get(key)
    }
  }

  claim if succeeds {
    every version in replica.versions_of(result) {
      can_name(old replica, name, change, version.name(result))
    }
  }

  // Rule 11. A rename changes none of the pile's values, and frees the old name. Only that pile has
  // the new one.
  claim if succeeds and change is :rename(new_name) {
    has_same_values(replica.versions_of(result), (old replica).versions_of(result))
      and is_only_one(replica, result, new_name)
      and is_free(replica, name)
  }

  // A conflict ends only by a resolution that names each of its versions.
  claim every key, held in (old replica).piles {
    every version in held {
      not is_conflict(held)
        or replica.versions_of(key).has(version)
        or (change is :resolve(choice) and (choice.kept.has(version) or choice.drops(version)))
    }
  }

  // The pile isn't deleted unless the driver asks for that.
  claim if succeeds and is_deleted(replica.versions_of(result)) {
    change is :delete or (change is :resolve(choice) and is_deleted(choice.kept))
  }

  keys = listed_keys(replica, name)
  if keys.size > 1 { return keep_one(edit replica, name, keys, change) }

  key = keys.first() else replica.new_key()
  if change is :rename(new_name) and not listed_keys(replica, new_name).is_empty() {
    _ = only_tally(replica.versions_of(key))  // If both names are at fault, the old one is given.
    fail Refusal.exists
  }

  content = change.applied_to(replica.versions_of(key))
  replica.write(key, content, name_after(replica, key, name, change))
  key
}

spec fn wants_used_name(replica: Replica, change: Change) -> Bool {
  change is :rename(new_name) and not is_free(replica, new_name)
}

// The pile has just what the change asked for, as one edit by this machine.
spec fn is_changed(now: Replica, was: Replica, key: Line, change: Change) -> Bool {
  now.seen() == was.seen().advanced(was.machine) and holds_result(now, was, key, change)
}

spec fn holds_result(now: Replica, was: Replica, key: Line, change: Change) -> Bool {
  match now.versions_of(key) {
    [written] => change.asks_for(written.content, was.versions_of(key))
    [] => change.asks_for(:deleted, was.versions_of(key))
    else => false
  }
}

// The resolution names each version of the pile `key`. That now has what was kept, if it's the pile
// `kept`, and is otherwise deleted.
spec fn is_settled(now: Replica, was: Replica, key: Line, kept: Line, change: Change) -> Bool {
  :resolve(choice) = change else return false
  (every version in was.versions_of(key) { choice.kept.has(version) != choice.drops(version) })
    and if key == kept {
      (any version in choice.kept { was.versions_of(key).has(version) })
        and holds_result(now, was, key, change)
    } else {
      is_deleted(now.versions_of(key))
    }
}

// `now` is a new entry, with the location, the species and the whole sum that `was` had.
spec fn has_same_values(now: [Version], was: [Version]) -> Bool {
  now is [written] and written.content is :pile(values) and every version in was {
    version.entry() is some(entry)
      and values.location == entry.pile.location
      and values.species == entry.pile.species
      and values.volume.units == entry.pile.volume.units + net_liters(was)
  }
}

spec fn keeps_values(change: Change) -> Bool {
  change is :resolve(choice) and not is_deleted(choice.kept)
}

// A rename gives the pile the name that was asked for, and a resolution that keeps values may give
// it one that was free. Otherwise it keeps its name.
spec fn can_name(replica: Replica, name: Str, change: Change, given: Str) -> Bool {
  if change is :rename(new_name) { return given == new_name }
  given == name or (keeps_values(change) and is_free(replica, given))
}

// Piles that share a name are one conflict. Its resolution keeps one of them, and deletes the rest.
fn keep_one(edit replica: Replica, name: Line, keys: [Line], change: Change) -> Line {
  proved require keys.all_distinct(key => key)
  proved require every key in keys { is_listed(replica, key, name) }

  claim if fails { identical(replica, old replica) }
  claim if succeeds {
    keys.has(result) and every version in replica.versions_of(result) {
      can_name(old replica, name, change, version.name(result))
    }
  }

  claim every key in keys {
    if succeeds { is_settled(replica, old replica, key, result, change) }
  }

  claim every key: Line {
    keys.has(key) or replica.piles.get(key) == (old replica).piles.get(key)
  }

  if change is :add(_) { fail Refusal.exists }
  :resolve(resolution) = change else fail Refusal.in_conflict

  // This refuses a resolution that doesn't name every version of them all.
  content = change.applied_to(versions_of(replica, keys))
  kept = keys.first_where(key => replica.versions_of(key).has(resolution.kept[0]))
    else panic("a resolution keeps one of the versions")

  // The kept pile needs an edit too, or two drivers who kept different ones would lose both.
  replica.write(kept, content, name_after(replica, kept, name, change))
  spec settled = replica
  for at, key in keys {
    invariant every other: Line {
      if other != kept and keys[..at].has(other) {
        is_deleted(replica.versions_of(other))
      } else {
        replica.piles.get(other) == settled.piles.get(other)
      }
    }

    if key != kept { replica.write(key, :deleted) }
  }

  kept
}

// A resolution that keeps values gives the pile their name, unless that's another pile's by now.
fn name_after(replica: Replica, key: Line, name: Line, change: Change) -> Line {
  claim can_name(replica, name, change, result)

  if change is :rename(new_name) { return new_name }

  :resolve(resolution) = change else return name
  kept = resolution.kept.first() else return name
  if kept.content is :deleted { return name }
  if listed_keys(replica, kept.name(key)).is_empty() { kept.name(key) } else { name }
}
