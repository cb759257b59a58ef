// Finds piles by the names that drivers know them by, and changes them.
//
// A replica files a pile under a key that outlasts any rename. No driver can give a pile a name
// that's in use, but a sync can bring together two piles that got one name independently.
import ./changes { Change, Refusal }
import ./piles { Line, Patch }
import ./replica { Replica }
import ./versions { Version, is_conflict, is_deleted, pile_name }

fn keys_named(replica: Replica, name: Str) -> List<Line> {
  var keys = List<Line>()
  for key, held in replica.piles {
    if pile_name(key, held) == name { keys.push(key) }
  }

  keys
}

// Returns the keys of the piles that have this name and aren't deleted.
fn live_keys(replica: Replica, name: Str) -> List<Line> {
  keys_named(replica, name).filter(key => not is_deleted(replica.versions_of(key)))
}

// Returns the keys of the piles that a driver means by this name. A marker is only meant if there's
// nothing else.
pub fn shown_keys(replica: Replica, name: Str) -> List<Line> {
  live = live_keys(replica, name)
  if live.is_empty() { keys_named(replica, name) } else { live }
}

pub fn versions_of(replica: Replica, keys: [Line]) -> List<Version> {
  keys.flat_map(key => copy replica.versions_of(key))
}

pub fn in_use(replica: Replica) -> Set<Str> {
  var found = Set<Str>()
  for key, held in replica.piles {
    if not is_deleted(held) { found.add(pile_name(key, held)) }
  }

  found
}

// Returns the names of the piles that have a conflict, or that share their name.
pub fn in_conflict(replica: Replica) -> Set<Str> {
  var met = Set<Str>(), found = Set<Str>()
  for key, held in replica.piles {
    if is_deleted(held) { continue }

    name = pile_name(key, held)
    if not met.add(name) or is_conflict(held) { found.add(name) }
  }

  found
}

// Makes the change to the pile that has this name, and returns its key.
pub fn apply(edit replica: Replica, name: Line, change: Change) -> Line {
  keys = live_keys(replica, name)
  if keys.size > 1 { return keep_one(edit replica, name, keys, change) }

  key = keys.first() else new_key(replica, name)
  replica.apply(key, change, name_after(replica, key, name, change))
  key
}

// Piles that share a name are one conflict. Its resolution keeps one of them, and deletes the rest.
fn keep_one(edit replica: Replica, name: Line, keys: [Line], change: Change) -> Line {
  if change is :add(_) { fail Refusal.exists }
  :resolve(resolution) = change else fail Refusal.in_conflict

  // This refuses a resolution that doesn't name every version of them all.
  _ = change.applied_to(versions_of(replica, keys))
  kept = keys.first_where(key => replica.versions_of(key).has(resolution.kept[0]))
    else panic("a resolution keeps one of the versions")

  // The kept pile needs an edit too, or two drivers who kept different ones would lose both.
  share = if is_conflict(replica.versions_of(kept)) { change } else { :update(resolution.patch) }
  replica.apply(kept, share, name_after(replica, kept, name, change))
  for key in keys {
    if key != kept { replica.apply(key, :discard) }
  }

  kept
}

// A resolution gives the pile its kept version's name, unless that's another pile's by now.
fn name_after(replica: Replica, key: Line, name: Line, change: Change) -> Line {
  :resolve(resolution) = change else return name
  kept = resolution.kept.first() else return name
  if live_keys(replica, kept.name(key)).is_empty() { kept.name(key) } else { name }
}

// Returns the key for a new pile. That's its name, so that it replaces a marker of that name and
// conflicts with an independent add, unless a renamed pile has it.
fn new_key(replica: Replica, name: Line) -> Line {
  if replica.name_of(name) == name { return name }

  // No other machine will choose this edit's label, and no driver can enter the space at its end.
  number = replica.seen().counts[replica.machine] + 1
  var key: Line = "{replica.edit_label(replica.machine, number)}\u{a0}"
  while replica.piles.has(key) { key = "{key}\u{a0}" }
  key
}

pub fn rename(edit replica: Replica, name: Line, new_name: Line) {
  key = match live_keys(replica, name) {
    [] => fail Refusal.missing
    [only] if not is_conflict(replica.versions_of(only)) => only
    else => fail Refusal.in_conflict
  }

  if not live_keys(replica, new_name).is_empty() { fail Refusal.exists }

  replica.apply(key, :update(Patch {}), new_name) catch :volume_needed { fail Refusal.edit_needed }
}
