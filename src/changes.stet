// What a driver can do to a pile, and when it's refused.
import ./loads { Load, Movement, Tally }
import ./piles { Line, Patch, Pile }
import ./versions {
  Branch, Content, Loading, Version, are_in_one_branch, is_conflict, is_counted, is_deleted,
  is_split, net_liters, tally_of,
}

pub type Change =
  | add(Pile)
  | update(Patch)
  | rename(new_name: Line)
  | delete
  | resolve(Resolution)
  | load(Movement)

// It names every version, since a sync may have brought another one since the driver looked.
pub data Resolution { kept: Branch, dropped: List<Branch>, patch: Patch = Patch {} }

pub spec fn Resolution.drops(self, version: Version) -> Bool {
  any branch in @dropped { branch.has(version) }
}

pub table Refusal   | message: Str {
  exists            | "there's already a pile with that name"
  missing           | "there's no such pile"
  in_conflict       | "it has a conflict, which has to be resolved first"
  no_conflict       | "it has no conflict"
  unknown_version   | "--keep and --drop have to name versions that it has now"
  undecided_version | "each of its versions has to be either kept or dropped"
  patched_deletion  | "a deletion can't be given new values"
  volume_needed     | "its volume is below zero or too large to carry over, so give --volume"
  edit_needed       | "its volume is below zero or too large to carry over, so edit the volume first"
}

// The driver may make this change to a pile that has the versions `current`.
pub spec fn Change.is_allowed(self, current: [Version]) -> Bool {
  is_there = any version in current { version.content is not :deleted }
  match self {
    :add(_) => not is_there
    :update(patch) => is_there and not is_split(current) and can_patch(current, patch)
    :rename(_) => is_there and not is_split(current) and can_patch(current, Patch {})
    :delete | :load(_) => is_there and not is_split(current)
    :resolve(resolution) => is_there and is_split(current) and resolution.settles(current)
  }
}

// It keeps the whole of one branch, and drops all of the other versions.
spec fn Resolution.settles(self, current: [Version]) -> Bool {
  first = @kept.first() else return false
  (every part in @kept { current.has(part) })
    and (every version in current {
      @kept.has(version) == are_in_one_branch(version, first)
        and @kept.has(version) != @drops(version)
    })
    and can_patch(@kept, @patch)
}

// A deletion is given no values, and a sum is only carried over if it could have been entered.
spec fn can_patch(parts: [Version], patch: Patch) -> Bool {
  first = parts.first() else return false
  entry = first.entry() else return patch == Patch {}
  patch.volume is not none or 0 <= entry.pile.volume.units + net_liters(parts) <= Int.max_value()
}

// `content` is what the driver wants of a pile that has the versions `current`.
pub spec fn Change.asks_for(self, content: Content, current: [Version]) -> Bool {
  match self {
    :add(pile) => content is :pile(added) and added == pile
    :update(patch) => is_patched(content, current, patch)
    :rename(_) => is_patched(content, current, Patch {})
    :delete => content is :deleted
    :resolve(resolution) => is_patched(content, resolution.kept, resolution.patch)
    :load(movement) => content is :loaded(loading)
      and loading.movement == movement
      and (every version in current { version.entry() == loading.entry })
      and every load: Load { loading.earlier.has(load) == is_counted(load, current) }
  }
}

spec fn is_patched(content: Content, parts: [Version], patch: Patch) -> Bool {
  first = parts.first() else return false
  entry = first.entry() else return content is :deleted
  content is :pile(now)
    and now.location == (patch.location else entry.pile.location)
    and now.species == (patch.species else entry.pile.species)
    and if patch.volume is some(volume) {
      now.volume == volume
    } else {
      now.volume.units == entry.pile.volume.units + net_liters(parts)
    }
}

// Returns what a pile that has the versions `current` holds after the change.
pub fn Change.applied_to(self, current: [Version]) -> Content {
  claim succeeds == @is_allowed(current)
  claim if succeeds { @asks_for(result, current) }

  // A conflict ends only by a resolution that names each of its versions.
  claim if succeeds and is_conflict(current) {
    self is :resolve(resolution)
      and every version in current { resolution.kept.has(version) or resolution.drops(version) }
  }

  // Nothing is deleted unless the driver asks for that.
  claim if succeeds and result is :deleted {
    self is :delete or (self is :resolve(resolution) and is_deleted(resolution.kept))
  }

  match self {
    :add(pile) => {
      if not is_deleted(current) { fail Refusal.exists }
      :pile(pile)
    }
    :update(patch) => :pile(patched(only_tally(current), patch))
    :rename(_) => {
      :pile(patched(only_tally(current), Patch {}) catch :volume_needed {
        fail Refusal.edit_needed
      })
    }
    :delete => {
      _ = only_tally(current)
      :deleted
    }
    :resolve(resolution) => resolution.applied_to(current)
    :load(movement) => {
      tally = only_tally(current)
      :loaded(Frozen.of(Loading { entry: tally.entry, earlier: tally.loads, movement }))
    }
  }
}

// Returns the values of a pile that's there and has no conflict.
pub fn only_tally(current: [Version]) -> Tally {
  if is_conflict(current) { fail Refusal.in_conflict }
  tally_of(current) else fail Refusal.missing
}

// Returns the values of a new entry that takes the tally's place.
fn patched(tally: Tally, patch: Patch) -> Pile {
  Pile {
    location: patch.location else tally.entry.pile.location,
    species: patch.species else tally.entry.pile.species,
    volume: patch.volume else tally.volume() else fail Refusal.volume_needed,
  }
}

fn Resolution.applied_to(self, current: [Version]) -> Content {
  if not is_conflict(current) { fail Refusal.no_conflict }
  if not is_whole_branch(@kept, current) { fail Refusal.unknown_version }
  for version in current {
    is_dropped = @dropped.any(branch => branch.has(version))
    if @kept.has(version) == is_dropped { fail Refusal.undecided_version }
  }

  if tally_of(@kept) is some(tally) { return :pile(patched(tally, @patch)) }
  if not @patch.is_empty() { fail Refusal.patched_deletion }
  :deleted
}

fn is_whole_branch(parts: [Version], current: [Version]) -> Bool {
  first = parts.first() else return false
  parts.all(part => current.has(part))
    and current.all(version => parts.has(version) == version.shares_branch_with(first))
}
