// What a driver can do to a pile, and when it's refused.
import ./piles { Patch, Pile }
import ./versions { Content, Version, is_conflict, is_deleted }

pub type Change = add(Pile) | update(Patch) | delete | resolve(Resolution)

// It names every version, since a sync may have brought another one since the driver looked.
pub data Resolution { kept: Version, dropped: List<Version>, patch: Patch = Patch {} }

pub table Refusal   | message: Str {
  exists            | "there's already a pile with that name"
  missing           | "there's no such pile"
  in_conflict       | "it has a conflict, which has to be resolved first"
  no_conflict       | "it has no conflict"
  unknown_version   | "--keep and --drop have to name versions that it has now"
  undecided_version | "each of its versions has to be either kept or dropped"
  patched_deletion  | "a deletion can't be given new values"
}

// The driver may make this change to a pile that has the versions `current`.
pub spec fn Change.is_allowed(self, current: [Version]) -> Bool {
  is_there = any version in current { version.content is :pile(_) }
  match self {
    :add(_) => not is_there
    :update(_) | :delete => is_there and current.size == 1
    :resolve(resolution) => is_there and current.size > 1 and resolution.settles(current)
  }
}

// It keeps one of the versions, drops all of the others, and gives a deletion no values.
spec fn Resolution.settles(self, current: [Version]) -> Bool {
  current.has(@kept)
    and not @dropped.has(@kept)
    and (every version in current { version == @kept or @dropped.has(version) })
    and (@kept.content is :pile(_) or @patch == Patch {})
}

// `content` is what the driver wants of a pile that has the versions `current`.
pub spec fn Change.asks_for(self, content: Content, current: [Version]) -> Bool {
  match self {
    :add(pile) => content is :pile(added) and added == pile
    :update(patch) => current is [only] and is_patched(content, only.content, patch)
    :delete => content is :deleted
    :resolve(resolution) => is_patched(content, resolution.kept.content, resolution.patch)
  }
}

spec fn is_patched(content: Content, original: Content, patch: Patch) -> Bool {
  :pile(was) = original else return content is :deleted
  content is :pile(now)
    and now.location == (patch.location else was.location)
    and now.species == (patch.species else was.species)
    and now.volume == (patch.volume else was.volume)
}

// Returns what a pile that has the versions `current` holds after the change.
pub fn Change.applied_to(self, current: [Version]) -> Content {
  claim succeeds == @is_allowed(current)
  claim if succeeds { @asks_for(result, current) }

  // A conflict ends only by a resolution that names each of its versions.
  claim if succeeds and is_conflict(current) {
    self is :resolve(resolution) and every version in current {
      version == resolution.kept or resolution.dropped.has(version)
    }
  }

  // Nothing is deleted unless the driver asks for that.
  claim if succeeds and result is :deleted {
    self is :delete or (self is :resolve(resolution) and resolution.kept.content is :deleted)
  }

  match self {
    :add(pile) => {
      if not is_deleted(current) { fail Refusal.exists }
      :pile(pile)
    }
    :update(patch) => :pile(only_pile(current).patched(patch))
    :delete => {
      _ = only_pile(current)
      :deleted
    }
    :resolve(resolution) => resolution.applied_to(current)
  }
}

fn only_pile(current: [Version]) -> Pile {
  if is_conflict(current) { fail Refusal.in_conflict }
  [Version { content: :pile(pile), .. }] = current else fail Refusal.missing
  pile
}

fn Resolution.applied_to(self, current: [Version]) -> Content {
  if not is_conflict(current) { fail Refusal.no_conflict }
  if not current.has(@kept) { fail Refusal.unknown_version }
  for version in current {
    if (version == @kept) == @dropped.has(version) { fail Refusal.undecided_version }
  }

  match @kept.content {
    :pile(pile) => :pile(pile.patched(@patch))
    :deleted => if @patch.is_empty() { :deleted } else { fail Refusal.patched_deletion }
  }
}
