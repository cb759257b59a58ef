// Finds the deleted piles that conflict with another pile, which is live and has the same name.
part of replica

fn Replica.origin_of(self, key: PileKey) -> [EditId] {
  if @origins.get(key) is some(origin) { origin } else { [] }
}

// Returns true if no change to either pile was made knowing of the other. Two piles that are just
// as an earlier release left them don't count, since it didn't list them as a conflict.
fn Replica.are_strangers(self, first: PileKey, second: PileKey) -> Bool {
  (@origins.has(first) or @origins.has(second))
    and not knew_of(@versions_of(first), @versions_of(second), @origin_of(second))
    and not knew_of(@versions_of(second), @versions_of(first), @origin_of(first))
}

spec fn Replica.has_only_markers(self, key: PileKey) -> Bool {
  held = @versions_of(key)
  not held.is_empty() and is_deleted(held)
}

// The pile `deleted` has only markers, and they conflict with the pile `live`.
pub spec fn Replica.disputes(self, live: PileKey, deleted: PileKey) -> Bool {
  @has_only_markers(deleted)
    and not is_deleted(@versions_of(live))
    and @name_of(live) == @name_of(deleted)
    and @are_strangers(live, deleted)
}

// The pile is deleted, and conflicts with a live one of its name, which may be the same wood.
pub spec fn Replica.is_disputed(self, key: PileKey) -> Bool {
  any live, _ in @piles { @disputes(live, key) }
}

pub fn Replica.disputed_keys(self) -> Set<PileKey> {
  claim every key: PileKey { result.has(key) == @is_disputed(key) }

  deleted = @deleted_keys_by_name()
  var found = Set<PileKey>()
  for live, held in @piles {
    invariant every key: PileKey {
      found.has(key) == any done, _ in @piles { not _rest.has(done) and @disputes(done, key) }
    }

    if not is_deleted(held) and deleted.get(pile_name(live, held)) is some(namesakes) {
      found.extend(namesakes.filter(key => @are_strangers(live, key)))
    }
  }

  found
}

fn Replica.deleted_keys_by_name(self) -> Map<Str, List<PileKey>> {
  claim every name: Str {
    every key: PileKey {
      (result.get(name) is some(keys) and keys.has(key))
        == (@has_only_markers(key) and @name_of(key) == name)
    }
  }

  var found = Map<Str, List<PileKey>>()
  for key, held in @piles {
    invariant every name: Str {
      every done: PileKey {
        (found.get(name) is some(keys) and keys.has(done))
          == (not _rest.has(done) and @has_only_markers(done) and @name_of(done) == name)
      }
    }

    if not held.is_empty() and is_deleted(held) {
      found.get_or_insert(pile_name(key, held), []).push(key)
    }
  }

  found
}
