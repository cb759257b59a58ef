// Finds the deleted piles that conflict with another pile, which is live and has the same name.
part of replica

fn Replica.origin_of(self, key: Str) -> [EditId] {
  if @origins.get(key) is some(origin) { origin } else { [] }
}

// Returns true if no change to either pile was made knowing of the other. Two piles that are just
// as an earlier release left them don't count, since it didn't list them as a conflict.
fn Replica.are_strangers(self, first: Str, second: Str) -> Bool {
  (@origins.has(first) or @origins.has(second))
    and not knew_of(@versions_of(first), @versions_of(second), @origin_of(second))
    and not knew_of(@versions_of(second), @versions_of(first), @origin_of(first))
}

spec fn Replica.has_only_markers(self, key: Str) -> Bool {
  held = @versions_of(key)
  not held.is_empty() and is_deleted(held)
}

// The pile `deleted` has only markers, and they conflict with the pile `live`.
pub spec fn Replica.disputes(self, live: Line, deleted: Line) -> Bool {
  @has_only_markers(deleted)
    and not is_deleted(@versions_of(live))
    and @name_of(live) == @name_of(deleted)
    and @are_strangers(live, deleted)
}

// The pile is deleted, and conflicts with a live one of its name, which may be the same wood.
pub spec fn Replica.is_disputed(self, key: Line) -> Bool {
  any live, _ in @piles { @disputes(live, key) }
}

pub fn Replica.disputed_keys(self) -> Set<Line> {
  claim every key: Line { result.has(key) == @is_disputed(key) }

  deleted = @deleted_keys_by_name()
  var found = Set<Line>()
  for live, held in @piles {
    invariant every key: Line {
      found.has(key) == any done, _ in @piles { not _rest.has(done) and @disputes(done, key) }
    }

    if not is_deleted(held) and deleted.get(pile_name(live, held)) is some(namesakes) {
      found.extend(namesakes.filter(key => @are_strangers(live, key)))
    }
  }

  found
}

fn Replica.deleted_keys_by_name(self) -> Map<Line, List<Line>> {
  claim every name: Line {
    every key: Line {
      (result.get(name) is some(keys) and keys.has(key))
        == (@has_only_markers(key) and @name_of(key) == name)
    }
  }

  var found = Map<Line, List<Line>>()
  for key, held in @piles {
    invariant every name: Line {
      every done: Line {
        (found.get(name) is some(keys) and keys.has(done))
          == (not _rest.has(done) and @has_only_markers(done) and @name_of(done) == name)
      }
    }

    if not held.is_empty() and is_deleted(held) {
      found.get_or_insert(pile_name(key, held), []).push(key)
    }
  }

  found
}
