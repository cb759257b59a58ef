// Drops a deleted pile's markers once nothing needs them (rule 4).
part of replica

// Every machine is known to have seen this marker, so only a conflict still needs it.
pub spec fn is_spent(version: Version, seen_by: [Vector]) -> Bool {
  version.content is :deleted and every seen in seen_by { seen.covers(version.vector) }
}

// Returns true if the pile is deleted, and every machine is known to have seen that.
fn can_forget(held: [Version], seen_by: [Vector]) -> Bool {
  is_deleted(held) and held.all(marker => seen_by.all(seen => seen.covers(marker.vector)))
}

pub spec fn Replica.needs_record(self, key: PileKey) -> Bool {
  @is_disputed(key) or any version in @versions_of(key) { not is_spent(version, @seen_by) }
}

fn Replica.drop_spent_markers(edit self) {
  claim @seen_by == old @seen_by and @history == old @history
  claim every key: PileKey {
    @piles.get(key) == if (old self).needs_record(key) { (old @piles).get(key) } else { none }
  }

  // That ends no conflict, and starts none.
  claim every key: PileKey { @is_disputed(key) == (old self).is_disputed(key) }

  disputed = @disputed_keys()
  @piles.retain((key, held) => not can_forget(held, @seen_by) or disputed.has(key))
  @origins.retain((key, _) => @piles.has(key))
  prove every key, _ in @piles { @origins.get(key) == (old @origins).get(key) }
  prove every live, _ in @piles {
    every deleted, _ in @piles {
      @disputes(live, deleted) == (old self).disputes(live, deleted)
    }
  }

  prove every live: PileKey {
    every deleted: PileKey {
      @disputes(live, deleted) == (old self).disputes(live, deleted)
    }
  }
}
