// Why each replica holds just the latest versions that it has seen.
part of world

spec fn holds_latest(replica: Replica, pile: PileKey, written: [Version]) -> Bool {
  held = replica.versions_of(pile)
  (every version in held { is_latest(version, replica, written) })
    and (not replica.piles.has(pile) or held.size > 0)
    and every version in written {
      if has_seen(replica, version) { is_accounted_for(version, replica, pile, written) }
    }
}

// The replica holds this version or a later one, or was right to drop the pile.
spec fn is_accounted_for(
  version: Version,
  replica: Replica,
  pile: PileKey,
  written: [Version],
) -> Bool {
  if replica.piles.has(pile) {
    any later in replica.versions_of(pile) { later.vector.covers(version.vector) }
  } else {
    is_buried(version, replica, written)
  }
}

// This version, or a later one, is a marker that every machine is known to have seen.
spec fn is_buried(version: Version, replica: Replica, written: [Version]) -> Bool {
  any marker in written {
    is_spent(marker, replica.seen_by) and marker.vector.covers(version.vector)
  }
}

// All that a World claims of one replica's pile.
spec fn is_sound(replica: Replica, pile: PileKey, written: [Version]) -> Bool {
  orders(replica, written)
    and has_distinct_vectors(written)
    and holds_latest(replica, pile, written)
}

proof fn latest_is_held(replica: Replica, pile: PileKey, written: [Version], version: Version) {
  require is_sound(replica, pile, written) and is_latest(version, replica, written)

  claim if replica.piles.has(pile) {
    replica.versions_of(pile).has(version)
  } else {
    version.content is :deleted
  }
}

proof fn held_is_shared(first: Replica, second: Replica, pile: PileKey, written: [Version]) {
  require is_sound(first, pile, written) and is_sound(second, pile, written)
  require every version in written { has_seen(first, version) == has_seen(second, version) }

  claim every version in first.versions_of(pile) {
    if second.piles.has(pile) {
      second.versions_of(pile).has(version)
    } else {
      version.content is :deleted
    }
  } by {
    latest_is_held(second, pile, written, version)
  }
}

proof fn change_holds_latest(now: Replica, pile: PileKey, written: [Version], made: Version) {
  require made.vector == now.seen_by[now.machine]
  require if now.piles.get(pile) is some(held) {
    held == [made] and not is_spent(made, now.seen_by)
  } else {
    is_spent(made, now.seen_by)
  }

  claim holds_latest(now, pile, written + [made])
}

proof fn unseen_changes_nothing(
  replica: Replica,
  pile: PileKey,
  written: [Version],
  made: Version,
) {
  require holds_latest(replica, pile, written) and not has_seen(replica, made)

  claim holds_latest(replica, pile, written + [made])
}

proof fn other_pile_changes_nothing(now: Replica, was: Replica, pile: PileKey, written: [Version]) {
  require is_sound(was, pile, written) and counts_one_more(now, was)
  require now.piles.get(pile) == was.piles.get(pile)

  claim holds_latest(now, pile, written)
}

// `now` is what the two make together. It doesn't matter which of them received the other.
spec fn is_union(
  now: Replica,
  first: Replica,
  second: Replica,
  pile: PileKey,
  written: [Version],
) -> Bool {
  is_sound(first, pile, written)
    and is_sound(second, pile, written)
    and is_merged(now.piles, pile, first, second, now.seen_by)
    and every version in written {
      has_seen(now, version) == (has_seen(first, version) or has_seen(second, version))
        and if is_spent(version, first.seen_by) or is_spent(version, second.seen_by) {
          is_spent(version, now.seen_by) and has_seen(first, version) and has_seen(second, version)
        }
    }
}

// What one side holds is kept, or the other side holds a later version that's kept.
proof fn held_is_accounted_for(
  now: Replica,
  first: Replica,
  second: Replica,
  pile: PileKey,
  written: [Version],
  version: Version,
) {
  require is_union(now, first, second, pile, written)
  require first.versions_of(pile).has(version)

  claim is_accounted_for(version, now, pile, written)

  prove is_latest(version, first, written)

  if second.versions_of(pile).first_where(other => other.vector.is_after(version.vector))
      is some(later) {
    prove is_latest(later, second, written) and not has_seen(first, later)
    prove is_current(later, pile, first, second)
  } else if has_seen(second, version) and not second.piles.has(pile) {
    dropped_is_accounted_for(now, second, first, pile, written, version)
  } else {
    prove if has_seen(second, version) { second.versions_of(pile).has(version) }
    prove is_current(version, pile, first, second)
  }
}

proof fn dropped_is_accounted_for(
  now: Replica,
  first: Replica,
  second: Replica,
  pile: PileKey,
  written: [Version],
  version: Version,
) {
  require is_union(now, first, second, pile, written)
  require written.has(version) and has_seen(first, version) and not first.piles.has(pile)

  claim is_accounted_for(version, now, pile, written)

  // The other side has seen the marker too, so if it has a record, that's no older.
  prove is_buried(version, first, written)
  prove if now.piles.has(pile) { is_current(now.versions_of(pile)[0], pile, first, second) }

  if second.versions_of(pile).first_where(held => held.vector.covers(version.vector))
      is some(later) {
    prove is_latest(later, second, written)
    prove if has_seen(first, later) { later.content is :deleted } by {
      prove is_buried(later, first, written)
    }

    prove is_current(later, pile, first, second)
  }
}

proof fn seen_is_accounted_for(
  now: Replica,
  first: Replica,
  second: Replica,
  pile: PileKey,
  written: [Version],
  version: Version,
) {
  require is_union(now, first, second, pile, written)
  require written.has(version) and has_seen(first, version)

  claim is_accounted_for(version, now, pile, written)

  if first.versions_of(pile).first_where(held => held.vector.covers(version.vector))
      is some(later) {
    held_is_accounted_for(now, first, second, pile, written, later)
  } else {
    dropped_is_accounted_for(now, first, second, pile, written, version)
  }
}

proof fn merge_holds_latest(
  now: Replica,
  was: Replica,
  sender: Replica,
  pile: PileKey,
  written: [Version],
) {
  require is_sound(was, pile, written) and is_sound(sender, pile, written)
  require counts_both(now, was, sender) and is_merged(now.piles, pile, was, sender, now.seen_by)
  require is_right_about(was, sender) and is_right_about(sender, was)

  claim holds_latest(now, pile, written)

  prove every version in written {
    has_seen(now, version) == (has_seen(was, version) or has_seen(sender, version))
  }

  prove every version in written {
    if is_spent(version, was.seen_by) or is_spent(version, sender.seen_by) {
      is_spent(version, now.seen_by)
    }
  }

  prove every version in written {
    if is_spent(version, was.seen_by) or is_spent(version, sender.seen_by) {
      has_seen(was, version) and has_seen(sender, version)
    }
  }

  prove is_union(now, was, sender, pile, written) and is_union(now, sender, was, pile, written)
  prove every version in written {
    if has_seen(now, version) { is_accounted_for(version, now, pile, written) }
  } by {
    if has_seen(was, version) {
      seen_is_accounted_for(now, was, sender, pile, written, version)
    } else {
      seen_is_accounted_for(now, sender, was, pile, written, version)
    }
  }

  prove every version in now.versions_of(pile) { is_latest(version, now, written) } by {
    prove is_current(version, pile, was, sender)
    prove every other in now.versions_of(pile) { not other.vector.is_after(version.vector) } by {
      prove is_current(other, pile, was, sender)
    }

    // Without these two steps, the prover only finds this by its longer search.
    prove written.has(version) and has_seen(now, version) and now.piles.has(pile)
    prove every other in written {
      if has_seen(now, other) { not other.vector.is_after(version.vector) }
    } by {
      prove is_accounted_for(other, now, pile, written)
    }
  }
}
