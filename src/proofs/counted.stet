// Why a load's version carries just the loads that it knew of on its entry.
part of world

spec fn has_distinct_numbers(written: [Version]) -> Bool {
  every first in written {
    every second in written {
      first == second
        or first.author != second.author
        or first.vector.counts.get(first.author) != second.vector.counts.get(first.author)
    }
  }
}

proof fn change_keeps_numbers(was: Replica, written: [Version], made: Version) {
  require orders(was, written) and has_distinct_numbers(written)
  require is_next_edit(made, was)

  claim has_distinct_numbers(written + [made])
}

spec fn is_next_edit(made: Version, was: Replica) -> Bool {
  seen = was.seen_by[was.machine]
  made.author == was.machine
    and made.vector.counts.size == seen.counts.size
    and every machine, count in made.vector.counts {
      count == seen.counts[machine] + if machine == was.machine { 1 } else { 0 }
    }
}

// `made` recorded the load, on the same entry as `version`, which is `made` or knew of it.
spec fn is_source_of(made: Version, load: Load, version: Version) -> Bool {
  records(made, load)
    and are_loads_on_one_entry(made, version)
    and version.vector.covers(made.vector)
}

// A load comes after its entry. All else that it knew of came before that entry, or is a load on it
// that it carries. It carries no others.
spec fn carries_its_loads(version: Version, written: [Version]) -> Bool {
  :loaded(loading) = version.content else return true
  version.vector.is_after(loading.entry.vector)
    and (any entry in written { entry.content is :pile(_) and entry.entry() == loading.entry })
    and (every other in written {
      if version.vector.covers(other.vector) {
        loading.entry.vector.covers(other.vector) or carries(version, other)
      }
    })
    and every load in loads_of(version) {
      any made in written { is_source_of(made, load, version) }
    }
}

spec fn carries(version: Version, made: Version) -> Bool {
  are_loads_on_one_entry(made, version) and any load in loads_of(version) { records(made, load) }
}

proof fn has_source(version: Version, load: Load, written: [Version]) {
  require carries_its_loads(version, written) and loads_of(version).has(load)

  claim any made in written { is_source_of(made, load, version) }
}

proof fn change_carries_loads(was: Replica, pile: PileKey, written: [Version], made: Version) {
  require is_sound(was, pile, written) and is_next_edit(made, was)
  require every version in written { not version.vector.covers(made.vector) }
  require every version in written { carries_its_loads(version, written) }
  require can_replace(made.content, was.versions_of(pile))

  claim every version in written + [made] { carries_its_loads(version, written + [made]) }

  prove every version in written { carries_its_loads(version, written + [made]) } by {
    prove carries_its_loads(version, written)
  }

  if made.content is :loaded(loading) {
    spec held = was.versions_of(pile)
    prove written.has(held[0]) and carries_its_loads(held[0], written)
    prove made.vector.is_after(loading.entry.vector)
    prove any entry in written { entry.content is :pile(_) and entry.entry() == loading.entry }
    prove every other in written {
      if made.vector.covers(other.vector) {
        loading.entry.vector.covers(other.vector) or carries(made, other)
      }
    } by {
      prove has_seen(was, other)
      prove is_accounted_for(other, was, pile, written)
      if held.first_where(later => later.vector.covers(other.vector)) is some(later) {
        prove written.has(later) and carries_its_loads(later, written)
        prove every load in loads_of(later) { loads_of(made).has(load) }
      }
    }

    prove every load in loading.earlier {
      any source in written { is_source_of(source, load, made) }
    } by {
      prove is_counted(load, held)
      if held.first_where(later => loads_of(later).has(load)) is some(later) {
        prove written.has(later) and carries_its_loads(later, written)
        has_source(later, load, written)
        prove made.vector.covers(later.vector)
        prove are_loads_on_one_entry(later, made)
        if written.first_where(source => is_source_of(source, load, later)) is some(source) {
          prove is_source_of(source, load, made)
        }
      }
    }

    prove every load in loads_of(made) {
      loading.earlier.has(load) or is_source_of(made, load, made)
    }

    prove carries(made, made)
  }

  prove carries_its_loads(made, written + [made])
}
