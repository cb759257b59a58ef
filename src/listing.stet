// Decides which piles a driver sees under each name, and which names have a conflict.
//
// No driver can give a pile a name that's in use. But a deleted pile's marker keeps its name, and a
// sync can bring together piles that got one name independently.
import ./piles { Line, PileKey }
import ./replica { Replica }
import ./versions { Version, is_conflict, is_deleted, pile_name }

// The pile with this key goes by this name. It's live, or else conflicts with one that is.
pub spec fn is_listed(replica: Replica, key: PileKey, name: Str) -> Bool {
  (not is_deleted(replica.versions_of(key)) or replica.is_disputed(key))
    and replica.name_of(key) == name
}

pub spec fn is_free(replica: Replica, name: Str) -> Bool {
  every key: PileKey { not is_listed(replica, key, name) }
}

pub spec fn is_only_one(replica: Replica, key: PileKey, name: Str) -> Bool {
  is_listed(replica, key, name)
    and every other: PileKey { other == key or not is_listed(replica, other, name) }
}

// Finding the disputes takes a look at every pile, so a Listing does it once for all its lookups.
pub type Listing { pub readonly replica: read Replica, disputed: Set<PileKey> }
  claim every key: PileKey { @disputed.has(key) == @replica.is_disputed(key) }

pub fn Listing.new(replica: Replica) -> Listing {
  Listing { replica, disputed: replica.disputed_keys() }
}

fn Listing.lists(self, key: PileKey, held: [Version]) -> Bool {
  not is_deleted(held) or @disputed.has(key)
}

pub fn Listing.listed_keys(self, name: Str) -> List<PileKey> {
  claim every key: PileKey { result.has(key) == is_listed(@replica, key, name) }
  claim result.all_distinct(key => key)
  claim result.is_empty() == is_free(@replica, name)
  claim every key: PileKey {
    is_only_one(@replica, key, name) == (result.size == 1 and result[0] == key)
  }

  var keys = List<PileKey>()
  for key, held in @replica.piles {
    invariant keys.all_distinct(each => each) and every done: PileKey {
      keys.has(done) == (not _rest.has(done) and is_listed(@replica, done, name))
    }

    if pile_name(key, held) == name and @lists(key, held) { keys.push(key) }
  }

  prove if keys.size > 0 { is_listed(@replica, keys[0], name) }
  prove if keys.size > 1 { is_listed(@replica, keys[1], name) and keys[0] != keys[1] }
  keys
}

// What a replica has of one pile. One that isn't listed has only markers, which are in no conflict.
pub data Record { name: Str, key: read PileKey, held: [Version], is_listed: Bool }

fn Listing.record(self, key: PileKey, held: [Version]) -> Record {
  from key, held

  Record { name: pile_name(key, held), key, held, is_listed: @lists(key, held) }
}

spec fn Listing.has_record(self, pile: Record) -> Bool {
  @replica.piles.get(pile.key) is some(held) and pile == @record(pile.key, held)
}

fn Listing.records_where(self, is_wanted: pure fn(Record) -> Bool) -> List<Record> {
  claim every key, held in @replica.piles {
    if is_wanted(@record(key, held)) { result.has(@record(key, held)) }
  }

  claim every pile in result { is_wanted(pile) and @has_record(pile) }
  claim result.all_distinct(pile => pile.key)

  var found = List<Record>()
  for key, held in @replica.piles {
    invariant found.all_distinct(each => each.key) and every each in found {
      is_wanted(each) and @has_record(each) and not _rest.has(each.key)
    }

    pile = @record(key, held)
    if is_wanted(pile) { found.push(pile) }
  }

  found
}

pub fn Listing.listed(self) -> List<Record> { @records_where(pile => pile.is_listed) }

pub fn Listing.unlisted(self) -> List<Record> { @records_where(pile => not pile.is_listed) }

// Returns the piles that a driver means by this name. One that isn't listed is only meant if
// there's nothing else.
pub fn Listing.shown(self, name: Str) -> List<Record> {
  named = @records_where(pile => pile.name == name)
  listed = named.filter(pile => pile.is_listed)
  if listed.is_empty() { named } else { listed }
}

pub fn Listing.conflicts(self) -> Set<Str> {
  // Rule 12. Two piles that are listed under one name are always a conflict.
  claim every first, _ in @replica.piles {
    every second, _ in @replica.piles {
      if are_namesakes(@replica, first, second) { result.has(@replica.name_of(first)) }
    }
  }

  conflicts_among(@listed())
}

// Returns the names under which a pile has a conflict, or several of these piles are listed.
pub fn conflicts_among(piles: [Record]) -> Set<Str> {
  claim has_shared_names(result, piles)

  var met = Set<Str>(), found = Set<Str>()
  for at, pile in piles {
    invariant every done in piles[..at] { not done.is_listed or met.has(done.name) }

    if pile.is_listed and (not met.add(pile.name) or is_conflict(pile.held)) {
      found.add(pile.name)
    }
  }

  found
}

// `names` has each name under which two of the piles are listed.
spec fn has_shared_names(names: Set<Str>, piles: [Record]) -> Bool {
  every first in piles {
    every second in piles {
      if first.is_listed
          and second.is_listed
          and first.key != second.key
          and first.name == second.name {
        names.has(first.name)
      }
    }
  }
}

spec fn are_namesakes(replica: Replica, first: PileKey, second: PileKey) -> Bool {
  name = replica.name_of(first)
  first != second and is_listed(replica, first, name) and is_listed(replica, second, name)
}
