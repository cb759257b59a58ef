// The versions of one pile, and which of them survive when two replicas meet.
import bytes { Bytes }
import ./edit_ids { EditId }
import ./fleet { Fleet }
import ./loads { Entry, Load, Movement, Tally }
import ./piles { Line, Pile, PileKey }
import ./version_vector { Vector }

// A Loading is behind a pointer, so that it doesn't make every version larger and every sync
// slower.
pub type Content = pile(Pile) | deleted | loaded(Frozen<Loading>)

// A load, with the entry that it was made on and the loads that counted there until then. So it can
// replace the versions that it descends from, like any other edit, and none of their wood is lost.
pub data Loading { entry: Entry, earlier: List<Load>, movement: Movement }

// One edit of a pile. A version whose content is `deleted` is a deletion's marker. What a driver
// calls a version is a Branch, which may have several of these.
//
// `vector` counts all the edits that the author's machine had seen, of any pile, with this one.
// So it also tells which other piles the author knew of, and can be compared with what a replica
// has seen even when that has no record of the pile left.
pub data Version {
  author: Size,
  vector: Vector,
  content: Content,
  naming: Frozen<Naming>? = none,  // Earlier releases added piles with none, and the name as key.
}

pub Version is Bytes

pub fn Version.id(self) -> EditId { EditId(@author, @vector) }

// What a version calls its pile, and how many times that had changed.
pub data Naming { name: Line, renames: Size }

pub fn Version.name(self, key: PileKey) -> Str {
  if @naming is some(naming) { naming.name } else { Str(key) }
}

fn Version.renames(self) -> Size { @naming?.renames else 0 }

// In a conflict, a pile goes by the name of its most renamed version, since a name that it has left
// may be another pile's by now.
fn leading(key: PileKey, held: [Version]) -> read Version? {
  held.min_by(version => (-version.renames(), version.name(key)))
}

// Returns the name that the pile goes by.
pub fn pile_name(key: PileKey, held: [Version]) -> Str {
  claim if held.is_empty() {
    result == Str(key)
  } else {
    any version in held { version.name(key) == result }
  }

  if leading(key, held) is some(version) { version.name(key) } else { Str(key) }
}

// A pile's name doesn't depend on the order in which its versions arrived.
pub proof fn same_versions_same_name(key: PileKey, first: List<Version>, second: List<Version>) {
  require every version: Version { first.has(version) == second.has(version) }

  claim pile_name(key, first) == pile_name(key, second)
}

// Returns the naming of a version that replaces `held`, and calls the pile `name` if that's given.
pub fn next_naming(key: PileKey, held: [Version], name: Line?) -> Frozen<Naming>? {
  naming = if leading(key, held) is some(version) { version.naming } else { none }
  if name is some(given) and given != pile_name(key, held) {
    return Frozen.of(Naming { name: given, renames: (naming?.renames else 0) + 1 })
  }

  naming
}

pub fn Version.descends_from(self, other: Version) -> Bool { @vector.is_after(other.vector) }

// Returns the versions of either side that no other version descends from.
pub fn merge(ours: [Version], theirs: [Version]) -> List<Version> {
  // A version gives way exactly when there's one whose author had seen it.
  claim every version in ours + theirs {
    result.has(version) == not (ours + theirs).any(other => other.vector.is_after(version.vector))
  }

  claim every version in result { ours.has(version) or theirs.has(version) }

  both = ours + theirs.filter(version => not ours.has(version))
  both.filter(version => not is_replaced(version, both))
}

fn is_replaced(version: Version, others: [Version]) -> Bool {
  others.any(other => other.descends_from(version))
}

// A pile is deleted if it has only markers, so two independent deletions agree.
pub fn is_deleted(versions: [Version]) -> Bool {
  claim result == not versions.any(version => version.content is not :deleted)

  versions.all(version => version.content is :deleted)
}

pub fn is_conflict(versions: [Version]) -> Bool {
  claim result == (versions.any(version => version.content is not :deleted) and is_split(versions))

  versions.size > 1
    and not is_deleted(versions)
    and not versions.all(version => version.adds_up_with(versions[0]))
}

// There are several versions, and they aren't all loads on one entry.
pub spec fn is_split(versions: [Version]) -> Bool {
  versions.size >= 2 and any first in versions {
    any second in versions { not are_loads_on_one_entry(first, second) }
  }
}

pub spec fn are_loads_on_one_entry(first: Version, second: Version) -> Bool {
  first.content is :loaded(ours)
    and second.content is :loaded(theirs)
    and ours.entry == theirs.entry
}

// This is the only exception to the rule that independent changes conflict.
fn Version.adds_up_with(self, other: Version) -> Bool {
  @content is :loaded(ours) and other.content is :loaded(theirs) and ours.entry == theirs.entry
}

// What a driver sees as one version: an entry, a marker, or all of the latest loads on one entry.
pub type Branch = List<Version>

// Returns what a driver calls a branch with these parts, as in "fwd:2,truck:1".
pub fn branch_label(parts: [Version], fleet: Fleet) -> Text {
  parts.map(part => part.id().label(fleet)).join(",")
}

pub spec fn are_in_one_branch(first: Version, second: Version) -> Bool {
  first == second or are_loads_on_one_entry(first, second)
}

pub fn Version.shares_branch_with(self, other: Version) -> Bool {
  claim result == are_in_one_branch(self, other)

  self == other or @adds_up_with(other)
}

// Each version is in a branch, with just the versions that it adds up with, and no branch is
// repeated.
spec fn are_branches(found: [Branch], held: [Version]) -> Bool {
  (every branch in found { branch.size > 0 and held.has(branch[0]) })
    and (every branch in found {
      every version: Version {
        branch.has(version) == (held.has(version) and are_in_one_branch(version, branch[0]))
      }
    })
    and (every version in held {
      any branch in found { branch.has(version) }
    })
    and every at in 0..found.size {
      every before in 0..at { not are_in_one_branch(found[at][0], found[before][0]) }
    }
}

// Replicas hold versions in the order that they arrived. All of them get the same branches from
// this, in order of their first machine, and each with its parts in order of machine.
pub fn branches(held: [Version]) -> List<Branch> {
  claim are_branches(result, held)

  var found = List<Branch>()
  sorted = held.sorted_by(version => version.author)
  spec in_order = sorted
  for done, version in take sorted {
    invariant are_branches(found, in_order[..done])

    if found.find_where(branch => branch[0].shares_branch_with(version)) is some(at) {
      found[at].push(version)
    } else {
      found.push([version])
    }
  }

  found
}

// Returns the entry that this version is, or that it's a load on. A marker has none.
pub fn Version.entry(self) -> Entry? {
  match @content {
    :pile(pile) => Entry { author: @author, vector: @vector, pile }
    :deleted => none
    :loaded(loading) => loading.entry
  }
}

// Returns this version's own load, after those that it knew of.
fn Version.loads(self) -> List<Load> {
  claim result == loads_of(self)

  :loaded(loading) = @content else return []
  loading.earlier + [Load(@id(), loading.movement)]
}

// Returns the entry of these versions, and each of their loads once, by machine and then by number.
pub fn tally_of(parts: [Version]) -> Tally? {
  claim result?.entry == if parts.first() is some(first) { first.entry() } else { none }
  claim if result is some(tally) {
    (every load: Load { tally.loads.has(load) == is_counted(load, parts) })
      and tally.loads.all_distinct(load => load)
      and tally.loads.sum(load => load.movement.exact_liters()) == net_liters(parts)
  }

  entry = try (try parts.first()).entry()
  var loads = Set.of(parts.flat_map(part => part.loads())).keys()
  loads.sort_by(load => load.id())
  proof adds_up_to_net(loads, parts)
  Tally { entry, loads }
}

// One of the versions is this load, or knew of it on its own entry.
pub spec fn is_counted(load: Load, parts: [Version]) -> Bool {
  any part in parts { loads_of(part).has(load) }
}

// Anything may take the place of the versions `held`, except that a load has to be made on their
// entry, and carry all of their loads.
pub spec fn can_replace(content: Content, held: [Version]) -> Bool {
  :loaded(loading) = content else return true
  held.size > 0
    and (every version in held { version.entry() == loading.entry })
    and every load: Load { loading.earlier.has(load) == is_counted(load, held) }
}

pub spec fn loads_of(version: Version) -> [Load] {
  :loaded(loading) = version.content else return []
  number = version.vector.counts.get(version.author) else return []
  loading.earlier + [Load { machine: version.author, number, movement: loading.movement }]
}

// What the versions' loads add up to. One that several of them knew of only counts once.
pub spec fn net_liters(parts: [Version]) -> Int {
  without_repeats(parts.flat_map(part => loads_of(part))).sum(load => load.movement.exact_liters())
}

spec fn without_repeats(loads: [Load]) -> [Load] {
  claim every load: Load { result.has(load) == loads.has(load) }
  claim result.all_distinct(load => load)

  last = loads.last() else return []
  before = without_repeats(loads[..loads.size - 1])
  if before.has(last) { before } else { before + [last] }
}

// Any list that has each counted load once gives the same sum, whatever its order.
proof fn adds_up_to_net(loads: [Load], parts: [Version]) {
  require loads.all_distinct(load => load)
  require every load: Load { loads.has(load) == is_counted(load, parts) }

  claim loads.sum(load => load.movement.exact_liters()) == net_liters(parts)

  spec counted = without_repeats(parts.flat_map(part => loads_of(part)))

  // Each load is in both lists once, so one is a reordering of the other.
  prove every load in loads + counted { loads.count_of(load) == counted.count_of(load) } by {
    occurs_once(loads, load)
    occurs_once(counted, load)  // The same goes for the other list.
  }

  permutation_sum(loads, counted, load => load.movement.exact_liters())
}

proof fn occurs_once(loads: [Load], load: Load) {
  require loads.all_distinct(each => each)

  claim loads.count_of(load) == if loads.has(load) { 1 } else { 0 }
}

// Rule 6. The order in which a branch's parts arrived doesn't affect its volume.
pub proof fn same_parts_same_volume(first: [Version], second: [Version]) {
  require every version: Version { first.has(version) == second.has(version) }

  claim net_liters(first) == net_liters(second)

  spec counted = without_repeats(first.flat_map(part => loads_of(part)))
  prove every load: Load { counted.has(load) == is_counted(load, first) }
  prove every load: Load { is_counted(load, second) == is_counted(load, first) }
  adds_up_to_net(counted, second)
}
