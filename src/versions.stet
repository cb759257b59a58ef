// The versions of one pile, and which of them survive when two replicas meet.
import bytes { Bytes }
import ./piles { Pile }
import ./version_vector { Vector }

pub type Content = pile(Pile) | deleted

// One edit of a pile. A version whose content is `deleted` is a deletion's marker.
//
// `vector` counts all the edits that the author's machine had seen, of any pile, with this one.
// Counts for each pile would start again once its marker had gone, and a new pile of the same name
// would then look older than a marker that another machine still holds.
pub data Version { author: Size, vector: Vector, content: Content }
pub Version is Bytes

pub fn Version.descends_from(self, other: Version) -> Bool { @vector.is_after(other.vector) }

// Returns the versions of either side that no other version descends from.
pub fn merge(ours: [Version], theirs: [Version]) -> List<Version> {
  // A version gives way exactly when there's one whose author had seen it.
  claim every version in ours + theirs {
    result.has(version) == not (ours + theirs).any(other => other.vector.is_after(version.vector))
  }

  claim every version in result { ours.has(version) or theirs.has(version) }

  both = ours + theirs.filter(version => not ours.has(version))
  both.filter(version => not is_replaced(version, both))
}

fn is_replaced(version: Version, others: [Version]) -> Bool {
  others.any(other => other.descends_from(version))
}

// A pile is deleted if it has only markers, so two independent deletions agree.
pub fn is_deleted(versions: [Version]) -> Bool {
  claim result == not versions.any(version => version.content is :pile(_))

  versions.all(version => version.content is :deleted)
}

pub fn is_conflict(versions: [Version]) -> Bool {
  claim result == (versions.size >= 2 and versions.any(version => version.content is :pile(_)))

  versions.size > 1 and not is_deleted(versions)
}
