// Where a pile began, which tells whether a change to another pile was made knowing of it.
import ./edit_ids { EditId }
import ./versions { Version }

// Whoever has seen one of these edits knows of the pile. That's just its add, unless an earlier
// release made it without recording that. Its first versions that are still known then stand in.
pub type Origin = List<EditId>

// Returns the earliest edits of the pile that its versions tell of.
pub fn earliest_edits(held: [Version]) -> Origin {
  held.map(version => {
    if version.content is :loaded(loading) { loading.entry.id() } else { version.id() }
  })
}

// Returns true if a change to one pile, which has the versions `held`, was made knowing of another.
// A version knows all that the ones that it replaced did.
pub fn knew_of(held: [Version], other: [Version], other_origin: [EditId]) -> Bool {
  held.any(version => {
    other_origin.any(id => id.is_counted_by(version.vector))
      or other.any(known => has_seen(version, known))
  })
}

// The author of `version` had `other`, or at least the entry that it's a load on.
fn has_seen(version: Version, other: Version) -> Bool {
  version.vector.covers(other.vector)
    or (other.content is :loaded(loading) and version.vector.covers(loading.entry.vector))
}
