// Tells each edit in a fleet from every other.
import ./fleet { Fleet }
import ./version_vector { Vector }

// `number` is the edit's place among its machine's edits. They sort by machine and then by number.
pub data EditId { machine: Size, number: Size }
pub EditId is Ordered

// Identifies the edit that `author` made with this vector, which counts that edit last.
pub fn EditId.new(author: Size, vector: Vector) -> EditId {
  EditId { machine: author, number: vector.counts[author] }
}

pub fn EditId.is_counted_by(self, vector: Vector) -> Bool { vector.counts[@machine] >= @number }

// Returns what a driver calls the edit, as in "crane:7".
pub fn EditId.label(self, fleet: Fleet) -> Text { "{fleet.names[@machine]}:{@number}" }
