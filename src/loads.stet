// Wood that's stacked on a pile or hauled from it, and what that adds up to.
import ./edit_ids { EditId }
import ./piles { CubicMeters, Pile, Volume }
import ./version_vector { Vector }

pub type LoadVolume = CubicMeters where it > 0
pub type Movement = stacked(LoadVolume) | hauled(LoadVolume)

// It's saved with the two parts of its EditId as its own fields.
pub data Load { machine: Size, number: Size, movement: Movement }

pub fn Load.new(id: EditId, movement: Movement) -> Load {
  Load { machine: id.machine, number: id.number, movement }
}

pub fn Load.id(self) -> EditId { EditId { machine: @machine, number: @number } }

// An `add`, `edit`, `rename` or `resolve` that gave a pile values. Its vector tells it from every
// other one.
pub data Entry { author: Size, vector: Vector, pile: Pile }

pub fn Entry.id(self) -> EditId { EditId(@author, @vector) }

// An entry, and the loads that count on it.
pub data Tally { entry: Entry, loads: List<Load> }

// Thousandths of a cubic meter. Unlike CubicMeters, it has room for the sum of any list of loads.
pub type Liters = i128

pub spec fn Movement.exact_liters(self) -> Int {
  match self {
    :stacked(volume) => volume.units
    :hauled(volume) => -volume.units
  }
}

fn Movement.liters(self) -> Liters {
  match self {
    :stacked(volume) => volume.units
    :hauled(volume) => -volume.units
  }
}

pub fn Tally.liters(self) -> Liters {
  claim never panics
  claim result == @entry.pile.volume.units + @loads.sum(load => load.movement.exact_liters())

  @entry.pile.volume.units + @loads.sum(load => load.movement.liters())
}

// Returns none if the sum is below zero, or is too large for an entry.
pub fn Tally.volume(self) -> Volume? { Volume.of(CubicMeters.units(try Int.of(@liters()))) }

// Writes the amount in cubic meters, as in "-0.5".
pub fn volume_text(liters: Liters) -> Text {
  sign = if liters < 0 { "-" } else { "" }
  size = liters.abs()
  "{sign}{size / 1000}.{Int(size % 1000).zero_pad(3)}".without_trailing_zeros()
}
