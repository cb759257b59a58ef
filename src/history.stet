// Notices when a machine has given one number to two different edits.
//
// That happens if its replica is restored from a backup, made again or copied, and is then edited.
// Version vectors would take the new edit for the one that they already count, and drop it.
import bytes { Bytes }
import crc
import ./piles { PileKey }
import ./version_vector { Vector }
import ./versions { Content, Version }

// A checksum for each edit that a replica has seen, by machine and then in order.
pub data History { by_machine: List<List<u32>> }

pub fn History.new(machines: Size) -> History {
  History { by_machine: List.filled(machines, List<u32>()) }
}

// A version as it was encoded before there were renames. An edit has to keep its checksum, or a
// restored replica that repeated it with this release would be refused.
data Unnamed { author: Size, vector: Vector, content: Content }
Unnamed is Bytes

// Stands for an edit: its pile, its author, all that the author had seen, and what it wrote.
pub fn checksum(key: PileKey, version: Version) -> u32 {
  encoded = if version.naming is none {
    bytes.encode(Unnamed {
      author: version.author,
      vector: version.vector,
      content: version.content,
    })
  } else {
    bytes.encode(version)
  }

  crc.crc32c(crc.crc32c(0, Str(key)), encoded)
}

// This history has all of `earlier`'s checksums, each under the same machine and number.
pub spec fn History.extends(self, earlier: History) -> Bool {
  @by_machine.size == earlier.by_machine.size and every machine, checksums in earlier.by_machine {
    checksums.is_prefix_of(@by_machine[machine])
  }
}

// Each of the machine's edits that both histories have has the same checksum in both.
pub spec fn History.agrees_with(self, other: History, machine: Int) -> Bool {
  ours = @by_machine.get(machine) else return true
  theirs = other.by_machine.get(machine) else return true
  every at in 0..min(ours.size, theirs.size) { ours[at] == theirs[at] }
}

pub fn History.record(edit self, key: PileKey, version: Version) {
  claim @by_machine.size == old @by_machine.size
  claim every machine, was in old @by_machine {
    @by_machine[machine]
      == if machine == version.author { was + [checksum(key, version)] } else { was }
  }

  @by_machine[version.author].push(checksum(key, version))
}

// Returns the first machine whose edits differ, as far as both histories go.
pub fn History.forked_machine(self, other: History) -> Int? {
  claim if result is some(machine) {
    0 <= machine < @by_machine.size and not @agrees_with(other, machine)
  } else {
    every machine in 0..@by_machine.size { @agrees_with(other, machine) }
  }

  for machine, ours in @by_machine {
    theirs = other.by_machine[machine]
    if ours.first_items(theirs.size) != theirs.first_items(ours.size) { return machine }
  }

  none
}

pub fn History.joined(self, other: History) -> History {
  proved require @by_machine.size == other.by_machine.size
  proved require every machine in 0..@by_machine.size { @agrees_with(other, machine) }

  claim result.extends(self) and result.extends(other)

  History {
    by_machine: List.filled_by(@by_machine.size, machine => {
      ours = @by_machine[machine]
      theirs = other.by_machine[machine]
      if ours.size >= theirs.size { ours } else { theirs }
    }),
  }
}
