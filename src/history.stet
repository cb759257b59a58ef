// Notices when a machine has given one number to two different edits.
//
// That happens if its replica is restored from a backup, made again or copied, and is then edited.
// Version vectors would take the new edit for the one that they already count, and drop it.
import bytes
import crc
import ./versions { Version }

// A checksum for each edit that a replica has seen, by machine and then in order.
pub data History { by_machine: List<List<u32>> }

pub fn History.new(machines: Size) -> History {
  History { by_machine: List.filled(machines, List<u32>()) }
}

pub fn History.record(edit self, name: Str, version: Version) {
  checksum = crc.crc32c(crc.crc32c(0, name), bytes.encode(version))
  @by_machine[version.author].push(checksum)
}

// Returns the first machine whose edits differ, as far as both histories go.
pub fn History.forked_machine(self, other: History) -> Int? {
  for machine, ours in @by_machine {
    theirs = other.by_machine[machine]
    if ours.first_items(theirs.size) != theirs.first_items(ours.size) { return machine }
  }

  none
}

pub fn History.joined(self, other: History) -> History {
  History {
    by_machine: List.filled_by(@by_machine.size, machine => {
      ours = @by_machine[machine]
      theirs = other.by_machine[machine]
      if ours.size >= theirs.size { ours } else { theirs }
    }),
  }
}
