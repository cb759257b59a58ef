// Keeps a replica in a directory, which has two files.
//
// `replica` holds the whole state, followed by its checksum. A change writes a new file and renames
// it into place, so a crash leaves the old state or the new one, and readers need no lock.
// `lock` is empty, and whoever changes the replica locks it. It's a file because a lock on the
// directory wouldn't keep out another machine that has mounted it.
import bytes
import crc
import io
import ./replica { Replica }

pub table Problem | message: Str {
  no_replica      | "there's no replica here"
  already_exists  | "there's already a replica here"
  damaged         | "the replica's file is damaged"
  unknown_format  | "the replica's file is in a format that this version can't read"
}

pub data Unusable { directory: Text, problem: Problem }

fn unusable(directory: Path, problem: Problem) -> Unusable {
  Unusable { directory: directory.display(), problem }
}

const checksum_size = 4

fn encode(replica: Replica) -> List<u8> {
  var file = bytes.encode(replica)
  file.put_le32(crc.crc32c(0, file))
  file
}

fn decode(file: [u8]) -> Replica {
  end = file.size - checksum_size
  if end <= 0 or file.le32(end) != crc.crc32c(0, file[..end]) { fail Problem.damaged }
  bytes.try_decode<Replica>(file[..end]) else fail Problem.unknown_format
}

pub fn load(directory: Path) -> Replica {
  file = io.read("{directory}/replica") catch io.Error { reason: :missing, .. } {
    fail unusable(directory, :no_replica)
  }

  decode(file) catch problem { fail unusable(directory, problem) }
}

fn save(directory: Path, replica: Replica) {
  claim if succeeds { io.save(_, _, durable: true) returned _ }

  io.save("{directory}/replica", encode(replica))
}

// The lock lasts until the result is dropped.
fn lock(directory: Path) -> io.File {
  // A mistyped directory shouldn't get a lock file.
  if not io.exists("{directory}/replica") { fail unusable(directory, :no_replica) }
  file = io.open_to_write("{directory}/lock", durable: false)
  file.lock()
  file
}

pub fn create(directory: Path, replica: Replica) {
  io.make_folders(directory)
  io.save_new("{directory}/replica", encode(replica)) catch io.Error { reason: :exists, .. } {
    fail unusable(directory, :already_exists)
  }
}

// Changes the replica while other runs wait. The change is on the disk when this returns.
pub fn update<E>(directory: Path, change: fn(edit Replica) fails E) {
  claim if succeeds { save returned _ }

  _lock = lock(directory)
  var replica = load(directory)
  change(edit replica)
  save(directory, replica)
}
