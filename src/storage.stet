// Keeps a replica in a directory, which has two files.
//
// `replica` holds the whole state, followed by its checksum. A change writes a new file and renames
// it into place, so a crash leaves the old state or the new one, and readers need no lock.
// `lock` is empty, and whoever changes the replica locks it. It's a file because a lock on the
// directory wouldn't keep out another machine that has mounted it.
import bytes
import crc
import io
import ./replica { Replica }

pub table Problem | message: Str {
  no_replica      | "there's no replica here"
  already_exists  | "there's already a replica here"
  damaged         | "the replica's file is damaged"
  unknown_format  | "the replica's file is in a format that this version can't read"
}

pub data Unusable { directory: Text, problem: Problem }

fn unusable(directory: Path, problem: Problem) -> Unusable {
  Unusable { directory: directory.display(), problem }
}

const checksum_size = 4

fn encode(replica: Replica) -> List<u8> {
  var file = bytes.encode(replica)
  file.put_le32(crc.crc32c(0, file))
  file
}

fn decode(file: [u8]) -> Replica {
  end = file.size - checksum_size
  if end <= 0 or file.le32(end) != crc.crc32c(0, file[..end]) { fail Problem.damaged }
  bytes.try_decode<Replica>(file[..end]) else fail Problem.unknown_format
}

pub fn load(directory: Path) -> Replica {
  file = io.read("{directory}/replica") catch io.Error { reason: :missing, .. } {
    fail unusable(directory, :no_replica)
  }

  decode(file) catch problem { fail unusable(directory, problem) }
}

fn save(directory: Path, replica: Replica) {
  claim if succeeds { io.save(_, _, durable: true) returned _ }

  io.save("{directory}/replica", encode(replica))
}

// Opens the file to lock. A lock on it lasts until it's dropped.
fn open_lock(directory: Path) -> io.File {
  // A mistyped directory shouldn't get a lock file.
  if not io.exists("{directory}/replica") { fail unusable(directory, :no_replica) }
  io.open_to_write("{directory}/lock", durable: false)
}

// Never waits for one lock while it holds the other, since the other machine may be starting the
// same sync from its end.
fn lock_both(here: Path, there: Path) -> (io.File, io.File) {
  ours = open_lock(here)
  theirs = open_lock(there)
  while not try_lock_both(ours, theirs) and not try_lock_both(theirs, ours) {
    // One replica under two names would keep itself out forever.
    if load(here).mismatch(load(there)) is some(mismatch) { fail mismatch }
  }

  (ours, theirs)
}

fn try_lock_both(awaited: io.File, tried: io.File) -> Bool {
  awaited.lock()
  tried.lock(wait: 0s) catch io.Error { reason: :busy, .. } {
    awaited.unlock()
    return false
  }

  true
}

pub fn create(directory: Path, replica: Replica) {
  io.make_folders(directory)
  io.save_new("{directory}/replica", encode(replica)) catch io.Error { reason: :exists, .. } {
    fail unusable(directory, :already_exists)
  }
}

// Changes the replica while other runs wait. The change is on the disk when this returns.
pub fn update<E>(directory: Path, change: fn(edit Replica) fails E) {
  claim if succeeds { save returned _ }

  lock = open_lock(directory)
  lock.lock()
  var replica = load(directory)
  change(edit replica)
  save(directory, replica)
}

// Gives each replica all that the other has seen, and returns both as they end up. Each save is
// complete in itself, so a sync that's cut off needs no repair, and can just be run again.
//
// A replica only ever receives what's already on the other's disk. Otherwise a power cut could make
// a machine forget an edit that it had passed on, and give the same number to its next one.
pub fn sync(here: Path, there: Path) -> (Replica, Replica) {
  _locks = lock_both(here, there)
  var ours = load(here), theirs = load(there)

  // The last run there may have been killed after it renamed the file, but before that was durable.
  io.sync(there)

  ours.receive(theirs)
  save(here, ours)
  theirs.receive(ours)
  save(there, theirs)

  // Only now is it true that the other machine has our deletions, so their markers may go.
  ours.receive(theirs)
  save(here, ours)
  (ours, theirs)
}
