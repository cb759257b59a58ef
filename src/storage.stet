// Keeps a replica in a directory, which has two files.
//
// `replica` holds the whole state, followed by its checksum. A change writes a new file and renames
// it into place, so a crash leaves the old state or the new one, and readers need no lock.
// `lock` is empty, and whoever changes the replica locks both it and the directory.
//
// A command opens each directory once, and reaches its files only through that handle. By the time
// that it saves, the path may lead to another replica, as when a memory stick has been changed.
import bytes
import crc
import io { Folder }
import ./replica { Replica }
import ./warnings { Warning, sync_warnings }

pub table Problem | message: Str {
  no_replica      | "there's no replica here"
  already_exists  | "there's already a replica here"
  damaged         | "the replica's file is damaged"
  unknown_format  | "the replica's file is in a format that this version can't read"
}

pub data Unusable { directory: Text, problem: Problem }

fn unusable(directory: Folder, problem: Problem) -> Unusable {
  Unusable { directory: directory.name, problem }
}

const replica_file = "replica"
const checksum_size = 4

// The file ends with the checksum of all that comes before.
spec fn is_intact(file: [u8]) -> Bool {
  end = file.size - checksum_size
  end > 0 and file.le32(end) == crc.crc32c(0, file[..end])
}

spec fn holds(file: [u8], replica: Replica) -> Bool {
  is_intact(file) and bytes.spells(file[..file.size - checksum_size], replica)
}

fn encode(replica: Replica) -> List<u8> {
  claim holds(result, replica)

  var file = bytes.encode(replica)
  file.put_le32(crc.crc32c(0, file))
  file
}

fn decode(file: [u8]) -> Replica {
  claim (fails Problem.damaged) == not is_intact(file)
  claim every saved: Replica {
    if holds(file, saved) { succeeds and result == saved }
  }

  end = file.size - checksum_size
  if end <= 0 or file.le32(end) != crc.crc32c(0, file[..end]) { fail Problem.damaged }
  bytes.try_decode<Replica>(file[..end]) else fail Problem.unknown_format
}

// Opens a directory that has a replica, so that a mistyped one doesn't get a lock file.
pub fn open(path: Path) -> Folder {
  claim never uses files except [files.read, Folder.open_to_edit]
  claim if succeeds {
    any Folder.open_to_edit(opened) returned folder { opened == path and identical(folder, result) }
  }

  directory = Folder.open_to_edit(path) catch io.Error { reason: :missing | :not_folder, .. } {
    fail Unusable { directory: path.display(), problem: :no_replica }
  }

  if not directory.exists(replica_file) { fail unusable(directory, :no_replica) }
  directory
}

pub fn load(directory: Folder) -> Replica {
  claim never uses files except [files.read]
  claim if succeeds {
    any Folder.read(from, name, _) returned file {
      identical(from, directory)
        and name == replica_file
        and any decode(read) returned replica { read == file and identical(replica, result) }
    }
  }

  file = directory.read(replica_file)
  decode(file) catch problem { fail unusable(directory, problem) }
}

fn save(directory: Folder, replica: Replica) {
  claim never uses files except [Folder.save]
  claim if succeeds { Folder.save returned _ }
  claim before Folder.save(to, name, file, _, durable) {
    identical(to, directory) and name == replica_file and holds(file, replica) and durable
  }

  directory.save(replica_file, encode(replica))
}

spec fn is_saved(directory: Folder, replica: Replica) -> Bool {
  any save(to, saved) returned _ { identical(to, directory) and identical(saved, replica) }
}

// Keeps other writers out of a directory until it's dropped. Neither lock is enough alone: one on
// the directory doesn't keep out another machine that has mounted it, and a file can be removed.
type Locks { on_directory: io.Lock, on_file: io.File }

// `held` is what the caller has already. Two directories' lock files may be hard links to one file.
fn lock(directory: Folder, wait: Duration = forever, held: read Locks? = none) -> Locks {
  claim never uses files except [files.read, Folder.lock, Folder.open_to_write, io.File.lock]

  on_directory = directory.lock(wait)
  on_file = directory.open_to_write("lock", durable: false)
  is_held = held is some(locks) and locks.on_file.stat().is_same_file(on_file.stat())
  if not is_held { on_file.lock(wait) }
  Locks { on_directory, on_file }
}

// Never waits for one directory while it holds the other, since the other machine may be starting
// the same sync from its end.
fn lock_both(here: Folder, there: Folder) -> (Locks, Locks) {
  loop {
    if try_lock_both(here, there) is some(both) { return both }
    if try_lock_both(there, here) is some(both) { return both }

    // One replica under two names would keep itself out forever.
    if load(here).mismatch(load(there)) is some(mismatch) { fail mismatch }
  }
}

fn try_lock_both(awaited: Folder, tried: Folder) -> (Locks, Locks)? {
  first = lock(awaited)
  second = lock(tried, wait: 0s, held: first) catch io.Error { reason: :busy, .. } { return none }
  (first, second)
}

pub fn create(directory: Path, replica: Replica) {
  claim never uses files except [io.make_folders, io.save_new]
  claim if succeeds { io.save_new returned _ }
  claim before io.save_new(path, file, _) {
    path == replica_path(directory) and holds(file, replica)
  }

  io.make_folders(directory)
  io.save_new(replica_path(directory), encode(replica)) catch io.Error { reason: :exists, .. } {
    fail Unusable { directory: directory.display(), problem: :already_exists }
  }
}

fn replica_path(directory: Path) -> Path { "{directory}/{replica_file}" }

// Changes the replica while other runs wait. The change is on the disk when this returns.
pub fn update<E>(directory: Folder, change: fn(edit Replica) fails E) {
  claim never uses files except [lock, load, save]
  claim if succeeds {
    any save(to, _) returned _ { identical(to, directory) }
  }

  claim save.calls.size <= 1

  _locks = lock(directory)
  var replica = load(directory)
  change(edit replica)
  save(directory, replica)
}

// Gives each replica all that the other has seen, and returns both as they end up. Each save is
// complete in itself, so a sync that's cut off needs no repair, and can just be run again.
//
// A replica only ever receives what's already on the other's disk. Otherwise a power cut could make
// a machine forget an edit that it had passed on, and give the same number to its next one.
//
// It calls `warn` before it saves anything, since a replica that has the pile no longer draws the
// warning, and a sync that was cut off would have swallowed it.
pub fn sync(here: Folder, there: Folder, warn: fn([Warning])) -> (Replica, Replica) {
  claim never uses files except [lock, Folder.sync, load, save]

  // A sync that succeeds has saved both replicas, and they've seen the same edits.
  claim if succeeds { is_saved(here, result.0) and is_saved(there, result.1) }
  claim if succeeds { result.0.seen() == result.1.seen() }

  // Only what's durable is passed on.
  claim before Replica.receive(_, sender) {
    is_saved(here, sender)
      or is_saved(there, sender)
      or ((any Folder.sync(flushed, name) returned _ { identical(flushed, there) and name == "" })
        and last load(from) returned loaded
        and identical(from, there)
        and identical(loaded, sender))
  }

  _locks = lock_both(here, there)
  var ours = load(here), theirs = load(there)

  // The last run there may have been killed after it renamed the file, but before that was durable.
  there.sync()

  warn(sync_warnings(ours, theirs))
  ours.receive(theirs)
  save(here, ours)
  theirs.receive(ours)
  save(there, theirs)

  // Only now is it true that the other machine has our deletions, so their markers may go.
  ours.receive(theirs)
  save(here, ours)
  (ours, theirs)
}
