import system { FakeDisk }
import ./changes { Refusal }
import ./fleet { Fleet }
import ./names
import ./piles { Pile }
import ./replica { Release, add_by }

with Fs, Disk, FileInfo, FileControl = FakeDisk.new()

const pine = Pile { location: "km 4", species: "pine", volume: 50.125 }

// It has a live pile and a deleted one from each release.
fn sample() -> Replica {
  var replica = Replica.new(Fleet.parse("a,b"), 1)
  for release in Release.all {
    _ = add_by(release, edit replica, "kept {release.name}", pine)
    _ = add_by(release, edit replica, "gone", pine)
    _ = names.apply(edit replica, "gone", :delete)
  }

  replica
}

test "a replica reads back as it was saved" {
  create("d", sample())
  expect load(open("d")) == sample()
  expect create("d", sample()) fails Unusable { problem: :already_exists, .. }
}

test "a refused change leaves the replica as it was" {
  create("d", sample())
  expect update(open("d"), (edit replica) => {
    _ = names.apply(edit replica, "gone", :delete)
  }) fails Refusal.missing

  expect load(open("d")) == sample()
}

test "a directory with no replica is left alone" {
  io.make_folders("d")
  expect open("d") fails Unusable { problem: :no_replica, .. }
  expect io.list_names("d").is_empty()
}

test "every flipped bit and every truncation is noticed" {
  file = encode(sample())
  for at in 0..file.size {
    expect decode(file[..at]) fails Problem.damaged
    for bit in 0..8 {
      var flipped = copy file
      flipped[at] ^= u8(1 << bit)
      expect decode(flipped) fails Problem.damaged
    }
  }
}

test "a file of zeros is damaged" {
  expect decode(List.filled(each(4, 5, 4096), u8(0))) fails Problem.damaged
}

test "an intact file that isn't a replica is told from a damaged one" {
  var file = bytes.encode("something newer")
  file.put_le32(crc.crc32c(0, file))
  expect decode(file) fails Problem.unknown_format
}

// Nothing is restored in these tests, so there's never a warning.
fn sync_paths(here: Path, there: Path) {
  _ = sync(open(here), open(there), warnings => { expect warnings.is_empty() })
}

// Syncs a and b from either end, on a disk that may fail.
fn try_sync(is_from_a: Bool) {
  (if is_from_a { sync_paths("a", "b") } else { sync_paths("b", "a") }) catch _ {}
}

test "a sync never passes on an edit that a power cut could take from its author" {
  create("a", Replica.new(Fleet.parse("a,b"), 0))
  create("b", Replica.new(Fleet.parse("a,b"), 1))
  update(open("b"), (edit replica) => { _ = names.apply(edit replica, "first", :add(pine)) })

  // This is what an edit leaves if it's killed just after its rename.
  var edited = load(open("b"))
  _ = names.apply(edit edited, "second", :add(pine))
  io.save("b/new", encode(edited))
  io.rename("b/new", "b/replica", durable: false)

  Disk.power_loss_after = each(0..25)
  try_sync(each(true, false))
  Disk.restart(each(0..10))
  expect load(open("b")).seen().covers(load(open("a")).seen())
}

test "a sync that's cut off never records that the other side has what it lacks" {
  create("a", Replica.new(Fleet.parse("a,b"), 0))
  create("b", sample())

  Disk.power_loss_after = each(0..25)
  try_sync(each(true, false))
  Disk.restart(each(0..10))
  expect load(open("a")).seen().covers(load(open("b")).seen_by[0])
  expect load(open("b")).piles == sample().piles or load(open("a")).seen() == sample().seen()

  sync_paths("a", "b")
  for replica in [load(open("a")), load(open("b"))] {
    expect replica.piles.keys().map(key => "{replica.name_of(key)}")
      == ["kept current", "kept earlier"]
  }
}
