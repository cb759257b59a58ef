import ./changes { Change, Refusal, Resolution }
import ./names
import ./piles { Patch, Pile }

const pine = Pile { location: "km 4", species: "pine", volume: 50 }

// Today an add gives its pile a key of its own. Earlier releases used the name as the key, so two
// adds of one name made one pile. Replicas still hold and receive what they wrote.
pub type Release = current | earlier

// Adds a pile as the release would, and returns its key.
pub fn add_by(release: Release, edit replica: Replica, name: Line, pile: Pile) -> PileKey {
  if release is :current { return names.apply(edit replica, name, :add(pile)) }

  replica.write(PileKey(name), :pile(pile))
  PileKey(name)
}

fn new_replica(machine: Size) -> Replica { Replica.new(Fleet.parse("a,b,c"), machine) }

fn Replica.change(edit self, name: Line, change: Change) {
  _ = names.apply(edit self, name, change)
}

fn Replica.contents(self, key: PileKey) -> List<Content> {
  @versions_of(key).map(version => version.content)
}

// Returns the replicas a, b and c, which all have a pile named p, and that pile's key. Unless a
// test gives the release that added it, the test runs for each.
fn fleet_with_pile(release: Release? = none) -> (Replica, Replica, Replica, PileKey) {
  var a = new_replica(0), b = new_replica(1), c = new_replica(2)
  key = add_by(release else each(Release.all), edit a, "p", pine)
  b.receive(a)
  c.receive(a)
  (a, b, c, key)
}

test "an edit changes only the fields that it gives" {
  var b = new_replica(1)
  key = add_by(each(Release.all), edit b, "p", pine)
  b.change("p", :update(Patch { volume: 40 }))
  expect b.contents(key) == [:pile(Pile { location: "km 4", species: "pine", volume: 40 })]
  expect b.versions_of(key)[0].vector.counts == [0, 2, 0]
}

test "a deletion leaves a marker, which a new pile of that name leaves alone" {
  var (a, _, _, key) = fleet_with_pile()
  expect a.change("p", :add(pine)) fails Refusal.exists

  a.change("p", :delete)
  expect a.contents(key) == [:deleted]

  new_key = add_by(:current, edit a, "p", pine)
  expect a.contents(key) == [:deleted] and a.contents(new_key) == [:pile(pine)]
}

test "an earlier release's add replaces the marker of its name, even one that it had dropped" {
  var (a, b, c, key) = fleet_with_pile(:earlier)
  a.change("p", :delete)
  is_dropped = each(false, true)
  if is_dropped { b.receive(a) }
  c.receive(if is_dropped { b } else { a })
  expect c.piles.is_empty() == is_dropped

  _ = add_by(:earlier, edit c, "p", pine)
  a.receive(c)
  expect a.contents(key) == [:pile(pine)] and c.contents(key) == [:pile(pine)]
}

test "a pile that's unknown or deleted can't be edited or deleted" {
  var (a, _, _, _) = fleet_with_pile()
  a.change("p", :delete)
  change = each(Change.delete, Change.update(Patch { volume: 1 }))
  expect a.change(each("p", "unknown"), change) fails Refusal.missing
}

test "a conflict blocks every ordinary change" {
  var (a, b, _, key) = fleet_with_pile()
  a.change("p", :update(Patch { volume: 40 }))
  b.change("p", :delete)
  a.receive(b)
  expect a.contents(key) == [:pile(Pile { ..pine, volume: 40 }), :deleted]
  expect a.change("p", each(Change.delete, Change.update(Patch {}))) fails Refusal.in_conflict
  expect a.change("p", :add(pine)) fails Refusal.exists
}

test "only another machine of the same fleet is received" {
  var a = new_replica(0)
  expect a.receive(new_replica(0)) fails Mismatch.same_machine
  expect a.receive(Replica.new(Fleet.parse("a,b,d"), 1)) fails Mismatch.other_fleet
}

test "a marker waits for an absent machine, and goes once that one is known to have seen it" {
  var (a, b, c, key) = fleet_with_pile()
  a.change("p", :delete)
  b.receive(a)
  a.receive(b)
  expect a.contents(key) == [:deleted] and b.contents(key) == [:deleted]

  // c returns with its old copy, which doesn't bring the pile back.
  b.receive(c)
  expect b.contents(key) == [:deleted]

  // c is the last to see the marker, and the news reaches a by way of b.
  c.receive(b)
  b.receive(c)
  expect c.piles.is_empty() and b.piles.is_empty()
  b.receive(a)
  expect b.piles.is_empty() and a.contents(key) == [:deleted]
  a.receive(b)
  expect a.piles.is_empty()
}

test "a marker that's part of a conflict stays, though everyone has seen it" {
  var (a, b, c, key) = fleet_with_pile()
  a.change("p", :delete)
  c.change("p", :update(Patch { volume: 40 }))
  b.receive(a)
  c.receive(b)
  a.receive(c)
  expect a.contents(key) == [:deleted, :pile(Pile { ..pine, volume: 40 })]
}

test "an old backup doesn't bring a pile back, even after its marker has gone" {
  var (a, b, c, _) = fleet_with_pile()
  var backup = copy b
  a.change("p", :delete)
  b.receive(a)
  c.receive(b)
  c.receive(backup)
  backup.receive(c)
  expect c.piles.is_empty() and backup.piles.is_empty()
}

test "an old backup doesn't bring a pile back beside a new one of the same name" {
  release = each(Release.all)
  var (a, b, c, _) = fleet_with_pile(release)
  var backup = copy b
  a.change("p", :delete)
  b.receive(a)
  c.receive(b)
  a.receive(c)

  // This pile doesn't descend from the deleted one, since its machine has lost all record of that.
  var made_again = new_replica(2)
  oak = Pile { ..pine, species: "oak" }
  new_key = add_by(release, edit made_again, "p", oak)
  a.receive(made_again)

  a.receive(backup)
  backup.receive(a)
  for replica in [a, backup] {
    expect replica.piles.size == 1 and replica.contents(new_key) == [:pile(oak)]
  }
}

test "a machine that's alone keeps no markers" {
  var only = Replica.new(Fleet.parse("only"), 0)
  _ = add_by(each(Release.all), edit only, "p", pine)
  only.change("p", :delete)
  expect only.piles.is_empty()
}

test "an edit that reuses a number is refused, even by way of another machine" {
  var (a, b, c, _) = fleet_with_pile()
  var restored = copy a
  a.change("p", :update(Patch { volume: 40 }))
  b.receive(a)

  restored.change("p", :update(Patch { volume: 30 }))
  for extra in 0..each(0, 2) { restored.change("q{extra}", :add(pine)) }
  c.receive(restored)
  expect b.receive(each(restored, c)) fails Mismatch.forked("a")
  expect c.receive(b) fails Mismatch.forked("a")
}

test "a resolution can't keep only some of the loads that add up" {
  var (a, b, c, key) = fleet_with_pile()
  a.change("p", :load(:stacked(18)))
  b.change("p", :load(:hauled(40)))
  c.change("p", :delete)
  a.receive(b)
  a.receive(c)

  held = copy a.versions_of(key)
  choice = Resolution { kept: held[..1], dropped: [held[1..]] }
  expect a.change("p", :resolve(choice)) fails Refusal.unknown_version
}

test "a pile keeps a new name through loads, edits and its deletion" {
  var (a, b, _, key) = fleet_with_pile()
  a.change("p", :rename("q"))
  b.receive(a)
  for change in [Change.load(:hauled(5)), :update(Patch { volume: 40 }), :delete] {
    b.change("q", change)
    expect b.name_of(key) == "q"
  }
}

test "a conflict goes by the most renamed version's name, and then by the first in order" {
  var (a, b, c, key) = fleet_with_pile()
  a.change("p", :rename("y"))
  b.change("p", :rename("x"))
  c.change("p", :load(:hauled(5)))
  c.receive(a)
  expect c.name_of(key) == "y"

  c.receive(b)
  expect c.name_of(key) == "x"

  a.change("y", :rename("z"))
  c.receive(a)
  expect c.name_of(key) == "z"
}

test "a rename that reuses a number is refused, unless it gives the same name" {
  var (a, b, _, _) = fleet_with_pile()
  var restored = copy a
  a.change("p", :rename("q"))
  b.receive(a)

  name: Line = each("p", "q", "r")
  if name == "p" {
    restored.change("p", :update(Patch {}))
  } else {
    restored.change("p", :rename(name))
  }

  expect (b.mismatch(restored) is none) == (name == "q")
}
