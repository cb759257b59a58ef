import ./changes { Refusal, Resolution }
import ./piles { Patch, Pile }
import ./versions { Content }

const pine = Pile { location: "km 4", species: "pine", volume: 50 }

fn new_replica(machine: Size) -> Replica { Replica.new(Fleet.parse("a,b,c"), machine) }

fn Replica.contents(self, name: Str) -> List<Content> {
  @versions_of(name).map(version => version.content)
}

test "an edit changes only the fields that it gives" {
  var b = new_replica(1)
  b.apply("p", :add(pine))
  b.apply("p", :update(Patch { volume: 40 }))
  expect b.contents("p") == [:pile(Pile { location: "km 4", species: "pine", volume: 40 })]
  expect b.versions_of("p")[0].vector.counts == [0, 2, 0]
}

test "a deletion leaves a marker, and frees the name" {
  var a = new_replica(0)
  a.apply("p", :add(pine))
  expect a.apply("p", :add(pine)) fails Refusal.exists

  a.apply("p", :delete)
  expect a.contents("p") == [:deleted]

  a.apply("p", :add(pine))
  expect a.contents("p") == [:pile(pine)]
}

test "a pile that's unknown or deleted can't be edited or deleted" {
  var a = new_replica(0)
  a.apply("gone", :add(pine))
  a.apply("gone", :delete)
  change = each(Change.delete, Change.update(Patch { volume: 1 }))
  expect a.apply(each("gone", "unknown"), change) fails Refusal.missing
}

// Returns the replicas a, b and c, which all have the pile p.
fn fleet_with_pile() -> (Replica, Replica, Replica) {
  var a = new_replica(0), b = new_replica(1), c = new_replica(2)
  a.apply("p", :add(pine))
  b.receive(a)
  c.receive(a)
  (a, b, c)
}

test "a conflict blocks every ordinary change" {
  var (a, b, _) = fleet_with_pile()
  a.apply("p", :update(Patch { volume: 40 }))
  b.apply("p", :delete)
  a.receive(b)
  expect a.contents("p") == [:pile(Pile { ..pine, volume: 40 }), :deleted]
  expect a.apply("p", each(Change.delete, Change.update(Patch {}))) fails Refusal.in_conflict
  expect a.apply("p", :add(pine)) fails Refusal.exists
}

test "only another machine of the same fleet is received" {
  var a = new_replica(0)
  expect a.receive(new_replica(0)) fails Mismatch.same_machine
  expect a.receive(Replica.new(Fleet.parse("a,b,d"), 1)) fails Mismatch.other_fleet
}

test "a marker waits for an absent machine, and goes once that one is known to have seen it" {
  var (a, b, c) = fleet_with_pile()
  a.apply("p", :delete)
  b.receive(a)
  a.receive(b)
  expect a.contents("p") == [:deleted] and b.contents("p") == [:deleted]

  // c returns with its old copy, which doesn't bring the pile back.
  b.receive(c)
  expect b.contents("p") == [:deleted]

  // c is the last to see the marker, and the news reaches a by way of b.
  c.receive(b)
  b.receive(c)
  expect c.piles.is_empty() and b.piles.is_empty()
  b.receive(a)
  expect b.piles.is_empty() and a.contents("p") == [:deleted]
  a.receive(b)
  expect a.piles.is_empty()
}

test "a marker that's part of a conflict stays, though everyone has seen it" {
  var (a, b, c) = fleet_with_pile()
  a.apply("p", :delete)
  c.apply("p", :update(Patch { volume: 40 }))
  b.receive(a)
  c.receive(b)
  a.receive(c)
  expect a.contents("p") == [:deleted, :pile(Pile { ..pine, volume: 40 })]
}

test "a new pile with a forgotten name replaces the marker that others still hold" {
  var (a, b, c) = fleet_with_pile()
  a.apply("p", :delete)
  b.receive(a)
  c.receive(b)
  c.apply("p", :add(pine))
  a.receive(c)
  expect a.contents("p") == [:pile(pine)]
}

test "an old backup doesn't bring a pile back, even after its marker has gone" {
  var (a, b, c) = fleet_with_pile()
  var backup = copy b
  a.apply("p", :delete)
  b.receive(a)
  c.receive(b)
  c.receive(backup)
  backup.receive(c)
  expect c.piles.is_empty() and backup.piles.is_empty()
}

test "an old backup doesn't bring a pile back beside a new one of the same name" {
  var (a, b, c) = fleet_with_pile()
  var backup = copy b
  a.apply("p", :delete)
  b.receive(a)
  c.receive(b)
  a.receive(c)

  // This pile doesn't descend from the deleted one, since its machine has lost all record of that.
  var made_again = new_replica(2)
  oak = Pile { ..pine, species: "oak" }
  made_again.apply("p", :add(oak))
  a.receive(made_again)

  a.receive(backup)
  backup.receive(a)
  expect a.contents("p") == [:pile(oak)] and backup.contents("p") == [:pile(oak)]
}

test "a machine that's alone keeps no markers" {
  var only = Replica.new(Fleet.parse("only"), 0)
  only.apply("p", :add(pine))
  only.apply("p", :delete)
  expect only.piles.is_empty()
}

test "an edit that reuses a number is refused, even by way of another machine" {
  var (a, b, c) = fleet_with_pile()
  var restored = copy a
  a.apply("p", :update(Patch { volume: 40 }))
  b.receive(a)

  restored.apply("p", :update(Patch { volume: 30 }))
  for extra in 0..each(0, 2) { restored.apply("q{extra}", :add(pine)) }
  c.receive(restored)
  expect b.receive(each(restored, c)) fails Mismatch.forked("a")
  expect c.receive(b) fails Mismatch.forked("a")
}

test "a resolution can't keep only some of the loads that add up" {
  var (a, b, c) = fleet_with_pile()
  a.apply("p", :load(:stacked(18)))
  b.apply("p", :load(:hauled(40)))
  c.apply("p", :delete)
  a.receive(b)
  a.receive(c)

  held = copy a.versions_of("p")
  choice = Resolution { kept: held[..1], dropped: [held[1..]] }
  expect a.apply("p", :resolve(choice)) fails Refusal.unknown_version
}

test "a pile keeps a new name through loads, edits and its deletion" {
  var (a, b, _) = fleet_with_pile()
  a.apply("p", :update(Patch {}), name: "q")
  b.receive(a)
  for change in [Change.load(:hauled(5)), :update(Patch { volume: 40 }), :delete] {
    b.apply("p", change)
    expect b.name_of("p") == "q"
  }
}

test "a conflict goes by the most renamed version's name, and then by the first in order" {
  var (a, b, c) = fleet_with_pile()
  a.apply("p", :update(Patch {}), name: "y")
  b.apply("p", :update(Patch {}), name: "x")
  c.apply("p", :load(:hauled(5)))
  c.receive(a)
  expect c.name_of("p") == "y"

  c.receive(b)
  expect c.name_of("p") == "x"

  a.apply("p", :update(Patch {}), name: "z")
  c.receive(a)
  expect c.name_of("p") == "z"
}

test "a rename that reuses a number is refused, unless it gives the same name" {
  var (a, b, _) = fleet_with_pile()
  var restored = copy a
  a.apply("p", :update(Patch {}), name: "q")
  b.receive(a)

  name: Line = each("p", "q", "r")
  restored.apply("p", :update(Patch {}), name)
  expect (b.mismatch(restored) is none) == (name == "q")
}
