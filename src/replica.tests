import ./changes { Refusal }
import ./piles { Patch, Pile }
import ./versions { Content }

const pine = Pile { location: "km 4", species: "pine", volume: 50 }

fn new_replica(machine: Size) -> Replica { Replica.new(Fleet.parse("a,b,c"), machine) }

fn Replica.contents(self, name: Str) -> List<Content> {
  @versions_of(name).map(version => version.content)
}

test "an edit changes only the fields that it gives" {
  var b = new_replica(1)
  b.apply("p", :add(pine))
  b.apply("p", :update(Patch { volume: 40 }))
  expect b.contents("p") == [:pile(Pile { location: "km 4", species: "pine", volume: 40 })]
  expect b.versions_of("p")[0].vector.counts == [0, 2, 0]
}

test "a deletion leaves a marker, and frees the name" {
  var a = new_replica(0)
  a.apply("p", :add(pine))
  expect a.apply("p", :add(pine)) fails Refusal.exists

  a.apply("p", :delete)
  expect a.contents("p") == [:deleted]

  a.apply("p", :add(pine))
  expect a.contents("p") == [:pile(pine)]
}

test "a pile that's unknown or deleted can't be edited or deleted" {
  var a = new_replica(0)
  a.apply("gone", :add(pine))
  a.apply("gone", :delete)
  change = each(Change.delete, Change.update(Patch { volume: 1 }))
  expect a.apply(each("gone", "unknown"), change) fails Refusal.missing
}
