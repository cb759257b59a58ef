import ./changes { Change }
import ./piles { Patch, Pile }
import ./versions { tally_of }

fn World.change(edit self, machine: Size, change: Change) {
  @write(machine, copy @pile, change.applied_to(@held_by(machine)))
}

// The rules would hold of a World in which nothing ever happened.
test "a World reaches a conflict, and a marker's end" {
  var world = World(Fleet.parse("a,b"), PileKey("p"))
  world.change(0, :add(Pile { location: "km 4", species: "pine", volume: 50 }))
  world.send(0, 1)
  world.change(0, :delete)

  is_edited = each(true, false)
  if is_edited { world.change(1, :update(Patch { volume: 40 })) }
  world.send(0, 1)
  world.send(1, 0)
  for machine in 0..2 {
    expect world.held_by(machine).size == if is_edited { 2 } else { 0 }
  }
}

test "a World reaches loads that add up" {
  var world = World(Fleet.parse("a,b"), PileKey("p"))
  world.change(0, :add(Pile { location: "km 4", species: "pine", volume: 100 }))
  world.send(0, 1)
  world.change(0, :load(:stacked(18)))
  world.change(1, :load(:hauled(40)))
  world.send(0, 1)
  expect not is_conflict(world.held_by(1)) and tally_of(world.held_by(1))?.volume() == 78
}
