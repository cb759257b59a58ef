import ./piles { Patch, Pile }
import ./versions { tally_of }

// The rules would hold of a World in which nothing ever happened.
test "a World reaches a conflict, and a marker's end" {
  var world = World(Fleet.parse("a,b"), "p")
  world.change(0, "p", :add(Pile { location: "km 4", species: "pine", volume: 50 }))
  world.send(0, 1)
  world.change(0, "p", :delete)

  is_edited = each(true, false)
  if is_edited { world.change(1, "p", :update(Patch { volume: 40 })) }
  world.send(0, 1)
  world.send(1, 0)
  for machine in 0..2 {
    expect world.held_by(machine).size == if is_edited { 2 } else { 0 }
  }
}

test "a World reaches loads that add up" {
  var world = World(Fleet.parse("a,b"), "p")
  world.change(0, "p", :add(Pile { location: "km 4", species: "pine", volume: 100 }))
  world.send(0, 1)
  world.change(0, "p", :load(:stacked(18)))
  world.change(1, "p", :load(:hauled(40)))
  world.send(0, 1)
  expect not is_conflict(world.held_by(1)) and tally_of(world.held_by(1))?.volume() == 78
}
