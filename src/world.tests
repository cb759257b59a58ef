import ./piles { Patch, Pile }

// The rules would hold of a World in which nothing ever happened.
test "a World reaches a conflict, and a marker's end" {
  var world = World(Fleet.parse("a,b"), "p")
  world.change(0, "p", :add(Pile { location: "km 4", species: "pine", volume: 50 }))
  world.send(0, 1)
  world.change(0, "p", :delete)

  is_edited = each(true, false)
  if is_edited { world.change(1, "p", :update(Patch { volume: 40 })) }
  world.send(0, 1)
  world.send(1, 0)
  for machine in 0..2 {
    expect world.held_by(machine).size == if is_edited { 2 } else { 0 }
  }
}
