import ./piles { largest_volume }

fn tally(volume: Volume, movements: [Movement]) -> Tally {
  pile = Pile { location: "km 4", species: "pine", volume }
  Tally {
    entry: Entry { author: 0, vector: Vector { counts: [1] }, pile },
    loads: List.filled_by(movements.size, at => {
      Load { machine: 0, number: at + 2, movement: movements[at] }
    }),
  }
}

test "the volume is the entry's, plus what was stacked, less what was hauled" {
  expect tally(100, []).volume() == 100
  expect tally(100, [:stacked(18), :hauled(40), :hauled(0.5)]).volume() == 77.5
  expect tally(100, [:hauled(100)]).volume() == 0
  expect tally(largest_volume, [:stacked(largest_volume), :hauled(largest_volume)]).volume()
    == largest_volume
}

test "a sum that no entry could have is still exact" {
  (sum, text) = each(
    (tally(0, [:hauled(0.001)]), "-0.001"),
    (tally(100, [:hauled(60), :hauled(60)]), "-20"),
    (tally(largest_volume, [:stacked(0.001)]), "9223372036854775.808"),
    (
      tally(largest_volume, List.filled(9999, Movement.stacked(largest_volume))),
      "92233720368547758070",
    ),
    (tally(0, List.filled(3, Movement.hauled(largest_volume))), "-27670116110564327.421"),
  )
  expect sum.volume() is none
  expect volume_text(sum.liters()) == text
}

test "a sum is written like any other volume" (volume: CubicMeters) {
  expect volume_text(volume.units) == volume.text().without_trailing_zeros()
}
