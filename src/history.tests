import ./piles { Pile }
import ./version_vector { Vector }
import ./versions { Naming }

const pine = Pile { location: "km 4", species: "pine", volume: 50 }
const original = Version { author: 0, vector: Vector { counts: [1, 0] }, content: :pile(pine) }

test "edits that differ in any one thing have different checksums" {
  other = each(
    Version { ..original, vector: Vector { counts: [1, 1] } },
    Version { ..original, content: :deleted },
    Version { ..original, naming: Frozen.of(Naming { name: "q", renames: 1 }) },
    Version { ..original, content: :pile(Pile { ..pine, location: "km 5" }) },
    Version { ..original, content: :pile(Pile { ..pine, species: "fir" }) },
    Version { ..original, content: :pile(Pile { ..pine, volume: 50.001 }) },
  )
  expect checksum(PileKey("p"), other) != checksum(PileKey("p"), original)
  expect checksum(PileKey("q"), original) != checksum(PileKey("p"), original)
}
