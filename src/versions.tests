const pine = Content.pile(Pile { location: "km 4", species: "pine", volume: 50 })

fn version(author: Size, take counts: List<Size>, take content: Content) -> Version {
  Version { author, vector: Vector { counts }, content }
}

const original = version(0, [1, 0], pine)
const edited = version(0, [2, 0], pine)
const marker = version(1, [1, 1], :deleted)

test "a later version replaces an earlier one, from either side" {
  later = each(edited, marker)
  expect merge([original], [later]) == [later]
  expect merge([later], [original]) == [later]
}

test "a version that both sides hold is kept once" {
  expect merge([edited, marker], [marker, edited]) == [edited, marker]
}

test "an edit against a deletion is a conflict" {
  merged = merge([edited], [marker])
  expect merged == [edited, marker]
  expect is_conflict(merged) and not is_deleted(merged)
}

test "independent edits are a conflict even if their values are equal" {
  expect is_conflict(merge([edited], [version(1, [1, 1], pine)]))
}

test "independent deletions agree" {
  merged = merge([version(0, [2, 0], :deleted)], [marker])
  expect merged.size == 2 and is_deleted(merged) and not is_conflict(merged)
}

test "a version that has seen one side of a conflict replaces only that side" {
  later = version(0, [3, 0], pine)
  expect merge([edited, marker], [later]) == [marker, later]
}

test "a version that has seen both sides ends a conflict" {
  settled = version(1, [2, 2], pine)
  expect merge([edited, marker], [settled]) == [settled]
}
