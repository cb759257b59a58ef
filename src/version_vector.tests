const start = Vector.zero(2)

test "an edit comes after what its machine had seen" {
  first = start.advanced(0)
  second = first.advanced(1)
  expect second.counts == [1, 1]
  expect second.is_after(first) and second.is_after(start)
  expect not first.is_after(second) and not first.is_after(first)
}

test "independent edits aren't ordered, however many each machine made" {
  one = start.advanced(0).advanced(0)
  other = start.advanced(1)
  expect not one.covers(other) and not other.covers(one)
  expect one.joined(other).counts == [2, 1]
}

test "vectors of different fleets aren't ordered" {
  expect not Vector.zero(3).covers(start) and not start.covers(Vector.zero(3))
}
