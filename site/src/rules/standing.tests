fn field_of(ranges: [(Int, Int)]) -> List<Reach> {
  ranges.map(((low, high)) => Reach { low, high })
}

test "someone who could only just tie for an award stays open" {
  expect standings(field_of([(10, 10), (4, 10), (4, 9)]), 1) == [:open, :open, :out]
}

test "someone is safe only once too few others could even match them" {
  expect standings(field_of([(11, 20), (4, 10), (4, 9)]), 1) == [:safe, :out, :out]
  expect standings(field_of([(10, 20), (0, 30), (4, 9)]), 2) == [:safe, :open, :open]
  expect standings(field_of([(9, 20), (0, 30), (4, 9)]), 2) == [:open, :open, :open]
}

test "the cutoffs are the last award's lowest total and the first loser's highest" {
  field = field_of([(3, 40), (25, 26), (12, 30), (20, 21)])
  expect cutoffs(field, 2) == Cutoffs { floor: 20, ceiling: 26 }
}
