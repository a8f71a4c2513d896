test "shares that would round to 99 or 101 still get a hundred squares" {
  expect apportion([334, 333, 333]) == [34, 33, 33]
  expect apportion([456, 337, 207]) == [45, 34, 21]
}

test "a tie goes to the smaller value, and then to the earlier one" {
  expect apportion([995, 5]) == [99, 1]
  expect apportion([7, 7, 7]) == [34, 33, 33]
}

test "nothing gets no squares, and the largest values don't overflow" {
  expect apportion([0, 1, 0]) == [0, 100, 0]
  huge: Amount = 500_000_000_000_000_000
  expect apportion(List.filled(12, huge)) == [9, 9, 9, 9, 8, 8, 8, 8, 8, 8, 8, 8]
}

test "it matches the textbook method" (first: u16, others: List<u16>) {
  values = [Amount(Int(first) + 1)] + others.map(value => Amount(value))
  total = values.sum(value => Int(value))
  var expected = values.map(value => value * 100 / total)
  places = List.filled_by(values.size, i => i)
  by_remainder = places.sorted_by(i => (-(values[i] * 100 % total), values[i]))
  left_over = 100 - expected.sum()
  for i in by_remainder[..left_over] { expected[i] += 1 }
  expect apportion(values) == expected
}
