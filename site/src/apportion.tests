test "shares that would round to 99 or 101 still get a hundred squares" {
  expect apportion([334, 333, 333]) == [34, 33, 33]
  expect apportion([456, 337, 207]) == [45, 34, 21]
}

test "a tie goes to the smaller value, and then to the earlier one" {
  expect apportion([995, 5]) == [99, 1]
  expect apportion([7, 7, 7]) == [34, 33, 33]
}

test "nothing gets no squares, and the largest values don't overflow" {
  expect apportion([0, 1, 0]) == [0, 100, 0]
  huge: Amount = 500_000_000_000_000_000
  expect apportion(List.filled(12, huge)) == [9, 9, 9, 9, 8, 8, 8, 8, 8, 8, 8, 8]
}

test "it matches the textbook method" (first: u16, others: List<u16>) {
  values = [Amount(Int(first) + 1)] + others.map(value => Amount(value))
  total = values.sum(value => Int(value))
  var expected = values.map(value => value * 100 / total)
  places = List.filled_by(values.size, i => i)
  by_remainder = places.sorted_by(i => (-(values[i] * 100 % total), values[i]))
  left_over = 100 - expected.sum()
  for i in by_remainder[..left_over] { expected[i] += 1 }
  expect apportion(values) == expected
}

fn with_one_each(values: [Amount]) -> List<Int> { give_one_each(values, apportion(values)) }

test "a value that would vanish gets a square from the one that has the most, and a zero gets none" {
  expect with_one_each([520, 310, 167, 3]) == [51, 31, 17, 1]
  expect with_one_each([800, 196, 2, 2, 0]) == [78, 20, 1, 1, 0]
  expect with_one_each([994, 6]) == [99, 1]
}

test "squares are taken one at a time, so the giver can change" {
  expect apportion([507, 489, 1, 1, 1, 1]) == [51, 49, 0, 0, 0, 0]
  expect with_one_each([507, 489, 1, 1, 1, 1]) == [48, 48, 1, 1, 1, 1]
}

test "of those that have the most, the smallest value gives, and then the later one" {
  expect with_one_each([498, 500, 2]) == [49, 50, 1]
  expect with_one_each([500, 498, 2]) == [50, 49, 1]
  expect with_one_each([499, 499, 2]) == [50, 49, 1]
}

test "of equal values that were shared unevenly, the one that has more gives" {
  expect with_one_each([333, 333, 333, 1]) == [33, 33, 33, 1]
}

// Values that are so few, and so close, often tie or vanish.
table Sample | value: Amount {
  zero       | 0
  speck      | 1
  tiny       | 2
  small      | 9
  under      | 298
  large      | 300
  over       | 307
}

type Samples = List<Sample> where it.size <= 12

test "giving one each matches a plain model" (others: Samples, place: u8) {
  var values = others.map(sample => sample.value)
  values.insert(Int(place) % (values.size + 1), 300)
  var expected = apportion(values)
  places = List.filled_by(values.size, i => i)
  for taker in places.filter(i => values[i] > 0 and expected[i] == 0) {
    giver = places.sorted_by(i => (-expected[i], values[i], -i))[0]
    expected[giver] -= 1
    expected[taker] += 1
  }

  expect with_one_each(values) == expected
}
