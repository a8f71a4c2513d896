import ./tally { Tally }
import ./helpers/samples { lettered }

test "a faithful chart has no flaws, even with equal values and a zero" {
  expect find(Tally.in_units(lettered([300, 300, 120, 0]), 100_000, false).rows) == []
}

test "each flaw is found once" {
  rows = Tally.in_units(lettered([310, 40, 290, 310, 900]), 100_000, false).rows
  expect find(rows) == [:look_equal([rows[0], rows[2], rows[3]]), :vanishes(rows[1])]
}

test "a value that vanishes looks equal to a true zero" {
  rows = Tally.in_units(lettered([900, 40, 0]), 100_000, false).rows
  expect find(rows) == [:vanishes(rows[1]), :look_equal([rows[1], rows[2]])]
}

test "three equal shares of a hundred can't look equal" {
  rows = Tally.in_hundredths(lettered([5, 5, 5])).rows
  expect find(rows) == [:look_unequal(rows)]
}
