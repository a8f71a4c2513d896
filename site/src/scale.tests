import ./tally { Tally }
import ./helpers/samples { lettered }

const hundreds = Scale.units(100_000, false)

fn in_hundreds(values: [Int]) -> List<Row> { Tally.in_units(lettered(values), 100_000, false).rows }

fn worst_in_hundreds(values: [Int]) -> F64 {
  hundreds.worst_change(in_hundreds(values)).fraction().abs()
}

test "each pair is compared once, with the larger first" {
  pairs = comparisons(in_hundreds([120, 0, 480, 30]))
  expect pairs.map(pair => pair.larger.label + pair.smaller.label) == ["CA", "CD", "AD"]
  expect pairs.map(pair => pair.true_ratio()) == [4.0, 16.0, 4.0]
  expect pairs.map(pair => pair.drawn_ratio()) == [5.0, none, none]
  expect pairs.map(pair => pair.change()?.fraction()) == [0.25, none, none]
}

test "the worst change may be to a ratio or to a figure, and up or down" {
  expect worst_in_hundreds([480, 120, 30]) == 0.25
  expect worst_in_hundreds([160, 80]) == 0.25
  expect worst_in_hundreds([400, 150]).to_fixed(3) == "0.333"
  expect worst_in_hundreds([125]).to_fixed(3) == "0.200"
  expect worst_in_hundreds([300, 100, 0]) == 0.0
}

test "a square is worth a hundredth of the total" {
  rows = Tally.in_hundredths(lettered([500, 475, 25])).rows
  scale = Scale.hundredths(1_000_000)
  expect rows.map(row => scale.change(row).fraction().to_fixed(3)) == ["0.000", "-0.011", "0.200"]
}

test "a change that's too tiny to round up is still worse than none" {
  expect not hundreds.worst_change(in_hundreds(each([300_000, 100_001], [100_001, 300_000])))
    .is_zero()
}
