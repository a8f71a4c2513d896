// Helpers that the tests of the rules share.
import ./amounts { Amount }
import ./tally { Figure, Figures }

// Returns figures called A, B, C and so on, which have these whole values.
pub fn lettered(values: [Int]) -> Figures {
  List.filled_by(values.size, i => Figure {
    label: "{Char(u8(65 + i % 26))}",
    value: Amount(values[i] * amounts.one),
  })
}
