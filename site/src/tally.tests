import ./helpers/samples { lettered }

fn symbols(tally: Tally) -> List<Text> { tally.rows.map(row => write_halves(row.halves)) }

test "figures go to the nearest symbol or half, and up from midway" {
  figures = lettered([0, 24, 25, 50, 149, 175, 320])
  expect symbols(Tally.in_units(figures, 100_000, false)) == ["0", "0", "0", "1", "1", "2", "3"]
  expect symbols(Tally.in_units(figures, 100_000, true)) == ["0", "0", "½", "½", "1½", "2", "3"]
}

test "a hundred squares are whole ones" {
  expect symbols(Tally.in_hundredths(lettered([1, 2, 4]))) == ["14", "29", "57"]
}
