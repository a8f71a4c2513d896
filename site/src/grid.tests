// Bands of 12 and 3 square symbols in lines of ten, with labels that measure 20 mm by 3 mm.
fn two_bands(labels: LabelSide) -> Grid {
  label = Block { width: 20 * mm, depth: 3 * mm }
  Grid {
    bands: [Band { label, places: 12 }, Band { label, places: 3 }],
    pattern: Pattern { per_line: 10, symbol_width: 100, gap: 10, extra_gap: 30 },
    labels,
  }
}

test "a grid is measured with its labels and its gaps" {
  // Ten symbols, nine gaps and one extra gap come to 11.2 symbols, or 56 mm.
  expect two_bands(:above).width(5 * mm) == 56_000
  expect two_bands(:beside).width(5 * mm) == 20_000 + 2500 + 56_000
  expect two_bands(:beside).depth(5 * mm) == 10_500 + 2250 + 5000
  expect two_bands(:above).depth(5 * mm) == 3500 + 10_500 + 2250 + 3500 + 5000
}

test "symbols grow until the width, the depth or good taste stops them" {
  grid = two_bands(:above)
  roomy = Space { width: 500 * mm, depth: 500 * mm, smallest: 3 * mm }
  expect grid.largest_size(Space { ..roomy, width: 56_000 }, 0) == 5000
  expect grid.largest_size(Space { ..roomy, width: 55_999 }, 0) == 4900
  expect grid.largest_size(Space { ..roomy, depth: 34_750 }, 10 * mm) == 5000
  expect grid.largest_size(roomy, 0) == 12 * mm
  expect grid.largest_size(Space { ..roomy, smallest: 20 * mm }, 0) == 20 * mm
}

test "symbols never shrink below the legible size" {
  tight = Space { width: 55_999, depth: 500 * mm, smallest: 5 * mm }
  expect two_bands(:above).largest_size(tight, 0) is none
}
