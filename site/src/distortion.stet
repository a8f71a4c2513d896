// What distortion means, in terms of nothing but the figures and their symbols. The ranking is
// proved against this, so it never calls the code that measures changes or finds flaws.
import ./scale { Scale }
import ./tally { Row }

pub spec fn lost_figures(rows: [Row]) -> Int {
  rows.count(row => row.value > 0 and row.halves == 0)
}

// Counts the pairs of different values that look equal, and of equal ones that look unequal.
pub spec fn misleading_pairs(rows: [Row]) -> Int {
  rows.sum(row => rows.count(other => misleads(row, other)))
}

// It's true of a pair in one order at most, so that none is counted twice.
spec fn misleads(row: Row, other: Row) -> Bool {
  (row.value > other.value and row.halves == other.halves)
    or (row.value == other.value and row.halves > other.halves)
}

// The worst change to any figure or ratio that's drawn is this many tenths of a percent.
pub spec fn is_worst_change(tenths: Int, scale: Scale, rows: [Row]) -> Bool {
  tenths >= 0 and every limit: Int {
    if limit >= 0 { changes_at_most(limit, scale, rows) == (tenths <= limit) }
  }
}

pub spec fn changes_at_most(tenths: Int, scale: Scale, rows: [Row]) -> Bool {
  every row in rows {
    if row.value > 0 and row.halves > 0 {
      figure_is_within(tenths, scale, row)
        and every other in rows { ratio_is_within(tenths, other, row) }
    }
  }
}

spec fn figure_is_within(tenths: Int, scale: Scale, row: Row) -> Bool {
  match scale {
    :units(unit, _) => is_within(tenths, row.halves * unit, 2 * row.value)
    :hundredths(total) => is_within(tenths, row.halves * total, 200 * row.value)
  }
}

// A ratio is taken with the larger figure on top, or if they're equal, the one that looks larger.
spec fn ratio_is_within(tenths: Int, top: Row, bottom: Row) -> Bool {
  if top.value > bottom.value or (top.value == bottom.value and top.halves > bottom.halves) {
    is_within(tenths, top.halves * bottom.value, bottom.halves * top.value)
  } else {
    true
  }
}

// Rounded to the nearest tenth of a percent, what's drawn is no further than this from the truth.
pub spec fn is_within(tenths: Int, drawn: Int, truth: Int) -> Bool {
  opaque

  2000 * (drawn - truth).abs() < (2 * tenths + 1) * truth
}
