// What one symbol is worth, and how far that moves the figures and the comparisons between them.
import ./change { Change, no_change }
import ./tally { Row, Tally, Unit }

pub type Scale = units(unit: Unit, allows_halves: Bool) | hundredths(total: Int)

// The symbols were counted at this scale.
pub spec fn Scale.gives(self, counted: Tally) -> Bool {
  match self {
    :units(unit, allows_halves) => counted.is_rounded_to(unit, allows_halves)
    :hundredths(total) => counted.is_a_hundred()
      and counted.has_fair_shares_of(total)
      and counted.favors_largest_remainders(total)
  }
}

// Sets the value that a reader would get by counting the row's symbols against its true one.
pub fn Scale.change(self, row: Row) -> Change {
  if row.value == 0 { return no_change }
  match self {
    :units(unit, _) => Change { drawn: i128(row.halves) * unit, exact: i128(row.value) * 2 }
    :hundredths(total) => Change { drawn: i128(row.halves) * total, exact: i128(row.value) * 200 }
  }
}

pub fn Scale.is_exact(self, row: Row) -> Bool { @change(row).is_zero() }

pub data Comparison { larger: Row, smaller: Row }

// Returns every pair of rows. A zero is left out, since nothing is a multiple of it.
pub fn comparisons(rows: [Row]) -> List<Comparison> {
  ranked = rows.filter(row => row.value > 0).sorted_by(row => (-row.value, -row.halves))
  var pairs = List<Comparison>()
  for i, larger in ranked {
    for smaller in ranked[i + 1..] { pairs.push(Comparison { larger, smaller }) }
  }

  pairs
}

pub fn Comparison.true_ratio(self) -> F64 { F64(@larger.value) / F64(@smaller.value) }

// There's no ratio to see if the smaller figure has vanished.
pub fn Comparison.drawn_ratio(self) -> F64? {
  if @smaller.halves == 0 { return none }
  F64(@larger.halves) / F64(@smaller.halves)
}

// Sets the ratio that's drawn against the true one.
pub fn Comparison.change(self) -> Change? {
  if @smaller.halves == 0 { return none }
  Change {
    drawn: i128(@larger.halves) * @smaller.value,
    exact: i128(@smaller.halves) * @larger.value,
  }
}

// The largest change to any figure or ratio that's drawn. A tiny one still counts for more than
// none.
pub fn Scale.worst_change(self, rows: [Row]) -> Change {
  to_figures = rows.filter(row => row.halves > 0).map(row => @change(row))
  to_ratios = comparisons(rows).filter_map(pair => pair.change())
  (to_figures + to_ratios).max_by(it => (it.tenths(), not it.is_zero())) else no_change
}
