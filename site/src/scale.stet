// What one symbol is worth, and how far that moves the figures and the comparisons between them.
import ./tally { Row, Tally, Unit }

pub type Scale = units(unit: Unit, allows_halves: Bool) | hundredths(total: Int)

// The symbols were counted at this scale.
pub spec fn Scale.gives(self, counted: Tally) -> Bool {
  match self {
    :units(unit, allows_halves) => counted.is_rounded_to(unit, allows_halves)
    :hundredths(total) => counted.is_a_hundred()
      and counted.has_fair_shares_of(total)
      and counted.favors_largest_remainders(total)
  }
}

// The value that a reader would get by counting the row's symbols.
fn Scale.reading(self, row: Row) -> F64 {
  match self {
    :units(unit, _) => F64(row.halves) * F64(unit) / 2.0
    :hundredths(total) => F64(row.halves) * F64(total) / 200.0
  }
}

pub fn Scale.is_exact(self, row: Row) -> Bool {
  match self {
    :units(unit, _) => i128(row.halves) * unit == i128(row.value) * 2
    :hundredths(total) => i128(row.halves) * total == i128(row.value) * 200
  }
}

// How much too large the row looks, as a fraction of its value.
pub fn Scale.change(self, row: Row) -> F64 {
  if @is_exact(row) { 0.0 } else { @reading(row) / F64(row.value) - 1.0 }
}

pub data Comparison { larger: Row, smaller: Row }

// Returns every pair of rows. A zero is left out, since nothing is a multiple of it.
pub fn comparisons(rows: [Row]) -> List<Comparison> {
  ranked = rows.filter(row => row.value > 0).sorted_by(row => (-row.value, -row.halves))
  var pairs = List<Comparison>()
  for i, larger in ranked {
    for smaller in ranked[i + 1..] { pairs.push(Comparison { larger, smaller }) }
  }

  pairs
}

pub fn Comparison.true_ratio(self) -> F64 { F64(@larger.value) / F64(@smaller.value) }

// There's no ratio to see if the smaller figure has vanished.
pub fn Comparison.drawn_ratio(self) -> F64? {
  if @smaller.halves == 0 { return none }
  F64(@larger.halves) / F64(@smaller.halves)
}

// How much too large the ratio looks, as a fraction of the true one. The difference is taken in
// whole numbers, so that this is zero just when the ratio is exact.
pub fn Comparison.change(self) -> F64? {
  if @smaller.halves == 0 { return none }
  drawn = i128(@larger.halves) * @smaller.value
  exact = i128(@smaller.halves) * @larger.value
  F64(drawn - exact) / F64(exact)
}

// The largest change to any figure or ratio that's drawn.
pub fn Scale.worst_change(self, rows: [Row]) -> F64 {
  to_figures = rows.filter(row => row.halves > 0).map(row => @change(row))
  to_ratios = comparisons(rows).filter_map(pair => pair.change())
  var worst = 0.0
  for change in to_figures + to_ratios { worst = max(worst, change.abs()) }
  worst
}
