// What one symbol is worth, and how far that moves the figures and the comparisons between them.
import ./change { Change, no_change }
import ./distortion
import ./tally { Row, Tally, Unit }

pub type Scale = units(unit: Unit, allows_halves: Bool) | hundredths(total: Int)

// The symbols were counted at this scale.
pub spec fn Scale.gives(self, counted: Tally) -> Bool {
  match self {
    :units(unit, allows_halves) => counted.is_rounded_to(unit, allows_halves)
    :hundredths(total) => counted.is_a_hundred()
      and counted.has_fair_shares_of(total)
      and counted.favors_largest_remainders(total)
  }
}

// Sets the value that a reader would get by counting the row's symbols against its true one.
pub fn Scale.change(self, row: Row) -> Change {
  if row.value == 0 { return no_change }
  match self {
    :units(unit, _) => Change { drawn: i128(row.halves) * unit, exact: i128(row.value) * 2 }
    :hundredths(total) => Change { drawn: i128(row.halves) * total, exact: i128(row.value) * 200 }
  }
}

pub fn Scale.is_exact(self, row: Row) -> Bool { @change(row).is_zero() }

pub data Comparison { larger: Row, smaller: Row }

// Returns every pair of rows. A zero is left out, since nothing is a multiple of it.
pub fn comparisons(rows: [Row]) -> List<Comparison> {
  claim every pair in result {
    rows.has(pair.larger)
      and rows.has(pair.smaller)
      and pair.smaller.value > 0
      and (pair.larger.value, pair.larger.halves) >= (pair.smaller.value, pair.smaller.halves)
  }

  claim every larger in rows {
    every smaller in rows {
      if smaller.value > 0 and (larger.value, larger.halves) > (smaller.value, smaller.halves) {
        result.has(Comparison { larger, smaller })
      }
    }
  }

  ranked = rows.filter(row => row.value > 0).sorted_by(row => (-row.value, -row.halves))
  var pairs = List<Comparison>()
  for i, larger in ranked {
    invariant every a in 0..i {
      every b in a + 1..ranked.size {
        pairs.has(Comparison { larger: ranked[a], smaller: ranked[b] })
      }
    }

    pairs.append(ranked[i + 1..].map(smaller => Comparison { larger, smaller }))
  }

  pairs
}

pub fn Comparison.true_ratio(self) -> F64 { F64(@larger.value) / F64(@smaller.value) }

// There's no ratio to see if the smaller figure has vanished.
pub fn Comparison.drawn_ratio(self) -> F64? {
  if @smaller.halves == 0 { return none }
  F64(@larger.halves) / F64(@smaller.halves)
}

// Sets the ratio that's drawn against the true one.
pub fn Comparison.change(self) -> Change? {
  if @smaller.halves == 0 { return none }
  Change {
    drawn: i128(@larger.halves) * @smaller.value,
    exact: i128(@smaller.halves) * @larger.value,
  }
}

// The largest change to any figure or ratio that's drawn. A tiny one still counts for more than
// none.
pub fn Scale.worst_change(self, rows: [Row]) -> Change {
  claim distortion.is_worst_change(result.tenths(), self, rows)

  changes = @changes(rows)
  var worst = no_change
  for at, change in changes {
    invariant every earlier in changes[..at] { earlier.tenths() <= worst.tenths() }

    if (change.tenths(), not change.is_zero()) > (worst.tenths(), not worst.is_zero()) {
      worst = change
    }
  }

  worst
}

// The change to each figure and each ratio that's drawn.
fn Scale.changes(self, rows: [Row]) -> List<Change> {
  claim every limit: Int {
    if limit >= 0 {
      distortion.changes_at_most(limit, self, rows)
        == every change in result { distortion.is_within(limit, change.drawn, change.exact) }
    }
  }

  to_figures = rows.filter(row => row.halves > 0).map(row => @change(row))
  to_figures + comparisons(rows).filter_map(pair => pair.change())
}
