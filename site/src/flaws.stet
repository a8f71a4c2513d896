// The ways in which rounding can mislead a reader, which the page has to own up to.
import ./distortion
import ./tally { Row }

pub type Flaw =
  // A value that's above zero gets no symbol.
  | vanishes(Row)
  // These rows get the same symbols, though their values aren't all the same.
  | look_equal(List<Row>)
  // These rows have the same value, but a hundred squares don't divide evenly among them.
  | look_unequal(List<Row>)

pub fn Flaw.vanished_row(self) -> Row? {
  if self is :vanishes(row) { row } else { none }
}

// No flaw is a false alarm.
pub spec fn Flaw.is_true_of(self, rows: [Row]) -> Bool {
  match self {
    :vanishes(row) => rows.has(row) and row.value > 0 and row.halves == 0
    :look_equal(group) => any row in rows {
      group == rows.filter(other => other.halves == row.halves)
        and group.any(other => other.value != row.value)
    }
    :look_unequal(group) => any row in rows {
      group == rows.filter(other => other.value == row.value)
        and group.any(other => other.halves != row.halves)
    }
  }
}

// The flaws name every category that vanishes, every two different values that look equal, and
// every two equal ones that don't.
pub spec fn leaves_none_out(flaws: [Flaw], rows: [Row]) -> Bool {
  every row in rows { covers(flaws, row, rows) }
}

spec fn covers(flaws: [Flaw], row: Row, rows: [Row]) -> Bool {
  has_vanished = row.value > 0 and row.halves == 0
  has_double = any other in rows { other.value != row.value and other.halves == row.halves }
  has_odd_twin = any other in rows { other.value == row.value and other.halves != row.halves }
  (not has_vanished or flaws.has(:vanishes(row)))
    and (not has_double or flaws.has(:look_equal(rows.filter(other => other.halves == row.halves))))
    and (not has_odd_twin
      or flaws.has(:look_unequal(rows.filter(other => other.value == row.value))))
}

// Counts the groups of different values that look equal, and of equal ones that look unequal.
pub spec fn misleading_groups(rows: [Row]) -> Int {
  range_list(0, rows.size).sum(at => groups_begun_at(at, rows))
}

// A group is counted at its first row.
spec fn groups_begun_at(at: Int, rows: [Row]) -> Int {
  row = rows[at]
  looks_equal = (every earlier in rows[..at] { earlier.halves != row.halves })
    and any other in rows { other.halves == row.halves and other.value != row.value }
  looks_unequal = (every earlier in rows[..at] { earlier.value != row.value })
    and any other in rows { other.value == row.value and other.halves != row.halves }
  (if looks_equal { 1 } else { 0 }) + (if looks_unequal { 1 } else { 0 })
}

// For the proof that no group is listed twice: it was found at one of these rows.
spec fn Flaw.begins_among(self, rows: [Row]) -> Bool {
  match self {
    :vanishes(_) => true
    :look_equal(group) => any row in rows {
      every other in group { other.halves == row.halves }
    }
    :look_unequal(group) => any row in rows {
      every other in group { other.value == row.value }
    }
  }
}

pub fn find(rows: [Row]) -> List<Flaw> {
  claim leaves_none_out(result, rows)
  claim every flaw in result { flaw.is_true_of(rows) }

  // None is listed twice.
  claim result.count(flaw => flaw is :vanishes(_)) == distortion.lost_figures(rows)
  claim result.size == distortion.lost_figures(rows) + misleading_groups(rows)

  var found = List<Flaw>()
  for at, row in rows {
    invariant every earlier in rows[..at] { covers(found, earlier, rows) }
    invariant every flaw in found { flaw.is_true_of(rows) and flaw.begins_among(rows[..at]) }
    invariant found.size
      == distortion.lost_figures(rows[..at]) + range_list(0, at).sum(i => groups_begun_at(i, rows))

    same_symbols = rows.filter(other => other.halves == row.halves)
    same_value = rows.filter(other => other.value == row.value)
    if row.value > 0 and row.halves == 0 { found.push(:vanishes(row)) }
    if same_symbols.any(other => other.value != row.value) {
      add_once(edit found, :look_equal(same_symbols))
    }

    if same_value.any(other => other.halves != row.halves) {
      add_once(edit found, :look_unequal(same_value))
    }
  }

  found
}

// How many comparisons are drawn as a tie when they aren't one, or the other way round.
pub fn count_pairs(rows: [Row]) -> Int {
  claim result == distortion.misleading_pairs(rows)

  rows.sum(row => rows.count(other => {
    (row.value, row.halves) > (other.value, other.halves)
      and (row.value == other.value or row.halves == other.halves)
  }))
}

fn add_once(edit flaws: List<Flaw>, take flaw: Flaw) {
  if not flaws.has(flaw) { flaws.push(flaw) }
}
