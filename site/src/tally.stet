// How many symbols each figure gets.
import ./amounts { Amount }
import ./apportion { apportion, give_one_each }
import ./lengths { Extent }

// A figure is typed in the form, or else it's the one that "Out of" adds, as whole.stet explains.
pub type Role = typed | rest | whole

pub data Figure { label: Text, value: Amount, role: Role = :typed }

pub fn total(figures: [Figure]) -> Int { figures.sum(figure => Int(figure.value)) }

// There's no chart to draw until something is above zero.
pub type Figures = List<Figure> where any figure in it { figure.value > 0 }

// What one symbol stands for.
pub type Unit = Amount where it > 0

// Symbols are counted in halves, so a row of three whole ones has six.
pub data Row {
  label: Text,
  value: Amount,
  halves: Int,
  role: Role,
  // How many of its halves it was given to keep it from vanishing. For a giver, it's below zero.
  gained: Int = 0,
}

pub fn Row.was_given_a_square(self) -> Bool { @gained > 0 }

// Its halves when the squares were first shared, before any were moved.
pub spec fn Row.first_share(self) -> Int { @halves - @gained }

pub spec fn Row.would_vanish(self) -> Bool { @value > 0 and @first_share() == 0 }

// A half symbol takes up as much of the grid as a whole one.
pub fn Row.places(self) -> Int { (@halves + 1) / 2 }

// What's drawn for one figure, in halves: its symbols in ink, and then the pale ones.
pub data Run { ink: Extent, pale: Extent }

pub fn Run.halves(self) -> Int { @ink + @pale }

pub fn Run.places(self) -> Int { (@halves() + 1) / 2 }

pub spec fn Run.is_uncut(self) -> Bool { @ink % 2 == 0 and @pale % 2 == 0 }

// There's a row for each figure that's drawn, and then one for any whole, which has no run.
pub type Tally { pub readonly rows: List<Row>, pub readonly runs: List<Run> }
  // A larger value never gets fewer symbols than a smaller one.
  claim every a in @rows {
    every b in @rows {
      if a.value > b.value { a.halves >= b.halves }
    }
  }
  claim every row in @rows { row.halves >= 0 }
  // Each run has its row's symbols, and is as long as the whole if there is one.
  claim @runs.size <= @rows.size and every i, run in @runs {
    (if @rows[i].role == :rest { run.pale } else { run.ink }) == @rows[i].halves
      and run.halves() == @rows[if @rows.size == @runs.size { i } else { @runs.size }].halves
  }

pub fn Tally.total_halves(self) -> Int { @runs.sum(run => run.halves()) }

// No figure is dropped, renamed or changed, and nor is the whole.
pub spec fn Tally.is_of(self, figures: [Figure], whole: Figure?) -> Bool {
  @runs.size == figures.size
    and @rows.size == figures.size + (if whole is none { 0 } else { 1 })
    and (every i, figure in figures { @rows[i].is_of(figure) })
    and if whole is some(figure) { @rows[figures.size].is_of(figure) } else { true }
}

spec fn Row.is_of(self, figure: Figure) -> Bool {
  @label == figure.label and @value == figure.value and @role == figure.role
}

// There are exactly a hundred squares, and none is cut in half.
pub spec fn Tally.is_a_hundred(self) -> Bool {
  @rows.sum(row => row.places()) == 100
    and @rows.sum(row => row.halves) == 200
    and @runs.sum(run => run.places()) == 100
    and (every row in @rows { row.halves % 2 == 0 })
    and every run in @runs { run.is_uncut() }
}

// Each figure has the nearest symbol, or the nearest half of one. From midway it goes up.
pub spec fn Tally.is_rounded_to(self, unit: Unit, allows_halves: Bool) -> Bool {
  every row in @rows {
    if allows_halves {
      -unit < 2 * row.halves * unit - 4 * row.value <= unit
    } else {
      row.halves % 2 == 0 and -unit < row.halves * unit - 2 * row.value <= unit
    }
  }
}

// As they were first shared, each figure is less than one square from its exact share of the total.
pub spec fn Tally.has_fair_shares_of(self, total: Int) -> Bool {
  every row in @rows {
    (200 * row.value - row.first_share() * total).abs() < 2 * total
  }
}

// Nor could one have given a square to another, and left the two of them nearer their exact shares.
pub spec fn Tally.favors_largest_remainders(self, total: Int) -> Bool {
  every giver in @rows {
    every taker in @rows {
      200 * taker.value - taker.first_share() * total
        <= 200 * giver.value - (giver.first_share() - 2) * total
    }
  }
}

pub spec fn Tally.moves_none(self) -> Bool {
  every row in @rows { row.gained == 0 }
}

// Just the figures that would vanish are given a square, and one only gives while it has the most.
pub spec fn Tally.gives_one_each(self) -> Bool {
  @rows.sum(row => row.gained) == 0 and every row in @rows {
    (row.halves > 0) == (row.value > 0)
      and row.gained % 2 == 0
      and (if row.would_vanish() { row.gained == 2 } else { row.gained <= 0 })
      and (row.gained >= 0 or every other in @rows { other.halves <= row.halves + 2 })
  }
}

// Rounds each figure to the nearest symbol, or the nearest half of one. Any whole is rounded in the
// same way, and pale symbols make every run up to it.
pub fn Tally.in_units(
  figures: [Figure],
  unit: Unit,
  allows_halves: Bool,
  whole: Figure? = none,
) -> Tally {
  proved require every figure in figures { figure.role == :typed }
  claim result.is_of(figures, whole)
  claim result.is_rounded_to(unit, allows_halves) and result.moves_none()

  var rows = figures.map(figure => figure.with_halves(round(figure.value, unit, allows_halves)))
  whole_row = whole.map(figure => figure.with_halves(round(figure.value, unit, allows_halves)))
  runs = rows.map(row => Run {
    ink: row.halves,
    pale: if whole_row is some(longest) { longest.halves - row.halves } else { 0 },
  })

  if whole_row is some(row) { rows.push(row) }
  Tally { rows, runs }
}

fn round(value: Amount, unit: Unit, allows_halves: Bool) -> Int {
  if allows_halves { (4 * value + unit) / (2 * unit) } else { (2 * value + unit) / (2 * unit) * 2 }
}

// Shares a hundred uncut squares among the figures. The rest's are pale.
pub fn Tally.in_hundredths(figures: Figures, gives_one_each: Bool = false) -> Tally {
  claim result.is_of(figures, none)
  claim result.is_a_hundred()
  claim result.has_fair_shares_of(figures.sum(figure => figure.value))
  claim result.favors_largest_remainders(figures.sum(figure => figure.value))
  claim if gives_one_each { result.gives_one_each() } else { result.moves_none() }

  values = figures.map(figure => figure.value)
  shared = apportion(values)
  counts = if gives_one_each { give_one_each(values, shared) } else { copy shared }
  var rows = List<Row>()
  for i, figure in figures {
    rows.push(Row { ..figure.with_halves(2 * counts[i]), gained: 2 * (counts[i] - shared[i]) })
  }

  runs = rows.map(row => if row.role == :rest {
    Run { ink: 0, pale: row.halves }
  } else {
    Run { ink: row.halves, pale: 0 }
  })

  Tally { rows, runs }
}

fn Figure.with_halves(self, halves: Int) -> Row {
  Row { label: @label, value: @value, halves, role: @role }
}

// Writes seven halves as "3½".
pub fn write_halves(halves: Int) -> Text {
  integer_part = if halves == 1 { "" } else { (halves / 2).with_commas() }
  if halves % 2 == 1 { "{integer_part}½" } else { integer_part }
}
