// What a drawing of a trial promises, in terms of what a reader can count. Drawing.new is proved to
// keep each promise. None of this runs, and SPEC.md's three rules come first.
import ./block { Block, Mark, are_legible }
import ./drawing { Drawing }
import ./story
import ./tally { Figure, Row }
import ./trial { Layout, Trial }

// A hundred-square chart always has exactly one hundred squares.
pub spec fn has_a_hundred_squares(drawn: Drawing, tried: Trial) -> Bool {
  if tried.scale is :hundredths(_) { drawn.marks.size == 100 }
}

// A larger value never gets fewer symbols than a smaller one.
pub spec fn keeps_the_order(drawn: Drawing, tried: Trial) -> Bool {
  figures = tried.brief.story.drawn_figures()
  every i, larger in figures {
    every j, smaller in figures {
      if larger.value > smaller.value {
        halves_of(drawn.marks, i, larger) >= halves_of(drawn.marks, j, smaller)
      }
    }
  }
}

// If a category vanishes or two different values look equal, the page says so.
pub spec fn admits_its_flaws(drawn: Drawing, tried: Trial) -> Bool {
  (figures, rows) = (tried.brief.story.drawn_figures(), tried.tally.rows)
  every i, figure in figures {
    halves = halves_of(drawn.marks, i, figure)
    (figure.value == 0 or halves > 0 or admits_loss(tried, rows[i])) and every j, other in figures {
      if other.value != figure.value and halves_of(drawn.marks, j, other) == halves {
        admits_likeness(tried, rows[i], rows[j])
      }
    }
  }
}

// Each figure has the symbols that were counted for it, and there are no others.
pub spec fn shows_the_tally(drawn: Drawing, tried: Trial) -> Bool {
  figures = tried.brief.story.drawn_figures()
  (every i, figure in figures {
    halves_of(drawn.marks, i, figure) == tried.tally.rows[i].halves
  }) and every mark in drawn.marks { mark.row < figures.size }
}

// A reader who counts a figure's symbols and goes by the key is out by half a symbol at most. One
// who counts squares is out by less than one of them, unless that figure had to give some up.
pub spec fn is_true_to_its_key(drawn: Drawing, tried: Trial) -> Bool {
  rows = tried.tally.rows
  has_gifts = tried.brief.gives_one_each and any row in rows { row.would_vanish() }
  every i, figure in tried.brief.story.drawn_figures() {
    halves = halves_of(drawn.marks, i, figure)
    match tried.scale {
      :units(unit, _) => (halves * unit - 2 * figure.value).abs() <= unit
      :hundredths(total) => {
        excess = halves * total - 200 * figure.value
        excess < 2 * total and (excess > -2 * total or (has_gifts and rows[i].gained < 0))
      }
    }
  }
}

pub spec fn has_halves_only_if_allowed(drawn: Drawing, tried: Trial) -> Bool {
  if not tried.brief.allows_halves or tried.brief.kind == :hundred {
    every mark in drawn.marks { mark.part == :all }
  }
}

// With the switch on, every figure above zero has a square, and no true zero has. Each one that
// would have vanished has just one, really is less than that, and is named in the note.
pub spec fn gives_one_each(drawn: Drawing, tried: Trial) -> Bool {
  rows = tried.tally.rows
  if tried.scale is :hundredths(total) and tried.brief.gives_one_each {
    every i, figure in tried.brief.story.drawn_figures() {
      halves = halves_of(drawn.marks, i, figure)
      (halves > 0) == (figure.value > 0)
        and (not rows[i].would_vanish()
          or (halves == 2
            and 100 * figure.value < total
            and story.owns_up_to_gift(tried.note, rows[i])))
    }
  }
}

// In every row, ink and pale together make the whole's symbols, so one who counts them all is as
// near to the whole as to any figure. With no whole, there are none but the figure's own.
pub spec fn makes_up_the_whole(drawn: Drawing, tried: Trial) -> Bool {
  (size, rows) = (tried.brief.story.drawn_figures().size, tried.tally.rows)
  every i in 0..size {
    halves = inked(drawn.marks, i) + pale(drawn.marks, i)
    if tried.brief.story.whole() is some(whole) {
      halves == rows[size].halves
        and tried.scale is :units(unit, _)
        and (halves * unit - 2 * whole.value).abs() <= unit
    } else {
      halves == rows[i].halves
    }
  }
}

// A figure that's less than the whole never has all of its row, unless the page owns up to that.
pub spec fn admits_a_full_row(drawn: Drawing, tried: Trial) -> Bool {
  (figures, rows) = (tried.brief.story.drawn_figures(), tried.tally.rows)
  if tried.brief.story.whole() is some(whole) {
    every i, figure in figures {
      if figure.value < whole.value and pale(drawn.marks, i) == 0 {
        admits_likeness(tried, rows[i], rows[figures.size])
      }
    }
  }
}

// Nor does it have all hundred squares, unless the page owns up to what has vanished.
pub spec fn admits_a_full_hundred(drawn: Drawing, tried: Trial) -> Bool {
  if tried.scale is :hundredths(total) {
    every i, figure in tried.brief.story.drawn_figures() {
      if figure.value < total and inked(drawn.marks, i) == 200 { admits_some_loss(tried) }
    }
  }
}

// The words are the trial's headline and key, the layout's labels, and the trial's note and source.
pub spec fn has_all_its_words(words: Block, tried: Trial, layout: Layout) -> Bool {
  labels = layout.grid.bands.flat_map(band => band.label.texts())
  words.texts() == tried.header.texts() + labels + tried.footer.texts()
}

// No symbol in a chart of rows is too small to read, whether it's in a row or in the key.
pub spec fn is_legible(drawn: Drawing, tried: Trial) -> Bool {
  smallest = tried.brief.space.smallest
  if tried.scale is :units(_, _) {
    are_legible(drawn.marks, smallest) and are_legible(drawn.words.samples, smallest)
  }
}

// No symbol runs out of the column, or below the room that's left above the note.
pub spec fn fits_its_space(drawn: Drawing, tried: Trial, layout: Layout) -> Bool {
  right = layout.grid.width(layout.size)
  bottom = tried.header.depth + layout.grid.depth(layout.size)
  are_inside(drawn.marks, drawn.symbol.width, right, bottom)
    and right <= tried.brief.space.width
    and bottom + tried.footer.depth <= tried.brief.space.depth
}

// The rest of this file defines the words that the promises use, and helps to prove them.

spec fn halves_drawn(marks: [Mark], row: Int, is_pale: Bool) -> Int {
  marks.sum(mark => if mark.row != row or mark.is_pale != is_pale {
    0
  } else if mark.part == :all {
    2
  } else {
    1
  })
}

pub spec fn inked(marks: [Mark], row: Int) -> Int { halves_drawn(marks, row, false) }

pub spec fn pale(marks: [Mark], row: Int) -> Int { halves_drawn(marks, row, true) }

// A figure's own symbols are in ink, and the rest's are pale.
spec fn halves_of(marks: [Mark], row: Int, figure: Figure) -> Int {
  halves_drawn(marks, row, figure.role == :rest)
}

// `shape` is how wide a symbol is, in hundredths of its height.
pub spec fn are_inside(marks: [Mark], shape: Int, right: Int, bottom: Int) -> Bool {
  every mark in marks {
    mark.x + shape * mark.size / 100 <= right and mark.y + mark.size <= bottom
  }
}

// To admit something is to list it among the flaws, each of which has a warning, and to own up to
// it in the note.
spec fn admits_loss(tried: Trial, row: Row) -> Bool {
  tried.flaws.has(:vanishes(row)) and story.owns_up_to(tried.note, :vanishes(row))
}

spec fn admits_some_loss(tried: Trial) -> Bool {
  any flaw in tried.flaws { flaw is :vanishes(_) and story.owns_up_to(tried.note, flaw) }
}

spec fn admits_likeness(tried: Trial, a: Row, b: Row) -> Bool {
  any flaw in tried.flaws {
    flaw is :look_equal(group)
      and group.has(a)
      and group.has(b)
      and story.owns_up_to(tried.note, flaw)
  }
}

// A trial admits the flaws of its tally, so a drawing only has to show that tally.
pub proof fn flaws_are_admitted(tried: Trial) {
  spec rows = tried.tally.rows
  claim every row in rows { row.value == 0 or row.halves > 0 or admits_loss(tried, row) }
  claim every a in rows {
    every b in rows {
      if a.value != b.value and a.halves == b.halves { admits_likeness(tried, a, b) }
    }
  }

  claim if tried.scale is :hundredths(total) {
    every row in rows {
      if row.value < total and row.halves == 200 { admits_some_loss(tried) }
    }
  }

  prove every a in rows {
    every b in rows {
      if a.value != b.value and a.halves == b.halves { admits_likeness(tried, a, b) }
    }
  } by {
    likeness_is_admitted(tried, a, b)
  }

  if tried.scale is :hundredths(total) {
    prove every i, row in rows {
      if row.value < total and row.halves == 200 { admits_some_loss(tried) }
    } by {
      filling_is_admitted(tried, i)
    }
  }
}

proof fn likeness_is_admitted(tried: Trial, a: Row, b: Row) {
  require tried.tally.rows.has(a), tried.tally.rows.has(b)
  claim if a.value != b.value and a.halves == b.halves { admits_likeness(tried, a, b) }
}

// A figure gets every square only if the others, or the rest, have vanished.
proof fn filling_is_admitted(tried: Trial, at: Size) {
  spec rows = tried.tally.rows
  spec total = tried.brief.story.drawn_figures().sum(figure => figure.value)

  require tried.scale is :hundredths(_), at < rows.size, rows[at].halves == 200
  require rows[at].value < total

  claim admits_some_loss(tried)

  prove rows.sum(row => row.value) == total
  others_are_lost(rows, at)
}

proof fn others_are_lost(rows: [Row], at: Size) {
  require at < rows.size, every row in rows { row.halves >= 0 }
  require rows[at].halves == rows.sum(row => row.halves),
    rows[at].value < rows.sum(row => row.value)
  claim any row in rows { row.value > 0 and row.halves == 0 }
}
