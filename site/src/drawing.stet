// Puts every symbol and word of a chart in its place. The page and the downloaded file are both
// drawn from this.
import ./block { Block, Mark, are_legible }
import ./inks { Ink }
import ./story
import ./symbols { Part, Symbol }
import ./tally { Figure, Run }
import ./trial { Layout, Trial }

pub data Drawing {
  width: Int,
  depth: Int,
  words: Block,
  marks: List<Mark>,
  symbol: Symbol,
  // Each figure's color.
  inks: List<Ink>,
}

spec fn halves_drawn(marks: [Mark], row: Int, is_pale: Bool) -> Int {
  marks.sum(mark => if mark.row != row or mark.is_pale != is_pale {
    0
  } else if mark.part == :all {
    2
  } else {
    1
  })
}

spec fn inked(marks: [Mark], row: Int) -> Int { halves_drawn(marks, row, false) }

spec fn pale(marks: [Mark], row: Int) -> Int { halves_drawn(marks, row, true) }

// A figure's own symbols are in ink, and the rest's are pale.
spec fn halves_of(marks: [Mark], row: Int, figure: Figure) -> Int {
  halves_drawn(marks, row, figure.role == :rest)
}

// `shape` is how wide a symbol is, in hundredths of its height.
spec fn are_inside(marks: [Mark], shape: Int, right: Int, bottom: Int) -> Bool {
  every mark in marks {
    mark.x + shape * mark.size / 100 <= right and mark.y + mark.size <= bottom
  }
}

// The words are the trial's headline and key, the layout's labels, and the trial's note and source.
spec fn has_all_its_words(words: Block, tried: Trial, layout: Layout) -> Bool {
  labels = layout.grid.bands.flat_map(band => band.label.texts())
  words.texts() == tried.header.texts() + labels + tried.footer.texts()
}

pub fn Drawing.new(tried: Trial, layout: Layout, ink: Ink) -> Drawing {
  spec figures = tried.brief.story.drawn_figures()
  spec rows = tried.tally.rows
  claim every i, figure in figures { halves_of(result.marks, i, figure) == rows[i].halves }
  claim every mark in result.marks { mark.row < figures.size }
  claim if tried.scale is :hundredths(_) { result.marks.size == 100 }
  claim every i, larger in figures {
    every j, smaller in figures {
      if larger.value > smaller.value {
        halves_of(result.marks, i, larger) >= halves_of(result.marks, j, smaller)
      }
    }
  }

  claim has_all_its_words(result.words, tried, layout)

  // A reader who counts a figure's symbols and goes by the key is out by half a symbol at most.
  claim if tried.scale is :units(unit, _) {
    every i, figure in figures {
      (halves_of(result.marks, i, figure) * unit - 2 * figure.value).abs() <= unit
    }
  }

  // One who counts squares is out by less than one of them, unless that figure had to give some up.
  spec has_gifts = tried.brief.gives_one_each and any row in rows { row.would_vanish() }
  claim if tried.scale is :hundredths(total) {
    every i, figure in figures {
      excess = halves_of(result.marks, i, figure) * total - 200 * figure.value
      excess < 2 * total and (excess > -2 * total or (has_gifts and rows[i].gained < 0))
    }
  }

  // With the switch on, every figure above zero has a square, and no true zero has. Each one that
  // would have vanished has just one, really is less than that, and is named in the note.
  claim if tried.scale is :hundredths(total) and tried.brief.gives_one_each {
    every i, figure in figures {
      (halves_of(result.marks, i, figure) > 0) == (figure.value > 0)
        and if rows[i].would_vanish() {
          halves_of(result.marks, i, figure) == 2
            and 100 * figure.value < total
            and story.owns_up_to_gift(tried.note, rows[i])
        } else {
          true
        }
    }
  }

  // In every row, ink and pale together make the whole's symbols. With no whole, there are none but
  // the figure's own.
  claim every i in 0..figures.size {
    inked(result.marks, i) + pale(result.marks, i)
      == rows[if tried.brief.story.whole() is none { i } else { figures.size }].halves
  }

  // So one who counts a whole row is as near to the whole as to any figure.
  claim if tried.scale is :units(unit, _) and tried.brief.story.whole() is some(whole) {
    every i in 0..figures.size {
      ((inked(result.marks, i) + pale(result.marks, i)) * unit - 2 * whole.value).abs() <= unit
    }
  }

  // A figure that's less than the whole never has all of its row, unless the page owns up to that.
  claim if tried.brief.story.whole() is some(whole) {
    every i, figure in figures {
      if figure.value < whole.value and pale(result.marks, i) == 0 {
        tried.admits_likeness(rows[i], rows[figures.size])
      }
    }
  }

  // Nor does it have all hundred squares, unless the page owns up to what has vanished.
  claim if tried.scale is :hundredths(total) {
    every i, figure in figures {
      if figure.value < total and inked(result.marks, i) == 200 { tried.admits_a_loss() }
    }
  }

  claim if not tried.brief.allows_halves or tried.brief.kind == :hundred {
    every mark in result.marks { mark.part == :all }
  }

  // No symbol in a chart of rows is too small to read, whether it's in a row or in the key.
  claim if tried.scale is :units(_, _) and tried.layouts.has(layout) {
    are_legible(result.marks, tried.brief.space.smallest)
      and are_legible(result.words.samples, tried.brief.space.smallest)
  }

  // No symbol runs out of the column, or below the room that's left above the note.
  claim if tried.layouts.has(layout) {
    right = layout.grid.width(layout.size)
    bottom = tried.header.depth + layout.grid.depth(layout.size)
    are_inside(result.marks, result.symbol.width, right, bottom)
      and right <= tried.brief.space.width
      and bottom + tried.footer.depth <= tried.brief.space.depth
  }

  if tried.brief.story.whole() is some(whole) {
    prove every i, figure in figures {
      if figure.value < whole.value and tried.tally.runs[i].pale == 0 {
        tried.admits_likeness(rows[i], rows[figures.size])
      }
    } by {
      trial.likeness_is_admitted(tried, rows[i], rows[figures.size])
    }
  }

  if tried.scale is :hundredths(total) {
    prove every i, figure in figures {
      if figure.value < total and rows[i].halves == 200 { tried.admits_a_loss() }
    } by {
      trial.filling_is_admitted(tried, i)
    }
  }

  is_hundred = tried.scale is :hundredths(_)
  words = place_words(tried, layout)
  Drawing {
    width: tried.brief.space.width,
    depth: words.depth,
    words,
    marks: place_marks(tried.tally.runs, layout, tried.header.depth, is_hundred),
    symbol: tried.brief.symbol,
    inks: List.filled_by(tried.tally.runs.size, i => if is_hundred { ink.plus(i) } else { ink }),
  }
}

fn place_words(tried: Trial, layout: Layout) -> Block {
  claim has_all_its_words(result, tried, layout)
  claim if tried.scale is :units(_, _) and tried.layouts.has(layout) {
    are_legible(result.samples, tried.brief.space.smallest)
  }

  (grid, size, top) = (layout.grid, layout.size, tried.header.depth)
  var words = tried.header
  for i, band in grid.bands {
    invariant words.texts()
      == tried.header.texts() + grid.bands[..i].flat_map(it => it.label.texts())

    (label_top, _) = grid.tops_within(band, size)
    words.add(band.label, 0, top + grid.top_of(i, size) + label_top)
  }

  words.add(tried.footer, 0, top + grid.depth(size))
  words
}

spec fn has_places(layout: Layout, runs: [Run], share_a_band: Bool) -> Bool {
  layout.size >= 0
    and if share_a_band {
      layout.grid.holds_a_run_of(runs.sum(run => run.places()), 0)
    } else {
      layout.grid.holds_runs(runs, 0)
    }
}

// If the runs share a band, each goes on from where the one before it stopped.
fn place_marks(runs: [Run], layout: Layout, top: Int, share_a_band: Bool) -> List<Mark> {
  claim every i, run in runs { inked(result, i) == run.ink and pale(result, i) == run.pale }
  claim result.count(mark => mark.part != :right) == runs.sum(run => run.places())
  claim every mark in result { mark.size == layout.size and mark.row < runs.size }
  claim if runs.all(run => run.is_uncut()) {
    result.size == runs.sum(run => run.places()) and every mark in result { mark.part == :all }
  }

  claim if has_places(layout, runs, share_a_band) {
    are_inside(
      result,
      layout.grid.pattern.symbol_width,
      layout.grid.width(layout.size),
      top + layout.grid.depth(layout.size),
    )
  }

  var marks = List<Mark>(), filled = 0
  for at, run in runs {
    for place in 0..run.places() {
      invariant filled == runs[..at].sum(other => other.places()) + place
      invariant marks.count(mark => mark.part != :right) == filled
      invariant if runs.all(other => other.is_uncut()) { marks.size == filled }
      invariant every i, other in runs {
        done = if i < at {
          other.halves()
        } else if i == at {
          min(2 * place, run.halves())
        } else {
          0
        }

        inked(marks, i) == min(done, other.ink) and pale(marks, i) == max(done - other.ink, 0)
      }

      (band, its_place) = if share_a_band { (0, filled) } else { (at, place) }
      (x, y) = layout.grid.corner(band, its_place, layout.size)
      mark = Mark { row: at, size: layout.size, x, y: top + y }
      (ink_left, all_left) = (run.ink - 2 * place, run.halves() - 2 * place)
      if ink_left > 0 {
        marks.push(Mark { ..mark, part: if ink_left == 1 { :left } else { :all } })
      }

      if pale_part(ink_left, all_left) is some(part) {
        marks.push(Mark { ..mark, part, is_pale: true })
      }

      filled += 1
    }
  }

  marks
}

// Takes how many halves a run has from this place on. Its last one may end in the middle of it.
table pale_part(in_ink: Int, in_all: Int) -> Part? {
  ..=0 | 1   => :left
  ..=0 | _   => :all
  1    | 2.. => :right
  _    | _   => none
}

pub fn Drawing.color(self, mark: Mark) -> Literal {
  if mark.is_pale { inks.pale } else { @inks[mark.row].color }
}
