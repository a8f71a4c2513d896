// Puts every symbol and word of a chart in its place. The page and the downloaded file are both
// drawn from this.
import ./block { Block, Mark, are_legible }
import ./inks { Ink }
import ./symbols { Part, Symbol }
import ./tally { Row }
import ./trial { Layout, Trial }

pub data Drawing {
  width: Int,
  depth: Int,
  words: Block,
  marks: List<Mark>,
  symbol: Symbol,
  // Each figure's color.
  inks: List<Ink>,
}

spec fn halves_drawn(marks: [Mark], row: Int) -> Int {
  marks.sum(mark => if mark.row != row { 0 } else if mark.part == :all { 2 } else { 1 })
}

// `shape` is how wide a symbol is, in hundredths of its height.
spec fn are_inside(marks: [Mark], shape: Int, right: Int, bottom: Int) -> Bool {
  every mark in marks {
    mark.x + shape * mark.size / 100 <= right and mark.y + mark.size <= bottom
  }
}

// The words are the trial's headline and key, the layout's labels, and the trial's note and source.
spec fn has_all_its_words(words: Block, tried: Trial, layout: Layout) -> Bool {
  labels = layout.grid.bands.flat_map(band => band.label.texts())
  words.texts() == tried.header.texts() + labels + tried.footer.texts()
}

pub fn Drawing.new(tried: Trial, layout: Layout, ink: Ink) -> Drawing {
  claim every i, row in tried.tally.rows { halves_drawn(result.marks, i) == row.halves }
  claim if tried.scale is :hundredths(_) { result.marks.size == 100 }
  claim every i, larger in tried.brief.story.figures {
    every j, smaller in tried.brief.story.figures {
      if larger.value > smaller.value {
        halves_drawn(result.marks, i) >= halves_drawn(result.marks, j)
      }
    }
  }

  claim has_all_its_words(result.words, tried, layout)

  // A reader who counts a figure's symbols and goes by the key is out by half a symbol at most.
  claim if tried.scale is :units(unit, _) {
    every i, figure in tried.brief.story.figures {
      (halves_drawn(result.marks, i) * unit - 2 * figure.value).abs() <= unit
    }
  }

  // One who counts squares is out by less than one of them.
  claim if tried.scale is :hundredths(total) {
    every i, figure in tried.brief.story.figures {
      (halves_drawn(result.marks, i) * total - 200 * figure.value).abs() < 2 * total
    }
  }

  claim if not tried.brief.allows_halves or tried.brief.kind == :hundred {
    every mark in result.marks { mark.part == :all }
  }

  // No symbol in a chart of rows is too small to read, whether it's in a row or in the key.
  claim if tried.scale is :units(_, _) and tried.layouts.has(layout) {
    are_legible(result.marks, tried.brief.space.smallest)
      and are_legible(result.words.samples, tried.brief.space.smallest)
  }

  // No symbol runs out of the column, or below the room that's left above the note.
  claim if tried.layouts.has(layout) {
    right = layout.grid.width(layout.size)
    bottom = tried.header.depth + layout.grid.depth(layout.size)
    are_inside(result.marks, result.symbol.width, right, bottom)
      and right <= tried.brief.space.width
      and bottom + tried.footer.depth <= tried.brief.space.depth
  }

  rows = tried.tally.rows
  is_hundred = tried.scale is :hundredths(_)
  words = place_words(tried, layout)
  Drawing {
    width: tried.brief.space.width,
    depth: words.depth,
    words,
    marks: place_marks(rows, layout, tried.header.depth, is_hundred),
    symbol: tried.brief.symbol,
    inks: List.filled_by(rows.size, i => if is_hundred { ink.plus(i) } else { ink }),
  }
}

fn place_words(tried: Trial, layout: Layout) -> Block {
  claim has_all_its_words(result, tried, layout)
  claim if tried.scale is :units(_, _) and tried.layouts.has(layout) {
    are_legible(result.samples, tried.brief.space.smallest)
  }

  (grid, size, top) = (layout.grid, layout.size, tried.header.depth)
  var words = tried.header
  for i, band in grid.bands {
    (label_top, _) = grid.tops_within(band, size)
    words.add(band.label, 0, top + grid.top_of(i, size) + label_top)
  }

  words.add(tried.footer, 0, top + grid.depth(size))
  words
}

spec fn has_places(layout: Layout, rows: [Row], share_a_band: Bool) -> Bool {
  layout.size >= 0
    and if share_a_band {
      layout.grid.holds_a_run_of(rows.sum(row => row.places()), 0)
    } else {
      layout.grid.holds_rows(rows, 0)
    }
}

// If the rows share a band, each goes on from where the one before it stopped.
fn place_marks(rows: [Row], layout: Layout, top: Int, share_a_band: Bool) -> List<Mark> {
  proved require every row in rows { row.halves >= 0 }
  claim every i, row in rows { halves_drawn(result, i) == row.halves }
  claim result.size == rows.sum(row => row.places())
  claim every mark in result { mark.size == layout.size }
  claim if rows.all(row => row.halves % 2 == 0) {
    every mark in result { mark.part == :all }
  }

  claim if has_places(layout, rows, share_a_band) {
    are_inside(
      result,
      layout.grid.pattern.symbol_width,
      layout.grid.width(layout.size),
      top + layout.grid.depth(layout.size),
    )
  }

  var marks = List<Mark>()
  for at, row in rows {
    for place in 0..row.places() {
      invariant every i, other in rows {
        halves_drawn(marks, i)
          == if i < at { other.halves } else if i == at { min(2 * place, row.halves) } else { 0 }
      }

      (band, its_place) = if share_a_band { (0, marks.size) } else { (at, place) }
      (x, y) = layout.grid.corner(band, its_place, layout.size)
      part: Part = if 2 * place + 1 == row.halves { :left } else { :all }
      is_pale = row.role == :rest
      marks.push(Mark { row: at, part, is_pale, size: layout.size, x, y: top + y })
    }
  }

  marks
}

pub fn Drawing.color(self, mark: Mark) -> Literal {
  if mark.is_pale { inks.pale } else { @inks[mark.row].color }
}
