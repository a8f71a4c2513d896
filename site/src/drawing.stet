// Puts every symbol and word of a chart in its place. The page and the downloaded file are both
// drawn from this.
import ./block { Block, Mark, are_legible }
import ./inks { Ink }
import ./promises { are_inside, has_all_its_words, inked, pale }
import ./symbols { Symbol }
import ./tally { Run }
import ./trial { Kind, Layout, Trial }

pub data Drawing {
  width: Int,
  depth: Int,
  words: Block,
  marks: List<Mark>,
  symbol: Symbol,
  // Each figure's color.
  inks: List<Ink>,
}

pub fn Drawing.new(tried: Trial, layout: Layout, ink: Ink) -> Drawing {
  // These are SPEC.md's three rules.
  claim promises.has_a_hundred_squares(result, tried)
  claim promises.keeps_the_order(result, tried)
  claim promises.admits_its_flaws(result, tried)

  // The symbols are the right ones.
  claim promises.shows_the_tally(result, tried)
  claim promises.is_true_to_its_key(result, tried)
  claim promises.has_halves_only_if_allowed(result, tried)
  claim promises.gives_one_each(result, tried)

  // A part is never taken for the whole.
  claim promises.makes_up_the_whole(result, tried)
  claim promises.admits_a_full_row(result, tried)
  claim promises.admits_a_full_hundred(result, tried)

  // It can be printed.
  claim has_all_its_words(result.words, tried, layout)
  claim if tried.layouts.has(layout) { promises.is_legible(result, tried) }
  claim if tried.layouts.has(layout) { promises.fits_its_space(result, tried, layout) }

  proof promises.flaws_are_admitted(tried)
  (runs, kind) = (tried.tally.runs, tried.brief.kind)
  words = place_words(tried, layout)
  Drawing {
    width: tried.brief.space.width,
    depth: words.depth,
    words,
    marks: place_marks(runs, layout, tried.header.depth, kind),
    symbol: tried.brief.symbol,
    inks: List.filled_by(runs.size, i => if kind == :hundred { ink.plus(i) } else { ink }),
  }
}

fn place_words(tried: Trial, layout: Layout) -> Block {
  claim has_all_its_words(result, tried, layout)
  claim if tried.scale is :units(_, _) and tried.layouts.has(layout) {
    are_legible(result.samples, tried.brief.space.smallest)
  }

  (grid, size, top) = (layout.grid, layout.size, tried.header.depth)
  var words = tried.header
  for i, band in grid.bands {
    invariant words.texts()
      == tried.header.texts() + grid.bands[..i].flat_map(it => it.label.texts())

    (label_top, _) = grid.tops_within(band, size)
    words.add(band.label, 0, top + grid.top_of(i, size) + label_top)
  }

  words.add(tried.footer, 0, top + grid.depth(size))
  words
}

spec fn has_places(layout: Layout, runs: [Run], kind: Kind) -> Bool {
  layout.size >= 0 and match kind {
    :rows => layout.grid.holds_runs(runs, 0)
    :hundred => layout.grid.holds_a_run_of(runs.sum(run => run.places()), 0)
  }
}

fn place_marks(runs: [Run], layout: Layout, top: Int, kind: Kind) -> List<Mark> {
  claim every i, run in runs { inked(result, i) == run.ink and pale(result, i) == run.pale }
  claim result.count(mark => mark.part != :right) == runs.sum(run => run.places())
  claim every mark in result { mark.size == layout.size and mark.row < runs.size }
  claim if runs.all(run => run.is_uncut()) {
    result.size == runs.sum(run => run.places()) and every mark in result { mark.part == :all }
  }

  claim if has_places(layout, runs, kind) {
    are_inside(
      result,
      layout.grid.pattern.symbol_width,
      layout.grid.width(layout.size),
      top + layout.grid.depth(layout.size),
    )
  }

  var marks = List<Mark>(), filled = 0
  for at, run in runs {
    for place in 0..run.places() {
      invariant filled == runs[..at].sum(other => other.places()) + place
      invariant marks.count(mark => mark.part != :right) == filled
      invariant every i, other in runs {
        done = if i < at {
          other.halves()
        } else if i == at {
          min(2 * place, run.halves())
        } else {
          0
        }

        inked(marks, i) == min(done, other.ink) and pale(marks, i) == max(done - other.ink, 0)
      }

      // In rows each run has a band of its own. A hundred squares all follow on in one band.
      (x, y) = match kind {
        :rows => layout.grid.corner(at, place, layout.size)
        :hundred => layout.grid.corner(0, filled, layout.size)
      }

      fill_place(edit marks, run, place, Mark { row: at, size: layout.size, x, y: top + y })
      filled += 1
    }
  }

  marks
}

// A place has one symbol if its two halves are alike, and otherwise has each half that shows.
fn fill_place(edit marks: List<Mark>, run: Run, place: Int, mark: Mark) {
  (left, right) = (shade_of(run, 2 * place), shade_of(run, 2 * place + 1))
  if left == right {
    marks.push(Mark { ..mark, part: :all, is_pale: left == :pale })
  } else {
    marks.push(Mark { ..mark, part: :left, is_pale: left == :pale })
    if right == :pale { marks.push(Mark { ..mark, part: :right, is_pale: true }) }
  }
}

type Shade = ink | pale | empty

// A run's halves in ink come first, and then the pale ones. It may end in the middle of a place.
fn shade_of(run: Run, half: Int) -> Shade {
  if half < run.ink { :ink } else if half < run.halves() { :pale } else { :empty }
}

pub fn Drawing.color(self, mark: Mark) -> Literal {
  if mark.is_pale { inks.pale } else { @inks[mark.row].color }
}
