// Tries round units and grid shapes, and ranks the charts that fit.
import ./amounts
import ./block { Block }
import ./captions
import ./distortion { changes_at_most, is_worst_change, lost_figures, misleading_pairs }
import ./flaws
import ./grid { Band, Grid, LabelSide, Pattern, PerLine }
import ./story { Story }
import ./tally { Run, Tally, Unit }
import ./trial { Brief, Rectangle, Trial }

// Nobody counts more symbols than this, so finer units aren't tried.
pub const max_symbols = 1000

// The trial is of this brief, and if it's in rows, the page names it and knows it by its unit.
spec fn answers(tried: Trial, brief: Brief) -> Bool {
  tried.brief == brief and match tried.scale {
    :units(unit, _) => tried.choice == :unit(unit) and tried.id() == unit
    :hundredths(_) => tried.choice is :rectangle(_)
  }
}

pub fn try_all(brief: Brief) -> List<Trial> {
  claim every tried in result { answers(tried, brief) }

  match brief.kind {
    :rows => try_units(brief)
    :hundred => try_hundreds(brief)
  }
}

// Returns the trials that fit, with the most faithful first. A tie goes to the one that was tried
// first, which has fewer symbols or is easier to count.
pub fn rank(trials: [Trial]) -> List<Trial> {
  claim is_permutation(result, trials.filter(tried => tried.fits()))
  claim every later in 0..result.size {
    every earlier in 0..later { score(result[earlier]) <= score(result[later]) }
  }

  claim keeps_ties(result, trials.filter(tried => tried.fits()), (a, b) => score(a) < score(b))

  // The chart that's recommended never loses a category if another that fits keeps them all.
  claim every other in result {
    lost_figures(result[0].tally.rows) <= lost_figures(other.tally.rows)
  }

  // Nor is it further from the truth than another that keeps as many.
  claim every other in result {
    every tenths: Size {
      if lost_figures(other.tally.rows) == lost_figures(result[0].tally.rows)
          and changes_at_most(tenths, other.scale, other.tally.rows) {
        changes_at_most(tenths, result[0].scale, result[0].tally.rows)
      }
    }
  }

  // Nor does it tell fewer values apart than another that's just as near.
  claim every other in result {
    if lost_figures(other.tally.rows) == lost_figures(result[0].tally.rows)
        and other.worst_change.tenths() == result[0].worst_change.tenths() {
      misleading_pairs(result[0].tally.rows) <= misleading_pairs(other.tally.rows)
    }
  }

  trials.filter(tried => tried.fits()).sorted_by(tried => score(tried))
}

// Finds the least depth, in whole millimetres, at which some trial would beat `best`, and returns
// the one that would be ranked first there.
pub fn next_better(trials: [Trial], best: Trial) -> Trial? {
  // The offer is an improvement, and no chart that would fit its depth has less distortion.
  claim if result is some(offer) {
    trials.has(offer)
      and score(offer) < score(best)
      and offer.depth_to_ask_for() is some(depth)
      and every other in trials {
        if other.would_fit(depth) { score(offer) <= score(other) }
      }
  }

  // If some depth would allow an improvement, there's an offer, and it asks for no more than that.
  claim every other in trials {
    if score(other) < score(best) and other.depth_to_ask_for() is some(depth) {
      result is some(offer) and offer.would_fit(depth)
    }
  }

  better =
    trials.filter(tried => score(tried) < score(best) and tried.depth_to_ask_for() is not none)
  better.min_by(tried => (tried.depth_to_ask_for() else panic("it has a depth"), score(tried)))
}

// Values that look equal only break a tie, since it's better to draw 1,499 and 1,501 alike than as
// one symbol and two. Changes are compared to the tenth of a percent that the page shows.
fn score(tried: Trial) -> (Int, i128, Int) {
  spec rows = tried.tally.rows
  claim result.0 == lost_figures(rows)
  claim is_worst_change(result.1, tried.scale, rows)
  claim result.2 == misleading_pairs(rows)

  (tried.vanished_count(), tried.worst_change.tenths(), flaws.count_pairs(tried.tally.rows))
}

fn try_units(brief: Brief) -> List<Trial> {
  proved require brief.kind == :rows
  claim every tried in result { answers(tried, brief) }

  beside = captions.aligned_labels(brief.story, brief.space.width * 2 / 5)
  above = captions.labels(brief.story, brief.space.width)
  whole = brief.story.whole()
  var trials = List<Trial>()
  for unit in round_units(brief.story) {
    counted = Tally.in_units(brief.story.figures, unit, brief.allows_halves, whole: whole)
    runs = counted.runs
    grids = row_grids(brief, runs, beside, :beside) + row_grids(brief, runs, above, :above)
    trials.push(Trial(:unit(unit), brief, :units(unit, brief.allows_halves), counted, grids))
  }

  trials
}

// Returns 1, 2, 2.5 and 5 times the powers of ten, from the largest value down. No unit has more
// decimals than the figures do, so a symbol never stands for 2.5 people.
fn round_units(story: Story) -> List<Unit> {
  values = story.figures.map(figure => Int(figure.value))
  precision =
    [amounts.one, 100, 10].first_where(step => values.all(value => value % step == 0)) else 1
  to_draw = if story.whole() is some(whole) { whole.value * values.size } else { story.total() }
  var units = List<Unit>()
  for zeros in reverse 0..=17 {
    for tenths in [50, 25, 20, 10] {
      tenfold = tenths * 10.pow(zeros)
      unit = Unit(tenfold / 10)
      is_in_range = values.any(value => value >= unit) and to_draw.ceil_div(unit) <= max_symbols
      if is_in_range and tenfold % (10 * precision) == 0 { units.push(unit) }
    }
  }

  units
}

// A row either runs on one line, or wraps at a number that's easy to count in.
fn row_grids(brief: Brief, runs: [Run], labels: [Block], side: LabelSide) -> List<Grid> {
  proved require labels.size == runs.size
  claim every shape in result { shape.holds_runs(runs, brief.symbol.width) }

  bands = List.filled_by(labels.size, i => Band { label: labels[i], places: runs[i].places() })
  longest = bands.map(band => band.places).max() else panic("a story has a figure")
  line_lengths = [longest] + [50, 40, 30, 25, 20, 15, 10, 5].filter(count => count < longest)
  line_lengths.map(count => {
    pattern = Pattern {
      per_line: PerLine(count),
      symbol_width: brief.symbol.width,
      gap: 12,
      extra_gap: 22,
    }

    Grid { bands, pattern, labels: side }
  })
}

// The easiest to read are first.
const rectangles: List<Rectangle> = [
  Rectangle { across: 10, down: 10 },
  Rectangle { across: 20, down: 5 },
  Rectangle { across: 5, down: 20 },
  Rectangle { across: 25, down: 4 },
  Rectangle { across: 4, down: 25 },
  Rectangle { across: 50, down: 2 },
]

fn try_hundreds(brief: Brief) -> List<Trial> {
  proved require brief.kind == :hundred
  claim every tried in result { answers(tried, brief) }

  beside = captions.legend(brief.story, brief.space.width / 2, 1)
  above = captions.legend(brief.story, brief.space.width, 6)
  counted = Tally.in_hundredths(brief.story.drawn_figures(), gives_one_each: brief.gives_one_each)
  total = brief.story.total()
  var trials = List<Trial>()
  for rectangle in rectangles {
    per_line = rectangle.across
    grids = [square_grid(per_line, beside, :beside), square_grid(per_line, above, :above)]
    trials.push(Trial(:rectangle(rectangle), brief, :hundredths(total), counted, grids))
  }

  trials
}

fn square_grid(per_line: PerLine, legend: Block, side: LabelSide) -> Grid {
  pattern = Pattern { per_line, symbol_width: 100, gap: 10, extra_gap: 0 }
  Grid { bands: [Band { label: legend, places: 100 }], pattern, labels: side }
}
