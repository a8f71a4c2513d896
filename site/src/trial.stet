// One way of charting the figures: what it does to them, and which of its grids fit the space.
import ./block { Block, are_legible }
import ./captions
import ./change { Change }
import ./distortion
import ./flaws { Flaw }
import ./grid { Grid, PerLine, Shape, Space }
import ./lengths { Length, mm }
import ./scale { Scale }
import ./story { Story }
import ./symbols { Symbol }
import ./tally { Role, Run, Tally, Unit }

pub table Kind | label: Str {
  rows         | "Rows of symbols"
  hundred      | "Hundred squares"
}

// All that the designer has asked for.
pub data Brief {
  story: Story,
  space: Space,
  kind: Kind = :rows,
  allows_halves: Bool = false,
  gives_one_each: Bool = false,
  symbol: Symbol = :square,
}
  where story.rest_or_whole is none
    or story.rest_or_whole?.role == if kind == :rows { Role.whole } else { Role.rest }

// A grid, and the height of its symbols.
pub data Layout { grid: Grid, size: Int }

pub data Rectangle { across: PerLine, down: Int } where across * down == 100

// What sets a trial apart from the others of its brief.
pub type Choice = unit(Unit) | rectangle(Rectangle)

pub type Trial {
  pub readonly choice: Choice,
  pub readonly brief: Brief,
  pub readonly scale: Scale,
  pub readonly tally: Tally,
  pub readonly flaws: List<Flaw>,
  pub readonly worst_change: Change,
  pub readonly note: Text,
  pub readonly header: Block,
  pub readonly footer: Block,
  // The grids that fit, with the largest symbols first.
  pub readonly layouts: List<Layout>,
  // The least depth at which a grid would fit, or none if they're all too wide.
  pub readonly depth_needed: Int?,
}
  // The counts. Scale.gives has SPEC.md's first rule, that there are exactly a hundred squares. The
  // second, that a larger value never gets fewer symbols, is a claim of every Tally.
  claim @scale.gives(@tally)
  claim @tally.is_of(@brief.story.drawn_figures(), @brief.story.whole())
  claim @brief.calls_for(@scale)
  claim @scale is :units(_, true) or every run in @tally.runs { run.is_uncut() }

  // The flaws. This is SPEC.md's third rule: each is found, and the note owns up to it.
  claim flaws.leaves_none_out(@flaws, @tally.rows)
  claim every flaw in @flaws {
    flaw.is_true_of(@tally.rows) and story.owns_up_to(@note, flaw)
  }

  // "At least one square each" moves squares only if something would vanish, and the note says so.
  claim @brief.is_heeded_by(@tally)
  claim @tally.moves_none() or any row in @tally.rows { row.would_vanish() }
  claim every row in @tally.rows { row.gained <= 0 or story.owns_up_to_gift(@note, row) }

  // The measures that it's ranked by.
  claim @vanished_count() == distortion.lost_figures(@tally.rows)
  claim @flaws.size - @vanished_count() == flaws.misleading_groups(@tally.rows)
  claim distortion.is_worst_change(@worst_change.tenths(), @scale, @tally.rows)

  // The words are set from this scale and this note.
  claim @header == captions.header(@brief.story, @scale, @brief.symbol, @brief.space)
  claim @footer == captions.footer(@brief.story, @note, @brief.space.width)

  // Every layout that's offered has room for the symbols, fits the space, and is legible.
  claim every layout in @layouts { holds(layout.grid, @scale, @tally.runs, @brief.symbol) }
  claim every layout in @layouts { layout.fits_between(@header, @footer, @brief.space) }
  claim if @scale is :units(_, _) {
    have_legible_samples(@header, @footer, @layouts, @brief.space.smallest)
  }

// `proposed` are the grids to try.
pub fn Trial.new(
  choice: Choice,
  brief: Brief,
  scale: Scale,
  counted: Tally,
  proposed: [Grid],
) -> Trial {
  proved require brief.calls_for(scale)
  proved require counted.is_of(brief.story.drawn_figures(), brief.story.whole())
  proved require scale.gives(counted)
  proved require brief.is_heeded_by(counted)
  proved require every shape in proposed { holds(shape, scale, counted.runs, brief.symbol) }
  proved require if scale is :units(_, _) {
    every shape in proposed { shape.has_only_words() }
  }

  claim result.choice == choice and result.brief == brief and result.scale == scale

  (story, space) = (brief.story, brief.space)
  found = flaws.find(counted.rows)
  note = story.note(scale, counted.rows, found)
  header = captions.header(story, scale, brief.symbol, space)
  footer = captions.footer(story, note, space.width)
  words_depth = header.depth + footer.depth
  grids: [Grid] = if max(header.width, footer.width) <= space.width { proposed } else { [] }

  Trial {
    choice,
    brief,
    scale,
    worst_change: scale.worst_change(counted.rows),
    tally: counted,
    flaws: found,
    note,
    header,
    footer,
    layouts: layouts_that_fit(grids, space, words_depth),
    depth_needed: least_depth(grids, space).map(depth => depth + words_depth),
  }
}

fn layouts_that_fit(grids: [Grid], space: Space, words_depth: Int) -> List<Layout> {
  claim every layout in result { layout.grid.fits(layout.size, space, words_depth) }
  claim every layout in result { grids.has(layout.grid) }
  claim result.size == grids.count(shape => shape.fits(space.smallest, space, words_depth))

  var layouts = List<Layout>()
  for shape in grids {
    if shape.largest_size(space, words_depth) is some(size) {
      layouts.push(Layout { grid: shape, size })
    }
  }

  layouts.sort_by(layout => -layout.size)
  layouts
}

fn least_depth(grids: [Grid], space: Space) -> Int? {
  narrow_enough = grids.filter(shape => shape.width(space.smallest) <= space.width)
  narrow_enough.map(shape => shape.depth(space.smallest)).min()
}

// The number that the page knows it by. Saved charts have this as their pick, so it can't change.
pub fn Trial.id(self) -> Int {
  match @choice {
    :unit(unit) => unit
    :rectangle(squares) => squares.across
  }
}

pub fn Trial.fits(self) -> Bool { not @layouts.is_empty() }

// The depth that's needed, in whole millimetres. It's none if no page is that deep.
pub fn Trial.depth_to_ask_for(self) -> Length? {
  claim (result is not none) == @would_fit(1000 * mm)
  claim if result is some(depth) {
    depth % mm == 0 and @would_fit(depth) and not @would_fit(depth - mm)
  }

  Length.of((try @depth_needed).ceil_div(mm) * mm)
}

pub spec fn Trial.would_fit(self, depth: Int) -> Bool {
  @depth_needed is some(needed) and 0 < needed <= depth
}

// Returns the position of the layout that has this shape, or else of the best one.
pub fn Trial.find_layout(self, shape: Shape?) -> Size {
  @layouts.find_where(layout => layout.grid.shape() == shape) else 0
}

pub fn Trial.vanished_count(self) -> Int { @flaws.count(flaw => flaw is :vanishes(_)) }

// The rest of this file defines the words that a trial's claims use.

// The scale is for the kind of chart that was asked for, and has halves just as the form says.
spec fn Brief.calls_for(self, scale: Scale) -> Bool {
  match scale {
    :units(_, allows_halves) => @kind == :rows and allows_halves == @allows_halves
    :hundredths(total) =>
      @kind == :hundred and total == @story.drawn_figures().sum(figure => figure.value)
  }
}

// Squares are moved only in a hundred squares that have the switch on.
spec fn Brief.is_heeded_by(self, counted: Tally) -> Bool {
  if @kind == :hundred and @gives_one_each {
    counted.gives_one_each()
  } else {
    counted.moves_none()
  }
}

// The grid has a place for each symbol that was counted, and none is too narrow.
spec fn holds(shape: Grid, scale: Scale, runs: [Run], symbol: Symbol) -> Bool {
  match scale {
    :units(_, _) => shape.holds_runs(runs, symbol.width)
    :hundredths(_) => shape.holds_a_run_of(100, symbol.width)
  }
}

// Its symbols are legible, and it fits the space along with its words.
spec fn Layout.fits_between(self, header: Block, footer: Block, space: Space) -> Bool {
  @size >= space.smallest
    and max(@grid.width(@size), max(header.width, footer.width)) <= space.width
    and header.depth + @grid.depth(@size) + footer.depth <= space.depth
}

// Any symbol that's set among the words, as the key's is, is legible too.
spec fn have_legible_samples(
  header: Block,
  footer: Block,
  layouts: [Layout],
  smallest: Int,
) -> Bool {
  are_legible(header.samples, smallest)
    and are_legible(footer.samples, smallest)
    and every layout in layouts {
      every band in layout.grid.bands { are_legible(band.label.samples, smallest) }
    }
}
