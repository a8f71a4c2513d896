// The shape of a chart's symbols and labels, and the largest symbols at which it fits.
import ./block { Block }
import ./lengths { Extent, Length, mm }
import ./tally { Run }

// Larger symbols look like a poster, so they're only used if the designer asks for them.
const largest_symbol = 12 * mm

const size_step = mm / 10
const gutter = 5 * mm / 2

pub type PerLine = Int where it >= 1

// How symbols are spaced, in hundredths of their height. Every fifth has a wider gap after it, to
// help with counting.
pub data Pattern { per_line: PerLine, symbol_width: Extent, gap: Extent, extra_gap: Extent }

pub fn Pattern.x(self, place: Int, size: Int) -> Int {
  column = place % @per_line
  (column * (@symbol_width + @gap) + column / 5 * @extra_gap) * size / 100
}

pub fn Pattern.y(self, place: Int, size: Int) -> Int {
  place / @per_line * (100 + @gap) * size / 100
}

fn Pattern.width(self, size: Int) -> Int { @x(@per_line - 1, size) + @symbol_width * size / 100 }

fn Pattern.depth(self, places: Int, size: Int) -> Int {
  if places == 0 { 0 } else { @y(places - 1, size) + size }
}

proof fn within_pattern(pattern: Pattern, place: Int, places: Int, size: Int) {
  require 0 <= place < places, size >= 0
  claim pattern.x(place, size) <= pattern.x(pattern.per_line - 1, size)
  claim pattern.y(place, size) + size <= pattern.depth(places, size)
}

// A label and the symbols that go with it. A chart in rows has a band for each figure, and a
// hundred-square chart has just one, whose label is its legend.
pub data Band { label: Block, places: Extent }

pub type LabelSide = beside | above

pub data Grid { bands: List<Band>, pattern: Pattern, labels: LabelSide }

// Each run has its own band, with a place for each of its symbols, pale or not.
pub spec fn Grid.holds_runs(self, runs: [Run], symbol_width: Int) -> Bool {
  @pattern.symbol_width >= symbol_width
    and @bands.size == runs.size
    and every i, run in runs { 2 * @bands[i].places >= run.halves() }
}

pub spec fn Grid.holds_a_run_of(self, places: Int, symbol_width: Int) -> Bool {
  @pattern.symbol_width >= symbol_width and @bands.size == 1 and @bands[0].places >= places
}

// None of its labels has a symbol in it, as a legend does.
pub spec fn Grid.has_only_words(self) -> Bool {
  every band in @bands { band.label.samples.is_empty() }
}

// What tells one of a chart's grids from the others.
pub data Shape { per_line: Int, labels: LabelSide }

pub fn Grid.shape(self) -> Shape { Shape { per_line: @pattern.per_line, labels: @labels } }

// How far the symbols are from the left edge.
pub fn Grid.indent(self) -> Int {
  if @labels == :beside { @label_width() + gutter } else { 0 }
}

fn Grid.label_width(self) -> Int { @bands.map(band => band.label.width).max() else 0 }

pub fn Grid.width(self, size: Int) -> Int { max(@label_width(), @indent() + @pattern.width(size)) }

pub fn Grid.depth(self, size: Int) -> Int { @top_of(@bands.size, size) - band_gap(size) }

pub fn Grid.top_of(self, position: Size, size: Int) -> Int {
  @bands[..position].sum(band => @band_depth(band, size) + band_gap(size))
}

fn band_gap(size: Int) -> Int { mm + size / 4 }

fn Grid.band_depth(self, band: Band, size: Int) -> Int {
  (label_top, symbols_top) = @tops_within(band, size)
  max(label_top + band.label.depth, symbols_top + @pattern.depth(band.places, size))
}

// Returns how far down a band its label and its symbols begin. A label that's beside the symbols is
// centered on their first line.
pub fn Grid.tops_within(self, band: Band, size: Int) -> (Int, Int) {
  match @labels {
    :above => (0, band.label.depth + mm / 2)
    :beside => (max(size - band.label.depth, 0) / 2, 0)
  }
}

// Returns the top left corner of a symbol.
pub fn Grid.corner(self, band: Size, place: Int, size: Int) -> (Int, Int) {
  // The grid's measurements take in every symbol.
  claim if band < @bands.size and 0 <= place < @bands[band].places and size >= 0 {
    result.0 + @pattern.symbol_width * size / 100 <= @width(size)
      and result.1 + size <= @depth(size)
  }

  if band < @bands.size and 0 <= place < @bands[band].places and size >= 0 {
    proof within_pattern(@pattern, place, @bands[band].places, size)
    prove @top_of(band, size) + @band_depth(@bands[band], size) <= @depth(size)
  }

  (_, symbols_top) = @tops_within(@bands[band], size)
  top = @top_of(band, size) + symbols_top
  (@indent() + @pattern.x(place, size), top + @pattern.y(place, size))
}

// The room on the page, and the height of the smallest symbol that's legible.
pub data Space { width: Length, depth: Length, smallest: Length }

// `words_depth` is how much of the space the headline, the key and the notes take.
pub fn Grid.fits(self, size: Int, space: Space, words_depth: Int) -> Bool {
  size >= space.smallest
    and @width(size) <= space.width
    and words_depth + @depth(size) <= space.depth
}

pub fn Grid.largest_size(self, space: Space, words_depth: Int) -> Int? {
  claim if result is some(size) { @fits(size, space, words_depth) }
  claim (result is none) == not @fits(space.smallest, space, words_depth)

  var best = Int(space.smallest)
  if not @fits(best, space, words_depth) { return none }
  for steps in space.smallest / size_step + 1..=largest_symbol / size_step {
    if not @fits(steps * size_step, space, words_depth) { break }
    best = steps * size_step
  }

  best
}
