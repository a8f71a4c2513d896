import ./amounts { Amount }
import ./grid { Space }
import ./lengths { Length, mm }
import ./search
import ./story { Story }
import ./tally { Figure }
import ./trial { Brief, Kind, Trial }
import ./helpers/samples { Job, lettered, whole_of }

data Area { left: Int, top: Int, right: Int, bottom: Int }

fn areas(drawn: Drawing) -> List<Area> {
  of_marks = (drawn.marks + drawn.words.samples).map(mark => {
    width = mark.size * drawn.symbol.width / 100
    left = mark.x + if mark.part == :right { width / 2 } else { 0 }
    right = mark.x + if mark.part == :left { width / 2 } else { width }
    Area { left, top: mark.y, right, bottom: mark.y + mark.size }
  })

  of_marks + drawn.words.lines.map(line => {
    right = line.x + line.style.width(line.text)
    Area { left: line.x, top: line.y, right, bottom: line.y + line.style.line_depth() }
  })
}

fn overlap(a: Area, b: Area) -> Bool {
  a.left < b.right and b.left < a.right and a.top < b.bottom and b.top < a.bottom
}

// The file is only as large as the drawing, so that has to hold everything, and fit the space.
fn expect_tidy_drawing(drawn: Drawing, space: Space) {
  expect drawn.width <= space.width and drawn.depth <= space.depth
  found = areas(drawn).sorted_by(area => area.top)
  for i, area in found {
    expect area.left >= 0 and area.top >= 0
    expect area.right <= drawn.width and area.bottom <= drawn.depth
    for later in found[i + 1..] {
      if later.top >= area.bottom { break }
      expect not overlap(area, later)
    }
  }
}

fn expect_tidy_layouts(tried: Trial) {
  for layout in tried.layouts {
    expect_tidy_drawing(Drawing(tried, layout, :red), tried.brief.space)
  }
}

// Checks each layout of each chart, with halves and without, and returns how many there were.
fn expect_tidy(story: Story, space: Space, kind: Kind, symbol: Symbol) -> Int {
  drawn_as = if kind == :hundred { Symbol.square } else { symbol }
  trials = [true, false].flat_map(allows_halves => search.try_all(Brief {
    story,
    space,
    kind,
    allows_halves,
    symbol: drawn_as,
  }))

  for tried in trials { expect_tidy_layouts(tried) }
  trials.sum(tried => tried.layouts.size)
}

test "nothing overlaps or leaves the space" (
  values: List<(u16, u8)>,
  width: u8,
  depth: u8,
  smallest: u8,
  kind: Kind,
  symbol: Symbol,
) {
  set_time_limit(120s)
  named = values.map(((value, words)) => Figure {
    label: "Long name ".repeat(1 + words % 4),
    value: Amount(value),
  })

  figures = [Figure { label: "First", value: 40 }] + named[..min(named.size, 11)]
  story = Story {
    figures,
    headline: "A headline that may need two lines",
    noun: "homes",
    source: "Us",
  }

  space = Space {
    width: Length((25 + Int(width)) * mm),
    depth: Length((285 - Int(depth)) * mm),
    smallest: Length(2 * mm + Int(smallest) * 37),
  }

  _ = expect_tidy(story, space, kind, symbol)
}

test "extreme values are drawn too" {
  huge = 500_000_000_000_000
  values: List<Int> = each([1], [huge, 1, 0], List.filled(12, huge))
  space = Space { width: 100 * mm, depth: 200 * mm, smallest: 3 * mm }
  expect expect_tidy(
    Story { figures: lettered(values) },
    space,
    each(Kind.rows, Kind.hundred),
    :person,
  ) > 0
}

test "twelve rows can be out of the largest whole" {
  huge = 500_000_000_000_000
  story = Story {
    figures: lettered(List.filled(11, huge / 3) + [each(0, huge)]),
    rest_or_whole: whole_of(Amount(huge * 1000)),
  }

  space = Space { width: 100 * mm, depth: 200 * mm, smallest: 3 * mm }
  expect expect_tidy(story, space, :rows, :person) > 0
}

test "a hundred squares fill their rectangle in the figures' order" {
  space = Space { width: 300 * mm, depth: 300 * mm, smallest: 3 * mm }
  brief = Brief { story: Story { figures: lettered([13, 87]) }, space, kind: :hundred }
  for tried in search.try_all(brief) {
    marks = Drawing(tried, tried.layouts[0], :red).marks
    :rectangle(squares) = tried.choice else panic("it's a hundred squares")
    expect Set.of(marks.map(mark => mark.x)).size == squares.across
    expect Set.of(marks.map(mark => mark.y)).size == squares.down
    expect marks.sorted_by(mark => (mark.y, mark.x)).find_where(mark => mark.row == 1) == 13
  }
}

test "each offer of depth holds a key that's the right size, with its words centered on it" (
  width: u8,
  smallest: u8,
  noun_words: u8,
  symbol: Symbol,
) {
  set_time_limit(120s)
  story = Story { figures: lettered([50, 30]), noun: "new ".repeat(noun_words % 12) + "homes" }
  space = Space {
    width: Length((25 + Int(width)) * mm),
    depth: mm,
    smallest: Length(mm + Int(smallest) * 73),
  }

  brief = Brief { story, space, symbol }
  for i, too_deep in search.try_all(brief) {
    offered = Space { ..space, depth: too_deep.depth_to_ask_for() else continue }
    tried = search.try_all(Brief { ..brief, space: offered })[i]
    drawn = Drawing(tried, tried.layouts[0], :red)
    expect_tidy_drawing(drawn, offered)
    [key] = drawn.words.samples else panic("the key has one symbol")
    expect key.size == max(Int(space.smallest), 3 * mm)

    // There's no headline, so the key's words come first.
    (first, last) = (drawn.words.lines[0], drawn.words.lines[tried.header.lines.size - 1])
    above = first.y - key.y
    below = key.y + key.size - (last.y + last.style.line_depth())
    expect (above - below).abs() <= 1
  }
}

// A chart that only just fits is the one that a slip in measuring would push out of its space.
test "each offer of depth is the least that's enough, and gives a tidy chart" (job: Job) {
  set_time_limit(120s)
  brief = job.draft().brief() else panic("the job can be read")
  for i, tried in search.try_all(brief) {
    expect_tidy_layouts(tried)
    depth = tried.depth_to_ask_for() else continue
    offered = try_at_depth(brief, depth)[i]
    expect offered.fits() and not try_at_depth(brief, Length(depth - mm))[i].fits()
    expect_tidy_layouts(offered)
  }
}

fn try_at_depth(brief: Brief, depth: Length) -> List<Trial> {
  search.try_all(Brief { ..brief, space: Space { ..brief.space, depth } })
}
