import ./grid { Space }
import ./lengths { Length, mm }
import ./tally { Figure }
import ./helpers/samples { Job, lettered, whole_of }

fn brief(values: [Int], width: Int, depth: Int) -> Brief {
  space = Space { width: Length(width * mm), depth: Length(depth * mm), smallest: 4 * mm }
  Brief { story: Story { figures: lettered(values) }, space }
}

fn ranked_units(asked: Brief) -> List<Int> { rank(try_all(asked)).map(tried => tried.id() / 1000) }

test "units are round, and no finer than the figures" {
  expect round_units(Story { figures: lettered([30, 7]) })
    == [25_000, 20_000, 10_000, 5000, 2000, 1000]
  decimal = Story { figures: [Figure { label: "A", value: 2700 }] }
  expect round_units(decimal) == [2500, 2000, 1000, 500, 200, 100]
  expect round_units(Story { figures: [Figure { label: "A", value: 3 }] }) == [2, 1]
}

test "units stop at a thousand symbols" {
  expect round_units(Story { figures: lettered([6000, 4000]) }).last() == 10_000
  expect round_units(Story { figures: lettered([6000, 4001]) }).last() == 20_000
}

test "with a whole, the thousand symbols are those of all its rows" {
  story = Story { figures: lettered([60, 0]), rest_or_whole: whole_of(5_000_000) }
  expect round_units(story) == [50_000, 25_000, 20_000, 10_000]
  expect round_units(Story { ..story, rest_or_whole: whole_of(5_000_001) })
    == [50_000, 25_000, 20_000]

  // The whole's decimals don't allow finer units.
  expect round_units(Story { figures: lettered([3]), rest_or_whole: whole_of(10_500) })
    == [2000, 1000]
}

test "of the exact charts, the one with the fewest symbols is best" {
  expect ranked_units(brief([75, 25, 50], 200, 200)) == [25, 5, 1, 2, 10, 20, 50]
}

test "losing a category is worse than any change" {
  // In hundreds A and B are exact, but C is lost. In fifties, C is two thirds too large.
  expect ranked_units(brief([400, 200, 30], 50, 40))[..2] == [50, 200]
}

test "close values are drawn alike, and not far apart" {
  expect ranked_units(brief([1499, 1501], 60, 30)).first() == 500
  expect ranked_units(brief([1499, 1501], 60, 30)).last() == 1000
}

test "a hundred is ten by ten if that fits, and otherwise follows the space" {
  for (width, depth, per_line) in [(100, 100, 10), (120, 35, 20), (30, 150, 5)] {
    asked = Brief { ..brief([3, 1], width, depth), kind: :hundred }
    expect rank(try_all(asked))[0].id() == per_line
  }
}

test "the depth that a trial asks for is just enough" {
  asked = brief([4820, 3150, 960], 60, 20)
  for i, tried in try_all(asked) {
    needed = tried.depth_needed else panic("five symbols fit across")
    for depth in [needed - 1, needed] {
      deeper = Brief { ..asked, space: Space { ..asked.space, depth: Length(depth) } }
      expect try_all(deeper)[i].fits() == (depth == needed)
    }
  }
}

// Charts share a depth when each row is one line, so these figures are few and the column is wide.
type Ordinary = List<u16> where 1 <= it.size <= 6

fn best_at(asked: Brief, depth: Int) -> Trial? {
  rank(try_all(Brief { ..asked, space: Space { ..asked.space, depth: Length(depth) } })).first()
}

test "each tip in turn is the best chart at its depth, and a millimetre less gains nothing" (
  figures: Ordinary,
  width: u8,
  allows_halves: Bool,
) {
  values = figures.map(figure => 4810 - Int(figure) * 37 % 4800)
  asked = Brief { ..brief(values, 300 - Int(width), 1), allows_halves }
  trials = try_all(asked)
  least_depth = trials.filter_map(tried => tried.depth_to_ask_for()).min() else return
  var best = best_at(asked, least_depth) else panic("that depth was asked for")
  while next_better(trials, best) is some(offer) {
    depth = offer.depth_to_ask_for() else panic("an offer has a depth")
    expect best_at(asked, depth)?.id() == offer.id()
    expect best_at(asked, depth - mm).map(tried => score(tried)) == score(best)
    best = offer
  }

  expect best_at(asked, 1000 * mm).map(tried => score(tried)) == score(best)
}

test "no depth helps a column that's narrower than its words" {
  expect try_all(brief([1_234_567], 9, 1000)).all(tried => tried.depth_needed is none)
}

// The rest of this file is a slow, plain model of README.md's rules, which shares no code with
// them.
fn model_units(values: [Int], whole: Int?) -> List<Int> {
  decimals = values.map(value => model_decimals(value)).max() else 0
  var units = List<Int>()
  for power in 0..=17 {
    for tenths in [10, 20, 25, 50] {
      if power > 0 or tenths != 25 { units.push(10.pow(power) * tenths / 10) }
    }
  }

  units.reversed().filter(
    unit => values.any(value => value >= unit)
      and model_decimals(unit) <= decimals
      and values.sum(value => i128(whole else value)) <= i128(unit) * 1000
  )
}

fn model_decimals(thousandths: Int) -> Int {
  [10, 100, 1000].count(step => thousandths % step != 0)
}

fn model_halves(value: Int, unit: Int, allows_halves: Bool) -> Int {
  step = if allows_halves { 1 } else { 2 }
  var halves = value / unit * 2
  while ((halves + step) * unit - 2 * value).abs() <= (halves * unit - 2 * value).abs() {
    halves += step
  }

  halves
}

fn model_tenths(drawn: i128, truth: i128) -> i128 {
  ((drawn - truth).abs() * 10_000 / truth + 5) / 10
}

fn model_distortion(values: [Int], unit: Int, allows_halves: Bool) -> (Int, i128, Int) {
  rows = values.map(value => (value, model_halves(value, unit, allows_halves)))
  drawn = rows.filter(row => row.1 > 0)
  var worst: i128 = 0
  for (value, halves) in drawn {
    worst = max(worst, model_tenths(i128(halves) * unit, i128(value) * 2))
    for (less, its_halves) in drawn.filter(row => row.0 < value) {
      worst = max(worst, model_tenths(i128(halves) * less, i128(its_halves) * value))
    }
  }

  pairs_alike = rows.sum(row => rows.count(other => other.1 == row.1 and other.0 != row.0)) / 2
  (rows.count(row => row.0 > 0 and row.1 == 0), worst, pairs_alike)
}

test "the units that are tried, their order and the next better one match a plain model" (
  job: Job,
) {
  set_time_limit(120s)
  values = job.figures().map(figure => Int(figure.value))
  in_rows = Job { ..job, kind: :rows }
  whole = in_rows.whole().map(amount => Int(amount))
  trials = try_all(in_rows.draft().brief() else panic("the job can be read"))
  expect trials.map(tried => tried.id()) == model_units(values, whole)

  counted = if whole is some(last) { values + [last] } else { values }
  scores =
    Map.of(trials, tried => (tried.id(), model_distortion(counted, tried.id(), job.allows_halves)))
  fitting = trials.filter(tried => tried.fits()).map(tried => tried.id())
  ranked = rank(trials)
  expect ranked.map(tried => tried.id()) == fitting.sorted_by(unit => (scores[unit], -unit))

  best = ranked.first() else return
  offers = trials.filter(
    tried => scores[tried.id()] < scores[best.id()] and tried.depth_to_ask_for() is not none
  )
  least_depth = offers.filter_map(tried => tried.depth_to_ask_for()).min()
  shallowest = offers.filter(tried => tried.depth_to_ask_for() == least_depth)
  expect next_better(trials, best)?.id()
    == shallowest.map(tried => tried.id()).min_by(unit => (scores[unit], -unit))
}
