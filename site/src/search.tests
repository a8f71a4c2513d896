import ./grid { Space }
import ./lengths { Length, mm }
import ./samples { lettered }
import ./tally { Figure }

fn brief(values: [Int], width: Int, depth: Int) -> Brief {
  space = Space { width: Length(width * mm), depth: Length(depth * mm), smallest: 4 * mm }
  Brief { story: Story { figures: lettered(values) }, space }
}

fn ranked_units(asked: Brief) -> List<Int> { rank(try_all(asked)).map(tried => tried.id / 1000) }

test "units are round, and no finer than the figures" {
  expect round_units(Story { figures: lettered([30, 7]) })
    == [25_000, 20_000, 10_000, 5000, 2000, 1000]
  decimal = Story { figures: [Figure { label: "A", value: 2700 }] }
  expect round_units(decimal) == [2500, 2000, 1000, 500, 200, 100]
  expect round_units(Story { figures: [Figure { label: "A", value: 3 }] }) == [2, 1]
}

test "units stop at a thousand symbols" {
  expect round_units(Story { figures: lettered([6000, 4000]) }).last() == 10_000
  expect round_units(Story { figures: lettered([6000, 4001]) }).last() == 20_000
}

test "of the exact charts, the one with the fewest symbols is best" {
  expect ranked_units(brief([75, 25, 50], 200, 200)) == [25, 5, 1, 2, 10, 20, 50]
}

test "losing a category is worse than any change" {
  // In hundreds A and B are exact, but C is lost. In fifties, C is two thirds too large.
  expect ranked_units(brief([400, 200, 30], 50, 40))[..2] == [50, 200]
}

test "close values are drawn alike, and not far apart" {
  expect ranked_units(brief([1499, 1501], 60, 30)).first() == 500
  expect ranked_units(brief([1499, 1501], 60, 30)).last() == 1000
}

test "a hundred is ten by ten if that fits, and otherwise follows the space" {
  for (width, depth, per_line) in [(100, 100, 10), (120, 35, 20), (30, 150, 5)] {
    asked = Brief { ..brief([3, 1], width, depth), kind: :hundred }
    expect rank(try_all(asked))[0].id == per_line
  }
}

test "the depth that a trial asks for is just enough" {
  asked = brief([4820, 3150, 960], 60, 20)
  for i, tried in try_all(asked) {
    needed = tried.depth_needed else panic("five symbols fit across")
    for depth in [needed - 1, needed] {
      deeper = Brief { ..asked, space: Space { ..asked.space, depth: Length(depth) } }
      expect try_all(deeper)[i].fits() == (depth == needed)
    }
  }
}

test "no depth helps a column that's narrower than its words" {
  expect try_all(brief([1_234_567], 9, 1000)).all(tried => tried.depth_needed is none)
}
