import ./tally { Tally }
import ./helpers/samples { lettered }

const hundreds = Scale.units(100_000, false)
const percent = Signs { after: "%" }

fn homes(values: [Int]) -> Story { Story { figures: lettered(values), noun: "homes" } }

fn squares(story: Story) -> Scale { :hundredths(story.total()) }

// Returns the note, followed by the warnings.
fn words(story: Story, scale: Scale) -> List<Text> {
  counted = match scale {
    :units(unit, allows_halves) => Tally.in_units(story.figures, unit, allows_halves)
    :hundredths(_) => Tally.in_hundredths(story.figures)
  }

  found = flaws.find(counted.rows)
  [story.note(scale, counted.rows, found)] + found.map(flaw => story.warning(scale, flaw))
}

test "the key reads well for things, money and percentages" {
  story = homes([60, 40])
  expect story.key(hundreds) == "Each symbol = 100 homes"
  expect story.key(:units(1000, false)) == "Each symbol = one of the homes"
  expect story.key(squares(story)) == "Each square = 1% of 100 homes"
  expect Story { ..story, noun: "millionaires" }.worth(:units(1000, false))
    == "one of the millionaires"
  expect Story { ..story, noun: "" }.key(hundreds) == "Each symbol = 100"
  money = Story { ..story, noun: "rent", signs: Signs { before: "£" } }
  expect money.key(hundreds) == "Each symbol = £100 of rent"
  expect Story { ..story, signs: percent }.key(squares(story)) == "Each square = 1% of homes"
}

test "an exact chart needs no note" {
  story = homes([300, 100, 0])
  expect words(story, each(hundreds, squares(story))) == [""]
}

test "the note says how the figures were rounded" {
  story = homes([310, 120])
  expect words(story, hundreds) == ["Rounded to the nearest symbol."]
  expect words(story, :units(100_000, true)) == ["Rounded to the nearest half symbol."]
  expect words(story, squares(story)) == ["Shares are rounded to fill 100 squares."]
}

test "the note and the warnings name what vanishes and what looks equal" {
  expect words(homes([120, 90, 40, 7]), hundreds) == [
    "Rounded to the nearest symbol. C and D are too small to show. A and B look equal but are not.",
    "A and B look equal: 120 and 90 each get 1 symbol.",
    "C vanishes: 40 gets no symbols.",
    "C and D look equal: 40 and 7 each get no symbols.",
    "D vanishes: 7 gets no symbols.",
  ]
}

test "the note explains percentages that miss 100, and equal ones that look unequal" {
  story = Story { ..homes([33, 33, 33]), signs: percent }
  expect story.key(squares(story)) == "Each square = 1% of the total shown"
  expect words(story, squares(story)) == [
    "The figures add up to 99%. Shares are rounded to fill 100 squares. A, B and C are equal, but the squares do not divide evenly.",
    "A, B and C are equal at 33%, but get 34, 33 and 33 squares.",
  ]
}

test "a word such as million stays with its number, at any unit and in both kinds" (count: u8) {
  amount = Int(count) + 1
  sign = each("", "£")
  noun = each("hundred", "thousand", "Million", "millions", "billion", "bn", "trillion", "crore")
    + each("", " tonnes", " in aid")
  story = Story { figures: lettered([amount]), signs: Signs { before: sign }, noun }
  expect story.worth(:units(tally.Unit(amount * 1000), false)) == "{sign}{amount} {noun}"
  expect story.worth(squares(story)) == "1% of {sign}{amount} {noun}"
}
