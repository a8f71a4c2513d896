import ./examples { Example }
import ./search

test "blank entries are skipped, and unfinished ones are reported" {
  entries = numbered([("", ""), (" North  side ", "12"), ("", "£3"), ("East", ""), ("West", "$4")])
  readings = Draft { entries }.readings()
  expect readings.figures
    == [Figure { label: "North side", value: 12_000 }, Figure { label: "Figure 3", value: 3000 }]
  expect readings.signs.before == "£"
  expect readings.left_out == [
    LeftOut { id: 3, name: "East", advice: "Give it a value." },
    LeftOut { id: 4, name: "West", advice: "An earlier value is in £, so use that here too." },
  ]
}

test "there's no brief without a figure above zero and a space" {
  expect examples.blank(Example.homes.draft()).brief() is none
  expect Draft { entries: numbered([("A", "0")]) }.brief() is none
  ready = Draft { entries: numbered([("A", "1")]) }
  expect ready.brief()?.space == Space { width: 100_000, depth: 80_000, smallest: 4000 }
  expect Draft { ..ready, depth: "deep" }.brief() is none
}

test "every example has a chart that fits" (example: Example) {
  brief = example.draft().brief() else panic("the example can't be read")
  expect search.try_all(brief).any(tried => tried.fits())
}
