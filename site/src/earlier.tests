import json
import ./draft { numbered }

test "any chart that's kept is read back from its saved text exactly as it was" (chart: Draft) {
  finished = Draft { ..chart, headline: "Finished{chart.headline}" }
  var kept = Earlier()
  kept.set_aside(finished)
  expect json.try_decode<Earlier>(json.encode(kept))?.charts == [finished]
}

test "a name, a value or a headline is enough to keep, and its title is the first it has" {
  (entries, headline, expected) = each(
    ([("", ""), (" ", "7")], " ", "Untitled"),
    ([(" ", "7"), ("Ely", "")], "", "Ely"),
    ([("Ely", ""), ("Ayr", "")], "", "Ely"),
    ([("Ely", "7"), ("", "")], "Towns", "Towns"),
    ([("", ""), ("", "")], "Towns", "Towns"),
  )

  var kept = Earlier()
  kept.set_aside(Draft { entries: numbered(entries), headline })
  expect kept.charts.map(chart => title(chart)) == [expected]
}

test "a whole or a name for the rest is enough to keep, as a headline is" {
  blank = Draft { entries: numbered([("", "")]) }
  chart = each(Draft { ..blank, out_of: "650" }, Draft { ..blank, rest_name: "Others" })
  var kept = Earlier()
  kept.set_aside(chart)
  expect kept.charts == [chart]
}

test "other words and a space aren't enough" {
  var kept = Earlier()
  kept.set_aside(Draft {
    entries: numbered([(" ", " ")]),
    noun: "homes",
    source: "Us",
    width: "65",
  })

  expect kept.charts == []
}

test "an example is kept once anything in it has changed" (example: Example) {
  unchanged = example.draft()
  changed = each(
    Draft { ..unchanged, entries: unchanged.entries.reversed() },
    Draft { ..unchanged, source: "Census" },
    Draft { ..unchanged, out_of: "100" },
    Draft { ..unchanged, rest_name: "Others" },
    Draft { ..unchanged, width: "65 mm" },
    Draft { ..unchanged, gives_one_each: true },
    Draft { ..unchanged, ink: :teal },
    Draft { ..unchanged, picked_id: 20 },
  )

  var kept = Earlier()
  for chart in [changed, unchanged] { kept.set_aside(chart) }
  expect kept.charts == [changed]
}

test "a chart is the same one, whatever order its rows were added in" {
  first = Draft { entries: [Entry { id: 0, label: "Ely" }, Entry { id: 1, label: "Ayr" }] }
  again = Draft { entries: [Entry { id: 5, label: "Ely" }, Entry { id: 2, label: "Ayr" }] }
  swapped = Draft { entries: first.entries.reversed() }
  var kept = Earlier()
  for chart in [first, swapped, again] { kept.set_aside(chart) }
  expect kept.charts == [again, swapped]
}
