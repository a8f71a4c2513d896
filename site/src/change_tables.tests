import test_tabs { css, in_row, open_tab }
import ./helpers/driving { homes_form, open_chart, pick, with_letters }
import ./helpers/reading { table_rows }

with test_tabs

test "each figure's rounding is shown for the chosen chart" {
  tab = open_tab("/")
  pick(tab, 3)
  expect table_rows(tab, "figures") == [
    "Riverside | 4,820 | 9½ | 4,750 | −1.5%",
    "Northgate | 3,150 | 6½ | 3,250 | +3.2%",
    "Old Town | 2,040 | 4 | 2,000 | −2.0%",
    "Harbour | 1,960 | 4 | 2,000 | +2.0%",
    "Hillcrest | 1,210 | 2½ | 1,250 | +3.3%",
    "The Marshes | 390 | 1 | 500 | +28.2%",
  ]
  expect tab.count(css("#figures .bar.under")) == 2

  // The largest change reaches from the middle of its track to the end.
  expect (tab.attribute(in_row("+28.2%", css(".bar")), "style") else "").contains("width: 50%")
  pairs = table_rows(tab, "comparisons")
  expect pairs.size == 15 and pairs[0] == "Old Town to The Marshes | 5.23× | 4.00× | −23.5%"
}

test "squares are compared with exact shares, and lost comparisons come first" {
  tab = open_chart(homes_form, with_letters(["246", "752", "2"]))
  tab.click("Hundred squares")
  expect table_rows(tab, "figures") == [
    "A | 24.60% | 25 | 25% | +1.6%",
    "B | 75.20% | 75 | 75% | −0.3%",
    "C | 0.20% | 0 | 0% | lost",
  ]
  expect table_rows(tab, "comparisons") == [
    "B to C | 376.00× | – | lost",
    "A to C | 123.00× | – | lost",
    "B to A | 3.06× | 3.00× | −1.9%",
  ]
}

test "one figure has nothing to be compared with" {
  tab = open_chart(homes_form, with_letters(["12"]))
  expect tab.is_visible("It takes two figures above zero to make a comparison.")
}

test "a reading that needs four decimal places is marked as rounded" {
  tab = open_chart(homes_form, with_letters(["0.036"]))
  tab.click("Use 1 = 0.025")
  expect table_rows(tab, "figures") == ["A | 0.036 | 1½ | about 0.038 | +4.2%"]
}

test "a change that's midway between two tenths is shown as it's ranked, rounded up" {
  tab = open_chart(homes_form, with_letters(["160", "103"]))
  tab.click("Allow half symbols")
  tab.click("Use 1 = 100")

  // Two symbols to one overstates 160 to 103 by just 28.75%.
  expect table_rows(tab, "comparisons") == ["A to B | 1.55× | 2.00× | +28.8%"]
  expect table_rows(tab, "tried")[0] == "1 = 100 | 3 | 28.8% |  | In use"
}
