import test_tabs { css, open_tab }
import ./reading { chart_words, enter, symbol_count }

with test_tabs

test "the chart follows the figures and the words as they're typed" {
  tab = open_tab("/")
  enter(tab, ["1500", "1k"])
  tab.type("What they count", "trees")
  tab.type("Headline", "Planted")
  tab.type("Source", "Parks office")
  expect chart_words(tab)
    == ["Planted", "= 1,000 trees", "A", "1,500", "B", "1,000", "Source: Parks office"]
  expect symbol_count(tab) == 3
}

test "a value that can't be read gets advice until it's mended" {
  tab = open_tab("/")
  tab.type("Value 2", "3,15")
  expect tab.texts(css(".advice")) == ["Use commas for thousands, and a point for decimals."]
  tab.type("Value 2", "3,150")
  expect tab.count(css(".advice")) == 0
}

test "a new figure gets the focus, and twelve is the most" {
  tab = open_tab("/")
  for _ in 0..6 { tab.click("Add a figure") }
  expect tab.is_focused("Name 12") and tab.is_disabled("Add a figure")
}
