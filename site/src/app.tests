import test_tabs { open_tab }
import ./helpers/driving { enter }
import ./helpers/reading { chart_words, symbol_count }

with test_tabs

test "the chart follows the figures and the words as they're typed" {
  tab = open_tab("/")
  enter(tab, [("A", "1500"), ("B", "1k")])
  tab.type("What they count", "trees")
  tab.type("Headline", "Planted")
  tab.type("Source", "Parks office")
  expect chart_words(tab)
    == ["Planted", "= 1,000 trees", "A", "1,500", "B", "1,000", "Source: Parks office"]
  expect symbol_count(tab) == 3
}
