import test_tabs { css, open_tab }
import ./helpers/driving { enter }
import ./helpers/reading { chart_words, key, note, symbol_count }

with test_tabs

test "the chart follows the figures and the words as they're typed" {
  tab = open_tab("/")
  enter(tab, [("A", "1500"), ("B", "1k")])
  tab.type("What they count", "trees")
  tab.type("Headline", "Planted")
  tab.type("Source", "Parks office")
  expect chart_words(tab)
    == ["Planted", "= 1,000 trees", "A", "1,500", "B", "1,000", "Source: Parks office"]
  expect symbol_count(tab) == 3
}

test "README.md's example runs as it's shown" {
  tab = open_tab("/")
  tab.click("New chart")
  for i, figure in [("Bus", "4,300"), ("Bike", "1,250"), ("Walking", "1,180"), ("Ferry", "390")] {
    tab.type("Name {i + 1}", figure.0)
    tab.type("Value {i + 1}", figure.1)
  }

  tab.type("What they count", "commuters")
  tab.type("Width", "48 mm")
  tab.type("Depth", "50 mm")
  tab.type("Smallest symbol", "5 mm")
  tab.click("Person")
  expect tab.is_checked("Allow half symbols")
  expect key(tab) == "Each symbol = 500 commuters"
  expect tab.texts(css("#figures tbody tr > :nth-child(3)")) == ["8½", "2½", "2½", "1"]
  expect note(tab) == "Rounded to the nearest half symbol. Bike and Walking look equal but are not."
}
