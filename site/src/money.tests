// How sums of money are written, on the page and in the file.
import test_tabs { BrowserTab, css, open_tab }
import ./reading { begin_chart, chart_words, download, table_rows }

fn open_prices() -> BrowserTab {
  tab = open_tab("/")
  begin_chart(tab, [("London", "£6.50"), ("Leeds", "£4.80"), ("York", "£5.00"), ("Hull", "£3.90")])
  tab
}

fn key(tab: BrowserTab) -> Text { tab.texts(css(".wording p"))[0] }

fn printed_values(tab: BrowserTab) -> List<Text> {
  tab.texts(css(".preview text[font-weight='700']"))
}

test "prices keep their pence in the chart, the file, the key and the tables" with test_tabs {
  tab = open_prices()
  tab.click("Use 1 = £0.50")
  expect key(tab) == "Each symbol = £0.50" and chart_words(tab)[0] == "= £0.50"
  expect printed_values(tab) == ["£6.50", "£4.80", "£5.00", "£3.90"]
  svg = download(tab)
  expect chart_words(tab).all(words => svg.contains(">{words}</text>"))
  expect table_rows(tab, "figures") == [
    "London | £6.50 | 13 | £6.50 | 0%",
    "Leeds | £4.80 | 9½ | £4.75 | −1.0%",
    "York | £5.00 | 10 | £5 | 0%",
    "Hull | £3.90 | 8 | £4 | +2.6%",
  ]
}

test "a whole unit has no pence, though a whole price in a warning does" with test_tabs {
  tab = open_prices()
  tab.click("Use 1 = £1")
  expect key(tab) == "Each symbol = £1"
  expect tab.texts(css(".caution"))
    == ["Leeds and York look equal: £4.80 and £5.00 each get 5 symbols."]
}

test "the best three and the tip about more room keep their pence" with test_tabs {
  tab = open_prices()
  tab.type("Depth", "35")
  expect tab.texts(css(".candidate strong")) == ["1 = £0.50", "1 = £1", "1 = £2"]
  expect tab.has_text(css(".tip"), "With more room, 1 = £0.20 would")
}

test "whole prices have no cents, though what they look like may" with test_tabs {
  tab = open_tab("/")
  begin_chart(tab, [("A", "$12"), ("B", "$7")])
  tab.click("Use 1 = $5")
  expect printed_values(tab) == ["$12", "$7"]
  expect table_rows(tab, "figures")
    == ["A | $12 | 2½ | $12.50 | +4.2%", "B | $7 | 1½ | $7.50 | +7.1%"]
}

test "third decimals, short forms, percentages and plain numbers are kept" with test_tabs {
  tab = open_tab("/")
  for (first, second, printed) in [
    ("£1.459", "£1.5", "£1.459 £1.50"),
    ("£1.2m", "£850,000", "£1.2m £850,000"),
    ("£1.2m", "£850,000.5", "£1.2m £850,000.50"),
    ("6.50", "5", "6.5 5"),
    ("6.50%", "5%", "6.5% 5%"),
  ] {
    begin_chart(tab, [("A", first), ("B", second)])
    expect printed_values(tab).join(" ") == printed
  }
}

test "a hundred squares' total and legend keep their cents" with test_tabs {
  tab = open_tab("/")
  begin_chart(tab, [("A", "€12.50"), ("B", "€37")])
  tab.click("Hundred squares")
  expect key(tab) == "Each square = 1% of €49.50"
  expect printed_values(tab) == ["€12.50", "€37.00"]
  expect table_rows(tab, "figures")
    == ["A | 25.25% | 25 | 25% | −1.0%", "B | 74.75% | 75 | 75% | +0.3%"]
}
